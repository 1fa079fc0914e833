// Follows "accepted" from the table back to the exchanges, so that no slip between grouping and
// judging can go unnoticed. None of this runs.
import ./outcomes { Verdict, has_class }
import ./session { Exchange }
import ./transactions { Transaction }
import ./transactions_spec {
  is_ending, is_last_piece, is_made_of, is_piece, recipients_named, replies_to_text, was_refused,
}

// Whether the server accepted this address, and then every piece of a message up to its last, with
// nothing in between that would have made it forget the address.
pub spec fn was_accepted(
  verdict: Verdict,
  exchanges: [Exchange],
  named_at: Int,
  finished_at: Int,
) -> Bool {
  0 <= named_at < finished_at < exchanges.size
    and exchanges[named_at].sent is :command(:recipient(address))
    and address == verdict.address
    and has_class(exchanges[named_at].reply, 2)
    and is_last_piece(exchanges[finished_at])
    and has_class(exchanges[finished_at].reply, 2)
    and every between in exchanges[named_at..finished_at] {
      not is_ending(between)
        and (if between.sent is :command(:mail(_)) { was_refused(between) })
        and (if is_piece(between) { has_class(between.reply, 2) })
    }
}

pub proof fn nobody_is_accepted_in_error(
  exchanges: [Exchange],
  transaction: Transaction,
  verdict: Verdict,
) {
  require transactions.group(exchanges).has(transaction)
  require outcomes.judge(transaction).has(verdict) and verdict.outcome == :accepted

  claim any named_at in transaction.start..transaction.end {
    was_accepted(verdict, exchanges, named_at, transaction.end - 1)
  }

  run = exchanges[transaction.start..transaction.end]
  at = outcomes.judge(transaction).find(verdict) else return
  offset = position_of_recipient(run, at)
  pieces_have_their_replies(run)

  prove was_accepted(verdict, exchanges, transaction.start + offset, transaction.end - 1)
}

// Returns where the nth RCPT is.
spec fn position_of_recipient(run: [Exchange], n: Int) -> Int {
  claim if 0 <= n < recipients_named(run).size {
    0 <= result < run.size
      and run[result].sent is :command(:recipient(address))
      and address == recipients_named(run)[n].address
      and run[result].reply == recipients_named(run)[n].reply
  }

  if run.size == 0 { return 0 }
  earlier = run[..run.size - 1]
  if n < recipients_named(earlier).size { position_of_recipient(earlier, n) } else { earlier.size }
}

proof fn pieces_have_their_replies(run: [Exchange]) {
  claim every exchange in run {
    if is_piece(exchange) { replies_to_text(run).has(exchange.reply) }
  }

  if run.size > 0 { pieces_have_their_replies(run[..run.size - 1]) }
}
