// What it means to have grouped a session correctly, for the claims in transactions.stet. None of
// this runs.
import ./replies { Reply }
import ./session { Exchange }
import ./transactions { Message, RefusedData, Request, Transaction }

pub spec fn recipients_named(exchanges: [Exchange]) -> [Request] {
  exchanges.flat_map(exchange => match exchange.sent {
    :command(:recipient(address)) => [Request { address, reply: exchange.reply }]
    else => []
  })
}

pub spec fn recipients_of(all: [Transaction]) -> [Request] { all.flat_map(it => it.recipients) }

pub spec fn text_sent(run: [Exchange]) -> [u8] {
  run.flat_map(exchange => match exchange.sent {
    :chunk(bytes, _) => bytes
    :dotted_message(some(bytes), _) => bytes
    else => []
  })
}

pub spec fn replies_to_text(run: [Exchange]) -> [Reply?] {
  run.flat_map(exchange => if is_piece(exchange) { [exchange.reply] } else { [] })
}

pub spec fn is_piece(exchange: Exchange) -> Bool {
  exchange.sent is :chunk(_, _) | :dotted_message(_, _)
}

pub spec fn is_last_piece(exchange: Exchange) -> Bool {
  exchange.sent is :chunk(_, true) | :dotted_message(_, true)
}

pub spec fn was_refused(exchange: Exchange) -> Bool {
  exchange.reply is some(reply) and reply.code >= 400 and reply.code != 421
}

// Whether the server forgets its recipients after this (RFC 5321, section 4.1.1).
pub spec fn is_ending(exchange: Exchange) -> Bool {
  is_last_piece(exchange)
    or exchange.sent is :command(:quit) | :end_of_file
    or (exchange.sent is :command(:hello(_) | :start_tls | :reset) and not was_refused(exchange))
}

// Whether `next` may be in the same transaction as the exchanges before it.
pub spec fn can_continue(run: [Exchange], next: Exchange) -> Bool {
  last = run.last() else return true
  has_sender =
    run[0].sent is :command(:mail(_)) and run[0].reply is some(reply) and reply.code < 300
  not is_ending(last)
    and (next.sent is not :command(:mail(_)) or (has_sender and was_refused(next)))
    and (next.sent is not :dotted_message(_, _) or replies_to_text(run).size == 0)
}

pub spec fn has_reason_to_end(transaction: Transaction, exchanges: [Exchange]) -> Bool {
  next = exchanges.get(transaction.end) else return true
  (exchanges.get(transaction.end - 1) is some(last) and is_ending(last))
    or next.sent is :command(:mail(_))
    or (next.sent is :dotted_message(_, _) and transaction.message is not none)
}

pub spec fn is_sender_of(sender: Request?, run: [Exchange]) -> Bool {
  if run.first() is some(first) and first.sent is :command(:mail(address)) {
    sender == Request { address, reply: first.reply }
  } else {
    sender is none
  }
}

// A message is all the pieces with all their replies, and only the last piece can finish it.
pub spec fn is_message_of(sent: Message?, run: [Exchange]) -> Bool {
  message = sent else return (every exchange in run { not is_piece(exchange) })
  message.bytes == text_sent(run)
    and message.is_logged
      == (every exchange in run { exchange.sent is not :dotted_message(none, _) })
    and message.replies == replies_to_text(run)
    and message.replies.size > 0
    and message.is_finished == (run.last() is some(last) and is_last_piece(last))
}

pub spec fn is_refusal_in(refused: RefusedData, run: [Exchange]) -> Bool {
  any at, exchange in run {
    exchange.sent is :command(:start_data)
      and exchange.reply == refused.reply
      and refused.recipient_count == recipients_named(run[..at]).size
  }
}

pub spec fn is_made_of(transaction: Transaction, exchanges: [Exchange]) -> Bool {
  if not (transaction.start <= transaction.end <= exchanges.size) { return false }
  run = exchanges[transaction.start..transaction.end]
  is_sender_of(transaction.sender, run)
    and transaction.recipients == recipients_named(run)
    and is_message_of(transaction.message, run)
    and (if transaction.refused_data is some(refused) { is_refusal_in(refused, run) })
    and every at, exchange in run { can_continue(run[..at], exchange) }
}

// Whether this is a 421 that answered one of the two exchanges around `end`.
pub spec fn is_notice_at(notice: Reply, exchanges: [Exchange], end: Int) -> Bool {
  notice.code == 421
    and (exchanges.get(end - 1)?.reply == notice or exchanges.get(end)?.reply == notice)
}

// Whether there's no sender, recipient or text among these exchanges.
pub spec fn is_outside_mail(exchanges: [Exchange], start: Int, end: Int) -> Bool {
  0 <= start <= end <= exchanges.size and every at in start..end {
    exchanges[at].sent is not :command(:mail(_) | :recipient(_)) and not is_piece(exchanges[at])
  }
}

pub spec fn end_of(all: [Transaction]) -> Int { all.last()?.end else 0 }

pub spec fn is_grouped(all: [Transaction], exchanges: [Exchange]) -> Bool {
  every at, transaction in all {
    is_outside_mail(exchanges, end_of(all[..at]), transaction.start)
      and is_made_of(transaction, exchanges)
      and has_reason_to_end(transaction, exchanges)
      and (if transaction.ending is :hung_up(notice) {
        is_notice_at(notice, exchanges, transaction.end)
      })
  }
}
