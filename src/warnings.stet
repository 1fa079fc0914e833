// Collects the reasons not to trust that two files tell the whole story.
import ./outcomes { has_class, has_failed }
import ./problems { Problem }
import ./session { Exchange, Session }
import ./transactions { Transaction }

pub fn about(client: [u8], found: Session, all: [Transaction]) -> List<Problem> {
  // A message that the server took in the end is never shown as failed without a warning.
  claim every transaction in all {
    every at in transaction.start..transaction.end {
      if is_taken_after_failure(found.exchanges, transaction.start, at) { not result.is_empty() }
    }
  }

  var problems = found.problems + carried_over(client, found.exchanges, all)

  // If the two files end together, nothing is left over in either to show that they were cut short.
  if found.problems.is_empty() and all.last() is some(last) and last.is_open() {
    line = 1 + client.trim_end().count(byte => byte == '\n')
    problems.push(Problem { kind: :cut_transaction, side: :client, line })
  }

  problems
}

// A transaction may be ended by a command that failed, such as a last chunk, while the server keeps
// its recipients. This finds each message that was then accepted with no fresh start in between.
fn carried_over(client: [u8], exchanges: [Exchange], all: [Transaction]) -> List<Problem> {
  var problems = List<Problem>(), holds_recipient = false
  var scanned = 0, counted = 0, line: Size = 1
  for transaction in all {
    var holds_earlier = holds_recipient
    for exchange in exchanges[scanned..transaction.end] {
      is_success = exchange.reply is some(reply) and reply.is_success()
      if holds_earlier
          and is_success
          and exchange.sent is :chunk(_, true) | :dotted_message(_, true) {
        line += client[counted..exchange.start].count(byte => byte == '\n')
        counted = exchange.start
        problems.push(Problem { kind: :carried_over, side: :client, line })
      }

      if is_success and exchange.sent is :command(:recipient(_)) { holds_recipient = true }
      if clears_recipients(exchange) {
        holds_recipient = false
        holds_earlier = false
      }
    }

    scanned = transaction.end
  }

  problems
}

fn clears_recipients(exchange: Exchange) -> Bool {
  has_failed = exchange.reply is some(reply) and reply.is_failure()
  match exchange.sent {
    :dotted_message(_, _) => true
    :chunk(_, true) | :command(:mail(_) | :hello(_) | :start_tls | :reset) => not has_failed
    else => false
  }
}

// Whether the exchange `at` is a last chunk that got a 2xx, after a chunk since `start` had failed.
pub spec fn is_taken_after_failure(exchanges: [Exchange], start: Int, at: Int) -> Bool {
  0 <= start <= at < exchanges.size
    and exchanges[at].sent is :chunk(_, true)
    and has_class(exchanges[at].reply, 2)
    and any earlier in exchanges[start..at] {
      earlier.sent is :chunk(_, _) and has_failed(earlier.reply)
    }
}
