// Collects the reasons not to trust that two files tell the whole story.
import ./commands
import ./outcomes { has_class, has_failed }
import ./problems { LineCounter, Problem, is_at }
import ./session { Exchange, Session }
import ./transactions { Transaction }

pub fn about(client: [u8], found: Session, all: [Transaction]) -> List<Problem> {
  // A last chunk that's accepted after a failed one always gets a warning, at its BDAT's line.
  claim every transaction in all {
    every at in transaction.start..transaction.end {
      if is_taken_after_failure(found.exchanges, transaction.start, at) {
        any problem in result {
          is_at(problem, :maybe_delivered, client, found.exchanges[at].start)
        }
      }
    }
  }

  // So does a message that may have kept a doubled dot.
  claim every exchange in found.exchanges {
    if client.contains("\r\n") and may_keep_dot(exchange, client) {
      any problem in result { problem.kind == :bare_lf_dots }
    }
  }

  var problems = found.problems
    + problems_at(:carried_over, client, carried_over(found.exchanges, all))
    + problems_at(:maybe_delivered, client, taken_after_failure(client, found.exchanges, all))
    + problems_at(:bare_lf_dots, client, dots_after_bare_lf(client, found.exchanges))

  // If the two files end together, nothing is left over in either to show that they were cut short.
  if found.problems.is_empty() and all.last() is some(last) and last.is_open() {
    problems.append(problems_at(:cut_transaction, client, [client.trim_end().size]))
  }

  problems
}

// A transcript gives every line a whole CR LF, so it can't show a chunk that ends between the two.
pub fn about_split_line_ends(client: [u8], exchanges: [Exchange]) -> List<Problem> {
  claim every exchange in exchanges {
    if ends_within_line_end(exchange, client) {
      any problem in result { is_at(problem, :split_line_end, client, exchange.start) }
    }
  }

  problems_at(:split_line_end, client, splitting_chunks(client, exchanges))
}

fn splitting_chunks(client: [u8], exchanges: [Exchange]) -> List<Size> {
  claim every exchange in exchanges {
    if ends_within_line_end(exchange, client) { result.has(exchange.start) }
  }

  var starts = List<Size>(), open_chunk: Size? = none
  for exchange in exchanges {
    :chunk(bytes, is_final) = exchange.sent else continue
    if bytes.is_empty() { continue }

    // If the log kept the last chunk's CR as text, this one's LF shows as an empty line.
    opens_with_line_end = client[exchange.end - bytes.size..].starts_with("\r\n")
    if open_chunk.take() is some(start) and opens_with_line_end { starts.push(start) }

    if bytes.last() != '\r' { continue }
    if client.get(exchange.end) == '\n' {
      starts.push(exchange.start)
    } else if not is_final {
      open_chunk = exchange.start
    }
  }

  starts
}

// Warns of each likely stand-in that was read as text. `starts` has their offsets, in order.
pub fn about_stand_ins(client: [u8], exchanges: [Exchange], starts: [Size]) -> List<Problem> {
  as_text = starts.filter(start => {
    holder = exchanges.get(exchanges.partition_point(exchange => exchange.end <= start))
    holder?.sent is some(:dotted_message(some(_), _))
  })

  problems_at(:maybe_stand_in, client, as_text)
}

// Makes a warning for each of these offsets in the client's file.
fn problems_at(kind: problems.Kind, client: [u8], starts: [Size]) -> List<Problem> {
  claim result.size == starts.size
  claim every at, start in starts { is_at(result[at], kind, client, start) }

  var lines = LineCounter(client)
  starts.map(start => lines.problem_at(kind, start))
}

// A transaction may be ended by a command that failed, such as a last chunk, while the server keeps
// its recipients. This finds each message that was then accepted with no fresh start in between.
fn carried_over(exchanges: [Exchange], all: [Transaction]) -> List<Size> {
  var starts = List<Size>(), holds_recipient = false, scanned = 0
  for transaction in all {
    var holds_earlier = holds_recipient
    for exchange in exchanges[scanned..transaction.end] {
      is_success = exchange.reply is some(reply) and reply.is_success()
      if holds_earlier
          and is_success
          and exchange.sent is :chunk(_, true) | :dotted_message(_, true) {
        starts.push(exchange.start)
      }

      if is_success and exchange.sent is :command(:recipient(_)) { holds_recipient = true }
      if clears_recipients(exchange) {
        holds_recipient = false
        holds_earlier = false
      }
    }

    scanned = transaction.end
  }

  starts
}

fn clears_recipients(exchange: Exchange) -> Bool {
  has_failed = exchange.reply is some(reply) and reply.is_failure()
  match exchange.sent {
    :dotted_message(_, _) => true
    :chunk(_, true) | :command(:mail(_) | :hello(_) | :start_tls | :reset) => not has_failed
    else => false
  }
}

// A failed chunk fails its message (RFC 3030), but a server may queue it all the same. This finds
// each last chunk that was accepted after an earlier one of its message had failed.
fn taken_after_failure(client: [u8], exchanges: [Exchange], all: [Transaction]) -> List<Size> {
  claim every transaction in all {
    every at in transaction.start..transaction.end {
      if is_taken_after_failure(exchanges, transaction.start, at) {
        result.has(exchanges[at].start)
      }
    }
  }

  var starts = List<Size>()
  for transaction in all {
    var has_failed_chunk = false
    for at in transaction.start..transaction.end {
      exchange = exchanges[at]
      if exchange.sent is not :chunk(_, _) { continue }
      reply = exchange.reply else continue
      if reply.is_failure() { has_failed_chunk = true }
      if has_failed_chunk and reply.is_success() and is_last_chunk(client, exchange) {
        starts.push(exchange.start)
      }
    }
  }

  starts
}

// One that's cut short in the client's file doesn't finish its message, so only its BDAT tells.
fn is_last_chunk(client: [u8], exchange: Exchange) -> Bool {
  if exchange.sent is :chunk(_, true) { return true }
  command = commands.parse(commands.first_line(client[exchange.start..]))
  command is :start_chunk(some(chunk)) and chunk.is_last
}

// Some clients double a dot after a bare LF, and others don't, so there's no telling whether the
// first of two was written. This finds the first such pair in each dotted message.
fn dots_after_bare_lf(client: [u8], exchanges: [Exchange]) -> List<Size> {
  claim every exchange in exchanges {
    if client.contains("\r\n") and may_keep_dot(exchange, client) { not result.is_empty() }
  }

  // In a file with no CR LF, an LF is a line end, and the dots after it were undone.
  if not client.contains("\r\n") { return [] }
  exchanges.filter_map(exchange => {
    if exchange.sent is not :dotted_message(some(_), _) { return none }
    exchange.start + try first_bare_pair(client[exchange.start..exchange.end])
  })
}

fn first_bare_pair(wire: [u8]) -> Size? {
  claim if result is none { not has_bare_pair(wire) }

  var rest = 0
  loop {
    invariant 0 <= rest <= wire.size and every at in 0..rest { not is_bare_pair(wire, at) }

    prove every at in rest..wire.size {
      if is_bare_pair(wire, at) { appears_at(wire[rest..], "\n..".bytes, at - rest) }
    }

    at = rest + try wire[rest..].find_bytes("\n..")
    if wire.get(at - 1) != '\r' { return at + 1 }
    rest = at + 1
  }
}

// Whether the exchange `at` is a last chunk that got a 2xx, after a chunk since `start` had failed.
pub spec fn is_taken_after_failure(exchanges: [Exchange], start: Int, at: Int) -> Bool {
  0 <= start <= at < exchanges.size
    and exchanges[at].sent is :chunk(_, true)
    and has_class(exchanges[at].reply, 2)
    and any earlier in exchanges[start..at] {
      earlier.sent is :chunk(_, _) and has_failed(earlier.reply)
    }
}

pub spec fn ends_within_line_end(exchange: Exchange, client: [u8]) -> Bool {
  exchange.sent is :chunk(bytes, _) and bytes.last() == '\r' and client.get(exchange.end) == '\n'
}

// Whether there's an LF here with no CR before it, and two dots after it.
pub spec fn is_bare_pair(wire: [u8], at: Int) -> Bool {
  0 <= at < wire.size - 2
    and (at == 0 or wire[at - 1] != '\r')
    and wire[at] == '\n'
    and wire[at + 1] == '.'
    and wire[at + 2] == '.'
}

pub spec fn has_bare_pair(wire: [u8]) -> Bool {
  any at in 0..wire.size { is_bare_pair(wire, at) }
}

pub spec fn may_keep_dot(exchange: Exchange, client: [u8]) -> Bool {
  exchange.sent is :dotted_message(some(_), _)
    and exchange.start <= exchange.end <= client.size
    and has_bare_pair(client[exchange.start..exchange.end])
}
