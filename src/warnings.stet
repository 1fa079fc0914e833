// Collects every warning about a session, in the order that they're printed. `about_files` has
// those for two files, and `about_transcript` adds the ones that only a transcript can have.
import ./commands
import ./dots
import ./problems { LineCounter, Problem, Side, is_at }
import ./session { Exchange, Session }
import ./transactions { Transaction }
import ./transcript { Part, Reading }
import ./warnings_spec {
  ends_within_line_end, has_bare_pair, is_bare_pair, is_taken_after_failure, may_keep_dot,
}

// These are the reader's own, and then what only shows once the whole session has been read.
pub fn about_files(client: [u8], found: Session, all: [Transaction]) -> List<Problem> {
  // A last chunk that's accepted after a failed one always gets a warning, at its BDAT's line.
  claim every transaction in all {
    every at in transaction.start..transaction.end {
      if is_taken_after_failure(found.exchanges, transaction.start, at) {
        any problem in result {
          is_at(problem, :maybe_delivered, client, found.exchanges[at].start)
        }
      }
    }
  }

  // So does a message that may have kept a doubled dot.
  claim every exchange in found.exchanges {
    if client.contains("\r\n") and may_keep_dot(exchange, client) {
      any problem in result { problem.kind == :bare_lf_dots }
    }
  }

  var problems = found.problems
    + problems_at(:carried_over, client, carried_over(found.exchanges, all))
    + problems_at(:maybe_delivered, client, taken_after_failure(client, found.exchanges, all))
    + problems_at(:bare_lf_dots, client, dots_after_bare_lf(client, found.exchanges))

  // If the two files end together, nothing is left over in either to show that they were cut short.
  if found.problems.is_empty() and all.last() is some(last) and last.is_open() {
    problems.append(problems_at(:cut_transaction, client, [client.trim_end().size]))
  }

  problems
}

// The line is the transcript's, counting from 1.
pub data Warning { kind: problems.Kind, line: Size }

// `all` has the transactions of this one session of a transcript.
pub fn about_transcript(reading: Reading, all: [Transaction]) -> List<Warning> {
  part = reading.part
  var warnings: List<Warning> = match reading.session {
    some(found) => locate(
      part,
      about_files(part.client, found, all)
        + about_split_line_ends(part.client, found.exchanges)
        + about_stand_ins(part.client, found.exchanges, part.likely_stand_ins),
    )
    none => [Warning { kind: :not_smtp, line: part.first_line }]
  }

  if part.is_broken {
    warnings.push(Warning { kind: :no_mark, line: part.first_line + part.lines.size })
  }

  warnings
}

// Turns the lines of each side's file into the transcript's.
fn locate(part: Part, found: [Problem]) -> List<Warning> {
  if found.is_empty() { return [] }
  client_lines = line_numbers(part, :client)
  server_lines = line_numbers(part, :server)
  last_marked = part.lines.find_last_where(line => line is :marked(_, _, _))
    else panic("a session starts with a marked line")

  found.map(problem => {
    numbers = if problem.side == :client { client_lines[..] } else { server_lines[..] }

    // A message that was never begun starts just past the client's last line.
    line = numbers.get(problem.line - 1) else (part.first_line + last_marked)
    Warning { kind: problem.kind, line }
  })
}

fn line_numbers(part: Part, side: Side) -> List<Size> {
  var numbers = List<Size>()
  for at, line in part.lines {
    if line is :marked(sender, _, _) and sender == side { numbers.push(part.first_line + at) }
  }

  numbers
}

// A transcript gives every line a whole CR LF, so it can't show a chunk that ends between the two.
fn about_split_line_ends(client: [u8], exchanges: [Exchange]) -> List<Problem> {
  claim every exchange in exchanges {
    if ends_within_line_end(exchange, client) {
      any problem in result { is_at(problem, :split_line_end, client, exchange.start) }
    }
  }

  problems_at(:split_line_end, client, splitting_chunks(client, exchanges))
}

fn splitting_chunks(client: [u8], exchanges: [Exchange]) -> List<Size> {
  claim every exchange in exchanges {
    if ends_within_line_end(exchange, client) { result.has(exchange.start) }
  }

  var starts = List<Size>(), open_chunk: Size? = none
  for exchange in exchanges {
    :chunk(bytes, is_final) = exchange.sent else continue
    if bytes.is_empty() { continue }

    // If the log kept the last chunk's CR as text, this one's LF shows as an empty line.
    opens_with_line_end = client[exchange.end - bytes.size..].starts_with("\r\n")
    if open_chunk.take() is some(start) and opens_with_line_end { starts.push(start) }

    if bytes.last() != '\r' { continue }
    if client.get(exchange.end) == '\n' {
      starts.push(exchange.start)
    } else if not is_final {
      open_chunk = exchange.start
    }
  }

  starts
}

// Warns of each likely stand-in that was read as text. `starts` has their offsets, in order.
fn about_stand_ins(client: [u8], exchanges: [Exchange], starts: [Size]) -> List<Problem> {
  as_text = starts.filter(start => {
    holder = exchanges.get(exchanges.partition_point(exchange => exchange.end <= start))
    holder?.sent is some(:dotted_message(some(_), _))
  })

  problems_at(:maybe_stand_in, client, as_text)
}

// Makes a warning for each of these offsets in the client's file.
fn problems_at(kind: problems.Kind, client: [u8], starts: [Size]) -> List<Problem> {
  claim result.size == starts.size
  claim every at, start in starts { is_at(result[at], kind, client, start) }

  var lines = LineCounter(client)
  starts.map(start => lines.problem_at(kind, start))
}

// A transaction may be ended by a command that failed, such as a last chunk, while the server keeps
// its recipients. This finds each message that was then accepted with no fresh start in between.
fn carried_over(exchanges: [Exchange], all: [Transaction]) -> List<Size> {
  var starts = List<Size>(), holds_recipient = false, scanned = 0
  for transaction in all {
    var holds_earlier = holds_recipient
    for exchange in exchanges[scanned..transaction.end] {
      is_success = exchange.reply is some(reply) and reply.is_success()
      if holds_earlier
          and is_success
          and exchange.sent is :chunk(_, true) | :dotted_message(_, true) {
        starts.push(exchange.start)
      }

      if is_success and exchange.sent is :command(:recipient(_)) { holds_recipient = true }
      if clears_recipients(exchange) {
        holds_recipient = false
        holds_earlier = false
      }
    }

    scanned = transaction.end
  }

  starts
}

fn clears_recipients(exchange: Exchange) -> Bool {
  has_failed = exchange.reply is some(reply) and reply.is_failure()
  match exchange.sent {
    :dotted_message(_, _) => true
    :chunk(_, true) | :command(:mail(_) | :hello(_) | :start_tls | :reset) => not has_failed
    else => false
  }
}

// A failed chunk fails its message (RFC 3030), but a server may queue it all the same. This finds
// each last chunk that was accepted after an earlier one of its message had failed.
fn taken_after_failure(client: [u8], exchanges: [Exchange], all: [Transaction]) -> List<Size> {
  claim every transaction in all {
    every at in transaction.start..transaction.end {
      if is_taken_after_failure(exchanges, transaction.start, at) {
        result.has(exchanges[at].start)
      }
    }
  }

  var starts = List<Size>()
  for transaction in all {
    var has_failed_chunk = false
    for at in transaction.start..transaction.end {
      exchange = exchanges[at]
      if exchange.sent is not :chunk(_, _) { continue }
      reply = exchange.reply else continue
      if reply.is_failure() { has_failed_chunk = true }
      if has_failed_chunk and reply.is_success() and is_last_chunk(client, exchange) {
        starts.push(exchange.start)
      }
    }
  }

  starts
}

// One that's cut short in the client's file doesn't finish its message, so only its BDAT tells.
fn is_last_chunk(client: [u8], exchange: Exchange) -> Bool {
  if exchange.sent is :chunk(_, true) { return true }
  command = commands.parse(commands.first_line(client[exchange.start..]))
  command is :start_chunk(some(chunk)) and chunk.is_last
}

// Some clients double a dot after a bare LF, and others don't, so there's no telling whether the
// first of two was written. This finds the first such pair in each dotted message.
fn dots_after_bare_lf(client: [u8], exchanges: [Exchange]) -> List<Size> {
  claim every exchange in exchanges {
    if client.contains("\r\n") and may_keep_dot(exchange, client) { not result.is_empty() }
  }

  // Where an LF is a line end, the dots after it were undone.
  if dots.line_end_of(client) == :lf { return [] }
  exchanges.filter_map(exchange => {
    if exchange.sent is not :dotted_message(some(_), _) { return none }
    exchange.start + try first_bare_pair(client[exchange.start..exchange.end])
  })
}

fn first_bare_pair(wire: [u8]) -> Size? {
  claim if result is none { not has_bare_pair(wire) }

  var rest = 0
  loop {
    invariant 0 <= rest <= wire.size and every at in 0..rest { not is_bare_pair(wire, at) }

    prove every at in rest..wire.size {
      if is_bare_pair(wire, at) { appears_at(wire[rest..], "\n..".bytes, at - rest) }
    }

    at = rest + try wire[rest..].find_bytes("\n..")
    if wire.get(at - 1) != '\r' { return at + 1 }
    rest = at + 1
  }
}
