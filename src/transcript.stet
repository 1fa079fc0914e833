// Splits a transcript into its sessions, and reads each as if its sides were two files.
import ./dialogue { Dialogue }
import ./extensions { Offer }
import ./marks { Line }
import ./problems { Problem, Side }
import ./replies
import ./session { Session }
import ./transactions { Transaction }
import ./warnings

// A session's lines are `start..end`, counting from 0. The first and the last of them are marked.
pub data Span { start: Size, end: Size }

pub fn find_sessions(lines: [Line]) -> List<Span> {
  var spans = List<Span>(), dialogue = Dialogue(), is_connecting = true
  for at, line in lines {
    if line is :connection { is_connecting = true }
    :marked(side, text, _) = line else continue
    if is_connecting or dialogue.is_ended_by(side, text) {
      spans.push(Span { start: at, end: at })
      dialogue = Dialogue()
      is_connecting = false
    }

    spans[spans.size - 1].end = at + 1
    dialogue.add(side, text)
  }

  spans
}

// One session, with what the files of its two sides would hold.
pub data Part { first_line: Size, lines: [Line], client: List<u8>, server: List<u8> }

pub fn split(lines: [Line]) -> List<Part> {
  find_sessions(lines).map(span => part_of(lines[span.start..span.end], span.start + 1))
}

fn part_of(lines: [Line], first_line: Size) -> Part {
  Part {
    first_line,
    lines,
    client: marks.wire_of(lines, :client),
    server: marks.wire_of(lines, :server),
  }
}

// There's no session if two files would be refused as not SMTP.
pub data Reading { part: read Part, session: Session? }

pub fn Part.read(self) -> Reading {
  if @is_only_greeting() { return Reading { part: self, session: Session {} } }
  found = session.read_session(@client, @server) catch session.NotSmtp { .. } {
    return Reading { part: self, session: none }
  }

  Reading { part: self, session: found }
}

fn Part.is_only_greeting(self) -> Bool {
  if not @client.is_empty() { return false }
  parsed = replies.parse(@server)
  parsed.unreadable_line is none and match parsed.all {
    [greeting] => greeting.could_be_greeting()
    [greeting, closing] => greeting.could_be_greeting() and closing.code == 421
    else => false
  }
}

// One session's place in the output. Its transactions are the summary's `start..end`.
pub data Section {
  first_line: Size,
  is_readable: Bool,
  offers: List<Offer>,
  start: Size,
  end: Size,
}

// The line is the transcript's, counting from 1.
pub data Warning { kind: problems.Kind, line: Size }

pub data Summary {
  sections: List<Section> = [],
  transactions: List<Transaction> = [],
  warnings: List<Warning> = [],
}

pub fn summarize(readings: [Reading]) -> Summary {
  var summary = Summary {}
  for reading in readings {
    part = reading.part
    start = summary.transactions.size
    if reading.session is some(found) {
      all = transactions.group(found.exchanges)
      summary.warnings.append(part.locate(warnings.about(part.client, found, all)))
      summary.transactions.append(all)
    } else {
      summary.warnings.push(Warning { kind: :not_smtp, line: part.first_line })
    }

    summary.sections.push(Section {
      first_line: part.first_line,
      is_readable: reading.session is not none,
      offers: reading.session?.offers() else [],
      start,
      end: summary.transactions.size,
    })
  }

  summary
}

// Turns the lines of each side's file into the transcript's.
fn Part.locate(self, found: [Problem]) -> List<Warning> {
  if found.is_empty() { return [] }
  client_lines = @line_numbers(:client)
  server_lines = @line_numbers(:server)
  found.map(problem => {
    numbers = if problem.side == :client { client_lines[..] } else { server_lines[..] }

    // A message that was never begun starts just past the client's last line.
    line = numbers.get(problem.line - 1) else (@first_line + @lines.size - 1)
    Warning { kind: problem.kind, line }
  })
}

fn Part.line_numbers(self, side: Side) -> List<Size> {
  var numbers = List<Size>()
  for at, line in @lines {
    if line is :marked(sender, _, _) and sender == side { numbers.push(@first_line + at) }
  }

  numbers
}
