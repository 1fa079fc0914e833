// Splits a transcript into its sessions, and reads each as if its sides were two files.
import ./dialogue { Dialogue }
import ./marks { Line }
import ./session { Exchange, Session }
import ./session_spec { is_bare_line_end }
import ./stand_ins
import ./transcript_spec { are_counts, end_of, has_no_hole, has_own_sides, sent_by }

// A session's lines are `start..end`, counting from 0. The first and the last of them are marked.
pub data Span { start: Size, end: Size }

pub fn find_sessions(lines: [Line]) -> List<Span> {
  // Each marked line is in just one session.
  claim every span in result { span.start < span.end <= lines.size }
  claim every at in 1..result.size { result[at - 1].end <= result[at].start }
  claim every at, line in lines {
    if line is :marked(_, _, _) {
      any span in result { span.start <= at < span.end }
    }
  }

  var spans = List<Span>(), dialogue = Dialogue(), is_connecting = true
  for at, line in lines {
    if line is :connection { is_connecting = true }
    :marked(side, text, _) = line else continue
    if is_connecting or dialogue.is_ended_by(side, text) {
      spans.push(Span { start: at, end: at })
      dialogue = Dialogue()
      is_connecting = false
    }

    spans[spans.size - 1].end = at + 1
    _ = stand_ins.add_first_line(edit dialogue, lines[at..])
  }

  spans
}

// One session, with what the files of its two sides would hold.
pub data Part {
  first_line: Size,
  lines: [Line],  // If the session is broken, these are only the ones before the break.
  is_broken: Bool,
  client: List<u8>,
  server: List<u8>,
  stand_ins: Set<Size>,          // Where each one starts in the client's side.
  likely_stand_ins: List<Size>,  // The same for each line that may be one, however it's read.
}

pub fn split(lines: [Line]) -> List<Part> {
  // Each session's sides come from its own lines, which no other session has.
  claim every part in result {
    part.first_line >= 1
      and end_of(part) <= lines.size
      and part.lines == lines[part.first_line - 1..end_of(part)]
      and has_own_sides(part)
  }

  claim every at in 1..result.size { end_of(result[at - 1]) < result[at].first_line }

  // Every session is there, and is whole unless it's broken off.
  claim result.size == find_sessions(lines).size
  claim every at, span in find_sessions(lines) {
    result[at].first_line == span.start + 1
      and result[at].is_broken == (end_of(result[at]) != span.end)
  }

  // Nothing is read across a new connection, or a line that may have been wrapped.
  claim every part in result {
    every line in part.lines { line is :marked(_, _, _) | :note }
  }

  // No line is skipped in the middle of a message or a chunk.
  claim every part in result {
    if part.read().session is some(found) { has_no_hole(part.lines, found.exchanges) }
  }

  // No other words are ever taken for a stand-in.
  claim every at, span in find_sessions(lines) {
    are_counts(result[at].stand_ins, lines[span.start..span.end])
  }

  find_sessions(lines).map(span => unbroken_part(lines[span.start..span.end], span.start + 1))
}

// Returns the session as if it ended just before the first unmarked line that can't be skipped.
fn unbroken_part(lines: [Line], first_line: Size) -> Part {
  claim result.first_line == first_line and result.lines.is_prefix_of(lines)
  claim result.is_broken == (result.lines.size < lines.size) and has_own_sides(result)
  claim every line in result.lines { line is :marked(_, _, _) | :note }
  claim if result.read().session is some(found) { has_no_hole(result.lines, found.exchanges) }

  claim are_counts(result.stand_ins, lines)

  // A session is only ever broken off at an unmarked line.
  claim if result.is_broken { lines[result.lines.size] is not :marked(_, _, _) }
  claim terminates

  outline = follow(lines)
  var end = outline.first_break else lines.size
  loop {
    decreases end

    kept = lines[..end]
    part = Part {
      first_line,
      lines: kept,
      is_broken: end < lines.size,
      client: marks.wire_of(kept, :client),
      server: marks.wire_of(kept, :server),
      stand_ins: outline.stand_ins,
      likely_stand_ins: outline.likely_stand_ins,
    }

    // A shorter session may be read differently, so it has to be checked again.
    end = part.first_hole() else return part
  }
}

// The first line that breaks a session off, and what its Part needs of the stand-ins before that.
data Outline {
  first_break: Size? = none,
  stand_ins: Set<Size> = Set(),
  likely_stand_ins: List<Size> = [],
}

// This takes the whole session, since a text that's cut at the break could pass for a stand-in.
fn follow(lines: [Line]) -> Outline {
  claim if result.first_break is some(at) { at < lines.size and lines[at] is not :marked(_, _, _) }
  claim every line in lines[..result.first_break else lines.size] {
    line is :marked(_, _, _) | :note
  }

  claim are_counts(result.stand_ins, lines)

  var dialogue = Dialogue(), outline = Outline {}, offset: Size = 0
  for at, line in lines {
    invariant offset == sent_by(:client, lines[..at]).size

    if line is :note and not dialogue.is_in_message() { continue }
    if line is not :marked(_, _, _) {
      outline.first_break = at
      return outline
    }

    if stand_ins.add_first_line(edit dialogue, lines[at..]) is some(candidate) {
      if candidate.is_stand_in { outline.stand_ins.add(offset) }
      if candidate.is_answered_at_once { outline.likely_stand_ins.push(offset) }
    }

    offset += line.size_for(:client)
  }

  outline
}

// A message may be sent ahead of its 354, or without one, and then only the reader knows where it
// is. This finds the first unmarked line that has some of one message on either side of it.
fn Part.first_hole(self) -> Size? {
  claim if result is some(at) { at < @lines.size and @lines[at] is not :marked(_, _, _) }
  claim if result is none and @read().session is some(found) {
    has_no_hole(@lines, found.exchanges)
  }

  if @lines.all(line => line is :marked(_, _, _)) { return none }
  found = try @read().session
  is_inside = inner_offsets(found.exchanges, @client.size)
  var offset = 0
  for at, line in @lines {
    invariant offset == sent_by(:client, @lines[..at]).size
    invariant has_no_hole(@lines[..at], found.exchanges)

    if line is not :marked(_, _, _) and is_inside[offset] { return at }
    offset += line.size_for(:client)
  }

  none
}

// Says for each offset in the client's side whether it has some of one exchange on either side.
fn inner_offsets(exchanges: [Exchange], client_size: Size) -> List<Bool> {
  claim every exchange in exchanges {
    every offset in exchange.start + 1..exchange.end { result.get(offset) == true }
  }

  var is_inside = List.filled(client_size + 1, false)
  for exchange in exchanges {
    for offset in exchange.start + 1..exchange.end { is_inside[offset] = true }
  }

  is_inside
}

// There's no session if two files would be refused as not SMTP.
pub data Reading { part: read Part, session: Session? }

pub fn Part.read(self) -> Reading {
  // A session that the client spoke in is read from its own two sides alone.
  claim if not @client.is_empty()
      and session.read_session(@client, @server, @stand_ins, :transcript) returns _ {
    result.session == session.read_session(@client, @server, @stand_ins, :transcript)
  }

  // A log has to end its line after a chunk, so that line end is never given a reply.
  claim if result.session is some(found) {
    every exchange in found.exchanges {
      not is_bare_line_end(exchange.sent, @client, exchange.start)
    }
  }

  if session.is_only_greeting(@client, @server, :transcript) {
    return Reading { part: self, session: Session {} }
  }

  found = session.read_session(
    @client, @server, @stand_ins, :transcript,
  ) catch session.NotSmtp { .. } {
    return Reading { part: self, session: none }
  }

  Reading { part: self, session: found }
}
