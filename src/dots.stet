// Reads a message that follows DATA, and ends with a lone dot (RFC 5321, section 4.5.2).

// What ends a line. With `crlf`, a bare LF is ordinary text, so "\n.\n" can't end a message early
// and smuggle commands in after it.
pub type LineEnd = crlf | lf

// A client's file with no CR LF at all was typed or converted on Unix.
pub fn line_end_of(client: [u8]) -> LineEnd {
  if client.contains("\r\n") { :crlf } else { :lf }
}

pub data Body {
  bytes: List<u8>,
  wire_size: Size,    // How much of the input it took up, including the lone dot's line.
  is_finished: Bool,  // False if the input ended before the lone dot.
}

pub fn read_body(wire: [u8], line_end: LineEnd) -> Body {
  // The message runs up to the first lone dot, or else to the end of the input.
  spec end = result.wire_size - if result.is_finished { dot_line(line_end).size } else { 0 }
  claim 0 <= end and result.wire_size <= wire.size
  claim if result.is_finished { is_lone_dot(wire, end, line_end) } else { end == wire.size }
  claim every at in 0..end { not is_lone_dot(wire, at, line_end) }
  claim result.bytes == unstuffed(wire[..end], line_end)

  var bytes = List<u8>()
  for at, byte in wire {
    invariant bytes == unstuffed(wire[..at], line_end)

    if byte != '.' or not starts_line(wire, at, line_end) {
      bytes.push(byte)
    } else if line_end_size(wire, at + 1, line_end) is some(size) {
      return Body { bytes, wire_size: at + 1 + size, is_finished: true }
    }
  }

  Body { bytes, wire_size: wire.size, is_finished: false }
}

fn starts_line(wire: [u8], at: Size, line_end: LineEnd) -> Bool {
  at == 0 or (wire[at - 1] == '\n' and (line_end == :lf or wire.get(at - 2) == '\r'))
}

// Returns none unless a line end begins at `at`.
fn line_end_size(wire: [u8], at: Size, line_end: LineEnd) -> Size? {
  match line_end {
    :crlf if wire.get(at) == '\r' and wire.get(at + 1) == '\n' => 2
    :lf if wire.get(at) == '\n' => 1
    else => none
  }
}

// The rest of this file describes the format for the claims, and shares nothing with the code
// above.

pub spec fn dot_line(line_end: LineEnd) -> [u8] {
  if line_end == :crlf { ['.', '\r', '\n'] } else { ['.', '\n'] }
}

pub spec fn is_whole_lines(text: [u8], line_end: LineEnd) -> Bool {
  if text.size == 0 { return true }
  text[text.size - 1] == '\n'
    and (line_end == :lf or (text.size >= 2 and text[text.size - 2] == '\r'))
}

pub spec fn is_lone_dot(wire: [u8], at: Int, line_end: LineEnd) -> Bool {
  size = dot_line(line_end).size
  0 <= at <= wire.size - size
    and is_whole_lines(wire[..at], line_end)
    and every offset in 0..size { wire[at + offset] == dot_line(line_end)[offset] }
}

// What a client sends for a message: each dot that starts a line is doubled.
pub spec fn stuffed(message: [u8], line_end: LineEnd) -> [u8] {
  last = message.last() else return []
  before = message[..message.size - 1]
  is_doubled = last == '.' and is_whole_lines(before, line_end)
  stuffed(before, line_end) + if is_doubled { ['.', '.'] } else { [last] }
}

// What a server stores: each dot that starts a line is removed.
pub spec fn unstuffed(wire: [u8], line_end: LineEnd) -> [u8] {
  last = wire.last() else return []
  before = wire[..wire.size - 1]
  is_removed = last == '.' and is_whole_lines(before, line_end)
  unstuffed(before, line_end) + if is_removed { [] } else { [last] }
}

// Whatever a message holds, and whatever follows it, it comes back exactly as it was written, and
// the reading stops just after the client's own lone dot.
pub proof fn reads_back(message: [u8], rest: [u8], wire: [u8], line_end: LineEnd) {
  require is_whole_lines(message, line_end)
  require wire == stuffed(message, line_end) + dot_line(line_end) + rest

  claim read_body(wire, line_end).is_finished
  claim read_body(wire, line_end).bytes == message
  claim read_body(wire, line_end).wire_size == wire.size - rest.size

  sent = stuffed(message, line_end)
  stuffing_is_undone(message, line_end)

  // The client's own lone dot is one, and doubling has left no other before it.
  prove is_lone_dot(wire, sent.size, line_end)
  prove every at in 0..sent.size { not is_lone_dot(wire, at, line_end) }
}

proof fn stuffing_is_undone(message: [u8], line_end: LineEnd) {
  spec sent = stuffed(message, line_end)
  claim unstuffed(sent, line_end) == message
  claim sent.last() == message.last()
  claim is_whole_lines(sent, line_end) == is_whole_lines(message, line_end)
  claim every at in 0..sent.size {
    if sent[at] == '.' and is_whole_lines(sent[..at], line_end) { sent.get(at + 1) == '.' }
  }

  if message.size > 0 { stuffing_is_undone(message[..message.size - 1], line_end) }
}
