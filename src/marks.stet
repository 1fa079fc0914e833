// Reads the lines of a transcript, in which a mark such as "C:" says which side sent each one.
import ./problems { Side }
import ./transcript_spec { sent_by }

pub type Line =
  | marked(side: Side, text: [u8], is_ended: Bool)  // The text has no mark and no line end.
  | connection                                      // The next marked line begins a session.
  | note                                            // It's empty, or starts with === or ***.
  | stray                                           // It may be the rest of a wrapped line.

table Mark          | text: Str | side: Side {
  client            | "C:"      | :client
  sent              | "->"      | :client
  sent_in_tls       | "~>"      | :client
  server            | "S:"      | :server
  received          | "<-"      | :server
  unexpected        | "<**"     | :server
  received_in_tls   | "<~"      | :server
  unexpected_in_tls | "<~*"     | :server
}

const byte_order_mark = "\u{feff}"

pub fn parse(transcript: [u8]) -> List<Line> {
  var lines = List<Line>(), rest = transcript.strip_prefix(byte_order_mark) else transcript
  while not rest.is_empty() {
    (line, after) = rest.cut('\n')
    is_ended = after is not none
    lines.push(
      parse_line(if is_ended { line.strip_suffix("\r") else line } else { line }, is_ended)
    )
    rest = after else []
  }

  lines
}

fn parse_line(line: [u8], is_ended: Bool) -> Line {
  (word, after) = without_indent(line).cut(' ')
  if Mark.all.first_where(mark => mark.text.bytes == word) is some(mark) {
    // A line of a message may start with spaces of its own, and a reply can't.
    text = after else []
    return :marked(
      mark.side,
      if mark.side == :client { text } else { without_indent(text) },
      is_ended,
    )
  }

  if line.starts_with("Connected to ") or line.starts_with("=== Connected to ") {
    return :connection
  }

  if line.is_empty() or line.starts_with("===") or line.starts_with("***") { :note } else { :stray }
}

fn without_indent(text: [u8]) -> [u8] { text[text.skip(0, " ")..] }

// Returns what one side's file would hold for these lines.
pub fn wire_of(lines: [Line], side: Side) -> List<u8> {
  claim result == sent_by(side, lines)

  var wire = List<u8>()
  for line in lines {
    if line is :marked(sender, text, is_ended) and sender == side {
      wire.extend(text)
      if is_ended { wire.extend("\r\n") }
    }
  }

  wire
}

// Returns how many bytes this line adds to one side's file.
pub fn Line.size_for(self, side: Side) -> Int {
  :marked(sender, text, is_ended) = self else return 0
  if sender != side { 0 } else if is_ended { text.size + "\r\n".size } else { text.size }
}
