// What it means to have split a transcript correctly, for the claims in transcript.stet. None of
// this runs.
import ./marks { Line }
import ./problems { Side }
import ./session { Exchange }
import ./transcript { Part }

// What one side sent on these lines.
pub spec fn sent_by(side: Side, lines: [Line]) -> [u8] {
  last = lines.last() else return []
  before = sent_by(side, lines[..lines.size - 1])
  :marked(sender, text, is_ended) = last else return before
  if sender != side {
    before
  } else if is_ended {
    before + text + ['\r', '\n']
  } else {
    before + text
  }
}

// The position in the transcript, counting from 0, of the first line after the part's.
pub spec fn end_of(part: Part) -> Int { part.first_line - 1 + part.lines.size }

// Whether the part's two sides are just what was sent on its own lines.
pub spec fn has_own_sides(part: Part) -> Bool {
  part.client == sent_by(:client, part.lines) and part.server == sent_by(:server, part.lines)
}

// Whether this is one or more digits, a space and "lines sent", from the client.
pub spec fn counts_lines(line: Line) -> Bool {
  :marked(:client, text, _) = line else return false
  end = text.size - " lines sent".size
  end > 0
    and text[end..] == " lines sent".bytes
    and every byte in text[..end] { '0' <= byte <= '9' }
}

// Whether each of these offsets in the client's side is the start of such a line.
pub spec fn are_counts(offsets: Set<Size>, lines: [Line]) -> Bool {
  every offset in offsets {
    any at, line in lines {
      counts_lines(line) and offset == sent_by(:client, lines[..at]).size
    }
  }
}

// Whether no unmarked line falls within anything that the client sent, such as a message or a
// chunk.
pub spec fn has_no_hole(lines: [Line], exchanges: [Exchange]) -> Bool {
  every at, line in lines {
    line is :marked(_, _, _) or every exchange in exchanges {
      not (exchange.start < sent_by(:client, lines[..at]).size < exchange.end)
    }
  }
}
