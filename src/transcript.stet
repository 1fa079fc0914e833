// Splits a transcript into its sessions.
import ./dialogue { Dialogue }
import ./marks { Line }

// A session's lines are `start..end`, counting from 0. The first and the last of them are marked.
pub data Span { start: Size, end: Size }

pub fn find_sessions(lines: [Line]) -> List<Span> {
  var spans = List<Span>(), dialogue = Dialogue(), is_connecting = true
  for at, line in lines {
    if line is :connection { is_connecting = true }
    :marked(side, text, _) = line else continue
    if is_connecting or dialogue.is_ended_by(side, text) {
      spans.push(Span { start: at, end: at })
      dialogue = Dialogue()
      is_connecting = false
    }

    spans[spans.size - 1].end = at + 1
    dialogue.add(side, text)
  }

  spans
}
