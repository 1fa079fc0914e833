// Reads a transcript as main does, and describes what was found.
import ./helpers { unwire }
import ./marks
import ./summary { Summary, summarize }
import ./transcript

pub const notes: List<Text> = ["", "=== response in 0.1s", "*** slow"]

// A summary borrows from the steps that lead to it, so it can only be lent.
pub fn with_summary<T: Owned>(text: [u8], look: fn(Summary) -> T) -> T {
  lines = marks.parse(text)
  parts = transcript.split(lines)
  readings = parts.map(part => part.read())
  look(summarize(readings))
}

fn describe_warnings(summary: Summary) -> List<Text> {
  summary.warnings.map(it => "{it.kind} at {it.line}")
}

pub fn warnings_in(text: Str) -> List<Text> { with_summary(text, describe_warnings) }

// Describes each message with its last reply, and then each warning. "#" is a stand-in's words.
pub fn messages_in(text: Str) -> Text {
  with_summary(text.replace("#", "12 lines sent"), summary => {
    described = summary.transactions.filter_map(transaction => {
      message = try transaction.message
      bytes = unwire(message.bytes).replace("12 lines sent", "#")
      reply = message.replies[message.replies.size - 1]
      code = if reply is some(answer) { "{answer.code}" } else { "?" }
      if message.is_logged { "[{bytes}] {code}" } else { "left out {code}" }
    })

    (described + describe_warnings(summary)).join(", ")
  })
}
