// Tells a stand-in such as "12 lines sent", which a log has in place of a whole message, from a
// message that opens with the same words. NOTES.md has the rules.
import ./commands
import ./dialogue { Dialogue, Turn }
import ./marks { Line }
import ./problems { Side }
import ./replies { Code }
import ./transcript_spec { counts_lines }

// A line that's spelled as a stand-in, and is the client's first since a 354.
pub data Candidate {
  is_stand_in: Bool,
  // This needs no DATA before the 354, since a stand-in that was missed may have hidden that.
  is_answered_at_once: Bool,
}

// Adds the first of these lines, which is a marked one, to the dialogue. A stand-in ends its
// message as a lone dot would, and only the lines after it show whether it is one. This is inline
// for speed, since nearly every line just goes on to the dialogue.
pub inline fn add_first_line(edit dialogue: Dialogue, lines: [Line]) -> Candidate? {
  from lines

  claim if result is some(candidate) and candidate.is_stand_in {
    lines.size > 0 and counts_lines(lines[0])
  }

  :marked(side, text, _) = lines[0] else panic("the line is marked")
  candidate = candidate_at(dialogue, lines)
  _ = dialogue.add(side, if candidate?.is_stand_in == true { ".".bytes } else { text })
  candidate
}

fn candidate_at(dialogue: Dialogue, lines: [Line]) -> Candidate? {
  :go_ahead(follows_data) = dialogue.cue else return none
  [:marked(:client, text, _), ..] = lines else return none
  if not is_spelled_as_stand_in(text) { return none }

  later = lines[1..]
  next = later.first_where(line => line is :marked(_, _, _))
  Candidate {
    is_stand_in: follows_data and not text_goes_on(later),
    is_answered_at_once: next is some(:marked(:server, _, _)),
  }
}

const digits = ascii_set("0123456789")

fn is_spelled_as_stand_in(text: [u8]) -> Bool {
  end = text.skip(0, digits)
  end > 0 and text[end..] == " lines sent".bytes
}

// Follows the `later` lines as the text of a message, until something shows whether they are.
fn text_goes_on(later: [Line]) -> Bool {
  var as_text = Trial(later), evidence = Evidence.unanswered
  while not evidence.is_final and as_text.next_line() is some((side, text)) {
    if not as_text.dialogue.is_in_message() { return not fits_only_stand_in(later) }
    if side == :client {
      evidence = evidence.after_sending(text)
    } else if as_text.dialogue.last_reply is some(reply) {
      evidence = evidence.after_reply(reply.code, reply.is_last)
    }
  }

  evidence.means_text
}

// What the lines after a candidate have shown, short of a lone dot. `means_text` is the verdict if
// there's nothing more to go by.
table Evidence      | means_text: Bool | is_final: Bool {
  unanswered        | false            | false
  commands          | true             | false
  chunk             | true             | false
  refused           | false            | false
  refused_with_text | true             | false
  text              | true             | true
  stand_in          | false            | true
}

fn Evidence.after_sending(self, line: [u8]) -> Evidence {
  match self {
    :unanswered | :commands if not commands.is_command(line) => :text
    :unanswered | :commands => match commands.parse(line) {
      :quit => self              // A client that tires of waiting sends QUIT.
      :start_chunk(_) => :chunk  // Any line may be a chunk's, so the next ones show nothing.
      else => :commands          // This may be text that was cut off.
    }

    :refused if not commands.is_command(line) => :refused_with_text
    else => self
  }
}

// In the middle of a text, a server can only refuse it once, and hang up.
table Evidence.after_reply(self, code: Code, is_last_line: Bool) -> Evidence {
  _                              | 200..=399 | _     => :stand_in
  :refused or :refused_with_text | 421       | _     => self
  :refused or :refused_with_text | _         | _     => :stand_in
  _                              | _         | false => self
  :unanswered                    | _         | true  => :refused
  _                              | _         | true  => :refused_with_text
}

// A lone dot may end the text, or be part of the message after a stand-in. This follows the `later`
// lines both ways, to see which the replies fit. The two agree again from the next 354.
fn fits_only_stand_in(later: [Line]) -> Bool {
  var as_text = Trial(later), as_stand_in = Trial(later)
  _ = as_stand_in.dialogue.add(:client, ".")
  while as_stand_in.next_line() is not none and as_text.next_line() is not none {
    if as_stand_in.has_stray_reply or as_stand_in.has_stray_dot { return false }
    if as_text.has_stray_reply and as_stand_in.dialogue.is_all_answered() { return true }
    if as_text.dialogue.last_reply?.code == 354 { break }
  }

  as_text.has_stray_reply
}

// One reading of the lines after a candidate, with what hasn't fitted it so far.
type Trial {
  dialogue: Dialogue,
  rest: [Line],
  has_stray_reply: Bool = false,
  has_stray_dot: Bool = false,
}

fn Trial.new(later: [Line]) -> Trial { Trial { dialogue: Dialogue.in_message(), rest: later } }

// Adds the next marked line to the dialogue, and returns it. Returns none at the session's end.
fn Trial.next_line(edit self) -> (Side, [u8])? {
  at = try @rest.find_where(line => line is :marked(_, _, _) | :connection)
  :marked(side, text, _) = @rest[at] else return none
  if @dialogue.is_ended_by(side, text) { return none }
  @rest = @rest[at + 1..]

  step = @dialogue.add(side, text)
  if step.answer is some((turn, code)) and not could_reply(turn, code) { @has_stray_reply = true }
  if step.has_stray_dot { @has_stray_dot = true }
  (side, text)
}

// Whether a server could say this in that turn.
//
// The reader's `can_answer` is stricter about success, since a reply that it lets through goes into
// a row. This only has to choose between two readings, which the reader then checks. A Turn doesn't
// tell AUTH or XFORWARD from the rest, so a 220, 235 or 334 has to pass for any of them. QUIT is in
// this table too, while the reader has `fault_in_goodbye` for it.
table could_reply(turn: Turn, code: Code) -> Bool {
  :credential                  | _          => true
  _                            | 421        => true
  :nothing                     | _          => false
  :quit                        | 221        => true
  :start_data                  | 354        => true
  :quit                        | _          => false
  _                            | 400..=599  => true
  _                            | 221 or 354 => false
  :asks_for_greeting or :other | _          => true
  _                            | _          => false
}
