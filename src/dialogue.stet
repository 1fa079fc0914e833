// Follows one session of a transcript a line at a time, to tell where the next one begins, whether
// an unmarked line stands inside a message, and whether a line stands in for a message's text.
//
// The reader in session.stet can't do this, since it looks ahead, and needs to know where both
// sides end. Nor does it see which side's line came first. No row and no saved byte is taken from
// here.
import ./commands
import ./marks { Line }
import ./problems { Side }
import ./replies { Code, ReplyLine }
import ./transcript_spec { counts_lines }

// Something that the client has sent, and that's waiting for its reply.
type Turn = blank_line | asks_for_greeting | start_data | quit | unknown | other

// Whether a server could say this, given the oldest turn that's waiting.
table could_reply(turn: Turn?, code: Code) -> Bool {
  _                                 | 421        => true
  none                              | _          => false
  some(:quit)                       | 221        => true
  some(:start_data)                 | 354        => true
  some(:quit)                       | _          => false
  _                                 | 400..=599  => true
  _                                 | 221 or 354 => false
  some(:asks_for_greeting | :other) | _          => true
  _                                 | _          => false
}

// What the client's next line is part of.
type Stage =
  | commands
  | after_data     // Only the reply to DATA will tell.
  | after_refusal  // DATA was refused, and no line has shown yet whether the client heeded that.
  | dotted_message
  | unwanted_message
  | chunk(bytes_left: Int)

pub type Dialogue {
  stage: Stage = :commands,
  unread: Deque<[u8]> = Deque(),  // The lines that were sent ahead of the reply to DATA.
  waiting: Deque<Turn> = Deque(),
  last_reply: ReplyLine? = none,  // The server's latest line, if that was part of a reply.
  last_side: Side = :client,
  is_data_last: Bool = false,     // Whether the last line that was read is a DATA command.
  is_354_last: Bool = false,      // Whether no line has been read since a 354.
  has_stray_reply: Bool = false,  // Whether a reply came that fits nothing that was waiting.
  has_stray_dot: Bool = false,    // Whether a lone dot came outside a chunk, and with no 354.
}

pub fn Dialogue.new() -> Dialogue { Dialogue {} }

// Whether this line is the start of another session's greeting.
pub fn Dialogue.is_ended_by(self, side: Side, text: [u8]) -> Bool {
  if side == :client { return false }
  line = replies.parse_line(text) else return false
  if @is_continued_by(line) { return false }
  match line.code {
    220 => not @awaits_greeting()
    421 | 554 => @last_side == :server and @has_said_goodbye()
    else => false
  }
}

// Whether there's been a 354 or a BDAT, and not yet the message's or the chunk's end.
pub fn Dialogue.is_in_message(self) -> Bool { @stage is :dotted_message | :chunk(_) }

// Whether the first of these lines, which is the next to be added, stands for a whole message.
pub fn Dialogue.is_at_stand_in(self, rest: [Line]) -> Bool {
  claim if result { rest.size > 0 and counts_lines(rest[0]) }

  @stage is :dotted_message
    and @is_data_last
    and rest.first() is some(:marked(:client, text, _))
    and is_spelled_as_stand_in(text)
    and not text_goes_on(rest[1..])
}

// Whether the first of these lines looks like a stand-in that the server answered at once. It goes
// by the 354 alone, since an earlier stand-in that was missed may have hidden the DATA.
pub fn Dialogue.is_at_likely_stand_in(self, rest: [Line]) -> Bool {
  @is_354_last
    and rest.first() is some(:marked(:client, text, _))
    and is_spelled_as_stand_in(text)
    and rest[1..].first_where(line => line is :marked(_, _, _)) is some(:marked(:server, _, _))
}

// Takes the place of `add` for such a line, which ends its message as a lone dot would.
pub fn Dialogue.add_stand_in(edit self) { @add(:client, ".") }

const digits = ascii_set("0123456789")

fn is_spelled_as_stand_in(text: [u8]) -> Bool {
  end = text.skip(0, digits)
  end > 0 and text[end..] == " lines sent".bytes
}

// A message that's logged may open with a stand-in's words. This follows the `later` lines as that
// message's text, until something shows whether they are.
fn text_goes_on(later: [Line]) -> Bool {
  var as_text = Dialogue { stage: :dotted_message }, has_failed = false, has_chunk = false
  var is_in_doubt = false
  for line in later {
    if line is :connection { break }
    :marked(side, text, _) = line else continue
    if as_text.is_ended_by(side, text) { break }
    as_text.add(side, text)
    if not as_text.is_in_message() { return not fits_only_stand_in(later) }

    if side == :server {
      // In the middle of a text, a server can only refuse it once, and hang up.
      reply = as_text.last_reply else continue
      if reply.code < 400 or (has_failed and reply.code != 421) { return false }
      if reply.is_last { has_failed = true }
    } else if not commands.is_command(text) {
      if not has_failed and not has_chunk { return true }
      is_in_doubt = true
    } else if not has_failed and commands.parse(text) != :quit {
      // A client that tires of waiting sends QUIT. Any other command may be text that was cut off.
      is_in_doubt = true
      if commands.parse(text) is :start_chunk(_) { has_chunk = true }
    }
  }

  is_in_doubt
}

// A lone dot may end the text, or be part of the message after a stand-in. This follows the `later`
// lines both ways, to see which the replies fit. The two agree again from the next 354.
fn fits_only_stand_in(later: [Line]) -> Bool {
  var as_text = Dialogue()
  as_text.await_message()
  var as_stand_in = copy as_text
  as_stand_in.add_stand_in()
  for line in later {
    if line is :connection { break }
    :marked(side, text, _) = line else continue
    if as_text.is_ended_by(side, text) or as_stand_in.is_ended_by(side, text) { break }
    as_text.add(side, text)
    as_stand_in.add(side, text)
    if as_stand_in.has_stray_reply or as_stand_in.has_stray_dot { return false }
    if as_text.has_stray_reply and as_stand_in.waiting.is_empty() { return true }
    if as_text.last_reply?.code == 354 { break }
  }

  as_text.has_stray_reply
}

pub fn Dialogue.add(edit self, side: Side, text: [u8]) {
  from text

  match side {
    :client => @unread.push_back(text)
    :server => {
      parsed = replies.parse_line(text)
      if parsed is some(line) and not @is_continued_by(line) { @answer(line.code) }
      @last_reply = parsed
    }
  }

  @last_side = side
  while @stage is not :after_data and @unread.pop_front() is some(line) { @read_line(line) }
}

fn Dialogue.is_continued_by(self, line: ReplyLine) -> Bool {
  @last_reply == ReplyLine { code: line.code, is_last: false }
}

fn Dialogue.has_said_goodbye(self) -> Bool {
  @last_reply is some(line) and line.is_last and line.code is 221 | 421
}

// What follows a challenge is a credential, however it's spelled, and even if it's blank.
fn Dialogue.is_challenged(self) -> Bool { @last_reply?.code == 334 }

fn Dialogue.awaits_greeting(self) -> Bool {
  if @has_said_goodbye() or @is_challenged() { return false }
  for turn in @waiting {
    if turn != :blank_line { return turn == :asks_for_greeting }
  }

  false
}

fn Dialogue.answer(edit self, code: Code) {
  if code is not 500..=502 and not @is_challenged() {
    while @waiting.first() == :blank_line { _ = @waiting.pop_front() }
  }

  turn = @waiting.pop_front()
  if not could_reply(turn, code) and not @is_challenged() { @has_stray_reply = true }
  if code == 354 { return @await_message() }
  if @stage is :after_data and @waiting.is_empty() {
    @stage = if code >= 400 { :after_refusal } else { :commands }
  }
}

// Only DATA gets a 354, so whatever replies were lost, the next one is the message's.
fn Dialogue.await_message(edit self) {
  @waiting.clear()
  @waiting.push_back(:other)
  @stage = :dotted_message
  @is_354_last = true
}

fn Dialogue.read_line(edit self, text: [u8]) {
  @is_data_last = false
  @is_354_last = false
  if @stage is :after_refusal
      and not text.trim().is_empty()
      and not commands.is_inconclusive(text) {
    @stage = if commands.is_command(text) { :commands } else { :unwanted_message }
    if @stage is :unwanted_message { @waiting.clear() }
  }

  if text == ".".bytes and not @is_in_message() { @has_stray_dot = true }
  match @stage {
    :commands | :after_refusal => @read_command(text)
    :dotted_message | :unwanted_message => if text == ".".bytes { @stage = :commands }
    :chunk(bytes_left) => {
      size = text.size + "\r\n".size
      @stage = if bytes_left > size { :chunk(bytes_left - size) } else { :commands }

      // A chunk may end in the middle of a line, with the next command straight after it.
      if bytes_left < text.size { @read_command(text[bytes_left..]) }
    }

    :after_data => panic("no line is read until DATA has its reply")
  }
}

fn Dialogue.read_command(edit self, text: [u8]) {
  if text.trim().is_empty() { return @waiting.push_back(:blank_line) }
  command = commands.parse(text)
  @waiting.push_back(match command {
    :start_data => :start_data
    :quit => :quit
    :unrecognized => :unknown
    else => if commands.asks_for_greeting(text) { :asks_for_greeting } else { :other }
  })

  match command {
    :start_data => {
      @stage = :after_data
      @is_data_last = true
    }

    :start_chunk(some(chunk)) if chunk.size > 0 => @stage = :chunk(chunk.size)
    else => {}
  }
}
