// Follows one session of a transcript a line at a time, to tell where the next one begins, and
// whether the next line falls inside a message.
//
// The reader in session.stet can't do this, since it looks ahead, and needs to know where both
// sides end. Nor does it see which side's line came first. No row and no saved byte is taken from
// here.
import ./commands
import ./problems { Side }
import ./replies { Code, ReplyLine }

// What a reply is for: the oldest thing that the client has sent and that has had none yet.
pub type Turn =
  | blank_line
  | asks_for_greeting
  | start_data
  | quit
  | unknown
  | other
  | credential  // Whatever followed a challenge, however it was spelled.
  | nothing     // All that was sent had been answered.

// What has led up to the client's next line, since the one before it was read.
pub type Cue =
  | data_command                  // That line was a DATA.
  | go_ahead(follows_data: Bool)  // There's been a 354, though that line may not have been a DATA.
  | other

// What the client's next line is part of.
type Stage =
  | commands
  | after_data     // Only the reply to DATA will tell.
  | after_refusal  // DATA was refused, and no line has shown yet whether the client heeded that.
  | dotted_message
  | unwanted_message
  | chunk(bytes_left: Int)

pub type Dialogue {
  stage: Stage = :commands,
  unread: Deque<[u8]> = Deque(),  // The lines that were sent ahead of the reply to DATA.
  waiting: Deque<Turn> = Deque(),
  // The server's latest line, if that was part of a reply.
  pub readonly last_reply: ReplyLine? = none,
  last_side: Side = :client,
  pub readonly cue: Cue = :other,
}

pub fn Dialogue.new() -> Dialogue { Dialogue {} }

// Starts in the middle of a dotted message that had its 354.
pub fn Dialogue.in_message() -> Dialogue {
  var dialogue = Dialogue {}
  dialogue.await_message()
  dialogue
}

// Whether this line is the start of another session's greeting.
pub fn Dialogue.is_ended_by(self, side: Side, text: [u8]) -> Bool {
  if side == :client { return false }
  line = replies.parse_line(text) else return false
  if @is_continued_by(line) { return false }
  match line.code {
    220 => not @awaits_greeting()
    421 | 554 => @last_side == :server and @has_said_goodbye()
    else => false
  }
}

// Whether there's been a 354 or a BDAT, and not yet the message's or the chunk's end.
pub fn Dialogue.is_in_message(self) -> Bool { @stage is :dotted_message | :chunk(_) }

pub fn Dialogue.is_all_answered(self) -> Bool { @waiting.is_empty() }

// What came of adding a line.
pub data Step {
  answer: (Turn, Code)? = none,  // This is none unless the line began a reply.
  has_stray_dot: Bool = false,   // Whether a lone dot was read outside a chunk, and with no 354.
}

// This is inline for speed, since it runs for every line and most callers ignore its result.
pub inline fn Dialogue.add(edit self, side: Side, text: [u8]) -> Step {
  from text

  @last_side = side
  var step = Step {}
  match side {
    :client if @stage is :after_data => @unread.push_back(text)
    :client => @read_line(text, edit step)
    :server => {
      parsed = replies.parse_line(text)
      if parsed is some(line) and not @is_continued_by(line) {
        step.answer = (@answer(line.code), line.code)
      }

      @last_reply = parsed
      while @stage is not :after_data and @unread.pop_front() is some(line) {
        @read_line(line, edit step)
      }
    }
  }

  step
}

fn Dialogue.is_continued_by(self, line: ReplyLine) -> Bool {
  @last_reply == ReplyLine { code: line.code, is_last: false }
}

fn Dialogue.has_said_goodbye(self) -> Bool {
  @last_reply is some(line) and line.is_last and line.code is 221 | 421
}

// What follows a challenge is a credential, however it's spelled, and even if it's blank.
fn Dialogue.is_challenged(self) -> Bool { @last_reply?.code == 334 }

fn Dialogue.awaits_greeting(self) -> Bool {
  if @has_said_goodbye() or @is_challenged() { return false }
  for turn in @waiting {
    if turn != :blank_line { return turn == :asks_for_greeting }
  }

  false
}

// Returns the turn that this reply is for.
fn Dialogue.answer(edit self, code: Code) -> Turn {
  if code is not 500..=502 and not @is_challenged() {
    while @waiting.first() == :blank_line { _ = @waiting.pop_front() }
  }

  turn = @waiting.pop_front() else Turn.nothing
  if code == 354 {
    @await_message()
  } else if @stage is :after_data and @waiting.is_empty() {
    @stage = if code >= 400 { :after_refusal } else { :commands }
  }

  if @is_challenged() { :credential } else { turn }
}

// Only DATA gets a 354, so whatever replies were lost, the next one is the message's.
fn Dialogue.await_message(edit self) {
  @waiting.clear()
  @waiting.push_back(:other)
  @stage = :dotted_message
  if @cue is not :go_ahead(_) { @cue = :go_ahead(@cue is :data_command) }
}

fn Dialogue.read_line(edit self, text: [u8], edit step: Step) {
  @cue = :other
  if @stage is :after_refusal
      and not text.trim().is_empty()
      and not commands.is_inconclusive(text) {
    @stage = if commands.is_command(text) { :commands } else { :unwanted_message }
    if @stage is :unwanted_message { @waiting.clear() }
  }

  if text == ".".bytes and not @is_in_message() { step.has_stray_dot = true }
  match @stage {
    :commands | :after_refusal => @read_command(text)
    :dotted_message | :unwanted_message => if text == ".".bytes { @stage = :commands }
    :chunk(bytes_left) => {
      size = text.size + "\r\n".size
      @stage = if bytes_left > size { :chunk(bytes_left - size) } else { :commands }

      // A chunk may end in the middle of a line, with the next command straight after it.
      if bytes_left < text.size { @read_command(text[bytes_left..]) }
    }

    :after_data => panic("no line is read until DATA has its reply")
  }
}

fn Dialogue.read_command(edit self, text: [u8]) {
  if text.trim().is_empty() { return @waiting.push_back(:blank_line) }
  command = commands.parse(text)
  @waiting.push_back(match command {
    :start_data => :start_data
    :quit => :quit
    :unrecognized => :unknown
    :start_tls | :other if commands.asks_for_greeting(text) => :asks_for_greeting
    else => :other
  })

  match command {
    :start_data => {
      @stage = :after_data
      @cue = :data_command
    }

    :start_chunk(some(chunk)) if chunk.size > 0 => @stage = :chunk(chunk.size)
    else => {}
  }
}
