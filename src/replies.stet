// Reads the server's side of a session, which is a series of replies (RFC 5321, section 4.2).

pub type Code = Int where 200 <= it <= 599

pub data Reply {
  code: Code,
  line: Size,  // The line of the server's file on which it starts, counting from 1.
  wire: [u8],  // All of its lines, as they were sent.
}

pub fn Reply.is_success(self) -> Bool { @code < 300 }

// A failure is either temporary (4xx) or permanent (5xx).
pub fn Reply.is_failure(self) -> Bool { @code >= 400 }

pub type Failure = Reply where it.code >= 400

// Returns the text of each line, without its code.
pub fn Reply.texts(self) -> List<Text> {
  @wire.utf8_lossy().lines().map(line => Text(line[min(4, line.size)..].trim()))
}

pub data Replies {
  all: List<Reply>,
  // Where the reading stopped, if the file goes on with something that isn't a whole reply.
  unreadable_line: Size?,
}

data ReplyLine { code: Code, is_last: Bool }

fn parse_line(line: [u8]) -> ReplyLine? {
  digits = try line.slice(0, 3)
  code = try Code.of(try digits.parse_digits(10))
  match line.get(3) {
    none | some(' ' | '\r') => ReplyLine { code, is_last: true }
    some('-') => ReplyLine { code, is_last: false }
    else => none
  }
}

// Returns the reply at the start of `wire`, or none if it's damaged or lacks its last line.
fn first_reply(wire: [u8], line: Size) -> Reply? {
  code = (try parse_line(wire.cut('\n').0)).code
  var rest = wire
  loop {
    (text, after) = rest.cut('\n')
    parsed = try parse_line(text)

    // Another code means that a line was lost, and that two replies have run together.
    if parsed.code != code { return none }
    rest = after else []
    if parsed.is_last {
      return Reply { code, line, wire: wire[..wire.size - rest.size] }
    }
  }
}

// Nothing is read past damage, since there's no telling how many replies it hides.
pub fn parse(wire: [u8]) -> Replies {
  var all = List<Reply>(), rest = wire, line: Size = 1
  while not rest.trim_start().is_empty() {
    reply = first_reply(rest, line) else return Replies { all, unreadable_line: line }
    rest = rest[reply.wire.size..]
    line += reply.wire.count(byte => byte == '\n')
    all.push(reply)
  }

  Replies { all, unreadable_line: none }
}
