// Reads the server's side of a session, which is a series of replies (RFC 5321, section 4.2).

pub type Code = Int where 200 <= it <= 599

pub data Reply {
  code: Code,
  line: Size,  // The line of the server's file on which it starts, counting from 1.
  wire: [u8],  // All of its lines, as they were sent.
}

pub fn Reply.is_success(self) -> Bool { @code < 300 }

// A failure is either temporary (4xx) or permanent (5xx).
pub fn Reply.is_failure(self) -> Bool { @code >= 400 }

// A server may refuse service as it greets, but the codes 500 to 504 find fault with a command.
pub fn Reply.could_be_greeting(self) -> Bool {
  @code == 220 or (@is_failure() and @code is not 500..=504)
}

pub type Failure = Reply where it.code >= 400

// Returns the text of each line, without its code.
pub fn Reply.texts(self) -> List<Text> {
  @wire.utf8_lossy().lines().map(line => Text(line[min(4, line.size)..].trim()))
}

pub data Replies {
  all: List<Reply>,
  // Where the reading stopped, if the file goes on with something that isn't a whole reply.
  unreadable_line: Size?,
}

pub data ReplyLine { code: Code, is_last: Bool }

pub fn parse_line(line: [u8]) -> ReplyLine? {
  claim if result is some(parsed) {
    has_code(line, 0, parsed.code) and parsed.is_last == (line.get(3) != '-')
  }

  digits = try line.slice(0, 3)
  code = try Code.of(try digits.parse_digits(10))
  match line.get(3) {
    none | some(' ' | '\r') => ReplyLine { code, is_last: true }
    some('-') => ReplyLine { code, is_last: false }
    else => none
  }
}

// Whether the first line is part of a reply, even if that reply isn't whole.
pub fn starts_with_code(wire: [u8]) -> Bool { parse_line(wire.cut('\n').0) is not none }

// Returns the reply at the start of `wire`, or none if it's damaged or lacks its last line.
fn first_reply(wire: [u8], line: Size) -> Reply? {
  claim if result is some(reply) { reply.wire.is_prefix_of(wire) and is_one_reply(reply) }
  claim if result is some(reply) { reply.wire.size == wire.size or reply.wire.last() == '\n' }

  code = (try parse_line(wire.cut('\n').0)).code
  var rest = wire
  loop {
    spec done = wire.size - rest.size

    invariant done >= 0 and rest == wire[done..] and (rest.size == 0 or starts_line(wire, done))
    invariant every at in 0..done {
      if starts_line(wire, at) {
        has_code(wire[..done], at, code) and wire[..done].get(at + 3) == '-'
      }
    }

    (text, after) = rest.cut('\n')
    parsed = try parse_line(text)

    // Another code means that a line was lost, and that two replies have run together.
    if parsed.code != code { return none }
    rest = after else []
    if parsed.is_last {
      return Reply { code, line, wire: wire[..wire.size - rest.size] }
    }
  }
}

// Nothing is read past damage, since there's no telling how many replies it hides.
pub fn parse(wire: [u8]) -> Replies {
  // The replies are the file's own bytes, in order, each cut off just after its last line.
  spec joined = result.all.flat_map(reply => reply.wire)
  claim joined.is_prefix_of(wire)
  claim every reply in result.all { is_one_reply(reply) }
  claim if result.unreadable_line is none {
    every byte in wire[joined.size..] { byte.is_space() }
  }

  var all = List<Reply>(), rest = wire, line: Size = 1
  while not rest.trim_start().is_empty() {
    invariant all.flat_map(reply => reply.wire) + rest == wire

    reply = first_reply(rest, line) else return Replies { all, unreadable_line: line }
    rest = rest[reply.wire.size..]
    line += reply.wire.count(byte => byte == '\n')
    all.push(reply)
  }

  Replies { all, unreadable_line: none }
}

// The rest of this file describes the format for the claims.

pub spec fn starts_line(wire: [u8], at: Int) -> Bool { at == 0 or wire.get(at - 1) == '\n' }

pub spec fn has_code(wire: [u8], at: Int, code: Int) -> Bool {
  0 <= at <= wire.size - 3
    and wire[at] == '0' + code / 100
    and wire[at + 1] == '0' + code / 10 % 10
    and wire[at + 2] == '0' + code % 10
}

// Every line starts with the reply's code, and all but the last have a dash after it.
pub spec fn is_one_reply(reply: Reply) -> Bool {
  wire = reply.wire
  wire.size > 0 and every at in 0..wire.size {
    is_last = every later in at + 1..wire.size { not starts_line(wire, later) }
    if starts_line(wire, at) {
      has_code(wire, at, reply.code) and is_last == (wire.get(at + 3) != '-')
    }
  }
}
