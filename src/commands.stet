// Reads one line from the client's side of a session as a command.

pub type Command =
  | hello(is_extended: Bool)  // EHLO or HELO
  | mail(sender: Text)
  | recipient(address: Text)
  | start_data
  | start_chunk(Chunk?)  // BDAT, with none if its arguments can't be read
  | sign_in              // AUTH
  | start_tls
  | reset
  | quit
  | other  // A command that doesn't affect any message, such as NOOP.
  | unrecognized

pub data Chunk { size: Int, is_last: Bool } where size >= 0

// Returns the line's first word in capitals, and the rest of it.
fn split_verb(line: [u8]) -> (Text, Text) {
  text = line.utf8_lossy()
  trimmed = text.trim()
  end = trimmed.find_in(blanks) else trimmed.size
  (trimmed[..end].upper_ascii(), trimmed[end..].trim())
}

const blanks = ascii_set(" \t")

// This goes by the verb alone, because a lenient server may accept a sloppy argument, and then its
// recipient mustn't go missing.
pub fn parse(line: [u8]) -> Command {
  (verb, argument) = split_verb(line)
  match verb {
    "EHLO" => :hello(true)
    "HELO" => :hello(false)
    "MAIL" => :mail(address_in(argument, "FROM"))
    "RCPT" => :recipient(address_in(argument, "TO"))
    "DATA" => :start_data
    "BDAT" => :start_chunk(parse_chunk(argument))
    "AUTH" => :sign_in
    "STARTTLS" => :start_tls
    "RSET" => :reset
    "QUIT" => :quit
    "NOOP" | "VRFY" | "EXPN" | "HELP" | "ETRN" | "ONEX" | "VERB" => :other
    else => if is_private_verb(verb) { :other } else { :unrecognized }
  }
}

// Judges text that might instead be part of a message, so it asks for more than `parse` does: a
// line such as "Mail me the data" doesn't count.
pub fn is_command(line: [u8]) -> Bool {
  (_, argument) = split_verb(line)
  match parse(line) {
    :mail(_) => strip_keyword(argument, "FROM:") is not none
    :recipient(_) => strip_keyword(argument, "TO:") is not none
    :start_data | :start_tls | :reset | :quit => argument.is_empty()
    :start_chunk(chunk) => chunk is not none
    :hello(_) | :sign_in | :other => true
    :unrecognized => false
  }
}

// Whether this is a valid command that doesn't show that the client has moved on from a message.
// "Help me" is one, and so is "Xmas is here".
pub fn is_inconclusive(line: [u8]) -> Bool {
  is_command(line) and parse(line) is :other | :recipient(_) and split_verb(line).0 != "NOOP"
}

// Whether the server accepts this command with a 220, which is otherwise only a greeting.
pub fn asks_for_greeting(line: [u8]) -> Bool { split_verb(line).0 is "STARTTLS" | "XCLIENT" }

// Returns the first line that isn't blank.
pub fn first_line(wire: [u8]) -> [u8] { wire.trim_start().cut('\n').0 }

pub fn starts_with_command(wire: [u8]) -> Bool { is_command(first_line(wire)) }

// Private commands, such as Postfix's XFORWARD, start with an X. A header such as "X-Mailer:" isn't
// one of them.
fn is_private_verb(verb: Str) -> Bool {
  verb.starts_with("X") and verb.bytes.all(byte => byte.is_letter() or byte.is_digit())
}

fn parse_chunk(argument: Str) -> Chunk? {
  (digits, is_last) = match argument.words().list() {
    [count] => (count, false)
    [count, word] if word.equals_no_case_ascii("LAST") => (count, true)
    else => return none
  }

  Chunk { size: try Int.of(try digits.to_u64()), is_last }
}

fn strip_keyword(text: Str, keyword: Str) -> Str? {
  from text

  if text.first_bytes(keyword.size).equals_no_case_ascii(keyword) {
    text[keyword.size..]
  } else {
    none
  }
}

const keyword_ends = ascii_set(" \t:<")

// Takes the address out of an argument such as "TO:Ann <ann@example.org> NOTIFY=NEVER".
fn address_in(argument: Str, keyword: Str) -> Text {
  end = argument.find_in(keyword_ends) else argument.size
  rest = if argument[..end].equals_no_case_ascii(keyword) { argument[end..] } else { argument }
  path = rest.trim().trim_prefix(":").trim()
  if in_brackets(path) is some(address) { return address }
  if path.strip_prefix("<") is some(inside) { up_to(inside, '>') } else { up_to(path, ' ') }
}

// Returns what stands between the first ">" and the last "<" before it. Brackets don't count in
// quotes or in a parameter, and the first word is never a parameter.
fn in_brackets(path: Str) -> Str? {
  var start: Size? = none, is_parameter = false, at: Size = 0
  while at < path.size {
    decreases path.size - at

    match path[at] {
      ' ' | '\t' => is_parameter = starts_with_parameter(path.bytes[at + 1..])
      '<' if not is_parameter => start = at + 1
      '>' if not is_parameter => return path[(try start)..at]
      else => {}
    }

    // A quote that's never closed hides no brackets.
    at = next_outside_quotes(path, at) else (at + 1)
  }

  none
}

const keyword_bytes = ascii_set_where(byte => byte.is_letter() or byte.is_digit() or byte == '-')

fn starts_with_parameter(text: [u8]) -> Bool {
  end = text.skip(0, keyword_bytes)
  end > 0 and text.get(end) == '='
}

// Returns what comes before the first `end` that isn't inside a quoted name.
fn up_to(text: Str, end: Ascii) -> Text {
  var at: Size = 0
  while at < text.size and text[at] != end {
    decreases text.size - at

    at = next_outside_quotes(text, at) else text.size
  }

  text[..at]
}

// Steps over the byte at `at`, or over the whole quoted name that it opens. Returns none if that
// name is never closed.
fn next_outside_quotes(text: [u8], at: Size) -> Size? {
  var next = next_unescaped(text, at)
  if text[at] != '"' { return next }
  while next < text.size {
    decreases text.size - next

    if text[next] == '"' { return next + 1 }
    next = next_unescaped(text, next)
  }

  none
}

// A backslash escapes a quote or another backslash, in a quoted name or outside one.
fn next_unescaped(text: [u8], at: Size) -> Size {
  if text[at] == '\\' and text.get(at + 1) is some('"' | '\\') { at + 2 } else { at + 1 }
}
