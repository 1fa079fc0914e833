import ./helpers { wire }
import ./problems
import ./transcript_helpers { notes, warnings_in }

// Returns the first line of each session.
fn starts(transcript: Str) -> List<Int> {
  text = wire(transcript)
  find_sessions(marks.parse(text)).map(span => span.start + 1)
}

test "a session begins at the first marked line, and at the first after a connection" {
  expect starts("hello||C: NOOP|Connected to mx|=== Connected to mx.|S: 250|C: QUIT") == [3, 6]
  expect starts("C: DATA|S: 354|C: hi|Connected to mx|C: EHLO pc|Connected to mx") == [1, 5]
  expect starts("EHLO pc|Connected to mx") == []
}

test "a 220 begins a session at its first line" {
  expect starts("S: 220-mx|S: 220 ready|S: 220-mx|C: EHLO pc|S: 220 ready") == [1, 3]
  expect starts("C: EHLO pc|S: 250-mx|S: 220 mx|C: XFORWARD a|S: 220 mx") == [1, 3, 5]
}

test "a 220 that answers STARTTLS or XCLIENT begins no session, but the next one does" {
  command = each("STARTTLS", "starttls ", "XCLIENT NAME=pc")
  expect starts("S: 220|C: {command}|S: 220-go|S: 220 on|S: 220 mx") == [1, 5]
  expect starts("C: NOOP|C:|C: {command}|C: EHLO pc|S: 250-a|S: 250 b|S: 220|S: 250") == [1]
  expect starts("C:|C: {command}|S: 500|S: 220") == [1]
}

test "a 220 doesn't answer a STARTTLS whose turn it isn't" {
  expect starts("C: STARTTLS|S: 454|S: 220") == [1, 3]
  expect starts("C: RCPT TO:<a>|C: STARTTLS|S: 220") == [1, 3]
  expect starts("C: NOOP|C: STARTTLS|S: 421|S: 220") == [1, 4]
}

test "a 220 doesn't answer a STARTTLS that's a message's text or a credential" {
  before = each(
    "C: DATA|S: 354|C: ..",
    "C: NOOP|S: 250|C: DATA",
    "C: DATA|S: 554|C: hi",
    "C: BDAT 14|C: hi|S: 552",
    "C: NOOP|C: DATA|S: 354",
    "S: 220|C: AUTH LOGIN|S: 334",
  )
  expect starts("{before}|C: STARTTLS|S: 220") == [1, 5]
  expect starts("C: DATA|S: 554|C: XCLIENT is odd|C: hi|S: 220") == [1, 5]
}

test "a STARTTLS after a message or a sign-in is a command again" {
  before = each(
    "C: DATA|S: 354|C: BDAT 9|C: .|S: 250|C: ",
    "C: DATA|C: BDAT 2|C: .|S: 354|S: 250|C: ",
    "C: DATA|S: 554|C: RSET|S: 250|C: ",
    "C: DATA|S: 554|C: hi|S: 500|C: .|S: 500|C: ",
    "C: BDAT 6|C: DATA|S: 250|C: ",
    "C: BDAT 2|S: 250|C: hi",
    "C: AUTH LOGIN|S: 334|C: DATA|S: 334|C:|S: 235|C: ",
  )
  expect starts("{before}STARTTLS|S: 220") == [1]
}

test "a 421 or a 554 begins a session only straight after a 221 or a 421" {
  code = each(421, 554)
  goodbye = each(221, 421)
  expect starts("S: {goodbye}||hello|S: {code}-no|S: {code} service") == [1, 4]
  expect starts("S: {goodbye}|C: QUIT|S: {code}") == [1]
  expect starts("S: {goodbye}-bye|S: {code}") == [1]
  expect starts("S: {goodbye}|S: 550|S: {code}") == [1]
}

fn warnings(transcript: Str) -> List<Text> { warnings_in(wire(transcript)) }

test "warnings have the transcript's lines, in the order of the sessions" {
  first = "hello|S: 220|C: NOOP|===|S: 250-a|S: 250 b|S: 250 c"
  expect warnings("{first}||S: 220|C: NOOP|S: 250|C: RSET|S: 220|C: DATA|S: 354|S: 220")
    == ["spare_reply at 7", "no_reply at 12", "cut_message at 15", "no_reply at 15"]
}

test "a last line with no line end is cut short" {
  expect warnings_in("C: NOOP\nS: 250\nC: RCPT TO:<a") == ["cut_command at 3"]
  expect warnings_in("C: NOOP\nS: 250 o") == ["cut_reply at 2"]
  expect warnings_in("C: QUIT\nS: 221 b") == []
}

test "a session that's only a greeting has no warning" {
  greeting = each("S: 220", "S: 220-mx|S: 220 ready", "S: 554 no", "S: 450 later", "S: 421")
  expect warnings("{greeting}{each("", "|S: 421 bye", "|S: 421-too|S: 421 slow")}") == []
}

test "a session that two files would refuse can't be read" {
  lines = each("S: 250", "S: 500", "S: 220-mx", "S: 220|S: 221", "S: 220|S: oops", "S: 220|C:")
  expect warnings("hello|{lines}") == ["not_smtp at 2"]
  expect warnings("hello|C: NOOP|S: oops") == ["not_smtp at 2"]
}

test "no warning about a transcript speaks of a file" {
  expect not each(problems.Kind.all).message_in_transcript().contains("file")
}

// Returns the line at which the reading of the first session stops, if there's one.
fn break_in(transcript: Str) -> Int? {
  text = wire(transcript)
  lines = marks.parse(text)
  part = split(lines)[0]
  if part.is_broken { part.first_line + part.lines.size } else { none }
}

test "a note is skipped outside of a message" {
  lines = each(
    "C: DATA|?|S: 354|C: hi|C: .|?|S: 250-a|?|S: 250 b",
    "C: DATA|?|C: hi|C: .|?|S: 354|?|S: 250",
    "C: DATA|S: 554|?|C: RSET|?|C: NOOP",
    "C: BDAT 4|C: hi|?|C: BDAT 0|?|C: BDAT 2|C: hiBDAT 0 LAST|?|S: 250",
    "C: DATA|S: 354|C: hi|?",
  )
  expect break_in(lines.replace("?", each(notes))) is none
}

test "a note ends the reading after a 354 or a BDAT, until the message or the chunk ends" {
  lines = each(
    "C: NOOP|C: DATA|S: 354|?|C: hi|?|C: .",
    "C: DATA|S: 354|C: ..|?|C: .",
    "C: DATA|S: 354|C: hi|?|S: 421",
    "C: NOOP|S: 250|C: BDAT 4|?|C: hi",
    "C: NOOP|C: BDAT 5|C: hi|?|S: 421",
    "C: DATA|S: 554|C: BDAT 9|?|C: hi|C: more|C: text",
  )
  expect break_in(lines.replace("?", each(notes))) == 4
}

test "a note ends the reading in the middle of a message that has had no 354" {
  lines = each(
    "C: NOOP|C: DATA|C: hi|?|C: .|S: 250|S: 354|S: 250",
    "C: DATA|S: 554|C: hi|?|C: more|?|C: .",
    "C: DATA|S: 554|C: RSET|?|C: more|C: .",
    "C: DATA|C: RSET|C: BDAT 4|?|C: hi|S: 554|S: 250|S: 250",
    "C: NOOP|C: DATA|C: hi|?|C: more|wrapped|C: .",
  )
  expect break_in(lines.replace("?", each(notes))) == 4
}

test "a stray line ends the reading, but only between two lines of one session" {
  line = each("x>", " ", "  === a", "C:MAIL")
  expect warnings("{line}|C: NOOP|S: 250|{line}|S: 220|C: NOOP|S: 250|{line}") == []
  expect warnings("S: 220|{line}|C: NOOP|{line}|S: 250") == ["no_mark at 2"]
  expect warnings("C: DATA|S: 554|C: NOOP||{line}|S: 250") == ["no_reply at 3", "no_mark at 5"]
  expect warnings("C: hi|{line}|C: .") == ["not_smtp at 1", "no_mark at 2"]
}

test "the lines after a break still say where the next session begins" {
  expect starts("C: NOOP|wrapped|S: 250|C: STARTTLS|S: 220|C: QUIT|S: 221|S: 421") == [1, 8]
}
