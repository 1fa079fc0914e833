import ./helpers { unwire, wire }

// Returns the first line of each session.
fn starts(transcript: Str) -> List<Int> {
  text = wire(transcript)
  find_sessions(marks.parse(text)).map(span => span.start + 1)
}

test "a session begins at the first marked line, and at the first after a connection" {
  expect starts("hello||C: NOOP|Connected to mx|=== Connected to mx.|S: 250|C: QUIT") == [3, 6]
  expect starts("C: DATA|S: 354|C: hi|Connected to mx|C: EHLO pc|Connected to mx") == [1, 5]
  expect starts("EHLO pc|Connected to mx") == []
}

test "a 220 begins a session at its first line" {
  expect starts("S: 220-mx|S: 220 ready|S: 220-mx|C: EHLO pc|S: 220 ready") == [1, 3]
  expect starts("C: EHLO pc|S: 250-mx|S: 220 mx|C: XFORWARD a|S: 220 mx") == [1, 3, 5]
}

test "a 220 that answers STARTTLS or XCLIENT doesn't, but the next one does" {
  command = each("STARTTLS", "starttls ", "XCLIENT NAME=pc")
  expect starts("S: 220|C: {command}|S: 220-go|S: 220 on|S: 220 mx") == [1, 5]
  expect starts("C: NOOP|C:|C: {command}|C: EHLO pc|S: 250-a|S: 250 b|S: 220|S: 250") == [1]
  expect starts("C:|C: {command}|S: 500|S: 220") == [1]
}

test "a 220 doesn't answer a STARTTLS whose turn it isn't" {
  expect starts("C: STARTTLS|S: 454|S: 220") == [1, 3]
  expect starts("C: RCPT TO:<a>|C: STARTTLS|S: 220") == [1, 3]
  expect starts("C: NOOP|C: STARTTLS|S: 421|S: 220") == [1, 4]
}

test "nor one that's a message's text or a credential" {
  before = each(
    "C: DATA|S: 354|C: ..",
    "C: NOOP|S: 250|C: DATA",
    "C: DATA|S: 554|C: hi",
    "C: BDAT 14|C: hi|S: 552",
    "C: NOOP|C: DATA|S: 354",
    "S: 220|C: AUTH LOGIN|S: 334",
  )
  expect starts("{before}|C: STARTTLS|S: 220") == [1, 5]
  expect starts("C: DATA|S: 554|C: XCLIENT is odd|C: hi|S: 220") == [1, 5]
}

test "a STARTTLS after a message or a sign-in is a command again" {
  before = each(
    "C: DATA|S: 354|C: BDAT 9|C: .|S: 250|C: ",
    "C: DATA|C: BDAT 2|C: .|S: 354|S: 250|C: ",
    "C: DATA|S: 554|C: RSET|S: 250|C: ",
    "C: DATA|S: 554|C: hi|S: 500|C: .|S: 500|C: ",
    "C: BDAT 6|C: DATA|S: 250|C: ",
    "C: BDAT 2|S: 250|C: hi",
    "C: AUTH LOGIN|S: 334|C: DATA|S: 334|C:|S: 235|C: ",
  )
  expect starts("{before}STARTTLS|S: 220") == [1]
}

test "a 421 or a 554 begins a session only straight after a 221 or a 421" {
  code = each(421, 554)
  goodbye = each(221, 421)
  expect starts("S: {goodbye}||hello|S: {code}-no|S: {code} service") == [1, 4]
  expect starts("S: {goodbye}|C: QUIT|S: {code}") == [1]
  expect starts("S: {goodbye}-bye|S: {code}") == [1]
  expect starts("S: {goodbye}|S: 550|S: {code}") == [1]
}

fn warnings_in(transcript: Str) -> List<Text> {
  lines = marks.parse(transcript)
  parts = split(lines)
  readings = parts.map(part => part.read())
  summarize(readings).warnings.map(it => "{it.kind} at {it.line}")
}

fn warnings(transcript: Str) -> List<Text> { warnings_in(wire(transcript)) }

test "warnings have the transcript's lines, in the order of the sessions" {
  first = "hello|S: 220|C: NOOP|===|S: 250-a|S: 250 b|S: 250 c"
  expect warnings("{first}||S: 220|C: NOOP|S: 250|C: RSET|S: 220|C: DATA|S: 354|S: 220")
    == ["spare_reply at 7", "no_reply at 12", "cut_message at 15", "no_reply at 15"]
}

test "a last line with no line end is cut short" {
  expect warnings_in("C: NOOP\nS: 250\nC: RCPT TO:<a") == ["cut_command at 3"]
  expect warnings_in("C: NOOP\nS: 250 o") == ["cut_reply at 2"]
  expect warnings_in("C: QUIT\nS: 221 b") == []
}

test "a session that's only a greeting has no warning" {
  greeting = each("S: 220", "S: 220-mx|S: 220 ready", "S: 554 no", "S: 450 later", "S: 421")
  expect warnings("{greeting}{each("", "|S: 421 bye", "|S: 421-too|S: 421 slow")}") == []
}

test "any other that two files would refuse can't be read" {
  lines = each("S: 250", "S: 500", "S: 220-mx", "S: 220|S: 221", "S: 220|S: oops", "S: 220|C:")
  expect warnings("hello|{lines}") == ["not_smtp at 2"]
  expect warnings("hello|C: NOOP|S: oops") == ["not_smtp at 2"]
}

test "no warning about a transcript speaks of a file" {
  expect not each(problems.Kind.all).message_in_transcript().contains("file")
}

// Returns the line at which the reading of the first session stops, if there's one.
fn break_in(transcript: Str) -> Int? {
  text = wire(transcript)
  lines = marks.parse(text)
  part = split(lines)[0]
  if part.is_broken { part.first_line + part.lines.size } else { none }
}

const remarks = ["", "=== response in 0.1s", "*** slow"]

test "a remark is skipped outside of a message" {
  lines = each(
    "C: DATA|?|S: 354|C: hi|C: .|?|S: 250-a|?|S: 250 b",
    "C: DATA|?|C: hi|C: .|?|S: 354|?|S: 250",
    "C: DATA|S: 554|?|C: RSET|?|C: NOOP",
    "C: BDAT 4|C: hi|?|C: BDAT 0|?|C: BDAT 2|C: hiBDAT 0 LAST|?|S: 250",
    "C: DATA|S: 354|C: hi|?",
  )
  expect break_in(lines.replace("?", each(remarks))) is none
}

test "a remark ends the reading after a 354 or a BDAT, until the message or the chunk ends" {
  lines = each(
    "C: NOOP|C: DATA|S: 354|?|C: hi|?|C: .",
    "C: DATA|S: 354|C: ..|?|C: .",
    "C: DATA|S: 354|C: hi|?|S: 421",
    "C: NOOP|S: 250|C: BDAT 4|?|C: hi",
    "C: NOOP|C: BDAT 5|C: hi|?|S: 421",
    "C: DATA|S: 554|C: BDAT 9|?|C: hi|C: more|C: text",
  )
  expect break_in(lines.replace("?", each(remarks))) == 4
}

test "so it does in the middle of a message that has had no 354" {
  lines = each(
    "C: NOOP|C: DATA|C: hi|?|C: .|S: 250|S: 354|S: 250",
    "C: DATA|S: 554|C: hi|?|C: more|?|C: .",
    "C: DATA|S: 554|C: RSET|?|C: more|C: .",
    "C: DATA|C: RSET|C: BDAT 4|?|C: hi|S: 554|S: 250|S: 250",
    "C: NOOP|C: DATA|C: hi|?|C: more|wrapped|C: .",
  )
  expect break_in(lines.replace("?", each(remarks))) == 4
}

test "any other unmarked line ends the reading, but only between two lines of one session" {
  line = each("x>", " ", "  === a", "C:MAIL")
  expect warnings("{line}|C: NOOP|S: 250|{line}|S: 220|C: NOOP|S: 250|{line}") == []
  expect warnings("S: 220|{line}|C: NOOP|{line}|S: 250") == ["no_mark at 2"]
  expect warnings("C: DATA|S: 554|C: NOOP||{line}|S: 250") == ["no_reply at 3", "no_mark at 5"]
  expect warnings("C: hi|{line}|C: .") == ["not_smtp at 1", "no_mark at 2"]
}

test "the lines after a break still say where the next session begins" {
  expect starts("C: NOOP|wrapped|S: 250|C: STARTTLS|S: 220|C: QUIT|S: 221|S: 421") == [1, 8]
}

// Describes each message with its last reply, and then each warning. "#" is a stand-in's words.
fn messages_in(transcript: Str) -> Text {
  text = transcript.replace("#", "12 lines sent")
  lines = marks.parse(text)
  parts = split(lines)
  readings = parts.map(part => part.read())
  summary = summarize(readings)
  described = summary.transactions.filter_map(transaction => {
    message = try transaction.message
    bytes = unwire(message.bytes).replace("12 lines sent", "#")
    reply = message.replies[message.replies.size - 1]
    code = if reply is some(answer) { "{answer.code}" } else { "?" }
    if message.is_logged { "[{bytes}] {code}" } else { "left out {code}" }
  })

  (described + summary.warnings.map(it => "{it.kind} at {it.line}")).join(", ")
}

// The lines start at the transcript's third.
fn after_354(lines: Str) -> Text { messages_in(wire("C: DATA|S: 354|{lines}")) }

test "a stand-in has any of the client's marks, and any number" {
  line = "{each("C:", " ->", " ~>")} {each("0", "1", "007", "9".repeat(30))} lines sent"
  expect after_354("{line}|S: 250") == "left out 250"
}

test "a line that's spelled any other way is text" {
  line = each(
    "1 line sent",
    "1 Lines sent",
    " lines sent",
    "1  lines sent",
    "-1 lines sent",
    " #",
    "# ",
    "#.",
  )
  expect after_354("C: {line}|S: 250") == "[{line}|] 250, cut_message at 3"
}

test "so is one that isn't the first after a DATA and its 354" {
  expect after_354("C: {each("hi", "DATA")}|C: #|S: 250").ends_with("|#|] 250, cut_message at 3")
  expect messages_in(wire("C: DATA|C: hi|S: 354|C: #|S: 250")) == "[hi|#|] 250, cut_message at 2"
  expect messages_in(wire("C: DATA|C: #|S: 354|S: 250")) == "[#|] 250, cut_message at 2"
  expect messages_in(wire("C: DATA|S: 554|C: #")).starts_with("[#|] 554")
  expect messages_in(wire("C: BDAT 15 LAST|C: #|S: 250")) == "[#|] 250"
}

test "a stand-in with no reply has a warning at its line" {
  rest = each("", "|*** Timeout|C: QUIT|*** Timeout", "|S: 220|C: NOOP|S: 250")
  expect after_354("C: #{rest}") == "left out ?, no_reply at 3"
  expect after_354("C: #|Connected to mx|C: .") == "left out ?, no_reply at 3, not_smtp at 5"
  expect messages_in("C: DATA\nS: 354\nC: #") == "left out ?, no_reply at 3"
}

test "a remark is skipped after a stand-in, and other unmarked lines end the reading" {
  remark = each(remarks)
  expect after_354("C: #|{remark}|S: 250-a|{remark}|S: 250 b") == "left out 250"
  expect after_354("C: #|wrapped|S: 250") == "left out ?, no_reply at 3, no_mark at 4"
  expect after_354("{remark}|C: #|S: 250") == after_354("{remark}|C: hi|C: .|S: 250")
}

test "commands follow a stand-in, even ahead of its reply" {
  code = each(250, 451, 554)
  rest = each(
    "S: {code}|C: STARTTLS|S: 220|C: DATA|S: 354",
    "S: {code}|C: TURN|S: 502|C: DATA|S: 354",
    "C: MAIL FROM:<a>|C: DATA|S: {code}-a|S: {code} b|S: 250|S: 354",
  )
  expect after_354("C: #|{rest}|C: hi|C: .|S: 250") == "left out {code}, [hi|] 250"
  expect after_354("C: #|C: QUIT|S: {code}|S: 221") == "left out {code}"
  expect after_354("C: #|C: BDAT 4 LAST|C: hi|S: {code}|S: 250") == "left out {code}, [hi|] 250"
  expect after_354("C: #|S: 421|C: RSET|C: QUIT") == "left out 421"
}

test "a logged message may open with a stand-in's words" {
  text = each("", "hi|", "|", "#|", "QUIT|", "RCPT TO:<x>|DATA|", "BDAT 0 LAST|")
  sent = "#|{text}.".replace("|", "|C: ")
  expect after_354("C: {sent}|S: 250|C: QUIT|S: 221") == "[#|{text}] 250"
}

test "it's still text if the server fails it before the lone dot, but may be a stand-in" {
  expect after_354("C: #|S: 552-a|S: 552 b|C: RCPT TO:<x>|C: DATA|C: .")
    == "[#|RCPT TO:<x>|DATA|] 552, maybe_stand_in at 3"
  expect after_354("C: #|S: 552|S: 421|C: QUIT|C: .") == "[#|QUIT|] 552, maybe_stand_in at 3"
  expect after_354("C: #|S: 421|C: hi") == "[#|hi|] 421, cut_message at 3, maybe_stand_in at 3"
}

test "or if its lone dot was lost" {
  expect after_354("C: #|C: hi|S: 250") == "[#|hi|] 250, cut_message at 3"
}

test "or if it's cut off, whatever the next session holds" {
  line = each("hi", "RCPT TO:<x>")
  next = each("", "|S: 220|C: NOOP|S: 250", "|Connected to mx|C: NOOP|S: 250")
  expect after_354("C: #|C: {line}{next}") == "[#|{line}|] ?, cut_message at 3, no_reply at 3"
  expect after_354("C: #|C: {line}|S: 421|S: 554") == "[#|{line}|] 421, cut_message at 3"
}

test "or if an unmarked line breaks it off just after those words" {
  expect after_354("C: #|{each("", "=== a", "wrapped")}|C: QUIT|C: .|S: 250")
    == "[#|] ?, cut_message at 3, no_reply at 3, no_mark at 4"
}

test "a marked line that's empty is still a blank line after a chunk" {
  (chunk, found) = each(
    ("BDAT 0", "[] 554"),
    ("BDAT 2|C:", "[|] 554"),
    ("BDAT 2|C: hi", "[hi] 554"),
    ("BDAT 3|C: hi", "[hi\r] 554, split_line_end at 1"),
    ("BDAT 4|C: hi", "[hi|] 554"),
  )
  expect messages_in(wire("C: {chunk}|S: 250|C:|S: 500|C: BDAT 0 LAST|S: 554")) == found
}

test "a chunk may end with a CR that no LF follows" {
  expect messages_in(wire("C: BDAT 2|C: a\r|S: 250|C: BDAT 3 LAST|C: b|S: 250")) == "[a\rb|] 250"
}

test "a split line end doesn't hide that the session is cut short" {
  expect warnings("C: BDAT 3|C: hi|S: 250") == ["cut_transaction at 2", "split_line_end at 1"]
}

test "a lone dot in the next message is no text's end, if only a stand-in fits the replies" {
  rest = each("", "|hi", "|.|a|b|c", "|QUIT", "|DATA", "|BDAT 99", "|RSET|RSET|RSET|RSET")
  chunk = "C: BDAT {wire(".{rest}").size} LAST|C: .{rest.replace("|", "|C: ")}"
  batch = "C: MAIL FROM:<x>|C: RCPT TO:<b>|{chunk}"
  start = each("S: 451|{batch}", "{batch}|S: 451")
  (replies, code) = each(("S: 250|S: 250|S: 250", 250), ("S: 550|S: 503|S: 503", 503))
  expect after_354("C: #|{start}|{replies}|C: QUIT|S: 221") == "left out 451, [.{rest}|] {code}"
}

test "a few replies can show that, even if the session then goes wrong" {
  batch = "C: #|S: 451|C: RCPT TO:<b>|C: BDAT 3 LAST|C: .|S: 250"
  expect after_354("{batch}|S: 421") == "left out 451, [.|] 421"
  expect after_354(batch) == "left out 451, [.|] ?, no_reply at 6"
  expect after_354("{batch}|S: 250|C: QUIT|S: 250") == "left out ?, [.|] ?, odd_goodbye at 11"
  expect after_354("{batch}|S: 250|C: RSET|C: RSET|S: 421") == "left out 451, [.|] 250"
}

test "the next message may also have been sent ahead of its 354" {
  expect after_354("C: #|S: 451|C: RCPT TO:<b>|C: DATA|C: hi|C: .|S: 250|S: 354|S: 250")
    == "left out 451, [hi|] 250"
}

test "a text that looks like a chunk stays text if the replies fit it, or fit neither" {
  text = "C: #|C: RCPT TO:<x>|C: BDAT 3|C: .|S: 250"
  rest = each("", "|S: 421", "|C: RSET|S: 250|C: QUIT|S: 221", "|S: 220|C: NOOP|S: 250")
  expect after_354("{text}{rest}") == "[#|RCPT TO:<x>|BDAT 3|] 250"
  expect after_354("{text}|S: 250|C: QUIT|S: 221")
    == "[#|RCPT TO:<x>|BDAT 3|] ?, stray_goodbye at 8"
}

test "so does one whose lines the server answered as commands" {
  line = each("hi", "DATA")
  expect after_354("C: #|S: 552|C: {line}|C: .|S: 500|S: 500").starts_with("[#|{line}|] 552, spare")
}

test "the warning goes by the next marked line, even past a break" {
  expect after_354("C: #|{each("=== a", "wrapped")}|S: 451|C: hi|C: .")
    == "[#|] ?, cut_message at 3, no_reply at 3, maybe_stand_in at 3, no_mark at 4"
  expect after_354("C: #|C: hi|S: 451|C: #|S: 421|C: .") == "[#|hi|#|] 451"
}

test "a stand-in that's lost in an earlier one's text has the warning too" {
  expect after_354("C: #|C: TURN|C: DATA|S: 250|S: 502|S: 354|C: #|S: 250")
    .ends_with("spare_reply at 7, maybe_stand_in at 9")
}

test "one that's never read has none" {
  expect messages_in(wire("C: QUIT|S: 221|C: DATA|S: 354|C: #|S: 451|C: .")) == "after_quit at 3"
}

table Piece | text: Str {
  word      | "hi"
  space     | " "
  line_end  | "\r\n"
}

type ChunkSize = Int where 0 <= it <= 6

test "chunks are saved as they were sent, or the first to split a line end has a warning" (
  pieces: List<Piece>,
  sizes: List<ChunkSize>,
) {
  message = pieces.map(piece => Text(piece.text)).join("")
  var lines = List<Text>(), sent = 0, first_split: Int? = none
  for size in sizes {
    chunk = message[sent..].first_bytes(size)
    sent += chunk.size
    lines.push("C: BDAT {chunk.size}")
    if first_split is none and chunk.ends_with("\r") and sent < message.size {
      first_split = lines.size
    }

    for line in chunk.lines() { lines.push("C: {line}") }
    lines.push("S: 500")
  }

  rest = message[sent..]
  lines.push("C: BDAT {rest.size} LAST")
  for line in rest.lines() { lines.push("C: {line}") }

  // A chunk's last CR passes for part of the log's line end with the first, but not the second.
  line_end = each("\n", "\r\n")
  opening = "C: EHLO pc|S: 250-mx|S: 250 CHUNKING|".replace("|", line_end)
  found = messages_in(opening + (lines + ["S: 554", ""]).join(line_end))
  match first_split {
    none => expect found == "[{unwire(message)}] 554"
    some(line) => expect found.split_text(", ").has("split_line_end at {3 + line}")
  }
}
