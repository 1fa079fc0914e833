import ./helpers { wire }
import ./transcript_helpers { messages_in, notes, with_summary }

// The lines start at the transcript's third.
fn after_354(lines: Str) -> Text { messages_in(wire("C: DATA|S: 354|{lines}")) }

test "a stand-in has any of the client's marks, and any number" {
  line = "{each("C:", " ->", " ~>")} {each("0", "1", "007", "9".repeat(30))} lines sent"
  expect after_354("{line}|S: 250") == "left out 250"
}

test "a line that's spelled almost as a stand-in is text" {
  line = each(
    "1 line sent",
    "1 Lines sent",
    " lines sent",
    "1  lines sent",
    "-1 lines sent",
    " #",
    "# ",
    "#.",
  )
  expect after_354("C: {line}|S: 250") == "[{line}|] 250, cut_message at 3"
}

test "a stand-in's words are text unless they come first after a DATA and its 354" {
  expect after_354("C: {each("hi", "DATA")}|C: #|S: 250").ends_with("|#|] 250, cut_message at 3")
  expect messages_in(wire("C: DATA|C: hi|S: 354|C: #|S: 250")) == "[hi|#|] 250, cut_message at 2"
  expect messages_in(wire("C: DATA|C: #|S: 354|S: 250")) == "[#|] 250, cut_message at 2"
  expect messages_in(wire("C: DATA|S: 554|C: #")).starts_with("[#|] 554")
  expect messages_in(wire("C: BDAT 15 LAST|C: #|S: 250")) == "[#|] 250"
}

test "a stand-in's words end no message if the 354 didn't follow a DATA" {
  // After a stand-in, the STARTTLS would be a command, and the 220 would answer it.
  (command, first_lines) = each(("DATA", "1"), ("NOOP", "1 6"))
  log = wire("C: {command}|S: 354|C: 12 lines sent|S: 552|C: STARTTLS|S: 220")
  found = with_summary(log, summary => summary.sections.map(it => "{it.first_line}").join(" "))
  expect found == first_lines
}

test "a stand-in with no reply has a warning at its line" {
  rest = each("", "|*** Timeout|C: QUIT|*** Timeout", "|S: 220|C: NOOP|S: 250")
  expect after_354("C: #{rest}") == "left out ?, no_reply at 3"
  expect after_354("C: #|Connected to mx|C: .") == "left out ?, no_reply at 3, not_smtp at 5"
  expect messages_in("C: DATA\nS: 354\nC: #") == "left out ?, no_reply at 3"
}

test "a note is skipped after a stand-in, and other unmarked lines end the reading" {
  note = each(notes)
  expect after_354("C: #|{note}|S: 250-a|{note}|S: 250 b") == "left out 250"
  expect after_354("C: #|wrapped|S: 250") == "left out ?, no_reply at 3, no_mark at 4"
  expect after_354("{note}|C: #|S: 250") == after_354("{note}|C: hi|C: .|S: 250")
}

test "commands follow a stand-in, even ahead of its reply" {
  code = each(250, 451, 554)
  rest = each(
    "S: {code}|C: STARTTLS|S: 220|C: DATA|S: 354",
    "S: {code}|C: TURN|S: 502|C: DATA|S: 354",
    "C: MAIL FROM:<a>|C: DATA|S: {code}-a|S: {code} b|S: 250|S: 354",
  )
  expect after_354("C: #|{rest}|C: hi|C: .|S: 250") == "left out {code}, [hi|] 250"
  expect after_354("C: #|C: QUIT|S: {code}|S: 221") == "left out {code}"
  expect after_354("C: #|C: BDAT 4 LAST|C: hi|S: {code}|S: 250") == "left out {code}, [hi|] 250"
  expect after_354("C: #|S: 421|C: RSET|C: QUIT") == "left out 421"
}

test "a logged message may open with a stand-in's words" {
  text = each("", "hi|", "|", "#|", "QUIT|", "RCPT TO:<x>|DATA|", "BDAT 0 LAST|")
  sent = "#|{text}.".replace("|", "|C: ")
  expect after_354("C: {sent}|S: 250|C: QUIT|S: 221") == "[#|{text}] 250"
}

test "a stand-in's words that are refused before a lone dot are text, with a warning" {
  expect after_354("C: #|S: 552-a|S: 552 b|C: RCPT TO:<x>|C: DATA|C: .")
    == "[#|RCPT TO:<x>|DATA|] 552, maybe_stand_in at 3"
  expect after_354("C: #|S: 552|S: 421|C: QUIT|C: .") == "[#|QUIT|] 552, maybe_stand_in at 3"
  expect after_354("C: #|S: 421|C: hi") == "[#|hi|] 421, cut_message at 3, maybe_stand_in at 3"
}

test "a message that opens with a stand-in's words is text though its lone dot was lost" {
  expect after_354("C: #|C: hi|S: 250") == "[#|hi|] 250, cut_message at 3"
}

test "a cut-off message that opens with a stand-in's words is text, whatever session follows" {
  line = each("hi", "RCPT TO:<x>")
  next = each("", "|S: 220|C: NOOP|S: 250", "|Connected to mx|C: NOOP|S: 250")
  expect after_354("C: #|C: {line}{next}") == "[#|{line}|] ?, cut_message at 3, no_reply at 3"
  expect after_354("C: #|C: {line}|S: 421|S: 554") == "[#|{line}|] 421, cut_message at 3"
}

test "a message that's broken off just after a stand-in's words is text" {
  expect after_354("C: #|{each("", "=== a", "wrapped")}|C: QUIT|C: .|S: 250")
    == "[#|] ?, cut_message at 3, no_reply at 3, no_mark at 4"
}

test "a lone dot in the next message is no text's end, if only a stand-in fits the replies" {
  rest = each("", "|hi", "|.|a|b|c", "|QUIT", "|DATA", "|BDAT 99", "|RSET|RSET|RSET|RSET")
  chunk = "C: BDAT {wire(".{rest}").size} LAST|C: .{rest.replace("|", "|C: ")}"
  batch = "C: MAIL FROM:<x>|C: RCPT TO:<b>|{chunk}"
  start = each("S: 451|{batch}", "{batch}|S: 451")
  (replies, code) = each(("S: 250|S: 250|S: 250", 250), ("S: 550|S: 503|S: 503", 503))
  expect after_354("C: #|{start}|{replies}|C: QUIT|S: 221") == "left out 451, [.{rest}|] {code}"
}

test "a few replies can show a stand-in, even if the session then goes wrong" {
  batch = "C: #|S: 451|C: RCPT TO:<b>|C: BDAT 3 LAST|C: .|S: 250"
  expect after_354("{batch}|S: 421") == "left out 451, [.|] 421"
  expect after_354(batch) == "left out 451, [.|] ?, no_reply at 6"
  expect after_354("{batch}|S: 250|C: QUIT|S: 250") == "left out ?, [.|] ?, odd_goodbye at 11"
  expect after_354("{batch}|S: 250|C: RSET|C: RSET|S: 421") == "left out 451, [.|] 250"
}

test "the message after a stand-in may have been sent ahead of its 354" {
  expect after_354("C: #|S: 451|C: RCPT TO:<b>|C: DATA|C: hi|C: .|S: 250|S: 354|S: 250")
    == "left out 451, [hi|] 250"
}

test "a text that looks like a chunk stays text if the replies fit it, or fit neither" {
  text = "C: #|C: RCPT TO:<x>|C: BDAT 3|C: .|S: 250"
  rest = each("", "|S: 421", "|C: RSET|S: 250|C: QUIT|S: 221", "|S: 220|C: NOOP|S: 250")
  expect after_354("{text}{rest}") == "[#|RCPT TO:<x>|BDAT 3|] 250"
  expect after_354("{text}|S: 250|C: QUIT|S: 221")
    == "[#|RCPT TO:<x>|BDAT 3|] ?, stray_goodbye at 8"
}

test "a text stays text if the server answered its lines as commands" {
  line = each("hi", "DATA")
  expect after_354("C: #|S: 552|C: {line}|C: .|S: 500|S: 500").starts_with("[#|{line}|] 552, spare")
}

test "the warning of a possible stand-in goes by the next marked line, even past a break" {
  expect after_354("C: #|{each("=== a", "wrapped")}|S: 451|C: hi|C: .")
    == "[#|] ?, cut_message at 3, no_reply at 3, maybe_stand_in at 3, no_mark at 4"
  expect after_354("C: #|C: hi|S: 451|C: #|S: 421|C: .") == "[#|hi|#|] 451"
}

test "a stand-in that's lost in an earlier one's text has a warning" {
  expect after_354("C: #|C: TURN|C: DATA|S: 250|S: 502|S: 354|C: #|S: 250")
    .ends_with("spare_reply at 7, maybe_stand_in at 9")
}

test "a stand-in that's never read has no warning" {
  expect messages_in(wire("C: QUIT|S: 221|C: DATA|S: 354|C: #|S: 451|C: .")) == "after_quit at 3"
}
