import ./helpers { wire }
import ./outcomes

fn warnings(client: Str, server: Str) -> List<Text> {
  sent = wire(client)
  answered = wire(server)
  found = session.read_session(sent, answered)
  about_files(sent, found, transactions.group(found.exchanges))
    .map(it => "{it.kind} at {it.side} {it.line}")
}

test "files that end together in the middle of a transaction are cut short" {
  expect warnings("MAIL FROM:<x>|RCPT TO:<a>", "250|{each(250, 550)}")
    == ["cut_transaction at client 2"]
  expect warnings("RCPT TO:<a>|DATA", "250|451") == ["cut_transaction at client 2"]
  expect warnings("RCPT TO:<a>|BDAT 4|hi", "250|250") == ["cut_transaction at client 3"]
}

test "files that end after a transaction need no QUIT" {
  expect warnings("RCPT TO:<a>|{each("BDAT 4 LAST|hi", "RSET")}", "250|250") == []
  expect warnings("RCPT TO:<a>|BDAT 4|hi", "250|250|421") == []
}

test "a cut that's been reported isn't reported again" {
  expect warnings("RCPT TO:<a>|BDAT 4|hi", "250") == ["no_reply at client 2"]
}

test "a message that may have gone to an earlier transaction's recipients is reported" {
  named = "MAIL FROM:<x>|RCPT TO:<a>"
  expect warnings("{named}|BDAT 4 LAST|hi|DATA|hi|.", "250|250|504|354|250")
    == ["carried_over at client 6"]
  expect warnings("{named}|DATA|MAIL FROM:<y>|RCPT TO:<b>|DATA|hi|.", "250|250|451|501|250|354|250")
    == ["carried_over at client 7"]
  expect warnings("RCPT TO:<a>|MAIL FROM:<y>|DATA|hi|.", "250|503|354|250")
    == ["carried_over at client 4"]
}

// What a client may try in the middle of a transaction, with replies that change nothing.
table Detour  | lines: Str       | replies: Str {
  idle        | "NOOP"           | "250"
  stranger    | "RCPT TO:<b>"    | "550"
  nested_mail | "MAIL FROM:<y>"  | "503"
  bad_mail    | "MAIL FROM:<y>"  | "501"
  busy_data   | "DATA|NOOP"      | "451|250"
  chunk       | "BDAT 4|hi"      | "504"
  last_chunk  | "BDAT 4 LAST|hi" | "504"
  reset       | "RSET"           | "502"
  hello       | "EHLO pc"        | "503"
  start_tls   | "STARTTLS"       | "454"
}

// Names a, and sends a message that's accepted after the detours and any fresh start.
fn with_detours(has_mail: Bool, detours: [Detour], restart: Str?) -> (Text, Text) {
  var steps = List<(Str, Str)>()
  if has_mail { steps.push(("MAIL FROM:<x>", "250")) }
  steps.push(("RCPT TO:<a>", "250"))
  for detour in detours { steps.push((detour.lines, detour.replies)) }
  if restart is some(command) { steps.push((command, "250")) }
  steps.push(("DATA|hi|.", "354|250"))
  (steps.map(step => Text(step.0)).join("|"), steps.map(step => Text(step.1)).join("|"))
}

test "whoever got the message is accepted, or there's a warning" (
  has_mail: Bool,
  detours: List<Detour>,
) {
  (client, server) = with_detours(has_mail, detours, none)
  all = transactions.group(session.read_session(wire(client), wire(server)).exchanges)
  is_accepted = outcomes.judge(all[0])[0].outcome == :accepted
  expect warnings(client, server).size == if is_accepted { 0 } else { 1 }
}

test "a fresh start leaves no doubt about who got the message" (
  has_mail: Bool,
  detours: List<Detour>,
) {
  (client, server) = with_detours(has_mail, detours, each("RSET", "EHLO pc", "MAIL FROM:<z>"))
  expect warnings(client, server) == []
}

test "a last chunk that's accepted after any failed one is reported, even with no recipient" {
  expect warnings("BDAT 4|hi|BDAT 0|NOOP|BDAT 0 LAST", "{each(421, 452, 554)}|250|250|251")
    == ["maybe_delivered at client 5"]
}

test "a last chunk that's accepted after a failed one is reported even if it's cut short" {
  expect warnings("BDAT 4|hi|BDAT 9 LAST|yo", "452|250{each("", "|421")}")
    == ["cut_message at client 3", "maybe_delivered at client 3"]
  expect warnings("BDAT 4|hi|BDAT 9|yo", "452|250") == ["cut_message at client 3"]
}

test "another message's failed chunk, or another command's failure, is no reason to warn" {
  expect warnings("BDAT 4|hi|{each("RSET", "MAIL FROM:<y>")}|BDAT 0 LAST", "452|250|250") == []
  expect warnings("BDAT 4|hi|RCPT TO:<a>|BDAT 0 LAST", "250|550|250") == []
}

table Piece | text: Str {
  word      | "a"
  dot       | "."
  bare_cr   | "\ra"
  bare_lf   | "\n"
  line_end  | "\r\n"
}

test "a dotted message is saved as it was written, or has a warning at its first extra dot" (
  pieces: List<Piece>,
  doubles_after_bare_lf: Bool,
) {
  written = pieces.map(piece => Text(piece.text)).join("") + "\r\n"
  line_end = if doubles_after_bare_lf { "\n" } else { "\r\n" }
  client = "DATA\r\n{written}".replace("{line_end}.", "{line_end}..") + "."
  sent = wire(client)
  all = transactions.group(session.read_session(sent, wire("354|250")).exchanges)
  saved = all[0].message?.bytes else panic("it has a message")
  found = warnings(client, "354|250")
  for at, byte in written.bytes {
    if saved[at] == byte { continue }
    expect found == ["bare_lf_dots at client {2 + written[..at].count("\n")}"]
    return
  }

  // Two dots that weren't doubled look just like one that was.
  if doubles_after_bare_lf or not written.contains("\n..") { expect found == [] }
}

test "each message has its own warning of a bare LF, even if it's unwanted or cut short" {
  expect warnings("DATA|..|a\n..\n..|.|DATA|\n..|.", "354|250|354|250")
    == ["bare_lf_dots at client 4", "bare_lf_dots at client 9"]
  expect warnings("DATA|a\n..|.", "554").last() == "bare_lf_dots at client 3"
  expect warnings("DATA|a\n..", "354").last() == "bare_lf_dots at client 3"
}

test "a bare LF is harmless before one dot or a message, in a chunk, or in a file with no CR" {
  expect warnings(each("DATA|a\n.b\n.|.", "DATA\n..|."), "354|250") == []
  expect warnings("BDAT 6 LAST|a\n..", "250") == []
  client = "DATA\na\n..\n.\n"
  found = session.read_session(client, "354\n250\n")
  expect about_files(client, found, transactions.group(found.exchanges)) == []
}
