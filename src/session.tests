import ./helpers { unwire, wire }

fn describe(exchange: Exchange) -> Text {
  sent = match exchange.sent {
    :command(:mail(address) | :recipient(address)) => address
    :command(:hello(_)) => "hello"
    :command(command) => "{command}"
    :end_of_file => "end"
    :dotted_message(some(bytes), _) => "[{unwire(bytes)}]"
    :dotted_message(none, _) => "left out"
    :chunk(bytes, _) => "({unwire(bytes)})"
  }

  if exchange.reply is some(reply) { "{sent} {reply.code}" } else { "{sent} ?" }
}

// Describes each exchange, and then each problem.
fn pairs_in(client: Str, server: Str, stand_ins: [Size] = []) -> Text {
  session = read_session(client, server, Set.of(stand_ins))
  problems = session.problems.map(it => "{it.kind} at {it.side} {it.line}")
  (session.exchanges.map(describe) + problems).join(", ")
}

fn pairs(client: Str, server: Str) -> Text { pairs_in(wire(client), wire(server)) }

test "batched commands are matched to multiline replies" {
  expect pairs(
    "EHLO pc|MAIL FROM:<me>|RCPT TO:<a>|RCPT TO:<b>|DATA|hi|.|QUIT",
    "220-mx|220 ready|250-mx|250 PIPELINING|250 ok|550-no|550-such|550 user|251 ok|354 go|250 ok|221",
  ) == "hello 250, me 250, a 550, b 251, start_data 354, [hi|] 250, quit 221"
}

test "commands inside a message are only text" {
  expect pairs("DATA|RCPT TO:<a>|..|QUIT|.|RSET", "220|354|250|250")
    == "start_data 354, [RCPT TO:<a>|.|QUIT|] 250, reset 250"
}

test "a stand-in is a whole message, but only where one begins" {
  client = wire("DATA|2 lines sent|DATA|2 lines sent|.|BDAT 14|2 lines sent")
  expect pairs_in(client, wire("354|451|354|250|250"), [6, 52])
    == "start_data 354, left out 451, start_data 354, [2 lines sent|] 250, (2 lines sent|) 250"
  expect pairs_in(wire("DATA|2 lines sent|QUIT"), wire("354"), [6])
    == "start_data 354, left out ?, quit ?, no_reply at client 2"
}

test "a refused DATA is followed by commands" {
  expect pairs("DATA|RSET|DATA|hi|.", "220|554|250|354|250")
    == "start_data 554, reset 250, start_data 354, [hi|] 250"
}

test "a message is found after a DATA with no reply" {
  expect pairs("DATA|RCPT TO:<a>|.|QUIT", "220")
    == "start_data ?, [RCPT TO:<a>|] ?, quit ?, no_reply at client 1"
}

test "the greeting and the reply to QUIT may be missing" {
  expect pairs("HELO pc|QUIT", "250") == "hello 250, quit ?"
}

test "a failure may be the greeting, or the first reply of a late capture" {
  expect pairs("EHLO pc|QUIT", "554|503|221") == "hello 503, quit 221"
  expect pairs("MAIL FROM:<me>|QUIT", "554|221") == "me 554, quit 221"
}

test "files without CRs are read too" {
  expect pairs_in("DATA\n..a\n.\nQUIT", "220\n354\n250\n221")
    == "start_data 354, [.a\n] 250, quit 221"
}

test "a blank line has a reply only if the server complained" {
  expect pairs("NOOP||RSET", "220|250|250") == "other 250, reset 250"
  expect pairs("NOOP||RSET", "220|250|500|250") == "other 250, unrecognized 500, reset 250"
}

test "a blank line takes no reply but 500 to 502 from the next recipient" {
  code = each(400..=599)
  expect pairs("NOOP||RCPT TO:<a>", "250|{code}|250")
    == if code is 500 | 501 | 502 {
      "other 250, unrecognized {code}, a 250"
    } else {
      "other 250, a {code}, spare_reply at server 3"
    }
}

test "in two files, a line end after a chunk was really sent, and is a blank line" {
  expect pairs("BDAT 2|hi|RSET", "250|500|250") == "(hi) 250, unrecognized 500, reset 250"
}

test "an unrecognized line counts as a command only if it was answered" {
  expect pairs("NOOP|oops|RSET", "220|250|500|250") == "other 250, unrecognized 500, reset 250"
  expect pairs("NOOP|oops|RCPT TO:<a>", "220|250")
    == "other 250, unrecognized ?, no_reply at client 2, not_a_command at client 2"
}

test "a file that's cut short or damaged is reported" {
  expect pairs_in("NOOP\r\nRCPT TO:<an", wire("220|250|250"))
    == "other 250, cut_command at client 2"
  expect pairs("DATA|hi", "220|354|250") == "start_data 354, [hi|] 250, cut_message at client 2"
  expect pairs("NOOP", "220|250|250") == "other 250, spare_reply at server 3"
  expect pairs("NOOP", "220|250|oops") == "other 250, unreadable_reply at server 3"
  expect pairs("QUIT", "220|oops") == "quit ?, unreadable_reply at server 2"
  expect pairs("NOOP|RSET", "220|250|250-ok")
    == "other 250, reset ?, unreadable_reply at server 3, no_reply at client 2"
  expect pairs("QUIT|EHLO pc", "220|221|220|250") == "quit 221, after_quit at client 2"
}

test "files that aren't the two sides of a session are refused" {
  expect pairs("220 ready", "EHLO pc") fails NotSmtp { side: :server }
  expect pairs(each("", "Subject: hi|RCPT TO:<a>|."), "250") fails NotSmtp { side: :client }
  expect pairs_in("", each("", "220-mx\r\n", "554 no ser")) fails NotSmtp { side: :client }
  expect pairs_in("\r\n", wire("554")) fails NotSmtp { side: :client }
}

test "a chunk is its counted bytes, with any dots and commands in it" {
  expect pairs("BDAT 15|..a|.|QUIT|bBDAT 0 LAST|QUIT", "220|250|250|221")
    == "(..a|.|QUIT|b) 250, () 250, quit 221"
}

test "a refused chunk is skipped all the same" {
  expect pairs("EHLO pc|BDAT 6|QUIT|RSET", "220|250-mx|250 chunking|503|250")
    == "hello 250, (QUIT|) 503, reset 250"
}

test "the replies of a server without CHUNKING to a chunk's lines aren't used" {
  expect pairs("EHLO pc|BDAT 6|NOOP|RCPT TO:<a>", "220|250 mx|500|250|550")
    == "hello 250, (NOOP|) 500, a ?, text_as_commands at client 2"
  expect pairs("EHLO pc|BDAT 6|NOOP|RCPT TO:<a>", "220|250 mx|503|250|550")
    == "hello ?, (NOOP|) ?, a ?, out_of_step at server 3"
  expect pairs("BDAT 6|NOOP|RCPT TO:<a>", "502|250|550")
    == "(NOOP|) 502, a ?, text_as_commands at client 1"
}

test "nothing is read as a command after a count that can't be right" {
  expect pairs("NOOP|BDAT x|RCPT TO:<a>", "250|501|250") == "other 250, bad_chunk at client 2"
  expect pairs("BDAT 2 LAST|hello|RCPT TO:<a>", "250|500|250")
    == "(he) 250, wrong_count at client 1"
  expect pairs("BDAT 9223372036854775807 LAST|QUIT", "250")
    == "(QUIT|) 250, cut_message at client 1"
}

test "a credential isn't a command, even if it's spelled like one" {
  expect pairs("AUTH LOGIN|DATA||RSET", "220|334|334|235|250")
    == "sign_in 334, sign_in 334, sign_in 235, reset 250"
  expect pairs("AUTH PLAIN AGEAYg==|RSET", "220|535|250") == "sign_in 535, reset 250"
}

test "messages are still found after a sign-in that has no replies" {
  expect pairs("AUTH LOGIN|YQ==|MAIL FROM:<me>|DATA|hi|.", "220")
    == "sign_in ?, sign_in ?, me ?, start_data ?, [hi|] ?, no_reply at client 1"
}

test "a password isn't saved as a message after a name that's spelled DATA" {
  client = "AUTH LOGIN|DATA|c2VjcmV0|MAIL FROM:<me>"
  expect pairs(client, "220")
    == "sign_in ?, start_data ?, no_reply at client 1, unclear_data at client 2"
  expect pairs(client, "220|535|530") == "sign_in 535, start_data 530, unclear_data at client 2"
  expect pairs("AUTH PLAIN AGEAYg==|DATA|hi|.", "220|235|354|250")
    == "sign_in 235, start_data 354, [hi|] 250"
}

test "a repeated challenge doesn't hide the MAIL after a sign-in" {
  expect pairs("AUTH LOGIN|YQ==|MAIL FROM:<me>", "220|334|334|235|250")
    == "sign_in ?, sign_in ?, me ?, out_of_step at server 4"
}

test "reading stops where TLS starts, unless it was refused or has been decrypted" {
  handshake = "\u{16}\u{3}\u{1}|RCPT TO:<a>"
  expect pairs("STARTTLS|{handshake}", "220|220|{handshake}")
    == "start_tls 220, encrypted at client 1"
  expect pairs("STARTTLS|RSET", "220|454|250") == "start_tls 454, reset 250"
  expect pairs("STARTTLS|EHLO pc", "220|220|250") == "start_tls 220, hello 250"
}

test "a final 421 answers all that's left, and any other answers one command" {
  expect pairs("RCPT TO:<a>|RCPT TO:<b>", each("421", "220|421")) == "a 421, b 421, end 421"
  expect pairs("RCPT TO:<a>|RCPT TO:<b>", "220|421|250") == "a 421, b 250"
  expect pairs("NOOP", "220|250|421") == "other 250, end 421"
}

test "a lost reply doesn't give a recipient the next one's" {
  expect pairs("RCPT TO:<a>|RCPT TO:<b>|DATA|hi|.", "220|250|354|250")
    == "a ?, b ?, start_data ?, [hi|] ?, out_of_step at server 3"
  expect pairs("RCPT TO:<a>|BDAT 0 LAST|QUIT", "220|250|221")
    == "a ?, () ?, quit ?, out_of_step at server 3"
}

test "an extra reply doesn't give a message a recipient's" {
  expect pairs("RCPT TO:<a>|BDAT 0 LAST|QUIT", "220|250|250|{each(250, 554)}|221")
    == "a ?, () ?, quit ?, stray_goodbye at server 4"
}

test "a 421 is a goodbye only if it's the last reply" {
  expect pairs("NOOP|QUIT", "220|250|421") == "other 250, quit 421, end 421"
  expect pairs("NOOP|QUIT", "220|250|421|221") == "other ?, quit ?, out_of_step at server 3"
}

test "commands after a refused DATA outlast an odd goodbye, but not another command's reply" {
  client = "DATA|RSET|RCPT TO:<a>|QUIT"
  expect pairs(client, "554|250|250|{each("250", "554", "250|421")}")
    == "start_data ?, reset ?, a ?, quit ?, odd_goodbye at server 4"
  expect pairs(client, "554|250|250|{each("354", "220", "250|221")}")
    == "start_data ?, stray_goodbye at server 4, unclear_data at client 1"
}

test "replies up to the last 354 are kept when the sides fall out of step" {
  expect pairs("DATA|1|.|RCPT TO:<a>|DATA|2|.|RSET|QUIT", "220|354|250|250|354|250|221")
    == "start_data 354, [1|] 250, a 250, start_data 354, [2|] ?, reset ?, quit ?, "
      + "out_of_step at server 7"
}

test "an unrecognized line that succeeds ends the reading" {
  expect pairs("NOOP|Subject: hi|RCPT TO:<a>", "220|250|{each(250, 354)}|250")
    == "other ?, unrecognized ?, out_of_step at server 3, not_a_command at client 2"
}

test "a 220 to XCLIENT or a 214 to HELP isn't taken for a misplaced reply" {
  expect pairs("XCLIENT NAME=pc|HELP|QUIT", "220|220|214|221") == "other 220, other 214, quit 221"
}

test "a message that's sent in spite of a refused DATA is still only text" {
  expect pairs("DATA|To: a|RCPT TO:<a>|.|RCPT TO:<b>", "220|554|500|250|500|550")
    == "start_data 554, [To: a|RCPT TO:<a>|] 554, b ?, text_as_commands at client 2"
  expect pairs("DATA|RCPT TO:<a>|.|QUIT", "220|554|250|500|221")
    == "start_data 554, [RCPT TO:<a>|] 554, quit ?, text_as_commands at client 2"
}

test "a lone dot in a later chunk doesn't turn commands into a message" {
  expect pairs("DATA|RSET|BDAT 3 LAST|.", "220|554|250|250")
    == "start_data 554, reset 250, (.|) 250"
}

test "a refusal that may not be DATA's own isn't used" {
  expect pairs("RCPT TO:<a>|DATA|hi|.", "220|250|550|354|250")
    == "a ?, start_data ?, [hi|] ?, out_of_step at server 3"
}

test "the reading stops if a DATA with no reply may be followed by either" {
  expect pairs("DATA|RSET|BDAT 16 LAST|.|RCPT TO:<a>", "220")
    == "start_data ?, no_reply at client 1, unclear_data at client 1"
}

test "commands that were read on the word of a misplaced refusal are taken back" {
  expect pairs("RCPT TO:<a>|DATA|RCPT TO:<b>|DATA|.", "220|250|550|354|250")
    == "a ?, start_data ?, out_of_step at server 4, unclear_data at client 2"
  expect pairs("RCPT TO:<a>|DATA|BDAT 2 LAST|hello|.|RSET", "220|250|550|250")
    == "a 250, start_data 550, wrong_count at client 3, unclear_data at client 2"
}

test "commands after a refused DATA are taken back if a line follows QUIT" {
  expect pairs("DATA|RSET|BDAT 0 LAST|QUIT|QUIT", "451|250|250|221")
    == "start_data 451, after_quit at client 5, unclear_data at client 1"
}

test "commands after a refused DATA stay if a reply is merely missing or left over" {
  expect pairs("DATA|RSET", "451") == "start_data 451, reset ?, no_reply at client 2"
  expect pairs("DATA|RSET", "451|250|250") == "start_data 451, reset 250, spare_reply at server 3"
}

test "a second DATA that may be the message's first line is reported" {
  expect pairs("RCPT TO:<a>|DATA|DATA|hi|.", "220|250|550|354|250")
    == "a ?, start_data ?, start_data 354, [hi|] 250, unclear_retry at client 3"
  expect pairs("DATA|DATA|QUIT", "220|451|451|221") == "start_data 451, start_data 451, quit 221"
}

test "each of several warnings has its own line" {
  twice = "DATA|DATA|hi|.|DATA|DATA|hi|."
  expect pairs(twice, "451|354|250|451|354|250")
    .ends_with("unclear_retry at client 2, unclear_retry at client 6")
}

test "damage that leaves an ordinary session can't be seen" {
  // These are also the files of a second try at DATA, if a's refusal was lost. See NOTES.md.
  expect pairs("RCPT TO:<a>|RCPT TO:<b>|DATA|DATA|hi|.", "220|250|451|354|250")
    == "a 250, b 451, start_data 354, [DATA|hi|] 250"

  // And these of a server that refused a with the 500, if its first reply is there twice.
  expect pairs("MAIL FROM:<me>|RCPT TO:<a>|BDAT 4 LAST|hi|QUIT", "250|250|500|550|221")
    == "me 250, a 250, (hi|) 500, quit ?, text_as_commands at client 3"
}

test "half a command isn't taken for a message's text" {
  expect pairs_in("BDAT 3\r\n1\r\nBDA", wire("250")) == "(1|) 250, cut_command at client 3"
  expect pairs_in("DATA\r\nRSE", wire("554")) == "start_data 554, cut_command at client 2"
}

test "a refusal of EHLO as an unknown command isn't taken for a missing greeting" {
  code = each(500, 502)
  expect pairs("EHLO pc|HELO pc|RCPT TO:<a>|RCPT TO:<b>", "{code}|250|550|250")
    == "hello {code}, hello 250, a 550, b 250"
}

test "a message after a refused DATA is still text if it opens with a word such as Help" {
  expect pairs("DATA|Help me|dear all|RCPT TO:<a>|quit", "554|214|500|550|221")
    == "start_data 554, [Help me|dear all|RCPT TO:<a>|quit|] 554, "
      + "cut_message at client 2, text_as_commands at client 2"
}

test "a later DATA with an argument doesn't turn commands into a message" {
  expect pairs("DATA|RSET|RCPT TO:<a>|DATA x|hi|.", "554|250|250|354|250")
    == "start_data 554, reset 250, a 250, start_data 354, [hi|] 250"
}

// Lines of a message, all but the first of which could pass for part of the protocol.
table Prose | text: Str {
  plain     | "dear all"
  blank     | ""
  help      | "Help me"
  holiday   | "Xmas is here"
  mail_me   | "Mail me soon"
  attached  | "Data is attached"
  recipient | "RCPT TO:<intruder>"
}

test "no prose after a refused DATA is read as a command" (
  before: List<Prose>,
  after: List<Prose>,
) {
  lines = (before + [Prose.plain] + after).map(line => Text(line.text)).join("|")
  client = wire("DATA|{lines}{each("", "|quit", "|BDAT 0|.", "|DATA|.", "|.")}")
  server = wire(each("421", "554{"|500".repeat(before.size + after.size + 3)}"))
  exchanges = read_session(client, server).exchanges
  expect exchanges.size == 2 and exchanges[1].sent is :dotted_message(_, _)
  expect exchanges[1].end == client.size
}

test "a NOOP after a refused DATA shows that commands follow" {
  expect pairs("DATA|NOOP|TURN|QUIT", "554|250|502|221")
    == "start_data 554, other 250, unrecognized 502, quit 221"
  expect pairs("RSET|DATA x|NOOP|DATA x|QUIT", "250|501|250|501|221")
    == "reset 250, start_data 501, other 250, start_data 501, quit 221"
}
