// These tests run the real main on a simulated machine.
import server/scenarios { CommandResult, check_concurrent, read_file, run_command, write_file }
import ./end_to_end/runner { with_files, with_session }
import ./helpers { wire }

const one_message = "MAIL FROM:<x>|RCPT TO:<a>|DATA|hi|.|QUIT"
const its_replies = "220|250|250|354|250 ok|221"

test "saves the messages and prints a table for each" with scenarios {
  client = "MAIL FROM:<x@a.org>|RCPT TO:<ann@b.org>|RCPT TO:<bö@b.org>|RCPT TO:<cy@b.org>|DATA|"
    + "..hi|.|MAIL FROM:<>|RCPT TO:<di>|RSET|DATA|bye|.|QUIT"
  server = "220|250|250|450 full|550-no such|550 user|354|250 queued|250|250|250|354|250|221"
  table = """
    Message 1 from <x@a.org>: message-001.eml, 5 bytes
      RECIPIENT    OUTCOME    STAGE    REPLY
      <ann@b.org>  accepted   message  250 queued
      <bö@b.org>   deferred   address  450 full
      <cy@b.org>   refused    address  550 no such user
      Accepted for 1 of 3 recipients, 1 deferred, 1 refused.

    Message 2 from <>: no text was seen
      RECIPIENT  OUTCOME    STAGE    REPLY
      <di>       abandoned  message  -
      Accepted for 0 of 1 recipient, 1 abandoned.

    Message 3 with no MAIL command: message-003.eml, 5 bytes
      No recipients were named.

    """
  with_session(client, server, () => {
    expect run_command("c s out") == CommandResult { stdout: table }
    expect read_file("out/message-001.eml") == ".hi\r\n"
    expect read_file("out/message-002.eml") is none
    expect read_file("out/message-003.eml") == "bye\r\n"
  })
}

test "a session that's cut short gives a partial file, warnings and exit code 1" with scenarios {
  with_session("MAIL FROM:<x>|RCPT TO:<a>|DATA|hi", "220|250|250|354", () => {
    result = run_command("c s out")
    expect result.exit_code == 1 and result.stdout.contains("0 of 1 recipient, 1 unknown.")
    expect result.stderr
      == "smtp-unpack: c:4: the file ends in the middle of this message\n"
        + "smtp-unpack: c:4: there's no reply to this, or to anything after it\n"
    expect read_file("out/message-001.partial") == "hi\r\n"
    expect read_file("out/message-001.eml") is none
  })
}

test "so do two files that end together after a chunk" with scenarios {
  with_session("MAIL FROM:<x>|RCPT TO:<a>|BDAT 4|hi", "220|250|250|250", () => {
    result = run_command("c s out")
    expect result.exit_code == 1 and result.stdout.contains("0 of 1 recipient, 1 unknown.")
    expect result.stderr
      == "smtp-unpack: c:4: both files end here, in the middle of a transaction\n"
    expect read_file("out/message-001.partial") == "hi\r\n"
  })
}

test "an address or a reply can't control the terminal or widen the table" with scenarios {
  long = "b".repeat(100)
  client = "MAIL FROM:<\u{1b}[2J>|RCPT TO:<a\ra>|RCPT TO:<{long}>|QUIT"
  with_session(client, "220|250|550 \u{1b}[1A|550|221", () => {
    lines = run_command("c s out").stdout.lines().map(line => Text(line))
    expect lines[0] == "Message 1 from <\u{fffd}[2J>: no text was seen"
    expect lines[2] == "  <a\u{fffd}a>      refused    address  550 \u{fffd}[1A"
    expect lines[3] == "  <{long}>  refused    address  550"
  })
}

test "the extensions are listed first" with scenarios {
  with_session("EHLO pc|HELO pc|MAIL FROM:<x>", "220|250-mx|250-DSN|250 SIZE 9|250|250", () => {
    expect run_command("c s out").stdout
      .starts_with("Extensions offered: DSN, SIZE 9\nExtensions offered later: none\n\nMessage 1 ")
  })
}

test "a session without mail says so" with scenarios {
  with_session("NOOP|QUIT", "220|250|221", () => {
    expect run_command("c s out") == CommandResult { stdout: "No messages were found.\n" }
  })
}

test "input that's missing or swapped gives exit code 2" with scenarios {
  with_session(one_message, its_replies, () => {
    expect run_command("x s out")
      == CommandResult { exit_code: 2, stderr: "smtp-unpack: x: no such file or folder\n" }
    expect run_command("s c out") == CommandResult {
      exit_code: 2,
      stderr: "smtp-unpack: c: this isn't the server's side of an SMTP session\n",
    }

    expect run_command("c s").exit_code == 2
  })
}

test "a folder that holds anything is left alone" with scenarios {
  with_session(one_message, its_replies, () => {
    name = each("out/message-001.eml", "out/notes")
    write_file(name, "mine")
    expect run_command("c s out")
      == CommandResult { exit_code: 3, stderr: "smtp-unpack: out: the folder isn't empty\n" }
    expect read_file(name) == "mine"
  })
}

test "two runs into one folder act as if one ran after the other" with scenarios {
  with_session(one_message, its_replies, () => {
    write_file("cut", wire("MAIL FROM:<x>|RCPT TO:<a>|DATA|hi"))
    check_concurrent("c s out", each("c s out", "cut s out"))
  })
}

test "an empty server's file leaves everyone unknown, and the message is still saved"
    with scenarios {
  with_session(one_message, its_replies, () => {
    write_file("s", "")
    result = run_command("c s out")
    expect result.exit_code == 1 and result.stdout.contains("0 of 1 recipient, 1 unknown.")
    expect read_file("out/message-001.eml") == "hi\r\n"
  })
}

test "a reply that's cut short is reported, since its text may be half a queue ID" with scenarios {
  with_session(one_message, its_replies, () => {
    write_file("s", wire("220|250|250|354") + "250 Queued as 4F")
    result = run_command("c s out")
    expect result.exit_code == 1 and result.stdout.contains("Accepted for 1 of 1 recipient.")
    expect result.stderr == "smtp-unpack: s:5: the file ends in the middle of this reply\n"
  })
}

test "the message is still saved if the greeting is cut short or damaged" with scenarios {
  with_session(one_message, each("220-mx", "220-mx|521 go away"), () => {
    result = run_command("c s out")
    expect result.exit_code == 1 and result.stdout.contains("0 of 1 recipient, 1 unknown.")
    expect read_file("out/message-001.eml") == "hi\r\n"
  })
}

test "a QUIT that gets another command's reply is reported" with scenarios {
  // The 550 is b's, and comes one reply too late.
  client = "MAIL FROM:<x>|RCPT TO:<b>|RCPT TO:<c>|BDAT 4 LAST|hi|QUIT"
  with_session(client, "220|250|250|550|250|{each("250", "554", "250|421")}", () => {
    result = run_command("c s out")
    expect result.exit_code == 1
    expect result.stdout.contains("0 of 2 recipients, 2 unknown.")
    expect result.stderr == odd_goodbye_at(6)
  })
}

const ehlo_replies = "220 mx|250-mx|250-PIPELINING|250 CHUNKING"
const offered = "Extensions offered: PIPELINING, CHUNKING\n\n"

fn odd_goodbye_at(line: Int) -> Text {
  "smtp-unpack: s:{line}: QUIT should get a 221, so no reply since the last sure match was used\n"
}

test "a message isn't shown as accepted when QUIT gets its refusal" with scenarios {
  client = "EHLO pc|MAIL FROM:<me@x>|RCPT TO:<a@x>|DATA|hi|.|QUIT"
  table = """
    Message 1 from <me@x>: message-001.eml, 4 bytes
      RECIPIENT  OUTCOME    STAGE    REPLY
      <a@x>      unknown    message  -
      Accepted for 0 of 1 recipient, 1 unknown.

    """
  with_session(client, "{ehlo_replies}|250 ok|250 ok|354 go|250 ok|554 spam", () => {
    expect run_command("c s out")
      == CommandResult { exit_code: 1, stdout: offered + table, stderr: odd_goodbye_at(9) }
    expect read_file("out/message-001.eml") == "hi\r\n"
  })
}

test "a goodbye with 250 costs only the replies since the last 354" with scenarios {
  client = "EHLO pc|MAIL FROM:<me@x>|RCPT TO:<a@x>|DATA|hi|.|"
    + "MAIL FROM:<me@x>|RCPT TO:<b@x>|RCPT TO:<c@x>|DATA|hi|.|QUIT"
  server = "{ehlo_replies}|250 ok|250 ok|354 go|250 q1|"
    + "250 ok|550 no such user|250 ok|354 go|250 q2|250 bye"
  table = """
    Message 1 from <me@x>: message-001.eml, 4 bytes
      RECIPIENT  OUTCOME    STAGE    REPLY
      <a@x>      accepted   message  250 q1
      Accepted for 1 of 1 recipient.

    Message 2 from <me@x>: message-002.eml, 4 bytes
      RECIPIENT  OUTCOME    STAGE    REPLY
      <b@x>      refused    address  550 no such user
      <c@x>      unknown    message  -
      Accepted for 0 of 2 recipients, 1 refused, 1 unknown.

    """
  with_session(client, server, () => {
    expect run_command("c s out")
      == CommandResult { exit_code: 1, stdout: offered + table, stderr: odd_goodbye_at(14) }
    expect read_file("out/message-00{each(1, 2)}.eml") == "hi\r\n"
  })
}

test "with no 354, a wrong reply to QUIT costs every reply" with scenarios {
  client = "EHLO pc|MAIL FROM:<me@x>|RCPT TO:<a@x>|RCPT TO:<b@x>|BDAT 4 LAST|hi|QUIT"
  table = """
    Message 1 from <me@x>: message-001.eml, 4 bytes
      RECIPIENT  OUTCOME    STAGE    REPLY
      <a@x>      unknown    address  -
      <b@x>      unknown    address  -
      Accepted for 0 of 2 recipients, 2 unknown.

    """
  with_session(client, "{ehlo_replies}|250 ok|250 ok|250 ok|250 ok|554 spam", () => {
    expect run_command("c s out")
      == CommandResult { exit_code: 1, stdout: table, stderr: odd_goodbye_at(9) }
    expect read_file("out/message-001.eml") == "hi\r\n"
  })
}

test "a recipient who comes with a name is listed by their address" with scenarios {
  client = "EHLO pc|MAIL FROM:Web Shop <shop@x> SIZE=4|RCPT TO:Ann Lee <lee@x>|"
    + `RCPT TO:Ann Wu <wu@x>|RCPT TO:"Bo <b>" <bo@x> NOTIFY=NEVER|RCPT TO:<Cy Ho <cy@x>>|`
    + "RCPT TO:Ed<ed@x>|DATA|hi|.|QUIT"
  server = "{ehlo_replies}|250 ok|250 ok|550 no such user|250 ok|250 ok|250 ok|"
    + "354 go|250 queued|221 bye"
  table = """
    Message 1 from <shop@x>: message-001.eml, 4 bytes
      RECIPIENT  OUTCOME    STAGE    REPLY
      <lee@x>    accepted   message  250 queued
      <wu@x>     refused    address  550 no such user
      <bo@x>     accepted   message  250 queued
      <cy@x>     accepted   message  250 queued
      <ed@x>     accepted   message  250 queued
      Accepted for 4 of 5 recipients, 1 refused.

    """
  with_session(client, server, () => {
    expect run_command("c s out") == CommandResult { stdout: offered + table }
    expect read_file("out/message-001.eml") == "hi\r\n"
  })
}

test "brackets in a parameter or in quotes don't mark the address" with scenarios {
  client = "EHLO pc|MAIL FROM:me@x AUTH=<>|RCPT TO:di@x ORCPT=rfc822;<old@x>|"
    + `RCPT TO:<"a<b>"@x>|RCPT TO:<prvs=1=flo@x>|DATA|hi|.|QUIT`
  server = "{ehlo_replies}|250 ok|250 ok|250 ok|250 ok|354 go|250 queued|221 bye"
  table = """
    Message 1 from <me@x>: message-001.eml, 4 bytes
      RECIPIENT       OUTCOME    STAGE    REPLY
      <di@x>          accepted   message  250 queued
      <"a<b>"@x>      accepted   message  250 queued
      <prvs=1=flo@x>  accepted   message  250 queued
      Accepted for 3 of 3 recipients.

    """
  with_session(client, server, () => {
    expect run_command("c s out") == CommandResult { stdout: offered + table }
    expect read_file("out/message-001.eml") == "hi\r\n"
  })
}

test "a message that's queued after a refused chunk may have been delivered" with scenarios {
  client = "EHLO pc|MAIL FROM:<me@x>|BDAT 4|hi|RCPT TO:<a@x>|BDAT 4 LAST|yo|QUIT"
  server = "{ehlo_replies}|250 ok|503 no recipients|250 ok|250 queued|221 bye"
  table = """
    Message 1 from <me@x>: message-001.eml, 8 bytes
      RECIPIENT  OUTCOME    STAGE    REPLY
      <a@x>      refused    message  503 no recipients
      Accepted for 0 of 1 recipient, 1 refused.

    """
  warning = "smtp-unpack: c:6: "
    + "this last chunk was accepted after a failed one, so the message may have been delivered\n"
  with_session(client, server, () => {
    expect run_command("c s out")
      == CommandResult { exit_code: 1, stdout: offered + table, stderr: warning }
    expect read_file("out/message-001.eml") == "hi\r\nyo\r\n"
  })
}

test "one whose last chunk fails too gets no warning" with scenarios {
  client = "EHLO pc|MAIL FROM:<me@x>|RCPT TO:<a@x>|BDAT 4|hi|BDAT 4 LAST|yo|QUIT"
  server = "{ehlo_replies}|250 ok|250 ok|452 disk full|503 bad sequence|221 bye"
  table = """
    Message 1 from <me@x>: message-001.eml, 8 bytes
      RECIPIENT  OUTCOME    STAGE    REPLY
      <a@x>      deferred   message  452 disk full
      Accepted for 0 of 1 recipient, 1 deferred.

    """
  with_session(client, server, () => {
    expect run_command("c s out") == CommandResult { stdout: offered + table }
    expect read_file("out/message-001.eml") == "hi\r\nyo\r\n"
  })
}

test "a blank line doesn't take the next recipient's refusal" with scenarios {
  client = "EHLO pc|MAIL FROM:<me@x>||RCPT TO:<a@x>|RCPT TO:<b@x>|DATA|hi|.|QUIT"
  server = "{ehlo_replies}|250 ok|550 no such user|250 ok|354 go|250 queued|221 bye"
  table = """
    Message 1 from <me@x>: message-001.eml, 4 bytes
      RECIPIENT  OUTCOME    STAGE    REPLY
      <a@x>      refused    address  550 no such user
      <b@x>      accepted   message  250 queued
      Accepted for 1 of 2 recipients, 1 refused.

    """
  with_session(client, server, () => {
    expect run_command("c s out") == CommandResult { stdout: offered + table }
    expect read_file("out/message-001.eml") == "hi\r\n"
  })
}

test "two dots after a bare LF are kept, with one warning" with scenarios {
  text = "Subject: x\n\nrun\n../configure\n..\nend"
  client = "ehlo pc|mail FROM:<s@x>|rcpt TO:<ann@x>|data|{text}|.|quit"
  server = "220 mx|250-mx|250 8BITMIME|250 ok|250 ok|354 go|250 queued|221 bye"
  table = """
    Extensions offered: 8BITMIME

    Message 1 from <s@x>: message-001.eml, 37 bytes
      RECIPIENT  OUTCOME    STAGE    REPLY
      <ann@x>    accepted   message  250 queued
      Accepted for 1 of 1 recipient.

    """
  stderr = "smtp-unpack: c:8: "
    + "two dots follow a bare LF here, so the saved message may have a dot too many\n"
  with_session(client, server, () => {
    expect run_command("c s out") == CommandResult { exit_code: 1, stdout: table, stderr }
    expect read_file("out/message-001.eml") == "{text}\r\n"
  })
}

test "a connection that's refused before the client speaks has no messages" with scenarios {
  with_session("", "554 no service", () => {
    write_file("c", "")
    expect run_command("c s out") == CommandResult { stdout: "No messages were found.\n" }
  })
}

// What a server's file may hold when the client has sent nothing.
table Said    | lines: Str           | is_greeting: Bool {
  ready       | "220 mx"             | true
  long_ready  | "220-mx|220 ready"   | true
  no_service  | "554-no|554 service" | true
  later       | "450 later"          | true
  closing     | "421 bye"            | true
  ok          | "250 ok"             | false
  goodbye     | "221 bye"            | false
  bad_command | "503 bad sequence"   | false
  half        | "220-mx|554-no"      | false
  junk        | "hello"              | false
}

test "an empty client file is read just if the server only greeted, and perhaps hung up" (
  first: Said?,
  second: Said?,
  has_third: Bool,
) with scenarios {
  all = [first, second, if has_third { Said.closing } else { none }].filter_map(said => said)
  server = all.map(said => wire(said.lines)).join("")
  is_only_greeting = all is [_] | [_, :closing] and all[0].is_greeting
  with_files([("c", ""), ("s", server)], () => {
    result = run_command("c s out")
    if is_only_greeting {
      expect result == CommandResult { stdout: "No messages were found.\n" }
    } else {
      expect result.exit_code == 2 and result.stdout == "" and result.stderr.contains("isn't the")
    }
  })
}
