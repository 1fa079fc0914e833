// What the table shows of the extensions, the senders and the recipients.
import server/scenarios { CommandResult, read_file, run_command }
import ./runner { expect_saved, with_session }
import ./samples { ehlo_replies, offered }

test "each message is saved, and has its own table" with scenarios {
  client = "MAIL FROM:<x@a.org>|RCPT TO:<ann@b.org>|RCPT TO:<bö@b.org>|RCPT TO:<cy@b.org>|DATA|"
    + "..hi|.|MAIL FROM:<>|RCPT TO:<di>|RSET|DATA|bye|.|QUIT"
  server = "220|250|250|450 full|550-no such|550 user|354|250 queued|250|250|250|354|250|221"
  table = """
    Message 1 from <x@a.org>: message-001.eml, 5 bytes
      RECIPIENT    OUTCOME    STAGE    REPLY
      <ann@b.org>  accepted   message  250 queued
      <bö@b.org>   deferred   address  450 full
      <cy@b.org>   refused    address  550 no such user
      Accepted for 1 of 3 recipients, 1 deferred, 1 refused.

    Message 2 from <>: no text was seen
      RECIPIENT  OUTCOME    STAGE    REPLY
      <di>       abandoned  message  -
      Accepted for 0 of 1 recipient, 1 abandoned.

    Message 3 with no MAIL command: message-003.eml, 5 bytes
      No recipients were named.

    """
  with_session(client, server, () => {
    expect run_command("c s out") == CommandResult { stdout: table }
    expect read_file("out/message-001.eml") == ".hi\r\n"
    expect read_file("out/message-002.eml") is none
    expect read_file("out/message-003.eml") == "bye\r\n"
  })
}

test "an address or a reply can't control the terminal or widen the table" with scenarios {
  long = "b".repeat(100)
  client = "MAIL FROM:<\u{1b}[2J>|RCPT TO:<a\ra>|RCPT TO:<{long}>|QUIT"
  with_session(client, "220|250|550 \u{1b}[1A|550|221", () => {
    lines = run_command("c s out").stdout.lines().map(line => Text(line))
    expect lines[0] == "Message 1 from <\u{fffd}[2J>: no text was seen"
    expect lines[2] == "  <a\u{fffd}a>      refused    address  550 \u{fffd}[1A"
    expect lines[3] == "  <{long}>  refused    address  550"
  })
}

test "the extensions are listed first" with scenarios {
  with_session("EHLO pc|HELO pc|MAIL FROM:<x>", "220|250-mx|250-DSN|250 SIZE 9|250|250", () => {
    expect run_command("c s out").stdout
      .starts_with("Extensions offered: DSN, SIZE 9\nExtensions offered later: none\n\nMessage 1 ")
  })
}

test "a session without mail says so" with scenarios {
  with_session("NOOP|QUIT", "220|250|221", () => {
    expect run_command("c s out") == CommandResult { stdout: "No messages were found.\n" }
  })
}

test "a recipient who comes with a name is listed by their address" with scenarios {
  client = "EHLO pc|MAIL FROM:Web Shop <shop@x> SIZE=4|RCPT TO:Ann Lee <lee@x>|"
    + `RCPT TO:Ann Wu <wu@x>|RCPT TO:"Bo <b>" <bo@x> NOTIFY=NEVER|RCPT TO:<Cy Ho <cy@x>>|`
    + "RCPT TO:Ed<ed@x>|DATA|hi|.|QUIT"
  server = "{ehlo_replies}|250 ok|250 ok|550 no such user|250 ok|250 ok|250 ok|"
    + "354 go|250 queued|221 bye"
  table = """
    Message 1 from <shop@x>: message-001.eml, 4 bytes
      RECIPIENT  OUTCOME    STAGE    REPLY
      <lee@x>    accepted   message  250 queued
      <wu@x>     refused    address  550 no such user
      <bo@x>     accepted   message  250 queued
      <cy@x>     accepted   message  250 queued
      <ed@x>     accepted   message  250 queued
      Accepted for 4 of 5 recipients, 1 refused.

    """
  with_session(client, server, () => {
    expect run_command("c s out") == CommandResult { stdout: offered + table }
    expect read_file("out/message-001.eml") == "hi\r\n"
  })
}

test "brackets in a parameter or in quotes don't mark the address" with scenarios {
  client = "EHLO pc|MAIL FROM:me@x AUTH=<>|RCPT TO:di@x ORCPT=rfc822;<old@x>|"
    + `RCPT TO:<"a<b>"@x>|RCPT TO:<prvs=1=flo@x>|DATA|hi|.|QUIT`
  server = "{ehlo_replies}|250 ok|250 ok|250 ok|250 ok|354 go|250 queued|221 bye"
  table = """
    Message 1 from <me@x>: message-001.eml, 4 bytes
      RECIPIENT       OUTCOME    STAGE    REPLY
      <di@x>          accepted   message  250 queued
      <"a<b>"@x>      accepted   message  250 queued
      <prvs=1=flo@x>  accepted   message  250 queued
      Accepted for 3 of 3 recipients.

    """
  with_session(client, server, () => {
    expect run_command("c s out") == CommandResult { stdout: offered + table }
    expect read_file("out/message-001.eml") == "hi\r\n"
  })
}

test "a blank line doesn't take the next recipient's refusal" with scenarios {
  client = "EHLO pc|MAIL FROM:<me@x>||RCPT TO:<a@x>|RCPT TO:<b@x>|DATA|hi|.|QUIT"
  server = "{ehlo_replies}|250 ok|550 no such user|250 ok|354 go|250 queued|221 bye"
  table = """
    Message 1 from <me@x>: message-001.eml, 4 bytes
      RECIPIENT  OUTCOME    STAGE    REPLY
      <a@x>      refused    address  550 no such user
      <b@x>      accepted   message  250 queued
      Accepted for 1 of 2 recipients, 1 refused.

    """
  with_session(client, server, () => {
    expect run_command("c s out") == CommandResult { stdout: offered + table }
    expect read_file("out/message-001.eml") == "hi\r\n"
  })
}

test "a quote that's unclosed or escaped doesn't hide the address" with scenarios {
  client = `MAIL FROM:<s@x>|RCPT TO:Ann 5" <ann@x>|RCPT TO:"b o"@x NOTIFY=NEVER|`
    + `RCPT TO:"Cy \" <no>" <cy@x>|DATA|hi|.|QUIT`
  server = "220 mx|250 ok|250 ok|550 no such user|250 ok|354 go|250 queued|221 bye"
  table = """
    Message 1 from <s@x>: message-001.eml, 4 bytes
      RECIPIENT  OUTCOME    STAGE    REPLY
      <ann@x>    accepted   message  250 queued
      <"b o"@x>  refused    address  550 no such user
      <cy@x>     accepted   message  250 queued
      Accepted for 2 of 3 recipients, 1 refused.

    """
  with_session(client, server, () => {
    expect run_command("c s out") == CommandResult { stdout: table }
    expect_saved([("message-001.eml", "hi\r\n")])
  })
}
