// Transcripts that leave out a message's text.
import server/scenarios { CommandResult, read_file, run_command }
import ../helpers { wire, with_lf }
import ./runner { expect_saved, read_transcript, with_session, with_transcript }

test "a stand-in is a finished message, and has no file" with scenarios {
  log = "=== Trying mx:25...|=== Connected to mx.|<-  220 mx ESMTP| -> EHLO pc|<-  250-mx|"
    + "<-  250 PIPELINING| -> MAIL FROM:<s@x>|<-  250 Ok| -> RCPT TO:<ann@x>|<-  250 Ok|"
    + " -> RCPT TO:<bob@x>|<** 550 No such user| -> DATA|<-  354 Go ahead| -> 12 lines sent|"
    + "<-  250 Queued as 4F2A1| -> QUIT|<-  221 Bye|=== Connection closed with remote host."
  table = """
    Session 1, at line 3
    Extensions offered: PIPELINING

    Message 1 from <s@x>: the text wasn't logged
      RECIPIENT  OUTCOME    STAGE    REPLY
      <ann@x>    accepted   message  250 Queued as 4F2A1
      <bob@x>    refused    address  550 No such user
      Accepted for 1 of 2 recipients, 1 refused.

    """
  with_transcript(with_lf(log), () => {
    expect run_command(read_transcript) == CommandResult { stdout: table }
    expect_saved([])
  })
}

test "a stand-in under TLS takes a multiline refusal" with scenarios {
  log = "<-  220 mx| -> EHLO pc|<-  250-mx|<-  250 STARTTLS| -> STARTTLS|<-  220 Ready|"
    + "=== TLS started with cipher TLSv1.3| ~> EHLO pc|<~  250-mx|<~  250 PIPELINING|"
    + " ~> MAIL FROM:<s@x>| ~> RCPT TO:<ann@x>| ~> RCPT TO:<bob@x>| ~> DATA|<~  250 Ok|"
    + "<~  250 Ok|<~* 452 Mailbox full|<~  354 Go ahead| ~> 20480 lines sent|<~* 552-Too big.|"
    + "<~* 552 The limit is 1 MB.| ~> QUIT|<~  221 Bye"
  table = """
    Session 1, at line 1
    Extensions offered: STARTTLS
    Extensions offered later: PIPELINING

    Message 1 from <s@x>: the text wasn't logged
      RECIPIENT  OUTCOME    STAGE    REPLY
      <ann@x>    refused    message  552 Too big. The limit is 1 MB.
      <bob@x>    deferred   address  452 Mailbox full
      Accepted for 0 of 2 recipients, 1 deferred, 1 refused.

    """
  with_transcript(with_lf(log), () => {
    expect run_command(read_transcript) == CommandResult { stdout: table }
    expect_saved([])
  })
}

test "a logged message keeps its number between two stand-ins" with scenarios {
  log = "S: 220 mx|C: EHLO pc|S: 250 mx|C: MAIL FROM:<s@x>|S: 250 Ok|C: RCPT TO:<ann@x>|"
    + "S: 250 Ok|C: DATA|S: 354 Go ahead|C: 1 lines sent|S: 250 Queued as A|C: MAIL FROM:<s@x>|"
    + "S: 250 Ok|C: RCPT TO:<bob@x>|S: 250 Ok|C: DATA|S: 354 Go ahead|C: hi|C: .|"
    + "S: 250 Queued as B|C: MAIL FROM:<s@x>|S: 250 Ok|C: RCPT TO:<cy@x>|S: 250 Ok|C: DATA|"
    + "S: 354 Go ahead|C: 7 lines sent|S: 250 Queued as C|C: QUIT|S: 221 Bye"
  table = """
    Session 1, at line 1
    Extensions offered: none

    Message 1 from <s@x>: the text wasn't logged
      RECIPIENT  OUTCOME    STAGE    REPLY
      <ann@x>    accepted   message  250 Queued as A
      Accepted for 1 of 1 recipient.

    Message 2 from <s@x>: message-002.eml, 4 bytes
      RECIPIENT  OUTCOME    STAGE    REPLY
      <bob@x>    accepted   message  250 Queued as B
      Accepted for 1 of 1 recipient.

    Message 3 from <s@x>: the text wasn't logged
      RECIPIENT  OUTCOME    STAGE    REPLY
      <cy@x>     accepted   message  250 Queued as C
      Accepted for 1 of 1 recipient.

    """
  with_transcript(wire(log), () => {
    expect run_command(read_transcript) == CommandResult { stdout: table }
    expect_saved([("message-002.eml", "hi\r\n")])
  })
}

test "a note after a stand-in is skipped, and the numbers run on" with scenarios {
  log = "=== Connected to mx.|<-  220 mx| -> EHLO pc|<-  250 mx| -> MAIL FROM:<s@x>|<-  250 Ok|"
    + " -> RCPT TO:<ann@x>|<-  250 Ok| -> DATA|<-  354 Go ahead| -> 9 lines sent|"
    + "=== response in 0.412s|<** 451 Greylisted| -> QUIT|<-  221 Bye|=== Connected to mx.|"
    + "<-  220 mx| -> EHLO pc|<-  250 mx| -> MAIL FROM:<s@x>|<-  250 Ok| -> RCPT TO:<ann@x>|"
    + "<-  250 Ok| -> DATA|<-  354 Go ahead| -> 9 lines sent|=== response in 0.412s|"
    + "<-  250 Queued as 7C3B9| -> QUIT|<-  221 Bye"
  table = """
    Session 1, at line 2
    Extensions offered: none

    Message 1 from <s@x>: the text wasn't logged
      RECIPIENT  OUTCOME    STAGE    REPLY
      <ann@x>    deferred   message  451 Greylisted
      Accepted for 0 of 1 recipient, 1 deferred.

    Session 2, at line 17
    Extensions offered: none

    Message 2 from <s@x>: the text wasn't logged
      RECIPIENT  OUTCOME    STAGE    REPLY
      <ann@x>    accepted   message  250 Queued as 7C3B9
      Accepted for 1 of 1 recipient.

    """
  with_transcript(with_lf(log), () => {
    expect run_command(read_transcript) == CommandResult { stdout: table }
    expect_saved([])
  })
}

test "a 421 answers a stand-in, and the next session is read" with scenarios {
  log = "S: 220 mx|C: EHLO pc|S: 250 mx|C: MAIL FROM:<s@x>|S: 250 Ok|C: RCPT TO:<ann@x>|"
    + "S: 250 Ok|C: DATA|S: 354 Go ahead|C: 9 lines sent|S: 421 Shutting down|S: 220 mx|"
    + "C: EHLO pc|S: 250 mx|C: MAIL FROM:<s@x>|S: 250 Ok|C: RCPT TO:<ann@x>|S: 250 Ok|C: DATA|"
    + "S: 354 Go ahead|C: 9 lines sent|S: 250 Queued as D|C: QUIT|S: 221 Bye"
  table = """
    Session 1, at line 1
    Extensions offered: none

    Message 1 from <s@x>: the text wasn't logged
      RECIPIENT  OUTCOME    STAGE    REPLY
      <ann@x>    deferred   message  421 Shutting down
      Accepted for 0 of 1 recipient, 1 deferred.

    Session 2, at line 12
    Extensions offered: none

    Message 2 from <s@x>: the text wasn't logged
      RECIPIENT  OUTCOME    STAGE    REPLY
      <ann@x>    accepted   message  250 Queued as D
      Accepted for 1 of 1 recipient.

    """
  with_transcript(with_lf(log), () => {
    expect run_command(read_transcript) == CommandResult { stdout: table }
    expect_saved([])
  })
}

const up_to_bobs_chunk = "S: 220 mx|C: EHLO pc|S: 250-mx|S: 250-PIPELINING|S: 250 CHUNKING|"
  + "C: MAIL FROM:<s@x>|S: 250 ok|C: RCPT TO:<ann@x>|S: 250 ok|C: DATA|S: 354 go|C: 12 lines sent|"
  + "S: 451 later|C: MAIL FROM:<s@x>|C: RCPT TO:<bob@x>|C: BDAT 7 LAST|C: hi|C: ."

test "a lone dot in a later chunk doesn't turn a stand-in into text" with scenarios {
  log = "{up_to_bobs_chunk}|S: 250 ok|S: 250 ok|S: 250 queued|C: QUIT|S: 221 bye"
  table = """
    Session 1, at line 1
    Extensions offered: PIPELINING, CHUNKING

    Message 1 from <s@x>: the text wasn't logged
      RECIPIENT  OUTCOME    STAGE    REPLY
      <ann@x>    deferred   message  451 later
      Accepted for 0 of 1 recipient, 1 deferred.

    Message 2 from <s@x>: message-002.eml, 7 bytes
      RECIPIENT  OUTCOME    STAGE    REPLY
      <bob@x>    accepted   message  250 queued
      Accepted for 1 of 1 recipient.

    """
  with_transcript(with_lf(log), () => {
    expect run_command(read_transcript) == CommandResult { stdout: table }
    expect_saved([("message-002.eml", "hi\r\n.\r\n")])
  })
}

test "a stand-in is read as text, with a warning, if a 421 answers the batch after it"
    with scenarios {
  log = with_lf("{up_to_bobs_chunk}|S: 421 closing")
  table = """
    Session 1, at line 1
    Extensions offered: PIPELINING, CHUNKING

    Message 1 from <s@x>: message-001.eml, 66 bytes
      RECIPIENT  OUTCOME    STAGE    REPLY
      <ann@x>    deferred   message  451 later
      Accepted for 0 of 1 recipient, 1 deferred.

    """
  stderr = "smtp-unpack: log:12: "
    + "this line was read as text, but may be a stand-in, so later recipients may be missing\n"
  with_transcript(log, () => {
    expect run_command(read_transcript) == CommandResult { exit_code: 1, stdout: table, stderr }
    expect read_file("out/message-001.eml")
      == wire("12 lines sent|MAIL FROM:<s@x>|RCPT TO:<bob@x>|BDAT 7 LAST|hi")
  })
}

test "two files have no stand-ins" with scenarios {
  client = "EHLO pc|MAIL FROM:<s@x>|RCPT TO:<ann@x>|DATA|12 lines sent|QUIT"
  server = "220 mx|250 mx|250 Ok|250 Ok|354 Go ahead|250 Queued|221 Bye"
  table = """
    Extensions offered: none

    Message 1 from <s@x>: message-001.partial, 21 bytes
      RECIPIENT  OUTCOME    STAGE    REPLY
      <ann@x>    unknown    message  -
      Accepted for 0 of 1 recipient, 1 unknown.

    """
  with_session(client, server, () => {
    result = run_command("c s out")
    expect result.exit_code == 1 and result.stdout == table and result.stderr.contains("middle")
    expect read_file("out/message-001.partial") == "12 lines sent\r\nQUIT\r\n"
  })
}

test "a stand-in's words in the middle of a text don't hide the next session" with scenarios {
  log = "S: 220 mx|C: MAIL FROM:<s@x>|S: 250 ok|C: RCPT TO:<ann@x>|S: 250 ok|C: DATA|S: 354 go|"
    + "C: hi|C: 12 lines sent|S: 552 too big|C: STARTTLS|S: 220 mx|C: QUIT|S: 221 bye"
  table = """
    Session 1, at line 1
    Message 1 from <s@x>: message-001.partial, 29 bytes
      RECIPIENT  OUTCOME    STAGE    REPLY
      <ann@x>    refused    message  552 too big
      Accepted for 0 of 1 recipient, 1 refused.

    Session 2, at line 12
    No messages were found.

    """
  stderr = "smtp-unpack: log:8: the session ends in the middle of this message\n"
  with_transcript(with_lf(log), () => {
    expect run_command(read_transcript) == CommandResult { exit_code: 1, stdout: table, stderr }
    expect_saved([("message-001.partial", "hi\r\n12 lines sent\r\nSTARTTLS\r\n")])
  })
}

test "a chunk with a lone dot may be sent ahead of a stand-in's reply" with scenarios {
  log = "S: 220 mx|C: MAIL FROM:<s@x>|S: 250 ok|C: RCPT TO:<ann@x>|S: 250 ok|C: DATA|S: 354 go|"
    + "C: 12 lines sent|C: MAIL FROM:<s@x>|C: RCPT TO:<bob@x>|C: BDAT 7 LAST|C: hi|C: .|"
    + "S: 250 queued A|S: 250 ok|S: 250 ok|S: 250 queued B|C: QUIT|S: 221 bye"
  table = """
    Session 1, at line 1
    Message 1 from <s@x>: the text wasn't logged
      RECIPIENT  OUTCOME    STAGE    REPLY
      <ann@x>    accepted   message  250 queued A
      Accepted for 1 of 1 recipient.

    Message 2 from <s@x>: message-002.eml, 7 bytes
      RECIPIENT  OUTCOME    STAGE    REPLY
      <bob@x>    accepted   message  250 queued B
      Accepted for 1 of 1 recipient.

    """
  with_transcript(with_lf(log), () => {
    expect run_command(read_transcript) == CommandResult { stdout: table }
    expect_saved([("message-002.eml", "hi\r\n.\r\n")])
  })
}
