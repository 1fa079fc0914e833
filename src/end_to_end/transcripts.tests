// Reading the lines and the sessions of a transcript.
import server/scenarios { CommandResult, read_file, run_command }
import ../helpers { wire, with_lf }
import ./runner { read_transcript, with_transcript }

test "a transcript from swaks is read through TLS, and its credentials aren't shown"
    with scenarios {
  log = "$ swaks --to a@x,b@x,c@x --tls --pipeline|=== Trying mx:25...|=== Connected to mx.|"
    + "<-  220-mx|<-  220 ready| -> EHLO pc|<-  250-mx|<-  250 STARTTLS| -> STARTTLS|"
    + "<-  220 go ahead|=== TLS started with cipher TLSv1.3| ~> EHLO pc|<~  250-mx|"
    + "<~  250-PIPELINING|<~  250 AUTH LOGIN| ~> AUTH LOGIN|<~  334 VXNlcm5hbWU6| ~> dXNlcg==|"
    + "<~  334 UGFzc3dvcmQ6| ~> c2VjcmV0|<~  235 welcome| ~> MAIL FROM:<me@x>|"
    + " ~> RCPT TO:<a@x>| ~> RCPT TO:<b@x>| ~> RCPT TO:<c@x>| ~> DATA|<~  250 ok|<~  250 ok|"
    + "<~* 550-no such|<~* 550 user|<~* 452 full|=== response in 0.001s|<~  354 go| ~> hi\r|"
    + " ~> .|<~  250 queued| ~> QUIT|<~  221 bye|=== Connection closed with remote host."
  table = """
    Session 1, at line 4
    Extensions offered: STARTTLS
    Extensions offered later: PIPELINING, AUTH LOGIN

    Message 1 from <me@x>: message-001.eml, 4 bytes
      RECIPIENT  OUTCOME    STAGE    REPLY
      <a@x>      accepted   message  250 queued
      <b@x>      refused    address  550 no such user
      <c@x>      deferred   address  452 full
      Accepted for 1 of 3 recipients, 1 deferred, 1 refused.

    """
  with_transcript(with_lf(log), () => {
    expect run_command(read_transcript) == CommandResult { stdout: table }
    expect read_file("out/message-001.eml") == "hi\r\n"
  })
}

test "each try is a session, and the messages are numbered on" with scenarios {
  log = "S: 220 mx|C: EHLO pc|S: 250 mx|C: MAIL FROM:<me@x>|S: 250 ok|C: RCPT TO:<a@x>|"
    + "S: 451 greylisted|C: QUIT|S: 221 bye|S: 421 too busy||C:\\mail>retry|S: 220 mx|"
    + "C: EHLO pc|S: 250 mx|C: MAIL FROM:<me@x>|S: 250 ok|C: RCPT TO:<a@x>|S: 250 ok|C: DATA|"
    + "S: 354 go|C: hi|C: .|S: 250 queued|C: QUIT|S: 221 bye"
  table = """
    Session 1, at line 1
    Extensions offered: none

    Message 1 from <me@x>: no text was seen
      RECIPIENT  OUTCOME    STAGE    REPLY
      <a@x>      deferred   address  451 greylisted
      Accepted for 0 of 1 recipient, 1 deferred.

    Session 2, at line 10
    No messages were found.

    Session 3, at line 13
    Extensions offered: none

    Message 2 from <me@x>: message-002.eml, 4 bytes
      RECIPIENT  OUTCOME    STAGE    REPLY
      <a@x>      accepted   message  250 queued
      Accepted for 1 of 1 recipient.

    """
  with_transcript(wire(log), () => {
    expect run_command(read_transcript) == CommandResult { stdout: table }
    expect read_file("out/message-002.eml") == "hi\r\n"
  })
}

test "a message's marks, dots and spaces are text, and a chunk counts CR LF" with scenarios {
  log = "S: 220 mx|C: EHLO pc|S: 250-mx|S: 250 CHUNKING|C: MAIL FROM:<me@x>|S: 250 ok|"
    + "C: RCPT TO:<a@x>|S: 250 ok|C: DATA|S: 354 go|C: Subject: log|C:|C: S: 220 mx|C: ..|"
    + "C:  RCPT TO:<no@x>|C: .|S: 250 q1|C: MAIL FROM:<me@x>|C: RCPT TO:<b@x>|C: BDAT 5|C: ..x|"
    + "C: BDAT 3 LAST|C: .|S: 250 ok|S: 250 ok|S: 250 5 bytes|S: 250 q2|C: QUIT|S: 221 bye"
  table = """
    Session 1, at line 1
    Extensions offered: CHUNKING

    Message 1 from <me@x>: message-001.eml, 47 bytes
      RECIPIENT  OUTCOME    STAGE    REPLY
      <a@x>      accepted   message  250 q1
      Accepted for 1 of 1 recipient.

    Message 2 from <me@x>: message-002.eml, 8 bytes
      RECIPIENT  OUTCOME    STAGE    REPLY
      <b@x>      accepted   message  250 q2
      Accepted for 1 of 1 recipient.

    """
  with_transcript(with_lf(log), () => {
    expect run_command(read_transcript) == CommandResult { stdout: table }
    expect read_file("out/message-001.eml")
      == "Subject: log\r\n\r\nS: 220 mx\r\n.\r\n RCPT TO:<no@x>\r\n"
    expect read_file("out/message-002.eml") == "..x\r\n.\r\n"
  })
}

test "a message that's cut off doesn't run on into the next session" with scenarios {
  log = "S: 220 mx|C: EHLO pc|S: 250 mx|C: MAIL FROM:<me@x>|S: 250 ok|C: RCPT TO:<a@x>|S: 250 ok|"
    + "C: DATA|S: 354 go|C: hi|*** Remote host closed connection unexpectedly.|S: 220 mx|"
    + "C: EHLO pc|S: 250 mx|C: MAIL FROM:<me@x>|S: 250 ok|C: RCPT TO:<b@x>|S: 250 ok|C: DATA|"
    + "S: 354 go|C: hi|C: .|S: 250 queued|C: QUIT|S: 221 bye"
  table = """
    Session 1, at line 1
    Extensions offered: none

    Message 1 from <me@x>: message-001.partial, 4 bytes
      RECIPIENT  OUTCOME    STAGE    REPLY
      <a@x>      unknown    message  -
      Accepted for 0 of 1 recipient, 1 unknown.

    Session 2, at line 12
    Extensions offered: none

    Message 2 from <me@x>: message-002.eml, 4 bytes
      RECIPIENT  OUTCOME    STAGE    REPLY
      <b@x>      accepted   message  250 queued
      Accepted for 1 of 1 recipient.

    """
  warnings = "smtp-unpack: log:10: the session ends in the middle of this message\n"
    + "smtp-unpack: log:10: there's no reply to this, or to anything after it\n"
  with_transcript(with_lf(log), () => {
    expect run_command(read_transcript)
      == CommandResult { exit_code: 1, stdout: table, stderr: warnings }
    expect read_file("out/message-001.partial") == "hi\r\n"
    expect read_file("out/message-002.eml") == "hi\r\n"
  })
}

test "a refusing greeting after a new connection doesn't answer the last message" with scenarios {
  log = "S: 220 mx|C: EHLO pc|S: 250 mx|C: MAIL FROM:<me@x>|S: 250 ok|C: RCPT TO:<a@x>|S: 250 ok|"
    + "C: DATA|S: 354 go|C: hi|C: .|Connected to smtp://mx:25/|S: 554 no service|C: QUIT|"
    + "S: 221 bye"
  table = """
    Session 1, at line 1
    Extensions offered: none

    Message 1 from <me@x>: message-001.eml, 4 bytes
      RECIPIENT  OUTCOME    STAGE    REPLY
      <a@x>      unknown    message  -
      Accepted for 0 of 1 recipient, 1 unknown.

    Session 2, at line 13
    No messages were found.

    """
  warnings = "smtp-unpack: log:10: there's no reply to this, or to anything after it\n"
  with_transcript(with_lf(log), () => {
    expect run_command(read_transcript)
      == CommandResult { exit_code: 1, stdout: table, stderr: warnings }
    expect read_file("out/message-001.eml") == "hi\r\n"
  })
}

test "a line with no mark ends the reading of its session, and isn't quoted" with scenarios {
  log = "S: 220 mx|C: EHLO pc|S: 250 mx|C: MAIL FROM:<me@x>|S: 250 ok|C: RCPT TO:<a@x>|S: 250 ok|"
    + "C: DATA|S: 354 go|C: hi|*** the end of a wrapped line|C: more|C: .|S: 250 queued|"
    + "C: QUIT|S: 221 bye|S: 220 mx|C: EHLO pc|S: 250 mx|C: MAIL FROM:<me@x>|S: 250 ok|"
    + "C: RCPT TO:<b@x>|S: 250 ok|C: DATA|S: 354 go|C: hi|C: .|S: 250 queued|C: QUIT|S: 221 bye"
  table = """
    Session 1, at line 1
    Extensions offered: none

    Message 1 from <me@x>: message-001.partial, 4 bytes
      RECIPIENT  OUTCOME    STAGE    REPLY
      <a@x>      unknown    message  -
      Accepted for 0 of 1 recipient, 1 unknown.

    Session 2, at line 17
    Extensions offered: none

    Message 2 from <me@x>: message-002.eml, 4 bytes
      RECIPIENT  OUTCOME    STAGE    REPLY
      <b@x>      accepted   message  250 queued
      Accepted for 1 of 1 recipient.

    """
  warnings = "smtp-unpack: log:10: the session ends in the middle of this message\n"
    + "smtp-unpack: log:10: there's no reply to this, or to anything after it\n"
    + "smtp-unpack: log:11: this line has no mark and may have been wrapped, so the rest of the session wasn't read\n"
  with_transcript(with_lf(log), () => {
    expect run_command(read_transcript)
      == CommandResult { exit_code: 1, stdout: table, stderr: warnings }
    expect read_file("out/message-001.partial") == "hi\r\n"
    expect read_file("out/message-002.eml") == "hi\r\n"
  })
}

test "a session that starts in a message isn't read, but the next one is" with scenarios {
  log = "C: the end of some text|C: RCPT TO:<no@x>|C: .|S: 250 queued|C: QUIT|S: 221 bye|"
    + "S: 220 mx|C: EHLO pc|S: 250 mx|C: MAIL FROM:<me@x>|S: 250 ok|C: RCPT TO:<a@x>|S: 250 ok|"
    + "C: DATA|S: 354 go|C: hi|C: .|S: 250 queued|C: QUIT|S: 221 bye"
  table = """
    Session 1, at line 1
    This session couldn't be read.

    Session 2, at line 7
    Extensions offered: none

    Message 1 from <me@x>: message-001.eml, 4 bytes
      RECIPIENT  OUTCOME    STAGE    REPLY
      <a@x>      accepted   message  250 queued
      Accepted for 1 of 1 recipient.

    """
  warnings =
    "smtp-unpack: log:1: this session doesn't start as an SMTP session does, so it wasn't read\n"
  with_transcript(with_lf(log), () => {
    expect run_command(read_transcript)
      == CommandResult { exit_code: 1, stdout: table, stderr: warnings }
    expect read_file("out/message-001.eml") == "hi\r\n"
  })
}

test "a byte order mark doesn't hide the first line" with scenarios {
  log = "\u{feff}C: MAIL FROM:<s@x>|S: 250 ok|C: RCPT TO:<ann@x>|S: 550 no such user|"
    + "C: RCPT TO:<bob@x>|S: 250 ok|C: BDAT 4 LAST|C: hi|S: 250 queued"
  table = """
    Session 1, at line 1
    Message 1 from <s@x>: message-001.eml, 4 bytes
      RECIPIENT  OUTCOME    STAGE    REPLY
      <ann@x>    refused    address  550 no such user
      <bob@x>    accepted   message  250 queued
      Accepted for 1 of 2 recipients, 1 refused.

    """
  with_transcript(with_lf(log), () => {
    expect run_command(read_transcript) == CommandResult { stdout: table }
    expect read_file("out/message-001.eml") == "hi\r\n"
  })
}
