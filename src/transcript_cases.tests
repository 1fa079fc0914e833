// These tests run the real main on transcripts, on a simulated machine.
import server/scenarios { CommandResult, check_concurrent, read_file, run_command, write_file }
import ./end_to_end/runner { read_transcript, with_transcript }
import ./helpers { wire, with_lf }

test "a transcript from swaks is read through TLS, and its credentials aren't shown"
    with scenarios {
  log = "$ swaks --to a@x,b@x,c@x --tls --pipeline|=== Trying mx:25...|=== Connected to mx.|"
    + "<-  220-mx|<-  220 ready| -> EHLO pc|<-  250-mx|<-  250 STARTTLS| -> STARTTLS|"
    + "<-  220 go ahead|=== TLS started with cipher TLSv1.3| ~> EHLO pc|<~  250-mx|"
    + "<~  250-PIPELINING|<~  250 AUTH LOGIN| ~> AUTH LOGIN|<~  334 VXNlcm5hbWU6| ~> dXNlcg==|"
    + "<~  334 UGFzc3dvcmQ6| ~> c2VjcmV0|<~  235 welcome| ~> MAIL FROM:<me@x>|"
    + " ~> RCPT TO:<a@x>| ~> RCPT TO:<b@x>| ~> RCPT TO:<c@x>| ~> DATA|<~  250 ok|<~  250 ok|"
    + "<~* 550-no such|<~* 550 user|<~* 452 full|=== response in 0.001s|<~  354 go| ~> hi\r|"
    + " ~> .|<~  250 queued| ~> QUIT|<~  221 bye|=== Connection closed with remote host."
  table = """
    Session 1, at line 4
    Extensions offered: STARTTLS
    Extensions offered later: PIPELINING, AUTH LOGIN

    Message 1 from <me@x>: message-001.eml, 4 bytes
      RECIPIENT  OUTCOME    STAGE    REPLY
      <a@x>      accepted   message  250 queued
      <b@x>      refused    address  550 no such user
      <c@x>      deferred   address  452 full
      Accepted for 1 of 3 recipients, 1 deferred, 1 refused.

    """
  with_transcript(with_lf(log), () => {
    expect run_command(read_transcript) == CommandResult { stdout: table }
    expect read_file("out/message-001.eml") == "hi\r\n"
  })
}

test "each try is a session, and the messages are numbered on" with scenarios {
  log = "S: 220 mx|C: EHLO pc|S: 250 mx|C: MAIL FROM:<me@x>|S: 250 ok|C: RCPT TO:<a@x>|"
    + "S: 451 greylisted|C: QUIT|S: 221 bye|S: 421 too busy||C:\\mail>retry|S: 220 mx|"
    + "C: EHLO pc|S: 250 mx|C: MAIL FROM:<me@x>|S: 250 ok|C: RCPT TO:<a@x>|S: 250 ok|C: DATA|"
    + "S: 354 go|C: hi|C: .|S: 250 queued|C: QUIT|S: 221 bye"
  table = """
    Session 1, at line 1
    Extensions offered: none

    Message 1 from <me@x>: no text was seen
      RECIPIENT  OUTCOME    STAGE    REPLY
      <a@x>      deferred   address  451 greylisted
      Accepted for 0 of 1 recipient, 1 deferred.

    Session 2, at line 10
    No messages were found.

    Session 3, at line 13
    Extensions offered: none

    Message 2 from <me@x>: message-002.eml, 4 bytes
      RECIPIENT  OUTCOME    STAGE    REPLY
      <a@x>      accepted   message  250 queued
      Accepted for 1 of 1 recipient.

    """
  with_transcript(wire(log), () => {
    expect run_command(read_transcript) == CommandResult { stdout: table }
    expect read_file("out/message-002.eml") == "hi\r\n"
  })
}

test "a message's marks, dots and spaces are text, and a chunk counts CR LF" with scenarios {
  log = "S: 220 mx|C: EHLO pc|S: 250-mx|S: 250 CHUNKING|C: MAIL FROM:<me@x>|S: 250 ok|"
    + "C: RCPT TO:<a@x>|S: 250 ok|C: DATA|S: 354 go|C: Subject: log|C:|C: S: 220 mx|C: ..|"
    + "C:  RCPT TO:<no@x>|C: .|S: 250 q1|C: MAIL FROM:<me@x>|C: RCPT TO:<b@x>|C: BDAT 5|C: ..x|"
    + "C: BDAT 3 LAST|C: .|S: 250 ok|S: 250 ok|S: 250 5 bytes|S: 250 q2|C: QUIT|S: 221 bye"
  table = """
    Session 1, at line 1
    Extensions offered: CHUNKING

    Message 1 from <me@x>: message-001.eml, 47 bytes
      RECIPIENT  OUTCOME    STAGE    REPLY
      <a@x>      accepted   message  250 q1
      Accepted for 1 of 1 recipient.

    Message 2 from <me@x>: message-002.eml, 8 bytes
      RECIPIENT  OUTCOME    STAGE    REPLY
      <b@x>      accepted   message  250 q2
      Accepted for 1 of 1 recipient.

    """
  with_transcript(with_lf(log), () => {
    expect run_command(read_transcript) == CommandResult { stdout: table }
    expect read_file("out/message-001.eml")
      == "Subject: log\r\n\r\nS: 220 mx\r\n.\r\n RCPT TO:<no@x>\r\n"
    expect read_file("out/message-002.eml") == "..x\r\n.\r\n"
  })
}

test "a message that's cut off doesn't run on into the next session" with scenarios {
  log = "S: 220 mx|C: EHLO pc|S: 250 mx|C: MAIL FROM:<me@x>|S: 250 ok|C: RCPT TO:<a@x>|S: 250 ok|"
    + "C: DATA|S: 354 go|C: hi|*** Remote host closed connection unexpectedly.|S: 220 mx|"
    + "C: EHLO pc|S: 250 mx|C: MAIL FROM:<me@x>|S: 250 ok|C: RCPT TO:<b@x>|S: 250 ok|C: DATA|"
    + "S: 354 go|C: hi|C: .|S: 250 queued|C: QUIT|S: 221 bye"
  table = """
    Session 1, at line 1
    Extensions offered: none

    Message 1 from <me@x>: message-001.partial, 4 bytes
      RECIPIENT  OUTCOME    STAGE    REPLY
      <a@x>      unknown    message  -
      Accepted for 0 of 1 recipient, 1 unknown.

    Session 2, at line 12
    Extensions offered: none

    Message 2 from <me@x>: message-002.eml, 4 bytes
      RECIPIENT  OUTCOME    STAGE    REPLY
      <b@x>      accepted   message  250 queued
      Accepted for 1 of 1 recipient.

    """
  warnings = "smtp-unpack: log:10: the session ends in the middle of this message\n"
    + "smtp-unpack: log:10: there's no reply to this, or to anything after it\n"
  with_transcript(with_lf(log), () => {
    expect run_command(read_transcript)
      == CommandResult { exit_code: 1, stdout: table, stderr: warnings }
    expect read_file("out/message-001.partial") == "hi\r\n"
    expect read_file("out/message-002.eml") == "hi\r\n"
  })
}

test "a refusing greeting after a new connection doesn't answer the last message" with scenarios {
  log = "S: 220 mx|C: EHLO pc|S: 250 mx|C: MAIL FROM:<me@x>|S: 250 ok|C: RCPT TO:<a@x>|S: 250 ok|"
    + "C: DATA|S: 354 go|C: hi|C: .|Connected to smtp://mx:25/|S: 554 no service|C: QUIT|"
    + "S: 221 bye"
  table = """
    Session 1, at line 1
    Extensions offered: none

    Message 1 from <me@x>: message-001.eml, 4 bytes
      RECIPIENT  OUTCOME    STAGE    REPLY
      <a@x>      unknown    message  -
      Accepted for 0 of 1 recipient, 1 unknown.

    Session 2, at line 13
    No messages were found.

    """
  warnings = "smtp-unpack: log:10: there's no reply to this, or to anything after it\n"
  with_transcript(with_lf(log), () => {
    expect run_command(read_transcript)
      == CommandResult { exit_code: 1, stdout: table, stderr: warnings }
    expect read_file("out/message-001.eml") == "hi\r\n"
  })
}

test "a line with no mark ends the reading of its session, and isn't quoted" with scenarios {
  log = "S: 220 mx|C: EHLO pc|S: 250 mx|C: MAIL FROM:<me@x>|S: 250 ok|C: RCPT TO:<a@x>|S: 250 ok|"
    + "C: DATA|S: 354 go|C: hi|*** the end of a wrapped line|C: more|C: .|S: 250 queued|"
    + "C: QUIT|S: 221 bye|S: 220 mx|C: EHLO pc|S: 250 mx|C: MAIL FROM:<me@x>|S: 250 ok|"
    + "C: RCPT TO:<b@x>|S: 250 ok|C: DATA|S: 354 go|C: hi|C: .|S: 250 queued|C: QUIT|S: 221 bye"
  table = """
    Session 1, at line 1
    Extensions offered: none

    Message 1 from <me@x>: message-001.partial, 4 bytes
      RECIPIENT  OUTCOME    STAGE    REPLY
      <a@x>      unknown    message  -
      Accepted for 0 of 1 recipient, 1 unknown.

    Session 2, at line 17
    Extensions offered: none

    Message 2 from <me@x>: message-002.eml, 4 bytes
      RECIPIENT  OUTCOME    STAGE    REPLY
      <b@x>      accepted   message  250 queued
      Accepted for 1 of 1 recipient.

    """
  warnings = "smtp-unpack: log:10: the session ends in the middle of this message\n"
    + "smtp-unpack: log:10: there's no reply to this, or to anything after it\n"
    + "smtp-unpack: log:11: this line has no mark and may have been wrapped, so the rest of the session wasn't read\n"
  with_transcript(with_lf(log), () => {
    expect run_command(read_transcript)
      == CommandResult { exit_code: 1, stdout: table, stderr: warnings }
    expect read_file("out/message-001.partial") == "hi\r\n"
    expect read_file("out/message-002.eml") == "hi\r\n"
  })
}

test "a session that starts in a message isn't read, but the next one is" with scenarios {
  log = "C: the end of some text|C: RCPT TO:<no@x>|C: .|S: 250 queued|C: QUIT|S: 221 bye|"
    + "S: 220 mx|C: EHLO pc|S: 250 mx|C: MAIL FROM:<me@x>|S: 250 ok|C: RCPT TO:<a@x>|S: 250 ok|"
    + "C: DATA|S: 354 go|C: hi|C: .|S: 250 queued|C: QUIT|S: 221 bye"
  table = """
    Session 1, at line 1
    This session couldn't be read.

    Session 2, at line 7
    Extensions offered: none

    Message 1 from <me@x>: message-001.eml, 4 bytes
      RECIPIENT  OUTCOME    STAGE    REPLY
      <a@x>      accepted   message  250 queued
      Accepted for 1 of 1 recipient.

    """
  warnings =
    "smtp-unpack: log:1: this session doesn't start as an SMTP session does, so it wasn't read\n"
  with_transcript(with_lf(log), () => {
    expect run_command(read_transcript)
      == CommandResult { exit_code: 1, stdout: table, stderr: warnings }
    expect read_file("out/message-001.eml") == "hi\r\n"
  })
}

test "a file with no marked line gives exit code 2, and no folder" with scenarios {
  with_transcript(each(with_lf("EHLO pc|C:MAIL FROM:<me@x>|=== Connected to mx."), ""), () => {
    expect run_command(read_transcript)
      == CommandResult { exit_code: 2, stderr: "smtp-unpack: log: there are no marked lines\n" }
    write_file("out", "The name is still free.")
  })
}

const one_message = "C: RCPT TO:<a>|S: 250|C: DATA|S: 354|C: hi|C: .|S: 250"

test "wrong arguments or a missing transcript give exit code 2" with scenarios {
  with_transcript(with_lf(one_message), () => {
    result = run_command(each("--transcript log", "{read_transcript} x", "--transcript x out"))
    expect result.exit_code == 2 and result.stdout == ""
  })
}

test "a folder that holds anything is left alone" with scenarios {
  with_transcript(with_lf(one_message), () => {
    write_file("out/message-001.eml", "mine")
    expect run_command(read_transcript)
      == CommandResult { exit_code: 3, stderr: "smtp-unpack: out: the folder isn't empty\n" }
    expect read_file("out/message-001.eml") == "mine"
  })
}

test "two runs into one folder act as if one ran after the other" with scenarios {
  with_transcript(with_lf("{one_message}|S: 220|{one_message}"), () => {
    write_file("cut", with_lf("C: DATA|S: 354|C: hi"))
    check_concurrent(read_transcript, each(read_transcript, "--transcript cut out"))
  })
}

const up_to_ann = "S: 220 mx|C: EHLO pc|S: 250-mx|S: 250-PIPELINING|S: 250 CHUNKING|"
  + "C: MAIL FROM:<s@x>|S: 250 ok|C: RCPT TO:<ann@x>|S: 250 ok"

test "the line end after a chunk doesn't take the next chunk's refusal" with scenarios {
  log = "{up_to_ann}|C: BDAT 2|C: he|S: 250 2 octets|C: BDAT 5 LAST|C: llo|S: 500 line too long|"
    + "C: RSET|S: 250 flushed|S: 421 idle too long"
  table = """
    Session 1, at line 1
    Extensions offered: PIPELINING, CHUNKING

    Message 1 from <s@x>: message-001.eml, 7 bytes
      RECIPIENT  OUTCOME    STAGE    REPLY
      <ann@x>    refused    message  500 line too long
      Accepted for 0 of 1 recipient, 1 refused.

    """
  with_transcript(with_lf(log), () => {
    expect run_command(read_transcript) == CommandResult { stdout: table }
    expect read_file("out/message-001.eml") == "hello\r\n"
  })
}

test "nor the next sender's" with scenarios {
  log = "{up_to_ann}|C: BDAT 2 LAST|C: he|S: 250 queued|C: MAIL FROM:<bad>|S: 501 bad sender|"
    + "C: QUIT|S: 221 bye"
  table = """
    Session 1, at line 1
    Extensions offered: PIPELINING, CHUNKING

    Message 1 from <s@x>: message-001.eml, 2 bytes
      RECIPIENT  OUTCOME    STAGE    REPLY
      <ann@x>    accepted   message  250 queued
      Accepted for 1 of 1 recipient.

    Message 2 from <bad>: no text was seen
      No recipients were named.

    """
  with_transcript(with_lf(log), () => {
    expect run_command(read_transcript) == CommandResult { stdout: table }
    expect read_file("out/message-001.eml") == "he"
  })
}

test "each chunk that splits a line end has a warning, and its LF takes no reply" with scenarios {
  log = "{up_to_ann}|C: BDAT 4|C: abc|S: 250 4 octets|C: BDAT 6 LAST|C:|C: def|S: 500 bad content|"
    + "C: RSET|S: 250 flushed|S: 421 idle too long"
  table = """
    Session 1, at line 1
    Extensions offered: PIPELINING, CHUNKING

    Message 1 from <s@x>: message-001.eml, 10 bytes
      RECIPIENT  OUTCOME    STAGE    REPLY
      <ann@x>    refused    message  500 bad content
      Accepted for 0 of 1 recipient, 1 refused.

    """
  warning = "this chunk splits a line end, so the saved bytes may not be those that were sent"
  stderr = "smtp-unpack: log:10: {warning}\nsmtp-unpack: log:13: {warning}\n"
  with_transcript(with_lf(log), () => {
    expect run_command(read_transcript) == CommandResult { exit_code: 1, stdout: table, stderr }
    expect read_file("out/message-001.eml") == "abc\r\r\ndef\r"
  })
}

test "a byte order mark doesn't hide the first line" with scenarios {
  log = "\u{feff}C: MAIL FROM:<s@x>|S: 250 ok|C: RCPT TO:<ann@x>|S: 550 no such user|"
    + "C: RCPT TO:<bob@x>|S: 250 ok|C: BDAT 4 LAST|C: hi|S: 250 queued"
  table = """
    Session 1, at line 1
    Message 1 from <s@x>: message-001.eml, 4 bytes
      RECIPIENT  OUTCOME    STAGE    REPLY
      <ann@x>    refused    address  550 no such user
      <bob@x>    accepted   message  250 queued
      Accepted for 1 of 2 recipients, 1 refused.

    """
  with_transcript(with_lf(log), () => {
    expect run_command(read_transcript) == CommandResult { stdout: table }
    expect read_file("out/message-001.eml") == "hi\r\n"
  })
}
