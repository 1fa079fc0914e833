// Messages that are sent in counted chunks, in two files and in transcripts.
import server/scenarios { CommandResult, read_file, run_command }
import ../helpers { with_lf }
import ./runner { expect_saved, read_transcript, with_session, with_transcript }
import ./samples { ehlo_replies, offered }

test "a message that's queued after a refused chunk may have been delivered" with scenarios {
  client = "EHLO pc|MAIL FROM:<me@x>|BDAT 4|hi|RCPT TO:<a@x>|BDAT 4 LAST|yo|QUIT"
  server = "{ehlo_replies}|250 ok|503 no recipients|250 ok|250 queued|221 bye"
  table = """
    Message 1 from <me@x>: message-001.eml, 8 bytes
      RECIPIENT  OUTCOME    STAGE    REPLY
      <a@x>      refused    message  503 no recipients
      Accepted for 0 of 1 recipient, 1 refused.

    """
  warning = "smtp-unpack: c:6: "
    + "this last chunk was accepted after a failed one, so the message may have been delivered\n"
  with_session(client, server, () => {
    expect run_command("c s out")
      == CommandResult { exit_code: 1, stdout: offered + table, stderr: warning }
    expect read_file("out/message-001.eml") == "hi\r\nyo\r\n"
  })
}

test "a message whose last chunk fails after an earlier one gets no warning" with scenarios {
  client = "EHLO pc|MAIL FROM:<me@x>|RCPT TO:<a@x>|BDAT 4|hi|BDAT 4 LAST|yo|QUIT"
  server = "{ehlo_replies}|250 ok|250 ok|452 disk full|503 bad sequence|221 bye"
  table = """
    Message 1 from <me@x>: message-001.eml, 8 bytes
      RECIPIENT  OUTCOME    STAGE    REPLY
      <a@x>      deferred   message  452 disk full
      Accepted for 0 of 1 recipient, 1 deferred.

    """
  with_session(client, server, () => {
    expect run_command("c s out") == CommandResult { stdout: offered + table }
    expect read_file("out/message-001.eml") == "hi\r\nyo\r\n"
  })
}

const up_to_ann = "S: 220 mx|C: EHLO pc|S: 250-mx|S: 250-PIPELINING|S: 250 CHUNKING|"
  + "C: MAIL FROM:<s@x>|S: 250 ok|C: RCPT TO:<ann@x>|S: 250 ok"

test "the line end after a chunk doesn't take the next chunk's refusal" with scenarios {
  log = "{up_to_ann}|C: BDAT 2|C: he|S: 250 2 octets|C: BDAT 5 LAST|C: llo|S: 500 line too long|"
    + "C: RSET|S: 250 flushed|S: 421 idle too long"
  table = """
    Session 1, at line 1
    Extensions offered: PIPELINING, CHUNKING

    Message 1 from <s@x>: message-001.eml, 7 bytes
      RECIPIENT  OUTCOME    STAGE    REPLY
      <ann@x>    refused    message  500 line too long
      Accepted for 0 of 1 recipient, 1 refused.

    """
  with_transcript(with_lf(log), () => {
    expect run_command(read_transcript) == CommandResult { stdout: table }
    expect read_file("out/message-001.eml") == "hello\r\n"
  })
}

test "the line end after a chunk doesn't take the next sender's refusal" with scenarios {
  log = "{up_to_ann}|C: BDAT 2 LAST|C: he|S: 250 queued|C: MAIL FROM:<bad>|S: 501 bad sender|"
    + "C: QUIT|S: 221 bye"
  table = """
    Session 1, at line 1
    Extensions offered: PIPELINING, CHUNKING

    Message 1 from <s@x>: message-001.eml, 2 bytes
      RECIPIENT  OUTCOME    STAGE    REPLY
      <ann@x>    accepted   message  250 queued
      Accepted for 1 of 1 recipient.

    Message 2 from <bad>: no text was seen
      No recipients were named.

    """
  with_transcript(with_lf(log), () => {
    expect run_command(read_transcript) == CommandResult { stdout: table }
    expect read_file("out/message-001.eml") == "he"
  })
}

test "each chunk that splits a line end has a warning, and its LF takes no reply" with scenarios {
  log = "{up_to_ann}|C: BDAT 4|C: abc|S: 250 4 octets|C: BDAT 6 LAST|C:|C: def|S: 500 bad content|"
    + "C: RSET|S: 250 flushed|S: 421 idle too long"
  table = """
    Session 1, at line 1
    Extensions offered: PIPELINING, CHUNKING

    Message 1 from <s@x>: message-001.eml, 10 bytes
      RECIPIENT  OUTCOME    STAGE    REPLY
      <ann@x>    refused    message  500 bad content
      Accepted for 0 of 1 recipient, 1 refused.

    """
  warning = "this chunk splits a line end, so the saved bytes may not be those that were sent"
  stderr = "smtp-unpack: log:10: {warning}\nsmtp-unpack: log:13: {warning}\n"
  with_transcript(with_lf(log), () => {
    expect run_command(read_transcript) == CommandResult { exit_code: 1, stdout: table, stderr }
    expect read_file("out/message-001.eml") == "abc\r\r\ndef\r"
  })
}

test "a DATA after a refused last chunk may have gone to that chunk's recipients" with scenarios {
  client = "MAIL FROM:<s@x>|RCPT TO:<ann@x>|BDAT 4 LAST|hi|DATA|yo|.|QUIT"
  server = "220 mx|250 ok|250 ok|504 not here|354 go|250 queued|221 bye"
  table = """
    Message 1 from <s@x>: message-001.eml, 4 bytes
      RECIPIENT  OUTCOME    STAGE    REPLY
      <ann@x>    refused    message  504 not here
      Accepted for 0 of 1 recipient, 1 refused.

    Message 2 with no MAIL command: message-002.eml, 4 bytes
      No recipients were named.

    """
  stderr = "smtp-unpack: c:6: "
    + "this message had no fresh start, so it may have gone to earlier recipients too\n"
  with_session(client, server, () => {
    expect run_command("c s out") == CommandResult { exit_code: 1, stdout: table, stderr }
    expect_saved([("message-001.eml", "hi\r\n"), ("message-002.eml", "yo\r\n")])
  })
}
