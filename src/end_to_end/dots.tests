// Dots that were doubled, or may have been.
import server/scenarios { CommandResult, read_file, run_command }
import ../helpers { with_lf }
import ./runner { expect_saved, with_files, with_session }

test "two dots after a bare LF are kept, with one warning" with scenarios {
  text = "Subject: x\n\nrun\n../configure\n..\nend"
  client = "ehlo pc|mail FROM:<s@x>|rcpt TO:<ann@x>|data|{text}|.|quit"
  server = "220 mx|250-mx|250 8BITMIME|250 ok|250 ok|354 go|250 queued|221 bye"
  table = """
    Extensions offered: 8BITMIME

    Message 1 from <s@x>: message-001.eml, 37 bytes
      RECIPIENT  OUTCOME    STAGE    REPLY
      <ann@x>    accepted   message  250 queued
      Accepted for 1 of 1 recipient.

    """
  stderr = "smtp-unpack: c:8: "
    + "two dots follow a bare LF here, so the saved message may have a dot too many\n"
  with_session(client, server, () => {
    expect run_command("c s out") == CommandResult { exit_code: 1, stdout: table, stderr }
    expect read_file("out/message-001.eml") == "{text}\r\n"
  })
}

test "in a file with no CR LF, a doubled dot is undone with no warning" with scenarios {
  client = "MAIL FROM:<s@x>|RCPT TO:<ann@x>|RSET|MAIL FROM:<s@x>|RCPT TO:<bob@x>|RSET|"
    + "MAIL FROM:<s@x>|RCPT TO:<cy@x>|DATA|run|../configure|.|QUIT"
  server = "220 mx|451 later|503 need MAIL|250 ok|250 ok|250 ok|250 ok|250 ok|250 ok|354 go|"
    + "250 queued|221 bye"
  table = """
    Message 1 from <s@x>: no text was seen
      RECIPIENT  OUTCOME    STAGE    REPLY
      <ann@x>    deferred   sender   451 later
      Accepted for 0 of 1 recipient, 1 deferred.

    Message 2 from <s@x>: no text was seen
      RECIPIENT  OUTCOME    STAGE    REPLY
      <bob@x>    abandoned  message  -
      Accepted for 0 of 1 recipient, 1 abandoned.

    Message 3 from <s@x>: message-003.eml, 16 bytes
      RECIPIENT  OUTCOME    STAGE    REPLY
      <cy@x>     accepted   message  250 queued
      Accepted for 1 of 1 recipient.

    """
  with_files([("c", with_lf(client)), ("s", with_lf(server))], () => {
    expect run_command("c s out") == CommandResult { stdout: table }
    expect_saved([("message-003.eml", "run\n./configure\n")])
  })
}
