// Dots that were doubled, or may have been.
import server/scenarios { CommandResult, read_file, run_command }
import ./runner { with_session }

test "two dots after a bare LF are kept, with one warning" with scenarios {
  text = "Subject: x\n\nrun\n../configure\n..\nend"
  client = "ehlo pc|mail FROM:<s@x>|rcpt TO:<ann@x>|data|{text}|.|quit"
  server = "220 mx|250-mx|250 8BITMIME|250 ok|250 ok|354 go|250 queued|221 bye"
  table = """
    Extensions offered: 8BITMIME

    Message 1 from <s@x>: message-001.eml, 37 bytes
      RECIPIENT  OUTCOME    STAGE    REPLY
      <ann@x>    accepted   message  250 queued
      Accepted for 1 of 1 recipient.

    """
  stderr = "smtp-unpack: c:8: "
    + "two dots follow a bare LF here, so the saved message may have a dot too many\n"
  with_session(client, server, () => {
    expect run_command("c s out") == CommandResult { exit_code: 1, stdout: table, stderr }
    expect read_file("out/message-001.eml") == "{text}\r\n"
  })
}
