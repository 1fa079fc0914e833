// Sessions whose QUIT doesn't get a 221.
import server/scenarios { CommandResult, read_file, run_command }
import ./runner { with_session }
import ./samples { ehlo_replies, offered }

fn odd_goodbye_at(line: Int) -> Text {
  "smtp-unpack: s:{line}: QUIT should get a 221, so no reply since the last sure match was used\n"
}

test "a QUIT that gets another command's reply is reported" with scenarios {
  // The 550 is b's, and comes one reply too late.
  client = "MAIL FROM:<x>|RCPT TO:<b>|RCPT TO:<c>|BDAT 4 LAST|hi|QUIT"
  with_session(client, "220|250|250|550|250|{each("250", "554", "250|421")}", () => {
    result = run_command("c s out")
    expect result.exit_code == 1
    expect result.stdout.contains("0 of 2 recipients, 2 unknown.")
    expect result.stderr == odd_goodbye_at(6)
  })
}

test "a message isn't shown as accepted when QUIT gets its refusal" with scenarios {
  client = "EHLO pc|MAIL FROM:<me@x>|RCPT TO:<a@x>|DATA|hi|.|QUIT"
  table = """
    Message 1 from <me@x>: message-001.eml, 4 bytes
      RECIPIENT  OUTCOME    STAGE    REPLY
      <a@x>      unknown    message  -
      Accepted for 0 of 1 recipient, 1 unknown.

    """
  with_session(client, "{ehlo_replies}|250 ok|250 ok|354 go|250 ok|554 spam", () => {
    expect run_command("c s out")
      == CommandResult { exit_code: 1, stdout: offered + table, stderr: odd_goodbye_at(9) }
    expect read_file("out/message-001.eml") == "hi\r\n"
  })
}

test "a goodbye with 250 costs only the replies since the last 354" with scenarios {
  client = "EHLO pc|MAIL FROM:<me@x>|RCPT TO:<a@x>|DATA|hi|.|"
    + "MAIL FROM:<me@x>|RCPT TO:<b@x>|RCPT TO:<c@x>|DATA|hi|.|QUIT"
  server = "{ehlo_replies}|250 ok|250 ok|354 go|250 q1|"
    + "250 ok|550 no such user|250 ok|354 go|250 q2|250 bye"
  table = """
    Message 1 from <me@x>: message-001.eml, 4 bytes
      RECIPIENT  OUTCOME    STAGE    REPLY
      <a@x>      accepted   message  250 q1
      Accepted for 1 of 1 recipient.

    Message 2 from <me@x>: message-002.eml, 4 bytes
      RECIPIENT  OUTCOME    STAGE    REPLY
      <b@x>      refused    address  550 no such user
      <c@x>      unknown    message  -
      Accepted for 0 of 2 recipients, 1 refused, 1 unknown.

    """
  with_session(client, server, () => {
    expect run_command("c s out")
      == CommandResult { exit_code: 1, stdout: offered + table, stderr: odd_goodbye_at(14) }
    expect read_file("out/message-00{each(1, 2)}.eml") == "hi\r\n"
  })
}

test "with no 354, a wrong reply to QUIT costs every reply" with scenarios {
  client = "EHLO pc|MAIL FROM:<me@x>|RCPT TO:<a@x>|RCPT TO:<b@x>|BDAT 4 LAST|hi|QUIT"
  table = """
    Message 1 from <me@x>: message-001.eml, 4 bytes
      RECIPIENT  OUTCOME    STAGE    REPLY
      <a@x>      unknown    address  -
      <b@x>      unknown    address  -
      Accepted for 0 of 2 recipients, 2 unknown.

    """
  with_session(client, "{ehlo_replies}|250 ok|250 ok|250 ok|250 ok|554 spam", () => {
    expect run_command("c s out")
      == CommandResult { exit_code: 1, stdout: table, stderr: odd_goodbye_at(9) }
    expect read_file("out/message-001.eml") == "hi\r\n"
  })
}
