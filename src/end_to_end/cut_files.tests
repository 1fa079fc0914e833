// Files that end too soon.
import server/scenarios { read_file, run_command, write_file }
import ../helpers { wire }
import ./runner { with_session }
import ./samples { its_replies, one_message }

test "a session that's cut short gives a partial file, warnings and exit code 1" with scenarios {
  with_session("MAIL FROM:<x>|RCPT TO:<a>|DATA|hi", "220|250|250|354", () => {
    result = run_command("c s out")
    expect result.exit_code == 1 and result.stdout.contains("0 of 1 recipient, 1 unknown.")
    expect result.stderr
      == "smtp-unpack: c:4: the file ends in the middle of this message\n"
        + "smtp-unpack: c:4: there's no reply to this, or to anything after it\n"
    expect read_file("out/message-001.partial") == "hi\r\n"
    expect read_file("out/message-001.eml") is none
  })
}

test "files that end together after a chunk give a partial file and a warning" with scenarios {
  with_session("MAIL FROM:<x>|RCPT TO:<a>|BDAT 4|hi", "220|250|250|250", () => {
    result = run_command("c s out")
    expect result.exit_code == 1 and result.stdout.contains("0 of 1 recipient, 1 unknown.")
    expect result.stderr
      == "smtp-unpack: c:4: both files end here, in the middle of a transaction\n"
    expect read_file("out/message-001.partial") == "hi\r\n"
  })
}

test "an empty server's file leaves everyone unknown, and the message is still saved"
    with scenarios {
  with_session(one_message, its_replies, () => {
    write_file("s", "")
    result = run_command("c s out")
    expect result.exit_code == 1 and result.stdout.contains("0 of 1 recipient, 1 unknown.")
    expect read_file("out/message-001.eml") == "hi\r\n"
  })
}

test "a reply that's cut short is reported, since its text may be half a queue ID" with scenarios {
  with_session(one_message, its_replies, () => {
    write_file("s", wire("220|250|250|354") + "250 Queued as 4F")
    result = run_command("c s out")
    expect result.exit_code == 1 and result.stdout.contains("Accepted for 1 of 1 recipient.")
    expect result.stderr == "smtp-unpack: s:5: the file ends in the middle of this reply\n"
  })
}

test "the message is still saved if the greeting is cut short or damaged" with scenarios {
  with_session(one_message, each("220-mx", "220-mx|521 go away"), () => {
    result = run_command("c s out")
    expect result.exit_code == 1 and result.stdout.contains("0 of 1 recipient, 1 unknown.")
    expect read_file("out/message-001.eml") == "hi\r\n"
  })
}
