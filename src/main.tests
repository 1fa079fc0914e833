// The command's arguments, its input and its folder. The tests of what it makes of a session are in
// end_to_end/, by subject.
import server/scenarios { CommandResult, check_concurrent, read_file, run_command, write_file }
import ./helpers { wire, with_lf }
import ./end_to_end/runner { read_transcript, with_session, with_transcript }
import ./end_to_end/samples { its_replies, one_message }

const logged_message = "C: RCPT TO:<a>|S: 250|C: DATA|S: 354|C: hi|C: .|S: 250"

test "input that's missing or swapped gives exit code 2" with scenarios {
  with_session(one_message, its_replies, () => {
    expect run_command("x s out")
      == CommandResult { exit_code: 2, stderr: "smtp-unpack: x: no such file or folder\n" }
    expect run_command("s c out") == CommandResult {
      exit_code: 2,
      stderr: "smtp-unpack: c: this isn't the server's side of an SMTP session\n",
    }

    expect run_command("c s").exit_code == 2
  })
}

test "a file with no marked line gives exit code 2, and no folder" with scenarios {
  with_transcript(each(with_lf("EHLO pc|C:MAIL FROM:<me@x>|=== Connected to mx."), ""), () => {
    expect run_command(read_transcript)
      == CommandResult { exit_code: 2, stderr: "smtp-unpack: log: there are no marked lines\n" }
    write_file("out", "The name is still free.")
  })
}

test "wrong arguments or a missing transcript give exit code 2" with scenarios {
  with_transcript(with_lf(logged_message), () => {
    result = run_command(each("--transcript log", "{read_transcript} x", "--transcript x out"))
    expect result.exit_code == 2 and result.stdout == ""
  })
}

test "a folder that holds anything is left alone" with scenarios {
  with_session(one_message, its_replies, () => {
    name = each("out/message-001.eml", "out/notes")
    write_file(name, "mine")
    expect run_command("c s out")
      == CommandResult { exit_code: 3, stderr: "smtp-unpack: out: the folder isn't empty\n" }
    expect read_file(name) == "mine"
  })
}

test "a transcript's run leaves a folder that holds anything alone" with scenarios {
  with_transcript(with_lf(logged_message), () => {
    write_file("out/message-001.eml", "mine")
    expect run_command(read_transcript)
      == CommandResult { exit_code: 3, stderr: "smtp-unpack: out: the folder isn't empty\n" }
    expect read_file("out/message-001.eml") == "mine"
  })
}

test "two runs into one folder act as if one ran after the other" with scenarios {
  with_session(one_message, its_replies, () => {
    write_file("cut", wire("MAIL FROM:<x>|RCPT TO:<a>|DATA|hi"))
    check_concurrent("c s out", each("c s out", "cut s out"))
  })
}

test "two runs of a transcript into one folder act as if one ran after the other" with scenarios {
  with_transcript(with_lf("{logged_message}|S: 220|{logged_message}"), () => {
    write_file("cut", with_lf("C: DATA|S: 354|C: hi"))
    check_concurrent(read_transcript, each(read_transcript, "--transcript cut out"))
  })
}
