// Sessions in which the client sent nothing.
import server/scenarios { CommandResult, run_command, write_file }
import ../helpers { wire }
import ./runner { expect_saved, read_transcript, with_files, with_session, with_transcript }

test "a connection that's refused before the client speaks has no messages" with scenarios {
  with_session("", "554 no service", () => {
    write_file("c", "")
    expect run_command("c s out") == CommandResult { stdout: "No messages were found.\n" }
  })
}

// What a server's file may hold when the client has sent nothing.
table Said    | lines: Str           | is_greeting: Bool {
  ready       | "220 mx"             | true
  long_ready  | "220-mx|220 ready"   | true
  no_service  | "554-no|554 service" | true
  later       | "450 later"          | true
  closing     | "421 bye"            | true
  ok          | "250 ok"             | false
  goodbye     | "221 bye"            | false
  bad_command | "503 bad sequence"   | false
  half        | "220-mx|554-no"      | false
  junk        | "hello"              | false
}

test "an empty client file is read just if the server only greeted, and perhaps hung up" (
  first: Said?,
  second: Said?,
  has_third: Bool,
) with scenarios {
  all = [first, second, if has_third { Said.closing } else { none }].filter_map(said => said)
  server = all.map(said => wire(said.lines)).join("")
  is_only_greeting = all is [_] | [_, :closing] and all[0].is_greeting
  with_files([("c", ""), ("s", server)], () => {
    result = run_command("c s out")
    if is_only_greeting {
      expect result == CommandResult { stdout: "No messages were found.\n" }
    } else {
      expect result.exit_code == 2 and result.stdout == "" and result.stderr.contains("isn't the")
    }
  })
}

test "a transcript's lone greeting needs no line end" with scenarios {
  with_transcript(each("S: 554 no serv", "S: 220 mx\nS: 421 too bu"), () => {
    expect run_command(read_transcript)
      == CommandResult { stdout: "Session 1, at line 1\nNo messages were found.\n" }
    expect_saved([])
  })
}

test "two files are refused if their lone greeting has no line end" with scenarios {
  with_files([("c", ""), ("s", "554 no serv")], () => {
    stderr = "smtp-unpack: c: this isn't the client's side of an SMTP session\n"
    expect run_command("c s out") == CommandResult { exit_code: 2, stderr }
    expect_saved([])
  })
}
