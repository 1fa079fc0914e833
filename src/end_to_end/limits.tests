// The known limits that README.md and NOTES.md own up to. If one is lifted, its sentence should go.
import server/scenarios { CommandResult, run_command }
import ../helpers { with_lf }
import ./runner { expect_saved, read_transcript, with_session, with_transcript }

// Returns the sessions' headings and the recipients' rows, with single spaces.
fn outline(result: CommandResult) -> Text {
  lines = result.stdout.lines().filter(it => it.starts_with("Session") or it.starts_with("  <"))
  lines.map(line => line.words().list().join(" ")).join("|")
}

test "a transcript that's quoted in a message can be reported as a session" with scenarios {
  quoted = "S: 220 mx|C: RCPT TO:<bob>|S: 250 ok|C: BDAT 0 LAST|S: 250 queued"
  with_transcript(with_lf("C: DATA|S: 354 go|C: Subject: log||{quoted}"), () => {
    result = run_command(read_transcript)
    expect result.exit_code == 1
    expect outline(result)
      == "Session 1, at line 1|Session 2, at line 5|<bob> accepted message 250 queued"
  })
}

test "of two refused DATAs, the later decides" with scenarios {
  with_session("RCPT TO:<ann>|DATA|DATA|QUIT", "250|451 later|503 need MAIL|221", () => {
    result = run_command("c s out")
    expect result.exit_code == 0 and outline(result) == "<ann> refused message 503 need MAIL"
  })
}

test "a wrapped RCPT is listed by the part that's on the marked line" with scenarios {
  with_transcript(with_lf("S: 220 mx|C: RCPT TO:<bob@example.co|m>|S: 250 ok"), () => {
    result = run_command(read_transcript)
    expect result.exit_code == 1
    expect outline(result) == "Session 1, at line 1|<bob@example.co> unknown address -"
  })
}

test "a 421 that doesn't close the connection can split a transcript's session" with scenarios {
  log = "C: RCPT TO:<ann>|C: RCPT TO:<bob>|S: 421 later|S: 554 no bob|C: QUIT|S: 221 bye"
  with_transcript(with_lf(log), () => {
    result = run_command(read_transcript)
    expect result.exit_code == 0
    expect outline(result)
      == "Session 1, at line 1|<ann> deferred address 421 later|"
        + "<bob> deferred address 421 later|Session 2, at line 4"
  })
}

test "a line after QUIT can drop all that followed a refused DATA" with scenarios {
  client = "RCPT TO:<ann>|DATA|RSET|RCPT TO:<bob>|BDAT 4 LAST|hi|QUIT|QUIT"
  with_session(client, "250|451 later|250|250|250 queued|221", () => {
    result = run_command("c s out")
    expect result.exit_code == 1 and outline(result) == "<ann> deferred message 451 later"
    expect_saved([])
  })
}

test "a second --transcript replaces the first" with scenarios {
  with_transcript(with_lf("S: 220 mx"), () => {
    expect run_command("--transcript missing other {read_transcript}")
      == CommandResult { stdout: "Session 1, at line 1\nNo messages were found.\n" }
  })
}

test "a chunk that's never read has no warning that it splits a line end" with scenarios {
  with_transcript(with_lf("C: QUIT|S: 221|C: BDAT 3|C: hi|S: 250"), () => {
    expect run_command(read_transcript).stderr
      == "smtp-unpack: log:3: the session goes on after QUIT, and the rest of it wasn't read\n"
  })
}
