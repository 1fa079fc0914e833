import ./helpers { wire }

fn warnings(client: Str, server: Str) -> List<Text> {
  sent = wire(client)
  answered = wire(server)
  found = session.read_session(sent, answered)
  about(sent, found, transactions.group(found.exchanges))
    .map(it => "{it.kind} at {it.side} {it.line}")
}

test "files that end together in the middle of a transaction are cut short" {
  expect warnings("MAIL FROM:<x>|RCPT TO:<a>", "250|{each(250, 550)}")
    == ["cut_transaction at client 2"]
  expect warnings("RCPT TO:<a>|DATA", "250|451") == ["cut_transaction at client 2"]
  expect warnings("RCPT TO:<a>|BDAT 4|hi", "250|250") == ["cut_transaction at client 3"]
}

test "files that end after a transaction need no QUIT" {
  expect warnings("RCPT TO:<a>|{each("BDAT 4 LAST|hi", "RSET")}", "250|250") == []
  expect warnings("RCPT TO:<a>|BDAT 4|hi", "250|250|421") == []
}

test "a cut that's been reported isn't reported again" {
  expect warnings("RCPT TO:<a>|BDAT 4|hi", "250") == ["no_reply at client 2"]
}

test "a message that may have gone to an earlier transaction's recipients is reported" {
  named = "MAIL FROM:<x>|RCPT TO:<a>"
  expect warnings("{named}|BDAT 4 LAST|hi|DATA|hi|.", "250|250|504|354|250")
    == ["carried_over at client 6"]
  expect warnings("{named}|DATA|MAIL FROM:<y>|RCPT TO:<b>|DATA|hi|.", "250|250|451|501|250|354|250")
    == ["carried_over at client 7"]
  expect warnings("RCPT TO:<a>|MAIL FROM:<y>|DATA|hi|.", "250|503|354|250")
    == ["carried_over at client 4"]
}
