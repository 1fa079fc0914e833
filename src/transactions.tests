import ./helpers { unwire, wire }

fn describe(transaction: Transaction) -> Text {
  var parts: List<Text> = ["{transaction.sender?.address else "nobody"} to"]
  for recipient in transaction.recipients { parts.push(recipient.address) }
  parts.push(match transaction.message {
    some(message) => "[{unwire(message.bytes)}]"
    none => "{transaction.ending}"
  })

  parts.join(" ")
}

fn grouped(client: Str, server: Str) -> Text {
  group(session.read_session(wire(client), wire(server)).exchanges).map(describe).join(", ")
}

test "each message has its own sender and recipients" {
  expect grouped(
    "MAIL FROM:<x>|RCPT TO:<a>|RCPT TO:<a>|DATA|1|.|MAIL FROM:<y>|RCPT TO:<b>|DATA|2|.|QUIT",
    "250|250|250|354|250|250|250|354|250|221",
  ) == "x to a a [1|], y to b [2|]"
}

test "a stand-in finishes its own transaction, whose text isn't logged" {
  client = wire("DATA|2 lines sent|DATA|.")
  server = wire("354|250|354|250")
  all = group(session.read_session(client, server, Set.of([6])).exchanges)
  expect all.map(it => it.message?.is_logged) == [false, true]
  expect all.all(it => not it.is_open())
}

test "recipients don't carry over a fresh start" {
  restart = each("RSET", "EHLO pc", "MAIL FROM:<y>")
  expect grouped("MAIL FROM:<x>|RCPT TO:<a>|{restart}|DATA|1|.", "250|250|250|354|250")
    == "x to a abandoned, {if restart.starts_with("MAIL") { "y" } else { "nobody" }} to [1|]"
}

test "a refused command leaves the transaction as it was" {
  refused = each("RSET", "EHLO pc", "MAIL FROM:<y>", "DATA")
  expect grouped(
    "MAIL FROM:<x>|RCPT TO:<a>|{refused}|RCPT TO:<b>|DATA|1|.",
    "250|250|501|250|354|250",
  ) == "x to a b [1|]"
}

test "a MAIL after a refused DATA starts afresh, unless it's out of sequence" {
  client = "MAIL FROM:<x>|RCPT TO:<a>|DATA|MAIL FROM:<y>|RCPT TO:<b>"
  expect grouped(client, "250|550|554|451|503") == "x to a abandoned, y to b not_seen"
  expect grouped(client, "250|550|554|503|250") == "x to a b not_seen"
}

test "a session without mail has no transactions" {
  expect grouped("EHLO pc|DATA|RSET|QUIT", "250|503|250|221") == ""
}

test "chunks are joined up to the last one" {
  expect grouped("MAIL FROM:<x>|BDAT 1|.BDAT 4 LAST|.a|BDAT 1|bDATA|c|.", "250|250|250|250|354|250")
    == "x to [..a|], nobody to [b], nobody to [c|]"
}

test "two messages aren't joined when the server hangs up between them" {
  restart = each("RSET|", "EHLO pc|", "")
  expect grouped("MAIL FROM:<x>|BDAT 1|a{restart}MAIL FROM:<y>|BDAT 1 LAST|b", "250|250|421")
    == "x to [a], y to [b]"
}
