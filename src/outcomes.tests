import ./helpers { wire }
import ./session

fn describe(verdict: Verdict) -> Text {
  code = if verdict.reply is some(reply) { " {reply.code}" } else { "" }
  "{verdict.address} {verdict.outcome} at {verdict.stage}{code}"
}

fn judged(client: Str, server: Str) -> Text {
  exchanges = session.read_session(wire(client), wire(server)).exchanges
  transactions.group(exchanges).flat_map(it => judge(it).map(describe)).join(", ")
}

const envelope = "MAIL FROM:<x>|RCPT TO:<a>|RCPT TO:<b>"
const whole = "{envelope}|DATA|hi|.|QUIT"

test "an address that failed keeps its own reply, whatever becomes of the message" {
  expect judged(whole, "250|251|550|354|250|221")
    == "a accepted at message 250, b refused at address 550"
  expect judged(whole, "250|450|250|354|554|221")
    == "a deferred at address 450, b refused at message 554"
  expect judged(whole, "250|250|550|354|451|221")
    == "a deferred at message 451, b refused at address 550"
}

test "a deferred sender defers the recipients who were batched behind it" {
  expect judged("{envelope}|DATA|QUIT", "451|503|503|503|221")
    == "a deferred at sender 451, b deferred at sender 451"
}

test "a refused DATA counts, unless a second try gets further" {
  expect judged("{envelope}|DATA|QUIT", "250|250|250|451|221")
    == "a deferred at message 451, b deferred at message 451"
  expect judged("{envelope}|DATA|NOOP|DATA|hi|.", "250|250|250|451|250|354|250")
    == "a accepted at message 250, b accepted at message 250"
  expect judged("{envelope}|DATA|NOOP|DATA|hi", "250|250|250|451|250|354")
    == "a unknown at message, b unknown at message"
  expect judged("{envelope}|DATA|NOOP|DATA|hi", "250|250|250|451|250|354|250")
    == "a unknown at message, b unknown at message"
}

test "a reply too many before a message that opens with DATA doesn't get anyone accepted" {
  // The refusal is b's, unless DATA was refused and at once tried again. Later mail isn't in doubt.
  expect judged(
    "{envelope}|DATA|DATA|hi|.|RCPT TO:<c>|DATA|bye|.",
    "250|250|250|{each(451, 550)}|354|250|250|354|250",
  ) == "a unknown at address, b unknown at address, c accepted at message 250"
}

test "a refused DATA says nothing about someone who's named after it" {
  expect judged("MAIL FROM:<x>|RCPT TO:<a>|DATA|RCPT TO:<b>|QUIT", "250|550|554|250|221")
    == "a refused at address 550, b abandoned at message"
}

test "an accepted address without a message isn't an accepted recipient" {
  expect judged("{envelope}|{each("RSET", "QUIT")}", "250|250|550")
    == "a abandoned at message, b refused at address 550"
  expect judged(envelope, "250|250") == "a unknown at message, b unknown at address"
}

test "a message that's unfinished or unanswered isn't accepted" {
  expect judged("{envelope}|DATA|hi", "250|250|250|354|250")
    == "a unknown at message, b unknown at message"
  expect judged(whole, "250|250|250|354") == "a unknown at message, b unknown at message"
}

test "a message in chunks is accepted only if all of them were" {
  chunked = "MAIL FROM:<x>|RCPT TO:<a>|BDAT 3|1|BDAT 3 LAST|2|QUIT"
  expect judged(chunked, "250|250|250|250|221") == "a accepted at message 250"
  expect judged(chunked, "250|250|250|554|221") == "a refused at message 554"
  expect judged(chunked, "250|250|452|{each(250, 503)}|221") == "a deferred at message 452"
  expect judged(chunked, "250|250|250") == "a unknown at message"
}

test "accepted chunks aren't a message until the last is whole" {
  expect judged("RCPT TO:<a>|BDAT 3|1|RSET", "250|250|250") == "a abandoned at message"
  expect judged("RCPT TO:<a>|BDAT 4 LAST|1", "250|250") == "a unknown at message"
}

test "a server that hangs up defers everyone whose message it hadn't taken" {
  expect judged("{envelope}{each("", "|QUIT", "|DATA", "|BDAT 3|1")}", "250|250|421")
    == "a deferred at message 421, b deferred at address 421"
  expect judged("{envelope}|DATA|hi", "250|250|550|354|421")
    == "a deferred at message 421, b refused at address 550"
  expect judged(whole, "250|250|250|354|250|421")
    == "a accepted at message 250, b accepted at message 250"
}

test "a transaction that was batched behind a 421 is deferred by itself" {
  expect judged("RCPT TO:<a>|RSET|MAIL FROM:<y>|RCPT TO:<b>", "250|421")
    == "a deferred at message 421, b deferred at sender 421"
}
