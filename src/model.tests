// Plays both sides of generated sessions, noting what really happened, and compares that with what
// the program makes of the bytes. The playing shares no code with the program.
import sim
import server/scenarios { read_file_bytes, run_command, write_file }
import ./main as program
import ./outcomes
import ./session
import ./transactions

// Yes comes up more often, so that most sessions get as far as a message.
table Answer | code: Int | outcome: Str {
  yes        | 250       | "accepted"
  sure       | 250       | "accepted"
  fine       | 250       | "accepted"
  later      | 451       | "deferred"
  no         | 550       | "refused"
}

// Text that could be mistaken for part of the protocol.
table Line  | text: Str {
  plain     | "Subject: hi"
  blank     | ""
  dot       | "."
  dots      | ".."
  dotted    | ".a"
  recipient | "RCPT TO:<intruder>"
  start     | "DATA"
  chunk     | "BDAT 2 LAST"
  quit      | "QUIT"
  smuggled  | "a\n.\nRCPT TO:<intruder>"
  half_bare | "a\n.\r\nRSET"
}

data ChunkPlan { size: u8, answer: Answer }
type Method = with_data(go_ahead: Answer) | in_chunks(List<ChunkPlan>) | give_up

data Plan {
  sender: Answer,
  recipients: List<Answer>,
  lines: List<Line>,
  method: Method,
  last: Answer,
  is_multiline: Bool,
}

data Row { address: Text, outcome: Text }
data Saved { number: Int, bytes: List<u8> }

type Play {
  client: List<u8> = [],
  replies: List<Text> = ["220 mx\r\n"],
  rows: List<Row> = [],
  saved: List<Saved> = [],
  is_multiline: Bool = false,
}

fn Play.say(edit self, bytes: [u8], code: Int) {
  @client.extend(bytes)
  @replies.push(
    if @is_multiline { "{code}-a\r\n{code}-250 b\r\n{code} c\r\n" } else { "{code} a\r\n" }
  )
}

fn play(plans: [Plan]) -> Play {
  var played = Play {}
  played.client.extend("EHLO pc\r\n")
  played.replies.push("250-mx\r\n250-PIPELINING\r\n250 CHUNKING\r\n")
  for at, plan in plans { played.send(at + 1, plan) }
  played.say("QUIT\r\n", 221)
  played
}

fn Play.send(edit self, number: Int, plan: Plan) {
  @is_multiline = plan.is_multiline
  @say("MAIL FROM:<me>\r\n", plan.sender.code)
  has_sender = plan.sender.code == 250
  for at, answer in plan.recipients {
    @say("RCPT TO:<{number}.{at}>\r\n", if has_sender { answer.code } else { 503 })
  }

  is_wanted = has_sender and plan.recipients.any(answer => answer.code == 250)
  message = plan.lines.map(line => "{line.text}\r\n").join("")
  fate = match plan.method {
    :with_data(go_ahead) =>
      @send_data(number, message, if is_wanted { go_ahead } else { :no }, plan.last)
    :in_chunks(chunks) =>
      @send_chunks(number, message, chunks, if is_wanted { plan.last } else { :no })
    :give_up => "abandoned"
  }

  if fate != "accepted" { @say("RSET\r\n", 250) }
  for at, answer in plan.recipients {
    outcome = if not has_sender {
      plan.sender.outcome
    } else if answer.code != 250 {
      answer.outcome
    } else {
      fate
    }

    @rows.push(Row { address: "{number}.{at}", outcome })
  }
}

fn Play.send_data(edit self, number: Int, message: Str, go_ahead: Answer, last: Answer) -> Text {
  @say("DATA\r\n", if go_ahead.code == 250 { 354 } else { go_ahead.code })
  if go_ahead.code != 250 { return go_ahead.outcome }
  @say("\r\n{message}".replace("\r\n.", "\r\n..")[2..] + ".\r\n", last.code)
  @saved.push(Saved { number, bytes: message.bytes })
  last.outcome
}

fn Play.send_chunks(
  edit self,
  number: Int,
  message: [u8],
  chunks: [ChunkPlan],
  last: Answer,
) -> Text {
  var rest = message, failed: Answer? = none
  for chunk in chunks {
    bytes = rest.first_items(chunk.size)
    rest = rest[bytes.size..]
    @say(
      concat(["BDAT {bytes.size}\r\n", bytes]),
      if failed is none { chunk.answer.code } else { 503 },
    )
    if failed is none and chunk.answer.code != 250 { failed = chunk.answer }
  }

  @say(concat(["BDAT {rest.size} LAST\r\n", rest]), if failed is none { last.code } else { 503 })
  @saved.push(Saved { number, bytes: message })
  (failed else last).outcome
}

data Found { rows: List<Row> = [], saved: List<Saved> = [], problem_count: Int }

fn unpack(client: [u8], server: [u8]) -> Found {
  parsed = session.read_session(client, server)
  var found = Found { problem_count: parsed.problems.size }
  for at, transaction in transactions.group(parsed.exchanges) {
    for verdict in outcomes.judge(transaction) {
      found.rows.push(Row { address: verdict.address, outcome: verdict.outcome.name })
    }

    if transaction.message is some(message) and message.is_finished {
      found.saved.push(Saved { number: at + 1, bytes: message.bytes })
    }
  }

  found
}

// Damage may hide recipients and outcomes, but it mustn't invent or change any.
fn expect_nothing_false(found: Found, played: Play) {
  for row in found.rows {
    expect played.rows.any(
      real => real.address == row.address and (row.outcome == "unknown" or real == row)
    )
  }
}

test "finds every outcome and every message" (plans: List<Plan>) {
  played = play(plans)
  expect unpack(played.client, played.replies.join(""))
    == Found { rows: played.rows, saved: played.saved, problem_count: 0 }
}

test "prints those outcomes and saves those messages" (first: Plan, second: Plan) with scenarios {
  played = play([first, second])
  scenarios.run(program.main, autostart: false, () => {
    write_file("c", played.client)
    write_file("s", played.replies.join(""))
    result = run_command("c s out")
    expect result.exit_code == 0 and result.stderr == ""
    table_rows = result.stdout.lines().filter(line => line.starts_with("  <"))
    expect table_rows.map(line => line.words().list()[..2].join(" "))
      == played.rows.map(row => "<{row.address}> {row.outcome}")
    for saved in played.saved {
      expect read_file_bytes("out/message-00{saved.number}.eml") == saved.bytes
    }
  })
}

test "a client's file that's cut short says nothing false" (plans: List<Plan>) {
  played = play(plans)
  start = "EHLO pc\r\n".size
  found =
    unpack(played.client[..start + Sim.below(played.client.size - start)], played.replies.join(""))
  expect_nothing_false(found, played)
  expect played.saved.first_items(found.saved.size) == found.saved
}

test "a server's file that's cut short says nothing false" (plans: List<Plan>) {
  played = play(plans)
  server = played.replies.join("")
  start = played.replies[0].size
  expect_nothing_false(
    unpack(played.client, server[..start + Sim.below(server.size - start)]),
    played,
  )
}

// With a reply too many, a message that opens with the line "DATA" can give the very bytes of a
// sound session, in which DATA is refused and then tried again.
fn can_pass_for_retry(plan: Plan) -> Bool {
  plan.method is :with_data(_) and plan.lines.first_where(line => line != :blank) == :start
}

test "a reply that's lost or repeated says nothing false" (plans: List<Plan>, is_lost: Bool) {
  if not is_lost and plans.any(can_pass_for_retry) { return }
  played = play(plans)
  var replies = copy played.replies
  at = 1 + Sim.below(replies.size - 2)
  if is_lost { _ = replies.remove(at) } else { replies.insert(at, copy replies[at]) }
  found = unpack(played.client, replies.join(""))
  expect found.problem_count > 0
  expect_nothing_false(found, played)
}

test "no damaged byte makes the program panic" (plans: List<Plan>, in_client: Bool, byte: u8) {
  played = play(plans)
  var client = copy played.client, server = played.replies.join("").into_bytes()
  edit side = if in_client { client } else { server }
  side[Sim.below(side.size)] = byte
  _ = unpack(client, server) catch session.NotSmtp { .. } { return }
}
