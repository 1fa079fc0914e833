// Plays both sides of generated sessions, noting what really happened, and compares that with what
// the program makes of the bytes. The playing shares no code with the program.
import sim
import server/scenarios { read_file_bytes, run_command, write_file }
import ./main as program
import ./outcomes
import ./session
import ./transactions

// Yes comes up more often, so that most sessions get as far as a message.
table Answer | code: Int {
  yes        | 250
  sure       | 250
  fine       | 250
  later      | 451
  no         | 550
}

// Text that could be mistaken for part of the protocol.
table Line  | text: Str {
  plain     | "Subject: hi"
  blank     | ""
  dot       | "."
  dots      | ".."
  dotted    | ".a"
  recipient | "RCPT TO:<intruder>"
  start     | "DATA"
  chunk     | "BDAT 2 LAST"
  quit      | "QUIT"
  smuggled  | "a\n.\nRCPT TO:<intruder>"
  half_bare | "a\n.\r\nRSET"
}

data ChunkPlan { size: u8, answer: Answer }
type Method = with_data(go_ahead: Answer) | in_chunks(List<ChunkPlan>) | give_up

data Plan {
  sender: Answer,
  recipients: List<Answer>,
  lines: List<Line>,
  method: Method,
  last: Answer,
  is_multiline: Bool,
}

// A reply, with its lines joined as the table shows them. No two in a session have the same text.
data Said { code: Int, quoted: Text }

fn Said.is_success(self) -> Bool { @code / 100 == 2 }

data Fate { outcome: Text, stage: Text, reply: Text = "-" }

fn Said.settles(self, stage: Str) -> Fate {
  outcome = match @code / 100 {
    2 => "accepted"
    4 => "deferred"
    else => "refused"
  }

  Fate { outcome, stage, reply: @quoted }
}

data Row { number: Int, sender: Text, address: Text, fate: Fate }
data Saved { number: Int, bytes: List<u8> }

type Play {
  client: List<u8> = [],
  replies: List<Text> = ["220 mx\r\n"],
  rows: List<Row> = [],
  saved: List<Saved> = [],
  is_multiline: Bool = false,
}

fn Play.say(edit self, bytes: [u8], code: Int) -> Said {
  @client.extend(bytes)
  label = "#{@replies.size}."
  if @is_multiline {
    @replies.push("{code}-{label}\r\n{code}-250 b\r\n{code} c\r\n")
    Said { code, quoted: "{code} {label} 250 b c" }
  } else {
    @replies.push("{code} {label}\r\n")
    Said { code, quoted: "{code} {label}" }
  }
}

fn play(plans: [Plan]) -> Play {
  var played = Play {}
  played.client.extend("EHLO pc\r\n")
  played.replies.push("250-mx\r\n250-PIPELINING\r\n250 CHUNKING\r\n")
  for at, plan in plans { played.send(at + 1, plan) }
  _ = played.say("QUIT\r\n", 221)
  played
}

fn Play.send(edit self, number: Int, plan: Plan) {
  @is_multiline = plan.is_multiline
  sender = "me{number}"
  to_sender = @say("MAIL FROM:<{sender}>\r\n", plan.sender.code)
  var named = List<(Text, Said)>()
  for at, answer in plan.recipients {
    address = "{number}.{at}"
    code = if to_sender.is_success() { answer.code } else { 503 }
    named.push((address, @say("RCPT TO:<{address}>\r\n", code)))
  }

  is_wanted = named.any(((_, said)) => said.is_success())
  message = plan.lines.map(line => "{line.text}\r\n").join("")
  of_message = match plan.method {
    :with_data(go_ahead) =>
      @send_data(number, message, if is_wanted { go_ahead } else { :no }, plan.last)
    :in_chunks(chunks) =>
      @send_chunks(number, message, chunks, if is_wanted { plan.last } else { :no })
    :give_up => Fate { outcome: "abandoned", stage: "message" }
  }

  if of_message.outcome != "accepted" { _ = @say("RSET\r\n", 250) }
  for (address, to_address) in named {
    fate = if not to_sender.is_success() {
      to_sender.settles("sender")
    } else if not to_address.is_success() {
      to_address.settles("address")
    } else {
      of_message
    }

    @rows.push(Row { number, sender, address, fate })
  }
}

fn Play.send_data(edit self, number: Int, message: Str, go_ahead: Answer, last: Answer) -> Fate {
  to_data = @say("DATA\r\n", if go_ahead.code == 250 { 354 } else { go_ahead.code })
  if to_data.code != 354 { return to_data.settles("message") }
  @saved.push(Saved { number, bytes: message.bytes })
  @say("\r\n{message}".replace("\r\n.", "\r\n..")[2..] + ".\r\n", last.code).settles("message")
}

fn Play.send_chunks(
  edit self,
  number: Int,
  message: [u8],
  chunks: [ChunkPlan],
  last: Answer,
) -> Fate {
  var rest = message, failed: Said? = none
  for chunk in chunks {
    bytes = rest.first_items(chunk.size)
    rest = rest[bytes.size..]
    code = if failed is none { chunk.answer.code } else { 503 }
    said = @say(concat(["BDAT {bytes.size}\r\n", bytes]), code)
    if failed is none and not said.is_success() { failed = said }
  }

  to_last =
    @say(concat(["BDAT {rest.size} LAST\r\n", rest]), if failed is none { last.code } else { 503 })
  @saved.push(Saved { number, bytes: message })
  (failed else to_last).settles("message")
}

data Found { rows: List<Row> = [], saved: List<Saved> = [], problem_count: Int }

fn fate_in(verdict: outcomes.Verdict) -> Fate {
  reply = verdict.reply.map(it => Text("{it.code} {it.texts().join(" ")}".trim())) else "-"
  Fate { outcome: verdict.outcome.name, stage: verdict.stage.name, reply }
}

fn unpack(client: [u8], server: [u8]) -> Found {
  parsed = session.read_session(client, server)
  var found = Found { problem_count: parsed.problems.size }
  for at, transaction in transactions.group(parsed.exchanges) {
    number = at + 1
    sender = transaction.sender?.address else ""
    for verdict in outcomes.judge(transaction) {
      found.rows.push(Row { number, sender, address: verdict.address, fate: fate_in(verdict) })
    }

    if transaction.message is some(message) and message.is_finished {
      found.saved.push(Saved { number, bytes: message.bytes })
    }
  }

  found
}

// Damage may hide outcomes and the later recipients, but it mustn't invent, move or change any.
// The reply at the end of a file may have lost some of its text.
fn expect_nothing_false(found: Found, played: Play) {
  expect found.rows.size <= played.rows.size
  for at, row in found.rows {
    real = played.rows[at]
    expect row == Row { ..real, fate: row.fate }
    if row.fate.outcome == "unknown" {
      expect row.fate.reply == "-"
    } else {
      expect row.fate
        == Fate { ..real.fate, reply: real.fate.reply.first_bytes(row.fate.reply.size) }
    }
  }
}

test "finds every outcome and every message" (plans: List<Plan>) {
  played = play(plans)
  expect unpack(played.client, played.replies.join(""))
    == Found { rows: played.rows, saved: played.saved, problem_count: 0 }
}

test "prints those outcomes and saves those messages" (first: Plan, second: Plan) with scenarios {
  played = play([first, second])
  scenarios.run(program.main, autostart: false, () => {
    write_file("c", played.client)
    write_file("s", played.replies.join(""))
    result = run_command("c s out")
    expect result.exit_code == 0 and result.stderr == ""
    table_rows = result.stdout.lines().filter(line => line.starts_with("  <"))
    expect table_rows.map(line => line.words().list().join(" ")) == played.rows.map(
      row => "<{row.address}> {row.fate.outcome} {row.fate.stage} {row.fate.reply}"
    )
    for saved in played.saved {
      expect read_file_bytes("out/message-00{saved.number}.eml") == saved.bytes
    }
  })
}

test "a client's file that's cut short says nothing false" (plans: List<Plan>) {
  played = play(plans)
  start = "EHLO pc\r\n".size
  found =
    unpack(played.client[..start + Sim.below(played.client.size - start)], played.replies.join(""))
  expect_nothing_false(found, played)
  expect played.saved.first_items(found.saved.size) == found.saved
}

test "a server's file that's cut short says nothing false" (plans: List<Plan>) {
  played = play(plans)
  server = played.replies.join("")
  start = played.replies[0].size
  expect_nothing_false(
    unpack(played.client, server[..start + Sim.below(server.size - start)]),
    played,
  )
}

// With a reply too many, a message that opens with the line "DATA" can give the very bytes of a
// sound session, in which DATA is refused and then tried again.
fn can_pass_for_retry(plan: Plan) -> Bool {
  plan.method is :with_data(_) and plan.lines.first_where(line => line != :blank) == :start
}

test "a reply that's lost or repeated says nothing false" (plans: List<Plan>, is_lost: Bool) {
  if not is_lost and plans.any(can_pass_for_retry) { return }
  played = play(plans)
  var replies = copy played.replies
  at = 1 + Sim.below(replies.size - 2)
  if is_lost { _ = replies.remove(at) } else { replies.insert(at, copy replies[at]) }
  found = unpack(played.client, replies.join(""))
  expect found.problem_count > 0
  expect_nothing_false(found, played)
}

test "no damaged byte makes the program panic" (plans: List<Plan>, in_client: Bool, byte: u8) {
  played = play(plans)
  var client = copy played.client, server = played.replies.join("").into_bytes()
  edit side = if in_client { client } else { server }
  side[Sim.below(side.size)] = byte
  _ = unpack(client, server) catch session.NotSmtp { .. } { return }
}
