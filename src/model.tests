// Plays both sides of generated sessions, noting what really happened, and compares that with what
// the program makes of the bytes. The playing shares no code with the program.
import sim
import server/scenarios { read_file_bytes, run_command }
import ./end_to_end/runner { with_files }
import ./extensions { Offer }
import ./outcomes
import ./problems { Problem }
import ./session
import ./transactions { Transaction }
import ./transcript { Summary, Warning }
import ./transcript_helpers { remarks, with_summary }
import ./warnings

// Yes comes up more often, so that most sessions get as far as a message.
table Answer | code: Int {
  yes        | 250
  sure       | 250
  forwarded  | 251
  later      | 451
  no         | 550
}

type Refusal = Int where it is 500 | 501 | 502 | 550

// Text that could be mistaken for part of the protocol.
table Line  | text: Str {
  plain     | "Subject: hi"
  blank     | ""
  dot       | "."
  dots      | ".."
  dotted    | ".a"
  recipient | "RCPT TO:<intruder>"
  start     | "DATA"
  chunk     | "BDAT 2 LAST"
  quit      | "QUIT"
  start_tls | "STARTTLS"
  logged    | "  S: 220 mx"
  smuggled  | "a\n.\nRCPT TO:<intruder>"
  half_bare | "a\n.\r\nRSET"
}

fn Answer.code_if_yes(self, code: Int) -> Int {
  if @code < 300 { code } else { @code }
}

// Valid base64, most of which could be mistaken for a command.
table Credential | text: Str {
  secret         | "c2VjcmV0"
  empty          | ""
  start          | "DATA"
  reset          | "RSET"
  quit           | "QUIT"
}

// What a client may do between two transactions.
type Aside =
  | nothing
  | sign_in(credentials: List<Credential>, answer: Answer)
  | start_tls(Answer)  // The files were saved after they were decrypted.
  | unknown_command

// With so few names, an address is often named twice.
type Name = ann | bo | cy
data RecipientPlan { name: Name, answer: Answer }

data ChunkPlan { size: u8, answer: Answer }

table DataSpelling | line: Str {
  usual            | "DATA"
  lower            | "data "
  sloppy           | "DATA now"
}

type Method =
  | with_data(spelling: DataSpelling, go_ahead: Answer)
  | in_chunks(List<ChunkPlan>)
  | give_up(after: List<ChunkPlan>)

table Restart | command: Str {
  reset       | "RSET"
  hello       | "EHLO pc"
}

data Plan {
  before: Aside,
  sender: Answer,
  recipients: List<RecipientPlan>,
  lines: List<Line>,
  method: Method,
  last: Answer,
  lingers: Bool,     // Whether other commands come before the restart.
  restart: Restart,  // What follows a message that wasn't accepted.
  is_multiline: Bool,
  is_lenient: Bool,  // Whether the server goes on taking chunks after one has failed.
}

// How the server answers the first EHLO. After a refusal, the client falls back to HELO.
table Opening     | code: Int {
  extended        | 250
  unknown_verb    | 500
  bad_name        | 501
  not_implemented | 502
  bad_parameter   | 504
}

data Script { opening: Opening = :extended, plans: List<Plan>, has_lf_alone: Bool }

// What a log shows of a message that follows DATA.
type Logging =
  | in_full
  | left_out
  | lookalike  // It's there in full, and opens with a stand-in's words.

// A reply, with its lines joined as the table shows them. No two in a session have the same text.
data Said { code: Int, quoted: Text }

fn Said.is_success(self) -> Bool { @code / 100 == 2 }

data Fate { outcome: Text, stage: Text, reply: Text = "-" }

fn Said.settles(self, stage: Str) -> Fate {
  outcome = match @code / 100 {
    2 => "accepted"
    4 => "deferred"
    else => "refused"
  }

  Fate { outcome, stage, reply: @quoted }
}

data Row { number: Int, sender: Text, address: Text, fate: Fate }
data Saved { number: Int, bytes: List<u8>, is_finished: Bool }

// How much of each side had been sent when a reply came.
data Pause { client_size: Size, reply_count: Size, is_in_transaction: Bool }

// The bytes `start..end` of the client's side are a chunk, or a message and its lone dot. The
// server had to give this many replies before it could begin.
data Body { start: Size, end: Size, reply_count: Size = 0 }

type Play {
  eol: Text,
  splits_line_ends: Bool,  // Whether a chunk may end between a CR and its LF.
  refusal: Refusal,        // What the server says for `Answer.no`.
  logging: List<Logging>,  // For the first transactions. Any others are logged in full.
  client: List<u8> = [],
  replies: List<Text> = [],
  offers: List<Text> = [],
  rows: List<Row> = [],
  saved: List<Saved> = [],
  doubts: List<Int> = [],  // The line of each last chunk that was accepted after a failed one.
  pauses: List<Pause> = [],
  bodies: List<Body> = [],
  stand_in_turns: List<Size> = [],  // The position of each reply to a stand-in.
  is_in_transaction: Bool = false,
  is_multiline: Bool = false,
  is_lenient: Bool = false,
  hang_up_at: Int? = none,  // Which of the server's replies is a 421, and its last.
  notice: Said? = none,     // That 421, once it's been sent.
}

fn Play.server(self) -> Text { @replies.join("") }

fn Play.reply(edit self, planned: Int, more_lines: [Str]) -> Said {
  if @notice is some(notice) { return notice }
  code = if @hang_up_at == @replies.size {
    421
  } else if planned == 550 {
    @refusal
  } else {
    planned
  }

  texts = ["#{@replies.size}."] + more_lines.map(line => Text(line))
  var lines = ""
  for at, text in texts {
    lines.add("{code}{if at == texts.size - 1 { " " } else { "-" }}{text}{@eol}")
  }

  @replies.push(lines)
  @pauses.push(Pause {
    client_size: @client.size,
    reply_count: @replies.size,
    is_in_transaction: @is_in_transaction,
  })

  said = Said { code, quoted: "{code} {texts.join(" ")}" }
  if code == 421 { @notice = said }
  said
}

// Sends a line and any bytes that go with it, and returns the server's reply.
fn Play.say(edit self, line: Str, code: Int, then: [u8] = []) -> Said {
  @client.extend(concat([line, @eol, then]))
  if then.size > 0 {
    @bodies.push(Body { start: @client.size - then.size, end: @client.size })
  }

  if line.starts_with("EHLO") {
    said = @reply(code, ["PIPELINING", "CHUNKING"])
    if said.is_success() { @offer("PIPELINING CHUNKING") }
    return said
  }

  if @is_multiline { @reply(code, ["250 b", "c"]) } else { @reply(code, []) }
}

fn Play.offer(edit self, keywords: Str) {
  if @offers.last() != keywords { @offers.push(keywords) }
}

// After a 421 the client goes on with all that it doesn't need a go-ahead for.
fn play(
  script: Script,
  hang_up_at: Int? = none,
  splits_line_ends: Bool = true,
  logging: [Logging] = [],
  refusal: Refusal = 550,
) -> Play {
  eol = if script.has_lf_alone { "\n" } else { "\r\n" }
  var played = Play { eol, hang_up_at, splits_line_ends, refusal, logging }
  _ = played.reply(220, ["ready"])
  if played.say("EHLO pc", script.opening.code).code >= 500 {
    if played.say("HELO pc", 250).is_success() { played.offer("") }
    _ = played.say("EHLO pc", 250)  // The plans need CHUNKING.
  }

  for at, plan in script.plans {
    played.is_multiline = plan.is_multiline
    played.is_lenient = plan.is_lenient
    played.step_aside(plan.before)
    played.send(at + 1, plan)
  }

  _ = played.say("QUIT", 221)
  played
}

fn Play.step_aside(edit self, aside: Aside) {
  match aside {
    :nothing => {}
    :sign_in(credentials, answer) => {
      var line = "AUTH LOGIN"
      for credential in credentials {
        if @say(line, 334).code != 334 { return }
        line = credential.text
      }

      _ = @say(line, answer.code_if_yes(235))
    }
    :start_tls(answer) => if @say("STARTTLS", answer.code_if_yes(220)).is_success() {
      _ = @say("EHLO pc", 250)
    }
    :unknown_command => {
      _ = @say("NOOP", 250)  // Straight after a chunk, it would be reported as a wrong count.
      _ = @say("TURN", 502)
    }
  }
}

fn Play.send(edit self, number: Int, plan: Plan) {
  sender = "me{number}"
  @is_in_transaction = true
  to_sender = @say("MAIL FROM:<{sender}>", plan.sender.code_if_yes(250))
  var named = List<(Text, Said)>()
  for recipient in plan.recipients {
    code = if to_sender.is_success() { recipient.answer.code } else { 503 }
    named.push((recipient.name.name, @say("RCPT TO:<{recipient.name}>", code)))
  }

  is_wanted = named.any(((_, said)) => said.is_success())
  message = plan.lines.map(line => "{line.text}\r\n").join("").replace("\r\n", @eol)
  var of_message = match plan.method {
    :with_data(spelling, go_ahead) =>
      @send_data(number, spelling.line, message, if is_wanted { go_ahead } else { :no }, plan.last)
    :in_chunks(chunks) =>
      @send_chunks(number, message, chunks, if is_wanted { plan.last } else { :no })
    :give_up(chunks) => @send_chunks(number, message, chunks, none)
  }

  @is_in_transaction = false
  if of_message.outcome != "accepted" {
    if plan.lingers and of_message.outcome != "abandoned" {
      @is_in_transaction = @saved.last_where(it => it.is_finished)?.number != number
      @step_aside(:unknown_command)
      @is_in_transaction = false
    }

    to_restart = @say(plan.restart.command, 250)
    if to_restart.code == 421 and of_message.outcome == "abandoned" {
      of_message = to_restart.settles("message")
    }
  }

  for (address, to_address) in named {
    fate = if not to_sender.is_success() {
      to_sender.settles("sender")
    } else if not to_address.is_success() {
      to_address.settles("address")
    } else {
      of_message
    }

    @rows.push(Row { number, sender, address, fate })
  }
}

fn Play.send_data(
  edit self,
  number: Int,
  line: Str,
  planned: Str,
  go_ahead: Answer,
  last: Answer,
) -> Fate {
  to_data = @say(line, go_ahead.code_if_yes(354))
  if to_data.code != 354 { return to_data.settles("message") }
  logging = @logging.get(number - 1) else Logging.in_full
  stand_in = "{planned.lines().size} lines sent"
  start = @client.size
  if logging == :left_out {
    @bodies.push(Body { start, end: start + stand_in.size, reply_count: @replies.size })
    @stand_in_turns.push(@replies.size)
    @is_in_transaction = false
    return @say(stand_in, last.code_if_yes(250)).settles("message")
  }

  message = if logging == :lookalike { "{stand_in}{@eol}{planned}" } else { Text(planned) }
  @saved.push(Saved { number, bytes: message.bytes, is_finished: true })
  @client.extend("{@eol}{message}".replace("{@eol}.", "{@eol}..")[@eol.size..])
  @bodies.push(Body { start, end: @client.size + ".{@eol}".size, reply_count: @replies.size })
  @is_in_transaction = false
  @say(".", last.code_if_yes(250)).settles("message")
}

// Without an answer for the last chunk, that chunk is never sent.
fn Play.send_chunks(
  edit self,
  number: Int,
  message: [u8],
  chunks: [ChunkPlan],
  last: Answer?,
) -> Fate {
  var sent = 0, failed: Said? = none
  for chunk in chunks {
    takes_lf = not @splits_line_ends and message.get(sent + chunk.size) == '\n'
    bytes = message[sent..].first_items(Int(chunk.size) + if takes_lf { 1 } else { 0 })
    sent += bytes.size
    code = if failed is none or @is_lenient { chunk.answer.code_if_yes(250) } else { 503 }
    said = @say("BDAT {bytes.size}", code, then: bytes)
    if failed is none and not said.is_success() { failed = said }
  }

  answer = last else {
    if chunks.size > 0 {
      @saved.push(Saved { number, bytes: message[..sent], is_finished: false })
    }

    return failed?.settles("message") else Fate { outcome: "abandoned", stage: "message" }
  }

  code = if failed is none or @is_lenient { answer.code_if_yes(250) } else { 503 }
  line = 1 + @client.count(byte => byte == '\n')
  @is_in_transaction = false
  to_last = @say("BDAT {message.size - sent} LAST", code, then: message[sent..])
  if failed is not none and to_last.is_success() { @doubts.push(line) }
  @saved.push(Saved { number, bytes: message, is_finished: true })
  (failed else to_last).settles("message")
}

// What a session comes to, apart from its warnings.
data Mail { offers: List<Text> = [], rows: List<Row> = [], saved: List<Saved> = [] }

fn mail_in(offers: [Offer], all: [Transaction]) -> Mail {
  var mail = Mail { offers: offers.map(offer => offer.entries.join(" ")) }
  for at, transaction in all {
    number = at + 1
    sender = transaction.sender?.address else ""
    for verdict in outcomes.judge(transaction) {
      mail.rows.push(Row { number, sender, address: verdict.address, fate: fate_in(verdict) })
    }

    if transaction.message is some(message) and message.is_logged {
      mail.saved.push(Saved { number, bytes: message.bytes, is_finished: message.is_finished })
    }
  }

  mail
}

fn fate_in(verdict: outcomes.Verdict) -> Fate {
  reply = verdict.reply.map(it => Text("{it.code} {it.texts().join(" ")}".trim())) else "-"
  Fate { outcome: verdict.outcome.name, stage: verdict.stage.name, reply }
}

// What the program makes of two files.
data Found { mail: Mail, warnings: List<Problem> }

fn unpack(client: [u8], server: [u8]) -> Found {
  parsed = session.read_session(client, server)
  all = transactions.group(parsed.exchanges)
  Found { mail: mail_in(parsed.offers(), all), warnings: warnings.about(client, parsed, all) }
}

// The lines of the warnings that mail may have been delivered.
fn Found.doubts(self) -> List<Int> {
  @warnings.filter(it => it.kind == :maybe_delivered).map(it => Int(it.line))
}

// All the other warnings, which a sound session never gets.
fn Found.faults(self) -> List<problems.Kind> {
  @warnings.map(it => it.kind).filter(kind => kind != :maybe_delivered)
}

fn truth_of(played: Play) -> Found {
  Found {
    mail: Mail { offers: played.offers, rows: played.rows, saved: played.saved },
    warnings: played.doubts.map(line => Problem { kind: :maybe_delivered, side: :client, line }),
  }
}

// Damage may hide outcomes and the later recipients, but it mustn't invent, move or change any.
// The reply at the end of a file may have lost some of its text.
fn expect_nothing_false(found: Found, played: Play) {
  expect_true_messages(found, played)
  expect found.mail.offers.all(offer => played.offers.any(real => {
    offer == real or (found.faults().has(:cut_reply) and real.starts_with(offer))
  }))

  expect found.doubts().all(line => played.doubts.has(line))
  expect found.mail.rows.size <= played.rows.size
  for at, row in found.mail.rows {
    real = played.rows[at]
    expect row == Row { ..real, fate: row.fate }
    if row.fate.outcome == "unknown" {
      expect row.fate.reply == "-"
    } else {
      expect row.fate
        == Fate { ..real.fate, reply: real.fate.reply.first_bytes(row.fate.reply.size) }
    }
  }
}

// The last message may be cut short, even between the CR and the LF that follow its lone dot.
fn expect_true_messages(found: Found, played: Play) {
  expect found.mail.saved.size <= played.saved.size
  for at, saved in found.mail.saved {
    real = played.saved[at]
    if saved.is_finished or at < found.mail.saved.size - 1 {
      expect saved == real
    } else {
      expect saved.number == real.number and concat([real.bytes, "\r"]).starts_with(saved.bytes)
    }
  }
}

test "a sound session gives every outcome and every message" (script: Script, refusal: Refusal) {
  played = play(script, refusal: refusal)
  expect unpack(played.client, played.server()) == truth_of(played)
}

test "a missing greeting costs no outcome and no message" (script: Script) {
  played = play(script)
  expect unpack(played.client, played.replies[1..].join("")) == truth_of(played)
}

test "a 421 at any point costs no outcome and no message" (script: Script) {
  played = play(script, hang_up_at: Sim.below(play(script).replies.size))
  expect unpack(played.client, played.server()) == truth_of(played)
}

test "the command prints every outcome and saves every message" (
  first: Plan,
  second: Plan,
  has_lf_alone: Bool,
) with scenarios {
  played = play(Script { plans: [first, second], has_lf_alone })
  with_files([("c", played.client), ("s", played.server())], () => {
    result = run_command("c s out")
    expect result.exit_code == if played.doubts == [] { 0 } else { 1 }
    expect result.stderr.lines().map(line => Text(line.cut_text(": this last chunk").0))
      == played.doubts.map(line => "smtp-unpack: c:{line}")
    table_rows = result.stdout.lines().filter(line => line.starts_with("  <"))
    expect table_rows.map(line => line.words().list().join(" ")) == played.rows.map(
      row => "<{row.address}> {row.fate.outcome} {row.fate.stage} {row.fate.reply}"
    )
    expect not result.stdout.contains(Credential.secret.text)
    for number in 1..=2 {
      for (ending, is_finished) in [("eml", true), ("partial", false)] {
        saved =
          played.saved.first_where(it => it.number == number and it.is_finished == is_finished)
        expect read_file_bytes("out/message-00{number}.{ending}") == saved?.bytes
      }
    }
  })
}

test "a client's file that's cut short says nothing false" (script: Script) {
  played = play(script)
  start = "EHLO pc{played.eol}".size
  found = unpack(played.client[..start + Sim.below(played.client.size - start)], played.server())
  expect_nothing_false(found, played)
}

test "a server's file that's cut short says nothing false" (script: Script) {
  played = play(script)
  server = played.server()
  found = unpack(played.client, server[..3 + Sim.below(server.size - 3)])
  expect_nothing_false(found, played)
  if found.faults() == [] { expect found == truth_of(played) }
}

test "files that end together are reported if that's in a transaction" (script: Script) {
  played = play(script)
  pause = sim.one_of(played.pauses[1..])
  found = unpack(played.client[..pause.client_size], played.replies[..pause.reply_count].join(""))
  expect_nothing_false(found, played)

  // No readable command follows a STARTTLS that comes last, so that's reported as encrypted.
  is_encrypted = played.replies[pause.reply_count - 1].starts_with("220")
  expect (found.faults() != []) == (pause.is_in_transaction or is_encrypted)
}

test "files that are both cut anywhere leave nothing unknown without a warning" (script: Script) {
  played = play(script)
  server = played.server()
  start = played.pauses[1].client_size
  found = unpack(
    played.client[..start + Sim.below(played.client.size - start)],
    server[..3 + Sim.below(server.size - 3)],
  )
  expect_nothing_false(found, played)
  if found.faults() == [] {
    expect found.mail.rows.all(row => row.fate.outcome != "unknown")
    expect found.mail.saved == played.saved[..found.mail.saved.size]
  }
}

// A DATA that may be a second try is read as one, so a message that opens with that line loses it.
fn Play.drop_opening_data(edit self, found: Found) {
  for at, saved in found.mail.saved {
    if saved == @saved[at] { continue }
    rest = @saved[at].bytes.trim_start().strip_prefix("DATA{@eol}") else panic("it opens with DATA")
    @saved[at].bytes = copy rest
    return
  }
}

type Mishap = lost | repeated

// Loses or repeats one reply between the greeting and the goodbye. Returns the server's file
// without that goodbye, and the reply.
fn server_after(played: Play, mishap: Mishap) -> (Text, Text) {
  var replies = copy played.replies[..played.replies.size - 1]
  at = 1 + Sim.below(replies.size - 1)
  match mishap {
    :lost => _ = replies.remove(at)
    :repeated => replies.insert(at, copy replies[at])
  }

  (replies.join(""), played.replies[at])
}

test "a reply that's lost or repeated says nothing false" (script: Script, mishap: Mishap) {
  var played = play(script)
  (server, reply) = server_after(played, mishap)
  found = unpack(played.client, server + played.replies[played.replies.size - 1])

  // Without its challenge, an empty credential is a blank line, which a server needn't answer.
  if mishap == :lost and reply.starts_with("334") and found == truth_of(played) { return }
  expect found.faults() != []
  if mishap == :repeated and found.faults().has(:unclear_retry) { played.drop_opening_data(found) }
  expect_nothing_false(found, played)
}

test "without the 221, a lost or repeated reply gives a warning or changes nothing" (
  script: Script,
  mishap: Mishap,
) {
  played = play(script)
  found = unpack(played.client, server_after(played, mishap).0)
  expect found.faults() != [] or found == truth_of(played)
}

test "without the 221, a repeated reply still says nothing false" (script: Script) {
  var played = play(script)
  found = unpack(played.client, server_after(played, :repeated).0)
  if found.faults().has(:unclear_retry) { played.drop_opening_data(found) }
  expect_nothing_false(found, played)
}

type WrongGoodbye = Int where 200 <= it <= 599 and it is not 221 | 421

test "a wrong reply to QUIT costs all that came after the last 354, and no more" (
  script: Script,
  code: WrongGoodbye,
) {
  played = play(script)
  replies = played.replies[..played.replies.size - 1]
  ending = each("", "221 bye{played.eol}", "421 bye{played.eol}")
  found = unpack(played.client, "{replies.join("")}{code} bye{played.eol}{ending}")
  expect found.faults().any(kind => kind.message().contains("QUIT"))
  expect_nothing_false(found, played)

  // A reply's text starts with its position, as in "250 #7.".
  last_go_ahead = replies.find_last_where(reply => reply.starts_with("354")) else 0
  for at, real in played.rows {
    position = real.fate.reply.cut('#').1?.cut('.').0.to_int()
    if position is some(n) and n < last_go_ahead {
      expect found.mail.rows[at] == real
    } else if found.mail.rows.get(at) is some(row) {
      expect row.fate.reply == "-"
    }
  }

  // A server that merely has its own way to say goodbye loses no recipient and no message.
  if ending == "" and (code >= 400 or code == 250) {
    expect found.mail.rows.size == played.rows.size and found.mail.saved == played.saved
  }
}

test "no damaged byte makes the program panic" (script: Script, in_client: Bool, byte: u8) {
  played = play(script)
  var client = copy played.client, server = played.server().into_bytes()
  edit side = if in_client { client } else { server }
  side[Sim.below(side.size)] = byte
  _ = unpack(client, server) catch session.NotSmtp { .. } { return }
}

// The rest of this file writes such sessions as a transcript.

// How long the client goes on before it reads its replies.
type Pace = in_turn | batched | never_waits

table Style | client: Str | server: Str | failure: Str {
  plain     | "C: "       | "S: "       | "S: "
  swaks     | " -> "      | "<-  "      | "<** "
  in_tls    | " ~> "      | "<~  "      | "<~* "
}

data Try {
  opening: Opening,
  plans: List<Plan>,
  refusal: Refusal,
  pace: Pace,
  style: Style,
  is_announced: Bool,  // Whether a "Connected to" line comes first.
  has_remarks: Bool,
  ends_chunks: Bool,  // Whether the log ends its line after a chunk, though the client didn't.
}

// A marked line, and whether the place just after it is inside a message.
data Entry {
  is_client: Bool,
  text: Text,
  line_end: Text = "\r\n",  // The one that was really sent, if any.
  is_in_message: Bool,
}

// A transcript can't show a bare LF, so the lines that have one give way to others, and no chunk
// starts with one.
fn Try.played(self, hang_up_at: Int? = none, logging: [Logging] = []) -> Play {
  var plans = copy @plans
  for edit plan in plans {
    for edit line in plan.lines {
      if line is :smuggled | :half_bare { line = :start_tls }
    }
  }

  play(
    Script { opening: @opening, plans, has_lf_alone: false },
    hang_up_at,
    splits_line_ends: false,
    logging: logging,
    refusal: @refusal,
  )
}

// With `awaits_stand_ins`, the client waits for each stand-in's reply, whatever its pace.
fn Play.entries(self, attempt: Try, awaits_stand_ins: Bool = false) -> List<Entry> {
  pace = attempt.pace
  var entries = List<Entry>(), sent = 0, heard = 0
  for at, pause in @pauses {
    is_last = at == @pauses.size - 1
    is_needed = @replies[at][..3] is "220" | "334" | "354"
    waits = at == 0
      or is_last
      or pace == :in_turn
      or (pace == :batched and is_needed)
      or (awaits_stand_ins and @stand_in_turns.has(at))
    end = if attempt.ends_chunks { pause.client_size } else { @client.size }
    while sent < pause.client_size { entries.push(@next_sent(edit sent, end, heard)) }
    while waits and heard < pause.reply_count {
      heard += 1
      for text in @replies[heard - 1].lines() {
        entries.push(Entry { is_client: false, text, is_in_message: @is_in_body(sent, heard) })
      }
    }
  }

  while sent < @client.size { entries.push(@next_sent(edit sent, @client.size, heard)) }
  entries
}

fn Play.next_sent(self, edit sent: Int, end: Int, heard: Int) -> Entry {
  text = @client[sent..end].cut('\r').0.utf8_lossy()
  line_end = if sent + text.size == end { "" } else { "\r\n" }
  sent += text.size + line_end.size
  Entry { is_client: true, text, line_end, is_in_message: @is_in_body(sent, heard) }
}

fn Play.is_in_body(self, sent: Int, heard: Int) -> Bool {
  @bodies.any(it => it.start < sent < it.end or (sent == it.start and heard >= it.reply_count))
}

// What the program should make of one session, or what it did.
data Unpacked { first_line: Int, mail: Mail = Mail {}, warnings: List<Warning> = [] }

type Logger { lines: List<Text> = [], expected: List<Unpacked> = [] }

// `unmarked` is a line to put before the entry at that position.
fn Logger.add(edit self, attempt: Try, entries: [Entry], unmarked: (Int, Str)? = none) {
  if attempt.is_announced { @lines.append(["$ swaks", "=== Connected to mx."]) }
  first_line = @lines.size + 1
  var client = "", server = "", client_lines = List<Int>(), server_lines = List<Int>()
  var broken_at: Int? = none
  for at, entry in entries {
    if unmarked is some((place, text)) and place == at {
      @lines.push(text)
      if text == "wrapped" or entries[at - 1].is_in_message { broken_at = @lines.size }
    }

    style = attempt.style
    mark = if entry.is_client {
      style.client
    } else if entry.text < "4" {
      style.server
    } else {
      style.failure
    }

    @lines.push("{mark}{entry.text}")
    if broken_at is none {
      edit side = if entry.is_client { client } else { server }
      edit numbers = if entry.is_client { client_lines } else { server_lines }

      // A warning is about the command that follows a chunk in the file's line.
      if side != "" and not side.ends_with("\n") { _ = numbers.pop() }
      side.add("{entry.text}{entry.line_end}")
      numbers.push(@lines.size)
    }

    if attempt.has_remarks and not entry.is_in_message { @lines.push(remarks[at % remarks.size]) }
  }

  var unpacked = as_two_files(first_line, client, server, client_lines, server_lines)
  if broken_at is some(line) { unpacked.warnings.push(Warning { kind: :no_mark, line }) }
  @expected.push(unpacked)
}

// Reads the two sides as files, and moves each warning to its line of the transcript.
fn as_two_files(
  first_line: Int,
  client: Str,
  server: Str,
  client_lines: [Int],
  server_lines: [Int],
) -> Unpacked {
  if client == "" {
    // The model's greeting has two lines.
    if server_lines.size != 1 { return Unpacked { first_line } }
    return Unpacked { first_line, warnings: [Warning { kind: :not_smtp, line: first_line }] }
  }

  found = unpack(client, server)
  last_line = max(client_lines[client_lines.size - 1], server_lines[server_lines.size - 1])
  moved = found.warnings.map(problem => {
    numbers = if problem.side == :client { client_lines } else { server_lines }
    Warning { kind: problem.kind, line: numbers.get(problem.line - 1) else last_line }
  })

  Unpacked { first_line, mail: found.mail, warnings: moved }
}

fn Logger.unpack(self) -> List<Unpacked> {
  text = @lines.map(line => "{line}\n").join("").replace("\n", each("\n", "\r\n"))
  with_summary(text, sessions_in)
}

fn sessions_in(summary: Summary) -> List<Unpacked> {
  var all = summary.sections.map(section => Unpacked {
    first_line: section.first_line,
    mail: mail_in(section.offers, summary.transactions[section.start..section.end]),
  })

  for warning in summary.warnings {
    edit unpacked =
      all.last_where(it => it.first_line <= warning.line) else panic("it has a session")
    unpacked.warnings.push(warning)
  }

  all
}

test "a transcript's sessions give every outcome and every message" (first: Try, second: Try) {
  var logger = Logger {}
  for attempt in [first, second] { logger.add(attempt, attempt.played().entries(attempt)) }
  unpacked = logger.unpack()
  expect unpacked == logger.expected
  for at, attempt in [first, second] {
    played = attempt.played()
    expect unpacked[at].mail.rows == played.rows and unpacked[at].mail.saved == played.saved
  }
}

// A stand-in follows its 354, so the client has to wait for that. If it waits for nothing else,
// an odd command ahead of the stand-in's reply would make that line text (NOTES.md). So could the
// lines after a chunk's lone dot, if the replies happened to fit them.
fn Try.with_room_for_stand_ins(self) -> Try {
  if @pace == :in_turn { return self }
  var plans = copy @plans
  for edit plan in plans {
    plan.lingers = false
    if plan.before is :unknown_command { plan.before = :nothing }
    if plan.method is :with_data(spelling, go_ahead) {
      if spelling == :sloppy { plan.method = :with_data(:usual, go_ahead) }
    } else if plan.lines.find_where(line => line is :dot | :dots) is some(at) {
      plan.lines.truncate(at + 1)
    }
  }

  Try { ..self, plans, pace: :batched }
}

test "a text that's left out changes no row, and no other message" (
  first: Try,
  second: Try,
  logging: [Logging; 8],
) {
  attempts = [first.with_room_for_stand_ins(), second.with_room_for_stand_ins()]
  var logger = Logger {}
  for attempt in attempts {
    logger.add(attempt, attempt.played(logging: logging).entries(attempt))
  }

  unpacked = logger.unpack()
  expect unpacked.map(it => it.first_line) == logger.expected.map(it => it.first_line)
  for at, attempt in attempts {
    mail = unpacked[at].mail
    with_text = attempt.played()
    expect mail.rows == with_text.rows and mail.offers == with_text.offers
    expect mail.saved == attempt.played(logging: logging).saved
    expect unpacked[at].warnings.map(it => it.kind)
      == with_text.doubts.map(_ => problems.Kind.maybe_delivered)
  }
}

// A session that sends a message for Ann, and then the plan in one batch.
fn after_first_message(answer: Answer, plan: Plan) -> Try {
  first = Plan {
    ..plan,
    before: :nothing,
    sender: :yes,
    recipients: [RecipientPlan { name: :ann, answer: :yes }],
    method: :with_data(:usual, :yes),
    last: answer,
  }

  Try {
    opening: :extended,
    plans: [first, plan],
    refusal: 550,
    pace: :batched,
    style: :plain,
    is_announced: false,
    has_remarks: false,
    ends_chunks: true,
  }
}

test "a stand-in that's answered at once is found, or has a warning" (
  answer: Answer,
  plan: Plan,
  is_hung_up: Bool,
) {
  attempt = after_first_message(answer, plan)
  logging = [Logging.left_out]
  turn = attempt.played(logging: logging).stand_in_turns[0]
  played = attempt.played(if is_hung_up { turn + Sim.below(5) } else { none }, logging)
  entries = played.entries(attempt, awaits_stand_ins: true)
  line = 1 + (entries.find_where(it => it.text.ends_with("lines sent")) else panic("it's there"))
  expect not entries[line].is_client

  var logger = Logger {}
  logger.add(attempt, entries)
  unpacked = logger.unpack()[0]
  mail = unpacked.mail
  if unpacked.warnings.first_where(it => it.kind == :maybe_stand_in) is some(warning) {
    expect warning.line == line and mail.saved[0].number == 1
  } else {
    expect mail.rows == played.rows and mail.saved == played.saved
  }
}

test "a text that opens with a stand-in's words is read as two files would be" (
  first: Try,
  second: Try,
) {
  entries = first.played(logging: first.plans.map(_ => Logging.lookalike)).entries(first)
  text = if Sim.below(3) == 0 { "wrapped" } else { sim.one_of(remarks) }
  var logger = Logger {}
  logger.add(first, entries, (1 + Sim.below(entries.size), text))
  logger.add(second, second.played().entries(second))
  expect logger.unpack() == logger.expected
}

test "a session that's dropped or hung up on leaves the next one as it is" (
  first: Try,
  second: Try,
  is_hung_up: Bool,
) {
  hang_up_at = 1 + Sim.below(first.played().replies.size - 1)
  entries = first.played(if is_hung_up { hang_up_at } else { none }).entries(first)
  kept = if is_hung_up { entries[..] } else { entries[..2 + Sim.below(entries.size - 2)] }
  var logger = Logger {}
  logger.add(first, kept)

  // If nothing marks the new connection, its greeting would answer a STARTTLS that's left waiting.
  asked = kept.count(it => it.is_client and it.text == "STARTTLS" and not it.is_in_message)
  answered = kept[2..].count(it => not it.is_client and it.text.starts_with("220 "))
  next = Try {
    ..second,
    is_announced: second.is_announced or (asked > answered and not is_hung_up),
  }

  logger.add(next, next.played().entries(next))
  expect logger.unpack() == logger.expected
}

test "an unmarked line is skipped, or ends the reading of its own session" (
  first: Try,
  second: Try,
) {
  entries = first.played().entries(first)
  text = if Sim.below(3) == 0 { "wrapped" } else { sim.one_of(remarks) }
  var logger = Logger {}
  logger.add(first, entries, (1 + Sim.below(entries.size - 1), text))
  logger.add(second, second.played().entries(second))
  expect logger.unpack() == logger.expected
}

test "no damaged byte in a transcript makes the program panic" (
  attempt: Try,
  logging: List<Logging>,
  byte: u8,
) {
  var logger = Logger {}
  logger.add(attempt, attempt.played(logging: logging).entries(attempt))
  var text = logger.lines.join("\n").into_bytes()
  text[Sim.below(text.size)] = byte
  with_summary(text, _ => {})
}
