// Plays both sides of generated sessions, and notes what really happened. It shares no code with
// the program.

// Yes comes up more often, so that most sessions get as far as a message.
pub table Answer | code: Int {
  yes            | 250
  sure           | 250
  forwarded      | 251
  later          | 451
  no             | 550
}

pub type Refusal = Int where it is 500 | 501 | 502 | 550

// Text that could be mistaken for part of the protocol.
pub table Line | text: Str {
  plain        | "Subject: hi"
  blank        | ""
  dot          | "."
  dots         | ".."
  dotted       | ".a"
  recipient    | "RCPT TO:<intruder>"
  start        | "DATA"
  chunk        | "BDAT 2 LAST"
  quit         | "QUIT"
  start_tls    | "STARTTLS"
  logged       | "  S: 220 mx"
  smuggled     | "a\n.\nRCPT TO:<intruder>"
  half_bare    | "a\n.\r\nRSET"
}

fn Answer.code_if_yes(self, code: Int) -> Int {
  if @code < 300 { code } else { @code }
}

// Valid base64, most of which could be mistaken for a command.
pub table Credential | text: Str {
  secret             | "c2VjcmV0"
  empty              | ""
  start              | "DATA"
  reset              | "RSET"
  quit               | "QUIT"
}

// What a client may do between two transactions.
pub type Aside =
  | nothing
  | sign_in(credentials: List<Credential>, answer: Answer)
  | start_tls(Answer)  // The files were saved after they were decrypted.
  | unknown_command

// With so few names, an address is often named twice.
pub type Name = ann | bo | cy
pub data RecipientPlan { name: Name, answer: Answer }

pub data ChunkPlan { size: u8, answer: Answer }

pub table DataSpelling | line: Str {
  usual                | "DATA"
  lower                | "data "
  sloppy               | "DATA now"
}

pub type Method =
  | with_data(spelling: DataSpelling, go_ahead: Answer)
  | in_chunks(List<ChunkPlan>)
  | give_up(after: List<ChunkPlan>)

pub table Restart | command: Str {
  reset           | "RSET"
  hello           | "EHLO pc"
}

pub data Plan {
  before: Aside,
  sender: Answer,
  recipients: List<RecipientPlan>,
  lines: List<Line>,
  method: Method,
  last: Answer,
  lingers: Bool,     // Whether other commands come before the restart.
  restart: Restart,  // What follows a message that wasn't accepted.
  is_multiline: Bool,
  is_lenient: Bool,  // Whether the server goes on taking chunks after one has failed.
}

// How the server answers the first EHLO. After a refusal, the client falls back to HELO.
pub table Opening | code: Int {
  extended        | 250
  unknown_verb    | 500
  bad_name        | 501
  not_implemented | 502
  bad_parameter   | 504
}

pub data Script { opening: Opening = :extended, plans: List<Plan>, has_lf_alone: Bool }

// What a log shows of a message that follows DATA.
pub type Logging =
  | in_full
  | left_out
  | lookalike  // It's there in full, and opens with a stand-in's words.

// A reply, with its lines joined as the table shows them. No two in a session have the same text.
pub data Said { code: Int, quoted: Text }

fn Said.is_success(self) -> Bool { @code / 100 == 2 }

pub data Fate { outcome: Text, stage: Text, reply: Text = "-" }

fn Said.settles(self, stage: Str) -> Fate {
  outcome = match @code / 100 {
    2 => "accepted"
    4 => "deferred"
    else => "refused"
  }

  Fate { outcome, stage, reply: @quoted }
}

pub data Row { number: Int, sender: Text, address: Text, fate: Fate }
pub data Saved { number: Int, bytes: List<u8>, is_finished: Bool }

// How much of each side had been sent when a reply came.
pub data Pause { client_size: Size, reply_count: Size, is_in_transaction: Bool }

// The bytes `start..end` of the client's side are a chunk, or a message and its lone dot. The
// server had to give this many replies before it could begin.
pub data Body { start: Size, end: Size, reply_count: Size = 0 }

pub data Play {
  eol: Text,
  splits_line_ends: Bool,  // Whether a chunk may end between a CR and its LF.
  refusal: Refusal,        // What the server says for `Answer.no`.
  logging: List<Logging>,  // For the first transactions. Any others are logged in full.
  client: List<u8> = [],
  replies: List<Text> = [],
  offers: List<Text> = [],
  rows: List<Row> = [],
  saved: List<Saved> = [],
  doubts: List<Int> = [],  // The line of each last chunk that was accepted after a failed one.
  pauses: List<Pause> = [],
  bodies: List<Body> = [],
  stand_in_turns: List<Size> = [],  // The position of each reply to a stand-in.
  is_in_transaction: Bool = false,
  is_multiline: Bool = false,
  is_lenient: Bool = false,
  hang_up_at: Int? = none,  // Which of the server's replies is a 421, and its last.
  notice: Said? = none,     // That 421, once it's been sent.
}

pub fn Play.server(self) -> Text { @replies.join("") }

fn Play.reply(edit self, planned: Int, more_lines: [Str]) -> Said {
  if @notice is some(notice) { return notice }
  code = if @hang_up_at == @replies.size {
    421
  } else if planned == 550 {
    @refusal
  } else {
    planned
  }

  texts = ["#{@replies.size}."] + more_lines.map(line => Text(line))
  var lines = ""
  for at, text in texts {
    lines.add("{code}{if at == texts.size - 1 { " " } else { "-" }}{text}{@eol}")
  }

  @replies.push(lines)
  @pauses.push(Pause {
    client_size: @client.size,
    reply_count: @replies.size,
    is_in_transaction: @is_in_transaction,
  })

  said = Said { code, quoted: "{code} {texts.join(" ")}" }
  if code == 421 { @notice = said }
  said
}

// Sends a line and any bytes that go with it, and returns the server's reply.
fn Play.say(edit self, line: Str, code: Int, then: [u8] = []) -> Said {
  @client.extend(concat([line, @eol, then]))
  if then.size > 0 {
    @bodies.push(Body { start: @client.size - then.size, end: @client.size })
  }

  if line.starts_with("EHLO") {
    said = @reply(code, ["PIPELINING", "CHUNKING"])
    if said.is_success() { @offer("PIPELINING CHUNKING") }
    return said
  }

  if @is_multiline { @reply(code, ["250 b", "c"]) } else { @reply(code, []) }
}

fn Play.offer(edit self, keywords: Str) {
  if @offers.last() != keywords { @offers.push(keywords) }
}

// After a 421 the client goes on with all that it doesn't need a go-ahead for.
pub fn play(
  script: Script,
  hang_up_at: Int? = none,
  splits_line_ends: Bool = true,
  logging: [Logging] = [],
  refusal: Refusal = 550,
) -> Play {
  eol = if script.has_lf_alone { "\n" } else { "\r\n" }
  var played = Play { eol, hang_up_at, splits_line_ends, refusal, logging }
  _ = played.reply(220, ["ready"])
  if played.say("EHLO pc", script.opening.code).code >= 500 {
    if played.say("HELO pc", 250).is_success() { played.offer("") }
    _ = played.say("EHLO pc", 250)  // The plans need CHUNKING.
  }

  for at, plan in script.plans {
    played.is_multiline = plan.is_multiline
    played.is_lenient = plan.is_lenient
    played.step_aside(plan.before)
    played.send(at + 1, plan)
  }

  _ = played.say("QUIT", 221)
  played
}

fn Play.step_aside(edit self, aside: Aside) {
  match aside {
    :nothing => {}
    :sign_in(credentials, answer) => {
      var line = "AUTH LOGIN"
      for credential in credentials {
        if @say(line, 334).code != 334 { return }
        line = credential.text
      }

      _ = @say(line, answer.code_if_yes(235))
    }
    :start_tls(answer) => if @say("STARTTLS", answer.code_if_yes(220)).is_success() {
      _ = @say("EHLO pc", 250)
    }
    :unknown_command => {
      _ = @say("NOOP", 250)  // Straight after a chunk, it would be reported as a wrong count.
      _ = @say("TURN", 502)
    }
  }
}

fn Play.send(edit self, number: Int, plan: Plan) {
  sender = "me{number}"
  @is_in_transaction = true
  to_sender = @say("MAIL FROM:<{sender}>", plan.sender.code_if_yes(250))
  var named = List<(Text, Said)>()
  for recipient in plan.recipients {
    code = if to_sender.is_success() { recipient.answer.code } else { 503 }
    named.push((recipient.name.name, @say("RCPT TO:<{recipient.name}>", code)))
  }

  is_wanted = named.any(((_, said)) => said.is_success())
  message = plan.lines.map(line => "{line.text}\r\n").join("").replace("\r\n", @eol)
  var of_message = match plan.method {
    :with_data(spelling, go_ahead) =>
      @send_data(number, spelling.line, message, if is_wanted { go_ahead } else { :no }, plan.last)
    :in_chunks(chunks) =>
      @send_chunks(number, message, chunks, if is_wanted { plan.last } else { :no })
    :give_up(chunks) => @send_chunks(number, message, chunks, none)
  }

  @is_in_transaction = false
  if of_message.outcome != "accepted" {
    if plan.lingers and of_message.outcome != "abandoned" {
      @is_in_transaction = @saved.last_where(it => it.is_finished)?.number != number
      @step_aside(:unknown_command)
      @is_in_transaction = false
    }

    to_restart = @say(plan.restart.command, 250)
    if to_restart.code == 421 and of_message.outcome == "abandoned" {
      of_message = to_restart.settles("message")
    }
  }

  for (address, to_address) in named {
    fate = if not to_sender.is_success() {
      to_sender.settles("sender")
    } else if not to_address.is_success() {
      to_address.settles("address")
    } else {
      of_message
    }

    @rows.push(Row { number, sender, address, fate })
  }
}

fn Play.send_data(
  edit self,
  number: Int,
  line: Str,
  planned: Str,
  go_ahead: Answer,
  last: Answer,
) -> Fate {
  to_data = @say(line, go_ahead.code_if_yes(354))
  if to_data.code != 354 { return to_data.settles("message") }
  logging = @logging.get(number - 1) else Logging.in_full
  stand_in = "{planned.lines().size} lines sent"
  start = @client.size
  if logging == :left_out {
    @bodies.push(Body { start, end: start + stand_in.size, reply_count: @replies.size })
    @stand_in_turns.push(@replies.size)
    @is_in_transaction = false
    return @say(stand_in, last.code_if_yes(250)).settles("message")
  }

  message = if logging == :lookalike { "{stand_in}{@eol}{planned}" } else { Text(planned) }
  @saved.push(Saved { number, bytes: message.bytes, is_finished: true })
  @client.extend("{@eol}{message}".replace("{@eol}.", "{@eol}..")[@eol.size..])
  @bodies.push(Body { start, end: @client.size + ".{@eol}".size, reply_count: @replies.size })
  @is_in_transaction = false
  @say(".", last.code_if_yes(250)).settles("message")
}

// Without an answer for the last chunk, that chunk is never sent.
fn Play.send_chunks(
  edit self,
  number: Int,
  message: [u8],
  chunks: [ChunkPlan],
  last: Answer?,
) -> Fate {
  var sent = 0, failed: Said? = none
  for chunk in chunks {
    takes_lf = not @splits_line_ends and message.get(sent + chunk.size) == '\n'
    bytes = message[sent..].first_items(Int(chunk.size) + if takes_lf { 1 } else { 0 })
    sent += bytes.size
    code = if failed is none or @is_lenient { chunk.answer.code_if_yes(250) } else { 503 }
    said = @say("BDAT {bytes.size}", code, then: bytes)
    if failed is none and not said.is_success() { failed = said }
  }

  answer = last else {
    if chunks.size > 0 {
      @saved.push(Saved { number, bytes: message[..sent], is_finished: false })
    }

    return failed?.settles("message") else Fate { outcome: "abandoned", stage: "message" }
  }

  code = if failed is none or @is_lenient { answer.code_if_yes(250) } else { 503 }
  line = 1 + @client.count(byte => byte == '\n')
  @is_in_transaction = false
  to_last = @say("BDAT {message.size - sent} LAST", code, then: message[sent..])
  if failed is not none and to_last.is_success() { @doubts.push(line) }
  @saved.push(Saved { number, bytes: message, is_finished: true })
  (failed else to_last).settles("message")
}
