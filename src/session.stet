// Pairs each thing that the client sent with the server's reply to it.
//
// A server answers in order, so it makes no difference here how the commands were batched
// (RFC 2920). But the two sides have to be read together, because it's the reply to DATA that says
// whether a message or another command comes next.
import ./commands { Chunk, Command }
import ./dots
import ./extensions
import ./problems { LineCounter, Problem }
import ./replies { Reply }
import ./session_spec {
  awaits_message, end_of, follows, is_answered, is_bare_line_end, is_blank, is_command_line,
  is_in_turn, is_line, is_own_reply, is_read_from, is_read_in_order, keeps_only_sure, reply_in_turn,
}

pub type Sent =
  | command(Command)
  | dotted_message(bytes: List<u8>?, is_finished: Bool)  // A stand-in has no bytes.
  | chunk(bytes: [u8], finishes_message: Bool)
  | end_of_file  // This is only recorded if the server had hung up by then.

// What was sent takes up the bytes `start..end` of the client's file. A chunk's include its BDAT.
pub data Exchange { sent: Sent, reply: Reply?, start: Size, end: Size }

pub data Session { exchanges: List<Exchange> = [], problems: List<Problem> = [] }

// The first file doesn't start as a client does, or the second doesn't start as a server does.
pub data NotSmtp { side: problems.Side }

// Two files hold the bytes as they were sent. A transcript ends every line, even after a chunk that
// the client sent with no line end.
pub type Source = files | transcript

// `stand_ins` has the offset of each of the client's lines that stands for a whole message.
pub fn read_session(
  client: [u8],
  server: [u8],
  stand_ins: Set<Size> = Set(),
  source: Source = :files,
) -> Session {
  spec answers = replies.parse(server)
  spec first_turn = if has_greeting(client, answers) { 1 } else { 0 }

  // After the greeting, the nth thing that was sent has the nth reply or none, and never another's.
  claim if succeeds { is_in_turn(result.exchanges, answers, first_turn) }

  // Unless there's a warning, no reply is missing but QUIT's, and none is left over.
  claim if succeeds and result.problems.is_empty() {
    is_answered(result.exchanges)
      and first_turn + result.exchanges.size >= answers.all.size
      and answers.unreadable_line is none
  }

  // Nor has any reply lost the end of its text, except for a goodbye.
  claim if succeeds and result.problems.is_empty() and answers.all.last() is some(last) {
    last.wire.last() == '\n' or last.code == 221
  }

  // Each exchange is read from its own bytes, and the next one starts where it ended.
  spec line_end_used = if client.contains("\r\n") { dots.LineEnd.crlf } else { dots.LineEnd.lf }
  claim if succeeds {
    is_read_in_order(result.exchanges, client, line_end_used, stand_ins)
  }

  // A go-ahead is never left without its message, and unless there's a warning, nothing is unread.
  claim if succeeds { not awaits_message(result.exchanges) }
  claim if succeeds and result.problems.is_empty() {
    is_blank(client, end_of(result.exchanges), client.size)
  }

  claim if succeeds and source == :transcript {
    every exchange in result.exchanges {
      not is_bare_line_end(exchange.sent, client, exchange.start)
    }
  }

  claim terminates

  parsed = replies.parse(server)
  if parsed.unreadable_line == 1 and not replies.starts_with_code(server) {
    fail NotSmtp { side: :server }
  }

  // A file that starts in the middle of a message mustn't be read as commands.
  if not commands.starts_with_command(client) and not is_only_greeting(client, server, source) {
    fail NotSmtp { side: :client }
  }

  line_end = dots.line_end_of(client)
  first_reply: Size = if has_greeting(client, parsed) { 1 } else { 0 }
  lines = LineCounter(client)
  var reader = Reader { client, lines, line_end, stand_ins, source, server: parsed, first_reply }
  while reader.at < client.size {
    // A message is read along with its command, so each turn starts outside of one.
    invariant reader.is_between_commands()
    decreases client.size - reader.at

    reader.read_command()
  }

  reader.finish()
  reader.check_last_reply()
  take reader.session
}

type Reader {
  client: [u8],
  lines: LineCounter,
  line_end: dots.LineEnd,
  stand_ins: Set<Size>,
  source: Source,
  server: replies.Replies,
  first_reply: Size,     // The one that answers the first command.
  at: Size = 0,          // The first of the client's bytes that hasn't been read.
  started_at: Size = 0,  // Where the command or the message that's being read began.
  sure_count: Size = 0,  // How many exchanges are known to have the right reply.
  // The first refused DATA since then, if commands seemed to follow.
  unsure_refusal: Place? = none,
  is_matching: Bool = true,       // False once no more replies can be matched.
  is_signing_in: Bool = false,    // True from an AUTH until the next MAIL or RCPT.
  offers_chunking: Bool? = none,  // This is none until an EHLO or a HELO succeeds.
  session: Session = Session {},
}
  claim @at <= @client.size
  claim every method { @at >= old @at }
  claim is_in_turn(@session.exchanges, @server, @first_reply)
  claim is_read_in_order(@session.exchanges, @client, @line_end, @stand_ins)
  claim if @source == :transcript {
    every exchange in @session.exchanges {
      not is_bare_line_end(exchange.sent, @client, exchange.start)
    }
  }
  claim @sure_count == 0 or @session.exchanges.get(@sure_count - 1)?.reply?.code == 354
  claim if @unsure_refusal is some(place) {
    @sure_count <= place.exchange_count <= @session.exchanges.size
      and not awaits_message(@session.exchanges[..place.exchange_count])
  }
  claim if @session.problems.is_empty() { @is_matching and is_answered(@session.exchanges) }

data Place { exchange_count: Size, started_at: Size }

// The greeting answers no command. A capture that started late has none, so a failure is only taken
// for one if the client's side is at its start too.
pub fn has_greeting(client: [u8], server: replies.Replies) -> Bool {
  claim if server.all.first() is some(first) and first.code < 400 { result == (first.code == 220) }

  first = server.all.first() else return false
  is_at_start =
    client.is_empty() or commands.parse(commands.first_line(client)) is :hello(_) | :quit
  first.could_be_greeting() and (first.code == 220 or is_at_start)
}

// Whether the server greeted and then did nothing but perhaps hang up, and the client sent nothing,
// as one that's refused when it connects may well do.
pub fn is_only_greeting(client: [u8], server: [u8], source: Source) -> Bool {
  if not client.is_empty() { return false }
  parsed = replies.parse(server)
  last = match parsed.all {
    [greeting] if greeting.could_be_greeting() => greeting
    [greeting, closing] if greeting.could_be_greeting() and closing.code == 421 => closing
    else => return false
  }

  // Without its last line end a server's file is cut short, but a transcript needs none.
  parsed.unreadable_line is none and (source == :transcript or last.wire.last() == '\n')
}

fn Reader.read_command(edit self) {
  proved require @is_between_commands() and @at < @client.size
  claim @is_between_commands() and @at > old @at

  line = @take_line()
  command = commands.parse(line)

  // Half an address would name the wrong person.
  if line.last() != '\n' and command != :quit { return @stop(:cut_command) }

  if command is :mail(_) | :recipient(_) { @is_signing_in = false }
  match command {
    :hello(is_extended) => @read_hello(is_extended)
    :start_data => @read_data()
    :start_chunk(some(chunk)) => @read_chunk(chunk)
    :start_chunk(none) => @stop(:bad_chunk)
    :sign_in => @read_sign_in()
    :start_tls => @read_start_tls()
    :quit => @read_quit()
    :unrecognized if @is_added_by_log(line) => {}
    :unrecognized => if line.trim().is_empty() { @read_blank_line() } else { @read_unrecognized() }
    :mail(_) | :recipient(_) | :reset | :other => _ = @exchange(:command(command))
  }
}

// Returns the next line, with its LF if it has one.
fn Reader.take_line(edit self) -> [u8] {
  claim @started_at == old @at and result == (old @client)[@started_at..@at]
  claim if old @at < @client.size { is_line(@client, @started_at, @at) }

  @started_at = @at
  @take_bytes(@client[@at..].find_or_end('\n') + 1)
}

// Whether the line that was just taken is only what a chunk left over of a transcript's line end.
fn Reader.is_added_by_log(self, line: [u8]) -> Bool {
  is_mid_line = @started_at > 0 and @client[@started_at - 1] != '\n'
  @source == :transcript and is_mid_line and (line == "\r\n".bytes or line == "\n".bytes)
}

// Some servers ignore a blank line, and others answer it with a syntax error.
fn Reader.read_blank_line(edit self) {
  proved require @has_read(:command(:unrecognized)) and is_blank(@client, @started_at, @at)
  claim @is_between_commands()

  // Any other reply is left for the next command, since a 503 or a 550 may well be a recipient's.
  claim (@session.exchanges.size > (old @session).exchanges.size)
    == ((old self).peek_reply() is some(reply) and reply.code is 500 | 501 | 502)

  if @peek_reply()?.code is some(500..=502) { _ = @exchange(:command(:unrecognized)) }
}

fn Reader.read_hello(edit self, is_extended: Bool) {
  proved require @has_read(:command(:hello(is_extended)))
  claim @is_between_commands()

  reply = @exchange(:command(:hello(is_extended)))
  if extensions.offer_in(reply, is_extended) is some(offer) {
    @offers_chunking = offer.has("CHUNKING")
  }
}

fn Reader.read_data(edit self) {
  proved require @has_read(:command(:start_data))
  claim @is_between_commands()

  @check_second_try()
  reply = @exchange(:command(:start_data))

  // "DATA" is valid base64, so this line may be a user's name, and the next one their password.
  if @is_signing_in and reply?.code != 354 and looks_like_message(@client[@at..]) {
    return @stop(:unclear_data)
  }

  match reply {
    some(refusal) if refusal.is_failure() => {
      if looks_like_message(@client[@at..]) { return @read_unwanted_message(refusal) }
      if @unsure_refusal is none {
        @unsure_refusal = Place { exchange_count: @session.exchanges.size, started_at: @started_at }
      }
    }

    // Either guess could end up reading a message as commands: this one, or a later chunk that has
    // a lone dot in it.
    none if not looks_like_message(@client[@at..]) => @stop(:unclear_data)
    else => _ = @exchange(@read_dotted_message())
  }
}

// A DATA that gets a 354 straight after a refused one looks just like a message whose first line is
// "DATA", after one reply too many. The two readings only agree again from that 354 on.
fn Reader.check_second_try(edit self) {
  is_second = @session.exchanges.last()?.sent is some(:command(:start_data))
  if is_second and @peek_reply()?.code == 354 {
    @report_client(:unclear_retry)
    @drop_unsure_replies()
  }
}

// Whether what follows a DATA has to be a message. A client that heeded a refusal would go on with
// commands, and send no lone dot before its next DATA or BDAT.
fn looks_like_message(rest: [u8]) -> Bool {
  if starts_with_text(skip_inconclusive(rest)) { return true }
  for line in rest.split('\n') {
    if line.trim() == ".".bytes { return true }
    if commands.parse(line) is :start_data | :start_chunk(some(_)) { break }
  }

  false
}

fn skip_inconclusive(wire: [u8]) -> [u8] {
  var rest = wire
  loop {
    (line, some(after)) = rest.trim_start().cut('\n') else return rest
    if not commands.is_inconclusive(line) { return rest }
    rest = after
  }
}

// Whether the next line is whole, and isn't a command. A line that's cut short could be anything.
fn starts_with_text(rest: [u8]) -> Bool {
  rest.trim_start().has('\n') and not commands.starts_with_command(rest)
}

// The client didn't wait to hear that DATA was refused.
fn Reader.read_unwanted_message(edit self, refusal: Reply) {
  from refusal

  proved require refusal.is_failure()
  proved require @is_after_data()
  proved require reply_in_turn(@server, @first_reply + @session.exchanges.size - 1) == refusal
  claim @is_between_commands()

  sent = @read_dotted_message()

  // If a 354 is still to come, it may be the real reply to this DATA.
  if @server.all[@next_reply()..].any(reply => reply.code == 354) {
    @lose_step(refusal.line)
    @record(sent, none)
  } else {
    @stop_matching(:text_as_commands)
    @record(sent, refusal)
  }
}

fn Reader.read_dotted_message(edit self) -> Sent {
  proved require @is_after_data()
  claim @has_read(result) and result is :dotted_message(_, _)

  if @at < @client.size and @stand_ins.has(@at) {
    _ = @take_line()
    return :dotted_message(none, true)
  }

  @started_at = @at
  dots.Body { bytes, wire_size, is_finished } = dots.read_body(@client[@at..], @line_end)
  @at += wire_size
  if not is_finished { @report_client(:cut_message) }
  :dotted_message(bytes, is_finished)
}

// A chunk follows its BDAT whatever the reply is, and the two have one reply (RFC 3030).
fn Reader.read_chunk(edit self, chunk: Chunk) {
  proved require follows(@session.exchanges, false, @client, @started_at)
  proved require is_command_line(@client, @started_at, @at, :start_chunk(chunk))
  claim @is_between_commands()

  bytes = @take_bytes(chunk.size)
  is_whole = bytes.size == chunk.size
  if not is_whole { @report_client(:cut_message) }
  reply = @exchange(:chunk(bytes, chunk.is_last and is_whole))

  if reply is some(refusal) and refusal.is_failure() and chunk.size > 0 {
    @check_chunk_was_skipped(refusal)
  }

  // If the count was too small, or the file's line ends were converted, this is still the message.
  if starts_with_text(@client[@at..]) { @stop(:wrong_count) }
}

fn Reader.take_bytes(edit self, count: Int) -> [u8] {
  require count >= 0

  // A chunk is exactly the counted bytes, or all that's left, and the reading goes on after them.
  claim @at == min(old @at + count, @client.size) and result == (old @client)[old @at..@at]

  bytes = @client[@at..].first_items(count)
  @at += bytes.size
  bytes
}

// A server that doesn't know BDAT doesn't skip the chunk, and answers its lines in its own way.
fn Reader.check_chunk_was_skipped(edit self, refusal: Reply) {
  if @offers_chunking == true or refusal.code == 421 { return }
  if refusal.code is 500 | 502 {
    @stop_matching(:text_as_commands)
  } else if @offers_chunking == false {
    // Such a server would have said "unknown command", so this reply or EHLO's may be misplaced.
    @lose_step(refusal.line)
  }
}

// The line after each challenge is a credential, and isn't kept. "MAIL FROM:" isn't base64, though,
// so a challenge that's there twice doesn't hide the start of a transaction.
fn Reader.read_sign_in(edit self) {
  proved require @has_read(:command(:sign_in))
  claim @is_between_commands()

  @is_signing_in = true
  var reply = @exchange(:command(:sign_in))
  while @at < @client.size {
    next = @client[@at..].cut('\n').0
    is_command = commands.is_command(next)
    is_challenged = match reply {
      some(answer) => answer.code == 334 and not (is_command and commands.parse(next) is :mail(_))
      none => not is_command
    }

    if not is_challenged { return }
    _ = @take_line()
    reply = @exchange(:command(:sign_in))
  }
}

// Commands can still follow, if the session was saved after it was decrypted.
fn Reader.read_start_tls(edit self) {
  proved require @has_read(:command(:start_tls))
  claim @is_between_commands()

  if @exchange(:command(:start_tls)) is some(reply) and reply.is_failure() { return }
  if not commands.starts_with_command(@client[@at..]) { @stop(:encrypted) }
}

fn Reader.read_quit(edit self) {
  proved require @has_read(:command(:quit))
  claim @is_between_commands()

  // Any reply but a 221 or a 421 brings a warning, and none since the last 354 is kept.
  claim if (old self).peek_reply() is some(reply) and reply.code is not 221 | 421 {
    not @session.problems.is_empty() and not @is_matching and keeps_only_sure(@session.exchanges)
  }

  // Many clients hang up without waiting for this reply.
  goodbye = if @peek_reply() is none { none } else { @require_reply() }
  @record(:command(:quit), goodbye)
  if goodbye is some(reply) and @fault_in_goodbye(reply) is some(kind) {
    @lose_step(reply.line, kind)
  }

  @started_at = @at
  if not @client[@at..].trim_start().is_empty() { @stop(:after_quit) }
}

// Returns none if this reply, which was just matched to QUIT, can be trusted as QUIT's own.
fn Reader.fault_in_goodbye(self, reply: Reply) -> problems.Kind? {
  // If QUIT's own reply is still to come, there was one reply too many.
  has_more = @peek_reply() is not none and not @has_hung_up()
  match reply.code {
    221 => none
    421 => if has_more { :out_of_step } else { none }

    // This may only be the server's way, which is no reason to doubt what was read as a command.
    _ if not has_more and (reply.is_failure() or is_plain_success(reply)) => :odd_goodbye
    else => :stray_goodbye
  }
}

// Only a reply shows that the server took such a line for a command.
fn Reader.read_unrecognized(edit self) {
  proved require @has_read(:command(:unrecognized))
  claim @is_between_commands()

  if @exchange(:command(:unrecognized)) is none { @stop(:not_a_command) }
}

fn Reader.finish(edit self) {
  proved require @is_between_commands() and @at == @client.size
  claim @is_between_commands() and @at == @client.size
  claim if @session.problems.is_empty() {
    @first_reply + @session.exchanges.size >= @server.all.size and @server.unreadable_line is none
  }

  // If that refusal belonged to another command, what was read after it may be a message's text.
  if @unsure_refusal is some(place) and @session.problems.any(it => it.kind.is_contradiction()) {
    @session.exchanges.truncate(place.exchange_count)
    @started_at = place.started_at
    @stop(:unclear_data)
  }

  if not @is_matching { return }
  if @has_hung_up() {
    @started_at = @at
    _ = @exchange(:end_of_file)
  } else if @peek_reply() is some(reply) {
    @report_server(:spare_reply, reply.line)
  } else if @server.unreadable_line is some(line) {
    @report_server(:unreadable_reply, line)
  }
}

// A reply that lacks its line end still has its code, but its text may be half a queue ID.
fn Reader.check_last_reply(edit self) {
  claim if @session.problems.is_empty() and @server.all.last() is some(last) {
    last.wire.last() == '\n' or last.code == 221
  }

  last = @server.all.last() else return
  if last.wire.last() != '\n' and last.code != 221 { @report_server(:cut_reply, last.line) }
}

// A server may send 421 at any time and hang up. That answers everything that's still to come.
fn Reader.has_hung_up(self) -> Bool {
  @first_reply + @session.exchanges.size >= @server.all.size - 1
    and @server.all.last()?.code == 421
    and @server.unreadable_line is none
}

// The position of the first reply that hasn't been used up.
fn Reader.next_reply(self) -> Size {
  if @has_hung_up() { return @server.all.size - 1 }
  min(@first_reply + @session.exchanges.size, @server.all.size)
}

// Records what was sent with the next reply, and returns that reply.
fn Reader.exchange(edit self, take sent: Sent) -> Reply? {
  proved require @has_read(sent)

  var reply = @require_reply()
  if reply is some(next) and not can_answer(sent, next) {
    @lose_step(next.line)
    reply = none
  }

  @record(sent, reply)

  // Only DATA is ever answered with 354, so the two sides were in step up to here.
  if reply?.code == 354 {
    @sure_count = @session.exchanges.size
    @unsure_refusal = none
  }

  reply
}

fn Reader.record(edit self, take sent: Sent, reply: Reply?) {
  from sent, reply

  proved require reply is none
    or is_own_reply(@session.exchanges, sent, reply, @server, @first_reply)
  proved require reply is not none or sent is :command(:quit) or not @session.problems.is_empty()
  proved require @has_read(sent)

  @session.exchanges.push(Exchange { sent, reply, start: @started_at, end: @at })
}

fn Reader.peek_reply(self) -> Reply? {
  if @is_matching { @server.all.get(@next_reply()) } else { none }
}

// Returns the next reply, or reports that there's none.
fn Reader.require_reply(edit self) -> Reply? {
  if not @is_matching { return none }
  reply = @server.all.get(@next_reply()) else {
    if @server.unreadable_line is some(line) { @report_server(:unreadable_reply, line) }
    @stop_matching(:no_reply)
    return none
  }

  reply
}

// Anything may fail, but some codes for success belong to one command. QUIT has a stricter rule of
// its own, in `fault_in_goodbye`.
fn can_answer(sent: Sent, reply: Reply) -> Bool {
  if reply.is_failure() { return true }
  match sent {
    :command(:start_data) => reply.code == 354
    :command(:sign_in) => reply.code is 235 | 334
    :command(:start_tls) => reply.code == 220
    // XCLIENT gets a new greeting.
    :command(:other) => reply.code == 220 or is_plain_success(reply)
    :command(:unrecognized) => false
    else => is_plain_success(reply)
  }
}

fn is_plain_success(reply: Reply) -> Bool {
  reply.is_success() and reply.code is not 220 | 221 | 235
}

// A reply is missing or extra somewhere before this line of the server's file. Any match since the
// last sure one could be off by one, and give a recipient somebody else's reply.
fn Reader.lose_step(edit self, line: Size, kind: problems.Kind = :out_of_step) {
  claim keeps_only_sure(@session.exchanges)

  @report_server(kind, line)
  @drop_unsure_replies()
  @is_matching = false
}

fn Reader.drop_unsure_replies(edit self) {
  proved require not @session.problems.is_empty()

  for edit exchange in @session.exchanges[@sure_count..] { exchange.reply = none }
}

// Gives up on the rest of the server's file. The client's messages can still be extracted.
fn Reader.stop_matching(edit self, kind: problems.Kind) {
  @report_client(kind)
  @is_matching = false
}

// Gives up on the rest of both files.
fn Reader.stop(edit self, kind: problems.Kind) {
  @stop_matching(kind)
  @at = @client.size
}

fn Reader.report_client(edit self, kind: problems.Kind) {
  @session.problems.push(@lines.problem_at(kind, @started_at))
}

fn Reader.report_server(edit self, kind: problems.Kind, line: Size) {
  @session.problems.push(Problem { kind, side: :server, line })
}

// These say where the reader stands, for the claims on its methods.

spec fn Reader.has_read(self, sent: Sent) -> Bool {
  follows(@session.exchanges, sent is :dotted_message(_, _), @client, @started_at)
    and is_read_from(sent, @client, @started_at, @at, @line_end, @stand_ins)
    and not (@source == :transcript and is_bare_line_end(sent, @client, @started_at))
}

spec fn Reader.is_after_data(self) -> Bool {
  follows(@session.exchanges, true, @client, @at) and @at <= @client.size
}

spec fn Reader.is_between_commands(self) -> Bool {
  has_stopped = @at == @client.size and not @is_matching
  not awaits_message(@session.exchanges)
    and (has_stopped or is_blank(@client, end_of(@session.exchanges), @at))
}
