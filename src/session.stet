// Pairs each thing that the client sent with the server's reply to it.
//
// A server answers in order, so it makes no difference here how the commands were batched
// (RFC 2920). But the two sides have to be read together, because it's the reply to DATA that says
// whether a message or another command comes next.
//
// This file has the Reader, and how it starts and ends. Its parts read the commands, read what
// follows a DATA, and match the replies.
part session_commands, session_data, session_replies

import ./commands { Chunk, Command }
import ./dots
import ./extensions
import ./problems { LineCounter, Problem }
import ./replies { Reply }
import ./session_spec {
  awaits_message, end_of, follows, is_answered, is_bare_line_end, is_blank, is_command_line,
  is_in_turn, is_line, is_own_reply, is_read_from, is_read_in_order, keeps_only_sure, reply_in_turn,
}

pub type Sent =
  | command(Command)
  | dotted_message(bytes: List<u8>?, is_finished: Bool)  // A stand-in has no bytes.
  | chunk(bytes: [u8], finishes_message: Bool)
  | end_of_file  // This is only recorded if the server had hung up by then.

// What was sent takes up the bytes `start..end` of the client's file. A chunk's include its BDAT.
pub data Exchange { sent: Sent, reply: Reply?, start: Size, end: Size }

pub data Session { exchanges: List<Exchange> = [], problems: List<Problem> = [] }

// The first file doesn't start as a client does, or the second doesn't start as a server does.
pub data NotSmtp { side: problems.Side }

// Two files hold the bytes as they were sent. A transcript ends every line, even after a chunk that
// the client sent with no line end.
pub type Source = files | transcript

// `stand_ins` has the offset of each of the client's lines that stands for a whole message.
pub fn read_session(
  client: [u8],
  server: [u8],
  stand_ins: Set<Size> = Set(),
  source: Source = :files,
) -> Session {
  spec answers = replies.parse(server)
  spec first_turn = if has_greeting(client, answers) { 1 } else { 0 }

  // After the greeting, the nth thing that was sent has the nth reply or none, and never another's.
  claim if succeeds { is_in_turn(result.exchanges, answers, first_turn) }

  // Unless there's a warning, no reply is missing but QUIT's, and none is left over.
  claim if succeeds and result.problems.is_empty() {
    is_answered(result.exchanges)
      and first_turn + result.exchanges.size >= answers.all.size
      and answers.unreadable_line is none
  }

  // Nor has any reply lost the end of its text, except for a goodbye.
  claim if succeeds and result.problems.is_empty() and answers.all.last() is some(last) {
    last.wire.last() == '\n' or last.code == 221
  }

  // Each exchange is read from its own bytes, and the next one starts where it ended.
  spec line_end_used = if client.contains("\r\n") { dots.LineEnd.crlf } else { dots.LineEnd.lf }
  claim if succeeds {
    is_read_in_order(result.exchanges, client, line_end_used, stand_ins)
  }

  // A go-ahead is never left without its message, and unless there's a warning, nothing is unread.
  claim if succeeds { not awaits_message(result.exchanges) }
  claim if succeeds and result.problems.is_empty() {
    is_blank(client, end_of(result.exchanges), client.size)
  }

  claim if succeeds and source == :transcript {
    every exchange in result.exchanges {
      not is_bare_line_end(exchange.sent, client, exchange.start)
    }
  }

  claim terminates

  parsed = replies.parse(server)
  if parsed.unreadable_line == 1 and not replies.starts_with_code(server) {
    fail NotSmtp { side: :server }
  }

  // A file that starts in the middle of a message mustn't be read as commands.
  if not commands.starts_with_command(client) and not is_only_greeting(client, server, source) {
    fail NotSmtp { side: :client }
  }

  line_end = dots.line_end_of(client)
  first_reply: Size = if has_greeting(client, parsed) { 1 } else { 0 }
  lines = LineCounter(client)
  var reader = Reader { client, lines, line_end, stand_ins, source, server: parsed, first_reply }
  while reader.at < client.size {
    // A message is read along with its command, so each turn starts outside of one.
    invariant reader.is_between_commands()
    decreases client.size - reader.at

    reader.read_command()
  }

  reader.finish()
  reader.check_last_reply()
  take reader.session
}

type Reader {
  client: [u8],
  lines: LineCounter,
  line_end: dots.LineEnd,
  stand_ins: Set<Size>,
  source: Source,
  server: replies.Replies,
  first_reply: Size,     // The one that answers the first command.
  at: Size = 0,          // The first of the client's bytes that hasn't been read.
  started_at: Size = 0,  // Where the command or the message that's being read began.
  sure_count: Size = 0,  // How many exchanges are known to have the right reply.
  // The first refused DATA since then, if commands seemed to follow.
  unsure_refusal: Place? = none,
  is_matching: Bool = true,       // False once no more replies can be matched.
  is_signing_in: Bool = false,    // True from an AUTH until the next MAIL or RCPT.
  offers_chunking: Bool? = none,  // This is none until an EHLO or a HELO succeeds.
  session: Session = Session {},
}
  claim @at <= @client.size
  claim every method { @at >= old @at }
  claim is_in_turn(@session.exchanges, @server, @first_reply)
  claim is_read_in_order(@session.exchanges, @client, @line_end, @stand_ins)
  claim if @source == :transcript {
    every exchange in @session.exchanges {
      not is_bare_line_end(exchange.sent, @client, exchange.start)
    }
  }
  claim @sure_count == 0 or @session.exchanges.get(@sure_count - 1)?.reply?.code == 354
  claim if @unsure_refusal is some(place) {
    @sure_count <= place.exchange_count <= @session.exchanges.size
      and not awaits_message(@session.exchanges[..place.exchange_count])
  }
  claim if @session.problems.is_empty() { @is_matching and is_answered(@session.exchanges) }

data Place { exchange_count: Size, started_at: Size }

// The greeting answers no command. A capture that started late has none, so a failure is only taken
// for one if the client's side is at its start too.
pub fn has_greeting(client: [u8], server: replies.Replies) -> Bool {
  claim if server.all.first() is some(first) and first.code < 400 { result == (first.code == 220) }

  first = server.all.first() else return false
  is_at_start =
    client.is_empty() or commands.parse(commands.first_line(client)) is :hello(_) | :quit
  first.could_be_greeting() and (first.code == 220 or is_at_start)
}

// Whether the server greeted and then did nothing but perhaps hang up, and the client sent nothing,
// as one that's refused when it connects may well do.
pub fn is_only_greeting(client: [u8], server: [u8], source: Source) -> Bool {
  if not client.is_empty() { return false }
  parsed = replies.parse(server)
  last = match parsed.all {
    [greeting] if greeting.could_be_greeting() => greeting
    [greeting, closing] if greeting.could_be_greeting() and closing.code == 421 => closing
    else => return false
  }

  // Without its last line end a server's file is cut short, but a transcript needs none.
  parsed.unreadable_line is none and (source == :transcript or last.wire.last() == '\n')
}

fn Reader.finish(edit self) {
  proved require @is_between_commands() and @at == @client.size
  claim @is_between_commands() and @at == @client.size
  claim if @session.problems.is_empty() {
    @first_reply + @session.exchanges.size >= @server.all.size and @server.unreadable_line is none
  }

  @take_back_unsure_commands()
  if not @is_matching { return }
  if @has_hung_up() {
    @started_at = @at
    _ = @exchange(:end_of_file)
  } else if @peek_reply() is some(reply) {
    @report_server(:spare_reply, reply.line)
  } else if @server.unreadable_line is some(line) {
    @report_server(:unreadable_reply, line)
  }
}

// Gives up on the rest of the server's file. The client's messages can still be extracted.
fn Reader.stop_matching(edit self, kind: problems.Kind) {
  @report_client(kind)
  @is_matching = false
}

// Gives up on the rest of both files.
fn Reader.stop(edit self, kind: problems.Kind) {
  @stop_matching(kind)
  @at = @client.size
}

fn Reader.report_client(edit self, kind: problems.Kind) {
  @session.problems.push(@lines.problem_at(kind, @started_at))
}

fn Reader.report_server(edit self, kind: problems.Kind, line: Size) {
  @session.problems.push(Problem { kind, side: :server, line })
}

// These say where the reader stands, for the claims on its methods.

spec fn Reader.has_read(self, sent: Sent) -> Bool {
  follows(@session.exchanges, sent is :dotted_message(_, _), @client, @started_at)
    and is_read_from(sent, @client, @started_at, @at, @line_end, @stand_ins)
    and not (@source == :transcript and is_bare_line_end(sent, @client, @started_at))
}

spec fn Reader.is_after_data(self) -> Bool {
  follows(@session.exchanges, true, @client, @at) and @at <= @client.size
}

spec fn Reader.is_between_commands(self) -> Bool {
  has_stopped = @at == @client.size and not @is_matching
  not awaits_message(@session.exchanges)
    and (has_stopped or is_blank(@client, end_of(@session.exchanges), @at))
}
