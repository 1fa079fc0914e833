// What it means to have read a session correctly, for the claims in session.stet. None of this
// runs.
import ./commands { Command }
import ./dots
import ./replies { Reply }
import ./session { Exchange, Sent }

// The server's nth reply, counting from 0. A 421 that ends its file stands for all later ones.
pub spec fn reply_in_turn(server: replies.Replies, turn: Int) -> Reply? {
  if 0 <= turn < server.all.size { return server.all[turn] }
  last = server.all.last() else return none
  if last.code == 421 and server.unreadable_line is none { last } else { none }
}

// Whether this is the reply to what was sent after the `earlier` exchanges. A message that's sent
// in spite of a refused DATA has that refusal.
pub spec fn is_own_reply(
  earlier: [Exchange],
  sent: Sent,
  reply: Reply?,
  server: replies.Replies,
  first_turn: Int,
) -> Bool {
  turn = first_turn + earlier.size
  is_refusal_of_data = ends_with_data(earlier)
    and reply == reply_in_turn(server, turn - 1)
    and reply is some(refusal)
    and refusal.code >= 400
  reply == reply_in_turn(server, turn) or (sent is :dotted_message(_, _) and is_refusal_of_data)
}

pub spec fn is_in_turn(exchanges: [Exchange], server: replies.Replies, first_turn: Int) -> Bool {
  every at, exchange in exchanges {
    exchange.reply is none
      or is_own_reply(exchanges[..at], exchange.sent, exchange.reply, server, first_turn)
  }
}

pub spec fn is_answered(exchanges: [Exchange]) -> Bool {
  every exchange in exchanges {
    exchange.reply is not none or exchange.sent is :command(:quit)
  }
}

// Whether no exchange after the last 354 has a reply.
pub spec fn keeps_only_sure(exchanges: [Exchange]) -> Bool {
  every at, exchange in exchanges {
    exchange.reply is none
      or any later in at..exchanges.size { exchanges[later].reply?.code == 354 }
  }
}

// Whether these bytes are only white space.
pub spec fn is_blank(client: [u8], start: Int, end: Int) -> Bool {
  0 <= start <= end <= client.size and every at in start..end { client[at].is_space() }
}

// Whether these bytes run up to the next LF and include it, or else to the end of the file.
pub spec fn is_line(client: [u8], start: Int, end: Int) -> Bool {
  0 <= start < end <= client.size
    and (client[end - 1] == '\n' or end == client.size)
    and every at in start..end - 1 { client[at] != '\n' }
}

// Only QUIT may lack its LF, since any other command could be half of a longer one.
pub spec fn is_command_line(client: [u8], start: Int, end: Int, command: Command) -> Bool {
  is_line(client, start, end)
    and (client[end - 1] == '\n' or command is :quit)
    and commands.parse(client[start..end]) returns _
    and commands.parse(client[start..end]) == command
}

// Whether the bytes `start..end` are a BDAT's line, and then as many bytes as it counts.
pub spec fn is_chunk(client: [u8], start: Int, end: Int, bytes: [u8], is_final: Bool) -> Bool {
  middle = end - bytes.size
  is_line(client, start, middle)
    and end <= client.size
    and bytes == client[middle..end]
    and commands.parse(client[start..middle]) returns _
    and commands.parse(client[start..middle]) is :start_chunk(some(chunk))
    and end == min(middle + chunk.size, client.size)
    and is_final == (chunk.is_last and bytes.size == chunk.size)
}

// Whether this is just what the reader of dots finds at the start of `wire`. Its own claims say the
// rest.
pub spec fn is_dotted(
  wire: [u8],
  line_end: dots.LineEnd,
  size: Int,
  bytes: [u8],
  is_finished: Bool,
) -> Bool {
  if not (dots.read_body(wire, line_end) returns _) { return false }
  body = dots.read_body(wire, line_end)
  body.wire_size == size and body.bytes == bytes and body.is_finished == is_finished
}

// Whether this is what the bytes `start..end` hold.
pub spec fn is_read_from(
  sent: Sent,
  client: [u8],
  start: Int,
  end: Int,
  line_end: dots.LineEnd,
  stand_ins: Set<Size>,
) -> Bool {
  match sent {
    :command(:sign_in) => is_line(client, start, end)  // This may be a credential.
    :command(:start_chunk(_)) => false                 // A BDAT never comes without its chunk.
    :command(command) => is_command_line(client, start, end, command)
    :chunk(bytes, is_final) => is_chunk(client, start, end, bytes, is_final)
    :dotted_message(none, is_finished) =>
      stand_ins.has(start) and is_line(client, start, end) and is_finished
    :dotted_message(some(bytes), is_finished) => 0 <= start <= end <= client.size
      and (start == client.size or not stand_ins.has(start))
      and is_dotted(client[start..], line_end, end - start, bytes, is_finished)
    :end_of_file => start == client.size and end == client.size
  }
}

pub spec fn end_of(exchanges: [Exchange]) -> Int { exchanges.last()?.end else 0 }

pub spec fn ends_with_data(exchanges: [Exchange]) -> Bool {
  exchanges.last() is some(last) and last.sent is :command(:start_data)
}

pub spec fn awaits_message(exchanges: [Exchange]) -> Bool {
  exchanges.last() is some(last) and last.sent is :command(:start_data) and last.reply?.code == 354
}

// Whether something may start here, after the `earlier` exchanges. A dotted message starts just
// after its DATA, and nothing else follows a 354. Only blank lines are ever skipped.
pub spec fn follows(earlier: [Exchange], is_message: Bool, client: [u8], start: Int) -> Bool {
  if is_message { return ends_with_data(earlier) and start == end_of(earlier) }
  not awaits_message(earlier) and is_blank(client, end_of(earlier), start)
}

pub spec fn is_read_in_order(
  exchanges: [Exchange],
  client: [u8],
  line_end: dots.LineEnd,
  stand_ins: Set<Size>,
) -> Bool {
  every at, exchange in exchanges {
    follows(exchanges[..at], exchange.sent is :dotted_message(_, _), client, exchange.start)
      and is_read_from(exchange.sent, client, exchange.start, exchange.end, line_end, stand_ins)
  }
}

// Whether this was read as a line of its own, though it's only the end of a longer line.
pub spec fn is_bare_line_end(sent: Sent, client: [u8], start: Int) -> Bool {
  sent is :command(:unrecognized)
    and 0 < start < client.size
    and client[start - 1] != '\n'
    and (client[start] == '\n' or (client[start] == '\r' and client.get(start + 1) == '\n'))
}
