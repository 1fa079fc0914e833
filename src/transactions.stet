// Groups a session's exchanges into mail transactions: a sender, the recipients and a message. This
// only collects the evidence, which outcomes.stet then judges.
import ./replies { Failure, Reply }
import ./session { Exchange }
import ./transactions_spec {
  can_continue, end_of, has_reason_to_end, is_ending, is_grouped, is_made_of, is_notice_at,
  is_outside_mail, recipients_named, recipients_of,
}

// A MAIL or RCPT command.
pub data Request { address: Text, reply: Reply? }

pub data Message {
  bytes: List<u8> = [],
  is_logged: Bool = true,  // False if a transcript has only a stand-in for the bytes.
  is_finished: Bool = false,
  replies: List<Reply?> = [],  // One for each piece that the message was sent in.
}

fn Message.add(edit self, piece: [u8]?, is_final: Bool, reply: Reply?) {
  from reply

  // Pieces are joined as they are, with no dot removed, and no piece's reply is forgotten.
  claim @bytes == old @bytes + (piece else []) and @replies == old @replies + [reply]

  if piece is some(bytes) { @bytes.extend(bytes) } else { @is_logged = false }
  @replies.push(reply)
  @is_finished = is_final
}

// A refused DATA concerns only the recipients who had been named by then.
pub data RefusedData { reply: Failure, recipient_count: Size }

// How a transaction ended, which matters if its message was never finished.
pub type Ending = not_seen | abandoned | hung_up(Failure)

pub data Transaction {
  sender: Request? = none,  // This is none if the client left out MAIL.
  recipients: List<Request> = [],
  message: Message? = none,
  refused_data: RefusedData? = none,
  ending: Ending = :not_seen,
  // It's made of the session's exchanges `start..end`.
  start: Size = 0,
  end: Size = 0,
}

// Whether nothing was seen to end it: no last piece of a message, no fresh start and no 421.
pub fn Transaction.is_open(self) -> Bool { @ending is :not_seen and @message?.is_finished != true }

pub fn group(exchanges: [Exchange]) -> List<Transaction> {
  // Each RCPT is in one transaction, in the order that they were sent, and keeps its own reply.
  claim recipients_of(result) == recipients_named(exchanges)

  // Each transaction holds just what its own exchanges say, and ends neither early nor late.
  claim is_grouped(result, exchanges)
  claim is_outside_mail(exchanges, end_of(result), exchanges.size)

  var grouper = Grouper { exchanges }
  for at in 0..exchanges.size {
    invariant grouper.open.end == at and grouper.is_going_on()
    invariant grouper.recipients() == recipients_named(exchanges[..at])

    grouper.add_next()
  }

  grouper.close(:not_seen)
  take grouper.closed
}

type Grouper {
  exchanges: [Exchange],
  closed: List<Transaction> = [],
  open: Transaction = Transaction {},
}
  claim is_grouped(@closed, @exchanges)
  claim is_outside_mail(@exchanges, end_of(@closed), @open.start)
  claim is_made_of(@open, @exchanges)

fn Grouper.add_next(edit self) {
  proved require @open.end < @exchanges.size and @is_going_on()
  claim @open.end == old @open.end + 1 and @is_going_on()
  claim @recipients() == (old self).recipients() + recipients_named([@exchanges[old @open.end]])

  exchange = @exchanges[@open.end]
  if @open.ending_before(exchange) is some(ending) { @close(ending) }
  @open.add_next(@exchanges)
  if ending_after(exchange) is some(ending) { @close(ending) }
}

// Returns none unless this exchange begins the next transaction.
fn Transaction.ending_before(self, exchange: Exchange) -> Ending? {
  from exchange

  match exchange.sent {
    :command(:mail(_)) => {
      if refusal_in(exchange.reply) is some(refusal) and @survives_mail(refusal) { return none }
      if exchange.reply is none { :not_seen } else { ending_for(exchange.reply) }
    }

    // DATA can't continue a message that was begun in chunks.
    :dotted_message(_, _) if @message is not none => :not_seen
    else => none
  }
}

// Returns none unless this exchange is the last of its transaction. A refused DATA isn't, since the
// client may try again.
fn ending_after(exchange: Exchange) -> Ending? {
  reply = exchange.reply
  match exchange.sent {
    :command(:hello(_) | :start_tls | :reset) => if refusal_in(reply) is none {
      ending_for(reply)
    } else {
      none
    }
    :command(:quit) | :end_of_file => ending_for(reply)
    :chunk(_, is_final) | :dotted_message(_, is_final) => if is_final { :not_seen } else { none }
    :command(:mail(_) | :recipient(_) | :start_data | :start_chunk(_)) => none
    :command(:sign_in | :other | :unrecognized) => none
  }
}

fn Transaction.add_next(edit self, exchanges: [Exchange]) {
  from exchanges

  proved require is_made_of(self, exchanges) and @end < exchanges.size
  proved require can_continue(exchanges[@start..@end], exchanges[@end])
  claim is_made_of(self, exchanges) and @start == old @start and @end == old @end + 1
  claim @recipients == old @recipients + recipients_named([exchanges[old @end]])

  exchange = exchanges[@end]
  reply = exchange.reply
  match exchange.sent {
    :command(:mail(address)) => if @start == @end { @sender = Request { address, reply } }
    :command(:recipient(address)) => @recipients.push(Request { address, reply })
    :command(:start_data) => if failure_in(reply) is some(refusal) {
      @refused_data = RefusedData { reply: refusal, recipient_count: @recipients.size }
    }
    :chunk(bytes, finishes_message) => @add_piece(bytes, finishes_message, reply)
    :dotted_message(bytes, is_finished) => @add_piece(bytes, is_finished, reply)
    :command(_) | :end_of_file => {}
  }

  @end += 1
}

// A server that refuses a MAIL in the middle of a transaction carries on with that transaction.
// After a refused DATA, though, it may have dropped it, unless it says "bad sequence" (503).
fn Transaction.survives_mail(self, refusal: Reply) -> Bool {
  some(reply) = @sender?.reply else return false
  reply.is_success() and (refusal.code == 503 or (@refused_data is none and @message is none))
}

fn Transaction.add_piece(edit self, bytes: [u8]?, is_final: Bool, reply: Reply?) {
  from reply

  var message = @message.take() else Message {}
  message.add(bytes, is_final, reply)
  @message = message
}

fn Grouper.close(edit self, ending: Ending) {
  from ending

  proved require has_reason_to_end(@open, @exchanges)
  proved require if ending is :hung_up(notice) { is_notice_at(notice, @exchanges, @open.end) }
  claim @recipients() == (old self).recipients() and @open.recipients.is_empty()
  claim @open.start == old @open.end and @open.end == old @open.end

  end = @open.end
  var transaction = replace(edit @open, Transaction { start: end, end })
  if transaction.is_empty() { return }
  transaction.ending = ending
  @closed.push(transaction)
}

fn Transaction.is_empty(self) -> Bool {
  @sender is none and @recipients.is_empty() and @message is none
}

fn failure_in(reply: Reply?) -> Reply? {
  if (try reply).is_failure() { reply } else { none }
}

// A refusal leaves a transaction as it was. A 421 doesn't, since the server is hanging up.
fn refusal_in(reply: Reply?) -> Reply? {
  if reply?.code == 421 { none } else { failure_in(reply) }
}

// How a transaction ends when the client moves on, and gets this reply.
fn ending_for(reply: Reply?) -> Ending {
  from reply

  if reply is some(notice) and notice.code == 421 { :hung_up(notice) } else { :abandoned }
}

spec fn Grouper.recipients(self) -> [Request] { recipients_of(@closed) + @open.recipients }

spec fn Grouper.is_going_on(self) -> Bool {
  @open.start == @open.end or not is_ending(@exchanges[@open.end - 1])
}
