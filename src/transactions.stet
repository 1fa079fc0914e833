// Groups a session's exchanges into mail transactions: a sender, the recipients and a message. This
// only collects the evidence, which outcomes.stet then judges.
import ./replies { Failure, Reply }
import ./session { Exchange }

// A MAIL or RCPT command.
pub data Request { address: Text, reply: Reply? }

pub data Message {
  bytes: List<u8> = [],
  is_finished: Bool = false,
  replies: List<Reply?> = [],  // One for each piece that the message was sent in.
}

fn Message.add(edit self, piece: [u8], is_final: Bool, reply: Reply?) {
  from reply

  // Pieces are joined as they are, with no dot removed, and no piece's reply is forgotten.
  claim @bytes == old @bytes + piece and @replies == old @replies + [reply]

  @bytes.extend(piece)
  @replies.push(reply)
  @is_finished = is_final
}

// A refused DATA concerns only the recipients who had been named by then.
pub data RefusedData { reply: Failure, recipient_count: Size }

// How a transaction ended, which matters if its message was never finished.
pub type Ending = not_seen | abandoned | hung_up(Failure)

pub data Transaction {
  sender: Request? = none,  // This is none if the client left out MAIL.
  recipients: List<Request> = [],
  message: Message? = none,
  refused_data: RefusedData? = none,
  ending: Ending = :not_seen,
}

// Whether nothing was seen to end it: no last piece of a message, no fresh start and no 421.
pub fn Transaction.is_open(self) -> Bool { @ending is :not_seen and @message?.is_finished != true }

pub fn group(exchanges: [Exchange]) -> List<Transaction> {
  // Each RCPT is in one transaction, in the order that they were sent, and keeps its own reply.
  claim recipients_of(result) == recipients_named(exchanges)

  var grouper = Grouper {}
  for at, exchange in exchanges {
    invariant grouper.recipients() == recipients_named(exchanges[..at])

    grouper.add(exchange)
  }

  grouper.close(:not_seen)
  take grouper.closed
}

type Grouper { closed: List<Transaction> = [], open: Transaction = Transaction {} }

fn Grouper.add(edit self, exchange: Exchange) {
  from exchange

  claim @recipients() == (old self).recipients() + recipients_named([exchange])

  reply = exchange.reply
  match exchange.sent {
    :command(:mail(address)) => @add_sender(Request { address, reply })
    :command(:recipient(address)) => @open.recipients.push(Request { address, reply })
    :command(:start_data) => if failure_in(reply) is some(refusal) {
      // The transaction stays open, since the client may try DATA again.
      @open.refused_data = RefusedData { reply: refusal, recipient_count: @open.recipients.size }
    }
    :command(:hello(_) | :start_tls | :reset) => if refusal_in(reply) is none {
      @close(ending_for(reply))
    }
    :command(:quit) | :end_of_file => @close(ending_for(reply))
    :command(:start_chunk(_) | :sign_in | :other | :unrecognized) => {}
    :chunk(bytes, finishes_message) => @add_piece(bytes, finishes_message, reply)
    :dotted_message(bytes, is_finished) => {
      // DATA can't continue a message that was begun in chunks.
      if @open.message is not none { @close(:not_seen) }
      @add_piece(bytes, is_finished, reply)
    }
  }
}

fn Grouper.add_sender(edit self, take sender: Request) {
  if refusal_in(sender.reply) is some(refusal) and @open.survives_mail(refusal) { return }
  @close(if sender.reply is none { :not_seen } else { ending_for(sender.reply) })
  @open.sender = sender
}

// A server that refuses a MAIL in the middle of a transaction carries on with that transaction.
// After a refused DATA, though, it may have dropped it, unless it says "bad sequence" (503).
fn Transaction.survives_mail(self, refusal: Reply) -> Bool {
  some(reply) = @sender?.reply else return false
  reply.is_success() and (refusal.code == 503 or (@refused_data is none and @message is none))
}

fn Grouper.add_piece(edit self, bytes: [u8], is_final: Bool, reply: Reply?) {
  from reply

  var message = @open.message.take() else Message {}
  message.add(bytes, is_final, reply)
  @open.message = message
  if is_final { @close(:not_seen) }
}

fn Grouper.close(edit self, ending: Ending) {
  from ending

  claim @recipients() == (old self).recipients() and @open.recipients.is_empty()

  var transaction = replace(edit @open, Transaction {})
  if transaction.is_empty() { return }
  transaction.ending = ending
  @closed.push(transaction)
}

fn Transaction.is_empty(self) -> Bool {
  @sender is none and @recipients.is_empty() and @message is none
}

fn failure_in(reply: Reply?) -> Reply? {
  if (try reply).is_failure() { reply } else { none }
}

// A refusal leaves a transaction as it was. A 421 doesn't, since the server is hanging up.
fn refusal_in(reply: Reply?) -> Reply? {
  if reply?.code == 421 { none } else { failure_in(reply) }
}

// How a transaction ends when the client moves on, and gets this reply.
fn ending_for(reply: Reply?) -> Ending {
  from reply

  if reply is some(notice) and notice.code == 421 { :hung_up(notice) } else { :abandoned }
}

pub spec fn recipients_named(exchanges: [Exchange]) -> [Request] {
  exchanges.flat_map(exchange => match exchange.sent {
    :command(:recipient(address)) => [Request { address, reply: exchange.reply }]
    else => []
  })
}

pub spec fn recipients_of(all: [Transaction]) -> [Request] { all.flat_map(it => it.recipients) }

spec fn Grouper.recipients(self) -> [Request] { recipients_of(@closed) + @open.recipients }
