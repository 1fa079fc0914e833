// Decides what became of each recipient of a transaction.
import ./replies { Failure, Reply }
import ./transactions { Message, Request, Transaction }

pub type Outcome = accepted | deferred | refused | abandoned | unknown

// The part of the transaction that settled an outcome.
pub type Stage = sender | address | message

pub data Verdict { address: Text, outcome: Outcome, stage: Stage, reply: Reply? }

pub fn judge(transaction: Transaction) -> List<Verdict> {
  claim result.size == transaction.recipients.size
  claim every at, recipient in transaction.recipients { result[at].address == recipient.address }

  // A recipient is accepted exactly when both the address and the finished message were.
  claim every at, recipient in transaction.recipients {
    (result[at].outcome == :accepted)
      == (has_class(recipient.reply, 2) and was_taken(transaction.message))
  }

  // Nobody is told that mail was deferred or refused without a reply of that kind to show for it.
  claim every verdict in result {
    (verdict.outcome == :deferred) == has_class(verdict.reply, 4)
      and (verdict.outcome == :refused) == has_class(verdict.reply, 5)
  }

  // Nor is a failure of the address or of the message's text passed off as abandoned or unknown.
  claim every at, recipient in transaction.recipients {
    if has_failed(recipient.reply)
        or (has_class(recipient.reply, 2) and was_turned_down(transaction.message)) {
      result[at].outcome is :deferred | :refused
    }
  }

  // The reply that's shown is from the stage that's shown, and no other recipient's.
  claim every at, verdict in result { is_backed(verdict, transaction, at) }

  // A message's fate is the same for everyone, and it may have many chunks to go through.
  fate = fate_of(transaction.message)
  var verdicts = List<Verdict>()
  for at in 0..transaction.recipients.size { verdicts.push(judge_recipient(transaction, at, fate)) }
  verdicts
}

type Fate = taken(Reply) | failed(Failure) | unanswered | unfinished

// The first piece that wasn't accepted settles it, because a server answers the pieces that were
// already on their way with a mere "bad sequence".
fn fate_of(sent: Message?) -> Fate {
  claim (result is :taken(_)) == was_taken(sent)
  claim if was_turned_down(sent) { result is :failed(_) }
  claim if result is :taken(reply) { has_class(reply, 2) and is_last_reply(reply, sent) }
  claim if result is :failed(reply) { is_first_failure(reply, sent) }

  message = sent else return :unfinished
  for answer in message.replies {
    reply = answer else return :unanswered
    if reply.is_failure() { return :failed(reply) }
    if not reply.is_success() { return :unanswered }
  }

  if message.is_finished and message.replies.last() is some(some(last)) { return :taken(last) }
  :unfinished
}

fn judge_recipient(transaction: Transaction, at: Size, fate: Fate) -> Verdict {
  recipient = transaction.recipients[at]
  address = recipient.address
  if not (recipient.reply is some(reply) and reply.is_success()) {
    return judge_unaccepted_address(transaction.sender, recipient)
  }

  match fate {
    :taken(reply) => Verdict { address, outcome: :accepted, stage: :message, reply }
    :failed(reply) => failure(address, :message, reply)
    :unanswered => unsettled(address, :unknown, :message)
    :unfinished => judge_unfinished_message(transaction, at)
  }
}

fn judge_unaccepted_address(sender: Request?, recipient: Request) -> Verdict {
  // Recipients who were batched behind a failed MAIL get a permanent "bad sequence", even if the
  // failure was temporary. It's the reply to MAIL that says whether to try them again.
  if sender?.reply is some(reply) and reply.is_failure() {
    failure(recipient.address, :sender, reply)
  } else if recipient.reply is some(reply) and reply.is_failure() {
    failure(recipient.address, :address, reply)
  } else {
    unsettled(recipient.address, :unknown, :address)
  }
}

fn judge_unfinished_message(transaction: Transaction, at: Size) -> Verdict {
  address = transaction.recipients[at].address
  if transaction.message is none
      and transaction.refused_data is some(refused)
      and at < refused.recipient_count {
    return failure(address, :message, refused.reply)
  }

  match transaction.ending {
    :hung_up(reply) => failure(address, :message, reply)
    :abandoned => unsettled(address, :abandoned, :message)
    :not_seen => unsettled(address, :unknown, :message)
  }
}

fn failure(address: Str, stage: Stage, reply: Failure) -> Verdict {
  Verdict { address, outcome: if reply.code < 500 { :deferred } else { :refused }, stage, reply }
}

fn unsettled(address: Str, outcome: Outcome, stage: Stage) -> Verdict {
  Verdict { address, outcome, stage, reply: none }
}

// Whether there's a reply, and its code starts with this digit.
pub spec fn has_class(answer: Reply?, digit: Int) -> Bool {
  answer is some(reply) and reply.code / 100 == digit
}

// Whether the message was sent to its end, and the server accepted every piece of it.
pub spec fn was_taken(sent: Message?) -> Bool {
  sent is some(message)
    and message.is_finished
    and message.replies.size > 0
    and every reply in message.replies { has_class(reply, 2) }
}

pub spec fn has_failed(answer: Reply?) -> Bool { has_class(answer, 4) or has_class(answer, 5) }

// Whether a piece of the message failed, after all the earlier ones were accepted.
pub spec fn was_turned_down(sent: Message?) -> Bool {
  sent is some(message) and any at, answer in message.replies {
    has_failed(answer) and every earlier in message.replies[..at] { has_class(earlier, 2) }
  }
}

pub spec fn is_last_reply(reply: Reply, sent: Message?) -> Bool {
  sent is some(message) and message.replies.last() is some(last) and last == reply
}

pub spec fn is_first_failure(reply: Reply, sent: Message?) -> Bool {
  sent is some(message) and any at, answer in message.replies {
    answer == reply and every earlier in message.replies[..at] { has_class(earlier, 2) }
  }
}

// Whether this is a fitting stage and reply for the transaction's recipient `at`.
pub spec fn is_backed(verdict: Verdict, transaction: Transaction, at: Int) -> Bool {
  recipient = transaction.recipients.get(at) else return false
  if (verdict.stage == :message) != has_class(recipient.reply, 2) { return false }
  reply = verdict.reply else return verdict.outcome is :abandoned | :unknown
  match verdict.stage {
    :sender => transaction.sender?.reply == reply
    :address => recipient.reply == reply
    :message if verdict.outcome == :accepted => is_last_reply(reply, transaction.message)
    :message => is_first_failure(reply, transaction.message)
      or (transaction.refused_data is some(refused)
        and refused.reply == reply
        and at < refused.recipient_count)
      or (transaction.ending is :hung_up(notice) and notice == reply)
  }
}
