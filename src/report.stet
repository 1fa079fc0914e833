// Words the table of recipients. All that comes from the session is made safe for a terminal here.
import printf
import unicode
import ./extensions { Offer }
import ./outcomes { Outcome, Verdict }
import ./replies { Reply }
import ./transactions { Message, Transaction }

// Transactions are numbered from 1. An unfinished message isn't given a name that a mail program
// would open as if it were whole.
pub fn file_name(number: Int, message: Message) -> Text {
  "message-{number.zero_pad(3)}.{if message.is_finished { "eml" } else { "partial" }}"
}

pub fn describe_offers(offers: [Offer]) -> Text {
  var text = ""
  for at, offer in offers {
    list = if offer.entries.is_empty() { "none" } else { offer.entries.join(", ") }
    label = if at == 0 { "Extensions offered" } else { "Extensions offered later" }
    text.add("{label}: {printf.replace_control_chars(list)}\n")
  }

  text
}

pub fn describe_transaction(number: Int, transaction: Transaction) -> Text {
  verdicts = outcomes.judge(transaction)
  heading(number, transaction) + recipient_table(verdicts) + summary(verdicts)
}

fn heading(number: Int, transaction: Transaction) -> Text {
  sender = match transaction.sender {
    some(request) => "from {bracketed(request.address)}"
    none => "with no MAIL command"
  }

  file = match transaction.message {
    some(message) if not message.is_logged => "the text wasn't logged"
    some(message) => "{file_name(number, message)}, {message.bytes.size.with_noun("byte")}"
    none => "no text was seen"
  }

  "Message {number} {sender}: {file}\n"
}

// A longer address overflows its column, so that it can't widen every other row.
const max_address_width = 48

fn recipient_table(verdicts: [Verdict]) -> Text {
  if verdicts.is_empty() { return "" }
  widths = verdicts.map(verdict => unicode.display_width(bracketed(verdict.address)))
  width = (widths + ["RECIPIENT".size]).filter(it => it <= max_address_width).max()
    else panic("the heading fits")

  var text = row("RECIPIENT", width, "OUTCOME", "STAGE", "REPLY")
  for verdict in verdicts {
    reply = if verdict.reply is some(reply) { quote(reply) } else { "-" }
    text.add(
      row(bracketed(verdict.address), width, verdict.outcome.name, verdict.stage.name, reply)
    )
  }

  text
}

fn row(address: Str, width: Int, outcome: Str, stage: Str, reply: Str) -> Text {
  padding = " ".repeat(max(width - unicode.display_width(address), 0))
  "  {address}{padding}  {outcome.pad_end(9)}  {stage.pad_end(7)}  {reply}\n"
}

fn summary(verdicts: [Verdict]) -> Text {
  if verdicts.is_empty() { return "  No recipients were named.\n" }
  accepted = verdicts.count(verdict => verdict.outcome == :accepted)
  var text = "  Accepted for {accepted.with_commas()} of {verdicts.size.with_noun("recipient")}"
  for outcome in Outcome.all {
    count = verdicts.count(verdict => verdict.outcome == outcome)
    if outcome != :accepted and count > 0 { text.add(", {count.with_commas()} {outcome.name}") }
  }

  text + ".\n"
}

fn bracketed(address: Str) -> Text { "<{printf.replace_control_chars(address)}>" }

// Puts a whole reply on one line.
fn quote(reply: Reply) -> Text {
  printf.replace_control_chars("{reply.code} {reply.texts().join(" ")}".trim())
}
