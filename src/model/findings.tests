// Puts what the program makes of a session into the player's terms, so that the two can be
// compared.
import ../extensions { Offer }
import ../outcomes
import ../problems { Problem }
import ../session
import ../transactions { Transaction }
import ../warnings
import ./player { Fate, Row, Saved }

// What a session comes to, apart from its warnings.
pub data Mail { offers: List<Text> = [], rows: List<Row> = [], saved: List<Saved> = [] }

pub fn mail_in(offers: [Offer], all: [Transaction]) -> Mail {
  var mail = Mail { offers: offers.map(offer => offer.entries.join(" ")) }
  for at, transaction in all {
    number = at + 1
    sender = transaction.sender?.address else ""
    for verdict in outcomes.judge(transaction) {
      mail.rows.push(Row { number, sender, address: verdict.address, fate: fate_in(verdict) })
    }

    if transaction.message is some(message) and message.is_logged {
      mail.saved.push(Saved { number, bytes: message.bytes, is_finished: message.is_finished })
    }
  }

  mail
}

fn fate_in(verdict: outcomes.Verdict) -> Fate {
  reply = verdict.reply.map(it => Text("{it.code} {it.texts().join(" ")}".trim())) else "-"
  Fate { outcome: verdict.outcome.name, stage: verdict.stage.name, reply }
}

// What the program makes of two files.
pub data Found { mail: Mail, warnings: List<Problem> }

pub fn unpack(client: [u8], server: [u8]) -> Found {
  parsed = session.read_session(client, server)
  all = transactions.group(parsed.exchanges)
  mail = mail_in(extensions.offers_in(parsed.exchanges), all)
  Found { mail, warnings: warnings.about_files(client, parsed, all) }
}

// The lines of the warnings that mail may have been delivered.
pub fn Found.doubts(self) -> List<Int> {
  @warnings.filter(it => it.kind == :maybe_delivered).map(it => Int(it.line))
}

// All the other warnings, which a sound session never gets.
pub fn Found.faults(self) -> List<problems.Kind> {
  @warnings.map(it => it.kind).filter(kind => kind != :maybe_delivered)
}
