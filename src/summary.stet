// Puts a transcript's sessions together for the output, with their messages in one list.
import ./extensions { Offer }
import ./transactions { Transaction }
import ./transcript { Reading }
import ./warnings { Warning }

// One session's place in the output. Its transactions are the summary's `start..end`.
pub data Section {
  first_line: Size,
  is_readable: Bool,
  offers: List<Offer>,
  start: Size,
  end: Size,
}

pub data Summary {
  sections: List<Section> = [],
  transactions: List<Transaction> = [],
  warnings: List<Warning> = [],
}

pub fn summarize(readings: [Reading]) -> Summary {
  // Each session has the transactions of its own exchanges, and no others.
  claim result.sections.size == readings.size
  claim every at, section in result.sections {
    section.start <= section.end <= result.transactions.size and match readings[at].session {
      some(found) =>
        result.transactions[section.start..section.end] == transactions.group(found.exchanges)
      none => section.start == section.end
    }
  }

  var summary = Summary {}
  for reading in readings {
    all = if reading.session is some(found) { transactions.group(found.exchanges) } else { [] }
    start = summary.transactions.size
    summary.warnings.append(warnings.about_transcript(reading, all))
    summary.transactions.append(all)
    summary.sections.push(Section {
      first_line: reading.part.first_line,
      is_readable: reading.session is not none,
      offers: reading.session.map(found => extensions.offers_in(found.exchanges)) else [],
      start,
      end: summary.transactions.size,
    })
  }

  summary
}
