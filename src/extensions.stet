// The extensions that a server offers in its reply to EHLO (RFC 5321, section 4.1.1.1).
import ./replies { Reply }
import ./session { Exchange }

// Each entry is a keyword in capitals, with any parameters, as in "SIZE 1000".
pub data Offer { entries: List<Text> = [] }

// Returns one offer for each time that the extensions changed.
pub fn offers_in(exchanges: [Exchange]) -> List<Offer> {
  var offers = exchanges.filter_map(exchange => {
    :command(:hello(is_extended)) = exchange.sent else return none
    offer_in(exchange.reply, is_extended)
  })

  offers.dedup()
  offers
}

// A successful HELO withdraws the extensions, and a refused greeting changes nothing.
pub fn offer_in(answer: Reply?, is_extended: Bool) -> Offer? {
  reply = try answer
  if not reply.is_success() { return none }
  if not is_extended { return Offer {} }

  // The first line is the server's name, even if that happens to be "CHUNKING".
  Offer { entries: reply.texts()[1..].filter(text => not text.is_empty()).map(as_entry) }
}

fn as_entry(text: Text) -> Text {
  keyword = text.cut(' ').0
  keyword.upper_ascii() + text[keyword.size..]
}

pub fn Offer.has(self, keyword: Str) -> Bool { @entries.any(entry => entry.cut(' ').0 == keyword) }
