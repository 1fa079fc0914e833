// The extensions that a server offers in its reply to EHLO (RFC 5321, section 4.1.1.1).
import ./replies { Reply }

// Each entry is a keyword in capitals, with any parameters, as in "SIZE 1000".
pub data Offer { entries: List<Text> = [] }

// The first line is the server's name, even if that happens to be "CHUNKING".
pub fn offered_in(reply: Reply) -> Offer {
  Offer { entries: reply.texts()[1..].filter(text => not text.is_empty()).map(as_entry) }
}

fn as_entry(text: Text) -> Text {
  keyword = text.cut(' ').0
  keyword.upper_ascii() + text[keyword.size..]
}

pub fn Offer.has(self, keyword: Str) -> Bool { @entries.any(entry => entry.cut(' ').0 == keyword) }
