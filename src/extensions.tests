import ./helpers { wire }

fn offers(client: Str, server: Str) -> List<Text> {
  offers_in(session.read_session(wire(client), wire(server)).exchanges)
    .map(offer => offer.entries.join(","))
}

test "extensions are learned from each EHLO that succeeds" {
  expect offers("EHLO pc", "220|250-CHUNKING|250-size 10|250-Auth plain|250 ")
    == ["SIZE 10,AUTH plain"]
  expect offers("EHLO pc|HELO pc", "220|502-no|502 SIZE|250-mx|250 SIZE") == [""]
  expect offers("EHLO pc|EHLO pc|EHLO pc", "220|250-mx|250 DSN|250-mx|250 DSN|250 mx")
    == ["DSN", ""]
}

test "no extensions are learned from a reply that was dropped" {
  expect offers("EHLO pc|MAIL FROM:<me>|DATA|.", "220|250-sender|250 is fine|354|250") == []
}
