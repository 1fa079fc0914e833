fn codes(wire: Str) -> List<Int> { parse(wire).all.map(reply => Int(reply.code)) }

test "a multiline reply counts once" {
  parsed = parse("220 hello\r\n250-mx\r\n250-SIZE 9\r\n250 PIPELINING\r\n550 no\r\n")
  expect parsed.all.map(reply => (Int(reply.code), Int(reply.line)))
    == [(220, 1), (250, 2), (550, 5)]
  expect parsed.all[1].texts() == ["mx", "SIZE 9", "PIPELINING"]
  expect parsed.unreadable_line is none
}

test "a reply needs no text, no CR and no final line end" {
  expect codes("250\r\n250-\n250\n221 bye") == [250, 250, 221]
  expect parse("250\r\n").all[0].texts() == [""]
}

test "blank lines at the end aren't damage" {
  expect parse(each("", "221 bye\r\n\r\n")).unreadable_line is none
}

test "reading stops at the first reply that isn't whole" {
  damage = each("250-a\r\n", "250-a\r\n550 b\r\n", "25", "2500 a\r\n", "650 a\r\n", "\r\n250 a\r\n")
  parsed = parse("220 hello\r\n{damage}")
  expect parsed.all.size == 1 and parsed.unreadable_line == 2
}

test "any bytes can follow a code" (text: List<u8>) {
  parsed = parse(concat(["250 ", text]))
  expect parsed.all[0].code == 250 and parsed.all[0].texts().size == 1
}
