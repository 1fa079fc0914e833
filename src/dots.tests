fn finished(bytes: [u8], wire_size: Size) -> Body { Body { bytes, wire_size, is_finished: true } }

test "a message ends at its lone dot" {
  expect read_body("a\r\nQUIT\r\n.\r\nRSET\r\n.\r\n", :crlf) == finished("a\r\nQUIT\r\n", 12)
  expect read_body(".\r\nQUIT\r\n", :crlf) == finished("", 3)
}

test "one leading dot is removed, and no other" {
  expect read_body("..\r\n...\r\n.a..\r\n.\r\n", :crlf) == finished(".\r\n..\r\na..\r\n", 18)
}

test "a bare LF or CR neither starts a line nor ends a message" {
  text = each("a\n.\nb\r\n", "a\n.\r\nb\r\n", "a\r.\r\nb\r\n", "a\n..b\r\n")
  expect read_body("{text}.\r\n", :crlf) == finished(text, text.size + 3)
  expect read_body("a\r\n.\nb\r\n.\r\n", :crlf) == finished("a\r\n\nb\r\n", 11)
}

test "a file without CRs has its lines ended by LF" {
  expect read_body("a\n..\n.\nQUIT\n", :lf) == finished("a\n.\n", 7)
}

test "a message without the whole of its last line is unfinished" {
  wire = each("", "a", "a\r\n", "a\r\n.", "a\r\n.\r")
  body = read_body(wire, :crlf)
  expect not body.is_finished and body.wire_size == wire.size
}
