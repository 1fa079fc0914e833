test "verbs are read in any case" {
  expect parse("EHLO pc") == :hello(true) and parse("helo pc") == :hello(false)
  expect parse(each("DATA", "data \r\n")) == :start_data
  expect parse("Rset") == :reset and parse("quit\r\n") == :quit
  expect parse(each("NOOP", "VRFY ann", "XFORWARD NAME=pc")) == :other
}

test "a line of a message isn't recognized" {
  expect parse(each("", ".", "Subject: hi", "X-Mailer: pc", "DATABASE")) == :unrecognized
}

test "an address is read without its brackets and parameters" {
  line = each(
    "RCPT TO:<Ann@x.org>",
    "rcpt to: <Ann@x.org> NOTIFY=NEVER\r\n",
    "RCPT TO:Ann@x.org NOTIFY=NEVER",
    "RCPT TO <Ann@x.org>",
    "RCPT <Ann@x.org>",
  )
  expect parse(line) == :recipient("Ann@x.org")
}

test "unusual addresses are kept as they were written" {
  address = each("", "jörg@x.org", `"a> b"@x.org`, `"a\">"@x.org`, `"a\\"@x.org`, "@hop:ann@x.org")
  expect parse("MAIL FROM:<{address}> SIZE=9") == :mail(address)
}

test "a line with a RCPT verb always names a recipient" (argument: List<u8>) {
  expect parse(concat(["RCPT ", argument])) is :recipient(_)
}

test "prose that starts with a verb isn't judged to be a command" {
  expect not is_command(each("Mail me the data", "Data is attached", "Quit it", "From: ann"))
  expect is_command(each("MAIL FROM:<>", "rcpt to:<ann>", "DATA\r", "EHLO pc"))
}

test "BDAT takes a count, and LAST or nothing" {
  expect parse("BDAT 007") == :start_chunk(Chunk { size: 7, is_last: false })
  expect parse("bdat 0 last\r") == :start_chunk(Chunk { size: 0, is_last: true })
  arguments = each("", "-1", "+1", "1 FIRST", "1 LAST LAST", "9223372036854775808", "9".repeat(30))
  expect parse("BDAT {arguments}") == :start_chunk(none)
}

test "a bare address keeps the letters that spell TO or FROM" {
  expect parse("RCPT tom@x.org") == :recipient("tom@x.org")
  expect parse("MAIL fromage@x.org") == :mail("fromage@x.org")
}

type Syllable = to | from | ann

test "an address comes out whole, however its command is spelled" (name: List<Syllable>) {
  address = "{name.map(it => Text(it.name)).join("")}@x.org"
  path = "{each(address, "<{address}>")}{each("", " SIZE=9")}"
  keyword = each("KEY:", "KEY: ", "KEY :", "KEY ", "")
  expect parse("RCPT {keyword.replace("KEY", "TO")}{path}") == :recipient(address)
  expect parse("MAIL {keyword.replace("KEY", "from")}{path}") == :mail(address)
}
