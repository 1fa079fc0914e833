test "verbs are read in any case" {
  expect parse("EHLO pc") == :hello(true) and parse("helo pc") == :hello(false)
  expect parse(each("DATA", "data \r\n")) == :start_data
  expect parse("Rset") == :reset and parse("quit\r\n") == :quit
  expect parse(each("NOOP", "VRFY ann", "XFORWARD NAME=pc")) == :other
}

test "a line of a message isn't recognized" {
  expect parse(each("", ".", "Subject: hi", "X-Mailer: pc", "DATABASE")) == :unrecognized
}

test "an address is read without its brackets and parameters" {
  line = each(
    "RCPT TO:<Ann@x.org>",
    "rcpt to: <Ann@x.org> NOTIFY=NEVER\r\n",
    "RCPT TO:Ann@x.org NOTIFY=NEVER",
    "RCPT TO <Ann@x.org>",
    "RCPT <Ann@x.org>",
  )
  expect parse(line) == :recipient("Ann@x.org")
}

test "unusual addresses are kept as they were written" {
  address = each("", "jörg@x.org", `"a> b"@x.org`, `"a\">"@x.org`, `"a\\"@x.org`, "@hop:ann@x.org")
  expect parse("MAIL FROM:<{address}> SIZE=9") == :mail(address)
}

test "a line with a RCPT verb always names a recipient" (argument: List<u8>) {
  expect parse(concat(["RCPT ", argument])) is :recipient(_)
}

test "prose that starts with a verb isn't judged to be a command" {
  expect not is_command(each("Mail me the data", "Data is attached", "Quit it", "From: ann"))
  expect is_command(each("MAIL FROM:<>", "rcpt to:<ann>", "DATA\r", "EHLO pc"))
}

test "BDAT takes a count, and LAST or nothing" {
  expect parse("BDAT 007") == :start_chunk(Chunk { size: 7, is_last: false })
  expect parse("bdat 0 last\r") == :start_chunk(Chunk { size: 0, is_last: true })
  arguments = each("", "-1", "+1", "1 FIRST", "1 LAST LAST", "9223372036854775808", "9".repeat(30))
  expect parse("BDAT {arguments}") == :start_chunk(none)
}

test "a bare address keeps the letters that spell TO or FROM" {
  expect parse("RCPT tom@x.org") == :recipient("tom@x.org")
  expect parse("MAIL fromage@x.org") == :mail("fromage@x.org")
}

type Syllable = to | from | ann

test "an address comes out whole, however its command is spelled" (name: List<Syllable>) {
  address = "{name.map(it => Text(it.name)).join("")}@x.org"
  path = "{each(address, "<{address}>")}{each("", " SIZE=9")}"
  keyword = each("KEY:", "KEY: ", "KEY :", "KEY ", "")
  expect parse("RCPT {keyword.replace("KEY", "TO")}{path}") == :recipient(address)
  expect parse("MAIL {keyword.replace("KEY", "from")}{path}") == :mail(address)
}

table NameWord | text: Str {
  plain        | "Ann"
  accented     | "Jörg"
  mailbox      | "old@x"
  opening      | "<3"
  bracketed    | `"Bo <b>"`
  closing      | `"a> b"`
  assignment   | `"Bo x=y"`
  escaped      | `"a\" <b>"`
  backslash    | `"a\\"`
}

table Mailbox | text: Str {
  plain       | "ann@x.org"
  empty       | ""
  tagged      | "prvs=1=flo@x"
  routed      | "@hop:ann@x"
  bracketed   | `"a<b>"@x`
  spaced      | `"a b=c"@x`
}

table Parameter | text: Str {
  size          | "SIZE=9"
  flag          | "SMTPUTF8"
  nobody        | "AUTH=<>"
  original      | "ORCPT=rfc822;<old@x>"
  private       | "x-2=<a"
  quoted        | `X="a <b>"`
}

fn expect_address(path: Str, address: Str) {
  expect parse("RCPT TO:{path}\r\n") == :recipient(address)
  expect parse("MAIL FROM: {path}") == :mail(address)
}

test "an address comes out whole, whatever name or parameters come with it" (
  words: List<NameWord>,
  mailbox: Mailbox,
  parameters: List<Parameter>,
) {
  blank = each(" ", "\t")
  name = words.map(word => Text(word.text)).join(blank) + each("", blank)
  path = each("{name}<{mailbox.text}>", "<{name}<{mailbox.text}>>")
  expect_address(path + parameters.map(it => "{blank}{it.text}").join(""), mailbox.text)
}

test "an address with no brackets comes out whole too" (
  mailbox: Mailbox,
  parameters: List<Parameter>,
) {
  if mailbox == :empty { return }
  expect_address(mailbox.text + parameters.map(it => " {it.text}").join(""), mailbox.text)
}

test "only a later word that starts with a keyword and = is a parameter" {
  expect_address(each("a=b<ann@x>", "Ann =<ann@x>", "Ann a.b=<ann@x>", "A x=y <ann@x>"), "ann@x")
}

test "a quote that's escaped or never closed hides no brackets" {
  expect_address(each(`Ann 5" <ann@x>`, `"Ann\" <ann@x>`, `Ann \"<ann@x> X="`), "ann@x")
}

test "with no brackets, a quote that's never closed takes the rest of the line" {
  expect_address(`"a b@x SIZE=9`, `"a b@x SIZE=9`)
  expect_address(`a\"b@x SIZE=9`, `a\"b@x`)
}

test "with no pair of brackets, the address is the first word, or follows an opening bracket" {
  expect_address(each("ann@x Lee", "ann@x <3", "ann@x > <bo@x>", "<ann@x"), "ann@x")
  expect_address("<ann@x SIZE=9>", "ann@x SIZE=9")
}
