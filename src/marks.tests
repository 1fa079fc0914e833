import ./helpers { unwire }

fn sides(transcript: Str) -> (Text, Text) {
  lines = parse(transcript)
  (unwire(wire_of(lines, :client)), unwire(wire_of(lines, :server)))
}

test "the client's text loses one space, and keeps its dots" {
  mark = "{each("", "   ")}{each("C:", "->", "~>")}"
  expect sides("{mark} ..a \n{mark}\n{mark} \n{mark}   b\n{mark} S: 220\n")
    == ("..a |||  b|S: 220|", "")
}

test "the server's text loses all its leading spaces" {
  mark = "{each("", "   ")}{each("S:", "<-", "<**", "<~", "<~*")}"
  expect sides("{mark} 250-a\n{mark}   250  b\n{mark}\n") == ("", "250-a|250  b||")
}

test "every line ends with CR LF, except a last one that has no line end" {
  expect sides("C: a\nC: b\r\nC:\r\nC: c\r\r\nC: d\re\nS: 250\r\nC: .")
    == ("a|b||c\r|d\re|.", "250|")
  expect sides("C: .\r") == (".\r", "")
}

test "a mark has only spaces before it, and a space or the line's end after it" {
  line = each(`C:\mail>`, "C:MAIL", "C:\tMAIL", "\tC: a", "c: a", "<* 550", "<-- 250", "1 S: 220")
  expect parse(line) is [:stray]
}

test "unmarked lines are told apart by how they start" {
  expect parse(each("Connected to mx\n", "=== Connected to mx.\r\n")) is [:connection]
  expect parse(each("\n", "\r\n", "===\n", "=== Connection closed\n", "*** a\n")) is [:note]
  expect parse(each(" \n", " === a\n", "== a\n", "Connected today\n", "* Connected to mx\n"))
    is [:stray]
}

const bom = "\u{feff}"

table Sample | text: Str {
  command    | "C: NOOP"
  indented   | " -> NOOP"
  reply      | "S: 220 mx"
  connection | "Connected to mx"
  note       | "=== slow"
  empty      | ""
}

test "a byte order mark at the very start changes no line" (samples: List<Sample>) {
  transcript = samples.map(sample => Text(sample.text)).join(each("\n", "\r\n"))
  expect parse(bom + transcript) == parse(transcript)
}

test "a byte order mark anywhere but at the very start is kept" (sample: Sample) {
  expect parse("{bom}{bom}{sample.text}") is [:stray]
  expect parse("\n{bom}{sample.text}") is [:note, :stray]
  expect sides("C: {bom}{sample.text}").0 == bom + sample.text
}
