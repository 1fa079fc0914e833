// Where a transcript's chunks end, since the log ends its line after each.
import ./helpers { unwire, wire }
import ./transcript_helpers { messages_in, warnings_in }

test "a marked line that's empty is still a blank line after a chunk" {
  (chunk, found) = each(
    ("BDAT 0", "[] 554"),
    ("BDAT 2|C:", "[|] 554"),
    ("BDAT 2|C: hi", "[hi] 554"),
    ("BDAT 3|C: hi", "[hi\r] 554, split_line_end at 1"),
    ("BDAT 4|C: hi", "[hi|] 554"),
  )
  expect messages_in(wire("C: {chunk}|S: 250|C:|S: 500|C: BDAT 0 LAST|S: 554")) == found
}

test "a chunk may end with a CR that no LF follows" {
  expect messages_in(wire("C: BDAT 2|C: a\r|S: 250|C: BDAT 3 LAST|C: b|S: 250")) == "[a\rb|] 250"
}

test "a split line end doesn't hide that the session is cut short" {
  expect warnings_in(wire("C: BDAT 3|C: hi|S: 250"))
    == ["cut_transaction at 2", "split_line_end at 1"]
}

table Piece | text: Str {
  word      | "hi"
  space     | " "
  line_end  | "\r\n"
}

type ChunkSize = Int where 0 <= it <= 6

test "chunks are saved as they were sent, or the first to split a line end has a warning" (
  pieces: List<Piece>,
  sizes: List<ChunkSize>,
) {
  message = pieces.map(piece => Text(piece.text)).join("")
  var lines = List<Text>(), sent = 0, first_split: Int? = none
  for size in sizes {
    chunk = message[sent..].first_bytes(size)
    sent += chunk.size
    lines.push("C: BDAT {chunk.size}")
    if first_split is none and chunk.ends_with("\r") and sent < message.size {
      first_split = lines.size
    }

    for line in chunk.lines() { lines.push("C: {line}") }
    lines.push("S: 500")
  }

  rest = message[sent..]
  lines.push("C: BDAT {rest.size} LAST")
  for line in rest.lines() { lines.push("C: {line}") }

  // A chunk's last CR passes for part of the log's line end with the first, but not the second.
  line_end = each("\n", "\r\n")
  opening = "C: EHLO pc|S: 250-mx|S: 250 CHUNKING|".replace("|", line_end)
  found = messages_in(opening + (lines + ["S: 554", ""]).join(line_end))
  match first_split {
    none => expect found == "[{unwire(message)}] 554"
    some(line) => expect found.split_text(", ").has("split_line_end at {3 + line}")
  }
}
