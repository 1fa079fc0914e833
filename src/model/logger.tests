// Writes the player's sessions as a transcript, and notes what each would give as two files.
import ../summary { Summary }
import ../transcript_helpers { notes, with_summary }
import ../warnings { Warning }
import ./findings { Mail, mail_in }
import ./player { Logging, Opening, Plan, Play, Refusal, Script, play }

// How long the client goes on before it reads its replies.
pub type Pace = in_turn | batched | never_waits

pub table Style | client: Str | server: Str | failure: Str {
  plain         | "C: "       | "S: "       | "S: "
  swaks         | " -> "      | "<-  "      | "<** "
  in_tls        | " ~> "      | "<~  "      | "<~* "
}

pub data Try {
  opening: Opening,
  plans: List<Plan>,
  refusal: Refusal,
  pace: Pace,
  style: Style,
  is_announced: Bool,  // Whether a "Connected to" line comes first.
  has_notes: Bool,
  ends_chunks: Bool,  // Whether the log ends its line after a chunk, though the client didn't.
}

// A marked line, and whether the place just after it is inside a message.
pub data Entry {
  is_client: Bool,
  text: Text,
  line_end: Text = "\r\n",  // The one that was really sent, if any.
  is_in_message: Bool,
}

// A transcript can't show a bare LF, so the lines that have one give way to others, and no chunk
// starts with one.
pub fn Try.played(self, hang_up_at: Int? = none, logging: [Logging] = []) -> Play {
  var plans = copy @plans
  for edit plan in plans {
    for edit line in plan.lines {
      if line is :smuggled | :half_bare { line = :start_tls }
    }
  }

  play(
    Script { opening: @opening, plans, has_lf_alone: false },
    hang_up_at,
    splits_line_ends: false,
    logging: logging,
    refusal: @refusal,
  )
}

// With `awaits_stand_ins`, the client waits for each stand-in's reply, whatever its pace.
pub fn entries_of(played: Play, attempt: Try, awaits_stand_ins: Bool = false) -> List<Entry> {
  pace = attempt.pace
  var entries = List<Entry>(), sent = 0, heard = 0
  for at, pause in played.pauses {
    is_last = at == played.pauses.size - 1
    is_needed = played.replies[at][..3] is "220" | "334" | "354"
    waits = at == 0
      or is_last
      or pace == :in_turn
      or (pace == :batched and is_needed)
      or (awaits_stand_ins and played.stand_in_turns.has(at))
    end = if attempt.ends_chunks { pause.client_size } else { played.client.size }
    while sent < pause.client_size { entries.push(next_sent(played, edit sent, end, heard)) }
    while waits and heard < pause.reply_count {
      heard += 1
      for text in played.replies[heard - 1].lines() {
        entries.push(Entry {
          is_client: false,
          text,
          is_in_message: is_in_body(played, sent, heard),
        })
      }
    }
  }

  while sent < played.client.size {
    entries.push(next_sent(played, edit sent, played.client.size, heard))
  }

  entries
}

fn next_sent(played: Play, edit sent: Int, end: Int, heard: Int) -> Entry {
  text = played.client[sent..end].cut('\r').0.utf8_lossy()
  line_end = if sent + text.size == end { "" } else { "\r\n" }
  sent += text.size + line_end.size
  Entry { is_client: true, text, line_end, is_in_message: is_in_body(played, sent, heard) }
}

fn is_in_body(played: Play, sent: Int, heard: Int) -> Bool {
  played.bodies.any(
    it => it.start < sent < it.end or (sent == it.start and heard >= it.reply_count)
  )
}

// What the program should make of one session, or what it did.
pub data Unpacked { first_line: Int, mail: Mail = Mail {}, warnings: List<Warning> = [] }

pub data Logger { lines: List<Text> = [], expected: List<Unpacked> = [] }

// `unmarked` is a line to put before the entry at that position.
pub fn Logger.add(edit self, attempt: Try, entries: [Entry], unmarked: (Int, Str)? = none) {
  if attempt.is_announced { @lines.append(["$ swaks", "=== Connected to mx."]) }
  first_line = @lines.size + 1
  var client = "", server = "", client_lines = List<Int>(), server_lines = List<Int>()
  var broken_at: Int? = none
  for at, entry in entries {
    if unmarked is some((place, text)) and place == at {
      @lines.push(text)
      if text == "wrapped" or entries[at - 1].is_in_message { broken_at = @lines.size }
    }

    style = attempt.style
    mark = if entry.is_client {
      style.client
    } else if entry.text < "4" {
      style.server
    } else {
      style.failure
    }

    @lines.push("{mark}{entry.text}")
    if broken_at is none {
      edit side = if entry.is_client { client } else { server }
      edit numbers = if entry.is_client { client_lines } else { server_lines }

      // A warning is about the command that follows a chunk in the file's line.
      if side != "" and not side.ends_with("\n") { _ = numbers.pop() }
      side.add("{entry.text}{entry.line_end}")
      numbers.push(@lines.size)
    }

    if attempt.has_notes and not entry.is_in_message { @lines.push(notes[at % notes.size]) }
  }

  var unpacked = as_two_files(first_line, client, server, client_lines, server_lines)
  if broken_at is some(line) { unpacked.warnings.push(Warning { kind: :no_mark, line }) }
  @expected.push(unpacked)
}

// Reads the two sides as files, and moves each warning to its line of the transcript.
fn as_two_files(
  first_line: Int,
  client: Str,
  server: Str,
  client_lines: [Int],
  server_lines: [Int],
) -> Unpacked {
  if client == "" {
    // The model's greeting has two lines.
    if server_lines.size != 1 { return Unpacked { first_line } }
    return Unpacked { first_line, warnings: [Warning { kind: :not_smtp, line: first_line }] }
  }

  found = findings.unpack(client, server)
  last_line = max(client_lines[client_lines.size - 1], server_lines[server_lines.size - 1])
  moved = found.warnings.map(problem => {
    numbers = if problem.side == :client { client_lines } else { server_lines }
    Warning { kind: problem.kind, line: numbers.get(problem.line - 1) else last_line }
  })

  Unpacked { first_line, mail: found.mail, warnings: moved }
}

pub fn Logger.unpack(self) -> List<Unpacked> {
  text = @lines.map(line => "{line}\n").join("").replace("\n", each("\n", "\r\n"))
  with_summary(text, sessions_in)
}

fn sessions_in(summary: Summary) -> List<Unpacked> {
  var all = summary.sections.map(section => Unpacked {
    first_line: section.first_line,
    mail: mail_in(section.offers, summary.transactions[section.start..section.end]),
  })

  for warning in summary.warnings {
    edit unpacked =
      all.last_where(it => it.first_line <= warning.line) else panic("it has a session")
    unpacked.warnings.push(warning)
  }

  all
}
