// Compares what the program makes of two files with what the player really did.
import sim
import server/scenarios { read_file_bytes, run_command }
import ../end_to_end/runner { with_files }
import ../problems { Problem }
import ../session
import ./findings { Found, Mail, unpack }
import ./player { Credential, Fate, Plan, Play, Refusal, Row, Script, play }

fn truth_of(played: Play) -> Found {
  Found {
    mail: Mail { offers: played.offers, rows: played.rows, saved: played.saved },
    warnings: played.doubts.map(line => Problem { kind: :maybe_delivered, side: :client, line }),
  }
}

// Damage may hide outcomes and the later recipients, but it mustn't invent, move or change any.
// The reply at the end of a file may have lost some of its text.
fn expect_nothing_false(found: Found, played: Play) {
  expect_true_messages(found, played)
  expect found.mail.offers.all(offer => played.offers.any(real => {
    offer == real or (found.faults().has(:cut_reply) and real.starts_with(offer))
  }))

  expect found.doubts().all(line => played.doubts.has(line))
  expect found.mail.rows.size <= played.rows.size
  for at, row in found.mail.rows {
    real = played.rows[at]
    expect row == Row { ..real, fate: row.fate }
    if row.fate.outcome == "unknown" {
      expect row.fate.reply == "-"
    } else {
      expect row.fate
        == Fate { ..real.fate, reply: real.fate.reply.first_bytes(row.fate.reply.size) }
    }
  }
}

// The last message may be cut short, even between the CR and the LF that follow its lone dot.
fn expect_true_messages(found: Found, played: Play) {
  expect found.mail.saved.size <= played.saved.size
  for at, saved in found.mail.saved {
    real = played.saved[at]
    if saved.is_finished or at < found.mail.saved.size - 1 {
      expect saved == real
    } else {
      expect saved.number == real.number and concat([real.bytes, "\r"]).starts_with(saved.bytes)
    }
  }
}

test "a sound session gives every outcome and every message" (script: Script, refusal: Refusal) {
  played = play(script, refusal: refusal)
  expect unpack(played.client, played.server()) == truth_of(played)
}

test "a missing greeting costs no outcome and no message" (script: Script) {
  played = play(script)
  expect unpack(played.client, played.replies[1..].join("")) == truth_of(played)
}

test "a 421 at any point costs no outcome and no message" (script: Script) {
  played = play(script, hang_up_at: Sim.below(play(script).replies.size))
  expect unpack(played.client, played.server()) == truth_of(played)
}

test "the command prints every outcome and saves every message" (
  first: Plan,
  second: Plan,
  has_lf_alone: Bool,
) with scenarios {
  played = play(Script { plans: [first, second], has_lf_alone })
  with_files([("c", played.client), ("s", played.server())], () => {
    result = run_command("c s out")
    expect result.exit_code == if played.doubts == [] { 0 } else { 1 }
    expect result.stderr.lines().map(line => Text(line.cut_text(": this last chunk").0))
      == played.doubts.map(line => "smtp-unpack: c:{line}")
    table_rows = result.stdout.lines().filter(line => line.starts_with("  <"))
    expect table_rows.map(line => line.words().list().join(" ")) == played.rows.map(
      row => "<{row.address}> {row.fate.outcome} {row.fate.stage} {row.fate.reply}"
    )
    expect not result.stdout.contains(Credential.secret.text)
    for number in 1..=2 {
      for (ending, is_finished) in [("eml", true), ("partial", false)] {
        saved =
          played.saved.first_where(it => it.number == number and it.is_finished == is_finished)
        expect read_file_bytes("out/message-00{number}.{ending}") == saved?.bytes
      }
    }
  })
}

test "a client's file that's cut short says nothing false" (script: Script) {
  played = play(script)
  start = "EHLO pc{played.eol}".size
  found = unpack(played.client[..start + Sim.below(played.client.size - start)], played.server())
  expect_nothing_false(found, played)
}

test "a server's file that's cut short says nothing false" (script: Script) {
  played = play(script)
  server = played.server()
  found = unpack(played.client, server[..3 + Sim.below(server.size - 3)])
  expect_nothing_false(found, played)
  if found.faults() == [] { expect found == truth_of(played) }
}

test "files that end together are reported if that's in a transaction" (script: Script) {
  played = play(script)
  pause = sim.one_of(played.pauses[1..])
  found = unpack(played.client[..pause.client_size], played.replies[..pause.reply_count].join(""))
  expect_nothing_false(found, played)

  // No readable command follows a STARTTLS that comes last, so that's reported as encrypted.
  is_encrypted = played.replies[pause.reply_count - 1].starts_with("220")
  expect (found.faults() != []) == (pause.is_in_transaction or is_encrypted)
}

test "files that are both cut anywhere leave nothing unknown without a warning" (script: Script) {
  played = play(script)
  server = played.server()
  start = played.pauses[1].client_size
  found = unpack(
    played.client[..start + Sim.below(played.client.size - start)],
    server[..3 + Sim.below(server.size - 3)],
  )
  expect_nothing_false(found, played)
  if found.faults() == [] {
    expect found.mail.rows.all(row => row.fate.outcome != "unknown")
    expect found.mail.saved == played.saved[..found.mail.saved.size]
  }
}

// A DATA that may be a second try is read as one, so a message that opens with that line loses it.
fn drop_opening_data(edit played: Play, found: Found) {
  for at, saved in found.mail.saved {
    if saved == played.saved[at] { continue }
    rest = played.saved[at].bytes.trim_start().strip_prefix("DATA{played.eol}")
      else panic("it opens with DATA")
    played.saved[at].bytes = copy rest
    return
  }
}

type Mishap = lost | repeated

// Loses or repeats one reply between the greeting and the goodbye. Returns the server's file
// without that goodbye, and the reply.
fn server_after(played: Play, mishap: Mishap) -> (Text, Text) {
  var replies = copy played.replies[..played.replies.size - 1]
  at = 1 + Sim.below(replies.size - 1)
  match mishap {
    :lost => _ = replies.remove(at)
    :repeated => replies.insert(at, copy replies[at])
  }

  (replies.join(""), played.replies[at])
}

test "a reply that's lost or repeated says nothing false" (script: Script, mishap: Mishap) {
  var played = play(script)
  (server, reply) = server_after(played, mishap)
  found = unpack(played.client, server + played.replies[played.replies.size - 1])

  // Without its challenge, an empty credential is a blank line, which a server needn't answer.
  if mishap == :lost and reply.starts_with("334") and found == truth_of(played) { return }
  expect found.faults() != []
  if mishap == :repeated and found.faults().has(:unclear_retry) {
    drop_opening_data(edit played, found)
  }

  expect_nothing_false(found, played)
}

test "without the 221, a lost or repeated reply gives a warning or changes nothing" (
  script: Script,
  mishap: Mishap,
) {
  played = play(script)
  found = unpack(played.client, server_after(played, mishap).0)
  expect found.faults() != [] or found == truth_of(played)
}

test "without the 221, a repeated reply still says nothing false" (script: Script) {
  var played = play(script)
  found = unpack(played.client, server_after(played, :repeated).0)
  if found.faults().has(:unclear_retry) { drop_opening_data(edit played, found) }
  expect_nothing_false(found, played)
}

type WrongGoodbye = Int where 200 <= it <= 599 and it is not 221 | 421

test "a wrong reply to QUIT costs all that came after the last 354, and no more" (
  script: Script,
  code: WrongGoodbye,
) {
  played = play(script)
  replies = played.replies[..played.replies.size - 1]
  ending = each("", "221 bye{played.eol}", "421 bye{played.eol}")
  found = unpack(played.client, "{replies.join("")}{code} bye{played.eol}{ending}")
  expect found.faults().any(kind => kind.message().contains("QUIT"))
  expect_nothing_false(found, played)

  // A reply's text starts with its position, as in "250 #7.".
  last_go_ahead = replies.find_last_where(reply => reply.starts_with("354")) else 0
  for at, real in played.rows {
    position = real.fate.reply.cut('#').1?.cut('.').0.to_int()
    if position is some(n) and n < last_go_ahead {
      expect found.mail.rows[at] == real
    } else if found.mail.rows.get(at) is some(row) {
      expect row.fate.reply == "-"
    }
  }

  // A server that merely has its own way to say goodbye loses no recipient and no message.
  if ending == "" and (code >= 400 or code == 250) {
    expect found.mail.rows.size == played.rows.size and found.mail.saved == played.saved
  }
}

test "no damaged byte makes the program panic" (script: Script, in_client: Bool, byte: u8) {
  played = play(script)
  var client = copy played.client, server = played.server().into_bytes()
  edit side = if in_client { client } else { server }
  side[Sim.below(side.size)] = byte
  _ = unpack(client, server) catch session.NotSmtp { .. } { return }
}
