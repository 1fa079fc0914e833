// Compares what the program makes of a transcript with what the player did, and with two files.
import sim
import ../problems
import ../transcript_helpers { notes, with_summary }
import ./logger { Logger, Try, entries_of }
import ./player { Answer, Logging, Plan, RecipientPlan }

test "a transcript's sessions give every outcome and every message" (first: Try, second: Try) {
  var logger = Logger {}
  for attempt in [first, second] { logger.add(attempt, entries_of(attempt.played(), attempt)) }
  unpacked = logger.unpack()
  expect unpacked == logger.expected
  for at, attempt in [first, second] {
    played = attempt.played()
    expect unpacked[at].mail.rows == played.rows and unpacked[at].mail.saved == played.saved
  }
}

// A stand-in follows its 354, so the client has to wait for that. If it waits for nothing else,
// an odd command ahead of the stand-in's reply would make that line text (NOTES.md). So could the
// lines after a chunk's lone dot, if the replies happened to fit them.
fn with_room_for_stand_ins(attempt: Try) -> Try {
  if attempt.pace == :in_turn { return attempt }
  var plans = copy attempt.plans
  for edit plan in plans {
    plan.lingers = false
    if plan.before is :unknown_command { plan.before = :nothing }
    if plan.method is :with_data(spelling, go_ahead) {
      if spelling == :sloppy { plan.method = :with_data(:usual, go_ahead) }
    } else if plan.lines.find_where(line => line is :dot | :dots) is some(at) {
      plan.lines.truncate(at + 1)
    }
  }

  Try { ..attempt, plans, pace: :batched }
}

test "a text that's left out changes no row, and no other message" (
  first: Try,
  second: Try,
  logging: [Logging; 8],
) {
  attempts = [with_room_for_stand_ins(first), with_room_for_stand_ins(second)]
  var logger = Logger {}
  for attempt in attempts {
    logger.add(attempt, entries_of(attempt.played(logging: logging), attempt))
  }

  unpacked = logger.unpack()
  expect unpacked.map(it => it.first_line) == logger.expected.map(it => it.first_line)
  for at, attempt in attempts {
    mail = unpacked[at].mail
    with_text = attempt.played()
    expect mail.rows == with_text.rows and mail.offers == with_text.offers
    expect mail.saved == attempt.played(logging: logging).saved
    expect unpacked[at].warnings.map(it => it.kind)
      == with_text.doubts.map(_ => problems.Kind.maybe_delivered)
  }
}

// A session that sends a message for Ann, and then the plan in one batch.
fn after_first_message(answer: Answer, plan: Plan) -> Try {
  first = Plan {
    ..plan,
    before: :nothing,
    sender: :yes,
    recipients: [RecipientPlan { name: :ann, answer: :yes }],
    method: :with_data(:usual, :yes),
    last: answer,
  }

  Try {
    opening: :extended,
    plans: [first, plan],
    refusal: 550,
    pace: :batched,
    style: :plain,
    is_announced: false,
    has_notes: false,
    ends_chunks: true,
  }
}

test "a stand-in that's answered at once is found, or has a warning" (
  answer: Answer,
  plan: Plan,
  is_hung_up: Bool,
) {
  attempt = after_first_message(answer, plan)
  logging = [Logging.left_out]
  turn = attempt.played(logging: logging).stand_in_turns[0]
  played = attempt.played(if is_hung_up { turn + Sim.below(5) } else { none }, logging)
  entries = entries_of(played, attempt, awaits_stand_ins: true)
  line = 1 + (entries.find_where(it => it.text.ends_with("lines sent")) else panic("it's there"))
  expect not entries[line].is_client

  var logger = Logger {}
  logger.add(attempt, entries)
  unpacked = logger.unpack()[0]
  mail = unpacked.mail
  if unpacked.warnings.first_where(it => it.kind == :maybe_stand_in) is some(warning) {
    expect warning.line == line and mail.saved[0].number == 1
  } else {
    expect mail.rows == played.rows and mail.saved == played.saved
  }
}

test "a text that opens with a stand-in's words is read as two files would be" (
  first: Try,
  second: Try,
) {
  entries = entries_of(first.played(logging: first.plans.map(_ => Logging.lookalike)), first)
  text = if Sim.below(3) == 0 { "wrapped" } else { sim.one_of(notes) }
  var logger = Logger {}
  logger.add(first, entries, (1 + Sim.below(entries.size), text))
  logger.add(second, entries_of(second.played(), second))
  expect logger.unpack() == logger.expected
}

test "a session that's dropped or hung up on leaves the next one as it is" (
  first: Try,
  second: Try,
  is_hung_up: Bool,
) {
  hang_up_at = 1 + Sim.below(first.played().replies.size - 1)
  entries = entries_of(first.played(if is_hung_up { hang_up_at } else { none }), first)
  kept = if is_hung_up { entries[..] } else { entries[..2 + Sim.below(entries.size - 2)] }
  var logger = Logger {}
  logger.add(first, kept)

  // If nothing marks the new connection, its greeting would answer a STARTTLS that's left waiting.
  asked = kept.count(it => it.is_client and it.text == "STARTTLS" and not it.is_in_message)
  answered = kept[2..].count(it => not it.is_client and it.text.starts_with("220 "))
  next = Try {
    ..second,
    is_announced: second.is_announced or (asked > answered and not is_hung_up),
  }

  logger.add(next, entries_of(next.played(), next))
  expect logger.unpack() == logger.expected
}

test "an unmarked line is skipped, or ends the reading of its own session" (
  first: Try,
  second: Try,
) {
  entries = entries_of(first.played(), first)
  text = if Sim.below(3) == 0 { "wrapped" } else { sim.one_of(notes) }
  var logger = Logger {}
  logger.add(first, entries, (1 + Sim.below(entries.size - 1), text))
  logger.add(second, entries_of(second.played(), second))
  expect logger.unpack() == logger.expected
}

test "no damaged byte in a transcript makes the program panic" (
  attempt: Try,
  logging: List<Logging>,
  byte: u8,
) {
  var logger = Logger {}
  logger.add(attempt, entries_of(attempt.played(logging: logging), attempt))
  var text = logger.lines.join("\n").into_bytes()
  text[Sim.below(text.size)] = byte
  with_summary(text, _ => {})
}
