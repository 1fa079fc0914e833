// smtp-unpack CLIENT SERVER FOLDER
// smtp-unpack --transcript FILE FOLDER
//
// Reads the two sides of SMTP sessions, saves their messages and prints each recipient's outcome.
// This is the only module that touches files.
import cli
import io
import system
import ./extensions { Offer }
import ./marks
import ./problems { Side }
import ./report
import ./session
import ./summary { Summary, summarize }
import ./transactions { Transaction }
import ./transcript
import ./warnings

// No file is replaced, renamed or removed. The only way to write one fails if its name is taken.
claim never uses files except [
  io.reader,
  io.Reader.read_all,
  io.Folder.open_or_create,
  io.Folder.lock,
  io.Folder.list_names,
  io.Folder.save_new,
]

// Saves the messages from an SMTP session, and lists what became of each recipient.
data Options {
  client: cli.File?,                  // all that the client sent
  server: cli.File?,                  // all that the server sent
  folder: cli.File?,                  // a new or empty folder for the messages
  transcript: (cli.File, cli.File)?,  // in place of those three, read both sides from FILE
}

Options is cli.Cli {
  client as "CLIENT",
  server as "SERVER",
  folder as "FOLDER",
  transcript as "--transcript FILE FOLDER"
}

data Sides { client: cli.File, server: cli.File }

fn Sides.name_of(self, side: Side) -> Str {
  match side {
    :client => @client.text()
    :server => @server.text()
  }
}

// The ways that a run can fail. Each one holds the message for the user.
type RunError = bad_input(Text) | write_failed(Text)

fn read_input(file: cli.File) -> List<u8> {
  io.reader(file.path()).read_all() catch e { fail RunError.bad_input(e.unquoted()) }
}

// Mail is private, so only its owner may read a saved message.
const owner_only = 0o600

fn save_messages(path: Path, all: [Transaction]) {
  // Only a text that was logged is saved, and under its own transaction's number.
  claim before io.Folder.save_new(_, name, bytes, mode, _) {
    mode == 0o600 and any at, transaction in all {
      transaction.message is some(message)
        and message.is_logged
        and message.bytes == bytes
        and name == report.file_name(at + 1, message)
    }
  }

  folder = io.Folder.open_or_create(path)

  // Files from another session would pass for this one's.
  _lock = folder.lock()
  if not folder.list_names().is_empty() { fail folder.error("", :not_empty) }

  for at, transaction in all {
    message = transaction.message else continue
    if not message.is_logged { continue }
    folder.save_new(report.file_name(at + 1, message), message.bytes, mode: owner_only)
  }
}

// Writes one session's tables. `earlier` counts the transactions of the sessions before it.
fn write_session(offers: [Offer], all: [Transaction], earlier: Size, add: fn([u8]) fails io.Error) {
  add(report.describe_offers(offers))
  if all.is_empty() { add("No messages were found.\n") }
  for at, transaction in all {
    if at > 0 or not offers.is_empty() { add("\n") }
    add(report.describe_transaction(earlier + at + 1, transaction))
  }
}

fn write_sessions(summary: Summary, add: fn([u8]) fails io.Error) {
  for at, section in summary.sections {
    if at > 0 { add("\n") }
    add("Session {at + 1}, at line {section.first_line}\n")
    if section.is_readable {
      all = summary.transactions[section.start..section.end]
      write_session(section.offers, all, section.start, add)
    } else {
      add("This session couldn't be read.\n")
    }
  }
}

fn save_and_print(
  folder: Path,
  all: [Transaction],
  write_tables: fn(fn([u8]) fails io.Error) fails io.Error,
) {
  save_messages(folder, all) catch e { fail RunError.write_failed(e.unquoted()) }
  io.with_stdout(write_tables) catch e {
    fail RunError.write_failed("the table is incomplete: {e.text()}")
  }
}

fn unpack_files(sides: Sides, folder: Path) -> u8 {
  client = read_input(sides.client)
  server = read_input(sides.server)
  found = session.read_session(client, server) catch session.NotSmtp { side } {
    fail RunError.bad_input(
      "{sides.name_of(side)}: this isn't the {side}'s side of an SMTP session"
    )
  }

  all = transactions.group(found.exchanges)
  offers = extensions.offers_in(found.exchanges)
  save_and_print(folder, all, add => write_session(offers, all, 0, add))

  problems = warnings.about_files(client, found, all)
  for problem in problems {
    _ = report_error(1, "{sides.name_of(problem.side)}:{problem.line}: {problem.kind.message()}")
  }

  if problems.is_empty() { 0 } else { 1 }
}

fn unpack_transcript(file: cli.File, folder: Path) -> u8 {
  text = read_input(file)
  lines = marks.parse(text)
  parts = transcript.split(lines)
  if parts.is_empty() {
    fail RunError.bad_input("{file.text()}: there are no marked lines")
  }

  readings = parts.map(part => part.read())
  summary = summarize(readings)
  save_and_print(folder, summary.transactions, add => write_sessions(summary, add))

  for warning in summary.warnings {
    _ = report_error(1, "{file.text()}:{warning.line}: {warning.kind.message_in_transcript()}")
  }

  if summary.warnings.is_empty() { 0 } else { 1 }
}

fn run(options: Options) -> u8 {
  if options.transcript is some((file, folder)) {
    if options.client is none { return unpack_transcript(file, folder.path()) }
    fail RunError.bad_input("too many arguments for --transcript FILE FOLDER (see --help)")
  }

  (some(client), some(server), some(folder)) = (options.client, options.server, options.folder)
    else fail RunError.bad_input(
      "too few arguments for CLIENT SERVER FOLDER: expected 3 (see --help)"
    )

  unpack_files(Sides { client, server }, folder.path())
}

// Prints the message on standard error, with any control characters escaped, and returns the code.
fn report_error(exit_code: u8, message: Str) -> u8 {
  io.report(exit_code, "smtp-unpack: {system.unquoted_line(message)}")
}

fn main() -> u8 {
  options = cli.read<Options>("smtp-unpack") catch e { return cli.report(e) }
  run(options) catch failure {
    match failure {
      :bad_input(message) => report_error(2, message)
      :write_failed(message) => report_error(3, message)
    }
  }
}
