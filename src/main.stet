// smtp-unpack CLIENT SERVER FOLDER
//
// Reads the two sides of an SMTP session, saves its messages and prints each recipient's outcome.
// This is the only module that touches files.
import cli
import io
import system
import ./extensions { Offer }
import ./problems { Side }
import ./report
import ./session
import ./transactions { Transaction }
import ./warnings

// No file is replaced, renamed or removed. The only way to write one fails if its name is taken.
claim never uses files except [
  io.reader,
  io.Reader.read_all,
  io.Folder.open_or_create,
  io.Folder.lock,
  io.Folder.list_names,
  io.Folder.save_new,
]

// Saves the messages from an SMTP session, and lists what became of each recipient.
data Options {
  client: cli.File,  // all that the client sent
  server: cli.File,  // all that the server sent
  folder: cli.File,  // a new or empty folder for the messages
}

Options is cli.Cli { client as "CLIENT", server as "SERVER", folder as "FOLDER" }

fn Options.name_of(self, side: Side) -> Str {
  match side {
    :client => @client.text()
    :server => @server.text()
  }
}

// The ways that a run can fail. Each one holds the message for the user.
type Failure = bad_input(Text) | write_failed(Text)

fn read_side(file: cli.File) -> List<u8> {
  io.reader(file.path()).read_all() catch e { fail Failure.bad_input(e.unquoted()) }
}

// Mail is private, so only its owner may read a saved message.
const owner_only = 0o600

fn save_messages(path: Path, all: [Transaction]) {
  claim before io.Folder.save_new(_, _, bytes, mode, _) {
    mode == 0o600 and any transaction in all {
      transaction.message is some(message) and message.bytes == bytes
    }
  }

  folder = io.Folder.open_or_create(path)

  // Files from another session would pass for this one's.
  _lock = folder.lock()
  if not folder.list_names().is_empty() { fail folder.error("", :not_empty) }

  for at, transaction in all {
    message = transaction.message else continue
    folder.save_new(report.file_name(at + 1, message), message.bytes, mode: owner_only)
  }
}

fn print_report(offers: [Offer], all: [Transaction]) {
  io.with_stdout(add => {
    add(report.describe_offers(offers))
    if all.is_empty() { add("No messages were found.\n") }
    for at, transaction in all {
      if at > 0 or not offers.is_empty() { add("\n") }
      add(report.describe_transaction(at + 1, transaction))
    }
  })
}

fn run(options: Options) -> u8 {
  client = read_side(options.client)
  server = read_side(options.server)
  found = session.read_session(client, server) catch session.NotSmtp { side } {
    fail Failure.bad_input(
      "{options.name_of(side)}: this isn't the {side}'s side of an SMTP session"
    )
  }

  all = transactions.group(found.exchanges)
  save_messages(options.folder.path(), all) catch e { fail Failure.write_failed(e.unquoted()) }
  print_report(found.offers(), all) catch e {
    fail Failure.write_failed("the table is incomplete: {e.text()}")
  }

  problems = warnings.about(client, found, all)
  for problem in problems {
    _ = report_error(1, "{options.name_of(problem.side)}:{problem.line}: {problem.kind.message()}")
  }

  if problems.is_empty() { 0 } else { 1 }
}

// Prints the message on standard error, with any control characters escaped, and returns the code.
fn report_error(exit_code: u8, message: Str) -> u8 {
  io.report(exit_code, "smtp-unpack: {system.unquoted_line(message)}")
}

fn main() -> u8 {
  options = cli.read<Options>("smtp-unpack") catch e { return cli.report(e) }
  run(options) catch failure {
    match failure {
      :bad_input(message) => report_error(2, message)
      :write_failed(message) => report_error(3, message)
    }
  }
}
