// Runs the examples in README.md just as they're shown there.
import server/scenarios { CommandResult, run_command }
import ./runner { with_files }

const readme: [u8] = embed "../../README.md"
const client: [u8] = embed "../../examples/twelve.client"
const server: [u8] = embed "../../examples/twelve.server"
const log: [u8] = embed "../../examples/retry.log"

// Returns the rest of the indented block that opens with this command.
fn shown_after(command: Str) -> Text {
  text = readme.utf8_lossy()
  rest = text.cut_text("\n    $ {command}\n").1 else panic("README.md shows the command")
  var shown = ""
  for line in rest.lines() {
    if not line.is_empty() and not line.starts_with("    ") { break }
    shown.add("{line.trim_prefix("    ")}\n")
  }

  "{shown.trim_end()}\n"
}

test "each example prints what the README shows" with scenarios {
  (arguments, excerpt) = each(
    ("examples/twelve.client examples/twelve.server tmp/mail", "Accepted for 10 of 12 recipients"),
    ("--transcript examples/retry.log tmp/retry", "Session 2, at line 16"),
  )
  shown = shown_after("tmp/main {arguments}")
  expect shown.contains(excerpt)
  with_files(
    [
      ("examples/twelve.client", client),
      ("examples/twelve.server", server),
      ("examples/retry.log", log),
    ],
    () => {
      expect run_command(arguments) == CommandResult { stdout: shown }
    },
  )
}
