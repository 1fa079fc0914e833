// Runs the real main on a simulated machine, for every test of the whole command.
import server/scenarios { read_file }
import ../helpers { wire }
import ../main as program

pub fn with_files(files: [(Str, [u8])], scene: fn()) {
  scenarios.run(program.main, autostart: false, files: files, scene)
}

// The machine has the session in the files c and s. Their lines are separated by "|" here.
pub fn with_session(client: Str, server: Str, scene: fn()) {
  with_files([("c", wire(client)), ("s", wire(server))], scene)
}

// The machine has this text in the file that `read_transcript` names.
pub fn with_transcript(text: Str, scene: fn()) { with_files([("log", text)], scene) }

pub const read_transcript = "--transcript log out"

// Expects these names and texts in the folder out, and no other file for the first three messages.
pub fn expect_saved(saved: [(Str, Str)]) {
  for number in 1..=3 {
    for name in ["message-00{number}.eml", "message-00{number}.partial"] {
      expect read_file("out/{name}") == saved.first_where(it => it.0 == name)?.1
    }
  }
}
