// The reasons why a pair of files may not tell the whole story of a session.

// No message quotes the client, since a line that wasn't understood could hold a password.
pub table Kind     | message: Str {
  cut_command      | "the file ends in the middle of a command"
  cut_message      | "the file ends in the middle of this message"
  not_a_command    | "this isn't a command, so the rest of the file wasn't read"
  bad_chunk        | "this BDAT can't be read, so the rest of the file wasn't read"
  wrong_count      | "no command follows this chunk, so its count is wrong, and the rest of the file wasn't read"
  text_as_commands | "the server wasn't expecting this text, so its later replies weren't used"
  encrypted        | "the session goes on under TLS from here, which can't be read"
  after_quit       | "the file goes on after QUIT, and the rest wasn't read"
  no_reply         | "there's no reply to this, or to anything after it"
  out_of_step      | "this reply doesn't fit its command, so no reply after the last sure match was used"
  unreadable_reply | "this isn't a whole reply, so the rest of the file wasn't read"
  spare_reply      | "there's no command for this reply, or for any after it"
}

pub type Side = client | server

pub data Problem { kind: Kind, side: Side, line: Size }
