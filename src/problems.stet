// The reasons why two files or a transcript may not tell the whole story of a session, with the
// words and the line that a warning gives for each.

pub type Kind =
  | cut_command
  | cut_message
  | cut_reply
  | cut_transaction
  | encrypted
  | no_reply
  | unreadable_reply
  | spare_reply
  | odd_goodbye
  | stray_goodbye
  | not_a_command
  | unclear_data
  | unclear_retry
  | carried_over
  | maybe_delivered
  | bare_lf_dots
  | bad_chunk
  | wrong_count
  | text_as_commands
  | after_quit
  | out_of_step
  | not_smtp  // This and the rest are only for a transcript, whose other sessions are still read.
  | no_mark
  | split_line_end
  | maybe_stand_in

// No message quotes the client, since a line that wasn't understood could hold a password.
pub table Kind.message(self) -> Str {
  :cut_command      => "the file ends in the middle of a command"
  :cut_message      => "the file ends in the middle of this message"
  :cut_reply        => "the file ends in the middle of this reply"
  :cut_transaction  => "both files end here, in the middle of a transaction"
  :encrypted        => "the session goes on under TLS from here, which can't be read"
  :no_reply         => "there's no reply to this, or to anything after it"
  :unreadable_reply => "this isn't a whole reply, so the rest of the file wasn't read"
  :spare_reply      => "there's no command for this reply, or for any after it"
  :odd_goodbye      => "QUIT should get a 221, so no reply since the last sure match was used"
  :stray_goodbye    => "this reply doesn't fit QUIT, so none since the last sure match was used"
  :not_a_command    => "this isn't a known command, so the rest of the file wasn't read"
  :unclear_data     => "there's no telling whether a message follows, so the rest wasn't read"
  :unclear_retry    => "this DATA may be the message's first line, so the replies before it weren't used"
  :carried_over     => "this message had no fresh start, so it may have gone to earlier recipients too"
  :maybe_delivered  => "this last chunk was accepted after a failed one, so the message may have been delivered"
  :bare_lf_dots     => "two dots follow a bare LF here, so the saved message may have a dot too many"
  :bad_chunk        => "this BDAT can't be read, so the rest of the file wasn't read"
  :wrong_count      => "no command follows this chunk, so its count is wrong, and the rest wasn't read"
  :text_as_commands => "the server wasn't expecting this text, so its later replies weren't used"
  :after_quit       => "the file goes on after QUIT, and the rest wasn't read"
  :out_of_step      => "this reply doesn't fit its command, so none since the last sure match was used"
  :not_smtp         => "this session doesn't start as an SMTP session does, so it wasn't read"
  :no_mark          => "this line has no mark and may have been wrapped, so the rest of the session wasn't read"
  :split_line_end   => "this chunk splits a line end, so the saved bytes may not be those that were sent"
  :maybe_stand_in   => "this line was read as text, but may be a stand-in, so later recipients may be missing"
}

// A transcript may go on after a session has ended, so these don't speak of the file.
pub table Kind.message_in_transcript(self) -> Str {
  :cut_command      => "the session ends in the middle of a command"
  :cut_message      => "the session ends in the middle of this message"
  :cut_reply        => "the session ends in the middle of this reply"
  :cut_transaction  => "the session ends here, in the middle of a transaction"
  :unreadable_reply => "this isn't a whole reply, so the session's later replies weren't read"
  :not_a_command    => "this isn't a known command, so the rest of the session wasn't read"
  :bad_chunk        => "this BDAT can't be read, so the rest of the session wasn't read"
  :after_quit       => "the session goes on after QUIT, and the rest of it wasn't read"
  else              => @message()
}

// Whether the files contradict what was made of them. One thing hangs on this: if commands seemed
// to follow a refused DATA, and no 354 has come since, a contradiction has the reader take them
// back, since they may be a message's text. Their recipients and messages are then left out.
pub table Kind.is_contradiction(self) -> Bool {
  // The client sent something else where a command or the end should be.
  :not_a_command or :bad_chunk or :wrong_count or :after_quit => true

  // The replies show that the server read the client differently.
  :out_of_step or :stray_goodbye or :text_as_commands         => true

  // A file ends, or can't be read any further.
  :cut_command or :cut_message or :encrypted                  => false
  :no_reply or :unreadable_reply                              => false

  // These are only doubts. An odd goodbye may just be the server's way.
  :unclear_data or :unclear_retry or :odd_goodbye             => false

  // These are found after the reader has decided, so nothing hangs on them.
  :spare_reply or :cut_reply or :cut_transaction              => false
  :carried_over or :maybe_delivered or :bare_lf_dots          => false
  :not_smtp or :no_mark or :split_line_end or :maybe_stand_in => false
}

pub type Side = client | server

// The line is that of one side's file, counting from 1.
pub data Problem { kind: Kind, side: Side, line: Size }

// Turns offsets in the client's file into lines. There may be a warning for every transaction, so
// the count goes on from the last one.
pub type LineCounter { pub readonly client: [u8], at: Size = 0, line: Size = 1 }
  claim @at <= @client.size and @line == 1 + @client[..@at].count(byte => byte == '\n')

pub fn LineCounter.new(client: [u8]) -> LineCounter { LineCounter { client } }

pub fn LineCounter.problem_at(edit self, kind: Kind, offset: Size) -> Problem {
  claim is_at(result, kind, @client, offset) and @client == old @client

  if offset < @at { (@at, @line) = (0, 1) }
  @line += @client[@at..offset].count(byte => byte == '\n')
  @at = offset
  Problem { kind, side: :client, line: @line }
}

pub spec fn is_at(problem: Problem, kind: Kind, client: [u8], start: Int) -> Bool {
  problem.kind == kind
    and problem.side == :client
    and 0 <= start <= client.size
    and problem.line == 1 + client[..start].count(byte => byte == '\n')
}
