// Reads the client's commands and chunks. DATA has a part of its own, in session_data.stet.
part of session

fn Reader.read_command(edit self) {
  proved require @is_between_commands() and @at < @client.size
  claim @is_between_commands() and @at > old @at

  line = @take_line()
  command = commands.parse(line)

  // Half an address would name the wrong person.
  if line.last() != '\n' and command != :quit { return @stop(:cut_command) }

  if command is :mail(_) | :recipient(_) { @is_signing_in = false }
  match command {
    :hello(is_extended) => @read_hello(is_extended)
    :start_data => @read_data()
    :start_chunk(some(chunk)) => @read_chunk(chunk)
    :start_chunk(none) => @stop(:bad_chunk)
    :sign_in => @read_sign_in()
    :start_tls => @read_start_tls()
    :quit => @read_quit()
    :unrecognized if @is_added_by_log(line) => {}
    :unrecognized => if line.trim().is_empty() { @read_blank_line() } else { @read_unrecognized() }
    :mail(_) | :recipient(_) | :reset | :other => _ = @exchange(:command(command))
  }
}

// Returns the next line, with its LF if it has one.
fn Reader.take_line(edit self) -> [u8] {
  claim @started_at == old @at and result == (old @client)[@started_at..@at]
  claim if old @at < @client.size { is_line(@client, @started_at, @at) }

  @started_at = @at
  @take_bytes(@client[@at..].find_or_end('\n') + 1)
}

fn Reader.take_bytes(edit self, count: Int) -> [u8] {
  require count >= 0

  // A chunk is exactly the counted bytes, or all that's left, and the reading goes on after them.
  claim @at == min(old @at + count, @client.size) and result == (old @client)[old @at..@at]

  bytes = @client[@at..].first_items(count)
  @at += bytes.size
  bytes
}

// Whether the line that was just taken is only what a chunk left over of a transcript's line end.
fn Reader.is_added_by_log(self, line: [u8]) -> Bool {
  is_mid_line = @started_at > 0 and @client[@started_at - 1] != '\n'
  @source == :transcript and is_mid_line and (line == "\r\n".bytes or line == "\n".bytes)
}

// Some servers ignore a blank line, and others answer it with a syntax error.
fn Reader.read_blank_line(edit self) {
  proved require @has_read(:command(:unrecognized)) and is_blank(@client, @started_at, @at)
  claim @is_between_commands()

  // Any other reply is left for the next command, since a 503 or a 550 may well be a recipient's.
  claim (@session.exchanges.size > (old @session).exchanges.size)
    == ((old self).peek_reply() is some(reply) and reply.code is 500 | 501 | 502)

  if @peek_reply()?.code is some(500..=502) { _ = @exchange(:command(:unrecognized)) }
}

fn Reader.read_hello(edit self, is_extended: Bool) {
  proved require @has_read(:command(:hello(is_extended)))
  claim @is_between_commands()

  reply = @exchange(:command(:hello(is_extended)))
  if extensions.offer_in(reply, is_extended) is some(offer) {
    @offers_chunking = offer.has("CHUNKING")
  }
}

// A chunk follows its BDAT whatever the reply is, and the two have one reply (RFC 3030).
fn Reader.read_chunk(edit self, chunk: Chunk) {
  proved require follows(@session.exchanges, false, @client, @started_at)
  proved require is_command_line(@client, @started_at, @at, :start_chunk(chunk))
  claim @is_between_commands()

  bytes = @take_bytes(chunk.size)
  is_whole = bytes.size == chunk.size
  if not is_whole { @report_client(:cut_message) }
  reply = @exchange(:chunk(bytes, chunk.is_last and is_whole))

  if reply is some(refusal) and refusal.is_failure() and chunk.size > 0 {
    @check_chunk_was_skipped(refusal)
  }

  // If the count was too small, or the file's line ends were converted, this is still the message.
  if starts_with_text(@client[@at..]) { @stop(:wrong_count) }
}

// A server that doesn't know BDAT doesn't skip the chunk, and answers its lines in its own way.
fn Reader.check_chunk_was_skipped(edit self, refusal: Reply) {
  if @offers_chunking == true or refusal.code == 421 { return }
  if refusal.code is 500 | 502 {
    @stop_matching(:text_as_commands)
  } else if @offers_chunking == false {
    // Such a server would have said "unknown command", so this reply or EHLO's may be misplaced.
    @lose_step(refusal.line)
  }
}

// The line after each challenge is a credential, and isn't kept. "MAIL FROM:" isn't base64, though,
// so a challenge that's there twice doesn't hide the start of a transaction.
fn Reader.read_sign_in(edit self) {
  proved require @has_read(:command(:sign_in))
  claim @is_between_commands()

  @is_signing_in = true
  var reply = @exchange(:command(:sign_in))
  while @at < @client.size {
    next = @client[@at..].cut('\n').0
    is_command = commands.is_command(next)
    is_challenged = match reply {
      some(answer) => answer.code == 334 and not (is_command and commands.parse(next) is :mail(_))
      none => not is_command
    }

    if not is_challenged { return }
    _ = @take_line()
    reply = @exchange(:command(:sign_in))
  }
}

// Commands can still follow, if the session was saved after it was decrypted.
fn Reader.read_start_tls(edit self) {
  proved require @has_read(:command(:start_tls))
  claim @is_between_commands()

  if @exchange(:command(:start_tls)) is some(reply) and reply.is_failure() { return }
  if not commands.starts_with_command(@client[@at..]) { @stop(:encrypted) }
}

fn Reader.read_quit(edit self) {
  proved require @has_read(:command(:quit))
  claim @is_between_commands()

  // Any reply but a 221 or a 421 brings a warning, and none since the last 354 is kept.
  claim if (old self).peek_reply() is some(reply) and reply.code is not 221 | 421 {
    not @session.problems.is_empty() and not @is_matching and keeps_only_sure(@session.exchanges)
  }

  // Many clients hang up without waiting for this reply.
  goodbye = if @peek_reply() is none { none } else { @require_reply() }
  @record(:command(:quit), goodbye)
  if goodbye is some(reply) and @fault_in_goodbye(reply) is some(kind) {
    @lose_step(reply.line, kind)
  }

  @started_at = @at
  if not @client[@at..].trim_start().is_empty() { @stop(:after_quit) }
}

// Only a reply shows that the server took such a line for a command.
fn Reader.read_unrecognized(edit self) {
  proved require @has_read(:command(:unrecognized))
  claim @is_between_commands()

  if @exchange(:command(:unrecognized)) is none { @stop(:not_a_command) }
}
