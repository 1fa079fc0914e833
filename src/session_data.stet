// Reads a DATA and what follows it. After a 354 that's a message, but after a refusal or with no
// reply, the reader has to guess.
part of session

fn Reader.read_data(edit self) {
  proved require @has_read(:command(:start_data))
  claim @is_between_commands()

  @check_second_try()
  reply = @exchange(:command(:start_data))

  // "DATA" is valid base64, so this line may be a user's name, and the next one their password.
  if @is_signing_in and reply?.code != 354 and looks_like_message(@client[@at..]) {
    return @stop(:unclear_data)
  }

  match reply {
    some(refusal) if refusal.is_failure() => {
      if looks_like_message(@client[@at..]) { return @read_unwanted_message(refusal) }
      if @unsure_refusal is none {
        @unsure_refusal = Place { exchange_count: @session.exchanges.size, started_at: @started_at }
      }
    }

    // Either guess could end up reading a message as commands: this one, or a later chunk that has
    // a lone dot in it.
    none if not looks_like_message(@client[@at..]) => @stop(:unclear_data)
    else => _ = @exchange(@read_dotted_message())
  }
}

fn Reader.read_dotted_message(edit self) -> Sent {
  proved require @is_after_data()
  claim @has_read(result) and result is :dotted_message(_, _)

  if @at < @client.size and @stand_ins.has(@at) {
    _ = @take_line()
    return :dotted_message(none, true)
  }

  @started_at = @at
  dots.Body { bytes, wire_size, is_finished } = dots.read_body(@client[@at..], @line_end)
  @at += wire_size
  if not is_finished { @report_client(:cut_message) }
  :dotted_message(bytes, is_finished)
}

// A DATA that gets a 354 straight after a refused one looks just like a message whose first line is
// "DATA", after one reply too many. The two readings only agree again from that 354 on.
fn Reader.check_second_try(edit self) {
  is_second = @session.exchanges.last()?.sent is some(:command(:start_data))
  if is_second and @peek_reply()?.code == 354 {
    @report_client(:unclear_retry)
    @drop_unsure_replies()
  }
}

// Whether what follows a DATA has to be a message. A client that heeded a refusal would go on with
// commands, and send no lone dot before its next DATA or BDAT.
fn looks_like_message(rest: [u8]) -> Bool {
  if starts_with_text(skip_inconclusive(rest)) { return true }
  for line in rest.split('\n') {
    if line.trim() == ".".bytes { return true }
    if commands.parse(line) is :start_data | :start_chunk(some(_)) { break }
  }

  false
}

fn skip_inconclusive(wire: [u8]) -> [u8] {
  var rest = wire
  loop {
    (line, some(after)) = rest.trim_start().cut('\n') else return rest
    if not commands.is_inconclusive(line) { return rest }
    rest = after
  }
}

// Whether the next line is whole, and isn't a command. A line that's cut short could be anything.
fn starts_with_text(rest: [u8]) -> Bool {
  rest.trim_start().has('\n') and not commands.starts_with_command(rest)
}

// The client didn't wait to hear that DATA was refused.
fn Reader.read_unwanted_message(edit self, refusal: Reply) {
  from refusal

  proved require refusal.is_failure()
  proved require @is_after_data()
  proved require reply_in_turn(@server, @first_reply + @session.exchanges.size - 1) == refusal
  claim @is_between_commands()

  sent = @read_dotted_message()

  // If a 354 is still to come, it may be the real reply to this DATA.
  if @server.all[@next_reply()..].any(reply => reply.code == 354) {
    @lose_step(refusal.line)
    @record(sent, none)
  } else {
    @stop_matching(:text_as_commands)
    @record(sent, refusal)
  }
}

// If a DATA's refusal belonged to another command, what was read after it may be a message's text.
fn Reader.take_back_unsure_commands(edit self) {
  proved require @is_between_commands() and @at == @client.size
  claim @is_between_commands() and @at == @client.size

  if @unsure_refusal is some(place) and @session.problems.any(it => it.kind.is_contradiction()) {
    @session.exchanges.truncate(place.exchange_count)
    @started_at = place.started_at
    @stop(:unclear_data)
  }
}
