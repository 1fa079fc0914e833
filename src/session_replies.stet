// Matches the server's replies to what was sent, and drops those that may be another command's.
part of session

// Records what was sent with the next reply, and returns that reply.
fn Reader.exchange(edit self, take sent: Sent) -> Reply? {
  proved require @has_read(sent)

  var reply = @require_reply()
  if reply is some(next) and not can_answer(sent, next) {
    @lose_step(next.line)
    reply = none
  }

  @record(sent, reply)

  // Only DATA is ever answered with 354, so the two sides were in step up to here.
  if reply?.code == 354 {
    @sure_count = @session.exchanges.size
    @unsure_refusal = none
  }

  reply
}

fn Reader.record(edit self, take sent: Sent, reply: Reply?) {
  from sent, reply

  proved require reply is none
    or is_own_reply(@session.exchanges, sent, reply, @server, @first_reply)
  proved require reply is not none or sent is :command(:quit) or not @session.problems.is_empty()
  proved require @has_read(sent)

  @session.exchanges.push(Exchange { sent, reply, start: @started_at, end: @at })
}

fn Reader.peek_reply(self) -> Reply? {
  if @is_matching { @server.all.get(@next_reply()) } else { none }
}

// Returns the next reply, or reports that there's none.
fn Reader.require_reply(edit self) -> Reply? {
  if not @is_matching { return none }
  reply = @server.all.get(@next_reply()) else {
    if @server.unreadable_line is some(line) { @report_server(:unreadable_reply, line) }
    @stop_matching(:no_reply)
    return none
  }

  reply
}

// The position of the first reply that hasn't been used up.
fn Reader.next_reply(self) -> Size {
  if @has_hung_up() { return @server.all.size - 1 }
  min(@first_reply + @session.exchanges.size, @server.all.size)
}

// A server may send 421 at any time and hang up. That answers everything that's still to come.
fn Reader.has_hung_up(self) -> Bool {
  @first_reply + @session.exchanges.size >= @server.all.size - 1
    and @server.all.last()?.code == 421
    and @server.unreadable_line is none
}

// Anything may fail, but some codes for success belong to one command. QUIT has a stricter rule of
// its own, in `fault_in_goodbye`. `could_reply` in stand_ins.stet is looser, and says why.
fn can_answer(sent: Sent, reply: Reply) -> Bool {
  if reply.is_failure() { return true }
  match sent {
    :command(:start_data) => reply.code == 354
    :command(:sign_in) => reply.code is 235 | 334
    :command(:start_tls) => reply.code == 220
    // XCLIENT gets a new greeting.
    :command(:other) => reply.code == 220 or is_plain_success(reply)
    :command(:unrecognized) => false
    else => is_plain_success(reply)
  }
}

// Returns none if this reply, which was just matched to QUIT, can be trusted as QUIT's own.
fn Reader.fault_in_goodbye(self, reply: Reply) -> problems.Kind? {
  // If QUIT's own reply is still to come, there was one reply too many.
  has_more = @peek_reply() is not none and not @has_hung_up()
  match reply.code {
    221 => none
    421 => if has_more { :out_of_step } else { none }

    // This may only be the server's way, which is no reason to doubt what was read as a command.
    _ if not has_more and (reply.is_failure() or is_plain_success(reply)) => :odd_goodbye
    else => :stray_goodbye
  }
}

fn is_plain_success(reply: Reply) -> Bool {
  reply.is_success() and reply.code is not 220 | 221 | 235
}

// A reply is missing or extra somewhere before this line of the server's file. Any match since the
// last sure one could be off by one, and give a recipient somebody else's reply.
fn Reader.lose_step(edit self, line: Size, kind: problems.Kind = :out_of_step) {
  claim keeps_only_sure(@session.exchanges)

  @report_server(kind, line)
  @drop_unsure_replies()
  @is_matching = false
}

fn Reader.drop_unsure_replies(edit self) {
  proved require not @session.problems.is_empty()

  for edit exchange in @session.exchanges[@sure_count..] { exchange.reply = none }
}

// A reply that lacks its line end still has its code, but its text may be half a queue ID.
fn Reader.check_last_reply(edit self) {
  claim if @session.problems.is_empty() and @server.all.last() is some(last) {
    last.wire.last() == '\n' or last.code == 221
  }

  last = @server.all.last() else return
  if last.wire.last() != '\n' and last.code != 221 { @report_server(:cut_reply, last.line) }
}
