# Notes

## Rules that must always hold
1. Nobody is shown as accepted unless the server accepted both their address and the finished
   message. If QUIT gets anything but a 221 or a 421, no reply after the last 354 counts as that.
2. Text in a message is never taken for a command.
3. A message comes out as it was written. Doubled leading dots are undone exactly once, and never
   inside counted chunks, and a skipped line never leaves a hole. If it may have kept a doubled dot,
   or a chunk that was read from a transcript splits a line end, I'm warned.
4. Every recipient is listed once for each time they were named, by their whole address, whatever
   name or parameters came with it. They have the reply that was meant for them, however the
   commands were batched, so a line end that only the transcript has takes no reply.
5. When the files don't show what happened, I'm told so, and don't get a guess. That includes a last
   chunk that's accepted after a refused one, and a stand-in that the server answered at once but
   that's read as text.
6. None of my files is overwritten.
7. Each session of a transcript gives the same rows and saved bytes as its two sides would as files,
   and never has another session's replies or lines. A message whose text wasn't logged has the same
   rows and number as it would with its text, and no file.

## Other rules
Outcomes
- An accepted recipient is shown with the reply to their message's last piece.
- The first digit of a reply decides, so "552 too many recipients" is refused, though some clients
  would try again.
- If MAIL failed, its reply decides for each recipient whose address wasn't accepted.
- The first chunk that failed decides, even for someone who's named after it (RFC 3030). If the last
  chunk then gets a 2xx, the warning is at its BDAT, even if that chunk is cut short in the client's
  file. Replies that were dropped count for neither.
- A refused DATA decides for the recipients named before it, unless a message is sent after all. One
  that's sent in spite of the refusal has that refusal as its reply.
- A 421 that ends the server's file answers every command that's left, and defers the recipients of
  an unfinished message.
- A finished message or a QUIT ends a transaction, and a dotted message after chunks begins another.
- RSET, EHLO, HELO, STARTTLS and a new MAIL end a transaction, unless they're refused with anything
  but 421. A refused MAIL does end one that has no accepted MAIL. After a chunk or a refused DATA it
  ends any, unless its code is 503.
- If a message is accepted with no fresh start after chunks, a refused last chunk or a refused MAIL,
  the earlier recipients keep the outcome of their own try. A warning says that the message may have
  gone to them too.

Reading
- A session without QUIT is cut short only if the files end in the middle of a transaction.
- A leading dot that isn't doubled is removed too, as RFC 5321 (4.5.2) tells the server to.
- Only CR LF, a dot and CR LF end a message. LF does instead if the client's file has no CR LF at
  all.
- The warning about two dots after a bare LF is given once for each dotted message, at the first
  such line. A file with no CR LF has none.
- The client's file has to start with a command. The server's greeting and its reply to QUIT may be
  missing. A failure at the top of the server's file is its greeting if the client starts with EHLO,
  HELO or QUIT, or sent nothing, unless its code is 500 to 504.
- The client's file may be empty only if the server's is just a greeting, with or without a closing
  421, and ends with a line end. The run then prints `No messages were found.` and exits with 0.
- The address of a MAIL or a RCPT stands between the first `>` and the last `<` before it. Brackets
  don't count inside a pair of double quotes, or in a parameter. That's any word after the first
  that starts with letters, digits or hyphens and then `=`, counting words from after FROM: or TO:.
  With no such brackets, the address runs up to the first space outside quotes, or if it opens with
  `<`, from there to any `>`.
- So `Ann <Sales> <ann@x>` is listed as `<Sales>`, and `Ann -> Lee <lee@x>` as `<Ann>`, in spite of
  rule 4.
- A blank line between commands takes a reply only if that reply is 500 to 502. Any other belongs to
  the next command.
- A last reply that lacks its line end is used, with a warning unless it's a 221.
- A pair of files holds one session, so nothing after QUIT is read.
- A second `--transcript` replaces the first, whose file isn't read.
- Reading stops at STARTTLS, unless it was refused or readable commands follow.
- Reading stops at an unknown command, unless the server refused it. LMTP and BURL aren't supported.
  A private command that starts with X and has only letters and digits, such as XFORWARD, counts as
  known.
- Reading stops at a BDAT whose count can't be read, or whose chunk isn't followed by a command.
- What follows an AUTH that's read as a command is never printed or saved. A line that starts with
  MAIL FROM: is never taken for a credential. DATA could be one, so between AUTH and the next MAIL
  or RCPT, reading stops at a DATA that has text after it and didn't get a 354.

When the two sides disagree
- If a reply can't belong to its command, such as a 354 to RCPT, every reply since the last 354 is
  dropped, and so is every later one. The messages are still extracted. Any reply to QUIT but 221 or
  421 is such a reply, and its warning names QUIT. So a server that really says goodbye with 250
  gets `unknown` for its last message, or for all of them if there's no 354.
- Without the 221 that answers QUIT, a lost or added reply may cause no such mismatch. The file may
  merely be cut short, so the outcomes are then shown as matched.
- A DATA that gets a 354 straight after a refused DATA may be a message's first line, after a reply
  too many. The replies since the previous 354 aren't used, even if the client really did try again,
  and a warning names the line, which is left out of the message.
- A lost reply with an added one can't be seen at all. Nor can a lost reply before a DATA that's
  tried again at once, which looks like a message that opens with `DATA`.
- What follows a refused or unanswered DATA is a message if a lone dot comes before the next DATA or
  BDAT, or if its first line isn't a command, leaving aside RCPT and commands such as HELP that
  affect no message, but not NOOP. Otherwise it's commands after a refusal, as the server took it to
  be, and reading stops if there was no reply.
- If those commands then run into a contradiction before the next 354, they're left out. They stay
  if the only fault is that QUIT got an ordinary 2xx or a failure, with at most a 421 after it.
- After a message that was sent in spite of a refused DATA, or a chunk sent to a server that doesn't
  know BDAT, no later reply is used, since that server answered the text as commands. The earlier
  ones are kept, even if a chunk only got that 500 or 502 because a reply was lost or added.

Transcripts
- A marked line has any leading spaces, a mark, and then a space or its end. What was sent is the
  rest, less one leading space for the client and all for the server. A last line with no line end
  gets none.
- A UTF-8 byte order mark is skipped at the very start of the file, and nowhere else.
- A transcript with no marked line is refused, with exit code 2.
- If a chunk ends just where its line's text does, or between the CR and the LF, the rest of that
  line end is only the log's, and takes no reply. A marked line that's empty is a blank line.
- A chunk splits a line end if its count ends between a line's CR and LF. So does one that ends with
  a CR that the log kept as text, if the next chunk opens with an empty line. The counted bytes are
  saved, and the warning is at that chunk's BDAT.
- A session begins at the first marked line, at the first after a line that starts with
  `Connected to ` or `=== Connected to `, at a 220 that doesn't answer STARTTLS or XCLIENT, and at a
  421 or a 554 if the marked line before it ended a 221 or a 421.
- A 220 answers STARTTLS or XCLIENT only if that's the oldest command that's waiting for a reply. So
  it begins a session after one that was refused or was a message's text, if an earlier command's
  reply is missing, or if the last reply was a 221 or a 421.
- A session that's only a greeting, with or without a closing 421, has no messages and no warning,
  even if its last line has no line end. A greeting is a 220, or any failure but 500 to 504. Any
  other session that two files would refuse can't be read, and has a warning at its first line.
- Unmarked lines outside a session are skipped. Within one, so is a note, which is an empty line or
  one that starts with `===` or `***`, unless it's inside a message. That's after the 354 or the
  BDAT and before the lone dot, the stand-in or the chunk's end, or between two lines of a message
  that had no 354 yet.
- Any other unmarked line within a session, even one of spaces, ends the reading of that session
  with a warning. The lines after it still decide where the next session begins.
- A warning about a message that has no lines is given at the last line that was read of its
  session.

Stand-ins
- A stand-in is the client's first line after DATA, comes after the 354, and is one or more digits,
  a space and `lines sent`, with nothing else but any line end. It's a finished message, headed
  `the text wasn't logged`, and gives no warning. Chunks and two files have no stand-ins.
- A logged message may open with the same words, and rules 2 and 3 then outrank rule 7. So the line
  is text if the client sends anything but commands and chunks before the server's next reply.
- A server may refuse or hang up in the middle of a text, so only a reply below 400, or a second one
  that isn't a 421, shows that the message is over. The line is text if a lone dot comes before
  that.
- That dot doesn't count if it would be in a chunk, or end a message that gets a 354, and only a
  stand-in fits the replies. They're followed up to the next 354 or the session's end, or until one
  hasn't fitted a text and all that was sent has its reply. A 421 fits both.
- If the session ends with neither, the line is a stand-in only if the client sent nothing but QUIT
  before any reply, and nothing but commands after it.
- Lines past one that breaks the session off still count in telling a stand-in from text.
- A note between the 354 and a stand-in breaks the session off, as it would before a text. The
  stand-in is then never read, so there are warnings and an empty `.partial` file.
- The warning that a line may be a stand-in goes to any line of a dotted message that's spelled as
  one, is the client's first since a 354, and has the server's as the next marked line.

Output
- Transactions are numbered in order, so one that has no message leaves a gap in the files' numbers.
  The numbers run on through all the sessions of a transcript.
- A message's end is in doubt, so that it may hold later commands, after a count that's too large, a
  lost lone dot, or an unknown command that follows a refused DATA.
- A run that's killed may leave a hidden file that ends in `.saving~`, so the folder isn't empty.
- Control characters and invalid UTF-8 in the table are shown as U+FFFD.
- The input is held in memory. If it's mostly messages, that takes about three times the size of two
  files, or five times a transcript's.
