# Reviews

## 2027-01-07, at a50c34b

One bug was found, on a rare input. In the inputs below, `|` stands for a line end.

### What was tried
- 8,000 generated cases of sound sessions, each as two files and as transcripts with and without
  stand-ins, against rows and bytes that were worked out separately. They had batches, chunks, AUTH,
  STARTTLS, and texts that look like commands or transcripts. 16 failed, all with a stand-in and then
  a chunk that holds a lone dot. 16,000 damaged or cut copies gave no panic.
- By hand: swaks's timeouts, wrapped lines, a transcript inside a message, odd addresses, credentials
  that look like commands, and the gaps that README.md and NOTES.md name.
- Pipes, links, a name that isn't UTF-8, a full output, and two runs into one folder. Nothing was
  overwritten.
- 200,000 recipients, chunks, refused DATAs or sessions, and a 76 MB message, took at most 1.2 s
  each. Saving 20,000 messages took 8 s.

### Bug: after a refused stand-in, a batch with a chunk is saved as its text, and its recipients vanish
Run `--transcript` on this whole and sound session:

    S: 220 mx
    C: EHLO pc
    S: 250-mx
    S: 250-PIPELINING
    S: 250 CHUNKING
    C: MAIL FROM:<s@x>
    S: 250 ok
    C: RCPT TO:<ann@x>
    S: 250 ok
    C: DATA
    S: 354 go
    C: 12 lines sent
    S: 451 later
    C: MAIL FROM:<s@x>
    C: RCPT TO:<bob@x>
    C: BDAT 7 LAST
    C: hi
    C: .
    S: 250 ok
    S: 250 ok
    S: 250 queued
    C: QUIT
    S: 221 bye

**The right answer** is that Ann is deferred with the 451, and Bob is accepted. Only message-002.eml
is saved, holding `hi` and `.`, and the exit code is 0. The program gives those rows if
`C: text|C: .` replaces the stand-in, and rules 13 and 14 ask for the same rows and no file. The
limit in README.md doesn't apply, since the client waited for its reply and there was no 421. NOTES.md
does say that a lone dot makes the line text, to protect a logged message. But this dot is inside a
counted chunk, and the replies fit only the stand-in.

**What it did:** Ann is `unknown`, and Bob, who got the mail, isn't listed at all. His message isn't
saved. message-001.eml is, as a finished message that holds `12 lines sent`, MAIL, RCPT, BDAT and
`hi`. It exits with 1, and its only warning blames the reply to QUIT.

If `S: 421 closing` replaces the last five lines, Bob is missing and the same file is saved **with no
warning and exit code 0**. If the chunk is just `C: BDAT 4 LAST|C: hi`, with no dot, and is followed
by a 421 or by the end of the file, Bob is missing too, and the commands are saved as a `.partial`.

It takes a client that leaves out a DATA's text but logs a chunk's, so it will be rare.

### For the owner to decide
Each of these was seen, and follows README.md or NOTES.md, but could hurt a user. The worst is first.

1. **A lost reply can show a refused recipient as accepted.** If the server's file lacks the 550 to
   Ann's RCPT, the message is a chunk and the file ends with a 421, she's `accepted` with exit code 0.
   Without the 421 there's a warning, but the row still says `accepted`. Should such rows be `unknown`?
2. **A transcript's chunks can be saved with wrong bytes, and exit code 0.** README.md warns of this
   for a message with a bare LF. It also happens to an ordinary one that's split between a CR and its
   LF, if the log starts a new line for each chunk: `abc` CR LF `def` CR LF, split after 4 bytes, is
   saved as `abc` CR CR LF `def` CR. Should a chunk that ends within a line end get a warning?
3. **A transcript that's quoted in a message can be reported as a real session,** if the log marks
   only the message's first line. The real session is broken off with warnings, but the quoted one
   has an `accepted` row. A wrapped line that happens to start with `Connected to ` also has the rest
   of its message read as commands. Should a session that begins inside a message be flagged?
4. **A stand-in is read as text if the client doesn't wait for its reply.** After
   `C: 12 lines sent|C: MAIL FROM:<s@x>|C: RCPT TO:<bob@x>|C: DATA|S: 421 closing`, Bob isn't listed,
   and the commands are saved as a `.partial`. `C: 12 lines sent|*** timeout|C: RSET|C: QUIT` saves
   one too. Both warn, but the ticket asked for no file.
5. **A refusing greeting can be shown as a message's refusal,** with exit code 0, if the session
   before it broke off after the lone dot and there's no `Connected to ` line.
6. **A password can be saved.** After a refused DATA and an unknown command, a later `AUTH PLAIN` line
   is in the `.partial`. There's a warning.
7. **A second refused DATA outranks the first.** A 451 and then a `503 need MAIL` show as `refused`,
   with exit code 0, though the server had said to try later. For chunks, the first failure decides.
8. **A byte order mark hides a transcript's first line,** as it's then unmarked. That's harmless for
   a greeting. For `C: EHLO`, everyone is `unknown`. For `C: MAIL`, with a chunk and no QUIT, a refused
   recipient was `accepted`. Both warn, but not about that line.
9. **The wrong address can be listed.** `RCPT TO:Ann <Sales> <ann@x>` is `<Sales>` (rule 8). A RCPT
   that's wrapped after `<bob@example.co` is listed as `<bob@example.co>`, `unknown`, with a warning.
10. **NOTES.md's open question still stands.** A `===` note between the 354 and the stand-in makes an
    accepted recipient `unknown`, with warnings and an empty `.partial`.

### What README.md calls proved
In a copy, these slips were made together, and `stet prove` still passed: skipping every unmarked
line, missing `Connected to `, giving files the wrong numbers, and dropping all of the reader's
warnings. The program does none of that. The next commit says in README.md that they're only tested.

## 2027-01-07, a second look, at 3a7bba1

One more bug was found. The code hasn't changed since the review above, so its bug and its gaps stand.
Again, `|` stands for a line end.

### What was tried
- Sessions recorded from real clients: Python's smtplib, curl and Perl's Net::SMTP. All the rows were
  right. For the saved bytes, see the first gap below.
- 12,000 generated sessions of a client that sends commands in any order, against the state of a
  separate model server, each as two files and as a transcript. Half allowed chunks that end in the
  middle of a line. No pair of files failed. Six transcripts did, all with such a chunk and a 500 to 502.
- By hand: a 421 that doesn't close the session, interleaved sessions, PROXY, PRDR, odd chunk counts,
  control characters, UTF-16, wrong or repeated arguments, and the program's own output as its input.
- A save that runs out of room or is killed never left a short `.eml`. A 4.4 GB message took 5 s and
  twice its size in memory. Runs of 200,000 notes, blank lines, retries, refused stand-ins or broken
  sessions took at most 1.4 s each.

### Bug: in a transcript, a refused message can be shown as accepted after a chunk that ends mid-line
Run `--transcript` on this whole and sound session, whose first chunk is just the two bytes `he`:

    S: 220 mx
    C: EHLO pc
    S: 250-mx
    S: 250 CHUNKING
    C: MAIL FROM:<s@x>
    S: 250 ok
    C: RCPT TO:<ann@x>
    S: 250 ok
    C: BDAT 2
    C: he
    S: 250 2 octets
    C: BDAT 5 LAST
    C: llo
    S: 500 line too long
    C: RSET
    S: 250 flushed
    S: 421 idle too long

**The right answer** is that Ann is `refused`, at the message, with the 500 (SPEC.md, and rules 1 and
4). The program says so for the two files of the bytes that were really sent, and for this transcript
if the 500 is a 550. No line or reply is missing, so README.md's words on damage don't apply. NOTES.md
lets a blank line take a 500 to 502, but the client sent none and the transcript shows none.

**What it did:** `<ann@x>  accepted  message  250 flushed`, **with no warning and exit code 0**.

If `C: QUIT|S: 221 bye` replaces the 421, Ann is `unknown`, the extensions aren't shown, and a warning
blames the 221. A message that was accepted is lost in the same way. After Ann's 250, put
`C: BDAT 2 LAST|C: he|S: 250 queued|C: MAIL FROM:<bad>|S: 501 bad sender|C: QUIT|S: 221 bye`. She should
be `accepted` with exit code 0, and is `unknown` with exit code 1.

It takes a chunk that ends in the middle of a line, as chunks of a fixed size usually do, and a 500,
501 or 502 to the next command. The false `accepted` with no warning also takes a closing 421.

### For the owner to decide
Each of these was seen, and could be what you want, but could hurt a user. The worst is first.

1. **Dots that were doubled after a bare LF stay doubled, with exit code 0.** Python's
   `sendmail(sender, recipients, message.as_bytes())` sends such lines. From its two files, the line
   `./configure` is saved as `../configure`, and `.` as `..`. That follows RFC 5321 and a test pins it,
   but rule 3 and README.md promise the message as it was written, and README.md warns of a bare LF only
   for transcripts. Undoing them isn't safe either, since curl sends bare LFs and doesn't double the
   dots after them. Should a dot after a bare LF get a warning (rule 5)?
2. **A 421 that doesn't close the session can split a transcript's batch.** If two batched RCPTs get
   `S: 421 later|S: 554 no bob`, and QUIT gets its 221, Bob is `deferred` with Ann's 421, a second
   session is listed, and the exit code is 0. He's `refused` in two files, or with no batching. If a
   third recipient then gets the message, she's `deferred` too, and it isn't saved, with a warning.
   RFC 5321 has the server close after a 421, so this will be rare.
3. **A line after QUIT can remove a delivered message.** After a refused DATA and RSET, Bob's message
   is sent as a chunk and accepted. If a second `QUIT` follows the 221, Bob isn't listed and his message
   isn't saved. There are warnings, but every reply up to the 221 fitted its command.
4. **Two connections that write to one log at once can swap their outcomes.** With
   `C: RCPT TO:<ann@x>|C: RCPT TO:<bob@x>|S: 250 bob ok|S: 550 no ann`, Ann is `accepted`. The only
   warning was about the second QUIT. README.md doesn't say that sessions mustn't overlap.
5. **A second `--transcript FILE FOLDER` silently replaces the first.** The first file isn't read, and
   the exit code is 0.
