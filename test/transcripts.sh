#!/bin/sh
# Runs large transcripts through the built program, $PROGRAM. It runs in an empty folder.
set -eu

# 20,000 sessions under TLS. One in ten has a message, and another has a wrapped line.
awk 'BEGIN {
  for (i = 1; i <= 20000; i++) {
    printf "<-  220 mx\n -> STARTTLS\n<-  220 go\n=== TLS started\n ~> RCPT TO:<%d>\n", i
    if (i % 10 == 1) printf "wrapped\n"
    if (i % 10) printf "<~* 451 later\n"
    else printf "<~  250 ok\n ~> DATA\n<~  354 go\n ~> ..%d\n ~> .\n<~  250 queued\n", i
    printf " ~> QUIT\n<~  221 bye\n"
  }
}' > log
code=0
timeout 60 "$PROGRAM" --transcript log many > table 2> errors || code=$?
test "$code" = 1
test "$(grep -c '^Session ' table)" = 20000
test "$(grep -c ' accepted ' table)" = 2000
test "$(grep -c ' deferred ' table)" = 16000
test "$(grep -c '^smtp-unpack: log:[0-9]*: .*no mark' errors)" = 2000
printf '.20000\r\n' | cmp - many/message-20000.eml
ls -l many/message-20000.eml | grep -q '^-rw-------'

# 43 MB of lines that look like a transcript, sent once with a lone dot and once as a chunk.
awk 'BEGIN { for (i = 0; i < 1000000; i++) printf ".\r\nS: 220 mx\r\nSTARTTLS\r\nConnected to mx\r\n\r\n" }' > message
{
  printf 'C: DATA\n\nS: 354\n'
  sed 's/^\./../; s/^/C: /' message
  printf 'C: .\nS: 250\nS: 220\nC: BDAT %d LAST\n' "$(wc -c < message)"
  tr -d '\r' < message | sed 's/^/C: /'
  printf '\nS: 250\n'
} > log
timeout 60 "$PROGRAM" --transcript log long > table
cmp message long/message-001.eml
cmp message long/message-002.eml

# One session with 200,000 new greetings and refused DATAs, whose replies all come at the end.
awk 'BEGIN {
  for (i = 0; i < 200000; i++) printf "C: XCLIENT NAME=pc\n\nC: DATA\nC: RSET\n"
  for (i = 0; i < 200000; i++) printf "S: 220\nS: 503\n===\nS: 250\n"
}' | { printf 'S: 220\n'; cat; } > log
timeout 60 "$PROGRAM" --transcript log batched > table
printf 'Session 1, at line 1\nNo messages were found.\n' | cmp - table

# One session with 200,000 stand-ins, and then a message of a million commands that opens with one.
awk 'BEGIN {
  for (i = 1; i <= 200000; i++) {
    printf " -> RCPT TO:<%d>\n<-  250 ok\n -> DATA\n<-  354 go\n -> %d lines sent\n", i, i
    printf "=== response in 0.1s\n%s\n", i % 2 ? "<-  250 queued" : "<** 451 later"
  }
  printf " -> DATA\n<-  354 go\n -> 3 lines sent\n"
  for (i = 0; i < 1000000; i++) printf " -> RSET\n"
  printf " -> .\n<-  250 queued\n"
}' > log
timeout 60 "$PROGRAM" --transcript log left_out > table
test "$(grep -c ": the text wasn't logged$" table)" = 200000
test "$(grep -c ' accepted ' table)" = 100000
test "$(grep -c ' deferred ' table)" = 100000
test "$(ls -A left_out)" = message-200001.eml
test "$(wc -l < left_out/message-200001.eml)" -eq 1000001

# 100,000 refused stand-ins, each before a batch whose chunk holds a lone dot, and then as many
# texts that may be stand-ins and chunks that split a line end. The folder isn't empty, so that the
# run ends with code 3 once the session is read, and doesn't save that many files.
awk 'BEGIN {
  opening = "C: DATA\nS: 354\nC: 3 lines sent\nS: 451\n"
  for (i = 0; i < 100000; i++) printf "%sC: RCPT TO:<b>\nC: BDAT 3 LAST\nC: .\nS: 250\nS: 250\n", opening
  for (i = 0; i < 100000; i++) printf "%sC: BDAT 3\nC: .\nC: BDAT 2 LAST\nC: a\nS: 250\n", opening
}' > log
code=0
timeout 60 "$PROGRAM" --transcript log . 2> errors || code=$?
test "$code" = 3

# A stand-in, and then a million lone dots in a chunk that ends where its last line's text does.
awk 'BEGIN {
  printf "C: DATA\nS: 354\nC: 3 lines sent\nS: 451\nC: RCPT TO:<b>\nC: BDAT 2999998 LAST\n"
  for (i = 0; i < 1000000; i++) printf "C: .\n"
  printf "S: 250\nS: 250\nC: MAIL FROM:<bad>\nS: 501\nC: QUIT\nS: 221\n"
}' > log
timeout 60 "$PROGRAM" --transcript log dots > table
grep -q '^  <b> .* accepted ' table
test "$(wc -c < dots/message-002.eml)" -eq 2999998
