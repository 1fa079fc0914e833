#!/bin/sh
# Runs large sessions through the built program, $PROGRAM. It runs in an empty folder.
set -eu

# 56 MB of lines that look like the protocol, sent once with a lone dot and once as a chunk.
awk 'BEGIN { for (i = 0; i < 2000000; i++) printf ".\r\n..a\r\nRCPT TO:<intruder>\r\n" }' > message
{
  printf 'MAIL FROM:<x>\r\nRCPT TO:<a>\r\nDATA\r\n'
  sed 's/^\./../' message
  printf '.\r\nMAIL FROM:<x>\r\nRCPT TO:<b>\r\nBDAT %d LAST\r\n' "$(wc -c < message)"
  cat message
  printf 'QUIT\r\n'
} > client
printf '%s\r\n' 220 250 250 354 250 250 250 250 221 > server
"$PROGRAM" client server long > table
cmp message long/message-001.eml
cmp message long/message-002.eml
test "$(grep -c '^  <' table)" = 2

# One message for 200,000 recipients, in 200,000 chunks.
awk 'BEGIN {
  printf "MAIL FROM:<x>\r\n"
  for (i = 0; i < 200000; i++) printf "RCPT TO:<%d>\r\n", i
  for (i = 0; i < 200000; i++) printf "BDAT 1\r\n."
  printf "BDAT 0 LAST\r\n"
}' > client
awk 'BEGIN {
  printf "220\r\n250\r\n"
  for (i = 0; i < 200000; i++) printf "%d\r\n", i % 2 ? 550 : 250
  for (i = 0; i <= 200000; i++) printf "250\r\n"
}' > server
"$PROGRAM" client server wide > table
grep -qF 'Accepted for 100,000 of 200,000 recipients, 100,000 refused.' table
test "$(wc -c < wide/message-001.eml)" -eq 200000

# 100,000 transactions whose DATA is refused, each of which makes the program look ahead.
awk 'BEGIN { for (i = 0; i < 100000; i++) printf "MAIL FROM:<x>\r\nRCPT TO:<a>\r\nDATA\r\nRSET\r\n" }' > client
awk 'BEGIN { for (i = 0; i < 100000; i++) printf "250\r\n250\r\n451\r\n250\r\n" }' > server
"$PROGRAM" client server many > table
test "$(grep -c '1 deferred' table)" = 100000

# The look ahead also has to stop at a DATA that has an argument.
awk 'BEGIN { for (i = 0; i < 100000; i++) printf "RSET\r\nDATA x\r\n" }' > client
awk 'BEGIN { for (i = 0; i < 100000; i++) printf "250\r\n501\r\n" }' > server
timeout 60 "$PROGRAM" client server sloppy > table
grep -qF 'No messages were found.' table

# 600,000 warnings, each of which needs its line. The folder isn't empty, so that the run ends with
# code 3 once the session is read, and doesn't save that many files.
awk 'BEGIN { for (i = 0; i < 600000; i++) printf "RCPT TO:<a>\r\nDATA\r\nDATA\r\nhi\r\n.\r\n" }' > client
awk 'BEGIN { for (i = 0; i < 600000; i++) printf "250\r\n451\r\n354\r\n250\r\n" }' > server
code=0
timeout 60 "$PROGRAM" client server . 2> errors || code=$?
test "$code" = 3

# 300,000 extensions, and as many refused chunks that depend on the last of them.
awk 'BEGIN {
  printf "EHLO pc\r\n"
  for (i = 0; i < 300000; i++) printf "BDAT 1\r\n."
  printf "RSET\r\n"
}' > client
awk 'BEGIN {
  for (i = 0; i < 300000; i++) printf "250-DSN\r\n"
  printf "250 CHUNKING\r\n"
  for (i = 0; i < 300000; i++) printf "503\r\n"
  printf "250\r\n"
}' > server
timeout 60 "$PROGRAM" client server offered > table
test "$(wc -c < offered/message-001.partial)" -eq 300000

# Names of a million words, brackets and escaped quotes, each of which starts a look ahead.
awk 'BEGIN {
  split("a |<|\\\"|\"a\" ", pieces, "|")
  for (n = 1; n <= 4; n++) {
    printf "RCPT TO:%s", n == 3 ? "\"" : ""
    for (i = 0; i < 1000000; i++) printf "%s", pieces[n]
    printf "<a@x>\r\n"
  }
  printf "QUIT\r\n"
}' > client
printf '%s\r\n' 550 550 550 550 221 > server
timeout 60 "$PROGRAM" client server named > table
test "$(grep -c '^  <a@x> ' table)" = 4

# A message whose last chunk is accepted after a million others, the first of which was refused.
awk 'BEGIN {
  printf "RCPT TO:<a>\r\n"
  for (i = 0; i < 1000000; i++) printf "BDAT 1\r\n."
  printf "BDAT 0 LAST\r\n"
}' > client
awk 'BEGIN { printf "250\r\n452\r\n"; for (i = 0; i < 1000000; i++) printf "250\r\n" }' > server
code=0
timeout 60 "$PROGRAM" client server queued > table 2> errors || code=$?
test "$code" = 1
grep -q 'client:1000002: .* may have been delivered' errors

# A million doubled dots after a CR LF, and then as many after a bare LF, which get one warning.
awk 'BEGIN {
  printf "DATA\r\n"
  for (i = 0; i < 2000000; i++) printf "..%s\n", i < 1000000 ? "\r" : ""
  printf "\r\n.\r\n"
}' > client
printf '%s\r\n' 354 250 > server
code=0
timeout 60 "$PROGRAM" client server bare > table 2> errors || code=$?
test "$code" = 1
test "$(wc -l < errors)" -eq 1
grep -q 'client:1000003: .* bare LF' errors
