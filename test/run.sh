#!/bin/sh
# Tests the output and exit codes of the built program, $PROGRAM. It runs in an empty folder.
set -eu

# Runs a command, saves what it prints in the files out and err, and checks its exit code.
expect_exit() {
  expected_code=$1
  shift
  code=0
  "$@" > out 2> err || code=$?
  if [ "$code" != "$expected_code" ]; then
    echo "$*: expected exit code $expected_code, but got $code: $(cat err)"
    exit 1
  fi
}

expect_text() {
  grep -qF -- "$2" "$1" || { echo "expected '$2' in $1, but got: $(cat "$1")"; exit 1; }
}

printf '%s\r\n' 'MAIL FROM:<x>' 'RCPT TO:<a>' DATA ..hi . QUIT > client
printf '%s\r\n' 220 250 250 354 250 221 > server
expect_exit 0 "$PROGRAM" client server mail
expect_text out 'Accepted for 1 of 1 recipient.'
printf '.hi\r\n' | cmp - mail/message-001.eml
ls -l mail/message-001.eml > listing
expect_text listing '-rw-------'

# The folder that holds the input isn't empty.
expect_exit 3 "$PROGRAM" client server .

# A table that can't be written isn't a success.
if [ -w /dev/full ]; then
  expect_exit 3 sh -c '"$PROGRAM" client server lost > /dev/full'
  expect_text err 'the table is incomplete'
fi

expect_exit 2 "$PROGRAM" missing server other
expect_text err 'no such file or folder'
test ! -e other

expect_exit 0 "$PROGRAM" --help
expect_text out usage
