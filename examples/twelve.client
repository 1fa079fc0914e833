EHLO pc.example.com
MAIL FROM:<news@example.com>
RCPT TO:<ann@example.org>
RCPT TO:<bob@example.org>
RCPT TO:<cy@example.org>
RCPT TO:<di@example.org>
RCPT TO:<ed@example.org>
RCPT TO:<flo@example.org>
RCPT TO:<gus@example.org>
RCPT TO:<hal@example.org>
RCPT TO:<ida@example.org>
RCPT TO:<jo@example.org>
RCPT TO:<kim@example.org>
RCPT TO:<lee@example.org>
DATA
From: news@example.com
Subject: How SMTP works

A client names each recipient like this:
RCPT TO:<nobody@example.org>
and ends its message with a line like this:
..
.
QUIT
