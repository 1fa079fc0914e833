// Parts of sessions that the tests of several subjects use.

pub const one_message = "MAIL FROM:<x>|RCPT TO:<a>|DATA|hi|.|QUIT"
pub const its_replies = "220|250|250|354|250 ok|221"

pub const ehlo_replies = "220 mx|250-mx|250-PIPELINING|250 CHUNKING"
pub const offered = "Extensions offered: PIPELINING, CHUNKING\n\n"
