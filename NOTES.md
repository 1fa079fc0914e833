# Notes

## Open questions
- **How is a conversation saved?** The spec doesn't say. The program takes two files, one for each
  direction, with the bytes as they were sent, which is what `tcpflow` writes.
- **What about a recipient who was neither accepted, deferred nor refused?** Calling them one of
  those would mislead, so there are two more outcomes, `abandoned` and `unknown`.
- **What about a leading dot that isn't doubled?** It's removed too, as RFC 5321 (4.5.2) tells the
  server to, so the file holds what the server stored.

## Rules that must always hold
1. Nobody is shown as accepted unless the server accepted both their address and the finished
   message.
2. Text in a message is never taken for a command.
3. A message comes out as it was written: doubled leading dots are undone exactly once, and never
   inside counted chunks.
4. Every recipient is listed once for each time they were named, with the reply that was meant for
   them, however the commands were batched.
5. When the files don't show what happened, I'm told so, and don't get a guess.
6. None of my files is overwritten.
