220 mx.example.org ESMTP
250-mx.example.org
250-PIPELINING
250-CHUNKING
250 SIZE 10240000
250 2.1.0 Ok
250 2.1.5 Ok
250 2.1.5 Ok
550-5.1.1 No such user.
550 5.1.1 Check the spelling.
250 2.1.5 Ok
250 2.1.5 Ok
250 2.1.5 Ok
250 2.1.5 Ok
250 2.1.5 Ok
452 4.2.2 Mailbox full
250 2.1.5 Ok
250 2.1.5 Ok
250 2.1.5 Ok
354 Go ahead
250 2.0.0 Queued as 4F2A1
221 2.0.0 Bye
