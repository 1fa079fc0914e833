=== Trying mx.example.org:25...
=== Connected to mx.example.org.
<-  220 mx.example.org ESMTP
 -> EHLO pc.example.com
<-  250-mx.example.org
<-  250 SIZE 10240000
 -> MAIL FROM:<news@example.com>
<-  250 2.1.0 Ok
 -> RCPT TO:<ann@example.org>
<** 450 4.2.0 Greylisted
 -> QUIT
<-  221 2.0.0 Bye
=== Connection closed with remote host.
=== Trying mx.example.org:25...
=== Connected to mx.example.org.
<-  220 mx.example.org ESMTP
 -> EHLO pc.example.com
<-  250-mx.example.org
<-  250 SIZE 10240000
 -> MAIL FROM:<news@example.com>
<-  250 2.1.0 Ok
 -> RCPT TO:<ann@example.org>
<-  250 2.1.5 Ok
 -> DATA
<-  354 Go ahead
 -> Subject: News
 ->
 -> Hello again.
 -> .
<-  250 2.0.0 Queued as 7C3B9
 -> QUIT
<-  221 2.0.0 Bye
=== Connection closed with remote host.
