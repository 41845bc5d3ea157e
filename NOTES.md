# Notes

## Open questions about the spec
- **Should a bad reading that arrives late end a run?** By R2 it gets `ERR ORDER` and changes nothing, so the vat can stay READY although the server was told of a bad reading within the hold. That includes a bad reading in the same second as the probe's latest good one. The server follows the spec.
- **Should a reading that's out of range end a run?** A faulty probe that reports a pH of 1401 gets `ERR RANGE`, and one that reports a temperature of -5 gets `ERR MALFORMED`. Neither changes anything, so rennet can still be granted for up to `gap` after the last good reading. The server follows the spec. The alternative is to count them as bad readings.
- **Should a time far in the future be refused?** It's in range, so it's accepted. That probe's correct readings then get `ERR ORDER`, and so does RENNET, until the vat is closed and opened again.
- **How much of a batch counts if its caller hangs up without reading the replies?** R7 says every finished line. The server carries out all that reached it, but such a hang-up resets the connection, and TCP then drops whatever the caller's own system hadn't sent yet, as happens past some 64 KB. Systems other than Linux may drop what the server hadn't read, too. A controller that has to be sure should read its replies before it closes.
- **How far may a caller get ahead of its replies?** SPEC.md gives no limit. Once some 30,000 replies are unread, the server waits for the caller to read, and carries out no more of its lines for up to 60 seconds. Meanwhile another caller can get rennet, though a bad reading is among the lines that wait. A controller that sends about 4 MB (a day's readings, one a second) before it reads any reply waits out that minute, and loses most of the replies. The alternative is to keep the replies in memory, up to a size that the owner would have to choose. A controller avoids all this by reading as it sends.
- **Should a first line that looks like a web request get a reply?** By the spec, `GET / HTTP/1.1` gets UNKNOWN and `STATUS v1 HTTP/1.1` gets MALFORMED. The server closes a connection that begins as HTTP, TLS or STUN does, without a reply. Otherwise any web page in a browser on the same machine could send readings and commands. To follow the spec, set `http: true` in src/talk.stet.

## Rules that must always hold
1. Rennet is never allowed until both probes have stayed within the limits, with no silence longer than the gap, through the same whole hold.
2. Rennet is never allowed on old readings, and is always allowed when the hold is complete and the readings are fresh.
3. One bad reading starts the hold again.
4. A vat gets rennet only once, however many callers ask at the same time.
5. A request that's refused changes nothing.
6. What happens to one vat never changes another.
7. Every finished line gets exactly one reply, in order, and an unfinished line does nothing.
8. A finished line that has reached the server is carried out, even if its caller is no longer there for the reply.
9. A caller may be silent for as long as it likes, even within a line, and keeps its connection.

## Other rules that a user would notice
- A CR before the LF counts toward a line's 256 bytes.
- A number of any length is well formed, so one that's too large gets RANGE. A sign makes it MALFORMED.
- A bad reading counts as its probe's latest reading, both for R2 and for RENNET's ORDER.
- A caller that reads none of its replies for 60 seconds, once they have backed up, gets no more replies, and is disconnected as soon as the lines that it has sent are carried out.
- When the machine has no room for another connection, a new caller takes the place of one that has yet to finish its first line, or else is disconnected. That's the only exception to rule 9, so a controller that leaks connections can keep new callers out until it exits.
- While the server is overloaded, new callers wait their turn, and those already connected are served first.
- The clock is read only for the log, a shutdown, a full server and a caller that stops reading. What a reply says never depends on it.
- The server prints `listening on 127.0.0.1:PORT` when it's ready. It exits with 2 if PORT is missing or invalid, with 1 if it can't listen, and with 0 after SIGTERM or SIGINT.
