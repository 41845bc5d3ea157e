# Notes

## Open questions about the spec
- **What does a good READ in a bad reading's second get, once its probe has a later reading?** The ticket "Rennet comes too early after a FAULT" gives `OK WAITING 0` to any good READ dated that second. But after a later reading that clashes with rule 16, and the vat may not be WAITING. So the rule is kept, and the READ gets ORDER. Either way it changes nothing.
- **When has a caller "caught up" (R12)?** It's taken to be when the server has no reply left to hand to TCP. If getting back within 4 MiB were enough, a slow reader would restart the 60 seconds with each read, and a bad reading could wait without end.

## Rules that must always hold
1. Rennet is never allowed until both probes have stayed within the limits, with no silence longer than the gap, through the same whole hold.
2. Rennet is never allowed on old readings, and is always allowed when the hold is complete and the readings are fresh.
3. One bad reading starts the hold again.
4. A vat gets rennet only once, however many callers ask at the same time.
5. A request that's refused changes nothing.
6. What happens to one vat never changes another.
7. Every finished line gets exactly one reply, in order, and an unfinished line does nothing.
8. A finished line that has reached the server is carried out, even if its caller is no longer there for the reply.
9. A caller may be silent for as long as it likes, even within a line, and keeps its connection.
10. WHY says GO exactly when that RENNET would be granted. So long as later requests are dated WHY's time or later, that vat never gets rennet before `due`.
11. After a FAULT, a vat gets no rennet until a whole new hold has passed since the FAULT's date.
12. A vat's `held` never falls without a break being recorded.
13. A vat's memory stays bounded, however many readings and breaks it has.
14. On an unrenneted vat, a bad reading dated the same second as its probe's latest always stops the hold.
15. An accepted READ that's sent again, with nothing in between, gets the same reply and changes nothing.
16. A READ dated before its probe's latest reading is refused, and changes nothing.
17. After a bad reading or a FAULT, there's no rennet until a whole hold after a good reading of that probe with a later date.
18. A caller within 4 MiB of its replies gets every one, in order, and its lines never wait for it to read.
19. The memory that one connection takes stays bounded.

## Other rules that a user would notice
- A CR before the LF counts toward a line's 256 bytes.
- A number of any length is well formed, so one that's too large gets RANGE. A sign makes it MALFORMED.
- A bad reading counts as its probe's latest reading, both for R2 and for RENNET's ORDER.
- A bad READ or a FAULT with the same date as its probe's latest reading takes that reading's place in WHY.
- A time far in the future is accepted, in a READ or a FAULT. That probe's correct readings then get ORDER, and so does RENNET, until the vat is closed and opened again.
- A vat that's closed and opened again is a new vat, so no earlier FAULT or `due` binds it.
- A connection that begins as HTTP, TLS or STUN does is closed without a reply, so that a web page in a browser on the same machine can't send commands. Rules 7 and 8 don't cover it.
- Replies that are in TCP's buffers don't count toward a caller's 4 MiB, so it can fall somewhat further behind before its lines wait.
- A connection may take up to 13 MiB of memory, and none is set aside for it. If so many callers are far behind that the process reaches its memory limit, some are disconnected at once, and lose their replies and their remaining lines.
- After SIGTERM or SIGINT, a caller that's behind has 3.4 seconds to read its replies.
- When the machine has no room for another connection, a new caller takes the place of one that has yet to finish its first line, or else is disconnected. That's the only exception to rule 9, so a controller that leaks connections can keep new callers out until it exits.
- While the server is overloaded, new callers share it with those already connected, and don't wait for them to finish.
- The clock is read only for the log, a shutdown, a full server and a caller that's behind with its replies. What a reply says never depends on it.
- The server prints `listening on 127.0.0.1:PORT` when it's ready. It exits with 2 if PORT is missing or invalid, with 1 if it can't listen, and with 0 after SIGTERM or SIGINT.
