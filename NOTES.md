# Notes

## Rules that must always hold
A vat lasts from its OPEN until its CLOSE or a restart. One that's opened again is a new vat, so no earlier FAULT, `due` or grant binds it.

1. Rennet is never allowed until both probes have stayed within the limits, with no silence longer than the gap, through the same whole hold.
2. Rennet is never allowed on old readings, and is always allowed when the hold is complete and the readings are fresh.
3. On an unrenneted vat, one bad reading or FAULT stops the hold, even in the same second as its probe's latest reading. There's then no rennet until a whole hold after a good reading of that probe with a later date.
4. A vat gets rennet only once, however many callers ask at the same time.
5. A request that's refused changes nothing. A READ dated before its probe's latest reading is always refused, even a bad one.
6. What happens to one vat never changes another.
7. Every finished line gets exactly one reply, in order, and never waits for its caller to read. The exception is a caller that's more than 4 MiB of replies behind: its lines may wait, and after 60 seconds of that it gets no more replies (R12).
8. A finished line that has reached the server is carried out, even if its caller is no longer there for the reply. An unfinished line does nothing.
9. A caller may be silent for as long as it likes, even within a line, and keeps its connection.
10. WHY says GO exactly when that RENNET would be granted. So long as later requests are dated WHY's time or later, that vat never gets rennet before `due`.
11. A vat's `held` never falls without a break being recorded.
12. An accepted READ that's sent again, with nothing in between, gets the same reply and changes nothing.
13. Memory stays bounded for each connection, and for each vat, however many readings and breaks it has.

## Other rules that a user would notice
- A CR before the LF counts toward a line's 256 bytes.
- A number of any length is well formed, so one that's too large gets RANGE.
- A time far in the future is accepted, in a READ or a FAULT. That probe's correct readings then get ORDER, and so does RENNET, until the vat is closed and opened again.
- A connection that begins as HTTP, TLS or STUN does is closed without a reply, so that a web page in a browser on the same machine can't send commands. Rules 7 and 8 don't cover it.
- Replies that are in TCP's buffers don't count toward a caller's 4 MiB, so it can fall somewhat further behind before its lines wait.
- A connection may take up to 13 MiB of memory, and none is set aside for it. If so many callers are far behind that the process reaches its memory limit, some are disconnected at once, and lose their replies and their remaining lines.
- After SIGTERM or SIGINT, a caller that's behind has 3.4 seconds to read its replies.
- When the machine has no room for another connection, a new caller takes the place of one that has yet to finish its first line, or else is disconnected. That's the only exception to rule 9, so a controller that leaks connections can keep new callers out until it exits.
- While the server is overloaded, new callers share it with those already connected, and don't wait for them to finish.
- The clock is read only for the log, a shutdown, a full server and a caller that's behind with its replies. What a reply says never depends on it.
- The server prints `listening on 127.0.0.1:PORT` when it's ready. It exits with 2 if PORT is missing or invalid, with 1 if it can't listen, and with 0 after SIGTERM or SIGINT.
