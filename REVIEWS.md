# Reviews

## 2027-01-06, of f842408
I found no wrong reply. I found two small bugs, and both need a caller that's tens of thousands of replies behind, as when it replays a backlog.

### What I tried, on the built server
- A million lines against a model written separately from SPEC.md, with no difference. They had shared seconds, FAULTs, repeats, the edges of the limits, holds, gaps and times, a full table, damaged lines and random splits.
- Odd first lines, including ones that look like HTTP, lines of 256 and 257 bytes, and lines sent a byte at a time.
- 300 RENNETs at once, 20 times, with one grant each time. A restart, a server paused for 8 seconds, and one with no room for another connection.
- Closing, resetting and half-closing with replies unread, and 150 seconds of silence, also within a line.
- Callers that read 0 to 1,000 replies a second. A flood of 63 million lines, during which another caller waited 2 ms at most, and memory stayed under 7 MB.

### Bugs
Both begin with `OPEN v 640 660 300 330 60 600` and good readings of both probes at 0 and 60, which gives `OK READY 60`. The sockets are on Linux, with default buffers.

1. **A caller that reads slowly, but never stops, loses its replies and its connection.**
   - Input: send `READ v A 60 650 310` 40,000 times and then `READ v B 60 700 310`. Read 60 bytes (5 replies) every 0.1 seconds.
   - Right answer: 40,001 replies. SPEC.md and rule 7 of NOTES.md give each line a reply, and NOTES.md cuts off only a caller that "reads none of its replies for 60 seconds".
   - What it did: fewer than 10,000 replies and then a reset, in 3 runs of 3. The caller isn't told which of its other lines counted. At 100 replies a second, all arrived.
2. **A slow reader's lines wait far longer than 60 seconds, and rennet is granted past a bad reading among them.**
   - Input: send the good READ 60,000 times and then the bad one, which the caller's system takes at once. Read 200 replies a second. After 120 seconds, send `RENNET v 60` on another connection.
   - Right answer: `ERR NOT_READY`. NOTES.md and README.md both say that a backed-up caller's later lines wait "for up to 60 seconds".
   - What it did: `OK RENNETED 60`, in 3 runs of 3. Without the RENNET, the bad reading counted after 160 seconds.

### For the owner to decide
SPEC.md, README.md or NOTES.md allows each of these, but each could spoil a batch. I saw them all. Except where it says otherwise, the vat is as above, with a gap of 60.
- **A bad reading that's refused doesn't stop the hold.** `READ v A 59 700 310` gets ORDER, `READ v A 60 1401 310` RANGE and `READ v A 60 650 -5` MALFORMED, and `RENNET v 60` is then granted. The controller has to follow each with a FAULT.
- **A resent good READ can shorten the hold after a FAULT.** With a gap of 120, send `FAULT v A 60`, then the old `READ v A 60 650 310` again, then good readings of both probes at 121. `RENNET v 121` is granted on one new sample from the faulty probe. Without the resend it gets NOT_READY. The resend also makes WHY show that probe as GOOD.
- **RENNET's time is believed.** After `RENNET v 3600` gets STALE, `RENNET v 60` is granted, so a controller whose clock has stopped gets rennet on old readings. STATUS still says READY too.
- **A grant whose reply was lost can't be recovered.** RENNET then gets DONE, just as if another caller had been granted it, so the controller can't tell whether to add rennet. README.md's advice on resending covers only READ.
- **A reading can be lost by hanging up before its reply.** Nine separate writes and a close lost the last, a bad reading, in 69 runs of 300. With TCP_NODELAY on the caller's socket, none was lost.
- **A full server turns away a new caller's FAULT,** while a caller that's already connected can get rennet. With 128 file descriptors, it was full at 80 connections, and idle ones are never dropped.
- **One time far in the future blocks a vat until CLOSE.** After `FAULT v A 9999999999`, A's correct readings and RENNET get ORDER.

## 2027-01-06, second review, of 6e70ecf
I found no new bug. The code hasn't changed since the review above, so its two bugs are still open. I didn't repeat its trials.

### What I tried, on the built server
- Three lasting connections that opened, broke and closed 1.28 million differently named vats, and two that took turns at one vat for 300,000 breaks. Memory stayed under 3 MB, in the release build too.
- A browser's request with `CLOSE v` in its body, with URLs of up to 2 MB, split at each byte around the end of its first line. None got a reply or closed the vat. Also HTTP after the first line, a byte order mark and TCP urgent data.
- Callers that read no replies, with a bad reading behind 20,000 to 3 million lines, with and without TCP_NODELAY. It counted within 70 seconds, unless the caller hung up with it unsent, as README.md warns.
- 4,500 callers that sent a FAULT and closed, reset or half-closed at once, some before the server had accepted them. Every FAULT counted.
- New callers' FAULTs while 200 connections flooded the server. All were answered, within half a second.
- 12,000 connections, each partway through a RENNET, with one grant. Then 200,000 short connections, which left no descriptor open.
- Callers that were partway through a later line while the server was full, and 11 minutes of silence. Each kept its connection.
- SIGTERM and SIGINT with callers stalled, flooding or partway through a line, and an immediate restart on that port. Also odd values of PORT, a second copy, and a log that nobody reads.

### For the owner to decide
SPEC.md, README.md or NOTES.md allows each of these, and I saw them all. Except where it says otherwise, the vat is `OPEN v 640 660 300 330 60 60`, with good readings of both probes at 0 and 60.
- **A RENNET can overtake a FAULT that was sent before it, even on an idle server.** Send `FAULT v A 60` on a new connection, and straight afterward `RENNET v 60` on one that's already open. Rennet was granted, and the FAULT got DONE, in 28 runs of 2,000. With both connections already open, it never was. The controller has to read the FAULT's reply before anyone asks for rennet.
- **One batch can get rennet twice, across a restart.** After `OK RENNETED 60`, restart the server and send the same six lines again, as a controller that replays its log would. RENNET is granted again at once. R7's "every hold begins again" doesn't make anyone wait, and rule 4 of NOTES.md holds only until a restart.
- **The last batch's readings can start the next batch's hold.** After the grant, CLOSE and OPEN the vat, and send both probes' READs at 60 again, as if their replies had been lost. With good readings at 120, `RENNET v 120` is granted on one sample per probe of the new batch. README.md's advice on resending doesn't warn of this.
- **A vat's limits can't be checked.** With `OPEN v 0 1400 0 1000 60 60` left open, the OPEN above gets EXISTS, just as it would if it had been resent after a lost reply. A controller that carries on gets rennet at pH 7.00, and WHY shows both probes as GOOD.
- **A stalled connection's CLOSE can delete the next batch.** Send 50,000 STATUS lines and `CLOSE v`, read nothing, and leave that connection open. On another, CLOSE and OPEN the vat and begin a new hold. A minute later it's NO_VAT.
- **A bad reading from before the grant can go unrecorded.** After `READ v A 120 650 310`, `RENNET v 120` is granted. A late `READ v B 61 700 310` then gets DONE, and BREAKS says `OK 0`, though the pH was too high 59 seconds before the grant.
