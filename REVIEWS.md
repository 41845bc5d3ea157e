# Reviews

## 2027-01-06, of f842408
I found no wrong reply. I found two small bugs, and both need a caller that's tens of thousands of replies behind, as when it replays a backlog.

### What I tried, on the built server
- A million lines against a model written separately from SPEC.md, with no difference. They had shared seconds, FAULTs, repeats, the edges of the limits, holds, gaps and times, a full table, damaged lines and random splits.
- Odd first lines, including ones that look like HTTP, lines of 256 and 257 bytes, and lines sent a byte at a time.
- 300 RENNETs at once, 20 times, with one grant each time. A restart, a server paused for 8 seconds, and one with no room for another connection.
- Closing, resetting and half-closing with replies unread, and 150 seconds of silence, also within a line.
- Callers that read 0 to 1,000 replies a second. A flood of 63 million lines, during which another caller waited 2 ms at most, and memory stayed under 7 MB.

### Bugs
Both begin with `OPEN v 640 660 300 330 60 600` and good readings of both probes at 0 and 60, which gives `OK READY 60`. The sockets are on Linux, with default buffers.

1. **A caller that reads slowly, but never stops, loses its replies and its connection.**
   - Input: send `READ v A 60 650 310` 40,000 times and then `READ v B 60 700 310`. Read 60 bytes (5 replies) every 0.1 seconds.
   - Right answer: 40,001 replies. SPEC.md and rule 7 of NOTES.md give each line a reply, and NOTES.md cuts off only a caller that "reads none of its replies for 60 seconds".
   - What it did: fewer than 10,000 replies and then a reset, in 3 runs of 3. The caller isn't told which of its other lines counted. At 100 replies a second, all arrived.
2. **A slow reader's lines wait far longer than 60 seconds, and rennet is granted past a bad reading among them.**
   - Input: send the good READ 60,000 times and then the bad one, which the caller's system takes at once. Read 200 replies a second. After 120 seconds, send `RENNET v 60` on another connection.
   - Right answer: `ERR NOT_READY`. NOTES.md and README.md both say that a backed-up caller's later lines wait "for up to 60 seconds".
   - What it did: `OK RENNETED 60`, in 3 runs of 3. Without the RENNET, the bad reading counted after 160 seconds.

### For the owner to decide
SPEC.md, README.md or NOTES.md allows each of these, but each could spoil a batch. I saw them all. Except where it says otherwise, the vat is as above, with a gap of 60.
- **A bad reading that's refused doesn't stop the hold.** `READ v A 59 700 310` gets ORDER, `READ v A 60 1401 310` RANGE and `READ v A 60 650 -5` MALFORMED, and `RENNET v 60` is then granted. The controller has to follow each with a FAULT.
- **A resent good READ can shorten the hold after a FAULT.** With a gap of 120, send `FAULT v A 60`, then the old `READ v A 60 650 310` again, then good readings of both probes at 121. `RENNET v 121` is granted on one new sample from the faulty probe. Without the resend it gets NOT_READY. The resend also makes WHY show that probe as GOOD.
- **RENNET's time is believed.** After `RENNET v 3600` gets STALE, `RENNET v 60` is granted, so a controller whose clock has stopped gets rennet on old readings. STATUS still says READY too.
- **A grant whose reply was lost can't be recovered.** RENNET then gets DONE, just as if another caller had been granted it, so the controller can't tell whether to add rennet. README.md's advice on resending covers only READ.
- **A reading can be lost by hanging up before its reply.** Nine separate writes and a close lost the last, a bad reading, in 69 runs of 300. With TCP_NODELAY on the caller's socket, none was lost.
- **A full server turns away a new caller's FAULT,** while a caller that's already connected can get rennet. With 128 file descriptors, it was full at 80 connections, and idle ones are never dropped.
- **One time far in the future blocks a vat until CLOSE.** After `FAULT v A 9999999999`, A's correct readings and RENNET get ORDER.
