# Vat culture hold supervisor

A TCP server that refuses permission to add rennet until both of a vat's probes have kept pH and temperature within limits throughout an uninterrupted hold. SPEC.md has the protocol.

## Running it

    stet release
    PORT=7000 out/main

It listens on 127.0.0.1, with no sign-in, and keeps its vats only in memory. Try it from bash in another terminal:

    exec 3<>/dev/tcp/127.0.0.1/7000
    ask() { echo "$*" >&3; head -n 1 <&3; }
    ask OPEN v1 640 660 300 330 60 60   # OK WAITING 0
    ask READ v1 A 0 650 310             # OK WAITING 0
    ask READ v1 B 0 650 310             # OK HOLDING 0
    ask RENNET v1 30                    # ERR NOT_READY
    ask READ v1 A 60 650 310            # OK HOLDING 0
    ask READ v1 B 60 650 310            # OK READY 60
    ask FAULT v1 B 60                   # OK WAITING 0
    ask WHY v1 60                       # OK NOT_READY 121 A,60,GOOD B,60,FAULT
    ask READ v1 B 61 650 310            # OK HOLDING 0
    ask READ v1 B 121 650 310           # OK HOLDING 0
    ask READ v1 A 120 650 310           # OK HOLDING 59
    ask READ v1 A 121 650 310           # OK READY 60
    ask RENNET v1 121                   # OK RENNETED 60
    ask BREAKS v1                       # OK 1 B,60,FAULT,60

A connection stays open however long it's silent. NOTES.md has the choices that the spec left open.

## Writing a controller
- **A READ whose reply was lost can be sent again,** on any connection. If the first was accepted and nothing has come in between, the second gets the same reply and changes nothing. Send it before anything newer for that probe, since after a reading with a later date it gets ORDER.
- **Readings may share a second,** so send every sample, in the order that you took them. Only a READ that's dated before its probe's latest gets ORDER.
- **A good READ in the same second as a bad one or a FAULT changes nothing.** The server can't tell it from an old READ that's sent again. It gets `OK WAITING 0`, and WHY still shows the trouble. The probe's next run starts at its first good reading with a later date.
- **Send FAULT when a bad or impossible reading is refused.** A READ that gets ORDER, RANGE or MALFORMED changes nothing, so the hold goes on and the vat can still get rennet. `FAULT vat probe time` stops the hold, and never gets ORDER. Give it the present time, since a time far in the future blocks the vat until CLOSE.
- **You may fall 4 MiB of replies behind,** which is enough to replay a day's readings of one vat. Within that, your lines never wait for you to read. You keep your connection and get every reply, however late or slowly you read, even after closing your sending side.
- **To send more than that, read replies while you send.** Further behind, your lines may wait, and meanwhile another caller can get rennet past a bad reading among them. They wait for 60 seconds in all at most, counted since you last caught up with every reply. After that you get no more replies, your finished lines are carried out, and you're disconnected.
- **A reading surely counts only once you've read its reply.** If you hang up with replies unread, TCP drops what your own system hadn't sent yet. Hanging up after just nine separate writes sometimes loses the last.
- **Ask WHY, and not STATUS, whether rennet would be granted.** STATUS is given no time, so a vat whose probes died an hour ago can still show READY. Nor is that silence a break until the probe reports again.

## What's proved
P1 to P10 are SPEC.md's promises, and R1 to R12 are its rules. Three limits apply to everything here:
- **Only accepted readings count.** A bad reading that's refused, or that the server hasn't got to yet, doesn't stop rennet. A FAULT counts as a bad reading.
- **Every time is one that a caller gave.** Nothing checks it against a clock.
- **The proofs cover what a line means, and what's decided.** Receiving lines, taking them one at a time, and writing each reply's text are only tested.

Rennet, from a vat's OPEN until its CLOSE:
- RENNET is granted exactly when all of these are true (P1):
  - Both probes have reported good readings through the same whole hold.
  - From that hold's start until the request, neither has had a bad reading, or a silence longer than the gap.
  - No reading is dated after the request.
  - The vat hasn't had rennet already.
- After a grant, `held` stays as it was, and every READ, FAULT, RENNET and WHY gets DONE.
- After a bad reading or a FAULT, there's no rennet until a whole hold after a good reading of that probe with a later date (P7 and P10).

Readings, until the vat gets rennet:
- A READ is accepted unless it's dated before its probe's latest reading. A FAULT is always accepted, and is dated no earlier than that reading.
- A bad reading or a FAULT gives WAITING with `held` 0 (P3). While that's its probe's latest reading, a good READ in the same second gets the same reply and changes nothing.
- Runs, `held` and the phase follow R1 to R5, and STATUS reports the last two.
- An accepted READ that's sent again, with nothing in between, gets the same reply and changes nothing (P9).

WHY and BREAKS:
- WHY says GO exactly when that RENNET would be granted, and otherwise gives RENNET's refusal (P6).
- So long as later requests are dated WHY's time or later, there's no rennet before `due` (P6).
- `due`, and each probe's latest time and state, follow R9 and R10.
- BREAKS counts every break, and gives the last eight, newest first, with the details in R11.
- `held` never falls without a break that records how much was lost (P8).

Vats and requests:
- A valid line is taken as the request that it spells. Any other gets the first of UNKNOWN, MISSING, MALFORMED and RANGE that applies.
- A valid request that's refused gets the first of SPEC.md's other failures that applies.
- OPEN adds a vat with the given limits and no readings or breaks, unless its name is taken or there are already 64.
- CLOSE deletes a vat in any phase, and frees its name and its place. Nothing else undoes a grant.
- A refused request changes nothing (P2), and nor do STATUS, WHY and BREAKS. No request changes a vat that it doesn't name.
- Parsing and carrying out a request never panic, unless the library's table of vats does, as when memory is short.

The claims are in src/vat.stet, src/vat_promises.stet, src/breaks.stet, src/creamery.stet and src/request.stet.

## What's only tested
- Cutting the input into lines, TOO_LONG, the text of the replies, and that each finished line gets one reply, in order, however the bytes are split and however long its caller pauses.
- The limits on a caller that falls behind (R12), with made-up backlogs, pauses and paces of reading.
- Replies to made-up sessions match a model that keeps every reading (P4). Some sessions are busy and have damaged lines, and others take their limits, holds, gaps and times from the whole of their ranges. At each grant, the test also checks the readings themselves for an uninterrupted hold.
- Requests take effect one at a time. Of simultaneous RENNETs exactly one is granted (P5), both on a simulated network and with 200 real connections. Simultaneous FAULTs, simultaneous READs with one date, and either racing with RENNET, are tried on the simulated one. So is sending a READ again on a new connection.
- The finished lines that reach the server are carried out if their caller hangs up or stops reading, and an unfinished line isn't (R7). TCP itself may lose lines on their way, as "Writing a controller" says.
- Restarts and shutdowns. test/run.stet also gives the built server 64 vats, a 64 MiB line, a day's readings, a day's breaks, 200,000 readings in one second, and callers that are 4 MiB and 48 MB of replies behind.
- Slow and late readers against Linux's own timers, and a new caller among 100 backlogs, in slow/readers.stet. It takes seven minutes, so the gate doesn't run it. Run it with `stet build && PROGRAM=tmp/main PORT=7000 stet run slow/readers.stet`.
