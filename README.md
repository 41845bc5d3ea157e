# Vat culture hold supervisor

This server tells a creamery's controller when it may add rennet to a vat of milk. Each vat has two probes, A and B, that measure pH and temperature. The controller sends their readings over TCP, and the server refuses rennet until both probes have stayed within the vat's limits, without interruption, for a set time. That time is the *hold*. The longest that a probe may go without reporting is the *gap*.

## A first batch
Build the server and start it:

    stet build
    PORT=7000 tmp/main

A batch begins with OPEN, which takes a vat's name and six numbers:

| Numbers | Meaning | Below |
|-|-|-|
| First and second | The lowest and highest pH, in hundredths | 6.40 to 6.60 |
| Third and fourth | The lowest and highest temperature, in tenths of a degree Celsius | 30.0 to 33.0 |
| Fifth | The hold, in seconds | 60 |
| Sixth | The gap, in seconds | 90 |

READ gives a vat, a probe, a time in seconds, a pH and a temperature. RENNET asks for permission at a given time. You supply all the times, so there's no need to wait. Run this from bash in another terminal, and you'll get the replies shown on the right:

    exec 3<>/dev/tcp/127.0.0.1/7000
    ask() { echo "$*" >&3; head -n 1 <&3; }
    ask OPEN v1 640 660 300 330 60 90   # OK WAITING 0
    ask READ v1 A 0 650 310             # OK WAITING 0
    ask READ v1 B 0 650 310             # OK HOLDING 0
    ask READ v1 A 60 650 310            # OK HOLDING 0
    ask READ v1 B 60 650 310            # OK READY 60
    ask RENNET v1 60                    # OK RENNETED 60

That last reply is the permission to add rennet.

The server listens on 127.0.0.1, has no sign-in, and keeps its vats only in memory. A connection stays open however long it's silent. For real use, `stet release` proves and tests the server, and writes it to out/main. SPEC.md has the whole protocol, and NOTES.md has the choices that it left open.

## What the replies mean
- A reading is *good* if its pH and temperature are both within the limits, and otherwise it's *bad*. FAULT reports that a probe can't be trusted, and counts as a bad reading.
- A *run* is a series of one probe's good readings, with no bad one among them and no silence longer than the gap.
- A *break* is a reading that ends a run, because it's bad or comes more than a gap after the one before. The hold then has to begin again.

Each reply above gives the vat's phase and then `held`, which is the number of seconds that the two probes' runs have in common. The phase is WAITING while either probe has no run, HOLDING while `held` is less than the hold, and then READY. It's RENNETED once rennet has been granted.

In this next batch, a FAULT interrupts the hold. WHY says that rennet isn't due until 121, and BREAKS says that there has been one break, which lost 60 seconds.

    ask CLOSE v1                        # OK
    ask OPEN v1 640 660 300 330 60 90   # OK WAITING 0
    ask READ v1 A 0 650 310             # OK WAITING 0
    ask READ v1 B 0 650 310             # OK HOLDING 0
    ask READ v1 A 60 650 310            # OK HOLDING 0
    ask READ v1 B 60 650 310            # OK READY 60
    ask FAULT v1 B 60                   # OK WAITING 0
    ask RENNET v1 60                    # ERR NOT_READY
    ask WHY v1 60                       # OK NOT_READY 121 A,60,GOOD B,60,FAULT
    ask BREAKS v1                       # OK 1 B,60,FAULT,60

## Writing a controller

### Opening a vat and sending readings
- **EXISTS doesn't mean that the open vat has the limits that you asked for.** It may be left from another batch, and no command shows its limits. If you aren't sure that it's yours, CLOSE it and OPEN it again.
- **Readings may share a second,** so send every sample, in the order that you took them. Only a READ that's dated before its probe's latest gets ORDER.
- **A good READ in the same second as a bad one or a FAULT changes nothing.** The server can't tell it from an old READ that's sent again. It gets `OK WAITING 0`, and WHY still shows the trouble. The probe's next run starts at its first good reading with a later date.
- **Send FAULT when a bad or impossible reading is refused.** A READ that gets ORDER, RANGE or MALFORMED changes nothing, so the hold goes on and the vat can still get rennet. `FAULT vat probe time` stops the hold, and never gets ORDER. Give it the present time, since a time far in the future blocks the vat until CLOSE.
- **A reading surely counts only once you've read its reply.** If you hang up with replies unread, TCP drops what your own system hadn't sent yet. Hanging up after just nine separate writes sometimes loses the last.

### Asking for rennet
- **Ask WHY, and not STATUS, whether rennet would be granted.** STATUS is given no time, so a vat whose probes died an hour ago can still show READY. Nor is that silence a break until the probe reports again.
- **Rennet may be granted up to a gap after a probe's latest reading.** A bad reading that arrives afterward gets DONE and isn't recorded, even if it's dated before the grant. So send every reading that you have before you ask.
- **Another connection's RENNET can overtake a FAULT whose reply you haven't read,** even on an idle server. Read the FAULT's reply before anyone asks for rennet.

### Sending a request again
- **A READ whose reply was lost can be sent again,** on any connection. If the first was accepted and nothing has come in between, the second gets the same reply and changes nothing. Send it before anything newer for that probe, since after a reading with a later date it gets ORDER.
- **A READ that's sent again after CLOSE and OPEN counts for the new batch.** The server can't tell which batch it came from, so drop a batch's unanswered READs when you close it.
- **A RENNET that's sent again after a grant gets DONE, whoever had the grant.** If its first reply was lost, the server can't tell you whether you're the one who should add the rennet.
- **A log that's replayed after a restart gets rennet again.** A restart forgets every vat and every grant, so keep your own record of which batches have had rennet.

### Falling behind with replies
- **You may fall 4 MiB of replies behind,** which is enough to replay a day's readings of one vat. Within that, your lines never wait for you to read. You keep your connection and get every reply, however late or slowly you read, even after closing your sending side.
- **To send more than that, read replies while you send.** Further behind, your lines may wait, and meanwhile another caller can get rennet past a bad reading among them. They wait for 60 seconds in all at most, counted since you last caught up with every reply. After that you get no more replies, your finished lines are carried out, and you're disconnected.

## What's proved
P1 to P10 are SPEC.md's promises, and R1 to R12 are its rules. Three limits apply to everything here:
- **Only accepted readings count.** A bad reading that's refused, or that the server hasn't got to yet, doesn't stop rennet. A FAULT counts as a bad reading.
- **Every time is one that a caller gave.** Nothing checks it against a clock.
- **The proofs cover what a line means, and what's decided.** Receiving lines, taking them one at a time, and writing each reply's text are only tested.

Rennet, from a vat's OPEN until its CLOSE:
- RENNET is granted exactly when all of these are true (P1):
  - Both probes have reported good readings through the same whole hold.
  - From that hold's start until the request, neither has had a bad reading, or a silence longer than the gap.
  - No reading is dated after the request.
  - The vat hasn't had rennet already.
- After a grant, `held` stays as it was, and every READ, FAULT, RENNET and WHY gets DONE.
- After a bad reading or a FAULT, there's no rennet until a whole hold after a good reading of that probe with a later date (P7 and P10).

Readings, until the vat gets rennet:
- A READ is accepted unless it's dated before its probe's latest reading. A FAULT is always accepted, and is dated no earlier than that reading.
- A bad reading or a FAULT gives WAITING with `held` 0 (P3). While that's its probe's latest reading, a good READ in the same second gets the same reply and changes nothing.
- Runs, `held` and the phase follow R1 to R5, and STATUS reports the last two.
- An accepted READ that's sent again, with nothing in between, gets the same reply and changes nothing (P9).

WHY and BREAKS:
- WHY says GO exactly when that RENNET would be granted, and otherwise gives RENNET's refusal (P6).
- So long as later requests are dated WHY's time or later, there's no rennet before `due` (P6).
- `due`, and each probe's latest time and state, follow R9 and R10.
- BREAKS counts every break, and gives the last eight, newest first, with the details in R11.
- `held` never falls without a break that records how much was lost (P8).

Vats and requests:
- A valid line is taken as the request that it spells. Any other gets the first of UNKNOWN, MISSING, MALFORMED and RANGE that applies.
- A valid request that's refused gets the first of SPEC.md's other failures that applies.
- OPEN adds a vat with the given limits and no readings or breaks, unless its name is taken or there are already 64.
- CLOSE deletes a vat in any phase, and frees its name and its place. Nothing else undoes a grant.
- A refused request changes nothing (P2), and nor do STATUS, WHY and BREAKS. No request changes a vat that it doesn't name.
- Parsing and carrying out a request never panic, unless the library's table of vats does, as when memory is short.

P1 to P3, P8 and the first half of P6 are claimed in src/vat.stet. The rest of P6, and P7, P9 and P10, are in src/vat_promises.stet, where `hold_needs_a_later_good_reading` proves both P7 and P10. The other claims are in src/breaks.stet, src/creamery.stet and src/request.stet.

## What's only tested
- The input is cut into lines correctly, and one that's too long gets TOO_LONG. Each finished line gets one reply, in order and with the right text, however the bytes are split and however long its caller pauses.
- A caller that falls behind is treated as R12 says. The tests make up backlogs, pauses and paces of reading.
- Replies to made-up sessions match a model that keeps every reading (P4). Some sessions are busy and have damaged lines, and others take their limits, holds, gaps and times from the whole of their ranges. At each grant, the test also checks the readings themselves for an uninterrupted hold.
- Requests take effect one at a time. Of simultaneous RENNETs exactly one is granted (P5), both on a simulated network and with 200 real connections. Simultaneous FAULTs, simultaneous READs with one date, and either racing with RENNET, are tried on the simulated one. So is sending a READ again on a new connection.
- The finished lines that reach the server are carried out if their caller hangs up or stops reading, and an unfinished line isn't (R7). TCP itself may lose lines on their way, as "Writing a controller" says.
- A restart forgets the vats, and a shutdown waits only a few seconds for a caller that's behind.
- The built server copes with large inputs. test/run.stet gives it 64 vats, a 64 MiB line, a day's readings, a day's breaks, 200,000 readings in one second, and callers that are 4 MiB and 48 MB of replies behind.
- Slow and late readers get their replies despite Linux's own timers, and a new caller doesn't wait for 100 other callers' backlogs. slow/readers.stet tries these in real time.

## Running the checks
These two commands run the proofs and the tests, and every change has to pass them:

    stet prove --thorough
    stet test --thorough --scripts

They leave out slow/readers.stet, which takes seven minutes. Run it when you change how connections are handled:

    stet build
    PROGRAM=tmp/main PORT=7000 stet run slow/readers.stet
