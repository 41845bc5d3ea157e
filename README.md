# Vat culture hold supervisor

A TCP server that refuses permission to add rennet until both of a vat's probes have kept pH and temperature within limits throughout an uninterrupted hold. SPEC.md has the protocol.

## Running it

    stet release
    PORT=7000 out/main

It listens on 127.0.0.1, with no sign-in, and keeps its vats only in memory. Try it from bash in another terminal:

    exec 3<>/dev/tcp/127.0.0.1/7000
    ask() { echo "$*" >&3; head -n 1 <&3; }
    ask OPEN v1 640 660 300 330 60 60   # OK WAITING 0
    ask READ v1 A 0 650 310             # OK WAITING 0
    ask READ v1 B 0 650 310             # OK HOLDING 0
    ask RENNET v1 30                    # ERR NOT_READY
    ask READ v1 A 60 650 310            # OK HOLDING 0
    ask READ v1 B 60 650 310            # OK READY 60
    ask FAULT v1 B 60                   # OK WAITING 0
    ask WHY v1 60                       # OK NOT_READY 121 A,60,GOOD B,60,FAULT
    ask READ v1 B 61 650 310            # OK HOLDING 0
    ask READ v1 B 121 650 310           # OK HOLDING 0
    ask READ v1 A 120 650 310           # OK HOLDING 59
    ask READ v1 A 121 650 310           # OK READY 60
    ask RENNET v1 121                   # OK RENNETED 60
    ask BREAKS v1                       # OK 1 B,60,FAULT,60

A connection stays open however long it's silent. NOTES.md has the choices that the spec left open.

## Writing a controller
- **A READ whose reply was lost can be sent again,** on any connection. If the first was accepted and nothing has come in between, the second gets the same reply and changes nothing. Send it before anything newer for that probe. After a reading with a later date it gets ORDER, and after another in the same second it counts as the latest, so an old good one would start a run after a bad one or a FAULT.
- **Readings may share a second,** so send every sample, in the order that you took them. Only a READ that's dated before its probe's latest gets ORDER. A hold never includes a second that had a bad reading, so a good one later in that second starts its run at the next.
- **Send FAULT when a bad or impossible reading is refused.** A READ that gets ORDER, RANGE or MALFORMED changes nothing, so the hold goes on and the vat can still get rennet. `FAULT vat probe time` stops the hold, and never gets ORDER. Give it the present time, since a time far in the future blocks the vat until CLOSE.
- **Read replies while you send.** Once unread replies back up, your later lines wait for up to 60 seconds, and meanwhile another caller can get rennet past a bad reading among them. After that you lose the remaining replies, and the connection.
- **A reading surely counts only once you've read its reply.** If you hang up with replies unread, TCP drops what your own system hadn't sent yet. Hanging up after just nine separate writes sometimes loses the last.
- **Ask WHY, and not STATUS, whether rennet would be granted.** STATUS is given no time, so a vat whose probes died an hour ago can still show READY. Nor is that silence a break until the probe reports again.

## What's proved
Of the step function in src/vat.stet, for every vat record and every in-range READ, FAULT or RENNET:
- RENNET is granted exactly when R6 allows, and the grant leaves `held` as it was (P1).
- A refusal leaves the record as it was (P2), and is the first of DONE, ORDER, NOT_READY and STALE that applies.
- On an unrenneted vat, a bad reading that obeys R2 gives WAITING with `held` 0 (P3). So does every FAULT, which is dated as R8 says.
- Readings are accepted, runs start and continue, and the phase and `held` are reported, as R1 to R5 say.
- A vat is never renneted unless both probes' runs cover the same whole hold. Once it is, every READ, FAULT and RENNET gets DONE.
- Each break is counted and goes first in the list, with its probe, date, trouble and `lost`, as R11 says. Just the last eight are kept, and nothing else changes the list or the count.
- `held` never falls without a break being recorded, whose `lost` is the `held` that there was (P8).
- An accepted READ that's sent again at once gets the same reply, and changes nothing that's stored (P9).
- The step function never panics, except at a vat's 2^63rd break, which its count can't hold.

Of WHY, for every vat record and time:
- A renneted vat gets DONE. Any other gets GO exactly when that RENNET would be granted, and otherwise the refusal that RENNET would get (P6).
- `due` and each probe's latest time and state are as R9 and R10 say. WHY never panics.

Of any number of later READs, FAULTs and RENNETs, until the vat is closed (src/vat_promises.stet):
- If they're all dated WHY's time or later, none gets rennet before `due` (P6).
- Whatever their dates, none gets rennet until more than a whole hold after a FAULT's date (P7), or after an accepted bad reading's, even if good ones follow in the same second.

Of all the readings that a vat has accepted since its OPEN, for any limits, hold and gap (src/vat_history.stet):
- An unrenneted vat gets rennet exactly when both probes have reported through the same whole hold, neither has had a bad reading or a silence longer than the gap from the hold's start until the request, and no reading is later than the request.
- A stored run covers only good readings, has no silence longer than the gap, and goes back as far as R3 allows.
- All times are the ones that callers give, and readings that share a second count in the order of their arrival. A FAULT counts as a bad reading. A reading that's refused isn't counted, even a bad one that got ORDER or RANGE. The list of readings exists only in the proofs, so it takes no memory.

Of the table of vats in src/creamery.stet, for every parsed request:
- OPEN gets EXISTS if the vat is there, and otherwise FULL if there are 64. Otherwise it adds a vat with the given limits, and no readings or breaks. Any other command on an absent vat gets NO_VAT.
- READ, FAULT and RENNET on an open vat keep the step function's record and give its reply.
- STATUS reports the vat's phase and `held`, and WHY and BREAKS answer from the vat that they name. CLOSE deletes the vat in any phase and frees its place, and nothing else undoes a grant.
- STATUS, WHY, BREAKS and refused requests change no vat, and no request changes a vat that it doesn't name.
- There are never more than 64 vats.
- Nothing panics, except that the library's table may when it's written, as when memory is short, and the step function at that 2^63rd break.

Of the parser in src/request.stet, for every line:
- A valid line gives the request that it spells, with each value in its place. Any other gets the first of UNKNOWN, MISSING, MALFORMED and RANGE that applies.
- The parser never panics.

The proofs stop at parsed requests and their answers. None covers src/talk.stet or src/main.stet, which join these parts to the network, or the text of a reply, which includes the trouble words and their order.

## What's only tested
- Cutting the input into lines, TOO_LONG, the text of the replies, and that each finished line gets one reply, in order, however the bytes are split, however long its caller pauses, and if it's slow to read.
- Replies to made-up sessions match a model that keeps every reading (P4). Some sessions are busy and have damaged lines, and others take their limits, holds, gaps and times from the whole of their ranges. At each grant, the test also checks the readings themselves for an uninterrupted hold.
- Requests take effect one at a time. Of simultaneous RENNETs exactly one is granted (P5), both on a simulated network and with 200 real connections. Simultaneous FAULTs, simultaneous READs with one date, and either racing with RENNET, are tried on the simulated one. So is sending a READ again on a new connection.
- The finished lines that reach the server are carried out if their caller hangs up or stops reading, and an unfinished line isn't (R7). TCP itself may lose lines on their way, as "Writing a controller" says.
- Restarts, and that a caller that stops reading is disconnected. test/run.stet also gives the built server 64 vats, a 64 MiB line, a day's readings, a day's breaks and 100,000 breaks in one second.
