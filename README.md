# Vat culture hold supervisor

A TCP server that refuses permission to add rennet until both of a vat's probes have kept pH and temperature within limits throughout an uninterrupted hold. SPEC.md has the protocol.

## Running it

    stet release
    PORT=7000 out/main

It listens on 127.0.0.1, with no sign-in, and keeps its vats only in memory. Try it from bash in another terminal:

    exec 3<>/dev/tcp/127.0.0.1/7000
    ask() { echo "$*" >&3; head -n 1 <&3; }
    ask OPEN v1 640 660 300 330 60 60   # OK WAITING 0
    ask READ v1 A 0 650 310             # OK WAITING 0
    ask READ v1 B 0 650 310             # OK HOLDING 0
    ask RENNET v1 30                    # ERR NOT_READY
    ask READ v1 A 60 650 310            # OK HOLDING 0
    ask READ v1 B 60 650 310            # OK READY 60
    ask RENNET v1 60                    # OK RENNETED 60

A connection stays open however long it's silent. NOTES.md has the choices that the spec left open.

## What's proved
Of the step function in src/vat.stet, for every vat record and every in-range READ or RENNET:
- RENNET is granted exactly when R6 allows, and the grant leaves `held` as it was (P1).
- A refusal leaves the record as it was (P2), and is the first of DONE, ORDER, NOT_READY and STALE that applies.
- On an unrenneted vat, a bad reading that obeys R2 gives WAITING with `held` 0 (P3).
- Readings are accepted, runs start and continue, and the phase and `held` are reported, as R1 to R5 say.
- A vat is never renneted unless both probes' runs cover the same whole hold. Once it is, every READ and RENNET gets DONE.
- The step function never panics.

Of all the readings that a vat has accepted since its OPEN, for any limits, hold and gap (src/vat_history.stet):
- An unrenneted vat gets rennet exactly when both probes have reported through the same whole hold, neither has had a bad reading or a silence longer than the gap from the hold's start until the request, and no reading is later than the request.
- A stored run covers only good readings, has no silence longer than the gap, and goes back as far as R3 allows.
- All times are the ones that callers give. A reading that's refused isn't counted, even a bad one that got ORDER or RANGE. NOTES.md asks about that. The list of readings exists only in the proofs, so it takes no memory.

Of the table of vats in src/creamery.stet, for every parsed request:
- OPEN gets EXISTS if the vat is there, and otherwise FULL if there are 64. Otherwise it adds a vat with the given limits and no readings. Any other command on an absent vat gets NO_VAT.
- READ and RENNET on an open vat keep the step function's record and give its reply.
- STATUS reports the vat's phase and `held`. CLOSE deletes the vat in any phase and frees its place, and nothing else undoes a grant.
- STATUS and refused requests change no vat, and no request changes a vat that it doesn't name.
- There are never more than 64 vats.
- Nothing panics, except that the library's table may when it's written, as when memory is short.

Of the parser in src/request.stet, for every line:
- A valid line gives the request that it spells, with each value in its place. Any other gets the first of UNKNOWN, MISSING, MALFORMED and RANGE that applies.
- The parser never panics.

The proofs stop at one line and one request. None covers src/talk.stet or src/main.stet, which join these parts to the network, or the text of a reply.

## What's only tested
- Cutting the input into lines, TOO_LONG, the text of the replies, and that each finished line gets one reply, in order, however the bytes are split, however long its caller pauses, and if it's slow to read.
- Replies to made-up sessions match a model that keeps every reading (P4). Some sessions are busy and have damaged lines, and others take their limits, holds, gaps and times from the whole of their ranges. At each grant, the test also checks the readings themselves for an uninterrupted hold.
- Requests take effect one at a time. Of simultaneous RENNETs exactly one is granted (P5), both on a simulated network and with 200 real connections.
- The finished lines that reach the server are carried out if their caller hangs up or stops reading, and an unfinished line isn't (R7). NOTES.md says what TCP itself may lose.
- Restarts, and that a caller that stops reading is disconnected. test/run.stet also gives the built server 64 vats, a 64 MiB line and a day's readings.
