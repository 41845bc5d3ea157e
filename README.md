# Vat culture hold supervisor

A TCP server that refuses permission to add rennet until both of a vat's probes have kept pH and temperature within limits throughout an uninterrupted hold. SPEC.md has the protocol.

## Running it

    stet release
    PORT=7000 out/main

It listens on 127.0.0.1, with no sign-in, and keeps its vats only in memory. Try it from bash in another terminal:

    exec 3<>/dev/tcp/127.0.0.1/7000
    ask() { echo "$*" >&3; head -n 1 <&3; }
    ask OPEN v1 640 660 300 330 60 60   # OK WAITING 0
    ask READ v1 A 0 650 310             # OK WAITING 0
    ask READ v1 B 0 650 310             # OK HOLDING 0
    ask RENNET v1 30                    # ERR NOT_READY
    ask READ v1 A 60 650 310            # OK HOLDING 0
    ask READ v1 B 60 650 310            # OK READY 60
    ask RENNET v1 60                    # OK RENNETED 60

A connection that's silent for 60 seconds is closed, and its vats are kept. NOTES.md has the other choices that the spec left open.

## What's proved
Of the step function in src/vat.stet, for every vat record and every in-range READ or RENNET:
- RENNET is granted exactly when R6 allows, and the grant leaves `held` as it was (P1).
- A refusal leaves the record as it was (P2).
- On an unrenneted vat, a bad reading that obeys R2 gives WAITING with `held` 0 (P3).
- Readings are accepted, runs start and continue, and the phase and `held` are reported, as R1 to R5 say.
- A vat is never renneted unless both probes' runs cover the same whole hold. Once it is, every READ and RENNET gets DONE.
- The step function never panics.

Of the table of vats in src/creamery.stet, for every parsed request:
- READ and RENNET on an open vat keep the step function's record and give its reply.
- STATUS and refused requests change no vat, and no request changes a vat that it doesn't name.
- There are never more than 64 vats.

## What's only tested
- Reading and parsing lines, writing replies, the rest of what OPEN, STATUS and CLOSE do, and which error wins when several apply.
- Replies to long made-up sessions match a model that keeps every reading (P4). At each grant, the test also checks the readings themselves for an uninterrupted hold.
- Of simultaneous RENNETs exactly one is granted (P5), both on a simulated network and with 200 real connections.
- Disconnects, restarts and timeouts. test/run.stet also gives the built server 64 vats, a 64 MiB line and a day's readings.
