# Vat culture hold supervisor

A TCP server that refuses permission to add rennet until both of a vat's probes have kept pH and temperature within limits throughout an uninterrupted hold. SPEC.md has the protocol.
