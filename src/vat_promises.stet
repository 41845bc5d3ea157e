// The promises about what a vat does later, whatever READs, FAULTs and RENNETs it's sent.
part of vat

// P6: so long as requests are dated WHY's time or later, there's no rennet before `due`.
pub proof fn no_rennet_before_due(vat: Vat, time: Time, later: [Event], now: Time) {
  require are_dated_from(time, later) and now >= time
  claim if vat.why(time) is :outlook(outlook) and grants(after_all(vat, later), now) {
    now >= outlook.due
  }

  starts_never_fall(vat, time, later)
}

// P7, P10 and rule 3 of NOTES.md: after a bad reading or a FAULT, there's no rennet until a whole
// hold after a good reading of that probe with a later date. P7 is the case of a FAULT, which is
// never good and always obeys R2: with a reading between its date and `now - hold`, more than a
// whole hold has passed.
pub proof fn hold_needs_a_later_good_reading(vat: Vat, bad: Reading, later: [Event], now: Time) {
  require not is_good(vat.limits, bad) and obeys_r2(vat, bad)

  spec stopped = step(vat, :reading(bad)).0
  claim if grants(after_all(stopped, later), now) {
    has_good_in(date_by_r8(vat, bad) + 1, now - vat.limits.hold, bad.probe, later, vat.limits)
  }

  starts_never_fall(stopped, 0, later)
  if not vat.is_renneted {
    runs_start_at_later_readings(stopped, bad.probe, date_by_r8(vat, bad), later)
  }
}

// P9: an accepted READ that's sent again gets the same reply, and changes nothing that's stored.
pub proof fn resending_is_harmless(vat: Vat, reading: Reading) {
  require reading.value is :measured(_, _)
  claim if step(vat, :reading(reading)) returns (once, reply)
      and reply is not :refused(_)
      and step(once, :reading(reading)) returns (twice, second_reply) {
    second_reply == reply and twice == Vat { ..once, history: twice.history }
  }
}

spec fn has_good_in(first: Int, last: Int, probe: Probe, events: [Event], limits: Limits) -> Bool {
  any event in events {
    event is :reading(reading)
      and reading.probe == probe
      and first <= reading.time <= last
      and is_good(limits, reading)
  }
}

spec fn after_all(vat: Vat, events: [Event]) -> Vat {
  last = events.last() else return vat
  step(after_all(vat, events[..events.size - 1]), last).0
}

spec fn grants(vat: Vat, now: Time) -> Bool { step(vat, :rennet(now)).1 is not :refused(_) }

spec fn are_dated_from(time: Int, events: [Event]) -> Bool {
  every event in events {
    match event {
      :reading(reading) => reading.time >= time
      :rennet(asked) => asked >= time
    }
  }
}
