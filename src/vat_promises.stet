// The promises about what a vat does later, whatever READs, FAULTs and RENNETs it's sent.
part of vat

// P6: so long as requests are dated WHY's time or later, there's no rennet before `due`.
pub proof fn no_rennet_before_due(vat: Vat, time: Time, later: [Event], now: Time) {
  require are_dated_from(time, later) and now >= time
  claim if vat.why(time) is :outlook(outlook) and grants(after_all(vat, later), now) {
    now >= outlook.due
  }

  starts_never_fall(vat, time, later)
}

// P7: whatever the dates of later requests, there's no rennet until a whole hold after a FAULT.
pub proof fn no_rennet_soon_after_fault(vat: Vat, fault: Reading, later: [Event], now: Time) {
  require fault.value is :fault

  spec stopped = step(vat, :reading(fault)).0
  claim if grants(after_all(stopped, later), now) { now > date_by_r8(vat, fault) + vat.limits.hold }

  // The FAULT puts its probe's start after its date, and every request is dated 0 or later.
  starts_never_fall(stopped, 0, later)
}

// Rule 3 of NOTES.md: nothing that follows a bad reading, even in the same second, lets a hold
// include it.
pub proof fn no_rennet_soon_after_bad_reading(vat: Vat, bad: Reading, later: [Event], now: Time) {
  require not is_good(vat.limits, bad) and obeys_r2(vat, bad)

  spec stopped = step(vat, :reading(bad)).0
  claim if grants(after_all(stopped, later), now) { now > bad.time + vat.limits.hold }

  starts_never_fall(stopped, 0, later)
}

// P10: after a bad reading or a FAULT, there's no rennet until a whole hold after a good reading
// of that probe with a later date.
pub proof fn hold_needs_a_later_good_reading(vat: Vat, bad: Reading, later: [Event], now: Time) {
  require not is_good(vat.limits, bad) and obeys_r2(vat, bad)

  spec stopped = step(vat, :reading(bad)).0
  claim if grants(after_all(stopped, later), now) {
    has_good_in(date_by_r8(vat, bad) + 1, now - vat.limits.hold, bad.probe, later, vat.limits)
  }

  starts_never_fall(stopped, 0, later)
  if not vat.is_renneted {
    runs_start_at_later_readings(stopped, bad.probe, date_by_r8(vat, bad), later)
  }
}

// P9: an accepted READ that's sent again gets the same reply, and changes nothing that's stored.
pub proof fn resending_is_harmless(vat: Vat, reading: Reading) {
  require reading.value is :measured(_, _)
  claim if step(vat, :reading(reading)) returns (once, reply)
      and reply is not :refused(_)
      and step(once, :reading(reading)) returns (twice, second_reply) {
    second_reply == reply and twice == Vat { ..once, history: twice.history }
  }
}

// R10's start, as seen from `time`, is a lower bound on every run that can still lead to rennet.
proof fn starts_never_fall(vat: Vat, time: Time, later: [Event]) {
  require are_dated_from(time, later)

  spec last = after_all(vat, later)
  claim last.limits == vat.limits and (last.is_renneted or not vat.is_renneted)
  claim start_by_r10(last.a, time, vat.limits) >= start_by_r10(vat.a, time, vat.limits)
  claim start_by_r10(last.b, time, vat.limits) >= start_by_r10(vat.b, time, vat.limits)

  if later.size > 0 { starts_never_fall(vat, time, later[..later.size - 1]) }
}

// Once a probe has had a bad reading at `date`, any run that it has began with a later good one.
proof fn runs_start_at_later_readings(vat: Vat, probe: Probe, date: Time, later: [Event]) {
  require track_of(vat, probe) is :bad(latest, _) and latest == date

  spec last = after_all(vat, later)
  claim last.limits == vat.limits
  claim match track_of(last, probe) {
    :unread => false
    :bad(latest, _) => latest >= date
    :good(run) => run.start > date and has_good_in(date + 1, run.start, probe, later, vat.limits)
  }

  if later.size > 0 {
    runs_start_at_later_readings(vat, probe, date, later[..later.size - 1])
  }
}

spec fn has_good_in(first: Int, last: Int, probe: Probe, events: [Event], limits: Limits) -> Bool {
  any event in events {
    event is :reading(reading)
      and reading.probe == probe
      and first <= reading.time <= last
      and is_good(limits, reading)
  }
}

spec fn after_all(vat: Vat, events: [Event]) -> Vat {
  last = events.last() else return vat
  step(after_all(vat, events[..events.size - 1]), last).0
}

spec fn grants(vat: Vat, now: Time) -> Bool { step(vat, :rennet(now)).1 is not :refused(_) }

spec fn are_dated_from(time: Int, events: [Event]) -> Bool {
  every event in events {
    match event {
      :reading(reading) => reading.time >= time
      :rennet(asked) => asked >= time
    }
  }
}
