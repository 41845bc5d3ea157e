// The rules in terms of a vat's history, which is every reading that it has accepted, in the order
// of their arrival.
part of vat

// What the cheesemaker relies on, stated without runs, `held` or phases: no reading is later than
// `now`, and there's a time since which both probes have kept within the limits for a whole hold.
spec fn shows_a_hold(history: [Reading], limits: Limits, now: Int) -> Bool {
  has_none_after(now, history)
    and (any began in 0..now {
      has_held(began, now, :a, history, limits) and has_held(began, now, :b, history, limits)
    })
}

spec fn has_none_after(time: Int, history: [Reading]) -> Bool {
  every reading in history { reading.time <= time }
}

// The probe has reported at the hold's end or later, and vouches for every second until now.
spec fn has_held(began: Int, now: Int, probe: Probe, history: [Reading], limits: Limits) -> Bool {
  has_reading_in(began + limits.hold, now, probe, history)
    and every second in began..now { vouches_for(second, probe, history, limits) }
}

// At `second` the probe had a good reading less than a gap old, and it has had no bad one since
// that reading, or in that second.
spec fn vouches_for(second: Int, probe: Probe, history: [Reading], limits: Limits) -> Bool {
  has_standing_in(second - limits.gap + 1, second, probe, history, limits)
    and not has_bad_since(second, probe, history, limits)
}

// A reading stands if it's good, and no bad one of its probe has arrived after it.
spec fn has_standing_in(
  first: Int,
  last: Int,
  probe: Probe,
  history: [Reading],
  limits: Limits,
) -> Bool {
  any at in 0..history.size {
    history[at].probe == probe
      and first <= history[at].time <= last
      and is_good_from(at, probe, history, limits)
  }
}

spec fn is_good_from(at: Int, probe: Probe, history: [Reading], limits: Limits) -> Bool {
  every later in 0..history.size {
    later < at or history[later].probe != probe or is_good(limits, history[later])
  }
}

// What a stored track says about the history.
spec fn stands_for(track: Track, probe: Probe, history: [Reading], limits: Limits) -> Bool {
  match track {
    :unread => every reading in history { reading.probe != probe }
    :bad(latest, value) => ends_at(latest, probe, history)
      and has_bad_since(latest, probe, history, limits)
      and not has_standing_in(0, latest, probe, history, limits)
      and not is_good(limits, Reading { probe, time: latest, value })
    :good(run) => ends_at(run.latest, probe, history)
      and has_standing_in(run.latest, run.latest, probe, history, limits)
      and not has_bad_since(run.start, probe, history, limits)
      and has_no_long_silence(run, probe, history, limits)
      and starts_after_a_break(run, probe, history, limits)
  }
}

// The probe's latest reading is at `time`.
spec fn ends_at(time: Int, probe: Probe, history: [Reading]) -> Bool {
  (any reading in history { reading.probe == probe and reading.time == time })
    and (every reading in history { reading.probe != probe or reading.time <= time })
}

spec fn has_bad_since(time: Int, probe: Probe, history: [Reading], limits: Limits) -> Bool {
  any reading in history {
    reading.probe == probe and reading.time >= time and not is_good(limits, reading)
  }
}

spec fn has_reading_in(first: Int, last: Int, probe: Probe, history: [Reading]) -> Bool {
  any reading in history { reading.probe == probe and first <= reading.time <= last }
}

// Each second of the run has a standing reading that's less than a gap old.
spec fn has_no_long_silence(run: Run, probe: Probe, history: [Reading], limits: Limits) -> Bool {
  every second in run.start..=run.latest {
    has_standing_in(second - limits.gap + 1, second, probe, history, limits)
  }
}

// The run is as long as it can be: the second before it had a bad reading, or else no reading that
// came within a gap of it stands.
spec fn starts_after_a_break(run: Run, probe: Probe, history: [Reading], limits: Limits) -> Bool {
  has_bad_since(run.start - 1, probe, history, limits)
    or not has_standing_in(run.start - limits.gap, run.start - 1, probe, history, limits)
}
