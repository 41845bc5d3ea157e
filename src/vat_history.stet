// The rules in terms of a vat's history, which is every reading that it has accepted, in the order
// of their arrival.
part of vat

// What the cheesemaker relies on, stated without runs, `held` or phases: no reading is later than
// `now`, and there's a time since which both probes have kept within the limits for a whole hold.
spec fn shows_a_hold(history: [Reading], limits: Limits, now: Int) -> Bool {
  has_none_after(now, history)
    and (any began in 0..now {
      has_held(began, now, :a, history, limits) and has_held(began, now, :b, history, limits)
    })
}

spec fn has_none_after(time: Int, history: [Reading]) -> Bool {
  every reading in history { reading.time <= time }
}

// The probe has reported at the hold's end or later, and vouches for every second until now.
spec fn has_held(began: Int, now: Int, probe: Probe, history: [Reading], limits: Limits) -> Bool {
  has_reading_in(began + limits.hold, now, probe, history)
    and every second in began..now { vouches_for(second, probe, history, limits) }
}

// At `second` the probe had a good reading less than a gap old, and all its bad ones are dated
// before that reading.
spec fn vouches_for(second: Int, probe: Probe, history: [Reading], limits: Limits) -> Bool {
  any reading in history {
    reading.probe == probe
      and second - limits.gap < reading.time <= second
      and not has_bad_since(reading.time, probe, history, limits)
  }
}

// What a stored track says about the history.
spec fn stands_for(track: Track, probe: Probe, history: [Reading], limits: Limits) -> Bool {
  match track {
    :unread => every reading in history { reading.probe != probe }
    :bad(latest, value) => ends_at(latest, probe, history)
      and has_bad_since(latest, probe, history, limits)
      and not is_good(limits, Reading { probe, time: latest, value })
    :good(run) => ends_at(run.latest, probe, history)
      and not has_bad_since(run.start, probe, history, limits)
      and has_no_long_silence(run, probe, history, limits)
      and cannot_start_earlier(run, probe, history, limits)
  }
}

// The probe's latest reading is at `time`.
spec fn ends_at(time: Int, probe: Probe, history: [Reading]) -> Bool {
  (any reading in history { reading.probe == probe and reading.time == time })
    and (every reading in history { reading.probe != probe or reading.time <= time })
}

spec fn has_bad_since(time: Int, probe: Probe, history: [Reading], limits: Limits) -> Bool {
  any reading in history {
    reading.probe == probe and reading.time >= time and not is_good(limits, reading)
  }
}

spec fn has_reading_in(first: Int, last: Int, probe: Probe, history: [Reading]) -> Bool {
  any reading in history { reading.probe == probe and first <= reading.time <= last }
}

// Each second of the run has a reading of the run that's less than a gap old.
spec fn has_no_long_silence(run: Run, probe: Probe, history: [Reading], limits: Limits) -> Bool {
  every second in run.start..=run.latest {
    has_reading_in(max(run.start, second - limits.gap + 1), second, probe, history)
  }
}

// The run is as long as it can be. Either the probe has no reading in the gap before it, as with a
// first run or one after a silence, or a bad reading cuts it off from those that it has.
spec fn cannot_start_earlier(run: Run, probe: Probe, history: [Reading], limits: Limits) -> Bool {
  every reading in history {
    if reading.probe == probe and run.start - limits.gap <= reading.time < run.start {
      has_bad_since(reading.time, probe, history, limits)
    }
  }
}
