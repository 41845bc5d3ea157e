// What a vat's stored tracks say about its history, which is every reading that it has accepted.
part of vat

spec fn stands_for(track: Track, probe: Probe, history: [Reading], limits: Limits) -> Bool {
  match track {
    :unread => every reading in history { reading.probe != probe }
    :bad(latest) =>
      ends_at(latest, probe, history) and has_bad_since(latest, probe, history, limits)
    :good(run) => ends_at(run.latest, probe, history)
      and not has_bad_since(run.start, probe, history, limits)
      and has_no_long_silence(run, probe, history, limits)
      and starts_after_a_break(run, probe, history, limits)
  }
}

// The probe's latest reading is at `time`.
spec fn ends_at(time: Int, probe: Probe, history: [Reading]) -> Bool {
  (any reading in history { reading.probe == probe and reading.time == time })
    and (every reading in history { reading.probe != probe or reading.time <= time })
}

spec fn has_bad_since(time: Int, probe: Probe, history: [Reading], limits: Limits) -> Bool {
  any reading in history {
    reading.probe == probe and reading.time >= time and not is_good(limits, reading)
  }
}

spec fn has_reading_in(first: Int, last: Int, probe: Probe, history: [Reading]) -> Bool {
  any reading in history { reading.probe == probe and first <= reading.time <= last }
}

// Each second of the run has a reading of the run that's less than a gap old.
spec fn has_no_long_silence(run: Run, probe: Probe, history: [Reading], limits: Limits) -> Bool {
  every second in run.start..=run.latest {
    has_reading_in(max(run.start, second - limits.gap + 1), second, probe, history)
  }
}

// The run is as long as it can be: a bad reading cuts it off from any that came within a gap of it.
spec fn starts_after_a_break(run: Run, probe: Probe, history: [Reading], limits: Limits) -> Bool {
  every reading in history {
    if reading.probe == probe and run.start - limits.gap <= reading.time < run.start {
      has_bad_since(reading.time, probe, history, limits)
    }
  }
}
