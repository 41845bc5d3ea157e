// SPEC.md's rules, in the terms that vat.stet's claims use. They call none of the code that they
// judge, so that one slip can't change both.
part of vat

pub spec fn is_fresh(vat: Vat, limits: Limits) -> Bool {
  vat.limits == limits
    and vat.a is :unread
    and vat.b is :unread
    and not vat.is_renneted
    and vat.breaks.count == 0
    and vat.history.size == 0
}

pub spec fn has_rennet(vat: Vat) -> Bool { vat.is_renneted }

spec fn track_of(vat: Vat, probe: Probe) -> Track {
  match probe {
    :a => vat.a
    :b => vat.b
  }
}

// R1
spec fn is_good(limits: Limits, reading: Reading) -> Bool {
  reading.value is :measured(ph, temperature)
    and ph >= limits.ph_low
    and ph <= limits.ph_high
    and temperature >= limits.temperature_low
    and temperature <= limits.temperature_high
}

// R2 doesn't bind a FAULT.
spec fn obeys_r2(vat: Vat, reading: Reading) -> Bool {
  reading.value is :fault or match track_of(vat, reading.probe) {
    :unread => true
    :bad(latest, _) => reading.time >= latest
    :good(run) => reading.time >= run.latest
  }
}

spec fn date_by_r8(vat: Vat, reading: Reading) -> Time {
  if reading.value is not :fault { return reading.time }
  match track_of(vat, reading.probe) {
    :unread => reading.time
    :bad(latest, _) => max(reading.time, latest)
    :good(run) => max(reading.time, run.latest)
  }
}

spec fn can_take(vat: Vat, reading: Reading) -> Bool {
  not vat.is_renneted and obeys_r2(vat, reading)
}

// The start of the probe's run after a good reading that's later than all its bad ones.
spec fn start_by_r3(vat: Vat, reading: Reading) -> Int {
  match track_of(vat, reading.probe) {
    :unread | :bad(_, _) => reading.time
    :good(run) => if run.latest < reading.time - vat.limits.gap { reading.time } else { run.start }
  }
}

spec fn held_by_r4(vat: Vat) -> Int {
  if vat.a is :good(a) and vat.b is :good(b) {
    earlier_latest = if a.latest < b.latest { a.latest } else { b.latest }
    later_start = if a.start > b.start { a.start } else { b.start }
    if earlier_latest < later_start { 0 } else { earlier_latest - later_start }
  } else {
    0
  }
}

spec fn phase_by_r5(vat: Vat) -> Phase {
  if vat.is_renneted {
    :renneted
  } else if vat.a is :good(_) and vat.b is :good(_) {
    if held_by_r4(vat) < vat.limits.hold { :holding } else { :ready }
  } else {
    :waiting
  }
}

pub spec fn reports(reply: Reply, vat: Vat) -> Bool {
  reply is :status(phase, held) and phase == phase_by_r5(vat) and held == held_by_r4(vat)
}

spec fn r6_allows(vat: Vat, time: Int) -> Bool {
  phase_by_r5(vat) is :ready
    and vat.a is :good(a)
    and vat.b is :good(b)
    and 0 <= time - a.latest <= vat.limits.gap
    and 0 <= time - b.latest <= vat.limits.gap
}

// R9: the trouble has just the words that apply to the value. SILENT is left to each command.
spec fn names_what_is_wrong(trouble: Trouble, value: Value, limits: Limits) -> Bool {
  match value {
    :measured(ph, temperature) => not trouble.is_fault
      and (trouble.ph is :low) == (ph < limits.ph_low)
      and (trouble.ph is :high) == (ph > limits.ph_high)
      and (trouble.temperature is :low) == (temperature < limits.temperature_low)
      and (trouble.temperature is :high) == (temperature > limits.temperature_high)
    :fault => trouble.is_fault and trouble.ph is :within and trouble.temperature is :within
  }
}

// R10's `latest` and `state`.
spec fn describes(state: ProbeState, track: Track, time: Int, limits: Limits) -> Bool {
  :latest(shown, trouble) = state else return track is :unread
  trouble.is_silent == (time > shown + limits.gap) and match track {
    :unread => false
    :bad(latest, value) => shown == latest and names_what_is_wrong(trouble, value, limits)
    :good(run) => shown == run.latest
      and trouble.ph is :within
      and trouble.temperature is :within
      and not trouble.is_fault
  }
}

spec fn due_by_r10(vat: Vat, time: Int) -> Int {
  vat.limits.hold
    + max(start_by_r10(vat.a, time, vat.limits), start_by_r10(vat.b, time, vat.limits))
}

spec fn start_by_r10(track: Track, time: Int, limits: Limits) -> Int {
  match track {
    :good(run) => if time > run.latest + limits.gap { max(time, run.latest + 1) } else { run.start }
    :unread => time
    :bad(latest, _) => max(time, latest + 1)
  }
}

// R11
spec fn is_break(vat: Vat, reading: Reading) -> Bool {
  can_take(vat, reading)
    and track_of(vat, reading.probe) is :good(_)
    and (not is_good(vat.limits, reading) or follows_silence(vat, reading))
}

spec fn follows_silence(vat: Vat, reading: Reading) -> Bool {
  track_of(vat, reading.probe) is :good(run)
    and date_by_r8(vat, reading) > run.latest + vat.limits.gap
}

// `vat` is as it stood just before the reading.
spec fn records(entry: Break, vat: Vat, reading: Reading) -> Bool {
  entry.probe == reading.probe
    and entry.time == date_by_r8(vat, reading)
    and entry.trouble.is_silent == follows_silence(vat, reading)
    and names_what_is_wrong(entry.trouble, reading.value, vat.limits)
    and entry.lost == held_by_r4(vat)
}

// The most breaks that a probe can have had, since no two of its runs start in the same second.
spec fn most_breaks(track: Track) -> Int {
  match track {
    :unread => 0
    :bad(latest, _) => latest + 1
    :good(run) => run.start
  }
}

// Failures 9 to 12.
spec fn first_failure(vat: Vat, event: Event) -> Refusal? {
  if vat.is_renneted { return :done }
  match event {
    :reading(reading) => if obeys_r2(vat, reading) { none } else { :order }
    :rennet(time) => {
      if not has_none_after(time, vat.history) { return :order }
      if phase_by_r5(vat) is :waiting | :holding { return :not_ready }
      if r6_allows(vat, time) { none } else { :stale }
    }
  }
}

// What the cheesemaker relies on, stated without `held` or the phases: each run went on for a whole
// hold after both had begun.
spec fn runs_cover_a_hold(track_a: Track, track_b: Track, hold: Int) -> Bool {
  track_a is :good(a)
    and track_b is :good(b)
    and a.start + hold <= a.latest
    and b.start + hold <= a.latest
    and a.start + hold <= b.latest
    and b.start + hold <= b.latest
}
