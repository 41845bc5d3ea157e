// SPEC.md's rules, in the terms that vat.stet's claims use. They call none of the code that they
// judge, so that one slip can't change both.
part of vat

spec fn track_of(vat: Vat, probe: Probe) -> Track {
  match probe {
    :a => vat.a
    :b => vat.b
  }
}

// R1
spec fn is_good(vat: Vat, reading: Reading) -> Bool {
  reading.ph >= vat.limits.ph_low
    and reading.ph <= vat.limits.ph_high
    and reading.temperature >= vat.limits.temperature_low
    and reading.temperature <= vat.limits.temperature_high
}

spec fn obeys_r2(vat: Vat, reading: Reading) -> Bool {
  match track_of(vat, reading.probe) {
    :unread => true
    :bad(latest) => reading.time > latest
    :good(run) => reading.time > run.latest
  }
}

// The start of the probe's run after a good reading.
spec fn start_by_r3(vat: Vat, reading: Reading) -> Int {
  match track_of(vat, reading.probe) {
    :unread | :bad(_) => reading.time
    :good(run) => if run.latest < reading.time - vat.limits.gap { reading.time } else { run.start }
  }
}

spec fn held_by_r4(vat: Vat) -> Int {
  if vat.a is :good(a) and vat.b is :good(b) {
    earlier_latest = if a.latest < b.latest { a.latest } else { b.latest }
    later_start = if a.start > b.start { a.start } else { b.start }
    if earlier_latest < later_start { 0 } else { earlier_latest - later_start }
  } else {
    0
  }
}

spec fn phase_by_r5(vat: Vat) -> Phase {
  if vat.a is :good(_) and vat.b is :good(_) {
    if held_by_r4(vat) < vat.limits.hold { :holding } else { :ready }
  } else {
    :waiting
  }
}
