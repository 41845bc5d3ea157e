// One vat's record and its rules. R1, P1 and the like are the lines of SPEC.md.
part vat_spec, vat_history, vat_proofs, vat_promises

import ./breaks { Break, Breaks }
import ./reply { Outlook, Phase, ProbeState, Refusal, Reply }
import ./trouble { Level, Trouble }

pub type Ph = Int where 0 <= it <= 1400             // in hundredths
pub type Temperature = Int where 0 <= it <= 1000    // in tenths of a degree Celsius
pub type Period = Int where 1 <= it <= 86_400       // in seconds
pub type Time = Int where 0 <= it <= 9_999_999_999  // in seconds, on the callers' clock

pub data Limits {
  ph_low: Ph,
  ph_high: Ph,
  temperature_low: Temperature,
  temperature_high: Temperature,
  hold: Period,
  gap: Period,
} where ph_low <= ph_high and temperature_low <= temperature_high

pub table Probe | letter: Str {
  a             | "A"
  b             | "B"
}

// A FAULT counts as a bad reading in every rule (R8), so it's a kind of reading.
pub type Value = measured(ph: Ph, temperature: Temperature) | fault
pub data Reading { probe: Probe, time: Time, value: Value }
pub type Event = reading(Reading) | rennet(time: Time)

// An unbroken series of one probe's good readings, by the times of its first and its latest.
data Run { start: Time, latest: Time } where start <= latest

// All that's kept of one probe's readings.
type Track = unread | bad(latest: Time, value: Value) | good(Run)

// `held` isn't stored. It freezes because a renneted vat takes no more readings.
pub type Vat {
  limits: Limits,
  a: Track = :unread,
  b: Track = :unread,
  is_renneted: Bool = false,
  pub readonly breaks: Breaks = Breaks(),
  history: ProofOnly<List<Reading>> = proof_only([]),  // Every accepted reading. It isn't built.
}
  // What's kept of each probe is true of all the readings that it has given.
  claim stands_for(@a, :a, @history, @limits) and stands_for(@b, :b, @history, @limits)

  // No vat is ever renneted without a whole hold that both probes' runs cover.
  claim if @is_renneted { runs_cover_a_hold(@a, @b, @limits.hold) }

  // Times are bounded, so the count of breaks can't overflow.
  claim @breaks.count <= most_breaks(@a) + most_breaks(@b)

pub fn Vat.new(limits: Limits) -> Vat {
  claim is_fresh(result, limits)

  Vat { limits }
}

// The step function of P1 to P3. Its claims are about every event. Those about one kind are on
// `Vat.record` and `Vat.ask_for_rennet`, and the first claim here makes them true of `step` too.
pub fn step(vat: Vat, event: Event) -> (Vat, Reply) {
  claim match event {
    :reading(reading) => result == vat.record(reading)
    :rennet(time) => result == vat.ask_for_rennet(time)
  }

  // A success reports the vat as it stands afterward.
  claim result.1 is :refused(_) or result.1 == result.0.status()

  // A refusal gives the first of the spec's failures that applies.
  claim if result.1 is :refused(refusal) { first_failure(vat, event) == refusal }

  // P2: a refusal gives back the record that it took.
  claim if result.1 is :refused(_) { result.0 == vat }

  // A renneted vat refuses everything, so nobody gets rennet twice.
  claim if vat.is_renneted { result.1 == :refused(:done) }

  // P8: `held` never falls without a break that says how much there was.
  claim if held_by_r4(result.0) < held_by_r4(vat) {
    result.0.breaks.count > vat.breaks.count and result.0.breaks.newest[0].lost == held_by_r4(vat)
  }

  claim result.0.limits == vat.limits
  claim never panics

  match event {
    :reading(reading) => vat.record(reading)
    :rennet(time) => vat.ask_for_rennet(time)
  }
}

fn Vat.ask_for_rennet(self, time: Time) -> (Vat, Reply) {
  // P1: RENNET is granted exactly when R6 allows. That changes the phase and not `held`.
  claim if r6_allows(self, time) {
    result.0.is_renneted and result.1 is :status(:renneted, held) and held == held_by_r4(self)
  } else {
    result.1 is :refused(_)
  }

  // Rules 1 to 3 of NOTES.md, on the readings themselves and not on the runs: a vat gets rennet
  // exactly when it hasn't had any, and its history shows a whole hold that has lasted until now.
  claim (result.1 is not :refused(_))
    == (not @is_renneted and shows_a_hold(@history, @limits, time))

  // RENNET leaves the readings and the breaks alone.
  claim result.0.a == @a and result.0.b == @b
  claim result.0.history == @history and result.0.breaks == @breaks

  proof r6_is_a_hold(self, time)
  if @rennet_refusal(time) is some(refusal) { return (self, :refused(refusal)) }
  next = Vat { ..self, is_renneted: true }
  (next, next.status())
}

fn Vat.rennet_refusal(self, time: Time) -> Refusal? {
  if @is_renneted { return :done }
  if @a.has_reading_after(time) or @b.has_reading_after(time) { return :order }
  if @phase() is not :ready { return :not_ready }
  if @a.is_silent_at(time, @limits.gap) or @b.is_silent_at(time, @limits.gap) { return :stale }
  none
}

// Takes a READ or a FAULT.
fn Vat.record(self, sent: Reading) -> (Vat, Reply) {
  // R2: an unrenneted vat accepts any FAULT, and just the READs that aren't earlier than their
  // probe's latest reading.
  claim (result.1 is not :refused(_)) == can_take(self, sent)

  // The history gains each accepted reading, with its date, and nothing else.
  claim if result.1 is not :refused(_) {
    result.0.history == @history + [Reading { ..sent, time: date_by_r8(self, sent) }]
  } else {
    result.0.history == @history
  }

  // P3 and R8: a FAULT or a bad reading that's accepted gives WAITING with `held` 0.
  claim if can_take(self, sent) and not is_good(@limits, sent) {
    result.1 == :status(:waiting, 0)
      and track_of(result.0, sent.probe) == :bad(date_by_r8(self, sent), sent.value)
  }

  // R3: a good reading changes nothing that's stored if its probe had a bad one in that second.
  // Any other continues its probe's run, or else starts one.
  claim if can_take(self, sent) and is_good(@limits, sent) {
    if has_bad_since(sent.time, sent.probe, @history, @limits) {
      result.1 == :status(:waiting, 0) and result.0 == Vat { ..self, history: result.0.history }
    } else {
      track_of(result.0, sent.probe) is :good(run)
        and run.latest == sent.time
        and run.start == start_by_r3(self, sent)
    }
  }

  // R11: a break is counted and goes first in the list, and no other reading changes the breaks.
  claim if is_break(self, sent) {
    result.0.breaks.count == @breaks.count + 1
      and records(result.0.breaks.newest[0], self, sent)
      and result.0.breaks.newest[1..] == @breaks.newest.first_items(7)
  } else {
    result.0.breaks == @breaks
  }

  // A reading never grants rennet, and leaves the other probe alone.
  claim result.0.is_renneted == @is_renneted
  claim if sent.probe is :a { result.0.b == @b } else { result.0.a == @a }

  if @is_renneted { return (self, :refused(:done)) }
  var next = self
  edit track = if sent.probe is :a { next.a } else { next.b }
  date = track.date(sent) else return (self, :refused(:order))
  reading = Reading { ..sent, time: date }
  if track.break_trouble(reading, @limits) is some(trouble) {
    next.breaks.add(Break { probe: reading.probe, time: date, trouble, lost: @held() })
  }

  track = track.after(reading, @limits)
  next.history = proof_only(@history + [reading])
  (next, next.status())
}

pub fn Vat.status(self) -> Reply {
  claim reports(result, self)

  :status(@phase(), @held())
}

pub fn Vat.why(self, time: Time) -> Reply {
  // R10: a renneted vat gets DONE, and any other its `due` and the state of each probe.
  claim if @is_renneted { result == :refused(:done) } else { result is :outlook(_) }
  claim if result is :outlook(outlook) {
    outlook.due == due_by_r10(self, time)
      and describes(outlook.a, @a, time, @limits)
      and describes(outlook.b, @b, time, @limits)
  }

  // P6: the verdict is GO exactly when that RENNET would be granted, and otherwise its refusal.
  claim if result is :outlook(outlook) {
    match step(self, :rennet(time)).1 {
      :refused(refusal) => outlook.refusal == refusal
      else => outlook.refusal is none
    }
  }

  claim never panics

  if @is_renneted { return :refused(:done) }
  start = max(@a.earliest_start(time, @limits.gap), @b.earliest_start(time, @limits.gap))
  :outlook(Outlook {
    refusal: @rennet_refusal(time),
    due: start + @limits.hold,
    a: @a.state(time, @limits),
    b: @b.state(time, @limits),
  })
}

fn Vat.phase(self) -> Phase {
  if @is_renneted { return :renneted }
  if @a is not :good(_) or @b is not :good(_) { return :waiting }
  if @held() >= @limits.hold { :ready } else { :holding }
}

fn Vat.held(self) -> Int {
  :good(a) = @a else return 0
  :good(b) = @b else return 0
  max(min(a.latest, b.latest) - max(a.start, b.start), 0)
}

// R1: both measures lie within the limits, ends included. A FAULT has none, so it's never good.
fn Limits.allow(self, value: Value) -> Bool {
  value is :measured(ph, temperature)
    and @ph_low <= ph <= @ph_high
    and @temperature_low <= temperature <= @temperature_high
}

fn Limits.trouble(self, value: Value, is_silent: Bool) -> Trouble {
  match value {
    :measured(ph, temperature) => Trouble {
      is_silent,
      ph: level(ph, @ph_low, @ph_high),
      temperature: level(temperature, @temperature_low, @temperature_high),
    }
    :fault => Trouble { is_silent, is_fault: true }
  }
}

fn level(measure: Int, low: Int, high: Int) -> Level {
  if measure < low { :low } else if measure > high { :high } else { :within }
}

fn Track.latest(self) -> Time? {
  match self {
    :unread => none
    :bad(latest, _) => latest
    :good(run) => run.latest
  }
}

fn Track.has_reading_after(self, time: Time) -> Bool { @latest() is some(latest) and latest > time }

// A silence over the gap ends a run (R3), shows as SILENT (R10 and R11), and makes a RENNET STALE.
fn Track.is_silent_at(self, time: Time, gap: Period) -> Bool {
  @latest() is some(latest) and time - latest > gap
}

fn Track.state(self, time: Time, limits: Limits) -> ProbeState {
  is_silent = @is_silent_at(time, limits.gap)
  match self {
    :unread => :unread
    :bad(latest, value) => :latest(latest, limits.trouble(value, is_silent))
    :good(run) => :latest(run.latest, Trouble { is_silent })
  }
}

// Returns the earliest start that the probe's run can have, if requests go on from `time`.
fn Track.earliest_start(self, time: Time, gap: Period) -> Int {
  if self is :good(run) and not @is_silent_at(time, gap) { return run.start }
  if @latest() is some(latest) { max(time, latest + 1) } else { time }
}

// Returns the time that a reading counts at, or none if it's out of order (R2 and R8).
fn Track.date(self, reading: Reading) -> Time? {
  latest = @latest() else return reading.time
  if reading.time >= latest { return reading.time }
  if reading.value is :fault { latest } else { none }
}

// Returns why a dated reading ends the probe's run, or none if it isn't a break.
fn Track.break_trouble(self, reading: Reading, limits: Limits) -> Trouble? {
  if self is not :good(_) { return none }
  is_silent = @is_silent_at(reading.time, limits.gap)
  if limits.allow(reading.value) and not is_silent { return none }
  limits.trouble(reading.value, is_silent)
}

// Returns the track after a reading that has been given its date.
fn Track.after(self, reading: Reading, limits: Limits) -> Track {
  if not limits.allow(reading.value) { return :bad(reading.time, reading.value) }
  if self is :good(run) and not @is_silent_at(reading.time, limits.gap) {
    return :good(Run { ..run, latest: reading.time })
  }

  // A good reading in a bad one's second may be an older one that was sent again (R3).
  if self is :bad(latest, _) and reading.time == latest { return self }
  :good(Run { start: reading.time, latest: reading.time })
}
