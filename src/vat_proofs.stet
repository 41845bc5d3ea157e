// The lemmas that `step` and the promises rest on.
part of vat

// R6, which looks only at the stored runs, agrees with the history.
proof fn r6_is_a_hold(vat: Vat, now: Int) {
  claim r6_allows(vat, now) == (not vat.is_renneted and shows_a_hold(vat.history, vat.limits, now))

  // If R6 allows rennet, both probes have held since the later run started.
  if vat.a is :good(a) and vat.b is :good(b) and r6_allows(vat, now) {
    began = max(a.start, b.start)
    run_has_held(a, began, now, :a, vat.history, vat.limits)
    run_has_held(b, began, now, :b, vat.history, vat.limits)
  }

  // And any hold that the history shows lies within both runs.
  prove every began in 0..now {
    if has_none_after(now, vat.history)
        and has_held(began, now, :a, vat.history, vat.limits)
        and has_held(began, now, :b, vat.history, vat.limits) {
      covers(vat.a, began, now, vat.limits) and covers(vat.b, began, now, vat.limits)
    }
  } by {
    // The prover can do without this lemma, but it tells a reader why.
    hold_is_in_run(vat.a, began, now, :a, vat.history, vat.limits)
    hold_is_in_run(vat.b, began, now, :b, vat.history, vat.limits)
  }
}

// The track is a fresh run that covers the hold from `began`.
spec fn covers(track: Track, began: Int, now: Int, limits: Limits) -> Bool {
  track is :good(run)
    and run.start <= began
    and began + limits.hold <= run.latest
    and now <= run.latest + limits.gap
}

proof fn run_has_held(
  run: Run,
  began: Int,
  now: Int,
  probe: Probe,
  history: [Reading],
  limits: Limits,
) {
  require stands_for(:good(run), probe, history, limits)
  require covers(:good(run), began, now, limits) and run.latest <= now
  claim has_held(began, now, probe, history, limits)
}

proof fn hold_is_in_run(
  track: Track,
  began: Int,
  now: Int,
  probe: Probe,
  history: [Reading],
  limits: Limits,
) {
  require stands_for(track, probe, history, limits)
  require has_held(began, now, probe, history, limits) and has_none_after(now, history)
  claim covers(track, began, now, limits)

  // The last second makes the run fresh.
  prove vouches_for(now - 1, probe, history, limits)

  // No hold reaches back past the run's start.
  if track is :good(run) { prove not vouches_for(run.start - 1, probe, history, limits) }
}

// R10's start, as seen from `time`, is a lower bound on every run that can still lead to rennet.
proof fn starts_never_fall(vat: Vat, time: Time, later: [Event]) {
  require are_dated_from(time, later)

  spec last = after_all(vat, later)
  claim last.limits == vat.limits and (last.is_renneted or not vat.is_renneted)
  claim start_by_r10(last.a, time, vat.limits) >= start_by_r10(vat.a, time, vat.limits)
  claim start_by_r10(last.b, time, vat.limits) >= start_by_r10(vat.b, time, vat.limits)

  if later.size > 0 { starts_never_fall(vat, time, later[..later.size - 1]) }
}

// Once a probe has had a bad reading at `date`, any run that it has began with a later good one.
proof fn runs_start_at_later_readings(vat: Vat, probe: Probe, date: Time, later: [Event]) {
  require track_of(vat, probe) is :bad(latest, _) and latest == date

  spec last = after_all(vat, later)
  claim last.limits == vat.limits
  claim match track_of(last, probe) {
    :unread => false
    :bad(latest, _) => latest >= date
    :good(run) => run.start > date and has_good_in(date + 1, run.start, probe, later, vat.limits)
  }

  if later.size > 0 {
    runs_start_at_later_readings(vat, probe, date, later[..later.size - 1])
  }
}
