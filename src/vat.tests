const limits = Limits {
  ph_low: 640,
  ph_high: 660,
  temperature_low: 300,
  temperature_high: 330,
  hold: 60,
  gap: 60,
}

fn good(probe: Probe, time: Time) -> Event {
  :reading(Reading { probe, time, value: :measured(650, 310) })
}

fn bad(probe: Probe, time: Time) -> Event {
  :reading(Reading { probe, time, value: :measured(661, 310) })
}

fn fault(probe: Probe, time: Time) -> Event { :reading(Reading { probe, time, value: :fault }) }

// Gives the events to a new vat, and returns that vat with the reply to the last.
fn play(events: [Event]) -> (Vat, Reply) {
  opened = Vat(limits)
  var outcome = (opened, opened.status())
  for event in events { outcome = step(outcome.0, event) }
  outcome
}

fn vat_after(events: [Event]) -> Vat { play(events).0 }

fn reply_to(events: [Event]) -> Reply { play(events).1 }

fn why(events: [Event], time: Time) -> Text { vat_after(events).why(time).line() }

fn breaks_after(events: [Event]) -> Text { vat_after(events).breaks.text() }

// Both probes are good from 10 to 70.
const complete_hold: List<Event> = [good(:a, 10), good(:b, 10), good(:a, 70), good(:b, 70)]

// Readings, runs and the hold (R1 to R5).

test "a reading at the ends of the limits is good" {
  reading = Reading { probe: :b, time: 0, value: :measured(each(640, 660), each(300, 330)) }
  expect reply_to([good(:a, 0), :reading(reading)]) == :status(:holding, 0)
}

test "a reading just outside a limit is bad" {
  (ph, temperature) = each((639, 310), (661, 310), (650, 299), (650, 331))
  reading = Reading { probe: :b, time: 0, value: :measured(ph, temperature) }
  expect reply_to([good(:a, 0), :reading(reading)]) == :status(:waiting, 0)
}

test "a probe's times may repeat but not go back, even after a bad reading" {
  first = each(good(:a, 5), bad(:a, 5))
  expect reply_to([first, each(good(:a, 5), bad(:a, 5))]) == :status(:waiting, 0)
  expect reply_to([first, each(good(:a, 4), bad(:a, 4))]) == :refused(:order)
  expect reply_to([first, good(:b, 4)]) is :status(_, 0)
}

// R2 refuses the reading, and a refusal changes nothing (P2). A controller that wants to stop the
// hold sends FAULT, which is never out of order.
test "a bad reading that's out of order leaves the vat READY" {
  expect reply_to(complete_hold + [bad(:a, each(40, 69)), :rennet(70)]) == :status(:renneted, 60)
}

// Callers supply all times, so the server can't tell that this one is wrong. It becomes the probe's
// latest, and the mistake then withholds rennet, which is safer than granting it.
test "a time far in the future blocks rennet" {
  events = complete_hold + [good(:a, 9_999_999_999)]
  expect reply_to(events + [each(good(:a, 71), Event.rennet(71))]) == :refused(:order)
  expect reply_to(events + [:rennet(9_999_999_999)]) == :refused(:not_ready)
}

test "held is the time that both runs share" {
  expect reply_to([good(:a, 0), good(:a, 60), good(:b, 1), good(:b, 61)]) == :status(:holding, 59)
  expect reply_to([good(:a, 0), good(:a, 60), good(:b, 9_999_999_999)]) == :status(:holding, 0)
  expect reply_to(complete_hold) == :status(:ready, 60)
}

test "READY is lost by a bad reading, or by a silence longer than the gap" {
  probe = each(Probe.all)
  expect reply_to(complete_hold + [bad(probe, 71)]) == :status(:waiting, 0)
  expect reply_to(complete_hold + [bad(probe, 71), good(probe, 72)]) == :status(:holding, 0)
  expect reply_to(complete_hold + [good(probe, 130)]) == :status(:ready, 60)
  expect reply_to(complete_hold + [good(probe, 131)]) == :status(:holding, 0)
}

// Readings that share a second (R2 and R3).

test "a good reading in the same second continues the run, and adds no time" {
  expect reply_to(complete_hold + [good(each(Probe.all), 70)]) == :status(:ready, 60)
}

test "a bad reading in the same second stops the hold" {
  probe = each(Probe.all)
  events = complete_hold + [bad(probe, 70)]
  expect reply_to(events) == :status(:waiting, 0)
  expect reply_to(events + [:rennet(70)]) == :refused(:not_ready)
  expect reply_to(events + [good(probe, 70), :rennet(70)]) == :refused(:not_ready)
  expect breaks_after(events) == "1 {probe.letter},70,PH_HIGH,60"
}

test "a good reading in a bad one's second changes nothing, and the next starts the run" {
  stopped = complete_hold + [each(bad(:a, 70), fault(:a, 70), fault(:a, 0))]
  expect why(stopped, 70).starts_with("OK NOT_READY 131 ")

  resent = stopped + List.filled(each(1, 2), good(:a, 70))
  expect reply_to(resent) == :status(:waiting, 0)
  expect why(resent, 70) == why(stopped, 70)
  expect reply_to(resent + [good(:a, 130), good(:b, 130)]) == :status(:holding, 0)

  events = resent + [good(:a, 71), good(:a, 130), good(:b, 130)]
  expect reply_to(events) == :status(:holding, 59)
  expect reply_to(events + [:rennet(130)]) == :refused(:not_ready)
  expect reply_to(events + [good(:a, 131), good(:b, 131), :rennet(131)]) == :status(:renneted, 60)
}

test "a good reading in a bad one's second leaves no run for a silence to break" {
  expect breaks_after([bad(:a, 70), good(:a, 70), good(:a, each(130, 131))]) == "0"
}

test "a good reading in a bad one's second is out of order once there's a later one" {
  expect reply_to([bad(:a, 70), good(:a, 71), good(:a, 70)]) == :refused(:order)
}

test "a good reading may follow a bad one in the last second of all" {
  expect why([bad(:a, 9_999_999_999), good(:a, 9_999_999_999)], 9_999_999_999)
    == "OK NOT_READY 10000000060 A,9999999999,PH_HIGH B,-,UNREAD\n"
}

test "once a second has had a bad reading, no more in it are breaks" {
  trouble = each(bad(:a, 0), fault(:a, 0))
  events = [good(:a, 0), bad(:a, 0)]
    + List.filled_by(18, i => if i % 2 == 0 { good(:a, 0) } else { trouble })
  expect breaks_after(events) == "1 A,0,PH_HIGH,0"
}

test "a FAULT takes the place of a reading with the same date" {
  events: List<Event> = [each(good(:a, 5), bad(:a, 5)), fault(:a, each(0, 5))]
  expect why(events, 5) == "OK NOT_READY 66 A,5,FAULT B,-,UNREAD\n"
}

test "of readings that share a second, WHY shows the bad one that arrived last" {
  first = each(good(:a, 5), bad(:a, 5), fault(:a, 5))
  cold = Event.reading(Reading { probe: :a, time: 5, value: :measured(650, 299) })
  expect why([first, cold], 5) == "OK NOT_READY 66 A,5,TEMP_LOW B,-,UNREAD\n"
  expect why([first, cold, good(:a, 5)], 5) == "OK NOT_READY 66 A,5,TEMP_LOW B,-,UNREAD\n"
}

test "P9: a READ that's sent again gets the same reply, and changes nothing" {
  before = vat_after(each(List<Event>(), complete_hold, complete_hold + [fault(:a, 70)]))
  time: Time = each(70, 71, 131)
  event = each(good(:a, time), bad(:a, time))
  (once, reply) = step(before, event)
  expect reply is :status(_, _)
  (twice, second_reply) = step(once, event)
  expect second_reply == reply
  expect (twice.a, twice.b, twice.breaks) == (once.a, once.b, once.breaks)
}

// RENNET (R6).

test "RENNET is granted from the later latest reading until a gap after the earlier" {
  events = complete_hold + [good(each(Probe.all), 80)]
  expect reply_to(events + [:rennet(79)]) == :refused(:order)
  expect reply_to(events + [:rennet(each(80, 130))]) == :status(:renneted, 60)
  expect reply_to(events + [:rennet(131)]) == :refused(:stale)
}

test "RENNET's ORDER wins over NOT_READY, and NOT_READY over STALE" {
  expect reply_to([:rennet(0)]) == :refused(:not_ready)
  expect reply_to([bad(each(Probe.all), 5), :rennet(4)]) == :refused(:order)
  expect reply_to([good(:a, 5), good(:b, 5), :rennet(1000)]) == :refused(:not_ready)
}

test "a renneted vat answers DONE, even to what's out of order" {
  late =
    each(good(:a, 71), bad(:b, 71), bad(:a, 70), good(:a, 0), Event.rennet(70), Event.rennet(0))
  expect reply_to(complete_hold + [:rennet(70), late]) == :refused(:done)
}

// FAULT (R8).

test "a FAULT of any time stops the hold, unless the vat has had rennet" {
  event = fault(each(Probe.all), each(0, 70, 71, 9_999_999_999))
  expect reply_to([event]) == :status(:waiting, 0)
  expect reply_to(complete_hold + [event]) == :status(:waiting, 0)
  expect reply_to(complete_hold + [event, event]) == :status(:waiting, 0)
  expect reply_to(complete_hold + [:rennet(70), event]) == :refused(:done)
}

test "a FAULT is dated its own time or its probe's latest, whichever is later" {
  (time, date) = each((0, 70), (70, 70), (75, 75))
  events: List<Event> = [good(:b, 0), each(good(:a, 70), bad(:a, 70), fault(:a, 70))]
  expect reply_to(events + [fault(:a, time), good(:a, date - 1)]) == :refused(:order)
  expect reply_to(events + [fault(:a, time), good(:a, date)]) == :status(:waiting, 0)
  expect reply_to(events + [fault(:a, time), good(:a, date + 1)]) == :status(:holding, 0)
  expect reply_to(events + [fault(:a, time), :rennet(date - 1)]) == :refused(:order)
  expect reply_to(events + [fault(:a, time), :rennet(date)]) == :refused(:not_ready)
}

test "after a FAULT, rennet takes a whole new hold" {
  events = complete_hold + [fault(:a, 0), good(:a, 71), good(:a, 130), good(:b, 130), good(:b, 131)]
  expect reply_to(events + [:rennet(131)]) == :refused(:not_ready)
  expect reply_to(events + [good(:a, 131), :rennet(131)]) == :status(:renneted, 60)
}

// WHY (R9 and R10).

test "WHY gives RENNET's verdict, and a probe is SILENT just past the gap" {
  events = complete_hold + [good(:a, 80)]
  expect why(events, 79) == "OK ORDER 70 A,80,GOOD B,70,GOOD\n"
  expect why(events, each(80, 130)) == "OK GO 70 A,80,GOOD B,70,GOOD\n"
  expect why(events, 131) == "OK STALE 191 A,80,GOOD B,70,SILENT\n"
  expect why(events + [:rennet(80)], each(0, 80)) == "ERR DONE\n"
}

test "WHY names all that's wrong with a probe's latest reading" {
  (value, words) = each(
    (Value.measured(639, 300), "PH_LOW"),
    (Value.measured(661, 330), "PH_HIGH"),
    (Value.measured(640, 299), "TEMP_LOW"),
    (Value.measured(660, 331), "TEMP_HIGH"),
    (Value.measured(1400, 0), "PH_HIGH+TEMP_LOW"),
    (Value.fault, "FAULT"),
  )
  events: List<Event> = [:reading(Reading { probe: :b, time: 5, value })]
  expect why(events, 65) == "OK NOT_READY 125 A,-,UNREAD B,5,{words}\n"
  expect why(events, 66) == "OK NOT_READY 126 A,-,UNREAD B,5,SILENT+{words}\n"
}

test "a good reading that follows a silence is GOOD, and rennet is due a hold after it" {
  expect why(complete_hold + [good(:a, 131), good(:b, 130)], 131)
    == "OK NOT_READY 191 A,131,GOOD B,130,GOOD\n"
}

test "due follows a bad reading that's later than WHY's time, even past the last time" {
  expect why([], 0) == "OK NOT_READY 60 A,-,UNREAD B,-,UNREAD\n"
  expect why([bad(:a, 9_999_999_999)], 0)
    == "OK ORDER 10000000060 A,9999999999,PH_HIGH B,-,UNREAD\n"
}

// BREAKS (R11).

test "a break is a bad reading, one that follows a silence, or both" {
  expect breaks_after(complete_hold + [good(:a, 130)]) == "0"
  expect breaks_after(complete_hold + [good(:a, 131)]) == "1 A,131,SILENT,60"
  expect breaks_after(complete_hold + [bad(:b, 130)]) == "1 B,130,PH_HIGH,60"
  expect breaks_after(complete_hold + [bad(:b, 131)]) == "1 B,131,SILENT+PH_HIGH,60"
  expect breaks_after(complete_hold + [fault(:a, 0)]) == "1 A,70,FAULT,60"
  expect breaks_after(complete_hold + [fault(:a, 131)]) == "1 A,131,SILENT+FAULT,60"
}

test "a probe without a run has no break, and nor does a refused reading" {
  expect breaks_after([bad(:a, 0), fault(:a, 0), bad(:a, 100), good(:a, 200), fault(:b, 0)]) == "0"
  expect breaks_after(complete_hold + [bad(:a, 69)]) == "0"
  expect breaks_after(complete_hold + [:rennet(70), fault(:a, 71)]) == "0"
}

test "breaks are listed by their arrival, whatever their dates" {
  expect breaks_after(complete_hold + [bad(:a, 90), bad(:b, 80)])
    == "2 B,80,PH_HIGH,0 A,90,PH_HIGH,60"
}

test "every break is counted, and the last eight are listed" {
  events = List.filled_by(11, i => good(:a, 100 * i))
  listed = [1000, 900, 800, 700, 600, 500, 400, 300].map(time => "A,{time},SILENT,0")
  expect breaks_after(events) == "10 {listed.join(" ")}"
}
