// A slow model of the whole protocol, for P4. It's written from SPEC.md's words and calls none of
// the server's code. It keeps every reading, and works the runs out again for each reply.

// `words` has the reading's trouble words, apart from SILENT.
data Sample { probe: Text, time: Int, words: List<Text> }

fn Sample.is_good(self) -> Bool { @words.is_empty() }

fn Sample.trouble(self, is_silent: Bool) -> Text {
  (if is_silent { ["SILENT"] + @words } else { @words }).join("+")
}

// `limits` holds OPEN's six numbers, in their order.
data ModelVat { limits: List<Int>, samples: List<Sample> = [], frozen_held: Int? = none }

pub type Model { vats: Map<Text, ModelVat> = Map() }

pub fn Model.new() -> Model { Model {} }

// Takes lines without their LF, and returns their replies as the server would send them.
pub fn Model.replies(edit self, lines: [Text]) -> Text {
  lines.map(line => @answer(line) + "\n").join("")
}

// Takes a line without its LF, and returns the reply without its LF.
pub fn Model.answer(edit self, line: Str) -> Text {
  if line.size > 256 { return "ERR TOO_LONG" }
  fields = line.trim_suffix("\r").split(' ').list()
  if form_error(fields) is some(word) { return "ERR {word}" }

  command = fields[0]
  name = fields[1]
  if command == "OPEN" {
    if @vats.has(name) { return "ERR EXISTS" }
    if @vats.size == 64 { return "ERR FULL" }
    @vats[name] = ModelVat { limits: fields[2..].map(field => number(field)) }
  }

  edit vat = @vats.get(name) else return "ERR NO_VAT"
  match command {
    "READ" => vat.read(fields[2], number(fields[3]), number(fields[4]), number(fields[5]))
    "FAULT" => vat.fault(fields[2], number(fields[3]))
    "RENNET" => vat.rennet(number(fields[2]))
    "WHY" => vat.why(number(fields[2]))
    "BREAKS" => vat.breaks()
    "CLOSE" => {
      _ = @vats.swap_remove(name)
      "OK"
    }
    else => vat.status()
  }
}

type Field = vat | probe | ph | temperature | time | period

fn fields_of(command: Str) -> List<Field>? {
  kinds: List<Field> = match command {
    "OPEN" => [:vat, :ph, :ph, :temperature, :temperature, :period, :period]
    "READ" => [:vat, :probe, :time, :ph, :temperature]
    "FAULT" => [:vat, :probe, :time]
    "RENNET" | "WHY" => [:vat, :time]
    "STATUS" | "BREAKS" | "CLOSE" => [:vat]
    else => return none
  }

  kinds
}

fn form_error(fields: [Str]) -> Text? {
  kinds = fields_of(fields[0]) else return "UNKNOWN"
  if fields.size - 1 < kinds.size { return "MISSING" }
  if fields.size - 1 > kinds.size { return "MALFORMED" }
  for i, kind in kinds {
    if not is_well_formed(kind, fields[i + 1]) { return "MALFORMED" }
  }

  for i, kind in kinds {
    if not is_in_range(kind, fields[i + 1]) { return "RANGE" }
  }

  if fields[0] == "OPEN" {
    if number(fields[2]) > number(fields[3]) { return "RANGE" }
    if number(fields[4]) > number(fields[5]) { return "RANGE" }
  }

  none
}

fn is_well_formed(kind: Field, text: Str) -> Bool {
  if text.is_empty() { return false }
  match kind {
    :vat => text.size <= 32 and text.bytes.all(c => c is 'a'..='z' | 'A'..='Z' | '0'..='9' | '-')
    :probe => text == "A" or text == "B"
    :ph | :temperature | :time | :period => text.bytes.all(c => c is '0'..='9')
  }
}

fn is_in_range(kind: Field, text: Str) -> Bool {
  match kind {
    :vat | :probe => true
    :ph => text.to_int() is some(0..=1400)
    :temperature => text.to_int() is some(0..=1000)
    :time => text.to_int() is some(0..=9_999_999_999)
    :period => text.to_int() is some(1..=86_400)
  }
}

fn number(text: Str) -> Int { text.to_int() else panic("the field was checked") }

fn ModelVat.hold(self) -> Int { @limits[4] }
fn ModelVat.gap(self) -> Int { @limits[5] }

fn ModelVat.read(edit self, probe: Str, time: Int, ph: Int, temperature: Int) -> Text {
  if @frozen_held is not none { return "ERR DONE" }
  if @samples.any(sample => sample.probe == probe and sample.time > time) { return "ERR ORDER" }
  var words = List<Text>()
  if ph < @limits[0] { words.push("PH_LOW") }
  if ph > @limits[1] { words.push("PH_HIGH") }
  if temperature < @limits[2] { words.push("TEMP_LOW") }
  if temperature > @limits[3] { words.push("TEMP_HIGH") }
  had_trouble =
    @samples.any(sample => sample.probe == probe and sample.time == time and not sample.is_good())
  if had_trouble and words.is_empty() { return "OK WAITING 0" }
  @samples.push(Sample { probe, time, words })
  @status()
}

fn ModelVat.fault(edit self, probe: Str, time: Int) -> Text {
  if @frozen_held is not none { return "ERR DONE" }
  var date = time
  for sample in @samples {
    if sample.probe == probe { date = max(date, sample.time) }
  }

  @samples.push(Sample { probe, time: date, words: ["FAULT"] })
  @status()
}

fn ModelVat.rennet(edit self, time: Int) -> Text {
  if @frozen_held is not none { return "ERR DONE" }
  if @samples.any(sample => sample.time > time) { return "ERR ORDER" }
  if @phase() != "READY" { return "ERR NOT_READY" }
  if ["A", "B"].any(probe => time > @run(probe)[0] + @gap()) { return "ERR STALE" }
  expect @had_safe_hold()
  @frozen_held = @held()
  @status()
}

fn ModelVat.why(self, time: Int) -> Text {
  if @frozen_held is not none { return "ERR DONE" }
  var trial = copy self
  verdict = copy trial.rennet(time).strip_prefix("ERR ") else "GO"
  (a, a_start) = @state_and_start("A", time)
  (b, b_start) = @state_and_start("B", time)
  "OK {verdict} {@hold() + max(a_start, b_start)} A,{a} B,{b}"
}

fn ModelVat.state_and_start(self, probe: Str, time: Int) -> (Text, Int) {
  latest = @samples.last_where(sample => sample.probe == probe) else return ("-,UNREAD", time)
  trouble = latest.trouble(is_silent: time - latest.time > @gap())
  if trouble.is_empty() { return ("{latest.time},GOOD", @run_start(probe)) }
  ("{latest.time},{trouble}", max(time, latest.time + 1))
}

// Replays the readings, and looks at the vat as it stood before each.
fn ModelVat.breaks(self) -> Text {
  var before = ModelVat { limits: @limits }, found = List<Text>()
  for sample in @samples {
    if before.run(sample.probe).first() is some(previous) {
      trouble = sample.trouble(is_silent: sample.time - previous > @gap())
      if not trouble.is_empty() {
        found.push(" {sample.probe},{sample.time},{trouble},{before.held()}")
      }
    }

    before.samples.push(sample)
  }

  "OK {found.size}{found.reversed().first_items(8).join("")}"
}

// The times of the readings in a probe's run, latest first. It's empty if the probe has no run.
fn ModelVat.run(self, probe: Str) -> List<Int> {
  var times = List<Int>()
  for sample in @samples.filter(sample => sample.probe == probe).reversed() {
    if not sample.is_good() { break }
    if times.last() is some(next) and next - sample.time > @gap() { break }
    times.push(sample.time)
  }

  times
}

fn ModelVat.run_start(self, probe: Str) -> Int {
  @run(probe).last() else panic("the probe has a run")
}

fn ModelVat.held(self) -> Int {
  a = @run("A")
  b = @run("B")
  if a.is_empty() or b.is_empty() { return 0 }
  max(0, min(a[0], b[0]) - max(@run_start("A"), @run_start("B")))
}

fn ModelVat.phase(self) -> Text {
  if @run("A").is_empty() or @run("B").is_empty() { return "WAITING" }
  if @held() >= @hold() { "READY" } else { "HOLDING" }
}

fn ModelVat.status(self) -> Text {
  if @frozen_held is some(held) { "OK RENNETED {held}" } else { "OK {@phase()} {@held()}" }
}

// The spec's purpose, without its runs. Take the hold that ends when the slower probe last
// reported. No reading since it began was bad, and at each of its seconds, each probe had a good
// reading no more than a gap old.
fn ModelVat.had_safe_hold(self) -> Bool {
  began = min(@run("A")[0], @run("B")[0]) - @hold()
  if @samples.any(sample => sample.time >= began and not sample.is_good()) { return false }

  // A probe can only first go unwatched when the hold begins, or just as a reading gets too old.
  seconds = @samples.map(sample => sample.time + @gap() + 1) + [began]
  for second in seconds.filter(each => began <= each <= began + @hold()) {
    for probe in ["A", "B"] {
      is_watched = @samples.any(sample => {
        sample.probe == probe and second - @gap() <= sample.time <= second and @is_trusted(sample)
      })

      if not is_watched { return false }
    }
  }

  true
}

fn ModelVat.is_trusted(self, sample: Sample) -> Bool {
  @samples.all(other => other.probe != sample.probe or other.is_good() or other.time < sample.time)
}
