// Makes up whole batches for P4, with limits, holds, gaps and times from all of their ranges.
// Random times would seldom land on an edge there, so these aim at the ends of the gap and hold.
import random

const last_time = 9_999_999_999
const periods = [1, 60, 255, 256, 3600, 32_768, 65_535, 65_536, 86_399, 86_400]

data Bounds { low: Int, high: Int, largest: Int }

// `latest` has the time of each probe's latest reading.
type Batch { ph: Bounds, temperature: Bounds, hold: Int, gap: Int, start: Int, latest: [Int; 2] }

// Returns lines without their LF.
pub fn make_up(seed: u64, batch_count: Size, has_faults: Bool = false) -> List<Text> {
  var rng = random.new(seed), lines = List<Text>()
  for _ in 0..batch_count {
    var batch = Batch(edit rng)
    lines.push(batch.open())
    for _ in 0..50 {
      if has_faults and rng.below(25) == 0 { lines.push(batch.fault(edit rng)) }
      if rng.below(6) == 0 {
        time = batch.rennet_time(edit rng)
        lines.extend(["WHY v1 {time}", "RENNET v1 {time}"])
      } else {
        lines.push(batch.read(edit rng))
      }
    }

    lines.extend(["STATUS v1", "BREAKS v1", "CLOSE v1"])
  }

  lines
}

fn Batch.new(edit rng: random.Rng) -> Batch {
  hold = period(edit rng)
  gap = max(period(edit rng), hold / 8)  // A shorter gap would need too many readings.

  // A batch may cross the end of a 32-bit number, or of the range of times.
  starts = [0, (1 << 31) - hold, (1 << 32) - hold, last_time - 2 * hold, rng.below(last_time)]
  start = starts[rng.below(starts.size)]
  ph = Bounds(edit rng, 1400)
  temperature = Bounds(edit rng, 1000)
  Batch { ph, temperature, hold, gap, start, latest: [-1, -1] }
}

fn period(edit rng: random.Rng) -> Int {
  if rng.below(2) == 0 { periods[rng.below(periods.size)] } else { 1 + rng.below(86_400) }
}

fn Batch.open(self) -> Text {
  "OPEN v1 {@ph.low} {@ph.high} {@temperature.low} {@temperature.high} {@hold} {@gap}"
}

// The probe that's behind usually reports next.
fn Batch.read(edit self, edit rng: random.Rng) -> Text {
  probe = if rng.below(5) == 0 { rng.below(2) } else if @latest[0] <= @latest[1] { 0 } else { 1 }
  time = @next_time(edit rng, @latest[probe])
  @latest[probe] = max(@latest[probe], time)
  "READ v1 {["A", "B"][probe]} {time} {@ph.value(edit rng)} {@temperature.value(edit rng)}"
}

fn Batch.fault(edit self, edit rng: random.Rng) -> Text {
  probe = rng.below(2)
  time = @next_time(edit rng, @latest[probe]) - rng.below(2) * @gap
  @latest[probe] = max(@latest[probe], time)
  "FAULT v1 {["A", "B"][probe]} {time}"
}

fn Batch.next_time(self, edit rng: random.Rng, latest: Int) -> Int {
  if latest < 0 { return @start }
  time = match rng.below(16) {
    0 => latest - rng.below(2)
    1 => latest + @gap + 1
    2..=6 => latest + @gap
    else => latest + 1 + rng.below(@gap)
  }

  // Stop at the end of the first hold, or a second short of it.
  hold_end = @start + @hold - rng.below(2)
  if latest < hold_end < time { hold_end } else { time }
}

fn Batch.rennet_time(self, edit rng: random.Rng) -> Int {
  first_allowed = max(@latest[0], @latest[1])
  last_allowed = min(@latest[0], @latest[1]) + @gap
  times = [first_allowed - 1, first_allowed, last_allowed, last_allowed + 1]
  times[rng.below(times.size)]
}

fn Bounds.new(edit rng: random.Rng, largest: Int) -> Bounds {
  low = rng.below(largest + 1)
  Bounds { low, high: low + rng.below(largest - low + 1), largest }
}

// Returns a value that's usually within the bounds, and often at an end.
fn Bounds.value(self, edit rng: random.Rng) -> Int {
  match rng.below(100) {
    0 => @low - 1
    1 => @high + 1
    2 => rng.below(@largest + 1)
    3..=25 => @low
    26..=50 => @high
    else => @low + rng.below(@high - @low + 1)
  }
}
