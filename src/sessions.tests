// Makes up long sessions for P4. Uniformly random commands would seldom complete a hold, so these
// mostly follow a clock, with small holds and gaps, and some of their lines are then damaged.
import random

const odd_fields: List<Text> = [
  "",
  "0",
  "007",
  "1000",
  "1001",
  "1400",
  "1401",
  "86400",
  "86401",
  "9999999999",
  "10000000000",
  "99999999999999999999",
  "-1",
  "+1",
  "A",
  "b",
  "v_1",
  "é",
  "\r",
  "1 1",
  "OPEN",
  "status",
  "0".repeat(32),
  "0".repeat(33),
  "0".repeat(230),
  "0".repeat(257),
]

// Returns lines without their LF.
pub fn make_up(seed: u64, size: Size) -> List<Text> {
  var rng = random.new(seed), now = 3, lines = List<Text>()
  for _ in 0..size {
    now += rng.below(2)
    var line = command(edit rng, now)
    if rng.below(8) == 0 { line = damaged(edit rng, line) }
    if rng.below(10) == 0 { line.add("\r") }
    lines.push(line)
  }

  lines
}

// Enough OPENs to leave just one of the 64 places for the two vats that a session uses.
pub fn crowd() -> List<Text> { List.filled_by(63, i => "OPEN other-{i} 0 0 0 0 1 1") }

fn command(edit rng: random.Rng, now: Int) -> Text {
  name = if rng.below(5) == 0 { "V1" } else { "v1" }
  probe = if rng.below(2) == 0 { "A" } else { "B" }
  match rng.below(47) {
    0 => "CLOSE {name}"
    1..=2 => "STATUS {name}"
    3..=8 => "OPEN {name} 640 642 300 302 {1 + rng.below(6)} {1 + rng.below(6)}"
    9..=14 => "RENNET {name} {now - 2 + rng.below(8)}"
    15 => "FAULT {name} {probe} {now - 3 + rng.below(6)}"
    16..=19 => "WHY {name} {now - 2 + rng.below(8)}"
    20..=21 => "BREAKS {name}"
    else => "READ {name} {probe} {now - rng.below(3)} {near(edit rng, 640)} {near(edit rng, 300)}"
  }
}

// Returns a value from `low` to `low + 2`, or now and then one that's just outside.
fn near(edit rng: random.Rng, low: Int) -> Int {
  match rng.below(40) {
    0 => low - 1
    1 => low + 3
    else => low + rng.below(3)
  }
}

fn damaged(edit rng: random.Rng, line: Str) -> Text {
  var fields: List<Text> = line.split(' ').map(field => copy field)
  for _ in 0..1 + rng.below(2) {
    at = rng.below(fields.size)
    odd = odd_fields[rng.below(odd_fields.size)]
    match rng.below(6) {
      0 => fields.truncate(at + 1)
      1 => fields.insert(at, odd)
      else => fields[at] = odd
    }
  }

  fields.join(" ")
}
