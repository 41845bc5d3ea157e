// What a vat remembers of the readings that ended its probes' runs (R11).
import ./trouble { Trouble }
import ./vat { Probe, Time }

const max_kept = 8

// `lost` is the vat's `held` just before the reading.
pub data Break { probe: Probe, time: Time, trouble: Trouble, lost: Int }

pub type Breaks { pub readonly count: Int = 0, pub readonly newest: List<Break> = [] }
  // However many breaks there have been, just eight are kept.
  claim @newest.size == min(@count, 8)

pub fn Breaks.new() -> Breaks { Breaks {} }

pub fn Breaks.add(edit self, latest: Break) {
  claim @count == old @count + 1
  claim @newest == [latest] + (old @newest).first_items(7)

  @count += 1
  @newest.truncate(max_kept - 1)
  @newest.insert(0, latest)
}

pub fn Breaks.text(self) -> Text {
  var text = "{@count}"
  for kept in @newest {
    text.add(" {kept.probe.letter},{kept.time},{kept.trouble.text()},{kept.lost}")
  }

  text
}
