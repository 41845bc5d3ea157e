// What the server answers, and how an answer is written.

pub table Phase | word: Str {
  waiting       | "WAITING"
  holding       | "HOLDING"
  ready         | "READY"
  renneted      | "RENNETED"
}

// The failures of SPEC.md. Where several apply, the earliest in this table is given.
pub table Refusal | word: Str {
  too_long        | "TOO_LONG"
  unknown         | "UNKNOWN"
  missing         | "MISSING"
  malformed       | "MALFORMED"
  range           | "RANGE"
  exists          | "EXISTS"
  full            | "FULL"
  no_vat          | "NO_VAT"
  done            | "DONE"
  order           | "ORDER"
  not_ready       | "NOT_READY"
  stale           | "STALE"
}

pub type Reply = status(phase: Phase, held: Int) | closed | refused(Refusal)

pub fn Reply.line(self) -> Text {
  match self {
    :status(phase, held) => "OK {phase.word} {held}\n"
    :closed => "OK\n"
    :refused(refusal) => "ERR {refusal.word}\n"
  }
}
