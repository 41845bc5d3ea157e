// What the server answers, and how an answer is written.
import ./breaks { Breaks }
import ./trouble { Trouble }

pub table Phase | word: Str {
  waiting       | "WAITING"
  holding       | "HOLDING"
  ready         | "READY"
  renneted      | "RENNETED"
}

// The failures of SPEC.md. Where several apply, the earliest in this table is given.
pub table Refusal | word: Str {
  too_long        | "TOO_LONG"
  unknown         | "UNKNOWN"
  missing         | "MISSING"
  malformed       | "MALFORMED"
  range           | "RANGE"
  exists          | "EXISTS"
  full            | "FULL"
  no_vat          | "NO_VAT"
  done            | "DONE"
  order           | "ORDER"
  not_ready       | "NOT_READY"
  stale           | "STALE"
}

pub type ProbeState = unread | latest(time: Int, trouble: Trouble)

// WHY's answer. `refusal` is what RENNET would get, or none if it would be granted.
pub data Outlook { refusal: Refusal?, due: Int, a: ProbeState, b: ProbeState }

pub type Reply =
  | status(phase: Phase, held: Int)
  | outlook(Outlook)
  | breaks(Breaks)
  | closed
  | refused(Refusal)

pub fn Reply.line(self) -> Text {
  match self {
    :status(phase, held) => "OK {phase.word} {held}\n"
    :outlook(outlook) => "OK {outlook.text()}\n"
    :breaks(breaks) => "OK {breaks.text()}\n"
    :closed => "OK\n"
    :refused(refusal) => "ERR {refusal.word}\n"
  }
}

fn Outlook.text(self) -> Text {
  verdict = if @refusal is some(refusal) { refusal.word } else { "GO" }
  "{verdict} {@due} A,{@a.text()} B,{@b.text()}"
}

fn ProbeState.text(self) -> Text {
  match self {
    :unread => "-,UNREAD"
    :latest(time, trouble) => "{time},{trouble.text()}"
  }
}
