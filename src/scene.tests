// Helpers for the tests that run the real main on a simulated network and clock, where a wait takes
// no time and a race can be repeated.
import net
import tasks
import server/scenarios { write_bytes }
import ./main

pub const open_v1 = "OPEN v1 640 660 300 330 60 60\n"

pub fn with_server(scenario: fn()) { scenarios.run(main.main, scenario) }

// Sends text on the named connection, which stays open, and returns what arrives within a second.
pub fn send(connection: Str, text: Str) -> Text {
  write_bytes(connection, text, 1s).bytes().utf8_lossy()
}

// Returns a new connection, whose replies stay unread until the test reads them.
pub fn connect() -> net.Conn { net.connect("127.0.0.1", scenarios.port) }

// Reads exactly `size` bytes, which the server mustn't keep waiting.
pub fn read_exactly(caller: net.Conn, size: Int) -> Text {
  var bytes = List<u8>()
  while bytes.size < size {
    wanted = size - bytes.size
    expect tasks.limit_waits(1s, () => Net.read(caller, edit bytes, wanted)) is :ok(_)
  }

  bytes.utf8_lossy()
}

// Sets up SPEC.md's example as far as its first RENNET. A is good from 0 to 60, and B from 10
// to 70.
pub fn hold_v1_for_50_seconds(gap: Int = 60) {
  expect send("a", "OPEN v1 640 660 300 330 60 {gap}\n") == "OK WAITING 0\n"
  expect send("a", "READ v1 A 0 650 310\nREAD v1 A 60 650 310\n") == "OK WAITING 0\n".repeat(2)
  expect send("a", "READ v1 B 10 650 310\nREAD v1 B 70 650 310\nRENNET v1 70\n")
    == "OK HOLDING 0\nOK HOLDING 50\nERR NOT_READY\n"
}

// Completes that hold, which leaves both probes' latest readings at 70.
pub fn make_v1_ready(gap: Int = 60) {
  hold_v1_for_50_seconds(gap)
  expect send("a", "READ v1 A 70 650 310\n") == "OK READY 60\n"
}
