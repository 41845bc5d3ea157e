// Runs the built server against slow readers, on real sockets and in real time, since the simulated
// network has none of Linux's timers. It takes about seven minutes, and README.md has the command.
import net
import tasks
import /test/harness { max_backlog, read_to_end, unknown, with_server }

const ready = "OK READY 60\n"

fn main() {
  with_server(port => {
    call_behind_a_crowd(port)
    _ = tasks.all(
      () => read_50_replies_a_second(port),
      () => read_late_after_half_close(port, 15_000),  // These all fit in the sockets' buffers.
      () => read_late_after_half_close(port, max_backlog / unknown.size),
      () => stay_further_behind(port),
    )
  })
}

// The crowd's lines take the server several seconds, and the next caller's may be a FAULT.
fn call_behind_a_crowd(port: net.Port) {
  _crowd = tasks.map_index(100, _ => {
    caller = net.connect("127.0.0.1", port)
    caller.add("\n".repeat(340_000))
    caller
  })

  began = Clock.monotonic()
  reply = ask(port, "\n")
  if reply != unknown or Clock.monotonic() - began > 1s {
    panic("a new caller had to wait for the crowd")
  }
}

fn read_50_replies_a_second(port: net.Port) {
  caller = connect_with_ready_vat(port, "slow")
  caller.add("READ slow A 60 650 310\n".repeat(40_000) + "READ slow B 60 700 310\n")
  first = read_slowly(caller, 50, 400)
  Net.shutdown(caller)
  if first + read_to_end(caller) != ready.repeat(40_000) + "OK WAITING 0\n" {
    panic("a slow reader lost replies")
  }
}

// This is longer than Linux keeps the undelivered bytes of a socket that's been closed.
fn read_late_after_half_close(port: net.Port, count: Size) {
  caller = net.connect("127.0.0.1", port)
  caller.add("\n".repeat(count))
  Net.shutdown(caller)
  _ = tasks.sleep(400s)
  if read_to_end(caller) != unknown.repeat(count) { panic("a late reader lost replies") }
}

fn stay_further_behind(port: net.Port) {
  caller = connect_with_ready_vat(port, "far")
  lines = "READ far A 60 650 310\n".repeat(600_000) + "READ far B 60 700 310\n"
  _ = tasks.all(
    () => read_slowly(caller, 2000, 55),
    () => { _ = net.write_counted(caller, lines, 70s) },
  )

  _ = tasks.sleep(10s)
  if ask(port, "RENNET far 60\n") != "ERR NOT_READY\n" { panic("a bad reading is still waiting") }
  if Net.peek(caller) is not :broken { panic("a caller that's too far behind is still connected") }
}

fn connect_with_ready_vat(port: net.Port, name: Str) -> net.Conn {
  reads = ["A 0", "B 0", "A 60", "B 60"].map(each => "READ {name} {each} 650 310\n").join("")
  replies = ask(port, "OPEN {name} 640 660 300 330 60 120\n" + reads)
  if not replies.ends_with(ready) { panic("expected READY, but got {replies}") }
  net.connect("127.0.0.1", port)
}

fn ask(port: net.Port, requests: Str) -> Text {
  caller = net.connect("127.0.0.1", port)
  caller.add(requests)
  Net.shutdown(caller)
  read_to_end(caller)
}

fn read_slowly(caller: net.Conn, replies_per_second: Size, seconds: Size) -> Text {
  var bytes = List<u8>()
  for _ in 0..seconds {
    _ = tasks.sleep(1s)
    if Net.read(caller, edit bytes, replies_per_second * ready.size) is not :ok(_) {
      panic("a slow reader lost its connection")
    }
  }

  bytes.utf8_lossy()
}
