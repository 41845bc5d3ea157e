// Runs the built server on real sockets, at the sizes that a simulation can't reach.
import net
import tasks
import ./harness { max_backlog, read_to_end, unknown, with_server }

const vat_count = 64
const hold = 86_400
const last_time = 9_999_999_999

// Each step opens the vats that it needs, and closes them again, so the steps can run in any order.
fn main() {
  with_server(port => {
    client = net.connect("127.0.0.1", port)
    for ending in Ending.all { hang_up_after_bad_reading(client, port, ending) }
    half_close_after_empty_lines(port)
    fall_4_mib_behind(client, port)
    fall_far_behind(port)
    replay_a_day_unread(client, port)
    with_one_place_left(client, () => {
      open_one_vat_too_many(client)
      send_huge_line(client)
      hold_for_a_day_and_race(client, port)
      break_for_a_day(client)
      break_within_a_second(client)
    })
  })
}

type Ending = close | reset

// R7. The caller reads no reply, so the server's writes fail while lines are still waiting.
fn hang_up_after_bad_reading(client: net.Conn, port: net.Port, ending: Ending) {
  exchange(client, "OPEN v 0 0 0 0 1 1\nREAD v A 0 0 0\n", "OK WAITING 0\n".repeat(2))
  exchange(client, "READ v B 0 0 0\n", "OK HOLDING 0\n")
  readings = List.filled_by(1500, i => "READ v A {1 + i} 0 0\n").join("")
  caller = net.connect("127.0.0.1", port)
  caller.add(readings + "READ v B 1 1 1\nCLOSE v")
  match ending {
    :close => Net.close(caller)
    :reset => net.reset(caller)
  }

  wait_for_reply(client, "STATUS v\n", "OK WAITING 0\n")
  exchange(client, "CLOSE v\n", "OK\n")
}

// A caller that closes only its sending side still gets every reply.
fn half_close_after_empty_lines(port: net.Port) {
  caller = net.connect("127.0.0.1", port)
  caller.add("\n".repeat(30_000) + "STATUS")
  Net.shutdown(caller)
  expect_until_end(caller, unknown.repeat(30_000))
}

// R12. The replies come to exactly 4 MiB, and the last line counts before any of them is read.
fn fall_4_mib_behind(client: net.Conn, port: net.Port) {
  last_replies = "OK\nOK WAITING 0\n"
  count = (max_backlog - last_replies.size) / unknown.size
  caller = net.connect("127.0.0.1", port)
  exchange(client, "OPEN old 0 0 0 0 1 1\n", "OK WAITING 0\n")
  caller.add("\n".repeat(count) + "CLOSE old\nOPEN v 0 0 0 0 1 1\n")
  Net.shutdown(caller)
  wait_for_reply(client, "CLOSE v\n", "OK\n")
  expect_until_end(caller, unknown.repeat(count) + last_replies)
}

// These replies are far more than a connection's memory limit, so the lines have to wait.
fn fall_far_behind(port: net.Port) {
  count = 4_000_000
  caller = net.connect("127.0.0.1", port)
  tasks.all(
    () => {
      _ = tasks.sleep(2s)
      expect_until_end(caller, unknown.repeat(count))
    },
    () => {
      caller.add("\n".repeat(count))
      Net.shutdown(caller)
    },
  )
}

// A day's readings of one vat all count, though their caller has read nothing.
fn replay_a_day_unread(client: net.Conn, port: net.Port) {
  caller = net.connect("127.0.0.1", port)
  caller.add("OPEN v 0 0 0 0 {hold} 1\n")
  caller.add(List.filled_by(hold + 1, i => "READ v A {i} 0 0\nREAD v B {i} 0 0\n").join(""))
  Net.shutdown(caller)
  wait_for_reply(client, "RENNET v {hold}\n", "OK RENNETED {hold}\n")
  exchange(client, "CLOSE v\n", "OK\n")
  holding = List.filled_by(hold, held => "OK HOLDING {held}\n".repeat(2)).join("")
  expect_until_end(caller, "OK WAITING 0\n".repeat(2) + holding + "OK READY {hold}\n")
}

// The names are as long as they may be.
fn vat_name(number: Int) -> Text { "vat-{number.zero_pad(28)}" }

// Runs `steps` with all the vats open but `vat_name(0)`, so that a step's vat fills the server.
fn with_one_place_left<E>(client: net.Conn, steps: fn() fails E) {
  for number in 1..vat_count {
    exchange(client, open_line(vat_name(number)), "OK WAITING 0\n")
  }

  steps()
  for number in 1..vat_count { exchange(client, "CLOSE {vat_name(number)}\n", "OK\n") }
}

// Returns an OPEN with the widest limits, the longest hold and the shortest gap.
fn open_line(name: Str) -> Text { "OPEN {name} 0 1400 0 1000 {hold} 1\n" }

// This needs the server to have just one place left.
fn open_one_vat_too_many(client: net.Conn) {
  exchange(client, open_line(vat_name(0)), "OK WAITING 0\n")
  exchange(client, open_line(vat_name(vat_count)), "ERR FULL\n")
  exchange(client, "CLOSE {vat_name(0)}\n", "OK\n")
}

// This is far more than a connection's memory limit, so it has to be discarded as it arrives.
fn send_huge_line(client: net.Conn) {
  name = vat_name(0)
  exchange(client, open_line(name), "OK WAITING 0\n")
  mebibyte = "x".repeat(1 << 20)
  for _ in 0..64 { client.add(mebibyte) }
  exchange(client, "\nSTATUS {name}\n", "ERR TOO_LONG\nOK WAITING 0\n")
  exchange(client, "CLOSE {name}\n", "OK\n")
}

fn hold_for_a_day_and_race(client: net.Conn, port: net.Port) {
  name = vat_name(0)
  exchange(client, open_line(name), "OK WAITING 0\n")
  report_for_a_day(client, name)
  race_for_rennet(port, ready_vat: name)
  exchange(client, "CLOSE {name}\n", "OK\n")
}

// Both probes report every second through the longest hold, which ends at the largest time.
fn report_for_a_day(client: net.Conn, name: Str) {
  var requests = "", replies = ""
  for held in 0..=hold {
    time = last_time - hold + held
    requests.add("READ {name} A {time} 1400 1000\nREAD {name} B {time} 0 0\n")
    replies.add(if held == 0 { "OK WAITING 0\n" } else { "OK HOLDING {held - 1}\n" })
    replies.add(if held == hold { "OK READY {held}\n" } else { "OK HOLDING {held}\n" })
    if held % 500 == 0 or held == hold {
      exchange(client, requests, replies)
      requests.clear()
      replies.clear()
    }
  }
}

// P5, with every request sent before any reply is read.
fn race_for_rennet(port: net.Port, ready_vat: Str) {
  var callers = List<net.Conn>(), replies = List<Text>()
  for _ in 0..200 { callers.push(net.connect("127.0.0.1", port)) }
  for caller in callers { caller.add("RENNET {ready_vat} {last_time}\n") }
  for caller in callers { replies.push(receive(caller, 1)) }

  grants = replies.count(reply => reply == "OK RENNETED {hold}\n")
  refusals = replies.count(reply => reply == "ERR DONE\n")
  if (grants, refusals) != (1, 199) { panic("{grants} got rennet, and {refusals} got DONE") }
}

// A day's breaks, up to the largest time, with every trouble word that fits in one of them.
fn break_for_a_day(client: net.Conn) {
  count = hold / 3
  exchange(client, "OPEN v 0 0 0 0 {hold} 1\n", "OK WAITING 0\n")
  for batch in List.filled_by(count, i => last_time - 3 * i).reversed().chunks(400) {
    requests = batch.map(time => "READ v A {time - 2} 0 0\nREAD v A {time} 1400 1000\n")
    exchange(client, requests.join(""), "OK WAITING 0\n".repeat(2 * batch.size))
  }

  exchange(client, "FAULT v B {last_time}\n", "OK WAITING 0\n")
  states = "A,{last_time},PH_HIGH+TEMP_HIGH B,{last_time},FAULT"
  exchange(client, "WHY v {last_time}\n", "OK NOT_READY {last_time + 1 + hold} {states}\n")

  // Each reply is over 256 bytes, and together they're over a mebibyte.
  listed = List.filled_by(8, i => " A,{last_time - 3 * i},SILENT+PH_HIGH+TEMP_HIGH,0").join("")
  exchange(client, "BREAKS v\n".repeat(4000), "OK {count}{listed}\n".repeat(4000))
  exchange(client, "CLOSE v\n", "OK\n")
}

// Any number of readings may share a second. Here 200,000 share the last, and one is a break.
fn break_within_a_second(client: net.Conn) {
  exchange(client, "OPEN v 0 0 0 0 {hold} 1\n", "OK WAITING 0\n")
  pair = "READ v A {last_time} 0 0\nREAD v A {last_time} 1 0\n"
  for _ in 0..250 {
    exchange(client, pair.repeat(400), "OK WAITING 0\n".repeat(800))
  }

  exchange(client, "BREAKS v\n", "OK 1 A,{last_time},PH_HIGH,0\n")
  exchange(client, "CLOSE v\n", "OK\n")
}

fn exchange(client: net.Conn, requests: Str, expected: Str) {
  client.add(requests)
  replies = receive(client, expected.count("\n"))
  if replies != expected { panic("expected {expected}, but got {replies}") }
}

fn expect_until_end(caller: net.Conn, expected: Str) {
  replies = read_to_end(caller)
  if replies != expected {
    panic("got {replies.size} bytes of replies, for {expected.size}")
  }
}

// Repeats the request for up to 20 seconds, until it gets the expected reply.
fn wait_for_reply(client: net.Conn, request: Str, expected: Str) {
  for _ in 0..2000 {
    client.add(request)
    if receive(client, 1) == expected { return }
    _ = tasks.sleep(10ms)
  }

  exchange(client, request, expected)
}

fn receive(client: net.Conn, line_count: Int) -> Text {
  var text = ""
  while text.count("\n") < line_count {
    bytes = client.next() else panic("the server closed the connection")
    text.add(bytes.utf8_lossy())
  }

  text
}
