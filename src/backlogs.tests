// Callers that hang up with replies unread (R7), or fall behind in reading them (R12).
import net
import random
import tasks
import server/scenarios { wait }
import ./model { Model }
import ./scene { connect, make_v1_ready, read_exactly, send, with_server }
import ./sessions

const mib = 1 << 20
const good_read = "READ v1 A 70 650 310\n"
const bad_read = "READ v1 B 70 700 310\n"
const ready = "OK READY 60\n"
const long_request = "BREAKS w\n"

type SentSize = Int where 0 <= it <= 20_000

// Gives w eight breaks, and returns the reply to `long_request`. With replies this long, a caller
// falls megabytes behind in few lines.
fn prepare_long_reply() -> Text {
  pairs = List.filled_by(8, i => "READ w A 99999999{i}0 0 0\nREAD w A 99999999{i}9 1 1\n")
  _ = send("a", "OPEN w 0 0 0 0 1 1\n" + pairs.join(""))
  reply = send("a", long_request)
  expect reply.size > 300
  reply
}

// Returns a connection with all the unread replies that the server keeps. The replies to 7000
// readings are then more than the simulated network holds, so the lines after those have to wait.
fn connect_4_mib_behind() -> net.Conn {
  count = 4 * mib / prepare_long_reply().size
  caller = connect()
  caller.add(long_request.repeat(count))
  caller
}

// Makes v1 READY. The caller then sends `count` more good readings, a bad one and an unfinished
// CLOSE, and reads none of their replies.
fn send_bad_reading_after(caller: net.Conn, count: Int) {
  make_v1_ready()
  readings = List.filled_by(count, i => "READ v1 A {71 + i} 650 310\n").join("")
  caller.add(readings + "READ v1 B 71 0 0\nCLOSE v1")
}

// Runs `scene` with a new connection, on which the text is sent as fast as the server takes it.
fn while_sending(text: Str, scene: fn(net.Conn)) {
  caller = connect()
  tasks.cancel_when(
    () => scene(caller),
    () => {
      _ = net.write_counted(caller, text, forever)
      _ = tasks.sleep(forever)
    },
  )
}

// Pauses and then reads up to `size` bytes, `count` times or until the connection ends.
fn read_slowly(caller: net.Conn, pause: Duration, size: Int, count: Int) -> Text {
  var bytes = List<u8>()
  for _ in 0..count {
    wait(pause)
    if Net.read_some(caller, edit bytes, size) is not :ok(_) { break }
  }

  bytes.utf8_lossy()
}

// Returns a number from 0 to `most`, which is often one of those two.
fn up_to(edit rng: random.Rng, most: Int) -> Int { [0, most, rng.below(most + 1)][rng.below(3)] }

// On a reset, the simulated network throws away what the server hasn't read, which Linux keeps. So
// the batches that take several reads are in test/run.stet.
test "R7: a caller that hangs up with replies unread has its finished lines carried out"
    with scenarios {
  with_server(() => {
    caller = connect()
    send_bad_reading_after(caller, each(0, 100))
    if each(false, true) { wait(1s) }
    Net.close(caller)
    wait(1s)
    expect send("b", "STATUS v1\n") == "OK WAITING 0\n"
  })
}

// Callers that stay within 4 MiB.

test "a caller that's slow to read still gets every reply, in order" with scenarios {
  with_server(() => {
    caller = connect()
    send_bad_reading_after(caller, 7000)
    wait(55s)
    Net.shutdown(caller)
    var replies = ""
    while caller.next() is some(bytes) { replies.add(bytes.utf8_lossy()) }
    expect replies == "OK READY 60\n".repeat(7000) + "OK WAITING 0\n"
  })
}

// Linux only shows a reader's progress in large steps, so this caller takes such steps itself.
test "a caller that reads 50 replies a second gets all 40,001" with scenarios {
  with_server(() => {
    make_v1_ready()
    while_sending(good_read.repeat(40_000) + bad_read, caller => {
      replies = read_slowly(caller, 100s, 5000 * ready.size, 9)
      expect replies.count("\n") == 40_001
      expect replies == ready.repeat(40_000) + "OK WAITING 0\n"
    })
  })
}

test "a bad reading behind a slow reader's backlog stops rennet" with scenarios {
  with_server(() => {
    make_v1_ready()
    while_sending(good_read.repeat(60_000) + bad_read, caller => {
      _ = read_slowly(caller, 1s, 200 * ready.size, 120)
      expect send("b", "RENNET v1 70\n") == "ERR NOT_READY\n"
    })
  })
}

test "a CLOSE behind unread replies doesn't delete the next batch" with scenarios {
  with_server(() => {
    make_v1_ready()
    while_sending("STATUS v1\n".repeat(50_000) + "CLOSE v1\n", caller => {
      wait(2s)
      closed = send("b", "CLOSE v1\n")
      make_v1_ready()
      wait(68s)
      expect send("b", "STATUS v1\n") == ready
      expect closed == "ERR NO_VAT\n"
      expect Net.peek(caller) is :has_input
    })
  })
}

test "callers that are far behind at the same time each get their own replies" with scenarios {
  with_server(() => {
    long_reply = prepare_long_reply()
    _ = simulate(only: [], () => tasks.map_index(3, i => {
      caller = connect()
      caller.add((long_request + "\n".repeat(i)).repeat(500))
      _ = tasks.sleep(2m)
      replies = (long_reply + "ERR UNKNOWN\n".repeat(i)).repeat(500)
      expect read_exactly(caller, replies.size) == replies
      i
    }))
  })
}

test "however a caller within 4 MiB reads, its lines never wait and it gets every reply" (seed: u64)
    with scenarios {
  with_server(() => {
    long_reply = prepare_long_reply()
    caller = connect()
    var rng = random.new(seed), reference = Model(), unread = ""
    for turn in 0..4 {
      // Each turn's last finished line is an OPEN, and an unfinished line of any length follows it.
      lines = sessions.make_up(seed +% u64(turn), 20) + ["OPEN mark 0 0 0 0 1 1"]
      replies = reference.replies(lines)
      unfinished = "x".repeat(up_to(edit rng, 1000))
      count = up_to(edit rng, (4 * mib - (4 - turn) * 2000 - unread.size) / long_reply.size)
      caller.add(long_request.repeat(count) + lines.join("\n") + "\n" + unfinished)
      unread.add(long_reply.repeat(count) + replies)
      wait(1s)
      expect send("b", "CLOSE mark\n") == reference.replies(["CLOSE mark"])

      is_last = turn == 3
      if is_last and rng.below(2) == 0 { Net.shutdown(caller) }
      wait(Duration.from_seconds(1 << rng.below(20)), jumps: 2)
      size = if is_last { unread.size } else { up_to(edit rng, unread.size) }
      expect read_exactly(caller, size) == unread[..size]
      if not is_last {
        caller.add("\n")
        unread = unread[size..] + reference.replies([unfinished])
      }
    }

    Net.shutdown(caller)
    expect caller.next() is none
  })
}

// Callers that fall further behind.

test "a caller that stops reading is disconnected, after its finished lines are carried out"
    with scenarios {
  with_server(() => {
    caller = connect_4_mib_behind()
    send_bad_reading_after(caller, 7000)
    wait(55s)
    expect send("b", "STATUS v1\n") == "OK READY 60\n"
    wait(10s)
    expect send("b", "STATUS v1\n") == "OK WAITING 0\n"
    expect Net.peek(caller) is :broken
  })
}

test "a caller that stops reading is disconnected, even if it's partway through a long line"
    with scenarios {
  with_server(() => {
    caller = connect_4_mib_behind()
    send_bad_reading_after(caller, 7000)
    caller.add("x".repeat(20_000))
    wait(65s)
    expect send("b", "STATUS v1\n") == "OK WAITING 0\n"
    expect Net.peek(caller) is :broken
  })
}

test "wherever a stalled caller's input stops, its finished lines count and it's disconnected" (
  seed: u64,
  size: SentSize,
) with scenarios {
  // Empty lines back the replies up. The server's reads often end within the very long lines.
  var rng = random.new(seed), text = "\n".repeat(6000)
  for line in sessions.make_up(seed, 100) {
    text.add(line + "\n")
    if rng.below(20) == 0 { text.add("x".repeat(rng.below(10_000)) + "\n") }
  }

  sent = text.first_bytes(6000 + size)
  var reference = Model()
  for line in sent.cut_last('\n').0.split('\n') { _ = reference.answer(line) }
  with_server(() => {
    caller = connect_4_mib_behind()
    caller.add(sent)
    wait(65s)
    expect send("b", "STATUS v1\n") == reference.replies(["STATUS v1"])
    expect Net.peek(caller) is :broken
  })
}

test "however a caller that stays further behind reads, its lines wait for 60 seconds at most" (
  seed: u64,
) with scenarios {
  with_server(() => {
    make_v1_ready()
    long_reply = prepare_long_reply()
    count = 6 * mib / long_reply.size
    while_sending(long_request.repeat(count) + bad_read, caller => {
      var rng = random.new(seed)
      reads = 1 + rng.below(55)
      replies = read_slowly(caller, 55s / reads, 1 + up_to(edit rng, mib / reads), reads)
      expect long_reply.repeat(count).starts_with(replies)
      wait(1s)  // The last read may have taken all that had arrived.
      expect Net.peek(caller) is :has_input
      wait(5s)
      expect send("b", "RENNET v1 70\n") == "ERR NOT_READY\n"
      expect Net.peek(caller) is :broken
    })
  })
}

test "the 60 seconds add up until a caller has caught up, and then begin again" with scenarios {
  catches_up = each(false, true)
  with_server(() => {
    long_reply = prepare_long_reply()
    count = 9 * mib / 2 / long_reply.size
    replies = long_reply.repeat(count)
    caller = connect()
    caller.add(long_request.repeat(count))
    wait(40s)
    size = if catches_up { replies.size } else { 4 * mib }
    expect read_exactly(caller, size) == replies[..size]

    // Time within the limit doesn't count.
    wait(5m)
    caller.add(long_request.repeat(count))
    wait(if catches_up { 59s } else { 19s })
    expect Net.peek(caller) is :has_input
    wait(2s)
    expect Net.peek(caller) is :broken
  })
}
