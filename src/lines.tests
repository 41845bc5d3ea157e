// How a caller's bytes are cut into lines, however long, split or late they are.
import random
import server/scenarios { close, wait, write_bytes }
import ./model { Model }
import ./scene { open_v1, send, with_server }
import ./sessions

// Returns a valid OPEN that's `size` bytes long, with no line ending.
fn long_open(name: Str, size: Int) -> Text { "OPEN {name} 0 0 0 0 1 ".pad_end(size - 1, '0') + "1" }

test "a line may have 256 bytes before its LF, counting a CR" with scenarios {
  with_server(() => {
    expect send("a", long_open("v1", 257) + "\n") == "ERR TOO_LONG\n"
    expect send("a", long_open("v1", 256) + "\r\n") == "ERR TOO_LONG\n"
    expect send("a", long_open("v1", 256) + "\n") == "OK WAITING 0\n"
    expect send("a", long_open("v2", 255) + "\r\n") == "OK WAITING 0\n"
  })
}

test "a long line gets one TOO_LONG, at its LF" with scenarios {
  with_server(() => {
    expect send("a", "x".repeat(257)) == ""
    expect send("a", "x".repeat(10_000)) == ""
    expect send("a", open_v1 + open_v1) == "ERR TOO_LONG\nOK WAITING 0\n"
  })
}

test "a line may arrive in pieces, and disconnecting discards an unfinished one" with scenarios {
  with_server(() => {
    expect send("a", "OPEN v1 0 0 0 0 1 1") == ""
    close("a")
    expect send("b", "OPEN v1 0 0 0") == ""
    expect send("b", " 0 1 1\r") == ""
    expect send("b", "\n") == "OK WAITING 0\n"
  })
}

test "however the bytes are split, each piece gets the replies to the lines that it finishes" (
  seed: u64,
) with scenarios {
  lines = sessions.make_up(seed, 100)
  text = lines.join("\n") + "\n"
  with_server(() => {
    var rng = random.new(seed), reference = Model(), at = 0, finished = 0
    while at < text.size {
      piece = text.bytes[at..].first_items(1 + rng.below(if rng.below(4) == 0 { 300 } else { 20 }))
      at += piece.size
      ended = lines[finished..][..piece.count(byte => byte == '\n')]
      finished += ended.size
      expect write_bytes("a", piece, 100ms).bytes() == reference.replies(ended)
    }
  })
}

test "a bad reading counts, from a probe that reports only every two minutes" with scenarios {
  with_server(() => {
    expect send("probes", "OPEN v1 640 660 300 330 60 300\n") == "OK WAITING 0\n"
    expect send("probes", "READ v1 A 0 650 310\nREAD v1 A 120 650 310\n")
      == "OK WAITING 0\n".repeat(2)
    expect send("probes", "READ v1 B 0 650 310\nREAD v1 B 120 650 310\n")
      == "OK HOLDING 0\nOK READY 120\n"
    wait(2m)
    reply = send("probes", "READ v1 A 240 700 310\n")
    expect send("panel", "RENNET v1 241\n") == "ERR NOT_READY\n"
    expect reply == "OK WAITING 0\n"
  })
}

// No rule of SPEC.md looks at a clock. A pause may come before the first byte, between lines or
// within one, and may be longer than the longest gap.
test "however long a caller pauses, and wherever, it gets the model's replies" (seed: u64)
    with scenarios {
  lines = sessions.make_up(seed, 20)
  with_server(() => {
    var rng = random.new(seed), reference = Model()
    for line in lines {
      cut = if rng.below(2) == 0 { 0 } else { rng.below(line.size + 1) }
      expect write_bytes("a", line.bytes[..cut], 100ms).bytes() == ""
      if rng.below(4) == 0 { wait(Duration.from_seconds(1 << rng.below(22)), jumps: 2) }
      expect write_bytes("a", concat([line.bytes[cut..], "\n"]), 100ms).bytes()
        == reference.replies([line])
    }
  })
}
