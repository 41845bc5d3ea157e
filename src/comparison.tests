// P4: the server's replies to made-up sessions and batches match those of model.tests.
import server/scenarios
import ./batches
import ./model { Model }
import ./scene { send, with_server }
import ./sessions

// Sends the lines in batches, from three callers in turn, and expects the model's replies. Returns
// those without their LF, so that a test can see what its lines reached.
fn compare_with_model(lines: [Text]) -> List<Text> {
  var reference = Model()
  expected = lines.chunks(50).map(batch => reference.replies(batch))
  with_server(() => {
    for turn, batch in lines.chunks(50).list() {
      expect send("caller-{turn % 3}", batch.join("\n") + "\n") == expected[turn]
    }
  })

  expected.join("").lines().map(reply => copy reply)
}

test "P4: replies match a model that keeps every reading" (seed: u64, is_crowded: Bool)
    with scenarios {
  lines = sessions.make_up(seed, 500)
  _ = compare_with_model(if is_crowded { sessions.crowd() + lines } else { lines })
}

test "P4: a long session that gets every kind of reply matches the model" with scenarios {
  lines = sessions.make_up(1, 3000) + sessions.crowd() + sessions.make_up(2, 1000)
  var kinds = Set<Text>()
  for reply in compare_with_model(lines) {
    word = copy reply.split(' ').get(1) else "OK"
    if word.to_int() is some(count) {
      kinds.add(if count > 8 { "over-8-breaks" } else { "up-to-8-breaks" })
    } else {
      kinds.add(word)
    }
  }

  expect kinds.keys().sorted().join(" ")
    == "DONE EXISTS FULL GO HOLDING MALFORMED MISSING NOT_READY NO_VAT OK ORDER RANGE READY "
      + "RENNETED STALE TOO_LONG UNKNOWN WAITING over-8-breaks up-to-8-breaks"
}

test "P4: batches with any limits, hold, gap and times match the model" (seed: u64) with scenarios {
  _ = compare_with_model(batches.make_up(seed, 10, has_faults: each(false, true)))
}

test "P4: batches that reach the edges of the longest hold match the model" with scenarios {
  replies = compare_with_model(batches.make_up(1, 200))
  edges = ["OK HOLDING 86399", "OK READY 86400", "OK RENNETED 86400", "ERR STALE", "ERR ORDER"]
  expect edges.all(edge => replies.has(edge))
}
