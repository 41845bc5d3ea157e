// Requests that arrive at the same time take effect one at a time (R7).
// With `only: []` there are no faults, and just the order of the tasks changes from run to run.
import tasks
import server/scenarios
import ./scene { hold_v1_for_50_seconds, make_v1_ready, open_v1, send, with_server }

test "P5: of simultaneous RENNETs, exactly one is granted" with scenarios {
  with_server(() => {
    make_v1_ready()
    replies = simulate(only: [], () => {
      tasks.map_index(4, i => send("caller-{i}", "RENNET v1 {70 + i}\n"))
    })

    expect replies.sorted() == ["ERR DONE\n", "ERR DONE\n", "ERR DONE\n", "OK RENNETED 60\n"]
  })
}

test "a bad reading or a FAULT that races with RENNET comes wholly before it or after it"
    with scenarios {
  with_server(() => {
    make_v1_ready()
    lines = [each("READ v1 A 71 0 0\n", "READ v1 A 70 0 0\n", "FAULT v1 A 0\n"), "RENNET v1 71\n"]
    replies = simulate(only: [], () => tasks.map_index(2, i => send("caller-{i}", lines[i])))
    outcome = replies.join("") + send("a", "STATUS v1\n")
    expect outcome == "OK WAITING 0\nERR NOT_READY\nOK WAITING 0\n"
      or outcome == "ERR DONE\nOK RENNETED 60\nOK RENNETED 60\n"
  })
}

test "of simultaneous FAULTs, each probe's first is a break, and one of them loses the hold"
    with scenarios {
  with_server(() => {
    hold_v1_for_50_seconds()
    replies = simulate(only: [], () => {
      tasks.map_index(4, i => send("caller-{i}", "FAULT v1 {["A", "B"][i % 2]} 0\n"))
    })

    expect replies.join("") == "OK WAITING 0\n".repeat(4)
    breaks = send("a", "BREAKS v1\n")
    expect breaks == "OK 2 A,60,FAULT,0 B,70,FAULT,50\n"
      or breaks == "OK 2 B,70,FAULT,0 A,60,FAULT,50\n"
  })
}

test "of simultaneous readings in one second, the first bad one is the only one to lose the hold"
    with scenarios {
  with_server(() => {
    make_v1_ready()
    replies = simulate(only: [], () => {
      tasks.map_index(3, i => send("caller-{i}", "READ v1 A 70 {[661, 661, 650][i]} 310\n"))
    })

    // The good one comes first, or else changes nothing.
    expect replies[0] == "OK WAITING 0\n" and replies[1] == "OK WAITING 0\n"
    outcome = replies[2] + send("a", "STATUS v1\nBREAKS v1\n")
    expect outcome == "OK READY 60\nOK WAITING 0\nOK 1 A,70,PH_HIGH,60\n"
      or outcome == "OK WAITING 0\nOK WAITING 0\nOK 1 A,70,PH_HIGH,60\n"
    expect send("a", "RENNET v1 70\n") == "ERR NOT_READY\n"
  })
}

test "of callers that race for the last of the 64 places, one gets it" with scenarios {
  with_server(() => {
    opens = List.filled_by(63, i => "OPEN v{i} 0 0 0 0 1 1\n").join("")
    expect send("a", opens) == "OK WAITING 0\n".repeat(63)
    replies = simulate(only: [], () => {
      tasks.map_index(3, i => send("caller-{i}", "OPEN last-{i} 0 0 0 0 1 1\n"))
    })

    expect replies.sorted() == ["ERR FULL\n", "ERR FULL\n", "OK WAITING 0\n"]
    expect send("a", open_v1) == "ERR EXISTS\n"
  })
}
