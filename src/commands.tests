// What each command answers, in sessions that are written out by hand.
import server/scenarios { wait }
import ./scene { connect, hold_v1_for_50_seconds, make_v1_ready, open_v1, send, with_server }

test "a batch with a bad reading gets rennet once, after a whole new hold" with scenarios {
  with_server(() => {
    expect send("a", "OPEN v1 640 660 300 330 60 60\n") == "OK WAITING 0\n"
    expect send("a", "READ v1 A 0 650 310\n") == "OK WAITING 0\n"
    expect send("a", "READ v1 B 0 650 310\n") == "OK HOLDING 0\n"
    expect send("a", "READ v1 B 5 661 310\n") == "OK WAITING 0\n"
    expect send("a", "READ v1 B 10 640 330\n") == "OK HOLDING 0\n"
    expect send("a", "READ v1 A 60 660 300\r\n") == "OK HOLDING 0\n"
    expect send("a", "READ v1 B 70 650 310\n") == "OK HOLDING 50\n"
    expect send("a", "RENNET v1 70\n") == "ERR NOT_READY\n"
    expect send("a", "READ v1 A 70 648 312\n") == "OK READY 60\n"
    expect send("a", "RENNET v1 131\n") == "ERR STALE\n"
    expect send("b", "RENNET v1 130\n") == "OK RENNETED 60\n"
    expect send("a", "RENNET v1 130\n") == "ERR DONE\n"

    // The grant and the break can be seen until CLOSE.
    expect send("a", "BREAKS v1\n") == "OK 1 B,5,PH_HIGH,0\n"
    expect send("a", "STATUS v1\n") == "OK RENNETED 60\n"
    expect send("b", "CLOSE v1\n") == "OK\n"
    expect send("a", "BREAKS v1\n") == "ERR NO_VAT\n"
  })
}

test "WHY and BREAKS show each FAULT, silence and bad reading, and nothing that was refused"
    with scenarios {
  with_server(() => {
    expect send("a", "OPEN v2 640 660 300 330 60 60\n") == "OK WAITING 0\n"
    expect send("a", "READ v2 A 100 650 310\n") == "OK WAITING 0\n"
    expect send("a", "FAULT v2 A 90\n") == "OK WAITING 0\n"
    expect send("b", "WHY v2 100\n") == "OK NOT_READY 161 A,100,FAULT B,-,UNREAD\n"
    expect send("a", "READ v2 A 101 650 310\n") == "OK WAITING 0\n"
    expect send("a", "READ v2 A 162 639 331\n") == "OK WAITING 0\n"
    expect send("a", "BREAKS v2\n") == "OK 2 A,162,SILENT+PH_LOW+TEMP_HIGH,0 A,100,FAULT,0\n"

    // A bad reading counts in the same second as its probe's latest, but not before it.
    expect send("a", "READ v2 A 162 661 310\n") == "OK WAITING 0\n"
    expect send("a", "WHY v2 162\n") == "OK NOT_READY 223 A,162,PH_HIGH B,-,UNREAD\n"
    expect send("a", "READ v2 A 163 650 310\n") == "OK WAITING 0\n"
    expect send("a", "READ v2 B 163 650 310\n") == "OK HOLDING 0\n"
    expect send("b", "READ v2 B 163 650 310\n") == "OK HOLDING 0\n"
    expect send("a", "READ v2 B 162 650 299\n") == "ERR ORDER\n"
    expect send("a", "READ v2 B 163 650 299\n") == "OK WAITING 0\n"
    expect send("a", "BREAKS v2\n")
      == "OK 3 B,163,TEMP_LOW,0 A,162,SILENT+PH_LOW+TEMP_HIGH,0 A,100,FAULT,0\n"

    // A good reading in that second doesn't hide the trouble.
    expect send("b", "READ v2 B 163 650 310\n") == "OK WAITING 0\n"
    expect send("a", "WHY v2 163\n") == "OK NOT_READY 224 A,163,GOOD B,163,TEMP_LOW\n"
    expect send("a", "FAULT v2 B 160\n") == "OK WAITING 0\n"
    expect send("a", "READ v2 B 163 650 310\n") == "OK WAITING 0\n"
    expect send("a", "WHY v2 170\n") == "OK NOT_READY 230 A,163,GOOD B,163,FAULT\n"
    expect send("a", "READ v2 A 223 650 310\n") == "OK WAITING 0\n"
    expect send("a", "READ v2 B 223 650 310\n") == "OK HOLDING 0\n"
    expect send("a", "BREAKS v2\n")
      == "OK 3 B,163,TEMP_LOW,0 A,162,SILENT+PH_LOW+TEMP_HIGH,0 A,100,FAULT,0\n"

    // After these refusals, the gap is still 60 and the latest readings are still at 223.
    expect send("a", "READ v2 B 163 650 310\n") == "ERR ORDER\n"
    expect send("a", "OPEN v2 0 1400 0 1000 60 120\n") == "ERR EXISTS\n"
    expect send("a", "READ v2 A 224 1401 310\n") == "ERR RANGE\n"
    expect send("a", "READ v2 A 224 1401 -5\n") == "ERR MALFORMED\n"
    expect send("a", "WHY v2 284\n") == "OK NOT_READY 344 A,223,SILENT B,223,SILENT\n"
  })
}

test "the spec's example, and then a new batch in the same vat" with scenarios {
  with_server(() => {
    make_v1_ready()
    expect send("a", "RENNET v1 131\nRENNET v1 130\n") == "ERR STALE\nOK RENNETED 60\n"
    expect send("a", "READ v1 A 131 0 0\nSTATUS v1\n") == "ERR DONE\nOK RENNETED 60\n"
    expect send("a", "CLOSE v1\nRENNET v1 130\n") == "OK\nERR NO_VAT\n"
    hold_v1_for_50_seconds()
  })
}

test "WHY, just before the grant in the spec's example" with scenarios {
  with_server(() => {
    expect send("b", "WHY v1 130\n") == "ERR NO_VAT\n"
    make_v1_ready()
    expect send("b", "WHY v1 130\n") == "OK GO 70 A,70,GOOD B,70,GOOD\n"
    expect send("b", "WHY v1 131\n") == "OK STALE 191 A,70,SILENT B,70,SILENT\n"
    expect send("a", "RENNET v1 130\nWHY v1 130\n") == "OK RENNETED 60\nERR DONE\n"
  })
}

test "the spec's example with a late reading" with scenarios {
  with_server(() => {
    hold_v1_for_50_seconds()
    expect send("a", "READ v1 A 121 650 310\n") == "OK HOLDING 0\n"
  })
}

test "the spec's example with a bad reading in the same second" with scenarios {
  with_server(() => {
    make_v1_ready()
    expect send("a", "READ v1 A 70 661 310\n") == "OK WAITING 0\n"
    expect send("b", "RENNET v1 70\nBREAKS v1\n") == "ERR NOT_READY\nOK 1 A,70,PH_HIGH,60\n"
    expect send("a", "READ v1 A 70 650 310\nWHY v1 70\n")
      == "OK WAITING 0\nOK NOT_READY 131 A,70,PH_HIGH B,70,GOOD\n"
  })
}

test "a controller whose bad reading is refused stops the hold with FAULT" with scenarios {
  (reading, word) =
    each(("69 700 310", "ORDER"), ("71 1401 310", "RANGE"), ("71 650 -5", "MALFORMED"))
  with_server(() => {
    expect send("b", "FAULT v1 A 70\n") == "ERR NO_VAT\n"
    make_v1_ready()
    expect send("a", "READ v1 A {reading}\nSTATUS v1\n") == "ERR {word}\nOK READY 60\n"
    expect send("a", "FAULT v1 A 70\n") == "OK WAITING 0\n"
    expect send("b", "RENNET v1 71\n") == "ERR NOT_READY\n"
  })
}

test "P9: a READ whose reply was lost can be sent again on a new connection" with scenarios {
  (line, reply, breaks) = each(
    ("READ v1 A 70 650 310\n", "OK READY 60\n", "OK 0\n"),
    ("READ v1 A 70 661 310\n", "OK WAITING 0\n", "OK 1 A,70,PH_HIGH,50\n"),
    ("READ v1 A 121 650 310\n", "OK HOLDING 0\n", "OK 1 A,121,SILENT,50\n"),
  )
  with_server(() => {
    hold_v1_for_50_seconds()
    caller = connect()
    caller.add(line)
    Net.close(caller)
    wait(1s)
    expect send("b", "STATUS v1\nBREAKS v1\n") == reply + breaks
    expect send("b", line + "BREAKS v1\n") == reply + breaks
  })
}

test "an old READ that's sent again doesn't shorten the hold after a FAULT or a bad reading"
    with scenarios {
  (line, trouble) = each(("FAULT v1 A 70\n", "FAULT"), ("READ v1 A 70 700 310\n", "PH_HIGH"))
  with_server(() => {
    make_v1_ready(gap: 120)  // So a run that began at 70 would last until 131.
    expect send("a", line) == "OK WAITING 0\n"
    resent = send("a", "READ v1 A 70 650 310\nWHY v1 70\n")
    later = send("a", "READ v1 A 131 650 310\nREAD v1 B 131 650 310\n")
    expect send("a", "RENNET v1 131\n") == "ERR NOT_READY\n"
    expect resent == "OK WAITING 0\nOK NOT_READY 131 A,70,{trouble} B,70,GOOD\n"
    expect later == "OK HOLDING 0\n".repeat(2)
  })
}

test "callers share the vats, and a failure leaves the connection open" with scenarios {
  with_server(() => {
    expect send("a", "HELLO\n\nOPEN\n{open_v1}")
      == "ERR UNKNOWN\nERR UNKNOWN\nERR MISSING\nOK WAITING 0\n"
    expect send("b", "OPEN v1 1 0 0 0 1 1\nOPEN v1 x 0 0 0 1 1\n{open_v1}")
      == "ERR RANGE\nERR MALFORMED\nERR EXISTS\n"
    expect send("b", "OPEN V1 0 0 0 0 1 1\n") == "OK WAITING 0\n"
  })
}

test "two callers can report a probe each, and other vats are left alone" with scenarios {
  with_server(() => {
    expect send("a", "READ v1 A 0 650 310\n") == "ERR NO_VAT\n"
    expect send("a", open_v1 + "OPEN v2 640 660 300 330 60 60\n") == "OK WAITING 0\n".repeat(2)
    expect send("a", "READ v1 A 0 650 310\nREAD v1 A 60 650 310\n") == "OK WAITING 0\n".repeat(2)
    expect send("b", "READ v1 B 0 650 310\nREAD v1 B 60 650 310\nREAD v1 B 59 0 0\n")
      == "OK HOLDING 0\nOK READY 60\nERR ORDER\n"
    expect send("a", "STATUS v1\nSTATUS v2\n") == "OK READY 60\nOK WAITING 0\n"
  })
}

test "CLOSE forgets a vat's breaks" with scenarios {
  with_server(() => {
    hold_v1_for_50_seconds()
    expect send("a", "FAULT v1 A 61\nBREAKS v1\n") == "OK WAITING 0\nOK 1 A,61,FAULT,50\n"
    expect send("a", "CLOSE v1\nBREAKS v1\n") == "OK\nERR NO_VAT\n"
    expect send("a", open_v1 + "BREAKS v1\n") == "OK WAITING 0\nOK 0\n"
  })
}

test "CLOSE frees a vat's name and its place" with scenarios {
  with_server(() => {
    opens = List.filled_by(64, i => "OPEN v{i} 0 0 0 0 1 1\n").join("")
    expect send("a", opens) == "OK WAITING 0\n".repeat(64)
    expect send("b", "STATUS v1\nCLOSE v1\n") == "OK WAITING 0\nOK\n"
    expect send("a", "STATUS v1\nCLOSE v1\n") == "ERR NO_VAT\nERR NO_VAT\n"
    expect send("a", open_v1 + "OPEN v64 0 0 0 0 1 1\n") == "OK WAITING 0\nERR FULL\n"
  })
}
