// The server as a process: its restarts and shutdowns, and the callers that it turns away.
import tasks
import server/scenarios { checkpoint, close, kill, send_sigterm, start, wait, write_bytes }
import ./scene { connect, open_v1, read_exactly, send, with_server }

test "a vat outlasts its caller's connection, but not a restart" with scenarios {
  with_server(() => {
    expect send("a", open_v1) == "OK WAITING 0\n"
    close("a")
    expect send("b", "STATUS v1\n") == "OK WAITING 0\n"
    kill()
    start([])
    expect send("c", "STATUS v1\n") == "ERR NO_VAT\n"
  })
}

test "a web page can't send commands in a request's body" with scenarios {
  with_server(() => {
    path = "x".repeat(each(0, 1000))
    reply = write_bytes("browser", "POST /{path} HTTP/1.1\r\n\r\n{open_v1}", 1s)
    expect reply.bytes() == "" and reply.is_closed()
    expect send("a", "STATUS v1\n") == "ERR NO_VAT\n"
  })
}

test "a shutdown doesn't wait for an idle caller" with scenarios {
  with_server(() => {
    expect send("a", open_v1) == "OK WAITING 0\n"
    since = checkpoint()
    send_sigterm()
    expect since.exit_codes() == [0]
    elapsed_ms = checkpoint().at - since.at
    expect elapsed_ms < 1000
  })
}

test "a shutdown waits a few seconds for a caller that's behind, and no longer" with scenarios {
  unfinished = each("", "STA")
  reads = each(false, true)
  with_server(() => {
    caller = connect()
    caller.add("\n".repeat(20_000) + unfinished)
    wait(1s)
    since = checkpoint()
    tasks.all(send_sigterm, () => {
      _ = tasks.sleep(2s)
      if reads {
        expect read_exactly(caller, 240_000) == "ERR UNKNOWN\n".repeat(20_000)
      }
    })

    expect since.exit_codes() == [0]
    elapsed_ms = checkpoint().at - since.at
    expect elapsed_ms <= 4000
  })
}
