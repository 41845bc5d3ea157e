// What the scripts in test/ and slow/ share. The built server's path is in PROGRAM, and it inherits
// the free port in PORT.
import exec
import net
import settings

// R12's limit, from SPEC.md and not from the code that's being tested.
pub const max_backlog = 4 << 20

// The reply to an empty line, which is the quickest way for a caller to fall behind.
pub const unknown = "ERR UNKNOWN\n"

// Starts the server, runs `work` with its port, and expects it to stop cleanly.
pub fn with_server<E>(work: fn(net.Port) fails E) {
  program = Env.get("PROGRAM") else panic("PROGRAM isn't set")
  port = settings.port("PORT") else panic("PORT isn't set")
  command = exec.any_program(program, [])
  :started(server) = exec.start(command, exec.Start { output: :pipe, error: :inherit })
    else panic("the server didn't start")
  if Exec.stream(server, :output)?.next() is none { panic("the server didn't start") }

  work(port)
  if exec.stop(server, :term, 10s) is not :exited(0) { panic("the server didn't stop cleanly") }
}

pub fn read_to_end(caller: net.Conn) -> Text {
  var text = ""
  while caller.next() is some(bytes) { text.add(bytes.utf8_lossy()) }
  text
}
