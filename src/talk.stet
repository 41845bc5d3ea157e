// Handles one connection: it reads each line, carries it out, and sends the reply.
import shared_state
import tasks
import server/listener
import ./creamery { Shared }
import ./reply { Reply }
import ./request

const max_line_size = 256

pub const options: listener.Options = listener.Options {
  files_per_connection: 0,
  shutdown_timeout: 4s,
  limits: tasks.Limits { cpu: :per_slice(10s), memory: (1 << 20) + 16 * max_line_size },
}

pub fn handle_connection(edit connection: listener.Connection) {
  loop {
    connection.mark_idle()  // A shutdown doesn't wait for a connection that is between requests.
    answer = answer_next_line(edit connection)
    connection.send(answer.line())
  }
}

fn answer_next_line(edit connection: listener.Connection) -> Reply {
  // A CR counts toward the limit, and read_line would leave it out.
  line = connection.read_until('\n', max_line_size) catch :too_long {
    connection.skip_line()
    return :refused(:too_long)
  }

  parsed = request.parse(line) catch refusal { return :refused(refusal) }

  // The whole request is one change, so requests take effect one at a time (R7).
  shared_state.change(Shared, (vats, _) => vats.handle(parsed))
}
