// Handles one connection: it reads each line, carries it out, and sends the reply.
import runtime
import shared_state
import tasks
import server/listener
import ./creamery { Shared }
import ./outbox { Outbox }
import ./reply { Reply }
import ./request

const max_line_size = 256
const shutdown_timeout = 4s
const shutdown_grace = shutdown_timeout - 600ms  // The listener keeps the last 0.6 s for itself.

pub const options: listener.Options = listener.Options {
  files_per_connection: 0,
  idle_timeout: forever,  // A reading that's sent after a timeout would be lost, good or bad.
  shutdown_timeout,
  queues_new_callers: false,  // A new caller's FAULT mustn't wait for other callers' backlogs.
  // A block of replies may take twice its size, and the allocator rounds that up.
  limits: tasks.Limits { cpu: :per_slice(10s), memory: (1 << 20) + 3 * outbox.max_backlog },
}

// A connection usually ends within `answer_lines`. The rest is for a caller that has lost replies,
// because it's gone or has stayed too far behind (R12).
pub fn handle_connection(edit connection: listener.Connection) {
  answer_lines(edit connection)
  carry_out_remaining_lines(edit connection)

  // This has the listener reset the connection. A normal close would suggest that no reply was
  // lost.
  fail listener.EndReason.aborted
}

// Returns once the caller can get no more replies. If the input ends first, as when the caller
// closes its sending side or the server shuts down, this sends what's left and fails with the
// reason.
fn answer_lines(edit connection: listener.Connection) {
  var unsent = Outbox(connection.socket)
  while unsent.takes_replies {
    connection.mark_idle()  // A shutdown doesn't wait for a connection that is between requests.
    replies = unsent.send_during(() => answer_next_lines(edit connection)) catch reason {
      send_last_replies(edit unsent)
      fail reason
    }

    unsent.send(replies)
  }
}

// A caller's finished lines are carried out even if their replies can't be delivered (R7), since
// any of them may be a bad reading.
fn carry_out_remaining_lines(edit connection: listener.Connection) {
  // The unread input may end in an unfinished line, which mustn't put off the disconnection.
  connection.idle_timeout = 1s
  while has_unread_input(connection) {
    connection.mark_idle()
    _ = answer_next_lines(edit connection)
  }
}

fn send_last_replies(edit unsent: Outbox) {
  if runtime.read(:since_sigterm_ms) is some(since_ms) {
    // A shutdown cancels a session that's between requests at once, even if it has replies to send.
    tasks.uncanceled(shutdown_grace - Duration.from_ms(since_ms), () => unsent.finish())
  } else {
    // A caller that has closed only its sending side may take as long as it likes to read (R12).
    unsent.finish()
  }
}

fn has_unread_input(connection: listener.Connection) -> Bool {
  has_buffered_line(connection) or Net.peek(connection.socket) is not :quiet
}

fn has_buffered_line(connection: listener.Connection) -> Bool { connection.buffered().has('\n') }

// Waits for one line, and then answers those that came with it, so that one write carries all their
// replies. It never waits while it holds a reply.
fn answer_next_lines(edit connection: listener.Connection) -> Text {
  var replies = answer_next_line(edit connection).line()
  while replies.size < outbox.block_size and has_buffered_line(connection) {
    replies.add(answer_next_line(edit connection).line())
  }

  replies
}

fn answer_next_line(edit connection: listener.Connection) -> Reply {
  // A CR counts toward the limit, and read_line would leave it out.
  line = connection.read_until('\n', max_line_size) catch :too_long {
    connection.skip_line()
    return :refused(:too_long)
  }

  parsed = request.parse(line) catch refusal { return :refused(refusal) }

  // The whole request is one change, so requests take effect one at a time (R7).
  shared_state.change(Shared, (vats, _) => vats.handle(parsed))
}
