// The vat culture hold supervisor. It listens on 127.0.0.1, at the port in the variable PORT, and
// speaks the protocol in SPEC.md.

import settings
import tasks
import server/listener
import ./creamery { Shared }
import ./talk

// The exit code is 2 for a missing or invalid PORT, and 1 for any other failure.
fn main() {
  port = settings.port("PORT") else fail settings.invalid("PORT", "isn't set")
  with Shared = creamery.new() {
    has_listened = listener.serve(
      "127.0.0.1",
      port,
      talk.options,
      bound_port => Console.line("listening on 127.0.0.1:{bound_port}"),
      connection => talk.handle_connection(edit connection),
      (_, _) => {},  // The protocol has no message for the end of a connection.
    )
    if not has_listened { tasks.quit(1) }
  }
}
