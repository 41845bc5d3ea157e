// Keeps the replies that a caller isn't ready for, so that its lines don't wait for it (R12).
import net
import tasks

pub const max_backlog = 4 << 20
pub const block_size = 8 << 10
const max_wait = 60s

// Replies go straight to the socket: once `listener.Connection.send` has failed, the connection
// refuses to read the lines that are still waiting.
pub type Outbox {
  socket: net.ConnId,
  blocks: Deque<List<u8>> = Deque(),  // The unsent bytes, oldest first.
  size: Size = 0,
  waited: Duration = 0s,  // How long the caller's lines have waited since it last caught up.
  pub readonly takes_replies: Bool = true,
}

pub fn Outbox.new(socket: net.ConnId) -> Outbox { Outbox { socket } }

// Sends the replies or keeps them. It waits only if the caller is more than `max_backlog` behind,
// and gives up on a caller that has taken `max_wait` in all.
pub fn Outbox.send(edit self, take replies: Text) {
  if not @takes_replies { return }
  @keep(replies)
  @send_what_fits()
  if @size <= max_backlog { return }

  began = Clock.monotonic()
  tasks.limit_waits(max_wait - @waited, () => @send_down_to(max_backlog))
  @waited += Clock.monotonic() - began
  if @size > max_backlog { @give_up() }
}

// Runs `work`, and goes on sending while that waits.
pub fn Outbox.send_during<R, E>(edit self, work: fn() -> R fails E) -> R fails E {
  if @size == 0 { return work() }
  tasks.cancel_when_with(edit self, work, outbox => {
    outbox.send_down_to(0)
    _ = tasks.sleep(forever)  // Returning would cancel `work`.
  })
}

// Waits, with no time limit, until the caller's system has all the replies or the caller is gone.
pub fn Outbox.finish(edit self) {
  @send_down_to(0)
  has_sent_all = @takes_replies and @size == 0
  if has_sent_all { @wait_for_delivery() }
}

// Waits until TCP has delivered what it was given. Once a socket is closed, Linux keeps what it
// couldn't deliver for only a few minutes, so the socket has to stay open until then.
fn Outbox.wait_for_delivery(self) {
  if Net.unacked_bytes(@socket) == 0 { return }

  Net.shutdown(@socket)  // The caller then sees the end of the stream right after its last reply.
  while Net.unacked_bytes(@socket) > 0 and Net.peek(@socket) is not :broken {
    if tasks.sleep(100ms) is not :woke { return }
  }
}

// Short replies share a block, so that the memory used stays in proportion to their size.
fn Outbox.keep(edit self, take replies: Text) {
  @size += replies.size
  if edit @blocks.last() is some(last) and last.size + replies.size <= block_size {
    last.extend(replies)
  } else {
    @blocks.push_back(replies.into_bytes())
  }
}

fn Outbox.send_what_fits(edit self) {
  while @blocks.first() is some(block) {
    :sent(count) = Net.write_some(@socket, block) else return @give_up()
    is_whole = count == block.size
    @drop_sent(count)
    if not is_whole { return }
  }
}

// Waits until at most `goal` bytes are left, unless it's interrupted first.
fn Outbox.send_down_to(edit self, goal: Size) {
  while @size > goal {
    (outcome, count) = net.write_counted(@socket, @blocks[0], forever)
    @drop_sent(count)
    if outcome is :closed { @give_up() }
    if outcome is not :sent { return }
  }
}

fn Outbox.drop_sent(edit self, count: Size) {
  if count == @blocks[0].size { @blocks.pop_front() } else { @blocks[0].remove_range(0, count) }
  @size -= count
  if @size == 0 { @waited = 0s }
}

fn Outbox.give_up(edit self) { self = Outbox { socket: @socket, takes_replies: false } }
