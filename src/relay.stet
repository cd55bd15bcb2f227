// Passes the commands' output on to a pipe, since the sitting couldn't otherwise tell that it was
// lost. They all write to one pipe of ours, so their lines stay whole and in order.
import io
import net { Net }
import unix { Terminal }
import ./outbox { Outbox }

// All that a pipe holds, so that a read never ends in the middle of what a command wrote.
const max_read_bytes = 1 << 16

pub type Relay { reading_end: net.Conn, writing_end: net.Conn, outbox: Outbox }
  claim every method { @is_closed() or not (old self).is_closed() }

// Whether standard output is a pipe or a socket, or may be one.
pub fn is_needed() -> Bool {
  kind = io.stat("/dev/stdout")?.kind catch _ { none }
  kind is none | some(:pipe | :socket) and not Terminal.is_terminal(:output)
}

pub fn Relay.new(
  take reading_end: net.Conn,
  take writing_end: net.Conn,
  take outbox: Outbox,
) -> Relay {
  Relay { reading_end, writing_end, outbox }
}

pub fn Relay.inlet(self) -> net.ConnId { @writing_end.id() }

// Whether something was printed after the reader had gone. The rest is then read, and dropped.
pub fn Relay.is_closed(self) -> Bool { @outbox.is_closed }

pub fn Relay.is_backed_up(self) -> Bool { not @outbox.is_empty() }

// Reads no more until the reader has taken the last of it, so commands wait for a slow one.
pub fn Relay.pass_on(edit self) {
  @outbox.send()
  if @is_backed_up() { return }
  var chunk = List<u8>()
  chunk.reserve(max_read_bytes)
  _ = Net.read_some(@reading_end, edit chunk, max_read_bytes)
  @outbox.add(chunk)
}

// Returns once `pass_on` has something to do, or the task is canceled.
pub fn Relay.wait(self) {
  if @is_backed_up() { @outbox.wait() } else { _ = Net.wait_for_any([@reading_end.id()], []) }
}

// Blocks until all that the commands have printed is written, or the reader has gone away.
pub fn Relay.flush(edit self) {
  // `pass_on` reads nothing while the outbox has a backlog, so that goes first. One read then
  // empties our pipe, and what it read may be a new backlog.
  @outbox.flush()
  @pass_on()
  @outbox.flush()
}
