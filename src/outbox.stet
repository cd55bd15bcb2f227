// What a sitting has to print on one of its streams. A reader that stalls, as a pager does, mustn't
// keep the sitting from its timeouts and signals, so bytes wait here until there's room for them.
import exec { Stream }
import io
import net { Net }
import tasks
import unix { Stderr }
import ./report

// Once this much is waiting, whoever is adding it has to wait too.
const max_unsent_bytes = 1 << 20

// A pipe takes this much whole or not at all (PIPE_BUF).
const max_whole_bytes = 4096

pub type Outbox {
  stream: Stream,
  // The stream, opened again so that writes needn't block, if the system allows that.
  conn: net.ConnId?,
  unsent: List<u8> = [],
  // Whether a write has found that the reader is gone.
  pub readonly is_closed: Bool = false,
}
  claim every method { @is_closed or not old @is_closed }

pub fn Outbox.new(stream: Stream, conn: net.ConnId?) -> Outbox { Outbox { stream, conn } }

pub fn Outbox.is_empty(self) -> Bool { @unsent.is_empty() }

pub fn Outbox.is_full(self) -> Bool { @unsent.size >= max_unsent_bytes }

pub fn Outbox.add(edit self, bytes: [u8]) {
  @unsent.extend(bytes)
  @send()
}

pub fn Outbox.say(edit self, message: Str) { @add("{report.line(message)}\n") }

// Writes what the reader has room for, or drops it all if the reader has gone away. Short lines go
// whole, since output and errors may share a pipe.
pub fn Outbox.send(edit self) {
  if @unsent.is_empty() { return }
  conn = @conn else return @flush()
  var sent = 0
  while sent < @unsent.size {
    rest = @unsent[sent..]
    size = rest.first_items(max_whole_bytes).find_last('\n').map(at => at + 1) else rest.size
    :sent(count) = Net.write_some(conn, rest[..size]) else {
      @is_closed = true
      return @unsent.clear()
    }

    sent += count
    if count < size { break }
  }

  @unsent.remove_range(0, sent)
}

// Returns once `send` has something to do, or the task is canceled.
pub fn Outbox.wait(self) {
  if @conn is some(conn) and not @unsent.is_empty() {
    _ = Net.wait_for_any([], [conn])
  } else {
    _ = tasks.sleep(forever)
  }
}

// Blocks until all of it has been written, or the reader has gone away.
pub fn Outbox.flush(edit self) {
  if @unsent.is_empty() { return }
  if @stream is :output {
    io.write_stdout(@unsent) catch _ { @is_closed = true }
  } else if Stderr.write(@unsent) is :failed(_) {
    @is_closed = true
  }

  @unsent.clear()
}
