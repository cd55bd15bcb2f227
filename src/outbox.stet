// What a sitting has to print on standard error. A reader that stalls, as a pager does, mustn't
// keep the sitting from its timeouts and signals, so bytes wait here until there's room for them.
import net { Net }
import tasks
import unix { Stderr }
import ./report

// Once this much is waiting, whoever is adding it has to wait too.
const max_unsent_bytes = 1 << 20

// `stream` is standard error, opened again so that writes needn't block, if the system allows that.
pub type Outbox { stream: net.ConnId?, unsent: List<u8> = [] }

pub fn Outbox.new(stream: net.ConnId?) -> Outbox { Outbox { stream } }

pub fn Outbox.is_full(self) -> Bool { @unsent.size >= max_unsent_bytes }

pub fn Outbox.add(edit self, bytes: [u8]) {
  @unsent.extend(bytes)
  @send()
}

pub fn Outbox.say(edit self, message: Str) { @add("{report.line(message)}\n") }

// Writes what the reader has room for. The work goes on if the reader has gone away.
pub fn Outbox.send(edit self) {
  if @unsent.is_empty() { return }
  stream = @stream else return @flush()
  match Net.write_some(stream, @unsent) {
    :sent(count) => @unsent.remove_range(0, count)
    :closed | :secured => @unsent.clear()
  }
}

// Returns once `send` has something to do, or the task is canceled.
pub fn Outbox.wait(self) {
  if @stream is some(stream) and not @unsent.is_empty() {
    _ = Net.wait_for_any([], [stream])
  } else {
    _ = tasks.sleep(forever)
  }
}

// Blocks until all of it has been written.
pub fn Outbox.flush(edit self) {
  if not @unsent.is_empty() { _ = Stderr.write(@unsent) }
  @unsent.clear()
}
