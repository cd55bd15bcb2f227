// How a sitting passes on what its commands print.
part of sitting

fn open_outbox(stream: exec.Stream) -> Outbox {
  Outbox.new(stream, if Exec.standard_stream(stream) is :ok(conn) { conn } else { none })
}

fn open_relay() -> Relay? {
  claim result is not some(opened) or not opened.is_closed()

  if not relay.is_needed() { return none }

  // With no descriptors left for this, the first command won't start either.
  :ok(reading_end, writing_end) = Exec.pipe() else return none
  Relay.new(reading_end, writing_end, open_outbox(:output))
}

// No command starts ahead of the output's reader, or many done items' output could be lost.
fn Sitting.is_backed_up(self) -> Bool { @outbox.is_full() or @relay?.is_backed_up() == true }

fn Sitting.is_output_closed(self) -> Bool { @relay is some(output) and output.is_closed() }

fn Sitting.pass_on_output(edit self) {
  edit output = @relay else return
  was_closed = output.is_closed()
  output.pass_on()
  if output.is_closed() and not was_closed { stop_for_closed_output(edit @shutdown, edit @outbox) }
}

// Blocks until the reader has taken the rest of the output, or has gone away.
fn Sitting.flush_output(edit self) {
  edit output = @relay else return
  was_closed = output.is_closed()
  output.flush()
  if output.is_closed() and not was_closed { stop_for_closed_output(edit @shutdown, edit @outbox) }
}

// This can't be a method, since the sitting's claim about a closed output only holds again after
// it.
fn stop_for_closed_output(edit shutdown: Shutdown, edit outbox: Outbox) {
  shutdown.stop_for(:output_closed, Clock.monotonic())
  outbox.say("the output was closed, so nothing more will start")
}
