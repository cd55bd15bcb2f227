// How a sitting passes on what its commands print.
part of sitting

fn open_outbox(stream: exec.Stream) -> Outbox {
  Outbox.new(stream, if Exec.standard_stream(stream) is :ok(conn) { conn } else { none })
}

fn open_relay() -> Relay? {
  if not relay.is_needed() { return none }

  // With no descriptors left for this, the first command won't start either.
  :ok(reading_end, writing_end) = Exec.pipe() else return none
  Relay.new(reading_end, writing_end, open_outbox(:output))
}

// No command starts ahead of the output's reader, or many done items' output could be lost.
fn Sitting.is_backed_up(self) -> Bool { @outbox.is_full() or @relay?.is_backed_up() == true }

fn Sitting.pass_on_output(edit self) {
  if edit @relay is some(output) { output.pass_on() }
  @heed_closed_output()
}

fn Sitting.heed_closed_output(edit self) {
  claim @is_output_closed == (old @is_output_closed or @relay?.is_closed() == true)

  if @is_output_closed or @relay?.is_closed() != true { return }
  @stop_for(:output_closed)
  @is_output_closed = true
  @cutoff = @cutoff.map(cutoff => min(cutoff, Clock.monotonic() + @plan.grace))
  @outbox.say("the output was closed, so nothing more will start")
}
