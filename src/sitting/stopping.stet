// How a sitting comes to an end, and stops what's still running.
part of sitting

fn Sitting.stop_for(edit self, take reason: Stop) { @shutdown.stop_for(reason, Clock.monotonic()) }

fn Sitting.why_it_ended(self) -> Stop {
  @shutdown.reason else if @schedule.next_due() is none { :finished } else { :out_of_time }
}

fn Sitting.stop_overdue_commands(edit self) {
  // No command is stopped before its grace is over.
  claim before Children.stop(_, _) {
    any Clock.monotonic returned now { old @shutdown.cutoff is some(cutoff) and cutoff <= now }
  }

  claim before Children.stop(_, _) { Children.wait called }
  claim if (old self).heeds_streak() { @heeds_streak() }

  if @shutdown.cutoff is some(cutoff) and cutoff <= Clock.monotonic() {
    @catch_up()  // To stop a command that has exited would lose its result.
    for item, _ in @running { @commands.stop(:command(item)) }
    @stop_check()
    @shutdown.note_commands_stopped()
  }
}

fn Sitting.stop_overdue_check(edit self) {
  claim if (old self).heeds_streak() { @heeds_streak() }

  if @shutdown.check_cutoff is some(cutoff) and cutoff <= Clock.monotonic() {
    @catch_up()  // To stop a check that has exited would lose its result.
    @stop_check()
  }
}

fn Sitting.stop_check(edit self) {
  if @running_check is not none { @commands.stop(:check) }
  @shutdown.note_check_stopped()
}

fn Sitting.check_for_signal(edit self, signals: SignalQueue) {
  if signals.next(wait: 0s) is some(signal) { @handle_signal(signal) }
}

// A signal ends the allowance early, and a second Ctrl-C ends the grace period too.
fn Sitting.handle_signal(edit self, signal: SignalKind) {
  claim @shutdown.reason is some(:signaled(_))

  // The first signal leaves running commands their grace, but no longer than they had.
  claim if old @shutdown.reason is not some(:signaled(_))
      and old @shutdown.cutoff is some(earlier) {
    any Clock.monotonic returned now { @shutdown.cutoff == min(earlier, now + @plan.grace) }
  }

  // After that, only Ctrl-C makes a difference.
  claim if old @shutdown.reason is some(:signaled(_)) and signal is not :int {
    identical(self, old self)
  }

  is_first = not @shutdown.is_signaled()
  @stop_for(:signaled(signal))
  if is_first { @say_what_has_grace() }
}

fn Sitting.say_what_has_grace(edit self) {
  if @shutdown.cutoff is none { return }
  if not @running.is_empty() {
    @outbox.say("waiting for {@running.size} running. Ctrl-C now would leave them uncertain")
  } else if @running_check is not none {
    @outbox.say("waiting for the check. Ctrl-C now would stop it")
  }
}
