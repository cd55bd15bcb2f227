// How a sitting comes to an end, and stops what's still running.
part of sitting

// The first reason is the one that's reported, unless there's a signal.
fn Sitting.stop_for(edit self, take reason: Stop) {
  if @stop is not none { return }
  @stop = reason
  if edit @running_check is some(check) { check.cutoff = Clock.monotonic() + @plan.grace }
}

fn Sitting.stop_overdue_commands(edit self) {
  // No command is stopped before its grace is over.
  claim before Children.stop(_, _) {
    any Clock.monotonic returned now { old @cutoff is some(cutoff) and cutoff <= now }
  }

  claim before Children.stop(_, _) { Children.wait called }

  if @cutoff is some(cutoff) and cutoff <= Clock.monotonic() {
    @catch_up()  // To stop a command that has exited would lose its result.
    for item, _ in @running { @commands.stop(:command(item)) }
    @stop_check()
    @cutoff = none
  }
}

fn Sitting.check_for_signal(edit self, signals: SignalQueue) {
  if signals.next(wait: 0s) is some(signal) { @handle_signal(signal) }
}

// A signal ends the allowance early, and a second Ctrl-C ends the grace period too.
fn Sitting.handle_signal(edit self, signal: SignalKind) {
  claim @stop is some(:signaled(_))

  // The first signal leaves running commands their grace, but no longer than they had.
  claim if old @stop is not some(:signaled(_)) and old @cutoff is some(earlier) {
    any Clock.monotonic returned now { @cutoff == min(earlier, now + @plan.grace) }
  }

  // After that, only Ctrl-C makes a difference.
  claim if old @stop is some(:signaled(_)) and signal is not :int { identical(self, old self) }

  is_repeat = @stop is some(:signaled(_))
  if is_repeat and signal is not :int { return }
  @stop = :signaled(signal)
  cutoff = @cutoff else return
  now = Clock.monotonic()
  @cutoff = min(cutoff, if is_repeat { now } else { now + @plan.grace })
  if not is_repeat and not @running.is_empty() {
    @outbox.say("waiting for {@running.size} running. Ctrl-C now would leave them uncertain")
  } else if not is_repeat and @running_check is not none {
    @outbox.say("waiting for the check. Ctrl-C now would stop it")
  }
}

// A halt lets commands run on, and one of them may then find the output closed.
fn Sitting.why_it_ended(self) -> Stop {
  if @is_output_closed and @stop is some(:halted) { return :output_closed }
  @stop else if @schedule.next_due() is none { :finished } else { :out_of_time }
}
