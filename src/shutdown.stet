// Why a sitting is stopping, and how long what's still running has left.
import unix { SignalKind }
import ./journal

// Why a sitting ended.
pub type Stop =
  | finished
  | out_of_time
  | halted
  | signaled(SignalKind)
  | output_closed
  | cannot_start(Text)
  | cannot_check(Text)
  | cannot_record(journal.Problem)

pub type Shutdown {
  pub readonly grace: Duration,
  // Once this is set nothing starts, and the sitting only waits for what's running.
  pub readonly reason: Stop? = none,
  // When all that's still running will be stopped, or none once it has been.
  pub readonly cutoff: MonotonicTime?,
  // When a running check will be stopped, if the reason lets commands finish.
  pub readonly check_cutoff: MonotonicTime? = none,
}

// `deadline` is when the time allowance ends.
pub fn Shutdown.new(deadline: MonotonicTime, grace: Duration) -> Shutdown {
  Shutdown { grace, cutoff: deadline + grace }
}

pub fn Shutdown.is_signaled(self) -> Bool { @reason is some(:signaled(_)) }

// Begins the grace period. After a signal or a closed output, all that's running is held to it.
// After any other reason only a check is. A second Ctrl-C ends it at once.
pub fn Shutdown.stop_for(edit self, take reason: Stop, now: MonotonicTime) {
  is_second_signal = reason is :signaled(_) and @is_signaled()
  if is_second_signal and reason is not :signaled(:int) { return }
  grace_end = if is_second_signal { now } else { now + @grace }
  if reason is :signaled(_) | :output_closed {
    @cutoff = @cutoff.map(cutoff => min(cutoff, grace_end))
  } else if @reason is none {
    @check_cutoff = grace_end
  }

  if @reason is not some(earlier) or replaces(reason, earlier) { @reason = reason }
}

// The first reason is the one that's reported, with two exceptions. A halt lets commands run on,
// and one of them may then find the output closed.
table replaces(reason: Stop, earlier: Stop) -> Bool {
  :signaled(_)   | _       => true
  :output_closed | :halted => true
  _              | _       => false
}

pub fn Shutdown.note_commands_stopped(edit self) { @cutoff = none }

pub fn Shutdown.note_check_stopped(edit self) { @check_cutoff = none }
