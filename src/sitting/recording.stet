// How a sitting records the way that each command ended.
part of sitting

fn Sitting.finish(edit self, item: Str, status: exec.ExitStatus) {
  // An attempt's end is recorded at once. It's then settled, or else waits for a check.
  claim Sitting.record_end(_, item, status).calls.size == 1
  claim after Sitting.record_end(_, _, _) returned some(attempt) {
    Sitting.settle(_, attempt) called or Watch.add(_, attempt) called
  }

  // With a check, only an outage lets anything but a success be settled without waiting.
  claim before Sitting.settle(_, _) {
    (old @watch).service is :unwatched | :down(_) or status is :exited(0)
  }

  claim if (old self).heeds_streak() { @heeds_streak() }

  // A retry that's scheduled now is for a whole delay after this ending.
  claim before Schedule.add_retry(_, retried, due) {
    retried == item
      and (exit_of(status) is :not_started
        or any Clock.monotonic returned now {
          due
            == now
              + (old @plan).policy.delay_after((old @journal).ledger.entry(item).attempts() + 1)
        })
  }

  claim exit_of(status) is :not_started or Schedule.add_untried never called

  attempt = @record_end(item, status) else return
  if @watch.must_wait(attempt.ending.exit) { @watch.add(attempt) } else { @settle(attempt) }
}

// Once the output is closed, nobody can tell a failure from work that was cut off.
fn Sitting.exit_for(self, status: exec.ExitStatus) -> Exit {
  claim if @is_output_closed() and not never_ran(status) and status is not :exited(0) {
    result.is_interruption()
  } else {
    result == exit_of(status)
  }

  exit = exit_of(status)
  if @is_output_closed() and exit is :code(code) and exit.is_failure() {
    :cut_off(code)
  } else {
    exit
  }
}

// Returns none if the journal can't be written.
fn Sitting.record_end(edit self, item: Str, status: exec.ExitStatus) -> Attempt? {
  // What's recorded is how this item's command ended, and the policy's verdict on that.
  claim before Journal.record(_, event) {
    event is :ended(recorded, ending, will_retry) | :held(recorded, ending, will_retry)
      and recorded == item
      and ending.exit == (old self).exit_for(status)
      and will_retry
        == (old @plan).policy.will_retry(ending, (old @journal).ledger.entry(item).attempts())
      and (event is :held(_, _, _)) == ((old @plan).check is not none and ending.exit.is_failure())
  }

  claim Journal.record.calls.size == 1
  claim (result is not none) == (Journal.record returned _)
  claim if result is some(attempt) { is_attempt(attempt, old self, item, status) }
  claim if result is not none and exit_of(status) is not :not_started {
    @attempts_with_held(item) == (old @journal).ledger.entry(item).attempts() + 1
  }

  claim if (old self).heeds_streak() { @heeds_streak() }

  Running { turn, finder } =
    @running.swap_remove(item) else panic("only a running command has events")
  if why_unstartable(status) is some(reason) { @stop_for(:cannot_start(reason)) }

  ending = Ending { at: Clock.now(), exit: @exit_for(status), message: finder.finish() }
  earlier_failure = failures.readings_of(@journal.ledger, item)
  will_retry = @plan.policy.will_retry(ending, @journal.ledger.entry(item).attempts())
  event: Event = if @plan.check is not none and ending.exit.is_failure() {
    :held(item, ending, will_retry)
  } else {
    :ended(item, ending, will_retry)
  }

  @journal.record(event) catch problem {
    @outbox.say("{item}: {report.exit_text(ending.exit)}, but that couldn't be recorded")
    @stop_for(:cannot_record(problem))
    return none
  }

  Attempt { turn, ending, ended_at: Clock.monotonic(), earlier_failure }
}

// How many attempts the item will have had, if any failure that's held then stands.
spec fn Sitting.attempts_with_held(self, item: Str) -> Int {
  entry = @journal.ledger.entry(item)
  entry.attempts() + if entry.held is none { 0 } else { 1 }
}

// Whether this is the attempt that had been running in `earlier`, and has just ended in this way.
spec fn is_attempt(attempt: Attempt, earlier: Sitting, item: Str, status: exec.ExitStatus) -> Bool {
  attempt.turn.item == item
    and attempt.ending.exit == earlier.exit_for(status)
    and attempt.earlier_failure?.exit == earlier.journal.ledger.entry(item).last?.exit
    and (any Clock.monotonic returned now { attempt.ended_at == now })
    and any Journal.record(_, event) returned _ {
      event is :ended(_, ending, _) | :held(_, ending, _) and ending == attempt.ending
    }
}

// The statuses after which std/exec promises that no command ran.
spec fn never_ran(status: exec.ExitStatus) -> Bool {
  status is :not_runnable | :failed(_) and status is not :failed(:busy | :canceled | :other)
}

fn exit_of(status: exec.ExitStatus) -> Exit {
  // Only a command that exited with 0 can make its item done.
  claim (result is :code(0)) == (status is :exited(0))
  claim if status is :exited(code) { result == :code(code) }

  // A command that may have run, and gave no exit code, was interrupted.
  claim if status is not :exited(_) { result.is_interruption() == not never_ran(status) }

  // An attempt is free only if nothing ran, through no fault of the item's.
  claim (result is :not_started) == (never_ran(status) and status is not :failed(:too_large))

  match status {
    :exited(code) => :code(code)
    :killed(signal) => :signal(signal)
    :timed_out => :timed_out
    :canceled => :stopped
    :needs_terminal | :too_large => :lost
    :failed(:too_large) => :too_long
    // After these three, the command may have run before it was killed.
    :failed(:busy | :canceled | :other) => :lost
    :failed(_) | :not_runnable => :not_started
  }
}

// Returns the reason if the next item's command would be unlikely to start either.
fn why_unstartable(status: exec.ExitStatus) -> Text? {
  match status {
    :not_runnable => "it isn't a program, or a script that begins with #!"
    :failed(:too_large) => none
    :failed(reason) => "{reason}"
    else => none
  }
}
