// How a sitting runs the user's check.
part of sitting

// A check that's running, with its error message so far.
data RunningCheck { finder: Finder = Finder.new() }

fn Sitting.check(self) -> read Check { @plan.check else panic("this sitting needs no check") }

// When a check can next start, unless that depends on something that's running.
fn Sitting.next_check(self, now: MonotonicTime) -> MonotonicTime? {
  if @shutdown.reason is not none or @running_check is not none { return none }
  due = match @watch.service {
    :unwatched => return none
    :unchecked => try @schedule.next_due()
    :up => if @watch.waiting.is_empty() { return none } else { now }
    :down(next_check) => if @has_work_left() { next_check } else { return none }
  }

  at = max(due, now)
  if at < @deadline { at } else { none }
}

fn Sitting.has_work_left(self) -> Bool {
  not @running.is_empty() or (@schedule.next_due() is some(due) and due < @deadline)
}

fn Sitting.is_check_due(self, now: MonotonicTime) -> Bool { @next_check(now) == now }

fn Sitting.start_check(edit self, signals: SignalQueue) {
  // One check runs at a time, and none starts once time is up or the sitting is stopping.
  claim before Sitting.launch_check(current) {
    current.running_check is none
      and current.shutdown.reason is none
      and last SignalQueue.next returned none
      and last Clock.monotonic returned now
      and now < old @deadline
  }

  claim if (old self).heeds_streak() { @heeds_streak() }

  if not @is_check_due(Clock.monotonic()) { return }
  @catch_up()  // The check is to judge every attempt that has ended.
  @check_for_signal(signals)
  if @is_check_due(Clock.monotonic()) { @launch_check() }
}

fn Sitting.launch_check(edit self) {
  // This is no way to start an item's command.
  claim before exec.start(command, _) {
    (old @plan).check is some(check)
      and identical(command, exec.any_command(["sh", "-c", "--", check.line]))
  }

  options = exec.Start { output: :discard, error: :pipe, group: :tree_until_exit }
  started = exec.start(exec.any_command(["sh", "-c", "--", @check().line]), options)
  if not @commands.add(:check, started, @check().timeout, how_to_stop) {
    panic("one check runs at a time")
  }

  @running_check = RunningCheck {}
  @watch.begin_check()
}

fn Sitting.finish_check(edit self, status: exec.ExitStatus) {
  // Only exit code 0 passes, and a check that the sitting stopped gives no result.
  claim before Watch.end_check(_, has_passed, _) {
    has_passed == (status is :exited(0)) and status is not :canceled
  }

  // Every other check's result is taken in.
  claim status is :canceled or Watch.end_check called or @shutdown.reason is not none
  claim if (old self).heeds_streak() { @heeds_streak() }

  check = @running_check.take() else panic("only a running check has events")
  exit = exit_of(status)
  if exit is :stopped { return }
  outcome = report.with_message(exit, check.finder.finish())
  if @watch.service is :unchecked and exit is :code(126 | 127) | :not_started | :too_long {
    return @stop_for(:cannot_check(outcome))
  }

  (has_passed, is_outage) = (exit is :code(0), @watch.service is :down(_))
  if has_passed and is_outage { @outbox.say("the outage is over") }
  if not has_passed and not is_outage {
    @outbox.say("an outage has begun, as the check failed ({outcome})")
  }

  for attempt in @watch.end_check(has_passed, Clock.monotonic() + @check().interval) {
    @settle(attempt)
  }
}
