// How a sitting schedules items, and starts their commands.
part of sitting

// Returns how long the item has to wait, or none if it isn't to run. `now` and `from` are the same
// time, on the two clocks.
fn Sitting.add_to_schedule(edit self, item: Str, now: Moment, from: MonotonicTime) -> Duration? {
  // An item that's to run is offered once the rest of its delay has passed, and no sooner.
  claim (result is not none) == @plan.policy.should_run(@journal.ledger.entry(item))
  claim if result is some(wait) {
    wait == @plan.policy.wait_left(@journal.ledger.entry(item), now)
  }

  claim if result is not none { @schedule.offers(item, MonotonicTime.distant_future()) }
  claim every other: Text, at: MonotonicTime {
    if @schedule.offers(other, at) and not (old @schedule).offers(other, at) {
      other == item and result is some(wait) and (wait == 0s or from + wait <= at)
    }
  }

  entry = @journal.ledger.entry(item)
  if not @plan.policy.should_run(entry) { return none }
  wait = @plan.policy.wait_left(entry, now)
  if entry.attempts() == 0 {
    @schedule.add_untried(item)
  } else {
    @schedule.add_retry(item, from + wait)
  }

  wait
}

fn Sitting.may_start(self, at: MonotonicTime) -> Bool {
  claim if result {
    at < @deadline and @shutdown.reason is none and @watch.is_clear()
  }

  @shutdown.reason is none
    and @watch.is_clear()
    and @running.size < @plan.max_running
    and at < @deadline
}

// When another command can start, unless that depends on one that's running.
fn Sitting.next_start(self) -> MonotonicTime? {
  at = max(try @schedule.next_due(), Clock.monotonic())
  if @may_start(at) { at } else { none }
}

// Starts one command at most, so that the loop sees to those that are running between starts.
fn Sitting.start_next(edit self, signals: SignalQueue) {
  claim before Sitting.start(_, _, _) { last Sitting.may_start returned true }
  claim before Sitting.start(current, _, _) {
    current.plan == old @plan and current.deadline == old @deadline
  }

  claim if (old self).heeds_streak() { @heeds_streak() }

  // Only an item that the schedule says is due is started.
  claim before Sitting.start(_, turn, _) {
    last Schedule.take_due(_, now) returned due
      and due == turn
      and last Clock.monotonic returned now
  }

  @check_for_signal(signals)
  now = Clock.monotonic()
  if @is_backed_up() or not @may_start(now) { return }
  turn = @schedule.take_due(now) else return
  @start(turn, signals) catch problem { @stop_for(:cannot_record(problem)) }
}

fn Sitting.start(edit self, turn: Turn, signals: SignalQueue) {
  // A command starts only after its attempt is in the journal, which the ledger has to allow.
  claim before exec.start(_, _) {
    any Journal.record(_, event) returned _ {
      event is :started(recorded, _, is_safe_to_repeat)
        and recorded == turn.item
        and is_safe_to_repeat == (old @plan).policy.is_safe_to_repeat
    }
  }

  claim exec.start.calls.size <= 1
  claim before Journal.record(_, event) {
    not event.is_takeover() and event is not :redo(_, _) | :marked_done(_, _)
  }

  claim before Sitting.launch(_, launched) { (old @journal).ledger.listed.has(launched.item) }

  // It doesn't start if time was up, or the sitting was stopping, once the attempt had been saved.
  claim before exec.start(_, _) {
    old @shutdown.reason is none
      and after Journal.record(_, _) returned _ {
        any Clock.monotonic returned now { now < old @deadline }
      }
  }

  claim before exec.start(_, _) {
    after Journal.record(_, _) returned _ { last SignalQueue.next returned none }
  }

  claim before Sitting.launch(current, _) {
    current.is_free_to_launch() and current.plan == old @plan
  }

  // By then, the sitting has also looked again at the commands that are running.
  claim before exec.start(_, _) { Children.wait called }
  claim before Journal.record(_, event) {
    event is not :started(_, _, _) or Children.wait never called
  }

  claim before Sitting.stop_for(current, reason) { current.may_stop_for(reason, old @plan) }
  claim if (old self).heeds_streak() { @heeds_streak() }

  @journal.record(:started(turn.item, Clock.now(), @plan.policy.is_safe_to_repeat))

  // A busy disk can take many seconds over that.
  @catch_up()
  if @streak.is_too_long() { @stop_for(:halted) }
  @check_for_signal(signals)
  if not @may_start(Clock.monotonic()) {
    @journal.record(:ended(turn.item, Ending { at: Clock.now(), exit: :not_started }, false))
    @schedule.put_back(turn)
    return
  }

  @launch(turn)
}

fn Sitting.launch(edit self, turn: Turn) {
  claim before exec.start(command, _) {
    identical(command, exec.any_command(items.command_for((old @plan).template, turn.item)))
  }

  item = turn.item

  // The command gets a session of its own, so Ctrl-C doesn't cut it off. If this program dies,
  // the command and all that it started are killed, so none of them overlaps the next sitting.
  options = exec.Start {
    output: if @relay is some(output) { :conn(output.inlet()) } else { :inherit },
    input_permit: exec.any_input(),  // Any Conn needs this, though that one can only be written to.
    error: :pipe,
    group: :tree_until_exit,
  }

  started = exec.start(exec.any_command(items.command_for(@plan.template, item)), options)
  if not @commands.add(:command(item), started, @plan.timeout, how_to_stop) {
    panic("the ledger never starts an item that's running")
  }

  @running[item] = Running { turn }
}
