// One sitting: the loop that starts commands, and journals how each one ended.
part checking

import children { Children }
import exec
import sockets { SignalQueue }
import tasks
import unix { SignalKind }
import ./failures
import ./items { Template }
import ./journal { Journal }
import ./ledger { Ending, Event, Exit }
import ./messages { Finder }
import ./outbox { Outbox }
import ./relay { Relay }
import ./report
import ./retry
import ./schedule { Schedule, Turn }
import ./streak { Streak }
import ./watch { Attempt, Check, Watch }

pub data Plan {
  template: Template,
  max_running: Int,
  policy: retry.Policy,
  allowance: Duration,
  grace: Duration,
  timeout: Duration,
  halt_after: Int,
  check: Check?,
}

// A command that's stopped gets SIGTERM, and SIGKILL 5 seconds later. One that has exited isn't
// kept waiting by a process that it left behind.
const how_to_stop = exec.StopOptions { grace: 5s, read_after: 200ms }

const progress_interval = 1m

// Why a sitting ended.
pub type Stop =
  | finished
  | out_of_time
  | halted
  | signaled(SignalKind)
  | output_closed
  | cannot_start(Text)
  | cannot_check(Text)
  | cannot_record(journal.Problem)

type Child = command(item: Text) | check

// A command that's running, with its error message so far.
data Running { turn: Turn, finder: Finder = Finder.new() }

type Sitting {
  plan: Plan,
  journal: Journal,
  schedule: Schedule = Schedule.new(),
  streak: Streak,
  watch: Watch,
  commands: Children<Child>,
  running: Map<Text, Running> = Map(),
  running_check: RunningCheck? = none,
  // There's none if the output is a terminal or a file, which commands write to themselves.
  relay: Relay?,
  is_output_closed: Bool = false,
  outbox: Outbox,
  // The items whose errors aren't being read, until the outbox has room.
  paused: List<Text> = [],
  // Once this is set no command starts, and the loop only waits for those that are running.
  stop: Stop? = none,
  // When the time allowance ends.
  deadline: MonotonicTime,
  // When the commands that are still running will be stopped, or none once they have been.
  cutoff: MonotonicTime?,
  progress_shown_at: MonotonicTime,
}
  claim @streak.limit == @plan.halt_after
  claim every item, command in @running { command.turn.item == item }
  claim (@watch.service is :unwatched) == (@plan.check is none)
  // A sitting that has found its output closed is stopping, and doesn't forget why.
  claim not @is_output_closed or @stop is not none
  claim every method { @is_output_closed or not old @is_output_closed }
  // A sitting that has begun to stop never goes back to work, and only a signal changes its reason.
  claim every method {
    old @stop is none or @stop == old @stop or @stop is some(:signaled(_))
  }

  claim every method { @plan == old @plan and @deadline == old @deadline }
  claim every method {
    identical(@journal.ledger.listed, (old @journal).ledger.listed)
  }

// Works through the job's list, with an allowance that counts from `began`. Returns why it stopped,
// and hands the journal back.
pub fn run(take job: Journal, plan: Plan, began: MonotonicTime) -> (Stop, Journal) {
  // No command starts once too many items have failed in a row, or the sitting has a reason to
  // stop.
  claim before Sitting.launch(current, _) {
    current.stop is none and not (0 < plan.halt_after <= current.streak.items.size)
  }

  claim before Sitting.launch(current, _) { not current.is_output_closed }

  // Commands are started only on items of the list that the sitting was given.
  claim before Sitting.launch(_, turn) { (old job).ledger.listed.has(turn.item) }

  // It records nothing that the user has to ask for.
  claim before Journal.record(_, event) {
    not event.is_takeover() and event is not :redo(_, _) | :marked_done(_, _)
  }

  // With a check, none starts unless the service is up and no attempt is waiting to be judged.
  claim before Sitting.launch(current, _) {
    current.plan.check is none
      or (current.watch.service is :up and current.watch.waiting.is_empty())
  }

  claim before Sitting.stop_for(current, reason) {
    reason is not :halted or 0 < plan.halt_after <= current.streak.items.size
  }

  // There's one way into the count of failures, and one into the schedule, apart from being put
  // back.
  claim never uses Streak.note except [Sitting.settle]
  claim never uses Schedule.add_retry except [Sitting.add_to_schedule]
  claim never uses Schedule.add_untried except [Sitting.add_to_schedule]
  claim never uses Schedule.put_back except [Sitting.start, Sitting.settle]

  // Every start goes by the plan and the deadline that the sitting was given.
  claim before Sitting.start(current, _, _) {
    current.plan == plan and current.deadline == began + plan.allowance
  }

  deadline = began + plan.allowance
  cutoff = deadline + plan.grace
  var sitting = Sitting {
    plan,
    journal: job,
    streak: Streak.new(plan.halt_after),
    watch: Watch.new(plan.check is not none),
    commands: Children<Child>.new(0),
    relay: open_relay(),
    outbox: open_outbox(:error),
    deadline,
    cutoff,
    progress_shown_at: Clock.monotonic(),
  }

  for item in sitting.journal.ledger.listed.keys() {
    _ = sitting.add_to_schedule(item, Clock.now(), Clock.monotonic())
  }

  sockets.receive_signals([:int, :term, :hup], signals => sitting.work(signals))
  if edit sitting.relay is some(output) { output.flush() }
  sitting.heed_closed_output()
  sitting.outbox.flush()
  (sitting.why_it_ended(), take sitting.journal)
}

fn open_outbox(stream: exec.Stream) -> Outbox {
  Outbox.new(stream, if Exec.standard_stream(stream) is :ok(conn) { conn } else { none })
}

fn open_relay() -> Relay? {
  if not relay.is_needed() { return none }

  // With no descriptors left for this, the first command won't start either.
  :ok(reading_end, writing_end) = Exec.pipe() else return none
  Relay.new(reading_end, writing_end, open_outbox(:output))
}

// A halt lets commands run on, and one of them may then find the output closed.
fn Sitting.why_it_ended(self) -> Stop {
  if @is_output_closed and @stop is some(:halted) { return :output_closed }
  @stop else if @schedule.next_due() is none { :finished } else { :out_of_time }
}

// A long streak of failures goes unheeded only while there's nothing to start.
spec fn Sitting.heeds_streak(self) -> Bool {
  not @streak.is_too_long() or @stop is not none or @schedule.next_due() is none
}

fn Sitting.work(edit self, signals: SignalQueue) {
  // A print that waits for its reader would keep commands from being stopped in time.
  claim never uses Log except [Journal.record, Outbox.send]
  claim never uses Console except [Outbox.send]
  claim never uses Stdout except [Outbox.send]

  claim before Sitting.start(current, _, _) {
    current.plan == old @plan and current.deadline == old @deadline
  }

  claim before Sitting.launch(_, launched) { (old @journal).ledger.listed.has(launched.item) }

  // Only a check's result changes what's known about the service.
  claim never uses Watch.new
  claim never uses Watch.end_check except [Sitting.finish_check]

  loop {
    invariant if (old self).heeds_streak() { @heeds_streak() }
    invariant @plan == old @plan and @deadline == old @deadline
    invariant identical(@journal.ledger.listed, (old @journal).ledger.listed)

    @start_check(signals)
    @start_next(signals)
    @stop_overdue_commands()
    @stop_overdue_check()
    (next_start, next_check) = (@next_start(), @next_check(Clock.monotonic()))
    if @child_count() == 0 and next_start is none and next_check is none { break }
    @show_progress()
    @wait(signals, next_start, next_check)
  }

  // No check will judge these now, so their failures stand.
  for attempt in @watch.take_unjudged() { @settle(attempt) }
  @check_for_signal(signals)
}

fn Sitting.child_count(self) -> Int {
  @running.size + if @running_check is none { 0 } else { 1 }
}

// Returns how long the item has to wait, or none if it isn't to run. `now` and `from` are the same
// time, on the two clocks.
fn Sitting.add_to_schedule(edit self, item: Str, now: Moment, from: MonotonicTime) -> Duration? {
  // An item that's to run is offered once the rest of its delay has passed, and no sooner.
  claim (result is not none) == @plan.policy.should_run(@journal.ledger.entry(item))
  claim if result is some(wait) {
    wait == @plan.policy.wait_left(@journal.ledger.entry(item), now)
  }

  claim if result is not none { @schedule.offers(item, MonotonicTime.distant_future()) }
  claim every other: Text, at: MonotonicTime {
    if @schedule.offers(other, at) and not (old @schedule).offers(other, at) {
      other == item and result is some(wait) and (wait == 0s or from + wait <= at)
    }
  }

  entry = @journal.ledger.entry(item)
  if not @plan.policy.should_run(entry) { return none }
  wait = @plan.policy.wait_left(entry, now)
  if entry.attempts() == 0 {
    @schedule.add_untried(item)
  } else {
    @schedule.add_retry(item, from + wait)
  }

  wait
}

fn Sitting.may_start(self, at: MonotonicTime) -> Bool {
  claim if result { at < @deadline and @stop is none and @watch.is_clear() }

  @stop is none and @watch.is_clear() and @running.size < @plan.max_running and at < @deadline
}

// When another command can start, unless that depends on one that's running.
fn Sitting.next_start(self) -> MonotonicTime? {
  at = max(try @schedule.next_due(), Clock.monotonic())
  if @may_start(at) { at } else { none }
}

// Starts one command at most, so that the loop sees to those that are running between starts.
fn Sitting.start_next(edit self, signals: SignalQueue) {
  claim before Sitting.start(_, _, _) { last Sitting.may_start returned true }

  claim if (old self).heeds_streak() { @heeds_streak() }

  // Only an item that the schedule says is due is started.
  claim before Sitting.start(_, turn, _) {
    last Schedule.take_due(_, now) returned due
      and due == turn
      and last Clock.monotonic returned now
  }

  @check_for_signal(signals)
  now = Clock.monotonic()
  if @is_backed_up() or not @may_start(now) { return }
  turn = @schedule.take_due(now) else return
  @start(turn, signals) catch problem { @stop_for(:cannot_record(problem)) }
}

fn Sitting.start(edit self, turn: Turn, signals: SignalQueue) {
  // A command starts only after its attempt is in the journal, which the ledger has to allow.
  claim before exec.start(_, _) {
    any Journal.record(_, event) returned _ {
      event is :started(recorded, _, is_safe_to_repeat)
        and recorded == turn.item
        and is_safe_to_repeat == (old @plan).policy.is_safe_to_repeat
    }
  }

  claim exec.start.calls.size <= 1
  claim before Journal.record(_, event) {
    not event.is_takeover() and event is not :redo(_, _) | :marked_done(_, _)
  }

  claim before Sitting.launch(_, launched) { (old @journal).ledger.listed.has(launched.item) }

  // It doesn't start if time was up, or the sitting was stopping, once the attempt had been saved.
  claim before exec.start(_, _) {
    old @stop is none
      and after Journal.record(_, _) returned _ {
        any Clock.monotonic returned now { now < old @deadline }
      }
  }

  claim before exec.start(_, _) {
    after Journal.record(_, _) returned _ { last SignalQueue.next returned none }
  }

  // By then, the sitting has also looked again at the commands that are running.
  claim before exec.start(_, _) { Children.wait called }
  claim before Journal.record(_, event) {
    event is not :started(_, _, _) or Children.wait never called
  }

  claim if (old self).heeds_streak() { @heeds_streak() }

  @journal.record(:started(turn.item, Clock.now(), @plan.policy.is_safe_to_repeat))

  // A busy disk can take many seconds over that.
  @catch_up()
  if @streak.is_too_long() { @stop_for(:halted) }
  @check_for_signal(signals)
  if not @may_start(Clock.monotonic()) {
    @journal.record(:ended(turn.item, Ending { at: Clock.now(), exit: :not_started }, false))
    @schedule.put_back(turn)
    return
  }

  @launch(turn)
}

fn Sitting.launch(edit self, turn: Turn) {
  claim before exec.start(command, _) {
    identical(command, exec.any_command(items.command_for((old @plan).template, turn.item)))
  }

  item = turn.item

  // The command gets a session of its own, so Ctrl-C doesn't cut it off. If this program dies,
  // the command and all that it started are killed, so none of them overlaps the next sitting.
  options = exec.Start {
    output: if @relay is some(output) { :conn(output.inlet()) } else { :inherit },
    input_permit: exec.any_input(),  // Any Conn needs this, though that one can only be written to.
    error: :pipe,
    group: :tree_until_exit,
  }

  started = exec.start(exec.any_command(items.command_for(@plan.template, item)), options)
  if not @commands.add(:command(item), started, @plan.timeout, how_to_stop) {
    panic("the ledger never starts an item that's running")
  }

  @running[item] = Running { turn }
}

// The first reason is the one that's reported, unless there's a signal.
fn Sitting.stop_for(edit self, take reason: Stop) {
  if @stop is not none { return }
  @stop = reason
  if edit @running_check is some(check) { check.cutoff = Clock.monotonic() + @plan.grace }
}

fn Sitting.stop_overdue_commands(edit self) {
  // No command is stopped before its grace is over.
  claim before Children.stop(_, _) {
    any Clock.monotonic returned now { old @cutoff is some(cutoff) and cutoff <= now }
  }

  claim before Children.stop(_, _) { Children.wait called }

  if @cutoff is some(cutoff) and cutoff <= Clock.monotonic() {
    @catch_up()  // To stop a command that has exited would lose its result.
    for item, _ in @running { @commands.stop(:command(item)) }
    @stop_check()
    @cutoff = none
  }
}

fn Sitting.check_for_signal(edit self, signals: SignalQueue) {
  if signals.next(wait: 0s) is some(signal) { @handle_signal(signal) }
}

// A signal ends the allowance early, and a second Ctrl-C ends the grace period too.
fn Sitting.handle_signal(edit self, signal: SignalKind) {
  claim @stop is some(:signaled(_))

  // The first signal leaves running commands their grace, but no longer than they had.
  claim if old @stop is not some(:signaled(_)) and old @cutoff is some(earlier) {
    any Clock.monotonic returned now { @cutoff == min(earlier, now + @plan.grace) }
  }

  // After that, only Ctrl-C makes a difference.
  claim if old @stop is some(:signaled(_)) and signal is not :int { identical(self, old self) }

  is_repeat = @stop is some(:signaled(_))
  if is_repeat and signal is not :int { return }
  @stop = :signaled(signal)
  cutoff = @cutoff else return
  now = Clock.monotonic()
  @cutoff = min(cutoff, if is_repeat { now } else { now + @plan.grace })
  if not is_repeat and not @running.is_empty() {
    @outbox.say("waiting for {@running.size} running. Ctrl-C now would leave them uncertain")
  } else if not is_repeat and @running_check is not none {
    @outbox.say("waiting for the check. Ctrl-C now would stop it")
  }
}

// No command starts ahead of the output's reader, or many done items' output could be lost.
fn Sitting.is_backed_up(self) -> Bool { @outbox.is_full() or @relay?.is_backed_up() == true }

fn Sitting.pass_on_output(edit self) {
  if edit @relay is some(output) { output.pass_on() }
  @heed_closed_output()
}

fn Sitting.heed_closed_output(edit self) {
  claim @is_output_closed == (old @is_output_closed or @relay?.is_closed() == true)

  if @is_output_closed or @relay?.is_closed() != true { return }
  @stop_for(:output_closed)
  @is_output_closed = true
  @cutoff = @cutoff.map(cutoff => min(cutoff, Clock.monotonic() + @plan.grace))
  @outbox.say("the output was closed, so nothing more will start")
}

fn Sitting.show_progress(edit self) {
  if Clock.monotonic() - @progress_shown_at < progress_interval { return }
  @outbox.say("so far, {report.summary(@journal.ledger.counts())}")
  @progress_shown_at = Clock.monotonic()
}

fn Sitting.wait(
  edit self,
  signals: SignalQueue,
  next_start: MonotonicTime?,
  next_check: MonotonicTime?,
) {
  if not @outbox.is_full() {
    for item in replace(edit @paused, []) { @commands.pause(:command(item), :error, false) }
  }

  // A start that's held back by a slow reader can only wait until the deadline.
  start_at = if @is_backed_up() { next_start.map(_ => @deadline) } else { next_start }
  wake_at = [start_at, next_check, @cutoff, @running_check?.cutoff].filter_map(at => at).min()
  patience = max((wake_at else MonotonicTime.distant_future()) - Clock.monotonic(), 0s)
  (_, _, _, received) = tasks.race(
    () => @commands.wait(),
    () => if @relay is some(output) { output.wait() } else { _ = tasks.sleep(forever) },
    () => @outbox.wait(),
    () => signals.next(wait: patience),
  )
  if received is some(signal) { @handle_signal(signal) }
  @outbox.send()
  @handle_events()
}

// Records the end of every command that has ended, including those that end meanwhile.
fn Sitting.catch_up(edit self) {
  claim if (old self).heeds_streak() { @heeds_streak() }

  loop {
    invariant if (old self).heeds_streak() { @heeds_streak() }

    count = @child_count()
    tasks.limit_waits(0s, () => @commands.wait())
    @handle_events()
    if @child_count() == count { return }
  }
}

fn Sitting.handle_events(edit self) {
  // What a command printed is passed on before its end is judged, since it may have been cut off.
  claim before Sitting.finish(_, _, _) { Sitting.pass_on_output called }
  claim if (old self).heeds_streak() { @heeds_streak() }

  @pass_on_output()
  var check_status: exec.ExitStatus? = none
  while @commands.next() is some(event) {
    invariant if (old self).heeds_streak() { @heeds_streak() }

    match event {
      :error(:command(item), chunk) => {
        @outbox.add(chunk)
        if @outbox.is_full() {
          @commands.pause(:command(item), :error, true)
          @paused.push(item)
        }

        edit command = @running.get(item) else panic("only a running command has events")
        command.finder.add(chunk)
      }
      :error(:check, chunk) => {
        edit check = @running_check else panic("only a running check has events")
        check.finder.add(chunk)
      }
      :exited(:command(item), result) => @finish(item, result.status)
      :exited(:check, result) => check_status = result.status
      :output(_, _) | :writable(_) => {}
    }
  }

  // The check comes last. If it ends an outage, those commands may well have ended during that.
  if check_status is some(status) { @finish_check(status) }
}

fn Sitting.finish(edit self, item: Str, status: exec.ExitStatus) {
  // An attempt's end is recorded at once. It's then settled, or else waits for a check.
  claim Sitting.record_end(_, item, status).calls.size == 1
  claim after Sitting.record_end(_, _, _) returned some(attempt) {
    Sitting.settle(_, attempt) called or Watch.add(_, attempt) called
  }

  // With a check, only an outage lets anything but a success be settled without waiting.
  claim before Sitting.settle(_, _) {
    (old @watch).service is :unwatched | :down(_) or status is :exited(0)
  }

  claim if (old self).heeds_streak() { @heeds_streak() }

  // A retry that's scheduled now is for a whole delay after this ending.
  claim before Schedule.add_retry(_, retried, due) {
    retried == item
      and (exit_of(status) is :not_started
        or any Clock.monotonic returned now {
          due
            == now
              + (old @plan).policy.delay_after((old @journal).ledger.entry(item).attempts() + 1)
        })
  }

  claim exit_of(status) is :not_started or Schedule.add_untried never called

  attempt = @record_end(item, status) else return
  if @watch.must_wait(attempt.ending.exit) { @watch.add(attempt) } else { @settle(attempt) }
}

// Once the output is closed, nobody can tell a failure from work that was cut off.
fn Sitting.exit_for(self, status: exec.ExitStatus) -> Exit {
  claim if @is_output_closed and not never_ran(status) and status is not :exited(0) {
    result.is_interruption()
  } else {
    result == exit_of(status)
  }

  exit = exit_of(status)
  if @is_output_closed and exit is :code(code) and exit.is_failure() {
    :cut_off(code)
  } else {
    exit
  }
}

// Returns none if the journal can't be written.
fn Sitting.record_end(edit self, item: Str, status: exec.ExitStatus) -> Attempt? {
  // What's recorded is how this item's command ended, and the policy's verdict on that.
  claim before Journal.record(_, event) {
    event is :ended(recorded, ending, will_retry) | :held(recorded, ending, will_retry)
      and recorded == item
      and ending.exit == (old self).exit_for(status)
      and will_retry
        == (old @plan).policy.will_retry(ending, (old @journal).ledger.entry(item).attempts())
      and (event is :held(_, _, _)) == ((old @plan).check is not none and ending.exit.is_failure())
  }

  claim Journal.record.calls.size == 1
  claim (result is not none) == (Journal.record returned _)
  claim if result is some(attempt) { is_attempt(attempt, old self, item, status) }
  claim if (old self).heeds_streak() { @heeds_streak() }

  Running { turn, finder } =
    @running.swap_remove(item) else panic("only a running command has events")
  if why_unstartable(status) is some(reason) { @stop_for(:cannot_start(reason)) }

  ending = Ending { at: Clock.now(), exit: @exit_for(status), message: finder.finish() }
  earlier_failure = failures.readings_of(@journal.ledger, item)
  will_retry = @plan.policy.will_retry(ending, @journal.ledger.entry(item).attempts())
  event: Event = if @plan.check is not none and ending.exit.is_failure() {
    :held(item, ending, will_retry)
  } else {
    :ended(item, ending, will_retry)
  }

  @journal.record(event) catch problem {
    @outbox.say("{item}: {report.exit_text(ending.exit)}, but that couldn't be recorded")
    @stop_for(:cannot_record(problem))
    return none
  }

  Attempt { turn, ending, ended_at: Clock.monotonic(), earlier_failure }
}

// Whether this is the attempt that had been running in `earlier`, and has just ended in this way.
spec fn is_attempt(attempt: Attempt, earlier: Sitting, item: Str, status: exec.ExitStatus) -> Bool {
  attempt.turn.item == item
    and attempt.ending.exit == earlier.exit_for(status)
    and attempt.earlier_failure?.exit == earlier.journal.ledger.entry(item).last?.exit
    and (any Clock.monotonic returned now { attempt.ended_at == now })
    and any Journal.record(_, event) returned _ {
      event is :ended(_, ending, _) | :held(_, ending, _) and ending == attempt.ending
    }
}

// Whether a failure of this item's would be excused now.
fn Sitting.excuses(self, item: Str) -> Bool {
  claim result == (@watch.service is :down(_) and @journal.ledger.entry(item).excuses() < 3)

  @watch.service is :down(_) and @journal.ledger.entry(item).has_excuses_left()
}

// Acts on an attempt that has been judged, or isn't going to be.
fn Sitting.settle(edit self, attempt: Attempt) {
  spec subject = attempt.turn.item
  spec exit = attempt.ending.exit

  // A held failure is excused in an outage, if its item has excuses left, and otherwise stands.
  claim before Journal.record(_, event) {
    event is :excused(recorded, _) | :upheld(recorded)
      and recorded == subject
      and (event is :excused(_, _)) == (old self).excuses(subject)
  }

  claim (Journal.record called) == ((old @journal).ledger.entry(subject).held is not none)

  // Neither that nor an interruption in its place counts toward a halt.
  claim if exit is not :code(0) and (old self).excuses(subject) { identical(@streak, old @streak) }

  // Any other failure counts if it's the item's first or has a different exit, unless the sitting
  // stopped the command or couldn't start it.
  claim if exit is not :code(0) | :stopped | :not_started
      and not (old self).excuses(subject)
      and attempt.earlier_failure?.exit != exit
      and not Journal.record failed {
    @streak.items.has(subject)
  }

  // A success starts the count again, and nothing else lowers it or adds another item.
  claim if exit is :code(0) and not Journal.record failed { @streak.items.is_empty() }
  claim if exit is not :code(0) {
    every other: Text {
      other == subject or @streak.items.has(other) == (old @streak).items.has(other)
    }
  }

  // It halts at the user's limit, and not before.
  claim if (old self).heeds_streak() { @heeds_streak() }
  claim if @stop is some(:halted) and old @stop is none { 0 < @streak.limit <= @streak.items.size }

  // An excused item gets its old place back. Any other's delay counts from when its attempt ended.
  claim before Schedule.put_back(_, turn) {
    turn == attempt.turn and any Journal.record(_, event) returned _ { event is :excused(_, _) }
  }

  claim before Sitting.add_to_schedule(_, retried, now, from) {
    retried == subject and now == attempt.ending.at and from == attempt.ended_at
  }

  Attempt { turn, ending, ended_at, earlier_failure } = attempt
  item = turn.item
  (is_held, is_spared) = (@journal.ledger.entry(item).held is not none, @excuses(item))
  if is_held {
    @journal.record(
      if is_spared { :excused(item, Clock.now()) } else { :upheld(item) }
    ) catch problem {
      @outbox.say("{item}: {report.exit_text(ending.exit)}, but its verdict couldn't be recorded")
      return @stop_for(:cannot_record(problem))
    }
  }

  if ending.exit is :code(0) {
    @streak.note(item, earlier_failure, none)
  } else if not is_spared and ending.exit is not :stopped | :not_started {
    @streak.note(item, earlier_failure, failures.Readings.new(ending, item))
  }

  verdict = if is_held and is_spared {
    @schedule.put_back(turn)
    "excused"
  } else if @add_to_schedule(item, ending.at, ended_at) is some(delay) {
    "retry in {delay}"
  } else {
    @journal.ledger.state(item).name
  }

  if @streak.is_too_long() and @schedule.next_due() is not none { @stop_for(:halted) }
  if ending.exit is :code(0) | :not_started { return }
  @outbox.say("{item}: {verdict} ({report.exit_text(ending.exit)})")
}

// The statuses after which std/exec promises that no command ran.
spec fn never_ran(status: exec.ExitStatus) -> Bool {
  status is :not_runnable | :failed(_) and status is not :failed(:busy | :canceled | :other)
}

fn exit_of(status: exec.ExitStatus) -> Exit {
  // Only a command that exited with 0 can make its item done.
  claim (result is :code(0)) == (status is :exited(0))
  claim if status is :exited(code) { result == :code(code) }

  // A command that may have run, and gave no exit code, was interrupted.
  claim if status is not :exited(_) { result.is_interruption() == not never_ran(status) }

  // An attempt is free only if nothing ran, through no fault of the item's.
  claim (result is :not_started) == (never_ran(status) and status is not :failed(:too_large))

  match status {
    :exited(code) => :code(code)
    :killed(signal) => :signal(signal)
    :timed_out => :timed_out
    :canceled => :stopped
    :needs_terminal | :too_large => :lost
    :failed(:too_large) => :too_long
    // After these three, the command may have run before it was killed.
    :failed(:busy | :canceled | :other) => :lost
    :failed(_) | :not_runnable => :not_started
  }
}

// Returns the reason if the next item's command would be unlikely to start either.
fn why_unstartable(status: exec.ExitStatus) -> Text? {
  match status {
    :not_runnable => "it isn't a program, or a script that begins with #!"
    :failed(:too_large) => none
    :failed(reason) => "{reason}"
    else => none
  }
}
