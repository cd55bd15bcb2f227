// One sitting: the loop that starts commands, and waits for them to end. Its parts take an attempt
// from its start to its verdict, and see to checks, to stopping and to output.
part sitting/starting, sitting/recording, sitting/judging
part sitting/checking, sitting/stopping, sitting/output

import children { Children }
import exec
import sockets { SignalQueue }
import tasks
import unix { SignalKind }
import ./failures
import ./finder { Finder }
import ./items { Template }
import ./journal { Journal }
import ./ledger { Ending, Event, Exit }
import ./outbox { Outbox }
import ./relay { Relay }
import ./report
import ./retry
import ./schedule { Schedule, Turn }
import ./shutdown { Shutdown, Stop }
import ./streak { Streak }
import ./watch { Attempt, Check, Watch }

pub data Plan {
  template: Template,
  max_running: Int,
  policy: retry.Policy,
  allowance: Duration,
  grace: Duration,
  timeout: Duration,
  halt_after: Int,
  check: Check?,
}

// A command that's stopped gets SIGTERM, and SIGKILL 5 seconds later. One that has exited isn't
// kept waiting by a process that it left behind.
const how_to_stop = exec.StopOptions { grace: 5s, read_after: 200ms }

const progress_interval = 1m

type Child = command(item: Text) | check

// A command that's running, with its error message so far.
data Running { turn: Turn, finder: Finder = Finder.new() }

type Sitting {
  plan: Plan,
  journal: Journal,
  schedule: Schedule = Schedule.new(),
  streak: Streak,
  watch: Watch,
  commands: Children<Child>,
  running: Map<Text, Running> = Map(),
  running_check: RunningCheck? = none,
  // There's none if the output is a terminal or a file, which commands write to themselves.
  relay: Relay?,
  outbox: Outbox,
  // The items whose errors aren't being read, until the outbox has room.
  paused: List<Text> = [],
  shutdown: Shutdown,
  // When the time allowance ends.
  deadline: MonotonicTime,
  progress_shown_at: MonotonicTime,
}
  claim @streak.limit == @plan.halt_after and @shutdown.grace == @plan.grace
  claim every item, command in @running { command.turn.item == item }
  claim (@watch.service is :unwatched) == (@plan.check is none)
  // A sitting that has found its output closed is stopping, and doesn't forget why.
  claim not @is_output_closed() or @shutdown.reason is not none
  claim every method { @is_output_closed() or not (old self).is_output_closed() }
  claim every method { stays_stopping(old @shutdown.reason, @shutdown.reason) }
  claim every method { @plan == old @plan and @deadline == old @deadline }
  claim every method {
    identical(@journal.ledger.listed, (old @journal).ledger.listed)
  }

// A sitting that has begun to stop never goes back to work. Only a signal changes its reason, or a
// closed output after a halt.
spec fn stays_stopping(earlier: Stop?, later: Stop?) -> Bool {
  earlier is none
    or later == earlier
    or later is some(:signaled(_))
    or (earlier is some(:halted) and later is some(:output_closed))
}

// Works through the job's list, with an allowance that counts from `began`. Returns why it stopped,
// and hands the journal back.
pub fn run(take job: Journal, plan: Plan, began: MonotonicTime) -> (Stop, Journal) {
  // No command starts once too many items have failed in a row, or the sitting has a reason to
  // stop.
  claim before Sitting.launch(current, _) {
    current.shutdown.reason is none and not (0 < plan.halt_after <= current.streak.items.size)
  }

  claim before Sitting.launch(current, _) { not current.is_output_closed() }

  // Commands are started only on items of the list that the sitting was given.
  claim before Sitting.launch(_, turn) { (old job).ledger.listed.has(turn.item) }

  // It records nothing that the user has to ask for.
  claim before Journal.record(_, event) {
    not event.is_takeover() and event is not :redo(_, _) | :marked_done(_, _)
  }

  // With a check, none starts unless the service is up and no attempt is waiting to be judged.
  claim before Sitting.launch(current, _) {
    current.plan.check is none
      or (current.watch.service is :up and current.watch.waiting.is_empty())
  }

  claim before Sitting.stop_for(current, reason) {
    reason is not :halted or 0 < plan.halt_after <= current.streak.items.size
  }

  claim never uses Shutdown.stop_for except [Sitting.stop_for, stop_for_closed_output]

  // There's one way into the count of failures, and one into the schedule, apart from being put
  // back.
  claim never uses Streak.note except [Sitting.settle]
  claim never uses Schedule.add_retry except [Sitting.add_to_schedule]
  claim never uses Schedule.add_untried except [Sitting.add_to_schedule]
  claim never uses Schedule.put_back except [Sitting.start, Sitting.settle]

  // Every start goes by the plan and the deadline that the sitting was given.
  claim before Sitting.start(current, _, _) {
    current.plan == plan and current.deadline == began + plan.allowance
  }

  deadline = began + plan.allowance
  shutdown = Shutdown.new(deadline, plan.grace)
  var sitting = Sitting {
    plan,
    journal: job,
    streak: Streak.new(plan.halt_after),
    watch: Watch.new(plan.check is not none),
    commands: Children<Child>.new(0),
    relay: open_relay(),
    outbox: open_outbox(:error),
    shutdown,
    deadline,
    progress_shown_at: Clock.monotonic(),
  }

  for item in sitting.journal.ledger.listed.keys() {
    _ = sitting.add_to_schedule(item, Clock.now(), Clock.monotonic())
  }

  sockets.receive_signals([:int, :term, :hup], signals => sitting.work(signals))
  sitting.flush_output()
  sitting.outbox.flush()
  (sitting.why_it_ended(), take sitting.journal)
}

// A long streak of failures goes unheeded only while there's nothing to start.
spec fn Sitting.heeds_streak(self) -> Bool {
  not @streak.is_too_long() or @shutdown.reason is not none or @schedule.next_due() is none
}

// This carries what `start` has made sure of up to the claims on `run`.
spec fn Sitting.is_free_to_launch(self) -> Bool {
  @shutdown.reason is none
    and not @is_output_closed()
    and (@plan.check is none or (@watch.service is :up and @watch.waiting.is_empty()))
    and not (0 < @plan.halt_after <= @streak.items.size)
}

// This does the same for the reason to halt.
spec fn Sitting.may_stop_for(self, reason: Stop, plan: Plan) -> Bool {
  reason is not :halted or 0 < plan.halt_after <= @streak.items.size
}

fn Sitting.work(edit self, signals: SignalQueue) {
  // A print that waits for its reader would keep commands from being stopped in time.
  claim never uses Log except [Journal.record, Outbox.send]
  claim never uses Console except [Outbox.send]
  claim never uses Stdout except [Outbox.send]

  claim before Sitting.start(current, _, _) {
    current.plan == old @plan and current.deadline == old @deadline
  }

  claim before Sitting.launch(_, launched) { (old @journal).ledger.listed.has(launched.item) }

  claim before Sitting.launch(current, _) {
    current.is_free_to_launch() and current.plan == old @plan
  }

  claim before Sitting.stop_for(current, reason) { current.may_stop_for(reason, old @plan) }

  // Only a check's result changes what's known about the service.
  claim never uses Watch.new
  claim never uses Watch.end_check except [Sitting.finish_check]

  loop {
    invariant if (old self).heeds_streak() { @heeds_streak() }
    invariant stays_stopping(old @shutdown.reason, @shutdown.reason)
    invariant @is_output_closed() or not (old self).is_output_closed()
    invariant @plan == old @plan and @deadline == old @deadline
    invariant identical(@journal.ledger.listed, (old @journal).ledger.listed)

    @start_check(signals)
    @start_next(signals)
    @stop_overdue_commands()
    @stop_overdue_check()
    (next_start, next_check) = (@next_start(), @next_check(Clock.monotonic()))
    if @child_count() == 0 and next_start is none and next_check is none { break }
    @show_progress()
    @wait(signals, next_start, next_check)
  }

  // No check will judge these now, so their failures stand.
  for attempt in @watch.take_unjudged() { @settle(attempt) }
  @check_for_signal(signals)
}

fn Sitting.child_count(self) -> Int {
  @running.size + if @running_check is none { 0 } else { 1 }
}

fn Sitting.show_progress(edit self) {
  if Clock.monotonic() - @progress_shown_at < progress_interval { return }
  @outbox.say("so far, {report.summary(@journal.ledger.counts())}")
  @progress_shown_at = Clock.monotonic()
}

fn Sitting.wait(
  edit self,
  signals: SignalQueue,
  next_start: MonotonicTime?,
  next_check: MonotonicTime?,
) {
  claim if (old self).heeds_streak() { @heeds_streak() }

  if not @outbox.is_full() {
    for item in replace(edit @paused, []) { @commands.pause(:command(item), :error, false) }
  }

  // A start that's held back by a slow reader can only wait until the deadline.
  start_at = if @is_backed_up() { next_start.map(_ => @deadline) } else { next_start }
  wake_at =
    [start_at, next_check, @shutdown.cutoff, @shutdown.check_cutoff].filter_map(at => at).min()
  patience = max((wake_at else MonotonicTime.distant_future()) - Clock.monotonic(), 0s)
  (_, _, _, received) = tasks.race(
    () => @commands.wait(),
    () => if @relay is some(output) { output.wait() } else { _ = tasks.sleep(forever) },
    () => @outbox.wait(),
    () => signals.next(wait: patience),
  )
  if received is some(signal) { @handle_signal(signal) }
  @outbox.send()
  @handle_events()
}

// Records the end of every command that has ended, including those that end meanwhile.
fn Sitting.catch_up(edit self) {
  claim before Sitting.stop_for(current, reason) { current.may_stop_for(reason, old @plan) }
  claim if (old self).heeds_streak() { @heeds_streak() }

  loop {
    invariant if (old self).heeds_streak() { @heeds_streak() }

    count = @child_count()
    tasks.limit_waits(0s, () => @commands.wait())
    @handle_events()
    if @child_count() == count { return }
  }
}

fn Sitting.handle_events(edit self) {
  // What a command printed is passed on before its end is judged, since it may have been cut off.
  claim before Sitting.finish(_, _, _) { Sitting.pass_on_output called }
  claim before Sitting.stop_for(current, reason) { current.may_stop_for(reason, old @plan) }
  claim if (old self).heeds_streak() { @heeds_streak() }

  @pass_on_output()
  var check_status: exec.ExitStatus? = none
  while @commands.next() is some(event) {
    invariant if (old self).heeds_streak() { @heeds_streak() }

    match event {
      :error(:command(item), chunk) => {
        @outbox.add(chunk)
        if @outbox.is_full() {
          @commands.pause(:command(item), :error, true)
          @paused.push(item)
        }

        edit command = @running.get(item) else panic("only a running command has events")
        command.finder.add(chunk)
      }
      :error(:check, chunk) => {
        edit check = @running_check else panic("only a running check has events")
        check.finder.add(chunk)
      }
      :exited(:command(item), result) => @finish(item, result.status)
      :exited(:check, result) => check_status = result.status
      :output(_, _) | :writable(_) => {}
    }
  }

  // The check comes last. If it ends an outage, those commands may well have ended during that.
  if check_status is some(status) { @finish_check(status) }
}
