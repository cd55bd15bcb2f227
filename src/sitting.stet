// One sitting: the loop that starts commands, and journals how each one ended.
import children { Children }
import exec
import tasks
import ./items { Template }
import ./journal { Journal }
import ./ledger { Ending, Exit }
import ./report
import ./retry
import ./schedule { Schedule }

pub data Plan { template: Template, max_running: Int, policy: retry.Policy }

// Why a sitting ended.
pub type Stop = finished | cannot_start(Text) | cannot_record(journal.Problem)

type Sitting {
  plan: Plan,
  journal: Journal,
  schedule: Schedule = Schedule.new(),
  commands: Children<Text>,
  running: Set<Text> = Set(),
  // Once this is set no command starts, and the loop only waits for those that are running.
  stop: Stop? = none,
}

// Works through the job's list. Returns why it stopped, and hands the journal back.
pub fn run(take job: Journal, plan: Plan) -> (Stop, Journal) {
  var sitting = Sitting { plan, journal: job, commands: Children<Text>.new(0) }
  for item in sitting.journal.ledger.listed.keys() {
    _ = sitting.add_to_schedule(item, Clock.now())
  }

  loop {
    sitting.start_commands()
    if sitting.running.is_empty() and sitting.next_start() is none { break }
    sitting.wait()
  }

  (sitting.stop else :finished, take sitting.journal)
}

// Returns how long the item has to wait, or none if it isn't to run.
fn Sitting.add_to_schedule(edit self, item: Str, now: Moment) -> Duration? {
  entry = @journal.ledger.entry(item)
  if not entry.may_start(false) { return none }
  wait = @plan.policy.wait_left(entry, now)
  if entry.attempts == 0 {
    @schedule.add_untried(item)
  } else {
    @schedule.add_retry(item, Clock.monotonic() + wait)
  }

  wait
}

fn Sitting.has_room(self) -> Bool { @stop is none and @running.size < @plan.max_running }

// When another command can start, unless that depends on one that's running.
fn Sitting.next_start(self) -> MonotonicTime? {
  if @has_room() { @schedule.next_due() } else { none }
}

fn Sitting.start_commands(edit self) {
  while @has_room() {
    item = @schedule.take_due(Clock.monotonic()) else return
    @start(item) catch problem { @stop = :cannot_record(problem) }
  }
}

fn Sitting.start(edit self, item: Str) {
  @journal.record(:started(item, Clock.now(), false))

  // The command gets a session of its own, so Ctrl-C doesn't cut it off. If this program dies,
  // the command and all that it started are killed, so none of them overlaps the next sitting.
  options = exec.Start { output: :inherit, error: :inherit, group: :tree_until_exit }
  started = exec.start(exec.any_command(items.command_for(@plan.template, item)), options)
  if not @commands.add(item, started) { panic("the ledger never starts an item that's running") }
  @running.add(item)
}

fn Sitting.wait(edit self) {
  wake_at = @next_start() else MonotonicTime.distant_future()
  _ = tasks.race(() => @commands.wait(), () => tasks.sleep(wake_at - Clock.monotonic()))
  while @commands.next() is some(event) {
    if event is :exited(item, result) { @finish(item, result.status) }
  }
}

fn Sitting.finish(edit self, item: Str, status: exec.ExitStatus) {
  @running.swap_remove(item)
  if why_unstartable(status) is some(reason) { @stop = :cannot_start(reason) }

  ending = Ending { at: Clock.now(), exit: exit_of(status) }
  will_retry = @plan.policy.will_retry(ending, @journal.ledger.entry(item).attempts)
  @journal.record(:ended(item, ending, will_retry)) catch problem {
    report.say("{item}: {report.exit_text(ending.exit)}, but that couldn't be recorded")
    @stop = :cannot_record(problem)
    return
  }

  wait = @add_to_schedule(item, ending.at)
  if ending.exit is :code(0) | :not_started { return }
  verdict = if wait is some(delay) { "retry in {delay}" } else { @journal.ledger.state(item).name }
  report.say("{item}: {verdict} ({report.exit_text(ending.exit)})")
}

fn exit_of(status: exec.ExitStatus) -> Exit {
  // Only a command that exited with 0 can make its item done.
  claim (result is :code(0)) == (status is :exited(0))

  match status {
    :exited(code) => :code(code)
    :killed(signal) => :signal(signal)
    :timed_out => :timed_out
    :canceled | :needs_terminal | :too_large => :stopped
    :failed(:too_large) => :too_long
    // After these three, the command may have run before it was killed.
    :failed(:busy | :canceled | :other) => :lost
    :failed(_) | :not_runnable => :not_started
  }
}

// Returns the reason if the next item's command would be unlikely to start either.
fn why_unstartable(status: exec.ExitStatus) -> Text? {
  match status {
    :not_runnable => "it isn't a program, or a script that begins with #!"
    :failed(:too_large) => none
    :failed(reason) => "{reason}"
    else => none
  }
}
