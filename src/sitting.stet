// One sitting: the loop that starts commands, and journals how each one ended.
import children { Children }
import exec
import ./items { Template }
import ./journal { Journal }
import ./ledger { Ending, Exit }
import ./report

pub data Plan { template: Template, max_running: Int }

// Why a sitting ended.
pub type Stop = finished | cannot_start(Text) | cannot_record(journal.Problem)

type Sitting {
  plan: Plan,
  journal: Journal,
  ready: Deque<Text>,
  commands: Children<Text>,
  running: Set<Text> = Set(),
  // Once this is set no command starts, and the loop only waits for those that are running.
  stop: Stop? = none,
}

// Works through the job's list. Returns why it stopped, and hands the journal back.
pub fn run(take job: Journal, plan: Plan) -> (Stop, Journal) {
  var ready = Deque<Text>()
  for item in job.ledger.listed {
    if job.ledger.entry(item).may_start(false) { ready.push_back(item) }
  }

  var sitting = Sitting { plan, journal: job, ready, commands: Children<Text>.new(0) }
  loop {
    sitting.start_commands()
    if sitting.commands.is_empty() { break }
    sitting.wait()
  }

  (sitting.stop else :finished, take sitting.journal)
}

fn Sitting.start_commands(edit self) {
  while @stop is none and @running.size < @plan.max_running {
    item = @ready.pop_front() else return
    @start(item) catch problem { @stop = :cannot_record(problem) }
  }
}

fn Sitting.start(edit self, item: Str) {
  @journal.record(:started(item, Clock.now(), false))

  // The command gets a session of its own, so Ctrl-C doesn't cut it off. If this program dies,
  // the command and all that it started are killed, so none of them overlaps the next sitting.
  options = exec.Start { output: :inherit, error: :inherit, group: :tree_until_exit }
  started = exec.start(exec.any_command(items.command_for(@plan.template, item)), options)
  if not @commands.add(item, started) { panic("the ledger never starts an item that's running") }
  @running.add(item)
}

fn Sitting.wait(edit self) {
  @commands.wait()
  while @commands.next() is some(event) {
    if event is :exited(item, result) { @finish(item, result.status) }
  }
}

fn Sitting.finish(edit self, item: Str, status: exec.ExitStatus) {
  @running.swap_remove(item)
  if why_unstartable(status) is some(reason) { @stop = :cannot_start(reason) }

  ending = Ending { at: Clock.now(), exit: exit_of(status) }
  @journal.record(:ended(item, ending, false)) catch problem {
    report.say("{item}: {report.exit_text(ending.exit)}, but that couldn't be recorded")
    @stop = :cannot_record(problem)
    return
  }

  state = @journal.ledger.state(item)
  if state is :failed | :uncertain {
    report.say("{item}: {state.name} ({report.exit_text(ending.exit)})")
  }
}

fn exit_of(status: exec.ExitStatus) -> Exit {
  // Only a command that exited with 0 can make its item done.
  claim (result is :code(0)) == (status is :exited(0))

  match status {
    :exited(code) => :code(code)
    :killed(signal) => :signal(signal)
    :timed_out => :timed_out
    :canceled | :needs_terminal | :too_large => :stopped
    :failed(:too_large) => :too_long
    // After these three, the command may have run before it was killed.
    :failed(:busy | :canceled | :other) => :lost
    :failed(_) | :not_runnable => :not_started
  }
}

// Returns the reason if the next item's command would be unlikely to start either.
fn why_unstartable(status: exec.ExitStatus) -> Text? {
  match status {
    :not_runnable => "it isn't a program, or a script that begins with #!"
    :failed(:too_large) => none
    :failed(reason) => "{reason}"
    else => none
  }
}
