// What the user is told about a job.
import printf
import system
import time
import ./failures
import ./ledger { Counts, Event, Exit, Ledger, State }

pub fn line(message: Str) -> LogLine { "batchrun: {system.unquoted_line(message)}" }

// Prints a line on standard error, since standard output belongs to the commands.
pub fn say(message: Str) { Log.line(line(message)) }

pub fn exit_text(exit: Exit) -> Text {
  match exit {
    :code(code) => "exit code {code}"
    :signal(signal) => "killed by signal {signal}"
    :timed_out => "timed out"
    :stopped => "stopped when the sitting ended"
    :lost => "its end wasn't recorded"
    :too_long => "too long for a command line"
    :not_started => "didn't start"
    :cut_off(code) => "exit code {code} with the output closed"
  }
}

pub fn summary(counts: Counts) -> Text {
  "{counts.done} done, {counts.pending} pending, {counts.failed} failed, "
    + "{counts.uncertain} uncertain"
}

pub fn status(job: Ledger) -> Text {
  counts = job.counts()
  running = job.listed.count(item => job.entry(item).is_running)
  var text = """
    done      {counts.done}
    pending   {counts.pending}
    failed    {counts.failed}
    uncertain {counts.uncertain}
    total     {job.listed.size}

    """
  if running > 0 { text.add("({running} running now)\n") }
  text
}

pub fn with_message(exit: Exit, message: Str) -> Text {
  if message.is_empty() { exit_text(exit) } else { "{exit_text(exit)}: {message}" }
}

// Items and messages are other people's text, which mustn't control the terminal.
fn safe_line(text: Str) -> Text { printf.replace_control_chars(text) + "\n" }

const examples_per_group = 3

pub fn failure_groups(job: Ledger) -> Text {
  var text = ""
  for group in failures.groups(job) {
    states = State.all.filter_map(state => {
      count = group.items.count(item => job.state(item) == state)
      if count == 0 { none } else { "{count} {state.name}" }
    })

    text.add(safe_line("{states.join(", ")}: {with_message(group.kind.exit, group.kind.pattern)}"))
    for item in group.items.first_items(examples_per_group) {
      message = job.entry(item).last?.message else ""
      text.add(safe_line(if message.is_empty() { "    {item}" } else { "    {item}: {message}" }))
    }

    others = group.items.size - examples_per_group
    if others > 0 { text.add("    and {others} more\n") }
  }

  text
}

pub fn history(events: [Event], now: ledger.Entry) -> Text {
  var text = ""
  for event in events {
    (at, what): (Moment, Text) = match event {
      :started(_, at, _) => (at, "started")
      :ended(_, ending, _) | :held(_, ending, _) =>
        (ending.at, with_message(ending.exit, ending.message))
      :excused(_, at) => (at, "excused by an outage")
      :redo(_, at) => (at, "redo requested")
      :marked_done(_, at) => (at, "marked done")
      :listed(_)
        | :trimmed_since_redos(_)
        | :trimmed_across_redos(_)
        | :unmarked(_)
        | :command(_)
        | :upheld(_) => continue
    }

    text.add(safe_line("{time.format(Moment.from_seconds(at.seconds()))}  {what}"))
  }

  text + "now {if now.is_running { "running" } else { now.state.name }}\n"
}
