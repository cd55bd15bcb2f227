// What the user is told about a job.
import system
import ./ledger { Counts, Exit, Ledger }

// Prints a line on standard error, since standard output belongs to the commands.
pub fn say(message: Str) { Log.line("batchrun: {system.unquoted_line(message)}") }

pub fn exit_text(exit: Exit) -> Text {
  match exit {
    :code(code) => "exit code {code}"
    :signal(signal) => "killed by signal {signal}"
    :timed_out => "timed out"
    :stopped => "stopped when the sitting ended"
    :lost => "its end wasn't recorded"
    :too_long => "too long for a command line"
    :not_started => "didn't start"
  }
}

pub fn summary(counts: Counts) -> Text {
  "{counts.done} done, {counts.pending} pending, {counts.failed} failed, "
    + "{counts.uncertain} uncertain"
}

pub fn status(job: Ledger) -> Text {
  counts = job.counts()
  running = job.listed.count(item => job.entry(item).is_running)
  var text = """
    done      {counts.done}
    pending   {counts.pending}
    failed    {counts.failed}
    uncertain {counts.uncertain}
    total     {job.listed.size}

    """
  if running > 0 { text.add("({running} running now)\n") }
  text
}
