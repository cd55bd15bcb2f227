// The command line, and what each of its commands does.
import cli
import exec
import io
import sockets { Signals }
import server/wal
import ./items
import ./journal
import ./ledger
import ./report
import ./retry
import ./selection { Filter }
import ./sitting
import ./upgrade
import ./watch

// There's one way to start a command, one to start a check, and one to add to a journal.
claim never uses exec.Exec.spawn except [sitting.Sitting.launch, sitting.Sitting.launch_check]
claim never uses sitting.Sitting.launch except [sitting.Sitting.start]
claim never uses sitting.Sitting.launch_check except [sitting.Sitting.start_check]
claim never uses wal.BlockingLog.append except [journal.Journal.record]

// That event is only read, from the jobs of earlier builds.
claim before journal.Journal.record(_, event) { event is not :trimmed_across_redos(_) }

// Runs a command over a long list of items, in as many sittings as it takes. JOB is a folder that
// holds the journal of attempts.
type Command =
  // run the items of LIST that are left: run JOB LIST -- COMMAND {}
  | run(job: cli.File, list: cli.FileOrDash, command: items.Template, RunOptions)
  // count the done, pending, failed and uncertain items
  | status(job: cli.File)
  // group the items that went wrong by their error messages
  | failures(job: cli.File)
  // print the items, one on each line
  | list(job: cli.File, Filter)
  // print the attempts at an item
  | history(job: cli.File, item: Text)
  // make items pending again, with a fresh count of attempts
  | redo(job: cli.File, item: List<Text>, Filter)
  // record that items are done, without running them
  | mark_done(job: cli.File, item: List<Text>, Filter)

Command is cli.Cli

type Positive = Int where it >= 1

type TimeLimit = Duration where it > 0s, "has to be more than 0s"

type Phrase = Text where not it.is_empty(), "can't be empty"

type FailureCode = Int
  where 1 <= it <= 255 and not ledger.is_signal_code(it),
    "has to be from 1 to 255, and not from 129 to 159, which mean that a command was killed"

data RunOptions {
  trim: Bool,                     // drop the spaces and tabs around each item, from now on
  allowance: retry.Delay?,        // start nothing after this long
  grace: retry.Delay = 30s,       // how long running commands then get to finish
  timeout: TimeLimit?,            // stop a command that runs this long
  parallel: Positive = 1,         // how many commands run at once
  retry_code: List<FailureCode>,  // an exit code that means a temporary failure, in place of 75
  safe_to_repeat: Bool,           // retry items that were interrupted midway
  retry_text: List<Phrase>,       // words in an error message that mean a temporary failure
  retry_any_code: Bool,           // take every failure to be temporary
  attempts: Positive = 5,         // how often to try an item
  delay: retry.Delay = 10s,       // the wait before the first retry, which then doubles
  max_delay: retry.Delay = 1h,    // the longest wait before a retry
  halt_after: Size = 20,          // halt once this many items fail in a row, or 0 for never
  check: Phrase?,                 // a shell line that succeeds while the service is up
  check_timeout: TimeLimit?,      // fail a check that runs this long (30s by default)
  check_every: TimeLimit?,        // the wait between checks in an outage (30s by default)
}
  where check is not none or check_timeout is none, "--check-timeout needs --check",
    check is not none or check_every is none, "--check-every needs --check"

RunOptions is cli.Cli {
  allowance as "--for", parallel as "-j --parallel", check as "--check LINE"
}

// Something that the user has to mend.
data Trouble { message: Text }

// EX_TEMPFAIL, from sysexits.h.
const default_retry_code = 75

const default_check_timeout = 30s
const default_check_interval = 30s

const some_set_aside: u8 = 1
const trouble: u8 = 2
const work_remains: u8 = 3
const halted: u8 = 4

fn RunOptions.plan(self, template: items.Template) -> sitting.Plan {
  // Every option reaches the plan as it was given.
  claim result.template == template and result.max_running == @parallel
  claim result.allowance == (@allowance else forever) and result.grace == @grace
  claim result.timeout == (@timeout else forever) and result.halt_after == @halt_after
  claim result.policy.is_safe_to_repeat == @safe_to_repeat
  claim result.policy.max_attempts == @attempts
  claim result.policy.first_delay == @delay and result.policy.max_delay == @max_delay
  claim result.policy.retries_any_code == @retry_any_code
  claim result.policy.texts.size == @retry_text.size
  claim every at, text in @retry_text { result.policy.texts[at] == text }
  claim if @retry_code.is_empty() {
    result.policy.codes == [75]
  } else {
    result.policy.codes.size == @retry_code.size
      and every at, code in @retry_code { result.policy.codes[at] == code }
  }

  claim (result.check is none) == (@check is none)
  claim if result.check is some(check) and @check is some(line) {
    check.line == line
      and check.timeout == (@check_timeout else 30s)
      and check.interval == (@check_every else 30s)
  }

  policy = retry.Policy {
    codes: if @retry_code.is_empty() {
      [default_retry_code]
    } else {
      @retry_code.map(code => Int(code))
    },
    texts: @retry_text.map(text => "{text}"),
    retries_any_code: @retry_any_code,
    is_safe_to_repeat: @safe_to_repeat,
    max_attempts: @attempts,
    first_delay: @delay,
    max_delay: @max_delay,
  }

  sitting.Plan {
    template,
    max_running: @parallel,
    policy,
    allowance: @allowance else forever,
    grace: @grace,
    halt_after: @halt_after,
    timeout: @timeout else forever,
    check: @check.map(line => watch.Check {
      line,
      timeout: @check_timeout else default_check_timeout,
      interval: @check_every else default_check_interval,
    }),
  }
}

// Returns each item once, where it first appears.
fn read_list(list: cli.FileOrDash) -> List<Text> {
  claim if succeeds { not result.is_empty() and result.all_distinct(item => item) }
  claim if succeeds {
    any items.parse(_) returned parsed {
      every item: Text { result.has(item) == parsed.has(item) }
    }
  }

  contents = io.reader_or_stdin(list.path()).read_all() catch e {
    fail Trouble { message: "{e.unquoted()}" }
  }

  lines = items.parse(contents) catch e {
    fail Trouble { message: "{list.text()}: line {e.line_number} {e.problem}" }
  }

  // This is what comes down a pipe whose writer died, and it mustn't pass for a finished job.
  if lines.is_empty() { fail Trouble { message: "{list.text()}: the list is empty" } }
  Set.of(lines).into_list()
}

// A job that has been trimmed stays so, or its padded lines would come back as untried items.
fn record_list(edit job: journal.Journal, lines: List<Text>, should_trim: Bool) {
  proved require lines.all_distinct(line => line)
  claim if succeeds {
    job.ledger.is_trimmed == (should_trim or (old job).ledger.is_trimmed)
      and job.ledger.listed.keys()
        == if job.ledger.is_trimmed { items.trim_all(lines) } else { lines }
  }

  listed = items.from_lines(lines, should_trim or job.ledger.is_trimmed)
  if should_trim and not job.ledger.is_trimmed {
    job.record(:trimmed_since_redos(listed))
    if job.ledger.has_padded_entries() {
      report.say(
        "items keep what became of their padded lines, so done and failed ones only run again "
          + "after `redo`"
      )
    }
  } else if listed != job.ledger.listed.keys() {
    job.record(:listed(listed))
  }

  if not should_trim and listed != lines {
    report.say("trimming the items, since this job has been given --trim before")
  }
}

// All that was recorded is safe already, so a failure here doesn't fail the command.
fn close(take job: journal.Journal) {
  job.close() catch e { report.say("couldn't save the journal's length: {e.reason}") }
}

fn run(
  folder: cli.File,
  list: cli.FileOrDash,
  template: items.Template,
  options: RunOptions,
) -> u8 {
  // A sitting never makes a request on the user's behalf.
  claim before journal.Journal.record(_, event) { event is not :redo(_, _) | :marked_done(_, _) }

  // It works on the distinct items that were read, in their order, by the options that were given.
  claim before sitting.run(given, plan, _) {
    plan == options.plan(template) and any read_list(_) returned wanted {
      given.ledger.listed.keys()
        == if given.ledger.is_trimmed { items.trim_all(wanted) } else { wanted }
    }
  }

  // They're trimmed if, and only if, this sitting or an earlier one was given --trim.
  claim before journal.Journal.record(_, event) { not event.trims() or options.trim }
  claim before sitting.run(given, _, _) {
    any journal.open(_) returned opened {
      given.ledger.is_trimmed == (options.trim or opened.ledger.is_trimmed)
    }
  }

  // With --trim, no command is given an item that begins or ends with a space or a tab.
  claim before sitting.Sitting.launch(_, turn) { not (options.trim and items.is_padded(turn.item)) }

  // The job isn't touched, or created, until a list with some items in it has been read.
  claim before journal.open(_) {
    any read_list(_) returned wanted { not wanted.is_empty() }
  }

  claim never uses files except [
    read_list,
    journal.open,
    journal.Journal.record,
    sitting.run,
    close,
  ]

  began = Clock.monotonic()  // The list may be slow to come down a pipe.
  lines = read_list(list)
  var job = journal.open(folder.path())

  // This gives away a mistyped folder.
  if job.ledger.listed.is_empty() { report.say("starting a new job in {folder.text()}") }
  upgrade.take_over_marked_lines(edit job, lines)
  record_list(edit job, lines, options.trim)
  if template != job.ledger.template {
    // This may be a mended script, or it may be the wrong job's folder.
    if not job.ledger.template.is_empty() {
      report.say("the command has changed, but done and failed items only run again after `redo`")
    }

    job.record(:command(template))
  }

  // The sitting starts only listed items. Without this step, the proof about padding is unsteady.
  prove every item: Text {
    if options.trim and job.ledger.listed.has(item) { not items.is_padded(item) }
  }

  (stop, finished_job) = sitting.run(job, options.plan(template), began)
  counts = finished_job.ledger.without_runner(Clock.now()).counts()
  close(finished_job)
  report.say(report.summary(counts))
  match stop {
    :finished => if counts.failed + counts.uncertain == 0 { 0 } else { some_set_aside }
    :out_of_time => {
      report.say("out of time. Run it again to continue")
      work_remains
    }
    :halted => {
      report.say("halted, as {options.halt_after} items failed in a row. `failures` shows how")
      halted
    }
    :signaled(signal) => {
      Signals.exit_with_signal(signal)  // So that a shell's loop around this program stops too.
      work_remains
    }
    :output_closed => trouble
    :cannot_start(reason) => fail Trouble { message: "can't run {template[0]}: {reason}" }
    :cannot_check(reason) => fail Trouble { message: "can't run the check: {reason}" }
    :cannot_record(problem) => fail problem
  }
}

// Records the user's request about some items, for all of them or for none.
fn change_items(
  folder: Path,
  named: [Text],
  filter: Filter,
  request: fn(take List<Text>) -> ledger.Event,
) -> Int {
  if named.is_empty() and filter.is_empty() {
    fail Trouble { message: "name some items, or choose them with --state or --like" }
  }

  var job = journal.open_existing(folder)
  chosen = selection.select(job.ledger, named, filter)
  job.record(request(chosen))
  close(job)
  chosen.size
}

fn print(text: Str) -> u8 {
  io.with_stdout(add => add(text)) catch e { fail Trouble { message: "output was lost: {e}" } }
  0
}

// A request that names nothing doesn't mean every item.
spec fn was_chosen(changed: [Text], named: [Text], filter: Filter) -> Bool {
  (not named.is_empty() or not filter.is_empty())
    and any selection.select(_, names, used) returned chosen {
      names == named and used == filter and chosen == changed
    }
}

fn perform(command: Command) -> u8 {
  // Items are made pending or done only by the command that says so, and only those that it chose.
  claim before journal.Journal.record(_, event) {
    match event {
      :redo(changed, _) => command is :redo(_, named, filter) and was_chosen(changed, named, filter)
      :marked_done(changed, _) =>
        command is :mark_done(_, named, filter) and was_chosen(changed, named, filter)
      else => true
    }
  }

  // Only --trim trims a job.
  claim before journal.Journal.record(_, event) {
    not event.trims() or (command is :run(_, _, _, options) and options.trim)
  }

  // Only `run` starts commands.
  claim command is :run(_, _, _, _) or exec.start never called

  match command {
    :run(job, list, template, options) => run(job, list, template, options)
    :failures(job) => print(report.failure_groups(journal.read(job.path())))
    :list(job, filter) => {
      chosen = selection.select(journal.read(job.path()), [], filter)
      print(chosen.map(item => "{item}\n").join(""))
    }
    :history(job, item) => {
      known = journal.read(job.path())
      events = journal.history(job.path(), item, known)
      if events.is_empty() and not known.listed.has(item) {
        fail selection.Mistake.not_listed(item)
      }

      print(report.history(events, known.entry(item)))
    }
    :redo(job, named, filter) => {
      count = change_items(job.path(), named, filter, chosen => :redo(chosen, Clock.now()))
      print("{count.with_noun("item", "items")} will run in the next sitting\n")
    }
    :mark_done(job, named, filter) => {
      count = change_items(job.path(), named, filter, chosen => :marked_done(chosen, Clock.now()))
      print("{count.with_noun("item", "items")} marked done\n")
    }
    :status(job) => print(report.status(journal.read(job.path())))
  }
}

fn main() -> u8 {
  command = cli.read<Command>("batchrun") catch e { return cli.report(e) }
  perform(command) catch e {
    report.say(match e {
      Trouble(found) => found.message
      selection.Mistake(:not_listed(item)) => "{item} isn't in the job's list"
      selection.Mistake(:has_no_failure(item)) => "{item} has no failure to compare with"
      journal.Problem(:no_job) => "there's no job in that folder"
      journal.Problem(:busy) => "the job is in use by another command"
      journal.Problem(:damaged) => "the job's journal is damaged, or is from a newer version"
      journal.Problem(:cut_short) =>
        "part of the job's journal is missing. Restore it, or remove {journal.length_name} to go "
          + "on with what's left, which may run finished items again"
      journal.Problem(:failed(reason)) => "can't use the job's journal: {reason}"
    })

    trouble
  }
}
