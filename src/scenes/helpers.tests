// What the scenes in this folder share. A scene runs the real main on a simulated machine, where
// `work` is the user's script, `sh` runs the check and `job` is the job's folder.
import exec { Script, ScriptStep }
import sim
import server/scenarios {
  CommandResult, HostProcess, run_command, set_disk_fault, start_command, wait, write_file,
}
import ../main
import ./earlier_build

with scenarios

// Setting the scene

// Runs a scene in which the file `list` has this text, and `work` takes a second and succeeds. The
// output seems to be a file, since it's slow to simulate a long wait on a pipe.
pub fn with_list_file(contents: Str, scene: fn()) {
  scenarios.run(
    main.main,
    autostart: false,
    files: [("list", contents), ("/dev/stdout", "")],
    other_programs: _ => earlier_build.sit() catch _ { 1 },
    () => {
      Exec.register("work", Script { steps: [:sleep(1s)] })
      scene()
    },
  )
}

pub fn with_list(lines: [Text], scene: fn()) { with_list_file(lines.join("\n"), scene) }

pub fn write_list(lines: [Text]) { write_file("list", lines.join("\n")) }

// The runner looks for commands that have ended without waiting at all, which a real system can
// answer. The fakes can only do so if their calls take no time.
pub fn answer_polls_at_once() { sim.set_max_delay(0ms) }

// How commands and checks go

pub const up = Script {}
pub const down = Script { code: 7, steps: [:stdout("checking\n"), :stderr("trying\nno answer\n")] }
pub const hang = Script { steps: [:sleep(1h)] }
pub const failure = Script { code: 1 }

pub fn taking(time: Duration, script: Script) -> Script {
  Script { ..script, steps: script.steps + [ScriptStep.sleep(time)] }
}

pub fn fail_with(item: Str, message: Str, code: Int = 1) {
  Exec.register("work", Script { code, steps: [:stderr("{message}\n")] }, ["{item}"])
}

pub fn work_once(item: Str, time: Duration, code: Int) {
  Exec.register_once("work", taking(time, Script { code }), ["{item}"])
}

// The next checks go as `first` says, and all that come after them as `rest` does.
pub fn checks_go(first: [Script], rest: Script = up) {
  for script in first { Exec.register_once("sh", script) }
  Exec.register("sh", rest)
}

// Running sittings

pub fn sit(options: Str = "") -> CommandResult { run_command("run job list {options} -- work") }

pub fn sit_checked(options: Str = "") -> CommandResult { sit("--check health {options}") }

pub fn start_checked(options: Str = "") -> HostProcess {
  start_command("run job list --check health {options} -- work")
}

// Starts a sitting in which each sync takes two seconds, and returns as its first command starts.
pub fn start_on_slow_disk(options: Str) -> HostProcess {
  answer_polls_at_once()
  set_disk_fault(:slow(2s))
  runner = start_command("run job list {options} -- work")
  while worked_on() == [] { wait(100ms) }
  runner
}

// Seeing what happened

// This also gives away a mistyped job name.
pub const new_job = "batchrun: starting a new job in job\n"

// The items that `work` has been started on, in order, with a ? for each check.
pub fn starts() -> List<Text> {
  Exec.calls
    .filter(words => words[0] is "work" | "sh")
    .map(words => if words[0] == "sh" { "?" } else { copy words[1] })
}

pub fn worked_on() -> List<Text> { starts().filter(start => start != "?") }

pub fn runs_of(item: Str) -> Int { worked_on().count(start => start == item) }

// The items and checks that have been started, as in "? a b ? c".
pub fn timeline() -> Text { starts().join(" ") }

pub fn items_that_are(state: Str) -> List<Text> {
  result = run_command("list job --state {state}")
  expect result.exit_code == 0
  result.stdout.lines().map(line => copy line)
}

// The lines of an item's history, without their times.
pub fn history_of(item: Str) -> List<Text> {
  run_command("history job {item}").stdout
    .lines()
    .map(line => copy (line.cut_text("Z  ").1 else line))
}

pub fn expect_counts(done: Int = 0, pending: Int = 0, failed: Int = 0, uncertain: Int = 0) {
  expect run_command("status job") == CommandResult {
    stdout: "done      {done}\npending   {pending}\nfailed    {failed}\nuncertain {uncertain}\n"
      + "total     {done + pending + failed + uncertain}\n",
  }
}

// Expects the running sitting to leave these gaps between one start and the next.
pub fn expect_gaps(gaps: [Duration]) {
  wait(500ms)
  for gap in gaps {
    so_far = worked_on()
    wait(gap - 1s)
    expect worked_on() == so_far
    wait(1s)
    expect worked_on() == so_far + ["a"]
  }
}

// A number for a drawn test, from so few that steps often coincide.
pub type Few = Int where 0 <= it <= 3
