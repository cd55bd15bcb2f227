// Padding and byte-order marks, and how items take over from lines that had them.
import exec { Script }
import server/scenarios {
  CommandResult, power_loss, read_file_bytes, run_command, start_command, wait,
}
import ../models/trim as trim_model { Line, Name }
import ./helpers {
  Few, checks_go, expect_counts, fail_with, history_of, items_that_are, new_job, sit, with_list,
  with_list_file, worked_on, write_list,
}

with scenarios

test "padding is part of the item in a job that's never given --trim" {
  with_list([" a", "a", "a "], () => {
    expect sit().exit_code == 0 and worked_on() == [" a", "a", "a "]
    expect_counts(done: 3)
    expect history_of("a") == ["started", "exit code 0", "now done"]
  })
}

test "--trim drops the padding from a file and from a pipe, and makes like lines one item" {
  with_list_file("\u{FEFF}  17\r\n\t18 \t\r\n   \n a  b \n17 \n", () => {
    expect sit("--trim")
      == CommandResult { stderr: "{new_job}batchrun: 3 done, 0 pending, 0 failed, 0 uncertain\n" }
    expect run_command("run job - --trim -- work", input: "   19\n  18\n17\n a\tb\n19\t")
      == CommandResult { stderr: "batchrun: 4 done, 0 pending, 0 failed, 0 uncertain\n" }
    expect worked_on() == ["17", "18", "a  b", "19", "a\tb"]
    expect run_command("list job").stdout == "19\n18\n17\na\tb\n"
  })
}

test "a trimmed item is shown and named without its padding, and the list isn't rewritten" {
  list = " ann \n\tbo\ncy\u{A0} \n  di\nbo  \n"
  with_list_file(list, () => {
    for name in ["bo", "di"] { fail_with(name, "no account for {name}") }
    checks_go([])
    expect sit("--trim {each("", "-j 3 --check health")}").exit_code == 1
    expect worked_on() == ["ann", "bo", "cy\u{A0}", "di"]
    expect_counts(done: 2, failed: 2)
    expect run_command("list job --like bo").stdout == "bo\ndi\n"
    expect history_of("bo") == ["started", "exit code 1: no account for bo", "now failed"]
    expect run_command("redo job di").stdout == "1 item will run in the next sitting\n"
    expect run_command("mark-done job bo").stdout == "1 item marked done\n"
    expect read_file_bytes("list") == copy list.bytes
  })
}

test "a job whose lists were cleaned by hand can go on with --trim" {
  with_list(["1", "2"], () => {
    expect sit().exit_code == 0
    expect run_command("run job - --trim -- work", input: "  1\n  2\n 10\n")
      == CommandResult { stderr: "batchrun: 3 done, 0 pending, 0 failed, 0 uncertain\n" }
    expect worked_on() == ["1", "2", "10"]
  })
}

test "forgetting --trim in a later sitting repeats nothing" {
  with_list(["\ta"], () => {
    expect sit("--trim").exit_code == 0
    write_list(["\ta", " b"])
    expect sit() == CommandResult {
      stderr: "batchrun: trimming the items, since this job has been given --trim before\n"
        + "batchrun: 2 done, 0 pending, 0 failed, 0 uncertain\n",
    }

    expect worked_on() == ["a", "b"]
  })
}

test "--trim doesn't stay with a job if its list was refused" {
  with_list(["\ta"], () => {
    expect sit("--for 0s").exit_code == 3
    expect run_command("run job - --trim -- work", input: each(" \t\n", " \u{0}")).exit_code == 2
    expect sit().exit_code == 0 and worked_on() == ["\ta"]
  })
}

test "work that was done with padding isn't repeated once the job is given --trim" {
  with_list([" good", "bad ", "\tkilled", " lost", " new"], () => {
    fail_with("bad ", "no")
    fail_with("\tkilled", "Killed", code: 137)
    runner = start_command("run job list -- work")
    wait(1500ms)
    runner.signal(:kill)

    expect sit("--trim") == CommandResult {
      exit_code: 1,
      stderr: "batchrun: items keep what became of their padded lines, so done and failed ones "
        + "only run again after `redo`\nbatchrun: 2 done, 0 pending, 1 failed, 2 uncertain\n",
    }

    expect worked_on() == [" good", "bad ", "\tkilled", " lost", "new"]
    expect run_command("redo job bad").exit_code == 0
    expect sit("--trim").exit_code == 1 and worked_on()[5..] == ["bad"]
    expect sit("--trim --safe-to-repeat").exit_code == 0
    expect worked_on()[6..] == ["killed", "lost"]
  })
}

test "a padded line's delay and count of attempts carry over to its item" {
  with_list(["\ta"], () => {
    Exec.register("work", Script { code: 75 })
    options = "--attempts 2 --delay 1m"
    expect sit("{options} --for 10s").exit_code == 3
    expect sit("{options} --for 10s --trim").exit_code == 3 and worked_on() == ["\ta"]
    expect sit("{options} --trim").exit_code == 1 and worked_on() == ["\ta", "a"]
  })
}

test "a trimmed item's history has the attempts and requests from before --trim" {
  with_list(["\ta", "\tb"], () => {
    fail_with("\ta", "bad URL")
    expect sit().exit_code == 1 and run_command("redo job --state failed").exit_code == 0
    expect sit("--trim").exit_code == 0
    expect history_of("a")
      == ["started", "exit code 1: bad URL", "redo requested", "started", "exit code 0", "now done"]
  })
}

test "failures from before and after --trim are in one group, whatever the padding was" {
  with_list(["\t\tann", "bo\t", "carol", "\tdi"], () => {
    wording = each("bad URL <http://api/ITEM>", "no account for ITEM")
    for line in ["\t\tann", "bo\t", "carol", "\tdi", "di"] {
      fail_with(line, wording.replace("ITEM", line))
    }

    expect sit().exit_code == 1 and sit("--trim").exit_code == 1
    expect run_command("redo job di").exit_code == 0 and sit("--trim").exit_code == 1
    expect run_command("list job --like ann").stdout == "ann\nbo\ncarol\ndi\n"
  })
}

test "a job's first --trim doesn't cancel a redo" {
  with_list(["  17", "17", "  18"], () => {
    fail_with("17", "no")
    expect sit().exit_code == 1
    expect run_command("redo job 17").stdout == "1 item will run in the next sitting\n"
    Exec.register_once("work", Script {}, ["17"])
    result = sit("--trim")
    expect result.exit_code == 0 and result.stderr.contains("2 done")
    expect worked_on() == ["  17", "17", "  18", "17"]
  })
}

test "through kills, power cuts and disk faults, a job's first --trim repeats and loses nothing" {
  set_time_limit(120s)
  with_list(["\ta", "b\t"], () => {
    expect sit("--for 500ms").exit_code == 3
    _ = simulate(() => sit("--trim"))
    power_loss()
    expect items_that_are("done").any(item => item.trim() == "a")
    _ = sit()
    items_run = worked_on().map(item => copy item.trim())
    expect items_run.count(item => item == "a") == 1 and items_run.count(item => item == "b") <= 1
    expect items_that_are("pending").is_empty()
  })
}

test "a byte-order mark is dropped from the start of any line, and from nowhere else" {
  with_list_file("\u{FEFF}ann\r\nbo\r\n", () => {
    expect sit().stderr.starts_with(new_job) and worked_on() == ["ann", "bo"]
    list = "bo\r\n\u{FEFF}ann\r\n\u{FEFF}\r\n\u{FEFF}\u{FEFF}cy\r\nd\u{FEFF}i\r\n"
    expect run_command("run job - -- work", input: list)
      == CommandResult { stderr: "batchrun: 4 done, 0 pending, 0 failed, 0 uncertain\n" }
    expect worked_on() == ["ann", "bo", "cy", "d\u{FEFF}i"]
  })
}

test "a mark that follows padding stays, even with --trim, and its item is one of its own" {
  with_list(["\t\u{FEFF}a"], () => {
    expect sit(each("", "--trim")).exit_code == 0
    write_list(["b"])
    expect sit("--trim").exit_code == 0
    write_list(["a", "\t\u{FEFF}a"])
    expect sit().exit_code == 0 and worked_on()[1..] == ["b", "a"]
    expect run_command("list job").stdout == "a\n\u{FEFF}a\n"
    expect history_of("a") == ["started", "exit code 0", "now done"]
  })
}

fn sit_with_earlier_build(should_trim: Bool = false) {
  expect run_command(if should_trim { "--trim" } else { "" }, program: "earlier").exit_code == 0
}

test "an item takes over from a marked line that an earlier build tried, until it's redone" {
  with_list(["bad1", "\u{FEFF}good", "\u{FEFF}bad2", "\u{FEFF}killed"], () => {
    sit_with_earlier_build()
    expect sit().exit_code == 1 and worked_on() == []
    expect_counts(done: 1, failed: 2, uncertain: 1)
    expect run_command("list job --like bad1").stdout == "bad1\nbad2\n"
    expect run_command("redo job good").exit_code == 0 and sit().exit_code == 1
    expect history_of("good") == [
      "started",
      "exit code 0: no account for \u{FEFF}good",
      "redo requested",
      "started",
      "exit code 0",
      "now done",
    ]
  })
}

test "a marked and padded line's failure stays in its group" {
  with_list(["bad1", "\u{FEFF}bad2 ", "\u{FEFF} bad3"], () => {
    sit_with_earlier_build(each(false, true))
    expect sit("--trim").exit_code == 1 and worked_on() == []
    expect run_command("list job --like bad1").stdout == "bad1\nbad2\nbad3\n"
  })
}

test "through kills, power cuts and disk faults, dropping an old job's marks repeats nothing" {
  set_time_limit(120s)
  with_list(["b", "\u{FEFF}\ta"], () => {
    sit_with_earlier_build()
    _ = simulate(() => sit("--trim"))
    power_loss()
    expect sit().exit_code == 0 and worked_on() == []
  })
}

// Byte-order marks make no difference to the model.
data Marked { marks: Few, line: Line }

fn Marked.text(self) -> Text { "\u{FEFF}".repeat(@marks) + @line.text() }

type PaddedStep = sit(lines: List<Marked>, should_trim: Bool) | redo(like: Name)
type PaddedSteps = List<PaddedStep> where it.size <= 6

// Compares what's run and listed after each step with what the model of this job says.
fn check_padded_steps(take job: trim_model.Job, steps: [PaddedStep]) {
  var given = List<Text>()
  for step in steps {
    match step {
      :sit(marked, should_trim) => {
        lines = marked.map(it => it.line)
        for line in lines {
          script = Script { code: line.name.exit_code }
          Exec.register("work", script, [line.text()])
          Exec.register("work", script, [line.name.name])
        }

        write_list(marked.map(it => it.text()))
        _ = sit("--halt-after 0 {if should_trim { "--trim" } else { "" }}")
        given += job.sit(lines, should_trim)
      }
      :redo(like) => {
        expect run_command("redo job --state {like.outcome}").exit_code == 0
        job.redo(like.outcome)
      }
    }

    expect worked_on() == given
    for state in ["done", "pending", "failed", "uncertain"] {
      expect items_that_are(state) == job.items_that_are(state).map(item => item.text())
    }
  }
}

test "sittings with and without --trim agree with their model" (steps: PaddedSteps) {
  set_time_limit(120s)
  with_list(["good"], () => {
    expect sit("--for 0s").exit_code == 3
    check_padded_steps(trim_model.Job { listed: [Line { name: :good }] }, steps)
  })
}

type MarkedList = List<Marked> where 1 <= it.size <= 5

test "sittings after an earlier build has tried marked lines agree with the model of --trim" (
  earlier: MarkedList,
  was_trimmed: Bool,
  should_trim: Bool,
  steps: PaddedSteps,
) {
  set_time_limit(120s)
  with_list(earlier.map(it => it.text()), () => {
    var job = trim_model.Job {}
    for is_trimmed in [false, was_trimmed] {
      sit_with_earlier_build(is_trimmed)
      _ = job.sit(earlier.map(it => it.line), is_trimmed)
    }

    check_padded_steps(job, [PaddedStep.sit(earlier.reversed(), should_trim)] + steps)
  })
}
