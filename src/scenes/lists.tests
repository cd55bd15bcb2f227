// Taking in the list and the command line, and what `run` says about the job.
import exec { Script }
import server/scenarios { CommandResult, read_file_bytes, run_command, start_command, write_file }
import ./helpers { expect_counts, new_job, sit, with_list, worked_on, write_list }

with scenarios

test "each distinct item runs once, however the list changes" {
  with_list(["a", "b", "a", "c"], () => {
    expect sit()
      == CommandResult { stderr: "{new_job}batchrun: 3 done, 0 pending, 0 failed, 0 uncertain\n" }
    write_list(["d", "c", "a"])
    expect sit().exit_code == 0
    expect_counts(done: 3)
    write_list(["b", "e"])
    expect sit().exit_code == 0
    expect worked_on() == ["a", "b", "c", "d", "e"]
  })
}

test "a list that was only reordered is taken in its new order" {
  with_list(["a", "b", "c", "d"], () => {
    expect sit("--for 500ms").exit_code == 3
    write_list(["d", "a", "b", "c"])
    expect sit().exit_code == 0 and worked_on() == ["a", "d", "b", "c"]
    expect run_command("list job").stdout == "d\na\nb\nc\n"
  })
}

test "an empty list from a query that died isn't taken for a finished job" {
  with_list(["a", "b"], () => {
    expect sit("--for 0s").exit_code == 3
    expect run_command("run job - -- work", input: "")
      == CommandResult { exit_code: 2, stderr: "batchrun: -: the list is empty\n" }
    expect_counts(pending: 2)
  })
}

const job_files: List<Text> = ["job/history.0", "job/history.1", "job/history-length"]

test "a refused list changes nothing, and runs nothing" {
  with_list(["a", "b"], () => {
    // The job is missing, has been closed, or has an attempt that lost its runner.
    runs_for: Duration? = each(none, 1m, 500ms)
    if runs_for is some(time) {
      runner = start_command("run job list -- work")
      if runner.wait_for_exit(time) is none { runner.signal(:kill) }
    }

    (files, runs) = (job_files.map(path => read_file_bytes(path)), worked_on())
    (list, problem) = each(
      ("", "the list is empty"),
      ("\n \t\r\n", "the list is empty"),
      ("\u{FEFF}", "the list is empty"),
      ("\u{FEFF}\r\n  \n\n", "the list is empty"),
      ("c\n\u{0}", "line 2 has a NUL byte"),
    )

    write_file("list", list)
    source = each("list", "-")
    expect run_command("run job {source} {each("", "--for 0s")} -- work --changed", input: list)
      == CommandResult { exit_code: 2, stderr: "batchrun: {source}: {problem}\n" }
    expect job_files.map(path => read_file_bytes(path)) == files and worked_on() == runs
  })
}

test "a bad list, a missing list, a missing command and a missing job are refused" {
  with_list(["a", "\u{0}"], () => {
    expect sit()
      == CommandResult { exit_code: 2, stderr: "batchrun: list: line 2 has a NUL byte\n" }
    expect run_command("run job nothing -- work")
      == CommandResult { exit_code: 2, stderr: "batchrun: nothing: no such file or folder\n" }
    expect run_command("run job list").exit_code == 2
    expect run_command("status job")
      == CommandResult { exit_code: 2, stderr: "batchrun: there's no job in that folder\n" }
  })
}

table Folder | given: Str {
  plain      | "job"
  spaced     | "my job"
  nested     | "./jobs/may/"
}

type Visit = sitting | no_time | empty_list | status | redo
type Visits = List<(Folder, Visit)> where it.size <= 5

test "a job is announced once, as it's created, and by nobody but batchrun" (visits: Visits) {
  with_list(["a"], () => {
    var created = Set<Folder>()
    for (folder, visit) in visits {
      result = run_command(match visit {
        :sitting => "run '{folder.given}' list -- work"
        :no_time => "run '{folder.given}' list --for 0s -- work"
        :empty_list => "run '{folder.given}' - -- work"
        :status => "status '{folder.given}'"
        :redo => "redo '{folder.given}' a"
      })

      is_created = visit is :sitting | :no_time and not created.has(folder)
      if is_created { created.add(folder) }
      lines = result.stderr.lines()
      expect lines.all(line => line.starts_with("batchrun: "))
      expect lines.filter(line => line.contains("new job"))
        == if is_created { ["batchrun: starting a new job in {folder.given}"] } else { [] }
    }
  })
}

test "a long sitting shows its progress, and a changed command is pointed out" {
  with_list(["a", "b", "c"], () => {
    Exec.register("work", Script { steps: [:sleep(40s)] })
    expect sit().stderr
      == "{new_job}batchrun: so far, 2 done, 1 pending, 0 failed, 0 uncertain\n"
        + "batchrun: 3 done, 0 pending, 0 failed, 0 uncertain\n"
    expect not sit().stderr.contains("the command has changed")
    expect run_command("run job list -- work --fast").stderr.contains("the command has changed")
    expect worked_on() == ["a", "b", "c"]
  })
}

test "a changed command is pointed out whatever became of the items" {
  with_list(["a"], () => {
    Exec.register("work", each(Script {}, Script { code: 1 }, Script { code: 137 }))
    expect not sit(each("", "--for 0s")).stderr.contains("the command has changed")
    write_list([each("a", "b")])
    expect run_command("run job list -- work --fixed").stderr.contains("the command has changed")
  })
}
