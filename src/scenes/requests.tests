// What `redo` and `mark-done` change, and what `history` shows.
import exec { Script }
import server/scenarios { check_all_or_nothing, run_command, start_command, wait }
import ./helpers {
  expect_counts, fail_with, history_of, items_that_are, new_job, sit, with_list, worked_on,
}

with scenarios

test "the user can redo a group of failures, or a done item" {
  with_list(["a", "b", "c", "d"], () => {
    for item in ["a", "c"] { fail_with(item, "token expired at 12:0{item.size}") }
    fail_with("b", "no such user")
    expect sit().exit_code == 1
    expect run_command("list job --state failed").stdout == "a\nb\nc\n"
    expect run_command("redo job --like c").stdout == "2 items will run in the next sitting\n"
    expect run_command("redo job d d").stdout == "1 item will run in the next sitting\n"
    expect_counts(pending: 3, failed: 1)
    expect sit().exit_code == 1 and worked_on() == ["a", "b", "c", "d", "a", "c", "d"]
  })
}

test "retries that an outage used up are brought back by redo" {
  with_list(["a", "b", "c"], () => {
    for item in ["a", "b", "c"] { fail_with(item, "service down", code: 75) }
    expect sit("--for 5s").exit_code == 3
    expect sit("--halt-after 2").exit_code == 1
    expect_counts(failed: 3)
    expect run_command("redo job --like b").stdout == "3 items will run in the next sitting\n"
    for item in ["a", "b", "c"] { Exec.register("work", Script {}, [item]) }
    expect sit().exit_code == 0
  })
}

test "the user can settle uncertain items either way" {
  with_list(["a", "b"], () => {
    runner = start_command("run job list -j 2 -- work")
    wait(500ms)
    expect run_command("redo job a").stderr == "batchrun: the job is in use by another command\n"
    runner.signal(:kill)
    expect run_command("mark-done job a").stdout == "1 item marked done\n"
    expect run_command("redo job --state uncertain").exit_code == 0
    expect sit().exit_code == 0 and worked_on() == ["a", "b", "b"]
  })
}

test "a request with names and a filter changes only the named items that pass it" {
  with_list(["a", "b", "c", "d"], () => {
    for item in ["a", "b"] { fail_with(item, "no") }
    expect sit().exit_code == 1
    expect run_command("redo job a c {each("--state failed", "--like b")}").exit_code == 0
    expect items_that_are("pending") == ["a"] and items_that_are("failed") == ["b"]
    expect run_command("mark-done job --state failed --state pending").stdout
      == "2 items marked done\n"
    expect run_command("history job b").stdout.ends_with("  marked done\nnow done\n")
    expect sit().exit_code == 0 and worked_on() == ["a", "b", "c", "d"]
  })
}

test "a mistaken request changes nothing" {
  with_list(["a"], () => {
    expect run_command("redo job a").stderr == "batchrun: there's no job in that folder\n"
    expect sit().stderr.starts_with(new_job)
    for request in ["", "a typo", "--like a"] {
      expect run_command("redo job {request}").exit_code == 2
    }

    expect_counts(done: 1)
  })
}

test "a redo happens to all of its items or to none" {
  set_time_limit(120s)
  with_list(["a", "b"], () => {
    expect sit().exit_code == 0
    check_all_or_nothing("redo job a b", reads: ["status job"], ignored_files: [
      "job/history.0", "job/history.1", "job/history.torn",
    ])
  })
}

test "an item's history has every attempt and request" {
  with_list(["a", "b"], () => {
    Exec.register_once("work", Script { code: 75, steps: [:stderr("busy")] }, ["a"])
    expect sit().exit_code == 0 and run_command("redo job a").exit_code == 0
    expect history_of("a") == [
      "started", "exit code 75: busy", "started", "exit code 0", "redo requested", "now pending",
    ]
    expect run_command("history job typo").exit_code == 2
  })
}
