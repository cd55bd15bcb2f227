// When a sitting halts, and which failures count toward that.
import exec { Script }
import server/scenarios { start_command, wait }
import ./helpers { expect_counts, fail_with, sit, start_on_slow_disk, with_list, worked_on }

with scenarios

test "a sitting halts when everything starts failing" {
  with_list(["a", "b", "c", "d", "e", "f", "g", "h"], () => {
    for item in ["b", "d", "e", "f", "g", "h"] { fail_with(item, "token expired") }
    result = sit("--halt-after 3")
    expect result.exit_code == 4 and result.stderr.contains("halted, as 3 items failed in a row")
    expect_counts(done: 2, pending: 2, failed: 4)
    expect sit("--halt-after {each(0, 2)}").exit_code == 1
    expect_counts(done: 2, failed: 6)
  })
}

test "by default, a sitting halts at twenty failures" {
  with_list(List.filled_by(22, number => "item-{number}"), () => {
    Exec.register("work", Script { code: 1 })
    expect sit().exit_code == 4
    expect_counts(pending: 2, failed: 20)
  })
}

test "commands that time out or are killed count toward a halt too" {
  with_list(["a", "b", "c", "d"], () => {
    Exec.register("work", each(Script { steps: [:sleep(1h)] }, Script { code: 137 }))
    expect sit("--timeout 1s --halt-after 2 {each("", "--safe-to-repeat")}").exit_code == 4
    expect worked_on() == ["a", "b"]
    expect_counts(pending: 2, uncertain: 2)
  })
}

test "an outage of temporary failures halts a sitting before it uses up any item's attempts" {
  with_list(["a", "b", "c", "d"], () => {
    Exec.register("work", Script { code: 75 })
    expect sit("--halt-after 3").exit_code == 4
    expect_counts(pending: 4)
  })
}

test "a sitting that still has room for commands halts for those that have already failed" {
  with_list(["a", "b", "c", "d", "e", "f"], () => {
    Exec.register("work", Script { code: 1, steps: [:sleep(1s)] })
    expect start_on_slow_disk("-j 6 --halt-after 2").wait_for_exit(1m) == 4
    expect worked_on() == ["a", "b"]
  })
}

test "a halt lets a running command finish, and its success doesn't undo the halt" {
  with_list(["a", "b", "c", "d", "e"], () => {
    for item in ["b", "c"] { fail_with(item, "token expired") }
    expect sit("-j 2 --halt-after 2").exit_code == 4 and worked_on() == ["a", "b", "c"]
    expect_counts(done: 1, pending: 2, failed: 2)
  })
}

test "commands that the sitting stopped aren't a reason to halt" {
  with_list(["a", "b", "c"], () => {
    Exec.register("work", Script { steps: [:sleep(1h)] })
    expect sit("-j 2 --halt-after 2 --for 1s --grace 1s").exit_code == 3
    expect_counts(pending: 1, uncertain: 2)
  })
}

test "a failure after a signal doesn't turn the sitting's end into a halt" {
  with_list(["a", "b"], () => {
    Exec.register("work", Script { code: 1, steps: [:sleep(2s)] })
    runner = start_command("run job list --halt-after 1 -- work")
    wait(1s)
    runner.signal(:term)
    expect runner.wait_for_exit(1m) == 143
  })
}

test "the retries of a few bad items don't halt the end of a job" {
  with_list(["a", "b", "c", "d", "e", "f"], () => {
    for item in ["a", "c", "e"] { fail_with(item, "busy", code: 75) }
    expect sit("--halt-after 2").exit_code == 1
    expect_counts(done: 3, failed: 3)
  })
}

test "a retry counts toward a halt only if a field that says what went wrong has changed" {
  with_list(["a", "b", "c"], () => {
    for item in ["a", "b", "c"] { fail_with(item, `{"error":"busy","id":1}`, code: 75) }
    expect sit("--for 5s").exit_code == 3
    (message, exit_code) = each((`{"error":"gone","id":1}`, 4), (`{"error":"busy","id":"x"}`, 1))
    for item in ["a", "b", "c"] { fail_with(item, message, code: 75) }
    expect sit("--halt-after 2").exit_code == exit_code
  })
}

test "a retry doesn't count toward a halt if only the quotes or other quoted text have changed" {
  with_list(["ann", "17", "status"], () => {
    (first, second, exit_code) = each(
      ("no user ITEM", "no user ‘ITEM’", 1),
      ("no user 'ITEM'", `no user "ITEM"`, 1),
      ("no user 'ITEM'", "no user 'root'", 1),
      ("no file 'ITEM.abc'", "no file 'ITEM.xyz'", 1),
      ("no user ‘ITEM’", "no group ‘ITEM’", 4),
    )

    for (wording, options, expected) in [
      (first, "--for 5s", 3),
      (second, "--halt-after 1", exit_code),
    ] {
      for item in ["ann", "17", "status"] {
        fail_with(item, wording.replace("ITEM", item), code: 75)
      }

      expect sit(options).exit_code == expected
    }
  })
}
