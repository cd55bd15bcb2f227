// What becomes of an item whose command fails, can't start or is interrupted.
import exec { Script }
import tasks
import server/scenarios { CommandResult, run_command, start_command, wait }
import ./helpers { expect_counts, new_job, sit, with_list, worked_on }

with scenarios

test "a failed item isn't run again" {
  with_list(["a", "b"], () => {
    Exec.register("work", Script { code: 3 }, ["a"])
    expect sit() == CommandResult {
      exit_code: 1,
      stderr: "{new_job}batchrun: a: failed (exit code 3)\n"
        + "batchrun: 1 done, 0 pending, 1 failed, 0 uncertain\n",
    }

    expect sit().exit_code == 1 and worked_on() == ["a", "b"]
  })
}

test "a program that can't start costs no item" {
  with_list(["a", "b"], () => {
    Exec.register("work", Script { runnable: false })
    result = sit()
    expect result.exit_code == 2 and result.stderr.contains("can't run work")
    expect_counts(pending: 2)
  })
}

test "a program that can't start is tried just once, however many may run" {
  with_list(["a", "b", "c"], () => {
    Exec.register("work", Script { runnable: false })
    expect sit("-j 3").exit_code == 2
    expect run_command("history job b").stdout == "now pending\n"
  })
}

test "an item that's too long for a command line fails alone" {
  with_list(["a", "b", "c"], () => {
    runner = start_command("run job list --retry-any-code -- work")
    wait(500ms)
    exec.Exec.spawn.answer_next(:failed(:too_large))
    expect runner.wait_for_exit(1m) == 1 and worked_on() == ["a", "c"]
    expect run_command("failures job").stdout == "1 failed: too long for a command line\n    b\n"
  })
}

test "a start that may have gone through leaves its item uncertain" {
  with_list(["a", "b", "c"], () => {
    runner = start_command("run job list -- work")
    wait(500ms)
    exec.Exec.spawn.answer_next(each(:failed(:busy), :failed(:other), :timed_out, :canceled))
    expect runner.wait_for_exit(1m) == 2
    expect sit().exit_code == 1 and worked_on() == ["a", "c"]
    expect_counts(done: 2, uncertain: 1)
  })
}

test "runners that start together never share an item" {
  with_list(["a", "b", "c"], () => {
    results = simulate(only: [], () => tasks.map_index(3, _ => sit()))
    expect worked_on() == ["a", "b", "c"]
    expect results.all(result => result.exit_code == 0 or result.stderr.contains("in use"))
    expect results.count(result => result.stderr.contains(new_job)) == 1
  })
}

test "the items that were running when the runner was killed are set aside" {
  with_list(["a", "b", "c", "d", "e"], () => {
    runner = start_command("run job list -j 2 -- work")
    wait(1500ms)
    expect run_command("status job").stdout.ends_with("total     5\n(2 running now)\n")
    runner.signal(:kill)
    expect_counts(done: 2, pending: 1, uncertain: 2)
    expect sit().exit_code == 1 and worked_on() == ["a", "b", "c", "d", "e"]
    expect_counts(done: 3, uncertain: 2)
  })
}

test "a command that a shell reports as killed isn't retried" {
  with_list(["a", "b"], () => {
    Exec.register("work", Script { code: 137 }, ["a"])
    Exec.register_once("work", Script { code: 1 }, ["b"])
    expect sit("--retry-code 137").exit_code == 2
    expect sit("--retry-any-code").exit_code == 1 and worked_on() == ["a", "b", "b"]
    expect_counts(done: 1, uncertain: 1)
  })
}

test "an interrupted item is retried only in a sitting that's declared safe to repeat" {
  with_list(["a", "b"], () => {
    runner = start_command("run job list --safe-to-repeat -- work")
    wait(1500ms)
    runner.signal(:kill)
    expect sit().exit_code == 1 and worked_on() == ["a", "b"]
    expect sit("--safe-to-repeat").exit_code == 0 and worked_on() == ["a", "b", "b"]
  })
}

test "an item that always hangs is left uncertain once its attempts run out" {
  with_list(["a"], () => {
    Exec.register("work", Script { steps: [:sleep(1h)] })
    for _ in 0..2 {
      expect sit("--safe-to-repeat --timeout 1s --attempts 3").exit_code == 1
      expect worked_on() == ["a", "a", "a"]
    }

    expect_counts(uncertain: 1)
  })
}

test "an item that always takes the runner down uses up its attempts too" {
  with_list(["a"], () => {
    Exec.register("work", Script { steps: [:sleep(1h)] })
    for _ in 0..3 {
      runner = start_command("run job list --safe-to-repeat --attempts 2 -- work")
      wait(1m)
      runner.signal(:kill)
    }

    expect worked_on() == ["a", "a"]
    expect_counts(uncertain: 1)
  })
}
