// Which failures are temporary, and when they're retried.
import exec { Script }
import server/scenarios { move_clock, start_command, wait }
import ./helpers { expect_counts, expect_gaps, fail_with, sit, with_list, worked_on }

with scenarios

test "the codes that the user names are temporary in place of 75" {
  with_list(["a", "b", "c"], () => {
    for (item, code) in [("a", 8), ("b", 75), ("c", 9)] { fail_with(item, "no", code) }
    expect sit("--retry-code 8 --retry-code 9 --attempts 2").exit_code == 1
    expect worked_on() == ["a", "b", "c", "a", "c"]
  })
}

test "a failure can be temporary by its message" {
  with_list(["a", "b"], () => {
    fail_with("a", "Connection Reset by peer")
    fail_with("b", "connection reset, so reconnecting\nno such user")
    expect sit("--retry-text 'connection reset' --attempts 2").exit_code == 1
    expect worked_on() == ["a", "b", "a"]
  })
}

test "each of the user's phrases counts, in any case" {
  with_list(["a", "b", "c"], () => {
    for (item, message) in [("a", "too busy"), ("b", "no"), ("c", "timed out")] {
      fail_with(item, message)
    }

    expect sit("--retry-text BUSY --retry-text 'Timed Out' --attempts 2").exit_code == 1
    expect worked_on() == ["a", "b", "c", "a", "c"]
  })
}

test "a temporary failure is retried after growing delays, while other items run" {
  with_list(["a", "b"], () => {
    for _ in 0..3 { Exec.register_once("work", Script { code: 75 }, ["a"]) }
    runner = start_command("run job list -- work")
    for (pause, retries) in [(9s, 0), (20s, 1), (40s, 2), (2s, 3)] {
      wait(pause)
      expect worked_on() == ["a", "b"] + List<Text>.filled(retries, "a")
    }

    expect runner.wait_for_exit(1m) == 0
    expect runner.stderr().contains("batchrun: a: retry in 40s (exit code 75)\n")
  })
}

test "delays stop growing at the longest that's allowed" {
  with_list(["a"], () => {
    Exec.register("work", Script { code: 75 })
    runner = start_command("run job list --delay 3s --max-delay 7s -- work")
    expect_gaps([3s, 6s, 7s, 7s])
    expect runner.wait_for_exit(1s) == 1
  })
}

test "by default, an item gets five attempts, and no delay is over an hour" {
  with_list(["a"], () => {
    Exec.register("work", Script { code: 75 })
    runner = start_command("run job list --delay 2h --for 1m -- work")
    expect runner.wait_for_exit(1s) == 3
    expect runner.stderr().contains("a: retry in 3600s (exit code 75)")
    move_clock(1h)
    expect sit("--delay 0s").exit_code == 1 and worked_on() == ["a", "a", "a", "a", "a"]
  })
}

test "an item's delay and its count of attempts outlast the runner" {
  with_list(["a"], () => {
    Exec.register("work", Script { code: 9 })
    options = "--retry-code 8 --retry-code 9 --attempts 3 --delay 1m"
    first = start_command("run job list {options} -- work")
    wait(90s)
    first.signal(:kill)
    expect_counts(pending: 1)

    second = start_command("run job list {options} -- work")
    wait(85s)
    expect worked_on() == ["a", "a"]
    expect second.wait_for_exit(10s) == 1 and worked_on() == ["a", "a", "a"]
    expect_counts(failed: 1)
  })
}

test "a retry is due at once if the clock was set back to before its last attempt" {
  with_list(["a"], () => {
    Exec.register_once("work", Script { code: 75 })
    expect sit("--for 5s").exit_code == 3
    move_clock(-1h)
    expect sit("--for 5s").exit_code == 0 and worked_on() == ["a", "a"]
  })
}
