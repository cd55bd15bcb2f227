// When the user's check runs, and when it's stopped.
import exec { Script }
import server/scenarios { start_command, wait }
import ./helpers {
  checks_go, down, expect_counts, fail_with, hang, items_that_are, new_job, sit, sit_checked,
  start_checked, taking, timeline, up, with_list, work_once, worked_on,
}

with scenarios

test "an empty check, a time of 0s and a check's time without --check are refused" {
  with_list(["a"], () => {
    (options, message) = each(
      ("--check ''", "can't be empty"),
      ("--check health --check-every 0s", "has to be more than 0s"),
      ("--check health --check-timeout 0s", "has to be more than 0s"),
      ("--check-every 30s", "--check-every needs --check"),
      ("--check-timeout 30s", "--check-timeout needs --check"),
    )

    result = sit(options)
    expect result.exit_code == 2 and result.stderr.contains(message) and timeline() == ""
  })
}

test "a check runs once before the first command, with no item, and what it prints is dropped" {
  with_list(["a", "b"], () => {
    checks_go([taking(5s, Script { ..down, code: 0 })])
    runner = start_command(`run job list -j 2 --check 'health {}' -- work`)
    wait(4s)
    expect timeline() == "?" and Exec.calls.last() == ["sh", "-c", "--", `health {}`]
    expect runner.wait_for_exit(1m) == 0 and timeline() == "? a b" and runner.stdout() == ""
    expect runner.stderr() == "{new_job}batchrun: 2 done, 0 pending, 0 failed, 0 uncertain\n"
  })
}

test "a sitting with nothing to start runs no check" {
  with_list(["a"], () => {
    expect sit_checked("--for 0s").exit_code == 3
    Exec.register_once("work", Script { code: 75 })
    expect sit("--for 1s").exit_code == 3 and sit_checked("--for 1s").exit_code == 3
    expect sit().exit_code == 0 and sit_checked().exit_code == 0
    expect timeline() == "a a"
  })
}

test "a first check that can't be run ends the sitting" {
  with_list(["a", "b", "c"], () => {
    checks_go([each(Script { code: 126 }, Script { code: 127 }, Script { runnable: false })])
    result = sit_checked()
    expect result.exit_code == 2 and result.stderr.contains("can't run the check")
    expect worked_on() == [] and not result.stderr.contains("outage")
    expect_counts(pending: 3)
  })
}

test "a sitting that begins in an outage waits, and repeats the check after each one has ended" {
  with_list(["a"], () => {
    checks_go([taking(5s, down), taking(5s, Script { code: 127 })])
    (option, interval) = each(("", 30s), ("--check-every 8s", 8s))
    runner = start_checked(option)
    wait(500ms)
    for (before, after) in [("?", "? ?"), ("? ?", "? ? ? a")] {
      wait(interval + 4s)
      expect timeline() == before
      wait(1s)
      expect timeline() == after
    }

    expect runner.wait_for_exit(1m) == 0
    expect runner.stderr().lines().filter(line => line.contains("outage")) == [
      "batchrun: an outage has begun, as the check failed (exit code 7: no answer)",
      "batchrun: the outage is over",
    ]
  })
}

test "a check that runs past its timeout fails" {
  with_list(["a"], () => {
    checks_go([hang])
    (option, timeout) = each(("--timeout 2s", 30s), ("--check-timeout 5s", 5s))
    runner = start_checked(option)
    wait(timeout - 500ms)
    expect not runner.stderr().contains("outage")
    wait(1s)
    expect runner.stderr().contains("an outage has begun, as the check failed (timed out)")
    expect runner.wait_for_exit(1m) == 0 and timeline() == "? ? a"
  })
}

test "a sitting doesn't wait for a check that's due after its allowance" {
  with_list(["a"], () => {
    checks_go([], down)
    expect start_checked("--for 80s").wait_for_exit(61s) == 3 and timeline() == "? ? ?"
  })
}

test "a signal ends the wait for the next check at once" {
  with_list(["a"], () => {
    checks_go([down])
    runner = start_checked()
    wait(10s)
    runner.signal(:term)
    expect runner.wait_for_exit(1s) == 143 and timeline() == "?"
  })
}

test "a running check gets the grace, and gives no result if it's stopped" {
  with_list(["a", "b"], () => {
    fail_with("a", "no")
    is_in_time = each(true, false)
    checks_go([up, taking(if is_in_time { 14s } else { 16s }, down)])
    is_by_signal = each(false, true)
    runner = start_checked("--grace 10s {if is_by_signal { "" } else { "--for 5s" }}")
    wait(5s)
    if is_by_signal { runner.signal(:term) }
    expect runner.wait_for_exit(10500ms) == if is_by_signal { 143 } else { 3 }
    expect timeline() == "? a ?" and runner.stderr().contains("outage") == is_in_time
    expect items_that_are("pending").has("a") == is_in_time
  })
}

test "after a halt, a running check gets only the grace, while commands get to finish" {
  with_list(["a", "b", "c", "d"], () => {
    for _ in 0..3 {
      work_once("a", 1s, 1)
      checks_go([up, down])
      expect sit_checked("--for 5s").exit_code == 3
    }

    // The check hangs from 2s, and a halts the sitting at 5s.
    work_once("a", 5s, 1)
    work_once("b", 1s, 1)
    (time, end) = each((8s, 15s), (20s, 20s))
    work_once("c", time, 0)
    checks_go([up, down, hang])
    runner = start_checked("-j 3 --halt-after 1 --check-every 1s --grace 10s")
    expect runner.wait_for_exit(end - 500ms) is none and runner.wait_for_exit(1s) == 4
    expect_counts(done: 1, pending: 2, failed: 1)
  })
}
