// How checks judge attempts, and which failures an outage excuses.
import exec { Script }
import server/scenarios { CommandResult, power_loss, run_command, set_disk_fault, wait }
import ../models/outage as outage_model { Night, Story, Try, unit }
import ./helpers {
  answer_polls_at_once, checks_go, down, expect_counts, expect_gaps, fail_with, failure, hang,
  history_of, items_that_are, new_job, runs_of, sit, sit_checked, start_checked, start_on_slow_disk,
  starts, taking, timeline, up, with_list, work_once, worked_on,
}

with scenarios

test "a failure that a failed check judges is excused, and its item keeps its place" {
  with_list(["a", "b", "c"], () => {
    Exec.register_once("work", failure, ["b"])
    checks_go([up, down, down])
    expect sit_checked("--check-every 50ms --attempts 1 --halt-after 1") == CommandResult {
      stderr: new_job + """
        batchrun: an outage has begun, as the check failed (exit code 7: no answer)
        batchrun: b: excused (exit code 1)
        batchrun: the outage is over
        batchrun: 3 done, 0 pending, 0 failed, 0 uncertain

        """,
    }

    expect timeline() == "? a b ? ? ? b c"
    expect history_of("b")
      == ["started", "exit code 1", "excused by an outage", "started", "exit code 0", "now done"]
  })
}

test "failures and interruptions that a passing check judges stand, and halt the sitting" {
  with_list(["a", "b", "c"], () => {
    (code, state) = each((1, "failed"), (137, "uncertain"))
    Exec.register("work", Script { code })
    checks_go([])
    result = sit_checked("--halt-after 2")
    expect result.exit_code == 4
      and result.stderr.contains("2 {state}")
      and timeline() == "? a ? b ?"
    expect history_of("a") == ["started", "exit code {code}", "now {state}"]
  })
}

test "a passing check doesn't judge a failure that came after it began" {
  with_list(["a", "b", "c"], () => {
    work_once("a", 1s, 1)
    work_once("b", 3s, 1)
    checks_go([up, taking(5s, up), down])
    expect sit_checked("-j 2").exit_code == 1 and timeline() == "? a b ? ? ? b c"
    expect items_that_are("failed") == ["a"]
  })
}

test "failures that are unjudged or end in an outage are all excused, and keep the list's order" {
  with_list(["a", "b", "c", "d", "e"], () => {
    // The check fails from 1s to 6s, and passes from 36s to 41s.
    for (item, time) in [("d", 1s), ("b", 3s), ("c", 20s), ("a", 38s)] { work_once(item, time, 1) }
    checks_go([up, taking(5s, down), taking(5s, up)])
    expect sit_checked("-j 4 --halt-after 1").exit_code == 0
    expect timeline() == "? a b c d ? ? a b c d e"
  })
}

test "until a failure is judged its item counts as running, and it stands if the runner dies" {
  with_list(["a", "b"], () => {
    fail_with("a", "no")
    checks_go([up, hang])
    runner = start_checked()
    wait(5s)
    expect run_command("status job").stdout.ends_with("(1 running now)\n")
    expect items_that_are("pending") == ["a", "b"] and run_command("failures job").stdout == ""
    expect history_of("a") == ["started", "exit code 1: no", "now running"]

    if each(false, true) { runner.signal(:kill) } else { power_loss() }
    expect_counts(pending: 1, failed: 1)
    checks_go([down])
    expect sit_checked().exit_code == 1 and worked_on() == ["a", "b"]
  })
}

test "a command doesn't start if another fails while its attempt is being saved" {
  with_list(["a", "b", "c"], () => {
    work_once("a", 1s, 1)
    checks_go([up, down])
    expect start_on_slow_disk("-j 2 --check health").wait_for_exit(5m) == 0
    expect timeline() == "? a ? ? a b c"
    expect history_of("b") == ["started", "didn't start", "started", "exit code 0", "now done"]
  })
}

test "an item that brings the service down is excused three times, until it's redone" {
  with_list(["a", "b", "c"], () => {
    fail_with("b", "no")
    checks_go([up, down, up, down, up, down, up, down])
    expect sit_checked().exit_code == 1 and timeline() == "? a b ? ? b ? ? b ? ? b ? ? c"
    expect_counts(done: 2, failed: 1)

    // The next three are spread over sittings, and the failure after them counts toward a halt.
    expect run_command("redo job b c").exit_code == 0
    for exit_code in [3, 3, 3, 4] {
      checks_go([up, down])
      expect sit_checked("--for 10s --halt-after 1").exit_code == exit_code
    }

    expect_counts(done: 1, pending: 1, failed: 1)
  })
}

test "an excuse lasts into the next sitting, even one with no check" {
  with_list(["a", "b", "c"], () => {
    Exec.register_once("work", Script { code: each(1, 75) }, ["b"])
    checks_go([up], down)
    result = sit_checked("--check-every 50ms --for 3s")
    expect result.exit_code == 3
      and result.stderr.contains("no answer")
      and worked_on() == ["a", "b"]
    expect_counts(done: 1, pending: 2)
    expect run_command("failures job").stdout == ""
    expect sit("--delay 1h --for 5s").exit_code == 0 and worked_on() == ["a", "b", "b", "c"]
  })
}

test "a failure stands if its excuse can't be recorded" {
  with_list(["a", "b"], () => {
    fail_with("a", "no")
    checks_go([up, taking(5s, down)])
    runner = start_checked()
    wait(2s)
    set_disk_fault(:error)
    expect runner.wait_for_exit(5m) == 2 and timeline() == "? a ?"
    expect runner.stderr().contains("a: exit code 1, but its verdict couldn't be recorded")
    set_disk_fault(:ok)
    expect_counts(pending: 1, failed: 1)
  })
}

test "a retry's delay counts from its failure, and an excused retry needs no new one" {
  with_list(["a"], () => {
    Exec.register("work", Script { code: 75 })
    checks_go([up, taking(4s, up), down])
    runner = start_checked("--check-every 3s --attempts 3")
    expect_gaps([10s, 3s, 20s])
    expect runner.wait_for_exit(1s) == 1 and runner.stderr().contains("a: retry in 10s")
  })
}

test "an interruption in an outage is uncertain, but doesn't count toward a halt" {
  with_list(["a", "b", "c"], () => {
    Exec.register("work", each(Script { code: 137 }, hang), ["b"])
    checks_go([up, down])
    expect sit_checked("--halt-after 1 --timeout 5s").exit_code == 1 and timeline() == "? a b ? ? c"
    expect_counts(done: 2, uncertain: 1)
    expect sit("--safe-to-repeat --attempts 1").exit_code == 1 and worked_on() == ["a", "b", "c"]
  })
}

test "an interruption in an outage counts toward a halt once its item has no excuses left" {
  with_list(["a", "b"], () => {
    for code in [1, 1, 1, 137] { Exec.register_once("work", Script { code }) }
    checks_go([up, down, up, down, up, down, up, down])
    expect sit_checked("--halt-after 1").exit_code == 4 and worked_on() == ["a", "a", "a", "a"]
  })
}

test "attempts count toward a halt in the order that they ended, however late they're judged" {
  with_list(["a", "b", "c", "d"], () => {
    (success_time, exit_code) = each((2s, 1), (4s, 4))
    work_once("a", 1s, 1)
    work_once("b", 3s, 1)
    work_once("c", success_time, 0)
    checks_go([], taking(5s, up))
    expect sit_checked("-j 3 --halt-after 2").exit_code == exit_code
  })
}

test "through kills, power cuts and disk faults, an item runs again only if it was excused" {
  set_time_limit(120s)
  with_list(["a", "b"], () => {
    for item in ["a", "b"] { work_once(item, 1s, 1) }
    checks_go([up, down])
    _ = simulate(() => sit_checked("-j 2 --for 5m"))
    power_loss()
    _ = sit_checked()
    expect items_that_are("pending").is_empty()
    for item in ["a", "b"] {
      excuses = history_of(item).count(line => line == "excused by an outage")
      expect runs_of(item) <= 1 + excuses
    }
  })
}

// Compares each start, each item's state and the exit code with the model's.
fn check_night(night: Night) {
  with_list(["0", "1", "2", "3"], () => {
    answer_polls_at_once()
    for item in 0..4 {
      for number in 0..4 {
        (time, result) = night.work(item, number)
        work_once("{item}", Duration.from_ms(time), result.code)
      }
    }

    checks_go(
      night.checks.map(
        check => taking(Duration.from_ms(check.units * unit), if check.passes { up } else { down })
      )
    )
    runner = start_checked(
      "-j {1 + night.more_places} --halt-after {night.halt_after} --for {night.deadline()}ms "
        + "--grace {unit}ms --check-every {unit}ms --check-timeout 1h"
    )

    exit_code = runner.wait_for_exit(24h) else panic("the sitting never ended")
    states =
      List.filled_by(4, item => copy (history_of("{item}").last() else "").trim_prefix("now "))
    expect Story { starts: starts(), states, exit_code } == night.story()
  })
}

test "with several commands at a time, outages go as their model says" (night: Night) {
  set_time_limit(120s)
  check_night(night)
}

test "a service that keeps going down uses up excuses as the model says, whenever time runs out" {
  set_time_limit(120s)
  checks = List.filled_by(12, at => outage_model.Check { units: 1, passes: at % 2 == 0 })
  (quick, slow) = (Try { units: 0, result: :failure }, Try { units: 2, result: :failure })
  check_night(Night {
    tries: [
      List.filled(4, quick),
      List.filled(4, slow),
      [quick, Try { ..slow, result: :killed }],
      [],
    ],
    checks,
    more_places: each(1, 2),
    halt_after: each(1, 3),
    allowance: each(0..=20),
  })
}
