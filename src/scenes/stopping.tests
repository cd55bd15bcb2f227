// How the allowance, signals and timeouts end a sitting and its commands.
import exec { Script }
import unix { SignalKind }
import server/scenarios { run_command, set_disk_fault, start_command, wait }
import ./helpers { expect_counts, sit, start_on_slow_disk, with_list, worked_on, write_list }

with scenarios

test "a sitting ends with its allowance, and the next one continues" {
  with_list(["a", "b", "c", "d", "e"], () => {
    expect sit("--for 0s").exit_code == 3 and worked_on() == []
    expect sit("--for 2500ms").exit_code == 3
    expect_counts(done: 3, pending: 2)
    write_list(["f", "e", "d", "c", "b", "a"])
    expect sit("--for 2500ms").exit_code == 0 and worked_on() == ["a", "b", "c", "f", "e", "d"]
  })
}

test "the time that the list takes to arrive is part of the allowance" {
  with_list([], () => {
    runner = start_command("run job - --for 10s -- work")
    runner.type_text("a\nb\n")
    wait(9500ms)
    runner.close_input()
    expect runner.wait_for_exit(1m) == 3 and worked_on() == ["a"]
  })
}

test "a sitting doesn't wait for a retry that's due after its allowance" {
  with_list(["a"], () => {
    Exec.register_once("work", Script { code: 75 })
    expect start_command("run job list --for 1m --delay 2m -- work").wait_for_exit(1s) == 3
    wait(2m)
    expect sit("--for 1m").exit_code == 0
  })
}

test "a command doesn't start if the sitting ends while its attempt is being saved" {
  with_list(["a", "b"], () => {
    is_by_signal = each(false, true)
    runner = start_command("run job list {if is_by_signal { "" } else { "--for 8s" }} -- work")
    wait(500ms)

    // Saving the end of a takes until 6s, and saving the start of b until 11s.
    set_disk_fault(:slow(5s))
    wait(7500ms)
    if is_by_signal { runner.signal(:term) }
    expect runner.wait_for_exit(1m) == if is_by_signal { 143 } else { 3 }
    expect worked_on() == ["a"]
    set_disk_fault(:ok)
    expect run_command("history job b").stdout.ends_with("didn't start\nnow pending\n")
    expect sit().exit_code == 0 and worked_on() == ["a", "b"]
  })
}

test "a command that outlasts the grace period or its timeout is uncertain" {
  with_list(["a"], () => {
    Exec.register("work", Script { steps: [:sleep(1h)], ignores_signals: each(false, true) })
    runner = start_command("run job list {each("--for 10s --grace 20s", "--timeout 30s")} -- work")
    expect runner.wait_for_exit(29s) is none
    expect runner.wait_for_exit(7s) == 1
    expect_counts(uncertain: 1)
  })
}

test "a signal lets the running command finish" {
  with_list(["a", "b", "c"], () => {
    runner = start_command("run job list -- work")
    wait(1500ms)
    (signal, exit_code) = each((SignalKind.int, 130), (SignalKind.term, 143), (SignalKind.hup, 129))
    runner.signal(signal)
    expect runner.wait_for_exit(1s) == exit_code
    expect_counts(done: 2, pending: 1)
  })
}

test "after a signal, a command gets its grace and no more, whatever SIGTERM or SIGHUP follows" {
  with_list(["a", "b"], () => {
    Exec.register("work", Script { steps: [:sleep(1h)] })
    (option, grace) = each(("--grace 10s", 10s), ("--grace 1m", 1m), ("", 30s))
    runner = start_command("run job list {option} -- work")
    wait(1s)
    runner.signal(:term)
    wait(1s)
    runner.signal(each(SignalKind.term, SignalKind.hup))
    expect runner.wait_for_exit(grace - 1500ms) is none
    expect runner.wait_for_exit(1s) == 143
    expect_counts(pending: 1, uncertain: 1)
  })
}

test "a late signal doesn't give a command a second grace period" {
  with_list(["a"], () => {
    Exec.register("work", Script { steps: [:sleep(1h)], ignores_signals: true })
    runner = start_command("run job list --for 10s --grace 10s -- work")

    // The command gets SIGTERM at 20s, and SIGKILL at 25s.
    pause = each(15s, 22s)
    wait(pause)
    runner.signal(:term)
    expect runner.wait_for_exit(24500ms - pause) is none
    expect runner.wait_for_exit(1s) == 143
  })
}

test "a second Ctrl-C stops the running command" {
  with_list(["a", "b"], () => {
    Exec.register("work", Script { steps: [:sleep(1h)] })
    runner = start_command("run job list -- work")
    for _ in 0..2 {
      expect runner.wait_for_exit(1s) is none
      runner.signal(:int)
    }

    expect runner.wait_for_exit(1s) == 130
    expect_counts(pending: 1, uncertain: 1)
  })
}

test "a command that succeeded while another was being started isn't taken to have been stopped" {
  with_list(["a", "b"], () => {
    runner = start_on_slow_disk("-j 2 --grace 0s")
    wait(1500ms)
    runner.signal(:term)
    expect runner.wait_for_exit(1m) == 143
    expect_counts(done: 1, pending: 1)
  })
}
