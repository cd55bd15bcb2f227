// What a job still knows after kills, power cuts, disk faults and damage to its journal.
import server/scenarios {
  power_loss, read_file_bytes, remove_file, run_command, set_disk_fault, start_command, wait,
  write_file,
}
import ./helpers { expect_counts, fail_with, items_that_are, runs_of, sit, with_list, worked_on }

with scenarios

test "when the disk fails, nothing more starts, and an end that wasn't recorded is uncertain" {
  with_list(["a", "b", "c"], () => {
    runner = start_command("run job list -- work")
    wait(1500ms)
    set_disk_fault(:error)
    expect runner.wait_for_exit(1m) == 2 and worked_on() == ["a", "b"]
    expect runner.stderr().contains("b: exit code 0, but that couldn't be recorded")
    expect runner.stderr().contains("1 done, 1 pending, 0 failed, 1 uncertain")
    set_disk_fault(:ok)
    expect sit().exit_code == 1 and worked_on() == ["a", "b", "c"]
  })
}

test "a power cut doesn't undo what a report has said" {
  with_list(["a", "b"], () => {
    // If a runner is killed during a sync, the next one copies the log to its second file.
    if each(false, true) {
      killed = start_command("run job - -- work", piped_input: "other")
      wait(500ms)
      set_disk_fault(:slow(1m))
      wait(1s)
      killed.signal(:kill)
      set_disk_fault(:ok)
      expect killed.wait_for_exit(2m) == 137
    }

    _ = start_command("run job list -- work")
    wait(500ms)
    set_disk_fault(:slow(1m))
    wait(1s)  // The end of a has been written, and the runner is waiting for its sync.
    set_disk_fault(:ok)
    expect items_that_are("done") == ["a"]
    power_loss()
    expect_counts(done: 1, pending: 1)
  })
}

test "a journal that was only partly copied is refused, and no done item runs again" {
  with_list(["a", "b", "c", "d", "e", "f"], () => {
    expect sit().exit_code == 0
    write_file("job/history.0", (read_file_bytes("job/history.0") else [])[..200])
    expect sit().exit_code == 2 and worked_on() == ["a", "b", "c", "d", "e", "f"]
    expect run_command("status job").stderr.contains("part of the job's journal is missing")

    // The user may choose to go on. What was copied ends with the start of b.
    remove_file("job/history-length")
    expect sit().exit_code == 1
      and worked_on() == ["a", "b", "c", "d", "e", "f", "c", "d", "e", "f"]
  })
}

type Damage = cut | zeroed | flipped | removed

test "after any damage to a file of the journal, a job is refused or knows all that it did" (
  damage: Damage,
  place: u16,
  is_in_second_file: Bool,
  ends_with_request: Bool,
) {
  with_list(["a", "b", "c"], () => {
    fail_with("b", "no")
    expect sit().exit_code == 1
    if ends_with_request { expect run_command("mark-done job b").exit_code == 0 }
    status = run_command("status job")

    path = "job/history.{if is_in_second_file { 1 } else { 0 }}"
    var contents = read_file_bytes(path) else panic("the log has two files")
    at = Int(place) % ((contents.find_last('\n') else 0) + 1)
    match damage {
      :cut => contents.truncate(at)
      :zeroed => for edit byte in contents[at..] { byte = 0 }
      :flipped => contents[at] ^= 1
      :removed => {}
    }

    if damage is :removed { remove_file(path) } else { write_file(path, contents) }
    status_now = run_command("status job")
    expect status_now.exit_code == 2 or status_now == status
    expect sit().exit_code == 2 or run_command("status job") == status
    expect worked_on() == ["a", "b", "c"]
  })
}

test "through kills, power cuts and disk faults, no item runs twice or is lost" {
  set_time_limit(120s)
  with_list(["a", "b", "c"], () => {
    _ = simulate(() => sit("-j 2"))
    power_loss()
    _ = sit()
    expect ["a", "b", "c"].all(item => runs_of(item) <= 1)
    expect items_that_are("pending").is_empty()
    expect items_that_are("done").all(item => runs_of(item) == 1)
  })
}

test "through kills, power cuts and disk faults, a repeatable job finishes, and repeats no done item" {
  set_time_limit(120s)
  with_list(["a", "b", "c"], () => {
    expect sit("--for 0s").exit_code == 3

    // A fault may hit every attempt at one item, so this sitting runs out of time, not attempts.
    options = "--safe-to-repeat --retry-any-code --attempts 100"
    _ = simulate(() => sit("{options} --for 1m"))
    (done, earlier_runs) = (items_that_are("done"), worked_on())
    expect sit(options).exit_code == 0
    expect done.all(item => runs_of(item) == earlier_runs.count(it => it == item))
    expect_counts(done: 3)
  })
}
