// Drawn sittings with several commands at a time, watched from outside the runner.
import exec { Script, ScriptStep }
import server/scenarios { run_command, set_disk_fault, start_command }
import ./helpers { Few, answer_polls_at_once, items_that_are, sit, with_list, worked_on }

with scenarios

type Seconds = Int where 0 <= it <= 30
data Work { seconds: Few, is_failure: Bool }
type Works = List<Work> where it.size <= 6

// A sitting with several commands at a time, on a disk that may take seconds over each sync.
data Crowd { works: Works, more_places: Few, sync: Few, halt_after: Few, allowance: Seconds }

// A command as it's seen from outside the runner, to the nearest second of the sitting.
data Seen { start: Int, end: Int, is_failure: Bool }

// Runs the sitting, on items that are named for their positions. Returns the commands that started.
fn watch(crowd: Crowd) -> List<Seen> {
  for at, work in crowd.works {
    steps: List<ScriptStep> = [:sleep(Duration.from_seconds(work.seconds))]
    Exec.register("work", Script { code: if work.is_failure { 1 } else { 0 }, steps }, ["{at}"])
  }

  expect sit("--for 0s").exit_code == if crowd.works.is_empty() { 2 } else { 3 }
  answer_polls_at_once()
  set_disk_fault(:slow(Duration.from_seconds(crowd.sync)), optional: true)
  began = Clock.now()
  runner = start_command(
    "run job list -j {2 + crowd.more_places} --halt-after {crowd.halt_after} "
      + "--for {crowd.allowance}s --grace 1s -- work"
  )

  var seen = List<Seen>()
  loop {
    is_over = runner.wait_for_exit(250ms) is not none
    start = (Clock.now() - began).seconds()
    for work in crowd.works[seen.size..worked_on().size] {
      seen.push(Seen { start, end: start + work.seconds, is_failure: work.is_failure })
    }

    if is_over { break }
  }

  set_disk_fault(:ok)
  seen
}

fn check_crowd(crowd: Crowd) {
  with_list(List.filled_by(crowd.works.size, at => "{at}"), () => {
    seen = watch(crowd)
    if crowd.works.is_empty() {
      expect worked_on() == [] and run_command("status job").stderr.contains("there's no job")
      return
    }

    (done, failed) = (items_that_are("done"), items_that_are("failed"))
    for at, command in seen {
      // A command that ended before its grace did is recorded as it ended.
      if command.end <= crowd.allowance {
        expect if command.is_failure { failed.has("{at}") } else { done.has("{at}") }
      }

      // None starts once too many have failed, with no success since they began.
      last_success = seen[..at].filter(it => not it.is_failure).map(it => it.end).max() else -1
      in_a_row =
        seen.count(it => it.is_failure and last_success < it.start and it.end < command.start)
      expect crowd.halt_after == 0 or in_a_row < crowd.halt_after
    }

    // Only the allowance or a halt leaves an item untried.
    if crowd.allowance == 30 and crowd.sync <= 1 and failed.is_empty() {
      expect done.size == crowd.works.size
    }
  })
}

test "with several commands at a time, the runner goes by all that have ended" (crowd: Crowd) {
  set_time_limit(120s)
  check_crowd(crowd)
}

test "an outage or the end of the allowance is heeded wherever it falls among the syncs" {
  set_time_limit(120s)
  works = List.filled(5, Work { seconds: 1, is_failure: each(false, true) })
  check_crowd(Crowd { works, more_places: 3, sync: 3, halt_after: 2, allowance: each(0..=30) })
}
