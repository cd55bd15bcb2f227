// Sittings whose output is a pipe, which may lose its reader.
import exec { Script, ScriptStep }
import server/scenarios { remove_file, start_command, wait }
import ../models/trim { Name }
import ./helpers {
  Few, answer_polls_at_once, checks_go, expect_counts, failure, history_of, items_that_are, runs_of,
  sit, taking, with_list, worked_on,
}

with scenarios

fn with_piped_output(lines: [Text], scene: fn()) {
  with_list(lines, () => {
    remove_file("/dev/stdout")
    scene()
  })
}

const printing_failure = Script { code: 75, steps: [:sleep(3s), :stdout("b\n")] }

test "a failure with the output closed isn't retried, and its history says why" {
  with_piped_output(["a", "b", "c"], () => {
    Exec.register("work", printing_failure, ["b"])

    // The system may refuse to open the streams again, and then they're written to directly.
    for _ in 0..each(0, 2) { exec.Exec.standard_stream.answer_next(:failed(:denied)) }
    runner = start_command("run job list --retry-any-code -- work")
    wait(2s)
    runner.close_output()
    expect runner.wait_for_exit(1m) == 2
    expect history_of("b") == ["started", "exit code 75 with the output closed", "now uncertain"]
    expect sit().exit_code == 1 and worked_on() == ["a", "b", "c"]
  })
}

test "a closed output decides the exit code of a sitting that was ending, unless a signal does" {
  with_piped_output(["a", "b", "c"], () => {
    Exec.register("work", taking(1s, failure), ["a"])
    Exec.register("work", printing_failure, ["b"])
    (options, is_signaled) = each(("--halt-after 1", false), ("--for 500ms", false), ("", true))
    runner = start_command("run job list -j 2 {options} -- work")
    wait(500ms)
    runner.close_output()
    if is_signaled { runner.signal(:int) }
    expect runner.wait_for_exit(1m) == if is_signaled { 130 } else { 2 }
    expect runner.stderr().contains("the output was closed")
    expect_counts(pending: 1, failed: 1, uncertain: 1)
  })
}

test "through kills, power cuts and disk faults, piped output is passed on once at most" {
  set_time_limit(120s)
  with_piped_output(["a", "b"], () => {
    for item in ["a", "b"] {
      Exec.register("work", Script { steps: [:stdout(item)] }, [item])
    }

    first = simulate(() => sit("-j 2"))
    printed = first.stdout + sit().stdout
    expect ["a", "b"].all(item => printed.count(item) <= 1 and runs_of(item) <= 1)
    expect first.exit_code != 0 or printed is "ab" | "ba"
  })
}

// A command that works for a while, may print its item, works some more, and exits.
data Printer { before: Few, prints: Bool, after: Few, name: Name }
type Printers = List<Printer> where 1 <= it.size <= 6

// The reader leaves half a second after `leaves_at`, and the grace is a second and a half.
data Pipeline { printers: Printers, more_places: Few, leaves_at: Few, has_check: Bool }

fn check_pipeline(pipeline: Pipeline) {
  Pipeline { printers, more_places, leaves_at, has_check } = pipeline
  with_piped_output(List.filled_by(printers.size, at => "{at}"), () => {
    answer_polls_at_once()
    checks_go([])

    // No two items take the same number of milliseconds, so none ends just as another prints.
    var times = List<(Duration, Duration)>()
    for at, it in printers {
      offset = Duration.from_ms(1 << at)
      (before, after) = (Duration.from_seconds(it.before) + offset, Duration.from_seconds(it.after))
      steps: List<ScriptStep> = [
        :sleep(before),
        :stdout(if it.prints { "{at}\n" } else { "" }),
        :sleep(after),
      ]
      Exec.register("work", Script { code: it.name.exit_code, steps }, ["{at}"])
      times.push((before, before + after))
    }

    runner = start_command(
      "run job list -j {1 + more_places} --grace 1500ms {if has_check { "--check up" } else { "" }} -- work"
    )
    left_at = Duration.from_seconds(leaves_at) + 500ms
    wait(left_at)
    runner.close_output()
    exit_code = runner.wait_for_exit(1m)

    // When each would start if nothing stopped it, and when one first prints to nobody.
    var start_times = List<Duration>(), free = List.filled(1 + more_places, 0s), cut_at = forever
    for at, (prints_after, ends_after) in times {
      free.sort()
      start_times.push(free[0])
      if printers[at].prints and free[0] + prints_after > left_at {
        cut_at = min(cut_at, free[0] + prints_after)
      }

      free[0] += ends_after
    }

    for at, it in printers {
      end = start_times[at] + times[at].1
      state = if start_times[at] >= cut_at {
        "pending"
      } else if end < cut_at or (it.name is :good and end < cut_at + 1500ms) {
        it.name.outcome
      } else {
        "uncertain"
      }

      expect items_that_are(state).has("{at}")
    }

    expect worked_on().size == start_times.count(start => start < cut_at)
    expect runner.stderr().count("the output was closed") == if cut_at == forever { 0 } else { 1 }
    expect exit_code
      == if cut_at < forever { 2 } else if printers.all(it => it.name is :good) { 0 } else { 1 }
  })
}

test "once a command prints to a closed output, none starts, and none that's running fails" (
  pipeline: Pipeline,
) {
  set_time_limit(120s)
  check_pipeline(pipeline)
}
