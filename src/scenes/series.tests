// Drawn series of sittings and requests, compared with the plain model and the timed one.
import exec { Script, ScriptStep }
import server/scenarios { power_loss, run_command, start_command, wait }
import ../models/plain
import ../models/timed { Cause, Check, End, Item, Job, Sitting }
import ./helpers {
  down, expect_counts, fail_with, hang, runs_of, sit, starts, taking, up, with_list, write_list,
}

with scenarios

// Whether `redo` or `mark-done` accepts this item.
fn accepts(command: Str, item: Item) -> Bool {
  run_command("{command} job {item.name}").exit_code == 0
}

fn expect_counts_by(count: fn(Str) -> Int) {
  expect_counts(count("done"), count("pending"), count("failed"), count("uncertain"))
}

type Step = sit(listed: List<Item>, is_safe: Bool) | redo(Item) | mark_done(Item)
type Steps = List<Step> where it.size <= 6

test "any series of sittings and requests agrees with a plain model" (steps: Steps) {
  set_time_limit(120s)
  with_list(["good", "bad", "flaky", "hanging"], () => {
    fail_with("bad", "no")
    fail_with("flaky", "busy", code: 75)
    Exec.register("work", Script { steps: [:sleep(1h)] }, ["hanging"])
    expect sit("--for 0s").exit_code == 3

    options = "-j 2 --attempts {plain.max_attempts} --delay 1s --timeout 2s"
    var job = plain.Job.new()
    for step in steps {
      match step {
        :sit(listed, is_safe) => {
          write_list(listed.map(item => item.name))
          _ = sit("{options} {if is_safe { "--safe-to-repeat" } else { "" }}")
          job.sit(listed, is_safe)
        }
        :redo(item) => expect accepts("redo", item) == job.request(item, "pending")
        :mark_done(item) => expect accepts("mark-done", item) == job.request(item, "done")
      }

      for item in Item.all { expect runs_of(item.name) == job.runs(item) }
      expect_counts_by(state => job.count(state))
    }
  })
}

type Turn = sit(Sitting) | redo(Item) | mark_done(Item)
type Turns = List<Turn> where it.size <= 5

// Runs one sitting, and cuts it short as it asks.
fn play(sitting: Sitting) -> End {
  padding = if sitting.is_padded { " \t" } else { "" }
  write_list(sitting.listed.map(item => "{padding}{item.name}{padding}"))
  var options = "--timeout {timed.timeout}s --grace {timed.grace}s --attempts {timed.max_attempts} "
    + "--delay {timed.first_delay}s --max-delay {timed.max_delay}s --halt-after {sitting.halt_after}"
  if sitting.is_padded { options.add(" --trim") }
  if sitting.is_safe { options.add(" --safe-to-repeat") }
  if sitting.cut is some((:allowance, tick)) { options.add(" --for {timed.cut_time(tick)}s") }
  if sitting.checks is some(checks) {
    // Each sitting has a line of its own, so that it can't get the checks that another left over.
    line = "health-{Clock.now().seconds()}"
    options.add(" --check {line} --check-timeout {timed.check_timeout}s")
    options.add(" --check-every {timed.check_every}s")
    time = Duration.from_seconds(timed.check_time)
    Exec.register("sh", taking(time, up))
    for check in checks {
      script = match check {
        :passes => taking(time, up)
        :refuses => taking(time, down)
        :hangs => hang
      }

      Exec.register_once("sh", script, [line])
    }
  }

  runner = start_command(
    "run job list {options} -- work \{} {if sitting.is_outage { "outage" } else { "" }}"
  )
  if sitting.cut is some((cause, tick))
      and runner.wait_for_exit(Duration.from_seconds(timed.cut_time(tick))) is none {
    match cause {
      :allowance => {}
      :sigterm => runner.signal(:term)
      :sigkill => runner.signal(:kill)
      :power_cut => power_loss()
    }
  }

  match runner.wait_for_exit(10m) else panic("the sitting never ended") {
    0 => :all_done
    1 => :some_set_aside
    2 if runner.stderr().contains("the list is empty") => :refused
    3 => :out_of_time
    4 => :halted
    137 => :died
    143 => :terminated
    else => panic("the sitting went wrong: {runner.stderr()}")
  }
}

// Compares each start, exit code and count with the model's. Returns how the sittings ended.
fn check_turns(turns: Turns) -> List<End> {
  var ends = List<End>()
  with_list(["good", "bad", "flaky", "hanging"], () => {
    work = ScriptStep.sleep(Duration.from_seconds(timed.work_time))
    Exec.register("work", Script { steps: [work] }, ["good"])
    Exec.register("work", Script { code: 1, steps: [work] }, ["bad"])
    Exec.register("work", Script { code: 75, steps: [work, :stderr("busy")] }, ["flaky"])
    Exec.register("work", Script { steps: [:sleep(1h)] }, ["hanging"])
    Exec.register("work", Script { code: 75, steps: [work, :stderr("down")] }, ["outage"])
    expect sit("--for 0s").exit_code == 3

    origin = Clock.now()
    var job = Job.new()
    for index, turn in turns {
      // Each turn has its own second of every ten, so its times never tie with an earlier one's.
      now = ((Clock.now() - origin).seconds() + 1).round_up(10) + index
      wait(origin + Duration.from_seconds(now) - Clock.now())

      earlier_starts = starts().size
      match turn {
        :sit(sitting) => {
          end = play(sitting)
          seen = copy starts().map(name => Item.from_name(name))[earlier_starts..]
          expect (seen, end) == job.sit(sitting, now, seen)
          ends.push(end)
        }
        :redo(item) => expect accepts("redo", item) == job.request(item, "pending", now)
        :mark_done(item) => expect accepts("mark-done", item) == job.request(item, "done", now)
      }

      expect_counts_by(state => job.count(state))
    }
  })

  ends
}

test "sittings that halt, run out of time or lose their runner agree with a timed model" (
  turns: Turns,
) {
  set_time_limit(120s)
  _ = check_turns(turns)
}

const every_item: List<Item> = [:flaky, :good, :hanging, :bad]

test "a sitting that's cut short at any point is carried on as the timed model says" {
  set_time_limit(120s)
  cause = each(Cause.all)
  first = Sitting { listed: every_item, is_safe: each(false, true), cut: (cause, each(0..12)) }
  ends =
    check_turns([:sit(first), :sit(Sitting { ..first, listed: every_item.reversed(), cut: none })])
  cut_end: End = match cause {
    :allowance => :out_of_time
    :sigterm => :terminated
    :sigkill | :power_cut => :died
  }

  expect ends == [cut_end, :some_set_aside]
}

test "an outage halts sittings as the timed model says, and costs no item" {
  outage = Sitting { listed: every_item, is_outage: true, halt_after: 2 }
  recovery = Sitting { listed: [:good], halt_after: 2 }
  expect check_turns([:sit(outage), :sit(Sitting { ..outage, halt_after: 1 }), :sit(recovery)])
    == [:halted, :halted, :all_done]
}

test "sittings that all have a check agree with the timed model" (turns: Turns) {
  set_time_limit(120s)
  flapping: List<Check> = [:passes, :refuses, :passes, :refuses]
  _ = check_turns(turns.map(turn => match turn {
    :sit(sitting) => Turn.sit(Sitting { ..sitting, checks: sitting.checks else flapping })
    else => turn
  }))
}

test "outages that are cut short at any point are carried on as the timed model says" {
  set_time_limit(120s)
  checks: List<Check> = [:passes, :refuses, :passes, :hangs, :passes, :passes, :refuses]
  first = Sitting {
    listed: every_item,
    is_safe: true,
    checks,
    cut: (each(Cause.all), each(0..=15)),
  }

  expect check_turns([:sit(first), :sit(Sitting { ..first, cut: none })])[1] == :some_set_aside
}
