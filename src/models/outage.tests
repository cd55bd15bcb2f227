// What the rules on outages say that one sitting does, with several commands at a time and no
// retries. It shares no code with the program. Times are in milliseconds.

type Units = Int where 0 <= it <= 3

pub table Result | code: Int {
  failure        | 1
  success        | 0
  killed         | 137
}

pub data Try { units: Units, result: Result }
pub data Check { units: Units, passes: Bool }

const max_tries = 4

type Tries = List<Try> where it.size <= max_tries
type Checks = List<Check> where it.size <= 12
type Allowance = Int where 0 <= it <= 20

// Each item is a position in `tries`. Tries and checks that aren't listed succeed.
pub data Night {
  tries: [Tries; 4],
  checks: Checks,
  more_places: Units,
  halt_after: Units,
  allowance: Allowance?,
}

// Each try takes some units and its own power of two. So no two things end at the same time.
pub const unit = 100_000

pub fn Night.work(self, item: Int, number: Int) -> (Int, Result) {
  given = @tries[item].get(number) else Try { units: 0, result: :success }
  (given.units * unit + 2.pow(item * max_tries + number), given.result)
}

pub fn Night.check(self, number: Int) -> (Int, Bool) {
  given = @checks.get(number) else Check { units: 0, passes: true }
  (given.units * unit, given.passes)
}

pub fn Night.deadline(self) -> Int { (@allowance else 1000) * unit + 90_000 }

pub data Story { starts: List<Text> = [], states: List<Text>, exit_code: Int = 0 }

data Run { item: Int, end: Int, result: Result }
data CheckRun { start: Int, end: Int, passes: Bool }

data World {
  night: Night,
  story: Story,
  now: Int = 0,
  running: List<Run> = [],
  unjudged: List<Run> = [],
  check: CheckRun? = none,
  last_check: CheckRun? = none,
  excuses: [Int; 4] = [0; 4],
  in_a_row: Int = 0,
  is_halted: Bool = false,
}

fn World.is_outage(self) -> Bool { @last_check?.passes == false }

fn World.next_item(self) -> Int? { @story.states.find("pending") }

fn World.judge(edit self, run: Run) {
  is_spared = @is_outage() and @excuses[run.item] < 3
  @story.states[run.item] = match run.result {
    :success => "done"
    :killed => "uncertain"
    :failure => if is_spared { "pending" } else { "failed" }
  }

  if run.result is :failure and is_spared { @excuses[run.item] += 1 }
  if run.result is :success { @in_a_row = 0 } else if not is_spared { @in_a_row += 1 }
  if 0 < @night.halt_after <= @in_a_row and @next_item() is not none { @is_halted = true }
}

fn World.check_due(self) -> Int? {
  if @check is not none or @is_halted { return none }
  last = @last_check else return 0
  if last.passes and @unjudged.is_empty() { return none }
  if not last.passes and @running.is_empty() and @next_item() is none { return none }
  due = if last.passes { @now } else { last.end + unit }
  if due < @night.deadline() { due } else { none }
}

fn World.start_all(edit self) {
  if @check_due() == @now {
    (time, passes) = @night.check(@story.starts.count(start => start == "?"))
    @check = CheckRun { start: @now, end: @now + time, passes }
    @story.starts.push("?")
  }

  if @last_check?.passes != true or not @unjudged.is_empty() { return }
  if @is_halted or @now >= @night.deadline() { return }
  while @running.size <= @night.more_places and @next_item() is some(item) {
    (time, result) = @night.work(item, @excuses[item])
    @running.push(Run { item, end: @now + time, result })
    @story.states[item] = "running"
    @story.starts.push("{item}")
  }
}

// The interval between checks and the grace are one unit each.
pub fn Night.story(self) -> Story {
  var world = World { night: self, story: Story { states: List.filled(4, "pending") } }
  loop {
    world.start_all()
    times =
      world.running.map(run => run.end) + [world.check?.end, world.check_due()].filter_map(at => at)
    world.now = times.filter(at => at < @deadline() + unit).min() else break
    if world.running.find_where(run => run.end == world.now) is some(at) {
      world.unjudged.push(world.running.remove(at))
    } else if world.check?.end == world.now {
      world.last_check = world.check.take()
    }

    while world.unjudged.first() is some(run)
        and (world.is_outage()
          or run.result is :success
          or run.end <= (world.last_check?.start else 0)) {
      world.judge(world.unjudged.remove(0))
    }
  }

  for run in copy world.unjudged { world.judge(run) }
  for run in world.running { world.story.states[run.item] = "uncertain" }
  exit_code = if world.is_halted {
    4
  } else if world.next_item() is not none {
    3
  } else if world.story.states.all(state => state == "done") {
    0
  } else {
    1
  }

  Story { ..world.story, exit_code }
}
