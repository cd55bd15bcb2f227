// What the spec and NOTES.md say that sittings do, when they run one command at a time. It shares
// no code with the program. Times are in seconds, and scenes/series.tests gives `run` the same
// settings.

// Each item is named for what `work` does with it.
pub type Item = good | bad | flaky | hanging

pub const work_time = 20
pub const timeout = 30
pub const grace = 10
pub const first_delay = 30
pub const max_delay = 50
pub const max_attempts = 3
pub const check_time = 10
pub const check_timeout = 40
pub const check_every = 20

pub type Check = passes | refuses | hangs
type Checks = List<Check> where it.size <= 10

// What cuts a sitting short, if it's still going by then.
pub type Cause = allowance | sigterm | sigkill | power_cut

type Tick = Int where 0 <= it <= 15
type HaltLimit = Int where 0 <= it <= 3

pub data Sitting {
  listed: List<Item>,
  is_safe: Bool = false,
  // In an outage, every command has a temporary failure.
  is_outage: Bool = false,
  halt_after: HaltLimit = 0,
  cut: (Cause, Tick)? = none,
  // With --check, how the first checks go. The rest pass.
  checks: Checks? = none,
  // The list is padded, and `run` is given --trim, which together make no difference.
  is_padded: Bool = false,
}

// A cut comes between the tens of seconds, so that it never ties with a command's start or end.
pub fn cut_time(tick: Int) -> Int { tick * 10 + 5 }

pub type Outcome = success | refusal | busy | outage | timed_out | stopped | lost

data Known {
  state: Text = "pending",
  attempts: Int = 0,
  last: Outcome? = none,
  // This is none for a lost attempt, until the next command that changes the job finds it.
  ended_at: Int? = none,
  excuses: Int = 0,
}

pub type Job { items: Map<Item, Known>, pub readonly listed: List<Item> }

pub fn Job.new() -> Job {
  Job { items: Map.of(Item.all, item => (item, Known {})), listed: copy Item.all[..] }
}

fn Job.known(self, item: Item) -> Known { @items.get(item) else panic("it has every item") }

pub fn Job.count(self, state: Str) -> Int { @listed.count(item => @known(item).state == state) }

fn Job.open(edit self, now: Int) {
  for item in Item.all {
    @items[item] = Known { ..@known(item), ended_at: @known(item).ended_at else now }
  }
}

// Takes a `redo` or a `mark-done`, which asks for this state. Returns false if it's refused.
pub fn Job.request(edit self, item: Item, state: Str, now: Int) -> Bool {
  @open(now)
  if @listed.has(item) { @items[item] = Known { state } }
  @listed.has(item)
}

fn Known.wants_to_run(self, is_safe: Bool) -> Bool {
  @state == "pending" or (@state == "uncertain" and is_safe and @attempts < max_attempts)
}

fn Known.due(self) -> Int {
  if @attempts == 0 { return 0 }
  (@ended_at else panic("the job is open")) + min(first_delay * 2.pow(@attempts - 1), max_delay)
}

fn Known.after(self, outcome: Outcome, now: Int) -> Known {
  state = match outcome {
    :success => "done"
    :refusal => "failed"
    :busy | :outage => if @attempts + 1 < max_attempts { "pending" } else { "failed" }
    :timed_out | :stopped | :lost => "uncertain"
  }

  Known {
    state,
    attempts: @attempts + 1,
    last: outcome,
    ended_at: if outcome is :lost { none } else { now },
    excuses: @excuses,
  }
}

// How a command ends if it's left alone, and how long that takes.
table work(item: Item, is_outage: Bool) -> (Outcome, Int) {
  _        | true => (:outage, work_time)
  :good    | _    => (:success, work_time)
  :bad     | _    => (:refusal, work_time)
  :flaky   | _    => (:busy, work_time)
  :hanging | _    => (:timed_out, timeout)
}

pub type End = all_done | some_set_aside | out_of_time | halted | terminated | died | refused

// `latest` is whether the latest check that gave a result passed.
data Checker { to_come: List<Check>, latest: Bool? = none }

// Returns when the check ends. It gives no result if it's still running at the cutoff.
fn Checker.run(edit self, now: Int, cutoff: Int) -> Int {
  check = if @to_come.is_empty() { Check.passes } else { @to_come.remove(0) }
  end = now + if check is :hangs { check_timeout } else { check_time }
  if end < cutoff { @latest = check is :passes }
  min(end, cutoff)
}

// Returns the items that the sitting starts, with none for a check, and how it ends. Retries that
// are all due may go in any order, so among those it follows `seen`, which the program started.
pub fn Job.sit(edit self, sitting: Sitting, began: Int, seen: [Item?]) -> (List<Item?>, End) {
  if sitting.listed.is_empty() { return ([], :refused) }
  @open(began)
  @listed = Set.of(sitting.listed).into_list()
  (cause, cut_at) = match sitting.cut {
    some((given, tick)) => (given, began + cut_time(tick))
    none => (Cause.allowance, began + 1_000_000)
  }

  cut_end: End = match cause {
    :allowance => :out_of_time
    :sigterm => :terminated
    :sigkill | :power_cut => :died
  }

  (cut_outcome, cutoff) = if cut_end is :died {
    (Outcome.lost, cut_at)
  } else {
    (Outcome.stopped, cut_at + grace)
  }

  has_check = sitting.checks is not none
  var checker = Checker { to_come: sitting.checks else [] }
  var now = began, started = List<Item?>(), streak = Set<Item>()
  loop {
    if now >= cut_at and cause is not :allowance { return (started, cut_end) }
    left = @listed.filter(item => @known(item).wants_to_run(sitting.is_safe))
    next_due = left.map(item => @known(item).due()).min()
      else return (
        started,
        if @count("done") == @listed.size { :all_done } else { :some_set_aside },
      )

    if 0 < sitting.halt_after <= streak.size { return (started, :halted) }
    if next_due >= cut_at and cause is :allowance { return (started, cut_end) }
    now = if checker.latest == false { now + check_every } else { max(now, next_due) }
    if now >= cut_at { return (started, cut_end) }
    if has_check and checker.latest != true {
      started.push(none)
      now = checker.run(now, cutoff)
      continue
    }

    due = left.filter(item => @known(item).due() <= now)
    retries = due.filter(item => @known(item).attempts > 0)
    item = if seen.get(started.size) is some(some(chosen)) and retries.has(chosen) {
      chosen
    } else {
      retries.first() else due[0]
    }

    started.push(item)
    (natural_outcome, time) = work(item, sitting.is_outage)
    outcome = if now + time < cutoff { natural_outcome } else { cut_outcome }
    now = min(now + time, cutoff)
    after = @known(item).after(outcome, now)
    if has_check and outcome is not :success and now < cut_at {
      started.push(none)
      now = checker.run(now, cutoff)
    }

    if checker.latest == false and after.excuses < 3 {
      is_interrupted = after.state == "uncertain"
      @items[item] = if is_interrupted {
        after
      } else {
        Known { ..@known(item), excuses: after.excuses + 1 }
      }

      continue
    }

    if outcome is :success {
      streak.clear()
    } else if outcome is not :stopped and @known(item).last != outcome {
      streak.add(item)
    }

    @items[item] = after
  }
}
