const noon = Moment.from_seconds(1_800_000_000)

fn with_items(items: [Text]) -> Ledger {
  var ledger = Ledger.new()
  expect ledger.apply(:listed(copy items))
  ledger
}

fn Ledger.attempt(edit self, item: Str, exit: Exit, will_retry: Bool = false) {
  expect @apply(:started(item, noon, true))
  expect @apply(:ended(item, Ending { at: noon, exit }, will_retry))
}

fn state_after(exit: Exit, will_retry: Bool) -> State {
  var ledger = with_items(["a"])
  ledger.attempt("a", exit, will_retry)
  ledger.state("a")
}

test state_after {
  :code(0), true     => :done
  :code(1), false    => :failed
  :code(1), true     => :pending
  :code(128), false  => :failed
  :code(137), true   => :uncertain
  :code(255), false  => :failed
  :signal(9), true   => :uncertain
  :timed_out, true   => :uncertain
  :stopped, true     => :uncertain
  :lost, true        => :uncertain
  :too_long, false   => :failed
  :not_started, true => :pending
}

test "a finished item can't start, even in a job that's safe to repeat" {
  var ledger = with_items(["a"])
  ledger.attempt("a", :code(each(0, 1)))
  expect not ledger.apply(:started("a", noon, true))
}

test "an interrupted item stays uncertain if its repeat never starts" {
  var ledger = with_items(["a"])
  ledger.attempt("a", :timed_out)
  ledger.attempt("a", :not_started)
  expect ledger.state("a") == :uncertain and ledger.entry("a").attempts() == 1
  expect not ledger.apply(:started("a", noon, false))
}

test "an attempt that was left open becomes uncertain" {
  var ledger = with_items(["a", "b"])
  expect ledger.apply(:started("a", noon, false))
  expect not ledger.apply(:started("a", noon, true))
  for event in ledger.closing_events(noon) { expect ledger.apply(event) }
  expect ledger.counts() == Counts { pending: 1, uncertain: 1 }
}

test "an item that leaves the list isn't counted, and is still done when it comes back" {
  var ledger = with_items(["a", "b", "a"])
  ledger.attempt("a", :code(0))
  expect ledger.apply(:listed(["b"]))
  expect ledger.counts() == Counts { pending: 1 }
  expect ledger.apply(:listed(["c", "b", "a"]))
  expect ledger.counts() == Counts { done: 1, pending: 2 }
}

fn Ledger.hold(edit self, item: Str, will_retry: Bool = false) {
  expect @apply(:started(item, noon, true))
  expect @apply(:held(item, Ending { at: noon, exit: :code(1) }, will_retry))
}

test "an upheld failure counts as one that was never held, and can't then be excused" {
  will_retry = each(false, true)
  var checked = with_items(["a"]), plain = with_items(["a"])
  checked.hold("a", will_retry)
  expect checked.apply(:upheld("a")) and not checked.apply(:excused("a", noon))
  plain.attempt("a", :code(1), will_retry)
  expect checked.entry("a") == plain.entry("a")
}

test "an excused failure leaves an untried, retried or uncertain item as it was" {
  var ledger = with_items(["a"])
  earlier: Exit? = each(none, Exit.code(75), Exit.timed_out)
  if earlier is some(exit) { ledger.attempt("a", exit, true) }
  before = ledger.entry("a")
  ledger.hold("a", each(false, true))
  expect ledger.apply(:excused("a", noon))
  expect ledger.entry("a") == Entry { ..before, excuse_rounds: [0] }
}

test "an item is excused three times at most, whatever comes between, until a redo" {
  var ledger = with_items(["a"])
  for _ in 0..3 {
    ledger.hold("a")
    expect ledger.apply(:excused("a", noon))
    ledger.attempt("a", each(Exit.code(75), Exit.lost, Exit.not_started), true)
  }

  ledger.hold("a")
  expect not ledger.apply(:excused("a", noon))
  expect ledger.apply(:upheld("a")) and ledger.apply(:redo(["a"], noon))
  ledger.hold("a")
  expect ledger.apply(:excused("a", noon))
}

// Takeovers

// The state of a trimmed item, after an attempt with no padding and with two kinds of it. Exit code
// 75 is temporary.
fn state_once_trimmed(bare: Exit, first: Exit, second: Exit) -> State {
  var ledger = with_items(["a", " a", "a\t"])
  for (line, exit) in [(" a", first), ("a", bare), ("a\t", second)] {
    ledger.attempt(line, exit, exit is :code(75))
  }

  expect ledger.apply(:trimmed_since_redos(["a"]))
  ledger.state("a")
}

test state_once_trimmed {
  :not_started, :not_started, :code(75) => :pending
  :not_started, :code(0), :code(1)      => :done
  :not_started, :code(1), :code(0)      => :done
  :code(75), :lost, :code(75)           => :uncertain
  :lost, :code(75), :code(75)           => :uncertain
  :lost, :code(1), :lost                => :failed
  :code(0), :code(1), :lost             => :done
  :code(1), :code(0), :code(0)          => :failed
}

test "a trimmed item keeps the attempts and excuses of its most tried line, even an unlisted one" {
  var ledger = with_items(["a", " a", "a "])
  for line in ledger.listed.keys() { ledger.attempt(line, :code(75), true) }
  most_tried = each("a", " a", "a ")
  ledger.hold(most_tried, true)
  expect ledger.apply(each(Event.upheld(most_tried), Event.excused(most_tried, noon)))
  before = ledger.entry(most_tried)
  expect ledger.apply(:listed(["b"])) and ledger.apply(:trimmed_since_redos(["b"]))
  after = ledger.entry("a")
  expect (after.attempts(), after.excuses(), after.last)
    == (before.attempts(), before.excuses(), before.last)
}

test "a job is trimmed only once, and not while an item is running" {
  var ledger = with_items([" a"])
  ledger.hold(" a")
  expect not ledger.apply(:trimmed_since_redos(["a"]))
  expect ledger.apply(:upheld(" a")) and ledger.apply(:trimmed_since_redos(["a"]))
  expect not ledger.apply(:trimmed_since_redos(["a"]))
}

// What may happen to a line. An attempt is named for the state that it leaves.
table Deed  | exit_code: Int {
  done      | 0
  failed    | 1
  pending   | 75
  uncertain | 137
  excused   | 1
  redo      | 0
  mark_done | 0
}

// Returns false if the line can't be tried now, or has no excuses left.
fn Ledger.perform(edit self, line: Str, deed: Deed) -> Bool {
  if deed is :redo { return @apply(:redo([line], noon)) }
  if deed is :mark_done { return @apply(:marked_done([line], noon)) }
  if not @entry(line).may_start(true) { return false }
  if deed is not :excused {
    @attempt(line, :code(deed.exit_code), deed is :pending)
    return true
  }

  if not @entry(line).has_excuses_left() { return false }
  @hold(line)
  @apply(:excused(line, noon))
}

// A line's state, attempts and excuses. The states are in NOTES.md's order of how far along they
// are.
type Record = (Int, Int, Int)
const progress: List<Text> = ["pending", "uncertain", "failed", "done"]

fn step_of(state: Str) -> Int { progress.find(state) else panic("that's no state") }

fn Ledger.record(self, line: Str) -> Record {
  (step_of(@state(line).name), @entry(line).attempts(), @entry(line).excuses())
}

// What these deeds come to, on a line that had none before them.
fn record_after(deeds: [Deed]) -> Record {
  var state = "pending", attempts = 0, excuses = 0
  for deed in deeds {
    match deed {
      :redo => (state, attempts, excuses) = ("pending", 0, 0)
      :mark_done => (state, attempts, excuses) = ("done", 0, 0)
      :excused => excuses += 1
      else => (state, attempts) = (deed.name, attempts + 1)
    }
  }

  (step_of(state), attempts, excuses)
}

table Spelling | line: Str {
  bare         | "a"
  before       | " a"
  after        | "a\t"
}

test "a first --trim goes by all that has happened since the item's latest redo, and no more" (
  steps: List<(Spelling, Deed)>,
) {
  var ledger = with_items(Spelling.all.map(it => copy it.line)), since = List<(Spelling, Deed)>()
  for (spelling, deed) in steps {
    if spelling is :bare and deed is :redo { since.clear() }
    if ledger.perform(spelling.line, deed) { since.push((spelling, deed)) }
  }

  records = Spelling.all.map(
    spelling => record_after(since.filter(step => step.0 == spelling).map(step => step.1))
  )

  expect ledger.apply(:trimmed_since_redos(["a"]))
  expect ledger.record("a")
    == if records[0].0 >= step_of("failed") { records[0] } else { records.max() }
}

test "a job that an earlier build trimmed across a redo keeps its states" {
  var ledger = with_items(["a", " a"])
  ledger.attempt(" a", :code(0))
  expect ledger.apply(:redo(["a"], noon))
  saved = bytes.encode(EarlierEvent.trimmed(["a"]))
  expect ledger.apply(bytes.try_decode<Event>(saved) else panic("it's still read"))
  expect ledger.state("a") == :done and not ledger.allows(:trimmed_since_redos(["a"]))
}

type EarlierEvent = trimmed(List<Text>)
EarlierEvent is Bytes

test "an item takes over from marked lines as it would from padded ones, whether the job is trimmed before or after" (
  steps: List<(Spelling, Deed)>,
  is_trimmed_first: Bool,
  has_padding: Bool,
) {
  lines: List<Text> = if has_padding {
    ["a", "\u{FEFF} a", "\u{FEFF}a\t"]
  } else {
    ["a", "\u{FEFF}a", "\u{FEFF}\u{FEFF}a"]
  }

  var marked = with_items(lines), padded = with_items(Spelling.all.map(it => copy it.line))
  for (spelling, deed) in steps {
    expect marked.perform(lines[Int(spelling)], deed) == padded.perform(spelling.line, deed)
  }

  events: List<Event> = [:trimmed_since_redos(["a"]), :unmarked(["a"])]
  expect padded.apply(events[0])
  for event in if is_trimmed_first { events } else { events.reversed() } {
    expect marked.apply(event)
  }

  expect marked.record("a") == padded.record("a")
}

test "a redo of a marked line in a trimmed job isn't undone by that line's old padding" {
  var ledger = with_items(["\u{FEFF}a "])
  ledger.attempt("\u{FEFF}a ", :code(0))
  expect ledger.apply(:trimmed_across_redos(["\u{FEFF}a"]))
  expect ledger.apply(:redo(["\u{FEFF}a"], noon)) and ledger.apply(:unmarked(["a"]))
  expect ledger.state("a") == :pending and not ledger.allows(:unmarked(["a"]))
}
