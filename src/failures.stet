// Groups the items whose latest attempts went wrong in the same way.
import ./ledger { Ending, Exit, Ledger }
import ./patterns

// What similar failures have in common.
pub data Kind { exit: Exit, pattern: Text }

// One failure, with each way to read its message. The likeliest comes first.
pub data Readings { exit: Exit, patterns: List<Text> }

pub fn Readings.new(ending: Ending, item: Str) -> Readings {
  Readings { exit: ending.exit, patterns: patterns.possible_patterns(ending.message, item) }
}

pub fn Readings.is_like(self, other: Readings) -> Bool {
  @exit == other.exit and @patterns.any(pattern => other.patterns.has(pattern))
}

fn Readings.kinds(self) -> List<Kind> { @patterns.map(pattern => Kind { exit: @exit, pattern }) }

pub data Group { kind: Kind, items: List<Text> }

fn last_failure(job: Ledger, item: Str) -> Ending? {
  if job.state(item) is :done { none } else { job.entry(item).last }
}

// How the item is written in its failure's message. One that was taken over may be padded or
// marked.
fn spelling(job: Ledger, item: Str) -> Text {
  entry = job.entry(item)
  last = entry.last else return item
  entry.line_spellings().first_where(it => patterns.has_item(last.message, it)) else item
}

// Returns none if the item is done or hasn't been tried.
pub fn readings_of(job: Ledger, item: Str) -> Readings? {
  claim (result is none) == (job.state(item) is :done or job.entry(item).last is none)
  claim result is none or result?.exit == job.entry(item).last?.exit

  Readings.new(try last_failure(job, item), spelling(job, item))
}

// The failures that have one likeliest reading, and the patterns that fit every one of them.
data Peers { count: Int, patterns: List<Text> }

// How many of a job's listed items could have failed in each way, and those for which that's the
// likeliest reading.
pub type Tally { counts: Map<Kind, Int>, peers: Map<Kind, Peers> }

pub fn Tally.new(job: Ledger) -> Tally {
  var counts = Map<Kind, Int>(), by_likeliest = Map<Kind, Peers>()
  for item in job.listed {
    readings = readings_of(job, item) else continue
    kinds = readings.kinds()
    for kind in kinds { counts.increment(kind) }
    edit peers =
      by_likeliest.get_or_insert_by(kinds[0], () => Peers { count: 0, patterns: readings.patterns })
    peers.count += 1
    peers.patterns.retain(pattern => readings.patterns.has(pattern))
  }

  Tally { counts, peers: by_likeliest }
}

// How good a group a reading would make. These are compared in order.
data Merit {
  items_that_fit: Int,
  likeliest_for: Int,
  // Every item has to break a tie in the same way, or those that share two readings could be split
  // between them.
  pattern: Str,
}

Merit is Ordered

fn Tally.merit(self, kind: Kind) -> Merit {
  Merit {
    items_that_fit: @counts.get(kind) else 0,
    likeliest_for: @peers.get(kind)?.count else 0,
    pattern: kind.pattern,
  }
}

// The groups that a failure may be in. A quoted item may pass for other quoted text, but not if
// that parts it from its peers, whose items a tool may have quoted in another way.
fn Tally.candidates(self, ending: Ending, item: Str) -> List<Kind> {
  var kinds = Readings.new(ending, item).kinds()
  if kinds.size > 1
      and @peers.get(kinds[0]) is some(peers)
      and patterns.has_quoted_item(ending.message, item) {
    kinds.retain(kind => peers.patterns.has(kind.pattern))
  }

  kinds
}

// Of the ways to read the item's message, takes the one that fits the most items.
pub fn Tally.group_of(self, job: Ledger, item: Str) -> Kind? {
  claim (result is none) == (job.state(item) is :done or job.entry(item).last is none)
  claim result is none or result?.exit == job.entry(item).last?.exit

  candidates = @candidates(try last_failure(job, item), spelling(job, item))
  copy candidates.max_by(kind => @merit(kind)) else panic("every message has a pattern")
}

// The largest group comes first.
pub fn groups(job: Ledger) -> List<Group> {
  tally = Tally.new(job)
  var by_kind = Map<Kind, List<Text>>()
  for item in job.listed {
    if tally.group_of(job, item) is some(kind) { by_kind.get_or_insert(kind, []).push(item) }
  }

  by_kind.map((kind, items) => Group { kind, items }).sorted_by(group => -group.items.size)
}
