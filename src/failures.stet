// Groups the items whose latest attempts went wrong in the same way.
import ./items as lists { trim }
import ./ledger { Ending, Exit, Ledger }
import ./messages

// What similar failures have in common.
pub data Kind { exit: Exit, pattern: Text }

pub fn Kind.new(ending: Ending, item: Str) -> Kind {
  Kind { exit: ending.exit, pattern: messages.pattern(ending.message, item) }
}

pub data Group { kind: Kind, items: List<Text> }

fn last_failure(job: Ledger, item: Str) -> Ending? {
  if job.state(item) is :done { none } else { job.entry(item).last }
}

// A failure that was taken over may have the item in its message with the padding or the mark.
fn spelling(job: Ledger, item: Str) -> Text {
  entry = job.entry(item)
  if entry.former_line is some(line) and entry.last is some(last) {
    for it in [line, trim(line)] {
      if messages.has_item(last.message, it) { return it }
    }
  }

  item
}

// Goes by the item's message alone. Returns none if the item is done or hasn't been tried.
pub fn kind_of(job: Ledger, item: Str) -> Kind? {
  claim (result is none) == (job.state(item) is :done or job.entry(item).last is none)
  claim result is none or result?.exit == job.entry(item).last?.exit

  Kind.new(try last_failure(job, item), spelling(job, item))
}

fn possible_kinds(ending: Ending, item: Str) -> List<Kind> {
  messages.possible_patterns(ending.message, item)
    .map(pattern => Kind { exit: ending.exit, pattern })
}

// How many of a job's listed items could have failed in each way, and for how many of them that's
// the likeliest reading.
pub type Tally { counts: Map<Kind, Int>, likeliest: Map<Kind, Int> }

pub fn Tally.new(job: Ledger) -> Tally {
  var counts = Map<Kind, Int>(), likeliest = Map<Kind, Int>()
  for item in job.listed {
    ending = last_failure(job, item) else continue
    for at, kind in possible_kinds(ending, spelling(job, item)) {
      counts.increment(kind)
      if at == 0 { likeliest.increment(kind) }
    }
  }

  Tally { counts, likeliest }
}

// Of the ways to read the item's message, takes the one that fits the most items. Every item has to
// break a tie in the same way, or those that share two readings could be split between them.
pub fn Tally.group_of(self, job: Ledger, item: Str) -> Kind? {
  claim (result is none) == (job.state(item) is :done or job.entry(item).last is none)
  claim result is none or result?.exit == job.entry(item).last?.exit

  ending = try last_failure(job, item)
  kinds = possible_kinds(ending, spelling(job, item))
  copy kinds.max_by(
    kind => (@counts.get(kind) else 0, @likeliest.get(kind) else 0, kind.pattern[..])
  ) else panic("every message has a pattern")
}

// The largest group comes first.
pub fn groups(job: Ledger) -> List<Group> {
  tally = Tally.new(job)
  var by_kind = Map<Kind, List<Text>>()
  for item in job.listed {
    if tally.group_of(job, item) is some(kind) { by_kind.get_or_insert(kind, []).push(item) }
  }

  by_kind.map((kind, items) => Group { kind, items }).sorted_by(group => -group.items.size)
}
