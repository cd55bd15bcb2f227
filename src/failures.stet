// Groups the items whose latest attempts went wrong in the same way.
import ./ledger { Ending, Exit, Ledger }
import ./messages

// What similar failures have in common.
pub data Kind { exit: Exit, pattern: Text }

pub data Group { kind: Kind, items: List<Text> }

// Returns none if the item is done or hasn't been tried.
pub fn kind_of(job: Ledger, item: Str) -> Kind? {
  claim (result is none) == (job.state(item) is :done or job.entry(item).last is none)
  claim result is none or result?.exit == job.entry(item).last?.exit

  entry = job.entry(item)
  if entry.state is :done { return none }
  last = try entry.last
  Kind { exit: last.exit, pattern: messages.pattern(last.message, item) }
}

// The largest group comes first.
pub fn groups(job: Ledger) -> List<Group> {
  var by_kind = Map<Kind, List<Text>>()
  for item in job.listed {
    if kind_of(job, item) is some(kind) { by_kind.get_or_insert(kind, []).push(item) }
  }

  by_kind.map((kind, items) => Group { kind, items }).sorted_by(group => -group.items.size)
}
