// Chooses the items that `list`, `redo` and `mark-done` act on.
import cli
import ./failures { Tally }
import ./ledger { Ledger, State }

pub data Filter {
  state: List<State>,  // only items in this state
  like: Text?,         // only items that failed in the same way as this one
}

pub Filter is cli.Cli { state as "--state", like as "--like ITEM" }

pub type Mistake = not_listed(Text) | has_no_failure(Text)

pub fn Filter.is_empty(self) -> Bool { @state.is_empty() and @like is none }

spec fn is_named_and_in_state(job: Ledger, item: Str, named: [Text], filter: Filter) -> Bool {
  job.listed.has(item)
    and (named.is_empty() or named.has(item))
    and (filter.state.is_empty() or filter.state.has(job.state(item)))
}

// Returns the named items that pass the filter. With no names, it goes through the whole list.
pub fn select(job: Ledger, named: [Text], filter: Filter) -> List<Text> {
  // It chooses no item that the user didn't ask for.
  claim if succeeds {
    every item in result { is_named_and_in_state(job, item, named, filter) }
  }

  claim if succeeds and filter.like is some(example) {
    every item in result {
      Tally.new(job).group_of(job, item) == Tally.new(job).group_of(job, example)
        and job.state(item) is not :done
        and job.entry(item).last?.exit == job.entry(example).last?.exit
    }
  }

  // Only --like leaves out any other.
  claim if succeeds and filter.like is none {
    every item: Text {
      if is_named_and_in_state(job, item, named, filter) { result.has(item) }
    }
  }

  // A mistyped name is refused, and so is an example that hasn't failed, but nothing else is.
  claim succeeds
    == (named.all(item => job.listed.has(item))
      and (filter.like is not some(example)
        or (job.state(example) is not :done and job.entry(example).last is not none)))

  for item in named {
    if not job.listed.has(item) { fail Mistake.not_listed(item) }
  }

  var chosen = if named.is_empty() { job.listed.keys() } else { Set.of(named).into_list() }
  if not filter.state.is_empty() { chosen.retain(item => filter.state.has(job.state(item))) }
  if filter.like is some(example) {
    tally = Tally.new(job)
    kind = tally.group_of(job, example) else fail Mistake.has_no_failure(example)
    chosen.retain(item => tally.group_of(job, item) == kind)
  }

  chosen
}
