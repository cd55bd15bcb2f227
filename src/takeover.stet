// A job may have tried "  17" before it was given --trim, or "ann" with a byte-order mark under an
// earlier build. Those lines have entries of their own. In a takeover, the items "17" and "ann" get
// those entries, so that no finished work runs again. Each kind happens once in a job at most.
part of ledger

// The item that a line stands for, once its marks, its padding or both are dropped.
fn item_for(line: Str, drops_marks: Bool, drops_padding: Bool) -> Text {
  match (drops_marks, drops_padding) {
    (false, false) => line
    (false, true) => trim(line)
    (true, false) => unmark(line)
    (true, true) => trim(unmark(line))
  }
}

// The item that may get the line's entry in this takeover.
fn Ledger.item_taking_over(self, line: Str, event: Event) -> Text {
  if event is not :unmarked(_) {
    return item_for(line, drops_marks: false, drops_padding: true)
  }

  // A padded line has been taken over already, and its item may have been redone since.
  if @is_trimmed and trim(line) != line { return line }
  item_for(line, drops_marks: true, drops_padding: @is_trimmed)
}

// Whether an event about this line is part of the item's history. A mark that's recorded after the
// job was unmarked is an item's own.
pub fn Ledger.stands_for(self, line: Str, item: Str, is_before_unmarking: Bool) -> Bool {
  line == item or item_for(line, is_before_unmarking, @is_trimmed) == item
}

// How the line that was taken over may look in its failure's message, which has lost the padding at
// its own ends. There are none if the entry is the item's own.
pub fn Entry.line_spellings(self) -> List<Text> {
  line = @taken_over_from else return []
  [line, trim(line)]
}

pub fn Ledger.has_marked_entries(self) -> Bool { @entries.any((line, _) => is_marked(line)) }

pub fn Ledger.has_padded_entries(self) -> Bool { @entries.any((line, _) => trim(line) != line) }

// Unless it's finished itself, each item gets the entry that's furthest along.
fn Ledger.take_over(edit self, event: Event) {
  claim every line: Text { keeps_line_settled(old self, self, line, event) }
  claim every item: Text {
    @entry(item) == (old self).entry(item)
      or ((old self).state(item) is :pending | :uncertain
        and is_entry_of_line(@entry(item), old self, item, event))
  }

  earlier = copy self
  for line, _ in earlier.entries {
    invariant every other: Text {
      _rest.has(other) or keeps_line_settled(old self, self, other, event)
    }

    invariant every item: Text {
      @entry(item) == (old self).entry(item)
        or ((old self).state(item) is :pending | :uncertain
          and is_entry_of_line(@entry(item), old self, item, event))
    }

    item = earlier.item_taking_over(line, event)
    if earlier.state(item) is :done | :failed { continue }
    entry = earlier.entry_to_take_over(line, event)
    if entry.is_further_along(@entry(item)) { @entries[item] = entry }
  }
}

// The line's entry, as its item would get it.
fn Ledger.entry_to_take_over(self, line: Str, event: Event) -> Entry {
  // Only a redo of that item leaves anything out.
  claim @redo_rounds.has(@item_taking_over(line, event))
    or result == Entry { ..@entry(line), taken_over_from: result.taken_over_from }

  entry = Entry { ..@entry(line), taken_over_from: @entry(line).taken_over_from else line }
  if event is :trimmed_across_redos(_) { return entry }
  entry.since(@redo_rounds.get(@item_taking_over(line, event)) else return entry)
}

// Leaves out all that came before that round.
fn Entry.since(self, first: Round) -> Entry {
  attempt_rounds = @attempt_rounds.filter(round => round >= first)
  Entry {
    ..self,
    state: if @state_round >= first { @state } else { :pending },
    last: if attempt_rounds.is_empty() { none } else { @last },
    attempt_rounds,
    excuse_rounds: @excuse_rounds.filter(round => round >= first),
  }
}

// No state lets an item run where one of a lower rank wouldn't.
table rank(state: State) -> Int {
  :pending   => 0
  :uncertain => 1
  :failed    => 2
  :done      => 3
}

fn Entry.is_further_along(self, other: Entry) -> Bool {
  (rank(@state), @attempts(), @excuses()) > (rank(other.state), other.attempts(), other.excuses())
}

// The rest are terms for claims.

pub spec fn Event.trims(self) -> Bool { self is :trimmed_since_redos(_) | :trimmed_across_redos(_) }

pub spec fn Event.is_takeover(self) -> Bool { @trims() or self is :unmarked(_) }

// Whether the entry comes from one of the item's lines, and is further along than the item's own.
spec fn is_entry_of_line(entry: Entry, earlier: Ledger, item: Str, event: Event) -> Bool {
  entry.is_further_along(earlier.entry(item)) and any line, _ in earlier.entries {
    earlier.item_taking_over(line, event) == item
      and entry == earlier.entry_to_take_over(line, event)
  }
}

// Whether the event was a takeover, and left the item with such an entry.
spec fn item_took_over(earlier: Ledger, later: Ledger, item: Str, event: Event) -> Bool {
  event.is_takeover() and is_entry_of_line(later.entry(item), earlier, item, event)
}

// Whether the item's latest `redo` came after the line had got its state.
spec fn Ledger.is_outdated(self, line: Str, item: Str) -> Bool {
  @redo_rounds.get(item) is some(round) and @entry(line).state_round < round
}

// Whether the line's item is as settled as the line was, unless the user has since asked otherwise.
spec fn keeps_line_settled(earlier: Ledger, later: Ledger, line: Str, event: Event) -> Bool {
  item = earlier.item_taking_over(line, event)
  is_as_settled(later.state(item), earlier.state(line))
    or (event is not :trimmed_across_redos(_) and earlier.is_outdated(line, item))
}

spec fn is_as_settled(later: State, earlier: State) -> Bool {
  match earlier {
    :done | :failed => later is :done | :failed
    :uncertain => later is not :pending
    :pending => true
  }
}
