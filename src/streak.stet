// Notices when everything has suddenly started failing.
import ./failures { Kind }

// The items that have newly failed since the last success. A `limit` of 0 never halts.
pub type Streak { pub readonly limit: Int, pub readonly items: Set<Text> = Set() }

pub fn Streak.new(limit: Int) -> Streak { Streak { limit } }

// Takes an item's kind of failure before an attempt and after it, where none means no failure.
// An item that fails just as it did before is nothing sudden. If it counted, the retries of a few
// bad items would halt the end of every job.
pub fn Streak.note(edit self, item: Str, before: Kind?, after: Kind?) {
  claim if after is none {
    @items.is_empty()
  } else {
    every other: Text {
      @items.has(other) == ((old @items).has(other) or (other == item and after != before))
    }
  }

  if after is none { @items.clear() } else if after != before { @items.add(item) }
}

pub fn Streak.is_too_long(self) -> Bool { 0 < @limit <= @items.size }

test "only new failures of different items count, until a success" {
  refused = Kind { exit: :code(1), pattern: "refused" }
  denied = Kind { exit: :code(1), pattern: "denied" }
  var streak = Streak.new(2)
  streak.note("a", none, refused)
  streak.note("a", refused, denied)
  streak.note("b", refused, refused)
  expect not streak.is_too_long()
  streak.note("c", refused, denied)
  expect streak.is_too_long()
  streak.note("d", refused, none)
  expect not streak.is_too_long()
}
