// Notices when everything has suddenly started failing.
import ./failures { Readings }

// The items that have newly failed since the last success. A `limit` of 0 never halts.
pub type Streak { pub readonly limit: Int, pub readonly items: Set<Text> = Set() }

pub fn Streak.new(limit: Int) -> Streak { Streak { limit } }

// Takes an item's failure before an attempt and after it, where none means no failure.
// An item that fails just as it did before is nothing sudden. If it counted, the retries of a few
// bad items would halt the end of every job.
pub fn Streak.note(edit self, item: Str, before: Readings?, after: Readings?) {
  claim if after is some(failure) {
    every other: Text {
      @items.has(other)
        == ((old @items).has(other) or (other == item and before?.is_like(failure) != true))
    }
  } else {
    @items.is_empty()
  }

  failure = after else return @items.clear()
  if before?.is_like(failure) != true { @items.add(item) }
}

pub fn Streak.is_too_long(self) -> Bool { 0 < @limit <= @items.size }

test "only new failures of different items count, until a success" {
  refused = Readings { exit: :code(1), patterns: ["refused"] }
  denied = Readings { exit: :code(1), patterns: ["denied"] }
  var streak = Streak.new(2)
  streak.note("a", none, refused)
  streak.note("a", refused, denied)
  streak.note("b", refused, refused)
  expect not streak.is_too_long()
  streak.note("c", refused, denied)
  expect streak.is_too_long()
  streak.note("d", refused, none)
  expect not streak.is_too_long()
}
