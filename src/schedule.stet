// The items that a sitting has yet to start.

// An item's place in line.
pub type Turn {
  pub readonly item: Text,
  due: MonotonicTime,
  // Untried items are numbered as they're added, and retries aren't.
  number: Int? = none,
}

pub type Schedule { untried: Heap<Turn> = Heap(), retries: Heap<Turn> = Heap(), added: Int = 0 }
  claim is_heap(@untried.items(), is_earlier) and is_heap(@retries.items(), is_earlier)
  claim every turn in @untried.items() { turn.number is not none }

pub spec fn Turn.is_due(self, at: MonotonicTime) -> Bool { @number is not none or @due <= at }

// Whether the item is waiting, and is due by that time.
pub spec fn Schedule.offers(self, item: Str, at: MonotonicTime) -> Bool {
  (any turn in @untried.items() { turn.item == item })
    or any turn in @retries.items() { turn.item == item and turn.due <= at }
}

fn is_earlier(a: Turn, b: Turn) -> Bool {
  (a.due, a.number else 0, a.item[..]) < (b.due, b.number else 0, b.item[..])
}

pub fn Schedule.new() -> Schedule { Schedule {} }

pub fn Schedule.add_untried(edit self, item: Str) {
  claim every other: Text, at: MonotonicTime {
    @offers(other, at) == ((old self).offers(other, at) or other == item)
  }

  @untried.push(Turn { item, due: MonotonicTime.distant_past(), number: @added }, is_earlier)
  @added += 1
}

pub fn Schedule.add_retry(edit self, item: Str, due: MonotonicTime) {
  claim every other: Text, at: MonotonicTime {
    @offers(other, at) == ((old self).offers(other, at) or (other == item and due <= at))
  }

  @retries.push(Turn { due, item }, is_earlier)
}

// Gives an item back the place that it had before `take_due`.
pub fn Schedule.put_back(edit self, turn: Turn) {
  claim every other: Text, at: MonotonicTime {
    @offers(other, at) == ((old self).offers(other, at) or (other == turn.item and turn.is_due(at)))
  }

  edit line = if turn.number is none { @retries } else { @untried }
  line.push(turn, is_earlier)
}

// A retry that's due goes first, or it would wait behind the whole list.
pub fn Schedule.take_due(edit self, now: MonotonicTime) -> Turn? {
  // It gives only an item that's due, and gives one whenever any is.
  claim if result is some(turn) {
    (old self).offers(turn.item, now) and turn.is_due(now)
  } else {
    every item: Text { not (old self).offers(item, now) }
  }

  // No other item is lost, and none comes any sooner.
  claim every other: Text, at: MonotonicTime {
    if @offers(other, at) {
      (old self).offers(other, at)
    } else {
      result?.item == other or not (old self).offers(other, at)
    }
  }

  if @retries.peek() is some(turn) and turn.due <= now { return @retries.pop(is_earlier) }
  @untried.pop(is_earlier)
}

// When `take_due` will next have an item, or none if the schedule is empty.
pub fn Schedule.next_due(self) -> MonotonicTime? {
  claim every item: Text, at: MonotonicTime {
    if @offers(item, at) { result is some(due) and due <= at }
  }

  if @untried.is_empty() { @retries.peek()?.due } else { MonotonicTime.distant_past() }
}

test "retries come at their times, ahead of untried items" {
  now = Clock.monotonic()
  var schedule = Schedule.new()
  for item in ["a", "b"] { schedule.add_untried(item) }
  schedule.add_retry("late", now + 9s)
  schedule.add_retry("soon", now + 1s)
  expect [now, now + 1s, now + 2s, now + 3s].map(at => schedule.take_due(at)?.item else "-")
    == ["a", "soon", "b", "-"]
  expect schedule.next_due() == now + 9s
}

test "items that are put back have their old places, whichever comes back first" {
  now = Clock.monotonic()
  var schedule = Schedule.new()
  for item in ["z", "y", "x"] { schedule.add_untried(item) }
  for (item, age) in [("older", 2s), ("newer", 1s)] { schedule.add_retry(item, now - age) }
  var taken = List.filled_by(4, _ => schedule.take_due(now) else panic("all are due"))
  while not taken.is_empty() { schedule.put_back(taken.remove(each(0..taken.size))) }
  expect List.filled_by(6, _ => schedule.take_due(now)?.item else "-")
    == ["older", "newer", "z", "y", "x", "-"]
}
