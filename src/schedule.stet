// The items that a sitting has yet to start.

data Turn { due: MonotonicTime, item: Text }

pub type Schedule { untried: Deque<Text> = Deque(), retries: Heap<Turn> = Heap() }
  claim is_heap(@retries.items(), is_earlier)

// Whether the item is waiting, and is due by that time.
pub spec fn Schedule.offers(self, item: Str, at: MonotonicTime) -> Bool {
  @untried.items().has(item)
    or any turn in @retries.items() { turn.item == item and turn.due <= at }
}

fn is_earlier(a: Turn, b: Turn) -> Bool { (a.due, a.item[..]) < (b.due, b.item[..]) }

pub fn Schedule.new() -> Schedule { Schedule {} }

pub fn Schedule.add_untried(edit self, item: Str) {
  claim every other: Text, at: MonotonicTime {
    @offers(other, at) == ((old self).offers(other, at) or other == item)
  }

  @untried.push_back(item)
}

pub fn Schedule.add_retry(edit self, item: Str, due: MonotonicTime) {
  claim every other: Text, at: MonotonicTime {
    @offers(other, at) == ((old self).offers(other, at) or (other == item and due <= at))
  }

  @retries.push(Turn { due, item }, is_earlier)
}

// A retry that's due goes first, or it would wait behind the whole list.
pub fn Schedule.take_due(edit self, now: MonotonicTime) -> Text? {
  // It gives only an item that's due, and gives one whenever any is.
  claim if result is some(item) {
    (old self).offers(item, now)
  } else {
    every item: Text { not (old self).offers(item, now) }
  }

  // No other item is lost, and none comes any sooner.
  claim every other: Text, at: MonotonicTime {
    if @offers(other, at) {
      (old self).offers(other, at)
    } else {
      result == other or not (old self).offers(other, at)
    }
  }

  if @retries.peek() is some(turn) and turn.due <= now { return @retries.pop(is_earlier)?.item }
  @untried.pop_front()
}

// When `take_due` will next have an item, or none if the schedule is empty.
pub fn Schedule.next_due(self) -> MonotonicTime? {
  claim every item: Text, at: MonotonicTime {
    if @offers(item, at) { result is some(due) and due <= at }
  }

  if @untried.is_empty() { @retries.peek()?.due } else { MonotonicTime.distant_past() }
}

test "retries come at their times, ahead of untried items" {
  now = Clock.monotonic()
  var schedule = Schedule.new()
  for item in ["a", "b"] { schedule.add_untried(item) }
  schedule.add_retry("late", now + 9s)
  schedule.add_retry("soon", now + 1s)
  expect [now, now + 1s, now + 2s, now + 3s].map(at => schedule.take_due(at) else "-")
    == ["a", "soon", "b", "-"]
  expect schedule.next_due() == now + 9s
}
