// What the spec says that sittings and requests do, when every sitting runs to its end. It shares
// no code with the program, and knows nothing of time or order.
import ./timed { Item }

pub const max_attempts = 2

data Known { state: Text = "pending", attempts: Int = 0, runs: Int = 0 }

pub type Job { items: List<Known>, listed: List<Item> }

pub fn Job.new() -> Job {
  Job { items: List.filled(Item.all.size, Known {}), listed: copy Item.all[..] }
}

pub fn Job.runs(self, item: Item) -> Int { @items[Int(item)].runs }

pub fn Job.count(self, state: Str) -> Int {
  Item.all.count(item => @listed.has(item) and @items[Int(item)].state == state)
}

// An empty list is refused.
pub fn Job.sit(edit self, listed: [Item], is_safe: Bool) {
  if not listed.is_empty() { @listed = listed }
  for item in listed { @items[Int(item)].work(item, is_safe) }
}

fn Known.work(edit self, item: Item, is_safe: Bool) {
  while @state == "pending" or (@state == "uncertain" and is_safe and @attempts < max_attempts) {
    @runs += 1
    @attempts += 1
    @state = match item {
      :good => "done"
      :bad => "failed"
      :flaky => if @attempts < max_attempts { "pending" } else { "failed" }
      :hanging => "uncertain"
    }
  }
}

// Takes a `redo` or a `mark-done`, which asks for this state. Returns false if it's refused.
pub fn Job.request(edit self, item: Item, state: Str) -> Bool {
  if @listed.has(item) { @items[Int(item)] = Known { state, runs: @runs(item) } }
  @listed.has(item)
}
