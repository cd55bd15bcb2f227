// What a sitting knows about the service behind the user's command, and which attempts a check has
// yet to judge.
import ./failures { Readings }
import ./ledger { Ending, Exit }
import ./schedule { Turn }

pub data Check { line: Text, timeout: Duration, interval: Duration }

// An attempt whose end is in the journal.
pub data Attempt { turn: Turn, ending: Ending, ended_at: MonotonicTime, earlier_failure: Readings? }

pub type Service =
  | unwatched  // The sitting has no check.
  | unchecked
  | up
  | down(next_check: MonotonicTime)  // An outage lasts from a failed check until one passes.

pub type Watch {
  pub readonly service: Service,
  // In the order that they ended. A success waits behind an earlier failure, since the order
  // decides how many have failed in a row.
  pub readonly waiting: List<Attempt> = [],
  // How many of those had ended before the running check began.
  pub readonly covered: Size = 0,
}
  claim @covered <= @waiting.size
  claim @service is :unchecked | :up or @waiting.is_empty()

pub fn Watch.new(has_check: Bool) -> Watch {
  claim result.is_clear() == not has_check and result.service is not :up

  Watch { service: if has_check { :unchecked } else { :unwatched } }
}

// Whether commands may start.
pub fn Watch.is_clear(self) -> Bool { @service is :unwatched | :up and @waiting.is_empty() }

// Whether an attempt that ends in this way now has to wait for a check.
pub fn Watch.must_wait(self, exit: Exit) -> Bool {
  @service is :unchecked | :up and (exit is not :code(0) or not @waiting.is_empty())
}

pub fn Watch.add(edit self, take attempt: Attempt) {
  require @must_wait(attempt.ending.exit)
  claim @service == old @service and @covered == old @covered

  @waiting.push(attempt)
}

pub fn Watch.begin_check(edit self) {
  claim @service == old @service

  @covered = @waiting.size
}

// Returns the attempts that are now judged. `next_check` is when to try again, if this one failed.
pub fn Watch.end_check(edit self, has_passed: Bool, next_check: MonotonicTime) -> List<Attempt> {
  claim @service == if has_passed { Service.up } else { Service.down(next_check) }
  claim result + @waiting == old @waiting

  // A pass says nothing about a failure that came after the check had begun.
  claim result.size >= old @covered
  claim if has_passed {
    every at, attempt in result { at < old @covered or attempt.ending.exit is :code(0) }
  }

  var count = if has_passed { @covered } else { @waiting.size }
  while count < @waiting.size and @waiting[count].ending.exit is :code(0) { count += 1 }
  judged = @take_first(count)
  @service = if has_passed { :up } else { :down(next_check) }
  judged
}

// Returns the attempts that are left when the sitting ends.
pub fn Watch.take_unjudged(edit self) -> List<Attempt> {
  claim @service == old @service

  @take_first(@waiting.size)
}

fn Watch.take_first(edit self, count: Size) -> List<Attempt> {
  require count <= @waiting.size

  @covered = 0
  rest = @waiting.split_off(count)
  replace(edit @waiting, rest)
}
