// Which failures are tried again, and when.
import ./ledger { Ending, Entry }

pub type Delay = Duration where it >= 0s, "can't be negative"

pub data Policy {
  codes: List<Int>,
  texts: List<Text>,
  retries_any_code: Bool,
  is_safe_to_repeat: Bool,
  max_attempts: Int,
  first_delay: Delay,
  max_delay: Delay,
}

// Whether the attempt that has just ended is a temporary failure, with attempts to spare.
pub fn Policy.will_retry(self, ending: Ending, earlier_attempts: Int) -> Bool {
  // No item is retried forever.
  claim if result { earlier_attempts + 1 < @max_attempts }

  // Until then, every failure that the user called temporary is retried, and no other.
  claim if earlier_attempts + 1 < @max_attempts {
    result
      == (ending.exit is :code(code)
        and (@retries_any_code
          or @codes.has(code)
          or any text in @texts { ending.message.lower_ascii().contains(text.lower_ascii()) }))
  }

  :code(code) = ending.exit else return false
  is_temporary = @retries_any_code
    or @codes.has(code)
    or @texts.any(text => ending.message.lower_ascii().contains(text.lower_ascii()))
  is_temporary and earlier_attempts + 1 < @max_attempts
}

// Whether a sitting should run this item. Interruptions use up attempts too, or an item that
// always hangs or takes the runner down would hold up every sitting.
pub fn Policy.should_run(self, entry: Entry) -> Bool {
  claim if result and entry.state is not :pending {
    entry.state is :uncertain and @is_safe_to_repeat and entry.attempts() < @max_attempts
  }

  entry.may_start(@is_safe_to_repeat and entry.attempts() < @max_attempts)
}

// The wait after an item's latest attempt, which doubles with each one.
pub fn Policy.delay_after(self, attempts: Int) -> Duration {
  claim result.micros() == doubling(@first_delay.micros(), @max_delay.micros(), attempts)

  var delay = min(@first_delay, @max_delay)
  for done in 1..attempts {
    invariant delay.micros() == doubling(@first_delay.micros(), @max_delay.micros(), done)

    delay = min(delay * 2, @max_delay)
  }

  delay
}

spec fn doubling(first: Int, most: Int, attempts: Int) -> Int {
  claim if first >= 0 and most >= 0 { min(first, most) <= result <= most }

  min(if attempts <= 1 { first } else { 2 * doubling(first, most, attempts - 1) }, most)
}

pub proof fn delays_grow(policy: Policy, attempts: Int) {
  require 1 <= attempts < policy.max_attempts
  claim policy.delay_after(attempts + 1) >= policy.delay_after(attempts)
  claim if 0s < policy.delay_after(attempts) < policy.max_delay {
    policy.delay_after(attempts + 1) > policy.delay_after(attempts)
  }
}

// How much of an item's delay is left. It runs on between sittings.
pub fn Policy.wait_left(self, entry: Entry, now: Moment) -> Duration {
  // A clock that was wrong can't strand an item.
  claim 0s <= result <= @max_delay

  // An item that has been tried waits for the rest of its delay, and one that hasn't doesn't wait.
  claim if entry.last is some(last) and last.at <= now {
    elapsed = now - last.at
    elapsed + result == max(@delay_after(entry.attempts()), elapsed)
  } else {
    result == 0s
  }

  last = entry.last else return 0s
  if now < last.at { return 0s }  // The clock was set back, so the time that has passed is unknown.
  max(@delay_after(entry.attempts()) - (now - last.at), 0s)
}
