const policy = Policy {
  codes: [75],
  texts: [],
  retries_any_code: false,
  is_safe_to_repeat: false,
  max_attempts: 3,
  first_delay: 10s,
  max_delay: 1m,
}

const noon = Moment.from_seconds(1_800_000_000)

expect [1, 2, 3, 4, 1000].map(n => policy.delay_after(n)) == [10s, 20s, 40s, 1m, 1m]

test "only the named codes are temporary, until the attempts run out" {
  expect policy.will_retry(Ending { at: noon, exit: :code(75) }, 1)
  expect not policy.will_retry(Ending { at: noon, exit: :code(75) }, 2)
  expect not policy.will_retry(Ending { at: noon, exit: :code(1) }, 0)
  expect Policy { ..policy, retries_any_code: true }.will_retry(
    Ending { at: noon, exit: :code(1) },
    0,
  )
}

fn is_temporary_message(message: Str) -> Bool {
  by_text = Policy { ..policy, texts: ["Rate Limit", "timeout"] }
  by_text.will_retry(Ending { at: noon, exit: :code(1), message }, 0)
}

test is_temporary_message {
  "hit the rate limit" => true
  "RATE LIMIT"         => true
  "Timeout after 3s"   => true
  "rate"               => false
  ""                   => false
}

test "a delay runs on between sittings, and a wrong clock doesn't lengthen it" {
  entry = Entry { attempt_rounds: [0, 0], last: Ending { at: noon, exit: :code(75) } }
  expect policy.wait_left(entry, noon + 5s) == 15s
  expect policy.wait_left(entry, noon + 1h) == 0s
  expect policy.wait_left(entry, noon - 24h * 365) == 0s
}
