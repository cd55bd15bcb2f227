#!/bin/sh
# Waiting out outages with real checks.
set -eu
. "$(dirname "$0")/helpers.sh"

test_an_outage_is_waited_out() {
  printf 'a\nb\nc\n' > list

  # The file `down` says how many more checks will fail.
  echo 0 > down
  cat > health <<'END'
echo checked
echo x >> checks
n=$(cat down)
[ "$n" = 0 ] && exit 0
echo $((n - 1)) > down
echo "no answer" >&2
exit 1
END
  cat > work <<'END'
echo "$1 $(grep -c x checks)"
if [ "$1" = b ] && [ ! -e once ]; then touch once; echo 2 > down; exit 1; fi
END
  expect_exit 0 run job list --check 'sh health' --check-every 50ms --attempts 1 --halt-after 1 -- sh work {}
  expect_lines out 'a 1' 'b 1' 'b 4' 'c 4'
  expect_text err 'an outage has begun, as the check failed (exit code 1: no answer)'
}

test_a_missing_check_ends_the_sitting_and_costs_no_item() {
  printf 'a\nb\nc\n' > list
  expect_exit 2 run job list --check ./no-such-program -- echo {}
  expect_text err "can't run the check: exit code 127"
  expect_lines out
  expect_exit 0 run job list --check true -- true
}

test_a_check_has_no_item_or_input_and_is_not_held_up_by_printing_a_lot() {
  printf 'a\nb\nc\n' > list
  check='head -c 3000000 /dev/zero >&2; [ $# = 0 ] && ! read -r _'
  expect_exit 0 run job list --check "$check" --for 20s -- true < list
  [ "$(wc -c < err)" -lt 1000 ] || fail "the check's errors were passed on"
}

test_a_stopped_check_fails_even_if_it_exits_with_0_and_leaves_nothing_running() {
  printf 'a\nb\nc\n' > list
  check='trap "exit 0" TERM; sleep 60 & echo $! > pid; wait'
  expect_exit 3 run job list --check "$check" --check-timeout 1s --for 20s -- echo {}
  expect_text err 'the check failed (timed out)'
  await is_gone "$(cat pid)"
}

run_tests
