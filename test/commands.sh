#!/bin/sh
# Starting, stopping and killing real commands.
set -eu
. "$(dirname "$0")/helpers.sh"

write_odd_list() { printf '%s\n' 'a b' '$(touch pwned); *' '-n' "it's" > list; }

test_an_item_is_one_argument_and_output_is_passed_on() {
  write_odd_list
  expect_exit 0 run job list -- printf '%s\n' {}
  diff list out
  expect_exit 0 run job - -- printf '%s\n' {} < list
  expect_lines out
}

test_a_missing_program_costs_no_item() {
  write_odd_list
  expect_exit 2 run job list -- ./no-such-program
  expect_text err '0 done, 4 pending'
}

test_an_item_that_is_too_long_fails_alone() {
  { head -c 3000000 /dev/zero | tr '\0' x; printf '\nshort\n'; } > list
  expect_exit 1 run job list -- true
  expect_text err '1 done, 0 pending, 1 failed'
}

test_a_signal_lets_the_running_command_finish_and_starts_no_other() {
  write_odd_list
  "$PROGRAM" run job list -- sh -c 'touch began; until [ -e go ]; do sleep 0.1; done' 2> err &
  await test -e began
  kill -TERM $!
  await grep -q 'waiting for 1 running' err
  touch go
  wait $! || [ $? = 143 ]
  expect_text err '1 done, 3 pending, 0 failed, 0 uncertain'
}

test_killing_the_runner_kills_all_that_its_command_started() {
  write_odd_list
  "$PROGRAM" run job list -- sh -c 'sleep 60 & echo $! > pid; wait' 2> /dev/null &
  await test -s pid
  kill -KILL $!
  wait $! || [ $? = 137 ]
  await is_gone "$(cat pid)"
  expect_exit 0 status job
  expect_text out 'uncertain 1'
}

test_a_command_that_exits_with_0_when_it_is_stopped_is_uncertain() {
  echo a > list
  expect_exit 1 run job list --timeout 500ms -- sh -c 'trap "exit 0" TERM; sleep 60 & wait'
  expect_text err 'a: uncertain (timed out)'
}

test_killed_commands_are_set_aside_and_halt_the_sitting() {
  write_odd_list
  expect_exit 4 run job list --halt-after 2 -- sh -c 'kill -KILL $$'
  expect_text err 'a b: uncertain (killed by signal 9)'
  expect_text err '0 done, 2 pending, 0 failed, 2 uncertain'
}

test_a_sitting_halts_even_with_room_for_the_whole_list() {
  seq 300 > list
  expect_exit 4 run job list -j 300 --halt-after 2 -- sh -c 'echo no >&2; exit 1'
}

run_tests
