#!/bin/sh
# Passing on the commands' output and errors, to real pipes and files.
set -eu
. "$(dirname "$0")/helpers.sh"

test_a_stalled_reader_of_errors_does_not_delay_a_timeout() {
  echo a > list
  mkfifo pager
  "$PROGRAM" run job list --timeout 1s -- sh -c 'head -c 200000 /dev/zero >&2; sleep 60' 2> pager &
  { await is_only a uncertain; cat > err; } < pager
  wait $! || [ $? = 1 ]
  expect_text err 'a: uncertain (timed out)'
  [ "$(tr -cd '\0' < err | wc -c)" = 200000 ] || fail 'some errors were lost'
}

test_a_stalled_reader_of_errors_holds_back_loud_commands_and_loses_nothing() {
  printf 'a\nb\n' > list
  mkfifo pager
  "$PROGRAM" run job list -j 2 -- sh -c 'head -c 5000000 /dev/zero >&2; touch "$1.said"' sh 2> pager &
  {
    sleep 1
    [ ! -e a.said ] && [ ! -e b.said ] || fail 'errors are kept without a limit'
    [ "$(tr -cd '\0' | wc -c)" = 10000000 ] || fail 'some errors were lost'
  } < pager
  wait $!
}

test_work_goes_on_if_the_reader_of_errors_leaves() {
  printf 'a\nb\n' > list
  mkfifo pager
  "$PROGRAM" run job list -j 2 -- sh -c 'head -c 5000000 /dev/zero >&2' 2> pager &
  sleep 1 < pager
  wait $!
}

test_nothing_starts_once_the_output_is_closed_and_no_script_fails_of_it() {
  seq 300 > list
  prints='echo "$1" >> "$0"; trap "" PIPE; echo RAN || exit 1; until [ -e "$0.gone" ]; do sleep 0.1; done'
  { "$PROGRAM" run job list -- sh -c "$prints" worked 2> err || echo $? > code; } |
    { head -1 > out; exec <&-; touch worked.gone; }
  expect_text err 'the output was closed'
  expect_text err '2 done, 298 pending, 0 failed, 0 uncertain'
  expect_lines code 2
  expect_lines worked 1 2
}

test_nothing_starts_once_a_reader_of_both_streams_leaves_while_behind() {
  seq 300 > list
  { "$PROGRAM" run job list -- sh -c 'head -c 100000 /dev/zero' 2>&1 || echo $? > code; } |
    await is_only 1 done
  expect_lines code 2
  expect_exit 0 status job
  expect_text out 'pending   299'
}

test_commands_that_print_nothing_do_not_mind_a_closed_output() {
  printf 'a\nb\n' > list
  { "$PROGRAM" run job list -- true 2> err; echo $? > code; } | true
  expect_lines code 0
}

test_a_slow_reader_of_the_output_loses_nothing() {
  printf 'a\nb\n' > list
  "$PROGRAM" run job list -j 2 -- sh -c 'head -c 5000000 /dev/zero' 2> err | { sleep 1; wc -c > out; }
  expect_lines out 10000000
}

test_a_stalled_reader_of_the_output_does_not_delay_a_timeout() {
  echo a > list
  mkfifo pager
  "$PROGRAM" run job list --timeout 1s -- sh -c 'head -c 5000000 /dev/zero' > pager 2> err &
  { await is_only a uncertain; cat > /dev/null; } < pager
  wait $! || [ $? = 1 ]
}

test_lines_stay_whole_from_several_commands_and_on_both_streams() {
  lines='for _ in $(seq 5000); do echo "a line of output from $1"; done; echo "error from $1" >&2'
  seq 8 | "$PROGRAM" run job - -j 8 -- sh -c "$lines" sh 2>&1 | { sleep 1; grep -v '^batchrun: '; } |
    sort -u | wc -l > out
  expect_lines out 16
}

test_commands_write_to_a_file_themselves() {
  echo a > list
  expect_exit 0 run job list -- sh -c '[ -f /dev/stdout ]'
}

test_output_and_errors_in_one_file_do_not_overwrite_each_other() {
  printf 'a\nb\n' > list
  "$PROGRAM" run job list -- sh -c 'echo "out $1"; echo "err $1" >&2' sh > both 2>&1
  [ "$(grep -c '^out [ab]$\|^err [ab]$\|^batchrun: \(2 done\|starting a new job in job$\)' both)" = 6 ] ||
    fail "$(cat both)"
}

run_tests
