#!/bin/sh
# Retries, interruptions, halts and requests, from the first sitting to the reports.
set -eu
. "$(dirname "$0")/helpers.sh"

test_a_job_with_every_outcome_is_reported_and_settled() {
  printf '%s\n' ann bo cy di ed flo gus hal ivy > ids
  cat > work <<'END'
echo "$1"
case $1 in
  bo) [ -e once ] || { touch once; exit 75; } ;;
  cy) echo "HTTP 503 after 12ms" >&2; exit 75 ;;
  di) echo "HTTP 503 after 340ms" >&2; exit 75 ;;
  ed) exit 137 ;;
  flo|gus|hal|ivy) echo "no record for $1" >&2; exit 1 ;;
esac
END
  expect_exit 1 run job ids --delay 0s --attempts 2 -- sh work {}
  expect_lines out ann bo bo cy cy di di ed flo gus hal ivy
  expect_text err '2 done, 0 pending, 6 failed, 1 uncertain'

  expect_exit 0 failures job
  diff - out <<'END'
4 failed: exit code 1: no record for *
    flo: no record for flo
    gus: no record for gus
    hal: no record for hal
    and 1 more
2 failed: exit code 75: HTTP 503 after *
    cy: HTTP 503 after 12ms
    di: HTTP 503 after 340ms
1 uncertain: exit code 137
    ed
END

  expect_exit 1 run job ids --delay 0s --safe-to-repeat -- echo RAN
  expect_lines out 'RAN ed'
  expect_text err 'the command has changed'

  expect_exit 0 mark-done job --like gus
  expect_lines out '4 items marked done'

  expect_exit 2 redo job cy nobody
  expect_lines out
  expect_text err "nobody isn't in the job's list"

  expect_exit 0 list job --state failed --state uncertain
  expect_lines out cy di
}

test_a_success_starts_the_count_toward_a_halt_again() {
  printf '%s\n' a b c d e > ids
  cat > work <<'END'
echo "$1"
[ "$1" = b ] || { echo "token expired" >&2; exit 1; }
END
  expect_exit 4 run job ids --halt-after 2 -- sh work {}
  expect_lines out a b c d
  expect_text err '1 done, 1 pending, 3 failed, 0 uncertain'
}

test_a_sitting_leaves_a_late_retry_pending_and_a_timeout_uncertain() {
  printf '%s\n' a b c > ids
  cat > work <<'END'
echo "$1"
case $1 in
  a) echo "Rate Limit reached" >&2; exit 1 ;;
  b) exec sleep 60 ;;
esac
END
  expect_exit 3 run job ids --retry-text 'rate limit' --delay 1h --for 1m --timeout 2s -- sh work {}
  expect_lines out a b c
  expect_text err '1 done, 1 pending, 0 failed, 1 uncertain'
}

run_tests
