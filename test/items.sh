#!/bin/sh
# Items as real exports pad them, and as real tools quote them.
set -eu
. "$(dirname "$0")/helpers.sh"

test_one_cause_makes_one_group_however_a_tool_and_its_locale_quote_the_item() {
  printf '%s\n' ann bo 'Ann Lee' "O'Brien" > list
  for locale in C C.UTF-8; do
    expect_exit 1 run "cat-$locale" list -- env LC_ALL=$locale cat {}
    expect_exit 1 run "mkdir-$locale" list -- env LC_ALL=$locale mkdir {}/below
    for job in "cat-$locale" "mkdir-$locale"; do
      expect_exit 0 list "$job" --like ann
      diff list out
    done
  done
}

test_the_help_mentions_trim() {
  expect_exit 0 run --help
  expect_text out '--trim'
}

test_trim_drops_the_padding_from_a_file_or_a_pipe_and_stays_with_the_job() {
  printf '\357\273\277  17\r\n\t18 \t\r\n   \n a  b \n17 \n' > list
  expect_exit 0 run job list --trim -- printf '[%s]\n' {}
  expect_lines out '[17]' '[18]' '[a  b]'
  printf '   19\n  18\n17\n a\tb\n19\t' | expect_exit 0 run job - --trim -- printf '[%s]\n' {}
  expect_lines out '[19]' "$(printf '[a\tb]')"
  expect_exit 0 run job list -- printf '[%s]\n' {}
  expect_lines out
}

run_tests
