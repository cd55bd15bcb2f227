#!/bin/sh
# Tries the built program, $PROGRAM, with real commands. It runs in an empty folder.
set -eu

# Runs the program, saves what it prints in the files out and err, and checks its exit code.
expect_exit() {
  expected_code=$1
  shift
  code=0
  "$PROGRAM" "$@" > out 2> err || code=$?
  if [ "$code" != "$expected_code" ]; then
    echo "$*: expected exit code $expected_code, but got $code: $(cat err)"
    exit 1
  fi
}

expect_text() {
  grep -qF -- "$2" "$1" || { echo "expected '$2' in $1, but got: $(cat "$1")"; exit 1; }
}

# An item is one argument, whatever is in it, and the commands' output is passed on.
printf '%s\n' 'a b' '$(touch pwned); *' '-n' "it's" > list
expect_exit 0 run odd list -- printf '%s\n' {}
diff list out
expect_exit 0 run odd - -- printf '%s\n' {} < list
diff /dev/null out

# A missing program costs no item, and an item that's too long fails alone.
expect_exit 2 run missing list -- ./no-such-program
expect_text err '0 done, 4 pending'
{ head -c 3000000 /dev/zero | tr '\0' x; printf '\nshort\n'; } > long
expect_exit 1 run long-job long -- true
expect_text err '1 done, 0 pending, 1 failed'
