# What the scripts here share. They try the built program, $PROGRAM, with real commands.

# Runs each of the script's functions whose name begins with test_. Each gets a new folder and a
# shell of its own, so that none can lean on another's files, jobs or descriptors.
run_tests() {
  names=$(grep -o '^test_[a-z0-9_]*' "$0")
  for name in $names; do
    mkdir "$name"
    (
      trap '[ $? = 0 ] || echo "failed: $name"' EXIT
      cd "$name"
      "$name"
    )
  done
}

fail() { echo "$1"; exit 1; }

# Runs the program, saves what it prints in the files out and err, and checks its exit code.
expect_exit() {
  expected_code=$1
  shift
  code=0
  "$PROGRAM" "$@" > out 2> err || code=$?
  [ "$code" = "$expected_code" ] ||
    fail "$*: expected exit code $expected_code, but got $code: $(cat err)"
}

expect_text() {
  grep -qF -- "$2" "$1" || fail "expected '$2' in $1, but got: $(cat "$1")"
}

# Checks that a file has these lines and no others.
expect_lines() {
  file=$1
  shift
  for expected_line in "$@"; do printf '%s\n' "$expected_line"; done | diff - "$file"
}

# Waits up to 20 seconds for a command to succeed.
await() {
  for _ in $(seq 200); do
    if "$@"; then return; fi
    sleep 0.1
  done
  fail "gave up waiting for: $*"
}

is_gone() { ! grep -qs '^State:.*[RSD] (' "/proc/$1/status"; }

# Whether just this item of the job in `job` is in this state.
is_only() { [ "$("$PROGRAM" list job --state "$2" 2> /dev/null)" = "$1" ]; }
