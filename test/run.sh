#!/bin/sh
# Tries the built program, $PROGRAM, with real commands. It runs in an empty folder.
set -eu

# Runs the program, saves what it prints in the files out and err, and checks its exit code.
expect_exit() {
  expected_code=$1
  shift
  code=0
  "$PROGRAM" "$@" > out 2> err || code=$?
  if [ "$code" != "$expected_code" ]; then
    echo "$*: expected exit code $expected_code, but got $code: $(cat err)"
    exit 1
  fi
}

expect_text() {
  grep -qF -- "$2" "$1" || { echo "expected '$2' in $1, but got: $(cat "$1")"; exit 1; }
}

# An item is one argument, whatever is in it, and the commands' output is passed on.
printf '%s\n' 'a b' '$(touch pwned); *' '-n' "it's" > list
expect_exit 0 run odd list -- printf '%s\n' {}
diff list out
expect_exit 0 run odd - -- printf '%s\n' {} < list
diff /dev/null out

# A missing program costs no item, and an item that's too long fails alone.
expect_exit 2 run missing list -- ./no-such-program
expect_text err '0 done, 4 pending'
{ head -c 3000000 /dev/zero | tr '\0' x; printf '\nshort\n'; } > long
expect_exit 1 run long-job long -- true
expect_text err '1 done, 0 pending, 1 failed'

# Waits up to 20 seconds for a command to succeed.
await() {
  for _ in $(seq 200); do
    if "$@"; then return; fi
    sleep 0.1
  done
  echo "gave up waiting for: $*"
  exit 1
}

is_gone() { ! grep -qs '^State:.*[RSD] (' "/proc/$1/status"; }

# A signal lets the running command finish, and starts no other.
"$PROGRAM" run signal list -- sh -c 'touch began; until [ -e go ]; do sleep 0.1; done' 2> signal.err &
await test -e began
kill -TERM $!
await grep -q 'waiting for 1 running' signal.err
touch go
wait $! || [ $? = 143 ]
expect_text signal.err '1 done, 3 pending, 0 failed, 0 uncertain'

# Killing the runner kills all that its command started, and the item is set aside.
"$PROGRAM" run killed list -- sh -c 'sleep 60 & echo $! > pid; wait' 2> /dev/null &
await test -s pid
kill -KILL $!
wait $! || [ $? = 137 ]
await is_gone "$(cat pid)"
expect_exit 0 status killed
expect_text out 'uncertain 1'

# A command that exits with 0 when it's told to stop hasn't finished.
echo a > one
expect_exit 1 run slow one --timeout 500ms -- sh -c 'trap "exit 0" TERM; sleep 60 & wait'
expect_text err 'a: uncertain (timed out)'

# Commands that are killed are set aside, and halt the sitting.
expect_exit 4 run crashing list --halt-after 2 -- sh -c 'kill -KILL $$'
expect_text err 'a b: uncertain (killed by signal 9)'
expect_text err '0 done, 2 pending, 0 failed, 2 uncertain'

# A sitting halts even if it has room to run the whole list at once.
seq 300 > many
expect_exit 4 run wide many -j 300 --halt-after 2 -- sh -c 'echo no >&2; exit 1'

# A command is stopped in time even if nothing is reading the runner's errors, as with `| less`.
mkfifo pager
"$PROGRAM" run paged one --timeout 1s -- sh -c 'head -c 200000 /dev/zero >&2; sleep 60' 2> pager &
exec 3< pager
is_set_aside() { [ "$("$PROGRAM" list paged --state uncertain 2> /dev/null)" = a ]; }
await is_set_aside
cat <&3 > paged.err
wait $! || [ $? = 1 ]
expect_text paged.err 'a: uncertain (timed out)'
[ "$(tr -cd '\0' < paged.err | wc -c)" = 200000 ] || { echo 'some errors were lost'; exit 1; }

# Such a reader holds back commands with a lot to say, and loses nothing.
printf 'a\nb\n' > two
"$PROGRAM" run loud two -j 2 -- sh -c 'head -c 5000000 /dev/zero >&2; touch "$1.said"' sh 2> pager &
exec 3< pager
sleep 1
[ ! -e a.said ] && [ ! -e b.said ] || { echo 'errors are kept without a limit'; exit 1; }
[ "$(tr -cd '\0' <&3 | wc -c)" = 10000000 ] || { echo 'some errors were lost'; exit 1; }
wait $!

# The work goes on if the reader leaves.
exec 3<&-
"$PROGRAM" run left two -j 2 -- sh -c 'head -c 5000000 /dev/zero >&2' 2> pager &
sleep 1 < pager
wait $!

# Nothing more starts once the output is closed, and a script that can't print hasn't failed.
prints='echo "$1" >> "$0"; trap "" PIPE; echo RAN || exit 1; until [ -e "$0.gone" ]; do sleep 0.1; done'
{ "$PROGRAM" run headed many -- sh -c "$prints" worked 2> err || echo $? > headed.code; } |
  { head -1 > out; exec <&-; touch worked.gone; }
expect_text err 'the output was closed'
expect_text err '2 done, 298 pending, 0 failed, 0 uncertain'
echo 2 | diff - headed.code
printf '1\n2\n' | diff - worked

# That holds for a reader that leaves while it's behind, and if it was reading the errors too.
is_printed() { [ "$("$PROGRAM" list behind --state done 2> /dev/null)" = 1 ]; }
{ "$PROGRAM" run behind many -- sh -c 'head -c 100000 /dev/zero' 2>&1 || echo $? > behind.code; } |
  await is_printed
echo 2 | diff - behind.code
expect_exit 0 status behind
expect_text out 'pending   299'

# Commands that print nothing don't mind.
{ "$PROGRAM" run quiet two -- true 2> err; echo $? > code; } | true
echo 0 | diff - code

# A slow reader of the output loses nothing, and doesn't keep a command from being stopped in time.
"$PROGRAM" run slow-reader two -j 2 -- sh -c 'head -c 5000000 /dev/zero' 2> err |
  { sleep 1; wc -c > out; }
echo 10000000 | diff - out
rm -r paged
"$PROGRAM" run paged one --timeout 1s -- sh -c 'head -c 5000000 /dev/zero' > pager 2> err &
exec 3< pager
await is_set_aside
cat <&3 > /dev/null
wait $! || [ $? = 1 ]

# Lines stay whole, from several commands and on both streams.
lines='for _ in $(seq 5000); do echo "a line of output from $1"; done; echo "error from $1" >&2'
seq 8 | "$PROGRAM" run whole - -j 8 -- sh -c "$lines" sh 2>&1 | { sleep 1; grep -v '^batchrun: '; } |
  sort -u | wc -l > out
echo 16 | diff - out

# Commands write to a file themselves.
expect_exit 0 run direct one -- sh -c '[ -f /dev/stdout ]'

# Output and errors that go to one file don't overwrite each other.
"$PROGRAM" run shared two -- sh -c 'echo "out $1"; echo "err $1" >&2' sh > both 2>&1
[ "$(grep -c '^out [ab]$\|^err [ab]$\|^batchrun: \(2 done\|starting a new job in shared$\)' both)" = 6 ] ||
  { cat both; exit 1; }

# An outage is waited out. The file `down` says how many more checks will fail.
printf 'a\nb\nc\n' > ids
echo 0 > down
cat > health <<'END'
echo checked
echo x >> checks
n=$(cat down)
[ "$n" = 0 ] && exit 0
echo $((n - 1)) > down
echo "no answer" >&2
exit 1
END
cat > work <<'END'
echo "$1 $(grep -c x checks)"
if [ "$1" = b ] && [ ! -e once ]; then touch once; echo 2 > down; exit 1; fi
END
expect_exit 0 run outage ids --check 'sh health' --check-every 50ms --attempts 1 --halt-after 1 -- sh work {}
printf 'a 1\nb 1\nb 4\nc 4\n' | diff - out
expect_text err 'an outage has begun, as the check failed (exit code 1: no answer)'

expect_exit 2 run unchecked ids --check ./no-such-program -- echo {}
expect_text err "can't run the check: exit code 127"
diff /dev/null out

# A check has no item and no input, and isn't held up by printing a lot.
line='head -c 3000000 /dev/zero >&2; [ $# = 0 ] && ! read -r _'
expect_exit 0 run unchecked ids --check "$line" --for 20s -- true < ids
[ "$(wc -c < err)" -lt 1000 ] || { echo "the check's errors were passed on"; exit 1; }

# A check that's stopped fails, even if it then exits with 0, and leaves nothing running.
line='trap "exit 0" TERM; sleep 60 & echo $! > check.pid; wait'
expect_exit 3 run hung ids --check "$line" --check-timeout 1s --for 20s -- echo {}
expect_text err 'the check failed (timed out)'
await is_gone "$(cat check.pid)"

# Real tools quote an item by what's in it, and by the locale.
printf '%s\n' ann bo 'Ann Lee' "O'Brien" > names
for locale in C C.UTF-8; do
  expect_exit 1 run "cat-$locale" names -- env LC_ALL=$locale cat {}
  expect_exit 1 run "mkdir-$locale" names -- env LC_ALL=$locale mkdir {}/below
  for job in "cat-$locale" "mkdir-$locale"; do
    expect_exit 0 list "$job" --like ann
    diff names out
  done
done

# --trim drops the padding, from a file or a pipe, and stays with the job.
expect_exit 0 run --help
expect_text out '--trim'
printf '\357\273\277  17\r\n\t18 \t\r\n   \n a  b \n17 \n' > padded
expect_exit 0 run trimmed padded --trim -- printf '[%s]\n' {}
printf '[17]\n[18]\n[a  b]\n' | diff - out
printf '   19\n  18\n17\n a\tb\n19\t' | expect_exit 0 run trimmed - --trim -- printf '[%s]\n' {}
printf '[19]\n[a\tb]\n' | diff - out
expect_exit 0 run trimmed padded -- printf '[%s]\n' {}
diff /dev/null out
