#!/bin/sh
# Takes 50,000 items through sittings that are killed, run out of time and get a new order, and
# checks that no item ran twice. Run it in an empty folder, with the built program in $PROGRAM.
set -eu

count=${ITEMS:-50000}
seq -f 'item-%.0f' "$count" > list

# Items that end in 13 fail for good, and those that end in 77 fail temporarily, once.
cat > work <<'END'
#!/bin/sh
case $1 in
  *77) [ -e "tried/$1" ] || { : > "tried/$1"; echo "HTTP 503 for $1" >&2; exit 75; } ;;
  *13) echo "$1" >> ran; echo "no record of $1 (request $$)" >&2; exit 1 ;;
esac
echo "$1" >> ran
END
chmod +x work
mkdir tried
: > ran

set -- run job list -j 4 --delay 100ms
"$PROGRAM" "$@" --for 0s -- ./work 2>> log || [ $? = 3 ]
for _ in 1 2 3; do
  "$PROGRAM" "$@" -- ./work 2>> log &
  before=$(wc -l < ran)
  for _ in $(seq 600); do
    [ "$(wc -l < ran)" -lt $((before + count / 20)) ] || break
    sleep 0.05
  done
  "$PROGRAM" status job | grep -q "^total *$count\$"
  kill -KILL $!
  wait $! || [ $? = 137 ]
  shuf -o list list
done

"$PROGRAM" "$@" --for 100ms -- ./work 2>> log || [ $? = 3 ]
"$PROGRAM" "$@" -- ./work 2>> log || [ $? = 1 ]

fail() { echo "$1"; "$PROGRAM" status job; exit 1; }
items_that_are() { "$PROGRAM" list job --state "$1"; }

[ -z "$(sort ran | uniq -d)" ] || fail 'an item ran twice'
[ -z "$(items_that_are pending)" ] || fail 'an item is still pending'
[ "$(items_that_are uncertain | wc -l)" -le 12 ] || fail 'more are uncertain than were running'
[ "$({ cat ran; items_that_are uncertain; } | sort -u | wc -l)" = "$count" ] || fail 'an item was lost'
[ "$("$PROGRAM" failures job | grep -c '^[0-9]* failed')" = 1 ] || fail 'the failures were split up'
"$PROGRAM" status job
