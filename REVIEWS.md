# Reviews

## 2027-01-07, at 2ef542a
I tried these on the built program, and found nothing wrong but what's listed below:

- The 24 given cases. `--trim` on odd whitespace, repeated lines, a refused list, and jobs that had
  sittings with and without it. Lists of 2,000,000 lines and of 100 MB.
- 50,000 padded items at `-j 8`, through two kills, a Ctrl-C, a switch to `--trim`, a new order and
  outages. None was lost, and the only one that ran twice had been excused.
- Two runners at once, `list` piped into `run`, `nohup`, a suspended runner, closed streams, and a
  job that was reached through a link, or was replaced or removed during a sitting.
- 20 wordings of a failure with six kinds of item, about 60 pairs of messages with fields, and 8,000
  random messages.

### Bugs, worst first
**1. A job's first `--trim` cancels a `redo`, and can report the item as done.** The user ran a
padded list, then cleaned it by hand, and now changes to `--trim`:

    echo '  17' | batchrun run job - -- true     # exits with 0, though the URL was wrong
    echo '17' | batchrun run job - -- false
    batchrun redo job 17                         # "1 item will run in the next sitting"
    echo '  17' | batchrun run job - --trim -- echo RAN

- Right: `RAN 17`. The `redo` is the newest thing known about the item, and it promised that. The
  notice that `run` prints here also says that done and failed items run again after `redo`.
- Seen: nothing runs, and `run` prints `1 done` and exits with 0. `history job 17` ends with
  `exit code 1`, `redo requested`, `now done`. With `false` in the first line, `17` ends up failed
  without running. NOTES.md's "furthest along" gives this, but it doesn't consider a `redo`.

**2. Failures that differ only in the item are split if a character that isn't ASCII touches it.**
GNU tools quote names that way in a UTF-8 locale:

    mkdir ann bo cy
    printf 'ann\nbo\ncy\n' | LC_ALL=C.UTF-8 batchrun run job - -- mkdir {}
    batchrun failures job

- Right: one group of three, by rule 10, as there is with `LC_ALL=C`.
- Seen: a group for each item, such as `mkdir: cannot create directory ‘ann’: File exists`, and
  `redo job --like ann` brings back only `ann`. The same goes for `{"error":"no user “ann”"}` and
  `找不到用户ann`.

**3. They're also split if the item is padded, and begins or ends the message.**

    printf 'ann  \nbo   \ncy   \n' > ids
    batchrun run job ids -- sh -c 'echo "no account for $1" >&2; exit 1' sh {}
    batchrun failures job

- Right: one group of three, by rule 10. The spaces are part of the item.
- Seen: a group for each item, and `list job --like 'ann  '` prints only that one. The same goes for
  leading padding and `$1: no account`. A later `--trim` joins those groups, but not the ones from
  `fetch $1 failed: no account for $1`, which stay as `fetch * failed: no account for ann` and so on.

**4. They're split by whether the item made a path need quotes,** as it does in logfmt. The items
`ann`, `bo` and `Ann Lee` fail with `error=busy path=/data/ann`, `error=busy path=/data/bo` and
`error=busy path="/data/Ann Lee"`.

- Right: one group, by rule 10, since only the item and another field's quoting differ.
- Seen: two, headed `error=busy *` and `error=busy path=*`.

### For the owner to decide
These go as README.md or NOTES.md says, or aren't ruled out. I saw each one, and each could hurt.

- **At the first `--trim`, a failure can hide something that matters more.** Say that `  17` failed
  because of its padding. If `17` was later killed midway, it goes from uncertain to failed, and
  `redo --state failed` repeats it with no sign of the risk. If it was waiting for a retry, it's
  failed for good. And if `17` failed but ` 17` was done, that `redo` would repeat finished work.
- **`--trim` can't be taken back,** even if that sitting ran nothing because its program was
  mistyped. From then on, ` a`, `a` and `a ` are one item. `history job '  17'` still answers from
  the old record, and says `now failed` after `17` is done.
- **A list that's cut off passes for a whole one.** Its last, partial line is run as an item, the
  lost items leave the counts, and `run` can exit with 0.
- **An outage can still fail an item for good:** with `--check`, if the command fails after `--for`
  is up or the service is back before the check, and without it, by using up the item's attempts.
- **If a killed runner's journal loses its end, done items run again.** With history.0 cut to 150
  bytes, `status` gave no warning. `run` mentioned 13 torn bytes, and repeated a done item.
- **Different causes can share a group, so `redo --like` takes them all.** That happens with JSON on
  several lines, a field past 1,000 bytes, `{"problem":"busy"}`, `{"error" : "busy"}`,
  `HTTP/1.1 503`, a colored `error=busy`, and text with a digit and no spaces, as in
  `{"error":"用户17不存在"}`.
- **The message can be the wrong line.** `--retry-text 'rate limit'` misses that line if `giving up`
  follows it. A line that begins with a padded item counts as indented, so an earlier one is taken.
- **`| head` on `run`'s output leaves 20 items uncertain,** as each command dies of SIGPIPE until the
  sitting halts.
- **Grouping can be slow.** `failures` and `list --like` each took about 35 s on 50,000 JSON
  messages of 900 bytes, with the item in each four times.

## 2027-01-07, at 56925d7
The code is as it was for the review above, so I looked elsewhere. I tried these on the built
program, and found nothing wrong but what's listed below:

- A spreadsheet's list that was sorted, extended or joined to another. Items that look like options,
  arguments and folder names that aren't UTF-8, odd and huge times, and a folder with a `history.1`.
- About 1,400 reports while 240 `run`s and `mark-done`s opened and closed the job. None was refused,
  and no count went back. 284 runners were killed within 120 ms of starting, and no item ran twice.
- A flipped bit at 750 places in a killed runner's journal, which was refused or changed no count.
  A journal that hits the limit on file size, and `-j 500` with too few descriptors.
- A real terminal with Ctrl-C, Ctrl-S and a hangup, a socket as the output, and a stalled reader.
- Commands that stop themselves, ignore SIGTERM, clean up in a grandchild, flood or close standard
  error, or exit just before their timeout. A program that's rewritten during a sitting.
- The messages of `cat`, `ls`, `gzip`, `wc` and Python with 12 kinds of name, and 40,000 random
  messages with odd items, which gave no panic.

### Bugs, worst first
**1. Reordering or extending a list that has a byte-order mark runs a finished item again.**
Spreadsheets put that mark at the start of a UTF-8 export, and `sort` moves it with the first line:

    printf '\357\273\277ann\r\nbo\r\ncy\r\n' > ids
    batchrun run job ids -- echo RAN                       # 3 done
    LC_ALL=C sort ids | batchrun run job - -- echo RAN

- Right: nothing runs. SPEC.md lets the list be reordered or extended, rules 1 and 5 say that this
  repeats and loses nothing, and NOTES.md says that a byte-order mark is dropped.
- Seen: it prints `RAN ann`, with the invisible mark before `ann`, and then `3 done`, with no warning.
  `list` seems to show `ann`, but `redo job ann` says that it isn't in the list.
- The same happens with `tac`, or with a second export added by `cat ids more`, whose first item ran
  though it was done. An uncertain `ann` runs again without `--safe-to-repeat`, against rule 2. With
  `--trim`, a moved first line `  17` runs again, with the mark and its padding.

**2. Failures are split by whether the item needed quotes, and which kind.** This is like bug 4 above,
but has no fields, and comes from everyday tools and file names:

    printf '%s\n' ann bo 'Ann Lee' "O'Brien" > ids
    LC_ALL=C batchrun run job ids -- cat {}
    batchrun failures job

- Right: one group of four, by rule 10, as there is with `gzip`. One cause has one wording here.
- Seen: three groups, headed `cat: *: No such…`, `cat: '*': No such…` and `cat: "*": No such…`, and
  `redo job --like ann` brings back two of the four. `ls` and Python's `open` and `KeyError` also put
  `O'Brien` in a group apart, and so does `{"error": "no user \"O'Brien\""}` beside `'ann'`.

**3. They're also split if the item is printed in bold or color, and has a space in it.** With the
same list:

    batchrun run job2 ids -- sh -c 'printf "no account for \033[1m%s\033[0m\n" "$1" >&2; exit 1' sh {}

- Right: one group, by rule 10. The messages differ only in the item, which is there unchanged.
- Seen: `Ann Lee` is under `no account for * *`, and the others are under `no account for *`.

### For the owner to decide
These go as README.md or NOTES.md says, or aren't ruled out. I saw each one, and each could hurt.

- **Work that was cut off can pass for an ordinary failure.** If the terminal closes, or Ctrl-C ends
  the `tee` in `run … | tee log`, a running Python script does its work, can't print, and exits with 1.
  It's failed, not uncertain, so `redo --state failed` would repeat it.
- **So can a kill that a wrapper reports in its own way,** as `timeout` does with 124, and Python's
  `sys.exit(subprocess.call(…))` with 247. With `--retry-any-code`, that half-done work was repeated
  without `--safe-to-repeat`.
- **A temporary failure wipes out an interruption.** An item timed out, and its retry under
  `--safe-to-repeat` exited with 75. It was then pending, and a sitting without the option ran it.
- **Short sittings never halt,** since the count starts again in each. Five sittings of ten items
  failed all 50 for good, and each just ran out of time.
- **Each change to the list saves all of it again, for good.** With 50,000 URLs and one more in each
  sitting, 200 sittings made a journal of 954 MB. `status` took 3.4 s, and `--for 2s` started nothing.
- **`flock -n job batchrun run job …` hangs,** whatever `--for` says, as `run` waits for the lock on
  its own folder. It says so after 10 s.
- **If the `stet-exec` helper is killed with the runner, what the command started goes on running.**
  `pidof` lists both when it's given the program's path. NOTES.md says that all of it is killed.
- **Without `--`, `run` takes the command's options for its own.** `run job ids echo --timeout 5s {}`
  drops those two words, and `run job ids du -h {}` prints the help and exits with 0.
- **A command can't be given a plain `{}`,** so `-d '{}'` sends the item. Nor does it get the caller's
  other descriptors, as in `3> results`.
- **`--retry-text` also matches the item.** With `--retry-text 503`, `no record for id 15030` was tried
  five times. And it misses a message that a logging process passes on 0.4 s after the exit.
- **An escaped item can get a group apart,** as `José Smith` does in Python's
  `{"error": "no user Jos\u00e9 Smith"}`.
