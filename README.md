# batchrun

batchrun runs a command on each item of a long list, such as fifty thousand ids or file names. You
can stop it and continue later, and each stretch of work is called a *sitting*. It keeps a journal
of every attempt, so a finished item never runs again unless you ask. It retries temporary failures,
and sets aside the items whose outcome is unknown.

It's for Linux. Build it with `stet release -o out/batchrun`, and put out/ on your PATH.

## A first job
In an empty folder, make a list with one item on each line, and a script that handles one item. This
script fails for the ids that end in 3.

    seq 30 > ids
    cat > process <<'END'
    #!/bin/sh
    case $1 in *3) echo "no record for id $1" >&2; exit 1 ;; esac
    END
    chmod +x process

Now run it. `job` is a folder that batchrun creates for the journal. The command comes after `--`,
and `{}` stands for the item.

    $ batchrun run job ids --for 2h -- ./process {}
    batchrun: starting a new job in job
    no record for id 3
    batchrun: 3: failed (exit code 1)
    no record for id 13
    batchrun: 13: failed (exit code 1)
    no record for id 23
    batchrun: 23: failed (exit code 1)
    batchrun: 27 done, 0 pending, 3 failed, 0 uncertain

If the two hours had run out, or you had pressed Ctrl-C, the same command would continue the job.
Add `-j 4` to run four commands at once. Next, see what went wrong, mend it, and run those items
again.

    $ batchrun failures job
    3 failed: exit code 1: no record for id *
        3: no record for id 3
        13: no record for id 13
        23: no record for id 23
    $ sed -i '/no record/d' process
    $ batchrun redo job --like 13
    3 items will run in the next sitting
    $ batchrun run job ids -- ./process {}
    batchrun: 30 done, 0 pending, 0 failed, 0 uncertain

## The commands

| Command | What it does |
|-|-|
| `run JOB LIST -- COMMAND` | It runs the items that are left. `run --help` lists its options. |
| `status JOB` | It counts the done, pending, failed and uncertain items. |
| `failures JOB` | It groups the failures by similar message. |
| `list JOB` | It prints the items, one on each line. |
| `history JOB ITEM` | It prints every attempt at one item. |
| `redo JOB ITEM...` | It makes items pending again, with a fresh count of attempts. |
| `mark-done JOB ITEM...` | It records items as done, for those that you've checked or done by hand. |

`list`, `redo` and `mark-done` can also choose items by `--state failed`, or by `--like 13` for all
that failed as 13 did. To copy or move a job, take its whole folder.

**The command** gets the item in place of each `{}` in its arguments, or as its last argument if
there's no `{}`. There's no shell. If you need one, pass the item as an argument, as in `sh -c 'gzip
-- "$1"' sh {}`, and never put `{}` inside the script. What the command prints is passed on, both
its output and its errors.

**The list** is a file, or `-` for standard input. You may reorder, extend or shorten it between
sittings. The other commands go by the list that `run` was last given, and `--for 0s` takes in a new
list without running anything. A list with no items is refused, and the job stays exactly as it was.

## What becomes of an item

| If the command | The item is |
|-|-|
| exits with 0 | **done**. |
| exits with 75, or fails in a way that you've called temporary | **pending**, and is retried after 10s, 20s, 40s and so on (`--delay`, `--max-delay`). Its fifth attempt is its last (`--attempts`), and then it's failed. |
| is killed, exits with 129 to 159 as a shell then does, runs past `--timeout`, loses its runner, or fails once the output is closed | **uncertain**. It's retried only in a sitting that's given `--safe-to-repeat`, while it has attempts left. |
| exits with any other code | **failed**. |

`--retry-code` names the temporary codes in place of 75, `--retry-text` names words in the error
message, and `--retry-any-code` makes every failure temporary.

## How a sitting ends
When the time given by `--for` is up, or at Ctrl-C, SIGTERM or SIGHUP, nothing more starts. Running
commands get 30 seconds to finish (`--grace`), or until a second Ctrl-C, and are then stopped. A
sitting also halts once 20 items fail in a row (`--halt-after`).

If `run`'s output is a pipe that loses its reader, as with `| head`, nothing more starts once a
command has printed to it. `run` says that its output was closed. Running commands get the grace,
and what they print is lost. Each is done if it exits with 0, and otherwise uncertain, so at most
`-j` items are hurt.

| `run` exits with | When |
|-|-|
| 0 | Every item is done. |
| 1 | Nothing is left to run, but some items are failed or uncertain. |
| 2 | There's trouble with the command line, the list, the program, the check or the journal, or the output was closed. |
| 3 | Time ran out, and there's more to do. |
| 4 | It halted, because everything was failing. |

## Waiting out an outage
A retry that fails as it did before doesn't count toward a halt, so **an outage can use up the
attempts of items that are waiting to be retried**, and leave them failed. Once it's over, find
their group with `failures`, and bring them back with `redo --like`.

To avoid that, say how to tell that the service behind your command is up. `--check` doesn't stay
with the job, so give it in each sitting.

    batchrun run job ids --check 'curl -fs "$API/health"' -- ./process {}

**The check** is run by `sh -c`, with no item and no input, and what it prints isn't passed on. It
passes if it exits with 0. It fails otherwise, or if it runs past `--check-timeout` (30s). It runs
before a sitting's first command, and after any attempt that fails or is interrupted. If the first
one exits with 126 or 127, `run` says that it can't run the check, and exits with 2.

One check runs at a time, outside `-j`, and judges the attempts that had ended before it began. No
command starts while an attempt waits for that, and the reports count a failure's item as still
running. If the check passes, the failure stands, as it would with no check, and may halt the
sitting.

**An outage** lasts from a failed check until one passes, and `run` prints a line as it begins and
as it ends. Running commands go on, and none starts. While anything is left to run, the check is
repeated `--check-every` (30s) after the last one ended. Both times have to be more than 0s, and
need `--check`.

A failure, temporary or not, is **excused** if a failed check judges it, or if it ends or is still
unjudged during an outage:

- Its item is as it was before the attempt, in state, count of attempts, last failure and place in
  line, also in later sittings. It needs no new delay, and doesn't count toward a halt. `history`
  shows the failure, and then `excused by an outage`.
- An item may itself bring the service down, so it's excused three times at most, until you `redo`
  it. Its later failures stand.
- An interruption is never excused. It's uncertain, and counts as an attempt. But where a failure
  would be excused, it doesn't count toward a halt.

No check starts once time is up, a signal has come or the sitting has halted. A running one gets
`--grace`, and gives no result if it's then stopped. A failure stands if the sitting ends, or the
runner dies, before it's judged. If there's more to do, and an outage outlasts `--for` or its next
check is due after that, `run` exits with 3.

## Lists from queries and spreadsheets
Blank lines, the CR of CR LF and byte-order marks at the start of any line are always dropped, so you
can sort or join a spreadsheet's exports. A mark elsewhere in a line stays.

Spaces are part of an item, as they can be of a file's name. If your list pads its items, give
`--trim`:

    query | batchrun run job - --trim -- ./process {}

That drops the spaces and tabs at each end of a line, after the marks. Those inside it stay, and so
does any other character, such as a no-break space. Lines that are then the same are one item, in
the place of the first. Commands get the trimmed item, the reports show it, and that's how you name
it to `history`, `redo`, `mark-done` and `--like`. Your list isn't rewritten.

Adding or forgetting `--trim` never makes finished work run again, unless you've asked for that:

- **If a job has already tried padded lines, their items take over the result,** with its attempts and
  history. So if `  17` failed because of its padding, `17` is failed too, until you bring it back
  with `batchrun redo job --like 17`. Of several paddings, done counts first, then failed, then
  uncertain, but an item that was done or failed with no padding stays as it was.
- **A `redo` still holds.** What `  17` did before your latest `redo` of `17` doesn't count at the
  first `--trim`, and what it did afterward does.
- **`--trim` stays with the job,** so its later lists are trimmed even without the option. Use a new
  job for items whose padding matters.

## Which failures are similar
`failures`, `--like` and the halt all go by one rule. Failures are similar if they have the same
exit, and the same message apart from the item, quoted text, and words with a digit, `/` or `@`. A
code such as the one in `HTTP 503` does tell them apart, and so do some fields:

- A field is `name=value`, or `"name":value` with either kind of quotes and any spaces after the
  colon. It may be anywhere in the message, nested or not.
- It says what went wrong if its name is code, detail, errno, error, http, message, msg, reason or
  status, in any ASCII case. Its value then counts as a message's own words do, so the item, text
  that's quoted again, and words with a digit, `/` or `@` still don't. But a value that's just a
  number of up to three digits, quoted or not, is a code and does count.
- Quoted text and numbers in other fields don't count, and nor does any other quoted text.

Quote marks around the item don't count, whether they're straight, curly, `«»`, backticks or none.
Nor do those around a word that has the item in it, as in `'out/ann.txt'`. So
`cat: ann: No such file` and `cat: ‘bo’: No such file` are similar. A quoted item may still pass for
other quoted text, as `'ann'` does for `'root'`, unless that would part it from an item that's
quoted in another way.

A group's heading shows what counts, with a `*` for the rest. So
`{"error":"rate limited","id":17}` is under `{"error":"rate limited","*":"*"}`.

## Limits
**Giving the command**
- Without `--`, `run` takes the command's options for its own. `run job ids du -h {}` prints the
  help.
- A command can't be given a plain `{}`, so `-d '{}'` sends the item. Nor does it get your shell's
  other descriptors, as in `3> results`.
- `flock job batchrun run job …` hangs, whatever `--for` says, since `run` locks that folder itself.

**The list and the journal**
- A list that was cut off, as when the program that feeds `-` dies, passes for one that you
  shortened, and its last, partial line is run. If that matters, save the list to a file first.
- Each changed list is saved whole, for good. With 50,000 URLs, 200 changes made a journal of
  954 MB, which took seconds to open.
- If the end of a killed runner's journal is lost, that looks like the kill itself, and done items
  may run again.
- `--trim` can't be taken back, even if its sitting ran nothing. `history` of a padded line still
  answers from that line's old record.
- At the first `--trim`, a padded line's failure hides that its item was uncertain or waiting for a
  retry, and an item's own failure hides that a padded line was done. A `redo` then repeats that
  work.

**Failures and interruptions**
- The count toward a halt starts again in each sitting, so short sittings, which try fewer items
  than `--halt-after`, never halt.
- An outage that ends before the check runs goes unnoticed, and the failures that it caused stand.
  So does a failure that comes after `--for` is up, since no check starts then.
- Work that was cut off can pass for an ordinary failure, which a retry or a `redo` would repeat.
  That happens if a script can't print because its terminal has closed, or if a wrapper reports a
  kill in its own way, as `timeout` does with 124.
- If an uncertain item's repeat has a temporary failure, the item is pending, and later runs without
  `--safe-to-repeat`.
- If the runner is killed, so is all that a running command has started. But that can live on if the
  runner's helper process, `stet-exec`, is killed too.

**Messages and groups**
- The message is one line of standard error, and may be the wrong one. `--retry-text 'rate limit'`
  misses that line if `giving up` follows it, or if a logging process passes it on after the command
  has exited. A line that begins with a padded item is passed over as indented.
- `--retry-text` also matches the item, so `--retry-text 503` retries `no record for id 15030`.
- Grouping long messages is slow. It took about 35 seconds for 50,000 JSON messages of 900 bytes,
  with the item in each four times.

Different causes may share a group, so check one with `list --like` before you `redo` it. That
happens if they differ only:

- in quoted text that doesn't count, as in `{"problem":"busy"}`, `error: "red" is unknown`, or
  `{"error" : "busy"}` with its space before the colon.
- in a number that isn't taken for a code, so `HTTP/1.1 503` and `HTTP/1.1 404` make one group.
- in a word that has a digit, as it does with a color code, a `\u00e9` escape, or text with no
  spaces such as `用户17不存在`.
- on another line, or past the message's first 1,000 bytes. So print JSON on one line.

One cause may make several groups if:

- the item is printed in another form, as GNU tools print `José` as `'Jos'$'\303\251'` in the C
  locale, and as JSON may have `Jos\u00e9`. A backslash before a quote or a backslash is understood,
  and so is a shell's `'\''`.
- the item is touched by a letter, a digit, a color code, or a character that's neither ASCII nor a
  quote mark, as in `找不到用户ann`.
- the item is padded, and begins or ends the message. A later `--trim` doesn't always join those
  groups.
- the quotes that vary are around several words, as in `'no user ann'` and `"no user O'Brien"`, or
  around a path that's part of a longer word, a field or a list, as in `path="/data/Ann Lee"` beside
  `path=/data/bo`.
- other text in curly quotes varies. Only straight quotes make text not count.
- its messages are over 1,000 bytes, and are cut at different places.

## Jobs from earlier builds
This build opens any job that an earlier one wrote, and groups its failures by the rule above.

- Earlier builds kept byte-order marks on some lines. If one has tried such a line, the clean item
  takes over its result at the next `run`, as it would from a padded line.
- A job that an earlier build trimmed keeps its states, even where that cancelled a `redo`.
- An earlier build can't open a job that has used something newer than it. That means a failure
  under `--check`, a first `--trim`, a takeover from marked lines, or a command that exited with a
  code other than 0 once the output was closed.

## What's proved
In short, a run never starts a finished item, or starts a command before its attempt is in the
journal. That's checked on every start, and it's proved that no start gets around the check. It's
also proved that the counts add up to the list. Carrying a job over from one run to the next is only
tested, and so is the grouping of failures.

The proofs are about one run of the program, and its *ledger*, the record of each item's state. They
take the answers of the disk, the clock and the system that starts commands as given. Each run reads
its ledger back from the journal, and **that's only tested**, so every rule that spans sittings
rests on tests too.

**Finished items don't run again, and nothing runs without a trace**
- A command starts only after the ledger has accepted an attempt at its item, and that attempt is in
  the journal. This is checked on every start, and the runner would panic rather than go on.
- The ledger accepts no attempt at a done or failed item, and none at an uncertain one unless the
  attempt is declared safe to repeat.
- Only a `redo` or a `mark-done` changes a done or failed item. Only those commands record one, and
  only for listed items that match the names and filters that were given.
- Apart from taking over a padded or marked line's record, only exit code 0 or a `mark-done` makes
  an item done.
- An interruption makes an item uncertain. A command that may have run, and gave no exit code, is
  recorded as interrupted. So is an attempt that a dead runner left without an end.
- When a job is trimmed, or its marks are dropped, a pending or uncertain item may take over the
  record of one of its own padded or marked lines. If any of those lines became done or failed since
  the item's latest `redo`, the item is then done or failed, though not always the same one of the
  two. If any became uncertain, the item isn't pending.
- It never takes over a state that the line got before that `redo`, unless an earlier build trimmed
  it.

**The list and the options**
- A sitting's ledger has the distinct items that were read from the list, and its done, pending,
  failed and uncertain items add up to those. Apart from those takeovers, a new list changes nothing
  that's known about any item.
- No item begins with a byte-order mark as it's read from the list, before any trimming.
- The items are trimmed if, and only if, the sitting is given `--trim` or the ledger says that the
  job has been. Trimming drops the spaces and tabs at the ends, and nothing else, so lines that
  differ only in those are one item.
- With `--trim`, no command is started on an item that begins or ends with a space or a tab.
- Each of `run`'s other options, once parsed, reaches the sitting unchanged.
- `run` opens or creates the job only once it has read a list with some items in it.

**Retries**
- The ledger counts each attempt once, unless it's excused or its command never started.
- A failure that isn't excused leaves its item pending if, and only if, it has a code or a phrase
  that you called temporary and the item has attempts left. That the retry then runs is only tested.
- An uncertain item is retried only while it has attempts left.
- Delays double up to their limit. Without `--check`, a retry in the same sitting waits for its
  whole delay. If the clock was set back to before an item's last attempt, none of its delay is
  left.

**Stopping**
- After an attempt has been saved, the clock, the signals and the running commands are checked once
  more. The command doesn't start if time is up or a signal has come.
- No command starts once `--halt-after` different items have been counted as failing in a row, and
  no sitting halts before that. Only a success starts the count again.
- Unless an outage lets it off, an item's first failure counts toward a halt, and so does one with a
  different exit from its last. Timeouts and kills count as failures here.
- A first signal cuts the time that commands have left to `--grace` at most. A later SIGTERM or
  SIGHUP changes nothing.
- Once the sitting has found its output closed, no command starts, and one that may have run and
  doesn't exit with 0 is recorded as interrupted. Finding that out is only tested.

**Outages**
- With `--check`, no command starts until a check has exited with 0, while the latest one to give a
  result has failed, or while an attempt waits to be judged.
- An excused failure leaves its item's state, count of attempts and last failure as they were, and
  doesn't count toward a halt. An interruption is never excused.
- When a failure is judged, it's excused if, and only if, there's an outage and its item has had
  fewer than three excuses. One that stands changes the ledger as it would with no check.
- A check doesn't start while another is running, or once time is up or the sitting is stopping.

## What's only tested
Tests show these things, and no proof does:

- That checks run when they should, each judges the right attempts, and they're stopped in time.
  Also that every attempt which waited for a check is then counted or excused, that its retry gets
  its delay, and that an excused item keeps its place. Drawn outages are compared with
  src/models/timed.tests, and with src/models/outage.tests for several commands at a time.
- That the ledger is read back from the journal correctly after kills, power cuts and disk faults,
  that a damaged or shortened one is refused, and that two runners never share an item. These are
  tested in simulation, and slow/fifty-thousand.sh takes 50,000 items through real kills.
- That a sitting gets through all that it should, in the right order, and exits with the right code.
  Drawn series of sittings and requests are compared with two models. The one in
  src/models/timed.tests has sittings that halt, run out of time, get a signal or lose their runner,
  with one command at a time. With several at a time, drawn sittings check that failures are noticed
  in time for a halt, and that a command which ends within its grace keeps its result. Signals and
  kills have examples.
- That a delay carries over to the next sitting, and that commands are stopped when their timeout or
  their grace is up, even if nothing is reading the runner's errors.
- That a closed output is noticed in time, that running commands then get the grace, and that piped
  output is passed on whole. Drawn sittings lose their reader, and test/streams.sh uses real pipes.
- That records are taken over only at a job's first `--trim`, or once for an earlier build's marked
  lines, and which line's record an item gets, with how many attempts and excuses. Also that a
  trimmed item has the place of its first line, and keeps its history and its group of failures.
  Drawn sittings with and without marks and `--trim` are compared with src/models/trim.tests.
- That the options and the list are parsed correctly, and a list of blank lines is empty. Also that
  the command gets the right item, that each exit is taken for the right command or check, and that
  the reports print what the ledger holds.
- That the right message is picked out, and which messages are similar. `failures` and `--like` go
  by that, and so does a halt when an item fails again with the same exit. Messages with fields are
  drawn in several formats, and messages with items in several kinds of quotes. Both have to be
  grouped by their cause alone.

## Working on the code
The gate is `stet prove --thorough`, and then `stet test --thorough --scripts`. NOTES.md has the rules
that must always hold, and the finer ones that this page leaves out.

| Where | What's there |
|-|-|
| src/main.stet | It reads the command line, and carries out each command. |
| src/ledger.stet, takeover.stet, journal.stet | They hold each item's state, and the events on the disk that it comes from. |
| src/upgrade.stet | It has what `run` does only for the jobs of earlier builds. |
| src/sitting.stet, sitting/ | They start commands and checks, and record and judge how those end. |
| src/finder.stet, patterns.stet, failures.stet | They pick out a message, find its patterns and group the failures. |
| src/scenes/ | These tests run the whole program on a simulated machine, with a file for each subject. |
| src/models/ | These are the slow, plain models that drawn scenes are compared with. |
| test/, slow/ | These scripts try the built program. The gate leaves out slow/. |
