# batchrun

Runs a command over a long list of items, in as many sittings as it takes. It journals each attempt,
retries temporary failures, and sets aside the items whose outcome is unknown.

Build it with `stet release -o out/batchrun`, and put out/ on your PATH. It's for Linux.

## Using it

    seq 100 > ids
    cat > process <<'END'
    #!/bin/sh
    case $1 in *3) echo "no record for id $1" >&2; exit 1 ;; esac
    END
    chmod +x process

    batchrun run job ids --for 2h -j 4 -- ./process {}   # run this again to continue
    batchrun status job                # counts done, pending, failed and uncertain items
    batchrun failures job              # groups the failures by similar message
    batchrun list job --state failed   # prints items, one on each line
    batchrun history job 13            # prints every attempt at one item
    batchrun redo job --like 13        # makes all that failed as 13 did pending again
    batchrun mark-done job 23 33       # for items that you've checked or done by hand

`job` is a folder that holds the journal, so copy or move it whole. `run` says when it starts a new
one. The list has one item on each line, and `-` reads it from standard input. You may reorder, extend
or shorten it between sittings. The other commands go by the list that `run` was last given, and
`--for 0s` takes in a new list without running anything.

Byte-order marks at the start of any line are dropped, so you can sort or join a spreadsheet's
exports. One elsewhere in a line stays. If an earlier build has tried a marked line, the clean item
takes over its result at the next `run`, as it would from a padded line (see below). Earlier builds
can't open that job afterward.

A list with no items is refused, and the job stays exactly as it was. But a list that was cut off
partway, as when the program that feeds `-` dies, can't be told from one that you shortened. If that
matters, save the list to a file first: `query > ids && batchrun run job ids -- ./process`.

Each `{}` in the command's arguments becomes the item. With no `{}`, the item is the last argument.
There's no shell. If you need one, pass the item as an argument, as in `sh -c 'gzip -- "$1"' sh {}`,
and never put `{}` inside the script. The commands' output and errors are passed on.

| The command | The item is |
|-|-|
| exits with 0 | **done** |
| exits with 75, or as `--retry-code`, `--retry-text` or `--retry-any-code` says | **pending**, and is retried after 10s, 20s, 40s and so on (`--delay`, `--max-delay`). Its fifth attempt is its last (`--attempts`), and then it's failed |
| is killed, exits with 129 to 159 as a shell then does, runs past `--timeout`, loses its runner, or fails once the output is closed | **uncertain**. It's retried only with `--safe-to-repeat`, while it has attempts left |
| exits with any other code | **failed** |

When the time given by `--for` is up, or at Ctrl-C, SIGTERM or SIGHUP, nothing more starts. Running
commands get 30 seconds to finish (`--grace`), or until a second Ctrl-C, and are then stopped. A
sitting also halts once 20 items fail in a row (`--halt-after`).

If `run`'s output is a pipe that loses its reader, as with `| head`, nothing more starts once a command
has printed to it. `run` says that its output was closed, and exits with 2. Running commands get the
grace, and what they print is lost. Each is done if it exits with 0, and **otherwise uncertain**, so at
most `-j` items are hurt. If one exits with another code, earlier builds can't open the job.

A retry that fails as it did before doesn't count toward a halt, so without `--check`, **an outage
can use up the attempts of items that are waiting to be retried**, and leave them failed. Once it's
over, find their group with `failures`, and bring them back with `batchrun redo job --like ITEM`,
where ITEM is any one of them. They get a fresh count of attempts in the next `run`.

| `run` exits with | When |
|-|-|
| 0 | every item is done |
| 1 | nothing is left to run, but some items are failed or uncertain |
| 2 | there's trouble with the command line, the list, the program, the check or the journal, or its output was closed |
| 3 | time ran out, and there's more to do |
| 4 | it halted, because everything was failing |

## Trimming padded lists
Queries and spreadsheets often pad their columns. Spaces are part of an item, as they can be of a
file's name, unless you give `--trim`:

    query | batchrun run job - --trim -- ./process {}

Byte-order marks, blank lines and the CR of CR LF are dropped first, as always. Then the spaces and
tabs at each end of a line are dropped. Those inside it stay, and so does any other character, such
as a no-break space. Lines that are then the same are one item, in the place of the first. Commands
get the trimmed item, the reports show it, and that's how you name it to `history`, `redo`,
`mark-done` and `--like`. Your list isn't rewritten.

Adding or forgetting `--trim` never makes finished work run again, unless you've asked for that:

- **If a job has already tried padded lines, their items keep the result,** with its attempts and
  history. So if `  17` failed because of its padding, `17` is failed too, until you bring it back
  with `batchrun redo job --like 17`. Of several paddings, done counts first, then failed, then
  uncertain, but an item that was done or failed with no padding stays as it was.
- **A `redo` still holds.** What `  17` did before your latest `redo` of `17` doesn't count at the
  first `--trim`, and what it did afterward does.
- **`--trim` stays with the job,** so its later lists are trimmed even without the option. Use a new
  job for items whose padding matters. Earlier builds can't open a job that this one has trimmed.

## Waiting out an outage
If you can tell when the service behind your command is up, say how:

    batchrun run job ids --check 'curl -fs "$API/health"' -- ./process {}

**The check** is run by `sh -c`, with no item and no input, and what it prints isn't passed on. It
passes if it exits with 0. It fails otherwise, or if it runs past `--check-timeout` (30s). It runs
before a sitting's first command, and after any attempt that fails or is interrupted. If the first
one exits with 126 or 127, `run` says that it can't run the check, and exits with 2.

One check runs at a time, outside `-j`, and judges the attempts that had ended before it began. No
command starts while an attempt waits for that, and the reports count a failure's item as still
running. If the check passes, the failure stands, as it would with no check, and may halt the sitting.

**An outage** lasts from a failed check until one passes, and `run` prints a line as it begins and as
it ends. Running commands go on, and none starts. While anything is left to run, the check is repeated
`--check-every` (30s) after the last one ended. Both times have to be more than 0s, and need `--check`.

A failure, temporary or not, is **excused** if a failed check judges it, or if it ends or is still
unjudged during an outage:

- Its item is as it was before the attempt, in state, count of attempts, last failure and place in
  line, also in later sittings. It needs no new delay, and doesn't count toward a halt. `history`
  shows the failure, and then `excused by an outage`.
- An item may itself bring the service down, so it's excused three times at most, until you `redo`
  it. Its later failures stand.
- An interruption is never excused. It's uncertain, and counts as an attempt. But where a failure
  would be excused, it doesn't count toward a halt.

No check starts once time is up, a signal has come or the sitting has halted. A running one gets
`--grace`, and gives no result if it's then stopped. A failure stands if the sitting ends, or the
runner dies, before it's judged. If there's more to do, and an outage outlasts `--for` or its next
check is due after that, `run` exits with 3.

**An outage that ends before the check runs goes unnoticed**, and the failures that it caused stand.
`--check` doesn't stay with the job, so give it in each sitting. Once a job has had a failure under
`--check`, builds from before that option can't open it.

## Which failures are similar
`failures`, `--like` and the halt all go by one rule, also for failures that are already recorded.
Failures are similar if they have the same exit, and the same message apart from the item, quoted
text, and words with a digit, `/` or `@`. A code such as the one in `HTTP 503` does tell them apart,
and so do some fields:

- A field is `name=value`, or `"name":value` with either kind of quotes and any spaces after the
  colon. It may be anywhere in the message, nested or not.
- It says what went wrong if its name is code, detail, errno, error, http, message, msg, reason or
  status, in any ASCII case. Its value then counts as a message's own words do, so the item, text
  that's quoted again, and words with a digit, `/` or `@` still don't. But a value that's just a
  number of up to three digits, quoted or not, is a code and does count.
- Quoted text and numbers in other fields don't count, and nor does any other quoted text.

Quote marks around the item don't count, whether they're straight, curly, `«»`, backticks or none. Nor
do those around a word that has the item in it, as in `'out/ann.txt'`. So `cat: ann: No such file` and
`cat: ‘bo’: No such file` are similar. A quoted item may still pass for other quoted text, as `'ann'`
does for `'root'`, unless that would part it from an item that's quoted in another way.

A group's heading shows what counts, with a `*` for the rest. So
`{"error":"rate limited","id":17}` is under `{"error":"rate limited","*":"*"}`.

No rule can always know what quoted text means. `{"problem":"busy"}` and `{"problem":"gone"}` make
one group, as do `error: "red" is unknown` and `error: "blue" is unknown`. A `\u00e9` escape makes a
word with a digit. A message is one line, cut to 1,000 bytes, so print JSON on one line: a field past
the cut is lost, and messages that are cut at different places may be in different groups. Check a
group with `list --like` before you `redo` it.

One cause may still make several groups if:

- the item is printed in another form, as GNU tools print `José` as `'Jos'$'\303\251'` in the C locale.
  A backslash before a quote or a backslash is understood, and so is a shell's `'\''`.
- it's touched by a letter, a digit, a color code, or a character that's neither ASCII nor a quote
  mark, as in `找不到用户ann`. Or it's padded, and begins or ends the message.
- the quotes that vary are around several words, as in `'no user ann'` and `"no user O'Brien"`, or
  around a path that's part of a longer word, a field or a list, as in `path="/data/Ann Lee"` beside
  `path=/data/bo`.
- other text in curly quotes varies. Only straight quotes make text not count.

## What's proved
The proofs are about one run of the program, and its *ledger*, the record of each item's state. They
take the answers of the disk, the clock and the system that starts commands as given. Each run reads
its ledger back from the journal, and **that's only tested**, so every rule that spans sittings
rests on tests too.

**Finished items don't run again, and nothing runs without a trace**
- A command starts only after the ledger has accepted an attempt at its item, and that attempt is in
  the journal. This is checked on every start, and the runner would panic rather than go on.
- The ledger accepts no attempt at a done or failed item, and none at an uncertain one unless the
  attempt is declared safe to repeat.
- Only a `redo` or a `mark-done` changes a done or failed item. Only those commands record one, and
  only for listed items that match the names and filters that were given.
- Apart from taking over a padded or marked line's record, only exit code 0 or a `mark-done` makes an
  item done.
- An interruption makes an item uncertain. A command that may have run, and gave no exit code, is
  recorded as interrupted. So is an attempt that a dead runner left without an end.
- When a job is trimmed, or its marks are dropped, a pending or uncertain item may take over the
  record of one of its own padded or marked lines. If any of those lines became done or failed since
  the item's latest `redo`, the item is then done or failed, though not always the same one of the
  two. If any became uncertain, the item isn't pending.
- It never takes over a state that the line got before that `redo`, unless an earlier build trimmed it.

**The list and the options**
- A sitting's ledger has the distinct items that were read from the list, and its done, pending,
  failed and uncertain items add up to those. Apart from those takeovers, a new list changes nothing
  that's known about any item.
- No item begins with a byte-order mark as it's read from the list, before any trimming.
- The items are trimmed if, and only if, the sitting is given `--trim` or the ledger says that the job
  has been. Trimming drops the spaces and tabs at the ends, and nothing else, so lines that differ
  only in those are one item.
- With `--trim`, no command is started on an item that begins or ends with a space or a tab.
- Each of `run`'s other options, once parsed, reaches the sitting unchanged.
- `run` opens or creates the job only once it has read a list with some items in it.

**Retries**
- The ledger counts each attempt once, unless it's excused or its command never started.
- A failure that isn't excused leaves its item pending if, and only if, it has a code or a phrase
  that you called temporary and the item has attempts left. That the retry then runs is only tested.
- An uncertain item is retried only while it has attempts left.
- Delays double up to their limit. Without `--check`, a retry in the same sitting waits for its whole
  delay. If the clock was set back to before an item's last attempt, none of its delay is left.

**Stopping**
- After an attempt has been saved, the clock, the signals and the running commands are checked once
  more. The command doesn't start if time is up or a signal has come.
- No command starts once `--halt-after` different items have been counted as failing in a row, and no
  sitting halts before that. Only a success starts the count again.
- Unless an outage lets it off, an item's first failure counts toward a halt, and so does one with a
  different exit from its last. Timeouts and kills count as failures here.
- A first signal cuts the time that commands have left to `--grace` at most. A later SIGTERM or
  SIGHUP changes nothing.
- Once the sitting has found its output closed, no command starts, and one that may have run and
  doesn't exit with 0 is recorded as interrupted. Finding that out is only tested.

**Outages**
- With `--check`, no command starts until a check has exited with 0, while the latest one to give a
  result has failed, or while an attempt waits to be judged.
- An excused failure leaves its item's state, count of attempts and last failure as they were, and
  doesn't count toward a halt. An interruption is never excused.
- When a failure is judged, it's excused if, and only if, there's an outage and its item has had
  fewer than three excuses. One that stands changes the ledger as it would with no check.
- A check doesn't start while another is running, or once time is up or the sitting is stopping.

## What's only tested
- That checks run when they should, each judges the right attempts, and they're stopped in time. Also
  that every attempt which waited for a check is then counted or excused, that its retry gets its
  delay, and that an excused item keeps its place. Drawn outages are compared with src/model.tests,
  and with src/outage_model.tests for several commands at a time.
- That the ledger is read back from the journal correctly after kills, power cuts and disk faults,
  that a damaged or shortened one is refused, and that two runners never share an item. These are
  tested in simulation, and slow/fifty-thousand.sh takes 50,000 items through real kills.
- That a sitting gets through all that it should, in the right order, and exits with the right code.
  Drawn series of sittings and requests are compared with two models. The one in src/model.tests
  has sittings that halt, run out of time, get a signal or lose their runner, with one command at a
  time. With several at a time, drawn sittings check that failures are noticed in time for a halt,
  and that a command which ends within its grace keeps its result. Signals and kills have examples.
- That a delay carries over to the next sitting, and that commands are stopped when their timeout or
  their grace is up, even if nothing is reading the runner's errors.
- That a closed output is noticed in time, that running commands then get the grace, and that piped
  output is passed on whole. Drawn sittings lose their reader, and test/run.sh uses real pipes.
- That records are taken over only at a job's first `--trim`, or once for an earlier build's marked
  lines, and which line's record an item gets, with how many attempts and excuses. Also that a trimmed
  item has the place of its first line, and keeps its history and its group of failures. Drawn
  sittings with and without marks and `--trim` are compared with src/trim_model.tests.
- Parsing the options and the list, which includes telling that it has only blank lines. Also that
  the command gets the right item, that each exit is taken for the right command or check, and that
  the reports print what the ledger holds.
- Picking out a command's message, and which messages are similar. `failures` and `--like` go by
  that, and so does a halt when an item fails again with the same exit. Messages with fields are
  drawn in several formats, and messages with items in several kinds of quotes. Both have to be
  grouped by their cause alone.
