# Notes

## Rules that must always hold
1. An item that's done, or has failed for good, never runs again unless I ask.
2. An item that was interrupted midway runs again only if I declare the job safe to repeat, or ask.
   Work that a closed output cut off is interrupted, and is never recorded as failed.
3. Done, pending, failed and uncertain items add up to the distinct items that I listed.
4. Nothing runs without a trace: an attempt is on the disk before its command starts, and an item is
   done only if its command succeeded or I said so.
5. Reordering, extending or shortening my list loses nothing that's known about an item. A list
   that's refused, as an empty one always is, changes nothing and runs nothing.
6. A temporary failure is retried after delays that never shrink, and not forever. The one exception
   is that if the clock was set back to before an item's last attempt, its retry is due at once.
7. No item's command starts once my time is up, once everything has started failing, or once a
   command has printed to a pipe that has lost its reader. With `--check`, none starts during an
   outage, or before the sitting's first check has passed.
8. An excused failure never fails an item, uses up an attempt or counts toward a halt. So rules 1, 6
   and 7 are about the failures that stand.
9. Within the limits that README.md gives, failures are in one group if they differ only in the
   item, however it's quoted, or in another field's number or quoted text. They never are if their
   fields differ in a word or code that counts, even a code that's also the item, as when the items
   7 and 8 fail with `error=7` and `error=8`.
10. Byte-order marks at the start of a line are no part of its item, wherever the line is in the
    list. With `--trim`, nor are the spaces and tabs at its ends, so no command is given those, and
    lines that differ only in them are one item.

## Other rules
These are the ones that neither SPEC.md nor README.md gives.

**The list and the job**
- A list has to be UTF-8 with no NUL bytes, or it's refused whole.
- `run` says that it's starting a new job if the folder's journal has never had a list. If a sitting
  of a trimmed job leaves `--trim` out, it says that it's trimming only if the list has padding.
- A changed command gets a warning, and doesn't make any item run again.
- Only one `run`, `redo` or `mark-done` can use a job at a time, and another is refused. The reports
  work meanwhile, and count a running item as it was before the attempt.
- `redo` and `mark-done` change nothing if a named item isn't in the list.
- If the journal can't be written, nothing more starts. An end that wasn't recorded is uncertain,
  and a failure whose excuse wasn't recorded stands.
- A damaged journal is refused. So is one that's shorter than when a `run`, `redo` or `mark-done`
  last ended, until the user removes the job's file history-length.

**Taking over from padded and marked lines**
- An item that isn't done or failed itself takes the record that's furthest along among its own and
  its lines': done, then failed, then uncertain, then the most attempts, then the most excuses.
  Lines that have left the list count too. The record has the state, attempts, excuses and delay,
  but none from before the item's latest `redo`.
- Marked lines are taken over just once. In a job that an earlier build had trimmed, they include a
  line whose mark came after padding, since the journal can't tell the two apart.
- If both `ann` and a marked or padded `ann` have run, a `redo` of just that line leaves `ann` done
  or failed. An earlier build's job lists its marked lines until the next `run`, so make the `redo`
  after a `run --for 0s`.

**Starting and retrying**
- Untried items run in the list's order. A retry that's due goes ahead of them.
- An item's delay and its count of attempts carry over between sittings, and an interruption counts
  as an attempt. The delay counts from the attempt's end, however late that's judged. For an attempt
  that lost its runner, it counts from the next `run`, `redo` or `mark-done`.
- If the sitting ends while an attempt is being saved, or another attempt then needs a check, its
  command doesn't start. The item's history shows that. It doesn't count as an attempt, and the item
  keeps its place in line.
- If the program can't be started, the sitting ends and the item stays as it was, or is uncertain if
  the system can't say that nothing ran. An item that's too long for a command line fails alone.
- Commands have no input and no terminal to ask on. What a finished command leaves running is left
  alone, but its standard error is closed. If `run`'s output is a pipe, so is its standard output,
  once the sitting ends.

**Stopping and halting**
- The allowance counts from when `run` is started, so it includes any wait for the list. A sitting
  ends early, with exit code 3, if all that's left is due after that.
- After a signal, commands get `--grace` or what was left of it, and a further SIGTERM or SIGHUP is
  ignored. The runner then prints its summary and ends by that signal.
- A command that's stopped gets SIGTERM, and SIGKILL 5 seconds later. It's uncertain even if it then
  exits with 0.
- Toward a halt, each item counts once, in the order that the attempts ended, however late they're
  judged. Timeouts and kills count too, but a command that the sitting stopped doesn't. A failure
  that's unjudged when time runs out does, so that sitting may exit with 4.
- A retry fails as it did before if it has the same exit, and some reading fits both messages.
- A halt lets running commands finish, and is only reported if there was more to start. The items
  whose failures caused it stay as those left them, so a failed one is finished.

**Checks and outages**
- The first check runs when the first item is due. If `sh` itself can't be started for it, that's
  taken as exit code 127 would be. A later check that can't run just fails.
- A check is started and stopped as a command is, and its message is picked out in the same way. Its
  grace also begins when the sitting stops for trouble with the program or the journal.
- An attempt that ends during an outage is judged at once, and doesn't bring the next check forward.
  The line about any attempt is printed once it's judged.
- Once an item has had its three excuses, its failures still wait for a check, and its interruptions
  count toward a halt even in an outage. An interruption uses up no excuse.
- An outage's checks go on while a command runs, even with nothing more to start. If the outage is
  still on when nothing is left to run, `run` exits with 1, and not 3.

**Output**
- A socket on standard output counts as a pipe, and so does anything but a terminal if /dev/stdout
  can't be looked at. Any write that fails on that pipe counts as its being closed. A terminal that
  hangs up isn't a closed output, so a command that then can't print, and exits with 1, is failed.
- What commands print once the output is closed is dropped, and they aren't told. The sitting then
  exits with 2, even if it had halted, run out of time or done every item, but a signal still ends
  it by that signal.
- For a reader that's behind, the runner keeps about 1 MB of errors, or 128 KB at most of output,
  which a kill would lose. No command starts while any output is waiting, or that much of errors,
  and those that print to that reader wait. Timeouts, the grace and signals still apply, but the
  runner only exits once the reader has taken the rest, or has gone.

**Messages**
- A failure's message is the last line of standard error that isn't indented or a trailer such as
  `note: …`, cut to 1,000 bytes. `--retry-text` looks only there, and ignores ASCII case.
- Where the item could be in a message by chance, the reading that fits the most failures is taken.
  If it's there more than four times, outside of what's masked anyway, those count as all the item
  or all chance.
- A field's name is taken whole, so `error_code` and `http.status` are other fields. Their unquoted
  words count, as in `level=warn`. A code may have a minus sign. Each text in a list such as
  `"detail":["a","b"]` counts as a value, and a quoted value that's never closed runs to the end.
- A field counts inside quoted text if the quotation stands alone or is the value of a field that
  counts, as in `got '{"error":"busy"}'`. It doesn't in another field's value, so
  `body="status=503"` and `body="status=404"` make one group.
