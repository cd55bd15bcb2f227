# Notes

## Rules that must always hold
1. An item that's done, or has failed for good, never runs again unless I ask.
2. An item that was interrupted midway runs again only if I declare the job safe to repeat, or ask.
3. Done, pending, failed and uncertain items add up to the distinct items that I listed.
4. Nothing runs without a trace: an attempt is on the disk before its command starts, and an item is
   done only if its command succeeded or I said so.
5. Reordering, extending or shortening my list loses nothing that's known about an item.
6. A temporary failure is retried after delays that never shrink, and not forever. The one exception
   is that if the clock was set back to before an item's last attempt, its retry is due at once.
7. No command starts once my time is up, or once everything has started failing.
8. A list that's refused, as an empty one always is, changes nothing and runs nothing.
9. Failures whose fields differ in a word or code that counts are never in one group.
10. Failures that differ only in the item, however it's quoted, or in another field's number or
    quoted text, are in one group, within the limits that README.md gives. A field's code that's also
    the item counts as a code, so the items 7 and 8 make two groups if they fail with `error=7` and
    `error=8`.
11. No item's command starts during an outage, or before the sitting's first check has passed.
12. An excused failure never fails an item, uses up an attempt or counts toward a halt. So rules 1, 6
    and 7 are about the failures that stand.
13. With `--trim`, no command is given an item that begins or ends with a space or a tab.
14. With `--trim`, lines of a list that differ only in their padding count as one item.
15. Byte-order marks at the start of a line are no part of its item, wherever the line is in the list.
16. Once a command has printed to a pipe that has lost its reader, no command starts. Work that was cut
    off by that is never recorded as failed.

## Other rules
- A list has to be UTF-8 with no NUL bytes, or it's refused whole. Blank lines and the CR of CR LF
  are dropped. Other spaces are part of an item, unless `--trim` drops them.
- If an earlier build tried marked lines, the job's next `run` hands their records to the clean items,
  once, by the rule for a first `--trim`. In a job that it had trimmed, that includes a line whose mark
  came after padding, since the journal can't tell the two apart.
- If an earlier build ran both `ann` and a marked `ann`, a `redo` of just the marked one leaves `ann`
  done or failed, as it would with a padded line. The job's list has the marked line until its next
  `run`, so make the `redo` after a `run --for 0s`.
- At a job's first `--trim`, an item that isn't done or failed itself takes the record that's furthest
  along among its own and its padded lines': done, then failed, then uncertain, then the most
  attempts, then the most excuses. Lines that have left the list count too. The record has the state,
  attempts, excuses and delay, but none from before the latest `redo` of the unpadded item.
- A job that an earlier build trimmed keeps its states, even where that cancelled a `redo`.
- If a later sitting leaves `--trim` out, `run` says that it's trimming only if the list has padding.
- `run` says that it's starting a new job if the folder's journal has never had a list.
- Only exit code 75 is temporary, unless the user names others.
- A failed item is finished, even if it was one of the failures that halted a sitting.
- "Safe to repeat" has to be declared in each sitting, and doesn't stay with the job.
- Untried items run in the list's order. A retry that's due goes ahead of them.
- An item's delay and its count of attempts carry over between sittings, and an interruption counts
  as an attempt. An attempt that lost its runner starts its delay at the next `run`, `redo` or
  `mark-done`.
- The allowance counts from when `run` is started, so it includes any wait for the list.
- Running commands get the grace period when the allowance ends, so a sitting can overrun.
- A sitting ends early, with exit code 3, if all that's left is due after its allowance.
- If the sitting ends while an attempt is being saved, or another attempt then needs a check, its
  command doesn't start. The item's history shows that. It doesn't count as an attempt, and the item
  keeps its place in line.
- A command that's stopped gets SIGTERM, and SIGKILL 5 seconds later. It's uncertain even if it then
  exits with 0. After a signal, the runner prints its summary and ends by that signal.
- Commands have no input and no terminal to ask on. If the runner is killed, so is all that a running
  command has started. What a finished command leaves running is left alone, but its standard error
  is closed. If `run`'s output is a pipe, so is its standard output, once the sitting ends.
- A terminal that hangs up isn't a closed output, so a running command that then can't print, and exits
  with 1, is failed.
- A socket on standard output counts as a pipe, and so does anything but a terminal if /dev/stdout
  can't be looked at.
- While the output's reader is behind, no command starts and those that print wait. The runner keeps
  128 KB at most for it, which a kill would lose, and exits as it does for a reader of its errors.
- What commands print once the output is closed is dropped, and they aren't told. The sitting then
  exits with 2, even if it had halted, run out of time or done every item, but a signal still ends it
  by that signal. Any write that fails on that pipe counts as its being closed.
- If nothing is reading the runner's standard error, it keeps about 1 MB for the reader. After that
  no command starts, and those that print errors wait. Timeouts, the grace and signals still apply,
  but the runner only exits once the reader has taken the rest, or has gone.
- If the program can't be started, the sitting ends and the item stays as it was, or is uncertain if
  the system can't say that nothing ran. An item that's too long for a command line fails alone.
- If the journal can't be written, nothing more starts, and an end that wasn't recorded is uncertain.
- A damaged journal is refused. So is one that's shorter than when a `run`, `redo` or `mark-done`
  last ended, until the user removes the job's file history-length. If the end of what a killed
  runner wrote is lost, that looks like the kill itself, and those items may run again.
- A failure's message is the last line of standard error that isn't indented or a trailer such as
  `note: …`, cut to 1,000 bytes. `--retry-text` looks only there, and ignores ASCII case.
- Where the item could be in a message by chance, the reading that fits the most failures is taken.
  If it's there more than four times, outside of what's masked anyway, those count as all the item or
  all chance.
- A field's name is taken whole, so `error_code` and `http.status` are other fields. Their unquoted
  words count, as in `level=warn`. A code may have a minus sign. Each text in a list such as
  `"detail":["a","b"]` counts as a value, and a quoted value that's never closed runs to the end.
- A field counts inside quoted text if the quotation stands alone or is the value of a field that
  counts, as in `got '{"error":"busy"}'`. It doesn't in another field's value, so `body="status=503"`
  and `body="status=404"` make one group.
- Toward a halt, each item counts once, and timeouts and kills count too. A retry that fails as it
  did before doesn't, nor does a command that the sitting stopped. A halt lets running commands
  finish, and is only reported if there was more to start.
- A retry fails as it did before if it has the same exit, and some reading fits both messages.
- After a signal, commands get `--grace` or what was left of it. A further SIGTERM or SIGHUP is
  ignored.
- Only one `run`, `redo` or `mark-done` can use a job at a time, and another is refused. The reports
  work meanwhile, and count a running item as it was before the attempt.
- `redo` and `mark-done` change nothing if a named item isn't in the list. `redo` resets the count of
  attempts.
- A changed command gets a warning, and doesn't make any item run again.
- The first check runs when the first item is due. If `sh` itself can't be started for it, that's
  taken as exit code 127 would be. A later check that can't run just fails.
- A check is started and stopped as a command is, and its message is picked out in the same way. Its
  grace also begins when the sitting stops for trouble with the program or the journal.
- An attempt that ends during an outage is judged at once, and doesn't bring the next check forward.
- Attempts count toward a halt in the order that they ended, however late they're judged. A retry's
  delay also counts from the attempt's end. The line about an attempt is printed once it's judged.
- Once an item has had its three excuses, its failures still wait for a check, and its interruptions
  count toward a halt even in an outage. An interruption uses up no excuse.
- A failure is excused once the journal says so. If that can't be written, the failure stands.
- An outage's checks go on while a command runs, even with nothing more to start.
- If an outage is still on when nothing is left to run, `run` exits with 1, and not 3.
- A failure that's unjudged when time runs out counts toward a halt, so that sitting may exit with 4.
