# Notes

## Open questions
The spec leaves these open. Each has the answer that the program gives today.

- **Which failures are temporary?** Only exit code 75, unless the user names others. Retrying every
  failure by default would repeat the side effects of a script that failed halfway.
- **What happens to a command that's running when the time allowance ends?** It gets a grace period
  to finish, so a sitting can overrun by that much. After that it's stopped, and is uncertain.
- **Is a failed item "finished"?** Yes. Like a done item, it runs again only when the user asks,
  even if it was one of the failures that halted a sitting.
- **Does "safe to repeat" stay with the job?** No. Each sitting has to declare it, so a declaration
  can't outlive the script that it was made for.

## Rules that must always hold
1. An item that's done, or has failed for good, never runs again unless I ask.
2. An item that was interrupted midway runs again only if I declare the job safe to repeat, or ask.
3. Done, pending, failed and uncertain items add up to the distinct items that I listed.
4. Nothing runs without a trace: an attempt is on the disk before its command starts, and an item is
   done only if its command succeeded or I said so.
5. Reordering, extending or shortening my list loses nothing that's known about an item.
6. A temporary failure is retried after delays that never shrink, and not forever.
7. No command starts once my time is up, or once everything has started failing.
