# Notes

## Open questions
None.

## Rules that must always hold
1. A department's charged ticks equal the sum of its clerks' ticks. So do the `received` figures in
   each table, in any unit, and the busy time is the sum of them all.
2. Among runnable siblings, less remembered use per share goes first. So with equal shares, the one
   with less remembered use does.
3. Ending a task and starting another never erases a charge, and nor does being held or released.
4. Starting more tasks wins nobody more time. All that counts is whether a clerk has one ready.
5. Past use fades at the set rate, even while an account is held. An idle account costs the
   scheduler nothing, however short its limits' periods are.
6. The processor never idles while a clerk has a task ready and neither they nor a department above
   them is held. Each tick that it runs is charged to exactly one clerk.
7. In no span is an account charged more than a limit's amount on the ticks where that limit
   applies, however its tasks are split, copied or restarted. Under a limit by whole days that
   crosses midnight, no one night is charged more than its amount.
8. The unit changes only how times are shown. Who runs on each tick is the same with it or without.
9. No whole-number figure is as much as one unit from the true time.
10. Equal fractions show the same percentage, in either column.

## Other rules
- An idle account earns no entitlement: each tick is divided by shares among the accounts that could
  have used it. Nor does a held account, or anyone below it.
- An account that comes back, from being idle or held, keeps its lead until it has caught up. It can
  keep a busy sibling with equal shares waiting for a half-life, and several such accounts, or one
  with more shares, for longer.
- A script is run even if its half-life is too short for its shares.
- There's no maximum on sleeping copies, though each takes memory.
- Idle accounts may slow a run by a fixed factor. They're never visited, but one that has a task
  counts in the choice of scheduler and in a row's scale.
- Siblings with exactly the same use per share go in the order in which they were declared.
- Use that has faded to 0.0 in the report still counts against an account that has never run.
- A task that starts or wakes joins the back of its clerk's line, even if they're held. Those that
  do so on the same tick join in the script's order.
- A task doesn't sleep after its last burst.
- With `hours`, the run lasts that long even if the tasks finish early. If they don't finish, held
  or not, the report's last line says so, and the exit code is still 0.
- Every account is in every table, even when it's idle. A department may be empty.
- A span that takes in parts of several days has one amount for all of them.
- `from 0s until 24h` is the whole day, and `until 0s` ends at midnight.
- `held` counts only an account's own limits, whether or not someone above or below it is held too.
  An account with a limit and no tasks shows 0.
- Half a unit of busy or held time rounds up. Idle is the rest of the period, so its half rounds
  down.
- A time with one decimal that's just between two tenths goes to the higher, except that a
  difference goes to the lower, as received minus entitled does. Entitlements are kept a hair low
  where shares don't divide evenly, so such a tie can then go the other way.
- A setting, an account or a task's option that's given twice is refused. A limit that's given twice
  isn't. Only a script's first mistake is reported, and nothing is run.
