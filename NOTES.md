# Notes

## Rules that must always hold
1. Each busy tick is charged to exactly one clerk, and a department's charged ticks equal the sum of
   its clerks'. In each table, in any unit, the received figures add up in the same way, and the
   busy time is the sum of all the clerks'.
2. Among runnable siblings, less remembered use per share goes first. So with equal shares, the one
   with less remembered use does.
3. Starting more tasks wins nobody more time, since all that counts is whether a clerk has one
   ready. No charge is erased by ending a task and starting another, or by being held or released.
4. Past use fades at the set rate, even while an account is held.
5. The scheduler never visits an idle account, however short its limits' periods are. One that has
   a task may still slow a run by a fixed factor, since it counts in the choice of scheduler and in
   a row's scale.
6. The processor never idles while a clerk has a task ready and neither they nor a department above
   them is held.
7. In no span is an account charged more than a limit's amount on the ticks where that limit
   applies, however its tasks are split, copied or restarted. Under a limit by whole days that
   crosses midnight, no one night is charged more than its amount.
8. The unit changes only how times are shown, and never who runs. No whole-number figure is as much
   as one unit from the true time.
9. Equal fractions show the same percentage, in the agreed and got columns alike.

## Other rules
- An account that comes back, from being idle or held, keeps its lead until it has caught up. It can
  keep a busy sibling with equal shares waiting for a half-life, and several such accounts, or one
  with more shares, for longer.
- Use that has faded to 0.0 in the report still counts against an account that has never run.
- A task that starts or wakes joins the back of its clerk's line, even if they're held. Those that
  do so on the same tick join in the script's order.
- With `hours`, the run lasts that long even if the tasks finish early. If they don't finish, held
  or not, the report's last line says so, and the exit code is still 0.
- Every account is in every table, even when it's idle. A department may be empty.
- A span that takes in parts of several days has one amount for all of them.
- The held column counts only an account's own limits, whether or not someone above or below it is
  held too. An account with a limit and no tasks shows 0.
- A time that's just between two figures goes to the higher. The exceptions are idle, which is the
  rest of the period, and difference, which goes to the lower as received minus entitled does.
  Entitlements are kept a hair low where shares don't divide evenly, so a tie in entitled or
  difference can then go the other way.
- A setting, an account or a task's option that's given twice is refused. A limit that's given twice
  isn't. Only a script's first mistake is reported, and nothing is run.
