# Notes

## Open questions
- **Is an account entitled to time while it has nothing to run?** The spec doesn't say. Here it
  isn't: each tick is divided by shares among the accounts that could have used it. The report also
  gives each account's agreed part of the whole server, for anyone who reads it the other way.
- **Should an account that has been away have the server to itself when it comes back?** The spec
  says that less remembered use goes first, so here it does, until it has caught up. A busy sibling
  with equal shares can wait for up to a half-life.

## Rules that must always hold
1. A department's charged ticks equal the sum of its clerks' ticks.
2. Between runnable siblings with equal shares, the one with less remembered use goes first.
3. Ending a task and starting another never erases a charge.
4. Starting more tasks wins nobody more time.
5. Past use fades at the set rate, and an idle account costs the scheduler nothing.
6. The processor never idles while a task could run, and each tick that it runs is charged to
   exactly one clerk.
