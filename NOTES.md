# Notes

## Open questions
- **Is an account entitled to time while it has nothing to run?** The spec doesn't say. Here it
  isn't: each tick is divided by shares among the accounts that could have used it. The report also
  gives each account's agreed part of the whole server, for anyone who reads it the other way.
- **Should an account that has been away have the server to itself when it comes back?** The spec
  says that less remembered use goes first, so here it does, until it has caught up. One such
  account can keep a busy sibling with equal shares waiting for a half-life, and several, or one
  with more shares, for longer: over six half-lives for 100 of them, and about ten for one with
  1,000 times the shares. A shorter half-life shortens the wait. The alternative is a limit on an
  account's lead.
- **Should a script be refused if its half-life is too short for its shares?** Here it's run, and a
  small account gets more than was agreed, since its use has faded before its next turn is due. With
  `tick 1m` and the default half-life, shares of 1 to 999 get 0.5% and not 0.1%.
- **Should there be a limit on sleeping copies?** Here there's none, and each takes memory. A flood
  that puts a copy to sleep on every other 1ms tick takes 130 MB for each hour that they sleep.
- **Does "idle accounts cost nothing" rule out a fixed slowdown?** Here it doesn't. They're never
  visited, but one that has a task counts in the choice of scheduler and in a row's scale, which can
  make each turn several times slower (README.md, "Speed").

## Rules that must always hold
1. A department's charged ticks equal the sum of its clerks' ticks.
2. Between runnable siblings with equal shares, the one with less remembered use goes first.
3. Ending a task and starting another never erases a charge.
4. Starting more tasks wins nobody more time. All that counts is whether a clerk has one ready.
5. Past use fades at the set rate, and an idle account costs the scheduler nothing.
6. The processor never idles while a task could run, and each tick that it runs is charged to
   exactly one clerk.

## Other rules
- Siblings with exactly the same use per share go in the order in which they were declared.
- Use that has faded to 0.0 in the report still counts against an account that has never run.
- A task that starts or wakes joins the back of its clerk's line. Those that do so on the same tick
  join in the script's order.
- A task doesn't sleep after its last burst.
- With `hours`, the run lasts that long even if the tasks finish early. If they don't finish, the
  report's last line says so, and the exit code is still 0.
- Every account is in every table, even when it's idle. A department may be empty.
- A setting, an account or a task's option that's given twice is refused. Only a script's first
  mistake is reported, and nothing is run.
