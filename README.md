# fairshare

Divides a simulated server among departments and their clerks, remembering recent use so that
starting more tasks wins nobody more time. It reports what each account was entitled to and what it
received, hour by hour.

    stet build -o tmp/fairshare
    tmp/fairshare examples/city.txt

With no file it reads standard input. It exits with 1 for a mistake in the script, 2 for a wrong
option or input that can't be read, and 3 if the report can't be written. If its reader goes away,
as after `| head`, it exits quietly with 141.

## Scripts
This is examples/city.txt:

```
half-life 15m
hours 3

department finance 2
clerk finance/ada 1
clerk finance/ben 1
department parks 1
clerk parks/cleo 1
department water 1
clerk water/dev 1

task finance/ada run 8h               # one long job
task finance/ben run 1s repeat 99999  # ends and starts again after every tick
task parks/cleo run 1h copies 500     # a flood
task water/dev at 1h run 10m sleep 20m repeat 3
```

| Line | Meaning |
|-|-|
| `tick DURATION` | The length of one turn on the processor, 1s by default. It has to divide an hour, and to come before `half-life` and the tasks. |
| `half-life DURATION` | How long remembered use takes to halve, 1h by default. |
| `hours COUNT` | How long to run. By default, to the end of the hour in which the last task finishes. |
| `department PATH SHARES` | A department. They can nest, as in `works/roads`. |
| `clerk PATH SHARES` | A clerk, in a department that's declared above. |
| `task CLERK run DURATION` | A task that needs this much of the processor. It can also have `at DURATION` for its start, `repeat COUNT` for several such bursts, `sleep DURATION` between them, and `copies COUNT` to start many at once. |

A duration is a whole number of `ms`, `s`, `m`, `h` or `d`, up to 10000d, and has to be a whole
number of ticks. Shares run from 1 to 1,000,000,000, and count only against an account's siblings.
Those two limits keep the fixed-point numbers from overflowing. A line ends with LF, CR LF or CR,
and `#` starts a comment.

**Choose a half-life that's long enough for the shares.** If a small account's use has faded before
its next turn is due, it gets more than was agreed, and the script is still run. With `tick 1m` and
the default half-life, shares of 1 to 999 get 0.5% and not 0.1%.

## The report
There's a table for each hour, and one for the whole run. In this one, Cleo's 500 tasks get about
the same time as Ada's one, and Dev is favored for having been away.

```
Hour 2: 3600 busy, 0 idle
account      agreed    got  entitled  received  difference  remembered
finance       50.0%  47.3%    2000.0      1703      -297.0       645.5
finance/ada   25.0%  23.7%    1000.0       852      -148.0       323.0
finance/ben   25.0%  23.6%    1000.0       851      -149.0       322.5
parks         25.0%  23.7%    1000.0       853      -147.0       323.4
parks/cleo    25.0%  23.7%    1000.0       853      -147.0       323.4
water         25.0%  29.0%     600.0      1044      +444.0       323.5
water/dev     25.0%  29.0%     600.0      1044      +444.0       323.5
```

- **agreed** is the part of the server that the account's shares stand for when everyone is busy.
- **got** is its part of the busy ticks.
- **entitled** is the ticks that it would have had if each one had been split, by shares, among the
  accounts that were runnable then. An idle account's part goes to its siblings.
- **received** is the ticks that it was charged, and **difference** is that minus the entitlement.
  That comes from remembered use, and from ticks being given whole: of many clerks who each need one
  tick at once, the last is entitled to several while they wait.
- **remembered** is its faded use at the end of the period, in ticks.

## How it schedules
Each tick goes to the runnable department with the least remembered use per share, then to the
member of it with the least, and so on down to a clerk, whose own tasks take turns. The clerk and
the departments above are charged, and no other account is touched: use is stored with the number
of the half-life in which it was last charged, and one shift brings it up to date (src/decay.stet).

Two schedulers make exactly those choices. Most scripts get the fast one, in which each department
keeps its runnable members in a short sorted row (src/row_scheduler.stet). At each half-life it
brings the runnable accounts up to date, and still leaves the idle ones alone. The other keeps them
in heaps (src/scheduler.stet). It's used if a department has over 128 members with tasks, or if the
half-life is over 2^35 ticks or has fewer ticks than there are accounts with tasks.

## Speed
The processor runs on one core, while entitlements and tables are worked out on another. A city's
week, with 5,000 clerks, 60 million ticks and a 70 MB report, takes about 0.8 s and 5 MB:

    awk -f test/week.awk > tmp/week.txt
    tmp/fairshare tmp/week.txt > tmp/report.txt

It's about a fifth slower without AVX-512, and takes half as long again on one core. src/main.counts
is a profile that saves about 5%. After changing the busiest code, take it again with
`stet build --profile`, on the week and on some scripts that use the heaps.

Both schedulers charge a long turn at once. The heaps take up to several times as long for each turn
as the rows. A full row is about twelve times slower than usual if its shares are a billion to one
apart, since its keys are then too close to call. Each copy of a task takes about 75 bytes while it
sleeps.

## What's proved, and what's tested
The proofs cover the calls that return. Those about scheduling hold of both the rows and the heaps,
and their rules are written out in src/fairness.stet and src/progress.stet.

### Proved
- **Less use goes first.** Each busy tick goes to the runnable member with the least remembered use
  per share, at every level, and a tie goes to the one declared first. So with equal shares, the one
  with less use goes first. That leaves just one choice, and it doesn't depend on how many tasks
  anyone has. It covers each tick of a long turn, and the rows' 32-bit keys. An account with less
  use by this measure never has more that's remembered (`Use.remembered`).
- **Each busy tick is charged once, to the clerk who ran.** It's added to that clerk's count, and to
  the use of the clerk and the departments above, and to nobody else's.
- **Nothing erases a charge.** Starting or ending a task changes nobody's count of ticks, and
  nobody's use. Running never lowers either. Only time fades use.
- **The processor never idles while the workload has ticks for a clerk to run.** A clerk is runnable
  just then, and a department just when one of its members is. When a burst ends, a clerk with
  several tasks goes on just if one is left in their line. Keeping that line is only tested.
- **Departments add up.** In the figures for each hour and for the whole run, a department has
  received the sum of its members' ticks, at every level. A clerk's figure for an hour is what their
  count grew by, and the busy ticks are the sum of those (src/ledger.stet, src/report.stet).
- Leaving out the accounts with no task keeps every clerk who has one, with the same shares,
  departments and order (`Tree.pruned_to`).
- On the rows, the end of a half-life changes no idle account's amount or rate.

### Where the proofs stop
These are only tested, on generated trees and tasks, against a slow and eager model
(src/model.tests) and against the plain program that this one was tuned from (src/plain.tests).
Whole reports have to be the plain program's, byte for byte, including those with a full row of 128
and with 129 members. test/week.sh checks the week's too.
- **When a task is ready:** that it starts and wakes on time, runs for as long as it asked, and
  takes turns with its clerk's others. The proofs take the workload's word for who has work. So that
  splitting work into more tasks changes nobody's time is only tested from end to end.
- **What a tick weighs.** The proofs use `Charge.at` as the code does. That use then fades at the
  set rate is tested to within 0.1%, up to the longest half-life, and so is the remembered column.
- **The way to the page:** that the processor and the books are given the script's tree, tasks and
  half-life, that the counts are passed between the cores at each hour's end, and that each figure
  is printed in the right row with the right digits. One test adds up the printed tables.
- Entitlements, the log that they're worked out from, and reading scripts.
- That idle accounts aren't visited as use fades, on the heaps (test/scale.sh) and on the rows
  (test/idle.sh), that a long turn is taken at once, and that the largest numbers fit
  (test/scale.sh).

### Checked at run time
The proofs rely on these checks, which would stop the program with a panic:
- Only an account with no members is woken, and only a clerk's count is posted to the ledger.
- A clerk's only task doesn't wake while it's still running, and a line's plan has at least a tick.
- A turn has at least a tick, and doesn't run past its clerk's countdown.
- No use is charged or read in an earlier half-life than the one it's stored in.
- Indexes and overflow, wherever the compiler hasn't ruled them out.
