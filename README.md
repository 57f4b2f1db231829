# fairshare

Divides a simulated server among departments and their clerks, remembering recent use so that
starting more tasks wins nobody more time. It reports what each account was entitled to and what it
received, hour by hour.

    stet build -o tmp/fairshare
    tmp/fairshare examples/city.txt

With no file it reads standard input. It exits with 1 for a mistake in the script, 2 for a wrong
option or input that can't be read, and 3 if the report can't be written. If its reader goes away,
as after `| head`, it exits quietly with 141.

## Scripts
This is examples/city.txt:

```
half-life 15m
hours 3

department finance 2
clerk finance/ada 1
clerk finance/ben 1
department parks 1
clerk parks/cleo 1
department water 1
clerk water/dev 1

task finance/ada run 8h               # one long job
task finance/ben run 1s repeat 99999  # ends and starts again after every tick
task parks/cleo run 1h copies 500     # a flood
task water/dev at 1h run 10m sleep 20m repeat 3
```

| Line | Meaning |
|-|-|
| `tick DURATION` | The length of one turn on the processor, 1s by default. It has to divide an hour, and to come before `half-life`, `unit`, the limits and the tasks. |
| `half-life DURATION` | How long remembered use takes to halve, 1h by default. |
| `hours COUNT` | How long to run. By default, to the end of the hour in which the last task finishes. |
| `unit DURATION` | What the report shows times in, instead of ticks. It has to divide an hour. See "Units". |
| `department PATH SHARES` | A department. They can nest, as in `works/roads`. |
| `clerk PATH SHARES` | A clerk, in a department that's declared above. |
| `limit PATH AMOUNT per PERIOD` | A ceiling on a department or clerk that's declared above. It can end with `from TIME until TIME`. See "Limits". |
| `task CLERK run DURATION` | A task that needs this much of the processor. It can also have `at DURATION` for its start, `repeat COUNT` for several such bursts, `sleep DURATION` between them, and `copies COUNT` to start many at once. |

A duration is a whole number of `ms`, `s`, `m`, `h` or `d`, up to 10000d, and has to be a whole
number of ticks. Shares run from 1 to 1,000,000,000, and count only against an account's siblings.
Those two limits keep the fixed-point numbers from overflowing. A line ends with LF, CR LF or CR,
and `#` starts a comment.

**Choose a half-life that's long enough for the shares.** If a small account's use has faded before
its next turn is due, it gets more than was agreed, and the script is still run. With `tick 1m` and
the default half-life, shares of 1 to 999 get 0.5% and not 0.1%.

## The report
There's a table for each hour, and one for the whole run. In this one, Cleo's 500 tasks get about
the same time as Ada's one, and Dev is favored for having been away.

```
Hour 2: 3600 busy, 0 idle
account      agreed    got  entitled  received  difference  remembered
finance       50.0%  47.3%    2000.0      1703      -297.0       645.5
finance/ada   25.0%  23.7%    1000.0       852      -148.0       323.0
finance/ben   25.0%  23.6%    1000.0       851      -149.0       322.5
parks         25.0%  23.7%    1000.0       853      -147.0       323.4
parks/cleo    25.0%  23.7%    1000.0       853      -147.0       323.4
water         25.0%  29.0%     600.0      1044      +444.0       323.5
water/dev     25.0%  29.0%     600.0      1044      +444.0       323.5
```

- **agreed** is the part of the server that the account's shares stand for when everyone is busy.
- **got** is its part of the busy ticks.
- **entitled** is the ticks that it would have had if each one had been split, by shares, among the
  accounts that were runnable then. An idle account's part goes to its siblings.
- **received** is the ticks that it was charged, and **difference** is that minus the entitlement.
  That comes from remembered use, and from ticks being given whole: of many clerks who each need one
  tick at once, the last is entitled to several while they wait.
- **remembered** is its faded use at the end of the period, in ticks.
- **held** is only there if the script has a limit. It's the ticks on which the account was held
  while it, or a clerk below it, had a task ready. An account with no limit of its own shows `-`.

## Units
With `unit 1m` added to examples/city.txt, the report begins "Times are in units of 1m.", and the
table above becomes:

```
Hour 2: 60 busy, 0 idle
account      agreed    got  entitled  received  difference  remembered
finance       50.0%  47.3%      33.3        28        -4.9        10.8
finance/ada   25.0%  23.7%      16.7        14        -2.5         5.4
finance/ben   25.0%  23.6%      16.7        14        -2.5         5.4
parks         25.0%  23.7%      16.7        14        -2.4         5.4
parks/cleo    25.0%  23.7%      16.7        14        -2.4         5.4
water         25.0%  29.0%      10.0        18        +7.4         5.4
water/dev     25.0%  29.0%      10.0        18        +7.4         5.4
```

- Busy, idle, entitled, received, difference, remembered and held are in the unit. Agreed and got
  don't change, and nor does who runs.
- Whole numbers are rounded to the nearest unit, so 100s shows as 2 and 80s as 1. Idle is the rest
  of the period.
- **A table still adds up.** Where the nearest figures wouldn't, the busy time is split among the
  departments, and each department's among its members: they get their whole units, and any that are
  left go to the largest remainders, with ties to those declared first. So three clerks with 100s
  each show 2, 2 and 1 in a department of 5, and above, water's 17.4 shows as 18 to make up the 60.
  No figure is as much as a unit from the true time.
- The difference comes from the true times, so it needn't be received minus entitled as they're
  shown. Each table does too, so the hours needn't add up to the whole run.

## Limits
Shares can't promise anyone a turn. This is examples/limits.txt, in which finance has used an idle
night. Without its two limits, it would get no tick in the three hours after the others start.

```
half-life 4h
hours 12

department finance 1
clerk finance/ada 1
department parks 1
clerk parks/cleo 1
department water 1
clerk water/dev 1

limit parks 20s per 1m from 9h until 17h
limit water 20s per 1m from 9h until 17h

task finance/ada run 12h      # has the night to herself
task parks/cleo at 9h run 8h
task water/dev at 9h run 8h
```

`tmp/fairshare examples/limits.txt` shows that it gets 20s of each minute:

```
Hour 10: 3600 busy, 0 idle
account      agreed    got  entitled  received  difference  remembered  held
finance       33.3%  33.3%    2010.0      1200      -810.0     14894.4     -
finance/ada   33.3%  33.3%    2010.0      1200      -810.0     14894.4     -
parks         33.3%  33.3%     780.0      1200      +420.0      1100.8  1260
parks/cleo    33.3%  33.3%     780.0      1200      +420.0      1100.8     -
water         33.3%  33.3%     810.0      1200      +390.0      1100.9  1200
water/dev     33.3%  33.3%     810.0      1200      +390.0      1100.9     -
```

- Time is cut into spans of PERIOD from the start of the run. In each, the account may be charged
  AMOUNT, which is from one tick to PERIOD. Nothing carries over. A department's clerks, at any
  depth, share its limit.
- With `from` and `until`, the limit applies only in that part of each day, including `from` and
  excluding `until`. Other ticks neither count against it nor are stopped by it, and the spans don't
  move. The run starts at midnight. `from` is under 24h, `until` is at most 24h, and they differ. If
  `from` is the later, the part crosses midnight.
- An account may have any number of limits, and all of them count. It's *held* while one of them
  applies and is used up. Then nobody in it runs or earns entitlement, and its part goes to its
  runnable siblings. If every ready task is under a held account, the processor idles.
- Held tasks keep their places in line, and use goes on fading. Without `hours`, the run lasts until
  they've all finished, however long their limits make that.

## How it schedules
Each tick goes to the runnable department with the least remembered use per share, then to the
member of it with the least, and so on down to a clerk, whose own tasks take turns. The clerk and
the departments above are charged, and no other account is touched: use is stored with the number
of the half-life in which it was last charged, and one shift brings it up to date (src/decay.stet).

Two schedulers make exactly those choices. Most scripts get the fast one, in which each department
keeps its runnable members in a short sorted row (src/row_scheduler.stet). At each half-life it
brings the runnable accounts up to date, and still leaves the idle ones alone. The other keeps them
in heaps (src/scheduler.stet). It's used if a department has over 128 members with tasks, or if the
half-life is over 2^35 ticks or has fewer ticks than there are accounts with tasks.

Either one holds a department by taking it out of its parent's order, without touching those below
it. A limit is only looked at when a clerk under it runs, and by an alarm while it's used up
(src/limiter.stet).

## Speed
The processor runs on one core, while entitlements and tables are worked out on another. A city's
week, with 5,000 clerks, 60 million ticks and a 70 MB report, takes about 0.8 s and 5 MB:

    awk -f test/week.awk > tmp/week.txt
    tmp/fairshare tmp/week.txt > tmp/report.txt

It's about a fifth slower without AVX-512, and takes half as long again on one core. src/main.counts
is a profile that saves about 5%. After changing the busiest code, take it again with
`stet build --profile`, on the week and on some scripts that use the heaps.

Both schedulers charge a long turn at once. The heaps take up to several times as long for each turn
as the rows. A full row is about twelve times slower than usual if its shares are a billion to one
apart, since its keys are then too close to call. Each copy of a task takes about 75 bytes while it
sleeps.

With `20s per 1m from 9h until 17h` on all 240 of its departments and teams, the week takes about
2 s, or 8 s on the heaps. With limits so short that nearly every tick starts a hold, it takes about
12 s. Each turn looks at every limit that its clerk is under, so a thousand on one account add about
8 microseconds to it.

## What's proved, and what's tested
The proofs cover the calls that return. Those about scheduling hold of both the rows and the heaps,
and their rules are written out in src/fairness.stet and src/progress.stet.

### Proved
- **Less use goes first.** Each busy tick goes to the runnable member with the least remembered use
  per share, at every level, and a tie goes to the one declared first. So with equal shares, the one
  with less use goes first. That leaves just one choice, and it doesn't depend on how many tasks
  anyone has. It covers each tick of a long turn, and the rows' 32-bit keys. An account with less
  use by this measure never has more that's remembered (`Use.remembered`).
- **Each busy tick is charged once, to the clerk who ran.** It's added to that clerk's count, and to
  the use of the clerk and the departments above, and to nobody else's.
- **Nothing erases a charge.** Starting or ending a task changes nobody's count of ticks, and
  nobody's use. Nor does holding or releasing an account. Running never lowers either. Only time
  fades use.
- **The processor never idles while the workload has ticks for a clerk to run, unless they or a
  department above them is held.** A clerk is runnable just when they have such ticks and aren't
  held, and a department just when it isn't held and one of its members is runnable. So nobody runs
  below a held account. When a burst ends, a clerk with several tasks goes on just if one is left in
  their line. Keeping that line is only tested, and so is when a hold starts and ends.
- **No limit is exceeded, which is checked on every turn.** Each turn's ticks are counted against
  every limit of its clerk and the departments above, and no other. A turn that doesn't fit would
  stop the program. Given that check, no span has more than the amount counted, on the ticks where
  the limit applies (src/allowance.stet). That it never does stop the program is only tested.
- **Departments add up.** In the figures for each hour and for the whole run, a department has
  received the sum of its members' ticks, at every level. A clerk's figure for an hour is what their
  count grew by, and the busy ticks are the sum of those (src/ledger.stet, src/report.stet).
- **They add up in any unit, and no whole number is a unit out.** After rounding, a department's
  received figure is still the sum of its members', and the busy time that of the top departments'.
  Received and idle are less than a unit from the true time, and busy and held are the nearest to it
  (src/units.stet). Which members are rounded up is only tested.
- Leaving out the accounts with no task keeps every clerk who has one, with the same shares,
  departments and order (`Tree.pruned_to`).
- On the rows, the end of a half-life changes no idle account's amount or rate.

### Where the proofs stop
These are only tested, on generated trees and tasks, against a slow and eager model
(src/model.tests) and against the plain program that this one was tuned from (src/plain.tests).
Whole reports have to be the plain program's, byte for byte, including those with a full row of 128
and with 129 members. test/week.sh checks the week's too.
- **When a task is ready:** that it starts and wakes on time, runs for as long as it asked, and
  takes turns with its clerk's others. The proofs take the workload's word for who has work. So that
  splitting work into more tasks changes nobody's time is only tested from end to end.
- **When an account is held.** It's proved that a limit, once it's brought up to date, says that it
  holds just when it applies and is used up. That this is done on time, so that each hold starts and
  ends on the right tick, is only tested, and so is the held column.
- **What a tick weighs.** The proofs use `Charge.at` as the code does. That use then fades at the
  set rate is tested to within 0.1%, up to the longest half-life, and so is the remembered column.
- **The way to the page:** that the processor and the books are given the script's tree, tasks,
  limits and half-life, and the tables its unit, that the counts are passed between the cores at
  each hour's end, and that each figure is printed in the right row with the right digits. Tests add
  up the printed tables, and test/minutes.sh does so for large ones in a unit.
- That a unit doesn't change who runs, and the rounding of the figures that have a decimal.
- Entitlements, the log that they're worked out from, and reading scripts.
- That idle accounts aren't visited as use fades, on the heaps (test/scale.sh) and on the rows
  (test/idle.sh), that their limits cost nothing, that a long turn is taken at once, and that the
  largest numbers fit (test/scale.sh). test/limited_week.sh runs the week with limits.

### Checked at run time
The proofs rely on these checks, which would stop the program with a panic:
- Only an account with no members is woken, and only a clerk's count is posted to the ledger.
- A clerk's only task doesn't wake while it's still running, and a line's plan has at least a tick.
- A turn has at least a tick, and doesn't run past its clerk's countdown.
- A turn fits within each limit that it's under, and isn't earlier than that limit's last update.
- No use is charged or read in an earlier half-life than the one it's stored in.
- A table's period is a whole number of units.
- Indexes and overflow, wherever the compiler hasn't ruled them out.
