# fairshare

Divides a simulated server among departments and their clerks, remembering recent use so that
starting more tasks wins nobody more time. It reports what each account was entitled to and what it
received, hour by hour.

    stet build -o tmp/fairshare
    tmp/fairshare examples/city.txt

With no file it reads standard input. It exits with 1 for a mistake in the script, 2 for a wrong
option or input that can't be read, and 3 if the report or the help can't be written. If its reader
goes away, as after `| head`, it exits quietly with 141.

## Scripts
This is examples/city.txt:

```
half-life 15m
hours 3

department finance 2
clerk finance/ada 1
clerk finance/ben 1
department parks 1
clerk parks/cleo 1
department water 1
clerk water/dev 1

task finance/ada run 8h               # one long job
task finance/ben run 1s repeat 99999  # ends and starts again after every tick
task parks/cleo run 1h copies 500     # a flood
task water/dev at 1h run 10m sleep 20m repeat 3
```

| Line | Meaning |
|-|-|
| `tick DURATION` | The length of one turn on the processor, 1s by default. It has to divide an hour, and to come before `half-life`, `unit`, the limits and the tasks. |
| `half-life DURATION` | How long remembered use takes to halve, 1h by default. |
| `hours COUNT` | How long to run. By default, to the end of the hour in which the last task finishes. |
| `unit DURATION` | What the report shows times in, instead of ticks. It has to divide an hour. See "Units". |
| `department PATH SHARES` | A department. They can nest, as in `works/roads`. |
| `clerk PATH SHARES` | A clerk, in a department that's declared above. |
| `limit PATH AMOUNT per PERIOD` | A ceiling on a department or clerk that's declared above. It can end with `from TIME until TIME`. See "Limits". |
| `task CLERK run DURATION` | A task that needs this much of the processor. It can also have `at DURATION` for its start, `repeat COUNT` for several such bursts, `sleep DURATION` between them, and `copies COUNT` to start many at once. |

A duration is a whole number of `ms`, `s`, `m`, `h` or `d`, up to 10000d, and has to be a whole
number of ticks. Shares run from 1 to 1,000,000,000, and count only against an account's siblings.
Those two limits keep the fixed-point numbers from overflowing. A line ends with LF, CR LF or CR,
and `#` starts a comment. A last line with no line ending is read as it stands, so **a script that's
cut short may still run**, as when `10ms` is cut to `10m`.

Paths that are equal in Unicode's NFC form name the same account, so `é` may be one character, or
`e` with a combining accent. A row shows the path as its own declaration wrote it. Case matters, and
other names that look alike, such as a Latin and a Cyrillic `a`, are separate accounts.

**Choose a half-life that's long enough for the shares.** If a small account's use has faded before
its next turn is due, it gets more than was agreed, and the script is still run. With `tick 1m` and
the default half-life, shares of 1 to 999 get 0.5% and not 0.1%.

## The report
There's a table for each hour, and one for the whole run. In this one, Cleo's 500 tasks get about
the same time as Ada's one, and Dev is favored for having been away.

```
Hour 2: 3600 busy, 0 idle
account      agreed    got  entitled  received  difference  remembered
finance       50.0%  47.3%    2000.0      1703      -297.0       645.5
finance/ada   25.0%  23.7%    1000.0       852      -148.0       323.0
finance/ben   25.0%  23.6%    1000.0       851      -149.0       322.5
parks         25.0%  23.7%    1000.0       853      -147.0       323.4
parks/cleo    25.0%  23.7%    1000.0       853      -147.0       323.4
water         25.0%  29.0%     600.0      1044      +444.0       323.5
water/dev     25.0%  29.0%     600.0      1044      +444.0       323.5
```

- **agreed** is the part of the server that the account's shares stand for when everyone is busy.
- **got** is its part of the busy ticks. Both are the exact fraction, rounded to the nearest tenth
  of a percent with ties going up.
- **entitled** is the ticks that it would have had if each one had been split, by shares, among the
  accounts that were runnable then. An idle account's part goes to its siblings.
- **received** is the ticks that it was charged, and **difference** is that minus the entitlement.
  That comes from remembered use, and from ticks being given whole: of many clerks who each need one
  tick at once, the last is entitled to several while they wait.
- **remembered** is its faded use at the end of the period, in ticks.
- **held** is only there if the script has a limit. It's the ticks on which the account was held
  while it, or a clerk below it, had a task ready. An account with no limit of its own shows `-`.

## Units
With `unit 1m` added to examples/city.txt, the report begins "Times are in units of 1m.", and the
table above becomes:

```
Hour 2: 60 busy, 0 idle
account      agreed    got  entitled  received  difference  remembered
finance       50.0%  47.3%      33.3        28        -4.9        10.8
finance/ada   25.0%  23.7%      16.7        14        -2.5         5.4
finance/ben   25.0%  23.6%      16.7        14        -2.5         5.4
parks         25.0%  23.7%      16.7        14        -2.4         5.4
parks/cleo    25.0%  23.7%      16.7        14        -2.4         5.4
water         25.0%  29.0%      10.0        18        +7.4         5.4
water/dev     25.0%  29.0%      10.0        18        +7.4         5.4
```

- Busy, idle, entitled, received, difference, remembered and held are in the unit. Agreed and got
  don't change, and nor does who runs.
- Whole numbers are rounded to the nearest unit, so 100s shows as 2 and 80s as 1. Idle is the rest
  of the period.
- **A table still adds up.** Where the nearest figures wouldn't, the busy time is split among the
  departments, and each department's among its members: they get their whole units, and any that are
  left go to the largest remainders, with ties to those declared first. So three clerks with 100s
  each show 2, 2 and 1 in a department of 5, and above, water's 17.4 shows as 18 to make up the 60.
  So a received figure, even a top department's, may be rounded away from the nearest unit, but none
  is as much as a unit from the true time.
- The same account may be rounded up hour after hour. **Bill from the whole run's table,** or choose
  a unit that's small beside what a clerk uses in an hour.
- The difference comes from the true times, so it needn't be received minus entitled as they're
  shown. Each table does too, so the hours needn't add up to the whole run.

## Limits
Shares can't promise anyone a turn. This is examples/limits.txt, in which finance has used an idle
night. Without its two limits, it would get no tick in the three hours after the others start.

```
half-life 4h
hours 12

department finance 1
clerk finance/ada 1
department parks 1
clerk parks/cleo 1
department water 1
clerk water/dev 1

limit parks 20s per 1m from 9h until 17h
limit water 20s per 1m from 9h until 17h

task finance/ada run 12h      # has the night to herself
task parks/cleo at 9h run 8h
task water/dev at 9h run 8h
```

`tmp/fairshare examples/limits.txt` shows that it gets 20s of each minute:

```
Hour 10: 3600 busy, 0 idle
account      agreed    got  entitled  received  difference  remembered  held
finance       33.3%  33.3%    2010.0      1200      -810.0     14894.4     -
finance/ada   33.3%  33.3%    2010.0      1200      -810.0     14894.4     -
parks         33.3%  33.3%     780.0      1200      +420.0      1100.8  1260
parks/cleo    33.3%  33.3%     780.0      1200      +420.0      1100.8     -
water         33.3%  33.3%     810.0      1200      +390.0      1100.9  1200
water/dev     33.3%  33.3%     810.0      1200      +390.0      1100.9     -
```

- Time is cut into spans of PERIOD from the start of the run. In each, the account may be charged
  AMOUNT, which is from one tick to PERIOD. Nothing carries over. A department's clerks, at any
  depth, share its limit.
- With `from` and `until`, the limit applies only in that part of each day, including `from` and
  excluding `until`. Other ticks neither count against it nor are stopped by it. The run starts at
  midnight. `from` is under 24h, `until` is at most 24h, and they differ. If `from` is the later,
  the part crosses midnight, unless `until` is `0s`.
- If the part crosses midnight and PERIOD is whole days, the spans are counted from `from` on the
  evening before the run, so no night is split. With `per 2d from 22h until 6h`, the first span ends
  at 46h and has the full amount, and the next ends at 94h. No other limit's spans move.
- An account may have any number of limits, and all of them count. It's *held* while one of them
  applies and is used up. Then nobody in it runs or earns entitlement, and its part goes to its
  runnable siblings. If every ready task is under a held account, the processor idles.
- Held tasks keep their places in line, and use goes on fading. Without `hours`, the run lasts until
  they've all finished, however long their limits make that.

## How it schedules
Each tick goes to the runnable department with the least remembered use per share, then to the
member of it with the least, and so on down to a clerk, whose own tasks take turns. The clerk and
the departments above are charged, and no other account is touched: use is stored with the number
of the half-life in which it was last charged, and one shift brings it up to date (src/decay.stet).

Two schedulers make exactly those choices. Most scripts get the fast one, in which each department
keeps its runnable members in a short sorted row (src/row_scheduler.stet). At each half-life it
brings the runnable accounts up to date, and still leaves the idle ones alone. The other keeps them
in heaps (src/heap_scheduler.stet). It's used if a department has over 128 members with tasks, or if the
half-life is over 2^35 ticks or has fewer ticks than there are accounts with tasks.

Either one holds a department by taking it out of its parent's order, without touching those below
it. A limit is only looked at when a clerk under it runs, and by an alarm while it's used up
(src/limiter.stet).

## Speed
The processor runs on one core, while entitlements and tables are worked out on another. A city's
week, with 5,000 clerks, 60 million ticks and a 70 MB report, takes about 0.8 s and 5 MB:

    awk -f test/week.awk > tmp/week.txt
    tmp/fairshare tmp/week.txt > tmp/report.txt

It's about a fifth slower without AVX-512, and takes half as long again on one core. src/main.counts
is a profile that saves about 5%. After changing the busiest code, take it again with
`stet build --profile`, on the week and on some scripts that use the heaps.

Both schedulers charge a long turn at once. The heaps take up to several times as long for each turn
as the rows. A full row is about twelve times slower than usual if its shares are a billion to one
apart, since its keys are then too close to call. Each copy of a task takes about 75 bytes while it
sleeps.

The turns among a clerk's own tasks cost time by the burst and not by the tick, however many tasks
there are (src/lines.stet). At `tick 1ms`, a thousand tasks of 6h take about 0.2 s, and so do a
million of 1ms.

With `20s per 1m from 9h until 17h` on all 240 of its departments and teams, the week takes about
2 s, or 8 s on the heaps. With limits so short that nearly every tick starts a hold, it takes about
12 s. Each turn looks at every limit that its clerk is under, so a thousand on one account add about
8 microseconds to it.

## What's proved, and what's tested
The proofs don't show that a run finishes, or that it never stops with a panic. Those about
scheduling hold of both the rows and the heaps, and their rules are written out in src/fairness.stet
and src/progress.stet. Read each rule together with "Where the proofs stop", below.

### Proved
- **Less use goes first.** At every level, each busy tick goes to the runnable member with the least
  remembered use per share, and a tie goes to the one declared first. So with equal shares, the one
  with less use goes first. It makes no difference how many tasks anyone has ready.
- **Each busy tick is charged once, to the clerk who ran.** It's added to that clerk's count of
  ticks, and to the use of the clerk and the departments above, and to nobody else's.
- **Nothing erases a charge.** Starting or ending a task changes nobody's count of ticks, and
  nobody's use. Nor does holding or releasing an account. Running never lowers either. Only time
  fades use.
- **The processor never idles while a clerk has a task ready,** unless they or a department above
  them is held. Nobody runs in a held account.
- **No limit is exceeded, which is checked on every turn.** Each turn's ticks are counted against
  every limit of its clerk and the departments above, and no other. A turn that would go over one
  would stop the program instead (src/allowance.stet). That this never happens is only tested. It
  follows that under a limit by whole days that crosses midnight, no one night is charged more than
  its amount.
- **Departments add up.** For each hour and for the whole run, a clerk has received the ticks that
  they ran in it, and a department the sum of its members'. The busy ticks are the sum of all the
  clerks' (src/ledger.stet, src/report.stet).
- **They still add up in any unit, and rounding puts no whole number a unit out.** A department's
  received figure is the sum of its members', and the busy time that of the top departments'. Busy
  and held are rounded to the nearest unit, and received and idle by less than one (src/units.stet).
  Which members are rounded up is only tested.
- **Percentages are exact.** Agreed and got are worked out as the nearest tenth to the exact
  fraction, with ties going up, for any shares and depth. So equal fractions give the same figure in
  either column (src/percentages.stet).
- **No clerk with a task is left out.** The run skips accounts that have none, and the rest keep
  their shares, departments and order (`Tree.pruned_to`).
- **On the rows, idle accounts aren't updated** when a half-life ends.

### Where the proofs stop
These are only tested. Generated scripts are run against a slow model that works out every tick
(src/model.tests), and against the plain program that this one was tuned from (src/plain.tests).
Whole reports have to be the plain program's, byte for byte, on both schedulers. test/week.sh checks
the week's too.
- **When a task is ready:** that it starts and wakes on time, runs for as long as it asked, and
  takes turns with its clerk's others. So it's only tested that splitting work into more tasks
  changes nobody's time.
- **When an account is held:** that each span and each hold starts and ends on the right tick, and
  the time that's counted for the held column.
- **How fast use fades.** The rules above compare use as the program stores it. That it fades at the
  set rate is tested to within 0.1%, up to the longest half-life, and so is the remembered column.
- **Getting from the script to the run:** reading it, passing on its accounts, tasks, limits,
  half-life and unit, and ending the run in the right hour.
- **Getting from the run to the page:** that each table is given its own period's counts and length,
  and that each figure is printed in the right place with the right digits. That includes the busy
  and idle times in its heading. Tests add up the printed tables, and test/minutes.sh does so for
  large ones in a unit.
- **The entitled and difference columns,** and the rounding of any time that has a decimal.
- **That a unit doesn't change who runs.**
- **Speed and size:** that idle accounts aren't visited as use fades, on the heaps (test/scale.sh)
  and on the rows (test/idle.sh), that their limits cost nothing, that a long turn is taken at once,
  however many tasks its clerk has (test/many_tasks.sh), and that the largest numbers fit
  (test/scale.sh). test/limited_week.sh runs the week with limits.

### Checked at run time
The proofs rely on these checks, which would stop the program with a panic:
- Only an account with no members is woken, and only a clerk is recorded as having run.
- A clerk's only task doesn't wake while it's still running.
- A clerk with a task ready has at least a tick to run. A turn has at least one, and no more than
  its clerk has ready.
- A turn fits within each limit that it's under, and isn't earlier than that limit's last update.
- No use is charged or read in an earlier half-life than the one it's stored in.
- A table's period is a whole number of units.
- Indexes and overflow, wherever the compiler hasn't ruled them out.
