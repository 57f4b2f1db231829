# fairshare

Divides a simulated server among departments and their clerks, remembering recent use so that
starting more tasks wins nobody more time. It reports what each account was entitled to and what it
received, hour by hour.

    stet build -o tmp/fairshare
    tmp/fairshare examples/city.txt

With no file it reads standard input. It exits with 1 for a mistake in the script, 2 for a wrong
option or input that can't be read, and 3 if the report can't be written.

## Scripts
This is examples/city.txt:

```
half-life 15m
hours 3

department finance 2
clerk finance/ada 1
clerk finance/ben 1
department parks 1
clerk parks/cleo 1
department water 1
clerk water/dev 1

task finance/ada run 8h               # one long job
task finance/ben run 1s repeat 99999  # ends and starts again after every tick
task parks/cleo run 1h copies 500     # a flood
task water/dev at 1h run 10m sleep 20m repeat 3
```

| Line | Meaning |
|-|-|
| `tick DURATION` | The length of one turn on the processor, 1s by default. It has to divide an hour, and to come before `half-life` and the tasks. |
| `half-life DURATION` | How long remembered use takes to halve, 1h by default. |
| `hours COUNT` | How long to run. By default, to the end of the hour in which the last task finishes. |
| `department PATH SHARES` | A department. They can nest, as in `works/roads`. |
| `clerk PATH SHARES` | A clerk, in a department that's declared above. |
| `task CLERK run DURATION` | A task that needs this much of the processor. It can also have `at DURATION` for its start, `repeat COUNT` for several such bursts, `sleep DURATION` between them, and `copies COUNT` to start many at once. |

A duration is a whole number of `ms`, `s`, `m`, `h` or `d`, up to 10000d, and has to be a whole
number of ticks. Shares run from 1 to 1,000,000,000, and count only against an account's siblings.
Those two limits keep the fixed-point numbers from overflowing.

## The report
There's a table for each hour, and one for the whole run. In this one, Cleo's 500 tasks get about
the same time as Ada's one, and Dev is favored for having been away.

```
Hour 2: 3600 busy, 0 idle
account      agreed    got  entitled  received  difference  remembered
finance       50.0%  47.3%    2000.0      1703      -297.0       645.5
finance/ada   25.0%  23.7%    1000.0       852      -148.0       323.0
finance/ben   25.0%  23.6%    1000.0       851      -149.0       322.5
parks         25.0%  23.7%    1000.0       853      -147.0       323.4
parks/cleo    25.0%  23.7%    1000.0       853      -147.0       323.4
water         25.0%  29.0%     600.0      1044      +444.0       323.5
water/dev     25.0%  29.0%     600.0      1044      +444.0       323.5
```

- **agreed** is the part of the server that the account's shares stand for when everyone is busy.
- **got** is its part of the busy ticks.
- **entitled** is the ticks that it would have had if each one had been split, by shares, among the
  accounts that were runnable then. An idle account's part goes to its siblings.
- **received** is the ticks that it was charged, and **difference** is that minus the entitlement.
  Beyond a tick or so, the difference is the effect of remembered use.
- **remembered** is its faded use at the end of the period, in ticks.

## How it schedules
Each tick goes to the runnable department with the least remembered use per share, then to the
member of it with the least, and so on down to a clerk, whose own tasks take turns. The clerk and
the departments above are charged, and no other account is touched: use is stored with the number
of the half-life in which it was last charged, and one shift brings it up to date (src/decay.stet).

Two schedulers make exactly those choices. Most scripts get the fast one, in which each department
keeps its runnable members in a short sorted row (src/row_scheduler.stet). At each half-life it
brings the runnable accounts up to date, and still leaves the idle ones alone. The other keeps them
in heaps (src/scheduler.stet). It's used if a department has over 128 members with tasks, or if the
half-life is over 2^35 ticks or has fewer ticks than there are accounts with tasks.

## Speed
The processor runs on one core, while entitlements and tables are worked out on another. A city's
week, with 5,000 clerks, 60 million ticks and a 70 MB report, takes about 0.8 s and 5 MB:

    awk -f test/week.awk > tmp/week.txt
    tmp/fairshare tmp/week.txt > tmp/report.txt

It's about a fifth slower without AVX-512, and takes half as long again on one core. The heaps take
several times as long for each tick as the rows. src/main.counts is a profile that saves about 5%.
After changing the busiest code, take it again with `stet build --profile`, on the week and on some
scripts that use the heaps.

## What's proved, and what's tested
Proved, for calls that return:
- A department's charged ticks always equal the sum of its members', at every level. A charge adds
  its ticks to its clerk, and none to any other clerk, and lowers nobody's (src/ledger.stet).
  Counting the ticks to charge is only tested.

Proved of the heaps, but only tested of the rows, which most scripts use:
- A department's queue always offers a runnable member if it has one, and no runnable sibling has
  less remembered use per share. So with equal shares, the one with less use goes first. Charging
  that member changes no other (src/run_queue.stet).
- Nothing that the scheduler does when a clerk runs, stops or starts again lowers any account's
  remembered use (src/scheduler.stet). Only time fades it.

Only tested, on generated trees and tasks, against a slow and eager model (src/model.tests) and
against the plain program that this one was tuned from (src/plain.tests):
- That the rows choose and charge just as the heaps do, and that whole reports are the plain
  program's, byte for byte. test/week.sh checks the week's too.
- That each scheduler goes down to the right clerk and charges the right accounts, that an account
  is runnable just when it has work, and that the processor never idles while there is any.
- That splitting work into more tasks changes nobody's time.
- That use fades at the set rate, to within 0.1%.
- Entitlements, the timing of tasks, reading scripts, and the printed report.
- That idle accounts don't slow the ticks, and that the largest numbers fit (test/scale.sh).

Indexes and overflow are checked at run time wherever the compiler hasn't ruled them out.
