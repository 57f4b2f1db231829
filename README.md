# fairshare

A city's departments share one server, and whoever starts the most tasks gets most of it. This
command simulates a fairer scheduler, which remembers recent use, so that starting more tasks wins
nobody more time. You give it a script of departments, their clerks, the shares that they've agreed
and the tasks that they run. It reports what each was entitled to and what each received, hour by
hour.

## Run it
Build the program, and run it on a script:

    stet build -o tmp/fairshare
    tmp/fairshare examples/city.txt

In that script, finance has two shares of the server, and parks and water have one each. The number
after a clerk is their shares within their department.

```
half-life 15m
hours 3

department finance 2
clerk finance/ada 1
clerk finance/ben 1
department parks 1
clerk parks/cleo 1
department water 1
clerk water/dev 1

task finance/ada run 8h               # one long job
task finance/ben run 1s repeat 99999  # ends and starts again after every tick
task parks/cleo run 1h copies 500     # a flood
task water/dev at 1h run 10m sleep 20m repeat 3
```

The report has a table for each hour, and one for the whole run. This is the second hour's:

```
Hour 2: 3600 busy, 0 idle
account      agreed    got  entitled  received  difference  remembered
finance       50.0%  47.3%    2000.0      1703      -297.0       645.5
finance/ada   25.0%  23.7%    1000.0       852      -148.0       323.0
finance/ben   25.0%  23.6%    1000.0       851      -149.0       322.5
parks         25.0%  23.7%    1000.0       853      -147.0       323.4
parks/cleo    25.0%  23.7%    1000.0       853      -147.0       323.4
water         25.0%  29.0%     600.0      1044      +444.0       323.5
water/dev     25.0%  29.0%     600.0      1044      +444.0       323.5
```

Cleo's 500 tasks get about the same time as Ada's one, and Dev is favored for having been away.

An *account* is a department or a clerk. Time is given out in *ticks*, of a second here. Past use
fades by half in each *half-life*. A clerk is *runnable* while they have a task ready, and a
department while one of its members is runnable, unless a [limit](#limits) *holds* the account.

- **agreed** is the part of the server that the account's shares stand for when everyone is busy.
- **got** is its part of the busy ticks.
- **entitled** is the ticks that it would have had if each one had been split, by shares, among the
  runnable accounts. An idle account's part goes to its siblings.
- **received** is the ticks that it was charged.
- **difference** is received minus entitled. It comes from remembered use, and from ticks being
  given whole.
- **remembered** is its faded use at the end of the period.

### Three warnings
- **Choose a half-life that's long enough for the shares.** If a small account's use fades before
  its next turn is due, it gets more than was agreed, and the script is still run. With `tick 1m`
  and the default half-life, shares of 1 to 999 get 0.5% and not 0.1%.
- **A script that's cut short may still run,** as when `10ms` is cut to `10m`, because a last line
  with no line ending is read as it stands.
- **If you bill in a [unit](#units) such as minutes, bill from the whole run's table,** or choose a
  unit that's small beside what a clerk uses in an hour. The same account may be rounded up hour
  after hour.

## What's proved, and what's only tested
The compiler proves these rules for every run:
- **Less use goes first.** At every level, each tick goes to the runnable member with the least
  remembered use per share, however many tasks anyone has. A tie goes to the one declared first.
- **Each busy tick is charged once,** to the clerk who ran and the departments above them.
- **Nothing erases a charge.** Starting or ending a task changes nobody's ticks or use, and nor does
  holding or releasing an account.
- **The processor never idles while a clerk has a task ready,** unless they or a department above
  them is held. Nobody runs in a held account, and no clerk with a task is left out of the run.
- **Departments add up.** In every table and any unit, a department has received the sum of what its
  members have, and the busy time is the sum of all the clerks'. Busy and held times are rounded to
  the nearest unit, and received and idle times by less than one.
- **Percentages are exact.** Each is the nearest tenth to the exact fraction, with ties going up.

**That no limit is exceeded is checked on every turn.** It's proved that each turn is counted
against the right limits, and that the program would stop with a panic before it went over one, or
gave one night more than a nightly limit's amount. That it never has to stop is only tested. No
proof shows that a run finishes, or that it never panics.

The rest is only tested, mostly by running generated scripts against two slow, plain versions of the
program:
- Tasks start, take turns and wake on time. So it's only tested that splitting work into more tasks
  changes nobody's time.
- Each limit's spans and holds start and end on the right ticks.
- Use fades at the set rate, to within 0.1%. The proofs compare use as the program stores it.
- The entitled, difference, remembered and held columns are right, and so is the choice of which
  members a unit rounds up. A unit doesn't change who runs.
- The script is read correctly and passed on to the run, which ends in the right hour. Each table is
  given its own period, and each figure is printed in the right place.
- Idle accounts cost nothing, long runs are quick, and the largest numbers fit.

## Reference
### The command
`fairshare [SCRIPT]` reads standard input if no file is named. It exits with 1 for a mistake in the
script, with 2 for a wrong option or input that can't be read, and with 3 if the report or the help
can't be written. If its reader goes away, as after `| head`, it exits quietly with 141.

### Scripts
| Line | Meaning |
|-|-|
| `tick DURATION` | Sets the length of a tick, which is 1s by default. It has to divide an hour, and to come before `half-life`, `unit`, the limits and the tasks. |
| `half-life DURATION` | Sets the half-life, which is 1h by default. |
| `hours COUNT` | Sets how long to run. By default, the run ends with the hour in which the last task finishes. |
| `unit DURATION` | Shows times in this unit, instead of ticks. It has to divide an hour. |
| `department PATH SHARES` | Declares a department. They can nest, as in `works/roads`. |
| `clerk PATH SHARES` | Declares a clerk, in a department that's declared above. |
| `limit PATH AMOUNT per PERIOD` | Limits an account that's declared above. It can end with `from TIME until TIME`. |
| `task CLERK run DURATION` | Adds a task that needs this much of the processor. It can also have `at DURATION` for its start, `repeat COUNT` for several such bursts, `sleep DURATION` between them, and `copies COUNT` to start many at once. |

A duration is a whole number of `ms`, `s`, `m`, `h` or `d`, up to 10000d, and has to be a whole
number of ticks. Shares run from 1 to 1,000,000,000, and count only against an account's siblings.
There's no maximum on sleeping copies, though each takes about 75 bytes. A line ends with LF, CR LF
or CR, and `#` starts a comment.

Paths that are equal in Unicode's NFC form name the same account, so `é` may be one character or
two. The report shows a path as it was declared. Case matters, and other names that only look alike
are separate accounts.

### Limits
Shares can't promise anyone a turn, but limits on the others can. In examples/limits.txt, finance
has used an idle night, so it would get nothing for three hours after the others start. These lines
leave it 20s of each minute:

```
limit parks 20s per 1m from 9h until 17h
limit water 20s per 1m from 9h until 17h
```

- Time is cut into *spans* of PERIOD from the start of the run. In each, the account may be charged
  AMOUNT, which is from one tick to PERIOD. Nothing carries over. A department's clerks, at any
  depth, share its limit.
- With `from` and `until`, the limit applies only in that part of each day, which includes `from`
  and excludes `until`. Other ticks neither count against it nor are stopped by it. The run starts
  at midnight. `from` is under 24h, `until` is at most 24h, and they differ. If `from` is the later,
  the part crosses midnight, unless `until` is `0s`, which ends it there.
- If the part crosses midnight and PERIOD is whole days, the spans are counted from `from` on the
  evening before the run, so no night is split. With `per 2d from 22h until 6h`, the first span has
  the full amount and ends at 46h, and the next ends at 94h.
- An account may have any number of limits, and is held while one of them applies and is used up.
  Nobody in it then runs or earns entitlement, and its part goes to its runnable siblings. Its tasks
  keep their places in line, and its use goes on fading.
- A script with a limit has a **held** column. That's the time for which the account was held while
  it, or a clerk below it, had a task ready. An account with no limit of its own shows `-`.

### Units
With `unit 1m`, every time in the report is in minutes, and the percentages don't change.
- Whole numbers are rounded to the nearest unit, and idle is the rest of the period.
- If the nearest figures wouldn't add up, the busy time is split among the departments, and each
  department's among its members. They get their whole units, and any that are left go to the
  largest remainders, with ties to those declared first. So three clerks with 100s each show 2, 2
  and 1 in a department of 5. Even a top department may be rounded away from its nearest figure.
- The difference comes from the true times, so it needn't be received minus entitled as they're
  shown. Each table does too, so the hours needn't add up to the whole run.

## Inside the program
Each tick goes to the runnable department with the least remembered use per share, then to the
member of it with the least, and so on down to a clerk, whose own tasks take turns (src/lines.stet).
Only that clerk and the departments above are charged. Use is stored in fixed point with the number
of the half-life in which it was last charged, and one shift brings it up to date (src/decay.stet).

Two schedulers make exactly those choices, and src/processor.stet runs either of them.
- The fast one keeps each department's runnable members in a short sorted array, and is called the
  *rows* (src/row_scheduler.stet). It's proved to leave idle accounts alone when a half-life ends.
- The other keeps them in a binary heap, and is called the *heaps* (src/heap_scheduler.stet). It's
  used if a department has over 128 members with tasks, or if the half-life is over 2^35 ticks or
  has fewer ticks than there are accounts with tasks.

The processor runs on one core, and logs what happens. On another, src/books.stet works out the
entitlements from that log, and src/tables.stet lays out the report.

### Proofs and tests
To run them all, use `stet prove --thorough` and then `stet test --thorough --scripts`.

The rules of scheduling are written out in src/fairness.stet and src/progress.stet, and are proved
of both schedulers. The proofs rely on checks at run time, which would stop the program with a
panic. Besides indexes, overflow and the limits, those check that only a clerk is woken or charged,
that a task doesn't wake while it's running, that a turn has at least a tick and no more than its
clerk has ready, that time doesn't go back, and that a table's period is a whole number of units.

A module's tests are beside it, and src/limits.tests, src/units.tests and src/percentages.tests each
follow one feature through to the report. The two plain versions are src/model.tests and
src/plain.tests. The scripts in test/ try the built program on large inputs.

### Speed
A city's week, with 5,000 clerks, 60 million ticks and a 70 MB report, takes about 0.8 s and 5 MB:

    awk -f test/week.awk > tmp/week.txt
    tmp/fairshare tmp/week.txt > tmp/report.txt

- It's about a fifth slower without AVX-512, and takes half as long again on one core.
- With a limit on every department it takes about 1.5 s. That rises to about 15 s if nearly every
  tick starts a hold. Each turn looks at every limit that its clerk is under.
- The heaps take up to several times as long as the rows. A full row is about twelve times slower
  than usual if its shares are a billion to one apart.
- A clerk's own tasks cost time by the burst and not by the tick. At `tick 1ms`, a thousand tasks of
  6h take about 0.2 s.

src/main.counts is a profile that guides the build. After changing the busiest code, take it again
with `stet build --profile`, on the week and on scripts with limits, the heaps and many tasks.
