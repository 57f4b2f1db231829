# Reviews

## 2027-01-09, at 0a539e4
No wrong figure, lost charge or panic was found. There's one minor bug, of speed.

### Bug: a clerk's ninth task makes a long run hundreds of times slower
The input is these three lines, and then `task a/b run 30d` nine times:

    tick 1ms
    department a 1
    clerk a/b 1

- **The right answer** is the report in about a second. Only one clerk can run, and README.md says
  that both schedulers charge a long turn at once. With eight such lines, or with the same work
  written as `task a/b run 30d copies 9`, it takes about 0.2 s.
- **The program** took 2 min 49 s. With `tick 10ms` it took 17 s, for a report that's byte for byte
  the one that `copies 9` gives in 0.2 s. Nine tasks of `run 1d` at 1ms took 5.5 s, and eight 0.01
  s.

It takes billions of ticks to notice, and each tick costs no more than it does in the city's week.

### For the owner to decide
These follow README.md and NOTES.md, but could surprise a department that's sent the report.
1. **A top department can be rounded up because of what other departments used.** With `unit 1m`,
   two departments that each run 80s show 2 and 1, though the ticket has 80s show as 1. SPEC.md only
   asks that a department equal the sum of its clerks, and 1 and 1 would do that. The extra minute
   is there so that they add up to the 3 that are busy. This is the second half of the open question
   in NOTES.md, and can be answered apart from the first.
2. **Ties in that rounding always fall on the same account.** If 30 departments each run 1s in every
   hour, the first is shown a minute every hour and the rest none. Over 24 hours its hourly tables
   come to 24 minutes for 24s of use, while the whole run's table says 1. It goes the other way too:
   of 40 clerks who each run 59s, the last shows 0. No single figure is a unit out.
3. **A daily limit on the night allows twice its amount in one night.** Under
   `limit a 1h per 1d from 22h until 6h`, a task that starts at 22h gets 2h before 6h, since a new
   span starts at midnight. The ticket for limits asked that spans don't move.

### What was tried
- About 19,000 generated scripts against a tick-by-tick model written for this review, checking
  every column but agreed, and the headings. They had nested and full departments, both schedulers,
  shares up to a billion, copies, sleeps, overlapping limits, parts of the day that cross midnight,
  and units.
- About 2,100 more with ticks from 1ms to 1s and half-lives up to the longest, 900 of them against
  the model too. Adding 130 or 70,000 clerks whose tasks never start changed nobody's times. Without
  `unit`, each report was the one from before that ticket, byte for byte.
- Bad and repeated `unit` lines, empty scripts, the largest counts, mixed line endings, names that
  are keywords or aren't ASCII, a folder as the script, a full disk, and the report piped back in.
- The week with a unit (0.9 s) and with two limits on each clerk (1.6 s), a million clerks (1.2 s),
  a million tasks (1.4 s), ten million sleeping copies (730 MB), tasks of 10000d, and 3,000 nested
  departments with a limit on each (12 s).

## 2027-01-09, at 8457e9e
A second review, of what the first didn't try. No wrong time, lost charge or panic was found. There's
one minor bug, in the last digit of a percentage.

### Bug: some ties in agreed and got are rounded down, so equal parts show as unequal
The input is:

    hours 1
    department a 3
    department b 7
    clerk a/x 3
    clerk a/y 5
    clerk b/z 1
    task a/x run 1h
    task a/y run 1h
    task b/z run 1h

- **The right answer** for a/x is agreed 11.3% and got 11.3%. Both are exactly 11.25%, as 3/8 of
  3/10 and as 405 ticks of 3600. NOTES.md says that a figure just between two tenths goes to the
  higher.
- **The program** shows agreed 11.2% and got 11.3%, beside a difference of 0.0.
- **Two more cases.** Of departments with 7 and 73 shares, the first is agreed 8.8%, but its only
  clerk, with 3 shares, is agreed 8.7%. Both are 8.75%. And 261 of an hour's 3600 busy ticks, which
  is 7.25%, show as got 7.2%.

The ticket for units asks that a script without one keeps its report byte for byte, and the rule in
NOTES.md was written for that ticket. On these inputs both can't hold.

### For the owner to decide
Each of these gives a report and exits with 0, with no warning.
1. **A script that's cut short is run if its last line still makes sense.** With `tick 10ms`, a last
   line cut from `task a/x run 10ms` to `task a/x run 10m`, with no line ending, is charged 60,000
   ticks and not one.
2. **Two accounts can have names that look the same.** `é` as one character, and as `e` with a
   combining accent, are two departments, each with its own shares and row.

### What was tried
- 3,000 generated scripts, with ticks from 50ms to 1h, each compared with eight changed forms that
  should give the same times. They started three days later, ran an hour longer, had every share
  multiplied by 997, sat inside one more department, gave each limit twice, added limits that never
  bind, wrote copies as separate lines, or (without sleeps) joined bursts and copies into one. All
  agreed, allowing a tenth in entitled and leaving out difference. The agreed column was checked
  against exact fractions, and was only wrong at ties.
- The remembered column against the exact formula, at 16 half-lives from one tick to the longest.
  It was at most 0.06% out.
- A reader and a writer that each stall for over two minutes, non-blocking pipes, closed streams, a
  limit on file size, a link as the script, and a file name that isn't UTF-8. An interrupted run
  ends by its signal, and prints no table for the whole run.
- The week's report is the same on one core, after a stop and a continue, and under valgrind, which
  has no AVX-512.
- Names with joiners, emoji and odd spaces, scripts in Latin-1 and UTF-16, and a 300 MB comment.
- The week with half-lives of one tick (7 s) and 10000d (4 s), and with 24 hourly limits on each
  department (15 s). 100,000 clerks who are held every hour (1.3 s), a year of 128 busy departments
  (0.8 s), and 605 million bursts under shares of a billion, with no drift in entitlement (39 s).
- A slow case like the first review's needs only one task line. With `tick 1ms`,
  `task a/b run 1d copies 20 repeat 2 sleep 1s` takes 12 s, and 0.04 s without the sleep.
- The gaps that the owner has already settled, of a returning account's lead and of a half-life
  that's too short, are as README.md and NOTES.md say.
