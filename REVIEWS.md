# Reviews

## 2027-01-09, at 0a539e4
No wrong figure, lost charge or panic was found. There's one minor bug, of speed.

### Bug: a clerk's ninth task makes a long run hundreds of times slower
The input is these three lines, and then `task a/b run 30d` nine times:

    tick 1ms
    department a 1
    clerk a/b 1

- **The right answer** is the report in about a second. Only one clerk can run, and README.md says
  that both schedulers charge a long turn at once. With eight such lines, or with the same work
  written as `task a/b run 30d copies 9`, it takes about 0.2 s.
- **The program** took 2 min 49 s. With `tick 10ms` it took 17 s, for a report that's byte for byte
  the one that `copies 9` gives in 0.2 s. Nine tasks of `run 1d` at 1ms took 5.5 s, and eight 0.01
  s.

It takes billions of ticks to notice, and each tick costs no more than it does in the city's week.

### For the owner to decide
These follow README.md and NOTES.md, but could surprise a department that's sent the report.
1. **A top department can be rounded up because of what other departments used.** With `unit 1m`,
   two departments that each run 80s show 2 and 1, though the ticket has 80s show as 1. SPEC.md only
   asks that a department equal the sum of its clerks, and 1 and 1 would do that. The extra minute
   is there so that they add up to the 3 that are busy. This is the second half of the open question
   in NOTES.md, and can be answered apart from the first.
2. **Ties in that rounding always fall on the same account.** If 30 departments each run 1s in every
   hour, the first is shown a minute every hour and the rest none. Over 24 hours its hourly tables
   come to 24 minutes for 24s of use, while the whole run's table says 1. It goes the other way too:
   of 40 clerks who each run 59s, the last shows 0. No single figure is a unit out.
3. **A daily limit on the night allows twice its amount in one night.** Under
   `limit a 1h per 1d from 22h until 6h`, a task that starts at 22h gets 2h before 6h, since a new
   span starts at midnight. The ticket for limits asked that spans don't move.

### What was tried
- About 19,000 generated scripts against a tick-by-tick model written for this review, checking
  every column but agreed, and the headings. They had nested and full departments, both schedulers,
  shares up to a billion, copies, sleeps, overlapping limits, parts of the day that cross midnight,
  and units.
- About 2,100 more with ticks from 1ms to 1s and half-lives up to the longest, 900 of them against
  the model too. Adding 130 or 70,000 clerks whose tasks never start changed nobody's times. Without
  `unit`, each report was the one from before that ticket, byte for byte.
- Bad and repeated `unit` lines, empty scripts, the largest counts, mixed line endings, names that
  are keywords or aren't ASCII, a folder as the script, a full disk, and the report piped back in.
- The week with a unit (0.9 s) and with two limits on each clerk (1.6 s), a million clerks (1.2 s),
  a million tasks (1.4 s), ten million sleeping copies (730 MB), tasks of 10000d, and 3,000 nested
  departments with a limit on each (12 s).
