// What the processor is proved to do as time passes. There's no code here, only terms for claims.
part proofs/progress

import ./decay { Charge }
import ./fairness { Standings, is_leaf }
import ./numbers { Natural }
import ./tree { Id }

// The processor at one tick. `counts` has the ticks that each account has run so far, and
// `limited` lists the accounts that have a limit.
pub spec data Snapshot { now: Int, standings: Standings, counts: List<Int>, limited: List<Int> }

// True if neither this account nor a department above it has a limit.
pub spec fn Snapshot.is_unlimited(self, id: Int) -> Bool {
  every account in @limited { not fairness.pays_for(@standings.tree, account, id) }
}

// True if only clerks have work, and the scheduler takes just those who do to be runnable, unless
// they're held.
pub spec fn is_in_step(standings: Standings, countdowns: [Natural]) -> Bool {
  is_in_step_but_for([], standings, countdowns)
}

// The same, but for some clerks whose work the scheduler hasn't been told of yet.
pub spec fn is_in_step_but_for(untold: [Id], standings: Standings, countdowns: [Natural]) -> Bool {
  countdowns.size == standings.uses.size and every id, countdown in countdowns {
    is_ready = countdown > 0 and not untold.has(id)
    (is_ready and not standings.held[id]) == standings.is_runnable_clerk(id)
      and if is_ready { is_leaf(standings.tree, id) }
  }
}

// The rule for the ticks between one event and the next.
pub spec fn is_fair_step(before: Snapshot, after: Snapshot, charge: Charge) -> Bool {
  ticks_run = fairness.growth(before.counts, after.counts)
  after.now >= before.now
    and after.standings.tree == before.standings.tree
    and (after.standings.held, after.limited) == (before.standings.held, before.limited)
    and before.counts.size == after.counts.size
    and fairness.is_fair_run(before.standings, after.standings.uses, ticks_run, charge)
    // Each tick is run by exactly one clerk, unless everyone with work is held, or is below a
    // department that is.
    and ticks_run.sum()
      == (if before.standings.has_runnable_clerk() { after.now - before.now } else { 0 })
    // A clerk's work only ends by being run.
    and every id, ticks in ticks_run {
      if ticks == 0 and before.standings.is_runnable_clerk(id) {
        after.standings.is_runnable_clerk(id)
      }
    }
}

// What must never happen, over any length of time, whatever tasks start and end in it.
pub spec fn does_no_harm(before: Snapshot, after: Snapshot) -> Bool {
  opaque

  (elapsed, busy) = (after.now - before.now, after.counts.sum() - before.counts.sum())
  before.counts.size == before.standings.uses.size
    and after.counts.size == before.counts.size
    and after.limited == before.limited
    // Nobody's use is erased, and no tick is counted twice.
    and fairness.keeps_all_use(before.standings, after.standings)
    and busy <= elapsed
    and every id, count in after.counts {
      has_run = count > before.counts[id]
      count >= before.counts[id]
        and if is_leaf(after.standings.tree, id) {
          // A clerk's use rises if they've run, and only then.
          has_run == (after.standings.uses[id] > before.standings.uses[id])
            // Nobody waits while the processor idles, unless they're under a limit.
            and if before.standings.runnable[id]
                and before.standings.is_free(id)
                and before.is_unlimited(id)
                and not has_run {
                  after.standings.runnable[id] and after.standings.is_free(id) and busy == elapsed
                }
        } else {
          not has_run
        }
    }
}

// True if time has stood still, and all that's happened is that some clerks have got work.
pub spec fn only_wakes(before: Snapshot, after: Snapshot) -> Bool {
  (after.now, after.counts, after.limited) == (before.now, before.counts, before.limited)
    and after.standings.held == before.standings.held
    and after.standings.tree == before.standings.tree
    and after.standings.uses == before.standings.uses
    and every id in 1..before.standings.uses.size {
      if before.standings.is_runnable_clerk(id) { after.standings.is_runnable_clerk(id) }
    }
}

// True if time has stood still, and all that's happened is that some accounts with limits have been
// held or released. No charge has been erased.
pub spec fn only_holds(before: Snapshot, after: Snapshot) -> Bool {
  (after.now, after.counts, after.limited) == (before.now, before.counts, before.limited)
    and after.standings.tree == before.standings.tree
    and after.standings.uses == before.standings.uses
    and every id in 1..before.standings.uses.size {
      if not before.limited.has(id) {
        after.standings.held[id] == before.standings.held[id]
          and after.standings.is_runnable_clerk(id) == before.standings.is_runnable_clerk(id)
      }
    }
}
