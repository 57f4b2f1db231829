// The rules that both schedulers are proved to keep. There's no code here, only terms for claims.
part proofs/fairness

import ./decay { Charge }
import ./numbers { Natural }
import ./tree { Tree, root }

// What a scheduler knows of each account, at its id. A use is as `Use.exact` gives it. The root
// isn't scheduled, so no rule is about its entries. An account that's held isn't runnable. Those
// below it keep their state, for when it's released, but can't run.
pub spec data Standings { tree: Tree, uses: List<Int>, runnable: List<Bool>, held: List<Bool> }
  where uses.size == tree.accounts.size, runnable.size == uses.size, held.size == uses.size

// True if this account has no members. Of those that are simulated, that's just the clerks.
pub spec fn is_leaf(city: Tree, id: Int) -> Bool {
  root < id < city.accounts.size
    and every other in 1..city.accounts.size { city.accounts[other].parent != id }
}

// True if this account is the clerk, or a department above them other than the root.
pub spec fn pays_for(city: Tree, id: Int, clerk: Int) -> Bool {
  decreases max(clerk, 0)
  claim if result { root < id <= clerk < city.accounts.size }

  root < clerk < city.accounts.size
    and (id == clerk or pays_for(city, id, city.accounts[clerk].parent))
}

pub spec fn are_siblings(city: Tree, a: Int, b: Int) -> Bool {
  root < a < city.accounts.size
    and root < b < city.accounts.size
    and city.accounts[a].parent == city.accounts[b].parent
}

// True if `a` has less use per share than `b`, or as much and wasn't declared after it.
pub spec fn is_ahead(city: Tree, a: Int, a_use: Int, b: Int, b_use: Int) -> Bool {
  require 0 <= a < city.accounts.size, 0 <= b < city.accounts.size

  (left, right) = (a_use * city.accounts[b].shares, b_use * city.accounts[a].shares)
  left < right or (left == right and a <= b)
}

// True if this account is runnable, and with this use is ahead of every other runnable sibling.
pub spec fn Standings.leads_with(self, id: Int, use: Int) -> Bool {
  root < id < @uses.size and @runnable[id] and every other in 1..@uses.size {
    if other != id and are_siblings(@tree, id, other) and @runnable[other] {
      is_ahead(@tree, id, use, other, @uses[other])
    }
  }
}

// True if this account and each department above it lead.
pub spec fn Standings.path_leads(self, end: Int) -> Bool {
  every id in 1..@uses.size {
    if pays_for(@tree, id, end) { @leads_with(id, @uses[id]) }
  }
}

// True if this clerk is the most deserving in their department, which is the most deserving in its
// own, and so on up.
pub spec fn Standings.is_next(self, clerk: Int) -> Bool {
  is_leaf(@tree, clerk) and @path_leads(clerk)
}

// True if this account would still lead before each of these ticks, if it got them all.
pub spec fn Standings.leads_for(self, id: Int, ticks: Int, charge: Charge) -> Bool {
  root < id < @uses.size
    and every done in 0..ticks { @leads_with(id, decay.charged(@uses[id], done, charge)) }
}

// True if this account and each department above it lead for all of these ticks.
pub spec fn Standings.path_leads_for(self, end: Int, ticks: Int, charge: Charge) -> Bool {
  every id in 1..@uses.size {
    if pays_for(@tree, id, end) { @leads_for(id, ticks, charge) }
  }
}

// True if no held account is runnable, and any other department is just when one of its members is.
pub spec fn Standings.is_consistent(self) -> Bool {
  every id in 1..@uses.size { @is_settled(id) }
}

pub spec fn Standings.is_settled(self, id: Int) -> Bool {
  require root < id < @uses.size

  if @held[id] { return not @runnable[id] }
  is_leaf(@tree, id) or @runnable[id] == @has_runnable_member(id)
}

pub spec fn Standings.has_runnable_member(self, department: Int) -> Bool {
  any id in 1..@uses.size { @tree.accounts[id].parent == department and @runnable[id] }
}

pub spec fn Standings.is_runnable_clerk(self, id: Int) -> Bool {
  is_leaf(@tree, id) and @runnable[id]
}

// True if neither this account nor a department above it is held.
pub spec fn Standings.is_free(self, id: Int) -> Bool {
  every above in 1..@uses.size { not (pays_for(@tree, above, id) and @held[above]) }
}

// True if some runnable clerk has no held department above them.
pub spec fn Standings.has_runnable_clerk(self) -> Bool {
  any id in 1..@uses.size { @is_runnable_clerk(id) and @is_free(id) }
}

// True if each runnable clerk has at least a tick to run.
pub spec fn Standings.has_work_for(self, countdowns: [Natural]) -> Bool {
  countdowns.size == @uses.size and every id in 1..@uses.size {
    if is_leaf(@tree, id) and @runnable[id] { countdowns[id] > 0 }
  }
}

// True if nobody has any use, or anything to run, or is held.
pub spec fn Standings.is_fresh(self) -> Bool {
  every id in 1..@uses.size { @uses[id] == 0 and not @runnable[id] and not @held[id] }
}

// True if this clerk's state is as given, and no other clerk's has changed.
pub spec fn switches(before: Standings, after: Standings, clerk: Int, is_runnable: Bool) -> Bool {
  after.tree == before.tree and every id in 1..after.uses.size {
    if is_leaf(after.tree, id) {
      after.runnable[id] == if id == clerk { is_runnable } else { before.runnable[id] }
    }
  }
}

// True if this account has been held or released, and nobody's use has changed. A clerk is then
// runnable if they have a task and aren't held, and any other clerk is as they were.
pub spec fn sets_hold(
  before: Standings,
  after: Standings,
  id: Int,
  is_held: Bool,
  has_task: Bool,
) -> Bool {
  root < id < before.held.size
    and after.held == before.held.with_item_at(id, is_held)
    and after.uses == before.uses
    and switches(before, after, id, has_task and not is_held)
}

// True if the clerk and each department above have paid for these ticks, and nobody else has.
pub spec fn charges(
  before: Standings,
  after: Standings,
  clerk: Int,
  ticks: Int,
  charge: Charge,
) -> Bool {
  after.tree == before.tree and every id in 1..after.uses.size {
    after.uses[id]
      == if pays_for(after.tree, id, clerk) {
        decay.charged(before.uses[id], ticks, charge)
      } else {
        before.uses[id]
      }
  }
}

// The ticks that an account has to pay for, given those that each clerk ran.
pub spec fn ticks_owed(city: Tree, id: Int, ticks_run: [Int]) -> Int {
  range_list(0, ticks_run.size).sum(clerk => owed_for(city, id, ticks_run, clerk))
}

spec fn owed_for(city: Tree, id: Int, ticks_run: [Int], clerk: Int) -> Int {
  if pays_for(city, id, clerk) { ticks_run.get(clerk) else 0 } else { 0 }
}

// True if it's fair that each clerk ran these ticks, and they've been paid for. Nobody woke
// meanwhile.
pub spec fn is_fair_run(before: Standings, uses: [Int], ticks_run: [Int], charge: Charge) -> Bool {
  opaque

  uses.size == before.uses.size
    and ticks_run.size == before.uses.size
    // Only runnable clerks ran.
    and (every id, ticks in ticks_run {
      ticks == 0 or (ticks > 0 and is_leaf(before.tree, id) and before.runnable[id])
    })
    and every id in 1..uses.size {
      ticks = ticks_owed(before.tree, id, ticks_run)

      // Each account paid for its own clerks' ticks, and no others. Before the last of them, it
      // was still ahead of where any runnable sibling has ended up.
      ticks >= 0
        and uses[id] == decay.charged(before.uses[id], ticks, charge)
        and if ticks > 0 {
          Standings { ..before, uses }.leads_with(
            id,
            decay.charged(before.uses[id], ticks - 1, charge),
          )
        }
    }
}

// How much each number has grown.
pub spec fn growth(before: [Int], after: [Int]) -> [Int] {
  claim result.size == after.size
  claim every id, gain in result { gain == after[id] - (before.get(id) else 0) }

  range_list(0, after.size).map(id => after[id] - (before.get(id) else 0))
}

// True if no account has lost any of its remembered use.
pub spec fn keeps_all_use(before: Standings, after: Standings) -> Bool {
  after.tree == before.tree and every id in 1..after.uses.size { after.uses[id] >= before.uses[id] }
}

// The spec's rule, in its own words: neither the clerk who's next nor a department above them has a
// runnable sibling with equal shares and less remembered use.
pub proof fn less_use_goes_first(standings: Standings, clerk: Int, id: Int, sibling: Int) {
  spec city = standings.tree

  require standings.is_next(clerk), pays_for(city, id, clerk)
  require are_siblings(city, id, sibling), standings.runnable[sibling]
  require city.accounts[id].shares == city.accounts[sibling].shares

  claim standings.uses[id] <= standings.uses[sibling]
}

// Whoever is next isn't held, and isn't below a department that is.
pub proof fn nobody_runs_while_held(standings: Standings, clerk: Int) {
  require standings.is_consistent(), standings.is_next(clerk)
  claim standings.is_free(clerk)
}

// The server has a runnable department just when some clerk, however deep, can run.
pub proof fn work_shows_at_the_top(standings: Standings) {
  require standings.is_consistent()
  claim standings.has_runnable_member(root) == standings.has_runnable_clerk()

  prove every id in 1..standings.uses.size {
    if standings.runnable[id] and standings.is_free(id) {
      standings.has_runnable_member(root) and standings.has_runnable_clerk()
    }
  } by {
    shows_above(standings, id)
    shows_below(standings, id)
  }
}

// The rules leave no choice, so any two schedulers that keep them run the same clerk.
pub proof fn only_one_is_next(standings: Standings, a: Int, b: Int) {
  require standings.is_next(a), standings.is_next(b)
  claim a == b

  leading_paths_meet(standings, a, b)
  if a != b {
    if a < b {
      has_member_below(standings.tree, a, b)
    } else {
      has_member_below(standings.tree, b, a)
    }
  }
}
