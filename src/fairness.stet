// The rules that both schedulers are proved to keep. There's no code here, only terms for claims.
import ./decay { Charge }
import ./tree { Tree, root }

// What a scheduler knows of each account, at its id. A use is as `Use.exact` gives it. The root
// isn't scheduled, so no rule is about its entries.
pub spec data Standings { tree: Tree, uses: List<Int>, runnable: List<Bool> }
  where uses.size == tree.accounts.size, runnable.size == tree.accounts.size

// True if this account has no members. Of those that are simulated, that's just the clerks.
pub spec fn is_leaf(city: Tree, id: Int) -> Bool {
  root < id < city.accounts.size
    and every other in 1..city.accounts.size { city.accounts[other].parent != id }
}

// True if this account is the clerk, or a department above them other than the root.
pub spec fn pays_for(city: Tree, id: Int, clerk: Int) -> Bool {
  decreases max(clerk, 0)
  claim if result { root < id <= clerk < city.accounts.size }

  root < clerk < city.accounts.size
    and (id == clerk or pays_for(city, id, city.accounts[clerk].parent))
}

pub spec fn are_siblings(city: Tree, a: Int, b: Int) -> Bool {
  root < a < city.accounts.size
    and root < b < city.accounts.size
    and city.accounts[a].parent == city.accounts[b].parent
}

// True if `a` has less use per share than `b`, or as much and wasn't declared after it.
pub spec fn is_ahead(city: Tree, a: Int, a_use: Int, b: Int, b_use: Int) -> Bool {
  require 0 <= a < city.accounts.size, 0 <= b < city.accounts.size

  (left, right) = (a_use * city.accounts[b].shares, b_use * city.accounts[a].shares)
  left < right or (left == right and a <= b)
}

// True if this account is runnable, and with this use is ahead of every other runnable sibling.
pub spec fn Standings.leads_with(self, id: Int, use: Int) -> Bool {
  root < id < @uses.size and @runnable[id] and every other in 1..@uses.size {
    if other != id and are_siblings(@tree, id, other) and @runnable[other] {
      is_ahead(@tree, id, use, other, @uses[other])
    }
  }
}

// True if this clerk is the most deserving in their department, which is the most deserving in its
// own, and so on up.
pub spec fn Standings.is_next(self, clerk: Int) -> Bool {
  is_leaf(@tree, clerk) and every id in 1..@uses.size {
    if pays_for(@tree, id, clerk) { @leads_with(id, @uses[id]) }
  }
}

// True if each department is runnable just when one of its members is.
pub spec fn Standings.is_consistent(self) -> Bool {
  every id in 1..@uses.size {
    if not is_leaf(@tree, id) { @runnable[id] == @has_runnable_member(id) }
  }
}

pub spec fn Standings.has_runnable_member(self, department: Int) -> Bool {
  any id in 1..@uses.size { @tree.accounts[id].parent == department and @runnable[id] }
}

pub spec fn Standings.has_runnable_sibling(self, id: Int) -> Bool {
  any other in 1..@uses.size {
    other != id and are_siblings(@tree, id, other) and @runnable[other]
  }
}

pub spec fn Standings.has_runnable_clerk(self) -> Bool {
  any id in 1..@uses.size { is_leaf(@tree, id) and @runnable[id] }
}

// True if nobody has any use, or anything to run.
pub spec fn Standings.is_fresh(self) -> Bool {
  every id in 1..@uses.size { @uses[id] == 0 and not @runnable[id] }
}

// True if this clerk's state is as given, and no other clerk's has changed.
pub spec fn switches(before: Standings, after: Standings, clerk: Int, is_runnable: Bool) -> Bool {
  after.tree == before.tree and every id in 1..after.uses.size {
    if is_leaf(after.tree, id) {
      after.runnable[id] == if id == clerk { is_runnable } else { before.runnable[id] }
    }
  }
}

// True if the clerk and each department above have paid for these ticks, and nobody else has.
pub spec fn charges(
  before: Standings,
  after: Standings,
  clerk: Int,
  ticks: Int,
  charge: Charge,
) -> Bool {
  after.tree == before.tree and every id in 1..after.uses.size {
    after.uses[id]
      == if pays_for(after.tree, id, clerk) {
        decay.charged(before.uses[id], ticks, charge)
      } else {
        before.uses[id]
      }
  }
}

// True if no account has lost any of its remembered use.
pub spec fn keeps_all_use(before: Standings, after: Standings) -> Bool {
  after.tree == before.tree and every id in 1..after.uses.size { after.uses[id] >= before.uses[id] }
}

// The spec's rule, in its own words: neither the clerk who's next nor a department above them has a
// runnable sibling with equal shares and less remembered use.
pub proof fn less_use_goes_first(standings: Standings, clerk: Int, id: Int, sibling: Int) {
  spec city = standings.tree

  require standings.is_next(clerk), pays_for(city, id, clerk)
  require are_siblings(city, id, sibling), standings.runnable[sibling]
  require city.accounts[id].shares == city.accounts[sibling].shares

  claim standings.uses[id] <= standings.uses[sibling]
}

// The server has a runnable department just when some clerk, however deep, is runnable.
pub proof fn work_shows_at_the_top(standings: Standings) {
  require standings.is_consistent()
  claim standings.has_runnable_member(root) == standings.has_runnable_clerk()

  prove every id in 1..standings.uses.size {
    if standings.runnable[id] {
      standings.has_runnable_member(root) and standings.has_runnable_clerk()
    }
  } by {
    shows_above(standings, id)
    shows_below(standings, id)
  }
}

proof fn shows_above(standings: Standings, id: Int) {
  require standings.is_consistent(), root < id < standings.uses.size, standings.runnable[id]
  decreases id
  claim standings.has_runnable_member(root)

  parent = standings.tree.accounts[id].parent
  if parent != root { shows_above(standings, parent) }
}

proof fn shows_below(standings: Standings, id: Int) {
  require standings.is_consistent(), root < id < standings.uses.size, standings.runnable[id]
  decreases standings.uses.size - id
  claim standings.has_runnable_clerk()

  prove every member in 1..standings.uses.size {
    if standings.tree.accounts[member].parent == id and standings.runnable[member] {
      standings.has_runnable_clerk()
    }
  } by {
    shows_below(standings, member)
  }
}

// True if a clerk's change of state has been passed up as far as this account, which is yet to
// change.
pub spec fn is_switching(
  start: Standings,
  now: Standings,
  clerk: Int,
  is_runnable: Bool,
  id: Int,
) -> Bool {
  root < id < now.uses.size
    and is_leaf(now.tree, clerk)
    and now.runnable[id] != is_runnable
    and switches(start, now, clerk, if id == clerk { not is_runnable } else { is_runnable })
    and (id == clerk or (not is_leaf(now.tree, id) and now.has_runnable_member(id) == is_runnable))
    and every other in 1..now.uses.size {
      if other != id and not is_leaf(now.tree, other) {
        now.runnable[other] == now.has_runnable_member(other)
      }
    }
}

// Once that account has changed, its department has to as well, unless another member is runnable.
pub proof fn switch_climbs(
  start: Standings,
  before: Standings,
  after: Standings,
  clerk: Int,
  is_runnable: Bool,
  id: Int,
) {
  spec parent = before.tree.accounts[id].parent

  require is_switching(start, before, clerk, is_runnable, id)
  require after.tree == before.tree, after.runnable == before.runnable.with_item_at(id, is_runnable)

  claim if parent == root or before.has_runnable_sibling(id) {
    after.is_consistent() and switches(start, after, clerk, is_runnable)
  } else {
    is_switching(start, after, clerk, is_runnable, parent)
  }

  prove every other in 1..after.uses.size {
    other == parent or after.has_runnable_member(other) == before.has_runnable_member(other)
  }

  prove before.has_runnable_member(parent)
    == (before.has_runnable_sibling(id) or before.runnable[id])
  prove after.has_runnable_member(parent) == (before.has_runnable_sibling(id) or after.runnable[id])
}
