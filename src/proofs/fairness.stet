// Lemmas about the rules, and terms for the states partway through a change.
part of fairness

pub spec fn Standings.has_runnable_sibling(self, id: Int) -> Bool {
  any other in 1..@uses.size {
    other != id and are_siblings(@tree, id, other) and @runnable[other]
  }
}

proof fn shows_above(standings: Standings, id: Int) {
  require standings.is_consistent(), root < id < standings.uses.size, standings.runnable[id]
  require standings.is_free(id)
  decreases id
  claim standings.has_runnable_member(root)

  parent = standings.tree.accounts[id].parent
  if parent != root { shows_above(standings, parent) }
}

proof fn shows_below(standings: Standings, id: Int) {
  require standings.is_consistent(), root < id < standings.uses.size, standings.runnable[id]
  require standings.is_free(id)
  decreases standings.uses.size - id
  claim standings.has_runnable_clerk()

  prove every member in 1..standings.uses.size {
    if standings.tree.accounts[member].parent == id and standings.runnable[member] {
      standings.has_runnable_clerk()
    }
  } by {
    shows_below(standings, member)
  }
}

// True if an account's change of state has been passed up as far as this one, which is yet to
// change.
pub spec fn is_switching(
  start: Standings,
  now: Standings,
  account: Int,
  is_runnable: Bool,
  id: Int,
) -> Bool {
  root < id < now.uses.size
    and now.runnable[id] != is_runnable
    and switches(start, now, account, if id == account { not is_runnable } else { is_runnable })
    and (if is_leaf(now.tree, id) {
      id == account and not (is_runnable and now.held[id])
    } else {
      is_runnable == (now.has_runnable_member(id) and not now.held[id])
    })
    and every other in 1..now.uses.size { other == id or now.is_settled(other) }
}

// Once that account has changed, its department has to as well, unless it's held or another member
// is runnable.
pub proof fn switch_climbs(
  start: Standings,
  before: Standings,
  after: Standings,
  account: Int,
  is_runnable: Bool,
  id: Int,
) {
  spec parent = before.tree.accounts[id].parent

  require is_switching(start, before, account, is_runnable, id)
  require after.tree == before.tree, after.runnable == before.runnable.with_item_at(id, is_runnable)
  require after.held == before.held

  claim if parent == root or before.held[parent] or before.has_runnable_sibling(id) {
    after.is_consistent() and switches(start, after, account, is_runnable)
  } else {
    is_switching(start, after, account, is_runnable, parent)
  }
}

// An account's change of state only shows in its own department.
pub proof fn switch_shows_above(before: Standings, after: Standings, id: Int, is_runnable: Bool) {
  require root < id < before.uses.size
  require after.tree == before.tree, after.runnable == before.runnable.with_item_at(id, is_runnable)

  claim every other in 0..before.uses.size {
    if other == before.tree.accounts[id].parent {
      before.has_runnable_member(other) == (before.runnable[id] or before.has_runnable_sibling(id))
        and after.has_runnable_member(other) == (is_runnable or before.has_runnable_sibling(id))
    } else {
      after.has_runnable_member(other) == before.has_runnable_member(other)
    }
  }
}

// An account that deserves the last of some ticks deserved the ones before it.
pub proof fn last_tick_is_hardest(standings: Standings, id: Int, ticks: Int, charge: Charge) {
  require root < id < standings.uses.size, ticks > 0
  require standings.leads_with(id, decay.charged(standings.uses[id], ticks - 1, charge))
  claim standings.leads_for(id, ticks, charge)
}

// Of two paths that lead at every level, one is the start of the other.
proof fn leading_paths_meet(standings: Standings, a: Int, b: Int) {
  spec city = standings.tree

  require root < a < city.accounts.size, root < b < city.accounts.size
  require standings.path_leads(a), standings.path_leads(b)
  decreases a + b

  claim if a <= b { pays_for(city, a, b) } else { pays_for(city, b, a) }

  (low, high) = (min(a, b), max(a, b))
  (above_low, above_high) = (city.accounts[low].parent, city.accounts[high].parent)
  prove standings.leads_with(low, standings.uses[low])
    and standings.leads_with(high, standings.uses[high])
  if above_high != root { leading_paths_meet(standings, low, above_high) }
  if low != high and above_high < low {
    sibling = step_towards(city, above_high, low)
    prove standings.leads_with(sibling, standings.uses[sibling])
    prove sibling == high
  }
}

// Returns the member of a department that's on the way down to an account below it.
spec fn step_towards(city: Tree, department: Int, id: Int) -> Int {
  require root < id < city.accounts.size,
    department == root or (department != id and pays_for(city, department, id))
  decreases id
  claim pays_for(city, result, id) and city.accounts[result].parent == department

  parent = city.accounts[id].parent
  if parent == department { id } else { step_towards(city, department, parent) }
}

proof fn has_member_below(city: Tree, department: Int, id: Int) {
  require department != id, pays_for(city, department, id)
  claim not is_leaf(city, department)
}

// True if whoever is next would be for all of these ticks.
pub spec fn Standings.is_sure_of(self, ticks: Int, charge: Charge) -> Bool {
  every clerk in 1..@uses.size {
    if @is_next(clerk) { @path_leads_for(clerk, ticks, charge) }
  }
}

pub proof fn sure_of_the_leader(standings: Standings, clerk: Int, ticks: Int, charge: Charge) {
  require is_leaf(standings.tree, clerk), ticks > 0
  require ticks == 1 or standings.path_leads_for(clerk, ticks, charge)
  claim standings.is_sure_of(ticks, charge)

  if ticks > 1 {
    prove every other in 1..standings.uses.size {
      if standings.is_next(other) { other == clerk }
    } by {
      only_one_is_next(standings, clerk, other)
    }
  }
}

pub spec fn Standings.with_charge(self, id: Int, ticks: Int, charge: Charge) -> Standings {
  require 0 <= id < @uses.size

  Standings { ..self, uses: @uses.with_item_at(id, decay.charged(@uses[id], ticks, charge)) }
}

// True if the accounts that lead have been charged, from the top down as far as this one.
pub spec fn is_charging(
  before: Standings,
  now: Standings,
  id: Int,
  ticks: Int,
  charge: Charge,
) -> Bool {
  charges(before, now, id, ticks, charge)
    and now.runnable == before.runnable
    and now.is_consistent()
    and root < id < now.uses.size
    and now.runnable[id]
    and before.path_leads(id)
}

// The members of an account that's just been charged haven't been, so their leader is the same.
pub proof fn charge_descends(
  before: Standings,
  midway: Standings,
  after: Standings,
  above: Int,
  id: Int,
  ticks: Int,
  charge: Charge,
) {
  require is_charging(before, midway, above, ticks, charge)
  require root < id < midway.uses.size, midway.tree.accounts[id].parent == above
  require midway.leads_with(id, midway.uses[id]), after == midway.with_charge(id, ticks, charge)
  claim is_charging(before, after, id, ticks, charge)
}

pub proof fn no_run_is_fair(standings: Standings, ticks_run: [Int], charge: Charge) {
  require ticks_run.size == standings.uses.size, every ticks in ticks_run { ticks == 0 }
  claim is_fair_run(standings, standings.uses, ticks_run, charge) and ticks_run.sum() == 0
}

// A fair run is still fair after one more turn by the clerk who's next.
pub proof fn turn_is_fair(
  start: Standings,
  before: Standings,
  after: Standings,
  so_far: [Int],
  ticks_run: [Int],
  clerk: Int,
  turn: Int,
  charge: Charge,
) {
  spec city = start.tree

  require before.tree == city,
    before.runnable == start.runnable,
    is_fair_run(start, before.uses, so_far, charge)
  require turn > 0, before.is_next(clerk), before.path_leads_for(clerk, turn, charge)
  require charges(before, after, clerk, turn, charge)
  require clerk < so_far.size, ticks_run == so_far.with_item_at(clerk, so_far[clerk] + turn)

  claim is_fair_run(start, after.uses, ticks_run, charge) and ticks_run.sum() == so_far.sum() + turn

  prove so_far.size == start.uses.size and before.leads_with(clerk, before.uses[clerk])
  prove every id in 1..so_far.size {
    ticks_owed(city, id, ticks_run)
      == ticks_owed(city, id, so_far) + (if pays_for(city, id, clerk) { turn } else { 0 })
  } by {
    sum_differs_at(
      range_list(0, so_far.size),
      clerk,
      one => owed_for(city, id, ticks_run, one),
      one => owed_for(city, id, so_far, one),
    )
  }

  prove keeps_all_use(before, after)
  prove every id in 1..so_far.size {
    ticks = ticks_owed(city, id, ticks_run)
    ticks >= 0
      and after.uses[id] == decay.charged(start.uses[id], ticks, charge)
      and if ticks > 0 {
        before.leads_with(id, decay.charged(start.uses[id], ticks - 1, charge))
      }
  } by {
    decay.charges_add_up(start.uses[id], ticks_owed(city, id, so_far), turn, charge)
    decay.charges_add_up(start.uses[id], ticks_owed(city, id, so_far), turn - 1, charge)
  }

  prove every id in 1..so_far.size {
    use = decay.charged(start.uses[id], ticks_owed(city, id, ticks_run) - 1, charge)
    if ticks_owed(city, id, ticks_run) > 0 {
      Standings { ..start, uses: after.uses }.leads_with(id, use)
    }
  }
}

pub proof fn clerk_owes_their_own(city: Tree, id: Int, ticks_run: [Int]) {
  require is_leaf(city, id), id < ticks_run.size
  claim ticks_owed(city, id, ticks_run) == ticks_run[id]

  prove every other in 0..ticks_run.size {
    if pays_for(city, id, other) { other == id }
  }

  sum_differs_at(
    range_list(0, ticks_run.size),
    id,
    clerk => owed_for(city, id, ticks_run, clerk),
    _ => 0,
  )
}
