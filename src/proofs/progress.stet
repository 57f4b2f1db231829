// Why fair steps, one after another, do no harm.
part of progress

pub proof fn fair_step_is_harmless(
  start: Snapshot,
  before: Snapshot,
  after: Snapshot,
  charge: Charge,
) {
  require does_no_harm(start, before), is_fair_step(before, after, charge)
  claim does_no_harm(start, after)

  ticks_run = fairness.growth(before.counts, after.counts)
  prove ticks_run.size == before.standings.uses.size
  prove ticks_run.sum() == after.counts.sum() - before.counts.sum()
  prove every id in 1..ticks_run.size {
    if is_leaf(before.standings.tree, id) {
      fairness.ticks_owed(before.standings.tree, id, ticks_run) == ticks_run[id]
    }
  } by {
    fairness.clerk_owes_their_own(before.standings.tree, id, ticks_run)
  }
}

pub proof fn holding_is_harmless(start: Snapshot, before: Snapshot, after: Snapshot) {
  require does_no_harm(start, before), only_holds(before, after)
  claim does_no_harm(start, after)
}

pub proof fn waking_is_harmless(start: Snapshot, before: Snapshot, after: Snapshot) {
  require does_no_harm(start, before), only_wakes(before, after)
  claim does_no_harm(start, after)
}

// A single turn for the clerk who's next is a fair run.
pub proof fn one_turn_is_fair(
  before: Snapshot,
  after: Snapshot,
  clerk: Int,
  turn: Int,
  charge: Charge,
) {
  spec ticks_run = fairness.growth(before.counts, after.counts)

  require before.standings.is_next(clerk), before.counts.size == before.standings.uses.size
  require turn > 0, before.standings.path_leads_for(clerk, turn, charge)
  require fairness.charges(before.standings, after.standings, clerk, turn, charge)
  require after.counts == before.counts.with_item_at(clerk, before.counts[clerk] + turn)

  claim fairness.is_fair_run(before.standings, after.standings.uses, ticks_run, charge)
  claim ticks_run.sum() == turn

  (standings, so_far) = (before.standings, fairness.growth(before.counts, before.counts))
  fairness.no_run_is_fair(standings, so_far, charge)
  fairness.turn_is_fair(
    standings, standings, after.standings, so_far, ticks_run, clerk, turn, charge,
  )
}
