// Makes the same choices as src/scheduler.stet, many times faster, for the trees that suit it.
//
// Each department keeps its runnable members in a sorted row. A member's key is an estimate of its
// use per share, scaled to fit 32 bits, with its seat in place of the lowest bits. Keys that are
// too close to call are settled by comparing the exact uses.
//
// When an epoch begins the runnable accounts are converted to its units, so a tick doesn't have to
// ask. An idle account is left alone until it wakes.
part proofs/layout, proofs/state, proofs/order

import ./decay { Charge, HalfLife, Natural, Use }
import ./fairness { Standings, is_leaf }
import ./rows { Block, Key, block_size, no_key }
import ./tree { Id, Tree, root }

// In a longer row, a heap is faster when many keys are too close to call.
const most_members = 128

// This leaves a clear gap below `no_key`.
const highest_estimate: u64 = (1 << 32) - 4 * most_members

// Amounts are kept multiplied by this, so that an estimate can be finer than one unit of use.
const magnification: u64 = most_members / 2

// That keeps a magnified amount under 2^63.
const longest_half_life = 1 << 35

// An account. It fills one cache line.
data Node {
  amount: u64 = 0,  // Its use in the units of `epoch`, magnified.
  epoch: Natural = 0,
  rounded: u64 = 0,    // What `amount` was when it was converted to them.
  full_rate: u64 = 0,  // Inversely proportional to its shares.
  rate: u64 = 0,       // While it's runnable, `full_rate` at the scale of its department's row.
  shares: u32,
  parent: u32,
  first_member: u32 = 0,
  first_block: u32 = 0,
  block_count: u16 = 0,  // A clerk has none.
  seat_mask: u16 = 0,
  member_count: u8 = 0,
  shift: u8 = 0,  // Its members' rates are halved this many times, so that their estimates fit.
}

// Where a department's row is, and how to read its keys.
data Row { department: Id, first_member: Id, start: Size, size: Size, seat_mask: Key }

pub type RowScheduler {
  pub readonly half_life: HalfLife,
  epoch: Natural = 0,
  weight: u64 = decay.one_tick * magnification,
  // The tick at which `set_time` is next needed.
  pub readonly next_change: Natural = 0,
  nodes: List<Node>,
  // Each account's use before it was converted, which is the exact one until it's charged again.
  unrounded: List<Use>,
  blocks: List<Block>,
  tree: ProofOnly<Tree>,
  // The nodes as they were made. Later ones are compared with these, so nothing is proved twice.
  plan: ProofOnly<List<Node>>,
  // Each account's key in its department's row, or `no_key` if it's idle.
  keys: ProofOnly<List<Key>>,
  // The department, if any, that has just settled a tie and not yet requeued the winner.
  out_of_order: ProofOnly<Int> = proof_only(no_department),
  // What `epoch` and `weight` stand for.
  pub readonly charge: ProofOnly<Charge> = proof_only(Charge { weight: decay.one_tick, epoch: 0 }),
}
  claim is_laid_out(@tree, @plan, @plan.size, @blocks.size) and @blocks.size > 0
  claim @nodes.size == @plan.size and every id, node in @nodes { node.is_placed_as(@plan[id]) }
  claim @unrounded.size == @plan.size and @keys.size == @plan.size
  claim every id, node in @nodes { node.is_rounded_from(@unrounded[id]) and node.shift < 64 }
  claim rows_hold(@plan, @blocks, @keys, @out_of_order)
  claim @epoch == @charge.epoch and @weight == @charge.weight * magnification

pub spec fn RowScheduler.standings(self) -> Standings {
  ids = range_list(0, @nodes.size)
  Standings {
    tree: @tree,
    uses: ids.map(id => @nodes[id].exact_use(@unrounded[id])),
    runnable: ids.map(id => @is_runnable(id)),
  }
}

// What each public method needs and keeps. Their helpers break it for a while, so unlike the claims
// above it can't go on the type.
pub spec fn RowScheduler.is_sound(self) -> Bool { @is_ranked() and @standings().is_consistent() }

// Returns none unless siblings have consecutive ids and fit in a row, and a half-life has a tick
// for each account, which pays for converting it, without being too long.
pub fn RowScheduler.new(tree: Tree, half_life: HalfLife) -> RowScheduler? {
  claim if result is some(scheduler) {
    scheduler.is_sound()
      and scheduler.standings().tree == tree
      and scheduler.standings().is_fresh()
      and scheduler.half_life == half_life
      and scheduler.next_change == 0
  }

  accounts = tree.accounts
  if not (accounts.size <= half_life <= longest_half_life) { return none }

  var nodes =
    accounts.map(account => Node { shares: u32(account.shares), parent: u32(account.parent) })
  var first: Id = 1, block_count: Size = 0
  while first < accounts.size {
    invariant first <= accounts.size and (first == 1) == (block_count == 0)
    invariant is_laid_out(tree, nodes, first, block_count)
    invariant every node in nodes { node.is_unused() }

    parent = accounts[first].parent
    rest = accounts[first..]
    count = rest.find_where(account => account.parent != parent) else rest.size
    if count > most_members or nodes[parent].block_count > 0 { return none }

    size = count.ceil_div(block_size)
    spec before = nodes
    set_rates(edit nodes[first..first + count], seat_mask_for(size))

    edit department = nodes[parent]
    department.first_member = u32(first)
    department.member_count = u8(count)
    department.first_block = u32(block_count)
    department.block_count = u16(size)
    department.seat_mask = u16(seat_mask_for(size))
    first += count
    block_count += size
  }

  if block_count == 0 { return none }

  blocks = List.filled(block_count, rows.empty_block)
  spec keys = range_list(0, nodes.size).map(_ => no_key)
  prove every node in nodes {
    node.block_count == 0 or row_holds(node, blocks, keys, false)
  } by {
    rows.empty_holds_none(node.blocks_in(blocks), node.keys_in(keys), node.seat_mask)
  }

  RowScheduler {
    half_life,
    tree: proof_only(tree),
    plan: proof_only(nodes),
    keys: proof_only(keys),
    nodes,
    unrounded: List.filled(accounts.size, Use.new()),
    blocks,
  }
}

// Gives siblings the highest rates that their row allows.
fn set_rates(edit members: [Node], seat_mask: Key) {
  claim every seat, member in members {
    member == Node { ..(old members)[seat], full_rate: member.full_rate }
      and is_slow_enough(member.full_rate, seat_mask)
  }

  claim every a in members {
    every b in members { is_in_ratio(a.full_rate, a.shares, b.full_rate, b.shares) }
  }

  least_shares = members.min_by(member => member.shares)?.shares else panic("it has members")

  // At this rate one unit of use, which is the most that's rounded off, is half the seats' span.
  highest_rate = i128(u64.max_value()) * (seat_mask + 1) / 2 / magnification
  scale = highest_rate * least_shares
  for seat in 0..members.size {
    invariant every other, member in members {
      member == Node { ..(old members)[other], full_rate: member.full_rate }
    }

    invariant every member in members[..seat] {
      member.full_rate * member.shares <= scale < (member.full_rate + 1) * member.shares
        and member.full_rate <= highest_rate
    }

    members[seat].full_rate = u64(scale / members[seat].shares)
  }
}

pub inline fn RowScheduler.has_runnable(self) -> Bool {
  proved require @is_sound()
  claim result == @standings().has_runnable_clerk()

  proof read_front(self, root)
  proof fairness.work_shows_at_the_top(@standings())
  @blocks[0][0] != no_key
}

pub fn RowScheduler.use_of(self, id: Id) -> Use {
  claim id < @nodes.size and result.exact() == @standings().uses[id]

  node = @nodes[id]
  if node.is_exact() {
    Use.of(Int(node.amount / magnification), node.epoch)
  } else {
    @unrounded[id]
  }
}

// Sets what the ticks from this one until `next_change` weigh.
pub fn RowScheduler.set_time(edit self, tick: Natural) {
  proved require @is_sound()
  claim @is_sound() and @standings() == old @standings()
  claim @next_change > tick and decay.is_steady(tick, @next_change, @half_life, @charge)

  // An idle account isn't touched.
  claim every id in 1..@nodes.size { @is_runnable(id) or @nodes[id] == (old @nodes)[id] }

  proof runnable_accounts_have_runnable_parents(self)
  charge = Charge.at(tick, @half_life)
  is_new_epoch = replace(edit @epoch, charge.epoch) != charge.epoch
  @weight = u64(charge.weight) * magnification
  @charge = proof_only(charge)
  @next_change = decay.next_change(tick, @half_life)
  if not is_new_epoch { return }

  var pending: List<Id> = [root]
  while pending.pop() is some(department) {
    invariant @out_of_order == no_department and @is_all_keyed()
    invariant has_same_use(old self, self) and @charge == charge
    invariant every id in 1..@nodes.size { @is_runnable(id) == (old self).is_runnable(id) }
    invariant every id in 1..@nodes.size { @is_runnable(id) or @nodes[id] == (old @nodes)[id] }
    invariant every id in pending { @has_row(id) and (id == root or @is_runnable(id)) }

    // Each account that's still in the old units is below a department that's pending.
    invariant every id in 1..@nodes.size {
      parent = Int(@plan[id].parent)
      if @is_runnable(id) and @nodes[id].epoch != @epoch {
        pending.has(parent) or (parent != root and @nodes[parent].epoch != @epoch)
      }
    }

    members = @convert_members(department)
    pending.extend(members.filter(id => @nodes[id].block_count > 0))
  }

  prove every id in 1..@nodes.size {
    if @is_runnable(id) { @nodes[id].epoch == @epoch }
  } by {
    conversion_reaches(self, id)
  }
}

// Makes an idle clerk runnable, along with the departments above them.
pub inline fn RowScheduler.wake(edit self, clerk: Id) {
  proved require @is_sound() and not (is_leaf(@tree, clerk) and @standings().runnable[clerk])
  claim @is_sound() and is_leaf(@tree, clerk)
  claim fairness.switches(old @standings(), @standings(), clerk, true)

  // Everyone comes back with the use that they left with.
  claim @standings().uses == (old @standings()).uses

  @switch(clerk, true)
}

// Makes a runnable clerk idle, along with the departments that have nobody else to run.
pub inline fn RowScheduler.stop(edit self, clerk: Id) {
  proved require @is_sound() and is_leaf(@tree, clerk) and @standings().runnable[clerk]
  claim @is_sound() and fairness.switches(old @standings(), @standings(), clerk, false)

  // Stopping erases nobody's use.
  claim @standings().uses == (old @standings()).uses

  @switch(clerk, false)
}

// Changes a clerk's state, and then that of each department above them that it affects.
inline fn RowScheduler.switch(edit self, clerk: Id, is_runnable: Bool) {
  require clerk != root and @nodes[clerk].block_count == 0
  proved require @is_sound() and if is_leaf(@tree, clerk) { @is_runnable(clerk) != is_runnable }
  claim @is_sound() and is_leaf(@tree, clerk) and has_same_use(old self, self)
  claim fairness.switches(old @standings(), @standings(), clerk, is_runnable)

  proof leaves_have_no_rows(self, clerk)
  var id = clerk
  while Int(@nodes[id].parent) != root {
    invariant @is_ranked() and has_same_use(old self, self)
    invariant fairness.is_switching(old @standings(), @standings(), clerk, is_runnable, id)

    row = @row(Int(@nodes[id].parent))
    spec before = @standings()
    spreads = if row.size == 1 {
      @switch_member(row.of_size(1), id, is_runnable)
    } else {
      @switch_member(row, id, is_runnable)
    }

    proof fairness.switch_climbs(old @standings(), before, @standings(), clerk, is_runnable, id)
    if not spreads { return }
    id = row.department
  }

  spec before = @standings()
  _ = @with_top_row((edit scheduler, top) => scheduler.switch_member(top, id, is_runnable))
  proof fairness.switch_climbs(old @standings(), before, @standings(), clerk, is_runnable, id)
}

// Returns whether that changes the state of the row's department too.
inline fn RowScheduler.switch_member(edit self, row: Row, id: Id, is_runnable: Bool) -> Bool {
  proved require @is_ranked() and @is_row(row) and @is_member(id, row.department)
  proved require @is_runnable(id) != is_runnable
  claim @is_ranked() and has_same_use(old self, self)
  claim @standings().runnable == (old @standings()).runnable.with_item_at(id, is_runnable)
  claim result == not (old @standings()).has_runnable_sibling(id)

  if is_runnable { @join(row, id) } else { @leave(row, id) }
}

// Gives `use` the root's row. If it's short its size is a constant, so loops over it are unrolled.
inline fn RowScheduler.with_top_row<R>(edit self, use: fn(edit RowScheduler, Row) -> R) -> R {
  top = Row { ..@row(root), first_member: root + 1, start: 0 }
  if top.size == 3 {
    use(edit self, top.of_size(3))
  } else if top.size == 2 {
    use(edit self, top.of_size(2))
  } else if top.size == 1 {
    use(edit self, top.of_size(1))
  } else {
    use(edit self, top)
  }
}

// Gives each tick to the most deserving clerk, and takes it off their countdown, until this many
// have been run or a countdown ends. Returns the last clerk, and the ticks that weren't run.
pub inline fn RowScheduler.run(
  edit self,
  ticks: Natural,
  edit countdowns: [Natural],
) -> (Id, Natural) {
  require ticks > 0, countdowns.size == @nodes.size
  proved require @is_sound() and @standings().has_runnable_clerk()
  proved require @standings().has_work_for(countdowns)
  claim @is_sound() and @standings().runnable == (old @standings()).runnable
  claim is_leaf(@tree, result.0) and @standings().runnable[result.0]
  claim every id in 0..countdowns.size {
    id == result.0 or (countdowns[id] > 0) == ((old countdowns)[id] > 0)
  }

  // Each tick came off one clerk's countdown, and they deserved it and paid for it.
  claim fairness.is_fair_run(
    old @standings(),
    @standings().uses,
    fairness.growth(countdowns, old countdowns),
    @charge,
  )
  claim fairness.growth(countdowns, old countdowns).sum() == ticks - result.1 and result.1 < ticks
  claim countdowns[result.0] < (old countdowns)[result.0]

  proof fairness.work_shows_at_the_top(@standings())
  @with_top_row((edit scheduler, top) => scheduler.run_turns(top, ticks, edit countdowns))
}

inline fn RowScheduler.run_turns(
  edit self,
  top: Row,
  ticks: Natural,
  edit countdowns: [Natural],
) -> (Id, Natural) {
  proved require @is_sound() and @is_row(top) and top.department == root
  proved require @standings().has_runnable_member(root)
    and @standings().has_work_for(countdowns)
    and ticks > 0
  claim @is_sound() and @standings().runnable == (old @standings()).runnable
  claim is_leaf(@tree, result.0) and @is_runnable(result.0)
  claim every id in 0..countdowns.size {
    id == result.0 or (countdowns[id] > 0) == ((old countdowns)[id] > 0)
  }

  claim fairness.is_fair_run(
    old @standings(),
    @standings().uses,
    fairness.growth(countdowns, old countdowns),
    @charge,
  )
  claim fairness.growth(countdowns, old countdowns).sum() == ticks - result.1 and result.1 < ticks
  claim countdowns[result.0] < (old countdowns)[result.0]

  proof fairness.no_run_is_fair(@standings(), fairness.growth(countdowns, countdowns), @charge)
  var ticks_left = ticks
  loop {
    invariant @is_sound() and @standings().runnable == (old @standings()).runnable
    invariant 0 < ticks_left <= ticks
    invariant fairness.is_fair_run(
      old @standings(),
      @standings().uses,
      fairness.growth(countdowns, old countdowns),
      @charge,
    )
    invariant fairness.growth(countdowns, old countdowns).sum() == ticks - ticks_left
    invariant every id in 0..countdowns.size { countdowns[id] <= (old countdowns)[id] }
    invariant every id in 0..countdowns.size { (countdowns[id] > 0) == ((old countdowns)[id] > 0) }

    spec (before, so_far) = (@standings(), fairness.growth(countdowns, old countdowns))
    (clerk, turn) = @run_turn(top, ticks_left, countdowns)
    ticks_left -= turn
    countdowns[clerk] -= turn
    proof fairness.turn_is_fair(
      old @standings(),
      before,
      @standings(),
      so_far,
      fairness.growth(countdowns, old countdowns),
      clerk,
      turn,
      @charge,
    )
    if countdowns[clerk] == 0 or ticks_left == 0 { return (clerk, ticks_left) }
  }
}

// Charges the most deserving clerk for one tick, or for more if they're sure to get those too.
inline fn RowScheduler.run_turn(
  edit self,
  top: Row,
  ticks: Natural,
  countdowns: [Natural],
) -> (Id, Natural) {
  spec before = old @standings()

  proved require @is_sound() and @is_row(top) and top.department == root
  proved require @standings().has_work_for(countdowns)
    and @standings().has_runnable_member(root)
    and ticks > 0
  claim @is_sound() and @standings().runnable == before.runnable and 0 < result.1 <= ticks
  claim is_leaf(@tree, result.0) and @is_runnable(result.0)

  // The clerk is the most deserving at every level, for each tick of the turn, and pays for it.
  claim before.is_next(result.0) and before.path_leads_for(result.0, result.1, @charge)
  claim fairness.charges(before, @standings(), result.0, result.1, @charge)

  var id = @first(top), turn: Natural = 1, weight = @weight
  var estimate = (@nodes[id].amount + weight).mul_high(@nodes[id].rate)
  prove @standings() == before

  // A longer turn is only worth looking for if this member would be first again.
  if estimate < u64(@blocks[top.start][1]) {
    turn = @longest_turn(top, ticks, countdowns)
    weight *= u64(turn)
    estimate = (@nodes[id].amount + weight).mul_high(@nodes[id].rate)
  }

  prove turn > 0 and weight == turn * @weight and before.is_sure_of(turn, @charge)
  @add_weight(top, id, weight, estimate, proof_only(turn))
  id = @charge_below(id, weight, proof_only(turn), proof_only(before))
  (id, turn)
}

// Goes down from an account that's been charged, charging the first member of each row in turn.
inline fn RowScheduler.charge_below(
  edit self,
  start: Id,
  weight: u64,
  ticks: ProofOnly<Int>,
  before: ProofOnly<Standings>,
) -> Id {
  proved require @is_ranked() and ticks > 0 and weight == ticks * @weight
  proved require fairness.is_charging(before, @standings(), start, ticks, @charge)
  claim @is_ranked() and fairness.is_charging(before, @standings(), result, ticks, @charge)
  claim is_leaf(@tree, result)

  var id = start
  loop {
    invariant @is_ranked() and fairness.is_charging(before, @standings(), id, ticks, @charge)

    proof leaves_have_no_rows(self, id)
    spec (above, midway) = (id, @standings())
    row = @row(id)
    if row.size == 1 {
      id = @charge_first(row.of_size(1), weight, ticks)
    } else if row.size == 0 {
      return id
    } else {
      id = @charge_first(row, weight, ticks)
    }

    proof fairness.charge_descends(before, midway, @standings(), above, id, ticks, @charge)
  }
}

// Returns a number of ticks in which the first member of each row, from here down, stays first.
inline fn RowScheduler.longest_turn(
  self,
  top: Row,
  ticks: Natural,
  countdowns: [Natural],
) -> Natural {
  proved require @is_all_keyed() and @is_converted() and @standings().is_consistent()
  proved require @is_row(top) and top.department == root and @standings().has_runnable_member(root)
  proved require @standings().has_work_for(countdowns) and ticks > 0
  claim 0 < result <= ticks and @standings().is_sure_of(result, @charge)

  var row = top, turn = ticks
  loop {
    invariant @is_row(row)
      and @standings().has_runnable_member(row.department)
      and 0 < turn <= ticks
    invariant turn == 1 or @standings().path_leads_for(row.department, turn, @charge)

    (id, lead) = @lead_of_first(row)
    turn = min(turn, lead)
    prove turn == 1 or @standings().path_leads_for(id, turn, @charge)
    proof leaves_have_no_rows(self, id)
    row = @row(id)
    if row.size == 0 {
      proof fairness.sure_of_the_leader(@standings(), id, min(turn, countdowns[id]), @charge)
      return min(turn, countdowns[id])
    }
  }
}

// Returns the member at the front of a row, and the ticks for which it's sure to lead, or else 1.
inline fn RowScheduler.lead_of_first(self, row: Row) -> (Id, Natural) {
  proved require @is_all_keyed() and @is_converted()
  proved require @is_row(row) and @standings().has_runnable_member(row.department)
  claim @is_member(result.0, row.department) and @is_runnable(result.0) and result.1 > 0
  claim result.1 == 1 or @standings().leads_for(result.0, result.1, @charge)

  proof read_front(self, row.department)
  (first, second) = (@blocks[row.start][0], @blocks[row.start][1])
  id = row.member(first)

  // The first has to stay clear of a tie, even with the bits that its seat hides.
  lead = max(Int(second) - Int(first) - 3 * (Int(row.seat_mask) + 1), 0)
  stride = u32(@weight.mul_high(@nodes[id].rate) + 1)
  ticks = Int(u32(lead) / stride) + 1
  proof if ticks > 1 { front_leads(self, row.department, ticks, stride) }
  (id, ticks)
}

inline fn RowScheduler.charge_first(edit self, row: Row, weight: u64, ticks: ProofOnly<Int>) -> Id {
  spec before = old @standings()

  proved require @is_ranked() and @is_row(row) and @standings().has_runnable_member(row.department)
  proved require ticks > 0 and weight == ticks * @weight
  claim @is_ranked() and @is_member(result, row.department)
  claim before.leads_with(result, before.uses[result])
  claim @standings() == before.with_charge(result, ticks, @charge)

  id = @first(row)
  prove @standings() == before
  @add_weight(row, id, weight, (@nodes[id].amount + weight).mul_high(@nodes[id].rate), ticks)
  id
}

// Returns the most deserving member of a row, whose key is then at its front.
inline fn RowScheduler.first(edit self, row: Row) -> Id {
  proved require @is_ranked() and @is_row(row) and @standings().has_runnable_member(row.department)
  claim @nodes == old @nodes and @keys == old @keys and @is_at_front(result, row.department)
  claim (old @standings()).leads_with(result, (old @standings()).uses[result])

  proof read_front(self, row.department)
  var first = @blocks[row.start][0]
  spec is_tie = row.is_too_close(first, @blocks[row.start][1])
  proof if not is_tie {
    front_leads(self, row.department, 1, 1)
    prove @standings().leads_with(
      row.member(first),
      decay.charged(@standings().uses[row.member(first)], 0, @charge),
    )
  }

  if row.is_too_close(first, @blocks[row.start][1]) { first = @break_tie(row.department) }

  row.member(first)
}

// Adds to the use of a row's first member, and moves it back to the place for its new estimate.
inline fn RowScheduler.add_weight(
  edit self,
  row: Row,
  id: Id,
  weight: u64,
  estimate: u64,
  ticks: ProofOnly<Int>,
) {
  proved require @is_all_keyed() and @is_converted() and @is_row(row)
  proved require @is_at_front(id, row.department) and ticks > 0 and weight == ticks * @weight
  proved require estimate == (@nodes[id].amount + weight) * @nodes[id].rate / (1 << 64)
  claim @is_ranked() and @standings() == (old @standings()).with_charge(id, ticks, @charge)

  proof weight_is_charge(@nodes[id], @unrounded[id], ticks, @charge)
  prove weight == ticks * @charge.weight * magnification and weight > 0
  @nodes[id].amount += weight
  prove @is_keyed_but_for(id) and @has_scaled_rate(id)
  prove @exact_use(id) == decay.charged((old self).exact_use(id), ticks, @charge)
  spec charged = @standings()
  prove charged == (old @standings()).with_charge(id, ticks, @charge)
  if estimate > highest_estimate {
    @rescale(row.department, id)
  } else {
    @replace_first_key(row, id, row.key(id, estimate))
  }

  prove @standings() == charged
}

// Adds a member to a row, and returns whether the row was empty.
inline fn RowScheduler.join(edit self, row: Row, id: Id) -> Bool {
  proved require @is_ranked() and @is_row(row) and @is_member(id, row.department)
  proved require not @is_runnable(id)
  claim @is_ranked() and has_same_use(old self, self)
  claim @standings().runnable == (old @standings()).runnable.with_item_at(id, true)
  claim result == not (old @standings()).has_runnable_sibling(id)

  proof read_front(self, row.department)
  was_empty = @blocks[row.start][0] == no_key
  if @nodes[id].epoch != @epoch { @convert(id) }

  @nodes[id].rate = @nodes[id].full_rate >> (@nodes[row.department].shift & 63)
  prove @is_ranked() and @has_scaled_rate(id) and has_same_use(old self, self)
  estimate = @nodes[id].estimate()
  if estimate > highest_estimate {
    @rescale(row.department, id)
  } else {
    @add_key(row, id, row.key(id, estimate))
  }

  was_empty
}

// Removes a member from a row, and returns whether it was alone there.
inline fn RowScheduler.leave(edit self, row: Row, id: Id) -> Bool {
  proved require @is_ranked() and @is_row(row) and @is_member(id, row.department)
  proved require @is_runnable(id)
  claim @is_ranked() and has_same_use(old self, self)
  claim @standings().runnable == (old @standings()).runnable.with_item_at(id, false)
  claim result == not (old @standings()).has_runnable_sibling(id)

  proof read_front(self, row.department)
  was_alone = @blocks[row.start][1] == no_key
  prove @is_keyed(id)
  @remove_key(row, id, row.key(id, @nodes[id].estimate()))
  was_alone
}

inline fn RowScheduler.add_key(edit self, row: Row, id: Id, key: Key) {
  proved require @is_row(row) and @could_have(id, key, row.department) and not @is_runnable(id)
  proved require @out_of_order == no_department
  claim @keys == (old @keys).with_item_at(id, key)

  rows.add(edit @blocks[row.start..row.end()], key)
  @keys = proof_only(@keys.with_item_at(id, key))
  proof key_was_added(old self, row.department, @blocks, id, key)
}

inline fn RowScheduler.remove_key(edit self, row: Row, id: Id, key: Key) {
  proved require @is_row(row) and @is_member(id, row.department) and @is_runnable(id)
  proved require @out_of_order == no_department and key == @keys[id]
  claim @keys == (old @keys).with_item_at(id, no_key)

  rows.remove(edit @blocks[row.start..row.end()], key)
  @keys = proof_only(@keys.with_item_at(id, no_key))
  proof key_was_removed(old self, row.department, @blocks, id)
}

inline fn RowScheduler.replace_first_key(edit self, row: Row, id: Id, key: Key) {
  proved require @is_row(row) and @could_have(id, key, row.department)
  proved require @is_at_front(id, row.department)
  claim @keys == (old @keys).with_item_at(id, key) and @out_of_order == no_department

  rows.replace_first(edit @blocks[row.start..row.end()], key)
  @keys = proof_only(@keys.with_item_at(id, key))
  @out_of_order = proof_only(no_department)
  proof first_key_was_replaced(old self, row.department, @blocks, id, key)
}

// Moves the key of the member that really goes first to the front of a row, and returns it.
simd fn RowScheduler.break_tie(edit self, department: Id) -> Key {
  proved require @is_ranked()
    and @has_row(department)
    and @standings().has_runnable_member(department)
  claim @is_at_front(@owner_of(result, department), department)
  claim (old self).is_leading_key(result, department)

  row = @row(department)
  best = @exact_first(row)
  proof is_sorted_row(self, department)
  rows.move_to_front(edit @blocks[row.start..row.end()], best)
  @out_of_order = proof_only(department)
  proof key_was_moved(old self, department, @blocks, best)
  best
}

fn RowScheduler.exact_first(self, row: Row) -> Key {
  proved require @is_ranked() and @is_row(row) and @standings().has_runnable_member(row.department)
  claim @is_key_in(result, row.department) and @is_leading_key(result, row.department)

  proof read_front(self, row.department)
  proof read_row(self, row.department)
  least = @blocks[row.start][0]
  var best = least, place: Size = 1
  while place < row.size * block_size {
    invariant place > 0 and @leads_up_to(best, row.department, place)
    invariant best <= @key_in(row.department, place - 1) < no_key

    key = @key_at(row, place)
    if key == no_key or not row.is_too_close(least, key) { break }

    spec (id, rival) = (@owner_of(key, row.department), @owner_of(best, row.department))
    prove key > best and @is_key_in(key, row.department)
    if @goes_before(row.member(key), row.member(best)) {
      prove every earlier in 0..place {
        @is_ahead(id, @owner_of(@key_in(row.department, earlier), row.department))
      } by {
        is_ahead_in_turn(
          self,
          id,
          rival,
          @owner_of(@key_in(row.department, earlier), row.department),
        )
      }

      best = key
    }

    place += 1
  }

  proof far_keys_are_behind(self, best, row.department, place)
  best
}

// Compares two runnable siblings exactly, given that the first has the higher key.
inline fn RowScheduler.goes_before(self, a: Id, b: Id) -> Bool {
  proved require @are_rivals(a, b) and @keys[a] > @keys[b]
  claim result == @is_ahead(a, b) and result != @is_ahead(b, a)

  (node, rival) = (@nodes[a], @nodes[b])
  are_exact = node.is_exact() and rival.is_exact()
  proof if are_exact { exact_amounts_order_uses(self, a, b) }

  // This is the usual kind of tie. Equal amounts are already in the order of their seats.
  if are_exact and node.shares == rival.shares and node.amount >= rival.amount { return false }

  order = if are_exact {
    i128(node.amount) * rival.shares - i128(rival.amount) * node.shares
  } else {
    @compare_unrounded(a, b)
  }

  order < 0 or (order == 0 and a < b)
}

fn RowScheduler.compare_unrounded(self, a: Id, b: Id) -> i128 {
  decay.compare_per_share(@use_of(a), @nodes[a].shares, @use_of(b), @nodes[b].shares)
}

// Brings a department's runnable members into the units of this epoch, and returns them.
fn RowScheduler.convert_members(edit self, department: Id) -> List<Id> {
  proved require @has_row(department) and @out_of_order == no_department and @is_all_keyed()
  claim @out_of_order == no_department and @is_all_keyed() and has_same_use(old self, self)
  claim (old self).lists_runnable(result, department)
  claim every id in 1..@nodes.size {
    @is_runnable(id) == (old self).is_runnable(id)
      and @nodes[id].epoch == (if result.has(id) { @epoch } else { (old @nodes)[id].epoch })
      and (@is_runnable(id) or id == department or @nodes[id] == (old @nodes)[id])
  }

  members = @runnable_members(department)
  for done, id in members {
    invariant has_same_use(old self, self) and @is_keyed_outside(department)
    invariant every converted in members[..done] { @nodes[converted].epoch == @epoch }
    invariant every other in 1..@nodes.size {
      members.has(other) or @nodes[other] == (old @nodes)[other]
    }

    @convert(id)
  }

  @rank(department, members)
  members
}

fn RowScheduler.convert(edit self, id: Id) {
  claim has_same_use(old self, self) and id < @nodes.size and @nodes[id].epoch == @epoch
  claim @nodes[id].rate == (old @nodes)[id].rate and @nodes[id].shift == (old @nodes)[id].shift
  claim @nodes == (old @nodes).with_item_at(id, @nodes[id])

  use = @use_of(id)
  @unrounded[id] = use
  edit node = @nodes[id]
  node.amount = u64(use.amount_in(@epoch)) * magnification
  (node.rounded, node.epoch) = (node.amount, @epoch)
}

// Makes room in a row for a member whose estimate is too high for its scale.
fn RowScheduler.rescale(edit self, department: Id, id: Id) {
  proved require @is_member(id, department)
    and @is_keyed_but_for(id)
    and @is_in_order_outside(department)
  claim @out_of_order == no_department
    and @is_all_keyed()
    and only_reranks(old self, self, department)
  claim every other in 1..@nodes.size {
    @is_runnable(other) == (other == id or (old self).is_runnable(other))
  }

  var members = @runnable_members(department)
  if not members.has(id) { members.push(id) }
  @rank(department, members)
}

// Fills a row afresh, at the finest scale at which these members fit.
simd fn RowScheduler.rank(edit self, department: Id, members: [Id]) {
  proved require @has_row(department)
    and @is_keyed_outside(department)
    and @is_in_order_outside(department)
  proved require are_distinct(members) and every id in members { @is_member(id, department) }
  claim @out_of_order == no_department
    and @is_all_keyed()
    and only_reranks(old self, self, department)
  claim every id in 1..@nodes.size {
    if @is_member(id, department) { @is_runnable(id) == members.has(id) }
  }

  shift = @shift_for(members)
  row = @row(department)
  @clear(row)
  @nodes[department].shift = shift
  for done, id in members {
    invariant @out_of_order == no_department
      and @is_all_keyed()
      and @nodes[department].shift == shift
    invariant only_reranks(old self, self, department)
    invariant every other in 1..@nodes.size {
      if @is_member(other, department) { @is_runnable(other) == members[..done].has(other) }
    }

    @nodes[id].rate = @nodes[id].full_rate >> shift
    proof scaling_shrinks(@nodes[id].amount, @nodes[id].full_rate, shift)
    @add_key(row, id, row.key(id, @nodes[id].estimate()))
  }
}

inline fn RowScheduler.shift_for(self, members: [Id]) -> u8 {
  claim result < 64 and every id in members {
    id < @nodes.size
      and @nodes[id].amount.mul_high(@nodes[id].full_rate) >> result <= highest_estimate
  }

  var highest: u64 = 0, shift: u8 = 0
  for id in members {
    highest = max(highest, @nodes[id].amount.mul_high(@nodes[id].full_rate))
  }

  while highest >> shift > highest_estimate { shift += 1 }
  prove every id in members { @nodes[id].amount.mul_high(@nodes[id].full_rate) <= highest }
  prove every lower: u64 {
    if lower <= highest { lower >> shift <= highest >> shift }
  }

  shift
}

inline fn RowScheduler.clear(edit self, row: Row) {
  proved require @is_row(row) and @is_in_order_outside(row.department)
  claim @out_of_order == no_department
  claim every id, key in @keys {
    key == if @is_member(id, row.department) { no_key } else { (old @keys)[id] }
  }

  spec keys = range_list(0, @keys.size)
    .map(id => if @is_member(id, row.department) { no_key } else { @keys[id] })
  spec node = @plan[row.department]
  @blocks[row.start..row.end()].fill(rows.empty_block)
  @keys = proof_only(keys)
  @out_of_order = proof_only(no_department)
  proof rows.empty_holds_none(node.blocks_in(@blocks), node.keys_in(keys), node.seat_mask)
  proof close_row(old self, row.department, @blocks, keys, no_department)
}

fn RowScheduler.runnable_members(self, department: Id) -> List<Id> {
  proved require @has_row(department)
  claim @lists_runnable(result, department)

  proof read_row(self, department)
  row = @row(department)
  var members = List<Id>()
  for place in 0..row.size * block_size {
    invariant members.size == place and every at, id in members {
      @key_in(department, at) != no_key and id == @owner_of(@key_in(department, at), department)
    }

    key = @key_at(row, place)
    if key == no_key { break }
    members.push(row.member(key))
  }

  members
}

inline fn RowScheduler.key_at(self, row: Row, place: Size) -> Key {
  proved require @is_row(row) and place < row.size * block_size
  claim result == @key_in(row.department, place)

  @blocks[row.start + place / block_size][place % block_size]
}

inline fn RowScheduler.row(self, department: Id) -> Row {
  node = @nodes[department]
  Row {
    department,
    first_member: node.first_member,
    start: node.first_block,
    size: node.block_count,
    seat_mask: node.seat_mask,
  }
}

// True if it's been charged since its amount was rounded.
inline fn Node.is_exact(self) -> Bool { @amount != @rounded }

inline fn Node.estimate(self) -> u64 { @amount.mul_high(@rate) }

inline fn seat_mask_for(block_count: Size) -> Key {
  Key((block_size << (block_count - 1).bit_width()) - 1)
}

// Returns the same row, given the size that it's known to have.
inline fn Row.of_size(self, size: Size) -> Row {
  Row { ..self, size, seat_mask: seat_mask_for(size) }
}

inline fn Row.end(self) -> Size { @start + @size }

inline fn Row.key(self, member: Id, estimate: u64) -> Key {
  proved require is_mask(@seat_mask) and 0 <= member - @first_member <= @seat_mask
  proved require estimate <= highest_estimate
  claim result == key_of(estimate, member - @first_member, @seat_mask)
  claim result != no_key and Int(result & @seat_mask) == member - @first_member

  proof key_in_bits(Key(estimate), Key(member - @first_member), @seat_mask)
  (Key(estimate) & ~@seat_mask) | Key(member - @first_member)
}

inline fn Row.seat(self, key: Key) -> Size { Int(key & @seat_mask) }

inline fn Row.member(self, key: Key) -> Id { @first_member + @seat(key) }

// Rounding leaves an estimate short by less than the span of the seats, and a seat hides as much
// again. So keys that differ by twice that span are in the right order.
inline fn Row.is_too_close(self, key: Key, higher: Key) -> Bool {
  Int(higher) - Int(key) < 2 * (Int(@seat_mask) + 1)
}
