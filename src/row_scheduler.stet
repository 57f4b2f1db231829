// Makes the same choices as src/heap_scheduler.stet, many times faster, for the trees that suit it.
//
// Each department keeps its runnable members in a sorted row. A member's key is an estimate of its
// use per share, scaled to fit 32 bits, with its seat in place of the lowest bits. Keys that are
// too close to call are settled by comparing the exact uses.
//
// When an epoch begins the runnable accounts are converted to its units, so a tick doesn't have to
// ask. An idle account is left alone until it wakes.
part row_turns, row_upkeep, proofs/layout, proofs/state, proofs/order

import ./decay { Charge, HalfLife, Use }
import ./fairness { Standings, is_leaf }
import ./numbers { Natural }
import ./rows { Block, Key, block_size, no_key }
import ./tree { Id, Tree, root }

// In a longer row, a heap is faster when many keys are too close to call.
const most_members = 128

// This leaves a clear gap below `no_key`.
const highest_estimate: u64 = (1 << 32) - 4 * most_members

// Amounts are kept multiplied by this, so that an estimate can be finer than one unit of use.
const magnification: u64 = most_members / 2

// That keeps a magnified amount under 2^63.
const longest_half_life = 1 << 35

// An account. It fills one cache line.
data Node {
  amount: u64 = 0,  // Its use in the units of `epoch`, magnified.
  epoch: Natural = 0,
  rounded: u64 = 0,    // What `amount` was when it was converted to them.
  full_rate: u64 = 0,  // Inversely proportional to its shares.
  rate: u64 = 0,       // While it's runnable, `full_rate` at the scale of its department's row.
  shares: u32,
  parent: u32,
  first_member: u32 = 0,
  first_block: u32 = 0,
  block_count: u16 = 0,  // A clerk has none.
  seat_mask: u16 = 0,
  member_count: u8 = 0,
  shift: u8 = 0,  // Its members' rates are halved this many times, so that their estimates fit.
}

// Where a department's row is, and how to read its keys.
data Row { department: Id, first_member: Id, start: Size, size: Size, seat_mask: Key }

pub type RowScheduler {
  pub readonly half_life: HalfLife,
  epoch: Natural = 0,
  weight: u64 = decay.one_tick * magnification,
  // The tick at which `set_time` is next needed.
  pub readonly next_change: Natural = 0,
  nodes: List<Node>,
  // Each account's use before it was converted, which is the exact one until it's charged again.
  unrounded: List<Use>,
  blocks: List<Block>,
  pub readonly held: List<Bool>,
  // The held departments that have runnable members, who can't be reached from the root's row.
  held_departments: Set<Id> = Set(),
  tree: ProofOnly<Tree>,
  // The nodes as they were made. Later ones are compared with these, so nothing is proved twice.
  plan: ProofOnly<List<Node>>,
  // Each account's key in its department's row, or `no_key` if it's idle.
  keys: ProofOnly<List<Key>>,
  // The department, if any, that has just settled a tie and not yet requeued the winner.
  out_of_order: ProofOnly<Int> = proof_only(no_department),
  // What `epoch` and `weight` stand for.
  pub readonly charge: ProofOnly<Charge> = proof_only(Charge { weight: decay.one_tick, epoch: 0 }),
}
  claim is_laid_out(@tree, @plan, @plan.size, @blocks.size) and @blocks.size > 0
  claim @nodes.size == @plan.size and every id, node in @nodes { node.is_placed_as(@plan[id]) }
  claim @unrounded.size == @plan.size and @keys.size == @plan.size and @held.size == @plan.size
  claim every id in @held_departments { root < id < @plan.size and @plan[id].block_count > 0 }
  claim every id, node in @nodes { node.is_rounded_from(@unrounded[id]) and node.shift < 64 }
  claim rows_hold(@plan, @blocks, @keys, @out_of_order)
  claim @epoch == @charge.epoch and @weight == @charge.weight * magnification

pub spec fn RowScheduler.standings(self) -> Standings {
  ids = range_list(0, @nodes.size)
  Standings {
    tree: @tree,
    uses: ids.map(id => @nodes[id].exact_use(@unrounded[id])),
    runnable: ids.map(id => @is_runnable(id)),
    held: @held,
  }
}

// What each public method needs and keeps. Their helpers break it for a while, so unlike the claims
// above it can't go on the type.
pub spec fn RowScheduler.is_sound(self) -> Bool {
  @is_ranked() and @standings().is_consistent() and lists_held(@standings(), @held_departments)
}

spec fn lists_held(standings: Standings, departments: Set<Id>) -> Bool {
  every id in 1..standings.uses.size {
    departments.has(id) == (standings.held[id] and standings.has_runnable_member(id))
  }
}

// Returns none unless siblings have consecutive ids and fit in a row, and a half-life has a tick
// for each account, which pays for converting it, without being too long.
pub fn RowScheduler.new(tree: Tree, half_life: HalfLife) -> RowScheduler? {
  claim if result is some(scheduler) {
    scheduler.is_sound()
      and scheduler.standings().tree == tree
      and scheduler.standings().is_fresh()
      and scheduler.half_life == half_life
      and scheduler.next_change == 0
  }

  accounts = tree.accounts
  if not (accounts.size <= half_life <= longest_half_life) { return none }

  var nodes =
    accounts.map(account => Node { shares: u32(account.shares), parent: u32(account.parent) })
  var first: Id = 1, block_count: Size = 0
  while first < accounts.size {
    invariant first <= accounts.size and (first == 1) == (block_count == 0)
    invariant is_laid_out(tree, nodes, first, block_count)
    invariant every node in nodes { node.is_unused() }

    parent = accounts[first].parent
    rest = accounts[first..]
    count = rest.find_where(account => account.parent != parent) else rest.size
    if count > most_members or nodes[parent].block_count > 0 { return none }

    size = count.ceil_div(block_size)
    set_rates(edit nodes[first..first + count], seat_mask_for(size))

    edit department = nodes[parent]
    department.first_member = u32(first)
    department.member_count = u8(count)
    department.first_block = u32(block_count)
    department.block_count = u16(size)
    department.seat_mask = u16(seat_mask_for(size))
    first += count
    block_count += size
  }

  if block_count == 0 { return none }

  blocks = List.filled(block_count, rows.empty_block)
  spec keys = range_list(0, nodes.size).map(_ => no_key)
  prove every node in nodes {
    node.block_count == 0 or row_holds(node, blocks, keys, false)
  } by {
    rows.empty_holds_none(node.blocks_in(blocks), node.keys_in(keys), node.seat_mask)
  }

  RowScheduler {
    half_life,
    tree: proof_only(tree),
    plan: proof_only(nodes),
    keys: proof_only(keys),
    nodes,
    unrounded: List.filled(accounts.size, Use.new()),
    blocks,
    held: List.filled(accounts.size, false),
  }
}

// Gives siblings the highest rates that their row allows.
fn set_rates(edit members: [Node], seat_mask: Key) {
  claim every seat, member in members {
    member == Node { ..(old members)[seat], full_rate: member.full_rate }
      and is_slow_enough(member.full_rate, seat_mask)
  }

  claim every a in members {
    every b in members { is_in_ratio(a.full_rate, a.shares, b.full_rate, b.shares) }
  }

  least_shares = members.min_by(member => member.shares)?.shares else panic("it has members")

  // At this rate one unit of use, which is the most that's rounded off, is half the seats' span.
  highest_rate = i128(u64.max_value()) * (seat_mask + 1) / 2 / magnification
  scale = highest_rate * least_shares
  for seat in 0..members.size {
    invariant every member in members[..seat] {
      member.full_rate * member.shares <= scale < (member.full_rate + 1) * member.shares
        and member.full_rate <= highest_rate
    }

    members[seat].full_rate = u64(scale / members[seat].shares)
  }
}

pub inline fn RowScheduler.has_runnable(self) -> Bool {
  proved require @is_sound()
  claim result == @standings().has_runnable_clerk()

  proof read_front(self, root)
  proof fairness.work_shows_at_the_top(@standings())
  @blocks[0][0] != no_key
}

pub fn RowScheduler.use_of(self, id: Id) -> Use {
  claim id < @nodes.size and result.exact() == @standings().uses[id]

  node = @nodes[id]
  if node.is_exact() {
    Use.of(Int(node.amount / magnification), node.epoch)
  } else {
    @unrounded[id]
  }
}

// Sets what the ticks from this one until `next_change` weigh.
pub fn RowScheduler.set_time(edit self, tick: Natural) {
  proved require @is_sound()
  claim @is_sound() and @standings() == old @standings()
  claim @next_change > tick and decay.is_steady(tick, @next_change, @half_life, @charge)

  // An idle account isn't touched, even if it's held.
  claim every id in 1..@nodes.size {
    @is_runnable(id) or @standings().has_runnable_member(id) or @nodes[id] == (old @nodes)[id]
  }

  proof runnable_accounts_have_runnable_parents(self)
  charge = Charge.at(tick, @half_life)
  is_new_epoch = replace(edit @epoch, charge.epoch) != charge.epoch
  @weight = u64(charge.weight) * magnification
  @charge = proof_only(charge)
  @next_change = decay.next_change(tick, @half_life)
  if not is_new_epoch { return }

  var pending = @held_departments.keys()
  pending.push(root)
  while pending.pop() is some(department) {
    invariant @out_of_order == no_department and @is_all_keyed()
    invariant has_same_use(old self, self) and @charge == charge
    invariant every id in 1..@nodes.size { @is_runnable(id) == (old self).is_runnable(id) }
    invariant every id in pending {
      @has_row(id) and (id == root or @is_runnable(id) or @held_departments.has(id))
    }

    invariant every id in 1..@nodes.size {
      @is_runnable(id) or @held_departments.has(id) or @nodes[id] == (old @nodes)[id]
    }

    // Each account that's still in the old units is below a department that's pending.
    invariant every id in 1..@nodes.size {
      parent = Int(@plan[id].parent)
      if @is_runnable(id) and @nodes[id].epoch != @epoch {
        pending.has(parent) or (@is_runnable(parent) and @nodes[parent].epoch != @epoch)
      }
    }

    members = @convert_members(department)
    pending.extend(members.filter(id => @nodes[id].block_count > 0))
  }

  prove every id in 1..@nodes.size {
    if @is_runnable(id) { @nodes[id].epoch == @epoch }
  } by {
    conversion_reaches(self, id)
  }

  prove @standings() == old @standings()
}

// Makes an idle clerk runnable, along with the departments above them, up to the first who's held.
pub inline fn RowScheduler.wake(edit self, clerk: Id) {
  require clerk != root and @nodes[clerk].block_count == 0
  proved require @is_sound() and not (is_leaf(@tree, clerk) and @standings().runnable[clerk])
  claim @is_sound() and is_leaf(@tree, clerk)
  claim fairness.switches(old @standings(), @standings(), clerk, not @held[clerk])

  // Everyone comes back with the use that they left with.
  claim @standings().uses == (old @standings()).uses

  if not @held[clerk] { @switch(clerk, true) }
}

// Makes a runnable clerk idle, along with the departments that have nobody else to run.
pub inline fn RowScheduler.stop(edit self, clerk: Id) {
  proved require @is_sound() and is_leaf(@tree, clerk) and @standings().runnable[clerk]
  claim @is_sound() and fairness.switches(old @standings(), @standings(), clerk, false)

  // Stopping erases nobody's use.
  claim @standings().uses == (old @standings()).uses

  @switch(clerk, false)
}

// Holds an account that isn't held, or releases one that is. Nobody below it is touched.
pub simd fn RowScheduler.set_held(edit self, account: Id, is_held: Bool, has_task: Bool) {
  require account != root and @held[account] != is_held
  proved require @is_sound() and (is_leaf(@tree, account) or not has_task)
  proved require @standings().is_runnable_clerk(account) == (has_task and is_held)
  claim @is_sound()
    and fairness.sets_hold(old @standings(), @standings(), account, is_held, has_task)

  proof leaves_have_no_rows(self, account)
  row = @row(account)
  proof if row.size > 0 { read_front(self, account) }
  has_work = if row.size == 0 { has_task } else { @blocks[row.start][0] != no_key }
  @held[account] = is_held
  if not has_work { return }

  if row.size > 0 { list_if(edit @held_departments, account, is_held) }
  @switch(account, not is_held)
}

fn list_if(edit departments: Set<Id>, id: Id, is_listed: Bool) {
  if is_listed { _ = departments.add(id) } else { _ = departments.swap_remove(id) }
}

// Changes an account's state, and then that of each department above it that it affects.
inline fn RowScheduler.switch(edit self, account: Id, is_runnable: Bool) {
  proved require @is_ranked() and lists_held(@standings(), @held_departments)
  proved require fairness.is_switching(@standings(), @standings(), account, is_runnable, account)
  claim @is_sound() and has_same_use(old self, self)
  claim fairness.switches(old @standings(), @standings(), account, is_runnable)

  var id = account
  while Int(@nodes[id].parent) != root {
    invariant @is_ranked() and has_same_use(old self, self)
    invariant lists_held(@standings(), @held_departments)
    invariant fairness.is_switching(old @standings(), @standings(), account, is_runnable, id)

    row = @row(Int(@nodes[id].parent))
    spec before = @standings()
    spreads = if row.size == 1 {
      @switch_member(row.of_size(1), id, is_runnable)
    } else {
      @switch_member(row, id, is_runnable)
    }

    proof fairness.switch_climbs(old @standings(), before, @standings(), account, is_runnable, id)
    proof fairness.switch_shows_above(before, @standings(), id, is_runnable)
    if not spreads { return }
    if @held[row.department] {
      return list_if(edit @held_departments, row.department, is_runnable)
    }

    id = row.department
  }

  spec before = @standings()
  _ = @with_top_row((edit scheduler, top) => scheduler.switch_member(top, id, is_runnable))
  proof fairness.switch_climbs(old @standings(), before, @standings(), account, is_runnable, id)
  proof fairness.switch_shows_above(before, @standings(), id, is_runnable)
}

// Returns whether that changes the state of the row's department too.
inline fn RowScheduler.switch_member(edit self, row: Row, id: Id, is_runnable: Bool) -> Bool {
  proved require @is_ranked() and @is_row(row) and @is_member(id, row.department)
  proved require @is_runnable(id) != is_runnable
  claim @is_ranked() and has_same_use(old self, self)
  claim @standings().runnable == (old @standings()).runnable.with_item_at(id, is_runnable)
  claim result == not (old @standings()).has_runnable_sibling(id)

  if is_runnable { @join(row, id) } else { @leave(row, id) }
}

// Gives `use` the root's row. If it's short its size is a constant, so loops over it are unrolled.
inline fn RowScheduler.with_top_row<R>(edit self, use: fn(edit RowScheduler, Row) -> R) -> R {
  top = Row { ..@row(root), first_member: root + 1, start: 0 }
  if top.size == 3 {
    use(edit self, top.of_size(3))
  } else if top.size == 2 {
    use(edit self, top.of_size(2))
  } else if top.size == 1 {
    use(edit self, top.of_size(1))
  } else {
    use(edit self, top)
  }
}

// Gives each tick to the most deserving clerk, and takes it off their countdown, until this many
// have been run or a countdown ends. With `is_single_turn`, it stops when the first turn does.
// Returns the last clerk, and the ticks that weren't run.
pub inline fn RowScheduler.run_for(
  edit self,
  ticks: Natural,
  edit countdowns: [Natural],
  is_single_turn: Bool,
) -> (Id, Natural) {
  require ticks > 0, countdowns.size == @nodes.size
  proved require @is_sound() and @standings().has_runnable_clerk()
  proved require @standings().has_work_for(countdowns)
  claim @is_sound() and @standings().runnable == (old @standings()).runnable
  claim is_leaf(@tree, result.0) and @standings().runnable[result.0]
  claim every id in 0..countdowns.size {
    id == result.0 or (countdowns[id] > 0) == ((old countdowns)[id] > 0)
  }

  // Each tick came off one clerk's countdown, and they deserved it and paid for it.
  claim fairness.is_fair_run(
    old @standings(),
    @standings().uses,
    fairness.growth(countdowns, old countdowns),
    @charge,
  )
  claim fairness.growth(countdowns, old countdowns).sum() == ticks - result.1 and result.1 < ticks
  claim countdowns[result.0] < (old countdowns)[result.0]
  claim if is_single_turn {
    countdowns
      == (old countdowns).with_item_at(result.0, (old countdowns)[result.0] - (ticks - result.1))
  }

  proof fairness.work_shows_at_the_top(@standings())
  @with_top_row(
    (edit scheduler, top) => scheduler.repeat_turns(top, ticks, edit countdowns, is_single_turn)
  )
}

// Returns the clerk at the front of the rows. Only they can be next for more than one tick.
pub inline fn RowScheduler.front_clerk(self) -> Id {
  var row = @row(root)
  loop {
    id = row.member(@blocks[row.start][0])
    row = @row(id)
    if row.size == 0 { return id }
  }
}

inline fn RowScheduler.row(self, department: Id) -> Row {
  node = @nodes[department]
  Row {
    department,
    first_member: node.first_member,
    start: node.first_block,
    size: node.block_count,
    seat_mask: node.seat_mask,
  }
}

// True if it's been charged since its amount was rounded.
inline fn Node.is_exact(self) -> Bool { @amount != @rounded }

inline fn Node.estimate(self) -> u64 { @amount.mul_high(@rate) }

inline fn seat_mask_for(block_count: Size) -> Key {
  Key((block_size << (block_count - 1).bit_width()) - 1)
}

// Returns the same row, given the size that it's known to have.
inline fn Row.of_size(self, size: Size) -> Row {
  Row { ..self, size, seat_mask: seat_mask_for(size) }
}

inline fn Row.end(self) -> Size { @start + @size }

inline fn Row.key(self, member: Id, estimate: u64) -> Key {
  proved require is_mask(@seat_mask) and 0 <= member - @first_member <= @seat_mask
  proved require estimate <= highest_estimate
  claim result == key_of(estimate, member - @first_member, @seat_mask)
  claim result != no_key and Int(result & @seat_mask) == member - @first_member

  proof key_in_bits(Key(estimate), Key(member - @first_member), @seat_mask)
  (Key(estimate) & ~@seat_mask) | Key(member - @first_member)
}

inline fn Row.seat(self, key: Key) -> Size { Int(key & @seat_mask) }

inline fn Row.member(self, key: Key) -> Id { @first_member + @seat(key) }

// Rounding leaves an estimate short by less than the span of the seats, and a seat hides as much
// again. So keys that differ by twice that span are in the right order.
inline fn Row.is_too_close(self, key: Key, higher: Key) -> Bool {
  Int(higher) - Int(key) < 2 * (Int(@seat_mask) + 1)
}
