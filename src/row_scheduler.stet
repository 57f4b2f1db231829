// Makes the same choices as src/scheduler.stet, many times faster, for the trees that suit it.
//
// Each department keeps its runnable members in a sorted row. A member's key is an estimate of its
// use per share, scaled to fit 32 bits, with its seat in place of the lowest bits. Keys that are
// too close to call are settled by comparing the exact uses.
//
// When an epoch begins the runnable accounts are converted to its units, so a tick doesn't have to
// ask. An idle account is left alone until it wakes.
part proofs/layout

import ./decay { Charge, HalfLife, Natural, Use }
import ./rows { Block, Key, block_size, no_key }
import ./tree { Id, Tree, root }

// In a longer row, a heap is faster when many keys are too close to call.
const most_members = 128

// This leaves a clear gap below `no_key`.
const highest_estimate: u64 = (1 << 32) - 4 * most_members

// Amounts are kept multiplied by this, so that an estimate can be finer than one unit of use.
const magnification: u64 = most_members / 2

// That keeps a magnified amount under 2^63.
const longest_half_life = 1 << 35

// An account. It fills one cache line.
data Node {
  amount: u64 = 0,  // Its use in the units of `epoch`, magnified.
  epoch: Natural = 0,
  rounded: u64 = 0,    // What `amount` was when it was converted to them.
  full_rate: u64 = 0,  // Inversely proportional to its shares.
  rate: u64 = 0,       // While it's runnable, `full_rate` at the scale of its department's row.
  shares: u32,
  parent: u32,
  first_member: u32 = 0,
  first_block: u32 = 0,
  block_count: u16 = 0,  // A clerk has none.
  seat_mask: u16 = 0,
  member_count: u8 = 0,
  shift: u8 = 0,  // Its members' rates are halved this many times, so that their estimates fit.
}

// Where a department's row is, and how to read its keys.
data Row { department: Id, first_member: Id, start: Size, size: Size, seat_mask: Key }

pub type RowScheduler {
  half_life: HalfLife,
  epoch: Natural = 0,
  weight: u64 = 0,
  // The tick at which `set_time` is next needed.
  pub readonly next_change: Natural = 0,
  nodes: List<Node>,
  // Each account's use before it was converted, which is the exact one until it's charged again.
  unrounded: List<Use>,
  blocks: List<Block>,
  tree: ProofOnly<Tree>,
  // The nodes as they were made. Later ones are compared with these, so nothing is proved twice.
  plan: ProofOnly<List<Node>>,
}
  claim is_laid_out(@tree, @plan, @plan.size, @blocks.size) and @blocks.size > 0
  claim @nodes.size == @plan.size and every id, node in @nodes { node.is_placed_as(@plan[id]) }

// Returns none unless siblings have consecutive ids and fit in a row, and a half-life has a tick
// for each account, which pays for converting it, without being too long.
pub fn RowScheduler.new(tree: Tree, half_life: HalfLife) -> RowScheduler? {
  claim if result is some(scheduler) { scheduler.tree == tree }

  accounts = tree.accounts
  if not (accounts.size <= half_life <= longest_half_life) { return none }

  var nodes =
    accounts.map(account => Node { shares: u32(account.shares), parent: u32(account.parent) })
  var first: Id = 1, block_count: Size = 0
  while first < accounts.size {
    invariant first <= accounts.size and (first == 1) == (block_count == 0)
    invariant is_laid_out(tree, nodes, first, block_count)
    invariant every node in nodes { node.is_unused() }

    parent = accounts[first].parent
    rest = accounts[first..]
    count = rest.find_where(account => account.parent != parent) else rest.size
    if count > most_members or nodes[parent].block_count > 0 { return none }

    size = count.ceil_div(block_size)
    spec before = nodes
    set_rates(edit nodes[first..first + count], seat_mask_for(size))

    edit department = nodes[parent]
    department.first_member = u32(first)
    department.member_count = u8(count)
    department.first_block = u32(block_count)
    department.block_count = u16(size)
    department.seat_mask = u16(seat_mask_for(size))
    first += count
    block_count += size
  }

  if block_count == 0 { return none }

  RowScheduler {
    half_life,
    tree: proof_only(tree),
    plan: proof_only(nodes),
    nodes,
    unrounded: List.filled(accounts.size, Use.new()),
    blocks: List.filled(block_count, rows.empty_block),
  }
}

// Gives siblings the highest rates that their row allows.
fn set_rates(edit members: [Node], seat_mask: Key) {
  claim every seat, member in members {
    member == Node { ..(old members)[seat], full_rate: member.full_rate }
      and is_slow_enough(member.full_rate, seat_mask)
  }

  claim every a in members {
    every b in members { is_in_ratio(a.full_rate, a.shares, b.full_rate, b.shares) }
  }

  least_shares = members.min_by(member => member.shares)?.shares else panic("it has members")

  // At this rate one unit of use, which is the most that's rounded off, is half the seats' span.
  highest_rate = i128(u64.max_value()) * (seat_mask + 1) / 2 / magnification
  scale = highest_rate * least_shares
  for seat in 0..members.size {
    invariant every other, member in members {
      member == Node { ..(old members)[other], full_rate: member.full_rate }
    }

    invariant every member in members[..seat] {
      member.full_rate * member.shares <= scale < (member.full_rate + 1) * member.shares
        and member.full_rate <= highest_rate
    }

    members[seat].full_rate = u64(scale / members[seat].shares)
  }
}

pub inline fn RowScheduler.has_runnable(self) -> Bool { @blocks[0][0] != no_key }

pub fn RowScheduler.use_of(self, id: Id) -> Use {
  node = @nodes[id]
  if node.is_exact() {
    Use.of(Int(node.amount / magnification), node.epoch)
  } else {
    @unrounded[id]
  }
}

// Sets what the ticks from this one until `next_change` weigh.
pub fn RowScheduler.set_time(edit self, tick: Natural) {
  charge = Charge.at(tick, @half_life)
  @weight = u64(charge.weight) * magnification
  @next_change = decay.next_change(tick, @half_life)
  if charge.epoch == @epoch { return }

  @epoch = charge.epoch
  var pending: List<Id> = [root]
  while pending.pop() is some(department) {
    members = @runnable_members(department)
    for id in members {
      @convert(id)
      if @nodes[id].block_count > 0 { pending.push(id) }
    }

    @rank(department, members)
  }
}

// Makes an idle clerk runnable, along with the departments above them.
pub inline fn RowScheduler.wake(edit self, clerk: Id) {
  @climb(clerk, (edit scheduler, row, id) => scheduler.join(row, id))
}

// Makes a runnable clerk idle, along with the departments that have nobody else to run.
pub inline fn RowScheduler.stop(edit self, clerk: Id) {
  @climb(clerk, (edit scheduler, row, id) => scheduler.leave(row, id))
}

// Makes a change to a clerk, and then to each department above them, while it returns true.
inline fn RowScheduler.climb(edit self, clerk: Id, change: fn(edit RowScheduler, Row, Id) -> Bool) {
  var id = clerk
  while Int(@nodes[id].parent) != root {
    row = @row(Int(@nodes[id].parent))
    spreads = if row.size == 1 {
      change(edit self, row.of_size(1), id)
    } else {
      change(edit self, row, id)
    }

    if not spreads { return }
    id = row.department
  }

  _ = @with_top_row((edit scheduler, top) => change(edit scheduler, top, id))
}

// Gives `use` the root's row. If it's short its size is a constant, so loops over it are unrolled.
inline fn RowScheduler.with_top_row<R>(edit self, use: fn(edit RowScheduler, Row) -> R) -> R {
  top = Row { ..@row(root), first_member: root + 1, start: 0 }
  if top.size == 3 {
    use(edit self, top.of_size(3))
  } else if top.size == 2 {
    use(edit self, top.of_size(2))
  } else if top.size == 1 {
    use(edit self, top.of_size(1))
  } else {
    use(edit self, top)
  }
}

// Gives each tick to the most deserving clerk, and takes it off their countdown, until this many
// have been run or a countdown ends. Returns the last clerk, and the ticks that weren't run.
pub inline fn RowScheduler.run(
  edit self,
  ticks: Natural,
  edit countdowns: [Natural],
) -> (Id, Natural) {
  require ticks > 0, countdowns.size == @nodes.size

  @with_top_row((edit scheduler, top) => {
    var ticks_left = ticks
    loop {
      (clerk, turn) = scheduler.run_turn(top, ticks_left, countdowns)
      ticks_left -= turn
      countdowns[clerk] -= turn
      if countdowns[clerk] == 0 or ticks_left == 0 { return (clerk, ticks_left) }
    }
  })
}

// Charges the most deserving clerk for one tick, or for more if they're sure to get those too.
inline fn RowScheduler.run_turn(
  edit self,
  top: Row,
  ticks: Natural,
  countdowns: [Natural],
) -> (Id, Natural) {
  var id = @first(top), turn: Natural = 1, weight = @weight
  var estimate = (@nodes[id].amount + weight).mul_high(@nodes[id].rate)

  // A longer turn is only worth looking for if this member would be first again.
  if estimate < u64(@blocks[top.start][1]) {
    turn = @longest_turn(top, ticks, countdowns)
    weight *= u64(turn)
    estimate = (@nodes[id].amount + weight).mul_high(@nodes[id].rate)
  }

  @nodes[id].amount += weight
  @requeue_first(top, id, estimate)
  loop {
    row = @row(id)
    if row.size == 1 {
      id = @charge_first(row.of_size(1), weight)
    } else if row.size == 0 {
      return (id, turn)
    } else {
      id = @charge_first(row, weight)
    }
  }
}

// Returns a number of ticks in which the first member of each row, from here down, stays first.
inline fn RowScheduler.longest_turn(
  self,
  top: Row,
  ticks: Natural,
  countdowns: [Natural],
) -> Natural {
  var row = top, turn = ticks
  loop {
    (first, second) = (@blocks[row.start][0], @blocks[row.start][1])
    id = row.member(first)

    // The first has to stay clear of a tie, even with the bits that its seat hides.
    lead = max(Int(second) - Int(first) - 3 * (Int(row.seat_mask) + 1), 0)
    stride = u32(@weight.mul_high(@nodes[id].rate) + 1)
    turn = min(turn, Int(u32(lead) / stride) + 1)
    row = @row(id)
    if row.size == 0 { return min(turn, countdowns[id]) }
  }
}

inline fn RowScheduler.charge_first(edit self, row: Row, weight: u64) -> Id {
  id = @first(row)
  @nodes[id].amount += weight
  @requeue_first(row, id, @nodes[id].estimate())
  id
}

inline fn RowScheduler.first(edit self, row: Row) -> Id {
  var first = @blocks[row.start][0]
  if row.is_too_close(first, @blocks[row.start][1]) { first = @break_tie(row.department) }

  row.member(first)
}

inline fn RowScheduler.requeue_first(edit self, row: Row, id: Id, estimate: u64) {
  if estimate > highest_estimate {
    @rescale(row.department, id)
  } else {
    rows.replace_first(edit @blocks[row.start..row.end()], row.key(id, estimate))
  }
}

// Adds a member to a row, and returns whether the row was empty.
inline fn RowScheduler.join(edit self, row: Row, id: Id) -> Bool {
  if @nodes[id].epoch != @epoch { @convert(id) }

  @nodes[id].rate = @nodes[id].full_rate >> (@nodes[row.department].shift & 63)
  estimate = @nodes[id].estimate()
  was_empty = @blocks[row.start][0] == no_key
  if estimate > highest_estimate {
    @rescale(row.department, id)
  } else {
    rows.add(edit @blocks[row.start..row.end()], row.key(id, estimate))
  }

  was_empty
}

// Removes a member from a row, and returns whether it was alone there.
inline fn RowScheduler.leave(edit self, row: Row, id: Id) -> Bool {
  was_alone = @blocks[row.start][1] == no_key
  rows.remove(edit @blocks[row.start..row.end()], row.key(id, @nodes[id].estimate()))
  was_alone
}

// Moves the key of the member that really goes first to the front of a row, and returns it.
simd fn RowScheduler.break_tie(edit self, department: Id) -> Key {
  row = @row(department)
  best = @exact_first(row)
  rows.move_to_front(edit @blocks[row.start..row.end()], best)
  best
}

fn RowScheduler.exact_first(self, row: Row) -> Key {
  least = @blocks[row.start][0]
  members = @nodes[row.first_member..]
  var best = least, rival = members[row.seat(least)]
  for block in @blocks[row.start..row.end()] {
    for key in block {
      if not row.is_too_close(least, key) { return best }

      node = members[row.seat(key)]
      are_exact = node.is_exact() and rival.is_exact()

      // This is the usual kind of tie. Equal amounts are already in the order of their seats.
      if are_exact and node.shares == rival.shares and node.amount >= rival.amount { continue }

      order = if are_exact {
        i128(node.amount) * rival.shares - i128(rival.amount) * node.shares
      } else {
        @compare_unrounded(row.member(key), row.member(best))
      }

      if order < 0 or (order == 0 and row.seat(key) < row.seat(best)) {
        (best, rival) = (key, node)
      }
    }
  }

  best
}

fn RowScheduler.compare_unrounded(self, a: Id, b: Id) -> i128 {
  decay.compare_per_share(@use_of(a), @nodes[a].shares, @use_of(b), @nodes[b].shares)
}

fn RowScheduler.convert(edit self, id: Id) {
  use = @use_of(id)
  @unrounded[id] = use
  edit node = @nodes[id]
  node.amount = u64(use.amount_in(@epoch)) * magnification
  (node.rounded, node.epoch) = (node.amount, @epoch)
}

// Makes room in a row for a member whose estimate is too high for its scale.
fn RowScheduler.rescale(edit self, department: Id, id: Id) {
  var members = @runnable_members(department)
  members.push_unique(id)
  @rank(department, members)
}

// Fills a row afresh, at the finest scale at which these members fit.
simd fn RowScheduler.rank(edit self, department: Id, members: [Id]) {
  var highest: u64 = 0, shift: u8 = 0
  for id in members {
    highest = max(highest, @nodes[id].amount.mul_high(@nodes[id].full_rate))
  }

  while highest >> shift > highest_estimate { shift += 1 }

  @nodes[department].shift = shift
  row = @row(department)
  edit blocks = @blocks[row.start..row.end()]
  blocks.fill(rows.empty_block)
  for id in members {
    @nodes[id].rate = @nodes[id].full_rate >> shift
    rows.add(edit blocks, row.key(id, @nodes[id].estimate()))
  }
}

fn RowScheduler.runnable_members(self, department: Id) -> List<Id> {
  row = @row(department)
  var members = List<Id>()
  for block in @blocks[row.start..row.end()] {
    for key in block {
      if key == no_key { return members }
      members.push(row.member(key))
    }
  }

  members
}

inline fn RowScheduler.row(self, department: Id) -> Row {
  node = @nodes[department]
  Row {
    department,
    first_member: node.first_member,
    start: node.first_block,
    size: node.block_count,
    seat_mask: node.seat_mask,
  }
}

// True if it's been charged since its amount was rounded.
inline fn Node.is_exact(self) -> Bool { @amount != @rounded }

inline fn Node.estimate(self) -> u64 { @amount.mul_high(@rate) }

inline fn seat_mask_for(block_count: Size) -> Key {
  Key((block_size << (block_count - 1).bit_width()) - 1)
}

// Returns the same row, given the size that it's known to have.
inline fn Row.of_size(self, size: Size) -> Row {
  Row { ..self, size, seat_mask: seat_mask_for(size) }
}

inline fn Row.end(self) -> Size { @start + @size }

inline fn Row.key(self, member: Id, estimate: u64) -> Key {
  (Key(estimate) & ~@seat_mask) | Key(member - @first_member)
}

inline fn Row.seat(self, key: Key) -> Size { Int(key & @seat_mask) }

inline fn Row.member(self, key: Key) -> Id { @first_member + @seat(key) }

// Rounding leaves an estimate short by less than the span of the seats, and a seat hides as much
// again. So keys that differ by twice that span are in the right order.
inline fn Row.is_too_close(self, key: Key, higher: Key) -> Bool {
  Int(higher) - Int(key) < 2 * (Int(@seat_mask) + 1)
}
