// Makes the same choices as src/scheduler.stet, many times faster, for the trees that suit it.
//
// Each department keeps its runnable members in a sorted row. A member's key is its use per share,
// scaled to fit 32 bits, with its seat in place of the lowest bits. That's only an estimate, so
// keys that are too close to call are settled by comparing the exact uses.
//
// When an epoch begins the runnable accounts are converted to its units, so a tick doesn't have to
// ask. An idle account is left alone until it wakes.
import hint
import ./decay { Charge, HalfLife, Natural, Use }
import ./rows { Block, Key, block_size, no_key }
import ./tree { Id, Shares, Tree, root }

// In a longer row, a heap is faster when many keys are too close to call.
const most_members = 256

// This leaves a clear gap below `no_key`.
const highest_estimate: u64 = (1 << 32) - 4 * most_members

// What's needed of an account on every tick, wake and stop.
data Node {
  amount: u64 = 0,  // Its use, in the units of `epoch`.
  epoch: Natural = 0,
  rate: u64 = 0,       // While it's runnable, its estimate is `amount * rate / 2^64`.
  full_rate: u64 = 0,  // The rate before its department's `shift`.
  parent: u32,
  first_member: u32 = 0,
  first_block: u32 = 0,
  block_count: u32 = 0,  // A clerk has none.
  seat_mask: Key = 0,
  shift: u32 = 0,
  spare: u64 = 0,
}

// Converting an amount to a later epoch rounds it, and an account isn't ranked by the rounded
// amount until it has been charged again. So this keeps the use that was converted, and what it
// came to.
data Exact { shares: Shares, carried: Use = Use.new(), rounded: u64 = 0 }

pub type RowScheduler {
  half_life: HalfLife,
  epoch: Natural = 0,
  weight: u64 = 0,
  // The tick at which `set_time` is next needed.
  pub readonly next_change: Natural = 0,
  nodes: List<Node>,
  exact: List<Exact>,
  blocks: List<Block>,
}

// Returns none unless siblings have consecutive ids and fit in a row, and a half-life has a tick
// for each account, which pays for converting it.
pub fn RowScheduler.new(tree: Tree, half_life: HalfLife) -> RowScheduler? {
  accounts = tree.accounts
  if half_life < accounts.size { return none }

  var nodes = accounts.map(account => Node { parent: u32(account.parent) })
  var first = 1, block_count = 0
  for members in accounts[1..].chunks_by(account => account.parent) {
    if members.size > most_members or nodes[members[0].parent].block_count > 0 { return none }

    least_shares = members.min_by(member => member.shares)?.shares else panic("it has members")
    for seat, member in members {
      nodes[first + seat].full_rate = u64(i128(u64.max_value()) * least_shares / member.shares)
    }

    edit department = nodes[members[0].parent]
    department.first_member = u32(first)
    department.first_block = u32(block_count)
    department.block_count = u32(members.size.ceil_div(block_size))
    department.seat_mask = Key((1 << max(members.size - 1, 3).bit_width()) - 1)
    first += members.size
    block_count += department.block_count
  }

  if block_count == 0 { return none }

  RowScheduler {
    half_life,
    nodes,
    exact: accounts.map(account => Exact { shares: account.shares }),
    blocks: List.filled(block_count, rows.empty_block),
  }
}

pub inline fn RowScheduler.has_runnable(self) -> Bool { @blocks[0][0] != no_key }

pub fn RowScheduler.use_of(self, id: Id) -> Use {
  node = @nodes[id]
  if node.amount == @exact[id].rounded {
    @exact[id].carried
  } else {
    Use.of(Int(node.amount), node.epoch)
  }
}

// Sets what the ticks from this one until `next_change` weigh.
pub fn RowScheduler.set_time(edit self, tick: Natural) {
  charge = Charge.at(tick, @half_life)
  @weight = u64(charge.weight)
  @next_change = decay.next_change(tick, @half_life)
  if charge.epoch == @epoch { return }

  @epoch = charge.epoch
  var pending: List<Id> = [root]
  while pending.pop() is some(department) {
    members = @runnable_members(department)
    for id in members {
      @convert(id)
      if @nodes[id].block_count > 0 { pending.push(id) }
    }

    @rank(department, members)
  }
}

// Makes an idle clerk runnable, along with the departments above them.
pub inline fn RowScheduler.wake(edit self, clerk: Id) {
  var id = clerk, joins = true
  while id != root {
    if @nodes[id].epoch != @epoch {
      hint.cold_path()
      @convert(id)
    }

    parent = Int(@nodes[id].parent)
    department = @nodes[parent]
    @nodes[id].rate = @nodes[id].full_rate >> (department.shift & 63)
    estimate = @nodes[id].estimate()
    was_idle = @blocks[Int(department.first_block)][0] == no_key
    if estimate > highest_estimate {
      hint.cold_path()
      @rank(parent, @runnable_members(parent) + [id])
    } else {
      rows.add(
        edit @blocks[department.row_start()..department.row_end()],
        department.key(id, estimate) | unless(joins),
      )
    }

    joins = joins & was_idle
    id = parent
  }
}

// Makes a runnable clerk idle, along with the departments that have nobody else to run.
pub inline fn RowScheduler.stop(edit self, clerk: Id) {
  var id = clerk, leaves = true
  while id != root {
    node = @nodes[id]
    department = @nodes[Int(node.parent)]
    edit row = @blocks[department.row_start()..department.row_end()]
    is_alone = row[0][1] == no_key
    rows.remove(edit row, department.key(id, node.estimate()) | unless(leaves))
    leaves = leaves & is_alone
    id = Int(node.parent)
  }
}

// Gives a tick to the most deserving clerk, and returns their id.
pub inline fn RowScheduler.run_tick(edit self) -> Id {
  var id = @charge_first(root)
  while @nodes[id].block_count > 0 { id = @charge_first(id) }
  id
}

inline fn RowScheduler.charge_first(edit self, parent: Id) -> Id {
  department = @nodes[parent]
  if department.is_too_close(
    @blocks[department.row_start()][0],
    @blocks[department.row_start()][1],
  ) {
    hint.cold_path()
    @break_tie(parent)
  }

  id = department.member(@blocks[department.row_start()][0])
  @nodes[id].amount += @weight
  estimate = @nodes[id].estimate()
  if estimate > highest_estimate {
    hint.cold_path()
    @rank(parent, @runnable_members(parent))
  } else {
    rows.replace_first(
      edit @blocks[department.row_start()..department.row_end()],
      department.key(id, estimate),
    )
  }

  id
}

// Returns `no_key` unless the condition holds, as bits to set in a key.
inline fn unless(condition: Bool) -> Key { Key(Int(condition)) -% 1 }

inline fn Node.estimate(self) -> u64 { @amount.mul_high(@rate) }

inline fn Node.row_start(self) -> Size { Int(@first_block) }

inline fn Node.row_end(self) -> Size { Int(@first_block) + Int(@block_count) }

inline fn Node.key(self, member: Id, estimate: u64) -> Key {
  (Key(estimate) & ~@seat_mask) | Key.wrap(member - Int(@first_member))
}

inline fn Node.member(self, key: Key) -> Id { Int(@first_member) + Int(key & @seat_mask) }

// An estimate is short by less than 3, and a seat hides at least 2 of its bits. So keys that differ
// by twice the span of the seats are in the right order.
inline fn Node.is_too_close(self, key: Key, higher: Key) -> Bool {
  Int(higher) - Int(key) <= 2 * Int(@seat_mask) + 1
}

// Moves the key of the member that really goes first to the front of a row.
fn RowScheduler.break_tie(edit self, parent: Id) {
  department = @nodes[parent]
  row = @blocks[department.row_start()..department.row_end()]
  least = row[0][0]
  var best_place: Size = 0, best = department.member(least)
  for place in 1..row.size * block_size {
    key = rows.key_at(row, place)
    if not department.is_too_close(least, key) { break }

    id = department.member(key)
    order =
      decay.compare_per_share(@use_of(id), @exact[id].shares, @use_of(best), @exact[best].shares)
    if order < 0 or (order == 0 and id < best) { (best_place, best) = (place, id) }
  }

  edit places = @blocks[department.row_start()..department.row_end()]
  best_key = rows.key_at(places, best_place)
  for place in reverse 0..best_place {
    rows.set_key_at(edit places, place + 1, rows.key_at(places, place))
  }

  places[0][0] = best_key
}

fn RowScheduler.convert(edit self, id: Id) {
  carried = @use_of(id)
  rounded = u64(carried.amount_in(@epoch))
  (@exact[id].carried, @exact[id].rounded) = (carried, rounded)
  (@nodes[id].amount, @nodes[id].epoch) = (rounded, @epoch)
}

fn RowScheduler.runnable_members(self, parent: Id) -> List<Id> {
  department = @nodes[parent]
  var members = List<Id>()
  for block in @blocks[department.row_start()..department.row_end()] {
    for key in block {
      if key == no_key { return members }
      members.push(department.member(key))
    }
  }

  members
}

// Fills a row afresh, at the largest scale at which these members fit.
simd fn RowScheduler.rank(edit self, parent: Id, members: [Id]) {
  var highest: u64 = 0, shift: u32 = 0
  for id in members {
    highest = max(highest, @nodes[id].amount.mul_high(@nodes[id].full_rate))
  }

  while highest >> shift > highest_estimate { shift += 1 }

  @nodes[parent].shift = shift
  department = @nodes[parent]
  edit row = @blocks[department.row_start()..department.row_end()]
  row.fill(rows.empty_block)
  for id in members {
    @nodes[id].rate = @nodes[id].full_rate >> shift
    rows.add(edit row, department.key(id, @nodes[id].estimate()))
  }
}
