// What's true of the rows between one change and the next, and what follows from it.
part of row_scheduler

const no_department = -1

spec fn Node.exact_use(self, unrounded: Use) -> Int {
  if @amount != @rounded { @amount / magnification * pow2(@epoch) } else { unrounded.exact() }
}

// True if `rounded` is the unrounded use in the node's units, and only charges have been added.
spec fn Node.is_rounded_from(self, unrounded: Use) -> Bool {
  @amount % magnification == 0
    and @rounded <= @amount
    and @rounded == unrounded.exact() / pow2(@epoch) * magnification
}

spec fn Node.has_use_of(self, other: Node) -> Bool {
  @amount == other.amount and @epoch == other.epoch and @rounded == other.rounded
}

spec fn key_of(estimate: Int, seat: Int, seat_mask: Key) -> Int {
  opaque

  estimate - estimate % (seat_mask + 1) + seat
}

// True if each department's row holds its members' keys, in order but for one row's first.
spec fn rows_hold(plan: [Node], blocks: [Block], keys: [Key], out_of_order: Int) -> Bool {
  opaque

  every id, node in plan {
    if node.block_count > 0 { row_holds(node, blocks, keys, id == out_of_order) }
  }
}

spec fn row_holds(node: Node, blocks: [Block], keys: [Key], may_be_out_of_order: Bool) -> Bool {
  node.first_block + node.block_count <= blocks.size
    and node.first_member + node.member_count <= keys.size
    and rows.holds(node.blocks_in(blocks), node.keys_in(keys), node.seat_mask)
    and (may_be_out_of_order or rows.starts_with_least(node.blocks_in(blocks)))
}

spec fn Node.blocks_in(self, blocks: [Block]) -> [Block] {
  require @first_block + @block_count <= blocks.size

  blocks[@first_block..@first_block + @block_count]
}

spec fn Node.keys_in(self, keys: [Key]) -> [Key] {
  require @first_member + @member_count <= keys.size

  keys[@first_member..@first_member + @member_count]
}

spec fn RowScheduler.has_row(self, department: Int) -> Bool {
  0 <= department < @plan.size and @plan[department].block_count > 0
}

spec fn RowScheduler.is_row(self, row: Row) -> Bool {
  @plan.get(row.department) is some(node)
    and row.size > 0
    and (row.first_member, row.start, row.size)
      == (node.first_member, node.first_block, node.block_count)
    and row.seat_mask == node.seat_mask
}

spec fn RowScheduler.is_member(self, id: Int, department: Int) -> Bool {
  root < id < @plan.size and @plan[id].parent == department
}

spec fn RowScheduler.is_runnable(self, id: Int) -> Bool {
  root < id < @keys.size and @keys[id] != no_key
}

spec fn RowScheduler.has_scaled_rate(self, id: Int) -> Bool {
  root < id < @nodes.size
    and @nodes[id].rate == @nodes[id].full_rate >> @nodes[@plan[id].parent].shift
}

// True if an account is idle, or its key is what its amount gives at its row's scale.
spec fn RowScheduler.is_keyed(self, id: Int) -> Bool {
  if not @is_runnable(id) { return true }

  (department, estimate) = (@plan[@plan[id].parent], @nodes[id].amount.mul_high(@nodes[id].rate))
  @has_scaled_rate(id)
    and estimate <= highest_estimate
    and @keys[id] == key_of(estimate, id - department.first_member, department.seat_mask)
}

spec fn RowScheduler.is_all_keyed(self) -> Bool {
  every id in 1..@nodes.size { @is_keyed(id) }
}

spec fn RowScheduler.is_keyed_but_for(self, stale: Int) -> Bool {
  every id in 1..@nodes.size { id == stale or @is_keyed(id) }
}

spec fn RowScheduler.is_keyed_outside(self, department: Int) -> Bool {
  every id in 1..@nodes.size { @is_member(id, department) or @is_keyed(id) }
}

spec fn RowScheduler.is_in_order_outside(self, department: Int) -> Bool {
  @out_of_order == no_department or @out_of_order == department
}

spec fn RowScheduler.is_converted(self) -> Bool {
  every id in 1..@nodes.size {
    if @is_runnable(id) { @nodes[id].epoch == @epoch }
  }
}

// True if every row is in order and up to date.
spec fn RowScheduler.is_ranked(self) -> Bool {
  @out_of_order == no_department and @is_all_keyed() and @is_converted()
}

// True if only keys, rates and scales differ, and only in one department's row.
spec fn only_reranks(before: RowScheduler, after: RowScheduler, department: Int) -> Bool {
  after.plan == before.plan
    and after.tree == before.tree
    and after.unrounded == before.unrounded
    and after.charge == before.charge
    and every id, node in after.nodes {
      node.has_use_of(before.nodes[id])
        and (id == department or node.shift == before.nodes[id].shift)
        and (after.is_member(id, department) or after.keys[id] == before.keys[id])
        and (after.is_member(id, department) and after.is_runnable(id)
          or node.rate == before.nodes[id].rate)
    }
}

// True if these are the same accounts with the same use.
spec fn has_same_use(before: RowScheduler, after: RowScheduler) -> Bool {
  after.plan == before.plan
    and after.tree == before.tree
    and after.standings().uses == before.standings().uses
}

proof fn open_row(scheduler: RowScheduler, department: Int) {
  require scheduler.has_row(department)
  claim row_holds(
    scheduler.plan[department],
    scheduler.blocks,
    scheduler.keys,
    department == scheduler.out_of_order,
  )
}

// A change to one row leaves the others as they were.
proof fn close_row(
  before: RowScheduler,
  department: Int,
  blocks: [Block],
  keys: [Key],
  out_of_order: Int,
) {
  spec node = before.plan[department]

  require before.has_row(department), before.is_in_order_outside(department)
  require blocks.size == before.blocks.size, keys.size == before.keys.size
  require every at in 0..blocks.size {
    node.first_block <= at < node.first_block + node.block_count or blocks[at] == before.blocks[at]
  }

  require every id in 1..keys.size {
    before.is_member(id, department) or keys[id] == before.keys[id]
  }

  require row_holds(node, blocks, keys, department == out_of_order)

  claim rows_hold(before.plan, blocks, keys, out_of_order)

  prove every id, other in before.plan {
    if other.block_count > 0 and id != department { row_holds(other, blocks, keys, false) }
  } by {
    prove other.keys_in(keys) == other.keys_in(before.keys)
  }
}

// True if this key, from a department's row, is one that a member has.
spec fn RowScheduler.is_key_in(self, key: Key, department: Int) -> Bool {
  require @has_row(department)

  id = @owner_of(key, department)
  key != no_key and @is_member(id, department) and @keys[id] == key
}

spec fn RowScheduler.owner_of(self, key: Key, department: Int) -> Int {
  require @has_row(department)

  @plan[department].first_member + Int(key & Key(@plan[department].seat_mask))
}

spec fn RowScheduler.key_in(self, department: Int, place: Int) -> Key {
  require @has_row(department)

  rows.at(@plan[department].blocks_in(@blocks), place)
}

// What the first two keys of a row say of its department's members.
proof fn read_front(scheduler: RowScheduler, department: Int) {
  spec node = scheduler.plan[department]
  spec first = scheduler.blocks[node.first_block][0]
  spec second = scheduler.blocks[node.first_block][1]

  require scheduler.has_row(department)

  claim first == scheduler.key_in(department, 0) and second == scheduler.key_in(department, 1)
  claim (first != no_key) == scheduler.standings().has_runnable_member(department)
  claim first == no_key or scheduler.is_key_in(first, department)
  claim second == no_key or (scheduler.is_key_in(second, department) and second != first)
  claim department == scheduler.out_of_order or first <= second
  claim every id, key in scheduler.keys {
    if scheduler.is_member(id, department) and key != no_key {
      scheduler.owner_of(key, department) == id
        and first != no_key
        and (key == first or key >= second)
    }
  }

  open_row(scheduler, department)
  rows.read_front(node.blocks_in(scheduler.blocks), node.keys_in(scheduler.keys), node.seat_mask)
  if first != no_key {
    prove scheduler.standings().runnable[scheduler.owner_of(first, department)]
  }
}

// A row that's in order lists the runnable members, and any row does so after its first place.
proof fn read_row(scheduler: RowScheduler, department: Int) {
  spec node = scheduler.plan[department]
  spec places = node.block_count * block_size

  require scheduler.has_row(department)

  claim every place in 0..places {
    key = scheduler.key_in(department, place)
    key == no_key or scheduler.is_key_in(key, department)
  }

  claim every id, key in scheduler.keys {
    if scheduler.is_member(id, department) and key != no_key {
      scheduler.owner_of(key, department) == id
        and any place in 0..places { scheduler.key_in(department, place) == key }
    }
  }

  claim every later in 1..places {
    every earlier in 0..later {
      (a, b) = (scheduler.key_in(department, earlier), scheduler.key_in(department, later))
      b == no_key or (a != no_key and a != b and (a < b or department == scheduler.out_of_order))
    }
  }

  open_row(scheduler, department)
  prove every id, key in scheduler.keys {
    if scheduler.is_member(id, department) {
      key == node.keys_in(scheduler.keys)[id - node.first_member]
    }
  }
}

proof fn leaves_have_no_rows(scheduler: RowScheduler, id: Int) {
  require root < id < scheduler.plan.size
  claim is_leaf(scheduler.tree, id) == (scheduler.plan[id].block_count == 0)
}

// Halving a rate at least halves the estimate.
proof fn scaling_shrinks(amount: u64, rate: u64, shift: u8) {
  require shift < 64
  claim amount.mul_high(rate >> shift) <= amount.mul_high(rate) >> shift

  prove (rate >> shift) * (1 << shift) <= rate
  prove amount * (rate >> shift) * (1 << shift) <= amount * rate
  prove amount.mul_high(rate >> shift) * (1 << 64) <= amount * (rate >> shift)
  prove amount.mul_high(rate >> shift) * (1 << shift) <= amount.mul_high(rate)
}

spec fn are_distinct(ids: [Id]) -> Bool {
  every j in 0..ids.size {
    every i in 0..j { ids[i] != ids[j] }
  }
}

spec fn RowScheduler.lists_runnable(self, ids: [Id], department: Int) -> Bool {
  are_distinct(ids)
    and (every id in ids { @is_member(id, department) and @is_runnable(id) })
    and every id in 1..@nodes.size {
      if @is_member(id, department) and @is_runnable(id) { ids.has(id) }
    }
}

// True if this member's key is first in its row, and every other row is in order.
spec fn RowScheduler.is_at_front(self, id: Int, department: Int) -> Bool {
  @is_member(id, department)
    and @is_runnable(id)
    and @is_in_order_outside(department)
    and @blocks[@plan[department].first_block][0] == @keys[id]
}

spec fn RowScheduler.could_have(self, id: Int, key: Key, department: Int) -> Bool {
  @is_member(id, department) and key != no_key and @owner_of(key, department) == id
}

// True if no other department's blocks are different.
spec fn RowScheduler.differs_only_in(self, blocks: [Block], department: Int) -> Bool {
  @has_row(department) and blocks.size == @blocks.size and every at in 0..blocks.size {
    0 <= at - @plan[department].first_block < @plan[department].block_count
      or blocks[at] == @blocks[at]
  }
}

proof fn is_sorted_row(scheduler: RowScheduler, department: Int) {
  spec node = scheduler.plan[department]

  require scheduler.has_row(department), scheduler.out_of_order == no_department

  claim rows.is_sorted(node.blocks_in(scheduler.blocks))
}

proof fn key_was_added(before: RowScheduler, department: Int, blocks: [Block], id: Int, key: Key) {
  spec node = before.plan[department]

  require before.differs_only_in(blocks, department), before.out_of_order == no_department
  require before.could_have(id, key, department), not before.is_runnable(id)
  require rows.is_added(node.blocks_in(before.blocks), node.blocks_in(blocks), key)

  claim rows_hold(before.plan, blocks, before.keys.with_item_at(id, key), no_department)

  (keys, seat) = (node.keys_in(before.keys), id - node.first_member)
  rows.adding(
    node.blocks_in(before.blocks),
    node.blocks_in(blocks),
    keys,
    node.seat_mask,
    seat,
    key,
  )
  close_row(before, department, blocks, before.keys.with_item_at(id, key), no_department)
}

proof fn key_was_removed(before: RowScheduler, department: Int, blocks: [Block], id: Int) {
  spec node = before.plan[department]

  require before.differs_only_in(blocks, department), before.out_of_order == no_department
  require before.is_member(id, department), before.is_runnable(id)
  require rows.is_removed(node.blocks_in(before.blocks), node.blocks_in(blocks), before.keys[id])

  claim rows_hold(before.plan, blocks, before.keys.with_item_at(id, no_key), no_department)

  (keys, seat) = (node.keys_in(before.keys), id - node.first_member)
  rows.removing(node.blocks_in(before.blocks), node.blocks_in(blocks), keys, node.seat_mask, seat)
  close_row(before, department, blocks, before.keys.with_item_at(id, no_key), no_department)
}

proof fn first_key_was_replaced(
  before: RowScheduler,
  department: Int,
  blocks: [Block],
  id: Int,
  key: Key,
) {
  spec node = before.plan[department]

  require before.differs_only_in(blocks, department)
  require before.could_have(id, key, department), before.is_at_front(id, department)
  require rows.is_first_replaced(node.blocks_in(before.blocks), node.blocks_in(blocks), key)

  claim rows_hold(before.plan, blocks, before.keys.with_item_at(id, key), no_department)

  (keys, seat) = (node.keys_in(before.keys), id - node.first_member)
  rows.replacing_first(
    node.blocks_in(before.blocks),
    node.blocks_in(blocks),
    keys,
    node.seat_mask,
    seat,
    key,
  )
  close_row(before, department, blocks, before.keys.with_item_at(id, key), no_department)
}

proof fn key_was_moved(before: RowScheduler, department: Int, blocks: [Block], key: Key) {
  spec node = before.plan[department]

  require before.differs_only_in(blocks, department), before.out_of_order == no_department
  require before.is_key_in(key, department)
  require rows.is_moved_to_front(node.blocks_in(before.blocks), node.blocks_in(blocks), key)

  claim rows_hold(before.plan, blocks, before.keys, department)
    and blocks[node.first_block][0] == key

  (keys, seat) = (node.keys_in(before.keys), Int(key & Key(node.seat_mask)))
  rows.moving_to_front(
    node.blocks_in(before.blocks),
    node.blocks_in(blocks),
    keys,
    node.seat_mask,
    seat,
  )
  close_row(before, department, blocks, before.keys, department)
}

spec fn RowScheduler.has_runnable_parents(self) -> Bool {
  every id in 1..@nodes.size {
    if @is_runnable(id) and @plan[id].parent != root {
      @is_runnable(@plan[id].parent) or @held[@plan[id].parent]
    }
  }
}

proof fn runnable_accounts_have_runnable_parents(scheduler: RowScheduler) {
  require scheduler.is_sound()
  claim scheduler.has_runnable_parents()

  standings = scheduler.standings()
  prove every id in 1..scheduler.nodes.size {
    parent = scheduler.plan[id].parent
    if scheduler.is_runnable(id) and parent != root {
      scheduler.is_runnable(parent) or scheduler.held[parent]
    }
  } by {
    prove standings.runnable[id] and standings.has_runnable_member(scheduler.plan[id].parent)
  }
}

// If an account is only left in the old units when its department is, then none is.
proof fn conversion_reaches(scheduler: RowScheduler, id: Int) {
  spec nodes = scheduler.nodes

  require scheduler.is_runnable(id)
  require every other in 1..nodes.size {
    parent = scheduler.plan[other].parent
    if scheduler.is_runnable(other) and nodes[other].epoch != scheduler.epoch {
      scheduler.is_runnable(parent) and nodes[parent].epoch != scheduler.epoch
    }
  }

  decreases id

  claim nodes[id].epoch == scheduler.epoch

  if scheduler.is_runnable(scheduler.plan[id].parent) {
    conversion_reaches(scheduler, scheduler.plan[id].parent)
  }
}

proof fn key_in_bits(estimate: Key, seat: Key, seat_mask: Key) {
  require is_mask(seat_mask), seat <= seat_mask
  claim ((estimate & ~seat_mask) | seat) == key_of(estimate, seat, seat_mask)

  prove ((estimate & ~seat_mask) | seat) == estimate - (estimate & seat_mask) + seat by bits
}
