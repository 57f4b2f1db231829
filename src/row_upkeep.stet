// Keeps one department's row up to date, as its members are charged, come and go, or are converted.
part of row_scheduler

// Adds to the use of a row's first member, and moves it back to the place for its new estimate.
inline fn RowScheduler.add_weight(
  edit self,
  row: Row,
  id: Id,
  weight: u64,
  estimate: u64,
  ticks: ProofOnly<Int>,
) {
  proved require @is_all_keyed() and @is_converted() and @is_row(row)
  proved require @is_at_front(id, row.department) and ticks > 0 and weight == ticks * @weight
  proved require estimate == (@nodes[id].amount + weight) * @nodes[id].rate / (1 << 64)
  claim @is_ranked() and @standings() == (old @standings()).with_charge(id, ticks, @charge)

  proof weight_is_charge(@nodes[id], @unrounded[id], ticks, @charge)
  @nodes[id].amount += weight
  prove @is_keyed_but_for(id) and @has_scaled_rate(id)
  prove @exact_use(id) == decay.charged((old self).exact_use(id), ticks, @charge)
  spec charged = @standings()
  prove charged == (old @standings()).with_charge(id, ticks, @charge)
  if estimate > highest_estimate {
    @rescale(row.department, id)
  } else {
    @replace_first_key(row, id, row.key(id, estimate))
  }

  prove @standings() == charged
}

// Adds a member to a row, and returns whether the row was empty.
inline fn RowScheduler.join(edit self, row: Row, id: Id) -> Bool {
  proved require @is_ranked() and @is_row(row) and @is_member(id, row.department)
  proved require not @is_runnable(id)
  claim @is_ranked() and has_same_use(old self, self)
  claim @standings().runnable == (old @standings()).runnable.with_item_at(id, true)
  claim result == not (old @standings()).has_runnable_sibling(id)

  proof read_front(self, row.department)
  was_empty = @blocks[row.start][0] == no_key
  if @nodes[id].epoch != @epoch { @convert(id) }

  @nodes[id].rate = @nodes[id].full_rate >> (@nodes[row.department].shift & 63)
  prove @is_ranked() and @has_scaled_rate(id) and has_same_use(old self, self)
  estimate = @nodes[id].estimate()
  if estimate > highest_estimate {
    @rescale(row.department, id)
  } else {
    @add_key(row, id, row.key(id, estimate))
  }

  was_empty
}

// Removes a member from a row, and returns whether it was alone there.
inline fn RowScheduler.leave(edit self, row: Row, id: Id) -> Bool {
  proved require @is_ranked() and @is_row(row) and @is_member(id, row.department)
  proved require @is_runnable(id)
  claim @is_ranked() and has_same_use(old self, self)
  claim @standings().runnable == (old @standings()).runnable.with_item_at(id, false)
  claim result == not (old @standings()).has_runnable_sibling(id)

  proof read_front(self, row.department)
  was_alone = @blocks[row.start][1] == no_key
  @remove_key(row, id, row.key(id, @nodes[id].estimate()))
  was_alone
}

inline fn RowScheduler.add_key(edit self, row: Row, id: Id, key: Key) {
  proved require @is_row(row) and @could_have(id, key, row.department) and not @is_runnable(id)
  proved require @out_of_order == no_department
  claim @keys == (old @keys).with_item_at(id, key)

  rows.add(edit @blocks[row.start..row.end()], key)
  @keys = proof_only(@keys.with_item_at(id, key))
  proof key_was_added(old self, row.department, @blocks, id, key)
}

inline fn RowScheduler.remove_key(edit self, row: Row, id: Id, key: Key) {
  proved require @is_row(row) and @is_member(id, row.department) and @is_runnable(id)
  proved require @out_of_order == no_department and key == @keys[id]
  claim @keys == (old @keys).with_item_at(id, no_key)

  rows.remove(edit @blocks[row.start..row.end()], key)
  @keys = proof_only(@keys.with_item_at(id, no_key))
  proof key_was_removed(old self, row.department, @blocks, id)
}

inline fn RowScheduler.replace_first_key(edit self, row: Row, id: Id, key: Key) {
  proved require @is_row(row) and @could_have(id, key, row.department)
  proved require @is_at_front(id, row.department)
  claim @keys == (old @keys).with_item_at(id, key) and @out_of_order == no_department

  rows.replace_first(edit @blocks[row.start..row.end()], key)
  @keys = proof_only(@keys.with_item_at(id, key))
  @out_of_order = proof_only(no_department)
  proof first_key_was_replaced(old self, row.department, @blocks, id, key)
}

// Brings a department's runnable members into the units of this epoch, and returns them.
fn RowScheduler.convert_members(edit self, department: Id) -> List<Id> {
  proved require @has_row(department) and @out_of_order == no_department and @is_all_keyed()
  claim @out_of_order == no_department and @is_all_keyed() and has_same_use(old self, self)
  claim (old self).lists_runnable(result, department)
  claim every id in 1..@nodes.size {
    @is_runnable(id) == (old self).is_runnable(id)
      and @nodes[id].epoch == (if result.has(id) { @epoch } else { (old @nodes)[id].epoch })
      and (@is_runnable(id) or id == department or @nodes[id] == (old @nodes)[id])
  }

  members = @runnable_members(department)
  for done, id in members {
    invariant every converted in members[..done] { @nodes[converted].epoch == @epoch }
    invariant every other in 1..@nodes.size {
      members.has(other) or @nodes[other] == (old @nodes)[other]
    }

    @convert(id)
  }

  @rank(department, members)
  members
}

fn RowScheduler.convert(edit self, id: Id) {
  claim has_same_use(old self, self) and id < @nodes.size and @nodes[id].epoch == @epoch
  claim @nodes[id].rate == (old @nodes)[id].rate and @nodes[id].shift == (old @nodes)[id].shift
  claim @nodes == (old @nodes).with_item_at(id, @nodes[id])

  use = @use_of(id)
  @unrounded[id] = use
  edit node = @nodes[id]
  node.amount = u64(use.amount_in(@epoch)) * magnification
  (node.rounded, node.epoch) = (node.amount, @epoch)
}

// Makes room in a row for a member whose estimate is too high for its scale.
fn RowScheduler.rescale(edit self, department: Id, id: Id) {
  proved require @is_member(id, department)
    and @is_keyed_but_for(id)
    and @is_in_order_outside(department)
  claim @out_of_order == no_department
    and @is_all_keyed()
    and only_reranks(old self, self, department)
  claim every other in 1..@nodes.size {
    @is_runnable(other) == (other == id or (old self).is_runnable(other))
  }

  var members = @runnable_members(department)
  if not members.has(id) { members.push(id) }
  @rank(department, members)
}

// Fills a row afresh, at the finest scale at which these members fit.
simd fn RowScheduler.rank(edit self, department: Id, members: [Id]) {
  proved require @has_row(department)
    and @is_keyed_outside(department)
    and @is_in_order_outside(department)
  proved require are_distinct(members) and every id in members { @is_member(id, department) }
  claim @out_of_order == no_department
    and @is_all_keyed()
    and only_reranks(old self, self, department)
  claim every id in 1..@nodes.size {
    if @is_member(id, department) { @is_runnable(id) == members.has(id) }
  }

  shift = @shift_for(members)
  row = @row(department)
  @clear(row)
  @nodes[department].shift = shift
  for done, id in members {
    invariant @out_of_order == no_department
      and @is_all_keyed()
      and @nodes[department].shift == shift
    invariant every other in 1..@nodes.size {
      if @is_member(other, department) { @is_runnable(other) == members[..done].has(other) }
    }

    @nodes[id].rate = @nodes[id].full_rate >> shift
    proof scaling_shrinks(@nodes[id].amount, @nodes[id].full_rate, shift)
    @add_key(row, id, row.key(id, @nodes[id].estimate()))
  }
}

inline fn RowScheduler.shift_for(self, members: [Id]) -> u8 {
  claim result < 64 and every id in members {
    id < @nodes.size
      and @nodes[id].amount.mul_high(@nodes[id].full_rate) >> result <= highest_estimate
  }

  var highest: u64 = 0, shift: u8 = 0
  for id in members {
    highest = max(highest, @nodes[id].amount.mul_high(@nodes[id].full_rate))
  }

  while highest >> shift > highest_estimate { shift += 1 }
  prove every id in members { @nodes[id].amount.mul_high(@nodes[id].full_rate) <= highest }

  shift
}

inline fn RowScheduler.clear(edit self, row: Row) {
  proved require @is_row(row) and @is_in_order_outside(row.department)
  claim @out_of_order == no_department
  claim every id, key in @keys {
    key == if @is_member(id, row.department) { no_key } else { (old @keys)[id] }
  }

  spec keys = range_list(0, @keys.size)
    .map(id => if @is_member(id, row.department) { no_key } else { @keys[id] })
  spec node = @plan[row.department]
  @blocks[row.start..row.end()].fill(rows.empty_block)
  @keys = proof_only(keys)
  @out_of_order = proof_only(no_department)
  proof rows.empty_holds_none(node.blocks_in(@blocks), node.keys_in(keys), node.seat_mask)
  proof close_row(old self, row.department, @blocks, keys, no_department)
}

fn RowScheduler.runnable_members(self, department: Id) -> List<Id> {
  proved require @has_row(department)
  claim @lists_runnable(result, department)

  proof read_row(self, department)
  row = @row(department)
  var members = List<Id>()
  for place in 0..row.size * block_size {
    invariant members.size == place and every at, id in members {
      @key_in(department, at) != no_key and id == @owner_of(@key_in(department, at), department)
    }

    key = @key_at(row, place)
    if key == no_key { break }
    members.push(row.member(key))
  }

  members
}

inline fn RowScheduler.key_at(self, row: Row, place: Size) -> Key {
  proved require @is_row(row) and place < row.size * block_size
  claim result == @key_in(row.department, place)

  @blocks[row.start + place / block_size][place % block_size]
}
