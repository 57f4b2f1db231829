// Why comparing 32-bit keys gives the same order as comparing exact uses per share.
part of row_scheduler

spec fn RowScheduler.exact_use(self, id: Int) -> Int {
  require 0 <= id < @nodes.size

  @nodes[id].exact_use(@unrounded[id])
}

spec fn RowScheduler.is_ahead(self, a: Int, b: Int) -> Bool {
  0 <= a < @nodes.size
    and 0 <= b < @nodes.size
    and fairness.is_ahead(@tree, a, @exact_use(a), b, @exact_use(b))
}

spec fn RowScheduler.is_leading_key(self, key: Key, department: Int) -> Bool {
  require @has_row(department)

  id = @owner_of(key, department)
  id < @nodes.size and @standings().leads_with(id, @standings().uses[id])
}

// True if these are two runnable members of a department, whose keys are up to date.
spec fn RowScheduler.are_rivals(self, a: Int, b: Int) -> Bool {
  a != b
    and fairness.are_siblings(@tree, a, b)
    and [a, b].all(id => @is_runnable(id) and @is_keyed(id) and @nodes[id].epoch == @epoch)
}

// The number of keys that differ only in their seats, in this member's row.
spec fn RowScheduler.span(self, id: Int) -> Int {
  require root < id < @plan.size

  @plan[@plan[id].parent].seat_mask + 1
}

// An amount is its use, rounded down to the units of its epoch.
proof fn amount_is_rounded(node: Node, unrounded: Use) {
  spec (use, units) = (node.exact_use(unrounded), node.amount / magnification)

  require node.is_rounded_from(unrounded)

  claim units == use / pow2(node.epoch)
  claim units * pow2(node.epoch) <= use < (units + 1) * pow2(node.epoch)
}

// Adding the weight of some ticks to an amount is charging for them.
proof fn weight_is_charge(node: Node, unrounded: Use, ticks: Int, charge: Charge) {
  require node.is_rounded_from(unrounded), node.epoch == charge.epoch, ticks > 0
  claim decay.charged(node.exact_use(unrounded), ticks, charge)
    == (node.amount / magnification + ticks * charge.weight) * pow2(charge.epoch)
}

// Rates stay in ratio when they're scaled.
proof fn scaling_keeps_ratio(a_rate: u64, a_shares: Int, b_rate: u64, b_shares: Int, shift: u8) {
  require shift < 64, a_shares > 0, b_shares > 0, is_in_ratio(a_rate, a_shares, b_rate, b_shares)
  claim (a_rate >> shift) * a_shares < ((b_rate >> shift) + 1) * b_shares

  (a, b, scale) = (Int(a_rate >> shift), Int(b_rate >> shift), 1 << shift)
  mul_monotonic(a * scale, a_rate, a_shares)
}

// An estimate is short by under 1 for its own rounding, by under 2 for its rate's, and by half a
// span for its use's. So if it's more than a span behind another, so is the exact figure.
proof fn estimates_order_amounts(
  a: Int,
  a_rate: Int,
  a_shares: Int,
  b: Int,
  b_rate: Int,
  b_shares: Int,
  span: Int,
) {
  require 0 <= a < 1 << 65, a_rate >= 0, a_shares > 0, b >= 0, b_rate >= 0, b_shares > 0
  require span >= block_size, is_slow_enough(a_rate, span - 1)
  require b_rate * b_shares < (a_rate + 1) * a_shares
  require a * a_rate + span * (1 << 64) <= b * b_rate
  claim (a + magnification) * b_shares <= b * a_shares

  // It's still behind with both its use and its rate rounded up.
  prove (a + magnification) * (a_rate + 1) <= b * b_rate
}

proof fn amounts_order_uses(
  a: Int,
  a_use: Int,
  a_shares: Int,
  b: Int,
  b_use: Int,
  b_shares: Int,
  unit: Int,
) {
  require unit > 0, a_shares > 0, b_shares > 0, a_use < (a + 1) * unit, b * unit <= b_use
  require (a + 1) * b_shares <= b * a_shares
  claim a_use * b_shares < b_use * a_shares

  mul_monotonic(a_use + 1, (a + 1) * unit, b_shares)
}

// A seat hides less than a span of its estimate.
proof fn keys_order_estimates(a: Int, a_seat: Int, b: Int, b_seat: Int, seat_mask: Key) {
  spec (span, gap) = (seat_mask + 1, key_of(b, b_seat, seat_mask) - key_of(a, a_seat, seat_mask))

  require is_mask(seat_mask), a >= 0, b >= 0, 0 <= a_seat < span, 0 <= b_seat < span

  claim b - a > gap - 2 * span
  claim if gap >= 2 * span { b - a > span }
  claim if a == b { gap == b_seat - a_seat }
}

// A member whose key is far enough below a rival's is ahead of it, and still is after some ticks
// that each add less than `stride` to its estimate.
proof fn keys_order_uses(scheduler: RowScheduler, a: Int, b: Int, ticks: Int, stride: Int) {
  spec (span, gap) = (scheduler.span(a), scheduler.keys[b] - scheduler.keys[a])
  spec use = decay.charged(scheduler.exact_use(a), ticks, scheduler.charge)

  require scheduler.are_rivals(a, b), ticks >= 0, stride > 0
  require if ticks == 0 {
    gap >= 2 * span
  } else {
    gap >= 3 * span + ticks * stride
      and scheduler.weight * scheduler.nodes[a].rate <= stride * (1 << 64)
  }

  claim fairness.is_ahead(scheduler.tree, a, use, b, scheduler.exact_use(b))

  (node, rival) = (scheduler.nodes[a], scheduler.nodes[b])
  department = scheduler.nodes[node.parent]
  (estimate, rival_estimate) = (node.amount.mul_high(node.rate), rival.amount.mul_high(rival.rate))
  keys_order_estimates(
    estimate,
    a - department.first_member,
    rival_estimate,
    b - department.first_member,
    department.seat_mask,
  )
  prove rival_estimate > estimate + span + ticks * stride

  amount = node.amount + ticks * scheduler.weight
  if ticks > 0 {
    mul_monotonic(scheduler.weight * node.rate, stride * (1 << 64), ticks)
    prove ticks < 1 << 32
    mul_monotonic(ticks, 1 << 32, scheduler.weight)
    weight_is_charge(node, scheduler.unrounded[a], ticks, scheduler.charge)
  }

  prove amount * node.rate + span * (1 << 64) <= rival.amount * rival.rate
  scaling_keeps_ratio(rival.full_rate, rival.shares, node.full_rate, node.shares, department.shift)
  prove node.rate <= node.full_rate
  estimates_order_amounts(
    amount, node.rate, node.shares, rival.amount, rival.rate, rival.shares, span,
  )

  (units, rival_units) =
    (node.amount / magnification + ticks * scheduler.charge.weight, rival.amount / magnification)
  prove amount == units * magnification and rival.amount == rival_units * magnification
  amount_is_rounded(node, scheduler.unrounded[a])
  amount_is_rounded(rival, scheduler.unrounded[b])
  amounts_order_uses(
    units,
    use,
    node.shares,
    rival_units,
    scheduler.exact_use(b),
    rival.shares,
    pow2(scheduler.epoch),
  )
}

// Rivals who have both been charged in this epoch compare as their amounts do.
proof fn exact_amounts_order_uses(scheduler: RowScheduler, a: Int, b: Int) {
  spec (node, rival) = (scheduler.nodes[a], scheduler.nodes[b])
  spec (left, right) = (node.amount * rival.shares, rival.amount * node.shares)

  require scheduler.are_rivals(a, b), node.is_exact(), rival.is_exact()

  claim scheduler.is_ahead(a, b) == (left < right or (left == right and a < b))
  claim if node.shares == rival.shares and node.amount == rival.amount {
    (scheduler.keys[a] < scheduler.keys[b]) == (a < b)
  }

  (units, rival_units) = (node.amount / magnification, rival.amount / magnification)
  prove node.amount == units * magnification and rival.amount == rival_units * magnification
  prove scheduler.exact_use(a) * rival.shares - scheduler.exact_use(b) * node.shares
    == (units * rival.shares - rival_units * node.shares) * pow2(scheduler.epoch)
  if node.shares == rival.shares {
    prove is_in_ratio(node.full_rate, node.shares, rival.full_rate, rival.shares)
    prove is_in_ratio(rival.full_rate, rival.shares, node.full_rate, node.shares)
    prove node.full_rate == rival.full_rate
  }
}

// The member at the front of a row leads for as many ticks as its key stays clear of the second.
proof fn front_leads(scheduler: RowScheduler, department: Int, ticks: Int, stride: Int) {
  spec block = scheduler.blocks[scheduler.plan[department].first_block]
  spec (id, gap) = (scheduler.owner_of(block[0], department), block[1] - block[0])
  spec span = scheduler.plan[department].seat_mask + 1

  require scheduler.has_row(department), scheduler.is_all_keyed(), scheduler.is_converted()
  require scheduler.is_key_in(block[0], department), ticks > 0, stride > 0
  require if ticks == 1 {
    gap >= 2 * span
  } else {
    gap >= 3 * span + (ticks - 1) * stride
      and scheduler.weight * scheduler.nodes[id].rate <= stride * (1 << 64)
  }

  claim scheduler.standings().leads_for(id, ticks, scheduler.charge)

  read_front(scheduler, department)
  use = decay.charged(scheduler.exact_use(id), ticks - 1, scheduler.charge)
  prove every other in 1..scheduler.nodes.size {
    if other != id and scheduler.is_member(other, department) and scheduler.is_runnable(other) {
      fairness.is_ahead(scheduler.tree, id, use, other, scheduler.exact_use(other))
    }
  } by {
    keys_order_uses(scheduler, id, other, ticks - 1, stride)
  }

  fairness.last_tick_is_hardest(scheduler.standings(), id, ticks, scheduler.charge)
}

// True if this key's owner is ahead of the owners of all the keys before `end`.
spec fn RowScheduler.leads_up_to(self, best: Key, department: Int, end: Int) -> Bool {
  require @has_row(department)

  @is_key_in(best, department) and every place in 0..end {
    @is_ahead(@owner_of(best, department), @owner_of(@key_in(department, place), department))
  }
}

// The best of the keys that are close to the least is the best of all.
proof fn far_keys_are_behind(scheduler: RowScheduler, best: Key, department: Int, end: Int) {
  spec (least, next) = (scheduler.key_in(department, 0), scheduler.key_in(department, end))
  spec id = scheduler.owner_of(best, department)

  require scheduler.is_ranked(), scheduler.has_row(department), end > 0
  require scheduler.leads_up_to(best, department, end)
  require next == no_key or next - least >= 2 * (scheduler.plan[department].seat_mask + 1)

  claim scheduler.standings().leads_with(id, scheduler.exact_use(id))

  read_row(scheduler, department)
  front = scheduler.owner_of(least, department)
  prove scheduler.is_key_in(least, department) and scheduler.is_ahead(id, front)
  prove every place in end..scheduler.plan[department].block_count * block_size {
    key = scheduler.key_in(department, place)
    if key != no_key { scheduler.is_ahead(id, scheduler.owner_of(key, department)) }
  } by {
    other = scheduler.owner_of(scheduler.key_in(department, place), department)
    keys_order_uses(scheduler, front, other, 0, 1)
  }

  prove every other in 1..scheduler.nodes.size {
    if scheduler.is_member(other, department) and scheduler.is_runnable(other) {
      scheduler.is_ahead(id, other)
    }
  }
}

proof fn is_ahead_in_turn(scheduler: RowScheduler, a: Int, b: Int, c: Int) {
  require scheduler.is_ahead(a, b), scheduler.is_ahead(b, c)
  claim scheduler.is_ahead(a, c)
}
