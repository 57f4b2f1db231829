// How the rows choose who runs next, and for how long, and charge them.
part of row_scheduler

// The loop of `run_for`. It's a function of its own so that it's built for each size of top row.
inline fn RowScheduler.repeat_turns(
  edit self,
  top: Row,
  ticks: Natural,
  edit countdowns: [Natural],
  is_single_turn: Bool,
) -> (Id, Natural) {
  proved require @is_sound() and @is_row(top) and top.department == root
  proved require @standings().has_runnable_member(root)
    and @standings().has_work_for(countdowns)
    and ticks > 0
  claim @is_sound() and @standings().runnable == (old @standings()).runnable
  claim is_leaf(@tree, result.0) and @is_runnable(result.0)
  claim every id in 0..countdowns.size {
    id == result.0 or (countdowns[id] > 0) == ((old countdowns)[id] > 0)
  }

  claim fairness.is_fair_run(
    old @standings(),
    @standings().uses,
    fairness.growth(countdowns, old countdowns),
    @charge,
  )
  claim fairness.growth(countdowns, old countdowns).sum() == ticks - result.1 and result.1 < ticks
  claim countdowns[result.0] < (old countdowns)[result.0]
  claim if is_single_turn {
    countdowns
      == (old countdowns).with_item_at(result.0, (old countdowns)[result.0] - (ticks - result.1))
  }

  proof fairness.no_run_is_fair(@standings(), fairness.growth(countdowns, countdowns), @charge)
  var ticks_left = ticks
  loop {
    // The turns so far make a fair run.
    invariant fairness.is_fair_run(
      old @standings(),
      @standings().uses,
      fairness.growth(countdowns, old countdowns),
      @charge,
    )
    invariant fairness.growth(countdowns, old countdowns).sum() == ticks - ticks_left

    spec (before, so_far) = (@standings(), fairness.growth(countdowns, old countdowns))
    (clerk, turn) = @charge_next_clerk(top, ticks_left, countdowns)
    ticks_left -= turn
    countdowns[clerk] -= turn
    proof fairness.turn_is_fair(
      old @standings(),
      before,
      @standings(),
      so_far,
      fairness.growth(countdowns, old countdowns),
      clerk,
      turn,
      @charge,
    )
    if countdowns[clerk] == 0 or ticks_left == 0 or is_single_turn { return (clerk, ticks_left) }
  }
}

// Charges the most deserving clerk for one tick, or for more if they're sure to get those too.
inline fn RowScheduler.charge_next_clerk(
  edit self,
  top: Row,
  ticks: Natural,
  countdowns: [Natural],
) -> (Id, Natural) {
  spec before = old @standings()

  proved require @is_sound() and @is_row(top) and top.department == root
  proved require @standings().has_work_for(countdowns)
    and @standings().has_runnable_member(root)
    and ticks > 0
  claim @is_sound() and @standings().runnable == before.runnable and 0 < result.1 <= ticks
  claim is_leaf(@tree, result.0) and @is_runnable(result.0)

  // The clerk is the most deserving at every level, for each tick of the turn, and pays for it.
  claim before.is_next(result.0) and before.path_leads_for(result.0, result.1, @charge)
  claim fairness.charges(before, @standings(), result.0, result.1, @charge)

  var id = @first(top), turn: Natural = 1, weight = @weight
  var estimate = (@nodes[id].amount + weight).mul_high(@nodes[id].rate)
  prove @standings() == before

  // A longer turn is only worth looking for if this member would be first again.
  if estimate < u64(@blocks[top.start][1]) {
    turn = @longest_turn(top, ticks, countdowns)
    weight *= u64(turn)
    estimate = (@nodes[id].amount + weight).mul_high(@nodes[id].rate)
  }

  @add_weight(top, id, weight, estimate, proof_only(turn))
  id = @charge_below(id, weight, proof_only(turn), proof_only(before))
  (id, turn)
}

// Goes down from an account that's been charged, charging the first member of each row in turn.
inline fn RowScheduler.charge_below(
  edit self,
  start: Id,
  weight: u64,
  ticks: ProofOnly<Int>,
  before: ProofOnly<Standings>,
) -> Id {
  proved require @is_ranked() and ticks > 0 and weight == ticks * @weight
  proved require fairness.is_charging(before, @standings(), start, ticks, @charge)
  claim @is_ranked() and fairness.is_charging(before, @standings(), result, ticks, @charge)
  claim is_leaf(@tree, result)

  var id = start
  loop {
    invariant @is_ranked() and fairness.is_charging(before, @standings(), id, ticks, @charge)

    proof leaves_have_no_rows(self, id)
    spec (above, midway) = (id, @standings())
    row = @row(id)
    if row.size == 1 {
      id = @charge_first(row.of_size(1), weight, ticks)
    } else if row.size == 0 {
      return id
    } else {
      id = @charge_first(row, weight, ticks)
    }

    proof fairness.charge_descends(before, midway, @standings(), above, id, ticks, @charge)
  }
}

// Returns a number of ticks in which the first member of each row, from here down, stays first.
inline fn RowScheduler.longest_turn(
  self,
  top: Row,
  ticks: Natural,
  countdowns: [Natural],
) -> Natural {
  proved require @is_all_keyed() and @is_converted() and @standings().is_consistent()
  proved require @is_row(top) and top.department == root and @standings().has_runnable_member(root)
  proved require @standings().has_work_for(countdowns) and ticks > 0
  claim 0 < result <= ticks and @standings().is_sure_of(result, @charge)

  var row = top, turn = ticks
  loop {
    invariant @is_row(row)
      and @standings().has_runnable_member(row.department)
      and 0 < turn <= ticks
    invariant turn == 1 or @standings().path_leads_for(row.department, turn, @charge)

    (id, lead) = @lead_of_first(row)
    turn = min(turn, lead)
    prove turn == 1 or @standings().path_leads_for(id, turn, @charge)
    proof leaves_have_no_rows(self, id)
    row = @row(id)
    if row.size == 0 {
      proof fairness.sure_of_the_leader(@standings(), id, min(turn, countdowns[id]), @charge)
      return min(turn, countdowns[id])
    }
  }
}

// Returns the member at the front of a row, and the ticks for which it's sure to lead, or else 1.
inline fn RowScheduler.lead_of_first(self, row: Row) -> (Id, Natural) {
  proved require @is_all_keyed() and @is_converted()
  proved require @is_row(row) and @standings().has_runnable_member(row.department)
  claim @is_member(result.0, row.department) and @is_runnable(result.0) and result.1 > 0
  claim result.1 == 1 or @standings().leads_for(result.0, result.1, @charge)

  proof read_front(self, row.department)
  (first, second) = (@blocks[row.start][0], @blocks[row.start][1])
  id = row.member(first)

  // The first has to stay clear of a tie, even with the bits that its seat hides.
  lead = max(Int(second) - Int(first) - 3 * (Int(row.seat_mask) + 1), 0)
  stride = u32(@weight.mul_high(@nodes[id].rate) + 1)
  ticks = Int(u32(lead) / stride) + 1
  proof if ticks > 1 { front_leads(self, row.department, ticks, stride) }
  (id, ticks)
}

inline fn RowScheduler.charge_first(edit self, row: Row, weight: u64, ticks: ProofOnly<Int>) -> Id {
  spec before = old @standings()

  proved require @is_ranked() and @is_row(row) and @standings().has_runnable_member(row.department)
  proved require ticks > 0 and weight == ticks * @weight
  claim @is_ranked() and @is_member(result, row.department)
  claim before.leads_with(result, before.uses[result])
  claim @standings() == before.with_charge(result, ticks, @charge)

  id = @first(row)
  @add_weight(row, id, weight, (@nodes[id].amount + weight).mul_high(@nodes[id].rate), ticks)
  id
}

// Returns the most deserving member of a row, whose key is then at its front.
inline fn RowScheduler.first(edit self, row: Row) -> Id {
  proved require @is_ranked() and @is_row(row) and @standings().has_runnable_member(row.department)
  claim @nodes == old @nodes and @keys == old @keys and @is_at_front(result, row.department)
  claim (old @standings()).leads_with(result, (old @standings()).uses[result])

  proof read_front(self, row.department)
  var first = @blocks[row.start][0]
  spec is_tie = row.is_too_close(first, @blocks[row.start][1])
  proof if not is_tie { front_leads(self, row.department, 1, 1) }

  if row.is_too_close(first, @blocks[row.start][1]) { first = @break_tie(row.department) }

  row.member(first)
}

// Moves the key of the member that really goes first to the front of a row, and returns it.
simd fn RowScheduler.break_tie(edit self, department: Id) -> Key {
  proved require @is_ranked()
    and @has_row(department)
    and @standings().has_runnable_member(department)
  claim @is_at_front(@owner_of(result, department), department)
  claim (old self).is_leading_key(result, department)

  row = @row(department)
  best = @exact_first(row)
  proof is_sorted_row(self, department)
  rows.move_to_front(edit @blocks[row.start..row.end()], best)
  @out_of_order = proof_only(department)
  proof key_was_moved(old self, department, @blocks, best)
  best
}

fn RowScheduler.exact_first(self, row: Row) -> Key {
  proved require @is_ranked() and @is_row(row) and @standings().has_runnable_member(row.department)
  claim @is_key_in(result, row.department) and @is_leading_key(result, row.department)

  proof read_front(self, row.department)
  proof read_row(self, row.department)
  least = @blocks[row.start][0]
  var best = least, place: Size = 1
  while place < row.size * block_size {
    invariant place > 0 and @leads_up_to(best, row.department, place)
    invariant best <= @key_in(row.department, place - 1) < no_key

    key = @key_at(row, place)
    if key == no_key or not row.is_too_close(least, key) { break }

    spec (id, rival) = (@owner_of(key, row.department), @owner_of(best, row.department))
    prove key > best and @is_key_in(key, row.department)
    if @goes_before(row.member(key), row.member(best)) {
      prove every earlier in 0..place {
        @is_ahead(id, @owner_of(@key_in(row.department, earlier), row.department))
      } by {
        is_ahead_in_turn(
          self,
          id,
          rival,
          @owner_of(@key_in(row.department, earlier), row.department),
        )
      }

      best = key
    }

    place += 1
  }

  proof far_keys_are_behind(self, best, row.department, place)
  best
}

// Compares two runnable siblings exactly, given that the first has the higher key.
inline fn RowScheduler.goes_before(self, a: Id, b: Id) -> Bool {
  proved require @are_rivals(a, b) and @keys[a] > @keys[b]
  claim result == @is_ahead(a, b) and result != @is_ahead(b, a)

  (node, rival) = (@nodes[a], @nodes[b])
  are_exact = node.is_exact() and rival.is_exact()
  proof if are_exact { exact_amounts_order_uses(self, a, b) }

  // This is the usual kind of tie. Equal amounts are already in the order of their seats.
  if are_exact and node.shares == rival.shares and node.amount >= rival.amount { return false }

  order = if are_exact {
    i128(node.amount) * rival.shares - i128(rival.amount) * node.shares
  } else {
    @compare_unrounded(a, b)
  }

  order < 0 or (order == 0 and a < b)
}

fn RowScheduler.compare_unrounded(self, a: Id, b: Id) -> i128 {
  decay.compare_per_share(@use_of(a), @nodes[a].shares, @use_of(b), @nodes[b].shares)
}
