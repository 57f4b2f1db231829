// Rounds true times to the report's unit, which is a whole number of ticks. Nothing here affects
// who runs.
import ./books { Reading }
import ./decay
import ./entitlement
import ./ledger
import ./numbers { Natural, Positive }
import ./tables { Figures }
import ./tree { Account, Id, Tree, root }

// True if a figure is less than one unit from the true time.
pub spec fn is_close(shown: Int, ticks: Int, unit: Int) -> Bool {
  ticks - unit < shown * unit < ticks + unit
}

pub spec fn is_nearest(shown: Int, ticks: Int, unit: Int) -> Bool {
  -unit < 2 * (shown * unit - ticks) <= unit
}

// Returns what a table shows of each account, given their true times in its period.
pub fn figures(tree: Tree, times: [Reading], unit: Positive) -> List<Figures> {
  proved require ledger.adds_up(tree.accounts, times.map(one => one.received))
  proved require every one in times { one.received >= 0 }

  // As it's shown, each department has received the sum of what its members have.
  claim ledger.adds_up(tree.accounts, result.map(one => one.received))
  claim is_nearest(result[root].received, times[root].received, unit)
  claim every id, shown in result {
    shown.ticks == times[id].received
      and is_close(shown.received, times[id].received, unit)
      and is_nearest(shown.held, times[id].held, unit)
  }

  // Ticks need no rounding, and with a constant unit the divisions drop out.
  if unit == 1 { return times.map(one => figures_of(one, one.received, 1)) }

  received = apportion(tree, times.map(one => one.received), unit)
  List.filled_by(times.size, id => figures_of(times[id], received[id], unit))
}

// Returns what's left of a period, in units, after a part of it that's shown as `part`.
pub fn rest_of(period_ticks: Int, part: Int, unit: Positive) -> Int {
  require period_ticks % unit == 0
  claim (part + result) * unit == period_ticks
  claim every ticks: Int {
    if is_close(part, ticks, unit) { is_close(result, period_ticks - ticks, unit) }
  }

  period_ticks / unit - part
}

inline fn figures_of(times: Reading, received: Int, unit: Positive) -> Figures {
  // It's the shortfall that's rounded, so a tie goes the way that it does in `entitled`. Then with
  // a unit of one tick, the difference is just one column minus the other.
  shortfall = times.entitled - entitlement.one_tick * times.received
  Figures {
    ticks: times.received,
    received,
    entitled: nearest_tenth(times.entitled, entitlement.binary_places, unit),
    difference: -nearest_tenth(shortfall, entitlement.binary_places, unit),
    remembered: nearest_tenth(times.remembered, decay.binary_places, unit),
    held: nearest(times.held, unit),
  }
}

// Counts tenths of a unit, and half of one rounds up. A shift and a narrow division give the same
// answer as one wide division, and sooner.
inline fn nearest_tenth(fixed_point: i128, binary_places: Int, unit: Positive) -> Int {
  Int((fixed_point * 10 + (i128(unit) << (binary_places - 1))) >> binary_places).floor_div(unit)
}

// Half a unit rounds up.
fn nearest(ticks: Natural, unit: Positive) -> Natural {
  claim is_nearest(result, ticks, unit)

  (ticks + unit / 2) / unit
}

// Rounds what each account received, so that departments still add up. The server gets its nearest
// figure. Each department's is then split among its members: they get their whole units, and any
// that are left go to the largest remainders. If the nearest figures add up, these are those.
fn apportion(tree: Tree, ticks: [Int], unit: Positive) -> List<Int> {
  proved require ledger.adds_up(tree.accounts, ticks)
  proved require every count in ticks { count >= 0 }
  claim ledger.adds_up(tree.accounts, result)
  claim is_nearest(result[root], ticks[root], unit)
  claim every id, shown in result { is_close(shown, ticks[id], unit) }

  var shown = ticks.map(count => count / unit)
  shown[root] = nearest(ticks[root], unit)

  // The units that each department has, and hasn't yet given to a member.
  var spare = copy shown
  for id in 1..shown.size {
    invariant spare.size == shown.size and every other in 0..shown.size {
      spare[other] == shown[other] - ledger.members_total(tree.accounts, shown[..id], other)
    }

    spare[tree.accounts[id].parent] -= shown[id]
  }

  proof whole_units_fit(tree.accounts, ticks, shown, unit)
  order = rounding_order(tree, ticks, unit)
  for done, id in order {
    invariant shown.size == ticks.size and spare.size == ticks.size
    invariant is_nearest(shown[root], ticks[root], unit)
    invariant every other in 0..ticks.size { is_close(shown[other], ticks[other], unit) }
    invariant every other in 0..ticks.size {
      spare[other] == shown[other] - ledger.members_total(tree.accounts, shown, other)
    }

    invariant every other in 0..ticks.size {
      if tree.accounts[other].kind == :department { spare[other] >= 0 }
    }

    // A member is only left short if its department has run out.
    invariant every at in 0..done {
      spare[tree.accounts[order[at]].parent] == 0 or shown[order[at]] * unit >= ticks[order[at]]
    }

    parent = tree.accounts[id].parent
    if spare[parent] > 0 and shown[id] * unit < ticks[id] {
      proof ledger.only_parent_total_grows(tree.accounts, shown, id, 1)
      spare[parent] -= 1
      shown[id] += 1
      spare[id] += 1
    }
  }

  prove every id in 0..ticks.size {
    if tree.accounts[id].kind == :department { spare[id] == 0 }
  } by {
    ledger.total_in_units(tree.accounts, ticks, shown, unit, id)
  }

  shown
}

// The whole units of a department's members never come to more than it shows.
proof fn whole_units_fit(accounts: [Account], ticks: [Int], shown: [Int], unit: Positive) {
  require ledger.adds_up(accounts, ticks), shown.size == ticks.size
  require every id in 1..ticks.size { shown[id] * unit <= ticks[id] }
  require every id in 0..ticks.size { is_close(shown[id], ticks[id], unit) }
  claim every id in 0..ticks.size {
    if accounts[id].kind == :department { ledger.members_total(accounts, shown, id) <= shown[id] }
  } by {
    ledger.total_in_units(accounts, ticks, shown, unit, id)
  }
}

// Returns every account but the root, with each department ahead of its members. Among siblings the
// largest remainder comes first, and in a tie the one who was declared first.
fn rounding_order(tree: Tree, ticks: [Int], unit: Positive) -> List<Id> {
  proved require ticks.size == tree.accounts.size
  claim every id in result { root < id < ticks.size }
  claim every id in 1..ticks.size { result.has(id) }
  claim every j in 0..result.size {
    every i in 0..j {
      tree.accounts[result[i]].parent <= tree.accounts[result[j]].parent
    }
  }

  var order = List<Id>.filled_by(ticks.size - 1, at => at + 1)
  order.sort_by_int(id => -(ticks[id] % unit))
  order.sort_by_int(id => tree.accounts[id].parent)
  order
}
