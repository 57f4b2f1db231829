// Rounds true times to the report's unit, which is a whole number of ticks. Nothing here affects
// who runs.
import ./books { Reading }
import ./decay { Natural }
import ./entitlement
import ./ledger
import ./tables { Figures }
import ./tree { Id, Tree, root }
import ./workload { Positive }

// Returns what a table shows of each account, given their true times in its period.
pub fn figures(tree: Tree, times: [Reading], unit: Positive) -> List<Figures> {
  received = apportion(tree, times.map(one => one.received), unit)
  List.filled_by(times.size, id => figures_of(times[id], received[id], unit))
}

fn figures_of(times: Reading, received: Int, unit: Positive) -> Figures {
  // It's the shortfall that's rounded, so a tie goes the way that it does in `entitled`. Then with
  // a unit of one tick, the difference is just one column minus the other.
  shortfall = times.entitled - entitlement.one_tick * times.received
  Figures {
    ticks: times.received,
    received,
    entitled: nearest_tenth(times.entitled, entitlement.one_tick, unit),
    difference: -nearest_tenth(shortfall, entitlement.one_tick, unit),
    remembered: nearest_tenth(times.remembered, decay.one_tick, unit),
    held: nearest(times.held, unit),
  }
}

// Counts tenths of a unit, and half of one rounds up. Dividing in two steps gives the same answer
// as in one, and makes the wide division a shift.
inline fn nearest_tenth(fixed_point: i128, one_tick: i128, unit: Positive) -> Int {
  Int((fixed_point * 10 + one_tick / 2 * unit).floor_div(one_tick)).floor_div(unit)
}

// Half a unit rounds up.
fn nearest(ticks: Natural, unit: Positive) -> Natural { (ticks + unit / 2) / unit }

// Rounds what each account received, so that departments still add up. The server gets its nearest
// figure. Each department's is then split among its members: they get their whole units, and any
// that are left go to the largest remainders. If the nearest figures add up, these are those.
fn apportion(tree: Tree, ticks: [Int], unit: Positive) -> List<Int> {
  if unit == 1 { return ticks }

  var shown = ticks.map(count => count / unit)
  shown[root] = nearest(ticks[root], unit)

  // The units that each department has, and hasn't yet given to a member.
  var spare = copy shown
  for id in 1..shown.size { spare[tree.accounts[id].parent] -= shown[id] }

  for id in rounding_order(tree, ticks, unit) {
    parent = tree.accounts[id].parent
    if spare[parent] > 0 and shown[id] * unit < ticks[id] {
      spare[parent] -= 1
      shown[id] += 1
      spare[id] += 1
    }
  }

  shown
}

// Returns every account but the root, with each department ahead of its members. Among siblings the
// largest remainder comes first, and in a tie the one who was declared first.
fn rounding_order(tree: Tree, ticks: [Int], unit: Positive) -> List<Id> {
  var order = List<Id>.filled_by(ticks.size - 1, at => at + 1)
  order.sort_by_int(id => -(ticks[id] % unit))
  order.sort_by_int(id => tree.accounts[id].parent)
  order
}
