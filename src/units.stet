// Rounds true times to the report's unit, which is a whole number of ticks. Nothing here affects
// who runs.
import ./decay { Natural }
import ./ledger
import ./tree { Id, Tree, root }
import ./workload { Positive }

// Half a unit rounds up.
pub fn nearest(ticks: Natural, unit: Positive) -> Natural { (ticks + unit / 2) / unit }

// Rounds what each account received, so that departments still add up. The server gets its nearest
// figure. Each department's is then split among its members: they get their whole units, and any
// that are left go to the largest remainders. If the nearest figures add up, these are those.
pub fn apportion(tree: Tree, ticks: [Int], unit: Positive) -> List<Int> {
  if unit == 1 { return ticks }

  var shown = ticks.map(count => count / unit)
  shown[root] = nearest(ticks[root], unit)

  // The units that each department has, and hasn't yet given to a member.
  var spare = copy shown
  for id in 1..shown.size { spare[tree.accounts[id].parent] -= shown[id] }

  for id in rounding_order(tree, ticks, unit) {
    parent = tree.accounts[id].parent
    if spare[parent] > 0 and shown[id] * unit < ticks[id] {
      spare[parent] -= 1
      shown[id] += 1
      spare[id] += 1
    }
  }

  shown
}

// Returns every account but the root, with each department ahead of its members. Among siblings the
// largest remainder comes first, and in a tie the one who was declared first.
fn rounding_order(tree: Tree, ticks: [Int], unit: Positive) -> List<Id> {
  var order = List<Id>.filled_by(ticks.size - 1, at => at + 1)
  order.sort_by_int(id => -(ticks[id] % unit))
  order.sort_by_int(id => tree.accounts[id].parent)
  order
}
