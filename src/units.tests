import random
import ./helpers { add_clerk, add_department, one_of, random_tree }

// Returns the minutes that are shown for a department and then its clerks, who ran these seconds.
fn minutes_of(seconds: [Int]) -> List<Int> {
  var city = Tree.new()
  department = add_department(edit city)
  for _ in seconds { _ = add_clerk(edit city, department) }
  ticks: List<Int> = [seconds.sum(), seconds.sum()]
  apportion(city, ticks + seconds, 60)[department..]
}

test "a time goes to the nearest unit, and half a unit goes up" {
  expect [0, 29, 30, 80, 90, 100, 120].map(seconds => Int(nearest(seconds, 60)))
    == [0, 0, 1, 1, 2, 2, 2]
  expect [1, 2, 3].map(ticks => Int(nearest(ticks, 3))) == [0, 1, 1]
}

test "figures that add up when they're rounded to the nearest are left at that" {
  expect minutes_of([80, 100]) == [3, 1, 2]
  expect minutes_of([]) == [0]
}

test "otherwise the largest remainders go up, and in a tie those declared first" {
  expect minutes_of([100, 100, 100]) == [5, 2, 2, 1]
  expect minutes_of([80, 80, 80]) == [4, 2, 1, 1]
  expect minutes_of([95, 105, 100]) == [5, 1, 2, 2]
  expect minutes_of([0, 600, 20, 25]) == [11, 0, 10, 0, 1]
}

test "a crowd's seconds aren't lost, though each of them alone would round to nothing" {
  expect minutes_of(List.filled(120, 1)) == [2, 1, 1] + List.filled(118, 0)
}

test "a department that has to go down takes its members with it" {
  var city = Tree.new()
  (first, second) = (add_department(edit city), add_department(edit city))
  team = add_department(edit city, parent: second)
  for parent in [first, team] { _ = add_clerk(edit city, parent) }
  expect apportion(city, [200, 100, 100, 100, 100, 100], 60) == [3, 2, 1, 1, 2, 1]
}

fn members_total(city: Tree, figures: [Int], department: Id) -> Int {
  var total = 0
  for id in 1..figures.size {
    if city.accounts[id].parent == department { total += figures[id] }
  }

  total
}

fn is_balanced(city: Tree, figures: [Int]) -> Bool {
  List.filled_by(figures.size, id => id).all(id => {
    city.accounts[id].kind == :clerk or figures[id] == members_total(city, figures, id)
  })
}

test "in any tree the figures add up, are close, and are the nearest if those add up" (seed: u32) {
  var rng = random.new(seed)
  unit = one_of(edit rng, [1, 2, 3, 60, 3_600_000])
  kinds = List.filled_by(rng.below(1 << rng.below(7)), _ => {
    one_of(edit rng, [tree.Kind.department, :clerk, :clerk])
  })

  (city, _) = random_tree(edit rng, kinds, (edit _draw) => 1)
  var ticks = city.accounts.map(account => {
    if account.kind == :clerk { rng.below(3 * unit) } else { 0 }
  })

  for id in reverse 1..ticks.size { ticks[city.accounts[id].parent] += ticks[id] }

  shown = apportion(city, ticks, unit)
  expect is_balanced(city, shown)
  for id, count in ticks { expect (shown[id] * unit - count).abs() < unit }

  closest = ticks.map(count => (2 * count + unit) / (2 * unit))
  expect shown[root] == closest[root]
  if is_balanced(city, closest) { expect shown == closest }
}
