import ./helpers { add_clerk, add_department }
import ./tree { Shares }

fn Entitlements.whole_ticks(edit self, tick: Natural) -> List<Int> {
  @catch_up(tick)
  List.filled_by(@holders.size, id => Int((@earned(id) + one_tick / 2) / one_tick))
}

test "each tick is split by shares among those who could use it" {
  var city = Tree.new()
  parks = add_department(edit city, 3)
  water = add_department(edit city, 1)
  ann = add_clerk(edit city, parks, 1)
  bob = add_clerk(edit city, parks, 2)
  cy = add_clerk(edit city, water)

  var ideal = Entitlements.new(city)
  for clerk in [ann, bob, cy] { ideal.switch(clerk, 0) }
  expect ideal.whole_ticks(100) == [100, 75, 25, 25, 50, 25]

  // Bob's part stays in his department.
  ideal.switch(bob, 100)
  expect ideal.whole_ticks(200) == [200, 150, 50, 100, 50, 50]

  // Once all of parks is idle its part goes to water, and nobody is entitled to idle ticks.
  ideal.switch(ann, 200)
  ideal.switch(cy, 300)
  expect ideal.whole_ticks(999) == [300, 150, 150, 100, 50, 150]
}

test "stopping and starting again within a tick earns nothing more" {
  var city = Tree.new()
  parks = add_department(edit city)
  ann = add_clerk(edit city, parks)
  bob = add_clerk(edit city, parks)

  var ideal = Entitlements.new(city)
  for clerk in [ann, ann, ann, bob] { ideal.switch(clerk, 0) }
  expect ideal.whole_ticks(10) == [10, 10, 5, 5]
}

test "the most unequal shares stay exact to a tick over the longest run" {
  var city = Tree.new()
  parks = add_department(edit city, tree.max_shares)
  clerks = [add_clerk(edit city, parks, 1), add_clerk(edit city, parks, tree.max_shares)]

  var ideal = Entitlements.new(city)
  for clerk in clerks { ideal.switch(clerk, 0) }
  rounds = 9_000_000_000
  expect ideal.whole_ticks(rounds * (tree.max_shares + 1))[2..]
    == [rounds, rounds * tree.max_shares]
}

test "halves multiply and divide as an i128 does" (
  high: u32,
  low: u64,
  factor: Shares,
  divisor: u64,
) {
  value = i128(high) * one_tick + low
  product = Wide.of(value).times(u64(factor))
  expect product.value() == value * factor
  if divisor > 0 {
    expect product.over(divisor).value() == value * factor / divisor
  }
}
