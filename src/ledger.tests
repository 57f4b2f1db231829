import ./helpers { add_clerk, add_department }

test "a tick is charged to the clerk and to each department above" {
  var city = Tree.new()
  works = add_department(edit city)
  roads = add_department(edit city, parent: works)
  _parks = add_department(edit city)
  ann = add_clerk(edit city, roads)
  bob = add_clerk(edit city, works)

  var ledger = Ledger.new(city)
  for clerk in [ann, bob, ann] { ledger.charge(clerk, 1) }
  expect ledger.ticks == [3, 3, 2, 0, 2, 1]

  ledger.charge(bob, 10)
  expect ledger.ticks == [13, 13, 2, 0, 2, 11]
}
