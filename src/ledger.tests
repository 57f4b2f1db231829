import ./tree { Kind }

fn open(edit accounts: Tree, kind: Kind, parent: Id) -> Id {
  accounts.add(Account { path: "", kind, shares: 1, parent })
}

test "a tick is charged to the clerk and to each department above" {
  var city = Tree.new()
  works = open(edit city, :department, root)
  roads = open(edit city, :department, works)
  _parks = open(edit city, :department, root)
  ann = open(edit city, :clerk, roads)
  bob = open(edit city, :clerk, works)

  var ledger = Ledger.new(city)
  for clerk in [ann, bob, ann] { ledger.charge(clerk) }
  expect ledger.ticks == [3, 3, 2, 0, 2, 1]
}
