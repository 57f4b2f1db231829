import ./helpers { add_clerk, add_department }

test "pruning drops the other accounts, and brings siblings together in their order" {
  var city = Tree.new()
  parks = add_department(edit city, 1)
  ann = add_clerk(edit city, parks, 2)
  zoo = add_department(edit city, 3)
  _unused = add_clerk(edit city, zoo, 4)
  water = add_department(edit city, 5)
  bob = add_clerk(edit city, water, 6)
  cy = add_clerk(edit city, parks, 7)

  (pruned, new_ids) = city.pruned_to([cy, bob, ann, bob])
  expect pruned.accounts[1..].map(account => (account.shares, account.parent))
    == [(1, 0), (5, 0), (2, 1), (7, 1), (6, 2)]
  expect new_ids == [0, 1, 3, none, none, 2, 5, 4]
  expect city.pruned_to([]).0.accounts.size == 1
}
