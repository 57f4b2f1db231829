import ./tree { Account, Id, Shares, Tree, root }

pub fn add_department(edit city: Tree, shares: Shares = 1, parent: Id = root) -> Id {
  city.add(Account { path: "", kind: :department, shares, parent })
}

pub fn add_clerk(edit city: Tree, parent: Id, shares: Shares = 1) -> Id {
  city.add(Account { path: "", kind: :clerk, shares, parent })
}
