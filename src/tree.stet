// The accounts: the server at the root, departments below it to any depth, and clerks as leaves.

pub const max_shares = 1_000_000_000

// An account's position in its tree.
pub type Id = Size
pub const root: Id = 0

pub type Shares = Int where 1 <= it <= max_shares
pub type Kind = department | clerk
pub data Account { path: Text, kind: Kind, shares: Shares, parent: Id }

// The root is a department, and is its own parent.
pub type Tree { pub readonly accounts: List<Account> }
  claim @accounts.size > 0 and @accounts[root].kind == :department
  claim every id in 1..@accounts.size {
    @accounts[id].parent < id and @accounts[@accounts[id].parent].kind == :department
  }

pub fn Tree.new() -> Tree {
  Tree { accounts: [Account { path: "", kind: :department, shares: 1, parent: root }] }
}

pub fn Tree.add(edit self, take account: Account) -> Id {
  require account.parent < @accounts.size and @accounts[account.parent].kind == :department

  @accounts.push(account)
  @accounts.size - 1
}

// Returns every account but the root, with each department just ahead of its members.
pub fn Tree.outline(self) -> List<Id> {
  // The root is nobody's member, so it marks the end of each list.
  var first_member = List<Id>.filled(@accounts.size, root), next_sibling = copy first_member
  for id in reverse 1..@accounts.size {
    next_sibling[id] = replace(edit first_member[@accounts[id].parent], id)
  }

  var outline = List<Id>(), pending: List<Id> = [first_member[root]]
  outline.reserve_exact(@accounts.size - 1)
  while pending.pop() is some(id) {
    if id == root { continue }
    outline.push(id)
    pending.extend([next_sibling[id], first_member[id]])
  }

  outline
}

// Returns a tree of just these clerks and the departments above them, without their paths, and the
// id in it of each account that was kept. Siblings keep their order, and get consecutive ids.
pub fn Tree.pruned_to(self, clerks: [Id]) -> (Tree, List<Id?>) {
  var is_kept = List.filled(@accounts.size, false), kept = List<Id>()
  for clerk in clerks { is_kept[clerk] = true }
  for id in reverse 1..@accounts.size {
    if not is_kept[id] { continue }
    is_kept[@accounts[id].parent] = true
    kept.push(id)
  }

  kept.reverse()
  kept.sort_by_int(id => @accounts[id].parent)

  var pruned = Tree.new(), new_ids = List<Id?>.filled(@accounts.size, none)
  pruned.accounts.reserve_exact(kept.size)
  new_ids[root] = root
  for id in kept {
    account = @accounts[id]
    parent = new_ids[account.parent] else panic("a department is sorted ahead of its members")
    new_ids[id] =
      pruned.add(Account { path: "", kind: account.kind, shares: account.shares, parent })
  }

  (pruned, new_ids)
}

// Returns the fraction of the whole server that each account's shares stand for.
pub fn Tree.agreed_fractions(self) -> List<F64> {
  var issued = List.filled(@accounts.size, 0)
  for account in @accounts[1..] { issued[account.parent] += account.shares }

  var fractions: List<F64> = [1.0]
  fractions.reserve_exact(@accounts.size - 1)
  for account in @accounts[1..] {
    fractions.push(fractions[account.parent] * F64(account.shares) / F64(issued[account.parent]))
  }

  fractions
}
