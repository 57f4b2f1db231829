// The accounts: the server at the root, departments below it to any depth, and clerks as leaves.

pub const max_shares = 1_000_000_000

// An account's position in its tree.
pub type Id = Size
pub const root: Id = 0

pub type Shares = Int where 1 <= it <= max_shares
pub type Kind = department | clerk
pub data Account { path: Text, kind: Kind, shares: Shares, parent: Id }

// The root is a department, and is its own parent.
pub type Tree { pub readonly accounts: List<Account> }
  claim @accounts.size > 0 and @accounts[root].kind == :department
  claim every id in 1..@accounts.size {
    @accounts[id].parent < id and @accounts[@accounts[id].parent].kind == :department
  }

pub fn Tree.new() -> Tree {
  Tree { accounts: [Account { path: "", kind: :department, shares: 1, parent: root }] }
}

pub fn Tree.add(edit self, take account: Account) -> Id {
  require account.parent < @accounts.size and @accounts[account.parent].kind == :department

  @accounts.push(account)
  @accounts.size - 1
}

// Returns every account but the root, with each department just ahead of its members.
pub fn Tree.outline(self) -> List<Id> {
  // The root is nobody's member, so it marks the end of each list.
  var first_member = List<Id>.filled(@accounts.size, root), next_sibling = copy first_member
  for id in reverse 1..@accounts.size {
    next_sibling[id] = replace(edit first_member[@accounts[id].parent], id)
  }

  var outline = List<Id>(), pending: List<Id> = [first_member[root]]
  outline.reserve_exact(@accounts.size - 1)
  while pending.pop() is some(id) {
    if id == root { continue }
    outline.push(id)
    pending.extend([next_sibling[id], first_member[id]])
  }

  outline
}

// Returns a tree of just these clerks and the departments above them, without their paths, and the
// id in it of each account that was kept. Siblings keep their order, and get consecutive ids.
pub fn Tree.pruned_to(self, clerks: [Id]) -> (Tree, List<Id?>) {
  claim every clerk in clerks { result.1.get(clerk) is some(some(_)) }
  claim is_pruning(self, result.0, result.1)

  kept = @with_those_above(clerks)
  var pruned = Tree.new(), new_ids = List<Id?>.filled(@accounts.size, none)
  pruned.accounts.reserve_exact(kept.size)
  new_ids[root] = root
  for done, id in kept {
    invariant pruned.accounts.size == done + 1 and is_pruning(self, pruned, new_ids)
    invariant every at in 0..kept.size {
      new_ids[kept[at]] == if at < done { at + 1 } else { none }
    }

    invariant every other in 1..@accounts.size {
      if new_ids[other] is some(new) { new > 0 and kept[new - 1] == other }
    }

    account = @accounts[id]
    parent = new_ids[account.parent] else panic("a department is sorted ahead of its members")
    new_ids[id] =
      pruned.add(Account { path: "", kind: account.kind, shares: account.shares, parent })
  }

  (pruned, new_ids)
}

// True if each account that's kept has the same kind, shares, department and place among its
// siblings, and the pruned tree has no others.
pub spec fn is_pruning(whole: Tree, pruned: Tree, new_ids: [Id?]) -> Bool {
  new_ids.size == whole.accounts.size
    and new_ids[root] == root
    and (every id in 1..new_ids.size {
      account = whole.accounts[id]
      if new_ids[id] is some(new) {
        new != root
          and pruned.accounts.get(new) is some(kept)
          and (kept.kind, kept.shares) == (account.kind, account.shares)
          and new_ids[account.parent] == kept.parent
      }
    })
    and (every b in 1..new_ids.size {
      every a in 1..b {
        if new_ids[a] is some(new_a) and new_ids[b] is some(new_b) {
          new_a != new_b and (new_a < new_b or whole.accounts[a].parent != whole.accounts[b].parent)
        }
      }
    })
    and every new in 1..pruned.accounts.size { new_ids.has(new) }
}

// Returns these clerks and the departments above them, by department and then as they were
// declared.
fn Tree.with_those_above(self, clerks: [Id]) -> List<Id> {
  claim every id in result { root < id < @accounts.size }
  claim every clerk in clerks { clerk == root or result.has(clerk) }
  claim every j in 0..result.size {
    every i in 0..j {
      (@accounts[result[i]].parent, result[i]) < (@accounts[result[j]].parent, result[j])
    }
  }

  var is_kept = List.filled(@accounts.size, false), kept = List<Id>()
  for clerk in clerks { is_kept[clerk] = true }
  for id in reverse 1..@accounts.size {
    invariant every j in 0..kept.size {
      every i in 0..j { kept[i] > kept[j] }
    }

    invariant every clerk in clerks {
      clerk < is_kept.size and is_kept[clerk] and (clerk < id or kept.has(clerk))
    }

    if not is_kept[id] { continue }
    is_kept[@accounts[id].parent] = true
    kept.push(id)
  }

  kept.reverse()
  kept.sort_by_int(id => @accounts[id].parent)
  kept
}
