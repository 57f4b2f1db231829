// The ticks that each account has been charged. Unlike remembered use, these never fade.
import ./numbers { Natural }
import ./tree { Account, Id, Tree, root }

pub type Ledger { pub readonly tree: Tree, pub readonly ticks: List<Int> }
  claim adds_up(@tree.accounts, @ticks)
  claim every charged in @ticks { charged >= 0 }
  // The server's ticks are all of its clerks', however deep they are.
  claim @ticks[root] == clerks_total(@tree.accounts, @ticks)

// True if each department's ticks are the sum of its members'.
pub spec fn adds_up(accounts: [Account], ticks: [Int]) -> Bool {
  ticks.size == accounts.size and every id in 0..ticks.size {
    if accounts[id].kind == :department { ticks[id] == members_total(accounts, ticks, id) }
  }
}

spec fn clerks_total(accounts: [Account], ticks: [Int]) -> Int {
  range_list(0, ticks.size).sum(id => clerk_ticks(accounts, ticks, id))
}

spec fn clerk_ticks(accounts: [Account], ticks: [Int], id: Int) -> Int {
  if 0 <= id < min(accounts.size, ticks.size) and accounts[id].kind == :clerk {
    ticks[id]
  } else {
    0
  }
}

pub spec fn members_total(accounts: [Account], ticks: [Int], department: Int) -> Int {
  range_list(0, ticks.size).sum(id => ticks_within(accounts, ticks, department, id))
}

spec fn ticks_within(accounts: [Account], ticks: [Int], department: Int, id: Int) -> Int {
  is_member = 0 < id < min(accounts.size, ticks.size) and accounts[id].parent == department
  if is_member { ticks[id] } else { 0 }
}

pub fn Ledger.new(take tree: Tree) -> Ledger {
  claim result.tree == tree
  claim every charged in result.ticks { charged == 0 }

  Ledger { ticks: List.filled(tree.accounts.size, 0), tree }
}

// Charges some ticks to a clerk, and to each department above them.
pub fn Ledger.charge(edit self, clerk: Id, count: Natural) {
  require clerk < @ticks.size and @tree.accounts[clerk].kind == :clerk
  claim @tree == old @tree
  claim @ticks[clerk] == (old @ticks)[clerk] + count

  // No clerk pays for another's work, and nobody's charge is taken back.
  claim every id in 0..@ticks.size {
    if id != clerk and @tree.accounts[id].kind == :clerk { @ticks[id] == (old @ticks)[id] }
  }

  claim every id in 0..@ticks.size { @ticks[id] >= (old @ticks)[id] }

  var payer = clerk
  while payer != root {
    invariant payer == clerk or @tree.accounts[payer].kind == :department

    invariant @ticks[root] == (old @ticks)[root]

    // Every department adds up, except that the next to pay is short by this charge.
    invariant every id in 0..@ticks.size {
      match @tree.accounts[id].kind {
        :clerk =>
          @ticks[id] == (old @ticks)[id] + (if id == clerk and payer != clerk { count } else { 0 })
        :department => @ticks[id] >= (old @ticks)[id]
          and @ticks[id] + (if id == payer { count } else { 0 })
            == members_total(@tree.accounts, @ticks, id)
      }
    }

    proof only_parent_total_grows(@tree.accounts, @ticks, payer, count)
    @ticks[payer] += count
    payer = @tree.accounts[payer].parent
  }

  @ticks[root] += count
  proof sum_differs_at(
    range_list(0, @ticks.size),
    clerk,
    id => clerk_ticks(@tree.accounts, @ticks, id),
    id => clerk_ticks(@tree.accounts, old @ticks, id),
  )
}

// What was charged between two readings of a ledger adds up as well.
pub proof fn period_adds_up(accounts: [Account], start: [Int], end: [Int], period: [Int]) {
  require adds_up(accounts, start), adds_up(accounts, end), period.size == accounts.size
  require every id in 0..period.size { period[id] == end[id] - start[id] }
  claim adds_up(accounts, period)

  prove every id in 0..period.size {
    members_total(accounts, period, id)
      == members_total(accounts, end, id) - members_total(accounts, start, id)
  }
}

// The server's ticks are all that have been run, if only clerks have run any.
pub proof fn server_has_the_total(ledger: Ledger, ticks_run: [Int]) {
  require ticks_run.size == ledger.ticks.size
  require every id, account in ledger.tree.accounts {
    ticks_run[id] == if account.kind == :clerk { ledger.ticks[id] } else { 0 }
  }

  claim ledger.ticks[root] == ticks_run.sum()
}

pub proof fn only_parent_total_grows(accounts: [Account], ticks: [Int], payer: Int, count: Int) {
  require 0 <= payer < ticks.size, ticks.size == accounts.size

  spec charged = ticks.with_item_at(payer, ticks[payer] + count)
  claim every department in 0..ticks.size {
    members_total(accounts, charged, department) - members_total(accounts, ticks, department)
      == (if payer != root and accounts[payer].parent == department { count } else { 0 })
  } by {
    sum_differs_at(
      range_list(0, ticks.size),
      payer,
      id => ticks_within(accounts, charged, department, id),
      id => ticks_within(accounts, ticks, department, id),
    )
  }
}

// If no member's figure is over their true time, then nor is the total. Likewise if none is under.
pub proof fn total_in_units(
  accounts: [Account],
  ticks: [Int],
  shown: [Int],
  unit: Int,
  department: Int,
) {
  require shown.size == ticks.size, ticks.size == accounts.size

  spec ids = range_list(0, ticks.size)
  spec total = members_total(accounts, shown, department) * unit
  claim if every id in 1..ticks.size {
    if accounts[id].parent == department { shown[id] * unit <= ticks[id] }
  } {
    total <= members_total(accounts, ticks, department)
  }

  claim if every id in 1..ticks.size {
    if accounts[id].parent == department { shown[id] * unit >= ticks[id] }
  } {
    total >= members_total(accounts, ticks, department)
  }

  sum_scaled(
    ids,
    unit,
    id => ticks_within(accounts, shown, department, id),
    id => unit * ticks_within(accounts, shown, department, id),
  )
}
