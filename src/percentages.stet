// The agreed and got columns, in tenths of a percent. Each is rounded once, from the exact
// fraction.
import big { Integer }
import ./tree { Account, Id, Tree, root }

// True if this is the nearest number of tenths to a fraction, or the higher of two that are as
// near.
pub spec fn is_nearest(tenths: Int, part: Int, whole: Int) -> Bool {
  -whole < 2 * (tenths * whole - 1000 * part) <= whole
}

// Equal fractions show the same percentage, whichever columns they're in.
pub proof fn equal_fractions_show_alike(a: Int, b: Int, fraction: (Int, Int), other: (Int, Int)) {
  require is_nearest(a, fraction.0, fraction.1), is_nearest(b, other.0, other.1)
  require fraction.0 * other.1 == other.0 * fraction.1
  claim a == b
}

pub inline fn got(ticks: Int, busy_ticks: Int) -> Int {
  require 0 <= ticks <= busy_ticks and busy_ticks > 0
  claim is_nearest(result, ticks, busy_ticks)

  Int(1000).mul_div(ticks, busy_ticks, :half_up) else never
}

// An account's part of the server is the product of its shares and those of the departments above
// it, over the product of all the shares at each of those levels.
spec fn part_of(city: Tree, id: Int) -> Int {
  decreases max(id, 0)
  claim result > 0

  if not root < id < city.accounts.size { return 1 }
  part_of(city, city.accounts[id].parent) * city.accounts[id].shares
}

spec fn whole_of(city: Tree, id: Int) -> Int {
  decreases max(id, 0)
  claim result >= 0

  if not root < id < city.accounts.size { return 1 }
  whole_of(city, city.accounts[id].parent) * shares_in(city.accounts[1..], city.accounts[id].parent)
}

spec fn shares_in(accounts: [Account], department: Int) -> Int {
  accounts.sum(account => if account.parent == department { account.shares } else { 0 })
}

// Each level of departments can add thirty bits or more to both numbers.
data Fraction { part: Integer, whole: Integer }

// Returns the part of the whole server that each account's shares stand for, at its id.
pub fn agreed(city: Tree) -> List<Int> {
  claim result.size == city.accounts.size
  claim every id, tenths in result { is_nearest(tenths, part_of(city, id), whole_of(city, id)) }

  issued = shares_issued(city)

  // What one share stands for, in each department that has members.
  var per_share = Map<Id, Fraction>(), percentages: List<Int> = [1000]
  per_share[root] = Fraction { part: Integer.from_int(1), whole: Integer.from_int(issued[root]) }
  percentages.reserve_exact(city.accounts.size - 1)
  for id in 1..city.accounts.size {
    invariant percentages.size == id and every done, tenths in percentages {
      is_nearest(tenths, part_of(city, done), whole_of(city, done))
    }

    invariant every department, one in per_share {
      department < issued.size
        and one.part.value() == part_of(city, department)
        and one.whole.value() == whole_of(city, department) * issued[department]
    }

    account = city.accounts[id]
    share = per_share.get(account.parent) else panic("a department comes before its members")
    tenths = share.part.mul_int(1000 * account.shares).div_rounded(share.whole, :half_up)?.to_int()
    percentages.push(tenths else panic("an account has at most the whole server"))
    if issued[id] > 0 {
      per_share[id] = Fraction {
        part: share.part.mul_int(account.shares),
        whole: share.whole.mul_int(issued[id]),
      }
    }
  }

  percentages
}

fn shares_issued(city: Tree) -> List<Int> {
  claim result.size == city.accounts.size
  claim every id, shares in result { shares == shares_in(city.accounts[1..], id) }

  var issued = List.filled(city.accounts.size, 0)
  for account in city.accounts[1..] { issued[account.parent] += account.shares }
  issued
}
