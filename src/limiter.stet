// Which accounts are held by their limits, and how long a clerk can run before that may change.
//
// A limit is looked at when a clerk below it runs. Once it's used up it has an alarm instead, at
// each tick where it may start or stop holding its account, until it's renewed.
part proofs/limiter

import ./alarms { Alarms, Owner, nobody }
import ./allowance { Allowance, Limit }
import ./fairness { pays_for }
import ./numbers { Natural, Positive }
import ./tree { Id, Tree }

// One of an account's limits. `next` is another, or else the nearest in the departments above.
data Link { allowance: Allowance, next: Size?, is_holding: Bool = false }

pub type Limiter {
  links: List<Link>,  // A link's alarm has its position plus one, since 0 is nobody's.
  first_links: List<Size?>,  // For each account, the start of the chain of limits that it's under.
  hold_counts: List<Natural>,  // For each account, how many of its own limits hold it.
  alarms: Alarms,
  pub readonly tree: ProofOnly<Tree>,
  // Each link's limit and `next`, which never change.
  pub readonly limits: ProofOnly<List<Limit>>,
  nexts: ProofOnly<List<Size?>>,
}
  claim @first_links.size == @tree.accounts.size
    and are_chained(@tree, @limits, @first_links, @nexts)
  claim @links.size == @limits.size and @nexts.size == @limits.size
  claim every at, link in @links {
    link.allowance.limit == @limits[at] and link.next == @nexts[at]
  }

// The account of each limit.
pub spec fn Limiter.limited(self) -> [Int] { @limits.map(limit => Int(limit.account)) }

// The ticks that have been counted against the limit at this position.
pub spec fn Limiter.charged(self, at: Int) -> [Int] {
  require 0 <= at < @limits.size

  @links[at].allowance.charged
}

// True if these ticks have been counted against each limit of the clerk and of the departments
// above them, and against no other.
pub spec fn counts_turn(before: Limiter, after: Limiter, clerk: Int, start: Int, end: Int) -> Bool {
  after.limits == before.limits and every at, limit in after.limits {
    after.charged(at)
      == if pays_for(after.tree, limit.account, clerk) {
        before.charged(at) + range_list(start, end)
      } else {
        before.charged(at)
      }
  }
}

// True if no tick has been counted against any limit, and none has been forgotten.
pub spec fn counts_nothing(before: Limiter, after: Limiter) -> Bool {
  after.limits == before.limits
    and every at in 0..after.limits.size { after.charged(at) == before.charged(at) }
}

// Whether each account is held.
pub spec fn Limiter.held(self) -> [Bool] { @hold_counts.map(count => count > 0) }

pub fn Limiter.new(tree: Tree, limits: [Limit]) -> Limiter {
  claim result.held().size == tree.accounts.size and every is_held in result.held() { not is_held }
  claim result.tree == tree and is_permutation(result.limits, limits)
  claim every at in 0..limits.size { result.charged(at).is_empty() }

  sorted = limits.sorted_by(limit => limit.account)
  var links = List<Link>(), first_links: List<Size?> = [none]
  for id in 1..tree.accounts.size {
    invariant first_links.size == id and begin_chains(tree, sorted, links, first_links)
    invariant every link in links { link.allowance.limit.account < id }

    var first = first_links[tree.accounts[id].parent]
    while sorted.get(links.size) is some(limit) and limit.account == id {
      invariant begin_chains(tree, sorted, links, first_links)
      invariant every link in links { link.allowance.limit.account <= id }
      invariant is_last_over(tree, sorted, id, links.size, first)

      links.push(Link { allowance: Allowance.new(limit), next: first })
      first = links.size - 1
    }

    first_links.push(first)
  }

  if links.size < limits.size { panic("each limit is on an account below the root") }

  longest_period = limits.max_by(limit => limit.period)?.period else 0
  Limiter {
    links,
    first_links,
    hold_counts: List.filled(tree.accounts.size, 0),
    alarms: Alarms.new(longest_period, limits.size),
    tree: proof_only(tree),
    limits: proof_only(sorted),
    nexts: proof_only(links.map(link => link.next)),
  }
}

pub inline fn Limiter.has_limits(self) -> Bool { not @links.is_empty() }

// Nobody is held or released before this tick, at which `review` has to be called.
pub inline fn Limiter.next_review(self) -> Natural { @alarms.next }

pub inline fn Limiter.is_held(self, id: Id) -> Bool { @hold_counts[id] > 0 }

// Starts and ends the holds that are due, and fills `affected` with their accounts. One that has
// several limits may be listed twice, or be as it was.
pub fn Limiter.review(edit self, edit affected: List<Id>) {
  claim @next_review() > old @next_review() or @next_review() == Int.max_value()
  claim counts_nothing(old self, self) and every id in affected { @limited().has(id) }
  claim @held().size == (old @held()).size
    and every id, is_held in @held() { is_held == (old @held())[id] or affected.has(id) }

  affected.clear()
  now = @alarms.next
  var owner = @alarms.take_due()
  while owner != nobody {
    following = @alarms.follower(owner)  // Setting its alarm again would lose this.
    edit link = @links[Int(owner) - 1]
    link.allowance.catch_up(now)
    if link.allowance.holds() != link.is_holding {
      link.is_holding = not link.is_holding
      @hold_counts[link.allowance.limit.account] += if link.is_holding { 1 } else { -1 }
      affected.push(link.allowance.limit.account)
    }

    if link.allowance.is_used_up() { @alarms.set(owner, now, link.allowance.next_change - now) }
    owner = following
  }
}

// Returns how many ticks, up to `most`, a clerk can be charged at once from this one on.
pub inline fn Limiter.room(edit self, clerk: Id, now: Natural, most: Natural) -> Natural {
  claim result <= most and counts_nothing(old self, self)

  var room = most, next = @first_links[clerk]
  while next is some(at) {
    room = min(room, @links[at].allowance.room(now))
    next = @links[at].next
  }

  room
}

// Counts some ticks, from this one on, against a clerk's limits and those above them.
pub inline fn Limiter.charge(edit self, clerk: Id, now: Natural, ticks: Positive) {
  claim @next_review() >= min(old @next_review(), now + ticks)
  claim counts_turn(old self, self, clerk, now, now + ticks)

  var next = @first_links[clerk]
  spec var done_from = @links.size
  while next is some(at) {
    invariant 0 <= done_from <= @links.size and is_last_over(@tree, @limits, clerk, done_from, next)
    invariant @links.size == @limits.size and every other, link in @links {
      was = (old @links)[other].allowance.charged
      is_counted = other >= done_from and pays_for(@tree, @limits[other].account, clerk)
      link.allowance.limit == @limits[other]
        and link.next == @nexts[other]
        and link.allowance.charged
          == if is_counted { was + range_list(now, now + ticks) } else { was }
    }

    proof chain_goes_on(@tree, @limits, @first_links, @nexts, clerk, at)
    spec done_from = at
    if @links[at].allowance.charge(now, ticks) { @alarms.set(Owner(at + 1), now + ticks, wait: 0) }
    next = @links[at].next
  }
}
