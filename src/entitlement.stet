// What each account would have had from an ideal processor, which splits every tick by shares among
// the runnable accounts, level by level.
//
// A department only keeps a running total of what one share in it has earned. Its members catch up
// with that when someone below them starts or stops, or when they're read, so a tick costs nothing.
import ./decay { Natural }
import ./tree { Id, Shares, Tree, root }

// Entitlements are in fixed point, with 64 bits after the point.
pub const one_tick = i128(1) << 64

type Holder {
  parent: Id,
  shares: Shares,
  is_runnable: Bool = false,
  earned: i128 = 0,
  parent_per_share: i128 = 0,  // The parent's `per_share`, when this holder last caught up.
  runnable_shares: Int = 0,    // The shares of this holder's runnable members.
  per_share: i128 = 0,
}

// `path` is scratch space, kept to save an allocation in each call.
pub type Entitlements { holders: List<Holder>, path: List<Id> = [] }

pub fn Entitlements.new(tree: Tree) -> Entitlements {
  Entitlements {
    holders: tree.accounts.map(account => Holder {
      parent: account.parent,
      shares: account.shares,
    }),
  }
}

// Records that a clerk is runnable from this tick on.
pub fn Entitlements.start(edit self, clerk: Id, tick: Natural) {
  @catch_up(clerk, tick)

  var id = clerk
  while not @holders[id].is_runnable {
    @holders[id].is_runnable = true
    if id == root { return }

    parent = @holders[id].parent
    @holders[parent].runnable_shares += @holders[id].shares
    id = parent
  }
}

// Records that a clerk has nothing to run from this tick on.
pub fn Entitlements.stop(edit self, clerk: Id, tick: Natural) {
  require clerk < @holders.size and @holders[clerk].is_runnable

  @catch_up(clerk, tick)

  var id = clerk
  while @holders[id].runnable_shares == 0 {
    @holders[id].is_runnable = false
    if id == root { return }

    parent = @holders[id].parent
    @holders[parent].runnable_shares -= @holders[id].shares
    id = parent
  }
}

// Returns an account's entitlement for all the ticks before this one.
pub fn Entitlements.earned(edit self, id: Id, tick: Natural) -> i128 {
  @catch_up(id, tick)
  @holders[id].earned
}

// Brings every holder from the root down to this one up to date.
fn Entitlements.catch_up(edit self, lowest: Id, tick: Natural) {
  @path.clear()
  var id = lowest
  while id != root {
    @path.push(id)
    id = @holders[id].parent
  }

  var per_share = @holders[root].catch_up(one_tick * tick)
  for below in reverse @path { per_share = @holders[below].catch_up(per_share) }
}

// Collects what this holder's shares have earned, and returns its own members' total per share.
fn Holder.catch_up(edit self, parent_per_share: i128) -> i128 {
  if @is_runnable and parent_per_share > @parent_per_share {
    gain = (parent_per_share - @parent_per_share) * @shares
    @earned += gain
    if @runnable_shares > 0 { @per_share += gain / @runnable_shares }
  }

  @parent_per_share = parent_per_share
  @per_share
}
