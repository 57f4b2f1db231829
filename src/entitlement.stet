// What each account would have had from an ideal processor, which splits every tick by shares among
// the runnable accounts, level by level.
//
// A department only keeps a running total of what one share in it has earned. Its members catch up
// with that when someone below them starts or stops, or when they're read, so a tick costs nothing.
import ./decay { Natural }
import ./tree { Id, Shares, Tree, root }

// Entitlements are in fixed point, with 64 bits after the point.
pub const one_tick = i128(1) << 64

type Holder {
  parent: Id,
  shares: Shares,
  is_runnable: Bool = false,
  earned: i128 = 0,
  parent_per_share: i128 = 0,  // The parent's `per_share`, when this holder last caught up.
  runnable_shares: Int = 0,    // The shares of this holder's runnable members.
  per_share: i128 = 0,
}

// `path` is scratch space, kept to save an allocation in each call.
pub type Entitlements { holders: List<Holder>, path: List<Id> = [] }

pub fn Entitlements.new(tree: Tree) -> Entitlements {
  Entitlements {
    holders: tree.accounts.map(account => Holder {
      parent: account.parent,
      shares: account.shares,
    }),
  }
}

// Records that an idle clerk is runnable from this tick on, or that a runnable one is idle.
pub fn Entitlements.switch(edit self, clerk: Id, tick: Natural) {
  @path.clear()
  var id = clerk
  while id != root {
    @path.push(id)
    id = @holders[id].parent
  }

  var per_share = @holders[root].catch_up(one_tick * tick)
  for below in reverse @path { per_share = @holders[below].catch_up(per_share) }

  var is_runnable = not @holders[clerk].is_runnable
  for below in @path {
    edit holder = @holders[below]
    change = (Int(is_runnable) - Int(holder.is_runnable)) * holder.shares
    holder.is_runnable = is_runnable
    edit parent = @holders[holder.parent]
    parent.runnable_shares += change
    is_runnable = parent.runnable_shares > 0
  }

  @holders[root].is_runnable = is_runnable
}

// Brings every holder up to date.
pub fn Entitlements.catch_up(edit self, tick: Natural) {
  _ = @holders[root].catch_up(one_tick * tick)
  for id in 1..@holders.size {
    _ = @holders[id].catch_up(@holders[@holders[id].parent].per_share)
  }
}

// Returns an account's entitlement up to the tick at which it last caught up.
pub fn Entitlements.earned(self, id: Id) -> i128 { @holders[id].earned }

// Collects what this holder's shares have earned, and returns its own members' total per share.
fn Holder.catch_up(edit self, parent_per_share: i128) -> i128 {
  if @is_runnable and parent_per_share > @parent_per_share {
    gain = (parent_per_share - @parent_per_share) * @shares
    @earned += gain
    if @runnable_shares > 0 { @per_share += gain / @runnable_shares }
  }

  @parent_per_share = parent_per_share
  @per_share
}
