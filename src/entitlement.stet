// What each account would have had from an ideal processor, which splits every tick by shares among
// the runnable accounts, level by level.
//
// A department only keeps a running total of what one share in it has earned. Its members catch up
// with that when someone below them starts or stops, or when they're read, so a tick costs nothing.
import ./numbers { Natural }
import ./tree { Id, Tree, root }

// Entitlements are in fixed point, with this many bits after the point.
pub const binary_places = 64
pub const one_tick = i128(1) << binary_places

type Holder {
  earned: i128 = 0,
  parent_per_share: i128 = 0,  // The parent's `per_share`, when this holder last caught up.
  per_share: i128 = 0,
  // The shares of its runnable members. A clerk with a task ready has 1, even while they're held.
  working_shares: u64 = 0,
  parent: u32,
  shares: u32,  // It has none while it's held, so it earns nothing, and nor do those below it.
}

// `path` is scratch space, with room for the departments above any clerk.
pub type Entitlements { holders: List<Holder>, path: List<u32> }

pub fn Entitlements.new(tree: Tree) -> Entitlements {
  Entitlements {
    holders: tree.accounts.map(account => Holder {
      parent: u32(account.parent),
      shares: u32(account.shares),
    }),
    path: List.filled(tree.accounts.count(account => account.kind == :department), u32(0)),
  }
}

// Records that an idle clerk has a task ready from this tick on, or that a ready one is idle.
pub inline fn Entitlements.switch(edit self, clerk: Id, tick: Natural) {
  (depth, per_share) = @catch_up_above(clerk, tick)
  edit holder = @holders[clerk]
  _ = holder.collect(per_share)

  is_starting = holder.working_shares == 0
  holder.working_shares = u64(Int(is_starting))
  @pass_up(depth, (2 * Int(is_starting) - 1) * Int(holder.shares))
}

// Gives an account this many shares from this tick on: none if it's held, or else its own.
pub fn Entitlements.set_shares(edit self, id: Id, shares: Natural, tick: Natural) {
  if @holders[id].has_work() {
    (depth, per_share) = @catch_up_above(id, tick)
    _ = @holders[id].share_out(per_share)
    @pass_up(depth, shares - Int(@holders[id].shares))
  }

  @holders[id].shares = u32(shares)
}

// Puts the departments above an account in `path`, and brings them up to date. Returns how many
// there are, and the total per share of the account's own.
inline fn Entitlements.catch_up_above(edit self, account: Id, tick: Natural) -> (Size, i128) {
  var depth: Size = 0, above = @holders[account].parent
  while above != 0 {
    @path[depth] = above
    depth += 1
    above = @holders[Int(above)].parent
  }

  var per_share = @holders[root].share_out(one_tick * tick)
  for id in reverse @path[..depth] { per_share = @holders[Int(id)].share_out(per_share) }
  (depth, per_share)
}

// Adds to the working shares of the first department in `path`. How far up that goes is hard to
// predict, so it's taken all the way, even as nothing.
inline fn Entitlements.pass_up(edit self, depth: Size, shares: Int) {
  var change = shares
  for id in @path[..depth] { change = @holders[Int(id)].add_working_shares(change) }
  _ = @holders[root].add_working_shares(change)
}

// Brings every holder up to date.
pub fn Entitlements.catch_up(edit self, tick: Natural) {
  _ = @holders[root].share_out(one_tick * tick)
  for id in 1..@holders.size {
    _ = @holders[id].share_out(@holders[Int(@holders[id].parent)].per_share)
  }
}

// Returns an account's entitlement up to the tick at which it last caught up.
pub fn Entitlements.earned(self, id: Id) -> i128 { @holders[id].earned }

// Returns the change that this makes to the parent's working shares.
inline fn Holder.add_working_shares(edit self, shares: Int) -> Int {
  had_work = @has_work()
  @working_shares = u64(Int(@working_shares) + shares)
  (Int(@has_work()) - Int(had_work)) * Int(@shares)
}

// True if it's runnable, or would be if it weren't held.
inline fn Holder.has_work(self) -> Bool { @working_shares > 0 }

// Collects what this holder's shares have earned since it last caught up, and returns that.
inline fn Holder.collect(edit self, parent_per_share: i128) -> Wide {
  gain = Wide.of(parent_per_share - @parent_per_share).times(u64(@shares) * u64(Int(@has_work())))
  @earned += gain.value()
  @parent_per_share = parent_per_share
  gain
}

// Collects this holder's gain, and returns its own members' total per share.
inline fn Holder.share_out(edit self, parent_per_share: i128) -> i128 {
  gain = @collect(parent_per_share)
  @per_share += gain.over(max(@working_shares, 1)).value()
  @per_share
}

// An i128 that isn't negative. In halves, it's multiplied or divided by a u64 without a call.
data Wide { high: u64, low: u64 }

inline fn Wide.of(value: i128) -> Wide { Wide { high: u64(value >> 64), low: u64.wrap(value) } }

inline fn Wide.value(self) -> i128 { i128(Int(@high)) * one_tick + @low }

inline fn Wide.times(self, factor: u64) -> Wide {
  Wide { high: @high * factor + @low.mul_high(factor), low: @low *% factor }
}

inline fn Wide.over(self, divisor: u64) -> Wide {
  require divisor > 0

  if @high < divisor {
    return Wide { high: 0, low: @high.div_wide(@low, divisor).0 }
  }

  Wide { high: @high / divisor, low: (@high % divisor).div_wide(@low, divisor).0 }
}
