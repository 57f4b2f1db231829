// What each account has been charged and was entitled to, worked out from the processor's log and
// meters. Nothing here affects who runs.
import ./allowance { Limit }
import ./decay { HalfLife }
import ./entitlement { Entitlements }
import ./held_time { HeldTime }
import ./ledger { Ledger }
import ./log { Log }
import ./numbers { Natural }
import ./processor { Meter }
import ./tree { Id, Tree, root }

pub type Books {
  half_life: HalfLife,
  pub readonly ledger: Ledger,
  entitlements: Entitlements,
  // It costs something at every change, so it's left out if nobody can be held.
  held_time: HeldTime?,
}

// An account's totals so far. The last two are in the fixed points of their own modules.
pub data Reading { received: Int = 0, held: Int = 0, entitled: i128 = 0, remembered: i128 = 0 }

pub fn Books.new(take tree: Tree, half_life: HalfLife, limits: [Limit]) -> Books {
  claim result.ledger.tree == tree
  claim every charged in result.ledger.ticks { charged == 0 }

  held_time = if limits.is_empty() { none } else { HeldTime.new(tree) }
  Books { half_life, entitlements: Entitlements.new(tree), held_time, ledger: Ledger.new(tree) }
}

pub fn Books.post(edit self, log: Log) {
  claim @ledger == old @ledger

  log.replay((change, tick) => match change {
    :work(clerk) => {
      @entitlements.switch(clerk, tick)
      if edit @held_time is some(held_time) { held_time.switch_work(clerk, tick) }
    }
    :hold(id) => @post_hold(id, tick)
  })
}

fn Books.post_hold(edit self, id: Id, tick: Natural) {
  edit held_time = @held_time else panic("only a limit holds an account")
  is_held = held_time.switch_hold(id, tick)
  @entitlements.set_shares(id, if is_held { 0 } else { @ledger.tree.accounts[id].shares }, tick)
}

// Brings the books up to a tick, given the meters then. The log has to be posted that far.
pub fn Books.balance(edit self, meters: [Meter], tick: Natural) {
  require meters.size == @ledger.ticks.size
  claim @ledger.tree == old @ledger.tree

  // Each tick that's been run is charged once, to the clerk who ran it, and stays charged.
  claim every id, account in @ledger.tree.accounts {
    if account.kind == :clerk { @ledger.ticks[id] == meters[id].ticks_run }
  }

  claim @ledger.ticks[root] == meters.sum(meter => meter.ticks_run)
  claim every id in 0..meters.size { @ledger.ticks[id] >= (old @ledger.ticks)[id] }

  for id, meter in meters {
    charged = if @ledger.tree.accounts[id].kind == :clerk { @ledger.ticks[id] } else { 0 }
    if meter.ticks_run != charged { @ledger.charge(id, meter.ticks_run - charged) }
  }

  proof ledger.server_has_the_total(@ledger, meters.map(meter => meter.ticks_run))
  @entitlements.catch_up(tick)
}

// Returns an account's reading, at the tick when the books were last balanced.
pub fn Books.reading(self, id: Id, meter: Meter, tick: Natural) -> Reading {
  Reading {
    received: @ledger.ticks[id],
    held: @held_time?.ticks(id, tick) else 0,
    entitled: @entitlements.earned(id),
    remembered: meter.use.remembered(tick, @half_life),
  }
}
