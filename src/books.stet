// What each account has been charged and was entitled to, worked out from the processor's log and
// meters. Nothing here affects who runs.
import ./decay { HalfLife, Natural }
import ./entitlement { Entitlements }
import ./ledger { Ledger }
import ./log { Log }
import ./processor { Meter }
import ./tree { Id, Tree }

pub type Books { half_life: HalfLife, ledger: Ledger, entitlements: Entitlements }

// An account's totals so far. The last two are in the fixed points of their own modules.
pub data Reading { received: Int = 0, entitled: i128 = 0, remembered: i128 = 0 }

pub fn Books.new(take tree: Tree, half_life: HalfLife) -> Books {
  Books { half_life, entitlements: Entitlements.new(tree), ledger: Ledger.new(tree) }
}

pub fn Books.post(edit self, log: Log) {
  log.replay((clerk, tick) => @entitlements.switch(clerk, tick))
}

// Brings the books up to a tick, given the meters then. The log has to be posted that far.
pub fn Books.balance(edit self, meters: [Meter], tick: Natural) {
  for id, meter in meters {
    if @ledger.tree.accounts[id].kind == :clerk and meter.ticks_run != @ledger.ticks[id] {
      @ledger.charge(id, meter.ticks_run - @ledger.ticks[id])
    }
  }

  @entitlements.catch_up(tick)
}

// Returns an account's reading, at the tick when the books were last balanced.
pub fn Books.reading(self, id: Id, meter: Meter, tick: Natural) -> Reading {
  Reading {
    received: @ledger.ticks[id],
    entitled: @entitlements.earned(id),
    remembered: meter.use.remembered(tick, @half_life),
  }
}
