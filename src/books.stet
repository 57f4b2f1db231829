// What each account has been charged and was entitled to, worked out from the processor's log and
// meters. Nothing here affects who runs.
import ./decay { HalfLife, Natural }
import ./entitlement { Entitlements }
import ./ledger { Ledger }
import ./processor { Log, Meter }
import ./tree { Tree }

pub type Books { half_life: HalfLife, ledger: Ledger, entitlements: Entitlements }

// An account's totals so far. The last two are in the fixed points of their own modules.
pub data Reading { received: Int = 0, entitled: i128 = 0, remembered: i128 = 0 }

pub fn Books.new(tree: Tree, half_life: HalfLife) -> Books {
  Books { half_life, ledger: Ledger.new(tree), entitlements: Entitlements.new(tree) }
}

pub fn Books.post(edit self, log: Log) {
  for change in log.changes {
    @entitlements.switch(Int(change.clerk), log.start + Int(change.ticks_in))
  }
}

// Returns each account's reading, given the meters at a tick up to which the log has been posted.
pub fn Books.balance(edit self, meters: [Meter], tick: Natural) -> List<Reading> {
  for id, meter in meters {
    if @ledger.tree.accounts[id].kind == :clerk and meter.ticks_run != @ledger.ticks[id] {
      @ledger.charge(id, meter.ticks_run - @ledger.ticks[id])
    }
  }

  @entitlements.catch_up(tick)
  List.filled_by(meters.size, id => Reading {
    received: @ledger.ticks[id],
    entitled: @entitlements.earned(id),
    remembered: meters[id].use.remembered(tick, @half_life),
  })
}
