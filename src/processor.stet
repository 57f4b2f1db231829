// The simulated processor, which runs a workload under the scheduler one tick at a time.
import ./decay { HalfLife, Natural }
import ./entitlement { Entitlements }
import ./scheduler { Scheduler }
import ./tree { Id, Tree, root }
import ./workload { Task, Workload }

pub type Processor {
  pub readonly now: Natural,
  scheduler: Scheduler,
  entitlements: Entitlements,
  workload: Workload,
}

// An account's totals so far. The last two are in the fixed points of their own modules.
pub data Reading { received: Int = 0, entitled: i128 = 0, remembered: i128 = 0 }

pub fn Processor.new(tree: Tree, tasks: [Task], half_life: HalfLife) -> Processor {
  Processor {
    now: 0,
    scheduler: Scheduler.new(tree, half_life),
    entitlements: Entitlements.new(tree),
    workload: Workload.new(tasks, tree.accounts.size),
  }
}

pub fn Processor.run_until(edit self, end: Natural) {
  while @now < end {
    if @now == @workload.next_wake() {
      @workload.wake_due(clerk => {
        @scheduler.wake(clerk)
        @entitlements.start(clerk, @now)
      })
    }

    if @scheduler.has_runnable() { @run_tick() } else { @now = min(@workload.next_wake(), end) }
  }
}

pub fn Processor.is_finished(self) -> Bool {
  not @scheduler.has_runnable() and not @workload.has_sleepers()
}

pub fn Processor.busy_ticks(self) -> Int { @scheduler.ledger.ticks[root] }

pub fn Processor.reading(edit self, id: Id) -> Reading {
  Reading {
    received: @scheduler.ledger.ticks[id],
    entitled: @entitlements.earned(id, @now),
    remembered: @scheduler.remembered(id, @now),
  }
}

fn Processor.run_tick(edit self) {
  @scheduler.run_tick(@now, clerk => {
    is_runnable = @workload.run(clerk, 1, @now + 1)
    if not is_runnable { @entitlements.stop(clerk, @now + 1) }
    is_runnable
  })

  @now += 1
}
