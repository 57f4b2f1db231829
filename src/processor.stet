// The simulated processor, which runs a workload under the scheduler. It keeps no books, but logs
// what they need.
import ./decay { HalfLife, Natural, Use }
import ./fairness { Standings, is_leaf }
import ./log { Log }
import ./row_scheduler { RowScheduler }
import ./scheduler { Scheduler }
import ./tree { Id, Tree, root }
import ./workload { Task, Workload }

pub type Processor {
  pub readonly now: Natural,
  account_count: Size,
  scheduler: AnyScheduler,
  workload: Workload,
}
  claim if @scheduler is :rows(rows) { rows.is_sound() }
  claim is_in_step(@scheduler.standings(), @workload.countdowns)

// Both make the same choices. Rows are much faster, and heaps can take any tree and half-life.
type AnyScheduler = rows(RowScheduler) | heaps(Scheduler)

spec fn AnyScheduler.standings(self) -> Standings {
  match self {
    :rows(rows) => rows.standings()
    :heaps(heaps) => heaps.standings()
  }
}

// True if only clerks have work, and the scheduler takes just those who do to be runnable.
spec fn is_in_step(standings: Standings, countdowns: [Natural]) -> Bool {
  countdowns.size == standings.uses.size and every id, countdown in countdowns {
    (countdown > 0) == (is_leaf(standings.tree, id) and standings.runnable[id])
  }
}

// The same, but for some clerks whose work the scheduler hasn't been told of yet.
spec fn is_in_step_but_for(untold: [Id], standings: Standings, countdowns: [Natural]) -> Bool {
  countdowns.size == standings.uses.size and every id, countdown in countdowns {
    (countdown > 0 and not untold.has(id))
      == (is_leaf(standings.tree, id) and standings.runnable[id])
  }
}

// An account's totals so far. Only a clerk runs, so a department's `ticks_run` is 0.
pub data Meter { ticks_run: Natural, use: Use }

pub fn Processor.new(tree: Tree, tasks: [Task], half_life: HalfLife) -> Processor {
  Processor {
    now: 0,
    account_count: tree.accounts.size,
    scheduler: match RowScheduler.new(tree, half_life) {
      some(rows) => :rows(rows)
      none => :heaps(Scheduler.new(tree, half_life))
    },
    workload: Workload.new(tasks, tree.accounts.size),
  }
}

// Starts the log afresh, and runs until `end` or until the log can take no more.
pub fn Processor.run(edit self, end: Natural, edit log: Log) {
  log.restart(@now)
  until = min(end, log.horizon())
  match edit @scheduler {
    :rows(rows) => @now = run_rows(edit rows, edit @workload, until, edit log)
    :heaps(heaps) => @now = run_heaps(edit heaps, edit @workload, until, edit log)
  }
}

simd fn run_rows(
  edit scheduler: RowScheduler,
  edit workload: Workload,
  end: Natural,
  edit log: Log,
) -> Natural {
  proved require scheduler.is_sound() and is_in_step(scheduler.standings(), workload.countdowns)
  claim scheduler.is_sound() and is_in_step(scheduler.standings(), workload.countdowns)

  var now = log.start, woken = List<Id>()
  while now < end and not log.is_full() {
    invariant scheduler.is_sound() and is_in_step(scheduler.standings(), workload.countdowns)

    if now >= scheduler.next_change { scheduler.set_time(now) }
    if now == workload.next_wake() {
      workload.wake_due(edit woken)
      for told, clerk in woken {
        invariant scheduler.is_sound()
        invariant is_in_step_but_for(woken[told..], scheduler.standings(), workload.countdowns)

        scheduler.wake(clerk)
        log.add(clerk, now)
      }
    }

    if not scheduler.has_runnable() {
      now = min(workload.next_wake(), end)
      continue
    }

    until = min(min(scheduler.next_change, end), workload.next_wake())
    (clerk, ticks_left) = scheduler.run(until - now, edit workload.countdowns)
    now = until - ticks_left
    if workload.countdowns[clerk] == 0 and not workload.end_countdown(clerk, now) {
      scheduler.stop(clerk)
      log.add(clerk, now)
    }
  }

  now
}

fn run_heaps(
  edit scheduler: Scheduler,
  edit workload: Workload,
  end: Natural,
  edit log: Log,
) -> Natural {
  proved require is_in_step(scheduler.standings(), workload.countdowns)
  claim is_in_step(scheduler.standings(), workload.countdowns)

  var now = log.start, woken = List<Id>()
  while now < end and not log.is_full() {
    invariant is_in_step(scheduler.standings(), workload.countdowns)

    if now == workload.next_wake() {
      workload.wake_due(edit woken)
      for told, clerk in woken {
        invariant is_in_step_but_for(woken[told..], scheduler.standings(), workload.countdowns)

        scheduler.wake(clerk)
        log.add(clerk, now)
      }
    }

    if scheduler.has_runnable() {
      clerk = scheduler.next_clerk()
      workload.countdowns[clerk] -= 1
      has_more = workload.countdowns[clerk] > 0 or workload.end_countdown(clerk, now + 1)
      scheduler.charge(clerk, now, has_more)
      now += 1
      if not has_more { log.add(clerk, now) }
    } else {
      now = min(workload.next_wake(), end)
    }
  }

  now
}

pub fn Processor.is_finished(self) -> Bool {
  has_runnable = match @scheduler {
    :rows(rows) => rows.has_runnable()
    :heaps(heaps) => heaps.has_runnable()
  }

  not has_runnable and not @workload.has_sleepers()
}

// Returns each account's meter, at its id.
pub fn Processor.meters(self) -> List<Meter> {
  List.filled_by(@account_count, id => Meter {
    ticks_run: @workload.ticks_run(id),
    use: match @scheduler {
      :rows(rows) => rows.use_of(id)
      :heaps(heaps) => if id == root { Use.new() } else { heaps.use_of(id) }
    },
  })
}
