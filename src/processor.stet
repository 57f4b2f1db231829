// The simulated processor, which runs a workload under the scheduler. It keeps no books, but logs
// what they need.
import ./allowance { Limit }
import ./decay { Charge, HalfLife, Use }
import ./fairness { Standings }
import ./heap_scheduler { HeapScheduler }
import ./limiter { Limiter, counts_nothing, counts_turn }
import ./log { Log }
import ./numbers { Natural }
import ./progress { Snapshot, does_no_harm, is_in_step }
import ./row_scheduler { RowScheduler }
import ./scheduler { Scheduler, snapshot }
import ./tree { Id, Tree, root }
import ./workload { Task, Workload }

pub type Processor {
  pub readonly now: Natural,
  account_count: Size,
  scheduler: AnyScheduler,
  workload: Workload,
  limiter: Limiter,
}
  claim if @scheduler is :rows(rows) { rows.is_ready(@now) }
  claim @now <= @workload.next_wake() and @account_count == @workload.countdowns.size
  claim is_in_step(@scheduler.standings(), @workload.countdowns)
  claim follows(@scheduler.standings(), @limiter, @now)

// Both make the same choices. Rows are much faster, and heaps can take any tree and half-life.
type AnyScheduler = rows(RowScheduler) | heaps(HeapScheduler)

spec fn AnyScheduler.standings(self) -> Standings {
  match self {
    :rows(rows) => rows.standings()
    :heaps(heaps) => heaps.standings()
  }
}

spec fn AnyScheduler.half_life(self) -> Int {
  match self {
    :rows(rows) => rows.half_life
    :heaps(heaps) => heaps.half_life
  }
}

// True if the scheduler holds just the accounts that the limiter does, and no review is overdue.
spec fn follows(standings: Standings, limiter: Limiter, now: Int) -> Bool {
  standings.tree == limiter.tree
    and standings.held == limiter.held()
    and now <= limiter.next_review()
}

// True if a step's ticks have been counted against the limits of whoever ran them.
spec fn counts_step(before: Snapshot, after: Snapshot, was: Limiter, limiter: Limiter) -> Bool {
  (before.standings.has_runnable_clerk() or counts_nothing(was, limiter))
    and every clerk, ticks in fairness.growth(before.counts, after.counts) {
      ticks == 0 or counts_turn(was, limiter, clerk, before.now, after.now)
    }
}

// True if a run has got to its end, or has filled the log on the way.
spec fn stops_in_time(start: Int, now: Int, end: Int, log: Log) -> Bool {
  log.start == start and start <= now <= max(start, end) and (now >= end or log.is_full())
}

pub spec fn Processor.snapshot(self) -> Snapshot {
  snapshot(@now, @scheduler.standings(), @workload, @limiter)
}

// An account's totals so far. Only a clerk runs, so a department's `ticks_run` is 0.
pub data Meter { ticks_run: Natural, use: Use }

pub fn Processor.new(tree: Tree, tasks: [Task], half_life: HalfLife, limits: [Limit]) -> Processor {
  spec start = result.snapshot()

  claim start.now == 0 and start.standings.tree == tree and start.standings.is_fresh()
  claim every count in start.counts { count == 0 }
  claim result.scheduler.half_life() == half_life and is_permutation(result.limiter.limits, limits)

  Processor {
    now: 0,
    account_count: tree.accounts.size,
    scheduler: match RowScheduler.new(tree, half_life) {
      some(rows) => :rows(rows)
      none => :heaps(HeapScheduler.new(tree, half_life))
    },
    workload: Workload.new(tasks, tree.accounts.size),
    limiter: Limiter.new(tree, limits),
  }
}

// Starts the log afresh, and runs until `end` or until the log can take no more.
pub fn Processor.run(edit self, end: Natural, edit log: Log) {
  claim does_no_harm(old @snapshot(), @snapshot())
  claim stops_in_time(old @now, @now, min(end, log.horizon()), log)
  claim @scheduler.half_life() == (old @scheduler).half_life()

  log.restart(@now)
  until = min(end, log.horizon())
  match edit @scheduler {
    :rows(rows) => @now = run_on(edit rows, edit @workload, edit @limiter, until, edit log)
    :heaps(heaps) => @now = run_on(edit heaps, edit @workload, edit @limiter, until, edit log)
  }
}

// This is built once for each scheduler, so no step has to ask which it has.
simd fn run_on(
  edit scheduler: any Scheduler,
  edit workload: Workload,
  edit limiter: Limiter,
  end: Natural,
  edit log: Log,
) -> Natural {
  spec start = snapshot(old log.start, old scheduler.standings(), old workload, old limiter)

  proved require scheduler.is_ready(log.start) and log.start <= workload.next_wake()
  proved require is_in_step(scheduler.standings(), workload.countdowns)
  proved require follows(scheduler.standings(), limiter, log.start)
  claim scheduler.is_ready(result) and result <= workload.next_wake()
  claim is_in_step(scheduler.standings(), workload.countdowns)
  claim follows(scheduler.standings(), limiter, result)
  claim does_no_harm(start, snapshot(result, scheduler.standings(), workload, limiter))
  claim stops_in_time(start.now, result, end, log) and log.horizon() == (old log).horizon()

  var now = log.start, affected = List<Id>(), woken = List<Id>()
  while now < end and not log.is_full() {
    // Holding and waking do no harm, and nor does a fair step.
    invariant does_no_harm(start, snapshot(now, scheduler.standings(), workload, limiter))
    invariant start.now <= now <= max(start.now, end)

    scheduler.set_time(now)
    if now == limiter.next_review() {
      spec before = snapshot(now, scheduler.standings(), workload, limiter)
      review_holds(edit scheduler, workload, edit limiter, edit affected, now, edit log)
      proof progress.holding_is_harmless(
        start,
        before,
        snapshot(now, scheduler.standings(), workload, limiter),
      )
    }

    if now == workload.next_wake() {
      spec before = snapshot(now, scheduler.standings(), workload, limiter)
      wake_tasks(edit scheduler, edit workload, proof_only(limiter), edit woken, now, edit log)
      proof progress.waking_is_harmless(
        start,
        before,
        snapshot(now, scheduler.standings(), workload, limiter),
      )
    }

    spec awake = snapshot(now, scheduler.standings(), workload, limiter)
    now = take_step(
      edit scheduler,
      edit workload,
      edit limiter,
      now,
      min(end, limiter.next_review()),
      edit log,
    )
    proof progress.fair_step_is_harmless(
      start,
      awake,
      snapshot(now, scheduler.standings(), workload, limiter),
      Charge.at(awake.now, scheduler.half_life()),
    )
  }

  now
}

// Holds and releases the accounts that are due. `affected` is scratch space.
fn review_holds(
  edit scheduler: any Scheduler,
  workload: Workload,
  edit limiter: Limiter,
  edit affected: List<Id>,
  now: Natural,
  edit log: Log,
) {
  spec before = snapshot(now, old scheduler.standings(), workload, old limiter)

  proved require scheduler.is_sound() and is_in_step(scheduler.standings(), workload.countdowns)
  proved require scheduler.standings().held == limiter.held()
  claim scheduler.is_sound() and is_in_step(scheduler.standings(), workload.countdowns)
  claim scheduler.standings().held == limiter.held() and counts_nothing(old limiter, limiter)
  claim progress.only_holds(before, snapshot(now, scheduler.standings(), workload, limiter))
  claim limiter.next_review() > old limiter.next_review()
    or limiter.next_review() == Int.max_value()

  limiter.review(edit affected)
  for told, id in affected {
    invariant scheduler.is_sound() and is_in_step(scheduler.standings(), workload.countdowns)
    invariant progress.only_holds(before, snapshot(now, scheduler.standings(), workload, limiter))
    invariant every other, is_held in scheduler.standings().held {
      is_held == limiter.held()[other] or affected[told..].has(other)
    }

    if limiter.is_held(id) == scheduler.is_held(id) { continue }

    scheduler.set_held(id, limiter.is_held(id), has_task: workload.countdowns[id] > 0)
    log.add_hold(id, now)
  }
}

// Readies the tasks that are due. `woken` is scratch space.
inline fn wake_tasks(
  edit scheduler: any Scheduler,
  edit workload: Workload,
  limiter: ProofOnly<Limiter>,
  edit woken: List<Id>,
  now: Natural,
  edit log: Log,
) {
  spec before = snapshot(now, old scheduler.standings(), old workload, old limiter)

  proved require scheduler.is_sound() and is_in_step(scheduler.standings(), workload.countdowns)
  claim scheduler.is_sound() and is_in_step(scheduler.standings(), workload.countdowns)
  claim progress.only_wakes(before, snapshot(now, scheduler.standings(), workload, limiter))
  claim workload.next_wake() > old workload.next_wake() or not workload.has_sleepers()

  workload.wake_due(edit woken)
  for told, clerk in woken {
    invariant scheduler.is_sound()
      and progress.is_in_step_but_for(woken[told..], scheduler.standings(), workload.countdowns)

    scheduler.wake(clerk)
    log.add(clerk, now)
  }
}

// Runs or idles until something happens, and returns that tick.
inline fn take_step(
  edit scheduler: any Scheduler,
  edit workload: Workload,
  edit limiter: Limiter,
  now: Natural,
  end: Natural,
  edit log: Log,
) -> Natural {
  spec before = snapshot(now, old scheduler.standings(), old workload, old limiter)
  spec charge = Charge.at(now, (old scheduler).half_life())

  proved require scheduler.is_ready(now) and is_in_step(scheduler.standings(), workload.countdowns)
  proved require now < end and now < workload.next_wake() and scheduler.knows_time(now)
  claim scheduler.is_ready(result) and is_in_step(scheduler.standings(), workload.countdowns)
  claim now < result <= min(end, workload.next_wake())
  claim limiter.next_review() >= min(old limiter.next_review(), result)
  claim counts_step(
    before,
    snapshot(result, scheduler.standings(), workload, limiter),
    old limiter,
    limiter,
  )
  claim progress.is_fair_step(
    before,
    snapshot(result, scheduler.standings(), workload, limiter),
    charge,
  )
  claim if before.standings.has_runnable_clerk() {
    decay.is_steady(now, result, scheduler.half_life(), charge)
  }

  until = min(end, workload.next_wake())
  if not scheduler.has_runnable() {
    proof fairness.no_run_is_fair(
      before.standings,
      fairness.growth(before.counts, before.counts),
      charge,
    )
    return until
  }

  step = scheduler.run(edit workload, edit limiter, now, until)
  if step.stopped is some(clerk) { log.add(clerk, step.end) }
  step.end
}

pub fn Processor.is_finished(self) -> Bool {
  spec standings = @snapshot().standings
  spec has_held_task = any id, countdown in @workload.countdowns {
    countdown > 0 and not standings.is_free(id)
  }

  claim result == not (standings.has_runnable_clerk() or has_held_task or @workload.has_sleepers())

  // A held clerk isn't runnable, so the scheduler can't tell.
  not @workload.has_sleepers() and @workload.countdowns.all(countdown => countdown == 0)
}

// Returns each account's meter, at its id.
pub fn Processor.meters(self) -> List<Meter> {
  claim result.map(meter => meter.ticks_run) == @snapshot().counts
  claim every id in 1..result.size { result[id].use.exact() == @snapshot().standings.uses[id] }

  List.filled_by(@account_count, id => Meter {
    ticks_run: @workload.ticks_run(id),
    use: match @scheduler {
      :rows(rows) => rows.use_of(id)
      :heaps(heaps) => if id == root { Use.new() } else { heaps.use_of(id) }
    },
  })
}
