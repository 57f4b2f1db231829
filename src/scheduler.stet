// What the processor needs of a scheduler, and how the rows and the heaps each give it. What it's
// proved to do with either is claimed once, in src/processor.stet.
import ./decay { Charge, HalfLife }
import ./fairness { Standings, is_leaf }
import ./heap_scheduler { HeapScheduler }
import ./limiter { Limiter }
import ./numbers { Natural }
import ./progress { Snapshot, is_in_step }
import ./row_scheduler { RowScheduler }
import ./tree { Id }
import ./workload { Workload }

// The tick at which some turns ended, and the clerk who ran out of work then, if one did.
pub data Step { end: Natural, stopped: Id? }

pub trait Scheduler {
  spec standings(self) -> Standings
  spec half_life(self) -> HalfLife

  // What the methods below need. The defaults suit a scheduler whose rules are all claims on its
  // type, and that doesn't keep the time.
  spec is_sound(self) -> Bool { true }

  // True if it's sound, and what it knows of the time isn't wrong for this tick.
  spec is_ready(self, _now: Natural) -> Bool { true }

  // True once `set_time` has been called for this tick.
  spec knows_time(self, _now: Natural) -> Bool { true }

  set_time(edit self, now: Natural)
    proved require @is_ready(now)

  is_held(self, id: Id) -> Bool

  set_held(edit self, account: Id, is_held: Bool, has_task: Bool)
    proved require @is_sound() and (is_leaf(@standings().tree, account) or not has_task)
    proved require @standings().is_runnable_clerk(account) == (has_task and is_held)

  wake(edit self, clerk: Id)
    proved require @is_sound() and not @standings().is_runnable_clerk(clerk)

  has_runnable(self) -> Bool
    proved require @is_sound()

  // Runs one turn or more, no further than `end`, and takes them off the countdowns and the limits.
  run(edit self, edit workload: Workload, edit limiter: Limiter, now: Natural, end: Natural) -> Step
    proved require @is_ready(now) and @knows_time(now) and @standings().has_runnable_clerk()
    proved require is_in_step(@standings(), workload.countdowns) and now < end
}

pub spec fn snapshot(
  now: Int,
  standings: Standings,
  workload: Workload,
  limiter: Limiter,
) -> Snapshot {
  Snapshot { now, standings, counts: workload.counts(), limited: limiter.limited() }
}

pub RowScheduler is Scheduler {
  spec fn standings(self) -> Standings { @standings() }
  spec fn half_life(self) -> HalfLife { @half_life }
  spec fn is_sound(self) -> Bool { @is_sound() }

  spec fn is_ready(self, now: Natural) -> Bool {
    @is_sound() and decay.is_steady(now, @next_change, @half_life, @charge)
  }

  spec fn knows_time(self, now: Natural) -> Bool { now < @next_change }

  inline fn set_time(edit self, now: Natural) {
    if now >= @next_change { @set_time(now) }
  }

  inline fn is_held(self, id: Id) -> Bool { @held[id] }

  inline fn set_held(edit self, account: Id, is_held: Bool, has_task: Bool) {
    @set_held(account, is_held, has_task)
  }

  inline fn wake(edit self, clerk: Id) { @wake(clerk) }

  inline fn has_runnable(self) -> Bool { @has_runnable() }

  // The rows owe their speed to choosing and charging in one pass, for many turns in a row. So a
  // clerk who has run out of work is only stopped afterward.
  inline fn run(
    edit self,
    edit workload: Workload,
    edit limiter: Limiter,
    now: Natural,
    end: Natural,
  ) -> Step {
    ticks = min(@next_change, end) - now

    // Any turn may use up a limit, so they're only taken many at a time if there are no limits.
    // With a call for each case, the busiest loop doesn't have to ask which it's in.
    (clerk, reached) = if limiter.has_limits() {
      room = limiter.room(@front_clerk(), now, ticks)
      (chosen, room_left) = @run_for(room, edit workload.countdowns, is_single_turn: true)
      limiter.charge(chosen, now, room - room_left)
      (chosen, now + room - room_left)
    } else {
      (last, ticks_left) = @run_for(ticks, edit workload.countdowns, is_single_turn: false)
      (last, now + ticks - ticks_left)
    }

    prove fairness.growth(old workload.counts(), workload.counts())
      == fairness.growth(workload.countdowns, old workload.countdowns)
    prove fairness.growth(old workload.counts(), workload.counts())[clerk] > 0
    if workload.countdowns[clerk] > 0 or workload.end_countdown(clerk, reached) {
      return Step { end: reached, stopped: none }
    }

    @stop(clerk)
    Step { end: reached, stopped: clerk }
  }
}

pub HeapScheduler is Scheduler {
  spec fn standings(self) -> Standings { @standings() }
  spec fn half_life(self) -> HalfLife { @half_life }

  // The heaps work out each turn's charge as they take it.
  inline fn set_time(edit self, _now: Natural) {}

  inline fn is_held(self, id: Id) -> Bool { @held[id] }

  inline fn set_held(edit self, account: Id, is_held: Bool, has_task: Bool) {
    @set_held(account, is_held, has_task)
  }

  inline fn wake(edit self, clerk: Id) { @wake(clerk) }

  inline fn has_runnable(self) -> Bool { @has_runnable() }

  // A heap can only give up its root. So the heaps choose a turn, learn whether its clerk has more
  // to run, and only then charge it.
  inline fn run(
    edit self,
    edit workload: Workload,
    edit limiter: Limiter,
    now: Natural,
    end: Natural,
  ) -> Step {
    spec before = snapshot(now, @standings(), workload, limiter)
    charge = Charge.at(now, @half_life)
    clerk = @next_clerk()
    ticks = min(decay.next_change(now, @half_life), end) - now
    most = limiter.room(clerk, now, min(ticks, workload.countdowns[clerk]))
    turn = @longest_turn(clerk, charge, most)
    limiter.charge(clerk, now, turn)
    reached = now + turn
    workload.countdowns[clerk] -= turn
    prove workload.counts() == before.counts.with_item_at(clerk, before.counts[clerk] + turn)
    has_more = workload.countdowns[clerk] > 0 or workload.end_countdown(clerk, reached)
    @charge(clerk, charge, turn, has_more)
    proof progress.one_turn_is_fair(
      before,
      snapshot(reached, @standings(), workload, limiter),
      clerk,
      turn,
      charge,
    )
    Step { end: reached, stopped: if has_more { none } else { clerk } }
  }
}
