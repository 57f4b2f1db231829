// The scripted tasks as they run: which are asleep, and how long each clerk can run before one of
// their bursts may end.
import ./alarms { Alarms, Owner, nobody }
import ./lines { EntryId, Lines }
import ./numbers { Natural, Positive }
import ./tree { Id }

// Each copy of a task needs `run` ticks of the processor, `repeat` times over, and sleeps between
// one burst and the next.
pub data Task {
  clerk: Id,
  start: Natural = 0,
  run: Positive,
  sleep: Natural = 0,
  repeat: Positive = 1,
  copies: Positive = 1,
}

// The task of a clerk who has just one, in one copy. It takes no turns, so it needs no line.
data Solo { run: Positive, sleep: Natural, bursts_left: Natural, ticks_at_end: Int = 0 }

pub type Workload {
  // For each clerk, the ticks that they can run before `end_countdown` is needed, or 0 if they're
  // idle. Whoever runs some takes them off.
  pub countdowns: List<Natural>,
  solos: List<Solo?>,  // At each account's id.
  lines: Lines,
  alarms: Alarms,  // A solo's alarm has its clerk's id, and those for jobs come after all of them.
  due: List<EntryId> = [],  // Scratch space.
}

// The ticks that each account has run so far.
pub spec fn Workload.counts(self) -> [Int] {
  claim result.size == @countdowns.size

  range_list(0, @countdowns.size).map(id => @total(id) - @countdowns[id])
}

// The ticks that an account will have run when its countdown ends.
pub spec fn Workload.total(self, id: Int) -> Int {
  solo_total = if @solos.get(id) is some(some(solo)) { solo.ticks_at_end } else { 0 }
  solo_total + (@lines.totals().get(id) else 0)
}

pub fn Workload.new(tasks: [Task], account_count: Size) -> Workload {
  claim result.countdowns.size == account_count
  claim every id in 0..account_count { result.countdowns[id] == 0 and result.counts()[id] == 0 }

  longest_sleep = tasks.max_by(task => task.sleep)?.sleep else 0
  var workload = Workload {
    countdowns: List.filled(account_count, 0),
    solos: List<Solo?>.filled(account_count, none),
    lines: Lines.new(account_count),
    alarms: Alarms.new(longest_sleep, tasks.size),
  }

  var task_counts = List.filled(account_count, 0)
  for task in tasks { task_counts[task.clerk] += 1 }
  for index, task in tasks {
    if task_counts[task.clerk] == 1 and task.copies == 1 {
      workload.solos[task.clerk] = Solo {
        run: task.run,
        sleep: task.sleep,
        bursts_left: task.repeat,
      }

      workload.alarms.set(Owner(task.clerk), now: 0, wait: task.start)
    } else {
      workload.set_alarm(workload.lines.add_task(index, task), now: 0, wait: task.start)
    }
  }

  workload
}

pub fn Workload.ticks_run(self, clerk: Id) -> Natural {
  claim clerk < @countdowns.size and result == @counts()[clerk]

  (@solos[clerk]?.ticks_at_end else 0) + @lines.ticks_at_end(clerk) - @countdowns[clerk]
}

pub fn Workload.has_sleepers(self) -> Bool { not @alarms.is_empty() }

// No task starts or wakes before this tick, at which `wake_due` has to be called.
pub inline fn Workload.next_wake(self) -> Natural { @alarms.next }

// Readies the tasks that are due, and fills `woken` with the clerks who had none ready before.
pub inline fn Workload.wake_due(edit self, edit woken: List<Id>) {
  // Starting a task erases no tick that's been run, and adds none.
  claim @counts() == old @counts()
  claim lists_the_woken(woken, old @countdowns, @countdowns)
  claim @next_wake() > old @next_wake() or not @has_sleepers()

  woken.clear()
  var owner = @alarms.take_due()
  while owner != nobody {
    invariant @counts() == old @counts()

    if Int(owner) < @solos.size {
      edit solo = @solos[owner] else panic("only a solo's alarm has a clerk's id")
      solo.begin_burst(edit @countdowns[owner])
      woken.push(owner)
    } else {
      @due.push(EntryId(Int(owner) - @solos.size))
    }

    owner = @alarms.follower(owner)
  }

  if @due.is_empty() { return }

  // Copies of a task fall asleep at different ticks, so the script's order has no ties.
  if @due.size > 1 { @due.sort_by(job => @lines.task_of(job)) }
  for job in @due {
    clerk = @lines.clerk_of(job)
    if @countdowns[clerk] == 0 { woken.push(clerk) }
    @lines.join(job, edit @countdowns[clerk])
  }

  @due.clear()
}

// True if nobody's work has gone, and each clerk who had none and now has some is listed once.
pub spec fn lists_the_woken(woken: [Id], before: [Natural], after: [Natural]) -> Bool {
  after.size == before.size
    and (every id in woken { id < before.size and before[id] == 0 })
    and (every id in 0..after.size { (after[id] > 0) == (before[id] > 0 or woken.has(id)) })
    and every j in 0..woken.size {
      every i in 0..j { woken[i] != woken[j] }
    }
}

inline fn Solo.begin_burst(edit self, edit countdown: Natural) {
  require countdown == 0

  @ticks_at_end += @run
  countdown = @run
}

// Follows up a countdown whose last tick has just been run, and returns whether the clerk has more.
pub inline fn Workload.end_countdown(edit self, clerk: Id, now: Natural) -> Bool {
  require @countdowns[clerk] == 0

  // Ending a task erases no tick that's been run, even if the clerk goes straight on to another.
  claim @counts() == old @counts()
  claim @countdowns == (old @countdowns).with_item_at(clerk, @countdowns[clerk])
  claim result == (@countdowns[clerk] > 0)
  claim @next_wake() >= min(old @next_wake(), now)

  // A clerk goes on just if a task is left in their line, and an only task that has another burst
  // to run has an alarm set for the end of its sleep.
  claim (old @solos)[clerk] is not none or result == @lines.has_job(clerk)
  claim if (old @solos)[clerk] is some(task) and task.bursts_left > 1 {
    @next_wake() == min(old @next_wake(), now + task.sleep)
  }

  edit solo = @solos[clerk] else return @end_plan(clerk, now)
  solo.bursts_left -= 1
  if solo.bursts_left > 0 { @alarms.set(Owner(clerk), now, solo.sleep) }
  false
}

fn Workload.end_plan(edit self, clerk: Id, now: Natural) -> Bool {
  if @lines.end_plan(clerk, edit @countdowns[clerk]) is some(sleeper) {
    @set_alarm(sleeper.job, now, sleeper.sleep)
  }

  @countdowns[clerk] > 0
}

fn Workload.set_alarm(edit self, job: EntryId, now: Natural, wait: Natural) {
  @alarms.set(Owner(@solos.size + Int(job)), now, wait)
}
