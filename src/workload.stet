// The scripted tasks as they run: which are asleep, and how long each clerk can run before one of
// their bursts may end.
import ./alarms { Alarms, Owner, nobody }
import ./decay { Natural }
import ./lines { JobId, Lines }
import ./tree { Id }

pub type Positive = Int where it >= 1

// Each copy of a task needs `run` ticks of the processor, `repeat` times over, and sleeps between
// one burst and the next.
pub data Task {
  clerk: Id,
  start: Natural = 0,
  run: Positive,
  sleep: Natural = 0,
  repeat: Positive = 1,
  copies: Positive = 1,
}

// The task of a clerk who has just one, in one copy. It takes no turns, so it needs no line. Any
// other account has a `run` of 0.
data Solo { run: Size = 0, sleep: Natural = 0, bursts_left: Natural = 0, ticks_at_end: Int = 0 }

pub type Workload {
  // For each clerk, the ticks that they can run before `end_countdown` is needed, or 0 if they're
  // idle. Whoever runs some takes them off.
  pub countdowns: List<Natural>,
  solos: List<Solo>,
  lines: Lines,
  alarms: Alarms,  // A solo's alarm has its clerk's id, and those for jobs come after all of them.
  due: List<JobId> = [],  // Scratch space.
}

pub fn Workload.new(tasks: [Task], account_count: Size) -> Workload {
  longest_sleep = tasks.max_by(task => task.sleep)?.sleep else 0
  var workload = Workload {
    countdowns: List.filled(account_count, 0),
    solos: List.filled(account_count, Solo {}),
    lines: Lines.new(account_count),
    alarms: Alarms.new(longest_sleep, tasks.size),
  }

  var task_counts = List.filled(account_count, 0)
  for task in tasks { task_counts[task.clerk] += 1 }
  for index, task in tasks {
    if task_counts[task.clerk] == 1 and task.copies == 1 {
      workload.solos[task.clerk] = Solo {
        run: task.run,
        sleep: task.sleep,
        bursts_left: task.repeat,
      }

      workload.alarms.set(Owner(task.clerk), now: 0, wait: task.start)
    } else {
      workload.set_alarm(workload.lines.add_task(index, task), now: 0, wait: task.start)
    }
  }

  workload
}

pub fn Workload.ticks_run(self, clerk: Id) -> Natural {
  @solos[clerk].ticks_at_end + @lines.ticks_at_end(clerk) - @countdowns[clerk]
}

pub fn Workload.has_sleepers(self) -> Bool { not @alarms.is_empty() }

// No task starts or wakes before this tick, at which `wake_due` has to be called.
pub inline fn Workload.next_wake(self) -> Natural { @alarms.next }

// Readies the tasks that are due, and calls `on_runnable` for each clerk who had none ready before.
pub inline fn Workload.wake_due(edit self, on_runnable: fn(Id)) {
  var owner = @alarms.take_due()
  while owner != nobody {
    if edit @solos.get(owner) is some(solo) {
      solo.ticks_at_end += solo.run
      @countdowns[owner] = solo.run
      on_runnable(owner)
    } else {
      @due.push(JobId(Int(owner) - @solos.size))
    }

    owner = @alarms.follower(owner)
  }

  if @due.is_empty() { return }

  // Copies of a task fall asleep at different ticks, so the script's order has no ties.
  if @due.size > 1 { @due.sort_by(job => @lines.task_of(job)) }
  for job in @due {
    clerk = @lines.clerk_of(job)
    if @countdowns[clerk] == 0 { on_runnable(clerk) }
    @lines.join(job, edit @countdowns[clerk])
  }

  @due.clear()
}

// Follows up a countdown whose last tick has just been run, and returns whether the clerk has more.
pub inline fn Workload.end_countdown(edit self, clerk: Id, now: Natural) -> Bool {
  edit solo = @solos[clerk]
  if solo.run == 0 { return @end_plan(clerk, now) }

  solo.bursts_left -= 1
  if solo.bursts_left > 0 { @alarms.set(Owner(clerk), now, solo.sleep) }
  false
}

fn Workload.end_plan(edit self, clerk: Id, now: Natural) -> Bool {
  if @lines.end_plan(clerk, edit @countdowns[clerk]) is some(sleeper) {
    @set_alarm(sleeper.job, now, sleeper.sleep)
  }

  @countdowns[clerk] > 0
}

fn Workload.set_alarm(edit self, job: JobId, now: Natural, wait: Natural) {
  @alarms.set(Owner(@solos.size + Int(job)), now, wait)
}
