// The scripted tasks as they run: which are asleep, and whose turn it is among each clerk's own.
//
// Whose turn it is only matters when a burst ends or a task joins the line. So each clerk has a
// plan, a number of ticks of which only the last can end a burst, and a tick just counts it down.
// The turns are taken all at once, when the plan runs out or the line changes.
import hint
import ./alarms { Alarms }
import ./decay { Natural }
import ./tree { Id }

pub type Positive = Int where it >= 1

// Each copy of a task needs `run` ticks of the processor, `repeat` times over, and sleeps between
// one burst and the next.
pub data Task {
  clerk: Id,
  start: Natural = 0,
  run: Positive,
  sleep: Natural = 0,
  repeat: Positive = 1,
  copies: Positive = 1,
}

// A plan looks no further than this, so a long line is as cheap to join as a short one.
const jobs_in_plan = 8

// A plan that would be longer is made in several parts, which keeps its sums from overflowing.
const longest_plan = 1 << 50

// A position in `Workload.jobs`, whose first item isn't used.
type JobId = alarms.Owner
const no_job = alarms.nobody

// Copies of one task that have got equally far, and are next to each other in their clerk's line.
data Job {
  task: Size,
  clerk: Id,
  run: Natural,
  sleep: Natural,
  copies: Natural,
  ticks_left: Natural,
  bursts_left: Natural,
  next: JobId = no_job,
}

// A clerk's ready jobs, as they stood when the plan was made.
data Line {
  first: JobId = no_job,
  last: JobId = no_job,
  planned: Natural = 0,
  ticks_at_end: Int = 0,  // The ticks that the clerk will have run by the end of this plan.
  round: Natural = 0,     // If the plan goes round the line, the ticks that one round takes.
}

pub type Workload {
  jobs: List<Job>,
  unused: List<JobId> = [],
  lines: List<Line>,
  // For each clerk, the ticks of their plan that haven't been run. Whoever runs some takes them
  // off, and calls `end_plan` if that leaves none.
  pub countdowns: List<Size>,
  alarms: Alarms,
  due: List<JobId> = [],  // Scratch space.
}

pub fn Workload.new(tasks: [Task], account_count: Size) -> Workload {
  longest_sleep = tasks.max_by(task => task.sleep)?.sleep else 0
  var workload = Workload {
    jobs: [Job.of(0, Task { clerk: 0, run: 1 })],
    lines: List.filled(account_count, Line {}),
    countdowns: List.filled(account_count, 0),
    alarms: Alarms.new(longest_sleep, tasks.size),
  }

  workload.jobs.reserve_exact(tasks.size)
  for index, task in tasks {
    id = workload.add(Job.of(index, task))
    workload.alarms.set(id, now: 0, wait: task.start)
  }

  workload
}

fn Job.of(index: Size, task: Task) -> Job {
  Job {
    task: index,
    clerk: task.clerk,
    run: task.run,
    sleep: task.sleep,
    copies: task.copies,
    ticks_left: task.run,
    bursts_left: task.repeat,
  }
}

pub fn Workload.ticks_run(self, clerk: Id) -> Natural {
  @lines[clerk].ticks_at_end - @countdowns[clerk]
}

pub fn Workload.has_sleepers(self) -> Bool { not @alarms.is_empty() }

// No task starts or wakes before this tick, at which `wake_due` has to be called.
pub inline fn Workload.next_wake(self) -> Natural { @alarms.next }

// Readies the tasks that are due, and calls `on_runnable` for each clerk who had none ready before.
pub inline fn Workload.wake_due(edit self, on_runnable: fn(Id)) {
  var id = @alarms.take_due()
  if @alarms.follower(id) != no_job {
    @sort_due(id)
    id = @due.pop() else panic("several jobs are due")
  }

  while id != no_job {
    clerk = @jobs[id].clerk
    if @wake(id) { on_runnable(clerk) }
    id = @due.pop() else no_job
  }
}

// Lists the jobs that are due together, with the last in the script first. Copies of a task fall
// asleep at different ticks, so there are no ties.
fn Workload.sort_due(edit self, first: JobId) {
  var id = first
  while id != no_job {
    @due.push(id)
    id = @alarms.follower(id)
  }

  @due.sort_by(job => -@jobs[job].task)
}

// Ends a plan whose last tick has just been run, and returns whether the clerk has more to run.
pub inline fn Workload.end_plan(edit self, clerk: Id, end: Natural) -> Bool {
  edit line = @lines[clerk]
  id = line.first
  if line.round == 1 and line.planned == @jobs[id].ticks_left {
    line.first = no_job
    @end_burst(id, end)
    return false
  }

  @take_turns(clerk, end)
  @plan(clerk)
  true
}

// Puts a job at the back of its clerk's line, and returns whether that was empty.
inline fn Workload.wake(edit self, id: JobId) -> Bool {
  job = @jobs[id]
  edit line = @lines[job.clerk]
  was_empty = line.first == no_job
  if was_empty and job.copies == 1 {
    (line.first, line.last) = (id, id)
    @start_plan(job.clerk, job.run, round: 1)
  } else {
    @join_line(job.clerk, id)
  }

  was_empty
}

fn Workload.join_line(edit self, clerk: Id, id: JobId) {
  hint.no_inline()

  // The plan hasn't run out, so no burst ends in these turns, and the time isn't needed.
  if @lines[clerk].first != no_job { @take_turns(clerk, end: 0) }

  @push_back(clerk, id)
  @plan(clerk)
}

// Plans up to the first tick that ends a burst, or to the last job that's looked at.
fn Workload.plan(edit self, clerk: Id) {
  edit line = @lines[clerk]
  var id = line.first, round = 0, fewest_left = Int.max_value(), ticks_ahead = 0
  for _ in 0..jobs_in_plan {
    job = @jobs[id]
    if job.ticks_left < fewest_left { (fewest_left, ticks_ahead) = (job.ticks_left, round) }
    round += min(job.copies, longest_plan)
    id = job.next
    if id == no_job { break }
  }

  to_burst_end = i128(fewest_left - 1) * round + ticks_ahead + 1
  in_sight = if id == no_job { longest_plan } else { min(round, longest_plan) }
  @start_plan(clerk, Int(min(to_burst_end, i128(in_sight))), round)
}

inline fn Workload.start_plan(edit self, clerk: Id, ticks: Natural, round: Natural) {
  edit line = @lines[clerk]
  line.ticks_at_end += ticks - @countdowns[clerk]
  (line.planned, line.round) = (ticks, round)
  @countdowns[clerk] = ticks
}

// Brings a line up to date with the ticks of its plan that have been run.
fn Workload.take_turns(edit self, clerk: Id, end: Natural) {
  line = @lines[clerk]
  var ticks = line.planned - @countdowns[clerk]
  if ticks > line.round {
    rounds = (ticks - 1) / line.round
    ticks -= rounds * line.round
    var id = line.first
    while id != no_job {
      @jobs[id].ticks_left -= rounds
      id = @jobs[id].next
    }
  }

  while ticks > 0 {
    id = @pop_copies(clerk, ticks)
    ticks -= @jobs[id].copies
    @jobs[id].ticks_left -= 1
    if @jobs[id].ticks_left > 0 { @push_back(clerk, id) } else { @end_burst(id, end) }
  }
}

// Takes up to this many copies of the first job out of a line.
inline fn Workload.pop_copies(edit self, clerk: Id, most: Natural) -> JobId {
  id = @lines[clerk].first
  if @jobs[id].copies > most {
    @jobs[id].copies -= most
    return @add(Job { ..@jobs[id], copies: most, next: no_job })
  }

  @lines[clerk].first = replace(edit @jobs[id].next, no_job)
  id
}

inline fn Workload.push_back(edit self, clerk: Id, id: JobId) {
  edit line = @lines[clerk]
  if line.first == no_job {
    (line.first, line.last) = (id, id)
  } else if @jobs[line.last].is_level_with(@jobs[id]) {
    @jobs[line.last].copies += @jobs[id].copies
    @unused.push(id)
  } else {
    @jobs[line.last].next = id
    line.last = id
  }
}

fn Job.is_level_with(self, other: Job) -> Bool {
  @task == other.task and @ticks_left == other.ticks_left and @bursts_left == other.bursts_left
}

inline fn Workload.end_burst(edit self, id: JobId, end: Natural) {
  edit job = @jobs[id]
  job.bursts_left -= 1
  job.ticks_left = job.run
  if job.bursts_left > 0 { @alarms.set(id, end, job.sleep) } else { @unused.push(id) }
}

fn Workload.add(edit self, job: Job) -> JobId {
  if @unused.pop() is some(id) {
    @jobs[id] = job
    return id
  }

  @jobs.push(job)
  JobId(@jobs.size - 1)
}
