// The scripted tasks as they run: which are asleep, and whose turn it is among each clerk's own.
import ./decay { Natural }
import ./tree { Id }

pub type Positive = Int where it >= 1

// Each copy of a task needs `run` ticks of the processor, `repeat` times over, and sleeps between
// one burst and the next.
pub data Task {
  clerk: Id,
  start: Natural = 0,
  run: Positive,
  sleep: Natural = 0,
  repeat: Positive = 1,
  copies: Positive = 1,
}

// Copies of one task that have got equally far. A copy is only split off when it first runs, so
// those that are still waiting take no memory.
data Job { task: Size, copies: Positive, ticks_left: Natural, bursts_left: Positive }

data Sleeper { wakes_at: Natural, job: Job }

pub type Workload { tasks: List<Task>, sleepers: Heap<Sleeper>, ready: List<Deque<Job>> }

// Copies of a task fall asleep at different ticks, so this order has no ties.
fn wakes_before(a: Sleeper, b: Sleeper) -> Bool {
  (a.wakes_at, a.job.task) < (b.wakes_at, b.job.task)
}

pub fn Workload.new(take tasks: List<Task>, account_count: Size) -> Workload {
  var sleepers = Heap<Sleeper>()
  for index, task in tasks {
    job = Job { task: index, copies: task.copies, ticks_left: task.run, bursts_left: task.repeat }
    sleepers.push(Sleeper { wakes_at: task.start, job }, wakes_before)
  }

  Workload { tasks, sleepers, ready: List.filled(account_count, Deque<Job>()) }
}

// Returns the next tick at which a task starts or wakes.
pub fn Workload.next_wake(self) -> Natural? { @sleepers.peek()?.wakes_at }

// Readies the tasks that are due, and calls `on_runnable` for each clerk who had none ready before.
pub fn Workload.wake_due(edit self, tick: Natural, on_runnable: fn(Id)) {
  while @next_wake() is some(due) and due <= tick {
    sleeper = @sleepers.pop(wakes_before) else panic("a sleeper is due")
    clerk = @tasks[sleeper.job.task].clerk
    if @ready[clerk].is_empty() { on_runnable(clerk) }
    @ready[clerk].push_back(sleeper.job)
  }
}

// Gives a tick to the next of a clerk's tasks, and returns whether any of them is still ready.
pub fn Workload.run(edit self, clerk: Id, tick: Natural) -> Bool {
  edit ready = @ready[clerk]
  var job = take_one_copy(edit ready)
  job.ticks_left -= 1
  if job.ticks_left > 0 {
    ready.push_back(job)
  } else if job.bursts_left > 1 {
    task = @tasks[job.task]
    next = Job { ..job, ticks_left: task.run, bursts_left: job.bursts_left - 1 }
    @sleepers.push(Sleeper { wakes_at: tick + 1 + task.sleep, job: next }, wakes_before)
  }

  not ready.is_empty()
}

fn take_one_copy(edit ready: Deque<Job>) -> Job {
  job = ready.pop_front() else panic("only a clerk with a ready task is scheduled")
  if job.copies > 1 { ready.push_front(Job { ..job, copies: job.copies - 1 }) }
  Job { ..job, copies: 1 }
}
