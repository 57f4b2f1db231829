// A slow and plain processor, to compare the real one with. It has no heaps, skips no ticks, fades
// every account eagerly, and calls none of the real one's code.
import ./allowance { Limit }
import ./tree { Account }
import ./workload { Task }

// Use is kept with this many spare bits, so it can be halved this many times with nothing lost.
pub const max_half_lives = 90
const spare = i128(1) << max_half_lives

data Process { task: Task, wakes_at: Int?, ticks_run: Int = 0 }

pub data Model {
  accounts: List<Account>,
  half_life: Int,
  limits: List<Limit>,
  spent: Map<(Int, Int), Int> = Map(),  // The ticks that count against each limit, in each span.
  now: Int = 0,
  processes: List<Process>,
  ready: List<Int> = [],
  use: List<i128>,
  received: List<Int>,
  held: List<Int>,
  entitled: List<F64>,
  remembered: List<F64>,
}

pub fn Model.new(accounts: [Account], tasks: [Task], half_life: Int, limits: [Limit]) -> Model {
  Model {
    accounts,
    half_life,
    limits,
    processes: tasks.flat_map(task => List.filled(task.copies, Process {
      task,
      wakes_at: task.start,
    })),
    use: List.filled(accounts.size, i128(0)),
    received: List.filled(accounts.size, 0),
    held: List.filled(accounts.size, 0),
    entitled: List.filled(accounts.size, 0.0),
    remembered: List.filled(accounts.size, 0.0),
  }
}

pub fn Model.step(edit self) {
  for index, edit process in @processes {
    if process.wakes_at == @now {
      process.wakes_at = none
      @ready.push(index)
    }
  }

  for id in 1..@accounts.size {
    if @is_held(id) and @has_task_ready(id) { @held[id] += 1 }
  }

  if not @runnable_members(0).is_empty() {
    @entitle(0, 1.0)
    @give_tick(0)
  }

  @now += 1
  for edit ticks in @remembered { ticks *= F64(0.5).pow(1.0 / F64(@half_life)) }
  if @now % @half_life == 0 {
    for edit amount in @use { amount /= 2 }
  }
}

pub fn Model.is_finished(self) -> Bool {
  @processes.all(process => process.ticks_run == process.task.run * process.task.repeat)
}

pub fn applies(limit: Limit, tick: Int) -> Bool {
  window = limit.window else return true
  (time, closes) = (tick % window.day, window.opens + window.length)
  window.opens <= time < closes or time + window.day < closes
}

// Spans are counted from the start of the run. But if they're whole days and the limit crosses
// midnight, they're counted from its `from` on the evening before.
pub fn span_of(limit: Limit, tick: Int) -> Int {
  if limit.window is some(window) and limit.period % window.day == 0 {
    if window.opens + window.length > window.day {
      return (tick - (window.opens - window.day)) / limit.period
    }
  }

  tick / limit.period
}

fn Model.is_held(self, id: Int) -> Bool {
  for index, limit in @limits {
    if limit.account != id or not applies(limit, @now) { continue }
    if @spent.get((index, span_of(limit, @now))) == limit.amount { return true }
  }

  false
}

fn Model.has_task_ready(self, id: Int) -> Bool {
  for member in id + 1..@accounts.size {
    if @accounts[member].parent == id and @has_task_ready(member) { return true }
  }

  @first_ready(id) is not none
}

fn Model.runnable_members(self, parent: Int) -> List<Int> {
  var members = List<Int>()
  for id in 1..@accounts.size {
    if @accounts[id].parent != parent or @is_held(id) { continue }
    if @first_ready(id) is not none or not @runnable_members(id).is_empty() { members.push(id) }
  }

  members
}

fn Model.first_ready(self, clerk: Int) -> Int? {
  @ready.find_where(index => @processes[index].task.clerk == clerk)
}

fn Model.entitle(edit self, id: Int, part: F64) {
  @entitled[id] += part
  members = @runnable_members(id)
  total = members.sum(member => @accounts[member].shares)
  for member in members {
    @entitle(member, part * F64(@accounts[member].shares) / F64(total))
  }
}

fn Model.give_tick(edit self, id: Int) {
  step = @now % @half_life * 1024 / @half_life
  weight = F64(2).pow(20.0 + F64(step) / 1024.0).round().to_int() else panic("it's finite")
  @use[id] = (@use[id] / spare + weight) * spare
  @remembered[id] += 1.0
  @received[id] += 1
  for index, limit in @limits {
    if limit.account == id and applies(limit, @now) {
      @spent.increment((index, span_of(limit, @now)))
    }
  }

  if @first_ready(id) is some(position) {
    @run_process(@ready.remove(position))
    return
  }

  members = @runnable_members(id)
  var best = members[0]
  for member in members {
    if @use[member] * @accounts[best].shares < @use[best] * @accounts[member].shares {
      best = member
    }
  }

  @give_tick(best)
}

fn Model.run_process(edit self, index: Int) {
  edit process = @processes[index]
  process.ticks_run += 1
  if process.ticks_run % process.task.run != 0 {
    @ready.push(index)
  } else if process.ticks_run < process.task.run * process.task.repeat {
    process.wakes_at = @now + 1 + process.task.sleep
  }
}
