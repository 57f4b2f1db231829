import random
import server/scenarios
import ./main { expect_report }

const ann: Id = 1

fn Workload.caught_up(self) -> Lines { lines.caught_up(@lines, ann, @countdowns[ann]) }

fn Workload.next_task(self) -> Size {
  if @solos[ann] is not none { 0 } else { lines.first_task(@caught_up(), ann) }
}

fn Workload.wake(edit self) -> List<Id> {
  var woken = List<Id>()
  @wake_due(edit woken)
  woken
}

fn Workload.run_tick(edit self, end: Natural) -> Bool {
  @countdowns[ann] -= 1
  @countdowns[ann] > 0 or @end_countdown(ann, end)
}

fn symbol_of(position: Size) -> u8 { '0' + u8(position) }

// Runs one clerk's tasks to their end. Each tick is drawn as its task's position, or a dot if idle.
fn timeline(tasks: [Task]) -> Text {
  var workload = Workload.new(tasks, 2), drawing = "", is_runnable = false
  while is_runnable or workload.has_sleepers() {
    tick = drawing.size
    if tick == workload.next_wake() and workload.wake() == [ann] { is_runnable = true }

    if is_runnable {
      drawing.push(symbol_of(workload.next_task()))
      is_runnable = workload.run_tick(tick + 1)
    } else {
      drawing.add(".")
    }
  }

  drawing
}

test "a task starts on time, and sleeps between bursts but not after the last" {
  expect timeline([Task { clerk: ann, start: 1, run: 2, sleep: 3, repeat: 3 }]) == ".00...00...00"
}

test "a task with no sleep starts again at once" {
  expect timeline([Task { clerk: ann, run: 1, repeat: 3 }]) == "000"
}

test "a clerk's tasks take turns, and one that wakes joins the back" {
  expect timeline([
    Task { clerk: ann, start: 1, run: 1 },
    Task { clerk: ann, run: 3 },
    Task { clerk: ann, run: 2 },
  ]) == "121021"
}

test "each copy gets its own turn and its own sleep" {
  expect timeline([Task { clerk: ann, run: 2, copies: 3 }, Task { clerk: ann, run: 2 }])
    == "00010001"
  expect timeline([Task { clerk: ann, run: 1, sleep: 3, repeat: 2, copies: 2 }]) == "00..00"
}

test "copies that haven't run yet share one job" {
  var workload = Workload.new([Task { clerk: ann, run: 2, copies: Int.max_value() }], 2)
  expect workload.wake() == [ann]
  expect workload.run_tick(1)
  expect lines.entries_in_use(workload.caught_up()) == 2
}

test "copies that have got equally far share one job again" {
  tasks = [
    Task { clerk: ann, run: 9, copies: 50 },
    Task { clerk: ann, run: 1, sleep: 2, repeat: 99 },
  ]
  var workload = Workload.new(tasks, 2)
  for tick in 0..300 {
    if tick == workload.next_wake() { _ = workload.wake() }

    expect workload.run_tick(tick + 1) and lines.entries_in_use(workload.lines) <= 4
  }
}

test "copies that have finished take no memory" {
  var workload = Workload.new([Task { clerk: ann, run: 1, copies: 1000 }], 2)
  expect workload.wake() == [ann]
  for tick in 0..300 { expect workload.run_tick(tick + 1) }
  expect lines.entries_in_use(workload.lines) == 1
}

// Draws the same timeline from a plain list, with an item for each copy.
fn plain_timeline(tasks: [Task]) -> Text {
  var asleep = List<(Int, Int, Int)>(), ready = List<(Int, Int)>(), drawing = ""
  for index, task in tasks { asleep.grow_by(task.copies, (task.start, index, 0)) }
  while not asleep.is_empty() or not ready.is_empty() {
    tick = drawing.size
    for (wakes_at, index, done) in asleep.sorted() {
      if wakes_at == tick { ready.push((index, done)) }
    }

    asleep.retain(sleeper => sleeper.0 != tick)
    if ready.is_empty() {
      drawing.add(".")
      continue
    }

    (index, done) = ready.remove(0)
    task = tasks[index]
    drawing.push(symbol_of(index))
    if (done + 1) % task.run != 0 {
      ready.push((index, done + 1))
    } else if done + 1 < task.run * task.repeat {
      asleep.push((tick + 1 + task.sleep, index, done + 1))
    }
  }

  drawing
}

test "planned turns are the ones that a plain line takes" (seed: u32) {
  var rng = random.new(seed)
  (most_tasks, scale) = each((10, 1), (75, 6))
  tasks = List.filled_by(1 + rng.below(most_tasks), _ => Task {
    clerk: ann,
    start: rng.below(3) * rng.below(30 * scale),
    run: 1 + rng.below(7 * scale),
    sleep: rng.below(3) * rng.below(50 * scale),
    repeat: 1 + rng.below(3),
    copies: 1 + rng.below(2) * rng.below(5),
  })

  expect timeline(tasks) == plain_timeline(tasks)
}

test "a burst takes only a few countdowns, however many tasks and ticks there are" (seed: u32) {
  var rng = random.new(seed)
  tasks = List.filled_by(1 + rng.below(1 << rng.below(9)), _ => Task {
    clerk: ann,
    start: rng.below(2) * rng.below(1 << rng.below(30)),
    run: 1 + rng.below(1 << rng.below(30)),
    sleep: rng.below(1 << rng.below(30)),
    repeat: 1 + rng.below(3),
    copies: 1 + rng.below(2) * rng.below(20),
  })

  var workload = Workload.new(tasks, 2), now: Natural = 0
  var countdowns_left = 10 * tasks.sum(task => task.copies * task.repeat)
  while workload.countdowns[ann] > 0 or workload.has_sleepers() {
    if workload.countdowns[ann] == 0 { now = workload.next_wake() }
    if now == workload.next_wake() {
      _ = workload.wake()
      continue
    }

    ticks = min(workload.countdowns[ann], workload.next_wake() - now)
    workload.countdowns[ann] -= ticks
    now += ticks
    if workload.countdowns[ann] == 0 {
      expect countdowns_left > 0
      countdowns_left -= 1
      _ = workload.end_countdown(ann, now)
    }
  }

  expect workload.ticks_run(ann) == tasks.sum(task => task.copies * task.repeat * task.run)
}

test "a clerk's twelve tasks take their turns, and so sleep and wake, in order" with scenarios {
  input = """
    tick 1m
    half-life 30m
    department a 1
    clerk a/x 1
    task a/x at 0m run 4m repeat 2 sleep 60m
    task a/x at 1m run 5m repeat 2 sleep 67m
    task a/x at 2m run 6m repeat 2 sleep 74m
    task a/x at 3m run 4m repeat 2 sleep 81m
    task a/x at 4m run 5m repeat 2 sleep 88m
    task a/x at 5m run 6m repeat 2 sleep 95m
    task a/x at 6m run 4m repeat 2 sleep 102m
    task a/x at 7m run 5m repeat 2 sleep 109m
    task a/x at 8m run 6m repeat 2 sleep 116m
    task a/x at 9m run 4m repeat 2 sleep 123m
    task a/x at 10m run 5m repeat 2 sleep 130m
    task a/x at 11m run 6m repeat 2 sleep 137m
    """
  expect_report(input, """
    Times are in ticks of 1m. Remembered use halves every 30m.

    Hour 1: 60 busy, 0 idle
    account  agreed     got  entitled  received  difference  remembered
    a        100.0%  100.0%      60.0        60         0.0        32.1
    a/x      100.0%  100.0%      60.0        60         0.0        32.1

    Hour 2: 12 busy, 48 idle
    account  agreed     got  entitled  received  difference  remembered
    a        100.0%  100.0%      12.0        12         0.0        15.5
    a/x      100.0%  100.0%      12.0        12         0.0        15.5

    Hour 3: 35 busy, 25 idle
    account  agreed     got  entitled  received  difference  remembered
    a        100.0%  100.0%      35.0        35         0.0        23.8
    a/x      100.0%  100.0%      35.0        35         0.0        23.8

    Hour 4: 13 busy, 47 idle
    account  agreed     got  entitled  received  difference  remembered
    a        100.0%  100.0%      13.0        13         0.0        10.3
    a/x      100.0%  100.0%      13.0        13         0.0        10.3

    Whole run: 120 busy, 120 idle
    account  agreed     got  entitled  received  difference  remembered
    a        100.0%  100.0%     120.0       120         0.0        10.3
    a/x      100.0%  100.0%     120.0       120         0.0        10.3

    """)
}
