// Runs one clerk's tasks to their end. Each tick is drawn as its task's position, or a dot if idle.
fn timeline(take tasks: List<Task>) -> Text {
  var workload = Workload.new(tasks, 1), drawing = "", is_runnable = false
  while is_runnable or workload.next_wake() is not none {
    tick = drawing.size
    workload.wake_due(tick, _ => { is_runnable = true })
    if is_runnable {
      drawing.add("{workload.ready[0][0].task}")
      is_runnable = workload.run(0, tick)
    } else {
      drawing.add(".")
    }
  }

  drawing
}

test "a task starts on time, and sleeps between bursts but not after the last" {
  expect timeline([Task { clerk: 0, start: 1, run: 2, sleep: 3, repeat: 3 }]) == ".00...00...00"
}

test "a task with no sleep starts again at once" {
  expect timeline([Task { clerk: 0, run: 1, repeat: 3 }]) == "000"
}

test "a clerk's tasks take turns, and one that wakes joins the back" {
  expect timeline([
    Task { clerk: 0, start: 1, run: 1 },
    Task { clerk: 0, run: 3 },
    Task { clerk: 0, run: 2 },
  ]) == "121021"
}

test "each copy gets its own turn and its own sleep" {
  expect timeline([Task { clerk: 0, run: 2, copies: 3 }, Task { clerk: 0, run: 2 }]) == "00010001"
  expect timeline([Task { clerk: 0, run: 1, sleep: 3, repeat: 2, copies: 2 }]) == "00..00"
}

test "copies that haven't run yet share one job" {
  var workload = Workload.new([Task { clerk: 0, run: 2, copies: Int.max_value() }], 1)
  workload.wake_due(0, _ => {})
  expect workload.run(0, 0) and workload.ready[0].size == 2
}
