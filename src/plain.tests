// A plain version of the program, which runs one tick at a time on the whole tree, and makes a text
// for each cell. Unlike the model in model.tests, it rounds just as the real program has to, so
// their reports can be compared byte for byte.
import big { Nat }
import unicode { Align }
import ./allowance { Limit }
import ./decay
import ./heap_scheduler { HeapScheduler }
import ./helpers
import ./model
import ./script { Script }
import ./tables { Figures }
import ./tree { Id, Tree, root }
import ./workload { Task }

const whole_tick = i128(1) << 64

data Job { task: Size, copies: Int, ticks_left: Int, bursts_left: Int }
data Sleeper { wakes_at: Int, job: Job }

pub data Books {
  received: Int = 0,
  held: Int = 0,
  earned: i128 = 0,
  is_runnable: Bool = false,
  runnable_shares: Int = 0,
  per_share: i128 = 0,
  parent_per_share: i128 = 0,
}

pub data Plain {
  tree: Tree,
  tasks: List<Task>,
  half_life: Int,
  limits: List<Limit>,
  spent: List<Int>,  // The ticks that count against each limit, in this span.
  now: Int = 0,
  scheduler: HeapScheduler,
  sleepers: Heap<Sleeper>,
  ready: List<Deque<Job>>,
  books: List<Books>,
}

fn wakes_before(a: Sleeper, b: Sleeper) -> Bool {
  (a.wakes_at, a.job.task) < (b.wakes_at, b.job.task)
}

pub fn Plain.new(tree: Tree, tasks: [Task], half_life: Int, limits: [Limit] = []) -> Plain {
  var sleepers = Heap<Sleeper>()
  for index, task in tasks {
    job = Job { task: index, copies: task.copies, ticks_left: task.run, bursts_left: task.repeat }
    sleepers.push(Sleeper { wakes_at: task.start, job }, wakes_before)
  }

  Plain {
    tree,
    tasks,
    half_life,
    limits,
    spent: List.filled(limits.size, 0),
    scheduler: HeapScheduler.new(tree, half_life),
    sleepers,
    ready: List.filled(tree.accounts.size, Deque<Job>()),
    books: List.filled(tree.accounts.size, Books {}),
  }
}

pub fn Plain.run_until(edit self, end: Int) {
  while @now < end {
    while @sleepers.peek()?.wakes_at == @now {
      sleeper = @sleepers.pop(wakes_before) else panic("a sleeper is due")
      clerk = @tasks[sleeper.job.task].clerk
      if @ready[clerk].is_empty() {
        @scheduler.wake(clerk)
        @set_runnable(clerk, not @scheduler.held[clerk])
      }

      @ready[clerk].push_back(sleeper.job)
    }

    if not @limits.is_empty() { @apply_limits() }

    if @scheduler.has_runnable() {
      @run_tick()
    } else if not @limits.is_empty() {
      @now += 1
    } else {
      @now = min(@sleepers.peek()?.wakes_at else end, end)
    }
  }

  for id in 0..@books.size { @catch_up(id) }
}

// Holds and releases accounts for this tick, and counts it for those that are held with work.
fn Plain.apply_limits(edit self) {
  var held = List.filled(@books.size, false), has_task = @ready.map(line => not line.is_empty())
  for index, limit in @limits {
    if model.span_of(limit, @now) != model.span_of(limit, @now - 1) { @spent[index] = 0 }
    if model.applies(limit, @now) and @spent[index] == limit.amount { held[limit.account] = true }
  }

  for id in reverse 1..@books.size {
    if has_task[id] { has_task[@tree.accounts[id].parent] = true }
    if has_task[id] and held[id] { @books[id].held += 1 }
    if held[id] == @scheduler.held[id] { continue }

    is_ready = not @ready[id].is_empty()
    @scheduler.set_held(id, held[id], is_ready)
    if is_ready or @books[id].runnable_shares > 0 { @set_runnable(id, not held[id]) }
  }
}

fn Plain.run_tick(edit self) {
  var chosen = root
  helpers.run_tick(edit @scheduler, @now, clerk => {
    chosen = clerk
    edit ready = @ready[clerk]
    first = ready.pop_front() else panic("only a clerk with a ready task is scheduled")
    if first.copies > 1 { ready.push_front(Job { ..first, copies: first.copies - 1 }) }

    job = Job { ..first, copies: 1, ticks_left: first.ticks_left - 1 }
    if job.ticks_left > 0 {
      ready.push_back(job)
    } else if job.bursts_left > 1 {
      task = @tasks[job.task]
      next = Job { ..job, ticks_left: task.run, bursts_left: job.bursts_left - 1 }
      @sleepers.push(Sleeper { wakes_at: @now + 1 + task.sleep, job: next }, wakes_before)
    }

    not ready.is_empty()
  })

  @now += 1
  if @ready[chosen].is_empty() { @set_runnable(chosen, false) }
  @books[root].received += 1
  while chosen != root {
    @books[chosen].received += 1
    for index, limit in @limits {
      if limit.account == chosen and model.applies(limit, @now - 1) { @spent[index] += 1 }
    }

    chosen = @tree.accounts[chosen].parent
  }
}

fn Plain.set_runnable(edit self, id: Id, is_runnable: Bool) {
  @catch_up(id)
  if @books[id].is_runnable == is_runnable { return }

  @books[id].is_runnable = is_runnable
  if id == root { return }

  account = @tree.accounts[id]
  @books[account.parent].runnable_shares += if is_runnable {
    account.shares
  } else {
    -account.shares
  }

  has_work = @books[account.parent].runnable_shares > 0
  @set_runnable(account.parent, has_work and not @scheduler.held[account.parent])
}

fn Plain.catch_up(edit self, id: Id) {
  account = @tree.accounts[id]
  if id != root { @catch_up(account.parent) }

  parent_per_share = if id == root { whole_tick * @now } else { @books[account.parent].per_share }
  edit books = @books[id]
  if books.is_runnable {
    gain = (parent_per_share - books.parent_per_share) * account.shares
    books.earned += gain
    if books.runnable_shares > 0 { books.per_share += gain / books.runnable_shares }
  }

  books.parent_per_share = parent_per_share
}

fn Plain.is_finished(self) -> Bool { @ready.all(line => line.is_empty()) and @sleepers.is_empty() }

pub fn plain_report(script: Script) -> Text {
  var plain = Plain.new(script.tree, script.tasks, script.half_life, script.limits), hour = 0
  unit = script.unit else 1
  unit_name = if script.unit is none { "ticks" } else { "units" }
  var report = "Times are in {unit_name} of {script.duration_text(unit)}. "
  report.add("Remembered use halves every {script.duration_text(script.half_life)}.\n")

  start = copy plain
  while (if script.hours is some(hours) { hour < hours } else { not plain.is_finished() }) {
    hour += 1
    previous = copy plain
    plain.run_until(hour * script.ticks_per_hour())
    report.add(period_text("Hour {hour}", previous, plain, unit))
  }

  report.add(period_text("Whole run", start, plain, unit))
  if not plain.is_finished() {
    report.add("\nSome tasks hadn't finished when the run ended.\n")
  }

  report
}

fn period_text(title: Str, start: Plain, end: Plain, unit: Int) -> Text {
  ticks = List.filled_by(end.books.size, id => end.books[id].received - start.books[id].received)
  busy = to_units(ticks[root], unit)
  received = dealt_out(end.tree, ticks, busy, unit)
  figures = List.filled_by(end.books.size, id => {
    earned = end.books[id].earned - start.books[id].earned
    entitled = to_tenths(earned, whole_tick * unit)
    use = if id == root { 0 } else { end.scheduler.use_of(id).remembered(end.now, end.half_life) }

    // Whole units are added so that what's rounded isn't negative, and are then taken off again.
    raised = to_tenths(earned + whole_tick * ticks[id] * (unit - 1), whole_tick * unit)
    Figures {
      ticks: ticks[id],
      received: received[id],
      held: to_units(end.books[id].held - start.books[id].held, unit),
      entitled,
      difference: ticks[id] * 10 - raised,
      remembered: to_tenths(use, decay.one_tick * unit),
    }
  })

  table = plain_table(end.tree, figures, ticks[root], end.limits.map(limit => limit.account))
  "\n{title}: {busy} busy, {(end.now - start.now) / unit - busy} idle\n{table}"
}

fn to_units(ticks: Int, unit: Int) -> Int { ticks / unit + Int(2 * (ticks % unit) >= unit) }

// Each department gives its members their whole units, and then one at a time to whoever is
// furthest short of their true time.
fn dealt_out(city: Tree, ticks: [Int], busy: Int, unit: Int) -> List<Int> {
  var shown = ticks.map(count => count / unit)
  shown[root] = busy
  for department, account in city.accounts {
    if account.kind == :clerk { continue }

    members = city.outline().filter(id => city.accounts[id].parent == department)
    for _ in members.sum(id => shown[id])..shown[department] {
      neediest = members.min_by(id => (shown[id] * unit - ticks[id], id)) else panic("someone ran")
      shown[neediest] += 1
    }
  }

  shown
}

fn to_tenths(fixed_point: i128, one: i128) -> Int { Int((fixed_point * 10 + one / 2) / one) }

pub fn plain_table(city: Tree, figures: [Figures], busy_ticks: Int, limited: [Id] = []) -> Text {
  var rows: List<List<Text>> = [
    ["account", "agreed", "got", "entitled", "received", "difference", "remembered"],
  ]
  if not limited.is_empty() { rows[0].push("held") }

  for id in city.outline() {
    Figures { ticks, received, entitled, difference, remembered, held } = figures[id]
    sign = if difference > 0 { "+" } else if difference < 0 { "-" } else { "" }
    rows.push([
      city.accounts[id].path,
      agreed_percentage(city, id),
      if busy_ticks == 0 { "-" } else { percentage([ticks], [busy_ticks]) },
      tenths_text(entitled),
      "{received}",
      "{sign}{tenths_text(difference.abs())}",
      tenths_text(remembered),
    ])
    if not limited.is_empty() {
      rows[rows.size - 1].push(if limited.has(id) { "{held}" } else { "-" })
    }
  }

  alignments = List.filled_by(rows[0].size, at => if at == 0 { Align.left } else { Align.right })
  unicode.format_table(rows, alignments)
}

fn agreed_percentage(city: Tree, member: Id) -> Text {
  var parts = List<Int>(), wholes = List<Int>(), id = member
  while id != root {
    account = city.accounts[id]
    siblings = city.accounts[1..].filter(other => other.parent == account.parent)
    parts.push(account.shares)
    wholes.push(siblings.sum(sibling => sibling.shares))
    id = account.parent
  }

  percentage(parts, wholes)
}

// Shows the product of some fractions, by counting the points halfway between two tenths of a
// percent that it has reached.
pub fn percentage(parts: [Int], wholes: [Int]) -> Text {
  part = product(parts + [2000])
  tenths = List
    .filled_by(1000, n => 2 * n + 1)
    .partition_point(halfway => product(wholes + [halfway]).compare(part) <= 0)
  "{tenths_text(tenths)}%"
}

fn product(factors: [Int]) -> Nat {
  var total = Nat.from_u64(1)
  for factor in factors { total = total.mul(Nat.from_u64(u64(factor))) }
  total
}

pub fn tenths_text(tenths: Int) -> Text { "{tenths / 10}.{tenths % 10}" }
