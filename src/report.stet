// Runs a script, and compares each account's entitlement with what it received, hour by hour.
import ./decay
import ./entitlement
import ./processor { Processor, Reading }
import ./script { Script }
import ./tables { Figures, Tables }
import ./tree { root }
import ./workload { Task }

// The totals at one time, with a reading for each account.
data Snapshot { tick: Int, busy_ticks: Int, readings: List<Reading> }

// Passes each table to `emit` as soon as it's ready, so a long report is never held in memory.
pub fn write<E>(script: Script, emit: fn([u8]) fails E) {
  // An account with no task below it never runs or earns anything, so it isn't simulated.
  (active, active_ids) = script.tree.pruned_to(script.tasks.map(task => task.clerk))
  tasks = script.tasks.map(task => Task {
    ..task,
    clerk: active_ids[task.clerk] else panic("a clerk with a task is kept"),
  })

  var tables = Tables.new(script.tree, active_ids)
  var processor = Processor.new(active, tasks, script.half_life)
  tables.add_text("Times are in ticks of {script.duration_text(1)}. ")
  tables.add_text("Remembered use halves every {script.duration_text(script.half_life)}.\n")

  start = snapshot(edit processor, active.accounts.size)
  var latest = copy start, hour = 0
  while not is_over(script, processor, hour) {
    hour += 1
    processor.run_until(hour * script.ticks_per_hour())
    previous = replace(edit latest, snapshot(edit processor, active.accounts.size))
    add_period(edit tables, "Hour {hour}", previous, latest, emit)
    tables.flush(emit)
  }

  add_period(edit tables, "Whole run", start, latest, emit)
  if not processor.is_finished() {
    tables.add_text("\nSome tasks hadn't finished when the run ended.\n")
  }

  tables.flush(emit)
}

fn is_over(script: Script, processor: Processor, hours_run: Int) -> Bool {
  if script.hours is some(hours) { hours_run >= hours } else { processor.is_finished() }
}

fn snapshot(edit processor: Processor, account_count: Size) -> Snapshot {
  readings = List.filled_by(account_count, id => {
    if id == root { Reading {} } else { processor.reading(id) }
  })

  Snapshot { tick: processor.now, busy_ticks: processor.busy_ticks(), readings }
}

fn add_period<E>(
  edit tables: Tables,
  title: Str,
  start: Snapshot,
  end: Snapshot,
  emit: fn([u8]) fails E,
) {
  busy = end.busy_ticks - start.busy_ticks
  tables.add_text("\n{title}: {busy} busy, {end.tick - start.tick - busy} idle\n")
  figures = List.filled_by(end.readings.size, id => between(start.readings[id], end.readings[id]))
  tables.add(figures, busy, emit)
}

fn between(start: Reading, end: Reading) -> Figures {
  Figures {
    received: end.received - start.received,
    entitled: to_tenths(end.entitled - start.entitled, entitlement.one_tick),
    remembered: to_tenths(end.remembered, decay.one_tick),
  }
}

inline fn to_tenths(fixed_point: i128, one: i128) -> Int { Int((fixed_point * 10 + one / 2) / one) }
