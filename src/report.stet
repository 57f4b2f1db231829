// Runs a script, and compares each account's entitlement with what it received, hour by hour.
import ./books { Books, Reading }
import ./ledger
import ./log { Log }
import ./numbers { Positive }
import ./processor { Meter, Processor }
import ./script { Script }
import ./tables { Tables }
import ./tree { Tree, root }
import ./units

// The two cores swap half of the stretches at a time, and each swap may have to wake one of them.
// On a busy machine that's slow, so a megabyte is spent on making it rare.
const stretch_count = 16
const changes_per_stretch = 16_384

// What happened in part of an hour. If it's the hour's last part, it has the meters at its end.
data Stretch { log: Log, meters: List<Meter>? = none }

type Run { ticks_per_hour: Int, hours: Int?, hours_run: Int = 0, processor: Processor }

type Report {
  ticks_per_hour: Int,
  unit: Positive,
  hours_reported: Int = 0,
  books: Books,
  latest: List<Reading>,
  tables: Tables,
}
  // The next hour starts from what's been charged so far, so no tick is in two hours, or in none.
  claim @latest.size == @books.ledger.ticks.size
  claim every id, reading in @latest { reading.received == @books.ledger.ticks[id] }

// Passes the tables to `emit` as they're ready, so a long report is never held in memory.
pub fn write<E>(take script: Script, emit: nonblocking fn([u8]) fails E) {
  var (run, report) = prepare(script)
  var stretches = List.filled_by(stretch_count, _ => Stretch {
    log: Log.new(changes_per_stretch, report.latest.size),
  })

  // The processor runs on one core, while the books and the tables are done on another.
  _ = stretches.pipeline(
    Int.max_value(),
    (_, edit stretch) => run.advance(edit stretch),
    (_, edit stretch) => report.add(stretch, emit),
  )

  report.finish(run.processor.is_finished(), emit)
}

// An account with no task below it never runs or earns anything, so it's in the tables but isn't
// simulated. This takes the script so that its memory is free again before the run.
fn prepare(take script: Script) -> (Run, Report) {
  (active_tree, active_ids) = script.tree.pruned_to(script.tasks.map(task => task.clerk))
  tables = Tables.new(script.tree, active_ids, script.limits.map(limit => limit.account))
  active = script.narrowed_to(active_tree, active_ids)
  (Run.new(active), Report.new(active, tables))
}

fn Run.new(script: Script) -> Run {
  Run {
    ticks_per_hour: script.ticks_per_hour(),
    hours: script.hours,
    processor: Processor.new(script.tree, script.tasks, script.half_life, script.limits),
  }
}

// Runs the next stretch, or returns false if the run is over.
fn Run.advance(edit self, edit stretch: Stretch) -> Bool {
  hour_start = @hours_run * @ticks_per_hour
  if @processor.now == hour_start and @is_over() { return false }

  // Memory is soonest used again if it's freed by the core that allocated it.
  stretch.meters = none
  @processor.run(hour_start + @ticks_per_hour, edit stretch.log)
  if @processor.now == hour_start + @ticks_per_hour {
    @hours_run += 1
    stretch.meters = @processor.meters()
  }

  true
}

fn Run.is_over(self) -> Bool {
  if @hours is some(hours) { @hours_run >= hours } else { @processor.is_finished() }
}

fn Report.new(take script: Script, take tables: Tables) -> Report {
  tables.add_text(first_line(script))
  Report {
    ticks_per_hour: script.ticks_per_hour(),
    unit: script.unit else 1,
    latest: List.filled(script.tree.accounts.size, Reading {}),
    books: Books.new(take script.tree, script.half_life, script.limits),
    tables,
  }
}

fn first_line(script: Script) -> Text {
  (unit_name, unit) = if script.unit is some(ticks) { ("units", ticks) } else { ("ticks", 1) }
  "Times are in {unit_name} of {script.duration_text(unit)}. "
    + "Remembered use halves every {script.duration_text(script.half_life)}.\n"
}

fn Report.add<E>(edit self, stretch: Stretch, emit: fn([u8]) fails E) {
  @books.post(stretch.log)
  meters = stretch.meters else return

  @hours_reported += 1
  times = @close_hour(meters)
  @add_table("Hour {@hours_reported}", @ticks_per_hour, times, emit)
  @tables.flush(emit)
}

// Returns each account's true times in the hour that ends with these meters.
fn Report.close_hour(edit self, meters: [Meter]) -> List<Reading> {
  claim @books.ledger.tree == old @books.ledger.tree
  claim ledger.adds_up(@books.ledger.tree.accounts, result.map(one => one.received))
  claim every id, one in result {
    one.received == @books.ledger.ticks[id] - (old @books.ledger.ticks)[id]
  }

  // A clerk receives what they ran in the hour, and the server is busy for what they all ran.
  claim every id, account in @books.ledger.tree.accounts {
    if account.kind == :clerk { @books.ledger.ticks[id] == meters[id].ticks_run }
  }

  claim @books.ledger.ticks[root] == meters.sum(meter => meter.ticks_run)
  claim every one in result { one.received >= 0 }

  now = @hours_reported * @ticks_per_hour
  @books.balance(meters, now)
  var times = List<Reading>()
  times.reserve_exact(meters.size)
  for id, meter in meters {
    invariant times.size == id and @latest.size == meters.size

    reading = @books.reading(id, meter, now)
    times.push(between(replace(edit @latest[id], reading), reading))
  }

  proof ledger.period_adds_up(
    @books.ledger.tree.accounts,
    old @books.ledger.ticks,
    @books.ledger.ticks,
    times.map(one => one.received),
  )
  times
}

fn Report.whole_run(self) -> List<Reading> {
  claim result.map(one => one.received) == @books.ledger.ticks

  @latest.map(reading => between(Reading {}, reading))
}

fn Report.finish<E>(edit self, has_finished: Bool, emit: fn([u8]) fails E) {
  times = @whole_run()
  @add_table("Whole run", @hours_reported * @ticks_per_hour, times, emit)
  if not has_finished {
    @tables.add_text("\nSome tasks hadn't finished when the run ended.\n")
  }

  @tables.flush(emit)
}

fn Report.add_table<E>(
  edit self,
  title: Str,
  ticks: Int,
  times: [Reading],
  emit: fn([u8]) fails E,
) {
  proved require ledger.adds_up(@books.ledger.tree.accounts, times.map(one => one.received))
  proved require every one in times { one.received >= 0 }

  // In every table, each department has received the sum of what its members have, and no
  // received or held time is as much as a unit out.
  claim before Tables.add(_, shown, _, _) {
    ledger.adds_up((old @books.ledger.tree).accounts, shown.map(one => one.received))
      and every id, one in times {
        units.is_close(shown[id].received, one.received, old @unit)
          and units.is_close(shown[id].held, one.held, old @unit)
      }
  }

  figures = units.figures(@books.ledger.tree, times, @unit)
  busy = figures[root].received
  @tables.add_text("\n{title}: {busy} busy, {units.rest_of(ticks, busy, @unit)} idle\n")
  @tables.add(figures, times[root].received, emit)
}

fn between(start: Reading, end: Reading) -> Reading {
  Reading {
    received: end.received - start.received,
    entitled: end.entitled - start.entitled,
    remembered: end.remembered,
    held: end.held - start.held,
  }
}
