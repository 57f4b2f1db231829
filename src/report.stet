// Runs a script, and compares each account's entitlement with what it received, hour by hour.
import ./books { Books, Reading }
import ./decay
import ./entitlement
import ./log { Log }
import ./processor { Meter, Processor }
import ./script { Script }
import ./tables { Figures, Tables }
import ./tree { Tree, root }

// The two cores swap half of the stretches at a time, and each swap may have to wake one of them.
// On a busy machine that's slow, so a megabyte is spent on making it rare.
const stretch_count = 16
const changes_per_stretch = 16_384

// What happened in part of an hour. If it's the hour's last part, it has the meters at its end.
data Stretch { log: Log, meters: List<Meter>? = none }

type Run { ticks_per_hour: Int, hours: Int?, hours_run: Int = 0, processor: Processor }

type Report {
  ticks_per_hour: Int,
  hours_reported: Int = 0,
  books: Books,
  latest: List<Reading>,
  tables: Tables,
}

// Passes the tables to `emit` as they're ready, so a long report is never held in memory.
pub fn write<E>(take script: Script, emit: nonblocking fn([u8]) fails E) {
  var (run, report) = prepare(script)
  var stretches = List.filled_by(stretch_count, _ => Stretch {
    log: Log.new(changes_per_stretch, report.latest.size),
  })

  // The processor runs on one core, while the books and the tables are done on another.
  _ = stretches.pipeline(
    Int.max_value(),
    (_, edit stretch) => run.advance(edit stretch),
    (_, edit stretch) => report.add(stretch, emit),
  )

  report.finish(run.processor.is_finished(), emit)
}

// This takes the script so that its memory is free again before the run.
fn prepare(take script: Script) -> (Run, Report) {
  // An account with no task below it never runs or earns anything, so it isn't simulated.
  (active, active_ids) = script.tree.pruned_to(script.tasks.map(task => task.clerk))
  for edit task in script.tasks {
    task.clerk = active_ids[task.clerk] else panic("a clerk with a task is kept")
  }

  var tables = Tables.new(script.tree, active_ids)
  script.tree = Tree.new()
  tables.add_text("Times are in ticks of {script.duration_text(1)}. ")
  tables.add_text("Remembered use halves every {script.duration_text(script.half_life)}.\n")

  ticks_per_hour = script.ticks_per_hour()
  processor = Processor.new(active, script.tasks, script.half_life)
  latest = List.filled(active.accounts.size, Reading {})
  (
    Run { ticks_per_hour, hours: script.hours, processor },
    Report { ticks_per_hour, books: Books.new(active, script.half_life), latest, tables },
  )
}

// Runs the next stretch, or returns false if the run is over.
fn Run.advance(edit self, edit stretch: Stretch) -> Bool {
  hour_start = @hours_run * @ticks_per_hour
  if @processor.now == hour_start and @is_over() { return false }

  // Memory is soonest used again if it's freed by the core that allocated it.
  stretch.meters = none
  @processor.run(hour_start + @ticks_per_hour, edit stretch.log)
  if @processor.now == hour_start + @ticks_per_hour {
    @hours_run += 1
    stretch.meters = @processor.meters()
  }

  true
}

fn Run.is_over(self) -> Bool {
  if @hours is some(hours) { @hours_run >= hours } else { @processor.is_finished() }
}

fn Report.add<E>(edit self, stretch: Stretch, emit: fn([u8]) fails E) {
  @books.post(stretch.log)
  meters = stretch.meters else return

  @hours_reported += 1
  now = @hours_reported * @ticks_per_hour
  @books.balance(meters, now)
  figures = List.filled_by(meters.size, id => {
    reading = @books.reading(id, meters[id], now)
    between(replace(edit @latest[id], reading), reading)
  })

  @add_table("Hour {@hours_reported}", @ticks_per_hour, figures, emit)
  @tables.flush(emit)
}

fn Report.finish<E>(edit self, has_finished: Bool, emit: fn([u8]) fails E) {
  figures = @latest.map(reading => between(Reading {}, reading))
  @add_table("Whole run", @hours_reported * @ticks_per_hour, figures, emit)
  if not has_finished {
    @tables.add_text("\nSome tasks hadn't finished when the run ended.\n")
  }

  @tables.flush(emit)
}

fn Report.add_table<E>(
  edit self,
  title: Str,
  ticks: Int,
  figures: [Figures],
  emit: fn([u8]) fails E,
) {
  busy = figures[root].received
  @tables.add_text("\n{title}: {busy} busy, {ticks - busy} idle\n")
  @tables.add(figures, busy, emit)
}

fn between(start: Reading, end: Reading) -> Figures {
  Figures {
    received: end.received - start.received,
    entitled: to_tenths(end.entitled - start.entitled, entitlement.one_tick),
    remembered: to_tenths(end.remembered, decay.one_tick),
  }
}

inline fn to_tenths(fixed_point: i128, one: i128) -> Int { Int((fixed_point * 10 + one / 2) / one) }
