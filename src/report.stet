// Runs a script, and compares each account's entitlement with what it received, hour by hour.
import ./books { Books, Reading }
import ./decay
import ./entitlement
import ./processor { Log, Meter, Processor }
import ./script { Script }
import ./tables { Figures, Tables }
import ./tree { root }
import ./workload { Task }

const changes_per_stretch = 4096

// What happened in part of an hour. If it's the hour's last part, it has the meters at its end.
data Stretch { log: Log = Log {}, meters: List<Meter>? = none }

type Run { ticks_per_hour: Int, hours: Int?, hours_run: Int = 0, processor: Processor }

type Report {
  ticks_per_hour: Int,
  hours_reported: Int = 0,
  books: Books,
  latest: List<Reading>,
  tables: Tables,
}

// Passes the tables to `emit` as they're ready, so a long report is never held in memory.
pub fn write<E>(script: Script, emit: nonblocking fn([u8]) fails E) {
  // An account with no task below it never runs or earns anything, so it isn't simulated.
  (active, active_ids) = script.tree.pruned_to(script.tasks.map(task => task.clerk))
  tasks = script.tasks.map(task => Task {
    ..task,
    clerk: active_ids[task.clerk] else panic("a clerk with a task is kept"),
  })

  var run = Run {
    ticks_per_hour: script.ticks_per_hour(),
    hours: script.hours,
    processor: Processor.new(active, tasks, script.half_life),
  }

  var report = Report {
    ticks_per_hour: script.ticks_per_hour(),
    books: Books.new(active, script.half_life),
    latest: List.filled(active.accounts.size, Reading {}),
    tables: Tables.new(script.tree, active_ids),
  }

  report.tables.add_text("Times are in ticks of {script.duration_text(1)}. ")
  report.tables.add_text("Remembered use halves every {script.duration_text(script.half_life)}.\n")

  // The processor runs on one core, while the books and the tables are done on another.
  var stretches = List.filled(16, Stretch {})
  _ = stretches.pipeline(
    Int.max_value(),
    (_, edit stretch) => run.advance(edit stretch),
    (_, edit stretch) => report.add(edit stretch, emit),
  )

  report.finish(run.processor.is_finished(), emit)
}

// Runs the next stretch, or returns false if the run is over.
fn Run.advance(edit self, edit stretch: Stretch) -> Bool {
  hour_start = @hours_run * @ticks_per_hour
  if @processor.now == hour_start and @is_over() { return false }

  @processor.run(hour_start + @ticks_per_hour, edit stretch.log, changes_per_stretch)
  if @processor.now == hour_start + @ticks_per_hour {
    @hours_run += 1
    stretch.meters = @processor.meters()
  }

  true
}

fn Run.is_over(self) -> Bool {
  if @hours is some(hours) { @hours_run >= hours } else { @processor.is_finished() }
}

fn Report.add<E>(edit self, edit stretch: Stretch, emit: fn([u8]) fails E) {
  @books.post(stretch.log)
  meters = stretch.meters.take() else return

  @hours_reported += 1
  readings = @books.balance(meters, @hours_reported * @ticks_per_hour)
  figures = List.filled_by(readings.size, id => between(@latest[id], readings[id]))
  @latest = readings
  @add_table("Hour {@hours_reported}", @ticks_per_hour, figures, emit)
  @tables.flush(emit)
}

fn Report.finish<E>(edit self, has_finished: Bool, emit: fn([u8]) fails E) {
  figures = @latest.map(reading => between(Reading {}, reading))
  @add_table("Whole run", @hours_reported * @ticks_per_hour, figures, emit)
  if not has_finished {
    @tables.add_text("\nSome tasks hadn't finished when the run ended.\n")
  }

  @tables.flush(emit)
}

fn Report.add_table<E>(
  edit self,
  title: Str,
  ticks: Int,
  figures: [Figures],
  emit: fn([u8]) fails E,
) {
  busy = figures[root].received
  @tables.add_text("\n{title}: {busy} busy, {ticks - busy} idle\n")
  @tables.add(figures, busy, emit)
}

fn between(start: Reading, end: Reading) -> Figures {
  Figures {
    received: end.received - start.received,
    entitled: to_tenths(end.entitled - start.entitled, entitlement.one_tick),
    remembered: to_tenths(end.remembered, decay.one_tick),
  }
}

inline fn to_tenths(fixed_point: i128, one: i128) -> Int { Int((fixed_point * 10 + one / 2) / one) }
