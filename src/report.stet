// Runs a script, and compares each account's entitlement with what it received, hour by hour.
import unicode { Align }
import ./decay
import ./entitlement
import ./processor { Processor, Reading }
import ./script { Script }
import ./tree { Id }

const headings: List<Text> = [
  "account", "agreed", "got", "entitled", "received", "difference", "remembered",
]

const alignments: List<Align> = [:left, :right, :right, :right, :right, :right, :right]

// The part of an account's row that's the same in every table.
data Listing { id: Id, path: Str, agreed: F64 }

// The totals at one time, with a reading for each listing.
data Snapshot { tick: Int, busy_ticks: Int, readings: List<Reading> }

// Passes each table to `emit` as soon as it's ready, so a long report is never held in memory.
pub fn write<E>(script: Script, emit: fn(Str) fails E) {
  agreed = script.tree.agreed_fractions()
  listings = script.tree.outline()
    .map(id => Listing { id, path: script.tree.accounts[id].path, agreed: agreed[id] })
  var processor = Processor.new(script.tree, script.tasks, script.half_life)
  emit("Times are in ticks of {script.duration_text(1)}. ")
  emit("Remembered use halves every {script.duration_text(script.half_life)}.\n")

  start = snapshot(edit processor, listings)
  var latest = copy start, hour = 0
  while not is_over(script, processor, hour) {
    hour += 1
    processor.run_until(hour * script.ticks_per_hour())
    previous = replace(edit latest, snapshot(edit processor, listings))
    emit(period_table("Hour {hour}", listings, previous, latest))
  }

  emit(period_table("Whole run", listings, start, latest))
  if not processor.is_finished() { emit("\nSome tasks hadn't finished when the run ended.\n") }
}

fn is_over(script: Script, processor: Processor, hours_run: Int) -> Bool {
  if script.hours is some(hours) { hours_run >= hours } else { processor.is_finished() }
}

fn snapshot(edit processor: Processor, listings: [Listing]) -> Snapshot {
  readings = listings.map(listing => processor.reading(listing.id))
  Snapshot { tick: processor.now, busy_ticks: processor.busy_ticks(), readings }
}

fn period_table(title: Str, listings: [Listing], start: Snapshot, end: Snapshot) -> Text {
  busy = end.busy_ticks - start.busy_ticks
  idle = end.tick - start.tick - busy
  var rows: List<List<Text>> = [headings]
  for index, listing in listings {
    rows.push(row(listing, start.readings[index], end.readings[index], busy))
  }

  "\n{title}: {busy} busy, {idle} idle\n{unicode.format_table(rows, alignments)}"
}

fn row(listing: Listing, start: Reading, end: Reading, busy_ticks: Int) -> List<Text> {
  received = end.received - start.received
  entitled = to_tenths(end.entitled - start.entitled, entitlement.one_tick)
  [
    listing.path,
    percentage(listing.agreed),
    if busy_ticks == 0 { "-" } else { percentage(F64(received) / F64(busy_ticks)) },
    tenths_text(entitled),
    "{received}",
    signed_tenths_text(i128(received) * 10 - entitled),
    tenths_text(to_tenths(end.remembered, decay.one_tick)),
  ]
}

fn percentage(fraction: F64) -> Text { "{(100.0 * fraction).to_fixed(1)}%" }

fn to_tenths(fixed_point: i128, one: i128) -> i128 { (fixed_point * 10 + one / 2) / one }

fn tenths_text(tenths: i128) -> Text {
  require tenths >= 0

  "{tenths / 10}.{tenths % 10}"
}

fn signed_tenths_text(tenths: i128) -> Text {
  sign = if tenths > 0 { "+" } else if tenths < 0 { "-" } else { "" }
  "{sign}{tenths_text(tenths.abs())}"
}
