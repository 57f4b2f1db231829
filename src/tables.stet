// Lays out the report's tables. Most accounts are idle in most hours, so every row starts as a copy
// of an idle one, and any other figures are written over its zeros.
import unicode
import ./percentages
import ./tree { Id, Tree }

// How much of the report is gathered for each write.
const piece_bytes = 60 << 10

const gap = 2
const agreed_width = "agreed".size  // That's as wide as "100.0%".

// What a table says of one account. `entitled`, `difference` and `remembered` are in tenths.
pub data Figures {
  ticks: Int = 0,  // The true time that it received, which the got column comes from.
  received: Int = 0,
  entitled: Int = 0,
  difference: Int = 0,
  remembered: Int = 0,
  held: Int = 0,
}

data Row { figures_at: u32?, has_limit: Bool, label_end: Size, padding: Size }

// A row's label is its account and agreed columns, which are the same in every table. It's kept
// without the padding between them, since one long name would make every label as long.
pub type Tables { account_width: Size, labels: List<u8>, rows: List<Row>, unwritten: List<u8> }

// Where each of the other columns ends, counting from the end of the label.
data Columns {
  got: Size,
  entitled: Size,
  received: Size,
  difference: Size,
  remembered: Size,
  held: Size?,  // There's no such column unless some row has a limit.
}

// `figures_at` says where each account's figures will be. It's none for one that's always idle.
// `limited` lists the accounts that have a limit.
pub fn Tables.new(tree: Tree, figures_at: [Id?], limited: [Id]) -> Tables {
  var has_limit = List.filled(tree.accounts.size, false)
  for id in limited { has_limit[id] = true }

  var account_width: Size = "account".size
  for account in tree.accounts {
    account_width = max(account_width, unicode.display_width(account.path))
  }

  agreed = percentages.agreed(tree)
  var labels = List<u8>(), rows = List<Row>()
  labels.reserve_exact(tree.accounts.sum(account => account.path.size + agreed_width))
  rows.reserve_exact(tree.accounts.size - 1)
  for id in tree.outline() {
    path = tree.accounts[id].path
    labels.extend(path)
    labels.grow_by(agreed_width, ' ')
    end = labels.size
    put_percentage(edit labels, end, agreed[id])
    padding = account_width - unicode.display_width(path) + gap
    rows.push(Row {
      figures_at: figures_at[id].map(at => u32(at)),
      has_limit: has_limit[id],
      label_end: end,
      padding,
    })
  }

  Tables { account_width, labels, rows, unwritten: [] }
}

pub fn Tables.add_text(edit self, text: Str) { @unwritten.extend(text) }

// Adds a table, and passes on each piece that's full. The first figures are the root's.
pub fn Tables.add<E>(edit self, figures: [Figures], busy_ticks: Int, emit: fn([u8]) fails E) {
  columns = Columns.to_fit(@rows, figures[1..], busy_ticks)
  @add_text("{"account".pad_end(@account_width + gap)}agreed{columns.headings()}\n")

  idle = columns.idle_cells(busy_ticks, has_limit: false)
  idle_with_limit = columns.idle_cells(busy_ticks, has_limit: true)
  var label_start: Size = 0
  for position in 0..@rows.size {
    row = @rows[position]
    name_end = row.label_end - agreed_width
    @unwritten.extend(@labels[label_start..name_end])
    @unwritten.grow_by(row.padding, ' ')
    @unwritten.extend(@labels[name_end..row.label_end])
    label_start = row.label_end
    start = @unwritten.size
    @unwritten.extend(if row.has_limit { idle_with_limit } else { idle })
    if row.figures_at is some(at) {
      columns.put(edit @unwritten[start..], figures[at], busy_ticks, row.has_limit)
    }

    if @unwritten.size >= piece_bytes { @flush(emit) }
  }
}

pub fn Tables.flush<E>(edit self, emit: fn([u8]) fails E) {
  emit(@unwritten)
  @unwritten.clear()
}

// Makes each column as wide as its heading or its widest cell.
fn Columns.to_fit(rows: [Row], figures: [Figures], busy_ticks: Int) -> Columns {
  var most = Figures {}
  for one in figures {
    most.ticks = max(most.ticks, one.ticks)
    most.received = max(most.received, one.received)
    most.entitled = max(most.entitled, one.entitled)
    most.difference = max(most.difference, one.difference.abs())
    most.remembered = max(most.remembered, one.remembered)
    most.held = max(most.held, one.held)
  }

  got_width = if busy_ticks > 0 and not rows.is_empty() {
    tenths_width(percentages.got(most.ticks, busy_ticks)) + "%".size
  } else {
    "got".size
  }

  got = gap + got_width
  entitled = got + gap + max("entitled".size, tenths_width(most.entitled))
  received = entitled + gap + max("received".size, digit_count(most.received))
  difference = received + gap + max("difference".size, "+".size + tenths_width(most.difference))
  remembered = difference + gap + max("remembered".size, tenths_width(most.remembered))
  held = if rows.any(row => row.has_limit) {
    remembered + gap + max("held".size, digit_count(most.held))
  } else {
    none
  }

  Columns { got, entitled, received, difference, remembered, held }
}

fn Columns.headings(self) -> Text {
  held = if @held is some(end) { "held".pad_start(end - @remembered) } else { "" }
  "got".pad_start(@got)
    + "entitled".pad_start(@entitled - @got)
    + "received".pad_start(@received - @entitled)
    + "difference".pad_start(@difference - @received)
    + "remembered".pad_start(@remembered - @difference)
    + held
}

fn Columns.idle_cells(self, busy_ticks: Int, has_limit: Bool) -> List<u8> {
  var cells = List<u8>.filled(@held else @remembered, ' ')
  @put(edit cells, Figures {}, busy_ticks, has_limit)
  cells.push('\n')
  cells
}

// Writes an account's figures over blank or idle cells.
fn Columns.put(self, edit cells: [u8], figures: Figures, busy_ticks: Int, has_limit: Bool) {
  if busy_ticks == 0 {
    cells[@got - 1] = '-'
  } else {
    put_percentage(edit cells, @got, percentages.got(figures.ticks, busy_ticks))
  }

  _ = put_tenths(edit cells, @entitled, figures.entitled)
  _ = put_digits(edit cells, @received, figures.received)
  difference = figures.difference
  start = put_tenths(edit cells, @difference, difference.abs())
  cells[start - 1] = if difference > 0 { '+' } else if difference < 0 { '-' } else { ' ' }
  _ = put_tenths(edit cells, @remembered, figures.remembered)
  if @held is some(end) {
    if has_limit { _ = put_digits(edit cells, end, figures.held) } else { cells[end - 1] = '-' }
  }
}

fn digit_count(number: Int) -> Size { max(number, 1).ilog10() + 1 }

fn tenths_width(tenths: Int) -> Size { digit_count(tenths / 10) + ".0".size }

fn put_percentage(edit cells: [u8], end: Size, tenths: Int) {
  cells[end - 1] = '%'
  _ = put_tenths(edit cells, end - 1, tenths)
}

inline fn put_tenths(edit cells: [u8], end: Size, tenths: Int) -> Size {
  require tenths >= 0

  cells[end - 1] = '0' + u8(tenths % 10)
  cells[end - 2] = '.'
  put_digits(edit cells, end - 2, tenths / 10)
}

// Writes a number just before `end`, and returns where it starts.
inline fn put_digits(edit cells: [u8], end: Size, number: Int) -> Size {
  require number >= 0

  var start = end, rest = u64(number)
  loop {
    start -= 1
    cells[start] = '0' + u8(rest % 10)
    rest /= 10
    if rest == 0 { return start }
  }
}
