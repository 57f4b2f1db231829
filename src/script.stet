// Reads a script: the settings, the accounts, their limits and their tasks. README.md has the
// format.
import unicode
import ./allowance { Limit, Window }
import ./decay { HalfLife }
import ./numbers { Natural, Positive }
import ./tree { Account, Id, Kind, Shares, Tree, root }
import ./workload { Task }

const hour_ms = 3_600_000

// Even in ticks of a millisecond, this is within `decay.max_half_life`.
const max_days = 10_000

const digits = ascii_set("0123456789")

// What a duration ends with.
table Suffix | length_ms: Int {
  ms         | 1
  s          | 1000
  m          | 60_000
  h          | hour_ms
  d          | 24 * hour_ms
}

pub data Script {
  tick_ms: Positive,
  half_life: HalfLife,
  hours: Positive?,
  unit: Positive?,  // What the report shows times in, as a number of ticks.
  tree: Tree,
  limits: List<Limit>,
  tasks: List<Task>,
}

pub data Invalid { line_number: Int, message: Text }
type Mistake { message: Text }

// Paths that are equal in Unicode's NFC form name the same account.
type PathKey { nfc: Text }

fn PathKey.new(path: Str) -> PathKey { PathKey { nfc: unicode.nfc(path) } }

type Parser {
  tick_ms: Positive? = none,
  half_life: HalfLife? = none,
  hours: Positive? = none,
  unit: Positive? = none,
  tree: Tree,
  ids: Map<PathKey, Id> = Map(),
  limits: List<Limit> = [],
  tasks: List<Task> = [],
}

pub fn Script.ticks_per_hour(self) -> Int { hour_ms / @tick_ms }

// Writes a number of ticks as a script would, with the largest suffix that fits exactly.
pub fn Script.duration_text(self, ticks: Positive) -> Text {
  length = ticks * @tick_ms
  suffix = Suffix.all.last_where(one => length % one.length_ms == 0) else panic("ms always fits")
  "{length / suffix.length_ms}{suffix.name}"
}

// Returns the script for a tree that's been pruned to the accounts with tasks, given their ids in
// it. The other accounts' limits are dropped, since they're never used up.
pub fn Script.narrowed_to(take self, take pruned: Tree, new_ids: [Id?]) -> Script {
  @tree = pruned
  for edit task in @tasks {
    task.clerk = new_ids[task.clerk] else panic("a clerk with a task is kept")
  }

  @limits = @limits.filter_map(limit => Limit { ..limit, account: try new_ids[limit.account] })
  self
}

pub fn parse(text: Str) -> Script {
  var parser = Parser { tree: Tree.new() }, line_number = 0

  // A line ends with LF, CR LF or CR.
  for up_to_lf in text.trim_prefix("\u{feff}").split('\n') {
    for line in up_to_lf.trim_suffix("\r").split('\r') {
      line_number += 1
      (statement, _comment) = line.cut('#')
      parser.read_statement(statement.words().list()) catch mistake {
        fail Invalid { line_number, message: mistake.message }
      }
    }
  }

  tick_ms = parser.tick_length()
  Script {
    tick_ms,
    half_life: parser.half_life else (hour_ms / tick_ms),
    hours: parser.hours,
    unit: parser.unit,
    tree: parser.tree,
    limits: parser.limits,
    tasks: parser.tasks,
  }
}

fn mistake(take message: Text) -> Mistake { Mistake { message } }

fn Parser.tick_length(self) -> Positive { @tick_ms else 1000 }

fn Parser.read_statement(edit self, words: [Str]) {
  match words {
    [] => {}
    ["tick", duration] => @set_tick(duration)
    ["half-life", duration] => @set_half_life(duration)
    ["hours", count] => @set_hours(count)
    ["unit", duration] => @set_unit(duration)
    ["department", path, shares] => @add_account(:department, path, shares)
    ["clerk", path, shares] => @add_account(:clerk, path, shares)
    ["limit", path, amount, "per", period] => @add_limit(path, amount, period, window: none)
    ["limit", path, amount, "per", period, "from", start, "until", end] =>
      @add_limit(path, amount, period, @parse_window(start, end))
    ["task", clerk, ..] => @add_task(clerk, words[2..])
    ["tick" | "half-life" | "unit", ..] => fail mistake("expected {words[0]} DURATION")
    ["hours", ..] => fail mistake("expected hours COUNT")
    ["department" | "clerk", ..] => fail mistake("expected {words[0]} PATH SHARES")
    ["limit", ..] => fail mistake("expected limit PATH AMOUNT per PERIOD [from TIME until TIME]")
    ["task"] => fail mistake("expected task CLERK run DURATION")
    [other, ..] =>
      fail mistake("'{other}' isn't tick, half-life, hours, unit, department, clerk, limit or task")
  }
}

fn Parser.set_tick(edit self, duration: Str) {
  if @tick_ms is not none { fail mistake("tick is given twice") }
  if @half_life is not none or not @tasks.is_empty() {
    fail mistake("tick has to come before half-life and the tasks")
  }

  if not @limits.is_empty() { fail mistake("tick has to come before the limits") }
  if @unit is not none { fail mistake("tick has to come before unit") }

  length = parse_ms(duration)
  if length == 0 or hour_ms % length != 0 {
    fail mistake("an hour has to be a whole number of ticks")
  }

  @tick_ms = length
}

fn Parser.set_half_life(edit self, duration: Str) {
  if @half_life is not none { fail mistake("half-life is given twice") }
  @half_life = HalfLife(@parse_positive_ticks(duration))
}

fn Parser.set_hours(edit self, count: Str) {
  if @hours is not none { fail mistake("hours is given twice") }
  @hours = parse_count(count)
}

fn Parser.set_unit(edit self, duration: Str) {
  if @unit is not none { fail mistake("unit is given twice") }

  ticks = @parse_positive_ticks(duration)
  if hour_ms % (ticks * @tick_length()) != 0 {
    fail mistake("an hour has to be a whole number of units")
  }

  @unit = ticks
}

fn Parser.add_account(edit self, kind: Kind, path: Str, count: Str) {
  if path.split('/').has("") { fail mistake("'{path}' has an empty name in it") }
  if path.chars.any(c => c.is_unsafe_to_print()) {
    fail mistake("a name can't hold a control character")
  }

  key = PathKey(path)
  if @ids.has(key) { fail mistake("'{path}' is declared twice") }

  (department, name) = path.cut_last('/')
  if name is none and kind == :clerk {
    fail mistake("a clerk belongs to a department, as in DEPARTMENT/{path}")
  }

  parent = if name is none { root } else { @find(:department, department) }
  shares: Shares = parse_count(count, tree.max_shares)
  @ids[key] = @tree.add(Account { path, kind, shares, parent })
}

fn Parser.add_limit(edit self, path: Str, amount: Str, period: Str, window: Window?) {
  limit = Limit {
    account: @ids.get(PathKey(path))
      else fail mistake("no department or clerk '{path}' is declared above"),
    amount: @parse_positive_ticks(amount),
    period: @parse_positive_ticks(period),
    window,
  }

  if limit.amount > limit.period {
    fail mistake("'{amount}' is longer than its period, '{period}'")
  }

  @limits.push(limit)
}

fn Parser.parse_window(self, start: Str, end: Str) -> Window {
  (opens, closes) = (@parse_ticks(start), @parse_ticks(end))
  day = Suffix.d.length_ms / @tick_length()
  if opens >= day { fail mistake("from has to be under 24h") }
  if closes > day { fail mistake("until can't be over 24h") }
  if opens == closes { fail mistake("from and until have to differ") }

  Window { opens, length: if opens < closes { closes - opens } else { closes + day - opens }, day }
}

fn Parser.add_task(edit self, clerk: Str, options: [Str]) {
  var task = Task { clerk: @find(:clerk, clerk), run: 1 }, given = List<Str>()
  for option in options.chunks(2) {
    [name, value] = option else fail mistake("'{option[0]}' has no value after it")
    if given.has(name) { fail mistake("{name} is given twice") }

    given.push(name)
    match name {
      "at" => task.start = @parse_ticks(value)
      "run" => task.run = @parse_positive_ticks(value)
      "sleep" => task.sleep = @parse_ticks(value)
      "repeat" => task.repeat = parse_count(value)
      "copies" => task.copies = parse_count(value)
      else => fail mistake("'{name}' isn't at, run, sleep, repeat or copies")
    }
  }

  if not given.has("run") { fail mistake("a task needs run DURATION") }
  @tasks.push(task)
}

fn Parser.find(self, kind: Kind, path: Str) -> Id {
  id = @ids.get(PathKey(path)) else fail mistake("no {kind.name} '{path}' is declared above")
  if @tree.accounts[id].kind != kind { fail mistake("'{path}' isn't a {kind.name}") }
  id
}

fn Parser.parse_positive_ticks(self, word: Str) -> Positive {
  Positive.of(@parse_ticks(word)) else fail mistake("'{word}' has to be at least one tick")
}

fn Parser.parse_ticks(self, word: Str) -> Natural {
  length = parse_ms(word)
  if length % @tick_length() != 0 { fail mistake("'{word}' isn't a whole number of ticks") }
  length / @tick_length()
}

fn parse_ms(word: Str) -> Natural {
  end = word.bytes.skip(0, digits)
  if end > 0 and Suffix.from_name(word[end..]) is some(suffix) {
    limit = max_days * Suffix.d.length_ms / suffix.length_ms
    count = word[..end].parse_digits_max(10, limit)
      else fail mistake("'{word}' is longer than {max_days}d")
    return count * suffix.length_ms
  }

  fail mistake("'{word}' isn't a duration, such as 10ms, 30s, 5m, 2h or 1d")
}

fn parse_count(word: Str, limit: Positive = Int.max_value()) -> Positive {
  if word.parse_digits(10) is some(count) and 1 <= count <= limit { return count }
  fail mistake("'{word}' isn't a whole number from 1 to {limit.with_commas()}")
}
