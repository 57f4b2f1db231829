// Tests of units, from the rounding to the whole report.
import random
import server/scenarios
import ./helpers { add_clerk, add_department, one_of, random_tree }
import ./main { expect_refusal, expect_report }
import ./plain { plain_report }
import ./printed { expect_clerks_add_up, lines_of, received_in, report_of }
import ./random_scripts { random_script, random_script_and_unit }
import ./report { meters_by_tick }
import ./script { complaint, parse }

const accounts = "department parks 2\nclerk parks/ann 3\n"

// Rounding

// Returns the minutes that are shown for a department and then its clerks, who ran these seconds.
fn minutes_of(seconds: [Int]) -> List<Int> {
  var city = Tree.new()
  department = add_department(edit city)
  for _ in seconds { _ = add_clerk(edit city, department) }
  ticks: List<Int> = [seconds.sum(), seconds.sum()]
  apportion(city, ticks + seconds, 60)[department..]
}

test "a time goes to the nearest unit, and half a unit goes up" {
  expect [0, 29, 30, 80, 90, 100, 120].map(seconds => Int(nearest(seconds, 60)))
    == [0, 0, 1, 1, 2, 2, 2]
  expect [1, 2, 3].map(ticks => Int(nearest(ticks, 3))) == [0, 1, 1]
}

test "figures that add up when they're rounded to the nearest are left at that" {
  expect minutes_of([80, 100]) == [3, 1, 2]
  expect minutes_of([]) == [0]
}

test "otherwise the largest remainders go up, and in a tie those declared first" {
  expect minutes_of([100, 100, 100]) == [5, 2, 2, 1]
  expect minutes_of([80, 80, 80]) == [4, 2, 1, 1]
  expect minutes_of([95, 105, 100]) == [5, 1, 2, 2]
  expect minutes_of([0, 600, 20, 25]) == [11, 0, 10, 0, 1]
}

test "a crowd's seconds aren't lost, though each of them alone would round to nothing" {
  expect minutes_of(List.filled(120, 1)) == [2, 1, 1] + List.filled(118, 0)
}

test "a department that has to go down takes its members with it" {
  var city = Tree.new()
  (first, second) = (add_department(edit city), add_department(edit city))
  team = add_department(edit city, parent: second)
  for parent in [first, team] { _ = add_clerk(edit city, parent) }
  expect apportion(city, [200, 100, 100, 100, 100, 100], 60) == [3, 2, 1, 1, 2, 1]
}

fn members_total(city: Tree, figures: [Int], department: Id) -> Int {
  var total = 0
  for id in 1..figures.size {
    if city.accounts[id].parent == department { total += figures[id] }
  }

  total
}

fn is_balanced(city: Tree, figures: [Int]) -> Bool {
  List.filled_by(figures.size, id => id).all(id => {
    city.accounts[id].kind == :clerk or figures[id] == members_total(city, figures, id)
  })
}

test "in any tree the figures add up, are close, and are the nearest if those add up" (seed: u32) {
  var rng = random.new(seed)
  unit = one_of(edit rng, [1, 2, 3, 60, 3_600_000])
  kinds = List.filled_by(rng.below(1 << rng.below(7)), _ => {
    one_of(edit rng, [tree.Kind.department, :clerk, :clerk])
  })

  (city, _) = random_tree(edit rng, kinds, (edit _draw) => 1)
  var ticks = city.accounts.map(account => {
    if account.kind == :clerk { rng.below(3 * unit) } else { 0 }
  })

  for id in reverse 1..ticks.size { ticks[city.accounts[id].parent] += ticks[id] }

  shown = apportion(city, ticks, unit)
  expect is_balanced(city, shown)
  for id, count in ticks { expect (shown[id] * unit - count).abs() < unit }

  closest = ticks.map(count => (2 * count + unit) / (2 * unit))
  expect shown[root] == closest[root]
  if is_balanced(city, closest) { expect shown == closest }
}

// Reading the unit

test "a unit may go anywhere after the tick, and is from one tick to an hour" {
  expect parse(accounts).unit is none
  expect parse(each("unit 1m\n{accounts}", "{accounts}task parks/ann run 1s\nunit 60s")).unit == 60
  expect parse("tick 1m\nunit 1m\nhalf-life 1h").unit == 1
  expect parse("tick 1ms\nunit 1h").unit == 3_600_000
}

test "bad units are refused" {
  expect complaint(each("unit", "unit 1 m")) == "expected unit DURATION"
  expect complaint("unit m").starts_with("'m' isn't a duration")
  expect complaint("unit 0s") == "'0s' has to be at least one tick"
  expect complaint("tick 2s\nunit 3s") == "'3s' isn't a whole number of ticks"
  expect complaint("tick 1ms\nunit {each("7ms", "7m", "2h", "10000d")}")
    == "an hour has to be a whole number of units"
  expect complaint("unit 1m\nunit 1m") == "unit is given twice"
  expect complaint("unit 1m\ntick 1s") == "tick has to come before unit"
}

test "a bad unit is reported with its line" with scenarios {
  (input, message) = each(
    ("{accounts}unit 7m\n", "line 3: an hour has to be a whole number of units"),
    ("tick 1m\nunit 30s\n{accounts}", "line 2: '30s' isn't a whole number of ticks"),
    ("unit 1m\ntick 1s\n{accounts}", "line 2: tick has to come before unit"),
  )
  expect_refusal(input, message)
}

// Reports in a unit

test "a unit of a minute shows every time in minutes" with scenarios {
  input = """
    unit 1m
    half-life 30m
    hours 1
    department finance 2
    clerk finance/ada 1
    department parks 1
    clerk parks/cleo 1
    clerk finance/ben 1
    task finance/ada run 2h
    task finance/ben run 2h
    task parks/cleo run 1h copies 50
    """
  expect_report(input, """
    Times are in units of 1m. Remembered use halves every 30m.

    Hour 1: 60 busy, 0 idle
    account      agreed    got  entitled  received  difference  remembered
    finance       66.7%  66.7%      40.0        40         0.0        21.6
    finance/ada   33.3%  33.3%      20.0        20         0.0        10.8
    finance/ben   33.3%  33.3%      20.0        20         0.0        10.8
    parks         33.3%  33.3%      20.0        20         0.0        10.8
    parks/cleo    33.3%  33.3%      20.0        20         0.0        10.8

    Whole run: 60 busy, 0 idle
    account      agreed    got  entitled  received  difference  remembered
    finance       66.7%  66.7%      40.0        40         0.0        21.6
    finance/ada   33.3%  33.3%      20.0        20         0.0        10.8
    finance/ben   33.3%  33.3%      20.0        20         0.0        10.8
    parks         33.3%  33.3%      20.0        20         0.0        10.8
    parks/cleo    33.3%  33.3%      20.0        20         0.0        10.8

    Some tasks hadn't finished when the run ended.

    """)
}

test "each table is rounded from its own true times, and so is the whole run's" with scenarios {
  input = """
    unit 60s
    department parks 1
    clerk parks/cleo 1
    task parks/cleo run 100s
    task parks/cleo at 1h run 100s
    task parks/cleo at 2h run 80s
    task parks/cleo at 3h run 100s
    """
  expect_report(input, """
    Times are in units of 1m. Remembered use halves every 1h.

    Hour 1: 2 busy, 58 idle
    account     agreed     got  entitled  received  difference  remembered
    parks       100.0%  100.0%       1.7         2         0.0         0.8
    parks/cleo  100.0%  100.0%       1.7         2         0.0         0.8

    Hour 2: 2 busy, 58 idle
    account     agreed     got  entitled  received  difference  remembered
    parks       100.0%  100.0%       1.7         2         0.0         1.3
    parks/cleo  100.0%  100.0%       1.7         2         0.0         1.3

    Hour 3: 1 busy, 59 idle
    account     agreed     got  entitled  received  difference  remembered
    parks       100.0%  100.0%       1.3         1         0.0         1.3
    parks/cleo  100.0%  100.0%       1.3         1         0.0         1.3

    Hour 4: 2 busy, 58 idle
    account     agreed     got  entitled  received  difference  remembered
    parks       100.0%  100.0%       1.7         2         0.0         1.5
    parks/cleo  100.0%  100.0%       1.7         2         0.0         1.5

    Whole run: 6 busy, 234 idle
    account     agreed     got  entitled  received  difference  remembered
    parks       100.0%  100.0%       6.3         6         0.0         1.5
    parks/cleo  100.0%  100.0%       6.3         6         0.0         1.5

    """)
}

test "a unit can come last, and the difference is in it too" with scenarios {
  input = """
    tick 100ms
    half-life 15m
    department finance 2
    clerk finance/ada 1
    department parks 1
    clerk parks/cleo 1
    task finance/ada run 50m
    task parks/cleo at 30m run 5m
    unit 30s
    """
  expect_report(input, """
    Times are in units of 30s. Remembered use halves every 15m.

    Hour 1: 110 busy, 10 idle
    account      agreed    got  entitled  received  difference  remembered
    finance       66.7%  90.9%     106.7       100        -6.7        28.8
    finance/ada   66.7%  90.9%     106.7       100        -6.7        28.8
    parks         33.3%   9.1%       3.3        10        +6.7         2.8
    parks/cleo    33.3%   9.1%       3.3        10        +6.7         2.8

    Whole run: 110 busy, 10 idle
    account      agreed    got  entitled  received  difference  remembered
    finance       66.7%  90.9%     106.7       100        -6.7        28.8
    finance/ada   66.7%  90.9%     106.7       100        -6.7        28.8
    parks         33.3%   9.1%       3.3        10        +6.7         2.8
    parks/cleo    33.3%   9.1%       3.3        10        +6.7         2.8

    """)
}

test "held time is in the unit, and got still comes from the ticks" with scenarios {
  input = """
    unit 5m
    hours 2
    department parks 1
    clerk parks/cleo 1
    limit parks 10m per 30m
    task parks/cleo run 20m
    task parks/cleo at 90m run 40s
    """
  expect_report(input, """
    Times are in units of 5m. Remembered use halves every 1h.

    Hour 1: 4 busy, 8 idle
    account     agreed     got  entitled  received  difference  remembered  held
    parks       100.0%  100.0%       4.0         4         0.0         2.6     4
    parks/cleo  100.0%  100.0%       4.0         4         0.0         2.6     -

    Hour 2: 0 busy, 12 idle
    account     agreed     got  entitled  received  difference  remembered  held
    parks       100.0%  100.0%       0.1         0         0.0         1.4     0
    parks/cleo  100.0%  100.0%       0.1         0         0.0         1.4     -

    Whole run: 4 busy, 20 idle
    account     agreed     got  entitled  received  difference  remembered  held
    parks       100.0%  100.0%       4.1         4         0.0         1.4     4
    parks/cleo  100.0%  100.0%       4.1         4         0.0         1.4     -

    """)
}

test "a unit of one tick changes only the first line" with scenarios {
  input = """
    tick 1m
    unit 1m
    department finance 2
    clerk finance/ada 1
    department parks 1
    clerk parks/cleo 1
    task finance/ada run 30m
    task parks/cleo at 10m run 8m
    """
  expect_report(input, """
    Times are in units of 1m. Remembered use halves every 1h.

    Hour 1: 38 busy, 22 idle
    account      agreed    got  entitled  received  difference  remembered
    finance       66.7%  78.9%      33.7        30        -3.7        19.0
    finance/ada   66.7%  78.9%      33.7        30        -3.7        19.0
    parks         33.3%  21.1%       4.3         8        +3.7         4.7
    parks/cleo    33.3%  21.1%       4.3         8        +3.7         4.7

    Whole run: 38 busy, 22 idle
    account      agreed    got  entitled  received  difference  remembered
    finance       66.7%  78.9%      33.7        30        -3.7        19.0
    finance/ada   66.7%  78.9%      33.7        30        -3.7        19.0
    parks         33.3%  21.1%       4.3         8        +3.7         4.7
    parks/cleo    33.3%  21.1%       4.3         8        +3.7         4.7

    """)
}

test "three clerks' 100s add up to their department's 5 minutes, and a tie goes to the first" {
  var text = "unit 1m\ndepartment parks 1\n"
  for name in ["ann", "bob", "cy"] { text.add("clerk parks/{name} 1\n") }
  for name in ["cy", "bob", "ann"] { text.add("task parks/{name} run 100s\n") }

  table: Map<Text, Int> =
    Map.of_pairs([("", 5), ("parks", 5), ("parks/ann", 2), ("parks/bob", 2), ("parks/cy", 1)])
  expect received_in(report_of(text)) == [table, table]
}

test "a clerk who's rounded down shows the difference of the true times" with scenarios {
  input = """
    tick 10s
    unit 1m
    half-life 2h
    department parks 1
    clerk parks/ann 1
    clerk parks/bob 1
    clerk parks/cy 1
    task parks/cy run 100s
    task parks/bob run 100s
    task parks/ann run 100s
    """
  expect_report(input, """
    Times are in units of 1m. Remembered use halves every 2h.

    Hour 1: 5 busy, 55 idle
    account    agreed     got  entitled  received  difference  remembered
    parks      100.0%  100.0%       5.0         5         0.0         3.6
    parks/ann   33.3%   33.3%       1.6         2        +0.1         1.2
    parks/bob   33.3%   33.3%       1.6         2         0.0         1.2
    parks/cy    33.3%   33.3%       1.8         1        -0.1         1.2

    Whole run: 5 busy, 55 idle
    account    agreed     got  entitled  received  difference  remembered
    parks      100.0%  100.0%       5.0         5         0.0         3.6
    parks/ann   33.3%   33.3%       1.6         2        +0.1         1.2
    parks/bob   33.3%   33.3%       1.6         2         0.0         1.2
    parks/cy    33.3%   33.3%       1.8         1        -0.1         1.2

    """)
}

test "busy and idle make up the hour, even if each has half a unit over" {
  report =
    report_of("tick 1m\ndepartment parks 1\nclerk parks/ann 1\nunit 2m\ntask parks/ann run 1m")
  expect lines_of(report, "Hour") == ["Hour 1: 1 busy, 29 idle"]
}

// Any script

test "a report in a unit is the plain program's, byte for byte" (seed: u32) {
  (text, unit_line, _) = random_script_and_unit(seed)
  expect report_of(text + unit_line) == plain_report(parse(text + unit_line))
}

test "as printed in a unit, clerks still add up to their departments" (seed: u32) {
  (text, unit_line, _) = random_script_and_unit(seed)
  expect_clerks_add_up(parse(text).tree.accounts, received_in(report_of(text + unit_line)))
}

test "the same clerk runs on each tick, with a unit or without" (seed: u32) {
  (text, unit_line, _) = random_script_and_unit(seed)
  expect meters_by_tick(text + unit_line) == meters_by_tick(text)
}

test "a unit only scales the times, and no whole number is out by as much as one" (seed: u32) {
  (text, unit_line, unit) = random_script_and_unit(seed)
  (in_ticks, in_units) = (report_of(text).lines(), report_of(text + unit_line).lines())
  expect in_units.size == in_ticks.size
  for at in 1..in_ticks.size {
    (exact, shown) = (in_ticks[at].words().list(), in_units[at].words().list())
    expect shown.size == exact.size
    for column, word in exact {
      if word.to_int() is some(ticks) {
        expect shown[column].to_int() is some(count) and (count * unit - ticks).abs() < unit
      } else if word.replace(".", "").to_int() is some(tenths) {
        // Each of the two is within half a tenth of the true time.
        expect shown[column].replace(".", "").to_int() is some(count)
          and 2 * (count * unit - tenths).abs() <= unit + 1
        expect shown[column] is not "+0.0" | "-0.0"
      } else {
        expect shown[column] == word
      }
    }
  }
}

test "any script's report is the same in a unit of one tick, but for the first line" (seed: u32) {
  text = random_script(seed)
  expect report_of("{text}unit {parse(text).tick_ms}ms")
    == report_of(text).replace("Times are in ticks of", "Times are in units of")
}
