// Tests of limits, from the script to the report. Their parts are tested in allowance.tests,
// limiter.tests and books.tests, and holds in processor.tests and the two schedulers' tests.
import random
import server/scenarios
import ./allowance { Limit, Window }
import ./main { expect_refusal, expect_report }
import ./plain { plain_report }
import ./printed { hours_run, lines_of, received_in, report_of }
import ./random_scripts { random_script, with_limits }
import ./script { complaint }

const example: [u8] = embed "../examples/limits.txt"
const accounts = "department parks 2\nclerk parks/ann 3\n"
const office = "tick 1m\ndepartment parks 1\nclerk parks/ann 1\n"

// Reading them

test "a clerk or a department can have any number of limits, even alike" {
  parsed = script.parse(
    "{accounts}limit parks/ann 1s per 1s\nlimit parks 1m per 7d\nlimit parks 1m per 7d"
  )
  weekly = Limit { account: 1, amount: 60, period: 604_800 }
  expect parsed.limits == [Limit { account: 2, amount: 1, period: 1 }, weekly, weekly]
}

test "a limit's part of the day may cross midnight, end at it, or be the whole day" {
  (times, opens, length) = each(
    ("23h until 2h", 23, 3),
    ("22h until 24h", 22, 2),
    ("22h until 0s", 22, 2),
    ("0s until 1d", 0, 24),
  )
  parsed = script.parse("tick 1h\n{accounts}limit parks 1h per 2h from {times}")
  expect parsed.limits[0].window == Window { opens, length, day: 24 }
}

test "bad limits are refused" {
  limit = "{accounts}limit parks"
  for rest in [
    "",
    "1s",
    "1s per",
    "1s each 1m",
    "1s per 1m from 1h",
    "1s per 1m until 2h from 1h",
  ] {
    expect complaint("{limit} {rest}")
      == "expected limit PATH AMOUNT per PERIOD [from TIME until TIME]"
  }

  expect complaint("limit parks 1s per 1m\n{accounts}")
    == "no department or clerk 'parks' is declared above"
  expect complaint("{limit} 1s per 1m\ntick 1s") == "tick has to come before the limits"
  expect complaint("{limit} {each("0s per 1m", "1s per 0s")}") == "'0s' has to be at least one tick"
  expect complaint("{limit} 61s per 1m") == "'61s' is longer than its period, '1m'"
  expect complaint("{limit} 1s per 1m from 24h until 1h") == "from has to be under 24h"
  expect complaint("{limit} 1s per 1m from 1h until 86401s") == "until can't be over 24h"
  expect complaint("{limit} 1s per 1m from 1h until 60m") == "from and until have to differ"
  for rest in [
    "5ms per 1m",
    "1s per 5ms",
    "1s per 1m from 5ms until 1h",
    "1s per 1m from 1h until 5ms",
  ] {
    expect complaint("{limit} {rest}") == "'5ms' isn't a whole number of ticks"
  }
}

test "a bad limit is reported with its line" with scenarios {
  (limits, message) = each(
    ("limit parks 61m per 1h\n", "line 3: '61m' is longer than its period, '1h'"),
    (
      "limit parks 10m per 1h from 22h until 24h\nlimit parks 10m per 1h from 9h until 540m\n",
      "line 4: from and until have to differ",
    ),
  )
  expect_refusal(accounts + limits, message)
}

// Holding an account

test "a clerk who has used up their limit waits, and the run lasts until they finish"
    with scenarios {
  input = """
    tick 1m
    department parks 1
    clerk parks/cleo 1
    limit parks/cleo 10m per 30m
    task parks/cleo run 45m
    """
  expect_report(input, """
    Times are in ticks of 1m. Remembered use halves every 1h.

    Hour 1: 20 busy, 40 idle
    account     agreed     got  entitled  received  difference  remembered  held
    parks       100.0%  100.0%      20.0        20         0.0        12.7     -
    parks/cleo  100.0%  100.0%      20.0        20         0.0        12.7    40

    Hour 2: 20 busy, 40 idle
    account     agreed     got  entitled  received  difference  remembered  held
    parks       100.0%  100.0%      20.0        20         0.0        19.1     -
    parks/cleo  100.0%  100.0%      20.0        20         0.0        19.1    40

    Hour 3: 5 busy, 55 idle
    account     agreed     got  entitled  received  difference  remembered  held
    parks       100.0%  100.0%       5.0         5         0.0        12.1     -
    parks/cleo  100.0%  100.0%       5.0         5         0.0        12.1     0

    Whole run: 45 busy, 135 idle
    account     agreed     got  entitled  received  difference  remembered  held
    parks       100.0%  100.0%      45.0        45         0.0        12.1     -
    parks/cleo  100.0%  100.0%      45.0        45         0.0        12.1    80

    """)
}

test "a department's clerks share its limit, and its part goes to its sibling" with scenarios {
  input = """
    tick 1m
    hours 1
    department finance 1
    clerk finance/ada 1
    department parks 1
    clerk parks/cleo 1
    clerk parks/dev 1
    limit parks 10m per 1h
    task finance/ada run 2h
    task parks/cleo run 1h copies 50
    task parks/dev run 1h
    """
  expect_report(input, """
    Times are in ticks of 1m. Remembered use halves every 1h.

    Hour 1: 60 busy, 0 idle
    account      agreed    got  entitled  received  difference  remembered  held
    finance       50.0%  83.3%      50.0        50         0.0        37.4     -
    finance/ada   50.0%  83.3%      50.0        50         0.0        37.4     -
    parks         50.0%  16.7%      10.0        10         0.0         5.6    40
    parks/cleo    25.0%   8.3%       5.0         5         0.0         2.8     -
    parks/dev     25.0%   8.3%       5.0         5         0.0         2.8     -

    Whole run: 60 busy, 0 idle
    account      agreed    got  entitled  received  difference  remembered  held
    finance       50.0%  83.3%      50.0        50         0.0        37.4     -
    finance/ada   50.0%  83.3%      50.0        50         0.0        37.4     -
    parks         50.0%  16.7%      10.0        10         0.0         5.6    40
    parks/cleo    25.0%   8.3%       5.0         5         0.0         2.8     -
    parks/dev     25.0%   8.3%       5.0         5         0.0         2.8     -

    Some tasks hadn't finished when the run ended.

    """)
}

test "a held clerk's part stays in their department" with scenarios {
  input = """
    tick 1m
    hours 1
    department finance 1
    clerk finance/ada 1
    department parks 1
    clerk parks/cleo 1
    clerk parks/dev 1
    limit parks/cleo 6m per 1h
    limit parks/dev 1h per 1h
    task finance/ada run 2h
    task parks/cleo run 1h
    task parks/dev at 40m run 4m
    """
  expect_report(input, """
    Times are in ticks of 1m. Remembered use halves every 1h.

    Hour 1: 60 busy, 0 idle
    account      agreed    got  entitled  received  difference  remembered  held
    finance       50.0%  83.3%      52.0        50        -2.0        36.6     -
    finance/ada   50.0%  83.3%      52.0        50        -2.0        36.6     -
    parks         50.0%  16.7%       8.0        10        +2.0         6.4     -
    parks/cleo    25.0%  10.0%       6.0         6         0.0         3.2    48
    parks/dev     25.0%   6.7%       2.0         4        +2.0         3.2     0

    Whole run: 60 busy, 0 idle
    account      agreed    got  entitled  received  difference  remembered  held
    finance       50.0%  83.3%      52.0        50        -2.0        36.6     -
    finance/ada   50.0%  83.3%      52.0        50        -2.0        36.6     -
    parks         50.0%  16.7%       8.0        10        +2.0         6.4     -
    parks/cleo    25.0%  10.0%       6.0         6         0.0         3.2    48
    parks/dev     25.0%   6.7%       2.0         4        +2.0         3.2     0

    Some tasks hadn't finished when the run ended.

    """)
}

test "a department is held beside a clerk who sleeps, under a short half-life" with scenarios {
  input = """
    tick 1m
    half-life 4m
    hours 1
    department finance 2
    clerk finance/ada 1
    department parks 1
    clerk parks/cleo 1
    clerk parks/dev 2
    limit parks 4m per 20m
    task finance/ada run 9m sleep 6m repeat 3
    task parks/cleo run 1h
    task parks/dev at 18m run 3m
    """
  expect_report(input, """
    Times are in ticks of 1m. Remembered use halves every 4m.

    Hour 1: 39 busy, 21 idle
    account      agreed    got  entitled  received  difference  remembered  held
    finance       66.7%  69.2%      30.0        27        -3.0         0.8     -
    finance/ada   66.7%  69.2%      30.0        27        -3.0         0.8     -
    parks         33.3%  30.8%       9.0        12        +3.0         0.3    33
    parks/cleo    11.1%  23.1%       7.0         9        +2.0         0.3     -
    parks/dev     22.2%   7.7%       2.0         3        +1.0         0.0     -

    Whole run: 39 busy, 21 idle
    account      agreed    got  entitled  received  difference  remembered  held
    finance       66.7%  69.2%      30.0        27        -3.0         0.8     -
    finance/ada   66.7%  69.2%      30.0        27        -3.0         0.8     -
    parks         33.3%  30.8%       9.0        12        +3.0         0.3    33
    parks/cleo    11.1%  23.1%       7.0         9        +2.0         0.3     -
    parks/dev     22.2%   7.7%       2.0         3        +1.0         0.0     -

    Some tasks hadn't finished when the run ended.

    """)
}

test "held time counts only while a task is ready" with scenarios {
  input = """
    tick 1m
    department parks 1
    clerk parks/cleo 1
    limit parks 8m per 30m
    task parks/cleo at 30m run 4m sleep 3m repeat 3
    task parks/cleo at 50m run 6m
    """
  expect_report(input, """
    Times are in ticks of 1m. Remembered use halves every 1h.

    Hour 1: 8 busy, 52 idle
    account     agreed     got  entitled  received  difference  remembered  held
    parks       100.0%  100.0%       8.0         8         0.0         6.0    16
    parks/cleo  100.0%  100.0%       8.0         8         0.0         6.0     -

    Hour 2: 10 busy, 50 idle
    account     agreed     got  entitled  received  difference  remembered  held
    parks       100.0%  100.0%      10.0        10         0.0         8.6    22
    parks/cleo  100.0%  100.0%      10.0        10         0.0         8.6     -

    Whole run: 18 busy, 102 idle
    account     agreed     got  entitled  received  difference  remembered  held
    parks       100.0%  100.0%      18.0        18         0.0         8.6    38
    parks/cleo  100.0%  100.0%      18.0        18         0.0         8.6     -

    """)
}

test "all of an account's limits count, and so do those above it" with scenarios {
  input = """
    tick 1m
    hours 3
    department parks 1
    clerk parks/cleo 1
    limit parks/cleo 2m per 10m
    limit parks/cleo 13m per 100m
    limit parks 3m per 20m
    task parks/cleo run 5h
    """
  expect_report(input, """
    Times are in ticks of 1m. Remembered use halves every 1h.

    Hour 1: 9 busy, 51 idle
    account     agreed     got  entitled  received  difference  remembered  held
    parks       100.0%  100.0%       9.0         9         0.0         6.0    27
    parks/cleo  100.0%  100.0%       9.0         9         0.0         6.0    24

    Hour 2: 7 busy, 53 idle
    account     agreed     got  entitled  received  difference  remembered  held
    parks       100.0%  100.0%       7.0         7         0.0         7.7    18
    parks/cleo  100.0%  100.0%       7.0         7         0.0         7.7    35

    Hour 3: 9 busy, 51 idle
    account     agreed     got  entitled  received  difference  remembered  held
    parks       100.0%  100.0%       9.0         9         0.0         9.9    27
    parks/cleo  100.0%  100.0%       9.0         9         0.0         9.9    24

    Whole run: 25 busy, 155 idle
    account     agreed     got  entitled  received  difference  remembered  held
    parks       100.0%  100.0%      25.0        25         0.0         9.9    72
    parks/cleo  100.0%  100.0%      25.0        25         0.0         9.9    83

    Some tasks hadn't finished when the run ended.

    """)
}

test "an account with a limit and no task was held for 0 ticks, and doesn't prolong the run" {
  report = report_of("{office}department water 1\nlimit water 1m per 9d\ntask parks/ann run 1m")
  expect lines_of(report, "water") == List.filled(2, "water 50.0% 0.0% 0.0 0 0.0 0.0 0")
}

test "a run ends with its last task, even though that leaves its clerk held" {
  report = report_of("{office}limit parks/ann 5m per 9d\ntask parks/ann run 5m")
  expect lines_of(report, "Hour") == ["Hour 1: 5 busy, 55 idle"]
  expect lines_of(report, "Some").is_empty()
}

// Parts of the day

test "a limit applies only in its part of the day" with scenarios {
  input = """
    tick 1m
    hours 3
    department parks 1
    clerk parks/cleo 1
    limit parks 9m per 1h from 23h until 40m
    limit parks/cleo 5m per 1h from 90m until 135m
    task parks/cleo run 5h
    """
  expect_report(input, """
    Times are in ticks of 1m. Remembered use halves every 1h.

    Hour 1: 29 busy, 31 idle
    account     agreed     got  entitled  received  difference  remembered  held
    parks       100.0%  100.0%      29.0        29         0.0        22.5    31
    parks/cleo  100.0%  100.0%      29.0        29         0.0        22.5     0

    Hour 2: 35 busy, 25 idle
    account     agreed     got  entitled  received  difference  remembered  held
    parks       100.0%  100.0%      35.0        35         0.0        32.7     0
    parks/cleo  100.0%  100.0%      35.0        35         0.0        32.7    25

    Hour 3: 50 busy, 10 idle
    account     agreed     got  entitled  received  difference  remembered  held
    parks       100.0%  100.0%      50.0        50         0.0        53.8     0
    parks/cleo  100.0%  100.0%      50.0        50         0.0        53.8    10

    Whole run: 114 busy, 66 idle
    account     agreed     got  entitled  received  difference  remembered  held
    parks       100.0%  100.0%     114.0       114         0.0        53.8    31
    parks/cleo  100.0%  100.0%     114.0       114         0.0        53.8    35

    Some tasks hadn't finished when the run ended.

    """)
}

test "an hour a night isn't given again at midnight" {
  report = report_of("""
    tick 1m
    hours 32
    department a 1
    clerk a/x 1
    limit a 1h per 1d from 22h until 6h
    task a/x at 22h run 3h
    """)
  expect hours_run(report, "a/x") == [(23, 60), (31, 60), (32, 60)]
  expect lines_of(report, "a ").last() == "a 100.0% 100.0% 180.0 180 0.0 64.6 420"
}

test "spans start in the evening only if they're whole days and the limit crosses midnight" {
  report = report_of("""
    tick 10m
    half-life 70m
    hours 48
    department a 1
    clerk a/x 1
    clerk a/y 1
    clerk a/z 1
    limit a/x 20m per 2d from 22h until 6h
    limit a/y 20m per 2d from 22h until 0s
    limit a/z 20m per 12h from 22h until 6h
    task a/x run 10m
    task a/x at 25h run 30m
    task a/x at 46h run 30m
    task a/y at 23h run 20m
    task a/y at 47h run 20m
    task a/z at 22h run 1h
    """)
  expect hours_run(report, "a/x") == [(1, 1), (26, 1), (31, 2), (47, 2)]
  expect hours_run(report, "a/y") == [(24, 2)]
  expect hours_run(report, "a/z") == [(23, 2), (25, 2), (31, 2)]
  expect lines_of(report, "a/").last_items(3) == [
    "a/x 33.3% 42.9% 5.5 6 +0.5 0.6 39",
    "a/y 33.3% 14.3% 2.0 2 0.0 0.0 6",
    "a/z 33.3% 42.9% 6.5 6 -0.5 0.0 44",
  ]
}

test "as printed, no night has more than the amount of a limit by whole days" (seed: u32) {
  var rng = random.new(seed)
  start = 2 + rng.below(22)
  (end, days, amount) = (1 + rng.below(start - 1), 1 + rng.below(3), 1 + rng.below(90))
  var text = "{office}hours 100\n"
  text.add("limit parks {amount}m per {days}d from {start}h until {end}h\n")
  for _ in 0..1 + rng.below(4) {
    text.add("task parks/ann at {rng.below(80)}h run {1 + rng.below(300)}m repeat 3 sleep 9h\n")
  }

  hours = received_in(report_of(text))[..100]
  for midnight in 0..=96 by 24 {
    night = hours[max(midnight - 24 + start, 0)..min(midnight + end, 100)]
    expect night.sum(hour => hour["parks"]) <= amount
  }
}

test "in the example of limits, they give finance a third of each morning hour, and not nothing" {
  text = example.utf8_lossy()
  unlimited = text.lines().filter(line => not line.starts_with("limit")).join("\n")
  for (variant, ticks) in [(text, 1200), (unlimited, 0)] {
    expect received_in(report_of(variant))[9..12].all(hour => hour["finance"] == ticks)
  }
}

// Any script

test "a report with limits is the plain program's, over some hours or some days" (seed: u32) {
  (tick, hours) = if seed % 3 == 0 { (1_800_000, 50) } else { (60_000, 4) }
  text = with_limits(random_script(seed, [tick]), seed, hours)
  expect report_of(text) == plain_report(script.parse(text))
}

test "limits that can't be reached add a column, and change nothing else" (seed: u32) {
  text = random_script(seed, [10_000, 60_000, 1_800_000])
  report = report_of("{text}limit d 1h per 1h\nlimit d/c 90m per 90m from 23h until 1h")
  lines = report.lines()
    .map(line => line.trim_suffix("  held").trim_suffix("     -").trim_suffix("     0"))
  expect lines == report_of(text).lines().map(line => line[..])
}
