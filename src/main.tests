// These tests run the real main on a simulated machine.
import server/scenarios { CommandResult, run_command, start_command }

const flood = """
  tick 1m
  hours 1
  department parks 1
  clerk parks/ann 1
  clerk parks/bob 1
  task parks/ann run 1h copies 1000
  task parks/bob run 1h
  """

fn with_tool(scene: fn()) {
  scenarios.run(main, autostart: false, files: [("flood", flood)], scene)
}

test "a thousand tasks get the same time as one, from a file or standard input" with scenarios {
  with_tool(() => {
    outcome = run_command("flood")
    expect outcome.exit_code == 0 and outcome.stderr == ""
    expect outcome.stdout.contains("parks/ann   50.0%   50.0%      30.0        30         0.0")
    expect outcome.stdout.contains("parks/bob   50.0%   50.0%      30.0        30         0.0")
    expect run_command("", input: flood) == outcome
    expect run_command("-", input: flood) == outcome
  })
}

test "a bad script prints no report" with scenarios {
  with_tool(() => {
    expect run_command("", input: "{flood}\ntask parks run 1h")
      == CommandResult { exit_code: 1, stderr: "fairshare: line 8: 'parks' isn't a clerk\n" }
    expect run_command("", input: [0xff])
      == CommandResult { exit_code: 1, stderr: "fairshare: the script isn't UTF-8\n" }
  })
}

test "a missing file or a wrong option exits with 2" with scenarios {
  with_tool(() => {
    expect run_command("x")
      == CommandResult { exit_code: 2, stderr: "fairshare: \"x\": no such file or folder\n" }
    expect run_command("--fast").exit_code == 2
    expect run_command("--help").stdout.contains("usage")
  })
}

test "a reader that goes away ends the tool with 141" with scenarios {
  with_tool(() => {
    process = start_command("flood")
    process.close_output()
    expect process.wait_for_exit(1m) == 141
  })
}

fn expect_report(input: Str, stdout: Str) {
  with_tool(() => {
    expect run_command("", input: input) == CommandResult { stdout }
  })
}

test "a clerk who has used up their limit waits, and the run lasts until they finish"
    with scenarios {
  input = """
    tick 1m
    department parks 1
    clerk parks/cleo 1
    limit parks/cleo 10m per 30m
    task parks/cleo run 45m
    """
  expect_report(input, """
    Times are in ticks of 1m. Remembered use halves every 1h.

    Hour 1: 20 busy, 40 idle
    account     agreed     got  entitled  received  difference  remembered  held
    parks       100.0%  100.0%      20.0        20         0.0        12.7     -
    parks/cleo  100.0%  100.0%      20.0        20         0.0        12.7    40

    Hour 2: 20 busy, 40 idle
    account     agreed     got  entitled  received  difference  remembered  held
    parks       100.0%  100.0%      20.0        20         0.0        19.1     -
    parks/cleo  100.0%  100.0%      20.0        20         0.0        19.1    40

    Hour 3: 5 busy, 55 idle
    account     agreed     got  entitled  received  difference  remembered  held
    parks       100.0%  100.0%       5.0         5         0.0        12.1     -
    parks/cleo  100.0%  100.0%       5.0         5         0.0        12.1     0

    Whole run: 45 busy, 135 idle
    account     agreed     got  entitled  received  difference  remembered  held
    parks       100.0%  100.0%      45.0        45         0.0        12.1     -
    parks/cleo  100.0%  100.0%      45.0        45         0.0        12.1    80

    """)
}

test "a department's clerks share its limit, and its part goes to its sibling" with scenarios {
  input = """
    tick 1m
    hours 1
    department finance 1
    clerk finance/ada 1
    department parks 1
    clerk parks/cleo 1
    clerk parks/dev 1
    limit parks 10m per 1h
    task finance/ada run 2h
    task parks/cleo run 1h copies 50
    task parks/dev run 1h
    """
  expect_report(input, """
    Times are in ticks of 1m. Remembered use halves every 1h.

    Hour 1: 60 busy, 0 idle
    account      agreed    got  entitled  received  difference  remembered  held
    finance       50.0%  83.3%      50.0        50         0.0        37.4     -
    finance/ada   50.0%  83.3%      50.0        50         0.0        37.4     -
    parks         50.0%  16.7%      10.0        10         0.0         5.6    40
    parks/cleo    25.0%   8.3%       5.0         5         0.0         2.8     -
    parks/dev     25.0%   8.3%       5.0         5         0.0         2.8     -

    Whole run: 60 busy, 0 idle
    account      agreed    got  entitled  received  difference  remembered  held
    finance       50.0%  83.3%      50.0        50         0.0        37.4     -
    finance/ada   50.0%  83.3%      50.0        50         0.0        37.4     -
    parks         50.0%  16.7%      10.0        10         0.0         5.6    40
    parks/cleo    25.0%   8.3%       5.0         5         0.0         2.8     -
    parks/dev     25.0%   8.3%       5.0         5         0.0         2.8     -

    Some tasks hadn't finished when the run ended.

    """)
}

test "a held clerk's part stays in their department" with scenarios {
  input = """
    tick 1m
    hours 1
    department finance 1
    clerk finance/ada 1
    department parks 1
    clerk parks/cleo 1
    clerk parks/dev 1
    limit parks/cleo 6m per 1h
    limit parks/dev 1h per 1h
    task finance/ada run 2h
    task parks/cleo run 1h
    task parks/dev at 40m run 4m
    """
  expect_report(input, """
    Times are in ticks of 1m. Remembered use halves every 1h.

    Hour 1: 60 busy, 0 idle
    account      agreed    got  entitled  received  difference  remembered  held
    finance       50.0%  83.3%      52.0        50        -2.0        36.6     -
    finance/ada   50.0%  83.3%      52.0        50        -2.0        36.6     -
    parks         50.0%  16.7%       8.0        10        +2.0         6.4     -
    parks/cleo    25.0%  10.0%       6.0         6         0.0         3.2    48
    parks/dev     25.0%   6.7%       2.0         4        +2.0         3.2     0

    Whole run: 60 busy, 0 idle
    account      agreed    got  entitled  received  difference  remembered  held
    finance       50.0%  83.3%      52.0        50        -2.0        36.6     -
    finance/ada   50.0%  83.3%      52.0        50        -2.0        36.6     -
    parks         50.0%  16.7%       8.0        10        +2.0         6.4     -
    parks/cleo    25.0%  10.0%       6.0         6         0.0         3.2    48
    parks/dev     25.0%   6.7%       2.0         4        +2.0         3.2     0

    Some tasks hadn't finished when the run ended.

    """)
}

test "held time counts only while a task is ready" with scenarios {
  input = """
    tick 1m
    department parks 1
    clerk parks/cleo 1
    limit parks 8m per 30m
    task parks/cleo at 30m run 4m sleep 3m repeat 3
    task parks/cleo at 50m run 6m
    """
  expect_report(input, """
    Times are in ticks of 1m. Remembered use halves every 1h.

    Hour 1: 8 busy, 52 idle
    account     agreed     got  entitled  received  difference  remembered  held
    parks       100.0%  100.0%       8.0         8         0.0         6.0    16
    parks/cleo  100.0%  100.0%       8.0         8         0.0         6.0     -

    Hour 2: 10 busy, 50 idle
    account     agreed     got  entitled  received  difference  remembered  held
    parks       100.0%  100.0%      10.0        10         0.0         8.6    22
    parks/cleo  100.0%  100.0%      10.0        10         0.0         8.6     -

    Whole run: 18 busy, 102 idle
    account     agreed     got  entitled  received  difference  remembered  held
    parks       100.0%  100.0%      18.0        18         0.0         8.6    38
    parks/cleo  100.0%  100.0%      18.0        18         0.0         8.6     -

    """)
}

test "all of an account's limits count, and so do those above it" with scenarios {
  input = """
    tick 1m
    hours 3
    department parks 1
    clerk parks/cleo 1
    limit parks/cleo 2m per 10m
    limit parks/cleo 13m per 100m
    limit parks 3m per 20m
    task parks/cleo run 5h
    """
  expect_report(input, """
    Times are in ticks of 1m. Remembered use halves every 1h.

    Hour 1: 9 busy, 51 idle
    account     agreed     got  entitled  received  difference  remembered  held
    parks       100.0%  100.0%       9.0         9         0.0         6.0    27
    parks/cleo  100.0%  100.0%       9.0         9         0.0         6.0    24

    Hour 2: 7 busy, 53 idle
    account     agreed     got  entitled  received  difference  remembered  held
    parks       100.0%  100.0%       7.0         7         0.0         7.7    18
    parks/cleo  100.0%  100.0%       7.0         7         0.0         7.7    35

    Hour 3: 9 busy, 51 idle
    account     agreed     got  entitled  received  difference  remembered  held
    parks       100.0%  100.0%       9.0         9         0.0         9.9    27
    parks/cleo  100.0%  100.0%       9.0         9         0.0         9.9    24

    Whole run: 25 busy, 155 idle
    account     agreed     got  entitled  received  difference  remembered  held
    parks       100.0%  100.0%      25.0        25         0.0         9.9    72
    parks/cleo  100.0%  100.0%      25.0        25         0.0         9.9    83

    Some tasks hadn't finished when the run ended.

    """)
}

test "a limit applies only in its part of the day" with scenarios {
  input = """
    tick 1m
    hours 3
    department parks 1
    clerk parks/cleo 1
    limit parks 9m per 1h from 23h until 40m
    limit parks/cleo 5m per 1h from 90m until 135m
    task parks/cleo run 5h
    """
  expect_report(input, """
    Times are in ticks of 1m. Remembered use halves every 1h.

    Hour 1: 29 busy, 31 idle
    account     agreed     got  entitled  received  difference  remembered  held
    parks       100.0%  100.0%      29.0        29         0.0        22.5    31
    parks/cleo  100.0%  100.0%      29.0        29         0.0        22.5     0

    Hour 2: 35 busy, 25 idle
    account     agreed     got  entitled  received  difference  remembered  held
    parks       100.0%  100.0%      35.0        35         0.0        32.7     0
    parks/cleo  100.0%  100.0%      35.0        35         0.0        32.7    25

    Hour 3: 50 busy, 10 idle
    account     agreed     got  entitled  received  difference  remembered  held
    parks       100.0%  100.0%      50.0        50         0.0        53.8     0
    parks/cleo  100.0%  100.0%      50.0        50         0.0        53.8    10

    Whole run: 114 busy, 66 idle
    account     agreed     got  entitled  received  difference  remembered  held
    parks       100.0%  100.0%     114.0       114         0.0        53.8    31
    parks/cleo  100.0%  100.0%     114.0       114         0.0        53.8    35

    Some tasks hadn't finished when the run ended.

    """)
}

test "a bad limit is reported with its line" with scenarios {
  office = "department parks 1\nclerk parks/cleo 1\n"
  (limits, message) = each(
    ("limit parks 61m per 1h\n", "line 3: '61m' is longer than its period, '1h'"),
    (
      "limit parks 10m per 1h from 22h until 24h\nlimit parks 10m per 1h from 9h until 540m\n",
      "line 4: from and until have to differ",
    ),
  )
  with_tool(() => {
    expect run_command("", input: office + limits)
      == CommandResult { exit_code: 1, stderr: "fairshare: {message}\n" }
  })
}
