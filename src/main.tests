// These tests run the real main on a simulated machine.
import server/scenarios { CommandResult, run_command, start_command }

const flood = """
  tick 1m
  hours 1
  department parks 1
  clerk parks/ann 1
  clerk parks/bob 1
  task parks/ann run 1h copies 1000
  task parks/bob run 1h
  """

fn with_tool(scene: fn()) {
  scenarios.run(main, autostart: false, files: [("flood", flood)], scene)
}

test "a thousand tasks get the same time as one, from a file or standard input" with scenarios {
  with_tool(() => {
    outcome = run_command("flood")
    expect outcome.exit_code == 0 and outcome.stderr == ""
    expect outcome.stdout.contains("parks/ann   50.0%   50.0%      30.0        30         0.0")
    expect outcome.stdout.contains("parks/bob   50.0%   50.0%      30.0        30         0.0")
    expect run_command("", input: flood) == outcome
    expect run_command("-", input: flood) == outcome
  })
}

test "a bad script prints no report" with scenarios {
  with_tool(() => {
    expect run_command("", input: "{flood}\ntask parks run 1h")
      == CommandResult { exit_code: 1, stderr: "fairshare: line 8: 'parks' isn't a clerk\n" }
    expect run_command("", input: [0xff])
      == CommandResult { exit_code: 1, stderr: "fairshare: the script isn't UTF-8\n" }
  })
}

test "a missing file or a wrong option exits with 2" with scenarios {
  with_tool(() => {
    expect run_command("x")
      == CommandResult { exit_code: 2, stderr: "fairshare: \"x\": no such file or folder\n" }
    expect run_command("--fast").exit_code == 2
    expect run_command("--help").stdout.contains("usage")
  })
}

test "a reader that goes away ends the tool with 141" with scenarios {
  with_tool(() => {
    process = start_command(each("flood", "--help"))
    process.close_output()
    expect process.wait_for_exit(1m) == 141
  })
}

// Runs the command on a script, which has to give just this report.
pub fn expect_report(input: Str, stdout: Str) {
  with_tool(() => {
    expect run_command("", input: input) == CommandResult { stdout }
  })
}

// Runs the command on a script, which has to be refused with this message.
pub fn expect_refusal(input: Str, message: Str) {
  with_tool(() => {
    expect run_command("", input: input)
      == CommandResult { exit_code: 1, stderr: "fairshare: {message}\n" }
  })
}

test "a clerk who gets just what was agreed shows the same percentage twice" with scenarios {
  input = """
    tick 15s
    half-life 30m
    hours 1
    department a 3
    department b 7
    clerk a/x 3
    clerk a/y 5
    clerk b/z 1
    task a/x run 1h
    task a/y run 1h
    task b/z run 1h
    """
  expect_report(input, """
    Times are in ticks of 15s. Remembered use halves every 30m.

    Hour 1: 240 busy, 0 idle
    account  agreed    got  entitled  received  difference  remembered
    a         30.0%  30.0%      72.0        72         0.0        38.6
    a/x       11.3%  11.3%      27.0        27         0.0        14.3
    a/y       18.8%  18.8%      45.0        45         0.0        24.3
    b         70.0%  70.0%     168.0       168         0.0        90.9
    b/z       70.0%  70.0%     168.0       168         0.0        90.9

    Whole run: 240 busy, 0 idle
    account  agreed    got  entitled  received  difference  remembered
    a         30.0%  30.0%      72.0        72         0.0        38.6
    a/x       11.3%  11.3%      27.0        27         0.0        14.3
    a/y       18.8%  18.8%      45.0        45         0.0        24.3
    b         70.0%  70.0%     168.0       168         0.0        90.9
    b/z       70.0%  70.0%     168.0       168         0.0        90.9

    Some tasks hadn't finished when the run ended.

    """)
}

test "an only clerk shows their department's percentage, and ties go up" with scenarios {
  input = """
    tick 9s
    half-life 45m
    hours 1
    department a 7
    department b 73
    clerk a/x 3
    clerk b/z 1
    task a/x run 261s
    task b/z run 1h
    """
  expect_report(input, """
    Times are in ticks of 9s. Remembered use halves every 45m.

    Hour 1: 400 busy, 0 idle
    account  agreed    got  entitled  received  difference  remembered
    a          8.8%   7.3%      27.8        29        +1.2        17.0
    a/x        8.8%   7.3%      27.8        29        +1.2        17.0
    b         91.3%  92.8%     372.2       371        -1.2       243.7
    b/z       91.3%  92.8%     372.2       371        -1.2       243.7

    Whole run: 400 busy, 0 idle
    account  agreed    got  entitled  received  difference  remembered
    a          8.8%   7.3%      27.8        29        +1.2        17.0
    a/x        8.8%   7.3%      27.8        29        +1.2        17.0
    b         91.3%  92.8%     372.2       371        -1.2       243.7
    b/z       91.3%  92.8%     372.2       371        -1.2       243.7

    Some tasks hadn't finished when the run ended.

    """)
}

test "a clerk's twelve tasks take their turns, and so sleep and wake, in order" with scenarios {
  input = """
    tick 1m
    half-life 30m
    department a 1
    clerk a/x 1
    task a/x at 0m run 4m repeat 2 sleep 60m
    task a/x at 1m run 5m repeat 2 sleep 67m
    task a/x at 2m run 6m repeat 2 sleep 74m
    task a/x at 3m run 4m repeat 2 sleep 81m
    task a/x at 4m run 5m repeat 2 sleep 88m
    task a/x at 5m run 6m repeat 2 sleep 95m
    task a/x at 6m run 4m repeat 2 sleep 102m
    task a/x at 7m run 5m repeat 2 sleep 109m
    task a/x at 8m run 6m repeat 2 sleep 116m
    task a/x at 9m run 4m repeat 2 sleep 123m
    task a/x at 10m run 5m repeat 2 sleep 130m
    task a/x at 11m run 6m repeat 2 sleep 137m
    """
  expect_report(input, """
    Times are in ticks of 1m. Remembered use halves every 30m.

    Hour 1: 60 busy, 0 idle
    account  agreed     got  entitled  received  difference  remembered
    a        100.0%  100.0%      60.0        60         0.0        32.1
    a/x      100.0%  100.0%      60.0        60         0.0        32.1

    Hour 2: 12 busy, 48 idle
    account  agreed     got  entitled  received  difference  remembered
    a        100.0%  100.0%      12.0        12         0.0        15.5
    a/x      100.0%  100.0%      12.0        12         0.0        15.5

    Hour 3: 35 busy, 25 idle
    account  agreed     got  entitled  received  difference  remembered
    a        100.0%  100.0%      35.0        35         0.0        23.8
    a/x      100.0%  100.0%      35.0        35         0.0        23.8

    Hour 4: 13 busy, 47 idle
    account  agreed     got  entitled  received  difference  remembered
    a        100.0%  100.0%      13.0        13         0.0        10.3
    a/x      100.0%  100.0%      13.0        13         0.0        10.3

    Whole run: 120 busy, 120 idle
    account  agreed     got  entitled  received  difference  remembered
    a        100.0%  100.0%     120.0       120         0.0        10.3
    a/x      100.0%  100.0%     120.0       120         0.0        10.3

    """)
}

test "a name is one account however its accents are written, and its row is as declared"
    with scenarios {
  input = """
    tick 1m
    department caf\u{e9} 1
    clerk cafe\u{301}/ada 1
    limit cafe\u{301} 10m per 1h
    task caf\u{e9}/ada run 15m
    """
  expect_report(input, """
    Times are in ticks of 1m. Remembered use halves every 1h.

    Hour 1: 10 busy, 50 idle
    account   agreed     got  entitled  received  difference  remembered  held
    caf\u{e9}      100.0%  100.0%      10.0        10         0.0         5.3    50
    cafe\u{301}/ada  100.0%  100.0%      10.0        10         0.0         5.3     -

    Hour 2: 5 busy, 55 idle
    account   agreed     got  entitled  received  difference  remembered  held
    caf\u{e9}      100.0%  100.0%       5.0         5         0.0         5.2     0
    cafe\u{301}/ada  100.0%  100.0%       5.0         5         0.0         5.2     -

    Whole run: 15 busy, 105 idle
    account   agreed     got  entitled  received  difference  remembered  held
    caf\u{e9}      100.0%  100.0%      15.0        15         0.0         5.2    50
    cafe\u{301}/ada  100.0%  100.0%      15.0        15         0.0         5.2     -

    """)
}

test "a name that's declared in both forms is declared twice" with scenarios {
  with_tool(() => {
    expect run_command("", input: "department caf\u{e9} 1\ndepartment cafe\u{301} 1\n")
      == CommandResult {
        exit_code: 1,
        stderr: "fairshare: line 2: 'cafe\u{301}' is declared twice\n",
      }
  })
}
