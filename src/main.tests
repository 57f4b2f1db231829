// Tests of the command's arguments and exit codes, which run the real main on a simulated machine.
// Each feature's reports are tested in its own file, with the helpers at the end of this one.
import server/scenarios { CommandResult, run_command, start_command }

const flood = """
  tick 1m
  hours 1
  department parks 1
  clerk parks/ann 1
  clerk parks/bob 1
  task parks/ann run 1h copies 1000
  task parks/bob run 1h
  """

fn with_tool(scene: fn()) {
  scenarios.run(main, autostart: false, files: [("flood", flood)], scene)
}

test "a thousand tasks get the same time as one, from a file or standard input" with scenarios {
  with_tool(() => {
    outcome = run_command("flood")
    expect outcome.exit_code == 0 and outcome.stderr == ""
    expect outcome.stdout.contains("parks/ann   50.0%   50.0%      30.0        30         0.0")
    expect outcome.stdout.contains("parks/bob   50.0%   50.0%      30.0        30         0.0")
    expect run_command("", input: flood) == outcome
    expect run_command("-", input: flood) == outcome
  })
}

test "a bad script prints no report" with scenarios {
  with_tool(() => {
    expect run_command("", input: "{flood}\ntask parks run 1h")
      == CommandResult { exit_code: 1, stderr: "fairshare: line 8: 'parks' isn't a clerk\n" }
    expect run_command("", input: [0xff])
      == CommandResult { exit_code: 1, stderr: "fairshare: the script isn't UTF-8\n" }
  })
}

test "only the first of two mistakes is reported" with scenarios {
  expect_refusal(
    "# Two mistakes\ndepartment parks 1\n\nclerk zoo/ann 1\nhours none\n",
    "line 4: no department 'zoo' is declared above",
  )
}

test "a missing file or a wrong option exits with 2" with scenarios {
  with_tool(() => {
    expect run_command("x")
      == CommandResult { exit_code: 2, stderr: "fairshare: \"x\": no such file or folder\n" }
    refused = run_command("--fast")
    expect refused.exit_code == 2 and refused.stdout == "" and refused.stderr.contains("--fast")
    expect run_command("--help").stdout.contains("usage")
  })
}

test "a reader that goes away ends the tool with 141" with scenarios {
  with_tool(() => {
    process = start_command(each("flood", "--help"))
    process.close_output()
    expect process.wait_for_exit(1m) == 141
  })
}

// Runs the command on a script, which has to give just this report.
pub fn expect_report(input: Str, stdout: Str) {
  with_tool(() => {
    expect run_command("", input: input) == CommandResult { stdout }
  })
}

// Runs the command on a script, which has to be refused with this message.
pub fn expect_refusal(input: Str, message: Str) {
  with_tool(() => {
    expect run_command("", input: input)
      == CommandResult { exit_code: 1, stderr: "fairshare: {message}\n" }
  })
}
