import server/scenarios
import ./main { expect_report }
import ./plain { plain_report }
import ./printed { expect_clerks_add_up, lines_of, received_in, report_of }
import ./random_scripts { crowded_script, random_script }

const example: [u8] = embed "../examples/city.txt"
const office = "tick 1m\ndepartment parks 1\nclerk parks/ann 1\n"

test "each hour has its own table, and the whole run has the last" {
  report = report_of("""
    tick 30m
    half-life 30m
    department parks 1
    clerk parks/ann 1
    clerk parks/bob 1
    task parks/ann run 90m
    task parks/bob at 30m run 30m
    """)
  expect report == """
    Times are in ticks of 30m. Remembered use halves every 30m.

    Hour 1: 2 busy, 0 idle
    account    agreed     got  entitled  received  difference  remembered
    parks      100.0%  100.0%       2.0         2         0.0         0.8
    parks/ann   50.0%   50.0%       1.5         1        -0.5         0.3
    parks/bob   50.0%   50.0%       0.5         1        +0.5         0.5

    Hour 2: 2 busy, 0 idle
    account    agreed     got  entitled  received  difference  remembered
    parks      100.0%  100.0%       2.0         2         0.0         0.9
    parks/ann   50.0%  100.0%       2.0         2         0.0         0.8
    parks/bob   50.0%    0.0%       0.0         0         0.0         0.1

    Whole run: 4 busy, 0 idle
    account    agreed     got  entitled  received  difference  remembered
    parks      100.0%  100.0%       4.0         4         0.0         0.9
    parks/ann   50.0%   75.0%       3.5         3        -0.5         0.8
    parks/bob   50.0%   25.0%       0.5         1        +0.5         0.1

    """
}

test "members are listed under their department, wherever they were declared" {
  report = report_of("""
    department d2 3
    department d1 1
    department d2/zoo 1
    clerk d1/ann 1
    clerk d2/bob 2
    clerk d2/zoo/cy 7
    """)
  expect lines_of(report, "d").map(line => line.trim_suffix(" - 0.0 0 0.0 0.0"))
    == ["d2 75.0%", "d2/zoo 25.0%", "d2/zoo/cy 25.0%", "d2/bob 50.0%", "d1 25.0%", "d1/ann 25.0%"]
}

test "empty departments and idle clerks have their rows, in a script with CR LF" with scenarios {
  input = """
    # Public works
    tick 1m
    half-life 40m

    department works 3
    department parks 1
    department works/roads 2  # a team
    department works/empty 1
    clerk parks/cleo 1
    clerk works/roads/ada 1
    clerk works/ben 1
    clerk works/roads/away 4
    task works/roads/ada run 25m
    task works/ben at 5m run 12m
    task parks/cleo run 15m
    """
  expect_report(input.replace("\n", "\r\n") + "\r\n", """
    Times are in ticks of 1m. Remembered use halves every 40m.

    Hour 1: 52 busy, 8 idle
    account           agreed    got  entitled  received  difference  remembered
    works              75.0%  71.2%      37.5        37        -0.5        20.7
    works/roads        37.5%  48.1%      27.0        25        -2.0        14.0
    works/roads/ada     7.5%  48.1%      27.0        25        -2.0        14.0
    works/roads/away   30.0%   0.0%       0.0         0         0.0         0.0
    works/empty        18.8%   0.0%       0.0         0         0.0         0.0
    works/ben          18.8%  23.1%      10.5        12        +1.5         6.6
    parks              25.0%  28.8%      14.5        15        +0.5         8.9
    parks/cleo         25.0%  28.8%      14.5        15        +0.5         8.9

    Whole run: 52 busy, 8 idle
    account           agreed    got  entitled  received  difference  remembered
    works              75.0%  71.2%      37.5        37        -0.5        20.7
    works/roads        37.5%  48.1%      27.0        25        -2.0        14.0
    works/roads/ada     7.5%  48.1%      27.0        25        -2.0        14.0
    works/roads/away   30.0%   0.0%       0.0         0         0.0         0.0
    works/empty        18.8%   0.0%       0.0         0         0.0         0.0
    works/ben          18.8%  23.1%      10.5        12        +1.5         6.6
    parks              25.0%  28.8%      14.5        15        +0.5         8.9
    parks/cleo         25.0%  28.8%      14.5        15        +0.5         8.9

    """)
}

test "a script with no tasks has only the whole run's table" with scenarios {
  input = "department parks 1\rclerk parks/cleo 1\rdepartment water 2"
  expect_report(input, """
    Times are in ticks of 1s. Remembered use halves every 1h.

    Whole run: 0 busy, 0 idle
    account     agreed  got  entitled  received  difference  remembered
    parks        33.3%    -       0.0         0         0.0         0.0
    parks/cleo   33.3%    -       0.0         0         0.0         0.0
    water        66.7%    -       0.0         0         0.0         0.0

    """)
}

test "one task, twenty copies and twenty restarts get the same time" with scenarios {
  input = """
    tick 1m
    hours 2
    department parks 1
    clerk parks/one 1
    clerk parks/flood 1
    clerk parks/again 1
    task parks/one run 20m
    task parks/flood run 1m copies 20
    task parks/again run 1m repeat 20
    """
  expect_report(input, """
    Times are in ticks of 1m. Remembered use halves every 1h.

    Hour 1: 60 busy, 0 idle
    account      agreed     got  entitled  received  difference  remembered
    parks        100.0%  100.0%      60.0        60         0.0        43.0
    parks/one     33.3%   33.3%      19.3        20        +0.7        14.2
    parks/flood   33.3%   33.3%      19.8        20        +0.2        14.3
    parks/again   33.3%   33.3%      20.8        20        -0.8        14.5

    Hour 2: 0 busy, 60 idle
    account      agreed  got  entitled  received  difference  remembered
    parks        100.0%    -       0.0         0         0.0        21.5
    parks/one     33.3%    -       0.0         0         0.0         7.1
    parks/flood   33.3%    -       0.0         0         0.0         7.2
    parks/again   33.3%    -       0.0         0         0.0         7.3

    Whole run: 60 busy, 60 idle
    account      agreed     got  entitled  received  difference  remembered
    parks        100.0%  100.0%      60.0        60         0.0        21.5
    parks/one     33.3%   33.3%      19.3        20        +0.7         7.1
    parks/flood   33.3%   33.3%      19.8        20        +0.2         7.2
    parks/again   33.3%   33.3%      20.8        20        -0.8         7.3

    """)
}

test "use goes on fading through idle hours" {
  report = report_of("{office}hours 3\ntask parks/ann run 1h")
  expect lines_of(report, "parks/ann") == [
    "parks/ann 100.0% 100.0% 60.0 60 0.0 43.0",
    "parks/ann 100.0% - 0.0 0 0.0 21.5",
    "parks/ann 100.0% - 0.0 0 0.0 10.8",
    "parks/ann 100.0% 100.0% 60.0 60 0.0 10.8",
  ]
}

test "a run lasts until the hour in which its last task ends" {
  report = report_of("{office}task parks/ann at 119m run 2m")
  expect lines_of(report, "Hour")
    == ["Hour 1: 0 busy, 60 idle", "Hour 2: 1 busy, 59 idle", "Hour 3: 1 busy, 59 idle"]
  expect lines_of(report, "Some").is_empty()
  expect lines_of(report_of(each("", office)), "Hour").is_empty()
}

test "a run that's cut short says so" {
  report = report_of("{office}hours 1\ntask parks/ann {each("run 61m", "at 1h run 1m")}")
  expect lines_of(report, "Hour").size == 1
  expect report.ends_with("\nSome tasks hadn't finished when the run ended.\n")
}

test "the last hour is reported even if the log fills on the tick when the last task ends" {
  // Each burst is two changes, and a log is full when it has a sixty-fourth of its room left.
  bursts = changes_per_stretch / 2 - each(0..=changes_per_stretch / 100)
  report = report_of("tick 100ms\ndepartment d 1\nclerk d/c 1\ntask d/c run 100ms repeat {bursts}")
  expect lines_of(report, "Hour") == ["Hour 1: {bursts} busy, {36_000 - bursts} idle"]
}

test "the report is the plain program's, byte for byte" (seed: u32) {
  text = random_script(seed)
  expect report_of(text) == plain_report(script.parse(text))
}

test "the report is the plain program's for a full row, and on the heaps for one more" (seed: u32) {
  crowd = each(127, 128, 129)
  text = crowded_script(seed, crowd, half_life: if seed % 2 == 0 { 300 } else { 50_000 })
  expect processor.uses_rows(prepare(script.parse(text)).0.processor) == (crowd <= 128)
  expect report_of(text) == plain_report(script.parse(text))
}

test "the report is the plain program's for floods in one line, up to the most copies there can be" {
  copies = each(3000, (1 << 50) + 1, Int.max_value())
  text = """
    hours 12
    department parks 1
    clerk parks/ann 1
    task parks/ann run 3s sleep 1h repeat 2 copies {copies}
    task parks/ann run {each(1, 2)}s sleep 2h repeat 2 copies {each(2500, copies)}
    task parks/ann at 5h run 1s
    """
  expect report_of(text) == plain_report(script.parse(text))
}

test "as printed, clerks add up to their departments, and hours to the whole run" (seed: u32) {
  text = random_script(seed)
  accounts = script.parse(text).tree.accounts
  tables = received_in(report_of(text))
  expect_clerks_add_up(accounts, tables)

  (hours, whole_run) = (tables[..tables.size - 1], tables[tables.size - 1])
  for account in accounts {
    expect whole_run[account.path] == hours.sum(hour => hour[account.path])
  }
}

// Returns the meters after each of a script's first ticks.
pub fn meters_by_tick(text: Str) -> List<List<Meter>> {
  var (run, report) = prepare(script.parse(text))
  var stretch_log = Log.new(changes_per_stretch, report.latest.size), meters = List<List<Meter>>()
  for end in 1..=240 {
    run.processor.run(end, edit stretch_log)
    expect run.processor.now == end
    meters.push(run.processor.meters())
  }

  meters
}

test "the example runs on the rows" {
  expect processor.uses_rows(prepare(script.parse(example.utf8_lossy())).0.processor)
}

test "the example's report is the plain program's" {
  text = example.utf8_lossy()
  expect report_of(text) == plain_report(script.parse(text))
}
