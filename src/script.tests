import server/scenarios
import ./main { expect_refusal, expect_report }

const office = "department parks 2\nclerk parks/ann 3\n"
const line_endings: List<Text> = ["\n", "\r\n", "\r"]
const everything = "tick 10ms\nhalf-life 5m # fades fast\n\nhours 3\n{office}  task parks/ann copies 4 at 1d run 2s sleep 1h repeat 5\nlimit parks 20s per 1m from 9h until 17h\nunit 1m"

pub fn complaint(text: Str) -> Text {
  _ = parse(text) catch invalid { return invalid.message }
  "accepted"
}

test "it reads every kind of line" {
  script = parse(each(everything, "\u{feff}{everything.replace("\n", "\r\n")}"))
  expect script.tick_ms == 10 and script.half_life == 30_000 and script.hours == 3
  expect script.unit == 6000
  expect script.tree.accounts[1..] == [
    Account { path: "parks", kind: :department, shares: 2, parent: root },
    Account { path: "parks/ann", kind: :clerk, shares: 3, parent: 1 },
  ]
  expect script.tasks
    == [Task { clerk: 2, start: 8_640_000, run: 200, sleep: 360_000, repeat: 5, copies: 4 }]
  window = Window { opens: 3_240_000, length: 2_880_000, day: 8_640_000 }
  expect script.limits == [Limit { account: 1, amount: 2000, period: 6000, window }]
}

test "by default a tick is a second, use halves in an hour, and a task runs once from the start" {
  script = parse("{office}task parks/ann run 1m")
  expect script.ticks_per_hour() == 3600 and script.half_life == 3600 and script.hours is none
  expect script.tasks == [Task { clerk: 2, start: 0, run: 60, sleep: 0, repeat: 1, copies: 1 }]
}

test "departments nest, and a name can be used again in another one" {
  script = parse("{office}department parks/zoo 1\nclerk parks/zoo/ann 1000000000")
  expect script.tree.accounts.map(account => account.parent) == [0, 0, 1, 1, 3]
}

test "a mistake's line number counts blank lines and comments" {
  expect parse("# city\n\nhours") fails Invalid { line_number: 3, .. }
}

test "a comment ends at a carriage return" {
  script = parse("{office}# the night shift\rtask parks/ann run 1m\r")
  expect script.tasks == [Task { clerk: 2, run: 60 }]
}

test "each line is read and counted once, however it ends and whatever comments it has" (
  layouts: List<(u8, u8)>,
) {
  var text: Text = office, runs = List<Int>()
  for index, (style, ending) in layouts {
    statement = "task parks/ann run {index + 1}s"
    match style % 4 {
      0 => text.add(statement)
      1 => text.add("{statement} # {statement}")
      2 => text.add("#{statement}")
      else => text.add(" ")
    }

    if style % 4 < 2 { runs.push(index + 1) }
    text.add(line_endings[Int(ending) % line_endings.size])
  }

  expect parse(text).tasks.map(task => Int(task.run)) == runs
  _ = parse("{text}hours") catch invalid {
    expect invalid.line_number == office.lines().size + layouts.size + 1
    return
  }

  panic("the last line is a mistake")
}

test "bad settings are refused" {
  expect complaint("ticks 1s")
    == "'ticks' isn't tick, half-life, hours, unit, department, clerk, limit or task"
  expect complaint("half-life 1 h") == "expected half-life DURATION"
  expect complaint(each("tick 0s", "tick 7s", "tick 2h"))
    == "an hour has to be a whole number of ticks"
  expect complaint("tick 1s\ntick 1s") == "tick is given twice"
  expect complaint("hours 1\nhours 1") == "hours is given twice"
  expect complaint("half-life 1h\nhalf-life 1h") == "half-life is given twice"
  expect complaint(each("half-life 1h\ntick 1m", "{office}task parks/ann run 1h\ntick 1m"))
    == "tick has to come before half-life and the tasks"
}

test "bad durations are refused" {
  expect complaint("half-life 0s") == "'0s' has to be at least one tick"
  expect complaint("half-life 1500ms") == "'1500ms' isn't a whole number of ticks"
  for word in ["5", "m", "-5m", "1.5h", "1h30m", "5é"] {
    expect complaint("half-life {word}").starts_with("'{word}' isn't a duration")
  }

  expect complaint("tick 1ms\nhalf-life 10000d") == "accepted"
  for word in ["10001d", "864000000001ms", "99999999999999999999s"] {
    expect complaint("half-life {word}") == "'{word}' is longer than 10000d"
  }
}

test "bad accounts are refused" {
  expect complaint("department parks") == "expected department PATH SHARES"
  expect complaint("clerk ann 1") == "a clerk belongs to a department, as in DEPARTMENT/ann"
  expect complaint("clerk zoo/ann 1") == "no department 'zoo' is declared above"
  expect complaint("{office}clerk parks/ann/bob 1") == "'parks/ann' isn't a department"
  expect complaint("{office}department parks/ann 1") == "'parks/ann' is declared twice"
  expect complaint("{office}clerk parks/ 1") == "'parks/' has an empty name in it"
  expect complaint("department \u{1b}[2J 1") == "a name can't hold a control character"
  for word in ["0", "-1", "1000000001"] {
    expect complaint("department zoo {word}")
      == "'{word}' isn't a whole number from 1 to 1,000,000,000"
  }
}

test "paths that are equal in NFC name one account, on every kind of line" {
  forms: List<Text> = each(
    ["caf\u{e9}", "cafe\u{301}"],
    ["\u{1ec7}", "e\u{323}\u{302}", "e\u{302}\u{323}", "\u{ea}\u{323}"],
    ["\u{d55c}", "\u{1112}\u{1161}\u{11ab}"],
    ["K", "\u{212a}"],
  )
  (a, b, c) = (each(forms), each(forms), each(forms))
  accounts = "department {a} 1\ndepartment {b}/{c} 1\nclerk {c}/{a}/{b} 1\n"
  script =
    parse("{accounts}limit {b} 1s per 1m\nlimit {a}/{b}/{c} 1s per 1m\ntask {b}/{b}/{a} run 1s")
  expect script.tree.accounts[1..].map(account => (account.path, account.parent))
    == [(a, 0), ("{b}/{c}", 1), ("{c}/{a}/{b}", 2)]
  expect script.limits.map(limit => limit.account) == [1, 3] and script.tasks[0].clerk == 3
  expect complaint("{accounts}department {b} 1") == "'{b}' is declared twice"
  expect complaint("{accounts}clerk {a}/{b} 1") == "'{a}/{b}' is declared twice"
}

test "a name is one account however its accents are written, and its row is as declared"
    with scenarios {
  input = """
    tick 1m
    department caf\u{e9} 1
    clerk cafe\u{301}/ada 1
    limit cafe\u{301} 10m per 1h
    task caf\u{e9}/ada run 15m
    """
  expect_report(input, """
    Times are in ticks of 1m. Remembered use halves every 1h.

    Hour 1: 10 busy, 50 idle
    account   agreed     got  entitled  received  difference  remembered  held
    caf\u{e9}      100.0%  100.0%      10.0        10         0.0         5.3    50
    cafe\u{301}/ada  100.0%  100.0%      10.0        10         0.0         5.3     -

    Hour 2: 5 busy, 55 idle
    account   agreed     got  entitled  received  difference  remembered  held
    caf\u{e9}      100.0%  100.0%       5.0         5         0.0         5.2     0
    cafe\u{301}/ada  100.0%  100.0%       5.0         5         0.0         5.2     -

    Whole run: 15 busy, 105 idle
    account   agreed     got  entitled  received  difference  remembered  held
    caf\u{e9}      100.0%  100.0%      15.0        15         0.0         5.2    50
    cafe\u{301}/ada  100.0%  100.0%      15.0        15         0.0         5.2     -

    """)
}

test "a name that's declared in both forms is declared twice" with scenarios {
  expect_refusal(
    "department caf\u{e9} 1\ndepartment cafe\u{301} 1\n",
    "line 2: 'cafe\u{301}' is declared twice",
  )
}

test "case, and other names that only look alike, make separate accounts" {
  (a, b) =
    each(("a", "A"), ("a", "\u{430}"), ("fi", "\u{fb01}"), ("a", "\u{ff41}"), ("e", "\u{e9}"))
  expect complaint("department {a} 1\ndepartment {b} 1") == "accepted"
}

test "bad tasks are refused" {
  expect complaint("task") == "expected task CLERK run DURATION"
  expect complaint("{office}task parks run 1s") == "'parks' isn't a clerk"
  expect complaint("{office}task parks/bob run 1s") == "no clerk 'parks/bob' is declared above"

  task = "{office}task parks/ann"
  expect complaint("{task} at 1s") == "a task needs run DURATION"
  expect complaint("{task} run") == "'run' has no value after it"
  expect complaint("{task} run 0s") == "'0s' has to be at least one tick"
  expect complaint("{task} run 1s run 2s") == "run is given twice"
  expect complaint("{task} run 1s nice 5") == "'nice' isn't at, run, sleep, repeat or copies"
  expect complaint("{task} run 1s copies 0").starts_with("'0' isn't a whole number from 1")
}

test "a damaged script is read or refused, with no panic" (edits: List<(u8, u8)>) {
  var damaged = copy everything.bytes
  for (position, byte) in edits.first_items(3) { damaged[Int(position) % damaged.size] = byte }
  expect not complaint(damaged.utf8_lossy()).is_empty()
}
