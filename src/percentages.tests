// Tests of the agreed and got columns, as they're printed.
import random
import server/scenarios
import ./main { expect_report }
import ./plain { percentage, tenths_text }
import ./printed { lines_of, report_of }
import ./script
import ./tables { Figures, table_of }

test "a clerk who gets just what was agreed shows the same percentage twice" with scenarios {
  input = """
    tick 15s
    half-life 30m
    hours 1
    department a 3
    department b 7
    clerk a/x 3
    clerk a/y 5
    clerk b/z 1
    task a/x run 1h
    task a/y run 1h
    task b/z run 1h
    """
  expect_report(input, """
    Times are in ticks of 15s. Remembered use halves every 30m.

    Hour 1: 240 busy, 0 idle
    account  agreed    got  entitled  received  difference  remembered
    a         30.0%  30.0%      72.0        72         0.0        38.6
    a/x       11.3%  11.3%      27.0        27         0.0        14.3
    a/y       18.8%  18.8%      45.0        45         0.0        24.3
    b         70.0%  70.0%     168.0       168         0.0        90.9
    b/z       70.0%  70.0%     168.0       168         0.0        90.9

    Whole run: 240 busy, 0 idle
    account  agreed    got  entitled  received  difference  remembered
    a         30.0%  30.0%      72.0        72         0.0        38.6
    a/x       11.3%  11.3%      27.0        27         0.0        14.3
    a/y       18.8%  18.8%      45.0        45         0.0        24.3
    b         70.0%  70.0%     168.0       168         0.0        90.9
    b/z       70.0%  70.0%     168.0       168         0.0        90.9

    Some tasks hadn't finished when the run ended.

    """)
}

test "an only clerk shows their department's percentage, and ties go up" with scenarios {
  input = """
    tick 9s
    half-life 45m
    hours 1
    department a 7
    department b 73
    clerk a/x 3
    clerk b/z 1
    task a/x run 261s
    task b/z run 1h
    """
  expect_report(input, """
    Times are in ticks of 9s. Remembered use halves every 45m.

    Hour 1: 400 busy, 0 idle
    account  agreed    got  entitled  received  difference  remembered
    a          8.8%   7.3%      27.8        29        +1.2        17.0
    a/x        8.8%   7.3%      27.8        29        +1.2        17.0
    b         91.3%  92.8%     372.2       371        -1.2       243.7
    b/z       91.3%  92.8%     372.2       371        -1.2       243.7

    Whole run: 400 busy, 0 idle
    account  agreed    got  entitled  received  difference  remembered
    a          8.8%   7.3%      27.8        29        +1.2        17.0
    a/x        8.8%   7.3%      27.8        29        +1.2        17.0
    b         91.3%  92.8%     372.2       371        -1.2       243.7
    b/z       91.3%  92.8%     372.2       371        -1.2       243.7

    Some tasks hadn't finished when the run ended.

    """)
}

test "405 and 261 of an hour's 3600 ticks are ties, which go up" {
  report = report_of("""
    department a 1
    clerk a/x 1
    clerk a/y 1
    clerk a/z 1
    task a/x run 405s
    task a/y run 261s
    task a/z run 2934s
    """)
  expect lines_of(report, "a/")[..3].map(line => line.words().list()[2])
    == ["11.3%", "7.3%", "81.5%"]
}

// Makes a chain of departments, each of which has this part of the whole of the one above it.
// Returns the last one's agreed and got columns, if it has run for some of the busy ticks.
fn percentages_of(chain: [(Int, Int)], ticks: Int, busy_ticks: Int) -> List<Text> {
  var text = "", prefix = ""
  for (part, whole) in chain {
    if part < whole { text.add("department {prefix}rest {whole - part}\n") }
    text.add("department {prefix}d {part}\n")
    prefix.add("d/")
  }

  city = script.parse(text).tree
  rows = table_of(city, List.filled(city.accounts.size, Figures { ticks }), busy_ticks).lines()
  rows[rows.size - 1].words().list()[1..3].map(word => "{word}")
}

test "every fraction of these wholes shows as its nearest tenth, in both columns" {
  for whole in [2000, 1600, 7] {
    for part in 1..=whole {
      expect percentages_of([(part, whole)], part, whole)
        == List.filled(2, percentage([part], [whole]))
    }
  }
}

test "a tie goes up and a hair less goes down, for any shares, depth and ticks" (seed: u32) {
  var rng = random.new(seed)
  tenths = rng.below(100)

  // These cancel out, to leave `bottom` parts of `top`. The next makes that a half.
  top = 1000 + rng.below(tree.max_shares / 4)
  var chain = List<(Int, Int)>(), bottom = top
  for _ in 0..rng.below(40) {
    part = bottom - rng.below(top / 100)
    chain.push((part, bottom))
    bottom = part
  }

  chain.push((top, 2 * bottom))

  // Two more make it an eighth, or less by as little as one part in 10^17.
  (half, hair) = (100 + rng.below(tree.max_shares / 3), each(0, 1))
  chain.extend([(half - hair, 2 * half), (half + hair, 2 * half), (2 * tenths + 1, 250)])
  rng.shuffle(edit chain)

  scale = 1 + rng.below(1 << rng.below(52))
  expect percentages_of(chain, (2 * tenths + 1) * scale - hair, 2000 * scale)
    == List.filled(2, "{tenths_text(tenths + 1 - hair)}%")
}
