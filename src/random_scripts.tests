// Makes scripts at random, for the tests of whole reports.
import random
import ./helpers { one_of }
import ./script
import ./tree

// Makes a script with nested, empty and crowded departments, idle clerks, shares that are equal or
// far apart, and tasks that often start or wake together.
pub fn random_script(
  seed: u32,
  tick_choices: [Int] = [1, 1000, 10_000, 60_000, 1_800_000],
) -> Text {
  var rng = random.new(seed)
  tick = one_of(edit rng, tick_choices)
  half_life = one_of(edit rng, [1, 7, 60, 400, 5000, 400_000])
  var text = "tick {tick}ms\nhalf-life {tick * half_life}ms\n"
  if tick > 1000 or rng.below(2) == 0 { text.add("hours {1 + rng.below(4)}\n") }

  most_shares = one_of(edit rng, [1, 4, 100, tree.max_shares])
  var departments: List<Text> = ["d"], clerks: List<Text> = ["d/c"]
  text.add("department d 1\nclerk d/c {most_shares}\n")
  for n in 0..one_of(edit rng, [3, 12, 60]) {
    parent = departments[rng.below(1 + rng.below(departments.size))]
    shares = 1 + rng.below(most_shares)
    if rng.below(5) == 0 {
      path = if rng.below(2) == 0 { "d{n}" } else { "{parent}/d{n}" }
      text.add("department {path} {shares}\n")
      departments.push(path)
    } else {
      text.add("clerk {parent}/c{n} {shares}\n")
      clerks.push("{parent}/c{n}")
    }
  }

  long = 3_600_000 / tick / 3
  for _ in 0..rng.below(2 * clerks.size) {
    text.add("task {one_of(edit rng, clerks)} run {tick * (1 + rng.below(12))}ms")
    text.add(" at {tick * one_of(edit rng, [0, 0, 5, 40, long, 3 * long])}ms")
    text.add(" sleep {tick * one_of(edit rng, [0, 1, 9, 70, 300, long])}ms")
    text.add(" repeat {1 + rng.below(4)} copies {one_of(edit rng, [1, 1, 1, 2, 5])}\n")
  }

  text
}

// Adds limits to a script, on any of its accounts, and makes it last for this many hours.
pub fn with_limits(text: Str, seed: u32, hours: Int) -> Text {
  var rng = random.new(~seed)
  var limited = text.lines().filter(line => not line.starts_with("hours")).join("\n")
  limited.add("\nhours {hours}\n")
  parsed = script.parse(text)
  (accounts, tick, day) = (parsed.tree.accounts, parsed.tick_ms, 24 * parsed.ticks_per_hour())
  for _ in 0..1 + rng.below(12) {
    path = accounts[1 + rng.below(1 + rng.below(accounts.size - 1))].path
    ticks = 1 + rng.below(one_of(edit rng, [4, 60, 3 * day]))
    period = if rng.below(4) == 0 { ticks.round_up(day) } else { ticks }
    limited.add("limit {path} {tick * (1 + rng.below(min(period, 9)))}ms per {tick * period}ms")
    (start, end) = (rng.below(1 + rng.below(day)), rng.below(day + 1))
    if start != end and rng.below(2) == 0 {
      limited.add(" from {tick * start}ms until {tick * end}ms")
    }

    limited.add("\n")
  }

  limited
}

// Makes a script in which this many siblings all have work at once, and then come and go. They're
// departments under the server, or else one department's clerks.
pub fn crowded_script(seed: u32, crowd: Int, half_life: Int) -> Text {
  var rng = random.new(seed)
  var text = "tick 5s\nhalf-life {5 * half_life}s\nhours 2\n"
  most_shares = one_of(edit rng, [1, 4, tree.max_shares])
  are_departments = rng.below(2) == 0
  if not are_departments { text.add("department d 1\nclerk d/idle 1\n") }

  for n in 0..crowd {
    clerk = if are_departments { "d{n}/c" } else { "d/c{n}" }
    if are_departments { text.add("department d{n} {1 + rng.below(most_shares)}\n") }
    text.add("clerk {clerk} {1 + rng.below(most_shares)}\n")
    text.add("task {clerk} run {5 * (2 + rng.below(4))}s repeat {1 + rng.below(4)}")
    text.add(" sleep {5 * one_of(edit rng, [0, 3, 400])}s copies {one_of(edit rng, [1, 1, 2])}\n")
  }

  text
}

// Makes a script, with limits or without, and picks a unit that suits it. Returns the script, and
// the unit's line and its ticks.
pub fn random_script_and_unit(seed: u32) -> (Text, Text, Int) {
  var rng = random.new(seed ^ 1)
  (tick, unit) = if seed % 2 == 0 {
    (60_000, one_of(edit rng, [2, 3, 5, 20, 60]))
  } else {
    (1000, one_of(edit rng, [2, 9, 20, 60, 3600]))
  }

  text = random_script(seed, [tick])
  (if seed % 4 == 0 { with_limits(text, seed, 4) } else { text }, "unit {tick * unit}ms\n", unit)
}
