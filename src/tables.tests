import random
import ./helpers { one_of }
import ./plain { plain_table }
import ./script

pub fn table_of(city: Tree, figures: [Figures], busy_ticks: Int, limited: [Id] = []) -> Text {
  figures_at: List<Id?> = List.filled_by(figures.size, id => id)
  var tables = Tables.new(city, figures_at, limited), written = List<u8>()
  tables.add(figures, busy_ticks, piece => written.extend(piece))
  tables.flush(piece => written.extend(piece))
  written.utf8_lossy()
}

fn any_number(edit rng: random.Rng) -> Int { rng.below(Int(10).pow(rng.below(15))) }

test "a table is the plain one, whatever the widths of its figures" (seed: u32) {
  var rng = random.new(seed), text = ""
  for n in 0..rng.below(4) {
    text.add("department {"d".repeat(1 + 4 * n)} {1 + rng.below(99)}\n")
  }

  city = script.parse(text).tree
  busy_ticks = any_number(edit rng)
  limited =
    List<Id>.filled_by(city.accounts.size, id => id).filter(id => id > 0 and rng.below(2) == 0)
  figures = List.filled_by(city.accounts.size, id => Figures {
    ticks: min(any_number(edit rng), busy_ticks),
    received: any_number(edit rng),
    entitled: any_number(edit rng),
    difference: any_number(edit rng) - any_number(edit rng),
    remembered: any_number(edit rng),
    held: if limited.has(id) { any_number(edit rng) } else { 0 },
  })

  expect table_of(city, figures, busy_ticks) == plain_table(city, figures, busy_ticks)
  expect table_of(city, figures, busy_ticks, limited)
    == plain_table(city, figures, busy_ticks, limited)
}

fn expect_plain_layout(name: Str) {
  city = script.parse("department {name} 1\nclerk {name}/{name}{name} 1").tree catch _ { return }
  figures = List.filled(3, Figures {})
  expect table_of(city, figures, 1) == plain_table(city, figures, 1)
}

test "wide and invisible characters in names keep the columns straight" {
  expect_plain_layout(
    each("é", "公园管理局", "e\u{301}", "\u{301}", "a\u{200b}", "a\u{a0}", "\u{200e}")
  )
  expect_plain_layout(each("👩\u{200d}🚒", "❤\u{fe0f}", "🇳🇴", "\u{61c}", "\u{2066}", "\u{fffd}"))
}

test "any name that a script allows is laid out the plain way" (name: Text) {
  if not name.contains("#") and not name.contains("\n") { expect_plain_layout(name) }
}

test "a table that's longer than a piece loses nothing" {
  names = List.filled_by(80, n => "department {"d".repeat(1000)}{n} 1")
  city = script.parse(names.join("\n")).tree
  figures = List.filled_by(city.accounts.size, id => Figures {
    ticks: id,
    received: id,
    difference: 10 * id,
  })

  expect table_of(city, figures, 100) == plain_table(city, figures, 100)
}

test "one long name doesn't make every account take more memory" {
  names = List.filled_by(1000, n => "department d{n} 1")
  city = script.parse("department {"x".repeat(10_000)} 1\n{names.join("\n")}").tree
  expect Tables.new(city, List<Id?>.filled(city.accounts.size, none), limited: []).labels.size
    < 30_000
}

test "tables hold no more than the names, a few bytes for each row, and a piece to write" (
  seed: u32,
) {
  var rng = random.new(seed)
  names = List.filled_by(1 + rng.below(200), n => {
    "{n}{one_of(edit rng, ["d", "é", "园"]).repeat(rng.below(1 << rng.below(11)))}"
  })

  city = script.parse(names.map(name => "department {name} 1").join("\n")).tree
  var tables = Tables.new(city, List<Id?>.filled(city.accounts.size, none), limited: [])
  var longest_piece = 0
  tables.add([Figures {}], 0, piece => { longest_piece = max(longest_piece, piece.size) })

  expect tables.labels.size <= names.sum(name => name.size + 10)
  longest_name = names.map(name => name.size).max() else panic("there's a name")
  expect max(longest_piece, tables.unwritten.size) <= piece_bytes + 2 * longest_name + 100
}
