// Runs a script, and reads its report back as it was printed.
import ./report { write }
import ./script
import ./tree { Account, root }

pub fn report_of(text: Str) -> Text {
  var written = List<u8>()
  write(script.parse(text), piece => written.extend(piece))
  written.utf8_lossy()
}

// Returns the lines that begin with a prefix, without the padding between their columns.
pub fn lines_of(report: Str, prefix: Str) -> List<Text> {
  report.lines().filter(line => line.starts_with(prefix)).map(line => line.words().list().join(" "))
}

// Reads the tables back. Each has its busy ticks under an empty path, and then what each account
// received.
pub fn received_in(report: Str) -> List<Map<Text, Int>> {
  var tables = List<Map<Text, Int>>()
  for line in report.lines()[1..] {
    words = line.words().list()
    if words.last() == "idle" {
      busy = words[words.size - 4].to_int() else panic("it's a title")
      tables.push(Map.of_pairs([("", busy)]))
    } else if words.get(4)?.to_int() is some(received) {
      tables[tables.size - 1][words[0]] = received
    }
  }

  tables
}

// Lists the hours in which an account ran, each with the ticks that it received.
pub fn hours_run(report: Str, path: Str) -> List<(Int, Int)> {
  tables = received_in(report)
  List.filled_by(tables.size - 1, hour => (hour + 1, tables[hour][path])).filter(one => one.1 > 0)
}

pub fn expect_clerks_add_up(accounts: [Account], tables: [Map<Text, Int>]) {
  for id, account in accounts {
    if account.kind == :clerk { continue }

    prefix = if id == root { "" } else { "{account.path}/" }
    clerks = accounts.filter(other => other.kind == :clerk and other.path.starts_with(prefix))
    for table in tables {
      expect table[account.path] == clerks.sum(clerk => table[clerk.path])
    }
  }
}
