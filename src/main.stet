// fairshare [SCRIPT]
//
// Exits with 1 for a mistake in the script, with 2 for a wrong option or input that can't be read,
// and with 3 if the report or the help can't be written.
import cli
import io
import system
import ./report
import ./script

// Runs a script's tasks under a fair-share scheduler, and reports on each account hour by hour.
data Options {
  file: cli.FileOrDash?,  // the accounts, limits and tasks, or standard input if it's left out
}

Options is cli.Cli { file as "SCRIPT" }

type NotUtf8 {}

fn read_script(path: Path?) -> script.Script {
  input = io.reader_or_stdin(path).read_all()
  script.parse(input.utf8() else fail NotUtf8 {})
}

// The report is written between steps of a pipeline, where `io.write_stdout` isn't allowed to wait.
fn write_piece(piece: [u8]) {
  Stdout.write(piece)
  if Stdout.flush() is :failed(reason) { fail io.Error { path: "standard output", reason } }
}

// Says that some output couldn't be written, and returns the exit code.
fn report_lost(what: Literal, error: io.Error) -> u8 {
  if error.reason is :closed { return 141 }  // As after `| head`, which isn't worth a message.
  io.report(3, "fairshare: the {what} is incomplete: {error}")
}

fn print_help(lines: [LogLine]) -> u8 {
  for line in lines {
    write_piece("{line}\n") catch e { return report_lost("help", e) }
  }

  0
}

fn main() -> u8 {
  options = cli.read<Options>("fairshare", prints_help: false) catch e {
    return if e.reason is :help { print_help(e.help) } else { cli.report(e) }
  }

  parsed = read_script(options.file?.path()) catch e {
    return match e {
      io.Error(error) => io.report(2, "fairshare: {error}")
      NotUtf8(_) => io.report(1, "fairshare: the script isn't UTF-8")
      script.Invalid(invalid) => io.report(
        1,
        "fairshare: line {invalid.line_number}: {system.unquoted_line(invalid.message)}",
      )
    }
  }

  report.write(parsed, write_piece) catch e { return report_lost("report", e) }
  0
}
