# What the scripts in this folder share. Each is run in an empty folder, with the built program in
# $PROGRAM.
set -eu

# The seconds that one run may take. A script can raise it.
time_limit=60

fail() { echo "$*" >&2; exit 1; }

# expect_equal WHAT ACTUAL EXPECTED
expect_equal() { [ "$2" = "$3" ] || fail "$1: expected $3, but got $2"; }

# Runs the program on the file that's named, or on standard input, and prints its report.
fairshare() { timeout "$time_limit" "$PROGRAM" "$@"; }

# The same, but it saves the report in the file out.
run() { fairshare "$@" > out; }

# Prints the script of a city's week.
week() { awk -v seed=1 -f "$(dirname "$0")/week.awk"; }

# expect_busy WHAT TICKS checks the whole run's busy time, in the report on standard input.
expect_busy() { expect_equal "$1, busy" "$(grep '^Whole run' | cut -d ' ' -f 3)" "$2"; }

# expect_received ACCOUNT TICKS checks the whole run's row for an account, which is its last in out.
expect_received() {
  received=$(awk -v account="$1" '$1 == account { ticks = $5 } END { print ticks }' out)
  expect_equal "$1, received" "$received" "$2"
}
