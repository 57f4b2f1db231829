#!/bin/sh
# Runs large scripts that have a unit through the built program, $PROGRAM.
. "$(dirname "$0")/helpers.sh"

# expect_tables COUNT BUSY runs the script on standard input. It checks the number of tables, the
# whole run's busy time, and that in every table the members of the server and of each department
# add up to it.
expect_tables() {
  run
  found=$(awk '
    function check(path) {
      for (path in members) if (members[path] != received[path]) { print title, path; exit 1 }
      split("", members)
    }
    $NF == "idle" { check(); tables++; title = $0; received[""] = $(NF - 3) }
    $2 ~ /%$/ { received[$1] = $5; sub(/\/?[^\/]*$/, "", $1); members[$1] += $5 }
    END { check(); print tables, received[""] }
  ' out) || fail "this doesn't add up: $found"
  expect_equal "the tables and the busy time" "$found" "$1 $2"
}

# The city's week has no idle tick.
{ week; echo unit 1m; } | expect_tables 169 10080

# Each of these clerks has 36ms, so sixty of them have to show a minute.
awk 'BEGIN {
  print "tick 1ms\nunit 1m\ndepartment d 1"
  for (c = 0; c < 100000; c++) print "clerk d/c" c " 1\ntask d/c" c " run 36ms"
}' | expect_tables 2 60

# The largest unit in the smallest ticks, with the longest task and half-life.
expect_tables 240001 240000 <<END
tick 1ms
unit 1h
half-life 10000d
department d 1000000000
clerk d/long 1000000000
task d/long run 10000d
END
