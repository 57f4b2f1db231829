#!/bin/sh
# Runs large scripts that have a unit through the built program, $PROGRAM.
set -eu

# Checks that in every table the members of the server and of each department add up to it. Prints
# the number of tables, and the whole run's busy time.
add_up() {
  timeout 60 "$PROGRAM" > out
  awk '
    function check(path) {
      for (path in members) if (members[path] != received[path]) { print title, path; exit 1 }
      split("", members)
    }
    $NF == "idle" { check(); tables++; title = $0; received[""] = $(NF - 3) }
    $2 ~ /%$/ { received[$1] = $5; sub(/\/?[^\/]*$/, "", $1); members[$1] += $5 }
    END { check(); print tables, received[""] }
  ' out
}

expect() { [ "$1" = "$2" ] || { echo "expected $2, but got $1"; exit 1; }; }

# The city's week has no idle tick.
expect "$({ awk -v seed=1 -f "$(dirname "$0")/week.awk"; echo unit 1m; } | add_up)" "169 10080"

# Each of these clerks has 36ms, so sixty of them have to show a minute.
expect "$(awk 'BEGIN {
  print "tick 1ms\nunit 1m\ndepartment d 1"
  for (c = 0; c < 100000; c++) print "clerk d/c" c " 1\ntask d/c" c " run 36ms"
}' | add_up)" "2 60"

# The largest unit in the smallest ticks, with the longest task and half-life.
expect "$(add_up <<END
tick 1ms
unit 1h
half-life 10000d
department d 1000000000
clerk d/long 1000000000
task d/long run 10000d
END
)" "240001 240000"
