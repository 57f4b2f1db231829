#!/bin/sh
# Runs large scripts through the built program, $PROGRAM. Each takes about a second.
. "$(dirname "$0")/helpers.sh"

# Idle accounts cost nothing. Each of these runs once and then rests, so fading them all at every
# half-life would take 350 billion steps.
awk 'BEGIN {
  print "tick 1ms\nhalf-life 1ms\nhours 1\ndepartment d 1\nclerk d/busy 1\ntask d/busy run 1h"
  for (i = 0; i < 100000; i++) print "clerk d/c" i " 1\ntask d/c" i " run 1ms"
}' | run
expect_received d 3600000
expect_received d/busy 3500000

# Ten thousand clerks are runnable at once, and no two have the same number of tasks.
awk 'BEGIN {
  print "tick 1ms\nhalf-life 1m\nhours 1"
  for (d = 0; d < 100; d++) {
    print "department d" d " 1"
    for (c = 0; c < 100; c++) {
      print "clerk d" d "/c" c " 1\ntask d" d "/c" c " run 1h copies " (100 * d + c + 1)
    }
  }
}' | run
expect_received d0/c0 360
expect_received d99/c99 360

# Departments are nested 3,000 deep.
awk 'BEGIN {
  path = "d"
  for (i = 0; i < 3000; i++) { print "department " path " 1"; path = path "/d" }
  print "clerk " path " 1\ntask " path " run 1h"
}' | run
expect_received d 3600

# Every number is the largest that a script allows.
run <<END
tick 1ms
half-life 10000d
hours 1
department d 1000000000
clerk d/flood 1000000000
clerk d/single 1000000000
task d/flood run 1ms sleep 10000d repeat 9223372036854775807 copies 9223372036854775807
task d/single run 10000d
END
expect_received d/flood 1800000
expect_received d/single 1800000

# The longest task runs up the most use, under the rows' longest half-life and under the heaps'.
for half_life in 34359738368ms 10000d; do
  run <<END
tick 1ms
half-life $half_life
department d 1
clerk d/long 1
clerk d/late 1000000000
task d/long run 10000d
task d/late at 9999d run 1d
END
  expect_received d/long 864000000000
  expect_received d/late 86400000
done

# A department of this many busy clerks is held and released on every other tick. Stopping each of
# them would take 36 billion steps on the heaps.
for clerks in 100 10000; do
  awk -v clerks=$clerks 'BEGIN {
    print "tick 1ms\nhours 1\ndepartment d 1\nlimit d 1ms per 2ms"
    for (c = 0; c < clerks; c++) print "clerk d/c" c " 1\ntask d/c" c " run 1h"
  }' | run
  expect_received d 1800000
  expect_received d/c0 $((1800000 / clerks))
done

# These clerks use up their limits at the start, and are later all held at once, wherever they
# stand in their queue, when the limits apply again.
limited_crowd() {
  awk -v limit="1ms per $1 from 20m until 10m" 'BEGIN {
    print "tick 1ms\nhours 1\ndepartment d 1"
    for (c = 0; c < 100000; c++) {
      print "clerk d/c" c " 1\ntask d/c" c " run 1h\nlimit d/c" c, limit
    }
  }'
}

limited_crowd 25h | run
expect_received d/c0 7
expect_received d/c99999 7

# By whole days, a new span begins when the limits apply again, so each clerk has one tick more.
limited_crowd 1d | run
expect_received d/c0 8
expect_received d/c99999 8

# A limit's numbers are the largest that a script allows.
run <<END
tick 1ms
department d 1
clerk d/long 1
limit d 9999d per 10000d
limit d/long 10000d per 10000d from 86399999ms until 24h
task d/long run 10000d
END
expect_received d/long 864000000000
