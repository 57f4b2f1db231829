#!/bin/sh
# Checks that idle accounts take no time, in the built $PROGRAM.
. "$(dirname "$0")/helpers.sh"
time_limit=120

# Prints the processor time that a script takes, in milliseconds, which other load hardly changes.
# It has to be busy for this many ticks.
time_script() (
  fairshare | expect_busy "a timed script" "$1" || exit 1
  times > used
  awk -F '[ms ]+' 'NR == 2 { printf "%d\n", 1000 * (60 * $1 + $2) }' used
)

expect_about_as_fast() {
  [ "$2" -le $((3 * $3 + 300)) ] || fail "$1: it took $2 ms with them, and $3 ms without"
}

# Four thousand clerks run once and then rest, while another runs a tick in every five seconds. No
# department has over 128 members, and 5s has a tick for each account, so the rows are used.
idle_city() {
  awk -v half_life="$1" 'BEGIN {
    print "tick 1ms\nhalf-life " half_life "\nhours 1000\ndepartment d 1\nclerk d/busy 1"
    print "task d/busy run 1ms sleep 4999ms repeat 999999999"
    for (d = 0; d < 40; d++) {
      print "department d" d " 1"
      for (c = 0; c < 100; c++) print "clerk d" d "/c" c " 1\ntask d" d "/c" c " run 1ms"
    }
  }'
}

# No half-life ends in the first run, and 720,000 do in the second. It should take about as long,
# but visiting every account at each of them would take three billion steps more.
without=$(idle_city 100d | time_script 724000)
with=$(idle_city 5s | time_script 724000)
expect_about_as_fast "half-lives slow an idle city" "$with" "$without"

# One clerk works for a hundred hours, beside this many who run once and then rest.
long_job() {
  awk -v resting="$1" 'BEGIN {
    print "tick 1ms\nhours 100\ndepartment d 1\nclerk d/busy 1\ntask d/busy run 100h"
    for (c = 0; c < resting; c++) print "clerk d/c" c " 1\ntask d/c" c " run 1ms"
  }'
}

# With 128 of them the department doesn't fit in a row, so the heaps are used.
without=$(long_job 0 | time_script 360000000)
with=$(long_job 128 | time_script 360000000)
expect_about_as_fast "resting clerks slow a long job" "$with" "$without"

# Two thousand departments each use up a limit once, and then rest through its billions of spans.
# Meanwhile one clerk works for a hundred hours, whose limit only applies for a second each day.
limited_city() {
  awk -v period="$1" 'BEGIN {
    print "tick 1ms\nhalf-life 1h\nhours 100\ndepartment d 1\nclerk d/busy 1\ntask d/busy run 100h"
    if (period) print "limit d/busy " period " per " period " from 1h until 3601s"
    for (d = 0; d < 20; d++) {
      print "department d" d " 1"
      for (t = 0; t < 100; t++) {
        team = "d" d "/t" t
        print "department " team " 1\nclerk " team "/c 1\ntask " team "/c run 2ms"
        if (period) print "limit " team " 1ms per " period
      }
    }
  }'
}

without=$(limited_city "" | time_script 360000000)
with=$(limited_city 2ms | time_script 360000000)
expect_about_as_fast "limits slow an idle city" "$with" "$without"

# Four thousand departments each use up a limit with their only tick, and so rest while they're held.
held_city() {
  awk -v half_life="$1" 'BEGIN {
    print "tick 1ms\nhalf-life " half_life "\nhours 500\ndepartment d 1\nclerk d/busy 1"
    print "task d/busy run 1ms sleep 9999ms repeat 999999999"
    for (d = 0; d < 40; d++) {
      print "department d" d " 1"
      for (t = 0; t < 100; t++) {
        team = "d" d "/t" t
        print "department " team " 1\nlimit " team " 1ms per 100d"
        print "clerk " team "/c 1\ntask " team "/c run 1ms"
      }
    }
  }'
}

without=$(held_city 100d | time_script 184000)
with=$(held_city 10s | time_script 184000)
expect_about_as_fast "half-lives slow a city that's idle and held" "$with" "$without"
