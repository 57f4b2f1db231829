#!/bin/sh
# Checks that the built $PROGRAM isn't slowed by one clerk's having many tasks. Each script takes
# about a second at most.
. "$(dirname "$0")/helpers.sh"

# Runs the tasks on standard input, and checks the whole run's busy ticks. The limit is on processor
# time, which other load hardly changes.
expect_quick() {
  { printf 'tick 1ms\ndepartment a 1\nclerk a/b 1\n'; cat; } > script
  (ulimit -t 5; run script) || fail "$1: it failed, or took over 5 s"
  expect_busy "$1" "$2" < out
}

# Prints this many tasks, each of which runs for what an awk expression makes of its number, n.
tasks() { awk "BEGIN { for (n = 0; n < $1; n++) print \"task a/b run \" ($2) \"ms\" }"; }

tasks 9 '"2592000000"' | expect_quick "nine tasks of 30d" 23328000000
tasks 1000 21600000 | expect_quick "a thousand tasks of 6h" 21600000000
echo "task a/b run 1d copies 20 repeat 2 sleep 1s" | expect_quick "copies that sleep" 3456000000
tasks 1000000 1 | expect_quick "a million short tasks" 1000000

# Nor does a burst that starts or ends cost a visit to each of the others.
tasks 200000 '1 + n * 7919 % 200000' | expect_quick "tasks of every length" 20000100000
{ tasks 100000 200000; echo "task a/b run 1ms repeat 200000"; } |
  expect_quick "a task that keeps joining a long line" 20000200000
echo "task a/b run 1m copies 100000 repeat 2 sleep 1s" |
  expect_quick "a flood that sleeps" 12000000000

# Many tasks make the wheel of alarms long, and here it's nearly empty.
{
  tasks 1000 43200000
  for start in 0s 30s; do echo "task a/b at $start run 1ms sleep 1m repeat 700000"; done
} | expect_quick "two sleepers beside a long line" 43201400000
