#!/bin/sh
# Checks that idle accounts cost the rows nothing when a half-life ends, in the built $PROGRAM.
set -eu

# Four thousand clerks run once and then rest, while another runs a tick in every five seconds. No
# department has over 128 members, and 5s has a tick for each account, so the rows are used.
write_script() {
  awk -v half_life="$1" 'BEGIN {
    print "tick 1ms\nhalf-life " half_life "\nhours 1000\ndepartment d 1\nclerk d/busy 1"
    print "task d/busy run 1ms sleep 4999ms repeat 999999999"
    for (d = 0; d < 40; d++) {
      print "department d" d " 1"
      for (c = 0; c < 100; c++) print "clerk d" d "/c" c " 1\ntask d" d "/c" c " run 1ms"
    }
  }' > script
}

# Prints the processor time that a run takes, in milliseconds, which other load hardly changes.
time_with_half_life() (
  write_script "$1"
  timeout 120 "$PROGRAM" script | grep '^Whole run' > total
  grep -q '^Whole run: 724000 busy' total || { echo "$1: got $(cat total)" >&2; exit 1; }
  times > used
  awk -F '[ms ]+' 'NR == 2 { printf "%d\n", 1000 * (60 * $1 + $2) }' used
)

# No half-life ends in the first run, and 720,000 do in the second. It should take about as long,
# but visiting every account at each of them would take three billion steps more.
without=$(time_with_half_life 100d)
with=$(time_with_half_life 5s)
if [ "$with" -gt $((3 * without + 300)) ]; then
  echo "half-lives slow an idle city: it took $with ms with them, and $without ms without"
  exit 1
fi
