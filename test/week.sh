#!/bin/sh
# Runs a city's week through the built program, $PROGRAM, and checks every byte of its 70 MB report
# against what the plain, tick-by-tick program printed, with its percentages made exact.
set -eu

awk -v seed=1 -f "$(dirname "$0")/week.awk" > week
timeout 120 "$PROGRAM" week > report
sum=$(cksum < report)
[ "$sum" = "244693482 70009279" ] || { echo "the week's report has changed: $sum"; exit 1; }
