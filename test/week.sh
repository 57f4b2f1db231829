#!/bin/sh
# Runs a city's week through the built program, $PROGRAM, and checks every byte of its 70 MB report
# against what the plain, tick-by-tick program printed.
set -eu

awk -v seed=1 -f "$(dirname "$0")/week.awk" > week
timeout 120 "$PROGRAM" week > report
sum=$(cksum < report)
[ "$sum" = "258537134 70009279" ] || { echo "the week's report has changed: $sum"; exit 1; }
