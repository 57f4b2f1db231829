#!/bin/sh
# Runs a city's week through the built program, $PROGRAM, and checks every byte of its 70 MB report
# against the checksum of what the plain, tick-by-tick program gives.
. "$(dirname "$0")/helpers.sh"
time_limit=120

week > script
run script
expect_equal "the week's checksum and size" "$(cksum < out)" "244693482 70009279"
