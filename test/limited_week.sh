#!/bin/sh
# Runs a city's week through the built program, $PROGRAM, with limits on every department.
. "$(dirname "$0")/helpers.sh"

week | awk '
  { print }
  $1 == "department" {
    print "limit", $2, "20s per 1m from 9h until 17h"
    print "limit", $2, ($2 ~ /\// ? "500ms" : "2s"), "per 1m"
  }
' > script
run script

# In each hour the limits allow a department 12,000 ticks and a team 3,000, and some get just that.
most=$(awk '
  /^Whole run/ { exit }
  NF == 8 && $8 ~ /^[0-9]+$/ && $5 > most[$1 ~ /\//] { most[$1 ~ /\//] = $5 }
  END { print most[0], most[1] }
' out)
expect_equal "the most in an hour" "$most" "12000 3000"
