# Prints a script for a city's week: 40 departments, each with 5 teams of 25 clerks. A quarter of the
# clerks work all week in short bursts, one in twenty starts a batch job, and the rest are idle.
#
#     awk -v seed=1 -f test/week.awk > tmp/week.txt

# Every awk has its own rand(), so this has a generator that gives the same script everywhere.
function between(low, high) {
  state = state * 48271 % 2147483647
  return low + state % (high - low + 1)
}

BEGIN {
  state = seed ? seed : 1
  print "tick 10ms\nhalf-life 1h\nhours 168"
  for (d = 0; d < 40; d++) {
    print "department dept" d, between(1, 100)
    for (t = 0; t < 5; t++) {
      team = "dept" d "/team" t
      print "department", team, between(1, 20)
      for (c = 0; c < 25; c++) {
        clerk = team "/clerk" c
        print "clerk", clerk, between(1, 10)
        role = between(1, 20)
        if (role <= 5) {
          print "task", clerk, "at", between(0, 300) "s run", 10 * between(1, 20) "ms sleep",
            between(30, 300) "s repeat 1000000"
        } else if (role == 6) {
          print "task", clerk, "at", between(0, 167) "h run", between(1, 60) "s copies",
            (between(1, 4) == 1 ? 200 : between(1, 5))
        }
      }
    }
  }
}
