half-life 15m
hours 3

department finance 2
clerk finance/ada 1
clerk finance/ben 1
department parks 1
clerk parks/cleo 1
department water 1
clerk water/dev 1

task finance/ada run 8h               # one long job
task finance/ben run 1s repeat 99999  # ends and starts again after every tick
task parks/cleo run 1h copies 500     # a flood
task water/dev at 1h run 10m sleep 20m repeat 3
