half-life 4h
hours 12

department finance 1
clerk finance/ada 1
department parks 1
clerk parks/cleo 1
department water 1
clerk water/dev 1

limit parks 20s per 1m from 9h until 17h
limit water 20s per 1m from 9h until 17h

task finance/ada run 12h      # has the night to herself
task parks/cleo at 9h run 8h
task water/dev at 9h run 8h
