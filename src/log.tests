test "the first and last clerks and ticks are replayed as they were added" {
  account_count = each(2, 1024, 1025, 1 << 30)
  var log = Log.new(room: 3, account_count), replayed = List<(Int, Int)>()
  log.add(1, log.horizon())
  log.restart(1 << 50)

  added: List<(Int, Int)> = [
    (1, log.start),
    (account_count - 1, log.start),
    (account_count - 1, log.horizon()),
  ]
  for (clerk, tick) in added {
    expect not log.is_full()
    log.add(clerk, tick)
  }

  log.replay((clerk, tick) => replayed.push((clerk, tick)))
  expect replayed == added and log.is_full() and log.horizon() > log.start
}
