test "the first and last clerks and ticks are replayed as they were added" {
  account_count = each(2, 1024, 1025, 1 << 30)
  var log = Log.new(room: 3, account_count), replayed = List<(Change, Int)>()
  log.add(1, log.horizon())
  log.restart(1 << 50)

  added: List<(Int, Int)> = [
    (1, log.start),
    (account_count - 1, log.start),
    (account_count - 1, log.horizon()),
  ]
  for (clerk, tick) in added {
    expect not log.is_full()
    log.add(clerk, tick)
  }

  log.replay((change, tick) => replayed.push((change, tick)))
  expect replayed == added.map(((clerk, tick)) => (Change.work(clerk), tick))
  expect log.is_full() and log.horizon() > log.start
}

test "holds are replayed in their places among the other changes" {
  var log = Log.new(room: 3, account_count: 4), replayed = List<(Change, Int)>()
  log.add_hold(2, 0)
  log.restart(5)
  log.add_hold(3, 5)
  log.add(3, 6)
  log.add_hold(1, 6)
  log.replay((change, tick) => replayed.push((change, tick)))
  expect replayed == [(:hold(3), 5), (:work(3), 6), (:hold(1), 6)] and log.is_full()
}
