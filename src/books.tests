import ./decay { Use }
import ./helpers { add_clerk, add_department }

test "balancing charges only what's been run since the last time" {
  var city = Tree.new()
  parks = add_department(edit city)
  for _ in 0..2 { _ = add_clerk(edit city, parks) }

  var books = Books.new(city, 10, limits: [])
  for (ann, bob) in [(3, 0), (3, 0), (4, 9)] {
    books.balance([0, 0, ann, bob].map(ticks_run => Meter { ticks_run, use: Use.new() }), 20)
    expect books.ledger.ticks == [ann + bob, ann + bob, ann, bob]
  }
}

test "a held department's part goes to its sibling, and it's counted as held only with work" {
  var city = Tree.new()
  (parks, water) = (add_department(edit city, 3), add_department(edit city))
  (ann, cy) = (add_clerk(edit city, parks), add_clerk(edit city, water))

  var log = Log.new(room: 9, city.accounts.size)
  log.add(cy, 0)
  log.add_hold(parks, 0)
  log.add(ann, 10)
  log.add_hold(ann, 15)
  log.add_hold(parks, 30)
  log.add_hold(ann, 40)
  log.add_hold(parks, 80)

  limits = [parks, ann].map(account => Limit { account, amount: 1, period: 100 })
  var books = Books.new(city, 10, limits)
  meter = Meter { ticks_run: 0, use: Use.new() }
  books.post(log)
  books.balance(List.filled(5, meter), 100)
  readings = [parks, ann, water, cy].map(id => books.reading(id, meter, 100))
  expect readings.map(reading => reading.held) == [40, 25, 0, 0]
  expect readings.map(reading => Int(reading.entitled / entitlement.one_tick)) == [30, 30, 70, 70]
}
