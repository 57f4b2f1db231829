import ./decay { Use }
import ./helpers { add_clerk, add_department }

test "balancing charges only what's been run since the last time" {
  var city = Tree.new()
  parks = add_department(edit city)
  for _ in 0..2 { _ = add_clerk(edit city, parks) }

  var books = Books.new(city, 10)
  for (ann, bob) in [(3, 0), (3, 0), (4, 9)] {
    books.balance([0, 0, ann, bob].map(ticks_run => Meter { ticks_run, use: Use.new() }), 20)
    expect books.ledger.ticks == [ann + bob, ann + bob, ann, bob]
  }
}
