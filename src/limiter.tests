import ./allowance { Window }
import ./helpers { add_clerk, add_department }

const parks: Id = 1
const zoo: Id = 2
const ann: Id = 3  // She's in the zoo.
const bob: Id = 4

fn limiter_for(limits: [Limit]) -> Limiter {
  var city = Tree.new()
  expect add_department(edit city) == parks and add_department(edit city, parent: parks) == zoo
  expect add_clerk(edit city, zoo) == ann and add_clerk(edit city, parks) == bob
  Limiter.new(city, limits)
}

// Runs Ann whenever there's room. A tick on which she's held is drawn as the highest account that
// is.
fn timeline(limits: [Limit], ticks: Size) -> Text {
  var limiter = limiter_for(limits), affected = List<Id>(), drawing = ""
  for now in 0..ticks {
    if now == limiter.next_review() { limiter.review(edit affected) }

    held = [parks, zoo, ann].first_where(id => limiter.is_held(id))
    expect limiter.room(ann, now, 1) == Int(held is none)
    if held is some(id) {
      drawing.add("{id}")
    } else {
      limiter.charge(ann, now, 1)
      drawing.add("#")
    }
  }

  drawing
}

test "a clerk is under the limits of every department above them, and not their sibling's" {
  limits = [
    Limit { account: ann, amount: 2, period: 4 },
    Limit { account: bob, amount: 1, period: 99 },
    Limit { account: parks, amount: 3, period: 8 },
  ]
  expect timeline(limits, 12) == "##33#111##33"
  expect limiter_for(limits).room(each(zoo, parks), 0, 99) == 3
}

test "an account is held until the last of its limits lets go" {
  short = Limit { account: zoo, amount: 1, period: 3 }
  expect timeline([short, short, Limit { account: zoo, amount: 2, period: 8 }], 11) == "#22#2222##2"
}

test "a limit that's used up holds again when its window opens, with nobody running" {
  window = Window { opens: 1, length: 2, day: 5 }
  expect timeline([Limit { account: ann, amount: 1, period: 11, window }], 14) == "##3###33####3#"
}

test "a limit that's used up on the last tick of its span holds nobody" {
  var limiter = limiter_for([Limit { account: ann, amount: 3, period: 3 }]), affected = List<Id>()
  limiter.charge(ann, 0, 3)
  limiter.review(edit affected)
  expect affected.is_empty()
}

test "once it's renewed, an idle account's limit needs no more reviews" {
  var limiter = limiter_for([Limit { account: ann, amount: 1, period: 2 }]), affected = List<Id>()
  limiter.charge(ann, 0, 1)
  for tick in [1, 2] {
    expect limiter.next_review() == tick
    limiter.review(edit affected)
    expect affected == [ann]
  }

  expect limiter.alarms.is_empty()
}
