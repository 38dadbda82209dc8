// Subscribes this sail number until it's refused.
fn crowd_in(sail: Sail) -> List<Berth> {
  var held = List<Berth>()
  while Harbor.claim_berth(sail) is some(berth) { held.push(berth) }
  held
}

test "one sail number can take half of the room, and gives it back" with Harbor = Berths(704) {
  first = crowd_in("A")
  expect first.size == 260
  expect crowd_in("B").size == 130
  _ = take first
  expect crowd_in("A").size == 260
}

test "fifty boats can have ten connections each, in room for 520" with Harbor = Berths(704) {
  var held = List<Berth>()
  for number in 0..500 {
    if Harbor.claim_berth("{number / 10}") is some(berth) { held.push(berth) }
  }

  expect held.size == 500
}

test "a listener that's too small has no room for boats" with Harbor = Berths(8) {
  expect Harbor.claim_berth("A") is none
}
