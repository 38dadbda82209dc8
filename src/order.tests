// Each start has a fleet of the same name.
fn Order.add(edit self, name: Name, time: Time, now: Time = 0) {
  @schedule(Start { name, fleets: [name], time }, now)
}

fn Order.times(self) -> Text {
  @waiting.map(start => "{start.name} {start.time}").join(", ")
}

fn three_starts() -> Order {
  var order = Order()
  order.add("A", 1000)
  order.add("B", 1300)
  order.add("C", 5000)
  order
}

test "a start leaves time for its whole countdown" {
  var order = Order()
  order.add("A", each(100, 459, 460), now: 100)
  expect order.times() == "A 460"
}

test "a start that asks for another's time goes behind it, and delays only those in its way" {
  var order = three_starts()
  order.add("D", 1000)
  expect order.times() == "A 1000, D 1300, B 1600, C 5000"
}

test "a wider gap delays starts, and a narrower one doesn't bring them back" {
  var order = three_starts()
  order.set_gap(600, 0)
  expect order.times() == "A 1000, B 1600, C 5000"
  order.set_gap(60, 0)
  expect order.times() == "A 1000, B 1600, C 5000"
}

test "a name or a fleet can't be in two starts" {
  var order = three_starts()
  expect order.add("A", 9000) fails :start_exists("A")
  expect order.schedule(Start { name: "D", fleets: ["D", "B"], time: 0 }, 0) fails :fleet_busy("B")
}

test "the order has room for 200 starts" {
  var order = Order()
  for number in 0..200 { order.add("S{number}", 0) }
  expect order.add("LAST", 0) fails :too_many_starts
}
