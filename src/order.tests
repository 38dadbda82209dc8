// Each start has a fleet of the same name.
fn Order.add(edit self, name: Name, time: Time, now: Time = 0) {
  @schedule(Start { name, fleets: [name], time }, now)
}

fn Order.times(self) -> Text {
  @waiting.map(start => "{start.name} {start.time}").join(", ")
}

fn three_starts() -> Order {
  var order = Order()
  order.add("A", 1000)
  order.add("B", 1300)
  order.add("C", 5000)
  order
}

test "a start leaves time for its whole countdown" {
  var order = Order()
  order.add("A", each(100, 459, 460), now: 100)
  expect order.times() == "A 460"
}

test "a start that asks for another's time goes behind it, and delays only those in its way" {
  var order = three_starts()
  order.add("D", 1000)
  expect order.times() == "A 1000, D 1300, B 1600, C 5000"
}

test "a wider gap delays starts, and a narrower one doesn't bring them back" {
  var order = three_starts()
  order.set_gap(600, 0)
  expect order.times() == "A 1000, B 1600, C 5000"
  order.set_gap(60, 0)
  expect order.times() == "A 1000, B 1600, C 5000"
}

test "a name or a fleet can't be in two starts" {
  var order = three_starts()
  expect order.add("A", 9000) fails :start_exists("A")
  expect order.schedule(Start { name: "D", fleets: ["D", "B"], time: 0 }, 0) fails :fleet_busy("B")
}

test "the order has room for 200 starts" {
  var order = Order()
  for number in 0..200 { order.add("S{number}", 0) }
  expect order.add("LAST", 0) fails :too_many_starts
}

fn Order.stages(self) -> Text {
  (@past + @waiting).map(start => "{start.name} {start.stage.name}").join(", ")
}

// Gives each signal on time.
fn Order.run_until(edit self, end: Time) {
  while @next_due() is some(due) and due <= end { @advance(Time(due)) }
}

test "each signal comes at its second, and stays if the clock goes back" {
  var order = Order(), stage = "scheduled"
  order.add("A", 1000)
  for (due, next) in [(700, "warning"), (760, "preparatory"), (940, "final"), (1000, "started")] {
    expect order.next_due() == due
    order.advance(Time(due - 1))
    expect order.stages() == "A {stage}"
    order.advance(Time(due))
    order.advance(0)
    expect order.stages() == "A {next}"
    stage = next
  }

  expect order.next_due() is none
}

test "a countdown that a wider gap delays begins again, with full notice" {
  var order = three_starts()
  order.run_until(1250)
  expect order.stages() == "A started, B final, C scheduled"
  order.set_gap(301, 1250)
  expect order.stages() == "A started, B scheduled, C scheduled"
  expect order.times() == "B 1610, C 5000"
}

test "a start that's been closed still keeps the next one the gap away" {
  var order = Order()
  order.set_gap(900, 0)
  order.add("A", 1000)
  expect order.close("A") fails :wrong_stage(:scheduled)
  order.advance(1000)
  expect order.add("A", 1000, now: 1000) fails :start_exists("A")
  order.close("A")
  expect order.close("A") fails :unknown_start("A")
  order.add("A", 1000, now: 1000)
  expect order.times() == "A 1900"
}

test "a postponement holds the starts behind it, and none comes earlier when it ends" {
  var order = three_starts()
  order.advance(999)
  order.postpone("A")
  order.add("D", 2500, now: 999)
  order.advance(2000)
  expect order.stages() == "A postponed, B postponed, D postponed, C postponed"
  expect order.next_due() is none
  expect order.delay("A", 3000, 2000) fails :wrong_stage(:postponed)

  order.resume(2000)
  expect order.times() == "A 2360, B 2660, D 2960, C 5000"
  expect order.resume(2000) fails :nothing_postponed
}

test "a postponement leaves the starts ahead of it to run" {
  var order = three_starts()
  order.postpone("B")
  order.run_until(9000)
  expect order.stages() == "A started, B postponed, C postponed"
  expect order.postpone("A") fails :wrong_stage(:started)
}

test "a delayed start keeps its place" {
  var order = three_starts()
  expect order.delay("A", each(999, 1000), 0) fails :not_later
  order.delay("A", 2000, 0)
  expect order.times() == "A 2000, B 2300, C 5000"
}

test "a start can be cancelled before or after its gun" {
  var order = three_starts()
  order.run_until(1299)
  order.cancel("A")
  order.cancel("B")
  order.run_until(9000)
  expect order.stages() == "A cancelled, B cancelled, C started"
  expect order.cancel("D") fails :unknown_start("D")
}

test "a general recall goes behind even a distant start, and moves no other" {
  var order = three_starts()
  expect order.general_recall("A", 0) fails :wrong_stage(:scheduled)
  order.run_until(1010)
  order.general_recall("A", 1010)
  expect order.times() == "B 1300, C 5000, A 5300"
  expect order.stages() == "B warning, C scheduled, A scheduled"
}

test "a recalled start with none to wait for needs only its notice, and the gap from its own gun" {
  (gap, time) = each((60, 1370), (900, 1900))
  var order = Order()
  order.set_gap(Seconds(gap), 0)
  order.add("A", 1000)
  order.run_until(1010)
  order.general_recall("A", 1010)
  expect order.times() == "A {time}"
}

test "a start that's recalled behind a postponed one is postponed too" {
  var order = three_starts()
  order.run_until(1010)
  order.postpone("C")
  order.general_recall("A", 1010)
  expect order.stages() == "B warning, C postponed, A postponed"
}
