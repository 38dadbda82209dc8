// A start's turn, which decides where a new start goes in the order.
//
// A start that's scheduled for a time has that in `asked_for`. A newcomer that asks for the same
// time or a later one goes behind it, even if the gap has made its real time later than that. Its
// turn lasts while other starts are scheduled around it, and ends when any other command moves it.
import ./starts { Start }
import ./times { Time }

// A newcomer goes behind every start that's no later than it is, or whose turn comes first.
pub fn place_for(newcomer: Start, waiting: [Start]) -> Size {
  ahead = waiting.find_last_where(start => {
    start.time <= newcomer.time or asked_first(start, newcomer)
  })

  if ahead is some(place) { place + 1 } else { 0 }
}

fn asked_first(start: Start, newcomer: Start) -> Bool {
  start.asked_for is some(first) and newcomer.asked_for is some(second) and first <= second
}

// Ends the turn of each start whose time isn't the one for its place in `times_before`. That
// includes a start that has since been sent to the back.
pub fn end_if_moved(edit waiting: List<Start>, times_before: [Time]) {
  claim waiting.size == old waiting.size
  claim every i in 0..waiting.size {
    was = (old waiting)[i]
    asked_for = if times_before.get(i) == was.time { was.asked_for } else { none }
    identical(waiting[i], Start { ..was, asked_for })
  }

  for place, edit start in waiting {
    if times_before.get(place) != start.time { start.asked_for = none }
  }
}
