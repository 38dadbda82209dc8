// Carries out the committee's commands. Each edits a draft of the State, which is discarded if the
// command is refused.
import ./names { Fleet, Name }
import ./order { Order }
import ./protocol { Command }
import ./refusal { Refusal }
import ./starts { Start }
import ./state { State }
import ./times { Time, When }

const max_fleets_in_start = 32

// Returns the reply.
pub fn run(edit state: State, command: Command, now: Time) -> Text {
  match command {
    :enter(fleet, sails) => for sail in sails { state.enter(sail, fleet) }
    :withdraw(sail) => state.withdraw(sail)
    :set_gap(gap) => state.order.set_gap(gap, now)
    :schedule(name, when, fleets) => {
      schedule(edit state, name, when, fleets, now)
      return "OK {describe(state.order.start(name))}"
    }
  }

  "OK"
}

fn schedule(edit state: State, name: Name, when: When?, fleets: [Fleet], now: Time) {
  if fleets.size > max_fleets_in_start { fail Refusal.too_many_fleets }
  for fleet in fleets {
    if not state.has_fleet(fleet) { fail Refusal.unknown_fleet(fleet) }
  }

  time = if when is some(wanted) { wanted.resolve(now) } else { state.order.back(now) }
  state.order.schedule(Start { name, fleets: Set.of(fleets).keys(), time }, now)
}

// The reply to ORDER.
pub fn list(order: Order) -> Text {
  var reply = "OK {order.waiting.size} GAP {order.gap}"
  for start in order.waiting { reply.add("\n{describe(start)}") }
  reply
}

fn describe(start: Start) -> Text {
  "SCHEDULED {start.name} {times.format(start.time)} {start.fleets.join(" ")}"
}
