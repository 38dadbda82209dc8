// Carries out the committee's commands. Each edits a draft of the State, which is discarded if the
// command is refused.
import ./changes
import ./names { Fleet, Name, Sail }
import ./order { Order }
import ./protocol { Command }
import ./refusal { Refusal }
import ./starts { Start }
import ./state { State }
import ./times { Time, When }

const max_fleets_in_start = 32

// **Settings.** Only GAP changes the gap, only SEQUENCE the sequence, and only ENTER and WITHDRAW a
// boat's fleet. Each sets just what it names.
spec fn changes_only_its_settings(command: Command, before: State, after: State) -> Bool {
  after.order.gap == (if command is :set_gap(gap) { gap } else { before.order.gap })
    and after.sequence
      == (if command is :set_sequence(sequence) { sequence } else { before.sequence })
    and every sail: Sail {
      after.entry(sail) == match command {
        :enter(fleet, sails) if sails.has(sail) => some(fleet)
        :withdraw(withdrawn) if withdrawn == sail => none
        else => before.entry(sail)
      }
    }
}

// Returns the reply.
pub fn run(edit state: State, command: Command, now: Time) -> Text {
  claim changes.keep_rules(old state.order, state.order, now)
  claim if succeeds { changes_only_its_settings(command, old state, state) }

  // A command that comes just after a gun's time mustn't get in ahead of the timekeeper.
  state.order.advance(now)
  apply(edit state, command, now)
}

fn apply(edit state: State, command: Command, now: Time) -> Text {
  claim changes.keep_rules(old state.order, state.order, now)
  claim state.order.last_gun == old state.order.last_gun
  claim if succeeds { changes_only_its_settings(command, old state, state) }

  match command {
    :enter(fleet, sails) => enter(edit state, fleet, sails)
    :withdraw(sail) => state.withdraw(sail)
    :set_gap(gap) => state.order.set_gap(gap, now)
    :set_sequence(sequence) => state.sequence = sequence
    :schedule(name, when, fleets) => {
      schedule(edit state, name, when, fleets, now)
      return "OK {describe(state.order.start(name))}"
    }
    :postpone(name) => state.order.postpone(name)
    :resume => state.order.resume(now)
    :delay(name, when) => {
      state.order.delay(name, when.resolve(now), now)
      return "OK {describe(state.order.start(name))}"
    }
    :recall(name, sails) => for sail in sails { recall(edit state, name, sail) }
    :clear(name, sails) => for sail in sails { state.order.clear(name, sail) }
    :general_recall(name) => {
      state.order.general_recall(name, now)
      return "OK {describe(state.order.start(name))}"
    }
    :cancel(name) => state.order.cancel(name)
    :close(name) => state.order.close(name)
  }

  "OK"
}

fn enter(edit state: State, fleet: Fleet, sails: [Sail]) {
  claim identical(state.order, old state.order) and state.sequence == old state.sequence
  claim if succeeds {
    every sail: Sail {
      state.entry(sail) == if sails.has(sail) { some(fleet) } else { (old state).entry(sail) }
    }
  }

  for done, sail in sails {
    invariant every other: Sail {
      state.entry(other)
        == if sails[..done].has(other) { some(fleet) } else { (old state).entry(other) }
    }

    state.enter(sail, fleet)
  }
}

fn schedule(edit state: State, name: Name, when: When?, fleets: [Fleet], now: Time) {
  if fleets.size > max_fleets_in_start { fail Refusal.too_many_fleets }
  for fleet in fleets {
    if not state.has_fleet(fleet) { fail Refusal.unknown_fleet(fleet) }
  }

  time = if when is some(wanted) { wanted.resolve(now) } else { state.order.back(now) }
  start = Start { name, fleets: Set.of(fleets).keys(), time, sequence: state.sequence }
  state.order.schedule(start, now)
}

fn recall(edit state: State, name: Name, sail: Sail) {
  fleet = state.fleet_of(sail) else fail Refusal.unknown_boat(sail)
  if not state.order.start(name).fleets.has(fleet) { fail Refusal.not_in_start(sail) }
  state.order.recall(name, sail)
}

// The reply to ORDER.
pub fn list(order: Order) -> Text {
  listed = order.past + order.waiting
  var reply = "OK {listed.size} GAP {order.gap}"
  for start in listed { reply.add("\n{describe(start)}") }
  reply
}

fn describe(start: Start) -> Text {
  time = start.announced_time().map(at => times.format(at)) else "-"
  "{start.stage.word()} {start.name} {time} {start.fleets.join(" ")}"
}
