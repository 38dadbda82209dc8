// What a boat is told. Her signals are worked out from the order as it stands, and she's sent the
// difference from what she knows. So joining late is the same as catching up, and no command has to
// remember whom to tell.
import ./names { Fleet, Name }
import ./order { Order }
import ./starts { Stage, Start }
import ./times { Time }

pub data Signal { stage: Stage, start: Name, time: Time? }

pub data Update { ended: List<Signal>, given: List<Signal> }

// When a start has a signal in force for a boat.
spec fn applies(signal: Signal, start: Start, fleet: Fleet) -> Bool {
  start.fleets.has(fleet)
    and signal.stage == start.stage
    and signal.start == start.name
    and signal.time == if start.stage is :postponed | :cancelled { none } else { some(start.time) }
}

pub fn in_force(order: Order, fleet: Fleet) -> List<Signal> {
  // **A boat's signals.** She gets all that apply to her, and no others.
  claim every signal: Signal {
    result.has(signal)
      == (any start in order.past { applies(signal, start, fleet) }
        or any start in order.waiting { applies(signal, start, fleet) })
  }

  order.past.flat_map(start => from_start(start, fleet))
    + order.waiting.flat_map(start => from_start(start, fleet))
}

fn from_start(start: Start, fleet: Fleet) -> List<Signal> {
  claim every signal: Signal { result.has(signal) == applies(signal, start, fleet) }

  if not start.fleets.has(fleet) { return [] }
  [Signal { stage: start.stage, start: start.name, time: start.announced_time() }]
}

// What to send a boat that knows of `known`, when `current` are in force.
pub fn update(known: [Signal], current: [Signal]) -> Update {
  // **Catching up.** She's told of each signal that has begun or ended, and of no other.
  claim every signal: Signal {
    result.given.has(signal) == (current.has(signal) and not known.has(signal))
  }

  claim every signal: Signal {
    result.ended.has(signal) == (known.has(signal) and not current.has(signal))
  }

  Update {
    ended: known.filter(signal => not current.has(signal)),
    given: current.filter(signal => not known.has(signal)),
  }
}

pub fn Signal.words(self) -> Text {
  time = @time else return "{@stage.word()} {@start}"
  "{@stage.word()} {@start} {times.format(time)}"
}

// Endings come first, so that a boat never holds two times at once.
pub fn Update.lines(self) -> Text {
  var lines = ""
  for signal in @ended { lines.add("ENDED {signal.words()}\n") }
  for signal in @given { lines.add("SIGNAL {signal.words()}\n") }
  lines
}
