// What a boat is told. Her signals are worked out from the order as it stands, and she's sent the
// difference from what she knows. So joining late is the same as catching up, and no command has to
// remember whom to tell.
import ./flags { Flag }
import ./names { Fleet, Name, Sail }
import ./order { Order }
import ./starts { Stage, Start }
import ./times { Time }

pub type Signal =
  | stage(start: Name, stage: Stage, time: Time?)
  | general_recall(start: Name)
  | individual_recall(start: Name)
  | flag(start: Name, flag: Flag)
  | z_penalty(start: Name, count: Size)
  | u_penalty(start: Name)
  | black_penalty(start: Name)

pub data Update { ended: List<Signal>, given: List<Signal> }

// When a start has a signal in force for a boat.
spec fn applies(signal: Signal, start: Start, sail: Sail, fleet: Fleet) -> Bool {
  if not start.fleets.has(fleet) { return false }
  if start.bars(sail) { return signal == :black_penalty(start.name) }
  match signal {
    :stage(name, stage, time) => name == start.name
      and stage == start.stage
      and time == if stage is :postponed | :cancelled { none } else { some(start.time) }
    :general_recall(name) => name == start.name and start.has_general_recall
    :individual_recall(name) => name == start.name and start.recalled.has(sail)
    :flag(name, flag) => name == start.name and flag == start.flag and flag is not :p
    :z_penalty(name, count) =>
      name == start.name and count > 0 and count == start.count_penalties(sail, :z)
    :u_penalty(name) => name == start.name and start.has_penalty(sail, :u)
    :black_penalty(_) => false
  }
}

pub spec fn is_in_force(signal: Signal, order: Order, sail: Sail, fleet: Fleet) -> Bool {
  any start in order.past { applies(signal, start, sail, fleet) }
    or any start in order.waiting { applies(signal, start, sail, fleet) }
}

pub fn in_force(order: Order, sail: Sail, fleet: Fleet) -> List<Signal> {
  // **A boat's signals.** She gets all that apply to her, and no others.
  claim every signal: Signal {
    result.has(signal) == is_in_force(signal, order, sail, fleet)
  }

  order.past.flat_map(start => from_start(start, sail, fleet))
    + order.waiting.flat_map(start => from_start(start, sail, fleet))
}

fn from_start(start: Start, sail: Sail, fleet: Fleet) -> List<Signal> {
  claim every signal: Signal { result.has(signal) == applies(signal, start, sail, fleet) }

  var signals = List<Signal>()
  if not start.fleets.has(fleet) { return signals }
  if start.bars(sail) { return [:black_penalty(start.name)] }
  if start.has_general_recall { signals.push(:general_recall(start.name)) }
  signals.push(:stage(start.name, start.stage, start.announced_time()))
  if start.flag is not :p { signals.push(:flag(start.name, start.flag)) }
  z_count = start.count_penalties(sail, :z)
  if z_count > 0 { signals.push(:z_penalty(start.name, z_count)) }
  if start.has_penalty(sail, :u) { signals.push(:u_penalty(start.name)) }
  if start.recalled.has(sail) { signals.push(:individual_recall(start.name)) }
  signals
}

// What to send a boat that knows of `known`, when `current` are in force.
pub fn update(known: [Signal], current: [Signal]) -> Update {
  // **Catching up.** She's told of each signal that has begun or ended, and of no other.
  claim every signal: Signal {
    result.given.has(signal) == (current.has(signal) and not known.has(signal))
  }

  claim every signal: Signal {
    result.ended.has(signal) == (known.has(signal) and not current.has(signal))
  }

  Update {
    ended: known.filter(signal => not current.has(signal)),
    given: current.filter(signal => not known.has(signal)),
  }
}

// **A new time is told.** Whatever the committee did between two looks at the order, a boat whose
// start has a time that it didn't have before is sent that time, unless she's barred.
pub proof fn new_time_is_told(before: Order, after: Order, place: Size, sail: Sail, fleet: Fleet) {
  require place < after.waiting.size

  spec start = after.waiting[place]

  require start.fleets.has(fleet) and start.stage is not :postponed and not start.bars(sail)
  require every other in before.waiting { other.name != start.name or other.time != start.time }

  claim update(in_force(before, sail, fleet), in_force(after, sail, fleet)).given
    .has(:stage(start.name, start.stage, start.time))
}

// **One time.** A boat never holds two times, or the signals of two starts.
pub proof fn signals_agree(order: Order, sail: Sail, fleet: Fleet, one: Signal, other: Signal) {
  require order.has_each_fleet_once()
  require is_in_force(one, order, sail, fleet) and is_in_force(other, order, sail, fleet)

  claim one.start() == other.start()
  claim if one is :stage(_, _, _) and other is :stage(_, _, _) { one == other }

  // She's only told to come back after her gun, and only told of a new start before its countdown.
  claim if one is :stage(_, stage, _) {
    match other {
      :stage(_, _, _) | :flag(_, _) | :z_penalty(_, _) | :u_penalty(_) => true
      :black_penalty(_) => false
      :individual_recall(_) => stage is :started
      :general_recall(_) => stage is :scheduled | :postponed
    }
  }
}

// **A boat that's out** has her BFD from that start, and no time, countdown or gun.
pub proof fn black_flag_is_alone(
  order: Order,
  name: Name,
  sail: Sail,
  fleet: Fleet,
  signal: Signal,
) {
  require order.any_start(start => {
    start.name == name and start.fleets.has(fleet) and start.is_black_flagged(sail)
  })

  claim if signal.start() == name {
    in_force(order, sail, fleet).has(signal) == (signal is :black_penalty(_))
  }
}

// **Nobody else's penalty.** A boat that has none is sent none, whatever the others have.
pub proof fn penalties_are_her_own(order: Order, sail: Sail, fleet: Fleet, signal: Signal) {
  require not order.any_start(start => start.penalties.has(sail))
  require signal is :z_penalty(_, _) | :u_penalty(_) | :black_penalty(_)

  claim not in_force(order, sail, fleet).has(signal)
}

spec fn Signal.start(self) -> Name {
  match self {
    :stage(name, _, _) | :general_recall(name) | :individual_recall(name) | :flag(name, _) => name
    :z_penalty(name, _) | :u_penalty(name) | :black_penalty(name) => name
  }
}

pub fn Signal.words(self) -> Text {
  match self {
    :stage(start, stage, some(time)) => "{stage.word()} {start} {times.format(time)}"
    :stage(start, stage, none) => "{stage.word()} {start}"
    :general_recall(start) => "GENERAL_RECALL {start}"
    :individual_recall(start) => "RECALL {start}"
    :flag(start, flag) => "FLAG {start} {flag.word()}"
    :z_penalty(start, count) => "ZFP {start} {count}"
    :u_penalty(start) => "UFD {start}"
    :black_penalty(start) => "BFD {start}"
  }
}

pub fn Update.gives_gun(self) -> Bool { @given.any(signal => signal is :stage(_, :started, _)) }

// Endings come first, so that a boat never holds two times at once.
pub fn Update.lines(self) -> Text {
  var lines = ""
  for signal in @ended { lines.add("ENDED {signal.words()}\n") }
  for signal in @given { lines.add("SIGNAL {signal.words()}\n") }
  lines
}
