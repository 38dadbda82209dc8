// Carries out the committee's commands. Each edits a draft of the State, which is discarded if the
// command is refused.
import ./changes
import ./flags { Flag, Gun }
import ./names { Fleet, Name, Sail }
import ./order { Order, is_same_start, keeps_flags, keeps_others, waits_its_turn }
import ./protocol { Command }
import ./refusal { Refusal }
import ./starts { Sequence, Start }
import ./state { State }
import ./times { Time, When }

const max_fleets_in_start = 32

// Returns the reply.
pub fn run(edit state: State, command: Command, now: Time) -> Text {
  claim changes.keep_rules(old state.order, state.order, now)
  claim if succeeds { changes_only_its_settings(command, old state, state) }

  // **Stopping.** A start can always be cancelled, and can be postponed unless its gun fires first.
  claim if command is :cancel(name) and (old state.order).is_waiting(name) {
    succeeds and any start in state.order.past { start.name == name and start.stage is :cancelled }
  }

  claim if command is :postpone(name) {
    succeeds == any start in old state.order.waiting {
      start.name == name and not fires_now(start, old state.order, now)
    } and every start in state.order.waiting { start.name != name or start.stage is :postponed }
  }

  // No command but her own pardon lets a black-flagged boat back into a start that can still go.
  claim if succeeds { keeps_black_flags(command, old state.order, state.order) }

  // No running countdown gets another flag once its preparatory signal is due.
  claim if succeeds and command is :set_flag(name, _) {
    every start in state.order.waiting {
      start.name != name
        or start.stage is :postponed
        or now < start.time - start.sequence.preparatory
    }
  }

  // Every command is handed to `apply`, whose claims say the rest.
  claim before apply(_, given, at) { given == command and at == now }
  claim apply called and succeeds == (apply returned _)

  // A command that comes just after a signal's time mustn't get in ahead of the timekeeper.
  state.order.advance(now)
  spec advanced = state.order
  prove every after: Order {
    if changes.keeps_flag_flying(advanced, after) and changes.remembers_gun_flag(advanced, after) {
      changes.keeps_flag_flying(old state.order, after)
        and changes.remembers_gun_flag(old state.order, after)
    }
  } by {
    changes.flags_outlast_signals(old state.order, advanced, after)
  }

  reply = apply(edit state, command, now)
  proof black_flags_last(command, old state.order, advanced, state.order)
  reply
}

// Carries out a command, on an order whose due signals have been given.
fn apply(edit state: State, command: Command, now: Time) -> Text {
  claim changes.keep_rules(old state.order, state.order, now)
  claim state.order.last_gun == old state.order.last_gun
    or (command is :schedule(_, _, _) and (old state.order).is_empty())
  claim if succeeds { changes_only_its_settings(command, old state, state) }
  claim if succeeds { is_carried_out(command, old state, state.order) }
  claim if succeeds {
    changes_only_its_flags(command, old state.order, state.order)
  } by {
    cases command
  }

  claim if command is :postpone(name) {
    every start in state.order.waiting { start.name != name or start.stage is :postponed }
  }

  claim if is_allowed(command, old state, now) is some(answer) { succeeds == answer }

  match command {
    :enter(fleet, sails) => enter(edit state, fleet, sails)
    :withdraw(sail) => state.withdraw(sail)
    :renumber(from, to) => {
      state.renumber(from, to)
      proof penalties_go_with_her(old state.order, state.order, from, to)
    }
    :set_gap(gap) => state.order.set_gap(gap, now)
    :set_sequence(sequence) => state.sequence = sequence
    :schedule(name, when, fleets) => {
      schedule(edit state, name, when, fleets, now)
      return "OK {describe(state.order.start(name))}"
    }
    :postpone(name) => state.order.postpone(name)
    :resume => state.order.resume(now)
    :delay(name, when) => {
      state.order.delay(name, when.resolve(now), now)
      return "OK {describe(state.order.start(name))}"
    }
    :set_flag(name, flag) => state.order.set_flag(name, flag)
    :recall(name, sails) => recall(edit state, name, sails)
    :clear(name, sails) => clear(edit state.order, name, sails)
    :penalize(name, sails) => penalize(edit state, name, sails)
    :pardon(name, sails) => pardon(edit state.order, name, sails)
    :general_recall(name) => {
      state.order.general_recall(name, now)
      return "OK {describe(state.order.start(name))}"
    }
    :cancel(name) => state.order.cancel(name)
    :close(name) => state.order.close(name)
  }

  "OK"
}

fn enter(edit state: State, fleet: Fleet, sails: [Sail]) {
  claim identical(state.order, old state.order) and state.sequence == old state.sequence
  claim if (old state).free_entries() >= sails.size { succeeds }
  claim if succeeds {
    every sail: Sail {
      state.entry(sail) == if sails.has(sail) { some(fleet) } else { (old state).entry(sail) }
    }
  }

  for done, sail in sails {
    invariant state.free_entries() >= (old state).free_entries() - done

    state.enter(sail, fleet)
  }
}

fn schedule(edit state: State, name: Name, when: When?, fleets: [Fleet], now: Time) {
  claim succeeds == may_schedule(old state, name, when, fleets, now)
  claim if succeeds { is_scheduled(state.order, name, fleets, old state.sequence) }
  claim if succeeds and when is some(wanted) {
    waits_its_turn(state.order.waiting, name, Time.of(wanted.seconds(now)))
  }

  claim changes.keep_rules(old state.order, state.order, now)
  claim state.order.last_gun == old state.order.last_gun or (old state.order).is_empty()
  claim state.order.every_namesake(old state.order, (was, start) => keeps_flags(start, was))

  distinct = Set.of(fleets)
  if distinct.size > max_fleets_in_start { fail Refusal.too_many_fleets }
  for fleet in fleets {
    if not state.has_fleet(fleet) { fail Refusal.unknown_fleet(fleet) }
  }

  asked_for: Time? = if when is some(wanted) { wanted.resolve(now) } else { none }
  time = asked_for else state.order.back(now)
  start = Start { name, fleets: distinct.keys(), time, sequence: state.sequence, asked_for }
  state.order.schedule(start, now)
}

fn recall(edit state: State, name: Name, sails: [Sail]) {
  spec before = old state
  claim state.order.differs_only_in_recalls(before.order)
  claim succeeds == every sail in sails { may_recall(before, name, sail) }
  claim if succeeds { sets_recalls(before.order, state.order, name, sails, true) }

  for done, sail in sails {
    invariant state.order.differs_only_in_recalls(before.order)
    invariant every i in 0..done { may_recall(before, name, sails[i]) }
    invariant sets_recalls(before.order, state.order, name, sails[..done], true)

    check_in_start(state, name, sail)
    state.order.recall(name, sail)
  }
}

fn penalize(edit state: State, name: Name, sails: [Sail]) {
  spec before = old state
  claim state.order.differs_only_in_penalties(before.order)
  claim succeeds == every sail in sails { may_penalize(before, name, sail) }
  claim if succeeds { state.order.has_penalized(before.order, name, sails) }

  for done, sail in sails {
    invariant state.order.differs_only_in_penalties(before.order)
    invariant every boat: Sail {
      may_penalize(state, name, boat) == may_penalize(before, name, boat)
    }

    invariant state.order.has_penalized(before.order, name, sails[..done])

    check_in_start(state, name, sail)
    state.order.penalize(name, sail)
  }
}

fn pardon(edit order: Order, name: Name, sails: [Sail]) {
  claim order.differs_only_in_penalties(old order)
  claim succeeds == every sail in sails { (old order).is_penalized(name, sail) }
  claim if succeeds { order.has_pardoned(old order, name, sails) }

  for done, sail in sails {
    invariant order.differs_only_in_penalties(old order)
    invariant every i in 0..done { (old order).is_penalized(name, sails[i]) }
    invariant order.has_pardoned(old order, name, sails[..done])

    if not sails[..done].has(sail) { order.pardon(name, sail) }
  }
}

fn check_in_start(state: State, name: Name, sail: Sail) {
  claim succeeds == is_in_start(state, name, sail)

  fleet = state.fleet_of(sail) else fail Refusal.unknown_boat(sail)
  if not state.order.start(name).fleets.has(fleet) { fail Refusal.not_in_start(sail) }
}

fn clear(edit order: Order, name: Name, sails: [Sail]) {
  claim order.differs_only_in_recalls(old order)
  claim succeeds == every sail in sails { (old order).is_recalled(name, sail) }
  claim if succeeds { sets_recalls(old order, order, name, sails, false) }

  for done, sail in sails {
    invariant sets_recalls(old order, order, name, sails[..done], false)

    if not sails[..done].has(sail) { order.clear(name, sail) }
  }
}

// The reply to ORDER.
pub fn list(order: Order) -> Text {
  listed = order.past + order.waiting
  var reply = "OK {listed.size} GAP {order.gap}"
  for start in listed { reply.add("\n{describe(start)}") }
  reply
}

fn describe(start: Start) -> Text {
  time = start.announced_time().map(at => times.format(at)) else "-"
  "{start.stage.word()} {start.name} {time} {start.fleets.join(" ")}"
}

// The reply to PENALTIES.
pub fn list_penalties(start: Start) -> Text {
  var lines = List<Text>()
  for sail in Set.of(start.penalties.keys()).union(start.recalled).keys().sorted() {
    z_count = start.count_penalties(sail, :z)
    if z_count > 0 { lines.push("\n{sail} ZFP {z_count}") }
    if start.has_penalty(sail, :u) { lines.push("\n{sail} UFD") }
    if start.bars(sail) { lines.push("\n{sail} BFD") }
    if start.recalled.has(sail) { lines.push("\n{sail} RECALL") }
  }

  "OK {lines.size} FLAG {start.flag.word()}{lines.join("")}"
}

// ## What's claimed of the commands

// Only the first start can have its gun, since a missed one postpones those behind it.
spec fn fires_now(start: Start, order: Order, now: Time) -> Bool {
  order.waiting.first()?.name == start.name and changes.is_on_time(start, order.gap, now)
}

// **Settings.** Only GAP changes the gap, only SEQUENCE the sequence, and only ENTER, WITHDRAW
// and RENUMBER the entries. Each sets just what it names.
pub spec fn changes_only_its_settings(command: Command, before: State, after: State) -> Bool {
  after.order.gap == (if command is :set_gap(gap) { gap } else { before.order.gap })
    and after.sequence
      == (if command is :set_sequence(sequence) { sequence } else { before.sequence })
    and every sail: Sail {
      after.entry(sail) == match command {
        :enter(fleet, sails) if sails.has(sail) => some(fleet)
        :withdraw(withdrawn) if withdrawn == sail => none
        :renumber(from, _) if from == sail => none
        :renumber(from, to) if to == sail => before.entry(from)
        else => before.entry(sail)
      }
    }
}

// **Flags and penalties.** What each start has after a command that's accepted.
spec fn changes_only_its_flags(command: Command, before: Order, after: Order) -> Bool {
  after.every_namesake(before, (was, start) => {
    start.flag == flag_after(command, was) and every sail: Sail {
      start.penalties_of(sail) == penalties_after(command, was, sail)
    }
  })
}

spec fn flag_after(command: Command, was: Start) -> Flag {
  match command {
    :set_flag(name, flag) if name == was.name => flag
    :cancel(name) if name == was.name => :p
    else => was.flag
  }
}

spec fn penalties_after(command: Command, was: Start, sail: Sail) -> [Gun] {
  match command {
    :penalize(name, sails) if name == was.name and sails.has(sail) => was.penalties_if_named(sail)
    :pardon(name, sails) if name == was.name and sails.has(sail) => was.penalties_if_pardoned(sail)
    :renumber(from, to) => was.penalties_if_renumbered(sail, from, to)
    :general_recall(name) if name == was.name => was.penalties_if_restarted(sail)
    :cancel(name) if name == was.name => []
    else => was.penalties_of(sail)
  }
}

// **A black flag lasts** until that boat is pardoned, or the start is called off, whatever her
// number is by then.
pub spec fn keeps_black_flags(command: Command, before: Order, after: Order) -> Bool {
  after.every_namesake(before, (was, start) => every sail: Sail {
    is_pardoned = command is :pardon(name, sails) and name == was.name and sails.has(sail)
    if was.is_black_flagged(sail) and not is_pardoned and start.stage is not :cancelled {
      start.is_black_flagged(
        if command is :renumber(from, to) and from == sail { to } else { sail }
      )
    }
  })
}

proof fn black_flags_last(command: Command, before: Order, advanced: Order, after: Order) {
  require advanced.carries_flags_from(before) and changes_only_its_flags(command, advanced, after)
  require if command is :cancel(name) {
    not after.any_start(start => start.name == name and start.stage is not :cancelled)
  }

  require if command is :renumber(_, to) { not advanced.lists(to) }

  claim keeps_black_flags(command, before, after)

  prove keeps_black_flags(command, advanced, after)
}

proof fn penalties_go_with_her(before: Order, after: Order, from: Sail, to: Sail) {
  require after.has_renumbered(before, from, to)

  claim changes_only_its_flags(:renumber(from, to), before, after)
}

// **Effects.** What a command that's accepted has done to the order.
spec fn is_carried_out(command: Command, state: State, after: Order) -> Bool {
  before = state.order
  match command {
    :enter(_, _) | :withdraw(_) | :set_sequence(_) => identical(after, before)
    :renumber(from, to) => after.has_renumbered(before, from, to)
    :set_gap(gap) => after.gap == gap
    :schedule(name, _, fleets) => is_scheduled(after, name, fleets, state.sequence)
    :postpone(name) => any start in after.waiting {
      start.name == name and start.stage is :postponed
    }
    :resume => every start in after.waiting { start.stage is not :postponed }
    :delay(name, _) => any start in after.waiting {
      start.name == name
        and any was in before.waiting { was.name == name and was.time < start.time }
    }
    :set_flag(name, flag) => any start in after.waiting {
      start.name == name and any was in before.waiting {
        was.stage is :scheduled | :warning | :postponed and identical(start, Start { ..was, flag })
      }
    }
    :recall(name, sails) => sets_recalls(before, after, name, sails, true)
    :clear(name, sails) => sets_recalls(before, after, name, sails, false)
    :penalize(_, _) | :pardon(_, _) => after.differs_only_in_penalties(before)
    :general_recall(name) => after.waiting.size == before.waiting.size + 1
      and every i in 0..before.waiting.size { identical(after.waiting[i], before.waiting[i]) }
      and any was in before.past {
        was.name == name and is_same_start(after.waiting[before.waiting.size], was)
      }
      and keeps_others(before.past, after.past, name)
    :cancel(name) => any start in after.past { start.name == name and start.stage is :cancelled }
    :close(name) => not after.is_past(name) and keeps_others(before.past, after.past, name)
  }
}

spec fn is_scheduled(order: Order, name: Name, fleets: [Fleet], sequence: Sequence) -> Bool {
  any start in order.waiting {
    start.name == name
      and start.sequence == sequence
      and start.is_plain()
      and every fleet: Fleet { start.fleets.has(fleet) == fleets.has(fleet) }
  }
}

// Whether a command has to be accepted or refused. It's none for an ENTER that might not fit.
spec fn is_allowed(command: Command, state: State, now: Time) -> Bool? {
  order = state.order
  match command {
    :set_gap(_) | :set_sequence(_) => true
    :enter(_, sails) => if state.free_entries() >= sails.size { true } else { none }
    :withdraw(sail) => state.entry(sail) is not none
    :renumber(from, to) =>
      state.entry(from) is not none and state.entry(to) is none and not order.lists(to)
    :schedule(name, when, fleets) => may_schedule(state, name, when, fleets, now)
    :postpone(name) => order.is_waiting(name)
    :delay(name, when) => when.is_in_reach(now) and any start in order.waiting {
      start.name == name and start.stage is not :postponed and start.time < when.seconds(now)
    }
    :resume => any start in order.waiting { start.stage is :postponed }
    :set_flag(name, _) => order.may_set_flag(name)
    :recall(name, sails) => every sail in sails { may_recall(state, name, sail) }
    :clear(name, sails) => every sail in sails { order.is_recalled(name, sail) }
    :penalize(name, sails) => every sail in sails { may_penalize(state, name, sail) }
    :pardon(name, sails) => every sail in sails { order.is_penalized(name, sail) }
    :general_recall(name) => order.has_gone(name)
    :cancel(name) => order.is_waiting(name) or order.is_past(name)
    :close(name) => order.is_past(name)
  }
}

spec fn may_schedule(state: State, name: Name, when: When?, fleets: [Fleet], now: Time) -> Bool {
  Set.of(fleets).size <= max_fleets_in_start
    and every fleet in fleets { state.has_fleet(fleet) }
    and (if when is some(wanted) { wanted.is_in_reach(now) })
    and state.order.can_add(name, fleets)
}

// A boat can only be recalled to a start that has gone, and that her fleet was in.
spec fn may_recall(state: State, name: Name, sail: Sail) -> Bool {
  state.entry(sail) is some(fleet) and any start in state.order.past {
    start.name == name and start.may_recall(sail) and start.fleets.has(fleet)
  }
}

spec fn may_penalize(state: State, name: Name, sail: Sail) -> Bool {
  is_in_start(state, name, sail) and state.order.may_penalize(name, sail)
}

spec fn is_in_start(state: State, name: Name, sail: Sail) -> Bool {
  state.entry(sail) is some(fleet)
    and state.order.any_start(start => start.name == name and start.fleets.has(fleet))
}

// These boats' recalls to this start have been given or ended, and no others.
spec fn sets_recalls(before: Order, after: Order, name: Name, sails: [Sail], to: Bool) -> Bool {
  every start: Name {
    every sail: Sail {
      after.is_recalled(start, sail)
        == if start == name and sails.has(sail) { to } else { before.is_recalled(start, sail) }
    }
  }
}
