// Carries out the committee's commands. Each edits a draft of the State, which is discarded if the
// command is refused.
part command_terms

import ./changes
import ./flags { Flag, Gun }
import ./names { Fleet, Name, Sail }
import ./order { Order, is_same_start, keeps_flags, keeps_others, waits_its_turn }
import ./protocol { Command }
import ./refusal { Refusal }
import ./replies
import ./starts { Sequence, Start }
import ./state { State }
import ./times { Time, When }

const max_fleets_in_start = 32

// Returns the reply. Any gun that's due has to be fired or found missed first, by the timekeeper.
pub fn run(edit state: State, command: Command, now: Time) -> Text {
  proved require not state.order.has_due_gun(now)
  claim changes.keep_rules(old state.order, state.order, now)
  claim if succeeds { changes_only_its_settings(command, old state, state) }

  // No command fires a gun.
  claim every start in state.order.past {
    start.stage is :cancelled or (old state.order).has_gone(start.name)
  }

  // **Stopping.** A waiting start can always be cancelled or postponed.
  claim if command is :cancel(name) and (old state.order).is_waiting(name) {
    succeeds and any start in state.order.past { start.name == name and start.stage is :cancelled }
  }

  claim if command is :postpone(name) {
    succeeds == (old state.order).is_waiting(name)
      and every start in state.order.waiting { start.name != name or start.stage is :postponed }
  }

  // No command but her own pardon lets a black-flagged boat back into a start that can still go.
  claim if succeeds { keeps_black_flags(command, old state.order, state.order) }

  // No running countdown gets another flag once its preparatory signal is due.
  claim if succeeds and command is :set_flag(name, _) {
    every start in state.order.waiting {
      start.name != name
        or start.stage is :postponed
        or now < start.time - start.sequence.preparatory
    }
  }

  // Every command is handed to `apply`, whose claims say the rest.
  claim before apply(_, given, at) { given == command and at == now }
  claim apply called and succeeds == (apply returned _)

  // A command mustn't get in ahead of a countdown's signal that the timekeeper has yet to give.
  state.order.advance(now)
  spec advanced = state.order
  prove every after: Order {
    if changes.keeps_flag_flying(advanced, after) and changes.remembers_gun_flag(advanced, after) {
      changes.keeps_flag_flying(old state.order, after)
        and changes.remembers_gun_flag(old state.order, after)
    }
  } by {
    changes.flags_outlast_signals(old state.order, advanced, after)
  }

  reply = apply(edit state, command, now)
  proof black_flags_last(command, old state.order, advanced, state.order)
  reply
}

// Carries out a command, on an order whose due signals have been given.
fn apply(edit state: State, command: Command, now: Time) -> Text {
  claim changes.keep_rules(old state.order, state.order, now)
  claim state.order.last_gun == old state.order.last_gun
    or (command is :schedule(_, _, _) and (old state.order).is_empty())
  claim if succeeds { changes_only_its_settings(command, old state, state) }
  claim if succeeds { is_carried_out(command, old state, state.order) }
  claim if succeeds {
    changes_only_its_flags(command, old state.order, state.order)
  } by {
    cases command
  }

  claim if command is :postpone(name) {
    every start in state.order.waiting { start.name != name or start.stage is :postponed }
  }

  claim if is_allowed(command, old state, now) is some(answer) { succeeds == answer }

  match command {
    :enter(fleet, sails) => enter(edit state, fleet, sails)
    :withdraw(sail) => state.withdraw(sail)
    :renumber(from, to) => {
      state.renumber(from, to)
      proof penalties_go_with_her(old state.order, state.order, from, to)
    }
    :set_gap(gap) => state.order.set_gap(gap, now)
    :set_sequence(sequence) => state.sequence = sequence
    :schedule(name, when, fleets) => {
      schedule(edit state, name, when, fleets, now)
      return "OK {replies.describe(state.order.start(name))}"
    }
    :postpone(name) => state.order.postpone(name)
    :resume => state.order.resume(now)
    :delay(name, when) => {
      state.order.delay(name, when.resolve(now), now)
      return "OK {replies.describe(state.order.start(name))}"
    }
    :set_flag(name, flag) => state.order.set_flag(name, flag)
    :recall(name, sails) => recall(edit state, name, sails)
    :clear(name, sails) => clear(edit state.order, name, sails)
    :penalize(name, sails) => penalize(edit state, name, sails)
    :pardon(name, sails) => pardon(edit state.order, name, sails)
    :general_recall(name) => {
      state.order.general_recall(name, now)
      return "OK {replies.describe(state.order.start(name))}"
    }
    :cancel(name) => state.order.cancel(name)
    :close(name) => state.order.close(name)
  }

  "OK"
}

fn enter(edit state: State, fleet: Fleet, sails: [Sail]) {
  claim identical(state.order, old state.order) and state.sequence == old state.sequence
  claim if (old state).free_entries() >= sails.size { succeeds }
  claim if succeeds {
    every sail: Sail {
      state.entry(sail) == if sails.has(sail) { some(fleet) } else { (old state).entry(sail) }
    }
  }

  for done, sail in sails {
    invariant state.free_entries() >= (old state).free_entries() - done

    state.enter(sail, fleet)
  }
}

fn schedule(edit state: State, name: Name, when: When?, fleets: [Fleet], now: Time) {
  claim succeeds == may_schedule(old state, name, when, fleets, now)
  claim if succeeds { is_scheduled(state.order, name, fleets, old state.sequence) }
  claim if succeeds and when is some(wanted) {
    waits_its_turn(state.order.waiting, name, Time.of(wanted.seconds(now)))
  }

  claim changes.keep_rules(old state.order, state.order, now)
  claim state.order.last_gun == old state.order.last_gun or (old state.order).is_empty()
  claim state.order.every_namesake(old state.order, (was, start) => keeps_flags(start, was))

  distinct = Set.of(fleets)
  if distinct.size > max_fleets_in_start { fail Refusal.too_many_fleets }
  for fleet in fleets {
    if not state.has_fleet(fleet) { fail Refusal.unknown_fleet(fleet) }
  }

  asked_for: Time? = if when is some(wanted) { wanted.resolve(now) } else { none }
  time = asked_for else state.order.back(now)
  start = Start { name, fleets: distinct.keys(), time, sequence: state.sequence, asked_for }
  state.order.schedule(start, now)
}

fn recall(edit state: State, name: Name, sails: [Sail]) {
  spec before = old state
  claim state.order.differs_only_in_recalls(before.order)
  claim succeeds == every sail in sails { may_recall(before, name, sail) }
  claim if succeeds { sets_recalls(before.order, state.order, name, sails, true) }

  for done, sail in sails {
    invariant state.order.differs_only_in_recalls(before.order)
    invariant every i in 0..done { may_recall(before, name, sails[i]) }
    invariant sets_recalls(before.order, state.order, name, sails[..done], true)

    check_in_start(state, name, sail)
    state.order.recall(name, sail)
  }
}

fn penalize(edit state: State, name: Name, sails: [Sail]) {
  spec before = old state
  claim state.order.differs_only_in_penalties(before.order)
  claim succeeds == every sail in sails { may_penalize(before, name, sail) }
  claim if succeeds { state.order.has_penalized(before.order, name, sails) }

  for done, sail in sails {
    invariant state.order.differs_only_in_penalties(before.order)
    invariant every boat: Sail {
      may_penalize(state, name, boat) == may_penalize(before, name, boat)
    }

    invariant state.order.has_penalized(before.order, name, sails[..done])

    check_in_start(state, name, sail)
    state.order.penalize(name, sail)
  }
}

fn pardon(edit order: Order, name: Name, sails: [Sail]) {
  claim order.differs_only_in_penalties(old order)
  claim succeeds == every sail in sails { (old order).is_penalized(name, sail) }
  claim if succeeds { order.has_pardoned(old order, name, sails) }

  for done, sail in sails {
    invariant order.differs_only_in_penalties(old order)
    invariant every i in 0..done { (old order).is_penalized(name, sails[i]) }
    invariant order.has_pardoned(old order, name, sails[..done])

    if not sails[..done].has(sail) { order.pardon(name, sail) }
  }
}

fn check_in_start(state: State, name: Name, sail: Sail) {
  claim succeeds == is_in_start(state, name, sail)

  fleet = state.fleet_of(sail) else fail Refusal.unknown_boat(sail)
  if not state.order.start(name).fleets.has(fleet) { fail Refusal.not_in_start(sail) }
}

fn clear(edit order: Order, name: Name, sails: [Sail]) {
  claim order.differs_only_in_recalls(old order)
  claim succeeds == every sail in sails { (old order).is_recalled(name, sail) }
  claim if succeeds { sets_recalls(old order, order, name, sails, false) }

  for done, sail in sails {
    invariant sets_recalls(old order, order, name, sails[..done], false)

    if not sails[..done].has(sail) { order.clear(name, sail) }
  }
}
