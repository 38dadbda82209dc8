// The terms that claims about the commands use. None of this is built into the program.
part of commands

// **Settings.** Only GAP changes the gap, only SEQUENCE the sequence, and only ENTER, WITHDRAW
// and RENUMBER the entries. Each sets just what it names.
pub spec fn changes_only_its_settings(command: Command, before: State, after: State) -> Bool {
  after.order.gap == (if command is :set_gap(gap) { gap } else { before.order.gap })
    and after.sequence
      == (if command is :set_sequence(sequence) { sequence } else { before.sequence })
    and every sail: Sail {
      after.entry(sail) == match command {
        :enter(fleet, sails) if sails.has(sail) => some(fleet)
        :withdraw(withdrawn) if withdrawn == sail => none
        :renumber(from, _) if from == sail => none
        :renumber(from, to) if to == sail => before.entry(from)
        else => before.entry(sail)
      }
    }
}

// **Flags and penalties.** What each start has after a command that's accepted.
spec fn changes_only_its_flags(command: Command, before: Order, after: Order) -> Bool {
  after.every_namesake(before, (was, start) => {
    start.flag == flag_after(command, was) and every sail: Sail {
      start.penalties_of(sail) == penalties_after(command, was, sail)
    }
  })
}

spec fn flag_after(command: Command, was: Start) -> Flag {
  match command {
    :set_flag(name, flag) if name == was.name => flag
    :cancel(name) if name == was.name => :p
    else => was.flag
  }
}

spec fn penalties_after(command: Command, was: Start, sail: Sail) -> [Gun] {
  match command {
    :penalize(name, sails) if name == was.name and sails.has(sail) => was.penalties_if_named(sail)
    :pardon(name, sails) if name == was.name and sails.has(sail) => was.penalties_if_pardoned(sail)
    :renumber(from, to) => was.penalties_if_renumbered(sail, from, to)
    :general_recall(name) if name == was.name => was.penalties_if_restarted(sail)
    :cancel(name) if name == was.name => []
    else => was.penalties_of(sail)
  }
}

// **A black flag lasts** until that boat is pardoned, or the start is called off, whatever her
// number is by then.
pub spec fn keeps_black_flags(command: Command, before: Order, after: Order) -> Bool {
  after.every_namesake(before, (was, start) => every sail: Sail {
    is_pardoned = command is :pardon(name, sails) and name == was.name and sails.has(sail)
    if was.is_black_flagged(sail) and not is_pardoned and start.stage is not :cancelled {
      start.is_black_flagged(
        if command is :renumber(from, to) and from == sail { to } else { sail }
      )
    }
  })
}

proof fn black_flags_last(command: Command, before: Order, advanced: Order, after: Order) {
  require advanced.carries_flags_from(before) and changes_only_its_flags(command, advanced, after)
  require if command is :cancel(name) {
    not after.any_start(start => start.name == name and start.stage is not :cancelled)
  }

  require if command is :renumber(_, to) { not advanced.has_record_of(to) }

  claim keeps_black_flags(command, before, after)

  prove keeps_black_flags(command, advanced, after)
}

proof fn penalties_go_with_her(before: Order, after: Order, from: Sail, to: Sail) {
  require after.has_renumbered(before, from, to)

  claim changes_only_its_flags(:renumber(from, to), before, after)
}

// **Effects.** What a command that's accepted has done to the order.
spec fn is_carried_out(command: Command, state: State, after: Order) -> Bool {
  before = state.order
  match command {
    :enter(_, _) | :withdraw(_) | :set_sequence(_) => identical(after, before)
    :renumber(from, to) => after.has_renumbered(before, from, to)
    :set_gap(gap) => after.gap == gap
    :schedule(name, _, fleets) => is_scheduled(after, name, fleets, state.sequence)
    :postpone(name) => any start in after.waiting {
      start.name == name and start.stage is :postponed
    }
    :resume => every start in after.waiting { start.stage is not :postponed }
    :delay(name, _) => any start in after.waiting {
      start.name == name
        and any was in before.waiting { was.name == name and was.time < start.time }
    }
    :set_flag(name, flag) => any start in after.waiting {
      start.name == name and any was in before.waiting {
        was.stage is :scheduled | :warning | :postponed and identical(start, Start { ..was, flag })
      }
    }
    :recall(name, sails) => sets_recalls(before, after, name, sails, true)
    :clear(name, sails) => sets_recalls(before, after, name, sails, false)
    :penalize(_, _) | :pardon(_, _) => after.differs_only_in_penalties(before)
    :general_recall(name) => after.waiting.size == before.waiting.size + 1
      and every i in 0..before.waiting.size { identical(after.waiting[i], before.waiting[i]) }
      and any was in before.past {
        was.name == name and is_same_start(after.waiting[before.waiting.size], was)
      }
      and keeps_others(before.past, after.past, name)
    :cancel(name) => any start in after.past { start.name == name and start.stage is :cancelled }
    :close(name) => not after.is_past(name) and keeps_others(before.past, after.past, name)
  }
}

spec fn is_scheduled(order: Order, name: Name, fleets: [Fleet], sequence: Sequence) -> Bool {
  any start in order.waiting {
    start.name == name
      and start.sequence == sequence
      and start.is_plain()
      and every fleet: Fleet { start.fleets.has(fleet) == fleets.has(fleet) }
  }
}

// Whether a command has to be accepted or refused. It's none for an ENTER that might not fit.
spec fn is_allowed(command: Command, state: State, now: Time) -> Bool? {
  order = state.order
  match command {
    :set_gap(_) | :set_sequence(_) => true
    :enter(_, sails) => if state.free_entries() >= sails.size { true } else { none }
    :withdraw(sail) => state.entry(sail) is not none
    :renumber(from, to) =>
      state.entry(from) is not none and state.entry(to) is none and not order.has_record_of(to)
    :schedule(name, when, fleets) => may_schedule(state, name, when, fleets, now)
    :postpone(name) => order.is_waiting(name)
    :delay(name, when) => when.is_in_reach(now) and any start in order.waiting {
      start.name == name and start.stage is not :postponed and start.time < when.seconds(now)
    }
    :resume => any start in order.waiting { start.stage is :postponed }
    :set_flag(name, _) => order.may_set_flag(name)
    :recall(name, sails) => every sail in sails { may_recall(state, name, sail) }
    :clear(name, sails) => every sail in sails { order.is_recalled(name, sail) }
    :penalize(name, sails) => every sail in sails { may_penalize(state, name, sail) }
    :pardon(name, sails) => every sail in sails { order.is_penalized(name, sail) }
    :general_recall(name) => order.has_gone(name)
    :cancel(name) => order.is_waiting(name) or order.is_past(name)
    :close(name) => order.is_past(name)
  }
}

spec fn may_schedule(state: State, name: Name, when: When?, fleets: [Fleet], now: Time) -> Bool {
  Set.of(fleets).size <= max_fleets_in_start
    and every fleet in fleets { state.has_fleet(fleet) }
    and (if when is some(wanted) { wanted.is_in_reach(now) })
    and state.order.can_add(name, fleets)
}

// A boat can only be recalled to a start that has gone, and that her fleet was in.
spec fn may_recall(state: State, name: Name, sail: Sail) -> Bool {
  state.entry(sail) is some(fleet) and any start in state.order.past {
    start.name == name and start.may_recall(sail) and start.fleets.has(fleet)
  }
}

spec fn may_penalize(state: State, name: Name, sail: Sail) -> Bool {
  is_in_start(state, name, sail) and state.order.may_penalize(name, sail)
}

spec fn is_in_start(state: State, name: Name, sail: Sail) -> Bool {
  state.entry(sail) is some(fleet)
    and state.order.any_start(start => start.name == name and start.fleets.has(fleet))
}

// These boats' recalls to this start have been given or ended, and no others.
spec fn sets_recalls(before: Order, after: Order, name: Name, sails: [Sail], to: Bool) -> Bool {
  every start: Name {
    every sail: Sail {
      after.is_recalled(start, sail)
        == if start == name and sails.has(sail) { to } else { before.is_recalled(start, sail) }
    }
  }
}
