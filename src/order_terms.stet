// The terms that claims about the order use. None of this is built into the program.
part of order

pub spec fn Order.has_each_fleet_once(self) -> Bool {
  share_no_fleet(@waiting, @waiting)
    and share_no_fleet(@waiting, @past)
    and share_no_fleet(@past, @past)
}

spec fn share_no_fleet(starts: [Start], others: [Start]) -> Bool {
  every start in starts {
    every other in others {
      start.name == other.name or are_apart(start.fleets, other.fleets)
    }
  }
}

spec fn are_apart(fleets: [Fleet], others: [Fleet]) -> Bool {
  every fleet in fleets { not others.has(fleet) }
}

pub spec fn is_same_start(after: Start, before: Start) -> Bool {
  after.name == before.name and after.fleets == before.fleets and after.sequence == before.sequence
}

// Its countdown hasn't begun, and won't until a pause as long as its final part has passed.
spec fn has_room(start: Start, now: Int) -> Bool {
  start.stage is :scheduled | :postponed
    and start.time - start.sequence.warning >= now + start.sequence.final
}

// **Notice.** A start that's added, moved or resumed has room for its whole countdown.
pub spec fn gives_notice(before: [Start], after: [Start], now: Int) -> Bool {
  every start in after {
    has_room(start, now) or any was in before { keeps_time(start, was) }
  }
}

// Starts that are in both lists go in the same order.
spec fn keeps_turns(before: [Start], after: [Start]) -> Bool {
  every first in before {
    every second in before {
      every one in after {
        every other in after {
          if one.name == first.name and other.name == second.name and first.time < second.time {
            one.time < other.time
          }
        }
      }
    }
  }
}

// The start with this name asked for this time, and none that asked for as early a one is later.
pub spec fn waits_its_turn(starts: [Start], name: Name, asked_for: Time?) -> Bool {
  any start in starts {
    start.name == name and start.asked_for == asked_for and every other in starts {
      if other.asked_for is some(theirs) and asked_for is some(wanted) and theirs <= wanted {
        other.time <= start.time
      }
    }
  }
}

spec fn keeps_time(after: Start, before: Start) -> Bool {
  after.name == before.name
    and after.time == before.time
    and (before.stage is not :postponed or after.stage is :postponed)
}

spec fn keeps_signals(after: Start, before: Start) -> Bool {
  is_interrupted =
    after.time != before.time or before.stage is :postponed or after.stage is :postponed
  after.has_general_recall == before.has_general_recall
    and (is_interrupted or after.stage == before.stage)
}

// The starts that have any other name are the same in both lists.
pub spec fn keeps_others(before: [Start], after: [Start], name: Name) -> Bool {
  every was in before {
    was.name == name or any start in after { identical(start, was) }
  }
    and every start in after {
      start.name == name or any was in before { identical(start, was) }
    }
}

spec fn counts_down(after: Start, before: Start, now: Int) -> Bool {
  identical(after, Start {
    ..before,
    stage: after.stage,
    has_general_recall: after.has_general_recall,
  })
    and after.stage == if before.is_owed_signal(now) { before.stage_at(now) } else { before.stage }
    and after.has_general_recall == (before.has_general_recall and after.stage == before.stage)
}

pub spec fn follows(after: Start, before: Start) -> Bool {
  after.time == before.time or (after.time > before.time and after.stage is :scheduled | :postponed)
}

pub spec fn Order.any_start(self, test: fn(Start) -> Bool) -> Bool {
  any start in @waiting { test(start) } or any start in @past { test(start) }
}

pub spec fn Order.is_waiting(self, name: Name) -> Bool {
  any start in @waiting { start.name == name }
}

pub spec fn Order.is_past(self, name: Name) -> Bool {
  any start in @past { start.name == name }
}

pub spec fn Order.may_set_flag(self, name: Name) -> Bool {
  any start in @waiting {
    start.name == name and start.stage is :scheduled | :warning | :postponed
  }
}

// The start has had its gun, and hasn't been sent back, cancelled or closed since.
pub spec fn Order.has_gone(self, name: Name) -> Bool {
  any start in @past { start.name == name and start.stage is :started }
}

pub spec fn Order.is_recalled(self, name: Name, sail: Sail) -> Bool {
  any start in @past { start.name == name and start.recalled.has(sail) }
}

pub spec fn Order.differs_only_in_recalls(self, other: Order) -> Bool {
  @gap == other.gap
    and @last_gun == other.last_gun
    and identical(@waiting, other.waiting)
    and @past.size == other.past.size
    and every i in 0..@past.size {
      identical(@past[i], Start { ..other.past[i], recalled: @past[i].recalled })
    }
}

pub spec fn Order.differs_only_in_penalties(self, other: Order) -> Bool {
  @gap == other.gap and @last_gun == other.last_gun and @every_place(other, (was, start) => {
    identical(start, Start { ..was, penalties: start.penalties })
  })
}

pub spec fn Order.may_penalize(self, name: Name, sail: Sail) -> Bool {
  @any_start(start => start.name == name and start.may_penalize(sail))
}

pub spec fn Order.is_penalized(self, name: Name, sail: Sail) -> Bool {
  @any_start(start => start.name == name and not start.penalties_of(sail).is_empty())
}

pub spec fn Order.has_penalized(self, before: Order, name: Name, sails: [Sail]) -> Bool {
  @every_place(before, (was, start) => {
    every sail: Sail {
      is_named = was.name == name and sails.has(sail)
      start.penalties_of(sail)
        == if is_named { was.penalties_if_named(sail) } else { was.penalties_of(sail) }
    }
  })
}

pub spec fn Order.has_pardoned(self, before: Order, name: Name, sails: [Sail]) -> Bool {
  @every_place(before, (was, start) => {
    every sail: Sail {
      is_named = was.name == name and sails.has(sail)
      start.penalties_of(sail)
        == if is_named { was.penalties_if_pardoned(sail) } else { was.penalties_of(sail) }
    }
  })
}

pub spec fn Order.has_record_of(self, sail: Sail) -> Bool {
  @any_start(start => start.recalled.has(sail) or not start.penalties_of(sail).is_empty())
}

pub spec fn Order.has_renumbered(self, before: Order, from: Sail, to: Sail) -> Bool {
  @gap == before.gap
    and @last_gun == before.last_gun
    and @every_place(before, (was, start) => start.is_renumbered(was, from, to))
}

// Compares each start with the one that had its name.
pub spec fn Order.every_namesake(self, before: Order, test: fn(Start, Start) -> Bool) -> Bool {
  @every_start(start => before.every_start(was => was.name != start.name or test(was, start)))
}

spec fn Order.every_start(self, test: fn(Start) -> Bool) -> Bool {
  every start in @waiting { test(start) } and every start in @past { test(start) }
}

// Every start is still there, with its flag and its penalties, and no countdown has gone back.
pub spec fn Order.carries_flags_from(self, before: Order) -> Bool {
  before.every_start(was => @any_start(start => {
    start.name == was.name
      and start.time == was.time
      and keeps_flags(start, was)
      and (if start.stage is :scheduled | :warning { was.stage is :scheduled | :warning })
      and (if start.has_general_recall { was.has_general_recall and was.stage is not :started })
  }))
}

pub spec fn keeps_flags(after: Start, before: Start) -> Bool {
  after.flag == before.flag
    and after.recalled_gun == before.recalled_gun
    and identical(after.penalties, before.penalties)
}

// Compares each start with the one that was in its place.
spec fn Order.every_place(self, before: Order, test: fn(Start, Start) -> Bool) -> Bool {
  @waiting.size == before.waiting.size
    and @past.size == before.past.size
    and every i in 0..@waiting.size { test(before.waiting[i], @waiting[i]) }
    and every i in 0..@past.size { test(before.past[i], @past[i]) }
}

pub spec fn Order.can_add(self, name: Name, fleets: [Fleet]) -> Bool {
  @waiting.size + @past.size < max_starts
    and every other in @waiting { other.name != name and are_apart(fleets, other.fleets) }
    and every other in @past { other.name != name and are_apart(fleets, other.fleets) }
}

spec fn is_out_of_place(
  starts: [Start],
  at: Int,
  last_gun: Time?,
  gap_from: Time?,
  gap: Int,
) -> Bool {
  start = starts.get(at) else return false
  ahead = starts.get(at - 1)
    else return (last_gun is some(gun) and start.time - gun < gap)
      or (gap_from is some(went) and start.time - went < gap and start.stage is not :postponed)

  start.time - ahead.time < gap or (ahead.stage is :postponed and start.stage is not :postponed)
}
