// What any one saved change may do to the order, whoever makes it. These are worded from NOTES.md,
// and name no command. `State.rules` has them proved for every change in the program.
import ./order { Order, follows, gives_notice, is_same_start }
import ./starts { Start }

pub spec fn keep_rules(before: Order, after: Order, now: Int) -> Bool {
  loses_no_start(before, after, now)
    and keeps_cancellations(before, after)
    and brings_none_earlier(before, after)
    and gives_notice(before.waiting, after.waiting, now)
    and fires_only_due_guns(before, after, now)
    and fires_one_gun_at_most(before, after)
    and remembers_last_gun(before, after, now)
    and keeps_flag_flying(before, after)
    and remembers_gun_flag(before, after)
    and (not before.has_each_fleet_once() or after.has_each_fleet_once())
}

// A start that was waiting still is, unless it was cancelled or had its gun.
pub spec fn loses_no_start(before: Order, after: Order, now: Int) -> Bool {
  every was in before.waiting {
    any start in after.waiting { is_same_start(start, was) }
      or any start in after.past { is_same_start(start, was) and start.stage is :cancelled }
      or (is_on_time(was, before.gap, now) and after.last_gun is some(gun) and gun >= was.time)
  }
}

// A cancelled start can only stay so, or be closed.
pub spec fn keeps_cancellations(before: Order, after: Order) -> Bool {
  every was in before.past {
    if was.stage is :cancelled {
      every start in after.waiting { start.name != was.name }
        and every start in after.past { start.name != was.name or start.stage is :cancelled }
    }
  }
}

// No start comes earlier than it was, and one that has gone only waits again after a general
// recall.
pub spec fn brings_none_earlier(before: Order, after: Order) -> Bool {
  every start in after.waiting {
    every was in before.waiting { was.name != start.name or follows(start, was) }
      and every was in before.past {
        was.name != start.name or (start.has_general_recall and start.time > was.time)
      }
  }
}

// A gun is only for a start that was counting down to it, and is neither early nor missed.
pub spec fn fires_only_due_guns(before: Order, after: Order, now: Int) -> Bool {
  every start in after.past {
    start.stage is :cancelled
      or any was in before.past { is_same_gun(start, was) and was.stage is :started }
      or any was in before.waiting { is_same_gun(start, was) and is_on_time(was, before.gap, now) }
  }
}

// The last gun is never forgotten, so the order's own claims keep the next one the gap away. When a
// start is added to an empty order, a gun that's ahead of the clock counts as fired now.
pub spec fn remembers_last_gun(before: Order, after: Order, now: Int) -> Bool {
  if before.is_empty() and not after.is_empty() and before.last_gun is some(gun) and gun > now {
    return after.last_gun is some(counted) and counted == now
  }

  after.last_gun == before.last_gun or any was in before.waiting {
    after.last_gun == was.time and is_on_time(was, before.gap, now)
  }
}

// Two fleets are never sent to the line together.
pub spec fn fires_one_gun_at_most(before: Order, after: Order) -> Bool {
  every one in after.past {
    every other in after.past {
      if is_new_gun(one, before) and is_new_gun(other, before) { one.name == other.name }
    }
  }
}

// From its preparatory signal on, a start's flag only changes if that countdown is stopped.
pub spec fn keeps_flag_flying(before: Order, after: Order) -> Bool {
  after.every_namesake(before, (was, start) => {
    start.flag == was.flag
      or start.stage is :postponed | :cancelled
      or (was.stage is :scheduled | :warning and start.stage is :scheduled | :warning)
  })
}

// The gun that boats can be named for has the flag that flew when it fired.
pub spec fn remembers_gun_flag(before: Order, after: Order) -> Bool {
  after.every_namesake(before, (was, start) => {
    if start.latest_gun() is some(gun) {
      was.latest_gun() == gun or (gun.time == was.time and gun.flag == was.flag)
    }
  })
}

spec fn is_new_gun(start: Start, before: Order) -> Bool {
  start.stage is :started and before.is_waiting(start.name)
}

spec fn is_same_gun(start: Start, was: Start) -> Bool {
  start.name == was.name and start.time == was.time
}

// The start's time has come, and less than 3 seconds and less than the gap have passed since.
pub spec fn is_on_time(start: Start, gap: Int, now: Int) -> Bool {
  start.stage is not :postponed and 0 <= now - start.time < min(3, gap)
}

// **Taking back a gun** can't keep the rules above against the save that it undoes. It keeps this
// one instead: every start is still in its place, as the committee left it, but for its countdown.
pub spec fn undoes_no_command(before: Order, after: Order, now: Int) -> Bool {
  count = before.past.size + before.waiting.size
  is_missed = after.waiting.first() is some(next) and now - next.time >= min(3, after.gap)
  after.gap == before.gap
    and after.gap_from == before.gap_from
    and after.past.size + after.waiting.size == count
    and -1 <= after.past.size - before.past.size <= 1
    and (after.last_gun == before.last_gun
      or not before.past.is_empty()
      or not after.past.is_empty())
    and every i in 0..count {
      listed(before, i) is some(was)
        and listed(after, i) is some(start)
        and is_as_commanded(start, was, is_missed)
    }
}

// The start that ORDER lists in this place.
spec fn listed(order: Order, place: Int) -> Start? {
  order.past.get(place) else order.waiting.get(place - order.past.size)
}

// Only a missed gun postpones it, and only its new countdown ends a general recall.
spec fn is_as_commanded(start: Start, was: Start, is_missed: Bool) -> Bool {
  start == Start { ..was, stage: start.stage, has_general_recall: start.has_general_recall }
    and (start.stage is :cancelled) == (was.stage is :cancelled)
    and (if was.stage is :postponed { start.stage is :postponed })
    and (if start.stage is :postponed { was.stage is :postponed or is_missed })
    and (if was.has_general_recall and start.stage is :scheduled | :postponed {
      start.has_general_recall
    })
}

// What the clock does to the order on the board undoes no command in one that's only run further.
pub proof fn can_take_back(shown: Order, saved: Order, after: Order, now: Int) {
  require saved.is_counted_down_from(shown)
  require undoes_no_command(shown, after, now) and after.past.size >= shown.past.size

  claim undoes_no_command(saved, after, now)

  spec is_missed = after.waiting.first() is some(next) and now - next.time >= min(3, after.gap)
  prove every i in 0..shown.past.size + shown.waiting.size {
    listed(shown, i) is some(first)
      and listed(saved, i) is some(was)
      and is_as_commanded(was, first, false)
      and (if was.has_general_recall { first.has_general_recall })
  }
}

// The rules don't depend on the order of a start's recalls or penalties, which `==` ignores.
pub proof fn equal_orders_agree(one: Order, other: Order, after: Order, now: Int) {
  claim if one == other and keep_rules(one, after, now) { keep_rules(other, after, now) }
}

// A command that keeps the rules on flags also keeps them from before the clock's signals.
pub proof fn flags_outlast_signals(before: Order, advanced: Order, after: Order) {
  require advanced.carries_flags_from(before)

  claim if keeps_flag_flying(advanced, after) { keeps_flag_flying(before, after) }
  claim if remembers_gun_flag(advanced, after) { remembers_gun_flag(before, after) }
}
