// The order of starts. No other module can write its fields, and nothing here waits or reads a
// clock.
part order_gap, order_terms

import server/store
import ./changes {
  is_on_time, keep_rules, keeps_flag_flying, remembers_gun_flag, undoes_no_command,
}
import ./flags { Flag }
import ./names { Fleet, Name, Sail }
import ./refusal { Refusal }
import ./starts { Start }
import ./times { Seconds, Time }
import ./turns

const max_starts = 200
const missed_after_seconds = 3

pub type Order {
  pub readonly gap: Seconds = 300,
  pub readonly waiting: List<Start> = [],  // the starts that are still to go, earliest first
  pub readonly past: List<Start> = [],  // those that went or were cancelled, until they're closed

  // The two times that the gap is kept from, which order_gap.stet explains.
  pub readonly last_gun: Time? = none,
  pub readonly gap_from: Time? = none,
}
  claim every start in @waiting { start.stage is not (:started | :cancelled) }
  claim every start in @past { start.stage is :started | :cancelled }

  // No start goes while one ahead of it is postponed.
  // allow(slow-guard): there are at most `max_starts`.
  claim every j in 0..@waiting.size {
    every i in 0..j {
      @waiting[i].stage is not :postponed or @waiting[j].stage is :postponed
    }
  }

  // **The gap.** No two waiting starts are closer than the gap.
  // allow(slow-guard): there are at most `max_starts`.
  claim every j in 0..@waiting.size {
    every i in 0..j { @waiting[j].time - @waiting[i].time >= @gap }
  }

  // Nor is one closer than that to the last gun.
  claim if @last_gun is some(gun) {
    every start in @waiting { start.time - gun >= @gap }
  }

  // Nor does a countdown run to a time that's closer than that to when the gun really went.
  claim if @gap_from is some(gun) {
    every start in @waiting { start.stage is :postponed or start.time - gun >= @gap }
  }

  // No two starts have the same name.
  claim has_unique_names(@waiting) and has_unique_names(@past)

  // allow(slow-guard): there are at most `max_starts`.
  claim every start in @waiting {
    every other in @past { start.name != other.name }
  }

  // **Recalls.** Only a start that has gone has individual recalls, and only one whose countdown is
  // still to begin has a general recall.
  claim every start in @waiting { start.recalled.is_empty() }
  claim every start in @waiting {
    not start.has_general_recall or start.stage is :scheduled | :postponed
  }
  claim every start in @past { start.stage is :started or start.recalled.is_empty() }
  claim every start in @past { not start.has_general_recall }

  // The last gun is the latest, so the gap is kept from every start that has gone.
  claim every start in @past {
    start.stage is :cancelled or (@last_gun is some(gun) and start.time <= gun)
  }

  // **Fleets.** A fleet is in one start at a time. This isn't a claim on the value, since the store
  // tests those at each save, and this one makes a save 30 times slower when the order is full.
  claim every method {
    if (old self).has_each_fleet_once() { @has_each_fleet_once() }
  }

  // **Moving.** A waiting start never comes earlier, and if it moves, its countdown is dropped.
  claim every method {
    every before in old @waiting {
      every after in @waiting { after.name != before.name or follows(after, before) }
    }
  }

  // **Turns.** No waiting start ever passes another, and one forgets the time that it asked for
  // just when something other than `schedule` moves it.
  claim every method { keeps_turns(old @waiting, @waiting) }
  claim every method except [schedule] {
    every before in old @waiting {
      every after in @waiting {
        after.name != before.name
          or after.asked_for == if after.time == before.time { before.asked_for } else { none }
      }
    }
  }

  // **Firing.** Only `advance` fires a gun.
  claim every method except [advance, schedule] { @last_gun == old @last_gun }
  claim every method except [count_gap_from, schedule] { @gap_from == old @gap_from }
  claim every method except [advance] {
    every start in @past {
      start.stage is :cancelled or any before in old @past {
        before.name == start.name and before.time == start.time and before.stage is :started
      }
    }
  }

  // Only `resume` ends a postponement, for a start that stays in the order.
  claim every method except [resume] {
    every before in old @waiting {
      every after in @waiting {
        after.name != before.name or before.stage is not :postponed or after.stage is :postponed
      }
    }
  }

  // **Nothing is lost.** Only its gun or a cancellation takes a start out of those that wait.
  claim every method except [advance, cancel] {
    every before in old @waiting {
      any after in @waiting { is_same_start(after, before) }
    }
  }

  // **Cancelling.** A cancelled start stays cancelled until it's closed.
  claim every method except [close] {
    every before in old @past {
      before.stage is not :cancelled
        or any after in @past { is_same_start(after, before) and after.stage is :cancelled }
    }
  }

  // Only these give a start a time, and each of them claims that it gives notice.
  claim every method except [schedule, delay, resume, general_recall, set_gap] {
    every after in @waiting {
      any before in old @waiting { keeps_time(after, before) }
    }
  }

  // Only `recall` recalls a boat, and only `clear` ends that while her start's gun stands.
  // `renumber` moves it with her.
  claim every method except [recall, clear, renumber] {
    every start in @past {
      start.stage is :cancelled or every sail: Sail {
        start.recalled.has(sail) == (old self).is_recalled(start.name, sail)
      }
    }
  }

  // A general recall ends only with its new countdown, and a countdown that isn't stopped or moved
  // has no signal given or taken back by anything but the clock.
  claim every method except [advance] {
    every before in old @waiting {
      every after in @waiting { after.name != before.name or keeps_signals(after, before) }
    }
  }

  // Only these touch a start that went or was cancelled, and each claims what it leaves alone.
  claim every method except [
    advance,
    general_recall,
    recall,
    clear,
    penalize,
    pardon,
    renumber,
    cancel,
    close,
  ] { identical(@past, old @past) }

  // **Flags and penalties.** Only these change any, and each claims how.
  claim every method except [set_flag, penalize, pardon, renumber, general_recall, cancel] {
    @every_namesake(old self, (was, start) => keeps_flags(start, was))
  }
  claim every method {
    keeps_flag_flying(old self, self) and remembers_gun_flag(old self, self)
  }

  // Only `set_gap` changes the gap.
  claim every method except [set_gap] { @gap == old @gap }

pub Order is store.Row

fn has_unique_names(starts: [Start]) -> Bool {
  every j in 0..starts.size {
    every i in 0..j { starts[i].name != starts[j].name }
  }
}

pub fn Order.new() -> Order {
  claim result.has_each_fleet_once()

  Order {}
}

pub fn Order.is_empty(self) -> Bool { @waiting.is_empty() and @past.is_empty() }

pub fn Order.start(self, name: Name) -> read Start {
  @waiting.first_where(start => start.name == name)
    else @past.first_where(start => start.name == name)
    else fail Refusal.unknown_start(name)
}

// When the next signal of any countdown is due.
pub fn Order.next_due(self) -> Int? {
  // So a timekeeper who waits until then misses no signal, and finds one to give.
  claim every now: Time {
    (result is some(due) and due <= now) == any start in @waiting { start.is_owed_signal(now) }
  }

  @waiting.filter_map(start => start.next_due()).min()
}

// Whether the next start has to have its gun now, or has missed it.
pub fn Order.has_due_gun(self, now: Time) -> Bool {
  claim result == any start in @waiting { start.stage is not :postponed and start.time <= now }

  @waiting.first() is some(next) and next.is_gun_due(now)
}

// The next start, if it's too late for its gun. One that's late by the gap would meet the next.
pub fn Order.missed_start(self, now: Time) -> Name? {
  next = try @waiting.first()
  is_missed = next.is_gun_due(now) and now - next.time >= min(missed_after_seconds, @gap)
  if is_missed { next.name } else { none }
}

// Whether this is the earlier order with nothing but more of its countdowns' signals, or its next
// gun. No command that changes an order passes for that.
pub fn Order.is_counted_down_from(self, earlier: Order) -> Bool {
  guns = @past.size - earlier.past.size
  @gap == earlier.gap
    and @gap_from == earlier.gap_from
    and (guns == 1 or (guns == 0 and @last_gun == earlier.last_gun))
    and @waiting.size + guns == earlier.waiting.size
    and every i in 0..earlier.past.size { @past[i] == earlier.past[i] }
    and every i in 0..guns {
      @past[earlier.past.size + i].is_counted_down_from(earlier.waiting[i])
    }
    and every i in 0..@waiting.size { @waiting[i].is_counted_down_from(earlier.waiting[guns + i]) }
}

// Gives the signals that are due. If a gun was missed, it postpones every start instead.
pub fn Order.advance(edit self, now: Time) {
  spec earlier = (old @past).size
  spec waited = old @waiting
  claim @past.size >= earlier and @past.size + @waiting.size == earlier + waited.size
  claim every i in 0..earlier { identical(@past[i], (old @past)[i]) }

  // **Guns.** The next start has its gun exactly when it's on time.
  spec fires = waited.first() is some(next) and is_on_time(next, old @gap, now)
  claim @past.size - earlier == if fires { 1 } else { 0 }
  claim every i in 0..@past.size - earlier {
    is_same_start(@past[earlier + i], waited[i])
      and @past[earlier + i].stage is :started
      and @past[earlier + i].time == waited[i].time
  }

  // The others go on waiting, in the same order and for the same times. After a missed gun, each is
  // postponed and nothing else about it changes. Otherwise each gets any signal that it's owed.
  spec is_missed = (old self).has_due_gun(now) and not fires
  claim every i in 0..@waiting.size {
    if is_missed {
      identical(@waiting[i], Start { ..waited[i], stage: :postponed })
    } else {
      counts_down(@waiting[i], waited[@past.size - earlier + i], now)
    }
  }

  claim keep_rules(old self, self, now) and undoes_no_command(old self, self, now)
  claim @carries_flags_from(old self)

  // No gun is left overdue, and the gap is kept only from one that fired.
  claim every start in @waiting { start.stage is :postponed or start.time > now }
  claim @last_gun == if @past.size == earlier { old @last_gun } else { @past.last()?.time }

  if @missed_start(now) is not none {
    for edit start in @waiting { start.stage = :postponed }
    return
  }

  if @has_due_gun(now) {
    start = @waiting.remove(0)
    @past.push(start.afresh(:started))
    @last_gun = start.time
  }

  for edit start in @waiting { start.count_down(now) }
}

// Stops this start's countdown, and those of all the starts behind it, until `resume`.
pub fn Order.postpone(edit self, name: Name) {
  claim succeeds == (old self).is_waiting(name)
  claim every start in @waiting { start.name != name or start.stage is :postponed }

  // Those that are ahead of it run on.
  spec ahead = (old @waiting).find_where(start => start.name == name) else (old @waiting).size
  claim @waiting.size == (old @waiting).size
  claim every i in 0..ahead { identical(@waiting[i], (old @waiting)[i]) }

  place = @find_waiting(name)
  for edit start in @waiting[place..] { start.stage = :postponed }
}

// Gives every postponed start a time again, which is no earlier than the one that it had.
pub fn Order.resume(edit self, now: Time) {
  claim succeeds == any start in old @waiting { start.stage is :postponed }
  claim every start in @waiting { start.stage is not :postponed }
  claim gives_notice(old @waiting, @waiting, now)

  if not @waiting.any(start => start.stage is :postponed) { fail Refusal.nothing_postponed }
  times_before = @waiting.map(start => start.time)
  for edit start in @waiting {
    if start.stage is :postponed {
      start.stage = :scheduled
      start.move_to(start.time, now)
    }
  }

  space_out(edit @waiting, @last_gun, @gap_from, @gap, now)
  turns.end_if_moved(edit @waiting, times_before)
}

// Postpones a start to a set time. It keeps its place, so it may delay the starts behind it.
pub fn Order.delay(edit self, name: Name, time: Time, now: Time) {
  claim succeeds == any start in old @waiting {
    start.name == name and start.stage is not :postponed and start.time < time
  }

  claim if succeeds {
    every start in @waiting { start.name != name or start.time >= time }
  }

  claim gives_notice(old @waiting, @waiting, now)

  place = @find_waiting(name)
  if @waiting[place].stage is :postponed { fail Refusal.wrong_stage(:postponed) }
  if time <= @waiting[place].time { fail Refusal.not_later }
  times_before = @waiting.map(start => start.time)
  @waiting[place].move_to(time, now)

  // This shortens the proofs that compare a start with what it was.
  prove every before in old @waiting {
    every after in @waiting {
      after.name != before.name or (follows(after, before) and keeps_signals(after, before))
    }
  }

  space_out(edit @waiting, @last_gun, @gap_from, @gap, now)
  turns.end_if_moved(edit @waiting, times_before)
}

// Boats commit themselves at the preparatory signal, so a running countdown's flag is then fixed.
pub fn Order.set_flag(edit self, name: Name, flag: Flag) {
  claim succeeds == (old self).may_set_flag(name)
  claim @waiting.size == (old @waiting).size
  claim every i in 0..@waiting.size {
    was = (old @waiting)[i]
    identical(@waiting[i], if succeeds and was.name == name { Start { ..was, flag } } else { was })
  }

  edit start = @waiting[@find_waiting(name)]
  if start.stage is :preparatory | :final { fail Refusal.wrong_stage(start.stage) }
  start.flag = flag
}

// Sends a start that has gone to the back of the order. The other starts keep their times.
pub fn Order.general_recall(edit self, name: Name, now: Time) {
  claim succeeds == (old self).has_gone(name)
  claim if succeeds {
    @waiting.last() is some(last)
      and last.name == name
      and last.has_general_recall
      and any before in old @past { is_same_start(last, before) and last.is_restart_of(before) }
  }

  claim gives_notice(old @waiting, @waiting, now)

  // **The other starts** are just as they were.
  spec ahead = old @waiting
  claim @waiting.size == ahead.size + if succeeds { 1 } else { 0 }
  claim every i in 0..ahead.size { identical(@waiting[i], ahead[i]) }
  claim keeps_others(old @past, @past, name)

  place = @find_started(name)
  times_before = @waiting.map(other => other.time)
  var start = @past.remove(place).sent_back()
  start.move_to(start.time, now)
  @waiting.push(start)
  space_out(edit @waiting, @last_gun, @gap_from, @gap, now)
  turns.end_if_moved(edit @waiting, times_before)
}

pub fn Order.recall(edit self, name: Name, sail: Sail) {
  claim succeeds == any start in old @past { start.name == name and start.may_recall(sail) }
  claim @differs_only_in_recalls(old self)
  claim every start: Name {
    every boat: Sail {
      @is_recalled(start, boat)
        == ((old self).is_recalled(start, boat) or (succeeds and start == name and boat == sail))
    }
  }

  edit start = @past[@find_started(name)]
  if start.flag is :u | :black { fail Refusal.wrong_flag(start.flag) }
  if start.bars(sail) { fail Refusal.barred(sail) }
  start.recalled.add(sail)
}

// Ends the recall of a boat that has come back and started properly.
pub fn Order.clear(edit self, name: Name, sail: Sail) {
  claim succeeds == (old self).is_recalled(name, sail)
  claim @differs_only_in_recalls(old self)
  claim every start: Name {
    every boat: Sail {
      @is_recalled(start, boat)
        == ((old self).is_recalled(start, boat) and not (start == name and boat == sail))
    }
  }

  place = @find_started(name)
  if not @past[place].recalled.swap_remove(sail) { fail Refusal.not_recalled(sail) }
}

// Gives a boat the penalty for being over the line at the start's latest gun.
pub fn Order.penalize(edit self, name: Name, sail: Sail) {
  claim succeeds == (old self).may_penalize(name, sail)
  claim every boat: Sail {
    @may_penalize(name, boat) == (old self).may_penalize(name, boat)
  }

  claim @differs_only_in_penalties(old self)
  claim if succeeds { @has_penalized(old self, name, [sail]) }

  if @waiting.find_where(start => start.name == name) is some(place) {
    @waiting[place].penalize(sail)
  } else {
    @past[@find_past(name)].penalize(sail)
  }
}

// Takes back a boat's latest penalty in this start.
pub fn Order.pardon(edit self, name: Name, sail: Sail) {
  claim succeeds == (old self).is_penalized(name, sail)
  claim @differs_only_in_penalties(old self)
  claim if succeeds { @has_pardoned(old self, name, [sail]) }

  if @waiting.find_where(start => start.name == name) is some(place) {
    @waiting[place].pardon(sail)
  } else {
    @past[@find_past(name)].pardon(sail)
  }
}

// A boat's record goes with her in every start, since she may have been moved out of its fleets.
pub fn Order.renumber(edit self, from: Sail, to: Sail) {
  claim fails == (old self).has_record_of(to)
  claim if succeeds { @has_renumbered(old self, from, to) } else { identical(self, old self) }

  // A withdrawn boat keeps her record, which mustn't be lost or become another's.
  if @waiting.any(start => start.has_record_of(to)) or @past.any(start => start.has_record_of(to)) {
    fail Refusal.boat_exists(to)
  }

  for edit start in @waiting { start.renumber(from, to) }
  for edit start in @past { start.renumber(from, to) }
}

// Calls a start off, before or after its gun. The other starts keep their times.
pub fn Order.cancel(edit self, name: Name) {
  claim every start in @waiting { start.name != name }
  claim every start in @past { start.name != name or start.stage is :cancelled }
  claim succeeds == ((old self).is_waiting(name) or (old self).is_past(name))
  claim if succeeds { @is_past(name) }
  claim every start in @past { start.name != name or start.is_plain() }
  claim identical(@waiting, (old @waiting).filter(start => start.name != name))
  claim keeps_others(old @past, @past, name)

  cancelled = @start(name).cancelled()
  @waiting.retain(start => start.name != name)
  @past.retain(start => start.name != name)

  // This shortens the proof that the other starts keep their recalls.
  prove every start in @past {
    any was in old @past { identical(start, was) }
  }

  @past.push(cancelled)
}

// Ends a start's signals, and frees its name and its fleets for another race.
pub fn Order.close(edit self, name: Name) {
  claim succeeds == (old self).is_past(name)
  claim not @is_past(name)
  claim identical(@waiting, old @waiting)
  claim keeps_others(old @past, @past, name)

  _ = @past.remove(@find_past(name))
}

fn Order.find_waiting(self, name: Name) -> Size {
  @waiting.find_where(start => start.name == name) else fail @wrong_stage(name)
}

fn Order.find_started(self, name: Name) -> Size {
  @past.find_where(start => start.name == name and start.stage is :started)
    else fail @wrong_stage(name)
}

fn Order.find_past(self, name: Name) -> Size {
  @past.find_where(start => start.name == name) else fail @wrong_stage(name)
}

fn Order.wrong_stage(self, name: Name) -> Refusal { :wrong_stage(@start(name).stage) }

// Adds a start at its own time, or as soon after it as its countdown, the gap and the starts that
// asked first allow. The starts behind it are delayed if they have to be, but keep their turns.
pub fn Order.schedule(edit self, take start: Start, now: Time) {
  proved require start.recalled.is_empty() and not start.has_general_recall and start.is_plain()
  claim succeeds == (old self).can_add((old start).name, (old start).fleets)
  claim if succeeds {
    any added in @waiting {
      is_same_start(added, old start) and added.is_plain() and added.time >= (old start).time
    }
  }

  claim gives_notice(old @waiting, @waiting, now)

  // **Its turn** is behind every start that asked for its time or an earlier one, and they all
  // remember what they asked for.
  claim if succeeds {
    waits_its_turn(@waiting, (old start).name, (old start).asked_for)
  }

  claim every before in old @waiting {
    every after in @waiting {
      after.name != before.name or after.asked_for == before.asked_for
    }
  }

  // The last gun only moves if the order was empty, and then only back to now.
  claim @last_gun
    == if succeeds and (old self).is_empty() {
      (old @last_gun).map(gun => min(gun, now))
    } else {
      old @last_gun
    }

  // So does `gap_from`, but to the end of this second, since it's rounded up.
  claim @gap_from == old @gap_from
    or (succeeds and (old self).is_empty() and @gap_from is some(gun) and gun == now + 1)
  claim if old @gap_from is some(gun) and gun <= now + 1 { @gap_from == gun }

  // **Racing can go on.** Whatever happened before, a start in an empty order is held back by no
  // more than the gap or its own notice.
  spec rounding = if old @gap_from is some(gun) and gun > now { 1 } else { 0 }
  claim if (old self).is_empty() {
    every added in @waiting {
      added.time <= max((old start).time, now + max(rounding + @gap, added.sequence.notice()))
    }
  }

  @check_can_add(start)
  if @is_empty() { correct_for_fast_clock(edit @last_gun, edit @gap_from, now) }
  start.move_to(start.time, now)
  @waiting.insert(turns.place_for(start, @waiting), start)

  // This shortens the proofs that compare a start with what it was.
  prove every before in old @waiting {
    every after in @waiting { after.name != before.name or identical(after, before) }
  }

  space_out(edit @waiting, @last_gun, @gap_from, @gap, now)
}

// The earliest time that's behind every waiting start.
pub fn Order.back(self, now: Time) -> Time { max(@waiting.last()?.time else now, now) }

fn Order.check_can_add(self, start: Start) {
  claim succeeds == @can_add(start.name, start.fleets)

  if @waiting.size + @past.size >= max_starts { fail Refusal.too_many_starts }
  for other in @waiting + @past {
    if other.name == start.name { fail Refusal.start_exists(start.name) }
    if start.fleets.first_where(fleet => other.fleets.has(fleet)) is some(fleet) {
      fail Refusal.fleet_busy(fleet)
    }
  }
}
