// One start, which is shared by one fleet or several, and its countdown.
import ./flags { Flag, Gun }
import ./names { Fleet, Name, Sail }
import ./refusal { Refusal }
import ./times { Seconds, Time }

// The latest signal that a start has had.
pub type Stage = scheduled | warning | preparatory | final | started | postponed | cancelled

pub fn Stage.word(self) -> Text { @name.upper_ascii() }

// How long before the gun each signal comes. The defaults are those of the racing rules (rule 26).
pub data Sequence { warning: Seconds = 300, preparatory: Seconds = 240, final: Seconds = 60 }
  where warning > preparatory > final

// Returns none unless the signals are in order.
pub fn sequence_of(warning: Seconds, preparatory: Seconds, final: Seconds) -> Sequence? {
  if warning > preparatory > final { Sequence { warning, preparatory, final } } else { none }
}

// The least notice of a new time: the whole countdown, after a pause as long as its final part.
pub fn Sequence.notice(self) -> Int { @warning + @final }

pub data Start {
  name: Name,
  fleets: List<Fleet>,
  time: Time,  // While it's postponed, this is the earliest that it can go.
  sequence: Sequence = Sequence {},
  stage: Stage = :scheduled,
  has_general_recall: Bool = false,  // from the recall until the new countdown's first signal
  recalled: Set<Sail> = Set(),       // the boats that started early and haven't come back
  flag: Flag = :p,
  recalled_gun: Gun = Gun { time: 0, flag: :p },  // the latest that had a general recall
  penalties: Map<Sail, List<Gun>> = Map(),  // the guns that each boat was over at, earliest first
  asked_for: Time? = none,  // the time that SCHEDULE named, while its turn lasts (see turns.stet)
}

// The same start at another stage, with no recall of either kind in force.
pub fn Start.afresh(self, stage: Stage) -> Start {
  Start { ..self, stage, has_general_recall: false, recalled: Set() }
}

// The same start called off, which ends its flag and its penalties too.
pub fn Start.cancelled(self) -> Start {
  Start { ..@afresh(:cancelled), flag: :p, penalties: Map() }
}

// A start that has gone, after its general recall. That ends the penalties under U.
pub fn Start.sent_back(self) -> Start {
  claim result.is_restart_of(self) and result.recalled.is_empty()
  claim identical(result, Start {
    ..self,
    stage: :scheduled,
    has_general_recall: true,
    recalled: result.recalled,
    recalled_gun: result.recalled_gun,
    penalties: result.penalties,
  })

  var start = @afresh(:scheduled)
  start.has_general_recall = true
  start.recalled_gun = @fired_gun()
  for _, edit guns in start.penalties { guns.retain(gun => gun.flag is not :u) }
  start
}

// A start that's postponed or cancelled has no time to tell anyone.
pub fn Start.announced_time(self) -> Time? {
  if @stage is :postponed | :cancelled { none } else { @time }
}

// Begins the countdown afresh, unless it's postponed. The new time is `earliest`, unless that's too
// little notice.
pub fn Start.move_to(edit self, earliest: Int, now: Time) {
  @time = Time(max(earliest, now + @sequence.notice()))
  if @stage is not :postponed { @stage = :scheduled }
}

// The stage that a countdown which is running should have reached.
pub spec fn Start.stage_at(self, now: Int) -> Stage {
  if now < @time - @sequence.warning { return :scheduled }
  if now < @time - @sequence.preparatory { return :warning }
  if now < @time - @sequence.final { return :preparatory }
  if now < @time { :final } else { :started }
}

pub spec fn Start.is_owed_signal(self, now: Int) -> Bool {
  @stage is not (:postponed | :cancelled) and Int(@stage) < Int(@stage_at(now))
}

// When the countdown's next signal is due, in seconds since 1970.
pub fn Start.next_due(self) -> Int? {
  match @stage {
    :scheduled => @time - @sequence.warning
    :warning => @time - @sequence.preparatory
    :preparatory => @time - @sequence.final
    :final => @time
    :started | :postponed | :cancelled => none
  }
}

pub fn Start.is_gun_due(self, now: Time) -> Bool { @next_due() is not none and @time <= now }

// Gives the latest signal that's due, short of the gun. One that's been given is never taken back,
// even if the clock is.
pub fn Start.count_down(edit self, now: Time) {
  // **The countdown.** No signal comes before its time.
  claim if old @stage is :postponed { @stage is :postponed }
  claim identical(self, Start {
    ..old self,
    stage: @stage,
    has_general_recall: @has_general_recall,
  })

  claim @stage == old @stage or match @stage {
    :warning => now >= @time - @sequence.warning
    :preparatory => now >= @time - @sequence.preparatory
    :final => now >= @time - @sequence.final
    else => false
  }

  // The one that's due is given, and that ends a general recall.
  spec is_owed = (old self).is_owed_signal(now)
  claim if now < @time {
    @stage == if is_owed { @stage_at(now) } else { old @stage }
  }

  claim @has_general_recall == (old @has_general_recall and not is_owed)

  due = @next_due() else return
  if now < due { return }
  @has_general_recall = false
  left = @time - now
  @stage = if left <= @sequence.final {
    :final
  } else if left <= @sequence.preparatory {
    :preparatory
  } else {
    :warning
  }
}

// Whether this is the earlier start, or that with a later signal of its countdown.
pub fn Start.is_counted_down_from(self, earlier: Start) -> Bool {
  if @stage == earlier.stage { return self == earlier }
  Int(earlier.stage) < Int(@stage) <= Int(Stage.started)
    and self == Start { ..earlier, stage: @stage, has_general_recall: false }
}

// ## Penalties

// The gun of a start that has gone. Its flag can't change until a general recall.
fn Start.fired_gun(self) -> Gun { Gun { time: @time, flag: @flag } }

// The gun that boats can be named for, if there is one.
pub fn Start.latest_gun(self) -> Gun? {
  if @stage is :started { return @fired_gun() }
  if @has_general_recall { @recalled_gun } else { none }
}

pub fn Start.penalties_of(self, sail: Sail) -> [Gun] {
  if @penalties.get(sail) is some(guns) { guns } else { [] }
}

pub fn Start.count_penalties(self, sail: Sail, flag: Flag) -> Size {
  @penalties_of(sail).count(gun => gun.flag == flag)
}

pub fn Start.has_penalty(self, sail: Sail, flag: Flag) -> Bool {
  @penalties_of(sail).any(gun => gun.flag == flag)
}

pub fn Start.bars(self, sail: Sail) -> Bool { @has_penalty(sail, :black) }

pub fn Start.penalize(edit self, sail: Sail) {
  claim succeeds == (old self).may_penalize(sail)
  claim identical(self, Start { ..old self, penalties: @penalties })
  claim every boat: Sail { @may_penalize(boat) == (old self).may_penalize(boat) }
  claim every boat: Sail {
    @penalties_of(boat)
      == if succeeds and boat == sail {
        (old self).penalties_if_named(boat)
      } else {
        (old self).penalties_of(boat)
      }
  }

  gun = @latest_gun() else fail Refusal.wrong_stage(@stage)
  if gun.flag is :p | :i or (gun.flag is :u and @stage is not :started) {
    fail Refusal.wrong_flag(gun.flag)
  }

  if @penalties_of(sail).has(gun) { return }
  if @bars(sail) { fail Refusal.barred(sail) }
  @penalties.get_or_insert(sail, []).push(gun)
}

pub fn Start.pardon(edit self, sail: Sail) {
  claim fails == (old self).penalties_of(sail).is_empty()
  claim identical(self, Start { ..old self, penalties: @penalties })
  claim every boat: Sail {
    @penalties_of(boat)
      == if boat == sail {
        (old self).penalties_if_pardoned(boat)
      } else {
        (old self).penalties_of(boat)
      }
  }

  edit guns = @penalties.get(sail) else fail Refusal.not_penalized(sail)
  _ = guns.pop() else fail Refusal.not_penalized(sail)
  if guns.is_empty() { @penalties.swap_remove(sail) }
}

// A boat's record is her penalties and her individual recall.
pub fn Start.has_record_of(self, sail: Sail) -> Bool {
  @recalled.has(sail) or not @penalties_of(sail).is_empty()
}

// Moves a boat's recall and her penalties to her new sail number.
pub fn Start.renumber(edit self, from: Sail, to: Sail) {
  claim if not (old self).has_record_of(to) { @is_renumbered(old self, from, to) }

  if @recalled.swap_remove(from) { @recalled.add(to) }
  if @penalties.swap_remove(from) is some(guns) { @penalties[to] = guns }
}

// Nobody can come back under U or BLACK, and a boat that's barred isn't in the race.
pub spec fn Start.may_recall(self, sail: Sail) -> Bool {
  @stage is :started and @flag is :p | :i | :z and not @bars(sail)
}

pub spec fn Start.may_penalize(self, sail: Sail) -> Bool {
  gun = @latest_gun() else return false
  (gun.flag is :z | :black or (gun.flag is :u and @stage is :started))
    and (not @bars(sail) or @penalties_of(sail).has(gun))
}

// A boat's penalties once she's been named, which gives her one for the latest gun.
pub spec fn Start.penalties_if_named(self, sail: Sail) -> [Gun] {
  had = @penalties_of(sail)
  if @latest_gun() is some(gun) and not had.has(gun) { had + [gun] } else { had }
}

pub spec fn Start.penalties_if_pardoned(self, sail: Sail) -> [Gun] {
  had = @penalties_of(sail)
  if had.size > 0 { had[..had.size - 1] } else { had }
}

pub spec fn Start.penalties_if_restarted(self, sail: Sail) -> [Gun] {
  @penalties_of(sail).filter(gun => gun.flag is not :u)
}

// The new number has what the old one had, the old one has nothing, and all else is the same.
pub spec fn Start.is_renumbered(self, before: Start, from: Sail, to: Sail) -> Bool {
  identical(self, Start { ..before, recalled: @recalled, penalties: @penalties })
    and every sail: Sail {
      @recalled.has(sail)
        == if sail == to {
          before.recalled.has(from)
        } else {
          sail != from and before.recalled.has(sail)
        }
    }
    and every sail: Sail {
      @penalties_of(sail) == before.penalties_if_renumbered(sail, from, to)
    }
}

pub spec fn Start.penalties_if_renumbered(self, sail: Sail, from: Sail, to: Sail) -> [Gun] {
  if sail == to { @penalties_of(from) } else if sail == from { [] } else { @penalties_of(sail) }
}

pub spec fn Start.is_plain(self) -> Bool { @flag is :p and @penalties.is_empty() }

pub spec fn Start.is_black_flagged(self, sail: Sail) -> Bool {
  @penalties.get(sail) is some(guns) and any gun in guns { gun.flag is :black }
}

// A general recall keeps the flag, remembers the gun, and ends only the penalties under U.
pub spec fn Start.is_restart_of(self, before: Start) -> Bool {
  @flag == before.flag
    and @recalled_gun == before.fired_gun()
    and every sail: Sail { @penalties_of(sail) == before.penalties_if_restarted(sail) }
}
