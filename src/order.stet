// The order of starts. No other module can write its fields, and nothing here waits or reads a
// clock.
import server/store
import ./names { Name }
import ./refusal { Refusal }
import ./starts { Start }
import ./times { Seconds, Time }

const max_starts = 200

pub type Order {
  pub readonly gap: Seconds = 300,
  pub readonly waiting: List<Start> = [],  // the starts that are still to go, earliest first
  pub readonly past: List<Start> = [],     // those that have gone, until the committee closes them
  pub readonly last_gun: Time? = none,     // the time of the latest start that went
}
  claim every start in @waiting { start.stage is not :started }
  claim every start in @past { start.stage is :started }

  // **The gap.** No two waiting starts are closer than the gap.
  // allow(slow-guard): there are at most `max_starts`.
  claim every j in 0..@waiting.size {
    every i in 0..j { @waiting[j].time - @waiting[i].time >= @gap }
  }

  // Nor is one closer than that to the last gun.
  claim if @last_gun is some(gun) {
    every start in @waiting { start.time - gun >= @gap }
  }

pub Order is store.Row

pub fn Order.new() -> Order { Order {} }

pub fn Order.start(self, name: Name) -> read Start {
  @waiting.first_where(start => start.name == name)
    else @past.first_where(start => start.name == name)
    else fail Refusal.unknown_start(name)
}

// When the next signal of any countdown is due.
pub fn Order.next_due(self) -> Int? { @waiting.filter_map(start => start.next_due()).min() }

// Gives the signals that are due.
pub fn Order.advance(edit self, now: Time) {
  guns = @waiting.find_where(start => not start.is_gun_due(now)) else @waiting.size
  for start in @waiting[..guns] {
    @past.push(Start { ..start, stage: :started })
    @last_gun = start.time
  }

  @waiting.remove_range(0, guns)
  for edit start in @waiting { start.count_down(now) }
}

// Ends a start's signals, and frees its name and its fleets for another race.
pub fn Order.close(edit self, name: Name) { _ = @past.remove(@find_past(name)) }

fn Order.find_past(self, name: Name) -> Size {
  @past.find_where(start => start.name == name) else fail @wrong_stage(name)
}

fn Order.wrong_stage(self, name: Name) -> Refusal { :wrong_stage(@start(name).stage) }

// A wider gap delays the starts that it has to. A narrower one moves none.
pub fn Order.set_gap(edit self, gap: Seconds, now: Time) {
  claim @gap == gap

  space_out(edit @waiting, @last_gun, gap, now)
  @gap = gap
}

// Adds a start at its own time, or as soon after it as its countdown and the gap allow. The starts
// behind it are delayed if they have to be.
pub fn Order.schedule(edit self, take start: Start, now: Time) {
  @check_can_add(start)
  start.move_to(start.time, now)
  place = @waiting.find_where(other => other.time > start.time) else @waiting.size
  @waiting.insert(place, start)
  space_out(edit @waiting, @last_gun, @gap, now)
}

// The earliest time that's behind every waiting start.
pub fn Order.back(self, now: Time) -> Time { max(@waiting.last()?.time else now, now) }

fn Order.check_can_add(self, start: Start) {
  if @waiting.size + @past.size >= max_starts { fail Refusal.too_many_starts }
  for other in @waiting + @past {
    if other.name == start.name { fail Refusal.start_exists(start.name) }
    if start.fleets.first_where(fleet => other.fleets.has(fleet)) is some(fleet) {
      fail Refusal.fleet_busy(fleet)
    }
  }
}

// Delays each start that's too close to the one ahead of it. Every change to the order ends with
// this.
fn space_out(edit starts: List<Start>, last_gun: Time?, gap: Seconds, now: Time) {
  claim starts.size == old starts.size
  claim every i in 0..starts.size { starts[i] == old starts[i] or starts[i].stage is :scheduled }
  claim if last_gun is some(gun) {
    every start in starts { start.time - gun >= gap }
  }

  claim every j in 0..starts.size {
    every i in 0..j { starts[j].time - starts[i].time >= gap }
  }

  var earliest = if last_gun is some(gun) { gun + gap } else { 0 }
  for at in 0..starts.size {
    invariant every i in 0..at { starts[i].time + gap <= earliest }
    invariant every j in 0..at {
      every i in 0..j { starts[j].time - starts[i].time >= gap }
    }

    if starts[at].time < earliest { starts[at].move_to(earliest, now) }
    earliest = starts[at].time + gap
  }
}
