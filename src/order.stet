// The order of starts. No other module can write its fields, and nothing here waits or reads a
// clock.
import server/store
import ./names { Name }
import ./refusal { Refusal }
import ./starts { Start }
import ./times { Seconds, Time }

const max_starts = 200

pub type Order {
  pub readonly gap: Seconds = 300,
  pub readonly waiting: List<Start> = [],  // the starts that are still to go, earliest first
}
  // **The gap.** No two waiting starts are closer than the gap.
  // allow(slow-guard): there are at most `max_starts`.
  claim every j in 0..@waiting.size {
    every i in 0..j { @waiting[j].time - @waiting[i].time >= @gap }
  }

pub Order is store.Row

pub fn Order.new() -> Order { Order {} }

pub fn Order.start(self, name: Name) -> read Start {
  @waiting.first_where(start => start.name == name) else fail Refusal.unknown_start(name)
}

// A wider gap delays the starts that it has to. A narrower one moves none.
pub fn Order.set_gap(edit self, gap: Seconds, now: Time) {
  claim @gap == gap

  space_out(edit @waiting, gap, now)
  @gap = gap
}

// Adds a start at its own time, or as soon after it as its countdown and the gap allow. The starts
// behind it are delayed if they have to be.
pub fn Order.schedule(edit self, take start: Start, now: Time) {
  @check_can_add(start)
  start.move_to(start.time, now)
  place = @waiting.find_where(other => other.time > start.time) else @waiting.size
  @waiting.insert(place, start)
  space_out(edit @waiting, @gap, now)
}

// The earliest time that's behind every waiting start.
pub fn Order.back(self, now: Time) -> Time { max(@waiting.last()?.time else now, now) }

fn Order.check_can_add(self, start: Start) {
  if @waiting.size >= max_starts { fail Refusal.too_many_starts }
  for other in @waiting {
    if other.name == start.name { fail Refusal.start_exists(start.name) }
    if start.fleets.first_where(fleet => other.fleets.has(fleet)) is some(fleet) {
      fail Refusal.fleet_busy(fleet)
    }
  }
}

// Delays each start that's too close to the one ahead of it. Every change to the order ends with
// this.
fn space_out(edit starts: List<Start>, gap: Seconds, now: Time) {
  claim every j in 0..starts.size {
    every i in 0..j { starts[j].time - starts[i].time >= gap }
  }

  var earliest = 0
  for at in 0..starts.size {
    invariant every i in 0..at { starts[i].time + gap <= earliest }
    invariant every j in 0..at {
      every i in 0..j { starts[j].time - starts[i].time >= gap }
    }

    if starts[at].time < earliest { starts[at].move_to(earliest, now) }
    earliest = starts[at].time + gap
  }
}
