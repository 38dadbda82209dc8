// All that the broker saves.
import server/saved_state
import server/store
import ./changes
import ./names { Fleet, Sail }
import ./order { Order }
import ./refusal { Refusal }
import ./signals { Signal }
import ./starts { Sequence }

const max_boats = 10_000

data Boat { fleet: Fleet }

data BoatIndexes { fleet: store.Index<Fleet> }

BoatIndexes is store.Indexes<Sail, Boat> {
  fn add_keys(edit self, _sail: Sail, boat: Boat) { @fleet.add(boat.fleet) }
}

pub type State {
  boats: store.Table<Sail, Boat, store.InMemory, BoatIndexes> = store.Table(max_rows: max_boats),
  pub order: Order = Order(),
  pub sequence: Sequence = Sequence {},  // for the starts that are scheduled from now on
}

pub State is store.Tables

pub State is saved_state.Stored {
  // This is proved for every change that the program can make, and costs nothing when it runs. Only
  // the timekeeper may set `skips_proof`, to take back a save that nobody has seen.
  fn rules(before: State, after: State, edit tx: saved_state.Tx) {
    proved require changes.keep_rules(before.order, after.order, tx.now.seconds())
      or (tx.skips_proof and changes.undoes_no_command(before.order, after.order, tx.now.seconds()))
  }
}

pub const database = saved_state.Database<State>.new()

pub fn State.new() -> State {
  claim result.order.has_each_fleet_once()

  State {}
}

// Returns none if the boat isn't entered.
pub fn State.signals_for(self, sail: Sail) -> List<Signal>? {
  // **Her own fleet.** Her signals are those of the fleet that she's entered in now.
  claim match (result, @entry(sail)) {
    (some(given), some(fleet)) => every signal: Signal {
      given.has(signal) == signals.is_in_force(signal, @order, sail, fleet)
    }
    (none, none) => true
    else => false
  }

  signals.in_force(@order, sail, try @fleet_of(sail))
}

pub fn State.fleet_of(self, sail: Sail) -> Fleet? {
  claim result == @entry(sail)

  @boats.get(sail)?.fleet
}

// The fleet that a boat is entered in.
pub spec fn State.entry(self, sail: Sail) -> Fleet? { @boats.row(sail)?.fleet }

pub spec fn State.free_entries(self) -> Int { max_boats - @boats.size() }

pub fn State.has_fleet(self, fleet: Fleet) -> Bool { @boats.count_by(it => it.fleet, fleet) > 0 }

// Enters a boat in a fleet, or moves her there from another.
pub fn State.enter(edit self, sail: Sail, fleet: Fleet) {
  claim succeeds == ((old self).entry(sail) is not none or (old self).free_entries() > 0)
  claim @free_entries() >= (old self).free_entries() - 1
  claim every other: Sail {
    @entry(other) == if succeeds and other == sail { some(fleet) } else { (old self).entry(other) }
  }

  if @boats.size() >= max_boats and not @boats.has(sail) { fail Refusal.too_many_boats }
  @boats.put(sail, Boat { fleet })
}

pub fn State.withdraw(edit self, sail: Sail) {
  claim succeeds == ((old self).entry(sail) is not none)
  claim every other: Sail {
    @entry(other) == if other == sail { none } else { (old self).entry(other) }
  }

  if not @boats.has(sail) { fail Refusal.unknown_boat(sail) }
  @boats.remove(sail)
}

// Gives an entered boat another sail number. She keeps her fleet, her penalties and her recalls.
pub fn State.renumber(edit self, from: Sail, to: Sail) {
  spec before = old self
  claim succeeds
    == (before.entry(from) is not none
      and before.entry(to) is none
      and not before.order.has_record_of(to))
  claim if succeeds {
    @order.has_renumbered(before.order, from, to)
  } else {
    identical(@order, before.order)
  }

  // **Her entry** is under just the new number, in the same fleet, and nobody else's changes.
  claim if succeeds {
    @entry(to) == before.entry(from)
      and @entry(from) is none
      and @free_entries() == before.free_entries()
  }

  claim every other: Sail {
    other == from or other == to or @entry(other) == before.entry(other)
  }

  // **No harm.** She has just the signals that she had, and so does every other boat.
  claim if succeeds { has_signals_of(@order, to, before.order, from) }
  claim every other: Sail {
    other == from or other == to or has_signals_of(@order, other, before.order, other)
  }

  fleet = @fleet_of(from) else fail Refusal.unknown_boat(from)
  if @boats.has(to) { fail Refusal.boat_exists(to) }
  @order.renumber(from, to)
  @boats.remove(from)
  @boats.put(to, Boat { fleet })
}

// Whichever fleet she's in, this boat has the signals that the number `was` had in `before`.
spec fn has_signals_of(order: Order, sail: Sail, before: Order, was: Sail) -> Bool {
  every fleet: Fleet {
    every signal: Signal {
      signals.is_in_force(signal, order, sail, fleet)
        == signals.is_in_force(signal, before, was, fleet)
    }
  }
}
