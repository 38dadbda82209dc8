// All that the broker saves.
import server/saved_state
import server/store
import ./names { Fleet, Sail }
import ./order { Order }
import ./refusal { Refusal }
import ./signals { Signal }
import ./starts { Sequence }

const max_boats = 10_000

data Boat { fleet: Fleet }

data BoatIndexes { fleet: store.Index<Fleet> }

BoatIndexes is store.Indexes<Sail, Boat> {
  fn add_keys(edit self, _sail: Sail, boat: Boat) { @fleet.add(boat.fleet) }
}

pub type State {
  boats: store.Table<Sail, Boat, store.InMemory, BoatIndexes> = store.Table(max_rows: max_boats),
  pub order: Order = Order(),
  pub sequence: Sequence = Sequence {},  // for the starts that are scheduled from now on
}

pub State is store.Tables

pub State is saved_state.Stored {
  fn rules(_before: State, _after: State, edit _tx: saved_state.Tx) {}
}

pub const database = saved_state.Database<State>.new()

pub fn State.new() -> State { State {} }

// Returns none if the boat isn't entered.
pub fn State.signals_for(self, sail: Sail) -> List<Signal>? {
  signals.in_force(@order, sail, try @fleet_of(sail))
}

pub fn State.fleet_of(self, sail: Sail) -> Fleet? { @boats.get(sail)?.fleet }

pub fn State.has_fleet(self, fleet: Fleet) -> Bool { @boats.count_by(it => it.fleet, fleet) > 0 }

// Enters a boat in a fleet, or moves her there from another.
pub fn State.enter(edit self, sail: Sail, fleet: Fleet) {
  if @boats.size() >= max_boats and not @boats.has(sail) { fail Refusal.too_many_boats }
  @boats.put(sail, Boat { fleet })
}

pub fn State.withdraw(edit self, sail: Sail) {
  if not @boats.has(sail) { fail Refusal.unknown_boat(sail) }
  @boats.remove(sail)
}
