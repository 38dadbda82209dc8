// All that the broker saves.
import server/saved_state
import server/store
import ./names { Fleet, Sail }
import ./refusal { Refusal }

const max_boats = 10_000

data Boat { fleet: Fleet }

pub type State { boats: store.Table<Sail, Boat> = store.Table(max_rows: max_boats) }

pub State is store.Tables

pub State is saved_state.Stored {
  fn rules(_before: State, _after: State, edit _tx: saved_state.Tx) {}
}

pub const database = saved_state.Database<State>.new()

pub fn State.new() -> State { State {} }

// Enters a boat in a fleet, or moves her there from another.
pub fn State.enter(edit self, sail: Sail, fleet: Fleet) {
  if @boats.size() >= max_boats and not @boats.has(sail) { fail Refusal.too_many_boats }
  @boats.put(sail, Boat { fleet })
}

pub fn State.withdraw(edit self, sail: Sail) {
  if not @boats.has(sail) { fail Refusal.unknown_boat(sail) }
  @boats.remove(sail)
}
