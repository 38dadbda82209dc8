// The room for boats' connections. Anyone can subscribe, so without a limit of their own, boats
// could take the listener's every slot from the committee.
import ./names { Sail }

const slots_kept_free = 8

pub shared port Harbor = Berths { claim_berth, release }

// A connection holds this for as long as it follows a boat.
pub unique type Berth { number: Int } cleanup Harbor.release(number)

pub type Berths { room: Size, holders: Map<Int, Sail> = Map(), next_number: Int = 0 }
  // **The committee's room.** Boats never hold more connections than they have room for.
  claim @holders.size <= @room
  claim every number: Int { not @holders.has(number) or number < @next_number }
  claim every method { @room == old @room }

// Once three quarters of its slots are taken, the listener turns away an address that holds many.
// The committee may share one with the boats, so they have to stop short of that.
pub fn Berths.new(slots: Size) -> Berths {
  claim result.room == 0 or result.room + slots_kept_free <= slots * 3 / 4

  Berths { room: max(slots * 3 / 4 - slots_kept_free, 0) }
}

// A sail number gets no more once it holds as many as are free. So it can take half of the room at
// most, and a boat with no connection is refused only when there's none.
fn Berths.claim_berth(edit self, sail: Sail) -> Berth? {
  claim if every _, holder in old @holders { holder != sail } {
    (result is not none) == ((old @holders).size < @room)
  }

  claim @holders.size == (old @holders).size + if result is none { 0 } else { 1 }

  if @holders.count((_, holder) => holder == sail) >= @room - @holders.size { return none }
  number = @next_number
  @next_number += 1
  @holders[number] = sail
  Berth { number }
}

fn Berths.release(edit self, number: Int) { @holders.swap_remove(number) }
