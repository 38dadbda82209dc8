// What can befall the broker in a scene.
import server/scenarios { main_host, move_clock, set_disk_fault, start, wait }
import ./clients { sign_in_again }

pub type Outage = stall | full_disk | failing_disk | slow_disk | clock_jump

pub type Tenths = Int where 1 <= it <= 90  // of a second

pub fn suffer(outage: Outage, length: Duration) {
  match outage {
    :stall => main_host().pause(length)
    :full_disk => set_disk_fault(:full, optional: true)
    :failing_disk => set_disk_fault(:error, optional: true)
    :slow_disk => set_disk_fault(:slow(length), optional: true)
    :clock_jump => move_clock(length)
  }

  wait(length)
  set_disk_fault(:ok)
}

// Starts the broker again, with the committee signed in. GBR1 and NZL7 have to subscribe afresh.
pub fn start_again() {
  for connection in ["GBR1", "NZL7"] { scenarios.close(connection) }
  start([])
  sign_in_again()
}
