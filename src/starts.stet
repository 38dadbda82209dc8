// One start, which is shared by one fleet or several.
import ./names { Fleet, Name }
import ./times { Time }

// A five-minute countdown, after a minute to get ready for it.
const notice = 360

pub data Start { name: Name, fleets: List<Fleet>, time: Time }

// Gives the start a new time, which is `earliest` unless that's too soon for a whole countdown.
pub fn Start.move_to(edit self, earliest: Int, now: Time) {
  @time = Time(max(earliest, now + notice))
}
