// Times on the race course, which are whole seconds.
import time
import ./refusal { Refusal }

const max_seconds_ahead = 366 * 86_400

// Seconds since 1970 in UTC, up to the end of the year 9999.
pub type Time = Int where 0 <= it <= 253_402_300_799

// From a second to a day.
pub type Seconds = Int where 1 <= it <= 86_400

// A time as the committee wrote it.
pub type When = at(Moment) | seconds_from_now(u32)

pub fn of(moment: Moment) -> Time {
  Time.of(moment.seconds()) else panic("the machine's clock is between 1970 and 9999")
}

pub fn format(at: Time) -> Text { "{time.Timestamp.of(Moment.from_seconds(at))}" }

// Reads an RFC 3339 time, or one such as "+600".
pub fn parse(word: Str) -> When? {
  digits = word.strip_prefix("+") else return :at(try time.parse(word))
  :seconds_from_now(try u32.of(try digits.parse_digits(10)))
}

pub fn When.seconds(self, now: Time) -> Int {
  match self {
    :at(moment) => moment.round_up(1s).seconds()
    :seconds_from_now(count) => now + count
  }
}

pub spec fn When.is_in_reach(self, now: Time) -> Bool {
  0 <= @seconds(now) - now <= max_seconds_ahead
}

pub fn When.resolve(self, now: Time) -> Time {
  claim succeeds == @is_in_reach(now)
  claim if succeeds { result == @seconds(now) }

  seconds = @seconds(now)
  if seconds < now { fail Refusal.in_the_past }
  if seconds > now + max_seconds_ahead { fail Refusal.too_far_ahead }
  Time(seconds)
}
