// Time in a scene, which is told by the minutes of one race day.
import time
import server/scenarios { checkpoint, wait }

pub const date = "2040-06-02"

pub fn clock() -> Moment { Moment.from_ms(checkpoint().at) }

// How long the scene has run, which moving the clock doesn't change.
pub fn steady() -> Duration { Duration.from_ms(checkpoint().since) }

// A minute of the race day, such as "09:10", as the committee writes it.
pub fn at(minute: Str) -> Text { "{date}T{minute}:00Z" }

pub fn moment(minute: Str) -> Moment { time.parse(at(minute)) else panic("it's a time") }

// How long it is until this many seconds past a minute of the race day.
pub fn time_to(minute: Str, seconds: Duration = 0s) -> Duration {
  moment(minute) + seconds - clock()
}

pub fn wait_until(minute: Str, seconds: Duration = 0s) { wait(time_to(minute, seconds)) }

// Waits a moment longer, so that the broker has given any signal that was due then.
pub fn wait_past(minute: Str, seconds: Duration) { wait_until(minute, seconds + 10ms) }
