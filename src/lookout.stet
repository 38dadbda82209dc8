// Watches for time that mustn't count toward the gap, which is a step of the clock, or a stall
// while a gun is going out. It only works out when the last gun really went. The timekeeper saves
// that.
import tasks
import ./order { Order }
import ./times { Time }

// Shorter steps and stalls go unnoticed.
const min_length = 3s

// The two clocks aren't read at the same instant, so a step may seem this much shorter or longer.
const tolerance = 10ms

// A gun is going out until this many ticks have passed with no boat being sent it.
const tick = 50ms
const quiet_ticks = 4

const gun_released = tasks.Notify.new()

pub shared port Lookout = Reckoning {
  unsaved_gun,
  note_saved,
  note_release,
  note_gun_sent,
  is_gun_going_out,
  note_tick,
}

pub type Reckoning {
  wall: Moment,  // These are the two clocks at the last look.
  steady: MonotonicTime,
  gun: Moment?,  // when the last gun went, by the clock as it's set now
  is_unsaved: Bool,
  ticks_left: Size = 0,
}

// The clock may have been set back while the broker was down, but no gun went later than now.
pub fn Reckoning.new(order: Order) -> Reckoning {
  wall = Clock.now()
  went = [order.last_gun, order.gap_from].filter_map(gun => gun).max()
  Reckoning {
    wall,
    steady: Clock.monotonic(),
    gun: went.map(gun => min(Moment.from_seconds(gun), wall)),
    is_unsaved: order.gap_from is some(gun) and gun > whole_second(wall),
  }
}

// This has a task of its own, since a wait for the disk would look like a stall. Once it's canceled
// the boats have gone, and the ticks run out at once.
pub fn run() {
  while gun_released.wait_until(forever, () => Lookout.is_gun_going_out()) {
    _ = tasks.sleep(tick)
    Lookout.note_tick()
  }
}

fn Reckoning.look(edit self) {
  (wall, steady) = (Clock.now(), Clock.monotonic())
  elapsed = steady - @steady
  step = wall - @wall - elapsed
  @wall = wall
  @steady = steady

  gun = @gun else return
  if @is_gun_going_out() and elapsed >= min_length {
    // Some of its boats may only be getting it now.
    @gun = wall
    @is_unsaved = true
  } else if step.abs() >= min_length - tolerance {
    // A step back counts too, so that a wrong clock holds up no start once it's put right.
    @gun = min(gun + step, wall)
    @is_unsaved = true
  }
}

// Looks at the clocks, and returns when the last gun really went, if the order has yet to be told.
fn Reckoning.unsaved_gun(edit self) -> Time? {
  @look()
  if @is_unsaved { whole_second(try @gun) } else { none }
}

fn Reckoning.note_saved(edit self, saved: Time) {
  if @gun.map(gun => whole_second(gun)) == saved { @is_unsaved = false }
}

fn Reckoning.note_release(edit self, time: Time) {
  @gun = min(Moment.from_seconds(time), @wall)
  @ticks_left = quiet_ticks
  gun_released.wake_all()
}

// A boat that gets her gun long after the others was slow to read, and holds up nobody.
fn Reckoning.note_gun_sent(edit self) {
  if @is_gun_going_out() { @ticks_left = quiet_ticks }
}

fn Reckoning.is_gun_going_out(self) -> Bool { @ticks_left > 0 }

fn Reckoning.note_tick(edit self) {
  @look()
  if @is_gun_going_out() { @ticks_left -= 1 }
}

// Rounds up, so as to keep the whole gap. A clock that's set back to 1970 puts the gun before that.
fn whole_second(gun: Moment) -> Time { times.of(max(gun - tolerance, Moment.epoch()).round_up(1s)) }
