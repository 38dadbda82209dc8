// The race day as boats and officers see it. That's what is saved, except while the timekeeper
// saves signals. A save can take so long that a gun is missed meanwhile, so the board is held as it
// was until the timekeeper has looked at the clock again.
import tasks
import ./state { State, database }

pub shared port Board = Hold { hold, release, held }

pub const released = tasks.Notify.new()

pub type Hold { state: Frozen<State>? = none }

pub fn Hold.new() -> Hold { Hold {} }

fn Hold.hold(edit self, take state: Frozen<State>) { @state = state }

fn Hold.release(edit self) {
  @state = none
  released.wake_all()
}

fn Hold.held(self) -> Frozen<State>? { @state }

pub fn shown() -> Frozen<State> { Board.held() else database.state() }
