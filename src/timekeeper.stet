// Gives each countdown's signals when they're due. A signal is a change to the store, just as a
// command is, so it comes wholly before a command that would stop it, or not at all. There's no
// timer for each countdown that could be left running.
//
// A save takes time, so `advance` gives a gun in three steps:
// 1. It holds the board, and clients go on seeing the race day as it was.
// 2. It saves the gun. If the gun may not go out by the time that's done, a second save takes it
//    back.
// 3. It releases the board. Only now has the gun fired.
import semaphore
import serving
import tasks
import server/rules
import server/saved_state
import ./board { Board }
import ./changes
import ./lookout { Lookout }
import ./names { Name, Sail }
import ./order { Order }
import ./state { database }
import ./times { Time }

// The wall clock can be set during a wait, so look at it at least this often.
const max_wait = 1s
const retry_delay = 250ms

// A stop waits this long for the disk to take back a gun.
const max_wait_at_stop = 20s

// Whoever changes the race day holds this.
pub shared port ChangeLock = semaphore.Semaphore

pub fn run() {
  while not tasks.is_canceled() and not serving.is_shutting_down() {
    {
      give_due_signals()
      wait_for_next_signal()
    } catch e {
      if tasks.is_canceled() { return }
      Log.line("can't give the signals that are due: {e}")
      _ = tasks.sleep(retry_delay)
    }
  }
}

// Returns early if the order changes.
fn wait_for_next_signal() {
  due = database.state().order.next_due()
  news = database.watch(state => state.order.next_due() != due)
  timeout = due.map(seconds => min(Moment.from_seconds(seconds) - Clock.now(), max_wait))
  _ = news.key.wait_until(timeout else max_wait, () => news.is_due())
}

// Settles the order one last time, which takes back any gun that was saved but not released.
// Returns false if one may be left standing.
pub fn finish() -> Bool {
  tasks.uncanceled(max_wait_at_stop, () => semaphore.with_permit(ChangeLock, settle)) catch e {
    name = unreleased_gun() else {
      Log.line("can't catch up with the clock: {e}")
      return true
    }

    Log.line("start {name}'s gun wasn't sent, but may be saved and can't be taken back: {e}")
    return false
  }

  true
}

// The start whose gun may be on the disk, behind the board. A save that failed may still be there.
fn unreleased_gun() -> Name? {
  shown = try Board.held()
  is_saved = saved_gun_since(shown.order) is not none
  if not is_saved and not shown.order.has_due_gun(times.of(Clock.now())) { return none }
  shown.order.waiting.first()?.name
}

pub fn give_due_signals() {
  with_settled_order(() => {
    due = database.state().order.next_due() else return
    if times.of(Clock.now()) >= due { advance() }
  })
}

// Every change to the race day is made in here.
pub fn with_settled_order<T, E>(work: fn() -> T fails E) -> T {
  semaphore.with_permit(ChangeLock, () => {
    settle()
    work()
  })
}

// Leaves nothing pending, so that no change is built on a gun that may be taken back, or on time
// that doesn't count toward the gap. The board is only still held if the last `advance` failed.
fn settle() {
  if Board.held() is not none { advance() } else { recount_gap() }
}

// ## Giving a gun, or taking it back

// What a save did about the next gun.
type Outcome =
  | in_time       // It saved the gun if that was due, and otherwise any signals of the countdowns.
  | missed(Name)  // It postponed the starts.
  | held_fire     // It saved no gun, and left any that was due waiting.

// What's saved has more than signals that the board hasn't shown, so it can't be taken back.
type Overtaken {}

// Brings the order up to the clock. The caller holds the lock. If this fails, the board stays held.
pub fn advance() {
  shown = board.shown()
  Board.hold(shown)
  save_until_fit_to_show(shown.order) catch Overtaken {} {
    Log.line("the order changed while the board was held, so it stands as it was saved")
  }

  if saved_gun_since(shown.order) is some(time) { Lookout.note_release(time) }
  Board.release()
  recount_gap()
}

fn save_until_fit_to_show(shown: Order) {
  var outcome = save_signals(shown)
  while outcome is :in_time and must_take_back(shown) { outcome = save_signals(shown) }
}

// Whether something that came up during the save means that the next gun may not go out.
fn must_take_back(shown: Order) -> Bool {
  must_hold_fire() or shown.missed_start(times.of(Clock.now())) is not none
}

// A broker that's stopping is closing the boats' connections. And until what the lookout has
// noticed is saved, the next gun may be too close to the last.
fn must_hold_fire() -> Bool {
  serving.is_shutting_down() or Lookout.unsaved_gun() is not none
}

// Saves what the clock does to the order that's shown, in place of any save that nobody has seen.
fn save_signals(shown: Order) -> Outcome {
  holds_fire = must_hold_fire()
  database.change(rules.no_caller(), (state, tx) => {
    // The clock changes nothing but the countdowns, and keeps the rules from what was last shown.
    claim state.order.gap == old state.order.gap and state.sequence == old state.sequence
    claim every sail: Sail { state.entry(sail) == (old state).entry(sail) }
    claim if succeeds { changes.keep_rules(shown, state.order, tx.now.seconds()) }
    claim if succeeds and holds_fire { state.order.past.size == shown.past.size }

    tx.allow_when_full()
    now = times.of(tx.now)
    outcome = if state.order == shown {
      catch_up(edit state.order, now, holds_fire)
    } else {
      // Nobody has seen the last save, so the claim above stands in for the store's usual rule.
      tx.skip_proof()
      take_back_and_catch_up(edit state.order, shown, now, holds_fire)
    }

    proof changes.equal_orders_agree(old state.order, shown, state.order, now)
    if outcome is :missed(name) { log_postponement(edit tx, name, missed_its_gun) }
    outcome
  })
}

// Takes back the signals that were saved but never shown, and starts again from what was.
fn take_back_and_catch_up(edit order: Order, shown: Order, now: Time, holds_fire: Bool) -> Outcome {
  claim order.gap == old order.gap
  claim if succeeds { changes.keep_rules(shown, order, now) }
  claim if succeeds { changes.undoes_no_command(old order, order, now) }
  claim if succeeds and (holds_fire or not shown.has_due_gun(now)) {
    order.past.size == shown.past.size
  }

  if not order.is_counted_down_from(shown) { fail Overtaken {} }
  order = shown
  outcome = catch_up(edit order, now, holds_fire)
  proof changes.can_take_back(shown, old order, order, now)
  outcome
}

// Gives the signals that are due. If it `holds_fire` when a gun is due, it changes nothing.
fn catch_up(edit order: Order, now: Time, holds_fire: Bool) -> Outcome {
  if holds_fire {
    if not order.has_due_gun(now) { order.advance(now) }
    return :held_fire
  }

  missed = order.missed_start(now)
  order.advance(now)
  if missed is some(name) { :missed(name) } else { :in_time }
}

// The time of the gun that's been saved since the order was like this, if there is one.
fn saved_gun_since(shown: Order) -> Time? {
  gun = database.state().order.last_gun
  if gun == shown.last_gun { none } else { gun }
}

// ## Keeping the gap in real time

// Saves what the lookout has noticed. That fires no gun, so the board needn't be held.
fn recount_gap() {
  gun = Lookout.unsaved_gun() else return
  database.change(rules.no_caller(), (state, tx) => {
    tx.allow_when_full()
    if state.order.start_too_close_to(gun) is some(name) {
      is_missed = state.order.missed_start(times.of(tx.now)) is not none
      log_postponement(edit tx, name, if is_missed { missed_its_gun } else { is_too_close })
    }

    state.order.count_gap_from(gun)
  })

  Lookout.note_saved(gun)
}

const missed_its_gun: Literal = "missed its gun"
const is_too_close: Literal = "is too close to the last gun after a step of the clock or a stall"

fn log_postponement(edit tx: saved_state.Tx, name: Name, reason: Literal) {
  tx.log_after_commit("start {name} {reason}, so it and all behind it are postponed")
}
