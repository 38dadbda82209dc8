// Gives each countdown's signals when they're due. A signal is a change to the store, just as a
// command is, so it comes wholly before a command that would stop it, or not at all. There's no
// timer for each countdown that could be left running.
import semaphore
import serving
import tasks
import server/rules
import server/saved_state
import ./board { Board }
import ./changes
import ./lookout { Lookout }
import ./names { Name, Sail }
import ./order { Order }
import ./state { database }
import ./times { Time }

// The wall clock can be set during a wait, so look at it at least this often.
const max_wait = 1s
const retry_delay = 250ms

// A stop waits this long for the disk to take back a gun.
const max_wait_at_stop = 20s

// Whoever changes the race day holds this.
pub shared port ChangeLock = semaphore.Semaphore

// What's saved has more than signals that the board hasn't shown, so it can't be taken back.
type Overtaken {}

pub fn run() {
  while not tasks.is_canceled() and not serving.is_shutting_down() {
    {
      give_due_signals()
      wait_for_next_signal()
    } catch e {
      if tasks.is_canceled() { return }
      Log.line("can't give the signals that are due: {e}")
      _ = tasks.sleep(retry_delay)
    }
  }
}

// Settles the order one last time, which takes back any gun that was saved but not released.
// Returns false if one may be left standing.
pub fn finish() -> Bool {
  tasks.uncanceled(max_wait_at_stop, () => semaphore.with_permit(ChangeLock, settle)) catch e {
    name = unreleased_gun() else {
      Log.line("can't catch up with the clock: {e}")
      return true
    }

    Log.line("start {name}'s gun wasn't sent, but may be saved and can't be taken back: {e}")
    return false
  }

  true
}

// The start whose gun may be on the disk, behind the board. A save that failed may still be there.
fn unreleased_gun() -> Name? {
  shown = try Board.held()
  is_saved = saved_gun_since(shown.order) is not none
  if not is_saved and not shown.order.has_due_gun(times.of(Clock.now())) { return none }
  shown.order.waiting.first()?.name
}

// The time of the gun that's been saved since the order was like this, if there is one.
fn saved_gun_since(shown: Order) -> Time? {
  gun = database.state().order.last_gun
  if gun == shown.last_gun { none } else { gun }
}

pub fn give_due_signals() {
  with_settled_order(() => {
    due = database.state().order.next_due() else return
    if times.of(Clock.now()) >= due { advance() }
  })
}

// Every change to the race day is made in here.
pub fn with_settled_order<T, E>(work: fn() -> T fails E) -> T {
  semaphore.with_permit(ChangeLock, () => {
    settle()
    work()
  })
}

// Leaves nothing pending, so that no change is built on a gun that may be taken back, or on time
// that doesn't count toward the gap. The board is only still held if the last `advance` failed.
fn settle() {
  if Board.held() is not none { advance() } else { recount_gap() }
}

// Brings the order up to the clock. The caller holds the lock. If a gun is missed during the save,
// or may no longer be released, it's done over. If this fails, the board stays held until `settle`.
pub fn advance() {
  shown = board.shown()
  Board.hold(shown)
  loop {
    holds_fire = must_hold_fire()
    was_postponed = save_advance(shown.order, holds_fire) catch Overtaken {} {
      Log.line("the order changed while the board was held, so it stands as it was saved")
      break
    }

    if holds_fire or was_postponed { break }
    if not must_hold_fire() and shown.order.missed_start(times.of(Clock.now())) is none { break }
  }

  if saved_gun_since(shown.order) is some(time) { Lookout.note_release(time) }
  Board.release()
  recount_gap()
}

// Saves what the lookout has noticed. That fires no gun, so the board needn't be held.
fn recount_gap() {
  gun = Lookout.unsaved_gun() else return
  database.change(rules.no_caller(), (state, tx) => {
    tx.allow_when_full()
    if state.order.start_too_close_to(gun) is some(name) {
      is_missed = state.order.missed_start(times.of(tx.now)) is not none
      log_postponement(edit tx, name, if is_missed { missed_its_gun } else { is_too_close })
    }

    state.order.count_gap_from(gun)
  })

  Lookout.note_saved(gun)
}

const missed_its_gun: Literal = "missed its gun"
const is_too_close: Literal = "is too close to the last gun after a step of the clock or a stall"

fn log_postponement(edit tx: saved_state.Tx, name: Name, reason: Literal) {
  tx.log_after_commit("start {name} {reason}, so it and all behind it are postponed")
}

// A broker that's stopping is closing the boats' connections. And until what the lookout has
// noticed is saved, the next gun may be too close to the last.
fn must_hold_fire() -> Bool {
  serving.is_shutting_down() or Lookout.unsaved_gun() is not none
}

// Returns whether it found a gun missed. With `holds_fire`, a gun that's due is left waiting, and
// the order is left as it was shown.
fn save_advance(shown: Order, holds_fire: Bool) -> Bool {
  database.change(rules.no_caller(), (state, tx) => {
    // The clock changes nothing but the countdowns, and keeps the rules from what was last shown.
    claim state.order.gap == old state.order.gap and state.sequence == old state.sequence
    claim every sail: Sail { state.entry(sail) == (old state).entry(sail) }
    claim if succeeds { changes.keep_rules(shown, state.order, tx.now.seconds()) }
    claim if succeeds and holds_fire { state.order.past.size == shown.past.size }

    tx.allow_when_full()
    now = times.of(tx.now)
    stands_still = holds_fire and shown.has_due_gun(now)
    if state.order == shown {
      if not stands_still { state.order.advance(now) }
      proof changes.equal_orders_agree(old state.order, shown, state.order, now)
    } else {
      // Nobody has seen the last save, so the claim above stands in for the store's usual rule.
      tx.skip_proof()
      do_over(edit state.order, shown, now, stands_still)
    }

    if stands_still { return false }
    missed = shown.missed_start(now)
    if missed is some(name) { log_postponement(edit tx, name, missed_its_gun) }
    missed is not none
  })
}

// Takes back the signals that were saved but never shown. Unless the order `stands_still`, it then
// gives those that are due now.
fn do_over(edit order: Order, shown: Order, now: Time, stands_still: Bool) {
  claim order.gap == old order.gap
  claim if succeeds { changes.keep_rules(shown, order, now) }
  claim if succeeds { changes.undoes_no_command(old order, order, now) }
  claim if succeeds and (stands_still or not shown.has_due_gun(now)) {
    order.past.size == shown.past.size
  }

  if not order.is_counted_down_from(shown) { fail Overtaken {} }
  order = shown
  if not stands_still { order.advance(now) }
  proof changes.can_take_back(shown, old order, order, now)
}

// Returns early if the order changes.
fn wait_for_next_signal() {
  due = database.state().order.next_due()
  news = database.watch(state => state.order.next_due() != due)
  timeout = due.map(seconds => min(Moment.from_seconds(seconds) - Clock.now(), max_wait))
  _ = news.key.wait_until(timeout else max_wait, () => news.is_due())
}
