// Gives each countdown's signals when they're due. A signal is a change to the store, just as a
// command is, so it comes wholly before a command that would stop it, or not at all. There's no
// timer for each countdown that could be left running.
import tasks
import server/rules
import ./names { Sail }
import ./state { database }
import ./times

// The wall clock can be set during a wait, so look at it at least this often.
const max_wait = 1s
const retry_delay = 250ms

pub fn run() {
  while not tasks.is_canceled() {
    {
      give_due_signals()
      wait_for_next_signal()
    } catch e {
      if tasks.is_canceled() { return }
      Log.line("can't give the signals that are due: {e}")
      _ = tasks.sleep(retry_delay)
    }
  }
}

pub fn give_due_signals() {
  due = database.state().order.next_due() else return
  if times.of(Clock.now()) >= due { advance() }
}

// Brings the order up to the clock.
pub fn advance() {
  database.change(rules.no_caller(), (state, tx) => {
    // The clock changes nothing but the countdowns.
    claim state.order.gap == old state.order.gap and state.sequence == old state.sequence
    claim every sail: Sail { state.entry(sail) == (old state).entry(sail) }

    tx.allow_when_full()
    now = times.of(tx.now)
    if state.order.missed_start(now) is some(name) {
      tx.log_after_commit("start {name} missed its gun, so it and all behind it are postponed")
    }

    state.order.advance(now)
  })
}

// Returns early if the order changes.
fn wait_for_next_signal() {
  due = database.state().order.next_due()
  news = database.watch(state => state.order.next_due() != due)
  timeout = due.map(seconds => min(Moment.from_seconds(seconds) - Clock.now(), max_wait))
  _ = news.key.wait_until(timeout else forever, () => news.is_due())
}
