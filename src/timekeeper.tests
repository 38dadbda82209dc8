import system { FakeDisk }
import server/saved_state
import ./board { Hold }
import ./commands
import ./lookout { Reckoning }
import ./protocol

with Fs, Disk, FileInfo, FileControl = FakeDisk.new()
with Board = Hold(), Lookout = Reckoning(Order()), ChangeLock = semaphore.Semaphore(1)

// Saves a command without taking the lock, as the broker itself never does.
fn save(line: Str) {
  :change(command) = protocol.parse_request(line) else panic("it's a command")
  _ = database.change(rules.no_caller(), (state, tx) => {
    commands.run(edit state, command, times.of(tx.now))
  })
}

test "a command that was saved while the board was held isn't taken back" {
  line = each(
    "PENALIZE a 2",
    "PARDON a 1",
    "RECALL a 1",
    "RENUMBER 1 4",
    "GENERAL_RECALL a",
    "CANCEL a",
    "CLOSE a",
    "FLAG b black",
    "POSTPONE b",
    "DELAY b +9000",
    "GAP 1",
  )
  with saved_state.Store = database.open_in("data") {
    for opening in ["ENTER red 1 2", "ENTER blue 3", "SCHEDULE a NEXT red", "FLAG a z"] {
      save(opening)
    }

    _ = tasks.sleep(6m)
    give_due_signals()
    for opening in ["PENALIZE a 1", "SCHEDULE b NEXT blue"] { save(opening) }

    Board.hold(database.state())
    save(line)
    confirmed = database.state()
    advance()
    expect database.state().order == confirmed.order and board.shown().order == confirmed.order
  }
}
