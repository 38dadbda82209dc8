// The race committee's connection. A command is confirmed only once it's on disk.
import error
import serving
import tasks
import server/auth_throttle
import server/config
import server/listener
import server/rules
import server/saved_state
import ./board
import ./commands
import ./protocol
import ./refusal { Refusal }
import ./replies
import ./state { database }
import ./timekeeper
import ./times

// This is the only way in to the committee's commands.
pub fn serve(edit connection: listener.Connection, token: Str, tokens: config.Tokens) {
  // **Signing in.** No command runs until this connection's token has been found valid.
  claim before respond(_) {
    auth_throttle.verify_token_text(_, token, tokens) returned :valid(_)
  }

  claim never uses saved_state.Store except [respond]

  match auth_throttle.verify_token_text(connection.socket, token, tokens) {
    :valid(_) => connection.send("OK\n")
    :invalid => return connection.send("ERR wrong_token\n")
    :try_later => return connection.send("ERR try_later\n")
  }

  connection.idle_timeout = forever  // The committee may wait hours for wind.
  loop {
    connection.mark_idle()
    line = connection.read_line(protocol.max_line_size)
    connection.send("{respond(line)}\n")
  }
}

fn respond(line: [u8]) -> Text {
  carry_out(protocol.parse_request(line)) catch e {
    match e {
      Refusal(refusal) => "ERR {refusal.words()}"
      error.Error(failure) => {
        Log.line("can't save a command: {failure}")
        if failure.had_no_effect() { "ERR not_saved" } else { "ERR maybe_saved" }
      }
      tasks.CancelReason(_) => "ERR not_saved"  // It was never tried.
    }
  }
}

fn carry_out(request: protocol.Request) -> Text {
  // **Confirming.** A command only gets its reply once the store has said that it's saved.
  claim if succeeds and request is :change(command) { try_to_save(command) returned some(_) }

  match request {
    :list_order => list_order()
    :list_penalties(name) => replies.list_penalties(board.shown().order.start(name))
    :change(command) => timekeeper.with_settled_order(() => {
      loop {
        if try_to_save(command) is some(reply) { return reply }

        // The gun that's due has to come first, and a broker that's stopping leaves it waiting.
        if serving.is_shutting_down() { fail tasks.CancelReason.shutdown }
        timekeeper.advance()
      }
    })
  }
}

// Returns none if a gun is due. That's fired or found missed in a change of its own, which stands
// even if the command is refused.
fn try_to_save(command: protocol.Command) -> Text? {
  claim if succeeds { saved_state.Database.change returned _ }

  database.change(rules.no_caller(), (state, tx) => {
    claim if succeeds and result is not none {
      commands.changes_only_its_settings(command, old state, state)
    }

    // A countdown has to be stoppable even when the disk is nearly full.
    if command is :postpone(_) | :cancel(_) { tx.allow_when_full() }
    now = times.of(tx.now)
    if state.order.has_due_gun(now) { return none }
    some(commands.run(edit state, command, now))
  })
}

fn list_order() -> Text {
  if board.shown().order.has_due_gun(times.of(Clock.now())) {
    // If the disk is failing, the committee can still see what was last saved.
    timekeeper.give_due_signals() catch e { Log.line("can't catch up with the clock: {e}") }
  }

  replies.list_order(board.shown().order)
}
