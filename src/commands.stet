// Carries out the committee's commands. Each edits a draft of the State, which is discarded if the
// command is refused.
import ./protocol { Command }
import ./state { State }

// Returns the reply.
pub fn run(edit state: State, command: Command) -> Text {
  match command {
    :enter(fleet, sails) => for sail in sails { state.enter(sail, fleet) }
    :withdraw(sail) => state.withdraw(sail)
  }

  "OK"
}
