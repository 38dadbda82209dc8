// COMMITTEE_TOKEN=… broker --listen HOST:PORT [--data DIR]
//
// Sends a race committee's signals to the boats that they concern. README.md has the protocol.
import cli
import net
import semaphore
import settings
import system
import tasks
import server/config
import server/listener
import server/saved_state
import ./berths { Berths, Harbor }
import ./board { Board, Hold }
import ./committee
import ./lookout { Lookout, Reckoning }
import ./protocol
import ./state { database }
import ./talk
import ./timekeeper { ChangeLock }

const min_token_size = 16

data Options is cli.Cli {
  listen: net.Address,  // where the committee and the boats connect
  data: cli.File?,      // the folder where the race day is saved (data by default)
}

fn run_listener(address: net.Address, tokens: config.Tokens) {
  // Only the committee and the clock change the race day. Any other code can only read it.
  claim never uses saved_state.Store except [
    committee.serve,
    timekeeper.give_due_signals,
    timekeeper.finish,
    saved_state.Database.state,
    saved_state.Database.watch,
  ]

  has_listened = listener.serve(
    address.host,
    address.port,
    talk.options,
    port => {
      // It has its port, and hasn't accepted anyone yet. Any sooner, a gun could fire that no boat
      // can hear. Any later, a boat could get the signals from before the broker went down.
      timekeeper.give_due_signals() catch e { Log.line("can't catch up with the clock: {e}") }
      Console.line("listening on {address.line_with_port(port)}")
    },
    connection => talk.handle_connection(edit connection, tokens),
    talk.send_goodbye,
    background: () => _ = tasks.all(timekeeper.run, lookout.run),
  )
  if not has_listened or not timekeeper.finish() { tasks.quit(1) }
}

fn read_token() -> config.Tokens {
  if settings.secret("COMMITTEE_TOKEN") is some(token) {
    if token.expose().size < min_token_size {
      fail settings.invalid(
        "COMMITTEE_TOKEN",
        "it has to have at least {min_token_size} bytes, or it could be guessed",
      )
    }

    if not protocol.can_send_token(token.expose()) {
      fail settings.invalid(
        "COMMITTEE_TOKEN",
        "it has to be one word that fits in the line that signs in",
      )
    }
  }

  config.token_from_env("COMMITTEE_TOKEN", "committee")
}

// The exit code is 2 for a bad setting, 3 if the data is in use, 4 if it's damaged, and 1 for any
// other failure.
fn main() {
  system.private_file_modes()  // so that this machine's other users can't read what it saves
  options = cli.read<Options>("broker")
  tokens = read_token()
  data: Path = options.data?.path() else "data"
  berths = Berths(talk.options.effective_max_connections())
  with saved_state.Store = database.open_in(data),
      Harbor = take berths,
      Board = Hold(),
      Lookout = Reckoning(database.state().order),
      ChangeLock = semaphore.Semaphore(1) {
    database.upkeep().run(() => run_listener(options.listen, tokens))
  }
}
