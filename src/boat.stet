// A boat's connection. Nothing is queued for her, so one that reads slowly holds up nobody, and
// skips the signals that ended while she was behind.
import server/listener
import ./berths { Harbor }
import ./board { Board }
import ./lookout { Lookout }
import ./names { Sail }
import ./protocol
import ./refusal { Refusal }
import ./signals { Signal }
import ./state { State, database }

pub fn serve(edit connection: listener.Connection, sail: Sail) {
  // A connection only follows the boat that it subscribed for.
  claim before State.signals_for(_, followed) { followed == sail }

  // **Room.** She's only served while she holds a berth.
  claim before next_line_or_news(_, _, _) { Harbor.claim_berth(sail) returned some(_) }

  var known = board.shown().signals_for(sail) else return send_unknown(edit connection, sail)
  _berth = Harbor.claim_berth(sail) else fail listener.EndReason.full
  connection.send("OK {known.size}\n{lines([], known)}")

  connection.idle_timeout = forever  // A boat may only listen. TCP keepalive drops a dead one.
  loop {
    if next_line_or_news(edit connection, sail, known) is some(line) {
      if not protocol.is_ping(line) {
        return connection.send("ERR {Refusal.unknown_command.words()}\n")
      }

      connection.send("PONG {Clock.now()}\n")
    }

    current = board.shown().signals_for(sail) else {
      connection.send(lines(known, []))
      return send_unknown(edit connection, sail)
    }

    update = signals.update(known, current)
    if update.gives_gun() { Lookout.note_gun_sent() }
    connection.send(update.lines())
    known = current
  }
}

// Returns none as soon as the boat's signals may differ from `known`.
fn next_line_or_news(
  edit connection: listener.Connection,
  sail: Sail,
  known: List<Signal>,
) -> List<u8>? {
  connection.mark_idle()
  if Board.held() is not none {
    return connection.read_line_or(protocol.max_line_size, board.released, () => {
      held = Board.held() else return true
      held.signals_for(sail) != known
    })
  }

  news = database.watch(state => state.signals_for(sail) != known) catch e {
    Log.line("can't follow a boat's signals: {e}")
    fail listener.EndReason.aborted
  }

  connection.read_line_or(protocol.max_line_size, news.key, () => news.is_due())
}

fn lines(known: [Signal], current: [Signal]) -> Text { signals.update(known, current).lines() }

fn send_unknown(edit connection: listener.Connection, sail: Sail) {
  connection.send("ERR {Refusal.unknown_boat(sail).words()}\n")
}
