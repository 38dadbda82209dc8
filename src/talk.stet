// Reads a connection's first line, and hands it to the code for that kind of client.
import net
import server/config
import server/listener
import ./boat
import ./committee
import ./protocol

pub const options: listener.Options = listener.Options {
  files_per_connection: 0,
  read_timeout: 60s,
  shutdown_timeout: 4s,
  close_wait: 100ms,  // A refused client that keeps sending holds its slot for four times this.
  queues_new_callers: false,  // or an officer would wait in line behind a flood of busy boats
}

pub fn handle_connection(edit connection: listener.Connection, tokens: config.Tokens) {
  connection.mark_idle()
  line = connection.read_line(protocol.max_line_size)

  // A bad greeting closes the connection, since the client may be speaking some other protocol.
  greeting = protocol.parse_greeting(line) catch refusal {
    return connection.send("ERR {refusal.words()}\n")
  }

  match greeting {
    :committee(token) => committee.serve(edit connection, token, tokens)
    :subscribe(sail) => boat.serve(edit connection, sail)
  }
}

pub fn send_goodbye(socket: net.Conn, reason: listener.EndReason) {
  match reason {
    :full => _ = Net.write(socket, "ERR full\n")
    :too_long => _ = Net.write(socket, "ERR too_long\n")
    :draining | :idle | :stopped(_) | :closed | :aborted => {}
  }
}
