// The start and the end of each connection.
import net
import tasks
import server/listener
import ./protocol
import ./publishing
import ./refusal { Refusal }

pub const options: listener.Options = listener.Options {
  shutdown_timeout: 4s,
  read_timeout: 60s,  // A client may be silent for as long as it likes, but not within a command.
  files_per_connection: 0,
  limits: tasks.Limits { cpu: :per_slice(10s), memory: 4 << 20 },
}

pub fn handle_connection(edit connection: listener.Connection) {
  serve(edit connection) catch Refusal(refusal) { connection.send(refusal_line(refusal)) }
}

fn serve(edit connection: listener.Connection) {
  connection.mark_idle()
  match protocol.parse_opening(connection.read_line(protocol.max_line_size)) {
    :publish(stream, _) => publishing.serve(edit connection, stream)
  }
}

// The listener calls this whenever a connection ends, unless handle_connection returned normally.
pub fn send_goodbye(socket: net.Conn, reason: listener.EndReason) {
  refusal: Refusal = match reason {
    :full => :full
    :draining => :stopping
    :too_long => :bad_command
    :idle | :stopped(_) | :closed | :aborted => return
  }

  _ = Net.write(socket, refusal_line(refusal))
}

fn refusal_line(refusal: Refusal) -> Text { "ERR {refusal.word}\n" }
