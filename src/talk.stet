// The start and the end of each connection.
import net
import tasks
import server/config { Tokens }
import server/listener
import ./access
import ./audience { Audience }
import ./broker { Broker }
import ./protocol
import ./publishing
import ./reading
import ./refusal { Refusal }
import ./sizes { ByteCount, Sizes }
import ./stream { Stale }
import ./writing

const window = 4 * protocol.max_send_size
const outbox_size = 64 << 10

// It's for a reader that's stuck: its outbox and a delivery.
pub const connection_memory = 4 * outbox_size

pub const options: listener.Options = listener.Options {
  shutdown_timeout: 4s,
  read_timeout: 60s,  // A client may be silent for as long as it likes, but not within a command.
  files_per_connection: 0,
  // The listener would give connections half of the memory. This leaves them a quarter.
  memory_per_connection: 2 * connection_memory,
  limits: tasks.Limits { cpu: :per_slice(10s), memory: 4 << 20 },
}

pub fn sizes_for(buffer: ByteCount) -> Sizes { Sizes { window, buffer, outbox: outbox_size } }

// However the connection ends, this is dropped, and a listener stops counting.
unique type Visit { socket: net.ConnKey } cleanup Audience.release(socket)

pub fn handle_connection(edit connection: listener.Connection, sizes: Sizes, tokens: Tokens?) {
  // **Signing in.** With tokens, nobody reaches a stream without a token that allows it.
  claim before Broker.open(_, _, _, _) { tokens is none or access.is_signed_in_as("publisher") }
  claim before Broker.join(_, name, _, _) {
    tokens is none
      or if name is some(given) { access.is_signed_in_as(given) } else { access.is_signed_in() }
  }

  // Nor is a stream looked up for a stranger, so no refusal can tell it what's on air.
  claim never uses Broker except [publishing.serve, reading.serve]
  claim before publishing.serve(_, _, _, _, _) { tokens is none or access.is_signed_in() }
  claim before reading.serve(_, _, _, _, _) { tokens is none or access.is_signed_in() }

  // **Playings.** A reader joins with the id that it gave, and can't resume a name without one.
  claim before reading.serve(_, _, name, from, playing) {
    last protocol.parse_opening returned :read(_, _, _, given)
      and playing == given
      and (name is none or from == 0 or playing is not none)
  }

  // **Room.** Every valid PUBLISH or DEPOSIT is put to the broker, whose claims say exactly when
  // it's refused.
  claim if succeeds {
    after access.read_opening(_, _) returned :publish(_, _, _) { Broker.open called }
  }

  // Nobody who has opened or joined a stream is dropped for a newcomer.
  claim before publishing.serve(served, _, _, _, _) { served.evict_when_full is :never }
  claim before reading.serve(served, _, _, _, _) { served.evict_when_full is :never }

  // **Sharing.** A listener counts while its output is being written. That's why a refusal is
  // flushed here, since one that isn't reading could make that take minutes.
  claim before listener.Connection.send(_, _) { Audience.release never called }
  claim before listener.Connection.flush(_) { Audience.release never called }
  claim before Net.write_some(_, _) { Audience.release never called }

  // **Replies.** A client is sent what `read_opening` claims, then what its `serve` does, and then
  // perhaps a refusal. Nothing else writes to it.
  claim never uses network.io except [
    access.read_opening,
    publishing.serve,
    reading.serve,
    refuse,
    listener.Connection.flush,
  ]
  claim access.read_opening.calls.size <= 1 and refuse.calls.size <= 1
  claim publishing.serve.calls.size + reading.serve.calls.size <= 1
  claim before reading.serve(_, _, _, _, _) { access.read_opening returned _ }
  claim before refuse(_, refusal) { serve failed Refusal(refusal) }
  claim after serve(_, _, _) failed Refusal(_) { refuse called }

  // A Connection may hold back what it's given, and send it in any later read. A reader's messages
  // go around it, so it must hold nothing by then. Nothing may follow one that was broken off.
  claim before writing.write(_, _, _, _) {
    after listener.Connection.send(_, _) returned _ { listener.Connection.flush returned _ }
  }

  claim before listener.Connection.send(_, _) { writing.write never failed }
  claim (writing.write never failed) or fails listener.EndReason.aborted

  _visit = Visit { socket: connection.socket.key() }
  serve(edit connection, sizes, tokens) catch e {
    match e {
      Refusal(refusal) => refuse(edit connection, refusal)
      listener.EndReason(reason) => {
        if reason is :too_long { connection.flush() }
        fail reason
      }
      Stale(_) => panic("a connection's stream and seat are kept until it ends")
    }
  }
}

fn serve(edit connection: listener.Connection, sizes: Sizes, tokens: Tokens?) {
  opening = access.read_opening(edit connection, tokens)
  connection.evict_when_full = :never
  match opening {
    :publish(name, rule, kind) => publishing.serve(edit connection, name, rule, sizes, kind)
    :read(stream_name, name, from, playing) =>
      reading.serve(edit connection, stream_name, name, from, playing)
  }
}

fn refuse(edit connection: listener.Connection, refusal: Refusal) {
  claim before listener.Connection.send(_, bytes) {
    bytes == "ERR {refusal.word}\n" and listener.Connection.send never called
  }

  claim if succeeds { listener.Connection.send returned _ }
  claim never uses network.io except [listener.Connection.send, listener.Connection.flush]

  connection.send(refusal_line(refusal))
  connection.flush()
}

// The listener calls this whenever a connection ends, unless handle_connection returned normally.
pub fn send_goodbye(socket: net.Conn, reason: listener.EndReason) {
  // It's one line, and never follows a message that may have been broken off.
  claim before Net.write(_, bytes) {
    reason is not :aborted | :stopped(_)
      and Net.write never called
      and any refusal: Refusal { bytes == "ERR {refusal.word}\n" }
  }

  claim never uses network.io except [Net.write]
  claim never uses Net.write except [Net.write]

  refusal: Refusal = match reason {
    :full => :full
    :draining => :stopping
    :too_long => :bad_command
    :idle | :stopped(_) | :closed | :aborted => return
  }

  _ = Net.write(socket, refusal_line(refusal))
}

fn refusal_line(refusal: Refusal) -> Text { "ERR {refusal.word}\n" }
