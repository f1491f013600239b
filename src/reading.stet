// A reader's connection.
import net
import tasks
import server/listener
import ./broker { Broker, ReaderId }
import ./protocol

// However the connection ends, this is dropped, and the reader's credit lapses.
unique type Seated { id: ReaderId } cleanup Broker.leave(id)

pub fn serve(edit connection: listener.Connection, stream_name: Str, name: Str?, from: Size) {
  connection.idle_timeout = forever
  deliver_stream(edit connection, Seated { id: Broker.join(stream_name, name, from) })
  wait_for_close(edit connection)
}

fn deliver_stream(edit connection: listener.Connection, take seated: Seated) {
  connection.send("OK\n")
  loop {
    connection.send(protocol.encode_delivery(Broker.collect(seated.id)))
    if Broker.ending_for(seated.id) is some((ending, size)) {
      return connection.send(protocol.encode_ending(ending, size))
    }

    // Let the other readers empty their outboxes, or this one could run the stream on past them.
    _ = tasks.sleep(0s)

    connection.mark_idle()
    line = connection.read_line_or(
      protocol.max_line_size,
      seated.id.notify(),
      () => Broker.has_news(seated.id),
    ) else continue

    Broker.grant(seated.id, protocol.parse_credit(line))
  }
}

// A slow reader may still be granting credit long after the last bytes were written. If the socket
// were closed by then, that would reset the connection, and lose what the reader hadn't yet read.
fn wait_for_close(edit connection: listener.Connection) {
  connection.flush()
  Net.shutdown(connection.socket)
  loop {
    connection.mark_idle()
    _ = connection.read_line(protocol.max_line_size)
  }
}
