// A reader's connection.
import server/listener
import ./broker { Broker, ReaderId }
import ./protocol

// However the connection ends, this is dropped, and the reader's credit lapses.
unique type Seated { id: ReaderId } cleanup Broker.leave(id)

pub fn serve(edit connection: listener.Connection, stream_name: Str, name: Str?) {
  seated = Seated { id: Broker.join(stream_name, name) }
  connection.send("OK\n")
  connection.idle_timeout = forever

  loop {
    connection.send(protocol.encode_delivery(Broker.collect(seated.id)))

    connection.mark_idle()
    line = connection.read_line_or(
      protocol.max_line_size,
      seated.id.stream,
      () => Broker.has_delivery(seated.id),
    ) else continue

    Broker.grant(seated.id, protocol.parse_credit(line))
  }
}
