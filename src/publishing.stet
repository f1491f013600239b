// A publisher's connection.
import server/listener
import ./broker { Broker, StreamId }
import ./protocol
import ./refusal { Refusal }

// However the connection ends, this is dropped, and that closes the stream.
unique type OnAir { id: StreamId } cleanup Broker.close(id)

pub fn serve(edit connection: listener.Connection, name: Str) {
  _on_air = OnAir { id: Broker.open(name) }
  connection.send("OK\n")
  connection.idle_timeout = forever
  connection.mark_idle()
  _ = connection.read_line(protocol.max_line_size)
  fail Refusal.bad_command
}
