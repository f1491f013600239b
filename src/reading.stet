// A reader's connection. This seats the reader, has delivering.stet send it the stream, and then
// has closing.stet wait for it to go.
import net
import server/listener { Connection, EndReason }
import ./audience { Audience }
import ./broker { Broker, ReaderId }
import ./closing
import ./delivering { deliver_stream }
import ./stream { Stale }
import ./writing { write }

// However the connection ends, this is dropped, and the reader's credit lapses.
unique type Seated { id: ReaderId } cleanup Broker.leave(id)

pub fn serve(edit connection: Connection, stream_name: Str, name: Str?, from: Size, playing: Str?) {
  // The reader is seated as it asked to be, and nothing but `deliver_stream` writes to it.
  claim before Broker.join(joined, given, offset, wanted) {
    joined == stream_name and given == name and offset == from and wanted == playing
  }

  claim before deliver_stream(_, given, _) { last Broker.join returned id and id == given }
  claim deliver_stream.calls.size <= 1
  claim never uses write except [deliver_stream]
  claim never uses Net.write_some except [
    write,
    Connection.flush,
    Connection.read_line,
    Connection.read_line_or,
    Connection.skip_line,
    Connection.fill_buffer,
  ]
  claim never uses network.io except [
    Connection.flush,
    Net.write_some,
    Net.wait_for_any,
    Connection.read_line,
    Connection.read_line_or,
    Connection.skip_line,
    Connection.fill_buffer,
    Net.peek,
    Net.read_some,
    Net.shutdown,
  ]

  // No ERR can follow a failed write or its ending. A Stale is a bug, which ends in a panic.
  claim (write never failed) or fails EndReason.aborted or fails Stale {}
  claim before Net.shutdown(_) { deliver_stream returned _ }
  claim after deliver_stream(_, _, _) returned _ { Net.shutdown called or Broker.finish failed _ }

  // **Sharing.** Every listener that gets in is counted, and nobody else is.
  claim before deliver_stream(_, _, _) { name is not none or Audience.admit returned _ }
  claim before Audience.admit(_) { name is none and Broker.join returned _ }

  // **Receipts.** It gives them, and finishes, only for its own seat.
  claim never uses Broker.add_receipt except [deliver_stream, closing.take_if_receipt]
  claim before closing.take_if_receipt(given, _) { last Broker.join returned id and id == given }
  claim before Broker.finish(given) {
    last Broker.join returned id and id == given and deliver_stream returned _
  }

  // **Skipping.** Only a line that's read before its ending can ask for a gap.
  claim never uses Broker.skip except [deliver_stream]

  connection.idle_timeout = forever
  seated = Seated { id: Broker.join(stream_name, name, from, playing) }
  if name is none { Audience.admit(connection.socket.key()) }
  role = Broker.role_of(seated.id)
  if role is :only_reads {
    deliver_stream(edit connection, seated.id, role)
    _ = take seated  // With no receipts to give, it leaves at its ending.
    return closing.wait_for_close(edit connection, giver: none)
  }

  {
    deliver_stream(edit connection, seated.id, role)
    Broker.finish(seated.id)
    closing.wait_for_close(edit connection, giver: seated.id)
  } catch EndReason.aborted {
    closing.salvage_receipts(connection, seated.id)
    fail EndReason.aborted
  }
}
