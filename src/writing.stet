// Writes to a reader's socket. It goes around the Connection, which reads nothing while it waits to
// send.
import net
import tasks
import server/listener { Connection, EndReason }
import ./broker { ReaderId }
import ./stream { Stale }
import ./turns { Turns }

const stall_timeout = 60s

spec fn written() -> Int {
  Net.write_some.calls.sum(call => if call.result is :sent(size) { size } else { 0 })
}

// Goes on obeying lines while the socket is full, since the reader may not read again until it has
// written them. If this fails, part of a message may have gone, so no goodbye can follow.
pub fn write(edit connection: Connection, reader: ReaderId, edit turns: Turns, bytes: [u8]) {
  claim before Net.write_some(socket, rest) {
    socket == (old connection).socket and rest == bytes[written()..]
  }

  claim if succeeds { written() == bytes.size } else { fails EndReason.aborted or fails Stale {} }

  var at = 0, accepted_at = Clock.monotonic()
  while at < bytes.size {
    invariant 0 <= at <= bytes.size and at == written()

    :sent(size) = Net.write_some(connection.socket, bytes[at..]) else fail EndReason.aborted
    at += size
    if at == bytes.size { return }
    if size > 0 { accepted_at = Clock.monotonic() }
    if Clock.monotonic() - accepted_at >= stall_timeout { fail EndReason.aborted }

    input = turns.read_while_writing(edit connection, reader)
    if input is not :more {
      // The system makes some room long before it says so, which is why this wait is short.
      to_read: List<net.ConnId> = if input is :quiet { [connection.socket] } else { [] }
      _ = tasks.limit_waits(1s, () => Net.wait_for_any(to_read, [connection.socket]))
    }
  }
}
