// What's read from a reader once nothing more will be written to it. Only receipts count here, and
// no line can be refused.
import net
import tasks
import server/listener { Connection, EndReason }
import ./broker { Broker, ReaderId }
import ./protocol

// Closes the broker's side, and reads until the reader closes its own. A slow reader may still be
// granting credit long after the last bytes were written. If the socket were closed by then, that
// would reset the connection, and lose what the reader hadn't yet read.
//
// `giver` is the reader's seat, if it may still give receipts. Only such a reader has an overlong
// line ignored, since its last receipt may follow.
pub fn wait_for_close(edit connection: Connection, giver: ReaderId?) {
  Net.shutdown(connection.socket)
  loop {
    connection.mark_idle()
    line = connection.read_line(protocol.max_line_size) catch :too_long {
      if giver is none { fail EndReason.too_long }
      connection.skip_line()
      continue
    }

    if giver is some(id) { take_if_receipt(id, line) }
  }
}

// A write to a reader that has closed can fail before its last lines have been read. A Connection
// reads nothing after that, so this takes what has already arrived from the socket.
//
// Unlike a Connection, it counts a line's CR toward the limit. It keeps just one byte past the
// limit of an unfinished line, so a CR there could be from the middle of a longer one.
pub fn salvage_receipts(connection: Connection, giver: ReaderId) {
  var unread = copy connection.buffered()
  loop {
    outcome = Net.read_some(connection.socket, edit unread, protocol.max_line_size)
    if unread.find_last('\n') is some(end) {
      for line in unread[..end].split('\n') {
        if line.size <= protocol.max_line_size { take_if_receipt(giver, line) }
      }

      unread.remove_range(0, end + 1)
    }

    unread.truncate(protocol.max_line_size + 1)
    if outcome != :ok(protocol.max_line_size) or tasks.sleep(0s) is not :woke { return }
  }
}

fn take_if_receipt(giver: ReaderId, line: [u8]) {
  claim before Broker.add_receipt(id, offset) {
    id == giver and protocol.parse_reader_command(line) returns :stored(offset)
  }

  command = protocol.parse_reader_command(line) catch _ { return }
  if command is :stored(offset) {
    Broker.add_receipt(giver, offset) catch _ {}
  }
}
