// A reader's connection.
import net
import tasks
import server/listener { Connection, EndReason }
import ./audience { Audience }
import ./broker { Broker, ReaderId }
import ./protocol

// However the connection ends, this is dropped, and the reader's credit lapses.
unique type Seated { id: ReaderId } cleanup Broker.leave(id)

pub fn serve(edit connection: Connection, stream_name: Str, name: Str?, from: Size, playing: Str?) {
  // The reader is seated as it asked to be, and nothing but `deliver_stream` writes to it.
  claim before Broker.join(joined, given, offset, wanted) {
    joined == stream_name and given == name and offset == from and wanted == playing
  }

  claim before deliver_stream(_, given, _) { last Broker.join returned id and id == given.id }
  claim never uses Connection.send except [deliver_stream]
  claim never uses network.io except [
    Connection.send,
    Connection.flush,
    Connection.read_line,
    Connection.read_line_or,
    Connection.skip_line,
    Net.read_some,
    Net.shutdown,
  ]

  // **Sharing.** Every listener that gets in is counted, and nobody else is.
  claim before deliver_stream(_, _, _) { name is not none or Audience.admit returned _ }
  claim before Audience.admit(_) { name is none and Broker.join returned _ }

  // **Receipts.** It gives them, and finishes, only for its own seat.
  claim never uses Broker.add_receipt except [deliver_stream, take_if_receipt]
  claim before take_if_receipt(given, _) { last Broker.join returned id and id == given.id }
  claim before Broker.finish(given) {
    last Broker.join returned id and id == given and deliver_stream returned _
  }

  // **Skipping.** Only a line that's read before its ending can ask for a gap.
  claim never uses Broker.skip except [deliver_stream]

  connection.idle_timeout = forever
  seated = Seated { id: Broker.join(stream_name, name, from, playing) }
  if name is none { Audience.admit(connection.socket.key()) }
  receipt_buffer = Broker.receipt_buffer(seated.id)
  if receipt_buffer is none {
    deliver_stream(edit connection, seated, none)
    _ = take seated
    return wait_for_close(edit connection)
  }

  {
    deliver_stream(edit connection, seated, receipt_buffer)
    Broker.finish(seated.id)
    read_last_receipts(edit connection, seated)
  } catch EndReason.aborted {
    salvage_receipts(connection, seated)
    fail EndReason.aborted
  }
}

spec fn sends() -> Int { Connection.send.calls.size }

spec fn collects() -> Int { Broker.collect.calls.size }

spec fn commands() -> Int {
  Broker.grant.calls.size + Broker.add_receipt.calls.size + Broker.skip.calls.size
}

spec fn lines_read() -> Int {
  Connection.read_line_or.calls.count(call => call.result is some(some(_)))
}

fn deliver_stream(edit connection: Connection, seated: Seated, receipt_buffer: Size?) {
  // **Coverage.** After `OK` and its playing's id, the reader is sent each of its deliveries once
  // and in order, and then its ending. It's sent nothing else.
  claim before Connection.send(_, bytes) {
    if sends() == 0 {
      if receipt_buffer is some(buffer) {
        bytes == "OK {seated.id.stream.playing} {buffer}\n"
      } else {
        bytes == "OK {seated.id.stream.playing}\n"
      }
    } else if sends() == collects() {
      last Broker.collect returned delivery and bytes == protocol.encode_delivery(delivery)
    } else {
      sends() == collects() + 1
        and last Broker.ending_for returned some((ending, size))
        and bytes == protocol.encode_ending(ending, size)
    }
  }

  claim before Broker.collect(id) {
    id == seated.id and sends() == collects() + 1 and Connection.send never failed
  }

  claim before Broker.ending_for(id) { id == seated.id and sends() == collects() + 1 }

  // **Credit, receipts and skips.** They're what its own lines say, and each line counts exactly
  // once.
  claim before Broker.grant(id, bytes) {
    id == seated.id
      and last Connection.read_line_or returned some(line)
      and protocol.parse_reader_command(line) returns :credit(bytes)
      and commands() + 1 == lines_read()
  }

  claim before Broker.add_receipt(id, offset) {
    id == seated.id
      and last Connection.read_line_or returned some(line)
      and protocol.parse_reader_command(line) returns :stored(offset)
      and commands() + 1 == lines_read()
  }

  claim before Broker.skip(id) {
    id == seated.id
      and last Connection.read_line_or returned some(line)
      and protocol.parse_reader_command(line) returns :skip
      and commands() + 1 == lines_read()
  }

  claim before Connection.read_line_or(_, _, _, _) { commands() == lines_read() }

  // **Holdups.** While it waits for credit, it doesn't count as sending.
  claim before Broker.mark_sent(id) { id == seated.id }
  claim before Connection.read_line_or(_, _, _, _) { Broker.mark_sent.calls.size == collects() }

  // **Waking.** It waits on a key of its own, so other readers' news leaves it asleep.
  claim before Connection.read_line_or(_, _, key, _) { key == seated.id.notify() }

  playing = seated.id.stream.playing
  connection.send(
    if receipt_buffer is some(buffer) { "OK {playing} {buffer}\n" } else { "OK {playing}\n" }
  )
  loop {
    invariant sends() == collects() + 1 and Broker.mark_sent.calls.size == collects()
    invariant commands() == lines_read()

    connection.send(protocol.encode_delivery(Broker.collect(seated.id)))
    if Broker.ending_for(seated.id) is some((ending, size)) {
      return connection.send(protocol.encode_ending(ending, size))
    }

    // `send` holds output back to batch it. Unless another line is here, the read below would wait
    // to write that, with the reader no longer counted as sending.
    if not connection.buffered().has('\n') { connection.flush() }
    Broker.mark_sent(seated.id)

    // Let the other readers empty their outboxes, or this one could run the stream on past them.
    _ = tasks.sleep(0s)

    connection.mark_idle()
    line = connection.read_line_or(
      protocol.max_line_size,
      seated.id.notify(),
      () => Broker.has_news(seated.id),
    ) else continue

    match protocol.parse_reader_command(line) {
      :credit(bytes) => Broker.grant(seated.id, bytes)
      :stored(offset) => Broker.add_receipt(seated.id, offset)
      :skip => Broker.skip(seated.id)
    }
  }
}

// A slow reader may still be granting credit long after the last bytes were written. If the socket
// were closed by then, that would reset the connection, and lose what the reader hadn't yet read.
fn wait_for_close(edit connection: Connection) {
  connection.flush()
  Net.shutdown(connection.socket)
  loop {
    connection.mark_idle()
    _ = connection.read_line(protocol.max_line_size)
  }
}

// The same for a deposit's named reader. The broker's side is closed, so nothing can be refused.
fn read_last_receipts(edit connection: Connection, seated: Seated) {
  connection.flush()
  Net.shutdown(connection.socket)
  loop {
    connection.mark_idle()
    line = connection.read_line(protocol.max_line_size) catch :too_long {
      connection.skip_line()
      continue
    }

    take_if_receipt(seated, line)
  }
}

// A write to a reader that has closed can fail before its last lines have been read. A Connection
// reads nothing after that, so this takes what has already arrived from the socket.
fn salvage_receipts(connection: Connection, seated: Seated) {
  var unread = copy connection.buffered()
  loop {
    outcome = Net.read_some(connection.socket, edit unread, protocol.max_line_size)
    if unread.find_last('\n') is some(end) {
      for line in unread[..end].split('\n') { take_if_receipt(seated, line) }

      unread.remove_range(0, end + 1)
    }

    unread.truncate(protocol.max_line_size + 1)  // This is enough to tell that a line is too long.
    if outcome != :ok(protocol.max_line_size) or tasks.sleep(0s) is not :woke { return }
  }
}

fn take_if_receipt(seated: Seated, line: [u8]) {
  claim before Broker.add_receipt(id, offset) {
    id == seated.id and protocol.parse_reader_command(line) returns :stored(offset)
  }

  if line.size > protocol.max_line_size { return }
  command = protocol.parse_reader_command(line) catch _ { return }
  if command is :stored(offset) {
    Broker.add_receipt(seated.id, offset) catch _ {}
  }
}
