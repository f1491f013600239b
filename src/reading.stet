// A reader's connection.
import net
import tasks
import server/listener { Connection, EndReason }
import ./audience { Audience }
import ./broker { Broker, ReaderId }
import ./closing
import ./obeying
import ./protocol
import ./stream { Stale }
import ./turns { Turns }

const stall_timeout = 60s

// However the connection ends, this is dropped, and the reader's credit lapses.
unique type Seated { id: ReaderId } cleanup Broker.leave(id)

pub fn serve(edit connection: Connection, stream_name: Str, name: Str?, from: Size, playing: Str?) {
  // The reader is seated as it asked to be, and nothing but `deliver_stream` writes to it.
  claim before Broker.join(joined, given, offset, wanted) {
    joined == stream_name and given == name and offset == from and wanted == playing
  }

  claim before deliver_stream(_, given, _) { last Broker.join returned id and id == given }
  claim deliver_stream.calls.size <= 1
  claim never uses write except [deliver_stream]
  claim never uses Net.write_some except [
    write,
    Connection.flush,
    Connection.read_line,
    Connection.read_line_or,
    Connection.skip_line,
    Connection.fill_buffer,
  ]
  claim never uses network.io except [
    Connection.flush,
    Net.write_some,
    Net.wait_for_any,
    Connection.read_line,
    Connection.read_line_or,
    Connection.skip_line,
    Connection.fill_buffer,
    Net.peek,
    Net.read_some,
    Net.shutdown,
  ]

  // No ERR can follow a failed write or its ending. A Stale is a bug, which ends in a panic.
  claim (write never failed) or fails EndReason.aborted or fails Stale {}
  claim before Net.shutdown(_) { deliver_stream returned _ }
  claim after deliver_stream(_, _, _) returned _ { Net.shutdown called or Broker.finish failed _ }

  // **Sharing.** Every listener that gets in is counted, and nobody else is.
  claim before deliver_stream(_, _, _) { name is not none or Audience.admit returned _ }
  claim before Audience.admit(_) { name is none and Broker.join returned _ }

  // **Receipts.** It gives them, and finishes, only for its own seat.
  claim never uses Broker.add_receipt except [deliver_stream, closing.take_if_receipt]
  claim before closing.take_if_receipt(given, _) { last Broker.join returned id and id == given }
  claim before Broker.finish(given) {
    last Broker.join returned id and id == given and deliver_stream returned _
  }

  // **Skipping.** Only a line that's read before its ending can ask for a gap.
  claim never uses Broker.skip except [deliver_stream]

  connection.idle_timeout = forever
  seated = Seated { id: Broker.join(stream_name, name, from, playing) }
  if name is none { Audience.admit(connection.socket.key()) }
  receipt_buffer = Broker.receipt_buffer(seated.id)
  if receipt_buffer is none {
    deliver_stream(edit connection, seated.id, none)
    _ = take seated
    return closing.wait_for_close(edit connection, giver: none)
  }

  {
    deliver_stream(edit connection, seated.id, receipt_buffer)
    Broker.finish(seated.id)
    closing.wait_for_close(edit connection, giver: seated.id)
  } catch EndReason.aborted {
    closing.salvage_receipts(connection, seated.id)
    fail EndReason.aborted
  }
}

spec fn sends() -> Int { write.calls.size }

spec fn collects() -> Int { Broker.collect.calls.size }

fn deliver_stream(edit connection: Connection, reader: ReaderId, receipt_buffer: Size?) {
  // **Coverage.** After `OK` and its playing's id, the reader is sent each of its deliveries once
  // and in order, and then its ending. It's sent nothing else.
  claim before write(_, _, _, bytes) {
    if sends() == 0 {
      if receipt_buffer is some(buffer) {
        bytes == "OK {reader.stream.playing} {buffer}\n"
      } else {
        bytes == "OK {reader.stream.playing}\n"
      }
    } else if sends() == collects() {
      last Broker.collect returned delivery and bytes == protocol.encode_delivery(delivery)
    } else {
      sends() == collects() + 1
        and last Broker.ending_for returned some((ending, size))
        and bytes == protocol.encode_ending(ending, size)
    }
  }

  // Nothing is left out, however it ends, unless a write fails.
  claim if succeeds { sends() == collects() + 2 }
  claim after Broker.collect(_) returned _ { write called }
  claim before write(_, _, _, _) { write never failed }
  claim (write never failed) or fails EndReason.aborted or fails Stale {}

  claim before Broker.collect(id) {
    id == reader and sends() == collects() + 1 and write never failed
  }

  claim before Broker.ending_for(id) { id == reader and sends() == collects() + 1 }

  // **Credit, receipts and skips.** They're what its own lines say, and each line counts exactly
  // once.
  claim never uses Broker.grant except [obeying.obey]
  claim never uses Broker.add_receipt except [obeying.obey]
  claim never uses Broker.skip except [obeying.obey]
  claim never uses obeying.obey except [obeying.obey_next_line, obeying.obey_buffered_line]
  claim never uses Connection.read_line_or except [obeying.obey_next_line]
  claim never uses Connection.skip except [obeying.obey_buffered_line]
  claim before obeying.obey(given, _) { given == reader }
  claim before obeying.obey(_, _) { obeying.obey_next_line never failed }

  // **Holdups.** While it waits for credit, it doesn't count as sending. While a delivery or its
  // ending is being written, it does, so the stream isn't waiting for it to have a turn.
  claim before write(_, _, _, _) { sends() == 0 or Broker.mark_sent.calls.size < collects() }
  claim before Broker.mark_sent(id) { id == reader }
  claim before Connection.read_line_or(_, _, _, _) { Broker.mark_sent.calls.size == collects() }

  // **Turns.** It earns lines for just what it's sent, and for receipts only if it gives them.
  claim before Turns.new(gives_receipts) { gives_receipts == (receipt_buffer is not none) }
  claim before Turns.earn(_, bytes) {
    last protocol.encode_delivery returned wire and bytes == wire.size
  }

  // **Waking.** It waits on a key of its own, so other readers' news leaves it asleep.
  claim before Connection.read_line_or(_, _, key, _) { key == reader.notify() }

  playing = reader.stream.playing
  greeting = if receipt_buffer is some(buffer) {
    "OK {playing} {buffer}\n"
  } else {
    "OK {playing}\n"
  }

  connection.flush()  // The reply to AUTH may have been held back, and `write` would overtake it.
  var turns = Turns(gives_receipts: receipt_buffer is not none)
  write(edit connection, reader, edit turns, greeting)
  loop {
    invariant sends() == collects() + 1 and Broker.mark_sent.calls.size == collects()

    if turns.may_deliver(reader) {
      wire = protocol.encode_delivery(Broker.collect(reader))
      turns.earn(wire.size)
      write(edit connection, reader, edit turns, wire)
      if Broker.ending_for(reader) is some((ending, size)) {
        return write(edit connection, reader, edit turns, protocol.encode_ending(ending, size))
      }

      Broker.mark_sent(reader)
    }

    turns.read_between_deliveries(edit connection, reader)
  }
}

spec fn written() -> Int {
  Net.write_some.calls.sum(call => if call.result is :sent(size) { size } else { 0 })
}

// Goes on obeying lines while the socket is full, since the reader may not read again until it has
// written them. If this fails, part of a message may have gone, so no goodbye can follow.
fn write(edit connection: Connection, reader: ReaderId, edit turns: Turns, bytes: [u8]) {
  claim before Net.write_some(socket, rest) {
    socket == (old connection).socket and rest == bytes[written()..]
  }

  claim if succeeds { written() == bytes.size } else { fails EndReason.aborted or fails Stale {} }

  var at = 0, accepted_at = Clock.monotonic()
  while at < bytes.size {
    invariant 0 <= at <= bytes.size and at == written()

    :sent(size) = Net.write_some(connection.socket, bytes[at..]) else fail EndReason.aborted
    at += size
    if at == bytes.size { return }
    if size > 0 { accepted_at = Clock.monotonic() }
    if Clock.monotonic() - accepted_at >= stall_timeout { fail EndReason.aborted }

    input = turns.read_while_writing(edit connection, reader)
    if input is not :more {
      // The system makes some room long before it says so, which is why this wait is short.
      to_read: List<net.ConnId> = if input is :quiet { [connection.socket] } else { [] }
      _ = tasks.limit_waits(1s, () => Net.wait_for_any(to_read, [connection.socket]))
    }
  }
}
