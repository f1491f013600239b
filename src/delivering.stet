// Sends a reader its OK, its deliveries and its ending, and obeys its lines in between.
import uuid { Uuid }
import server/listener { Connection, EndReason }
import ./broker { Broker, ReaderId, Role }
import ./obeying
import ./protocol
import ./stream { Stale }
import ./turns { Turns }
import ./writing { write }

spec fn writes() -> Int { write.calls.size }

spec fn collects() -> Int { Broker.collect.calls.size }

pub fn deliver_stream(edit connection: Connection, reader: ReaderId, role: Role) {
  // **Coverage.** After `OK` and its playing's id, the reader is sent each of its deliveries once
  // and in order, and then its ending. It's sent nothing else.
  claim before write(_, _, _, bytes) {
    if writes() == 0 {
      if role is :gives_receipts(buffer) {
        bytes == "OK {reader.stream.playing} {buffer}\n"
      } else {
        bytes == "OK {reader.stream.playing}\n"
      }
    } else if writes() == collects() {
      last Broker.collect returned delivery and bytes == protocol.encode_delivery(delivery)
    } else {
      writes() == collects() + 1
        and last Broker.ending_for returned some((ending, size))
        and bytes == protocol.encode_ending(ending, size)
    }
  }

  // Nothing is left out, however it ends, unless a write fails.
  claim if succeeds { writes() == collects() + 2 }
  claim after Broker.collect(_) returned _ { write called }
  claim before write(_, _, _, _) { write never failed }
  claim (write never failed) or fails EndReason.aborted or fails Stale {}

  claim before Broker.collect(id) {
    id == reader and writes() == collects() + 1 and write never failed
  }

  claim before Broker.ending_for(id) { id == reader and writes() == collects() + 1 }

  // **Credit, receipts and skips.** They're what its own lines say, and each line counts exactly
  // once.
  claim never uses Broker.grant except [obeying.obey]
  claim never uses Broker.add_receipt except [obeying.obey]
  claim never uses Broker.skip except [obeying.obey]
  claim never uses obeying.obey except [obeying.obey_next_line, obeying.obey_buffered_line]
  claim never uses Connection.read_line_or except [obeying.obey_next_line]
  claim never uses Connection.skip except [obeying.obey_buffered_line]
  claim before obeying.obey(given, _) { given == reader }
  claim before obeying.obey(_, _) { obeying.obey_next_line never failed }

  // **Holdups.** While it waits for credit, its connection doesn't count as writing. While a
  // delivery or its ending is being written, it does, so the stream isn't waiting for it to have a
  // turn.
  claim before write(_, _, _, _) { writes() == 0 or Broker.mark_written.calls.size < collects() }
  claim before Broker.mark_written(id) { id == reader }
  claim before Connection.read_line_or(_, _, _, _) { Broker.mark_written.calls.size == collects() }

  // **Turns.** It earns lines for just what it's sent, and for receipts only if it gives them.
  claim before Turns.new(gives_receipts) { gives_receipts == (role is :gives_receipts(_)) }
  claim before Turns.earn(_, bytes) {
    last protocol.encode_delivery returned wire and bytes == wire.size
  }

  // **Waking.** It waits on a key of its own, so other readers' news leaves it asleep.
  claim before Connection.read_line_or(_, _, key, _) { key == reader.notify() }

  connection.flush()  // The reply to AUTH may have been held back, and `write` would overtake it.
  var turns = Turns(gives_receipts: role is :gives_receipts(_))
  write(edit connection, reader, edit turns, greeting(reader.stream.playing, role))
  loop {
    invariant writes() == collects() + 1 and Broker.mark_written.calls.size == collects()

    if turns.may_deliver(reader) {
      wire = protocol.encode_delivery(Broker.collect(reader))
      turns.earn(wire.size)
      write(edit connection, reader, edit turns, wire)
      if Broker.ending_for(reader) is some((ending, size)) {
        return write(edit connection, reader, edit turns, protocol.encode_ending(ending, size))
      }

      Broker.mark_written(reader)
    }

    turns.read_between_deliveries(edit connection, reader)
  }
}

fn greeting(playing: Uuid, role: Role) -> Text {
  match role {
    :only_reads => "OK {playing}\n"
    :gives_receipts(buffer) => "OK {playing} {buffer}\n"
  }
}
