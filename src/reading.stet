// A reader's connection.
import net
import tasks
import server/listener { Connection, EndReason }
import ./audience { Audience }
import ./broker { Broker, ReaderId }
import ./closing
import ./protocol
import ./refusal { Refusal }
import ./stream { Stale }
import ./turns { Turns, least_lines }

const stall_timeout = 60s

// However the connection ends, this is dropped, and the reader's credit lapses.
unique type Seated { id: ReaderId } cleanup Broker.leave(id)

pub fn serve(edit connection: Connection, stream_name: Str, name: Str?, from: Size, playing: Str?) {
  // The reader is seated as it asked to be, and nothing but `deliver_stream` writes to it.
  claim before Broker.join(joined, given, offset, wanted) {
    joined == stream_name and given == name and offset == from and wanted == playing
  }

  claim before deliver_stream(_, given, _) { last Broker.join returned id and id == given.id }
  claim deliver_stream.calls.size <= 1
  claim never uses write except [deliver_stream]
  claim never uses Net.write_some except [
    write,
    Connection.flush,
    Connection.read_line,
    Connection.read_line_or,
    Connection.skip_line,
    Connection.fill_buffer,
  ]
  claim never uses network.io except [
    Connection.flush,
    Net.write_some,
    Net.wait_for_any,
    Connection.read_line,
    Connection.read_line_or,
    Connection.skip_line,
    Connection.fill_buffer,
    Net.peek,
    Net.read_some,
    Net.shutdown,
  ]

  // No ERR can follow a failed write or its ending. A Stale is a bug, which ends in a panic.
  claim (write never failed) or fails EndReason.aborted or fails Stale {}
  claim before Net.shutdown(_) { deliver_stream returned _ }
  claim after deliver_stream(_, _, _) returned _ { Net.shutdown called or Broker.finish failed _ }

  // **Sharing.** Every listener that gets in is counted, and nobody else is.
  claim before deliver_stream(_, _, _) { name is not none or Audience.admit returned _ }
  claim before Audience.admit(_) { name is none and Broker.join returned _ }

  // **Receipts.** It gives them, and finishes, only for its own seat.
  claim never uses Broker.add_receipt except [deliver_stream, closing.take_if_receipt]
  claim before closing.take_if_receipt(given, _) { last Broker.join returned id and id == given }
  claim before Broker.finish(given) {
    last Broker.join returned id and id == given and deliver_stream returned _
  }

  // **Skipping.** Only a line that's read before its ending can ask for a gap.
  claim never uses Broker.skip except [deliver_stream]

  connection.idle_timeout = forever
  seated = Seated { id: Broker.join(stream_name, name, from, playing) }
  if name is none { Audience.admit(connection.socket.key()) }
  receipt_buffer = Broker.receipt_buffer(seated.id)
  if receipt_buffer is none {
    deliver_stream(edit connection, seated, none)
    _ = take seated
    return closing.wait_for_close(edit connection, giver: none)
  }

  {
    deliver_stream(edit connection, seated, receipt_buffer)
    Broker.finish(seated.id)
    closing.wait_for_close(edit connection, giver: seated.id)
  } catch EndReason.aborted {
    closing.salvage_receipts(connection, seated.id)
    fail EndReason.aborted
  }
}

spec fn sends() -> Int { write.calls.size }

spec fn collects() -> Int { Broker.collect.calls.size }

fn deliver_stream(edit connection: Connection, seated: Seated, receipt_buffer: Size?) {
  // **Coverage.** After `OK` and its playing's id, the reader is sent each of its deliveries once
  // and in order, and then its ending. It's sent nothing else.
  claim before write(_, _, _, bytes) {
    if sends() == 0 {
      if receipt_buffer is some(buffer) {
        bytes == "OK {seated.id.stream.playing} {buffer}\n"
      } else {
        bytes == "OK {seated.id.stream.playing}\n"
      }
    } else if sends() == collects() {
      last Broker.collect returned delivery and bytes == protocol.encode_delivery(delivery)
    } else {
      sends() == collects() + 1
        and last Broker.ending_for returned some((ending, size))
        and bytes == protocol.encode_ending(ending, size)
    }
  }

  // Nothing is left out, however it ends, unless a write fails.
  claim if succeeds { sends() == collects() + 2 }
  claim after Broker.collect(_) returned _ { write called }
  claim before write(_, _, _, _) { write never failed }
  claim (write never failed) or fails EndReason.aborted or fails Stale {}

  claim before Broker.collect(id) {
    id == seated.id and sends() == collects() + 1 and write never failed
  }

  claim before Broker.ending_for(id) { id == seated.id and sends() == collects() + 1 }

  // **Credit, receipts and skips.** They're what its own lines say, and each line counts exactly
  // once.
  claim never uses Broker.grant except [obey]
  claim never uses Broker.add_receipt except [obey]
  claim never uses Broker.skip except [obey]
  claim never uses obey except [obey_next_line, obey_buffered_line]
  claim never uses Connection.read_line_or except [obey_next_line]
  claim never uses Connection.skip except [obey_buffered_line]
  claim before obey(given, _) { given.id == seated.id }
  claim before obey(_, _) { obey_next_line never failed }

  // **Holdups.** While it waits for credit, it doesn't count as sending. While a delivery or its
  // ending is being written, it does, so the stream isn't waiting for it to have a turn.
  claim before write(_, _, _, _) { sends() == 0 or Broker.mark_sent.calls.size < collects() }
  claim before Broker.mark_sent(id) { id == seated.id }
  claim before Connection.read_line_or(_, _, _, _) { Broker.mark_sent.calls.size == collects() }

  // **Turns.** It earns lines for just what it's sent, and for receipts only if it gives them.
  claim before Turns.new(gives_receipts) { gives_receipts == (receipt_buffer is not none) }
  claim before Turns.note_sent(_, bytes) {
    last protocol.encode_delivery returned wire and bytes == wire.size
  }

  // **Waking.** It waits on a key of its own, so other readers' news leaves it asleep.
  claim before Connection.read_line_or(_, _, key, _) { key == seated.id.notify() }

  playing = seated.id.stream.playing
  greeting = if receipt_buffer is some(buffer) {
    "OK {playing} {buffer}\n"
  } else {
    "OK {playing}\n"
  }

  connection.flush()  // The reply to AUTH may have been held back, and `write` would overtake it.
  var turns = Turns(gives_receipts: receipt_buffer is not none)
  write(edit connection, seated, edit turns, greeting)
  loop {
    invariant sends() == collects() + 1 and Broker.mark_sent.calls.size == collects()

    if not (turns.puts_lines_first(Clock.monotonic()) and Broker.is_catching_up(seated.id)) {
      wire = protocol.encode_delivery(Broker.collect(seated.id))
      turns.note_sent(wire.size)
      write(edit connection, seated, edit turns, wire)
      if Broker.ending_for(seated.id) is some((ending, size)) {
        return write(edit connection, seated, edit turns, protocol.encode_ending(ending, size))
      }

      Broker.mark_sent(seated.id)
    }

    // It's the other connections' turn. But a stream can move by a delivery in each turn, so a
    // reader that's behind needs more than one to gain on it.
    if Broker.is_catching_up(seated.id) and not turns.is_flooding() {
      _ = tasks.yield_now()
    } else {
      _ = give_way(seated, edit turns)
    }

    obey_next_line(edit connection, seated)
    (lines, _) = obey_waiting_lines(edit connection, seated, turns.share())
    turns.note_read(lines, Clock.monotonic())
  }
}

// Lets the other connections have their turn. Returns false if this one has been canceled.
fn give_way(seated: Seated, edit turns: Turns) -> Bool {
  if not turns.is_flooding() { return tasks.sleep(0s) is :woke }
  before = Broker.progress(seated.id.stream)
  has_woken = tasks.sleep(turns.pause(Clock.monotonic())) is :woke
  if Broker.progress(seated.id.stream) != before { turns.note_moved(Clock.monotonic()) }
  has_woken
}

spec fn written() -> Int {
  Net.write_some.calls.sum(call => if call.result is :sent(size) { size } else { 0 })
}

// Goes on obeying lines while the socket is full, since the reader may not read again until it has
// written them. If this fails, part of a message may have gone, so no goodbye can follow.
fn write(edit connection: Connection, seated: Seated, edit turns: Turns, bytes: [u8]) {
  claim before Net.write_some(socket, rest) {
    socket == (old connection).socket and rest == bytes[written()..]
  }

  claim if succeeds { written() == bytes.size } else { fails EndReason.aborted or fails Stale {} }

  var at = 0, accepted_at = Clock.monotonic()
  while at < bytes.size {
    invariant 0 <= at <= bytes.size and at == written()

    :sent(size) = Net.write_some(connection.socket, bytes[at..]) else fail EndReason.aborted
    at += size
    if at == bytes.size { return }
    if size > 0 { accepted_at = Clock.monotonic() }
    if Clock.monotonic() - accepted_at >= stall_timeout { fail EndReason.aborted }

    // The stream doesn't wait for this reader now, so the write is tried again after a few lines.
    (lines, input) = obey_waiting_lines(edit connection, seated, least_lines)
    turns.note_read(lines, Clock.monotonic())
    if not give_way(seated, edit turns) { fail EndReason.aborted }
    if input is not :more {
      // The system makes some room long before it says so, which is why this wait is short.
      to_read: List<net.ConnId> = if input is :quiet { [connection.socket] } else { [] }
      _ = tasks.limit_waits(1s, () => Net.wait_for_any(to_read, [connection.socket]))
    }
  }
}

// Waits for a line and obeys it, unless there's news first.
fn obey_next_line(edit connection: Connection, seated: Seated) {
  claim before obey(_, line) { last Connection.read_line_or returned some(line) }
  claim Connection.read_line_or.calls.size <= 1 and obey.calls.size <= 1
  claim if succeeds {
    last Connection.read_line_or returned none or obey returned _
  }

  connection.mark_idle()
  line = connection.read_line_or(
    protocol.max_line_size,
    seated.id.notify(),
    () => Broker.has_news(seated.id),
  ) else return

  obey(seated, line)
}

// What follows the lines that were obeyed. It's `:trouble` if that's a line to refuse, or the end
// of the input. Those are left for `obey_next_line`, so that what came before them is answered
// first.
type Input = quiet | more | trouble

// Obeys the lines that have arrived, up to a limit, and says how many it did.
fn obey_waiting_lines(edit connection: Connection, seated: Seated, limit: Size) -> (Size, Input) {
  var lines: Size = 0, input: Input = :more
  while input is :more and lines < limit {
    if connection.buffered().has('\n') {
      if obey_buffered_line(edit connection, seated) { lines += 1 } else { input = :trouble }
    } else {
      input = take_in(edit connection)
    }
  }

  (lines, input)
}

// Adds what has arrived to a buffer that has no whole line.
fn take_in(edit connection: Connection) -> Input {
  if is_too_long(connection.buffered()) { return :trouble }
  match Net.peek(connection.socket) {
    :quiet => return :quiet
    :broken => return :trouble
    :has_input => connection.fill_buffer() catch _ { return :trouble }
  }

  :more
}

fn is_too_long(line: [u8]) -> Bool {
  (line.strip_suffix("\r") else line).size > protocol.max_line_size
}

// Takes the buffer's first line just if it could be obeyed.
fn obey_buffered_line(edit connection: Connection, seated: Seated) -> Bool {
  proved require connection.buffered().has('\n')
  claim before obey(_, line) { line == (old connection).buffered().cut('\n').0 }
  claim before Connection.skip(_, size) { last obey(_, line) returned _ and size == line.size + 1 }
  claim obey.calls.size <= 1 and Connection.skip.calls.size <= 1
  claim if succeeds {
    result == (obey returned _) and result == (Connection.skip called)
  }

  (line, _) = connection.buffered().cut('\n')
  if is_too_long(line) { return false }
  obey(seated, line) catch Refusal(_) { return false }
  connection.skip(line.size + 1)
  true
}

spec fn commands() -> Int {
  Broker.grant.calls.size + Broker.add_receipt.calls.size + Broker.skip.calls.size
}

fn obey(seated: Seated, line: [u8]) {
  claim before Broker.grant(id, bytes) {
    id == seated.id and protocol.parse_reader_command(line) returns :credit(bytes)
  }

  claim before Broker.add_receipt(id, offset) {
    id == seated.id and protocol.parse_reader_command(line) returns :stored(offset)
  }

  claim before Broker.skip(id) {
    id == seated.id and protocol.parse_reader_command(line) returns :skip
  }

  claim commands() <= 1
  claim succeeds
    == (Broker.grant returned _ or Broker.add_receipt returned _ or Broker.skip returned _)

  match protocol.parse_reader_command(line) {
    :credit(bytes) => Broker.grant(seated.id, bytes)
    :stored(offset) => Broker.add_receipt(seated.id, offset)
    :skip => Broker.skip(seated.id)
  }
}
