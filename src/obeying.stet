// Reads a reader's lines before its ending, and does what they say.
import net
import server/listener { Connection }
import ./broker { Broker, ReaderId }
import ./protocol
import ./refusal { Refusal }

// Waits for a line and obeys it, unless there's news first.
pub fn obey_next_line(edit connection: Connection, reader: ReaderId) {
  claim before obey(_, line) { last Connection.read_line_or returned some(line) }
  claim Connection.read_line_or.calls.size <= 1 and obey.calls.size <= 1
  claim if succeeds {
    last Connection.read_line_or returned none or obey returned _
  }

  connection.mark_idle()
  line = connection.read_line_or(
    protocol.max_line_size,
    reader.notify(),
    () => Broker.has_news(reader),
  ) else return

  obey(reader, line)
}

// What follows the lines that were obeyed. It's `:trouble` if that's a line to refuse, or the end
// of the input. Those are left for `obey_next_line`, so that what came before them is answered
// first.
pub type Input = quiet | more | trouble

// Obeys the lines that have arrived, up to a limit, and says how many it did.
pub fn obey_waiting_lines(
  edit connection: Connection,
  reader: ReaderId,
  limit: Size,
) -> (Size, Input) {
  var lines: Size = 0, input: Input = :more
  while input is :more and lines < limit {
    if connection.buffered().has('\n') {
      if obey_buffered_line(edit connection, reader) { lines += 1 } else { input = :trouble }
    } else {
      input = take_in(edit connection)
    }
  }

  (lines, input)
}

// Adds what has arrived to a buffer that has no whole line.
fn take_in(edit connection: Connection) -> Input {
  if is_too_long(connection.buffered()) { return :trouble }
  match Net.peek(connection.socket) {
    :quiet => return :quiet
    :broken => return :trouble
    :has_input => connection.fill_buffer() catch _ { return :trouble }
  }

  :more
}

// It measures a line as `read_line` does, without the CR of its ending.
fn is_too_long(line: [u8]) -> Bool {
  (line.strip_suffix("\r") else line).size > protocol.max_line_size
}

// Takes the buffer's first line just if it could be obeyed.
fn obey_buffered_line(edit connection: Connection, reader: ReaderId) -> Bool {
  proved require connection.buffered().has('\n')
  claim before obey(_, line) { line == (old connection).buffered().cut('\n').0 }
  claim before Connection.skip(_, size) { last obey(_, line) returned _ and size == line.size + 1 }
  claim obey.calls.size <= 1 and Connection.skip.calls.size <= 1
  claim if succeeds {
    result == (obey returned _) and result == (Connection.skip called)
  }

  (line, _) = connection.buffered().cut('\n')
  if is_too_long(line) { return false }
  obey(reader, line) catch Refusal(_) { return false }
  connection.skip(line.size + 1)
  true
}

spec fn commands() -> Int {
  Broker.grant.calls.size + Broker.add_receipt.calls.size + Broker.skip.calls.size
}

fn obey(reader: ReaderId, line: [u8]) {
  claim before Broker.grant(id, bytes) {
    id == reader and protocol.parse_reader_command(line) returns :credit(bytes)
  }

  claim before Broker.add_receipt(id, offset) {
    id == reader and protocol.parse_reader_command(line) returns :stored(offset)
  }

  claim before Broker.skip(id) {
    id == reader and protocol.parse_reader_command(line) returns :skip
  }

  claim commands() <= 1
  claim succeeds
    == (Broker.grant returned _ or Broker.add_receipt returned _ or Broker.skip returned _)

  match protocol.parse_reader_command(line) {
    :credit(bytes) => Broker.grant(reader, bytes)
    :stored(offset) => Broker.add_receipt(reader, offset)
    :skip => Broker.skip(reader)
  }
}
