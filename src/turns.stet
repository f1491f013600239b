// How much of the broker's time a reader's lines get. Connections take turns, and in each turn a
// reader is written a delivery and has its waiting lines read.
//
// Each piece of 64 bytes that a reader is sent earns it a line for its grant, and one for its
// receipt if it gives those. A delivery's last piece may be shorter. If it has sent more lines than
// that, it's flooding, and the rest have to wait for later turns.
import tasks
import server/listener { Connection, EndReason }
import ./broker { Broker, ReaderId }
import ./obeying { Input }

const piece_size = 64

// What a turn may read even if its reader has earned nothing, so that a flood is read in the end.
// They take about as long as a full delivery does.
const least_lines = 256

// What a reader may send before it has earned any, so that a SKIP behind a burst of early lines is
// read in its first turn.
const starting_lines = 1 << 16

// The most that a reader can save up. One turn may read them all, while the other connections wait.
const most_saved_lines = 1 << 20

// How long old audio waits for a flood to be read. An endless one mustn't keep its reader behind.
const patience = 1s

// A stream counts as moving for this long after someone else has moved it.
const lull = 10ms

pub type Turns {
  gives_receipts: Bool,
  allowance: Size = starting_lines,
  flooding_since: MonotonicTime? = none,
  moved_at: MonotonicTime? = none,
}

pub fn Turns.new(gives_receipts: Bool = false) -> Turns { Turns { gives_receipts } }

// ## Taking turns

// Whether this turn writes a delivery. Old audio waits while a flood's lines come first.
pub fn Turns.may_deliver(self, reader: ReaderId) -> Bool {
  not (@puts_lines_first(Clock.monotonic()) and Broker.is_catching_up(reader))
}

// Lets the other connections have their turn, waits for a line or for news, and then obeys the
// reader's share of its lines.
pub fn Turns.read_between_deliveries(edit self, edit connection: Connection, reader: ReaderId) {
  // A stream can move by a delivery in each turn, so a reader that's behind needs more than one to
  // gain on it.
  if Broker.is_catching_up(reader) and not @is_flooding() {
    _ = tasks.yield_now()
  } else {
    _ = @give_way(reader)
  }

  obeying.obey_next_line(edit connection, reader)
  _ = @read_up_to(@share(), edit connection, reader)
}

// A turn while the reader's socket is full. The stream doesn't wait for this reader now, so it
// obeys only a few lines before the write is tried again.
pub fn Turns.read_while_writing(edit self, edit connection: Connection, reader: ReaderId) -> Input {
  input = @read_up_to(least_lines, edit connection, reader)
  if not @give_way(reader) { fail EndReason.aborted }
  input
}

fn Turns.read_up_to(
  edit self,
  limit: Size,
  edit connection: Connection,
  reader: ReaderId,
) -> Input {
  (lines, input) = obeying.obey_waiting_lines(edit connection, reader, limit)
  @note_read(lines, Clock.monotonic())
  input
}

// Lets the other connections have their turn. Returns false if this one has been canceled.
fn Turns.give_way(edit self, reader: ReaderId) -> Bool {
  if not @is_flooding() { return tasks.sleep(0s) is :woke }
  before = Broker.progress(reader.stream)
  has_woken = tasks.sleep(@pause(Clock.monotonic())) is :woke
  if Broker.progress(reader.stream) != before { @note_moved(Clock.monotonic()) }
  has_woken
}

// ## Keeping count

// A delivery of this many bytes is about to be written.
pub fn Turns.earn(edit self, bytes: Size) {
  earned = bytes.ceil_div(piece_size) * if @gives_receipts { 2 } else { 1 }
  @allowance = min(@allowance + earned, most_saved_lines)
}

// How many lines may be read in this turn.
fn Turns.share(self) -> Size { max(@allowance, least_lines) }

fn Turns.is_flooding(self) -> Bool { @flooding_since is not none }

// Whether old audio should wait for the lines that were left unread, since one may be a SKIP.
fn Turns.puts_lines_first(self, now: MonotonicTime) -> Bool {
  @flooding_since is some(start) and now - start < patience
}

// How long a flood sleeps between its turns. While any task is ready to run, as one is after a
// sleep of 0s, the sockets are looked at only about twice in a millisecond, and each of the
// archive's grants would wait for that. A real sleep slows the flood, so it's only for a moving
// stream.
fn Turns.pause(self, now: MonotonicTime) -> Duration {
  if @moved_at is some(moved) and now - moved < lull { 1us } else { 0s }
}

// The stream moved between this reader's turns.
fn Turns.note_moved(edit self, now: MonotonicTime) { @moved_at = now }

fn Turns.note_read(edit self, lines: Size, now: MonotonicTime) {
  @flooding_since = if lines < @share() { none } else { @flooding_since else now }
  @allowance = max(@allowance - lines, 0)
}
