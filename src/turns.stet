// How much of the broker's time a reader's lines get. Connections take turns, and in each turn a
// reader is written a delivery and has its waiting lines read.
//
// Each piece of 64 bytes that a reader is sent earns it a line for its grant, and one for its
// receipt if it gives those. A delivery's last piece may be shorter. If it has sent more lines than
// that, it's flooding, and the rest have to wait for later turns.

const piece_size = 64
pub const least_lines = 256  // They take about as long as a full delivery does.
const first_lines = 1 << 16
const most_lines = 1 << 20

// How long old audio waits for a flood to be read. An endless one mustn't keep its reader behind.
const patience = 1s

// A stream counts as moving for this long after someone else has moved it.
const lull = 10ms

pub type Turns {
  gives_receipts: Bool,
  allowance: Size = first_lines,
  flooding_since: MonotonicTime? = none,
  moved_at: MonotonicTime? = none,
}

pub fn Turns.new(gives_receipts: Bool = false) -> Turns { Turns { gives_receipts } }

// How many lines may be read in this turn.
pub fn Turns.share(self) -> Size { max(@allowance, least_lines) }

pub fn Turns.is_flooding(self) -> Bool { @flooding_since is not none }

// Whether old audio should wait for the lines that were left unread, since one may be a SKIP.
pub fn Turns.puts_lines_first(self, now: MonotonicTime) -> Bool {
  @flooding_since is some(start) and now - start < patience
}

// How long a flood sleeps between its turns. While any task is ready to run, as one is after a
// sleep of 0s, the sockets are looked at only about twice in a millisecond, and each of the
// archive's grants would wait for that. A real sleep slows the flood, so it's only for a moving
// stream.
pub fn Turns.pause(self, now: MonotonicTime) -> Duration {
  if @moved_at is some(moved) and now - moved < lull { 1us } else { 0s }
}

// The stream moved between this reader's turns.
pub fn Turns.note_moved(edit self, now: MonotonicTime) { @moved_at = now }

pub fn Turns.note_sent(edit self, bytes: Size) {
  earned = bytes.ceil_div(piece_size) * if @gives_receipts { 2 } else { 1 }
  @allowance = min(@allowance + earned, most_lines)
}

pub fn Turns.note_read(edit self, lines: Size, now: MonotonicTime) {
  @flooding_since = if lines < @share() { none } else { @flooding_since else now }
  @allowance = max(@allowance - lines, 0)
}
