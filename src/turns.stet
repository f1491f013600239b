// How much of the broker's time a reader's lines get. Connections take turns, and in each turn a
// reader is written a delivery and has its waiting lines read.
//
// A reader may answer every byte with a line, so each byte that it's sent earns it one. If it has
// sent more lines than that, it's flooding. It then earns none until they've all been read, so that
// it costs the others little.

pub const least_lines = 256  // They take about as long as a full delivery does.
const first_lines = 1 << 16
const most_lines = 1 << 20

// How long old audio waits for a flood to be read. An endless one mustn't keep its reader behind.
const patience = 1s

pub type Turns { allowance: Size = first_lines, flooding_since: MonotonicTime? = none }

pub fn Turns.new() -> Turns { Turns {} }

// How many lines may be read in this turn.
pub fn Turns.share(self) -> Size { max(@allowance, least_lines) }

pub fn Turns.is_flooding(self) -> Bool { @flooding_since is not none }

// Whether old audio should wait for the lines that were left unread, since one may be a SKIP.
pub fn Turns.puts_lines_first(self, now: MonotonicTime) -> Bool {
  @flooding_since is some(start) and now - start < patience
}

pub fn Turns.note_sent(edit self, bytes: Size) {
  if not @is_flooding() { @allowance = min(@allowance + bytes, most_lines) }
}

pub fn Turns.note_read(edit self, lines: Size, now: MonotonicTime) {
  @flooding_since = if lines < @share() { none } else { @flooding_since else now }
  @allowance = max(@allowance - lines, 0)
}

test "a reader that answers every byte with a line has them all read, even in bursts" {
  deliveries_at_once = each(1, 8)
  var turns = Turns()
  for _ in 0..100 {
    for _ in 0..deliveries_at_once { turns.note_sent(65_536) }

    expect turns.share() > deliveries_at_once * 65_536
    turns.note_read(deliveries_at_once * 65_536, Clock.monotonic())
  }
}

test "a flood gets the least share, whatever its reader is sent, until it has all been read" {
  var turns = Turns()
  for _ in 0..3 {
    turns.note_read(turns.share(), Clock.monotonic())
    turns.note_sent(65_536)
    expect turns.share() == 256
  }

  turns.note_read(255, Clock.monotonic())
  turns.note_sent(65_536)
  expect turns.share() == 65_536
}

test "a flood is put ahead of old audio for its first second" {
  start = Clock.monotonic()
  var turns = Turns()
  expect not turns.puts_lines_first(start)
  for elapsed in [0ms, 999ms, 1s, 1h] {
    turns.note_read(turns.share(), start + elapsed)
    expect turns.puts_lines_first(start + elapsed) == (elapsed < 1s)
  }
}
