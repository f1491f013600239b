// How much of the broker's time a reader's lines get. Connections take turns, and in each turn a
// reader is written a delivery and has its waiting lines read.
//
// A reader may answer every byte with a line, so each byte that it's sent earns it one. If it has
// sent more lines than that, it's flooding. It then earns none until they've all been read, so that
// it costs the others little.

const least_lines = 256  // They take about as long as a full delivery does.
const first_lines = 1 << 16
const most_lines = 1 << 20

pub type Turns { allowance: Size = first_lines, pub readonly is_flooding: Bool = false }

pub fn Turns.new() -> Turns { Turns {} }

// How many lines may be read in this turn.
pub fn Turns.share(self) -> Size { max(@allowance, least_lines) }

pub fn Turns.note_sent(edit self, bytes: Size) {
  if not @is_flooding { @allowance = min(@allowance + bytes, most_lines) }
}

pub fn Turns.note_read(edit self, lines: Size) {
  @is_flooding = lines >= @share()
  @allowance = max(@allowance - lines, 0)
}

test "a reader that answers every byte with a line has them all read, even in bursts" {
  deliveries_at_once = each(1, 8)
  var turns = Turns()
  for _ in 0..100 {
    for _ in 0..deliveries_at_once { turns.note_sent(65_536) }

    expect turns.share() > deliveries_at_once * 65_536
    turns.note_read(deliveries_at_once * 65_536)
  }
}

test "a flood gets the least share, whatever its reader is sent, until it has all been read" {
  var turns = Turns()
  for _ in 0..3 {
    turns.note_read(turns.share())
    turns.note_sent(65_536)
    expect turns.share() == 256
  }

  turns.note_read(255)
  turns.note_sent(65_536)
  expect turns.share() == 65_536
}
