// A reader is sent runs of equal deliveries, one in each turn.
type DataSize = Int where 1 <= it <= 65_536
type Repeats = Int where 1 <= it <= 3000
type Runs = List<(DataSize, Repeats)> where it.size <= 5

type Piece = Int where 1 <= it <= 65_536

// Reads what it may of the `waiting` lines, and returns how many that was.
fn Turns.read_from(edit self, edit waiting: Int) -> Size {
  lines = Size.of(min(waiting, @share())) else panic("a negative count")
  @note_read(lines, Clock.monotonic())
  waiting -= lines
  lines
}

test "whatever its pieces, a reader has little more read than one that grants 64 bytes at a time" (
  runs: Runs,
  piece: Piece,
) {
  var turns = Turns(), sent = 0, waiting = 0, lines_read = 0, count = 0
  for (size, repeats) in runs {
    for _ in 0..repeats {
      turns.earn(size)
      waiting += (sent + size) / piece - sent / piece
      sent += size
      lines_read += turns.read_from(edit waiting)
      count += 1
      expect lines_read <= 65_536 + sent / 64 + 256 * count
    }
  }
}

// It may begin with a flood of grants, and it may answer several deliveries together.
test "a reader whose lines each cover 64 bytes or a whole DATA has them read as fast as they come" (
  runs: Runs,
  piece: Piece,
) {
  together = each(1, 8)
  lines_for_each = each(1, 2)  // The second is a receipt.
  var turns = Turns(gives_receipts: lines_for_each == 2), waiting = each(0, 100_000)
  step = max(piece, 64)
  for (size, repeats) in runs {
    for _ in 0..repeats {
      left_over = waiting
      for _ in 0..together {
        turns.earn(size)
        waiting += lines_for_each * size.ceil_div(step)
      }

      _ = turns.read_from(edit waiting)
      expect waiting <= left_over
    }
  }
}

test "a flood gets what its reader has earned, or else the least share" {
  var turns = Turns()
  for (bytes, share) in [(0, 256), (65_536, 1024), (100, 256)] {
    turns.note_read(turns.share(), Clock.monotonic())
    turns.earn(Size(bytes))
    expect turns.is_flooding() and turns.share() == share
  }

  turns.note_read(255, Clock.monotonic())
  expect not turns.is_flooding()
}

test "a flood is put ahead of old audio for its first second" {
  start = Clock.monotonic()
  var turns = Turns()
  expect not turns.puts_lines_first(start)
  for elapsed in [0ms, 999ms, 1s, 1h] {
    turns.note_read(turns.share(), start + elapsed)
    expect turns.puts_lines_first(start + elapsed) == (elapsed < 1s)
  }
}

test "a flood sleeps between its turns only while others are moving its stream" {
  start = Clock.monotonic()
  var turns = Turns()
  expect turns.pause(start) == 0s
  turns.note_moved(start)
  expect turns.pause(start + 9ms) > 0s and turns.pause(start + 10ms) == 0s
}
