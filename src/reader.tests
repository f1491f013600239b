const small = Sizes { window: 26, buffer: 4, outbox: 3 }

fn alphabet() -> Tape {
  var tape = Tape(26)
  tape.append("abcdefghijklmnopqrstuvwxyz")
  tape
}

fn reader_with(credit: Size) -> Reader {
  var reader = Reader(small, 0)
  expect reader.grant(credit)
  reader
}

fn delivery(at: Size, text: Str, gap: Size) -> Delivery { Delivery { at, bytes: text.bytes, gap } }

test "what a reader has no credit for waits in its buffer" {
  var reader = reader_with(2)
  reader.follow(alphabet(), 6, 6)
  expect reader.collect() == delivery(0, "ab", 0)
  expect reader.grant(1)
  reader.follow(alphabet(), 6, 6)
  expect reader.collect() == delivery(2, "c", 0)
}

test "one byte more than the buffer holds skips the reader to the live edge" {
  var reader = reader_with(2)
  reader.follow(alphabet(), 7, 7)
  expect reader.collect() == delivery(0, "ab", 5)
  expect reader.grant(9)
  reader.follow(alphabet(), 8, 8)
  expect reader.collect() == delivery(7, "h", 0)
}

test "a reader that skips short of the live edge gets the rest after its gap" {
  var reader = reader_with(0)
  reader.follow(alphabet(), 7, 5)
  expect reader.grant(9)
  expect reader.collect() == delivery(0, "", 5)
  reader.follow(alphabet(), 7, 5)
  expect reader.collect() == delivery(5, "fg", 0)
}

test "credit stops counting while the outbox is full" {
  var reader = reader_with(100)
  reader.follow(alphabet(), 3, 3)
  expect reader.offer() == 0
  expect reader.collect() == delivery(0, "abc", 0)
  expect reader.offer() == 3
}

test "gaps that haven't been reported merge, and cost no credit" {
  var reader = reader_with(0)
  reader.follow(alphabet(), 5, 5)
  expect reader.grant(2)
  reader.follow(alphabet(), 10, 10)
  expect reader.collect() == delivery(0, "", 10)
  expect reader.credit() == 2
}

test "credit that can't be counted is refused" {
  var reader = reader_with(0)
  for _ in 0..127 { expect reader.grant(1 << 56) }

  expect not reader.grant(1 << 56)
  expect reader.credit() == 127 << 56
}
