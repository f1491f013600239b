// The part of a stream that the broker still holds. Offsets count from the start of the stream.

pub type Tape {
  pub readonly start: Size = 0,
  pub readonly end: Size = 0,
  held: List<u8> = [],
  pub readonly whole: ProofOnly<List<u8>> = proof_only([]),  // all that was ever appended
}
  claim @start <= @end and @held.size == @end - @start
  claim @whole.size == @end and @held == @whole[@start..]

// The memory is taken at once, so a tape never grows. memory.stet relies on that when it measures
// some tapes at the start, to fix how many streams there's room for.
pub fn Tape.new(capacity: Size) -> Tape {
  claim result.end == 0

  var held = List<u8>()
  held.reserve(capacity)
  Tape { held }
}

pub fn Tape.append(edit self, bytes: [u8]) {
  proved require Size.of(@end + bytes.size) is not none
  claim @whole == old @whole + bytes and @start == old @start

  @held.extend(bytes)
  @end += bytes.size
  @whole = proof_only(@whole + bytes)
}

pub fn Tape.between(self, from: Size, to: Size) -> [u8] {
  proved require @start <= from <= to <= @end
  claim result == @whole[from..to]

  @held[from - @start..to - @start]
}

// This moves the bytes that are left, so call it seldom.
pub fn Tape.forget_before(edit self, offset: Size) {
  proved require @start <= offset <= @end
  claim @start == offset and @whole == old @whole

  @held.remove_range(0, offset - @start)
  @start = offset
}

// Forgets everything, and gives back the memory that was taken for it.
pub fn Tape.release(edit self) {
  claim @start == @end and @whole == old @whole

  @held = []
  @start = @end
}

test "bytes keep their offsets when earlier ones are forgotten" {
  var tape = Tape(4)
  tape.append("once ")
  tape.forget_before(2)
  tape.append("upon")
  expect tape.between(3, 7) == "e up"
  expect tape.start == 2 and tape.end == 9
}
