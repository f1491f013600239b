// What a reader makes of the bytes that it's sent. It follows README.md, shares nothing with
// protocol.stet's encoder, and is only for proofs.

// The stream as a reader has it: a byte for each offset that it received, and none for each that
// it was told it had missed.
pub spec fn received(bytes: [u8]) -> [u8?] { bytes.map(byte => some(byte)) }

pub spec fn missed(size: Int) -> [u8?] { range_list(0, size).map(_ => none) }

// Reads DATA and GAP messages as the stream from offset `at` on. The result is none if one is
// malformed or empty, or doesn't start where the last one ended.
pub spec fn heard(wire: [u8], at: Int) -> [u8?]? {
  decreases wire.size

  if wire.size == 0 { return [] }
  if size_after("DATA {at} ", wire) is some((size, rest)) and 0 < size <= rest.size {
    received(rest[..size]) + try heard(rest[size..], at + size)
  } else if size_after("GAP {at} ", wire) is some((size, rest)) and 0 < size {
    missed(size) + try heard(rest, at + size)
  } else {
    none
  }
}

// The number that ends a line which begins with `start`, and what follows that line.
spec fn size_after(start: [u8], wire: [u8]) -> (Int, [u8])? {
  claim if result is some((_, rest)) { rest.size < wire.size }

  if not start.is_prefix_of(wire) { return none }
  end = wire.skip(start.size, ascii_set("0123456789"))
  if end == start.size or wire.get(end) != some('\n') { return none }
  (value_of_digits(wire[start.size..end], 10), wire[end + 1..])
}

// ## Lemmas

proof fn size_reads_back(start: [u8], size: Int, rest: [u8]) {
  require size >= 0
  claim size_after(start, start + "{size}\n" + rest) is some((read, after))
    and read == size
    and after == rest

  number_reads_back_at(start + "{size}\n" + rest, start.size, size)
}

pub proof fn data_is_heard(at: Int, bytes: [u8], rest: [u8]) {
  require bytes.size > 0
  claim if heard(rest, at + bytes.size) is some(later) {
    heard("DATA {at} {bytes.size}\n" + bytes + rest, at) == some(received(bytes) + later)
  }

  size_reads_back("DATA {at} ", bytes.size, bytes + rest)
}

pub proof fn gap_is_heard(at: Int, size: Int, rest: [u8]) {
  require size > 0
  claim if heard(rest, at + size) is some(later) {
    heard("GAP {at} {size}\n" + rest, at) == some(missed(size) + later)
  }

  size_reads_back("GAP {at} ", size, rest)
}
