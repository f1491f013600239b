// How many streams the server's memory has room for.
//
// It's worked out once, before any client connects. Later, the memory in use would include what
// stuck readers hold, which already has room kept for it, and so they could keep a new stream out.
import server/config
import ./tape { Tape }

const max_samples = 16

// The listener lets connections in however much the streams hold, so streams have to leave room for
// all of them. Near its memory limit, the server would end whichever connection next needed some.
pub fn room_for_streams(tape_capacity: Size, for_connections: Size) -> Size {
  require tape_capacity > 0

  // An allocation is rounded up, so this makes some tapes to see what one takes. A single one
  // that's never used would be optimized away.
  needed = tape_capacity + for_connections
  spare = spare_bytes()
  var samples = List<Tape>()
  while samples.size < max_samples and config.has_memory_for_growth(needed) {
    samples.push(Tape(tape_capacity))
  }

  // The samples may be freed at their last use, so that has to come after this.
  taken = spare - spare_bytes()
  if samples.size < max_samples { return samples.size }
  after_first = Size.of(spare - needed) else panic("the samples fit in the spare memory")
  1 + after_first / max(taken / samples.size, tape_capacity)
}

// With no memory limit, as in a scene, this stays at its largest.
fn spare_bytes() -> Size {
  Size.largest().partition_point(bytes => config.has_memory_for_growth(bytes))
}
