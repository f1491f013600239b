// How much may be waiting at each point on a stream's way from its publisher to a reader.

pub type ByteCount = Int where 0 <= it <= 1 << 30

pub data Sizes {
  window: ByteCount,  // how far the publisher may send ahead of what has been played
  buffer: ByteCount,  // how far a reader may lag before it skips ahead
  outbox: ByteCount,  // how much may wait for its connection before its credit stops counting
}

// The tape has to reach a buffer's length back. It's trimmed only once it has twice that.
pub fn Sizes.tape_capacity(self) -> Size { 2 * @buffer + @window }
