// One reader's account of a stream. From the start, the stream is divided like this:
//
//     handed to the connection | outbox | gap to report | buffer | not yet played
//                            told                   position   played
//
// The outbox has been paid for with credit, and is never skipped. The buffer is waiting for credit.
// It's only a range of the stream's tape, so a reader that lags takes no memory of its own.
import ./sizes { Sizes }
import ./tape { Tape }

pub type Reader {
  pub readonly sizes: Sizes,
  pub readonly told: Size,
  pub readonly position: Size,
  pub readonly outbox: List<u8> = [],
  pub readonly granted: Int = 0,          // all the credit that it has given
  pub readonly delivered: Int = 0,        // all the bytes that have left its outbox
  pub readonly is_writing: Bool = false,  // whether its connection is writing what it collected
}
  claim @told + @outbox.size <= @position and @outbox.size <= @sizes.outbox

  // **Credit.** No reader is sent more bytes than it allowed.
  claim 0 <= @delivered and @delivered + @outbox.size <= @granted

  // Nothing counts as handed over unless `collect` returned it, and only `grant` gives credit.
  claim every method except [collect] { @told == old @told and @delivered == old @delivered }
  claim every method except [grant] { @granted == old @granted }
  claim every method except [collect, mark_written] { @is_writing == old @is_writing }

// What to send a reader next: the stream's bytes from offset `at`, and then a gap.
pub data Delivery { at: Size, bytes: List<u8>, gap: Size }

pub fn Reader.new(sizes: Sizes, from: Size) -> Reader {
  Reader { sizes, told: from, position: from }
}

pub fn Reader.credit(self) -> Int { @granted - @delivered - @outbox.size }

pub fn Reader.gap(self) -> Size {
  claim @told + @outbox.size + result == @position

  @position - @told - @outbox.size
}

// How many more bytes it can take now. It takes none behind a gap that's yet to be reported.
pub fn Reader.offer(self) -> Size {
  claim result <= @granted - @delivered - @outbox.size

  // A reader whose connection has taken everything offers its credit, up to a full outbox.
  claim if @told == @position { result == min(@granted - @delivered, @sizes.outbox) }

  // Only a gap or a full outbox keeps it from offering any of its credit.
  claim (result > 0)
    == (@granted > @delivered + @outbox.size and @gap() == 0 and @outbox.size < @sizes.outbox)

  if @gap() > 0 { 0 } else { min(@credit(), @sizes.outbox - @outbox.size) }
}

pub fn Reader.has_delivery(self) -> Bool { @told < @position }

// Whether the stream's next step could overflow its buffer. A step is at most an outbox.
pub fn Reader.is_nearly_full(self, played: Size) -> Bool {
  played - @position + @sizes.outbox > @sizes.buffer
}

// Whether it could be skipped just because the broker hasn't got round to it: it has a delivery,
// and its connection is free to write that. Nothing can protect a buffer that's smaller than a
// step.
pub fn Reader.is_owed_a_turn(self, played: Size) -> Bool {
  @is_nearly_full(played) and @has_delivery() and not @is_writing and @sizes.outbox <= @sizes.buffer
}

// Returns false if the total would be too large to count.
pub fn Reader.grant(edit self, bytes: Size) -> Bool {
  claim result == (old @granted + bytes <= Int.max_value())
  claim @granted == old @granted + if result { bytes } else { 0 }

  @granted = @granted.checked_add(bytes) else return false
  true
}

// Takes as much of what has been played as it can, and skips to `landing` if the rest overflows its
// buffer.
pub fn Reader.follow(edit self, tape: Tape, played: Size, landing: Size) {
  proved require @position <= played <= tape.end
  proved require played - @sizes.buffer <= landing <= played
  proved require tape.start <= @position or @offer() == 0 or @position == played

  // **Skipping.** It takes all that it offered to, and skips only if its buffer can't hold the
  // rest.
  spec taken = min(old @offer(), played - old @position)
  spec reached = old @position + taken
  claim @outbox == old @outbox + tape.whole[old @position..reached]
  claim @position == if played - reached > @sizes.buffer { landing } else { reached }

  size = min(@offer(), played - @position)
  if size > 0 {
    @outbox.extend(tape.between(@position, @position + size))
    @position += size
  }

  if played - @position > @sizes.buffer { @position = landing }
}

// Gives up its buffer as far as `landing`, which becomes a gap.
pub fn Reader.skip_to(edit self, landing: Size) {
  proved require @position <= landing
  claim @position == landing and @outbox == old @outbox

  @position = landing
}

pub fn Reader.collect(edit self) -> Delivery {
  // **Coverage.** Each delivery starts where the last one ended.
  claim result.at == old @told and @told == result.at + result.bytes.size + result.gap
  claim result.bytes == old @outbox and @delivered == old @delivered + result.bytes.size
  claim @told == @position == old @position
  claim @is_writing

  delivery = Delivery { at: @told, gap: @gap(), bytes: replace(edit @outbox, []) }
  @told = @position
  @delivered += delivery.bytes.size
  @is_writing = true
  delivery
}

pub fn Reader.mark_written(edit self) {
  claim not @is_writing

  @is_writing = false
}
