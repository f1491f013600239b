// What a deposit adds to a stream: who gives receipts, and where that lets them start and skip to.
part of stream

// The name under which the reader in this seat gives receipts, or none if it doesn't give any.
pub fn Kind.receipt_giver(self, seat: Seat) -> Str? {
  from seat
  claim (result is not none) == (self is :deposit and seat is :named(_))

  // In this order, the compiler tests the kind once for all the readers in `play`'s loop.
  :named(name) = seat else return none
  if self is :deposit { name } else { none }
}

// Returns none unless it's a deposit.
pub fn Stream.safe(self) -> Size? {
  if @kind is :deposit { @receipts.safe } else { none }
}

// The furthest offset that a reader may join from.
fn Stream.furthest_start(self, seat: Seat) -> Size {
  if @kind.receipt_giver(seat) is some(name) { @receipts.furthest_start(name) } else { @played }
}

// Where readers go when they skip. It's apart from the Stream so that `play` can use it while it's
// changing the readers.
data Landings { kind: Kind, safe: Size, live_edge: Size }

fn Landings.of(self, seat: Seat) -> Size {
  if @kind.receipt_giver(seat) is none { @live_edge } else { @safe }
}

fn Stream.landings_at(self, live_edge: Size) -> Landings {
  Landings { kind: @kind, safe: @receipts.safe, live_edge }
}

fn Stream.landing(self, seat: Seat) -> Size { @landings_at(@played).of(seat) }

// Takes a reader's receipt for all that it was handed before `offset`.
pub fn Stream.add_receipt(edit self, seat: Seat, offset: Size) {
  // It counts just if its reader's connection has got that far, and only for that reader.
  claim succeeds
    == (@kind is :deposit
      and seat is :named(name)
      and if (old @readers).get(seat) is some(giver) {
        offset <= giver.told
      } else {
        (old @finished).has(name) and offset <= old @played
      })

  claim every name: Text {
    @receipts.stored_by(name) == max(
      (old @receipts).stored_by(name),
      if succeeds and seat == :named(name) and not @receipts.are_closed { offset } else { 0 },
    )
  }

  name = @kind.receipt_giver(seat) else fail Refusal.bad_command
  reached = @reached_by(seat) else fail Stale {}
  if offset > reached { fail Refusal.bad_offset }
  @receipts.add(@rule, name, offset)
  @play()
}

// A deposit's named reader has been sent its ending. It keeps its name, and may give receipts.
pub fn Stream.finish(edit self, seat: Seat) {
  claim every other: Seat {
    other == seat or @readers.has(other) == (old @readers).has(other)
  }

  claim succeeds
    == (@kind is :deposit and seat is :named(_) and (old self).ending_for(seat) is not none)
  claim @readers.has(seat) == (fails and (old @readers).has(seat))
  claim every name: Text {
    @finished.has(name) == ((old @finished).has(name) or (succeeds and seat == :named(name)))
  }

  name = @kind.receipt_giver(seat) else fail Stale {}
  if @ending_for(seat) is none { fail Stale {} }
  @readers.swap_remove(seat)
  @finished.add(name)
}
