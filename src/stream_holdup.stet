// The answer to WHO: what a stream is waiting for, and why each of those readers isn't ready.
part of stream

// Why a reader can't take another byte. If it's `:backed_up`, it has to read before more credit
// would help. `:no_receipt` is for a reader that's past the byte that a deposit is waiting on.
pub table Cause | word: Str {
  absent        | "absent"
  no_credit     | "no-credit"
  backed_up     | "backed-up"
  no_receipt    | "no-receipt"
}

pub data Holdup { needed: Rule, causes: List<(Text, Cause)> }

fn Stream.waits_for_receipts(self) -> Bool {
  claim result
    == (@kind is :deposit
      and not @receipts.are_closed
      and not @receipts.have_reached(@rule, @played)
      and (@played == @receipts.safe + @sizes.buffer or @ending() is :complete))

  if @receipts.are_closed { return false }
  prove @receipts.have_reached(@rule, @played) == (@receipts.safe == @played) by {
    if @receipts.safe < @played {
      reached_by_more(@rule, @receipts, @played, @receipts, @receipts.safe + 1)
    }
  }

  safe = @safe() else return false
  safe < @played and (@played - safe == @sizes.buffer or @ending() is :complete)
}

// Who would keep the next byte from being played, whether or not it has been sent yet. If a deposit
// is waiting for receipts, it's who keeps the next byte from being safe.
pub fn Stream.holdup(self) -> Holdup? {
  claim if @waits_for_receipts() {
    result is some(holdup) and identical(some(holdup.needed), @rule.still_needed(@receipts))
  } else {
    (result is none) == (@ending() is not none or @rule.can_take(1, self))
      and (result is not some(holdup) or identical(some(holdup.needed), @rule.still_needed(self)))
  }

  // The causes are for just the readers in what's left of the rule, and each is true.
  claim if result is some(holdup) {
    holdup.causes.map(((name, _)) => name) == holdup.needed.names()
      and every (name, cause) in holdup.causes { @is_cause_for(name, cause) }
  }

  proof offers_are_receipts(@receipts, @rule, @receipts.safe + 1)
  needed = try @still_needed()
  Holdup { causes: needed.names().map(name => (name, @cause_for(name))), needed }
}

fn Stream.still_needed(self) -> Rule? {
  if @waits_for_receipts() { return @rule.still_needed(@receipts) }
  if @ending() is none { @rule.still_needed(self) } else { none }
}

spec fn Stream.is_cause_for(self, name: Text, cause: Cause) -> Bool {
  if @waits_for_receipts() and @finished.has(name) { return cause is :no_receipt }
  holder = @readers.get(:named(name)) else return cause is :absent
  if @waits_for_receipts() and holder.told > @receipts.safe { return cause is :no_receipt }
  has_credit = holder.granted > holder.delivered + holder.outbox.size
  match cause {
    :absent | :no_receipt => false
    :no_credit => not has_credit and not holder.is_writing
    :backed_up => has_credit or holder.is_writing
  }
}

fn Stream.cause_for(self, name: Text) -> Cause {
  if @waits_for_receipts()
      and @reached_by(:named(name)) is some(reached)
      and reached > @receipts.safe {
    return :no_receipt
  }

  holder = @readers.get(:named(name)) else return :absent
  if holder.credit() == 0 and not holder.is_writing { :no_credit } else { :backed_up }
}
