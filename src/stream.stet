// One stream: what its publisher has sent, how much of that has been played, and its readers.
// Every change ends by playing as much as the rule allows, unless a reader is owed a turn first.
part stream_deposit, stream_holdup

import ./reader { Delivery, Reader }
import ./receipts { Receipts, nothing_is_safe_at_first, offers_are_receipts, reached_by_more }
import ./refusal { Refusal }
import ./rule {
  Offers, Rule, met_by_all_or_none, met_by_takers, taken_by_more, taken_by_the_needed,
}
import ./sizes { Sizes }
import ./tape { Tape }

// A reader's place in a stream. A listener has no name, so it never counts toward the rule.
pub type Seat = named(Text) | listener(Int)

pub spec fn Seat.is_for(self, name: Str?) -> Bool {
  match self {
    :named(seated) => name == seated
    :listener(_) => name is none
  }
}

// A stream is `:cut` if its publisher went away before it had been played to its END.
pub type Ending = complete | cut

// A `:deposit` is a stream whose named readers give receipts.
pub type Kind = plain | deposit

pub type Stream {
  pub readonly kind: Kind,
  pub readonly rule: Rule,
  pub readonly sizes: Sizes,
  pub readonly tape: Tape,
  pub readonly played: Size = 0,
  pub readonly readers: Map<Seat, Reader> = Map(),
  pub readonly has_end: Bool = false,      // whether the publisher has sent all that it will
  pub readonly is_given_up: Bool = false,  // whether its tape's memory has been given back
  pub readonly receipts: Receipts = Receipts(),
  // A deposit's named readers that have been sent their ending, and haven't left. They need no
  // tape, so they aren't among the `readers`.
  pub readonly finished: Set<Text> = Set(),
  is_cut: Bool = false,
  joins: Int = 0,  // how many readers have ever joined, which gives each listener a new number
}
  claim (@is_given_up or @tape.start <= max(@played - @sizes.buffer, 0)) and @played <= @tape.end
  claim every _, each in @readers { is_following(each, @tape, @played, @sizes) }
  claim every seat, _ in @readers { seat is not :listener(number) or number < @joins }

  // **Memory.** However long the stream gets, the tape stays within what was reserved for it.
  claim @played - @tape.start <= 2 * @sizes.buffer and @tape.end - @played <= @sizes.window
  claim @tape.end - @tape.start <= @sizes.tape_capacity()

  // **Giving up.** A stream that's given up is over, and nobody is waiting for its tape.
  claim not @is_given_up or @is_cut or (@has_end and @played == @tape.end)
  claim not @is_given_up or every _, each in @readers { each.position == @played }
  claim every method except [give_up] { @is_given_up == old @is_given_up }

  // **Pacing.** Whatever is played is put in the outbox of every reader of a satisfying group, and
  // so is covered by their credit.
  claim every method {
    @played == old @played
      or (@played > old @played and @rule.is_met(name => @has_in_outbox(name, old @played)))
  }
  claim every method {
    identical(@rule, old @rule) and @sizes == old @sizes and @kind == old @kind
  }

  // **Accounts.** A reader's credit comes only from its own grants, and only its own `collect`
  // takes anything from its outbox. Each of the exceptions has its own claim.
  claim every method except [grant, skip, collect, give_up] {
    every seat, _ in @readers {
      @keeps_credit(old self, seat) and @keeps_outbox(old self, seat)
    }
  }
  claim every method except [finish, leave] {
    every seat, _ in old @readers { @readers.has(seat) }
  }

  // A reader that has finished keeps its name until it leaves.
  claim every method except [finish, leave] { identical(@finished, old @finished) }

  // **Keeping up.** If the buffer is as large as the outbox, a reader that has credit misses
  // nothing unless its connection is still writing to it. In particular, it never pays for having
  // been left waiting for its turn.
  claim every method except [skip, give_up] {
    every seat, _ in @readers {
      @sizes.buffer < @sizes.outbox or @spares_if_ready(old self, seat)
    }
  }

  // **Resuming.** A reader that the rule needs is never skipped, and the stream never gets more
  // than a buffer past what it has received unless it grants more than that. `join` and `skip` have
  // their own claims.
  claim every method except [join, skip] {
    every name: Text { not @rule.needs(name) or @keeps_resumable(old self, name) }
  }

  // **Content.** Nothing that the publisher has sent is ever changed.
  claim every method except [append] { @tape.whole == old @tape.whole }

  // **Ending.** Once a stream is over, it stays over, at the same length.
  claim every method {
    if old @ending() is some(ending) { @ending() == ending and @played == old @played }
  }

  // It's cut only if its publisher leaves, and complete only if its publisher has said END.
  claim every method except [abandon] { @is_cut == old @is_cut }
  claim every method except [mark_end] { @has_end == old @has_end }

  // **News.** Apart from its own calls, a reader gets news only when the stream advances, ends or
  // is given up.
  claim every method except [join, grant, skip, collect, give_up] {
    every seat: Seat { @has_no_quiet_news(old self, seat) }
  }

  // **Safety.** The safe offset is the highest that a satisfying group's receipts have reached. It
  // grows only over bytes that each of that group was handed. `collect` and `add_receipt` say
  // exactly what counts as handed and as stored. Receipts stop counting only when the publisher
  // leaves.
  claim @receipts.are_closed or @receipts.are_counted(@rule)
  claim every method except [abandon] { @receipts.are_closed == old @receipts.are_closed }
  claim every method {
    @receipts.safe == old @receipts.safe
      or (@receipts.safe > old @receipts.safe and @receipts.vouch_for(@rule, @receipts.safe))
  }
  claim every method except [collect, abandon] {
    every name: Text { @receipts.handed_to(name) == (old @receipts).handed_to(name) }
  }
  claim every method except [add_receipt, abandon] {
    every name: Text { @receipts.stored_by(name) == (old @receipts).stored_by(name) }
  }
  claim @receipts.safe <= @played and every name: Text { @receipts.handed_to(name) <= @played }

  // **Keeping.** A deposit's tape has every byte that isn't safe, and no named reader passes over
  // one without being handed it, until the publisher leaves.
  claim @kind is :plain or @played <= @receipts.safe + @sizes.buffer
  claim @kind is :plain or @is_given_up or @tape.start <= @receipts.safe
  claim @kind is :plain or every seat, each in @readers {
    seat is not :named(name) or misses_only_safe(each, name, @receipts)
  }
  claim every name in @finished {
    @kind is :deposit
      and (@is_cut or (@has_end and @played == @tape.end))
      and not @readers.has(:named(name))
      and (@receipts.are_closed or @played <= @receipts.furthest_start(name))
  }

  // **Progress.** Nothing is left waiting that a satisfying group could take, unless a deposit is a
  // full buffer past its safe offset, or the broker has first to hand a reader its delivery. That
  // never waits for a client: a reader that's being written to holds nothing up.
  claim every method {
    if old @has_played_all_it_can() { @has_played_all_it_can() }
  }

spec fn is_following(each: Reader, tape: Tape, played: Int, sizes: Sizes) -> Bool {
  each.sizes == sizes
    and played - sizes.buffer <= each.position <= played
    and (each.position == played or each.offer() == 0)
    and each.outbox == tape.whole[each.told..each.told + each.outbox.size]
}

spec fn misses_only_safe(each: Reader, name: Text, receipts: Receipts) -> Bool {
  receipts.are_closed
    or (each.told <= max(receipts.safe, receipts.handed_to(name))
      and (each.gap() == 0 or each.position <= receipts.safe))
}

// Whether this reader's outbox has everything from offset `from` to the live edge.
spec fn Stream.has_in_outbox(self, name: Text, from: Int) -> Bool {
  @readers.get(:named(name)) is some(each)
    and each.told <= from
    and each.told + each.outbox.size == @played
}

spec fn Stream.keeps_credit(self, before: Stream, seat: Seat) -> Bool {
  (@readers.get(seat)?.granted else 0) == (before.readers.get(seat)?.granted else 0)
}

// The outbox has lost nothing, and if the reader has skipped, it lagged by more than its buffer.
spec fn Stream.keeps_outbox(self, before: Stream, seat: Seat) -> Bool {
  was = before.readers.get(seat) else return true
  @readers.get(seat) is some(now)
    and now.told == was.told
    and now.delivered == was.delivered
    and now.outbox.size >= was.outbox.size
    and (now.gap() == was.gap()
      or @played - (now.position - (now.gap() - was.gap())) > @sizes.buffer)
    and (now.gap() == was.gap() or now.position == @skips_to(seat))
}

spec fn Stream.spares_if_ready(self, before: Stream, seat: Seat) -> Bool {
  was = before.readers.get(seat) else return true
  now = @readers.get(seat) else return true
  (was.is_writing and now.is_writing) or now.credit() == 0 or passed_over(now) == passed_over(was)
}

// How many of the bytes before its position a reader's connection doesn't get.
spec fn passed_over(each: Reader) -> Int { each.position - each.delivered - each.outbox.size }

spec fn Stream.skips_to(self, seat: Seat) -> Int {
  if @kind is :deposit and seat is :named(_) { @receipts.safe } else { @played }
}

// Whether a reader that has received the stream up to this offset is sure of the rest, both on its
// present connection and if it joins again from there.
spec fn Stream.can_resume(self, name: Text, received: Int) -> Bool {
  @is_within_buffer(received) and @gap_of(name) == 0
}

spec fn Stream.is_within_buffer(self, offset: Int) -> Bool { @played <= offset + @sizes.buffer }

spec fn Stream.gap_of(self, name: Text) -> Int { @readers.get(:named(name))?.gap() else 0 }

// The credit that a reader has granted for bytes past those that it has received, and any gap among
// those that it has been handed.
spec fn Stream.outstanding(self, name: Text, received: Int) -> Int {
  holder = @readers.get(:named(name)) else return 0
  holder.told + (holder.granted - holder.delivered) - received
}

spec fn Stream.keeps_resumable(self, before: Stream, name: Text) -> Bool {
  every received: Int {
    not (before.is_within_buffer(received) and @outstanding(name, received) <= @sizes.buffer)
      or (@is_within_buffer(received) and @gap_of(name) <= before.gap_of(name))
  }
}

spec fn Stream.has_no_quiet_news(self, before: Stream, seat: Seat) -> Bool {
  not @has_news(seat)
    or before.has_news(seat)
    or @played != before.played
    or @ending() != before.ending()
}

spec fn Stream.has_played_all_it_can(self) -> Bool {
  @is_cut
    or @played == @tape.end
    or (@kind is :deposit and @played == @receipts.safe + @sizes.buffer)
    or not @rule.can_take(1, self)
    or (@sizes.outbox <= @sizes.buffer and any _, each in @readers { @waits_to_hand_over(each) })
}

// A SKIP plays nothing, so what was waiting for that reader goes on once its gap is handed over.
spec fn Stream.waits_to_hand_over(self, each: Reader) -> Bool {
  not each.is_writing
    and (each.gap() > 0
      or (each.outbox.size > 0 and @played - each.position > @sizes.buffer - @sizes.outbox))
}

pub fn Stream.new(take rule: Rule, sizes: Sizes, kind: Kind = :plain) -> Stream {
  claim result.tape.end == 0 and identical(result.rule, rule) and result.sizes == sizes
  claim result.kind == kind and result.receipts.safe == 0 and not result.receipts.are_closed
  claim result.readers.is_empty() and result.ending() is none and result.has_played_all_it_can()

  proof nothing_is_safe_at_first(Receipts(), rule)
  Stream { kind, rule, sizes, tape: Tape(sizes.tape_capacity()) }
}

pub Stream is Offers {
  fn offer_of(self, name: Text) -> Int {
    claim if @readers.get(:named(name)) is some(each) {
      result == each.offer()
    } else {
      result == 0
    }

    @readers.get(:named(name))?.offer() else 0
  }
}

// Returns none while there may be more to play.
pub fn Stream.ending(self) -> Ending? {
  claim (result is :cut) == @is_cut
  claim (result is :complete) == (not @is_cut and @has_end and @played == @tape.whole.size)

  if @is_cut { :cut } else if @has_end and @played == @tape.end { :complete } else { none }
}

// How much is waiting to be played. A deposit stays within a buffer of its safe offset, so the tape
// always has every byte that isn't safe.
fn Stream.playable(self) -> Int {
  waiting = @tape.end - @played
  if @safe() is some(safe) { min(waiting, @sizes.buffer - (@played - safe)) } else { waiting }
}

fn Stream.play(edit self) {
  claim @has_played_all_it_can()
  claim every seat: Seat { @readers.has(seat) == (old @readers).has(seat) }
  claim @played <= old @played + @sizes.outbox

  if @is_cut or @playable() == 0 { return }
  step = min(@rule.allowance(self), @playable())
  if step <= 0 or @readers.any((_, each) => each.is_owed_a_turn(@played)) { return }

  prove step <= @sizes.outbox by {
    met_by_takers(@rule, step, self, name => step <= @sizes.outbox)
    met_by_all_or_none(@rule, name => step <= @sizes.outbox, step <= @sizes.outbox)
  }

  spec before = self
  landings = @landings_at(@played + step)
  @played += step
  for seat, edit each in @readers { each.follow(@tape, @played, landings.of(seat)) }

  if @played - @tape.start > 2 * @sizes.buffer { @tape.forget_before(@played - @sizes.buffer) }

  proof met_by_takers(@rule, step, before, name => @has_in_outbox(name, before.played))
  proof taken_by_more(@rule, 1, self, step + 1, before)
  prove every name: Text { not @rule.needs(name) or step <= before.offer_of(name) } by {
    taken_by_the_needed(@rule, step, before, name)
  }
}

// ## For the publisher

pub fn Stream.append(edit self, bytes: [u8]) {
  claim succeeds
    == (not @has_end and old @tape.end + bytes.size <= min(old @played + @sizes.window, 1 << 56))
  claim @tape.whole == if succeeds { old @tape.whole + bytes } else { old @tape.whole }

  if @has_end { fail Refusal.bad_command }
  end = @tape.end + bytes.size
  if end - @played > @sizes.window { fail Refusal.overrun }
  if Size.of(end) is none { fail Refusal.full }
  @tape.append(bytes)
  @play()
}

pub fn Stream.mark_end(edit self) {
  claim @has_end

  @has_end = true
  @play()
}

// The publisher has gone. Nobody can join any more, so whatever is waiting might wait forever.
pub fn Stream.abandon(edit self) {
  claim @ending() == (old @ending() else :cut)
  claim @receipts.are_closed and @receipts.safe == old @receipts.safe

  if @ending() is none { @is_cut = true }
  @receipts.close()
}

pub spec fn Stream.has_named_reader(self) -> Bool {
  any seat, _ in @readers { seat is :named(_) }
}

pub fn Stream.may_be_given_up(self) -> Bool {
  claim result == (@ending() is not none and not @has_named_reader())

  @ending() is not none and @readers.all((seat, _) => seat is :listener(_))
}

// Frees the tape. Each listener keeps what's in its outbox, and gets the rest as a gap.
pub fn Stream.give_up(edit self) {
  proved require @may_be_given_up()
  claim @is_given_up and @tape.start == @tape.end
  claim every seat, now in @readers {
    (old @readers).get(seat) is some(was)
      and now.told == was.told
      and now.delivered == was.delivered
      and now.granted == was.granted
      and now.outbox == was.outbox
      and now.told + now.outbox.size + now.gap() == @played
  }

  for _, edit each in @readers { each.skip_to(@played) }

  @tape.release()
  @is_given_up = true
}

// ## For readers

// Where the DATA and GAP of this seat's connection have reached, or none if it has no connection.
fn Stream.reached_by(self, seat: Seat) -> Size? {
  if seat is :named(name) and @finished.has(name) { @played } else { @readers.get(seat)?.told }
}

spec fn Stream.has_seat_for(self, name: Str?) -> Bool {
  name is not some(given)
    or (@rule.mentions(given) and not @readers.has(:named(given)) and not @finished.has(given))
}

spec fn Stream.may_start_from(self, name: Str?, from: Int) -> Bool {
  if @kind is :deposit and name is some(given) {
    from <= @receipts.safe or from <= @receipts.handed_to(given)
  } else {
    from <= @played
  }
}

// Seats a reader under one of the rule's names, or as a listener if it gives none. Its deliveries
// start at offset `from`.
pub fn Stream.join(edit self, name: Str?, from: Size = 0) -> Seat {
  claim if succeeds {
    not (old @readers).has(result)
      and @readers.get(result) is some(joined)
      and joined.told == from
      and joined.delivered == 0
      and joined.granted == 0
  }

  claim if succeeds and @played == old @played {
    @readers[result].position
      == if @played - from > @sizes.buffer { @skips_to(result) } else { from }
  }

  // Nobody is seated under a name that they didn't give, and nobody else is seated.
  claim if succeeds { result.is_for(name) }

  claim every seat, _ in @readers { (old @readers).has(seat) or (succeeds and result == seat) }

  // A listener is always let in, and so is the first to ask for each of the rule's names. A stream
  // that's given up is off air, so nobody can ask.
  claim succeeds
    == (not @is_given_up
      and (old self).may_start_from(name, from)
      and (old self).has_seat_for(name))

  // It starts with a gap only if `from` is more than a buffer behind, and it costs nobody else
  // their chance to resume.
  claim if succeeds and name is some(given) and @rule.needs(given) {
    @can_resume(given, from) == (old self).can_resume(given, from)
  }

  claim every other: Text {
    not @rule.needs(other) or @keeps_resumable(old self, other) or (succeeds and name == other)
  }

  if @is_given_up { fail Stale {} }
  seat: Seat = if name is some(given) { :named(given) } else { :listener(@joins) }
  if name is some(given) and not @rule.names().has(given) { fail Refusal.not_in_rule }
  if @reached_by(seat) is not none { fail Refusal.name_taken }
  if from > @furthest_start(seat) { fail Refusal.bad_offset }

  var joined = Reader(@sizes, from)
  joined.follow(@tape, @played, @landing(seat))
  @readers[seat] = joined
  @joins += 1
  @play()
  seat
}

pub fn Stream.leave(edit self, seat: Seat) {
  claim every other: Seat {
    @readers.has(other) == (other != seat and (old @readers).has(other))
  }

  claim every name: Text {
    @finished.has(name) == (seat != :named(name) and (old @finished).has(name))
  }

  @readers.swap_remove(seat)
  if seat is :named(name) { @finished.swap_remove(name) }
  @play()
}

pub fn Stream.grant(edit self, seat: Seat, bytes: Size) {
  claim succeeds == ((old @readers).get(seat) is some(was) and was.granted + bytes < 1 << 63)
  claim if succeeds { @readers[seat].granted == old @readers[seat].granted + bytes }
  claim every other, _ in @readers {
    @keeps_outbox(old self, other)
      and (@keeps_credit(old self, other) or (succeeds and other == seat))
  }

  claim every other: Seat {
    @has_no_quiet_news(old self, other) or (succeeds and other == seat)
  }

  landing = @landing(seat)
  edit granter = @readers.get(seat) else fail Stale {}
  if not granter.grant(bytes) { fail Refusal.too_much_credit }
  granter.follow(@tape, @played, landing)
  @play()
}

// Takes a reader to the live edge, at its own request. While receipts count, a deposit's named
// reader goes no further than the safe offset, or its next one would cover bytes that it lacks.
pub fn Stream.skip(edit self, seat: Seat) {
  claim succeeds == (old @readers).has(seat)

  // It keeps what was on its way, and the rest becomes a gap.
  spec gives_receipts =
    (old @kind) is :deposit and seat is :named(_) and not (old @receipts).are_closed
  claim if succeeds {
    (old @readers).get(seat) is some(was)
      and @readers.get(seat) is some(now)
      and now.told == was.told
      and now.delivered == was.delivered
      and now.outbox == was.outbox
      and now.position == if gives_receipts { max(was.position, @receipts.safe) } else { @played }
  }

  // It grants no credit, plays nothing, and changes nothing for anyone else.
  claim @played == old @played
  claim every other, _ in @readers { @keeps_credit(old self, other) }
  claim every other: Seat {
    other == seat or identical(@readers.get(other), (old @readers).get(other))
  }

  landing = if @receipts.are_closed { @played } else { @landing(seat) }
  edit skipper = @readers.get(seat) else fail Stale {}
  if skipper.position < landing { skipper.skip_to(landing) }

  proof taken_by_more(@rule, 1, self, 1, old self)
}

// Whether there's a delivery or an ending to send to this reader.
pub fn Stream.has_news(self, seat: Seat) -> Bool {
  claim result
    == (@readers.get(seat) is some(each)
      and (each.outbox.size > 0 or each.gap() > 0 or @ending_for(seat) is not none))

  @readers.get(seat) is some(each) and @has_news_for(each)
}

// The same for a reader that's already at hand, so that a loop over a crowd needs no lookups.
pub fn Stream.has_news_for(self, each: Reader) -> Bool {
  each.has_delivery() or (each.told == @played and @ending() is not none)
}

// Whether this reader is behind, but not so far that a late delivery could cost it bytes.
pub fn Stream.is_catching_up(self, seat: Seat) -> Bool {
  @readers.get(seat) is some(each) and each.position < @played and not each.is_nearly_full(@played)
}

// A stream is over for a reader only once its deliveries have covered all that was played.
pub fn Stream.ending_for(self, seat: Seat) -> Ending? {
  claim result == if @readers.get(seat)?.told == @played { @ending() } else { none }

  if (try @readers.get(seat)).told < @played { none } else { @ending() }
}

// Takes what's ready for a reader's connection to send, which makes room for more.
pub fn Stream.collect(edit self, seat: Seat) -> Delivery {
  claim succeeds == (old @readers).has(seat)
  claim every other, _ in @readers {
    @keeps_credit(old self, other) and (@keeps_outbox(old self, other) or other == seat)
  }

  claim every other: Seat { @has_no_quiet_news(old self, other) or other == seat }

  // The delivery is the reader's whole outbox, and starts where its last delivery ended.
  claim if succeeds {
    result.bytes == old @readers[seat].outbox
      and result.at == old @readers[seat].told
      and @readers[seat].told == result.at + result.bytes.size + result.gap
      and @readers[seat].delivered == old @readers[seat].delivered + result.bytes.size
      and result.gap == old @readers[seat].gap()
  }

  // It's what the publisher sent at that offset.
  claim if succeeds {
    result.bytes == @tape.whole[result.at..result.at + result.bytes.size]
  }

  // A byte that isn't safe comes to count as handed to a name just when it's in that name's
  // delivery.
  claim every name: Text {
    every byte: Int {
      not (@kind is :deposit and not @receipts.are_closed and byte >= @receipts.safe)
        or (byte < @receipts.handed_to(name))
          == (byte < (old @receipts).handed_to(name)
            or (succeeds
              and seat == :named(name)
              and result.at <= byte < result.at + result.bytes.size))
    }
  }

  // Nor is one in a named reader's gap, until the publisher leaves.
  claim if succeeds and @kind is :deposit and seat is :named(_) and result.gap > 0 {
    @receipts.are_closed or result.at + result.bytes.size + result.gap <= @receipts.safe
  }

  landing = @landing(seat)
  edit collector = @readers.get(seat) else fail Stale {}
  delivery = collector.collect()
  collector.follow(@tape, @played, landing)
  if @kind.receipt_giver(seat) is some(name) and not delivery.bytes.is_empty() {
    @receipts.note_handed(name, delivery.at + delivery.bytes.size)
  }

  @play()
  delivery
}

// The reader's connection has finished writing what it collected.
pub fn Stream.mark_written(edit self, seat: Seat) {
  claim if succeeds { not @readers[seat].is_writing }

  edit writer = @readers.get(seat) else fail Stale {}
  writer.mark_written()
  @play()
}

// The stream or the seat that a call named is gone, or is in no state for that call. A cleanup
// that's repeated expects this, and so does a receipt that comes once its deposit has been dropped.
// Anywhere else it's a bug, and the connection panics once the call has left the shared state.
pub data Stale {}
