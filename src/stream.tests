import ./rule_text

const small = Sizes { window: 12, buffer: 6, outbox: 4 }

fn stream_for(text: Str, kind: Kind = :plain) -> Stream {
  Stream(rule_text.parse(text) else panic("a malformed rule"), small, kind)
}

test "a stream waits for a reader that's missing or has no credit" {
  var stream = stream_for("ann")
  stream.append("hello")
  ann = stream.join("ann")
  expect stream.played == 0
  stream.grant(ann, 2)
  expect stream.played == 2
  expect stream.collect(ann).bytes == "he"
}

test "credit lapses when its reader leaves" {
  var stream = stream_for("ann")
  stream.grant(stream.join("ann"), 100)
  stream.leave(:named("ann"))
  _ = stream.join("ann")
  stream.append("hello")
  expect stream.played == 0
}

test "a seat is for one of the rule's names, and one reader at a time" {
  var stream = stream_for("any of (ann, bob)")
  expect stream.join("anne") fails Refusal.not_in_rule
  _ = stream.join("ann")
  expect stream.join("ann") fails Refusal.name_taken
  expect stream.join(none) != stream.join(none)
}

test "a publisher can send no further ahead than its window" {
  var stream = stream_for("ann")
  stream.append("twelve bytes")
  expect stream.append("!") fails Refusal.overrun
  stream.grant(stream.join("ann"), 1)
  stream.append("!")
}

test "a listener of a stream that's given up gets its outbox, and then the rest as a gap" {
  var stream = stream_for("ann")
  ann = stream.join("ann")
  casual = stream.join(none)
  for seat in [ann, casual] { stream.grant(seat, 100) }

  stream.append("I was born")
  _ = stream.collect(ann)
  stream.abandon()
  expect not stream.may_be_given_up()
  stream.leave(ann)
  stream.give_up()
  expect stream.ending_for(casual) is none
  expect stream.collect(casual) == Delivery { at: 0, bytes: "I wa".bytes, gap: 4 }
  expect stream.ending_for(casual) == :cut
}

test "a reader that asks to skip keeps its outbox and its credit, and lands on what was played" {
  var stream = stream_for("ann")
  ann = stream.join("ann")
  casual = stream.join(none)
  stream.grant(ann, 7)
  stream.grant(casual, 6)
  stream.append("I was born")
  _ = stream.collect(ann)
  stream.skip(casual)
  stream.grant(ann, 3)
  expect stream.collect(casual) == Delivery { at: 0, bytes: "I wa".bytes, gap: 3 }
  expect stream.collect(casual) == Delivery { at: 7, bytes: "o".bytes, gap: 0 }
  _ = stream.collect(ann)
  expect stream.collect(casual) == Delivery { at: 8, bytes: "r".bytes, gap: 0 }
}

test "a stream waits for the broker to hand over a delivery, but never for a reader to take it" {
  var stream = stream_for("ann")
  ann = stream.join("ann")
  casual = stream.join(none)
  for seat in [ann, casual] { stream.grant(seat, 100) }

  stream.append("twelve bytes")
  for _ in 0..3 { _ = stream.collect(ann) }

  expect stream.played == 8
  expect stream.collect(casual) == Delivery { at: 0, bytes: "twel".bytes, gap: 0 }
  stream.append("and more")
  for _ in 0..3 { _ = stream.collect(ann) }

  expect stream.played == 20
  expect stream.collect(casual) == Delivery { at: 4, bytes: "ve b".bytes, gap: 8 }
}

// ## Deposits

test "a deposit is played no more than a buffer past its safe offset, whatever the credit" {
  var stream = stream_for("ann", :deposit)
  ann = stream.join("ann")
  stream.grant(ann, 100)
  stream.append("twelve bytes")
  expect stream.collect(ann).bytes == "twel" and stream.collect(ann).bytes == "ve"
  expect stream.played == 6
  stream.add_receipt(ann, 1)
  expect stream.safe() == 1 and stream.played == 7
}

test "a receipt can't cover bytes that are still in the reader's outbox" {
  var stream = stream_for("ann", :deposit)
  ann = stream.join("ann")
  stream.grant(ann, 100)
  stream.append("four")
  expect stream.add_receipt(ann, 1) fails Refusal.bad_offset
  stream.leave(ann)
  expect stream.join("ann", 1) fails Refusal.bad_offset
}

test "a deposit's named reader can't skip a byte that isn't safe until the publisher has left" {
  var stream = stream_for("any of (ann, bob)", :deposit)
  ann = stream.join("ann")
  bob = stream.join("bob")
  stream.grant(ann, 4)
  stream.append("four")
  _ = stream.collect(ann)
  stream.add_receipt(ann, 1)
  stream.skip(bob)
  expect stream.collect(bob) == Delivery { at: 0, bytes: [], gap: 1 }
  expect stream.add_receipt(bob, 2) fails Refusal.bad_offset

  stream.abandon()
  stream.skip(bob)
  expect stream.collect(bob) == Delivery { at: 1, bytes: [], gap: 3 }
  stream.add_receipt(bob, 4)
  expect stream.safe() == 1
}

test "only a deposit's named readers give receipts" {
  (kind, name): (Kind, Text?) = each((:plain, "ann"), (:plain, none), (:deposit, none))
  var stream = stream_for("ann", kind)
  seat = stream.join(name)
  expect stream.add_receipt(seat, 0) fails Refusal.bad_command
}

// ## A model
//
// It's written from the rules in words, and moves one byte at a time. Its rule is the archive and
// any two of the three transcribers.

type Who = archive | ann | bob | cy | casual
type Amount = Int where 0 <= it <= 9

type Step =
  | send(Amount)
  | grant(Who, Amount)
  | collect(Who)
  | mark_written(Who)
  | skip(Who)
  | grant_all(Amount)
  | collect_all
  | mark_all_written
  | rejoin(Who, behind: Amount)
  | store(Who, behind: Amount)
  | store_too_much(Who)
  | store_all

// `unsent` has the reader's next bytes, with none for each that it skipped.
data ModelReader {
  credit: Int = 0,
  seen: Int = 0,
  unsent: List<u8?> = [],
  is_writing: Bool = false,
}

data Model {
  is_deposit: Bool,
  sent: List<u8> = [],
  has_end: Bool = false,
  played: Int = 0,
  readers: Map<Who, ModelReader> = Map(),
  got: Set<(Who, Int)> = Set(),  // the bytes that each was sent, on any connection
  receipts: Map<Who, Int> = Map(),
}

fn ModelReader.reached(self) -> Int { @seen - @unsent.size }

// Those of the `stuck` readers that the rule is waiting for.
fn holders_among(stuck: [Who]) -> List<Who> {
  lacks_transcribers = stuck.count(who => who is :ann | :bob | :cy) > 1
  stuck.filter(who => who is :archive or (lacks_transcribers and who is not :casual))
}

fn Model.lacking_receipt(self, byte: Int) -> List<Who> {
  Who.all.filter(who => (@receipts.get(who) else 0) <= byte)
}

fn Model.safe(self) -> Int {
  var safe = 0
  while holders_among(@lacking_receipt(safe)).is_empty() { safe += 1 }

  safe
}

fn Model.waits_for_receipts(self) -> Bool {
  @is_deposit and (@played == @safe() + small.buffer or (@is_all_played() and @safe() < @played))
}

fn Model.is_all_played(self) -> Bool { @has_end and @played == @sent.size }

fn Model.gives_receipts(self, who: Who) -> Bool { @is_deposit and who is not :casual }

fn ModelReader.can_take_one(self) -> Bool {
  @credit > 0 and @unsent.size < small.outbox and not @unsent.has(none)
}

fn Model.feed_readers(edit self) {
  for _, edit each in @readers {
    while each.seen < @played and each.can_take_one() {
      each.unsent.push(@sent[each.seen])
      each.seen += 1
      each.credit -= 1
    }
  }
}

fn Model.skip_laggards(edit self) {
  for who in @readers.keys() {
    landing = if @gives_receipts(who) { @safe() } else { @played }
    edit each = @readers[who]
    if @played - each.seen <= small.buffer { continue }
    for _ in each.seen..landing { each.unsent.push(none) }

    each.seen = landing
  }
}

fn Model.holders(self) -> List<Who> {
  if @waits_for_receipts() { return holders_among(@lacking_receipt(@safe())) }
  if @is_all_played() { return [] }
  holders_among(Who.all.filter(who => not @readers[who].can_take_one()))
}

// Whether the broker could write to a reader whose buffer lacks room for the stream's next burst.
fn Model.owes_a_turn(self) -> Bool {
  @readers.any((_, each) => {
    room = small.buffer - (@played - each.seen)
    room < small.outbox and not each.unsent.is_empty() and not each.is_writing
  })
}

fn Model.settle(edit self) {
  @feed_readers()
  if @owes_a_turn() { return }
  while @played < @sent.size and @holders().is_empty() {
    @played += 1
    @feed_readers()
  }

  @skip_laggards()
}

data Pair { stream: Stream, model: Model, seats: Map<Who, Seat> = Map() }

fn Pair.rejoin(edit self, who: Who, behind: Amount) {
  if @seats.get(who) is some(seat) {
    @stream.leave(seat)
    @model.readers[who] = ModelReader { seen: @model.played }
    @model.settle()
  }

  var from = max(@model.played - behind, 0)
  while @model.gives_receipts(who)
      and from > @model.safe()
      and not @model.got.has((who, from - 1)) {
    expect @stream.join(who.name, from) fails Refusal.bad_offset
    from -= 1
  }

  @seats[who] = @stream.join(if who is :casual { none } else { who.name }, from)
  @model.readers[who] = ModelReader { seen: from }
  @model.skip_laggards()
}

fn Pair.send(edit self, size: Amount) {
  bytes = List.filled_by(size, i => u8.wrap(@model.sent.size + i))
  if @model.sent.size + size > @model.played + small.window {
    expect @stream.append(bytes) fails Refusal.overrun
    return
  }

  @stream.append(bytes)
  @model.sent.extend(bytes)
  @model.settle()
}

fn Pair.grant(edit self, who: Who, bytes: Amount) {
  @stream.grant(@seats[who], bytes)
  @model.readers[who].credit += bytes
  @model.settle()
}

fn Pair.collect(edit self, who: Who) {
  delivery = @stream.collect(@seats[who])
  unsent = replace(edit @model.readers[who].unsent, [])
  expect delivery.at == @model.readers[who].seen - unsent.size
  expect delivery.bytes == unsent.filter_map(byte => byte)
  expect delivery.gap == unsent.count(byte => byte is none)
  for i in 0..delivery.bytes.size { @model.got.add((who, delivery.at + i)) }

  @model.readers[who].is_writing = true
  @model.settle()
}

fn Pair.mark_written(edit self, who: Who) {
  @stream.mark_written(@seats[who])
  @model.readers[who].is_writing = false
  @model.settle()
}

fn Pair.skip(edit self, who: Who) {
  @stream.skip(@seats[who])
  landing = if @model.gives_receipts(who) { @model.safe() } else { @model.played }
  edit skipper = @model.readers[who]
  while skipper.seen < landing {
    skipper.unsent.push(none)
    skipper.seen += 1
  }
}

fn Pair.store(edit self, who: Who, past_reached: Int) {
  offset = max(@model.readers[who].reached() + past_reached, 0)
  seat = @seats[who]
  if not @model.gives_receipts(who) {
    expect @stream.add_receipt(seat, offset) fails Refusal.bad_command
  } else if past_reached > 0 {
    expect @stream.add_receipt(seat, offset) fails Refusal.bad_offset
  } else {
    @stream.add_receipt(seat, offset)
    @model.receipts[who] = max(@model.receipts.get(who) else 0, offset)
    @model.settle()
  }
}

// This goes by the harm, and not by the model's safe offset.
fn Pair.expect_safe_bytes_are_held(self) {
  for byte in 0..(@stream.safe() else 0) {
    lacking = @model.lacking_receipt(byte)
    expect holders_among(Who.all.filter(who => lacking.has(who) or not @model.got.has((who, byte))))
      .is_empty()
  }
}

fn Pair.take_step(edit self, step: Step) {
  match step {
    :send(size) => @send(size)
    :grant(who, bytes) => @grant(who, bytes)
    :collect(who) => @collect(who)
    :mark_written(who) => @mark_written(who)
    :skip(who) => @skip(who)
    :grant_all(bytes) => for who in Who.all { @grant(who, bytes) }
    :collect_all => for who in Who.all { @collect(who) }
    :mark_all_written => for who in Who.all { @mark_written(who) }
    :rejoin(who, behind) => @rejoin(who, behind)
    :store(who, behind) => @store(who, -behind)
    :store_too_much(who) => @store(who, 1)
    :store_all => for who in Who.all { @store(who, 0) }
  }

  expect @stream.played == @model.played
  named: List<Text> = if @stream.holdup() is some(holdup) { holdup.needed.names() } else { [] }
  expect named.join(" ") == @model.holders().map(who => who.name).join(" ")
  if not @model.is_deposit { return }

  expect @stream.safe() == @model.safe()
  for who in @model.holders() {
    is_past = @model.waits_for_receipts() and @model.readers[who].reached() > @model.safe()
    expect (@stream.cause_for(who.name) is :no_receipt) == is_past
  }
}

// Only this group does anything more. The broker begins to write to the others, and never finishes.
fn Pair.finish_with(edit self, group: [Who]) {
  @take_step(:collect_all)
  @stream.mark_end()
  @model.has_end = true
  for _ in 0..small.window + small.buffer {
    for who in group {
      @take_step(:grant(who, 2))
      @take_step(:collect(who))
      @take_step(:store(who, 0))
    }
  }

  expect @stream.safe() == @model.sent.size and @stream.ending() == :complete
}

// Only the listener stays. It gets what was on its way, and misses the rest.
fn Pair.give_up(edit self) {
  @stream.abandon()
  for who, seat in @seats {
    if who is not :casual { @stream.leave(seat) }
  }

  @stream.give_up()
  edit casual = @model.readers[:casual]
  for _ in casual.seen..@model.played { casual.unsent.push(none) }

  casual.seen = @model.played
  @collect(:casual)
  expect @stream.ending_for(@seats[:casual]) == :cut
}

// The steps are repeated, so that the stream gets long enough for skips and for trimming the tape.
fn pair_after(steps: [Step], kind: Kind) -> Pair {
  stream = stream_for("all of (archive, 2 of (ann, bob, cy))", kind)
  var pair = Pair { stream, model: Model { is_deposit: kind is :deposit } }
  for who in Who.all { pair.rejoin(who, 0) }

  for _ in 0..5 {
    for step in steps { pair.take_step(step) }
  }

  pair
}

test "a stream agrees with the model" (steps: List<Step>) {
  var pair = pair_after(steps, :plain)
  if each(false, true) { pair.give_up() } else { pair.take_step(:collect_all) }
}

// Random steps seldom get a whole group to act, so each round ends with some that do.
test "a deposit agrees with the model, and any satisfying group can finish it" (
  steps: List<Step>,
  pacer: Who,
  finisher: Who,
) {
  var round = steps + [:send(5)]
  for who in group_without(pacer) {
    round.append([:grant(who, 4), :collect(who), :store(who, 1)])
  }

  var pair = pair_after(round, :deposit)
  pair.finish_with(group_without(finisher))
  pair.expect_safe_bytes_are_held()
}

fn group_without(who: Who) -> List<Who> {
  match who {
    :ann => [:archive, :bob, :cy]
    :bob => [:archive, :ann, :cy]
    :cy | :archive | :casual => [:archive, :ann, :bob]
  }
}
