// The state that all connections share.
//
// It's edited in place and not through shared_state, whose drafts would copy a stream's buffers at
// every change. A panic here would end the server, so main.stet has every guard proved.
import tasks
import uuid { Uuid }
import ./reader { Delivery, Reader }
import ./refusal { Refusal }
import ./rule { Rule }
import ./sizes { Sizes }
import ./stream { Ending, Holdup, Kind, Seat, Stale, Stream }

const max_publishers = 1000

pub shared port Broker = Streams

// A stream's identity, which no later stream of the same name shares.
pub data StreamId {
  playing: Uuid,  // what its readers know it by, which is random so that a restart can't repeat it
  notify: tasks.Notify,  // what its publisher waits on
}

pub data ReaderId { stream: StreamId, seat: Seat }

// What the reader waits on. Each has its own, so that a crowd with no credit is left asleep.
pub fn ReaderId.notify(self) -> tasks.Notify {
  match @seat {
    :named(name) => @stream.notify.derive_from_text(name)
    :listener(number) => @stream.notify.derive(number)
  }
}

// A deposit's named reader gives receipts, and is told how far past them its stream may be played.
pub type Role = only_reads | gives_receipts(buffer: Size)

// All that a connection waits for, apart from its own client, follows a change to this.
pub data Progress { played: Size, safe: Size?, ending: Ending? }

// Readers are told of the end once all is played, but a deposit's publisher only once all is safe.
pub fn Progress.publishers_ending(self) -> Ending? {
  if @safe is some(safe) and safe < @played { none } else { @ending }
}

fn progress_of(found: Stream) -> Progress {
  Progress { played: found.played, safe: found.safe(), ending: found.ending() }
}

// A stream is on air while its publisher is connected, and is kept until its readers leave or
// finish.
pub port type Streams {
  room: Size,  // how many streams there's memory for
  on_air: Map<Text, StreamId> = Map(),
  off_air: List<StreamId> = [],  // the others with a tape, in the order that their publishers left
  all: Map<StreamId, Stream> = Map(),
}
  // **Memory.** No more streams have a tape than there's room for. `open` has its own claim.
  claim every method { @room == old @room }
  claim @on_air.size + @off_air.size <= @room
  claim every pub method except [open] {
    if old @counts_each_tape() { @counts_each_tape() }
  }

  // Nothing but a new stream makes it give one up.
  claim every pub method except [open] {
    every id, _ in @all { @is_given_up(id) == (old self).is_given_up(id) }
  }

  // **Lifetime.** The broker holds exactly the streams that are on air, or still being read.
  claim every pub method {
    if old @holds_what_is_in_use() { @holds_what_is_in_use() }
  }

  // **Accounts.** What a reader has granted and been handed changes only by its own calls. Each of
  // the exceptions says whose account it changes.
  claim every pub method except [open, join, grant, collect, finish, leave] {
    every id: ReaderId { @keeps_account(old self, id) }
  }

  // **Content.** Only its own `append` changes what a stream holds.
  claim every pub method except [open, append] {
    every id, _ in @all { @keeps_content(old self, id) }
  }

  // **Ending.** Only its own publisher's leaving cuts a stream.
  claim every pub method except [close] {
    every id, _ in @all { not @is_cut(id) or (old self).is_cut(id) }
  }

  // Only its own publisher's END lets it be complete, so part of a stream can't pass for all of it.
  claim every pub method except [mark_end] {
    every id, _ in @all { not @has_end(id) or (old self).has_end(id) }
  }

  // **Receipts.** Only its own `add_receipt` gives a receipt in a reader's name, and only its
  // publisher's leaving forgets one.
  claim every pub method except [open, close, add_receipt] {
    every id: ReaderId {
      @stored_by(id) == (old self).stored_by(id) or not @all.has(id.stream)
    }
  }

  // **Waking.** A reader that gets news is woken, unless that came from its own call.
  claim every pub method except [join, grant, skip, collect] {
    every id: ReaderId { @has_told_of_news(old self, id) }
  }

spec fn Streams.has_told_of_news(self, before: Streams, id: ReaderId) -> Bool {
  not @has_news(id) or before.has_news(id) or wake_reader(id) called
}

spec fn Streams.reader(self, id: ReaderId) -> Reader? {
  (try @all.get(id.stream)).readers.get(id.seat)
}

spec fn Streams.keeps_account(self, before: Streams, id: ReaderId) -> Bool {
  was = before.reader(id) else return @reader(id) is none
  @reader(id) is some(now)
    and now.told == was.told
    and now.delivered == was.delivered
    and now.granted == was.granted
}

spec fn Streams.stored_by(self, id: ReaderId) -> Int {
  if @all.get(id.stream) is some(found) and id.seat is :named(name) {
    found.receipts.stored_by(name)
  } else {
    0
  }
}

spec fn Streams.keeps_content(self, before: Streams, id: StreamId) -> Bool {
  @all.get(id) is some(now) and before.all.get(id) is some(was) and now.tape.whole == was.tape.whole
}

spec fn Streams.is_cut(self, id: StreamId) -> Bool {
  @all.get(id) is some(found) and found.ending() is :cut
}

spec fn Streams.has_end(self, id: StreamId) -> Bool {
  @all.get(id) is some(found) and found.has_end
}

spec fn Streams.is_on_air(self, id: StreamId) -> Bool {
  any _, each in @on_air { each == id }
}

spec fn Streams.is_given_up(self, id: StreamId) -> Bool {
  @all.get(id) is some(found) and found.is_given_up
}

spec fn Streams.has_named_reader(self, id: StreamId) -> Bool {
  @all.get(id) is some(found) and found.has_named_reader()
}

spec fn Streams.is_first_to_go(self, id: StreamId) -> Bool {
  @on_air.size + @off_air.size == @room
    and not @is_on_air(id)
    and @off_air.find_where(each => not @has_named_reader(each)) is some(at)
    and @off_air[at] == id
}

// A stream has its tape just while it's listed, as on air or else as off air and over.
spec fn Streams.counts_each_tape(self) -> Bool {
  (every id, found in @all {
    found.is_given_up == not (@is_on_air(id) or @off_air.has(id))
  })
    and every id in @off_air {
      @all.get(id) is some(found) and found.ending() is not none and not @is_on_air(id)
    }
}

spec fn Streams.holds_what_is_in_use(self) -> Bool {
  (every _, id in @on_air { @all.has(id) })
    and every id, found in @all { @is_on_air(id) or not found.readers.is_empty() }
}

pub fn new(room: Size) -> Streams {
  claim result.holds_what_is_in_use() and result.counts_each_tape()

  Streams { room }
}

// Edits a stream, and wakes its connections if there's news for them.
fn Streams.change<T, E>(edit self, id: StreamId, make_edit: fn(edit Stream) -> T fails E) -> T {
  edit changed = @all.get(id) else fail Stale {}
  before = progress_of(changed)
  outcome = make_edit(edit changed)
  if progress_of(changed) != before { wake_connections(id, changed) }
  outcome
}

fn wake_connections(id: StreamId, changed: Stream) {
  claim before wake_reader(woken) { woken.stream == id and changed.has_news(woken.seat) }
  claim every seat, _ in changed.readers {
    not changed.has_news(seat) or wake_reader(ReaderId { stream: id, seat }) called
  }

  id.notify.wake_all()
  for seat, each in changed.readers {
    if changed.has_news_for(each) { wake_reader(ReaderId { stream: id, seat }) }
  }
}

fn wake_reader(id: ReaderId) { id.notify().wake_all() }

fn Streams.drop_if_deserted(edit self, id: StreamId) {
  if @all.get(id) is some(found)
      and found.readers.is_empty()
      and not @on_air.any((_, each) => each == id) {
    @all.swap_remove(id)
    @off_air.retain(each => each != id)
  }
}

fn Streams.may_give_up(self, id: StreamId) -> Bool {
  @all.get(id) is some(found) and found.may_be_given_up()
}

// Every stream takes the same memory, so giving up one is enough.
fn Streams.make_room(edit self) fails Refusal {
  id = @off_air.first_where(each => @may_give_up(each)) else fail Refusal.full
  @off_air.retain(each => each != id)
  edit oldest = @all[id]
  oldest.give_up()
  wake_connections(id, oldest)
}

// ## For publishers

pub fn Streams.open(
  edit self,
  name: Str,
  take rule: Rule,
  sizes: Sizes,
  kind: Kind = :plain,
) -> StreamId fails Refusal {
  // **Room.** Only publishers and named readers can keep a new stream out. The number is written
  // out, so that the claim doesn't follow a change to `max_publishers`.
  spec before = (old self)
  claim if before.counts_each_tape() {
    succeeds
      == ((kind is :plain or sizes.buffer > 0)
        and not before.on_air.has(name)
        and before.on_air.size < 1000
        and before.on_air.size + before.off_air.count(id => before.has_named_reader(id)) < @room)
  }

  // The exception is for an id that isn't new, which the prover can't rule out.
  claim if before.counts_each_tape() {
    @counts_each_tape() or (succeeds and before.all.has(result))
  }

  // **Giving up.** It's done only for a stream that opens and lacked room, and only to the first of
  // those off air that no named reader is on.
  claim if before.counts_each_tape() {
    every id, _ in @all {
      not @is_given_up(id) or before.is_given_up(id) or (succeeds and before.is_first_to_go(id))
    }
  }

  claim if succeeds {
    @on_air.get(name) == result
      and identical(@all[result].rule, rule)
      and @all[result].sizes == sizes
      and @all[result].kind == kind
      and @all[result].tape.whole == []
  }

  claim every id, _ in @all { @keeps_content(old self, id) or (succeeds and id == result) }

  claim every id: ReaderId {
    @keeps_account(old self, id) or (succeeds and id.stream == result)
  }

  claim every id: ReaderId {
    @stored_by(id) == if succeeds and id.stream == result { 0 } else { (old self).stored_by(id) }
  }

  if kind is :deposit and sizes.buffer == 0 { fail Refusal.no_buffer }
  if @on_air.has(name) { fail Refusal.stream_taken }
  if @on_air.size >= max_publishers { fail Refusal.full }
  if @on_air.size + @off_air.size >= @room { @make_room() }
  id = StreamId { playing: uuid.v4(Random.bytes(16)), notify: tasks.Notify.new() }
  @on_air[name] = id
  @all[id] = Stream(rule, sizes, kind)
  id
}

pub fn Streams.append(edit self, id: StreamId, bytes: [u8]) fails Refusal | Stale {
  claim if succeeds { @all[id].tape.whole == old @all[id].tape.whole + bytes }
  claim every other, _ in @all {
    @keeps_content(old self, other) or (succeeds and other == id)
  }

  @change(id, found => found.append(bytes))
}

pub fn Streams.mark_end(edit self, id: StreamId) fails Stale {
  claim every other, _ in @all { other == id or @has_end(other) == (old self).has_end(other) }

  @change(id, found => found.mark_end())
}

pub fn Streams.progress(self, id: StreamId) -> Progress? {
  claim if result is some(progress) {
    @all.get(id) is some(found)
      and progress.played == found.played
      and progress.ending == found.ending()
      and if found.kind is :deposit {
        progress.safe == found.receipts.safe
      } else {
        progress.safe is none
      }
  }

  progress_of(try @all.get(id))
}

pub fn Streams.holdup(self, id: StreamId) -> Holdup? fails Stale {
  (@all.get(id) else fail Stale {}).holdup()
}

// The publisher has gone, so its stream's name is free again. This is a cleanup, so it may be
// repeated.
pub fn Streams.close(edit self, id: StreamId) {
  claim every other, _ in @all { other == id or @is_cut(other) == (old self).is_cut(other) }
  claim every reader: ReaderId {
    @stored_by(reader) == if reader.stream == id { 0 } else { (old self).stored_by(reader) }
  }

  claim if @all.get(id) is some(found) { found.ending() is not none and not @is_on_air(id) }
  claim if @all.has(id) and (old self).is_on_air(id) { @off_air == old @off_air + [id] }

  @change(id, found => found.abandon()) catch Stale(_) { return }
  if not @on_air.any((_, each) => each == id) { return }
  spec before = self
  @on_air.retain((_, each) => each != id)
  @off_air.push(id)

  // These steps make the proof of `counts_each_tape` quick.
  prove every other: StreamId {
    @is_on_air(other) == (other != id and before.is_on_air(other))
  }

  prove every other: StreamId {
    @off_air.has(other) == (other == id or before.off_air.has(other))
  }

  prove not (old self).counts_each_tape() or before.counts_each_tape()
  prove not before.counts_each_tape() or @counts_each_tape()
  @drop_if_deserted(id)
}

// ## For readers

pub fn Streams.join(
  edit self,
  stream_name: Str,
  name: Str?,
  from: Size,
  playing: Str? = none,
) -> ReaderId fails Refusal | Stale {
  // **Playings.** A reader that gives an id is seated on that playing or not at all. Its deliveries
  // are looked up by the same StreamId.
  claim if succeeds and playing is some(given) { given == result.stream.playing.text() }

  claim if succeeds {
    @on_air.get(stream_name) == result.stream and result.seat.is_for(name)
  }

  claim if succeeds {
    (old self).reader(result) is none
      and @reader(result) is some(joined)
      and joined.told == from
      and joined.delivered == 0
      and joined.granted == 0
  }

  claim every other: ReaderId {
    @keeps_account(old self, other) or (succeeds and other == result)
  }

  id = @on_air.get(stream_name) else fail Refusal.no_stream
  if playing is some(given) and given != id.playing.text() { fail Refusal.other_playing }
  ReaderId { stream: id, seat: @change(id, found => found.join(name, from)) }
}

pub fn Streams.grant(edit self, id: ReaderId, bytes: Size) fails Refusal | Stale {
  claim if succeeds {
    (old self).reader(id) is some(was)
      and @reader(id) is some(now)
      and now.granted == was.granted + bytes
      and now.told == was.told
      and now.delivered == was.delivered
  }

  claim every other: ReaderId {
    @keeps_account(old self, other) or (succeeds and other == id)
  }

  claim every other: ReaderId { @has_told_of_news(old self, other) or other == id }

  @change(id.stream, found => found.grant(id.seat, bytes))
}

pub fn Streams.skip(edit self, id: ReaderId) fails Stale {
  claim every other: ReaderId {
    identical(@reader(other), (old self).reader(other)) or other == id
  }

  claim every other: ReaderId { @has_told_of_news(old self, other) or other == id }

  @change(id.stream, found => found.skip(id.seat))
}

pub fn Streams.role_of(self, id: ReaderId) -> Role {
  if @all.get(id.stream) is some(found) and found.kind.receipt_giver(id.seat) is not none {
    :gives_receipts(found.sizes.buffer)
  } else {
    :only_reads
  }
}

pub fn Streams.add_receipt(edit self, id: ReaderId, offset: Size) fails Refusal | Stale {
  claim every other: ReaderId {
    @stored_by(other) == max(
      (old self).stored_by(other),
      if succeeds and other == id and not @all[id.stream].receipts.are_closed { offset } else { 0 },
    )
  }

  @change(id.stream, found => found.add_receipt(id.seat, offset))
}

pub fn Streams.has_news(self, id: ReaderId) -> Bool {
  @all.get(id.stream) is some(found) and found.has_news(id.seat)
}

pub fn Streams.is_catching_up(self, id: ReaderId) -> Bool {
  @all.get(id.stream) is some(found) and found.is_catching_up(id.seat)
}

// How the stream ended and how long it was, once this reader has had all of its deliveries.
pub fn Streams.ending_for(self, id: ReaderId) -> (Ending, Size)? {
  claim if result is some((ending, size)) {
    @reader(id)?.told == size
      and @all[id.stream].played == size
      and @all[id.stream].ending() == ending
  }

  found = try @all.get(id.stream)
  (try found.ending_for(id.seat), found.played)
}

pub fn Streams.collect(edit self, id: ReaderId) -> Delivery fails Stale {
  // The delivery starts where the reader's last one ended, and is counted against its credit.
  claim succeeds == ((old self).reader(id) is not none)
  claim if succeeds {
    (old self).reader(id) is some(was)
      and @reader(id) is some(now)
      and result.at == was.told
      and now.told == result.at + result.bytes.size + result.gap
      and now.delivered == was.delivered + result.bytes.size
      and now.delivered <= now.granted == was.granted
      and result.gap == was.gap()
      and result.bytes == @all[id.stream].tape.whole[result.at..result.at + result.bytes.size]
  }

  claim every other: ReaderId { @keeps_account(old self, other) or other == id }
  claim every other: ReaderId { @has_told_of_news(old self, other) or other == id }

  @change(id.stream, found => found.collect(id.seat))
}

pub fn Streams.mark_written(edit self, id: ReaderId) fails Stale {
  @change(id.stream, found => found.mark_written(id.seat))
}

// A deposit's named reader has been sent its ending, so it no longer keeps the stream. Its receipts
// fail as Stale once that has been dropped.
pub fn Streams.finish(edit self, id: ReaderId) fails Stale {
  claim if succeeds { @reader(id) is none }
  claim every other: ReaderId {
    @keeps_account(old self, other) or (succeeds and other == id)
  }

  @change(id.stream, found => found.finish(id.seat))
  @drop_if_deserted(id.stream)
}

// This is a cleanup, so it may be repeated.
pub fn Streams.leave(edit self, id: ReaderId) {
  claim @reader(id) is none
  claim every other: ReaderId { @keeps_account(old self, other) or other == id }

  @change(id.stream, found => found.leave(id.seat)) catch Stale(_) { return }
  @drop_if_deserted(id.stream)
}
