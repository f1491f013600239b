import ./rule_text

const small = Sizes { window: 12, buffer: 6, outbox: 4 }

fn Streams.publish(edit self, name: Str) -> StreamId { @open(name, :reader("archive"), small) }

// ## Lifetime

test "a stream is dropped when the last of its clients leaves, whichever that is" {
  var streams = new(2)
  tape = streams.publish("tape")
  readers = [streams.join("tape", "archive", 0), streams.join("tape", none, 0)]
  for client in each([0, 1, 2], [0, 2, 1], [2, 0, 1]) {
    expect streams.all.size == 1
    for _ in 0..each(1, 2) {  // A cleanup may be repeated.
      if readers.get(client) is some(reader) { streams.leave(reader) } else { streams.close(tape) }
    }
  }

  expect streams.all.is_empty() and streams.on_air.is_empty()
}

test "dropping an old stream leaves a new one of the same name on air" {
  var streams = new(2)
  earlier = streams.publish("tape")
  casual = streams.join("tape", none, 0)
  streams.close(earlier)
  later = streams.publish("tape")
  streams.close(earlier)
  streams.leave(casual)
  expect streams.all.keys() == [later]
  expect streams.join("tape", none, 0).stream == later
}

test "a deposit's reader that has finished doesn't keep it once its publisher has left" {
  var streams = new(1)
  tape = streams.open("tape", :reader("archive"), small, :deposit)
  archive = streams.join("tape", "archive", 0)
  streams.mark_end(tape)
  is_publisher_first = each(false, true)
  if is_publisher_first { streams.close(tape) }
  expect streams.publish("other") fails Refusal.full
  streams.finish(archive)
  streams.close(tape)
  expect streams.all.is_empty()

  _ = streams.publish("tape")
  later = streams.join("tape", "archive", 0)
  streams.leave(archive)
  expect streams.all[later.stream].readers.has(later.seat)
}

// ## Waking

// Whether a connection that waits on this key would be woken by the change.
fn wakes<E>(key: tasks.Notify, make_change: fn() fails E) -> Bool {
  key.watch(watch => {
    make_change()
    watch.wait(1s) is :woke
  })
}

type Client = publisher | archive | eager | idle_listener | idle_reader

// The archive and the eager listener have credit, and the idle ones have none.
fn Streams.seat_everyone(edit self) -> (StreamId, List<tasks.Notify>) {
  tape = @open("tape", rule_text.parse("any of (archive, idle)") else panic("a bad rule"), small)
  readers = [
    @join("tape", "archive", 0),
    @join("tape", none, 0),
    @join("tape", none, 0),
    @join("tape", "idle", 0),
  ]
  for reader in readers[..2] { @grant(reader, 100) }

  (tape, [tape.notify] + readers.map(reader => reader.notify()))
}

test "playing wakes the publisher and the readers with credit, and leaves the others asleep" {
  var streams = new(2)
  (tape, keys) = streams.seat_everyone()
  client = each(Client.all)
  expect wakes(keys[Int(client)], () => streams.append(tape, "hi"))
    == (client is :publisher | :archive | :eager)
}

test "an ending wakes the readers that can be told of it" {
  var streams = new(2)
  (tape, keys) = streams.seat_everyone()
  has_played = each(false, true)
  if has_played { streams.append(tape, "hi") }
  client = each(Client.all)
  expect wakes(keys[Int(client)], () => streams.mark_end(tape))
    == (not has_played or client is :publisher | :archive | :eager)
}

test "a change that plays nothing wakes nobody" {
  var streams = new(2)
  (_, keys) = streams.seat_everyone()
  expect not wakes(keys[Int(each(Client.all))], () => {
    visitor = streams.join("tape", none, 0)
    streams.grant(visitor, 5)
    _ = streams.collect(visitor)
    streams.leave(visitor)
  })
}
