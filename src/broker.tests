const small = Sizes { window: 12, buffer: 6, outbox: 4 }

fn Streams.publish(edit self, name: Str) -> StreamId { @open(name, :reader("archive"), small) }

// ## Lifetime

test "a stream is dropped when the last of its clients leaves, whichever that is" {
  var streams = new()
  tape = streams.publish("tape")
  readers = [streams.join("tape", "archive", 0), streams.join("tape", none, 0)]
  for client in each([0, 1, 2], [0, 2, 1], [2, 0, 1]) {
    expect streams.all.size == 1
    for _ in 0..each(1, 2) {  // A cleanup may be repeated.
      if readers.get(client) is some(reader) { streams.leave(reader) } else { streams.close(tape) }
    }
  }

  expect streams.all.is_empty() and streams.on_air.is_empty()
}

test "dropping an old stream leaves a new one of the same name on air" {
  var streams = new()
  earlier = streams.publish("tape")
  casual = streams.join("tape", none, 0)
  streams.close(earlier)
  later = streams.publish("tape")
  streams.close(earlier)
  streams.leave(casual)
  expect streams.all.keys() == [later]
  expect streams.join("tape", none, 0).stream == later
}
