// A publisher's connection.
import server/listener { Connection }
import ./broker { Broker, Progress, StreamId }
import ./protocol
import ./rule { Rule }
import ./sizes { Sizes }
import ./stream { Kind, Stale }

// However the connection ends, this is dropped, and that closes the stream.
unique type OnAir { id: StreamId } cleanup Broker.close(id)

spec fn has_opened(id: StreamId) -> Bool { last Broker.open returned opened and opened == id }

pub fn serve(edit connection: Connection, name: Str, take rule: Rule, sizes: Sizes, kind: Kind) {
  // It opens the stream that was asked for, and adds to or ends no other.
  claim before Broker.open(opened, given, _, given_kind) {
    opened == name and identical(given, rule) and given_kind == kind
  }

  claim before Broker.append(id, _) { has_opened(id) }
  claim before Broker.mark_end(id) {
    has_opened(id) and last protocol.parse_publisher_command returned :end
  }

  // **Content.** The bytes of each SEND are added as they came, exactly once.
  claim before Broker.append(_, bytes) {
    last Connection.read_exact returned bytes_read
      and bytes == bytes_read
      and Broker.append.calls.size + 1 == Connection.read_exact.calls.size
  }

  claim before Connection.read_line_or(_, _, _, _) {
    Broker.append.calls.size == Connection.read_exact.calls.size
  }

  // **Safety.** The publisher's END waits until nothing that was played is unsafe.
  claim before Broker.progress(id) { has_opened(id) }
  claim before protocol.encode_ending(ending, size) {
    last Broker.progress returned some(latest)
      and latest.ending == ending
      and latest.played == size
      and (latest.safe is not some(safe) or safe >= size)
  }

  on_air = OnAir { id: Broker.open(name, rule, sizes, kind) }
  connection.send("OK {sizes.window}\n")
  connection.idle_timeout = forever

  var reported = Progress { played: 0, safe: 0, ending: none }
  loop {
    progress = Broker.progress(on_air.id) else fail Stale {}
    if progress.played != reported.played { connection.send("PLAYED {progress.played}\n") }
    if progress.safe is some(safe) and safe != reported.safe { connection.send("SAFE {safe}\n") }
    if reported.publishers_ending() is none and progress.publishers_ending() is some(ending) {
      connection.send(protocol.encode_ending(ending, progress.played))
    }

    reported = progress

    connection.mark_idle()
    line = connection.read_line_or(
      protocol.max_line_size,
      on_air.id.notify,
      () => Broker.progress(on_air.id) != progress,
    ) else continue

    match protocol.parse_publisher_command(line) {
      :send(size) => Broker.append(on_air.id, connection.read_exact(size))
      :who => connection.send(protocol.encode_holdup(Broker.holdup(on_air.id)))
      :end => Broker.mark_end(on_air.id)
    }
  }
}
