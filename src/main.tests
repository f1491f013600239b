// These tests run the real main on a simulated network and clock.
import tasks
import server/listener { Connection }
import server/scenarios { checkpoint, close, wait }
import ./scenes/clients {
  ample, chunk, deposit, exchange, expect_closed_after_a_minute, expect_refusal, filler, id_in,
  interview, is_closed, opened, play, publish, read_as, receive, send, sign_in, token_of, who,
}
import ./scenes/sockets { dial, hear, hear_last, join_on_socket, tell, write_now }
import ./scenes/tally { Tally }

with scenarios

fn tokens_setting() -> Text {
  names: List<Text> = ["publisher", "archive", "east", "west", "guest"]
  "TOKENS={names.map(name => "{name}:{token_of(name)}").join(",")}"
}

// Leaves `--buffer` out, so that it's 1 MiB.
pub const default_buffer: Int? = none

// Runs a scenario beside a new server. `connections` and `streams` say how many it has room for.
pub fn with_server(
  buffer: Int? = 8,
  has_tokens: Bool = false,
  connections: Int? = none,
  streams: Size? = none,
  scenario: fn(),
) {
  var settings: List<Text> = ["--listen", "127.0.0.1:8090"]
  if buffer is some(bytes) { settings.append(["--buffer", "{bytes}"]) }
  if has_tokens { settings.push(tokens_setting()) }
  if connections is none and streams is none {
    return scenarios.run(main, settings: settings, scenario)
  }

  max_connections = connections else talk.options.max_connections
  options = listener.Options { ..talk.options, max_connections }
  scenarios.run(() => {
    run(options, streams) catch _ { return 1 }
    0
  }, settings: settings, scenario)
}

// ## Refusals

test "a reader needs a stream, and a free name from its rule" {
  with_server(() => {
    expect_refusal("a", "LISTEN tape\n", "no-stream")
    publish("archive")
    expect_refusal("b", "READ tape archiev\n", "not-in-rule")
    read_as("archive", 0)
    expect_refusal("c", "READ tape archive\n", "name-taken")
  })
}

test "a reader's malformed or unknown command is refused" {
  line = each("SEND 1", "CREDIT", "CREDIT -1", "CREDIT 1.5", "CREDIT 99999999999999999999")
  with_server(() => {
    publish("ann")
    read_as("ann", 0)
    expect_refusal("ann", "{line}\n", "bad-command")
  })
}

test "a publisher that sends past its window is refused" {
  with_server(() => {
    publish("archive")
    for _ in 0..4 { expect play(filler(chunk)) == "" }

    expect_refusal("publisher", "SEND 1\nx", "overrun")
  })
}

test "nothing can be sent after the end" {
  with_server(() => {
    publish("archive")
    expect send("publisher", "SEND 1\nxEND\n") == ""
    expect_refusal("publisher", "SEND 1\nx", "bad-command")
  })
}

test "a publisher's malformed command is refused" {
  line = each("CREDIT 1", "SEND", "SEND -1", "SEND 65537", "END 1")
  with_server(() => {
    publish("archive")
    expect_refusal("publisher", "{line}\n", "bad-command")
  })
}

test "a stream's name is taken until its publisher leaves" {
  with_server(() => {
    expect send("first", "PUBLISH tape ann\n") == opened
    wait(5m)
    expect_refusal("second", "PUBLISH tape ann\n", "stream-taken")
    close("first")
    expect send("third", "PUBLISH tape ann\n") == opened
  })
}

test "of publishers that ask for a name at once, one gets it" {
  with_server(() => {
    replies = simulate(only: [], () => tasks.map_index(3, i => send("p{i}", "PUBLISH tape ann\n")))
    expect replies.sorted() == ["ERR stream-taken\n", "ERR stream-taken\n", opened]
  })
}

test "a first line that isn't a command closes the connection" {
  line = each("", "HELLO", "PUBLISH", "PUBLISH a/b ann", "x".repeat(5000))
  with_server(() => expect_refusal("client", "{line}\n", "bad-command"))
}

test "a stream needs a rule that makes sense" {
  with_server(() => {
    expect_refusal("a", "PUBLISH tape\n", "bad-rule")
    expect_refusal("b", "PUBLISH tape 3 of (ann, bob)\n", "bad-rule")
    expect send("c", "PUBLISH tape all of (archive, 2 of (ann, bob, cy))\n") == opened
  })
}

// ## Limits

test "there's room for 1,000 publishers" {
  with_server(() => {
    replies = tasks.map_index(1000, i => send("p{i}", "PUBLISH tape-{i} ann\n"))
    expect replies.all(reply => reply == opened)
    expect_refusal("late", "PUBLISH late ann\n", "full")
    expect send("casual", "LISTEN tape-0\n") == "OK id\n"

    close("p0")
    expect send("later", "PUBLISH late ann\n") == opened
  })
}

test "a line may have 4,096 bytes" {
  with_server(() => {
    publish("ann")
    expect send("ann", "{"READ tape ann".pad_end(4096)}\n{"CREDIT 1".pad_end(4096)}\n") == "OK id\n"
    expect send("publisher", "{"WHO".pad_end(4096)}\n") == "FREE\n"

    expect_refusal("casual", "{"LISTEN tape".pad_end(4097)}\n", "bad-command")
    expect_refusal("ann", "{"CREDIT 1".pad_end(4097)}\n", "bad-command")
    expect_refusal("publisher", "{"WHO".pad_end(4097)}\n", "bad-command")
  })
}

test "what a reader's earlier lines paid for is sent before a later one is refused" {
  line = each("STOP", "STORED 0", "CREDIT 1".pad_end(4097))
  with_server(() => {
    publish("ann")
    _ = play("hello")
    expect send("ann", "READ tape ann\nCREDIT 0\n{"CREDIT 2".pad_end(4096)}\r\n{line}\nCREDIT 3\n")
      == "OK id\nDATA 0 2\nheERR bad-command\n"
  })
}

test "a grant may be up to 2^56, and a reader's grants add up to less than 2^63" {
  with_server(() => {
    publish("all of (ann, bob)")
    read_as("ann", 1 << 56)
    expect_refusal("ann", "CREDIT {(1 << 56) + 1}\n", "bad-command")

    read_as("bob", (1 << 56) - 1)
    expect send("bob", "CREDIT {1 << 56}\n".repeat(127)) == ""
    expect_refusal("bob", "CREDIT 1\n", "too-much-credit")
  })
}

test "a reader's buffer is 1 MiB by default" {
  with_server(buffer: default_buffer, () => {
    publish("archive")
    read_as("archive", 1 << 21)
    expect send("casual", "LISTEN tape\n") == "OK id\n"
    for _ in 0..16 {
      _ = play(filler(chunk))
      _ = receive("archive")
    }

    expect receive("casual") == ""
    _ = play("x")
    expect receive("casual") == "GAP 0 1048577\n"
  })
}

// ## Sharing connections

test "a listener is told that it's full only if it would otherwise get in" {
  (opening, word) = each(
    ("LISTEN other", "no-stream"),
    ("LISTEN tape 0 other", "other-playing"),
    ("LISTEN tape 1", "bad-offset"),
    ("LISTEN tape", "full"),
  )
  with_server(buffer: default_buffer, connections: 4, () => {
    publish("archive")
    for name in ["first", "second"] { expect send(name, "LISTEN tape\n") == "OK id\n" }

    expect_refusal("late", "{opening}\n", word)
  })
}

test "of listeners that come at once, no more than their share get in" {
  with_server(buffer: default_buffer, connections: 7, () => {
    publish("archive")
    replies = simulate(only: [], () => tasks.map_index(5, i => send("c{i}", "LISTEN tape\n")))
    expect replies.sorted() == ["ERR full\n", "ERR full\n", "OK id\n", "OK id\n", "OK id\n"]
  })
}

// The second grant's DATA doesn't fit in a connection that isn't being read.
test "a listener that's refused counts while the server waits to tell it so" {
  bad_line = each("STOP", "x".repeat(4097))
  padding = "CREDIT 0\n".repeat(each(0, 1000))  // This changes where the server's reads fall.
  with_server(buffer: default_buffer, connections: 5, () => {
    publish("archive")
    read_as("archive", 120_000)
    expect send("first", "LISTEN tape\n") == "OK id\n"
    var casual = join_on_socket("LISTEN tape")
    for _ in 0..2 {
      _ = play(filler(60_000))
      _ = receive("archive")
    }

    tell(edit casual, "CREDIT 60000")
    write_now(edit casual, "{padding}CREDIT 60000\n{bad_line}\n")
    wait(30s)
    expect_refusal("early", "LISTEN tape\n", "full")

    var received = Tally { audio: filler(120_000), credit: 120_000 }
    received.hear_up_to(edit casual, 120_000)
    expect received.is_whole()
    wait(1s)
    expect casual.read_line(100) == "ERR bad-command"
    expect send("late", "LISTEN tape\n") == "OK id\n"
  })
}

type Ordinal = Int where 0 <= it <= 2
type CrowdStep = listen | leave(Ordinal) | complete | cut
type CrowdSteps = List<CrowdStep> where it.size <= 12

test "whatever listeners do, they get half of the connections, and the others get the rest" (
  steps: CrowdSteps,
) {
  (connections, half) = each((3, 1), (4, 2), (7, 3))
  rule = "any of (r0, r1, r2, r3, r4, r5, r6)"
  with_server(buffer: default_buffer, connections: connections, () => {
    publish(rule)
    var crowd = List<Text>()
    for at, step in steps + [:listen, :listen] {
      match step {
        :listen if crowd.size < half => {
          expect send("casual-{at}", "LISTEN tape\n") == "OK id\n"
          crowd.push("casual-{at}")
        }
        :listen => {
          expect_refusal("late", "LISTEN tape\n", "full")
          close("late")
        }
        :leave(which) => if which < crowd.size { close(crowd.remove(which)) }
        :complete | :cut => {
          if step is :complete { expect send("publisher", "END\n") == "END 0\n" }
          close("publisher")
          publish(rule)
        }
      }
    }

    for i in 0..connections - 1 - crowd.size { read_as("r{i}", 0) }

    expect_refusal("last", "READ tape r6\n", "full")
  })
}

// ## Sharing memory

test "of publishers that come at once, as many get in as there's room for" {
  with_server(buffer: default_buffer, connections: 10, streams: 2, () => {
    replies = simulate(only: [], () => tasks.map_index(3, i => send("p{i}", "PUBLISH s{i} ann\n")))
    expect replies.sorted() == ["ERR full\n", opened, opened]
  })
}

test "a name that's taken is refused as that, even on a full server" {
  with_server(buffer: default_buffer, connections: 10, streams: 1, () => {
    publish("ann")
    expect_refusal("rival", "PUBLISH tape ann\n", "stream-taken")
  })
}

// Each interview is played to east, while a listener and perhaps ann pause after two bytes.
data Interview { name: Text, ending: Text = "", has_ann: Bool, has_listener: Bool = true }

// The interviews that have memory, in the order that they began, and that their publishers left.
data Shelf { room: Int, on_air: List<Interview> = [], finished: List<Interview> = [] }

type ShelfStep =
  | publish(has_ann: Bool)
  | publish_badly
  | publisher_leaves(Ordinal, has_end: Bool)
  | ann_leaves(Ordinal)
  | listener_leaves(Ordinal)

type ShelfSteps = List<ShelfStep> where it.size <= 6

fn Shelf.publish(edit self, name: Str, has_ann: Bool) {
  opening = "PUBLISH {name} any of (east, ann)\n"
  if @on_air.size + @finished.count(each => each.has_ann) == @room {
    return expect_refusal(name, opening, "full")
  }

  expect send(name, opening) == opened
  if @on_air.size + @finished.size == @room {
    oldest = @finished.remove(@finished.find_where(each => not each.has_ann) else panic("none"))
    expect receive("{oldest.name}-casual") == "GAP 2 8\n{oldest.ending} 10\n"
  }

  expect send("east", "READ {name} east\nCREDIT 10\n") == "OK id\n"
  expect send(name, "SEND 10\nI was born") == "PLAYED 10\n"
  close("east")
  expect send("{name}-casual", "LISTEN {name}\nCREDIT 2\n") == "OK id\nDATA 0 2\nI "
  if has_ann {
    expect send("{name}-ann", "READ {name} ann\nCREDIT 2\n") == "OK id\nDATA 0 2\nI "
  }

  @on_air.push(Interview { name, has_ann })
}

fn Shelf.take_step(edit self, step: ShelfStep, name: Str) {
  match step {
    :publish(has_ann) => @publish(name, has_ann)
    :publish_badly => {
      expect_refusal(name, "PUBLISH {name} 2 of (east)\n", "bad-rule")
      if @on_air.first() is some(live) {
        expect_refusal("{name}-rival", "PUBLISH {live.name} east\n", "stream-taken")
      }
    }
    :publisher_leaves(which, has_end) => if not @on_air.is_empty() {
      left = @on_air.remove(which % @on_air.size)
      if has_end { expect send(left.name, "END\n") == "END 10\n" }
      close(left.name)
      @finished.push(Interview { ..left, ending: if has_end { "END" } else { "CUT" } })
    }
    :ann_leaves(which) => if edit @finished.get(which) is some(chosen) and chosen.has_ann {
      close("{chosen.name}-ann")
      chosen.has_ann = false
    }
    :listener_leaves(which) => if edit @finished.get(which) is some(chosen)
        and chosen.has_listener {
      close("{chosen.name}-casual")
      chosen.has_listener = false
    }
  }

  @finished.retain(each => each.has_ann or each.has_listener)
}

// Everyone whose stream should have been kept can still have all of it.
fn Shelf.finish(self) {
  for kept in @on_air + @finished {
    rest = "DATA 2 8\nwas born" + if kept.ending.is_empty() { "" } else { "{kept.ending} 10\n" }
    if kept.has_listener { expect send("{kept.name}-casual", "CREDIT 8\n") == rest }
    if kept.has_ann { expect send("{kept.name}-ann", "CREDIT 8\n") == rest }
  }
}

// The steps begin with a full server, and are repeated with a PUBLISH after each round.
test "listeners never keep a stream out, and lose only the oldest, and only when it's needed" (
  steps: ShelfSteps,
) {
  with_server(buffer: default_buffer, connections: 100, streams: 3, () => {
    var shelf = Shelf { room: 3 }
    for name in ["a", "b", "c"] { shelf.publish(name, name == "b") }

    round = steps + [:publish(false)]
    for at, step in round + round { shelf.take_step(step, "s{at}") }

    shelf.finish()
  })
}

// ## Stalls

test "a client that stalls for 60 s before it has opened a stream is disconnected" {
  sent = each("", "LISTEN ta")
  with_server(() => {
    expect send("client", sent) == ""
    expect_closed_after_a_minute("client")
  })
}

test "a publisher that stalls for 60 s within a command is disconnected" {
  sent = each("SEND", "SEND 5\n", "SEND 5\nhel")
  with_server(() => {
    publish("archive")
    read_as("archive", 100)
    expect send("publisher", sent) == ""
    expect_closed_after_a_minute("publisher")
    expect receive("archive") == "CUT 0\n"
  })
}

test "a reader that stalls for 60 s within a command is disconnected, even while it's sent data" {
  with_server(() => {
    publish("archive")
    read_as("archive", 100)
    expect send("archive", "CREDIT") == ""
    wait(30s)
    expect play("hello") == "PLAYED 5\n"
    wait(27s)
    expect who() == "FREE\n"
    wait(3s)
    expect who() == "HELD 1 archive\narchive absent\n"
  })
}

test "a reader that always has part of a line on its way isn't stalled, if it finishes each" {
  with_server(() => {
    publish("archive")
    read_as("archive", 0)
    expect send("archive", "CRE") == ""
    for _ in 0..5 {
      wait(40s)
      expect send("archive", "DIT 0\nCREDIT 1\nCRE") == ""
    }

    expect play("hello") == "PLAYED 5\n"
  })
}

test "a reader that leaves its output unread for 60 s is disconnected" {
  with_server(() => {
    publish("archive")
    read_as("archive", 1_000_000)
    _ = send("publisher", "SEND 65536\n{filler(chunk)}".repeat(4))
    wait(58s)
    expect who() == "HELD 1 archive\narchive backed-up\n"
    wait(3s)
    expect who() == "HELD 1 archive\narchive absent\n"
  })
}

test "clients that have opened or joined a stream may be silent between commands" {
  with_server(() => {
    publish("archive")
    read_as("archive", 100)
    expect send("casual", "LISTEN tape\n") == "OK id\n"
    expect play("hello") == "PLAYED 5\n"
    wait(24h * 30)
    expect play("!") == "PLAYED 6\n"
    expect receive("archive") == "DATA 0 5\nhelloDATA 5 1\n!"
    expect send("casual", "CREDIT 6\n") == "DATA 0 6\nhello!"
  })
}

// ## Signing in

test "with tokens, a client has to sign in first" {
  line = each("PUBLISH tape ann", "LISTEN tape", "AUTH", "AUTH ", "AUTH {token_of("stranger")}")
  with_server(
    buffer: default_buffer,
    has_tokens: true,
    () => expect_refusal("client", "{line}\n", "denied"),
  )
}

test "only the publisher publishes, a reader reads under its own name, and anyone signed in listens" {
  with_server(buffer: default_buffer, has_tokens: true, () => {
    for name in ["publisher", "archive", "guest"] { sign_in(name, name) }

    sign_in("squatter", "archive")
    expect_refusal("squatter", "PUBLISH tape archive\n", "denied")
    publish("archive")

    sign_in("impostor", "guest")
    expect_refusal("impostor", "READ tape archive\n", "denied")
    read_as("archive", 5)
    expect play("hello") == "PLAYED 5\n"
    expect send("guest", "LISTEN tape\nCREDIT 5\n") == "OK id\nDATA 0 5\nhello"
  })
}

test "each token opens just what it should" {
  caller = each("publisher", "archive", "guest")
  (opening, allowed): (Str, List<Text>) = each(
    ("PUBLISH other archive", ["publisher"]),
    ("DEPOSIT other archive", ["publisher"]),
    ("READ tape archive", ["archive"]),
    ("READ tape archive 0", ["archive"]),
    ("READ tape guest", ["guest"]),
    ("READ tape Archive", []),
    ("READ tape archive-2", []),
    ("LISTEN tape", ["publisher", "archive", "guest"]),
  )
  with_server(buffer: default_buffer, has_tokens: true, () => {
    sign_in("publisher", "publisher")
    publish("any of (archive, guest, Archive, archive-2)")
    sign_in("client", caller)
    if allowed.has(caller) {
      expect send("client", "{opening}\n").starts_with("OK")
    } else {
      expect_refusal("client", "{opening}\n", "denied")
    }
  })
}

test "every line may end in CR LF, and the bytes of a SEND are never taken for a line" {
  with_server(buffer: default_buffer, has_tokens: true, () => {
    for name in ["publisher", "east"] { expect send(name, "AUTH {token_of(name)}\r\n") == "OK\n" }

    expect send("publisher", "PUBLISH tape east\r\n") == opened
    expect send("east", "READ tape east\r\nCREDIT 5\r\n") == "OK id\n"
    expect send("publisher", "SEND 5\r\nEND\r\n") == "PLAYED 5\n"
    expect receive("east") == "DATA 0 5\nEND\r\n"
    expect send("publisher", "END\r\n") == "END 5\n"
    expect receive("east") == "END 5\n"
  })
}

test "a reader under another's name is denied before its id is looked at" {
  with_server(buffer: default_buffer, has_tokens: true, () => {
    for name in ["publisher", "guest"] { sign_in(name, name) }

    publish("archive")
    expect_refusal("guest", "READ tape archive 0 other\n", "denied")
  })
}

test "a stranger can't tell whether a stream is on air" {
  is_on_air = each(false, true)
  sign_in_line = each("", "AUTH {token_of("stranger")}\n")
  opening = each("PUBLISH tape ann", "READ tape archive", "READ tape ann 9 other", "LISTEN tape")
  with_server(buffer: default_buffer, has_tokens: true, () => {
    sign_in("publisher", "publisher")
    if is_on_air { publish("archive") }
    expect_refusal("stranger", "{sign_in_line}{opening}\n", "denied")
  })
}

test "no token is logged or sent back, even if it's mistyped or misplaced" {
  token = token_of("archive")
  with_server(buffer: default_buffer, has_tokens: true, () => {
    since = checkpoint()
    expect_refusal("a", "AUTH {token} \n", "denied")
    expect_refusal("b", "auth {token}\n", "denied")
    sign_in("c", "archive")
    expect_refusal("c", "AUTH {token}\n", "bad-command")
    expect since.places_reached(token).is_empty() and not since.output().contains(token)
  })
}

test "signing in doesn't let a client stall" {
  with_server(buffer: default_buffer, has_tokens: true, () => {
    sign_in("guest", "guest")
    expect_closed_after_a_minute("guest")
  })
}

// STET_MEMORY=64M has room for 64 connections.
test "guests that sign in and say nothing more keep nobody out" {
  with_server(buffer: default_buffer, has_tokens: true, connections: 64, () => {
    for name in ["publisher", "guest"] { sign_in(name, name) }

    publish("archive")
    expect send("guest", "LISTEN tape\n") == "OK id\n"
    _ = tasks.map_index(70, i => send("idler-{i}", "AUTH {token_of("guest")}\n"))
    wait(5s)

    sign_in("archive", "archive")
    read_as("archive", 4)
    sign_in("second", "publisher")
    expect send("second", "PUBLISH other archive\n") == opened
    expect send("guest", "CREDIT 4\n") == ""
    expect send("publisher", "SEND 4\nabcdEND\n") == "PLAYED 4\nEND 4\n"
    for name in ["archive", "guest"] { expect receive(name) == "DATA 0 4\nabcdEND 4\n" }
  })
}

// How far a client gets before it falls silent.
type Stage =
  | connected
  | signing_in
  | signed_in
  | opening
  | publishing
  | sending
  | listening
  | granting

type Stages = List<Stage> where it.size <= 4

fn Stage.is_on_a_stream(self) -> Bool { self is :publishing | :sending | :listening | :granting }

fn Stage.words(self, stream_name: Str) -> Text {
  auth = "AUTH {token_of("publisher")}\n"
  match self {
    :connected => ""
    :signing_in => "AUTH publ"
    :signed_in => auth
    :opening => "{auth}LISTEN ta"
    :publishing => "{auth}PUBLISH {stream_name} archive\n"
    :sending => "{auth}PUBLISH {stream_name} archive\nSEND 5\nhel"
    :listening => "{auth}LISTEN tape\n"
    :granting => "{auth}LISTEN tape\nCREDIT"
  }
}

test "after 5 s of silence, a newcomer can have any connection but one that's on a stream" (
  stages: Stages,
) {
  with_server(buffer: default_buffer, has_tokens: true, connections: 8, () => {
    sign_in("publisher", "publisher")
    publish("archive")
    _ = tasks.map_index(stages.size, i => send("early-{i}", stages[i].words("early-{i}")))
    wait(4.9s)  // Each has already been silent for 100 ms.

    for i in 0..7 - stages.count(stage => stage.is_on_a_stream()) {
      expect send("late-{i}", Stage.publishing.words("late-{i}")) == "OK\n{opened}"
    }

    wait(30s)
    expect_refusal("last", Stage.signed_in.words("last"), "full")
    for i, stage in stages { expect is_closed("early-{i}") == not stage.is_on_a_stream() }
  })
}

test "a publisher whose SEND takes minutes isn't dropped for a newcomer" {
  with_server(buffer: default_buffer, connections: 1, () => {
    publish("archive")
    expect send("publisher", "SEND 4\n") == ""
    for i in 0..4 {
      wait(40s)
      expect_refusal("late-{i}", "PUBLISH other archive\n", "full")
      expect send("publisher", "x") == ""
    }

    expect who() == "HELD 1 archive\narchive absent\n"
  })
}

test "while there's room, a client may take its time after signing in" {
  pause = each(8s, 58s)
  with_server(buffer: default_buffer, has_tokens: true, () => {
    sign_in("publisher", "publisher")
    wait(pause)
    publish("archive")
  })
}

// ## Clients that don't wait for replies

// Signs in and sends these lines, all in one write.
fn send_at_once(connection: Str, name: Str, lines: Str) -> Text {
  send(connection, "AUTH {token_of(name)}\n{lines}")
}

fn play_abcd_to_east() {
  for name in ["publisher", "east"] { sign_in(name, name) }

  publish("east")
  read_as("east", 100)
  expect play("abcd") == "PLAYED 4\n"
}

test "a client that signs in and opens in one write is answered in the order of its lines" {
  (name, lines, replies) = each(
    ("guest", "LISTEN tape\nCREDIT 4\n", "OK id\nDATA 0 4\nabcd"),
    ("guest", "LISTEN tape\nCREDIT 2\nSKIP\n", "OK id\nDATA 0 2\nabGAP 2 2\n"),
    ("guest", "LISTEN tape\n", "OK id\n"),
    ("guest", "LISTEN tape\nCREDIT 4\nBOGUS\n", "OK id\nDATA 0 4\nabcdERR bad-command\n"),
    ("guest", "LISTEN nope\n", "ERR no-stream\n"),
    ("publisher", "PUBLISH other east\n", opened),
  )
  with_server(buffer: default_buffer, has_tokens: true, () => {
    play_abcd_to_east()
    expect send_at_once("client", name, lines) == "OK\n{replies}"
  })
}

test "a guest that signs in and joins in one write gets both OKs, even if the stream has ended" {
  lines = "LISTEN tape\nCREDIT 4\n"
  with_server(buffer: default_buffer, has_tokens: true, () => {
    play_abcd_to_east()
    expect send_at_once("early", "guest", lines) == "OK\nOK id\nDATA 0 4\nabcd"
    expect send("publisher", "END\n") == "END 4\n"
    expect receive("early") == "END 4\n"
    expect send_at_once("late", "guest", lines) == "OK\nOK id\nDATA 0 4\nabcdEND 4\n"
  })
}

test "an archive that signs in and resumes in one write can finish its deposit" {
  with_server(has_tokens: true, () => {
    for name in ["publisher", "east"] { sign_in(name, name) }

    deposit("east")
    id = id_in(exchange("east", "READ tape east\nCREDIT 8\n")) else panic("east didn't get in")
    expect send("publisher", "SEND 8\nabcdefghEND\n") == "PLAYED 8\n"
    expect receive("east") == "DATA 0 8\nabcdefghEND 8\n"
    close("east")

    var east = dial()
    tell(edit east, "AUTH {token_of("east")}\nREAD tape east 4 {id}\nSTORED 4\nCREDIT 4")
    hear_last(edit east, "OK\nOK {id} 8\nDATA 4 4\nefghEND 8\n")
    tell(edit east, "STORED 8")
    expect receive("publisher") == "SAFE 4\nSAFE 8\nEND 8\n"
  })
}

// Where a client ends a write, after one of its lines. It never reads between them.
type Break = same_write | next_write | next_write_later | within_next_line

fn write_in_pieces(edit client: Connection, lines: [Text], breaks: [Break]) {
  var pending = ""
  for i, line in lines {
    split: Break = if i == 0 { :same_write } else { breaks[i - 1] }
    head = if split is :within_next_line { 2 } else { 0 }
    pending.add(line[..head])
    if split is not :same_write { write_now(edit client, replace(edit pending, "")) }
    if split is :next_write_later | :within_next_line { wait(200ms) }
    pending.add("{line[head..]}\n")
  }

  write_now(edit client, pending)
}

type Wish = little | plenty | skip
type Wishes = List<Wish> where it.size <= 3
type Finale = end | cut | unknown_line | long_line

// The audio is more than a scene's connection holds, so lines also come in the middle of a DATA.
test "however a reader's lines are split, every byte that it's sent is in its place" (
  is_archive: Bool,
  wishes: Wishes,
  finale: Finale,
  breaks: [Break; 6],
) {
  audio = interview.repeat(3000)
  var lines: List<Text> = if is_archive {
    ["AUTH {token_of("west")}", "READ tape west"]
  } else {
    ["AUTH {token_of("guest")}", "LISTEN tape"]
  }

  for wish in wishes + [:plenty] {
    lines.push(
      if wish is :skip { "SKIP" } else { "CREDIT {if wish is :little { 3 } else { ample }}" }
    )
  }

  if finale is :unknown_line { lines.push("BOGUS") }
  if finale is :long_line { lines.push("x".repeat(5000)) }
  with_server(buffer: 4 * chunk, has_tokens: true, () => {
    for name in ["publisher", "east"] { sign_in(name, name) }

    deposit("any of (east, west)")
    reply = exchange("east", "READ tape east\nCREDIT {ample}\n")
    id = id_in(reply) else panic("unexpected: {reply}")
    for at in 0..audio.size by 48_000 {
      _ = play(audio[at..at + 48_000])
      _ = receive("east")
    }

    var reader = dial()
    write_in_pieces(edit reader, lines, breaks)
    wait(1s)
    if finale is :end { _ = send("publisher", "END\n") }
    if finale is :cut { close("publisher") }

    hear(edit reader, if is_archive { "OK\nOK {id} {4 * chunk}\n" } else { "OK\nOK {id}\n" })
    var received = Tally { audio }
    received.note_grants(lines.join("\n"))
    last_line = received.hear_all(edit reader)
    expect received.skipped() == 0 or (wishes.has(:skip) and not is_archive)
    match finale {
      :end => expect last_line == "END {audio.size}" and received.covered == audio.size
      :cut => expect last_line == "CUT {audio.size}" and received.covered == audio.size
      :unknown_line | :long_line => expect last_line == "ERR bad-command" and received.covered > 0
    }

    hear_last(edit reader, "")
  })
}

test "however a publisher's lines are split, it's answered in their order" (breaks: [Break; 5]) {
  last_line = each("BOGUS", "x".repeat(5000))
  lines: List<Text> = [
    "AUTH {token_of("publisher")}",
    "PUBLISH tape east",
    "WHO",
    "END",
    "WHO",
    last_line,
  ]
  with_server(buffer: default_buffer, has_tokens: true, () => {
    var publisher = dial()
    write_in_pieces(edit publisher, lines, breaks)
    hear_last(
      edit publisher,
      "OK\n{opened}HELD 1 east\neast absent\nEND 0\nFREE\nERR bad-command\n",
    )
  })
}
