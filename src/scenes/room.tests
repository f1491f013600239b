// How clients share a server that's short of connections or memory.
import tasks
import server/scenarios { close, wait }
import ../main { default_buffer, with_server }
import ./clients {
  expect_refusal, filler, is_closed, opened, play, publish, read_as, receive, send, sign_in,
  token_of, who,
}
import ./sockets { join_on_socket, tell, write_now }
import ./tally { Tally }

with scenarios

// ## Sharing connections

test "a listener is told that it's full only if it would otherwise get in" {
  (opening, word) = each(
    ("LISTEN other", "no-stream"),
    ("LISTEN tape 0 other", "other-playing"),
    ("LISTEN tape 1", "bad-offset"),
    ("LISTEN tape", "full"),
  )
  with_server(buffer: default_buffer, connections: 4, () => {
    publish("archive")
    for name in ["first", "second"] { expect send(name, "LISTEN tape\n") == "OK id\n" }

    expect_refusal("late", "{opening}\n", word)
  })
}

test "of listeners that come at once, no more than their share get in" {
  with_server(buffer: default_buffer, connections: 7, () => {
    publish("archive")
    replies = simulate(only: [], () => tasks.map_index(5, i => send("c{i}", "LISTEN tape\n")))
    expect replies.sorted() == ["ERR full\n", "ERR full\n", "OK id\n", "OK id\n", "OK id\n"]
  })
}

// The second grant's DATA doesn't fit in a connection that isn't being read.
test "a listener that's refused counts while the server waits to tell it so" {
  bad_line = each("STOP", "x".repeat(4097))
  padding = "CREDIT 0\n".repeat(each(0, 1000))  // This changes where the server's reads fall.
  with_server(buffer: default_buffer, connections: 5, () => {
    publish("archive")
    read_as("archive", 120_000)
    expect send("first", "LISTEN tape\n") == "OK id\n"
    var casual = join_on_socket("LISTEN tape")
    for _ in 0..2 {
      _ = play(filler(60_000))
      _ = receive("archive")
    }

    tell(edit casual, "CREDIT 60000")
    write_now(edit casual, "{padding}CREDIT 60000\n{bad_line}\n")
    wait(30s)
    expect_refusal("early", "LISTEN tape\n", "full")

    var received = Tally { audio: filler(120_000), credit: 120_000 }
    received.hear_up_to(edit casual, 120_000)
    expect received.is_whole()
    wait(1s)
    expect casual.read_line(100) == "ERR bad-command"
    expect send("late", "LISTEN tape\n") == "OK id\n"
  })
}

type Ordinal = Int where 0 <= it <= 2
type CrowdStep = listen | leave(Ordinal) | complete | cut
type CrowdSteps = List<CrowdStep> where it.size <= 12

test "whatever listeners do, they get half of the connections, and the others get the rest" (
  steps: CrowdSteps,
) {
  (connections, half) = each((3, 1), (4, 2), (7, 3))
  rule = "any of (r0, r1, r2, r3, r4, r5, r6)"
  with_server(buffer: default_buffer, connections: connections, () => {
    publish(rule)
    var crowd = List<Text>()
    for at, step in steps + [:listen, :listen] {
      match step {
        :listen if crowd.size < half => {
          expect send("casual-{at}", "LISTEN tape\n") == "OK id\n"
          crowd.push("casual-{at}")
        }
        :listen => {
          expect_refusal("late", "LISTEN tape\n", "full")
          close("late")
        }
        :leave(which) => if which < crowd.size { close(crowd.remove(which)) }
        :complete | :cut => {
          if step is :complete { expect send("publisher", "END\n") == "END 0\n" }
          close("publisher")
          publish(rule)
        }
      }
    }

    for i in 0..connections - 1 - crowd.size { read_as("r{i}", 0) }

    expect_refusal("last", "READ tape r6\n", "full")
  })
}

// ## Making way for newcomers

// STET_MEMORY=64M has room for 64 connections.
test "guests that sign in and say nothing more keep nobody out" {
  with_server(buffer: default_buffer, has_tokens: true, connections: 64, () => {
    for name in ["publisher", "guest"] { sign_in(name, name) }

    publish("archive")
    expect send("guest", "LISTEN tape\n") == "OK id\n"
    _ = tasks.map_index(70, i => send("idler-{i}", "AUTH {token_of("guest")}\n"))
    wait(5s)

    sign_in("archive", "archive")
    read_as("archive", 4)
    sign_in("second", "publisher")
    expect send("second", "PUBLISH other archive\n") == opened
    expect send("guest", "CREDIT 4\n") == ""
    expect send("publisher", "SEND 4\nabcdEND\n") == "PLAYED 4\nEND 4\n"
    for name in ["archive", "guest"] { expect receive(name) == "DATA 0 4\nabcdEND 4\n" }
  })
}

// How far a client gets before it falls silent.
type Stage =
  | connected
  | signing_in
  | signed_in
  | opening
  | publishing
  | sending
  | listening
  | granting

type Stages = List<Stage> where it.size <= 4

fn Stage.is_on_a_stream(self) -> Bool { self is :publishing | :sending | :listening | :granting }

fn Stage.words(self, stream_name: Str) -> Text {
  auth = "AUTH {token_of("publisher")}\n"
  match self {
    :connected => ""
    :signing_in => "AUTH publ"
    :signed_in => auth
    :opening => "{auth}LISTEN ta"
    :publishing => "{auth}PUBLISH {stream_name} archive\n"
    :sending => "{auth}PUBLISH {stream_name} archive\nSEND 5\nhel"
    :listening => "{auth}LISTEN tape\n"
    :granting => "{auth}LISTEN tape\nCREDIT"
  }
}

test "after 5 s of silence, a newcomer can have any connection but one that's on a stream" (
  stages: Stages,
) {
  with_server(buffer: default_buffer, has_tokens: true, connections: 8, () => {
    sign_in("publisher", "publisher")
    publish("archive")
    _ = tasks.map_index(stages.size, i => send("early-{i}", stages[i].words("early-{i}")))
    wait(4.9s)  // Each has already been silent for 100 ms.

    for i in 0..7 - stages.count(stage => stage.is_on_a_stream()) {
      expect send("late-{i}", Stage.publishing.words("late-{i}")) == "OK\n{opened}"
    }

    wait(30s)
    expect_refusal("last", Stage.signed_in.words("last"), "full")
    for i, stage in stages { expect is_closed("early-{i}") == not stage.is_on_a_stream() }
  })
}

test "a publisher whose SEND takes minutes isn't dropped for a newcomer" {
  with_server(buffer: default_buffer, connections: 1, () => {
    publish("archive")
    expect send("publisher", "SEND 4\n") == ""
    for i in 0..4 {
      wait(40s)
      expect_refusal("late-{i}", "PUBLISH other archive\n", "full")
      expect send("publisher", "x") == ""
    }

    expect who() == "HELD 1 archive\narchive absent\n"
  })
}

test "while there's room, a client may take its time after signing in" {
  pause = each(8s, 58s)
  with_server(buffer: default_buffer, has_tokens: true, () => {
    sign_in("publisher", "publisher")
    wait(pause)
    publish("archive")
  })
}

// ## Sharing memory

test "of publishers that come at once, as many get in as there's room for" {
  with_server(buffer: default_buffer, connections: 10, streams: 2, () => {
    replies = simulate(only: [], () => tasks.map_index(3, i => send("p{i}", "PUBLISH s{i} ann\n")))
    expect replies.sorted() == ["ERR full\n", opened, opened]
  })
}

test "a name that's taken is refused as that, even on a full server" {
  with_server(buffer: default_buffer, connections: 10, streams: 1, () => {
    publish("ann")
    expect_refusal("rival", "PUBLISH tape ann\n", "stream-taken")
  })
}

// Each interview is played to east, while a listener and perhaps ann pause after two bytes.
data Interview { name: Text, ending: Text = "", has_ann: Bool, has_listener: Bool = true }

// The interviews that have memory, in the order that they began, and that their publishers left.
data Shelf { room: Int, on_air: List<Interview> = [], finished: List<Interview> = [] }

type ShelfStep =
  | publish(has_ann: Bool)
  | publish_badly
  | publisher_leaves(Ordinal, has_end: Bool)
  | ann_leaves(Ordinal)
  | listener_leaves(Ordinal)

type ShelfSteps = List<ShelfStep> where it.size <= 6

fn Shelf.publish(edit self, name: Str, has_ann: Bool) {
  opening = "PUBLISH {name} any of (east, ann)\n"
  if @on_air.size + @finished.count(each => each.has_ann) == @room {
    return expect_refusal(name, opening, "full")
  }

  expect send(name, opening) == opened
  if @on_air.size + @finished.size == @room {
    oldest = @finished.remove(@finished.find_where(each => not each.has_ann) else panic("none"))
    expect receive("{oldest.name}-casual") == "GAP 2 8\n{oldest.ending} 10\n"
  }

  expect send("east", "READ {name} east\nCREDIT 10\n") == "OK id\n"
  expect send(name, "SEND 10\nI was born") == "PLAYED 10\n"
  close("east")
  expect send("{name}-casual", "LISTEN {name}\nCREDIT 2\n") == "OK id\nDATA 0 2\nI "
  if has_ann {
    expect send("{name}-ann", "READ {name} ann\nCREDIT 2\n") == "OK id\nDATA 0 2\nI "
  }

  @on_air.push(Interview { name, has_ann })
}

fn Shelf.take_step(edit self, step: ShelfStep, name: Str) {
  match step {
    :publish(has_ann) => @publish(name, has_ann)
    :publish_badly => {
      expect_refusal(name, "PUBLISH {name} 2 of (east)\n", "bad-rule")
      if @on_air.first() is some(live) {
        expect_refusal("{name}-rival", "PUBLISH {live.name} east\n", "stream-taken")
      }
    }
    :publisher_leaves(which, has_end) => if not @on_air.is_empty() {
      left = @on_air.remove(which % @on_air.size)
      if has_end { expect send(left.name, "END\n") == "END 10\n" }
      close(left.name)
      @finished.push(Interview { ..left, ending: if has_end { "END" } else { "CUT" } })
    }
    :ann_leaves(which) => if edit @finished.get(which) is some(chosen) and chosen.has_ann {
      close("{chosen.name}-ann")
      chosen.has_ann = false
    }
    :listener_leaves(which) => if edit @finished.get(which) is some(chosen)
        and chosen.has_listener {
      close("{chosen.name}-casual")
      chosen.has_listener = false
    }
  }

  @finished.retain(each => each.has_ann or each.has_listener)
}

// Everyone whose stream should have been kept can still have all of it.
fn Shelf.finish(self) {
  for kept in @on_air + @finished {
    rest = "DATA 2 8\nwas born" + if kept.ending.is_empty() { "" } else { "{kept.ending} 10\n" }
    if kept.has_listener { expect send("{kept.name}-casual", "CREDIT 8\n") == rest }
    if kept.has_ann { expect send("{kept.name}-ann", "CREDIT 8\n") == rest }
  }
}

// The steps begin with a full server, and are repeated with a PUBLISH after each round.
test "listeners never keep a stream out, and lose only the oldest, and only when it's needed" (
  steps: ShelfSteps,
) {
  with_server(buffer: default_buffer, connections: 100, streams: 3, () => {
    var shelf = Shelf { room: 3 }
    for name in ["a", "b", "c"] { shelf.publish(name, name == "b") }

    round = steps + [:publish(false)]
    for at, step in round + round { shelf.take_step(step, "s{at}") }

    shelf.finish()
  })
}
