// How a stream ends, and how the server stops.
import tasks
import server/scenarios { checkpoint, close, send_sigterm, wait, write_bytes }
import ../main { with_server }
import ./clients {
  ample, chunk, expect_refusal, filler, opened, play, publish, read_as, receive, send,
}
import ./sockets { join_on_socket, write_now }

with scenarios

// ## Ending

test "each reader is told of the end once it has had everything before it" {
  with_server(() => {
    publish("archive")
    read_as("archive", 3)
    expect send("casual", "LISTEN tape\n") == "OK id\n"
    expect send("publisher", "SEND 5\nhelloEND\n") == "PLAYED 3\n"
    expect receive("archive") == "DATA 0 3\nhel"

    reply = write_bytes("archive", "CREDIT 2\n", 1s)
    expect reply.bytes() == "DATA 3 2\nloEND 5\n" and reply.is_closed()
    expect receive("publisher") == "PLAYED 5\nEND 5\n"

    close("publisher")
    expect receive("casual") == ""
    expect send("casual", "CREDIT 5\n") == "DATA 0 5\nhelloEND 5\n"
  })
}

test "an empty stream ends with nobody's credit" {
  with_server(() => {
    publish("all of (east, west)")
    read_as("east", 0)
    expect send("publisher", "SEND 0\nEND\n") == "END 0\n"
    expect receive("east") == "END 0\n"
  })
}

test "a stream whose publisher leaves early is cut where it stood" {
  last_words = each("", "END\n", "SEND 5\nwor")
  with_server(() => {
    publish("archive")
    read_as("archive", 3)
    expect send("publisher", "SEND 5\nhello{last_words}") == "PLAYED 3\n"
    close("publisher")
    expect receive("archive") == "DATA 0 3\nhelCUT 3\n"
  })
}

test "a stream whose publisher is refused is cut" {
  with_server(() => {
    publish("archive")
    read_as("archive", 3)
    expect play("hello") == "PLAYED 3\n"
    expect_refusal("publisher", "STOP\n", "bad-command")
    expect receive("archive") == "DATA 0 3\nhelCUT 3\n"
  })
}

test "nobody else's leaving or refusal cuts a stream" {
  with_server(() => {
    publish("archive")
    expect send("neighbor", "PUBLISH other archive\n") == opened
    expect send("casual", "LISTEN tape\n") == "OK id\n"
    read_as("archive", 0)
    expect_refusal("rival", "PUBLISH tape archive\n", "stream-taken")
    expect_refusal("casual", "END\n", "bad-command")
    close("neighbor")
    close("archive")

    read_as("archive", 5)
    expect send("publisher", "SEND 5\nhelloEND\n") == "PLAYED 5\nEND 5\n"
    expect receive("archive") == "DATA 0 5\nhelloEND 5\n"
  })
}

test "nobody can join once the publisher has left, though others are still reading" {
  with_server(() => {
    publish("archive")
    read_as("archive", 5)
    expect send("casual", "LISTEN tape\n") == "OK id\n"
    _ = play("hello")
    close("publisher")
    expect_refusal("late", "LISTEN tape\n", "no-stream")
  })
}

test "a new stream doesn't disturb the readers of an old one with the same name" {
  with_server(() => {
    publish("archive")
    read_as("archive", 100)
    expect send("casual", "LISTEN tape\n") == "OK id\n"
    _ = play("old")
    close("publisher")

    publish("ann")
    read_as("ann", 100)
    _ = play("newer")
    expect send("casual", "CREDIT 100\n") == "DATA 0 3\noldCUT 3\n"
    expect receive("ann") == "DATA 0 5\nnewer"
  })
}

// ## Stopping

test "a shutdown tells an idle client, and doesn't wait for it" {
  with_server(() => {
    expect send("publisher", "PUBLISH tape ann\n") == opened
    since = checkpoint()
    send_sigterm()
    expect since.exit_codes() == [0]
    expect checkpoint().at - since.at < 1000
    expect receive("publisher") == "ERR stopping\n"
  })
}

test "a shutdown doesn't let a reader take an unfinished stream for a whole one" {
  with_server(() => {
    publish("archive")
    read_as("archive", 3)
    expect send("publisher", "SEND 5\nhelloEND\n") == "PLAYED 3\n"
    expect receive("archive") == "DATA 0 3\nhel"
    simulate(only: [], send_sigterm)
    expect receive("archive") is "ERR stopping\n" | "CUT 3\n"
  })
}

test "a shutdown plays nothing of a SEND that's unfinished, and tells its publisher within 5 s" {
  with_server(() => {
    publish("east")
    read_as("east", 100)
    expect send("publisher", "SEND 4\nab") == ""
    since = checkpoint()
    send_sigterm()
    expect since.exit_codes() == [0]
    expect checkpoint().at - since.at < 5000
    expect receive("publisher") == "ERR stopping\n"
    expect receive("east") is "ERR stopping\n" | "CUT 0\n"
  })
}

test "a shutdown never puts its goodbye among a backed-up reader's bytes" {
  last_words = each("", "CREDIT 1\n", "CRE")
  pause = each(0ms, 1s, 3.3s, 3.45s, 3.55s, 5s)
  with_server(buffer: 16 * chunk, () => {
    publish("archive")
    var archive = join_on_socket("READ tape archive", credit: ample)
    for _ in 0..3 { _ = play(filler(chunk)) }

    write_now(edit archive, last_words)
    wait(100ms)
    (_, received) = tasks.all(send_sigterm, () => {
      _ = tasks.sleep(pause)
      var bytes = List<u8>()
      while Net.read(archive.socket, edit bytes, chunk) is :ok(_) {}
      bytes
    })

    // Each whole DATA is taken out, which leaves a goodbye or the start of another DATA.
    var rest = received.utf8_lossy()
    for at in 0..3 * chunk by chunk {
      rest = rest.trim_prefix("DATA {at} {chunk}\n{filler(chunk)}")
    }

    expect rest.starts_with("DATA") or rest is "" | "ERR stopping\n" or rest.starts_with("CUT")
    expect not (rest.starts_with("DATA") and rest.contains("ERR"))
  })
}
