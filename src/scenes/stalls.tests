// Which silent clients are disconnected, and when.
import server/scenarios { wait }
import ../main { with_server }
import ./clients {
  chunk, expect_closed_after_a_minute, filler, play, publish, read_as, receive, send, who,
}

with scenarios

test "a client that stalls for 60 s before it has opened a stream is disconnected" {
  sent = each("", "LISTEN ta")
  with_server(() => {
    expect send("client", sent) == ""
    expect_closed_after_a_minute("client")
  })
}

test "a publisher that stalls for 60 s within a command is disconnected" {
  sent = each("SEND", "SEND 5\n", "SEND 5\nhel")
  with_server(() => {
    publish("archive")
    read_as("archive", 100)
    expect send("publisher", sent) == ""
    expect_closed_after_a_minute("publisher")
    expect receive("archive") == "CUT 0\n"
  })
}

test "a reader that stalls for 60 s within a command is disconnected, even while it's sent data" {
  with_server(() => {
    publish("archive")
    read_as("archive", 100)
    expect send("archive", "CREDIT") == ""
    wait(30s)
    expect play("hello") == "PLAYED 5\n"
    wait(27s)
    expect who() == "FREE\n"
    wait(3s)
    expect who() == "HELD 1 archive\narchive absent\n"
  })
}

test "a reader that always has part of a line on its way isn't stalled, if it finishes each" {
  with_server(() => {
    publish("archive")
    read_as("archive", 0)
    expect send("archive", "CRE") == ""
    for _ in 0..5 {
      wait(40s)
      expect send("archive", "DIT 0\nCREDIT 1\nCRE") == ""
    }

    expect play("hello") == "PLAYED 5\n"
  })
}

test "a reader that leaves its output unread for 60 s is disconnected" {
  with_server(() => {
    publish("archive")
    read_as("archive", 1_000_000)
    _ = send("publisher", "SEND 65536\n{filler(chunk)}".repeat(4))
    wait(58s)
    expect who() == "HELD 1 archive\narchive backed-up\n"
    wait(3s)
    expect who() == "HELD 1 archive\narchive absent\n"
  })
}

test "clients that have opened or joined a stream may be silent between commands" {
  with_server(() => {
    publish("archive")
    read_as("archive", 100)
    expect send("casual", "LISTEN tape\n") == "OK id\n"
    expect play("hello") == "PLAYED 5\n"
    wait(24h * 30)
    expect play("!") == "PLAYED 6\n"
    expect receive("archive") == "DATA 0 5\nhelloDATA 5 1\n!"
    expect send("casual", "CREDIT 6\n") == "DATA 0 6\nhello!"
  })
}
