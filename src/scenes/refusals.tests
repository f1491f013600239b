// What the server refuses, and its fixed limits.
import tasks
import server/scenarios { close, wait }
import ../main { default_buffer, with_server }
import ./clients { chunk, expect_refusal, filler, opened, play, publish, read_as, receive, send }

with scenarios

// ## Refusals

test "a reader needs a stream, and a free name from its rule" {
  with_server(() => {
    expect_refusal("a", "LISTEN tape\n", "no-stream")
    publish("archive")
    expect_refusal("b", "READ tape archiev\n", "not-in-rule")
    read_as("archive", 0)
    expect_refusal("c", "READ tape archive\n", "name-taken")
  })
}

test "a reader's malformed or unknown command is refused" {
  line = each("SEND 1", "CREDIT", "CREDIT -1", "CREDIT 1.5", "CREDIT 99999999999999999999")
  with_server(() => {
    publish("ann")
    read_as("ann", 0)
    expect_refusal("ann", "{line}\n", "bad-command")
  })
}

test "a publisher that sends past its window is refused" {
  with_server(() => {
    publish("archive")
    for _ in 0..4 { expect play(filler(chunk)) == "" }

    expect_refusal("publisher", "SEND 1\nx", "overrun")
  })
}

test "nothing can be sent after the end" {
  with_server(() => {
    publish("archive")
    expect send("publisher", "SEND 1\nxEND\n") == ""
    expect_refusal("publisher", "SEND 1\nx", "bad-command")
  })
}

test "a publisher's malformed command is refused" {
  line = each("CREDIT 1", "SEND", "SEND -1", "SEND 65537", "END 1")
  with_server(() => {
    publish("archive")
    expect_refusal("publisher", "{line}\n", "bad-command")
  })
}

test "a stream's name is taken until its publisher leaves" {
  with_server(() => {
    expect send("first", "PUBLISH tape ann\n") == opened
    wait(5m)
    expect_refusal("second", "PUBLISH tape ann\n", "stream-taken")
    close("first")
    expect send("third", "PUBLISH tape ann\n") == opened
  })
}

test "of publishers that ask for a name at once, one gets it" {
  with_server(() => {
    replies = simulate(only: [], () => tasks.map_index(3, i => send("p{i}", "PUBLISH tape ann\n")))
    expect replies.sorted() == ["ERR stream-taken\n", "ERR stream-taken\n", opened]
  })
}

test "a first line that isn't a command closes the connection" {
  line = each("", "HELLO", "PUBLISH", "PUBLISH a/b ann", "x".repeat(5000))
  with_server(() => expect_refusal("client", "{line}\n", "bad-command"))
}

test "a stream needs a rule that makes sense" {
  with_server(() => {
    expect_refusal("a", "PUBLISH tape\n", "bad-rule")
    expect_refusal("b", "PUBLISH tape 3 of (ann, bob)\n", "bad-rule")
    expect send("c", "PUBLISH tape all of (archive, 2 of (ann, bob, cy))\n") == opened
  })
}

// ## Limits

test "there's room for 1,000 publishers" {
  with_server(() => {
    replies = tasks.map_index(1000, i => send("p{i}", "PUBLISH tape-{i} ann\n"))
    expect replies.all(reply => reply == opened)
    expect_refusal("late", "PUBLISH late ann\n", "full")
    expect send("casual", "LISTEN tape-0\n") == "OK id\n"

    close("p0")
    expect send("later", "PUBLISH late ann\n") == opened
  })
}

test "a line may have 4,096 bytes" {
  with_server(() => {
    publish("ann")
    expect send("ann", "{"READ tape ann".pad_end(4096)}\n{"CREDIT 1".pad_end(4096)}\n") == "OK id\n"
    expect send("publisher", "{"WHO".pad_end(4096)}\n") == "FREE\n"

    expect_refusal("casual", "{"LISTEN tape".pad_end(4097)}\n", "bad-command")
    expect_refusal("ann", "{"CREDIT 1".pad_end(4097)}\n", "bad-command")
    expect_refusal("publisher", "{"WHO".pad_end(4097)}\n", "bad-command")
  })
}

test "what a reader's earlier lines paid for is sent before a later one is refused" {
  line = each("STOP", "STORED 0", "CREDIT 1".pad_end(4097))
  with_server(() => {
    publish("ann")
    _ = play("hello")
    expect send("ann", "READ tape ann\nCREDIT 0\n{"CREDIT 2".pad_end(4096)}\r\n{line}\nCREDIT 3\n")
      == "OK id\nDATA 0 2\nheERR bad-command\n"
  })
}

test "a grant may be up to 2^56, and a reader's grants add up to less than 2^63" {
  with_server(() => {
    publish("all of (ann, bob)")
    read_as("ann", 1 << 56)
    expect_refusal("ann", "CREDIT {(1 << 56) + 1}\n", "bad-command")

    read_as("bob", (1 << 56) - 1)
    expect send("bob", "CREDIT {1 << 56}\n".repeat(127)) == ""
    expect_refusal("bob", "CREDIT 1\n", "too-much-credit")
  })
}

test "a reader's buffer is 1 MiB by default" {
  with_server(buffer: default_buffer, () => {
    publish("archive")
    read_as("archive", 1 << 21)
    expect send("casual", "LISTEN tape\n") == "OK id\n"
    for _ in 0..16 {
      _ = play(filler(chunk))
      _ = receive("archive")
    }

    expect receive("casual") == ""
    _ = play("x")
    expect receive("casual") == "GAP 0 1048577\n"
  })
}
