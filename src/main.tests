// These tests run the real main on a simulated network and clock.
import tasks
import server/scenarios { checkpoint, close, send_sigterm, wait, write_bytes }

with scenarios

fn with_server(scenario: fn()) {
  scenarios.run(main, settings: ["--listen", "127.0.0.1:8090"], scenario)
}

// Sends text on the named connection, which stays open, and returns what arrives within a second.
fn send(connection: Str, text: Str) -> Text {
  write_bytes(connection, text, 1s).bytes().utf8_lossy()
}

fn receive(connection: Str) -> Text { send(connection, "") }

// Sends text, and expects the server to answer with this error and close the connection.
fn expect_refusal(connection: Str, text: Str, word: Str) {
  reply = write_bytes(connection, text, 1s)
  expect reply.bytes().utf8_lossy() == "ERR {word}\n"
  expect reply.is_closed()
}

test "a stream's name is taken until its publisher leaves" {
  with_server(() => {
    expect send("first", "PUBLISH tape ann\n") == "OK\n"
    wait(5m)
    expect_refusal("second", "PUBLISH tape ann\n", "stream-taken")
    close("first")
    expect send("third", "PUBLISH tape ann\n") == "OK\n"
  })
}

test "of publishers that ask for a name at once, one gets it" {
  with_server(() => {
    replies = simulate(only: [], () => tasks.map_index(3, i => send("p{i}", "PUBLISH tape ann\n")))
    expect replies.sorted() == ["ERR stream-taken\n", "ERR stream-taken\n", "OK\n"]
  })
}

test "a first line that isn't a command closes the connection" {
  line = each("", "HELLO", "PUBLISH", "PUBLISH a/b ann", "x".repeat(5000))
  with_server(() => expect_refusal("client", "{line}\n", "bad-command"))
}

test "a stream needs a rule that makes sense" {
  with_server(() => {
    expect_refusal("a", "PUBLISH tape\n", "bad-rule")
    expect_refusal("b", "PUBLISH tape 3 of (ann, bob)\n", "bad-rule")
    expect send("c", "PUBLISH tape all of (archive, 2 of (ann, bob, cy))\n") == "OK\n"
  })
}

test "a shutdown tells an idle client, and doesn't wait for it" {
  with_server(() => {
    expect send("publisher", "PUBLISH tape ann\n") == "OK\n"
    since = checkpoint()
    send_sigterm()
    expect since.exit_codes() == [0]
    expect checkpoint().at - since.at < 1000
    expect receive("publisher") == "ERR stopping\n"
  })
}
