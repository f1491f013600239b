// Clients on a scene's own connections, which are known by name. Such a connection reads whenever
// it writes, and closes as soon as the server closes its side. sockets.tests has ones that don't.
//
// The usual stream is "tape", and its publisher's connection is "publisher".
import uuid
import server/scenarios { close, wait, write_bytes }

pub const opened = "OK 262144\n"
pub const chunk = 65_536   // the largest SEND or DATA, and what a scene's connection holds
pub const ample = 1 << 40  // more credit than any test spends

pub const interview = "I was born in a small town by the river, in 1931"
pub const twenty_bytes = "abcdefghijklmnopqrst"

// Audio for a test in which only its size matters.
pub fn filler(size: Int) -> Text { "x".repeat(size) }

// ## Any client

// Sends text on the named connection, which stays open, and returns what arrives within a second.
pub fn exchange(connection: Str, text: Str) -> Text {
  write_bytes(connection, text, 1s).bytes().utf8_lossy()
}

// The id in a reply that begins with a reader's OK.
pub fn id_in(reply: Str) -> Text? {
  id = (try reply.strip_prefix("OK ")).cut('\n').0.cut(' ').0
  if uuid.parse(id) is none { none } else { id }
}

// The same as `exchange`, with the word "id" in place of a playing's id. That may follow the OK for
// signing in.
pub fn send(connection: Str, text: Str) -> Text {
  reply = exchange(connection, text)
  if id_in(reply.trim_prefix("OK\n")) is some(id) { reply.replace(id, "id") } else { reply }
}

pub fn receive(connection: Str) -> Text { send(connection, "") }

// Sends text, and expects the server to answer with this error and close the connection.
pub fn expect_refusal(connection: Str, text: Str, word: Str) {
  reply = write_bytes(connection, text, 1s)
  expect reply.bytes().utf8_lossy() == "ERR {word}\n"
  expect reply.is_closed()
}

// Listens for a moment, and says whether the server has closed the connection.
pub fn is_closed(connection: Str) -> Bool { write_bytes(connection, "", 10ms).is_closed() }

// The client has been silent for about a second.
pub fn expect_closed_after_a_minute(connection: Str) {
  wait(58s)
  expect not is_closed(connection)
  wait(2s)
  expect is_closed(connection)
}

pub fn token_of(name: Str) -> Text { "{name}-0123456789abcdef" }

pub fn sign_in(connection: Str, name: Str) {
  expect send(connection, "AUTH {token_of(name)}\n") == "OK\n"
}

// ## The publisher

pub fn publish(rule: Str) { expect send("publisher", "PUBLISH tape {rule}\n") == opened }

pub fn deposit(rule: Str) { expect send("publisher", "DEPOSIT tape {rule}\n") == opened }

pub fn play(text: Str) -> Text { send("publisher", "SEND {text.size}\n{text}") }

pub fn play_interview() {
  for at in 0..interview.size by 16 { _ = play(interview[at..at + 16]) }

  _ = send("publisher", "END\n")
}

pub fn who() -> Text { send("publisher", "WHO\n") }

// ## Readers

// Joins the stream on a connection with the reader's own name.
pub fn read_as(name: Str, credit: Int) {
  expect send(name, "READ tape {name}\nCREDIT {credit}\n") == "OK id\n"
}

// The same for a deposit, on a server with a buffer of 8.
pub fn read_deposit_as(name: Str, credit: Int) {
  expect send(name, "READ tape {name}\nCREDIT {credit}\n") == "OK id 8\n"
}

pub fn id_on_air() -> Text {
  reply = exchange("visitor", "LISTEN tape\n")
  close("visitor")
  id_in(reply) else panic("unexpected: {reply}")
}
