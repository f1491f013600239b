// Clients on sockets of their own. Unlike those in clients.tests, they read only when they're told
// to, and can still write once the server has closed its side.
import net
import server/listener { Connection }
import server/scenarios { wait }
import ./clients { id_in }

pub fn dial() -> Connection {
  listener.wrap_outgoing(net.connect("127.0.0.1", 8090).into_id(), 60s)
}

pub fn write_now(edit connection: Connection, text: Str) {
  connection.send(text)
  connection.flush()
}

// Writes a line, and gives the server time to act on it.
pub fn tell(edit connection: Connection, line: Str) {
  write_now(edit connection, "{line}\n")
  wait(1s)
}

// Joins with a READ or a LISTEN, and reads nothing after the OK.
pub fn join_on_socket(opening: Str, credit: Int? = none) -> Connection {
  var connection = dial()
  write_now(edit connection, "{opening}\n")
  expect id_in(connection.read_line(100).utf8_lossy()) is not none
  if credit is some(bytes) { tell(edit connection, "CREDIT {bytes}") }
  connection
}

pub fn hear(edit connection: Connection, text: Str) {
  expect connection.read_exact(text.size).utf8_lossy() == text
}

// Expects this text, and then that the server closes its side.
pub fn hear_last(edit connection: Connection, text: Str) {
  hear(edit connection, text)
  expect connection.read_exact(1) fails :closed
}

pub fn hang_up(edit connection: Connection, last_words: Str = "") {
  write_now(edit connection, last_words)
  Net.close(connection.socket)
  wait(1s)
}
