// Who may do what. With TOKENS set, nobody can stand in for a reader that a rule names.
import server/auth_throttle
import server/config { Tokens }
import server/listener
import ./protocol { Opening }
import ./refusal { Refusal }

const publisher_name = "publisher"

pub spec fn is_signed_in() -> Bool { auth_throttle.verify_token_text returned :valid(_) }

pub spec fn is_signed_in_as(name: Str) -> Bool {
  any auth_throttle.verify_token_text(_, _, _) returned :valid(caller) { caller == name }
}

// Reads a connection's opening. If the server has tokens, the client has to sign in first.
pub fn read_opening(edit connection: listener.Connection, tokens: Tokens?) -> Opening {
  // It sends one OK if the client has signed in, and nothing else.
  claim before listener.Connection.send(_, bytes) {
    bytes == "OK\n" and is_signed_in() and listener.Connection.send never called
  }

  claim not is_signed_in() or listener.Connection.send called
  claim if succeeds { listener.Connection.send never failed }
  claim never uses network.io except [
    listener.Connection.send,
    listener.Connection.read_line,
    auth_throttle.verify_token_text,
  ]

  required = tokens else return protocol.parse_opening(read_line(edit connection))

  token = protocol.parse_auth(read_line(edit connection)) else fail Refusal.denied
  caller = match auth_throttle.verify_token_text(connection.socket, token, required) {
    :valid(name) => name
    :invalid => fail Refusal.denied
    :try_later => fail Refusal.try_later
  }

  // By default, a full listener evicts a silent client only until it has sent its first line.
  connection.evict_when_full = :any_idle
  connection.send("OK\n")
  opening = protocol.parse_opening(read_line(edit connection))
  if not may_open(caller, opening) { fail Refusal.denied }
  opening
}

fn may_open(caller: Str, opening: Opening) -> Bool {
  match opening {
    :publish(_, _, _) => caller == publisher_name
    :read(_, name, _, _) => name is none or name == caller
  }
}

fn read_line(edit connection: listener.Connection) -> List<u8> {
  connection.mark_idle()
  connection.read_line(protocol.max_line_size)
}
