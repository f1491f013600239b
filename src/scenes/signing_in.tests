// Who may do what on a server with tokens.
import server/scenarios { checkpoint }
import ../main { default_buffer, with_server }
import ./clients {
  expect_closed_after_a_minute, expect_refusal, opened, play, publish, read_as, receive, send,
  sign_in, token_of,
}

with scenarios

test "with tokens, a client has to sign in first" {
  line = each("PUBLISH tape ann", "LISTEN tape", "AUTH", "AUTH ", "AUTH {token_of("stranger")}")
  with_server(
    buffer: default_buffer,
    has_tokens: true,
    () => expect_refusal("client", "{line}\n", "denied"),
  )
}

test "only the publisher publishes, a reader reads under its own name, and anyone signed in listens" {
  with_server(buffer: default_buffer, has_tokens: true, () => {
    for name in ["publisher", "archive", "guest"] { sign_in(name, name) }

    sign_in("squatter", "archive")
    expect_refusal("squatter", "PUBLISH tape archive\n", "denied")
    publish("archive")

    sign_in("impostor", "guest")
    expect_refusal("impostor", "READ tape archive\n", "denied")
    read_as("archive", 5)
    expect play("hello") == "PLAYED 5\n"
    expect send("guest", "LISTEN tape\nCREDIT 5\n") == "OK id\nDATA 0 5\nhello"
  })
}

test "each token opens just what it should" {
  caller = each("publisher", "archive", "guest")
  (opening, allowed): (Str, List<Text>) = each(
    ("PUBLISH other archive", ["publisher"]),
    ("DEPOSIT other archive", ["publisher"]),
    ("READ tape archive", ["archive"]),
    ("READ tape archive 0", ["archive"]),
    ("READ tape guest", ["guest"]),
    ("READ tape Archive", []),
    ("READ tape archive-2", []),
    ("LISTEN tape", ["publisher", "archive", "guest"]),
  )
  with_server(buffer: default_buffer, has_tokens: true, () => {
    sign_in("publisher", "publisher")
    publish("any of (archive, guest, Archive, archive-2)")
    sign_in("client", caller)
    if allowed.has(caller) {
      expect send("client", "{opening}\n").starts_with("OK")
    } else {
      expect_refusal("client", "{opening}\n", "denied")
    }
  })
}

test "every line may end in CR LF, and the bytes of a SEND are never taken for a line" {
  with_server(buffer: default_buffer, has_tokens: true, () => {
    for name in ["publisher", "east"] { expect send(name, "AUTH {token_of(name)}\r\n") == "OK\n" }

    expect send("publisher", "PUBLISH tape east\r\n") == opened
    expect send("east", "READ tape east\r\nCREDIT 5\r\n") == "OK id\n"
    expect send("publisher", "SEND 5\r\nEND\r\n") == "PLAYED 5\n"
    expect receive("east") == "DATA 0 5\nEND\r\n"
    expect send("publisher", "END\r\n") == "END 5\n"
    expect receive("east") == "END 5\n"
  })
}

test "a reader under another's name is denied before its id is looked at" {
  with_server(buffer: default_buffer, has_tokens: true, () => {
    for name in ["publisher", "guest"] { sign_in(name, name) }

    publish("archive")
    expect_refusal("guest", "READ tape archive 0 other\n", "denied")
  })
}

test "a stranger can't tell whether a stream is on air" {
  is_on_air = each(false, true)
  sign_in_line = each("", "AUTH {token_of("stranger")}\n")
  opening = each("PUBLISH tape ann", "READ tape archive", "READ tape ann 9 other", "LISTEN tape")
  with_server(buffer: default_buffer, has_tokens: true, () => {
    sign_in("publisher", "publisher")
    if is_on_air { publish("archive") }
    expect_refusal("stranger", "{sign_in_line}{opening}\n", "denied")
  })
}

test "no token is logged or sent back, even if it's mistyped or misplaced" {
  token = token_of("archive")
  with_server(buffer: default_buffer, has_tokens: true, () => {
    since = checkpoint()
    expect_refusal("a", "AUTH {token} \n", "denied")
    expect_refusal("b", "auth {token}\n", "denied")
    sign_in("c", "archive")
    expect_refusal("c", "AUTH {token}\n", "bad-command")
    expect since.places_reached(token).is_empty() and not since.output().contains(token)
  })
}

test "signing in doesn't let a client stall" {
  with_server(buffer: default_buffer, has_tokens: true, () => {
    sign_in("guest", "guest")
    expect_closed_after_a_minute("guest")
  })
}
