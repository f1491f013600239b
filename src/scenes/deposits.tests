// Deposits, and the receipts that make them safe.
import tasks
import server/scenarios { close, wait }
import ../main { default_buffer, with_server }
import ./clients {
  chunk, deposit, exchange, expect_refusal, filler, id_on_air, interview, opened, play,
  play_interview, publish, read_deposit_as, receive, send, sign_in, twenty_bytes, who,
}
import ./sockets { hang_up, hear, hear_last, join_on_socket, tell, write_now }
import ./tally { Tally }

with scenarios

test "a deposit moves with its receipts, and ends once both archives have stored it" {
  with_server(() => {
    deposit("all of (east, west)")
    id = id_on_air()
    var east = join_on_socket("READ tape east", credit: 100)
    var west = join_on_socket("READ tape west", credit: 100)
    expect send("casual", "LISTEN tape\nCREDIT 100\n") == "OK id\n"
    expect send("publisher", "SEND 20\n{twenty_bytes}END\n") == "PLAYED 8\n"
    hear(edit east, "DATA 0 8\nabcdefgh")
    hear(edit west, "DATA 0 8\nabcdefgh")
    expect receive("casual") == "DATA 0 8\nabcdefgh"

    expect who() == "HELD 2 all of (east, west)\neast no-receipt\nwest no-receipt\n"
    tell(edit east, "STORED 8")
    expect who() == "HELD 1 west\nwest no-receipt\n"
    tell(edit west, "STORED 5")
    expect receive("publisher") == "PLAYED 13\nSAFE 5\n"
    hear(edit east, "DATA 8 5\nijklm")
    hear(edit west, "DATA 8 5\nijklm")
    expect receive("casual") == "DATA 8 5\nijklm"

    hang_up(edit west)
    expect who() == "HELD 1 west\nwest absent\n"
    west = join_on_socket("READ tape west 5 {id}", credit: 100)
    hear(edit west, "DATA 5 8\nfghijklm")
    tell(edit east, "STORED 13")
    tell(edit west, "STORED 13")
    hear_last(edit east, "DATA 13 7\nnopqrstEND 20\n")
    hear_last(edit west, "DATA 13 7\nnopqrstEND 20\n")
    expect receive("casual") == "DATA 13 7\nnopqrstEND 20\n"
    expect receive("publisher") == "PLAYED 20\nSAFE 13\n"

    expect_refusal("rival", "READ tape east 20 {id}\n", "name-taken")
    hang_up(edit east, "STORED 20\n")
    hang_up(edit west)
    expect who() == "HELD 1 west\nwest absent\n"
    west = join_on_socket("READ tape west 13 {id}", credit: 7)
    hear_last(edit west, "DATA 13 7\nnopqrstEND 20\n")
    expect receive("publisher") == ""
    tell(edit west, "STORED 20")
    expect receive("publisher") == "SAFE 20\nEND 20\n"
    expect who() == "FREE\n"
  })
}

test "a deposit that was all played still ends for its readers if its publisher gives up" {
  with_server(() => {
    deposit("any of (east, west)")
    var east = join_on_socket("READ tape east", credit: 6)
    read_deposit_as("west", 0)
    expect send("publisher", "SEND 6\nabcdefEND\n") == "PLAYED 6\n"
    hear_last(edit east, "DATA 0 6\nabcdefEND 6\n")
    wait(24h * 30)
    expect who() == "HELD 2 any of (east, west)\neast no-receipt\nwest no-credit\n"
    close("publisher")
    expect send("west", "CREDIT 6\n") == "DATA 0 6\nabcdefEND 6\n"
    hang_up(edit east, "STORED 6\n")
  })
}

test "a receipt is still checked once the publisher has left" {
  with_server(() => {
    deposit("any of (east, west)")
    read_deposit_as("east", 6)
    read_deposit_as("west", 2)
    _ = play("abcdef")
    close("publisher")
    expect send("west", "STORED 2\nCREDIT 1\n") == "DATA 0 2\nabDATA 2 1\nc"
    expect_refusal("west", "STORED 4\n", "bad-offset")
  })
}

test "after its END, a reader's bad lines neither count nor cost it its receipt" {
  line = each("STORED 7", "STORED six", "CREDIT 1", "STOP", "", "x".repeat(5000))
  with_server(() => {
    deposit("east")
    var east = join_on_socket("READ tape east", credit: 6)
    _ = send("publisher", "SEND 6\nabcdefEND\n")
    tell(edit east, line)
    expect who() == "HELD 1 east\neast no-receipt\n"
    tell(edit east, "STORED 6")
    expect receive("publisher") == "SAFE 6\nEND 6\n"
  })
}

test "after its END, a receipt may have 4,096 bytes before its CR LF, and no more" {
  with_server(() => {
    deposit("east")
    var east = join_on_socket("READ tape east", credit: 4)
    expect send("publisher", "SEND 4\nabcdEND\n") == "PLAYED 4\n"
    hear_last(edit east, "DATA 0 4\nabcdEND 4\n")
    tell(edit east, "STORED 4".pad_end(4097))
    expect who() == "HELD 1 east\neast no-receipt\n"
    tell(edit east, "{"STORED 3".pad_end(4096)}\r")
    expect receive("publisher") == "SAFE 3\n"
    tell(edit east, "STORED 4")
    expect receive("publisher") == "SAFE 4\nEND 4\n"
  })
}

test "one reader's receipt counts in every place where the rule names it" {
  with_server(() => {
    deposit("2 of (ann, any of (ann, bob))")
    var ann = join_on_socket("READ tape ann", credit: 4)
    expect send("publisher", "SEND 4\nabcdEND\n") == "PLAYED 4\n"
    hear_last(edit ann, "DATA 0 4\nabcdEND 4\n")
    tell(edit ann, "STORED 4")
    expect receive("publisher") == "SAFE 4\nEND 4\n"
  })
}

test "a receipt can't be taken back, even by joining again from the start" {
  with_server(() => {
    deposit("all of (east, west)")
    var east = join_on_socket("READ tape east", credit: 4)
    var west = join_on_socket("READ tape west", credit: 4)
    expect send("publisher", "SEND 4\nabcdEND\n") == "PLAYED 4\n"
    hear_last(edit east, "DATA 0 4\nabcdEND 4\n")
    hear_last(edit west, "DATA 0 4\nabcdEND 4\n")
    hang_up(edit east, "STORED 4\n")

    expect send("east", "READ tape east\nSTORED 0\n") == "OK id 8\n"
    expect who() == "HELD 1 west\nwest no-receipt\n"
    tell(edit west, "STORED 4")
    expect receive("publisher") == "SAFE 4\nEND 4\n"
  })
}

// Behind a line that it will refuse, the server hasn't read the receipt when its write fails.
// A scene drops unread input at a reset, so test/run.stet has the case of a reader that closes.
test "a receipt counts even if its reader is then disconnected as stalled" {
  padding = each("", "CREDIT 0\n".repeat(1000), "{"STORED 7".pad_end(9000)}\n")
  with_server(buffer: default_buffer, connections: 10, () => {
    deposit("east")
    var east = join_on_socket("READ tape east", credit: 1_000_000)
    for _ in 0..4 { _ = play(filler(chunk)) }

    write_now(edit east, "{padding}STORED 6\nSTORED 262144\nSTORED 12")
    wait(1m)
    expect receive("publisher") == "SAFE 6\n"
    expect who() == "HELD 1 east\neast absent\n"
  })
}

// NOTES.md has an open question about the third case.
test "a receipt that's read only once its connection has broken may have 4,096 bytes with its CR" {
  (size, line_end, reply) =
    each((4096, "\n", "SAFE 6\n"), (4095, "\r\n", "SAFE 6\n"), (4096, "\r\n", ""), (4097, "\n", ""))
  with_server(buffer: default_buffer, () => {
    deposit("east")
    var east = join_on_socket("READ tape east", credit: 1_000_000)
    for _ in 0..4 { _ = play(filler(chunk)) }

    write_now(edit east, "STOP\n{"STORED 6".pad_end(size)}{line_end}")
    wait(1m)
    expect receive("publisher") == reply
  })
}

// Stores what arrives and gives a receipt for it, but crashes in place of every `lifetime`th one.
fn keep_to_end(name: Str, id: Str, lifetime: Int) -> Tally {
  var stored = Tally { audio: interview, credit: 100 }, messages = 0
  var connection = join_on_socket("READ tape {name}", credit: 100)
  loop {
    var arrived = copy stored
    if arrived.hear_next(edit connection) is :other(line) {
      expect line == "END {interview.size}" and stored.covered == interview.size
      return stored
    }

    messages += 1
    if messages % lifetime == 0 {
      hang_up(edit connection)
      connection = join_on_socket("READ tape {name} {stored.covered} {id}", credit: 100)
      stored.credit = 100
    } else {
      stored = arrived
      tell(edit connection, "STORED {stored.covered}")
    }
  }
}

test "in any order of events, a deposit's bytes are all stored by the archive and two transcribers" {
  readers: List<(Text, Int)> = [("archive", 3), ("ann", 100), ("bob", 4), ("cy", 2)]
  with_server(() => {
    deposit("all of (archive, 2 of (ann, bob, cy))")
    id = id_on_air()
    (_, stored) = simulate(
      only: [],
      () => tasks.all(
        play_interview,
        () => tasks.map(readers, ((name, lifetime)) => keep_to_end(name, id, lifetime)),
      ),
    )

    expect receive("publisher").ends_with("SAFE {interview.size}\nEND {interview.size}\n")
    expect stored[0].is_whole()
    for offset in 0..interview.size {
      expect stored[1..].count(tally => tally.has_byte(offset)) >= 2
    }
  })
}

test "a plain stream's reader still gives up its name at its END" {
  with_server(() => {
    publish("east")
    var east = join_on_socket("READ tape east", credit: 0)
    _ = send("publisher", "END\n")
    hear_last(edit east, "END 0\n")
    expect send("again", "READ tape east\n") == "OK id\nEND 0\n"
  })
}

test "a deposit's named reader skips to the safe offset, and can then stand in for another" {
  with_server(() => {
    deposit("2 of (ann, bob, cy)")
    read_deposit_as("ann", 100)
    read_deposit_as("bob", 100)
    read_deposit_as("cy", 0)
    expect send("casual", "LISTEN tape\n") == "OK id\n"
    expect play(twenty_bytes) == "PLAYED 8\n"
    for name in ["ann", "bob"] { expect receive(name) == "DATA 0 8\nabcdefgh" }

    expect send("ann", "STORED 4\n") == ""
    expect send("bob", "STORED 4\n") == "DATA 8 4\nijkl"
    expect receive("publisher") == "PLAYED 12\nSAFE 4\n"
    expect receive("cy") == "GAP 0 4\n"
    expect receive("casual") == "GAP 0 12\n"

    close("bob")
    expect send("ann", "STORED 12\n") == "DATA 8 4\nijkl"
    expect who() == "HELD 2 any of (bob, cy)\nbob absent\ncy no-credit\n"

    expect send("cy", "CREDIT 100\n") == "DATA 4 8\nefghijkl"
    expect send("cy", "STORED 12\n") == "DATA 12 8\nmnopqrst"
    expect receive("publisher") == "PLAYED 20\nSAFE 12\n"
  })
}

test "neither a receipt nor a resume may pass over bytes that the name wasn't sent" {
  with_server(() => {
    deposit("any of (east, west)")
    id = id_on_air()
    read_deposit_as("east", 100)
    expect play(twenty_bytes) == "PLAYED 8\n"
    expect receive("east") == "DATA 0 8\nabcdefgh"
    expect_refusal("ahead", "READ tape west 3 {id}\n", "bad-offset")
    expect_refusal("east", "STORED 9\n", "bad-offset")

    expect exchange("east-again", "READ tape east 6 {id}\n") == "OK {id} 8\n"
    expect receive("publisher") == ""
    expect_refusal("east-again", "STORED 7\n", "bad-offset")
    expect send("east-at-last", "READ tape east 6 {id}\nSTORED 6\n") == "OK id 8\n"
    expect receive("publisher") == "SAFE 6\n"
    expect send("east-at-last", "STORED 2\n") == ""
    expect who() == "HELD 2 any of (east, west)\neast no-credit\nwest absent\n"

    expect_refusal("still-ahead", "READ tape west 7 {id}\n", "bad-offset")
    expect send("west", "READ tape west 6 {id}\n") == "OK id 8\n"
  })
}

test "a named reader that joins a deposit late starts at the safe offset" {
  with_server(() => {
    deposit("any of (east, west)")
    read_deposit_as("east", 100)
    _ = play(twenty_bytes)
    _ = send("east", "STORED 5\n")
    expect send("west", "READ tape west\nCREDIT 100\n") == "OK id 8\nGAP 0 5\nDATA 5 8\nfghijklm"
    expect send("casual", "LISTEN tape 13\n") == "OK id\n"
  })
}

test "a publisher that was kept waiting is never told of more that's safe than was played" {
  with_server(() => {
    deposit("east")
    read_deposit_as("east", 100)
    _ = send("publisher", "SEND 20\n{twenty_bytes}SEND 1\n")
    _ = send("east", "STORED 8\n")
    _ = send("east", "STORED 16\n")
    _ = send("east", "STORED 20\n")
    expect send("publisher", "uEND\n") == "PLAYED 21\nSAFE 20\n"
  })
}

test "an empty deposit ends with nobody's receipt" {
  with_server(() => expect send("publisher", "DEPOSIT tape east\nEND\n") == "{opened}END 0\n")
}

test "a deposit shares its names and refusals with other streams" {
  with_server(() => {
    publish("east")
    expect_refusal("a", "DEPOSIT tape east\n", "stream-taken")
    expect_refusal("b", "DEPOSIT other 2 of (east)\n", "bad-rule")
    expect_refusal("c", "DEPOSIT a/b east\n", "bad-command")
  })
}

test "a receipt is a bad command from a listener, on a plain stream, or if it's malformed" {
  (opening, joining, line) = each(
    ("PUBLISH", "READ tape east", "STORED 0"),
    ("DEPOSIT", "LISTEN tape", "STORED 0"),
    ("DEPOSIT", "READ tape east", "STORED"),
    ("DEPOSIT", "READ tape east", "STORED -1"),
    ("DEPOSIT", "READ tape east", "STORED {(1 << 56) + 1}"),
  )
  with_server(() => {
    expect send("publisher", "{opening} tape east\n") == opened
    expect send("client", "{joining}\n").starts_with("OK id")
    expect_refusal("client", "{line}\n", "bad-command")
  })
}

test "with no buffer, a deposit that's well formed and permitted is refused" {
  (caller, opening, word) = each(
    ("publisher", "DEPOSIT other east", "no-buffer"),
    ("publisher", "DEPOSIT tape east", "no-buffer"),
    ("publisher", "DEPOSIT other 2 of (east)", "bad-rule"),
    ("east", "DEPOSIT other east", "denied"),
  )
  with_server(buffer: 0, has_tokens: true, () => {
    sign_in("publisher", "publisher")
    publish("east")
    sign_in("client", caller)
    expect_refusal("client", "{opening}\n", word)
  })
}
