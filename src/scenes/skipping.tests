// Readers that ask to skip to the live edge.
import tasks
import server/scenarios { close }
import ../main { with_server }
import ./clients {
  deposit, exchange, expect_refusal, id_on_air, interview, play, play_interview, publish, read_as,
  read_deposit_as, receive, send, twenty_bytes, who,
}
import ./sockets { hear, hear_last, join_on_socket, tell }
import ./tally { read_to_end }

with scenarios

test "a listener skips to the live edge, and its lines count in the order sent" {
  with_server(() => {
    publish("east")
    read_as("east", 100)
    expect send("casual", "LISTEN tape\nCREDIT 2\n") == "OK id\n"
    expect play("abcdef") == "PLAYED 6\n"
    expect receive("casual") == "DATA 0 2\nab"
    expect send("casual", "SKIP\n") == "GAP 2 4\n"
    expect send("casual", "SKIP\n") == ""
    expect send("casual", "CREDIT 3\n") == ""
    expect play("ghij") == "PLAYED 10\n"
    expect receive("casual") == "DATA 6 3\nghi"
    expect receive("east") == "DATA 0 6\nabcdefDATA 6 4\nghij"

    expect send("hasty", "LISTEN tape 4\n") == "OK id\n"
    expect send("hasty", "CREDIT 2\nSKIP\nCREDIT 5\nSKIP\n") == "DATA 4 2\nefGAP 6 4\n"
    expect play("kl") == "PLAYED 12\n"
    expect receive("hasty") == "DATA 10 2\nkl"
  })
}

test "a named reader's SKIP plays nothing, and it can still join again from before its gap" {
  with_server(() => {
    publish("any of (east, west)")
    id = id_on_air()
    read_as("east", 6)
    read_as("west", 0)
    expect play(twenty_bytes) == "PLAYED 6\n"
    expect send("west", "SKIP\n") == "GAP 0 6\n"
    expect who() == "HELD 2 any of (east, west)\neast no-credit\nwest no-credit\n"
    expect send("west", "CREDIT 4\n") == "DATA 6 4\nghij"
    expect receive("publisher") == "PLAYED 10\n"

    close("west")
    expect exchange("west", "READ tape west 2 {id}\nCREDIT 3\n") == "OK {id}\nDATA 2 3\ncde"
    expect send("west", "SKIP\n") == "GAP 5 5\n"
  })
}

test "a reader that the rule needs may skip, and is then sure to resume only from past its gap" {
  (from, resumed) = each((6, "DATA 6 8\nghijklmn"), (2, "GAP 2 12\nDATA 14 6\nopqrst"))
  with_server(() => {
    publish("east")
    id = id_on_air()
    read_as("east", 6)
    expect play(twenty_bytes) == "PLAYED 6\n"
    close("east")
    expect send("east", "READ tape east 2 {id}\nSKIP\nCREDIT 8\n")
      == "OK id\nGAP 2 4\nDATA 6 8\nghijklmn"
    close("east")
    expect send("east", "READ tape east {from} {id}\nCREDIT 8\n") == "OK id\n{resumed}"
  })
}

test "a reader that skips the rest of a stream is told how it ended, and may then skip in vain" {
  ending = each("END", "CUT")
  with_server(() => {
    publish("east")
    read_as("east", 100)
    var casual = join_on_socket("LISTEN tape")
    _ = play("abcdef")
    if ending == "END" { _ = send("publisher", "END\n") } else { close("publisher") }
    tell(edit casual, "SKIP")
    hear(edit casual, "GAP 0 6\n{ending} 6\n")
    tell(edit casual, "SKIP")
    hear_last(edit casual, "")
  })
}

test "SKIP is a bad command with anything after it, or from a publisher" {
  (client, line) = each(("east", "SKIP 4"), ("casual", "SKIP 4"), ("publisher", "SKIP"))
  with_server(() => {
    publish("east")
    read_as("east", 0)
    expect send("casual", "LISTEN tape\n") == "OK id\n"
    expect_refusal(client, "{line}\n", "bad-command")
  })
}

test "in any order of events, readers that keep skipping are told of each byte once" {
  readers: List<(Text, Int)> = [("archive", 5), ("ann", 12), ("bob", 2), ("casual", 1)]
  with_server(() => {
    publish("all of (archive, any of (ann, bob))")
    for (name, _) in readers[..3] { read_as(name, 0) }

    expect send("casual", "LISTEN tape\n") == "OK id\n"
    (_, received) = simulate(
      only: [],
      () => tasks.all(
        play_interview,
        () => tasks.map(readers, ((name, step)) => read_to_end(name, step, then: "SKIP\n")),
      ),
    )

    expect received[0].is_whole()
    for offset in 0..interview.size {
      expect received[1].has_byte(offset) or received[2].has_byte(offset)
    }

    expect received[3].skipped() > 0
  })
}

test "a deposit's named reader skips only what's safe, and can still finish it alone" {
  with_server(() => {
    deposit("any of (east, west)")
    read_deposit_as("east", 6)
    var west = join_on_socket("READ tape west", credit: 0)
    expect send("casual", "LISTEN tape\n") == "OK id\n"
    expect send("publisher", "SEND 6\nabcdefEND\n") == "PLAYED 6\n"
    expect send("casual", "SKIP\n") == "GAP 0 6\nEND 6\n"

    close("east")
    tell(edit west, "SKIP")
    expect send("east", "READ tape east\nCREDIT 2\nSTORED 2\nSKIP\n") == "OK id 8\nDATA 0 2\nab"
    expect receive("publisher") == "SAFE 2\n"
    close("east")

    tell(edit west, "SKIP\nCREDIT 4")
    hear_last(edit west, "GAP 0 2\nDATA 2 4\ncdefEND 6\n")
    tell(edit west, "SKIP\nSTORED 6")
    expect receive("publisher") == "SAFE 6\nEND 6\n"
  })
}

// It crashed before it had stored what its first connection was sent.
test "an archive can't skip its way to a receipt for bytes that it has lost" {
  with_server(() => {
    deposit("east")
    read_deposit_as("east", 6)
    expect play("abcdef") == "PLAYED 6\n"
    close("east")
    expect send("east", "READ tape east\nSKIP\n") == "OK id 8\n"
    expect_refusal("east", "STORED 6\n", "bad-offset")
    expect who() == "HELD 1 east\neast absent\n"
  })
}

test "a deposit's named reader skips to the live edge once the publisher has left" {
  (last_words, ending) = each(("END\n", "END"), ("", "CUT"))
  with_server(() => {
    deposit("any of (east, west)")
    read_deposit_as("east", 6)
    read_deposit_as("west", 0)
    expect send("publisher", "SEND 6\nabcdef{last_words}") == "PLAYED 6\n"
    close("publisher")
    expect send("west", "SKIP\n") == "GAP 0 6\n{ending} 6\n"
  })
}
