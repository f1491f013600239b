// Who sets the pace of a stream, and what becomes of the others.
import tasks
import server/scenarios { close, wait }
import ../main { with_server }
import ./clients {
  expect_refusal, id_on_air, interview, play, play_interview, publish, read_as, receive, send,
}
import ./tally { read_to_end }

with scenarios

// ## Pacing

test "both archives and any two transcribers set the pace" {
  with_server(() => {
    publish("all of (east, west, 2 of (ann, bob, cy))")
    read_as("east", 100)
    read_as("ann", 100)
    read_as("bob", 4)
    read_as("cy", 2)
    expect play("I was born") == ""
    expect receive("east") == ""

    expect send("west", "READ tape west\nCREDIT 7\n") == "OK id\nDATA 0 4\nI wa"
    expect receive("publisher") == "PLAYED 4\n"
    expect receive("east") == "DATA 0 4\nI wa"
    expect receive("cy") == "DATA 0 2\nI "

    expect send("cy", "CREDIT 100\n") == "DATA 2 5\nwas b"
    expect receive("publisher") == "PLAYED 7\n"
    expect receive("bob") == "DATA 0 4\nI wa"
  })
}

test "a listener never holds the stream, and skips ahead when its buffer fills" {
  with_server(() => {
    publish("archive")
    read_as("archive", 100)
    expect send("casual", "LISTEN tape\nCREDIT 2\n") == "OK id\n"
    expect play("I was born") == "PLAYED 10\n"
    expect receive("casual") == "DATA 0 2\nI "
    expect play(" in") == "PLAYED 13\n"
    expect receive("casual") == "GAP 2 11\n"
    expect play(" 1931") == "PLAYED 18\n"
    expect send("casual", "CREDIT 100\n") == "DATA 13 5\n 1931"
  })
}

test "a gap that follows data starts where the data ends" {
  with_server(() => {
    publish("archive")
    read_as("archive", 100)
    _ = play("I ")
    expect send("casual", "LISTEN tape 2\nCREDIT 3\n") == "OK id\n"
    expect play("was born in 1931") == "PLAYED 18\n"
    expect receive("casual") == "DATA 2 3\nwasGAP 5 13\n"
  })
}

test "with no buffer, a listener skips whatever it has no credit for" {
  with_server(buffer: 0, () => {
    publish("east")
    read_as("east", 4)
    expect send("casual", "LISTEN tape\nCREDIT 2\n") == "OK id\n"
    expect send("publisher", "SEND 6\nabcdefEND\n") == "PLAYED 4\n"
    expect receive("east") == "DATA 0 4\nabcd"
    expect receive("casual") == "DATA 0 2\nabGAP 2 2\n"

    expect send("east", "CREDIT 2\n") == "DATA 4 2\nefEND 6\n"
    expect receive("casual") == "GAP 4 2\nEND 6\n"
    expect receive("publisher") == "PLAYED 6\nEND 6\n"
  })
}

test "a listener's credit doesn't move the stream" {
  with_server(() => {
    publish("archive")
    expect send("casual", "LISTEN tape\nCREDIT 100\n") == "OK id\n"
    expect play("hello") == ""
    expect receive("casual") == ""
  })
}

test "a latecomer starts at the beginning if its buffer reaches that far" {
  with_server(() => {
    publish("archive")
    read_as("archive", 100)
    _ = play("12345678")
    expect send("early", "LISTEN tape\nCREDIT 100\n") == "OK id\nDATA 0 8\n12345678"
    _ = play("9")
    expect send("late", "LISTEN tape\nCREDIT 100\n") == "OK id\nGAP 0 9\n"
  })
}

test "the stream waits, however long, for a needed reader that has left" {
  with_server(() => {
    publish("archive")
    read_as("archive", 100)
    close("archive")
    expect play("hello") == ""
    wait(5m)
    expect send("archive", "READ tape archive\nCREDIT 3\n") == "OK id\nDATA 0 3\nhel"
    expect receive("publisher") == "PLAYED 3\n"
  })
}

test "a reader that loses its connection resumes from the last byte that it got" {
  with_server(() => {
    publish("archive")
    read_as("archive", 20)
    expect play("I was born in a small town") == "PLAYED 20\n"
    close("archive")

    id = id_on_air()
    expect_refusal("ahead", "READ tape archive 21 {id}\n", "bad-offset")
    expect send("archive", "READ tape archive 12 {id}\nCREDIT 20\n")
      == "OK id\nDATA 12 14\nn a small town"
    expect send("near", "LISTEN tape 18\nCREDIT 20\n") == "OK id\nDATA 18 8\nall town"
    expect send("far", "LISTEN tape 17\nCREDIT 20\n") == "OK id\nGAP 17 9\n"
  })
}

// ## Clients that act at once

test "in any order of events, every byte reaches the archive and two transcribers" {
  readers: List<(Text, Int)> = [("archive", 12), ("ann", 12), ("bob", 9), ("cy", 2)]
  with_server(() => {
    publish("all of (archive, 2 of (ann, bob, cy))")
    for (name, _) in readers { read_as(name, 0) }

    (_, received) = simulate(
      only: [],
      () => tasks.all(
        play_interview,
        () => tasks.map(readers, ((name, step)) => read_to_end(name, step)),
      ),
    )

    expect received[0].is_whole()
    for offset in 0..interview.size {
      expect received[1..].count(tally => tally.has_byte(offset)) >= 2
    }

    expect received[3].skipped() > 0
  })
}

test "of readers that ask for a name at once, one gets it" {
  with_server(() => {
    publish("ann")
    replies = simulate(only: [], () => tasks.map_index(3, i => send("r{i}", "READ tape ann\n")))
    expect replies.sorted() == ["ERR name-taken\n", "ERR name-taken\n", "OK id\n"]
  })
}
