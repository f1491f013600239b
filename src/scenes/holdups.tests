// What the publisher is told when it asks who is holding things up.
import server/scenarios { wait }
import ../main { with_server }
import ./clients { chunk, filler, play, publish, read_as, receive, send, who }
import ./sockets { join_on_socket, tell, write_now }
import ./tally { Tally }

with scenarios

test "WHO names just the readers that the stream is waiting for" {
  with_server(() => {
    publish("all of (east, west, 2 of (ann, bob, cy))")
    expect send("casual", "LISTEN tape\n") == "OK id\n"
    read_as("east", 100)
    read_as("ann", 100)
    read_as("bob", 0)
    expect who()
      == "HELD 3 all of (west, any of (bob, cy))\nwest absent\nbob no-credit\ncy absent\n"

    read_as("west", 2)
    read_as("cy", 100)
    expect who() == "FREE\n"
    expect play("hello") == "PLAYED 2\n"
    expect who() == "HELD 1 west\nwest no-credit\n"

    _ = send("west", "CREDIT 3\n")
    expect send("publisher", "END\nWHO\n") == "PLAYED 5\nEND 5\nFREE\n"
  })
}

test "a reader that grants credit but doesn't read holds the stream, and misses nothing" {
  with_server(() => {
    publish("archive")
    read_as("archive", 1_000_000)
    for _ in 0..4 { _ = play(filler(chunk)) }

    expect who() == "HELD 1 archive\narchive backed-up\n"
    received = receive("archive")
    expect received.count("x") == 4 * chunk and not received.contains("GAP")
  })
}

test "a reader that grants credit in pieces but doesn't read is backed up, not short of credit" {
  with_server(() => {
    publish("archive")
    for _ in 0..4 { _ = play(filler(chunk)) }

    var archive = join_on_socket("READ tape archive")
    for _ in 0..10 { tell(edit archive, "CREDIT 65536") }

    _ = receive("publisher")
    expect who() == "HELD 1 archive\narchive backed-up\n"
  })
}

type Pages = Int where 1 <= it <= 10  // of 4 KiB, and a scene's connection holds 16

type Turn =
  | grant(Pages)
  | grant_twice_at_once(Pages)
  | grant_in_split_lines(Pages)
  | read_everything

// The cause is judged only by what the two clients have seen. The stream always has more waiting.
test "whenever a reader grants and reads, WHO says which of the two the stream is waiting for" (
  turns: List<Turn>,
) {
  with_server(() => {
    publish("archive")
    for _ in 0..4 { _ = play(filler(chunk)) }

    var archive = join_on_socket("READ tape archive"), granted = 0, played = 0
    var received = Tally { audio: filler(4 * chunk) }
    for turn in turns {
      if granted > 40 * 4096 { break }
      match turn {
        :grant(pages) => {
          tell(edit archive, "CREDIT {pages * 4096}")
          granted += pages * 4096
        }
        :grant_twice_at_once(pages) => {
          archive.send("CREDIT {pages * 4096}\n")
          tell(edit archive, "CREDIT {pages * 4096}")
          granted += 2 * pages * 4096
        }
        :grant_in_split_lines(pages) => {
          write_now(edit archive, "CREDIT {pages * 4096}\nCREDIT 0\nCRE")
          wait(1s)
          archive.send("DIT 0\n")
          tell(edit archive, "CREDIT {pages * 4096}")
          granted += 2 * pages * 4096
        }
        :read_everything => {
          received.credit = granted - received.covered
          received.hear_up_to(edit archive, granted)
          expect received.skipped() == 0
          wait(1s)
        }
      }

      if receive("publisher").words().last() is some(offset) {
        played = offset.to_int() else panic("unexpected: {offset}")
      }

      if played < granted { expect who() == "HELD 1 archive\narchive backed-up\n" }
      if received.covered == granted { expect who() == "HELD 1 archive\narchive no-credit\n" }
    }
  })
}
