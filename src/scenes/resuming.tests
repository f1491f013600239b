// Readers that lose their connection, and join again.
import server/scenarios { close, kill, start }
import ../main { with_server }
import ../name { is_name }
import ./clients {
  exchange, expect_refusal, id_on_air, interview, play, publish, read_as, receive, send,
}
import ./tally { Tally }

with scenarios

// ## Resuming

// An archive that never has more than the server's buffer of 8 outstanding. What it has received is
// lost in a crash, unless it has been `stored`.
data Archive { id: Text, received: Tally = Tally { audio: interview }, stored: Int = 0 }

type Amount = Int where 0 <= it <= 9
type ArchiveStep = grant(Amount) | store(Amount) | crash
type ArchiveSteps = List<ArchiveStep> where it.size <= 12

fn Archive.unstored(self) -> Int { @received.covered - @stored }

fn Archive.take_step(edit self, step: ArchiveStep) {
  match step {
    :grant(wanted) => {
      bytes = min(wanted, 8 - @received.credit - @unstored())
      @received.credit += bytes
      expect @received.take_in(send("archive", "CREDIT {bytes}\n")) == ""
      expect @received.skipped() == 0
    }
    :store(wanted) => @stored += min(wanted, @unstored())
    :crash => {
      close("archive")
      @received = Tally { audio: interview, covered: @stored }
      expect send("archive", "READ tape archive {@stored} {@id}\n") == "OK id\n"
    }
  }
}

// The others have all the credit they need, so only the archive keeps the stream from running on.
test "a needed reader that keeps its credit within the buffer loses nothing in a crash" (
  steps: ArchiveSteps,
) {
  rule = each("all of (archive, ann)", "any of (all of (archive, ann), all of (archive, bob))")
  with_server(() => {
    publish(rule)
    read_as("ann", 100)
    read_as("archive", 0)
    _ = play(interview)

    var archive = Archive { id: id_on_air() }
    while archive.stored < interview.size {
      for step in steps + [:grant(8), :store(5)] { archive.take_step(step) }
    }

    expect archive.received.is_whole()
  })
}

test "one byte more of credit than the buffer can lose a needed reader its place" {
  with_server(() => {
    publish("archive")
    read_as("archive", 9)
    expect play(interview) == "PLAYED 9\n"
    close("archive")
    expect send("archive", "READ tape archive 0\n") == "OK id\nGAP 0 9\n"
  })
}

// ## Playings

test "a reader can't resume into a later playing of its stream" {
  with_server(() => {
    publish("any of (east, west)")
    read_as("east", 4)
    read_as("west", 8)
    expect play("AAAAAAAA") == "PLAYED 8\n"
    expect receive("east") == "DATA 0 4\nAAAA"
    for client in ["east", "west", "publisher"] { close(client) }

    publish("any of (east, west)")
    read_as("west", 8)
    expect send("publisher", "SEND 8\nBBBBBBBBEND\n") == "PLAYED 8\nEND 8\n"
    expect_refusal("east", "READ tape east 4\nCREDIT 4\n", "bad-command")
  })
}

test "everyone on a playing is told its id, and resumes with it" {
  with_server(() => {
    publish("any of (east, west)")
    id = id_on_air()
    expect is_name(id)
    expect exchange("east", "READ tape east\nCREDIT 4\n") == "OK {id}\n"
    expect exchange("west", "READ tape west\nCREDIT 8\n") == "OK {id}\n"
    expect play("AAAAAAAA") == "PLAYED 8\n"
    expect receive("east") == "DATA 0 4\nAAAA"
    close("east")

    expect_refusal("forgetful", "READ tape east 4\n", "bad-command")
    expect exchange("east", "READ tape east 4 {id}\n") == "OK {id}\n"
    expect send("east", "CREDIT 4\n") == "DATA 4 4\nAAAA"
    expect exchange("casual", "LISTEN tape 4\n") == "OK {id}\n"
  })
}

test "an earlier playing's id is refused ahead of a wrong name or offset" {
  with_server(() => {
    play_to_west("A")
    earlier = id_on_air()
    for client in ["publisher", "west"] { close(client) }

    expect_refusal("early", "READ tape east 4 {earlier}\n", "no-stream")
    play_to_west("B")
    later = id_on_air()
    expect later != earlier
    for opening in [
      "READ tape east 4",
      "READ tape east 0",
      "LISTEN tape 4",
      "READ tape nobody 0",
      "READ tape west 0",
      "READ tape east 99",
    ] {
      expect_refusal(opening, "{opening} {earlier}\n", "other-playing")
    }

    expect_refusal("ahead", "READ tape east 99 {later}\n", "bad-offset")
    expect exchange("east", "READ tape east\n") == "OK {later}\n"
  })
}

test "a restarted server doesn't repeat an id" {
  with_server(() => {
    publish("east")
    earlier = id_on_air()
    start([])
    close("publisher")
    publish("east")
    expect id_on_air() != earlier
    expect_refusal("east", "READ tape east 0 {earlier}\n", "other-playing")
  })
}

// What a client has stored of the playing that's all `letter`, and what followed its first OK.
data Recording { letter: Text, stored: Text = "", id: Text = "" }

// Takes one more byte, on a new connection.
fn Recording.resume(edit self, opening: Str) {
  reply = exchange("client", "{opening} {@stored.size} {@id}\n")
  expect reply.starts_with("OK")
  if @stored.is_empty() { @id = reply.trim_prefix("OK").trim() }
  @stored.add(send("client", "CREDIT 1\n").trim_prefix("DATA {@stored.size} 1\n"))
  close("client")
}

type Mishap = reconnect | publish_again | restart
type Mishaps = List<Mishap> where it.size <= 7

fn play_to_west(letter: Str) {
  publish("any of (east, west)")
  read_as("west", 8)
  expect play(letter.repeat(8)) == "PLAYED 8\n"
}

test "however a reader and its stream come and go, its copy is of one playing" (mishaps: Mishaps) {
  opening = each("READ tape east", "LISTEN tape")
  with_server(() => {
    play_to_west("A")
    var held = Recording { letter: "A" }
    held.resume(opening)
    for at, mishap in mishaps {
      if mishap is not :reconnect {
        if mishap is :restart { kill() }
        for client in ["publisher", "west"] { close(client) }

        if mishap is :restart { start([]) }
        letter = "BCDEFGH"[at..at + 1]
        play_to_west(letter)
        expect_refusal("stale-{at}", "{opening} {held.stored.size} {held.id}\n", "other-playing")
        held = Recording { letter }
      }

      held.resume(opening)
      expect held.stored == held.letter.repeat(held.stored.size)
    }
  })
}
