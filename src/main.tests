// These tests run the real main on a simulated network and clock.
import tasks
import server/listener { Connection }
import server/scenarios { checkpoint, close, wait }
import ./scenes/clients {
  ample, chunk, deposit, exchange, expect_closed_after_a_minute, expect_refusal, filler, id_in,
  id_on_air, interview, is_closed, opened, play, play_interview, publish, read_as, read_deposit_as,
  receive, send, sign_in, token_of, twenty_bytes, who,
}
import ./scenes/sockets { dial, hang_up, hear, hear_last, join_on_socket, tell, write_now }
import ./scenes/tally { Tally, read_to_end }

with scenarios

fn tokens_setting() -> Text {
  names: List<Text> = ["publisher", "archive", "east", "west", "guest"]
  "TOKENS={names.map(name => "{name}:{token_of(name)}").join(",")}"
}

// Leaves `--buffer` out, so that it's 1 MiB.
pub const default_buffer: Int? = none

// Runs a scenario beside a new server. `connections` and `streams` say how many it has room for.
pub fn with_server(
  buffer: Int? = 8,
  has_tokens: Bool = false,
  connections: Int? = none,
  streams: Size? = none,
  scenario: fn(),
) {
  var settings: List<Text> = ["--listen", "127.0.0.1:8090"]
  if buffer is some(bytes) { settings.append(["--buffer", "{bytes}"]) }
  if has_tokens { settings.push(tokens_setting()) }
  if connections is none and streams is none {
    return scenarios.run(main, settings: settings, scenario)
  }

  max_connections = connections else talk.options.max_connections
  options = listener.Options { ..talk.options, max_connections }
  scenarios.run(() => {
    run(options, streams) catch _ { return 1 }
    0
  }, settings: settings, scenario)
}

// ## Deposits

test "a deposit moves with its receipts, and ends once both archives have stored it" {
  with_server(() => {
    deposit("all of (east, west)")
    id = id_on_air()
    var east = join_on_socket("READ tape east", credit: 100)
    var west = join_on_socket("READ tape west", credit: 100)
    expect send("casual", "LISTEN tape\nCREDIT 100\n") == "OK id\n"
    expect send("publisher", "SEND 20\n{twenty_bytes}END\n") == "PLAYED 8\n"
    hear(edit east, "DATA 0 8\nabcdefgh")
    hear(edit west, "DATA 0 8\nabcdefgh")
    expect receive("casual") == "DATA 0 8\nabcdefgh"

    expect who() == "HELD 2 all of (east, west)\neast no-receipt\nwest no-receipt\n"
    tell(edit east, "STORED 8")
    expect who() == "HELD 1 west\nwest no-receipt\n"
    tell(edit west, "STORED 5")
    expect receive("publisher") == "PLAYED 13\nSAFE 5\n"
    hear(edit east, "DATA 8 5\nijklm")
    hear(edit west, "DATA 8 5\nijklm")
    expect receive("casual") == "DATA 8 5\nijklm"

    hang_up(edit west)
    expect who() == "HELD 1 west\nwest absent\n"
    west = join_on_socket("READ tape west 5 {id}", credit: 100)
    hear(edit west, "DATA 5 8\nfghijklm")
    tell(edit east, "STORED 13")
    tell(edit west, "STORED 13")
    hear_last(edit east, "DATA 13 7\nnopqrstEND 20\n")
    hear_last(edit west, "DATA 13 7\nnopqrstEND 20\n")
    expect receive("casual") == "DATA 13 7\nnopqrstEND 20\n"
    expect receive("publisher") == "PLAYED 20\nSAFE 13\n"

    expect_refusal("rival", "READ tape east 20 {id}\n", "name-taken")
    hang_up(edit east, "STORED 20\n")
    hang_up(edit west)
    expect who() == "HELD 1 west\nwest absent\n"
    west = join_on_socket("READ tape west 13 {id}", credit: 7)
    hear_last(edit west, "DATA 13 7\nnopqrstEND 20\n")
    expect receive("publisher") == ""
    tell(edit west, "STORED 20")
    expect receive("publisher") == "SAFE 20\nEND 20\n"
    expect who() == "FREE\n"
  })
}

test "a deposit that was all played still ends for its readers if its publisher gives up" {
  with_server(() => {
    deposit("any of (east, west)")
    var east = join_on_socket("READ tape east", credit: 6)
    read_deposit_as("west", 0)
    expect send("publisher", "SEND 6\nabcdefEND\n") == "PLAYED 6\n"
    hear_last(edit east, "DATA 0 6\nabcdefEND 6\n")
    wait(24h * 30)
    expect who() == "HELD 2 any of (east, west)\neast no-receipt\nwest no-credit\n"
    close("publisher")
    expect send("west", "CREDIT 6\n") == "DATA 0 6\nabcdefEND 6\n"
    hang_up(edit east, "STORED 6\n")
  })
}

test "a receipt is still checked once the publisher has left" {
  with_server(() => {
    deposit("any of (east, west)")
    read_deposit_as("east", 6)
    read_deposit_as("west", 2)
    _ = play("abcdef")
    close("publisher")
    expect send("west", "STORED 2\nCREDIT 1\n") == "DATA 0 2\nabDATA 2 1\nc"
    expect_refusal("west", "STORED 4\n", "bad-offset")
  })
}

test "after its END, a reader's bad lines neither count nor cost it its receipt" {
  line = each("STORED 7", "STORED six", "CREDIT 1", "STOP", "", "x".repeat(5000))
  with_server(() => {
    deposit("east")
    var east = join_on_socket("READ tape east", credit: 6)
    _ = send("publisher", "SEND 6\nabcdefEND\n")
    tell(edit east, line)
    expect who() == "HELD 1 east\neast no-receipt\n"
    tell(edit east, "STORED 6")
    expect receive("publisher") == "SAFE 6\nEND 6\n"
  })
}

test "after its END, a receipt may have 4,096 bytes before its CR LF, and no more" {
  with_server(() => {
    deposit("east")
    var east = join_on_socket("READ tape east", credit: 4)
    expect send("publisher", "SEND 4\nabcdEND\n") == "PLAYED 4\n"
    hear_last(edit east, "DATA 0 4\nabcdEND 4\n")
    tell(edit east, "STORED 4".pad_end(4097))
    expect who() == "HELD 1 east\neast no-receipt\n"
    tell(edit east, "{"STORED 3".pad_end(4096)}\r")
    expect receive("publisher") == "SAFE 3\n"
    tell(edit east, "STORED 4")
    expect receive("publisher") == "SAFE 4\nEND 4\n"
  })
}

test "one reader's receipt counts in every place where the rule names it" {
  with_server(() => {
    deposit("2 of (ann, any of (ann, bob))")
    var ann = join_on_socket("READ tape ann", credit: 4)
    expect send("publisher", "SEND 4\nabcdEND\n") == "PLAYED 4\n"
    hear_last(edit ann, "DATA 0 4\nabcdEND 4\n")
    tell(edit ann, "STORED 4")
    expect receive("publisher") == "SAFE 4\nEND 4\n"
  })
}

test "a receipt can't be taken back, even by joining again from the start" {
  with_server(() => {
    deposit("all of (east, west)")
    var east = join_on_socket("READ tape east", credit: 4)
    var west = join_on_socket("READ tape west", credit: 4)
    expect send("publisher", "SEND 4\nabcdEND\n") == "PLAYED 4\n"
    hear_last(edit east, "DATA 0 4\nabcdEND 4\n")
    hear_last(edit west, "DATA 0 4\nabcdEND 4\n")
    hang_up(edit east, "STORED 4\n")

    expect send("east", "READ tape east\nSTORED 0\n") == "OK id 8\n"
    expect who() == "HELD 1 west\nwest no-receipt\n"
    tell(edit west, "STORED 4")
    expect receive("publisher") == "SAFE 4\nEND 4\n"
  })
}

// Behind a line that it will refuse, the server hasn't read the receipt when its write fails.
// A scene drops unread input at a reset, so test/run.stet has the case of a reader that closes.
test "a receipt counts even if its reader is then disconnected as stalled" {
  padding = each("", "CREDIT 0\n".repeat(1000), "{"STORED 7".pad_end(9000)}\n")
  with_server(buffer: default_buffer, connections: 10, () => {
    deposit("east")
    var east = join_on_socket("READ tape east", credit: 1_000_000)
    for _ in 0..4 { _ = play(filler(chunk)) }

    write_now(edit east, "{padding}STORED 6\nSTORED 262144\nSTORED 12")
    wait(1m)
    expect receive("publisher") == "SAFE 6\n"
    expect who() == "HELD 1 east\neast absent\n"
  })
}

// Stores what arrives and gives a receipt for it, but crashes in place of every `lifetime`th one.
fn keep_to_end(name: Str, id: Str, lifetime: Int) -> Tally {
  var stored = Tally { audio: interview, credit: 100 }, messages = 0
  var connection = join_on_socket("READ tape {name}", credit: 100)
  loop {
    var arrived = copy stored
    if arrived.hear_next(edit connection) is :other(line) {
      expect line == "END {interview.size}" and stored.covered == interview.size
      return stored
    }

    messages += 1
    if messages % lifetime == 0 {
      hang_up(edit connection)
      connection = join_on_socket("READ tape {name} {stored.covered} {id}", credit: 100)
      stored.credit = 100
    } else {
      stored = arrived
      tell(edit connection, "STORED {stored.covered}")
    }
  }
}

test "in any order of events, a deposit's bytes are all stored by the archive and two transcribers" {
  readers: List<(Text, Int)> = [("archive", 3), ("ann", 100), ("bob", 4), ("cy", 2)]
  with_server(() => {
    deposit("all of (archive, 2 of (ann, bob, cy))")
    id = id_on_air()
    (_, stored) = simulate(
      only: [],
      () => tasks.all(
        play_interview,
        () => tasks.map(readers, ((name, lifetime)) => keep_to_end(name, id, lifetime)),
      ),
    )

    expect receive("publisher").ends_with("SAFE {interview.size}\nEND {interview.size}\n")
    expect stored[0].is_whole()
    for offset in 0..interview.size {
      expect stored[1..].count(tally => tally.has_byte(offset)) >= 2
    }
  })
}

test "a plain stream's reader still gives up its name at its END" {
  with_server(() => {
    publish("east")
    var east = join_on_socket("READ tape east", credit: 0)
    _ = send("publisher", "END\n")
    hear_last(edit east, "END 0\n")
    expect send("again", "READ tape east\n") == "OK id\nEND 0\n"
  })
}

test "a deposit's named reader skips to the safe offset, and can then stand in for another" {
  with_server(() => {
    deposit("2 of (ann, bob, cy)")
    read_deposit_as("ann", 100)
    read_deposit_as("bob", 100)
    read_deposit_as("cy", 0)
    expect send("casual", "LISTEN tape\n") == "OK id\n"
    expect play(twenty_bytes) == "PLAYED 8\n"
    for name in ["ann", "bob"] { expect receive(name) == "DATA 0 8\nabcdefgh" }

    expect send("ann", "STORED 4\n") == ""
    expect send("bob", "STORED 4\n") == "DATA 8 4\nijkl"
    expect receive("publisher") == "PLAYED 12\nSAFE 4\n"
    expect receive("cy") == "GAP 0 4\n"
    expect receive("casual") == "GAP 0 12\n"

    close("bob")
    expect send("ann", "STORED 12\n") == "DATA 8 4\nijkl"
    expect who() == "HELD 2 any of (bob, cy)\nbob absent\ncy no-credit\n"

    expect send("cy", "CREDIT 100\n") == "DATA 4 8\nefghijkl"
    expect send("cy", "STORED 12\n") == "DATA 12 8\nmnopqrst"
    expect receive("publisher") == "PLAYED 20\nSAFE 12\n"
  })
}

test "neither a receipt nor a resume may pass over bytes that the name wasn't sent" {
  with_server(() => {
    deposit("any of (east, west)")
    id = id_on_air()
    read_deposit_as("east", 100)
    expect play(twenty_bytes) == "PLAYED 8\n"
    expect receive("east") == "DATA 0 8\nabcdefgh"
    expect_refusal("ahead", "READ tape west 3 {id}\n", "bad-offset")
    expect_refusal("east", "STORED 9\n", "bad-offset")

    expect exchange("east-again", "READ tape east 6 {id}\n") == "OK {id} 8\n"
    expect receive("publisher") == ""
    expect_refusal("east-again", "STORED 7\n", "bad-offset")
    expect send("east-at-last", "READ tape east 6 {id}\nSTORED 6\n") == "OK id 8\n"
    expect receive("publisher") == "SAFE 6\n"
    expect send("east-at-last", "STORED 2\n") == ""
    expect who() == "HELD 2 any of (east, west)\neast no-credit\nwest absent\n"

    expect_refusal("still-ahead", "READ tape west 7 {id}\n", "bad-offset")
    expect send("west", "READ tape west 6 {id}\n") == "OK id 8\n"
  })
}

test "a named reader that joins a deposit late starts at the safe offset" {
  with_server(() => {
    deposit("any of (east, west)")
    read_deposit_as("east", 100)
    _ = play(twenty_bytes)
    _ = send("east", "STORED 5\n")
    expect send("west", "READ tape west\nCREDIT 100\n") == "OK id 8\nGAP 0 5\nDATA 5 8\nfghijklm"
    expect send("casual", "LISTEN tape 13\n") == "OK id\n"
  })
}

test "a publisher that was kept waiting is never told of more that's safe than was played" {
  with_server(() => {
    deposit("east")
    read_deposit_as("east", 100)
    _ = send("publisher", "SEND 20\n{twenty_bytes}SEND 1\n")
    _ = send("east", "STORED 8\n")
    _ = send("east", "STORED 16\n")
    _ = send("east", "STORED 20\n")
    expect send("publisher", "uEND\n") == "PLAYED 21\nSAFE 20\n"
  })
}

test "an empty deposit ends with nobody's receipt" {
  with_server(() => expect send("publisher", "DEPOSIT tape east\nEND\n") == "{opened}END 0\n")
}

test "a deposit shares its names and refusals with other streams" {
  with_server(() => {
    publish("east")
    expect_refusal("a", "DEPOSIT tape east\n", "stream-taken")
    expect_refusal("b", "DEPOSIT other 2 of (east)\n", "bad-rule")
    expect_refusal("c", "DEPOSIT a/b east\n", "bad-command")
  })
}

test "a receipt is a bad command from a listener, on a plain stream, or if it's malformed" {
  (opening, joining, line) = each(
    ("PUBLISH", "READ tape east", "STORED 0"),
    ("DEPOSIT", "LISTEN tape", "STORED 0"),
    ("DEPOSIT", "READ tape east", "STORED"),
    ("DEPOSIT", "READ tape east", "STORED -1"),
    ("DEPOSIT", "READ tape east", "STORED {(1 << 56) + 1}"),
  )
  with_server(() => {
    expect send("publisher", "{opening} tape east\n") == opened
    expect send("client", "{joining}\n").starts_with("OK id")
    expect_refusal("client", "{line}\n", "bad-command")
  })
}

test "with no buffer, a deposit that's well formed and permitted is refused" {
  (caller, opening, word) = each(
    ("publisher", "DEPOSIT other east", "no-buffer"),
    ("publisher", "DEPOSIT tape east", "no-buffer"),
    ("publisher", "DEPOSIT other 2 of (east)", "bad-rule"),
    ("east", "DEPOSIT other east", "denied"),
  )
  with_server(buffer: 0, has_tokens: true, () => {
    sign_in("publisher", "publisher")
    publish("east")
    sign_in("client", caller)
    expect_refusal("client", "{opening}\n", word)
  })
}

// ## Skipping to the live edge

test "a listener skips to the live edge, and its lines count in the order sent" {
  with_server(() => {
    publish("east")
    read_as("east", 100)
    expect send("casual", "LISTEN tape\nCREDIT 2\n") == "OK id\n"
    expect play("abcdef") == "PLAYED 6\n"
    expect receive("casual") == "DATA 0 2\nab"
    expect send("casual", "SKIP\n") == "GAP 2 4\n"
    expect send("casual", "SKIP\n") == ""
    expect send("casual", "CREDIT 3\n") == ""
    expect play("ghij") == "PLAYED 10\n"
    expect receive("casual") == "DATA 6 3\nghi"
    expect receive("east") == "DATA 0 6\nabcdefDATA 6 4\nghij"

    expect send("hasty", "LISTEN tape 4\n") == "OK id\n"
    expect send("hasty", "CREDIT 2\nSKIP\nCREDIT 5\nSKIP\n") == "DATA 4 2\nefGAP 6 4\n"
    expect play("kl") == "PLAYED 12\n"
    expect receive("hasty") == "DATA 10 2\nkl"
  })
}

test "a named reader's SKIP plays nothing, and it can still join again from before its gap" {
  with_server(() => {
    publish("any of (east, west)")
    id = id_on_air()
    read_as("east", 6)
    read_as("west", 0)
    expect play(twenty_bytes) == "PLAYED 6\n"
    expect send("west", "SKIP\n") == "GAP 0 6\n"
    expect who() == "HELD 2 any of (east, west)\neast no-credit\nwest no-credit\n"
    expect send("west", "CREDIT 4\n") == "DATA 6 4\nghij"
    expect receive("publisher") == "PLAYED 10\n"

    close("west")
    expect exchange("west", "READ tape west 2 {id}\nCREDIT 3\n") == "OK {id}\nDATA 2 3\ncde"
    expect send("west", "SKIP\n") == "GAP 5 5\n"
  })
}

test "a reader that the rule needs may skip, and is then sure to resume only from past its gap" {
  (from, resumed) = each((6, "DATA 6 8\nghijklmn"), (2, "GAP 2 12\nDATA 14 6\nopqrst"))
  with_server(() => {
    publish("east")
    id = id_on_air()
    read_as("east", 6)
    expect play(twenty_bytes) == "PLAYED 6\n"
    close("east")
    expect send("east", "READ tape east 2 {id}\nSKIP\nCREDIT 8\n")
      == "OK id\nGAP 2 4\nDATA 6 8\nghijklmn"
    close("east")
    expect send("east", "READ tape east {from} {id}\nCREDIT 8\n") == "OK id\n{resumed}"
  })
}

test "a reader that skips the rest of a stream is told how it ended, and may then skip in vain" {
  ending = each("END", "CUT")
  with_server(() => {
    publish("east")
    read_as("east", 100)
    var casual = join_on_socket("LISTEN tape")
    _ = play("abcdef")
    if ending == "END" { _ = send("publisher", "END\n") } else { close("publisher") }
    tell(edit casual, "SKIP")
    hear(edit casual, "GAP 0 6\n{ending} 6\n")
    tell(edit casual, "SKIP")
    hear_last(edit casual, "")
  })
}

test "SKIP is a bad command with anything after it, or from a publisher" {
  (client, line) = each(("east", "SKIP 4"), ("casual", "SKIP 4"), ("publisher", "SKIP"))
  with_server(() => {
    publish("east")
    read_as("east", 0)
    expect send("casual", "LISTEN tape\n") == "OK id\n"
    expect_refusal(client, "{line}\n", "bad-command")
  })
}

test "in any order of events, readers that keep skipping are told of each byte once" {
  readers: List<(Text, Int)> = [("archive", 5), ("ann", 12), ("bob", 2), ("casual", 1)]
  with_server(() => {
    publish("all of (archive, any of (ann, bob))")
    for (name, _) in readers[..3] { read_as(name, 0) }

    expect send("casual", "LISTEN tape\n") == "OK id\n"
    (_, received) = simulate(
      only: [],
      () => tasks.all(
        play_interview,
        () => tasks.map(readers, ((name, step)) => read_to_end(name, step, then: "SKIP\n")),
      ),
    )

    expect received[0].is_whole()
    for offset in 0..interview.size {
      expect received[1].has_byte(offset) or received[2].has_byte(offset)
    }

    expect received[3].skipped() > 0
  })
}

test "a deposit's named reader skips only what's safe, and can still finish it alone" {
  with_server(() => {
    deposit("any of (east, west)")
    read_deposit_as("east", 6)
    var west = join_on_socket("READ tape west", credit: 0)
    expect send("casual", "LISTEN tape\n") == "OK id\n"
    expect send("publisher", "SEND 6\nabcdefEND\n") == "PLAYED 6\n"
    expect send("casual", "SKIP\n") == "GAP 0 6\nEND 6\n"

    close("east")
    tell(edit west, "SKIP")
    expect send("east", "READ tape east\nCREDIT 2\nSTORED 2\nSKIP\n") == "OK id 8\nDATA 0 2\nab"
    expect receive("publisher") == "SAFE 2\n"
    close("east")

    tell(edit west, "SKIP\nCREDIT 4")
    hear_last(edit west, "GAP 0 2\nDATA 2 4\ncdefEND 6\n")
    tell(edit west, "SKIP\nSTORED 6")
    expect receive("publisher") == "SAFE 6\nEND 6\n"
  })
}

// It crashed before it had stored what its first connection was sent.
test "an archive can't skip its way to a receipt for bytes that it has lost" {
  with_server(() => {
    deposit("east")
    read_deposit_as("east", 6)
    expect play("abcdef") == "PLAYED 6\n"
    close("east")
    expect send("east", "READ tape east\nSKIP\n") == "OK id 8\n"
    expect_refusal("east", "STORED 6\n", "bad-offset")
    expect who() == "HELD 1 east\neast absent\n"
  })
}

test "a deposit's named reader skips to the live edge once the publisher has left" {
  (last_words, ending) = each(("END\n", "END"), ("", "CUT"))
  with_server(() => {
    deposit("any of (east, west)")
    read_deposit_as("east", 6)
    read_deposit_as("west", 0)
    expect send("publisher", "SEND 6\nabcdef{last_words}") == "PLAYED 6\n"
    close("publisher")
    expect send("west", "SKIP\n") == "GAP 0 6\n{ending} 6\n"
  })
}

// ## Keeping up

// Opens "tape" on a connection that isn't the scene's.
fn open_tape(kind: Str, rule: Str) -> Connection {
  var connection = dial()
  connection.send("{kind} tape {rule}\n")
  hear(edit connection, opened)
  connection
}

// Sends with no time between, and waits until it has all been played. A scene's connection holds
// less than one full DATA, so after each SEND, a reader gets a few turns to read it in pieces.
fn play_quickly(edit publisher: Connection, size: Int, has_end: Bool = true) {
  command = "SEND {chunk}\n{filler(chunk)}"
  var sent = 0, played = 0
  while played < size {
    if sent < size and sent < played + 4 * chunk {
      sent += chunk
      write_now(edit publisher, if has_end and sent == size { "{command}END\n" } else { command })
      for _ in 0..16 { _ = tasks.sleep(0s) }
    } else if publisher.read_line(100).strip_prefix("PLAYED ") is some(offset) {
      played = offset.to_int() else panic("a malformed PLAYED")
    }
  }
}

// How a reader answers what it reads. Its pieces are from 64 bytes to 64 KiB.
type Power = Int where 6 <= it <= 16
data Habit { has_ample_credit: Bool, grant_power: Power, receipt_power: Power? }

fn Habit.answer(self, from: Int, to: Int) -> Text {
  var lines = "CREDIT {1 << @grant_power}\n".repeat((to >> @grant_power) - (from >> @grant_power))
  if @receipt_power is some(power) {
    for piece in from >> power..to >> power { lines.add("STORED {(piece + 1) << power}\n") }
  }

  lines
}

// A reader that gives receipts is a deposit's spare archive, and any other is a listener. The habit
// isn't a parameter, or tasks would also be held back at random, and readers wouldn't read at once.
test "however a reader answers what it reads, it misses nothing if it reads at once" {
  habit = Habit {
    has_ample_credit: each(false, true),
    grant_power: each(6..=16),
    receipt_power: if each(false, true) { each(6..=16) } else { none },
  }

  size = 16 * chunk
  is_deposit = habit.receipt_power is not none
  first_grant = if habit.has_ample_credit { ample } else { 4 * chunk }
  with_server(buffer: 4 * chunk, () => {
    var clients: List<Connection> = [
      open_tape(if is_deposit { "DEPOSIT" } else { "PUBLISH" }, "any of (east, west)"),
      join_on_socket("READ tape east", credit: ample),
      join_on_socket(if is_deposit { "READ tape west" } else { "LISTEN tape" }, first_grant),
    ]
    tasks.each(edit clients, (i, client) => {
      if i == 0 { return play_quickly(edit client, size) }
      var received = Tally { audio: filler(size), credit: if i == 2 { first_grant } else { ample } }
      received.hear_up_to(edit client, size, (from, to) => {
        if i == 2 { habit.answer(from, to) } else if is_deposit { "STORED {to}\n" } else { "" }
      })

      expect received.is_whole()
    })
  })
}

// Plays a whole buffer of 1 MiB to east, and has a latecomer write all of `lines` at once. Expects
// it to get what was on its way at most, and the rest as a gap.
fn expect_prompt_skip(kind: Str, opening: Str, lines: Str) {
  size = 16 * chunk
  with_server(buffer: size, () => {
    var publisher = open_tape(kind, "any of (east, west)")
    var east = join_on_socket("READ tape east", credit: ample)
    _ = tasks.all(
      () => play_quickly(edit publisher, size, has_end: false),
      () => discard_until_quiet(east),
    )
    if kind == "DEPOSIT" { tell(edit east, "STORED {size}") }

    var latecomer = join_on_socket(opening)
    write_now(edit latecomer, "{lines}SKIP\n")
    var received = Tally { audio: filler(size) }
    received.note_grants(lines)
    received.hear_up_to(edit latecomer, size)
    expect received.skipped() >= size - 2 * chunk
  })
}

fn discard_until_quiet(reader: Connection) {
  var bytes = List<u8>()
  while tasks.limit_waits(1s, () => Net.read(reader.socket, edit bytes, chunk)) is :ok(_) {
    bytes.clear()
  }
}

test "a SKIP is in time when it follows other lines in one write" {
  padding = "CREDIT 0\n".repeat(each(0, 16, 100))
  expect_prompt_skip("PUBLISH", "LISTEN tape", "CREDIT 1048576\n{padding}")
}

// A scene's connection holds 64 KiB, so test/run.stet has the case of more lines than that.
type Repeats = Int where 1 <= it <= 800
type Remark = nothing | grant(Power) | grant_with_crlf(Power) | receipt
type Remarks = List<(Remark, Repeats)> where it.size <= 5

test "whatever lines a reader sent before its SKIP, it gets only what was on its way" (
  remarks: Remarks,
  is_archive: Bool,
) {
  runs = remarks.map(((remark, repeats)) => match remark {
    :grant(power) => "CREDIT {1 << power}\n".repeat(repeats)
    :grant_with_crlf(power) => "CREDIT {1 << power}\r\n".repeat(repeats)
    :receipt if is_archive => "STORED 0\n".repeat(repeats)
    :receipt | :nothing => "CREDIT 0\n".repeat(repeats)
  })

  if is_archive {
    expect_prompt_skip("DEPOSIT", "READ tape west", runs.join(""))
  } else {
    expect_prompt_skip("PUBLISH", "LISTEN tape", runs.join(""))
  }
}

// How many lines of 4 KiB a reader writes at once. A scene's connection holds 16.
type Monologue = Int where 0 <= it <= 60

// The broker is by then waiting to write the next DATA, or the END.
test "however much a reader writes before it reads on, its lines count and its stream ends" (
  monologues: [Monologue; 4],
) {
  (kind, opening, line) = each(
    ("PUBLISH", "READ tape west", "CREDIT 1"),
    ("PUBLISH", "LISTEN tape", "CREDIT 1"),
    ("DEPOSIT", "READ tape west", "STORED 0"),
  )
  size = 5 * chunk
  with_server(buffer: 16 * chunk, () => {
    rule = if opening == "LISTEN tape" { "east" } else { "all of (east, west)" }
    var clients: List<Connection> = [
      open_tape(kind, rule),
      join_on_socket("READ tape east", credit: ample),
      join_on_socket(opening, credit: size - 1),
    ]
    tasks.each(edit clients, (i, client) => {
      if i == 0 { return play_quickly(edit client, size) }
      if i == 1 { return discard_until_quiet(client) }
      var received = Tally { audio: filler(size), credit: size - 1 }
      received.hear_up_to(edit client, size, (from, _) => {
        wait(100ms)
        monologue = "{line.pad_end(4096)}\r\n".repeat(monologues.get(from / chunk) else 0)
        if from == 0 { "{monologue}CREDIT 1\n" } else { monologue }
      })

      expect received.is_whole()
      hear_last(edit client, "END {size}\n")
    })
  })
}

// ## Refusals

test "a reader needs a stream, and a free name from its rule" {
  with_server(() => {
    expect_refusal("a", "LISTEN tape\n", "no-stream")
    publish("archive")
    expect_refusal("b", "READ tape archiev\n", "not-in-rule")
    read_as("archive", 0)
    expect_refusal("c", "READ tape archive\n", "name-taken")
  })
}

test "a reader's malformed or unknown command is refused" {
  line = each("SEND 1", "CREDIT", "CREDIT -1", "CREDIT 1.5", "CREDIT 99999999999999999999")
  with_server(() => {
    publish("ann")
    read_as("ann", 0)
    expect_refusal("ann", "{line}\n", "bad-command")
  })
}

test "a publisher that sends past its window is refused" {
  with_server(() => {
    publish("archive")
    for _ in 0..4 { expect play(filler(chunk)) == "" }

    expect_refusal("publisher", "SEND 1\nx", "overrun")
  })
}

test "nothing can be sent after the end" {
  with_server(() => {
    publish("archive")
    expect send("publisher", "SEND 1\nxEND\n") == ""
    expect_refusal("publisher", "SEND 1\nx", "bad-command")
  })
}

test "a publisher's malformed command is refused" {
  line = each("CREDIT 1", "SEND", "SEND -1", "SEND 65537", "END 1")
  with_server(() => {
    publish("archive")
    expect_refusal("publisher", "{line}\n", "bad-command")
  })
}

test "a stream's name is taken until its publisher leaves" {
  with_server(() => {
    expect send("first", "PUBLISH tape ann\n") == opened
    wait(5m)
    expect_refusal("second", "PUBLISH tape ann\n", "stream-taken")
    close("first")
    expect send("third", "PUBLISH tape ann\n") == opened
  })
}

test "of publishers that ask for a name at once, one gets it" {
  with_server(() => {
    replies = simulate(only: [], () => tasks.map_index(3, i => send("p{i}", "PUBLISH tape ann\n")))
    expect replies.sorted() == ["ERR stream-taken\n", "ERR stream-taken\n", opened]
  })
}

test "a first line that isn't a command closes the connection" {
  line = each("", "HELLO", "PUBLISH", "PUBLISH a/b ann", "x".repeat(5000))
  with_server(() => expect_refusal("client", "{line}\n", "bad-command"))
}

test "a stream needs a rule that makes sense" {
  with_server(() => {
    expect_refusal("a", "PUBLISH tape\n", "bad-rule")
    expect_refusal("b", "PUBLISH tape 3 of (ann, bob)\n", "bad-rule")
    expect send("c", "PUBLISH tape all of (archive, 2 of (ann, bob, cy))\n") == opened
  })
}

// ## Limits

test "there's room for 1,000 publishers" {
  with_server(() => {
    replies = tasks.map_index(1000, i => send("p{i}", "PUBLISH tape-{i} ann\n"))
    expect replies.all(reply => reply == opened)
    expect_refusal("late", "PUBLISH late ann\n", "full")
    expect send("casual", "LISTEN tape-0\n") == "OK id\n"

    close("p0")
    expect send("later", "PUBLISH late ann\n") == opened
  })
}

test "a line may have 4,096 bytes" {
  with_server(() => {
    publish("ann")
    expect send("ann", "{"READ tape ann".pad_end(4096)}\n{"CREDIT 1".pad_end(4096)}\n") == "OK id\n"
    expect send("publisher", "{"WHO".pad_end(4096)}\n") == "FREE\n"

    expect_refusal("casual", "{"LISTEN tape".pad_end(4097)}\n", "bad-command")
    expect_refusal("ann", "{"CREDIT 1".pad_end(4097)}\n", "bad-command")
    expect_refusal("publisher", "{"WHO".pad_end(4097)}\n", "bad-command")
  })
}

test "what a reader's earlier lines paid for is sent before a later one is refused" {
  line = each("STOP", "STORED 0", "CREDIT 1".pad_end(4097))
  with_server(() => {
    publish("ann")
    _ = play("hello")
    expect send("ann", "READ tape ann\nCREDIT 0\n{"CREDIT 2".pad_end(4096)}\r\n{line}\nCREDIT 3\n")
      == "OK id\nDATA 0 2\nheERR bad-command\n"
  })
}

test "a grant may be up to 2^56, and a reader's grants add up to less than 2^63" {
  with_server(() => {
    publish("all of (ann, bob)")
    read_as("ann", 1 << 56)
    expect_refusal("ann", "CREDIT {(1 << 56) + 1}\n", "bad-command")

    read_as("bob", (1 << 56) - 1)
    expect send("bob", "CREDIT {1 << 56}\n".repeat(127)) == ""
    expect_refusal("bob", "CREDIT 1\n", "too-much-credit")
  })
}

test "a reader's buffer is 1 MiB by default" {
  with_server(buffer: default_buffer, () => {
    publish("archive")
    read_as("archive", 1 << 21)
    expect send("casual", "LISTEN tape\n") == "OK id\n"
    for _ in 0..16 {
      _ = play(filler(chunk))
      _ = receive("archive")
    }

    expect receive("casual") == ""
    _ = play("x")
    expect receive("casual") == "GAP 0 1048577\n"
  })
}

// ## Sharing connections

test "a listener is told that it's full only if it would otherwise get in" {
  (opening, word) = each(
    ("LISTEN other", "no-stream"),
    ("LISTEN tape 0 other", "other-playing"),
    ("LISTEN tape 1", "bad-offset"),
    ("LISTEN tape", "full"),
  )
  with_server(buffer: default_buffer, connections: 4, () => {
    publish("archive")
    for name in ["first", "second"] { expect send(name, "LISTEN tape\n") == "OK id\n" }

    expect_refusal("late", "{opening}\n", word)
  })
}

test "of listeners that come at once, no more than their share get in" {
  with_server(buffer: default_buffer, connections: 7, () => {
    publish("archive")
    replies = simulate(only: [], () => tasks.map_index(5, i => send("c{i}", "LISTEN tape\n")))
    expect replies.sorted() == ["ERR full\n", "ERR full\n", "OK id\n", "OK id\n", "OK id\n"]
  })
}

// The second grant's DATA doesn't fit in a connection that isn't being read.
test "a listener that's refused counts while the server waits to tell it so" {
  bad_line = each("STOP", "x".repeat(4097))
  padding = "CREDIT 0\n".repeat(each(0, 1000))  // This changes where the server's reads fall.
  with_server(buffer: default_buffer, connections: 5, () => {
    publish("archive")
    read_as("archive", 120_000)
    expect send("first", "LISTEN tape\n") == "OK id\n"
    var casual = join_on_socket("LISTEN tape")
    for _ in 0..2 {
      _ = play(filler(60_000))
      _ = receive("archive")
    }

    tell(edit casual, "CREDIT 60000")
    write_now(edit casual, "{padding}CREDIT 60000\n{bad_line}\n")
    wait(30s)
    expect_refusal("early", "LISTEN tape\n", "full")

    var received = Tally { audio: filler(120_000), credit: 120_000 }
    received.hear_up_to(edit casual, 120_000)
    expect received.is_whole()
    wait(1s)
    expect casual.read_line(100) == "ERR bad-command"
    expect send("late", "LISTEN tape\n") == "OK id\n"
  })
}

type Ordinal = Int where 0 <= it <= 2
type CrowdStep = listen | leave(Ordinal) | complete | cut
type CrowdSteps = List<CrowdStep> where it.size <= 12

test "whatever listeners do, they get half of the connections, and the others get the rest" (
  steps: CrowdSteps,
) {
  (connections, half) = each((3, 1), (4, 2), (7, 3))
  rule = "any of (r0, r1, r2, r3, r4, r5, r6)"
  with_server(buffer: default_buffer, connections: connections, () => {
    publish(rule)
    var crowd = List<Text>()
    for at, step in steps + [:listen, :listen] {
      match step {
        :listen if crowd.size < half => {
          expect send("casual-{at}", "LISTEN tape\n") == "OK id\n"
          crowd.push("casual-{at}")
        }
        :listen => {
          expect_refusal("late", "LISTEN tape\n", "full")
          close("late")
        }
        :leave(which) => if which < crowd.size { close(crowd.remove(which)) }
        :complete | :cut => {
          if step is :complete { expect send("publisher", "END\n") == "END 0\n" }
          close("publisher")
          publish(rule)
        }
      }
    }

    for i in 0..connections - 1 - crowd.size { read_as("r{i}", 0) }

    expect_refusal("last", "READ tape r6\n", "full")
  })
}

// ## Sharing memory

test "of publishers that come at once, as many get in as there's room for" {
  with_server(buffer: default_buffer, connections: 10, streams: 2, () => {
    replies = simulate(only: [], () => tasks.map_index(3, i => send("p{i}", "PUBLISH s{i} ann\n")))
    expect replies.sorted() == ["ERR full\n", opened, opened]
  })
}

test "a name that's taken is refused as that, even on a full server" {
  with_server(buffer: default_buffer, connections: 10, streams: 1, () => {
    publish("ann")
    expect_refusal("rival", "PUBLISH tape ann\n", "stream-taken")
  })
}

// Each interview is played to east, while a listener and perhaps ann pause after two bytes.
data Interview { name: Text, ending: Text = "", has_ann: Bool, has_listener: Bool = true }

// The interviews that have memory, in the order that they began, and that their publishers left.
data Shelf { room: Int, on_air: List<Interview> = [], finished: List<Interview> = [] }

type ShelfStep =
  | publish(has_ann: Bool)
  | publish_badly
  | publisher_leaves(Ordinal, has_end: Bool)
  | ann_leaves(Ordinal)
  | listener_leaves(Ordinal)

type ShelfSteps = List<ShelfStep> where it.size <= 6

fn Shelf.publish(edit self, name: Str, has_ann: Bool) {
  opening = "PUBLISH {name} any of (east, ann)\n"
  if @on_air.size + @finished.count(each => each.has_ann) == @room {
    return expect_refusal(name, opening, "full")
  }

  expect send(name, opening) == opened
  if @on_air.size + @finished.size == @room {
    oldest = @finished.remove(@finished.find_where(each => not each.has_ann) else panic("none"))
    expect receive("{oldest.name}-casual") == "GAP 2 8\n{oldest.ending} 10\n"
  }

  expect send("east", "READ {name} east\nCREDIT 10\n") == "OK id\n"
  expect send(name, "SEND 10\nI was born") == "PLAYED 10\n"
  close("east")
  expect send("{name}-casual", "LISTEN {name}\nCREDIT 2\n") == "OK id\nDATA 0 2\nI "
  if has_ann {
    expect send("{name}-ann", "READ {name} ann\nCREDIT 2\n") == "OK id\nDATA 0 2\nI "
  }

  @on_air.push(Interview { name, has_ann })
}

fn Shelf.take_step(edit self, step: ShelfStep, name: Str) {
  match step {
    :publish(has_ann) => @publish(name, has_ann)
    :publish_badly => {
      expect_refusal(name, "PUBLISH {name} 2 of (east)\n", "bad-rule")
      if @on_air.first() is some(live) {
        expect_refusal("{name}-rival", "PUBLISH {live.name} east\n", "stream-taken")
      }
    }
    :publisher_leaves(which, has_end) => if not @on_air.is_empty() {
      left = @on_air.remove(which % @on_air.size)
      if has_end { expect send(left.name, "END\n") == "END 10\n" }
      close(left.name)
      @finished.push(Interview { ..left, ending: if has_end { "END" } else { "CUT" } })
    }
    :ann_leaves(which) => if edit @finished.get(which) is some(chosen) and chosen.has_ann {
      close("{chosen.name}-ann")
      chosen.has_ann = false
    }
    :listener_leaves(which) => if edit @finished.get(which) is some(chosen)
        and chosen.has_listener {
      close("{chosen.name}-casual")
      chosen.has_listener = false
    }
  }

  @finished.retain(each => each.has_ann or each.has_listener)
}

// Everyone whose stream should have been kept can still have all of it.
fn Shelf.finish(self) {
  for kept in @on_air + @finished {
    rest = "DATA 2 8\nwas born" + if kept.ending.is_empty() { "" } else { "{kept.ending} 10\n" }
    if kept.has_listener { expect send("{kept.name}-casual", "CREDIT 8\n") == rest }
    if kept.has_ann { expect send("{kept.name}-ann", "CREDIT 8\n") == rest }
  }
}

// The steps begin with a full server, and are repeated with a PUBLISH after each round.
test "listeners never keep a stream out, and lose only the oldest, and only when it's needed" (
  steps: ShelfSteps,
) {
  with_server(buffer: default_buffer, connections: 100, streams: 3, () => {
    var shelf = Shelf { room: 3 }
    for name in ["a", "b", "c"] { shelf.publish(name, name == "b") }

    round = steps + [:publish(false)]
    for at, step in round + round { shelf.take_step(step, "s{at}") }

    shelf.finish()
  })
}

// ## Stalls

test "a client that stalls for 60 s before it has opened a stream is disconnected" {
  sent = each("", "LISTEN ta")
  with_server(() => {
    expect send("client", sent) == ""
    expect_closed_after_a_minute("client")
  })
}

test "a publisher that stalls for 60 s within a command is disconnected" {
  sent = each("SEND", "SEND 5\n", "SEND 5\nhel")
  with_server(() => {
    publish("archive")
    read_as("archive", 100)
    expect send("publisher", sent) == ""
    expect_closed_after_a_minute("publisher")
    expect receive("archive") == "CUT 0\n"
  })
}

test "a reader that stalls for 60 s within a command is disconnected, even while it's sent data" {
  with_server(() => {
    publish("archive")
    read_as("archive", 100)
    expect send("archive", "CREDIT") == ""
    wait(30s)
    expect play("hello") == "PLAYED 5\n"
    wait(27s)
    expect who() == "FREE\n"
    wait(3s)
    expect who() == "HELD 1 archive\narchive absent\n"
  })
}

test "a reader that always has part of a line on its way isn't stalled, if it finishes each" {
  with_server(() => {
    publish("archive")
    read_as("archive", 0)
    expect send("archive", "CRE") == ""
    for _ in 0..5 {
      wait(40s)
      expect send("archive", "DIT 0\nCREDIT 1\nCRE") == ""
    }

    expect play("hello") == "PLAYED 5\n"
  })
}

test "a reader that leaves its output unread for 60 s is disconnected" {
  with_server(() => {
    publish("archive")
    read_as("archive", 1_000_000)
    _ = send("publisher", "SEND 65536\n{filler(chunk)}".repeat(4))
    wait(58s)
    expect who() == "HELD 1 archive\narchive backed-up\n"
    wait(3s)
    expect who() == "HELD 1 archive\narchive absent\n"
  })
}

test "clients that have opened or joined a stream may be silent between commands" {
  with_server(() => {
    publish("archive")
    read_as("archive", 100)
    expect send("casual", "LISTEN tape\n") == "OK id\n"
    expect play("hello") == "PLAYED 5\n"
    wait(24h * 30)
    expect play("!") == "PLAYED 6\n"
    expect receive("archive") == "DATA 0 5\nhelloDATA 5 1\n!"
    expect send("casual", "CREDIT 6\n") == "DATA 0 6\nhello!"
  })
}

// ## Signing in

test "with tokens, a client has to sign in first" {
  line = each("PUBLISH tape ann", "LISTEN tape", "AUTH", "AUTH ", "AUTH {token_of("stranger")}")
  with_server(
    buffer: default_buffer,
    has_tokens: true,
    () => expect_refusal("client", "{line}\n", "denied"),
  )
}

test "only the publisher publishes, a reader reads under its own name, and anyone signed in listens" {
  with_server(buffer: default_buffer, has_tokens: true, () => {
    for name in ["publisher", "archive", "guest"] { sign_in(name, name) }

    sign_in("squatter", "archive")
    expect_refusal("squatter", "PUBLISH tape archive\n", "denied")
    publish("archive")

    sign_in("impostor", "guest")
    expect_refusal("impostor", "READ tape archive\n", "denied")
    read_as("archive", 5)
    expect play("hello") == "PLAYED 5\n"
    expect send("guest", "LISTEN tape\nCREDIT 5\n") == "OK id\nDATA 0 5\nhello"
  })
}

test "each token opens just what it should" {
  caller = each("publisher", "archive", "guest")
  (opening, allowed): (Str, List<Text>) = each(
    ("PUBLISH other archive", ["publisher"]),
    ("DEPOSIT other archive", ["publisher"]),
    ("READ tape archive", ["archive"]),
    ("READ tape archive 0", ["archive"]),
    ("READ tape guest", ["guest"]),
    ("READ tape Archive", []),
    ("READ tape archive-2", []),
    ("LISTEN tape", ["publisher", "archive", "guest"]),
  )
  with_server(buffer: default_buffer, has_tokens: true, () => {
    sign_in("publisher", "publisher")
    publish("any of (archive, guest, Archive, archive-2)")
    sign_in("client", caller)
    if allowed.has(caller) {
      expect send("client", "{opening}\n").starts_with("OK")
    } else {
      expect_refusal("client", "{opening}\n", "denied")
    }
  })
}

test "every line may end in CR LF, and the bytes of a SEND are never taken for a line" {
  with_server(buffer: default_buffer, has_tokens: true, () => {
    for name in ["publisher", "east"] { expect send(name, "AUTH {token_of(name)}\r\n") == "OK\n" }

    expect send("publisher", "PUBLISH tape east\r\n") == opened
    expect send("east", "READ tape east\r\nCREDIT 5\r\n") == "OK id\n"
    expect send("publisher", "SEND 5\r\nEND\r\n") == "PLAYED 5\n"
    expect receive("east") == "DATA 0 5\nEND\r\n"
    expect send("publisher", "END\r\n") == "END 5\n"
    expect receive("east") == "END 5\n"
  })
}

test "a reader under another's name is denied before its id is looked at" {
  with_server(buffer: default_buffer, has_tokens: true, () => {
    for name in ["publisher", "guest"] { sign_in(name, name) }

    publish("archive")
    expect_refusal("guest", "READ tape archive 0 other\n", "denied")
  })
}

test "a stranger can't tell whether a stream is on air" {
  is_on_air = each(false, true)
  sign_in_line = each("", "AUTH {token_of("stranger")}\n")
  opening = each("PUBLISH tape ann", "READ tape archive", "READ tape ann 9 other", "LISTEN tape")
  with_server(buffer: default_buffer, has_tokens: true, () => {
    sign_in("publisher", "publisher")
    if is_on_air { publish("archive") }
    expect_refusal("stranger", "{sign_in_line}{opening}\n", "denied")
  })
}

test "no token is logged or sent back, even if it's mistyped or misplaced" {
  token = token_of("archive")
  with_server(buffer: default_buffer, has_tokens: true, () => {
    since = checkpoint()
    expect_refusal("a", "AUTH {token} \n", "denied")
    expect_refusal("b", "auth {token}\n", "denied")
    sign_in("c", "archive")
    expect_refusal("c", "AUTH {token}\n", "bad-command")
    expect since.places_reached(token).is_empty() and not since.output().contains(token)
  })
}

test "signing in doesn't let a client stall" {
  with_server(buffer: default_buffer, has_tokens: true, () => {
    sign_in("guest", "guest")
    expect_closed_after_a_minute("guest")
  })
}

// STET_MEMORY=64M has room for 64 connections.
test "guests that sign in and say nothing more keep nobody out" {
  with_server(buffer: default_buffer, has_tokens: true, connections: 64, () => {
    for name in ["publisher", "guest"] { sign_in(name, name) }

    publish("archive")
    expect send("guest", "LISTEN tape\n") == "OK id\n"
    _ = tasks.map_index(70, i => send("idler-{i}", "AUTH {token_of("guest")}\n"))
    wait(5s)

    sign_in("archive", "archive")
    read_as("archive", 4)
    sign_in("second", "publisher")
    expect send("second", "PUBLISH other archive\n") == opened
    expect send("guest", "CREDIT 4\n") == ""
    expect send("publisher", "SEND 4\nabcdEND\n") == "PLAYED 4\nEND 4\n"
    for name in ["archive", "guest"] { expect receive(name) == "DATA 0 4\nabcdEND 4\n" }
  })
}

// How far a client gets before it falls silent.
type Stage =
  | connected
  | signing_in
  | signed_in
  | opening
  | publishing
  | sending
  | listening
  | granting

type Stages = List<Stage> where it.size <= 4

fn Stage.is_on_a_stream(self) -> Bool { self is :publishing | :sending | :listening | :granting }

fn Stage.words(self, stream_name: Str) -> Text {
  auth = "AUTH {token_of("publisher")}\n"
  match self {
    :connected => ""
    :signing_in => "AUTH publ"
    :signed_in => auth
    :opening => "{auth}LISTEN ta"
    :publishing => "{auth}PUBLISH {stream_name} archive\n"
    :sending => "{auth}PUBLISH {stream_name} archive\nSEND 5\nhel"
    :listening => "{auth}LISTEN tape\n"
    :granting => "{auth}LISTEN tape\nCREDIT"
  }
}

test "after 5 s of silence, a newcomer can have any connection but one that's on a stream" (
  stages: Stages,
) {
  with_server(buffer: default_buffer, has_tokens: true, connections: 8, () => {
    sign_in("publisher", "publisher")
    publish("archive")
    _ = tasks.map_index(stages.size, i => send("early-{i}", stages[i].words("early-{i}")))
    wait(4.9s)  // Each has already been silent for 100 ms.

    for i in 0..7 - stages.count(stage => stage.is_on_a_stream()) {
      expect send("late-{i}", Stage.publishing.words("late-{i}")) == "OK\n{opened}"
    }

    wait(30s)
    expect_refusal("last", Stage.signed_in.words("last"), "full")
    for i, stage in stages { expect is_closed("early-{i}") == not stage.is_on_a_stream() }
  })
}

test "a publisher whose SEND takes minutes isn't dropped for a newcomer" {
  with_server(buffer: default_buffer, connections: 1, () => {
    publish("archive")
    expect send("publisher", "SEND 4\n") == ""
    for i in 0..4 {
      wait(40s)
      expect_refusal("late-{i}", "PUBLISH other archive\n", "full")
      expect send("publisher", "x") == ""
    }

    expect who() == "HELD 1 archive\narchive absent\n"
  })
}

test "while there's room, a client may take its time after signing in" {
  pause = each(8s, 58s)
  with_server(buffer: default_buffer, has_tokens: true, () => {
    sign_in("publisher", "publisher")
    wait(pause)
    publish("archive")
  })
}

// ## Clients that don't wait for replies

// Signs in and sends these lines, all in one write.
fn send_at_once(connection: Str, name: Str, lines: Str) -> Text {
  send(connection, "AUTH {token_of(name)}\n{lines}")
}

fn play_abcd_to_east() {
  for name in ["publisher", "east"] { sign_in(name, name) }

  publish("east")
  read_as("east", 100)
  expect play("abcd") == "PLAYED 4\n"
}

test "a client that signs in and opens in one write is answered in the order of its lines" {
  (name, lines, replies) = each(
    ("guest", "LISTEN tape\nCREDIT 4\n", "OK id\nDATA 0 4\nabcd"),
    ("guest", "LISTEN tape\nCREDIT 2\nSKIP\n", "OK id\nDATA 0 2\nabGAP 2 2\n"),
    ("guest", "LISTEN tape\n", "OK id\n"),
    ("guest", "LISTEN tape\nCREDIT 4\nBOGUS\n", "OK id\nDATA 0 4\nabcdERR bad-command\n"),
    ("guest", "LISTEN nope\n", "ERR no-stream\n"),
    ("publisher", "PUBLISH other east\n", opened),
  )
  with_server(buffer: default_buffer, has_tokens: true, () => {
    play_abcd_to_east()
    expect send_at_once("client", name, lines) == "OK\n{replies}"
  })
}

test "a guest that signs in and joins in one write gets both OKs, even if the stream has ended" {
  lines = "LISTEN tape\nCREDIT 4\n"
  with_server(buffer: default_buffer, has_tokens: true, () => {
    play_abcd_to_east()
    expect send_at_once("early", "guest", lines) == "OK\nOK id\nDATA 0 4\nabcd"
    expect send("publisher", "END\n") == "END 4\n"
    expect receive("early") == "END 4\n"
    expect send_at_once("late", "guest", lines) == "OK\nOK id\nDATA 0 4\nabcdEND 4\n"
  })
}

test "an archive that signs in and resumes in one write can finish its deposit" {
  with_server(has_tokens: true, () => {
    for name in ["publisher", "east"] { sign_in(name, name) }

    deposit("east")
    id = id_in(exchange("east", "READ tape east\nCREDIT 8\n")) else panic("east didn't get in")
    expect send("publisher", "SEND 8\nabcdefghEND\n") == "PLAYED 8\n"
    expect receive("east") == "DATA 0 8\nabcdefghEND 8\n"
    close("east")

    var east = dial()
    tell(edit east, "AUTH {token_of("east")}\nREAD tape east 4 {id}\nSTORED 4\nCREDIT 4")
    hear_last(edit east, "OK\nOK {id} 8\nDATA 4 4\nefghEND 8\n")
    tell(edit east, "STORED 8")
    expect receive("publisher") == "SAFE 4\nSAFE 8\nEND 8\n"
  })
}

// Where a client ends a write, after one of its lines. It never reads between them.
type Break = same_write | next_write | next_write_later | within_next_line

fn write_in_pieces(edit client: Connection, lines: [Text], breaks: [Break]) {
  var pending = ""
  for i, line in lines {
    split: Break = if i == 0 { :same_write } else { breaks[i - 1] }
    head = if split is :within_next_line { 2 } else { 0 }
    pending.add(line[..head])
    if split is not :same_write { write_now(edit client, replace(edit pending, "")) }
    if split is :next_write_later | :within_next_line { wait(200ms) }
    pending.add("{line[head..]}\n")
  }

  write_now(edit client, pending)
}

type Wish = little | plenty | skip
type Wishes = List<Wish> where it.size <= 3
type Finale = end | cut | unknown_line | long_line

// The audio is more than a scene's connection holds, so lines also come in the middle of a DATA.
test "however a reader's lines are split, every byte that it's sent is in its place" (
  is_archive: Bool,
  wishes: Wishes,
  finale: Finale,
  breaks: [Break; 6],
) {
  audio = interview.repeat(3000)
  var lines: List<Text> = if is_archive {
    ["AUTH {token_of("west")}", "READ tape west"]
  } else {
    ["AUTH {token_of("guest")}", "LISTEN tape"]
  }

  for wish in wishes + [:plenty] {
    lines.push(
      if wish is :skip { "SKIP" } else { "CREDIT {if wish is :little { 3 } else { ample }}" }
    )
  }

  if finale is :unknown_line { lines.push("BOGUS") }
  if finale is :long_line { lines.push("x".repeat(5000)) }
  with_server(buffer: 4 * chunk, has_tokens: true, () => {
    for name in ["publisher", "east"] { sign_in(name, name) }

    deposit("any of (east, west)")
    reply = exchange("east", "READ tape east\nCREDIT {ample}\n")
    id = id_in(reply) else panic("unexpected: {reply}")
    for at in 0..audio.size by 48_000 {
      _ = play(audio[at..at + 48_000])
      _ = receive("east")
    }

    var reader = dial()
    write_in_pieces(edit reader, lines, breaks)
    wait(1s)
    if finale is :end { _ = send("publisher", "END\n") }
    if finale is :cut { close("publisher") }

    hear(edit reader, if is_archive { "OK\nOK {id} {4 * chunk}\n" } else { "OK\nOK {id}\n" })
    var received = Tally { audio }
    received.note_grants(lines.join("\n"))
    last_line = received.hear_all(edit reader)
    expect received.skipped() == 0 or (wishes.has(:skip) and not is_archive)
    match finale {
      :end => expect last_line == "END {audio.size}" and received.covered == audio.size
      :cut => expect last_line == "CUT {audio.size}" and received.covered == audio.size
      :unknown_line | :long_line => expect last_line == "ERR bad-command" and received.covered > 0
    }

    hear_last(edit reader, "")
  })
}

test "however a publisher's lines are split, it's answered in their order" (breaks: [Break; 5]) {
  last_line = each("BOGUS", "x".repeat(5000))
  lines: List<Text> = [
    "AUTH {token_of("publisher")}",
    "PUBLISH tape east",
    "WHO",
    "END",
    "WHO",
    last_line,
  ]
  with_server(buffer: default_buffer, has_tokens: true, () => {
    var publisher = dial()
    write_in_pieces(edit publisher, lines, breaks)
    hear_last(
      edit publisher,
      "OK\n{opened}HELD 1 east\neast absent\nEND 0\nFREE\nERR bad-command\n",
    )
  })
}
