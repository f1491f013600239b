// Readers that send many lines while a stream plays as fast as it can.
import tasks
import server/listener { Connection }
import server/scenarios { wait }
import ../main { with_server }
import ./clients { ample, chunk, filler, opened }
import ./sockets { dial, hear, hear_last, join_on_socket, tell, write_now }
import ./tally { Tally }

with scenarios

// Opens "tape" on a connection that isn't the scene's.
fn open_tape(kind: Str, rule: Str) -> Connection {
  var connection = dial()
  connection.send("{kind} tape {rule}\n")
  hear(edit connection, opened)
  connection
}

// Sends with no time between, and waits until it has all been played. A scene's connection holds
// less than one full DATA, so after each SEND, a reader gets a few turns to read it in pieces.
fn play_quickly(edit publisher: Connection, size: Int, has_end: Bool = true) {
  command = "SEND {chunk}\n{filler(chunk)}"
  var sent = 0, played = 0
  while played < size {
    if sent < size and sent < played + 4 * chunk {
      sent += chunk
      write_now(edit publisher, if has_end and sent == size { "{command}END\n" } else { command })
      for _ in 0..16 { _ = tasks.sleep(0s) }
    } else if publisher.read_line(100).strip_prefix("PLAYED ") is some(offset) {
      played = offset.to_int() else panic("a malformed PLAYED")
    }
  }
}

// How a reader answers what it reads. Its pieces are from 64 bytes to 64 KiB.
type Power = Int where 6 <= it <= 16
data Habit { has_ample_credit: Bool, grant_power: Power, receipt_power: Power? }

fn Habit.answer(self, from: Int, to: Int) -> Text {
  var lines = "CREDIT {1 << @grant_power}\n".repeat((to >> @grant_power) - (from >> @grant_power))
  if @receipt_power is some(power) {
    for piece in from >> power..to >> power { lines.add("STORED {(piece + 1) << power}\n") }
  }

  lines
}

// A reader that gives receipts is a deposit's spare archive, and any other is a listener. The habit
// isn't a parameter, or tasks would also be held back at random, and readers wouldn't read at once.
test "however a reader answers what it reads, it misses nothing if it reads at once" {
  habit = Habit {
    has_ample_credit: each(false, true),
    grant_power: each(6..=16),
    receipt_power: if each(false, true) { each(6..=16) } else { none },
  }

  size = 16 * chunk
  is_deposit = habit.receipt_power is not none
  first_grant = if habit.has_ample_credit { ample } else { 4 * chunk }
  with_server(buffer: 4 * chunk, () => {
    var clients: List<Connection> = [
      open_tape(if is_deposit { "DEPOSIT" } else { "PUBLISH" }, "any of (east, west)"),
      join_on_socket("READ tape east", credit: ample),
      join_on_socket(if is_deposit { "READ tape west" } else { "LISTEN tape" }, first_grant),
    ]
    tasks.each(edit clients, (i, client) => {
      if i == 0 { return play_quickly(edit client, size) }
      var received = Tally { audio: filler(size), credit: if i == 2 { first_grant } else { ample } }
      received.hear_up_to(edit client, size, (from, to) => {
        if i == 2 { habit.answer(from, to) } else if is_deposit { "STORED {to}\n" } else { "" }
      })

      expect received.is_whole()
    })
  })
}

// Plays a whole buffer of 1 MiB to east, and has a latecomer write all of `lines` at once. Expects
// it to get what was on its way at most, and the rest as a gap.
fn expect_prompt_skip(kind: Str, opening: Str, lines: Str) {
  size = 16 * chunk
  with_server(buffer: size, () => {
    var publisher = open_tape(kind, "any of (east, west)")
    var east = join_on_socket("READ tape east", credit: ample)
    _ = tasks.all(
      () => play_quickly(edit publisher, size, has_end: false),
      () => discard_until_quiet(east),
    )
    if kind == "DEPOSIT" { tell(edit east, "STORED {size}") }

    var latecomer = join_on_socket(opening)
    write_now(edit latecomer, "{lines}SKIP\n")
    var received = Tally { audio: filler(size) }
    received.note_grants(lines)
    received.hear_up_to(edit latecomer, size)
    expect received.skipped() >= size - 2 * chunk
  })
}

fn discard_until_quiet(reader: Connection) {
  var bytes = List<u8>()
  while tasks.limit_waits(1s, () => Net.read(reader.socket, edit bytes, chunk)) is :ok(_) {
    bytes.clear()
  }
}

test "a SKIP is in time when it follows other lines in one write" {
  padding = "CREDIT 0\n".repeat(each(0, 16, 100))
  expect_prompt_skip("PUBLISH", "LISTEN tape", "CREDIT 1048576\n{padding}")
}

// A scene's connection holds 64 KiB, so test/run.stet has the case of more lines than that.
type Repeats = Int where 1 <= it <= 800
type Remark = nothing | grant(Power) | grant_with_crlf(Power) | receipt
type Remarks = List<(Remark, Repeats)> where it.size <= 5

test "whatever lines a reader sent before its SKIP, it gets only what was on its way" (
  remarks: Remarks,
  is_archive: Bool,
) {
  runs = remarks.map(((remark, repeats)) => match remark {
    :grant(power) => "CREDIT {1 << power}\n".repeat(repeats)
    :grant_with_crlf(power) => "CREDIT {1 << power}\r\n".repeat(repeats)
    :receipt if is_archive => "STORED 0\n".repeat(repeats)
    :receipt | :nothing => "CREDIT 0\n".repeat(repeats)
  })

  if is_archive {
    expect_prompt_skip("DEPOSIT", "READ tape west", runs.join(""))
  } else {
    expect_prompt_skip("PUBLISH", "LISTEN tape", runs.join(""))
  }
}

// How many lines of 4 KiB a reader writes at once. A scene's connection holds 16.
type Monologue = Int where 0 <= it <= 60

// The broker is by then waiting to write the next DATA, or the END.
test "however much a reader writes before it reads on, its lines count and its stream ends" (
  monologues: [Monologue; 4],
) {
  (kind, opening, line) = each(
    ("PUBLISH", "READ tape west", "CREDIT 1"),
    ("PUBLISH", "LISTEN tape", "CREDIT 1"),
    ("DEPOSIT", "READ tape west", "STORED 0"),
  )
  size = 5 * chunk
  with_server(buffer: 16 * chunk, () => {
    rule = if opening == "LISTEN tape" { "east" } else { "all of (east, west)" }
    var clients: List<Connection> = [
      open_tape(kind, rule),
      join_on_socket("READ tape east", credit: ample),
      join_on_socket(opening, credit: size - 1),
    ]
    tasks.each(edit clients, (i, client) => {
      if i == 0 { return play_quickly(edit client, size) }
      if i == 1 { return discard_until_quiet(client) }
      var received = Tally { audio: filler(size), credit: size - 1 }
      received.hear_up_to(edit client, size, (from, _) => {
        wait(100ms)
        monologue = "{line.pad_end(4096)}\r\n".repeat(monologues.get(from / chunk) else 0)
        if from == 0 { "{monologue}CREDIT 1\n" } else { monologue }
      })

      expect received.is_whole()
      hear_last(edit client, "END {size}\n")
    })
  })
}
