// Clients that don't wait for a reply before they send their next line.
import server/listener { Connection }
import server/scenarios { close, wait }
import ../main { default_buffer, with_server }
import ./clients {
  ample, chunk, deposit, exchange, id_in, interview, opened, play, publish, read_as, receive, send,
  sign_in, token_of,
}
import ./sockets { dial, hear, hear_last, tell, write_now }
import ./tally { Tally }

with scenarios

// Signs in and sends these lines, all in one write.
fn send_at_once(connection: Str, name: Str, lines: Str) -> Text {
  send(connection, "AUTH {token_of(name)}\n{lines}")
}

fn play_abcd_to_east() {
  for name in ["publisher", "east"] { sign_in(name, name) }

  publish("east")
  read_as("east", 100)
  expect play("abcd") == "PLAYED 4\n"
}

test "a client that signs in and opens in one write is answered in the order of its lines" {
  (name, lines, replies) = each(
    ("guest", "LISTEN tape\nCREDIT 4\n", "OK id\nDATA 0 4\nabcd"),
    ("guest", "LISTEN tape\nCREDIT 2\nSKIP\n", "OK id\nDATA 0 2\nabGAP 2 2\n"),
    ("guest", "LISTEN tape\n", "OK id\n"),
    ("guest", "LISTEN tape\nCREDIT 4\nBOGUS\n", "OK id\nDATA 0 4\nabcdERR bad-command\n"),
    ("guest", "LISTEN nope\n", "ERR no-stream\n"),
    ("publisher", "PUBLISH other east\n", opened),
  )
  with_server(buffer: default_buffer, has_tokens: true, () => {
    play_abcd_to_east()
    expect send_at_once("client", name, lines) == "OK\n{replies}"
  })
}

test "a guest that signs in and joins in one write gets both OKs, even if the stream has ended" {
  lines = "LISTEN tape\nCREDIT 4\n"
  with_server(buffer: default_buffer, has_tokens: true, () => {
    play_abcd_to_east()
    expect send_at_once("early", "guest", lines) == "OK\nOK id\nDATA 0 4\nabcd"
    expect send("publisher", "END\n") == "END 4\n"
    expect receive("early") == "END 4\n"
    expect send_at_once("late", "guest", lines) == "OK\nOK id\nDATA 0 4\nabcdEND 4\n"
  })
}

test "an archive that signs in and resumes in one write can finish its deposit" {
  with_server(has_tokens: true, () => {
    for name in ["publisher", "east"] { sign_in(name, name) }

    deposit("east")
    id = id_in(exchange("east", "READ tape east\nCREDIT 8\n")) else panic("east didn't get in")
    expect send("publisher", "SEND 8\nabcdefghEND\n") == "PLAYED 8\n"
    expect receive("east") == "DATA 0 8\nabcdefghEND 8\n"
    close("east")

    var east = dial()
    tell(edit east, "AUTH {token_of("east")}\nREAD tape east 4 {id}\nSTORED 4\nCREDIT 4")
    hear_last(edit east, "OK\nOK {id} 8\nDATA 4 4\nefghEND 8\n")
    tell(edit east, "STORED 8")
    expect receive("publisher") == "SAFE 4\nSAFE 8\nEND 8\n"
  })
}

// Where a client ends a write, after one of its lines. It never reads between them.
type Break = same_write | next_write | next_write_later | within_next_line

fn write_in_pieces(edit client: Connection, lines: [Text], breaks: [Break]) {
  var pending = ""
  for i, line in lines {
    split: Break = if i == 0 { :same_write } else { breaks[i - 1] }
    head = if split is :within_next_line { 2 } else { 0 }
    pending.add(line[..head])
    if split is not :same_write { write_now(edit client, replace(edit pending, "")) }
    if split is :next_write_later | :within_next_line { wait(200ms) }
    pending.add("{line[head..]}\n")
  }

  write_now(edit client, pending)
}

type Wish = little | plenty | skip
type Wishes = List<Wish> where it.size <= 3
type Finale = end | cut | unknown_line | long_line

// The audio is more than a scene's connection holds, so lines also come in the middle of a DATA.
test "however a reader's lines are split, every byte that it's sent is in its place" (
  is_archive: Bool,
  wishes: Wishes,
  finale: Finale,
  breaks: [Break; 6],
) {
  audio = interview.repeat(3000)
  var lines: List<Text> = if is_archive {
    ["AUTH {token_of("west")}", "READ tape west"]
  } else {
    ["AUTH {token_of("guest")}", "LISTEN tape"]
  }

  for wish in wishes + [:plenty] {
    lines.push(
      if wish is :skip { "SKIP" } else { "CREDIT {if wish is :little { 3 } else { ample }}" }
    )
  }

  if finale is :unknown_line { lines.push("BOGUS") }
  if finale is :long_line { lines.push("x".repeat(5000)) }
  with_server(buffer: 4 * chunk, has_tokens: true, () => {
    for name in ["publisher", "east"] { sign_in(name, name) }

    deposit("any of (east, west)")
    reply = exchange("east", "READ tape east\nCREDIT {ample}\n")
    id = id_in(reply) else panic("unexpected: {reply}")
    for at in 0..audio.size by 48_000 {
      _ = play(audio[at..at + 48_000])
      _ = receive("east")
    }

    var reader = dial()
    write_in_pieces(edit reader, lines, breaks)
    wait(1s)
    if finale is :end { _ = send("publisher", "END\n") }
    if finale is :cut { close("publisher") }

    hear(edit reader, if is_archive { "OK\nOK {id} {4 * chunk}\n" } else { "OK\nOK {id}\n" })
    var received = Tally { audio }
    received.note_grants(lines.join("\n"))
    last_line = received.hear_all(edit reader)
    expect received.skipped() == 0 or (wishes.has(:skip) and not is_archive)
    match finale {
      :end => expect last_line == "END {audio.size}" and received.covered == audio.size
      :cut => expect last_line == "CUT {audio.size}" and received.covered == audio.size
      :unknown_line | :long_line => expect last_line == "ERR bad-command" and received.covered > 0
    }

    hear_last(edit reader, "")
  })
}

test "however a publisher's lines are split, it's answered in their order" (breaks: [Break; 5]) {
  last_line = each("BOGUS", "x".repeat(5000))
  lines: List<Text> = [
    "AUTH {token_of("publisher")}",
    "PUBLISH tape east",
    "WHO",
    "END",
    "WHO",
    last_line,
  ]
  with_server(buffer: default_buffer, has_tokens: true, () => {
    var publisher = dial()
    write_in_pieces(edit publisher, lines, breaks)
    hear_last(
      edit publisher,
      "OK\n{opened}HELD 1 east\neast absent\nEND 0\nFREE\nERR bad-command\n",
    )
  })
}
