// Checks the built server, for what a simulation can't show: real sockets, and real sizes.
// It runs with the program's path in PROGRAM and a free port in PORT.
import exec
import net
import settings
import tasks
import server/listener { Connection }

const mib = 1 << 20
const chunk_size = 64 << 10
const window = 256 << 10
const interview_size = 256 * mib  // about 25 minutes of uncompressed CD audio
const ample = 1 << 40             // more credit than any check spends

// With a buffer of 1 MiB, it has room for 128 connections and 22 streams.
const small_memory: Setting = "128M"

// The stream's byte at each offset is that offset modulo this prime.
const period = 251
const pattern: List<u8> = List.filled_by(chunk_size + period, i => u8(i % period))

fn content(at: Int, size: Int) -> [u8] { pattern[at % period..at % period + size] }

fn check(holds: Bool, what: Str) {
  if not holds { panic("expected {what}") }
}

// ## The server

fn start_server(arguments: [Text], variables: List<exec.EnvVar>, errors: exec.Stdio) -> exec.Child {
  program = Env.get("PROGRAM") else panic("PROGRAM isn't set")
  how = exec.Start { output: :pipe, error: errors, settings: variables }
  :started(server) = exec.start(exec.any_program(program, arguments), how) else panic("no server")
  server
}

// Runs some checks against a new server, and then stops it.
fn with_server<E>(
  port: net.Port,
  buffer: Int = mib,
  memory: Setting? = "1G",
  tokens: Setting? = none,
  run_checks: fn() fails E,
) {
  var variables = List<exec.EnvVar>()
  if memory is some(value) { variables.push(exec.EnvVar { name: "STET_MEMORY", value }) }
  if tokens is some(value) { variables.push(exec.EnvVar { name: "TOKENS", value }) }
  server =
    start_server(["--listen", "127.0.0.1:{port}", "--buffer", "{buffer}"], variables, :inherit)
  if Exec.stream(server, :output)?.next() is none { panic("the server didn't start") }

  run_checks()
  check(exec.stop(server, :term, 10s) is :exited(0), "the server to stop cleanly")
}

// Expects the server to exit with this code, and never to say that it's listening.
fn expect_no_start(code: Int, arguments: [Text], variables: List<exec.EnvVar> = []) {
  server = start_server(arguments, variables, :default)
  check(Exec.stream(server, :output)?.next() is none, "a server that can't start not to listen")
  check(Exec.wait(server) is :exited(exited) and exited == code, "the exit code {code}")
}

// ## Clients

fn next_line(edit connection: Connection) -> Text { connection.read_line(mib).utf8_lossy() }

fn number(word: Str) -> Int { word.to_int() else panic("{word} isn't a number") }

fn send(edit connection: Connection, bytes: [u8]) {
  connection.send(bytes)
  connection.flush()
}

fn dial(port: net.Port, opening: Str) -> Connection {
  var connection = listener.wrap_outgoing(net.connect("127.0.0.1", port).into_id(), 60s)
  send(edit connection, "{opening}\n")
  connection
}

fn open(port: net.Port, opening: Str) -> Connection {
  var connection = dial(port, opening)
  check(next_line(edit connection).starts_with("OK"), "OK for {opening}")
  connection
}

fn open_with_credit(port: net.Port, opening: Str, credit: Int) -> Connection {
  var reader = open(port, opening)
  send(edit reader, "CREDIT {credit}\n")
  reader
}

fn expect_close(edit connection: Connection) {
  line = connection.read_line(100) catch :closed { return }
  panic("expected the connection to close, and not {line.utf8_lossy()}")
}

// Expects these lines next. The stream's bytes have to follow a DATA line.
fn expect_messages(edit reader: Connection, lines: [Str]) {
  for line in lines {
    check(next_line(edit reader) == line, line)
    if line.words().list() is ["DATA", at, size] {
      check(reader.read_exact(number(size)) == content(number(at), number(size)), "{line}'s bytes")
    }
  }
}

fn is_sent_more(edit reader: Connection) -> Bool {
  reader.wait_for_input_or(tasks.Notify.new(), 20ms, () => false) is :input
}

fn send_chunk(edit connection: Connection, at: Int, size: Int = chunk_size) {
  send(edit connection, concat(["SEND {size}\n", content(at, size)]))
}

// What a publisher has been told before its END.
data Progress { is_deposit: Bool, played: Int = 0, safe: Int = 0 }

fn Progress.note(edit self, line: Str) {
  match line.words().list() {
    ["PLAYED", offset] => @played = number(offset)
    ["SAFE", offset] if @is_deposit => {
      check(@safe < number(offset) <= @played, "{line} to be past {@safe}, and within {@played}")
      @safe = number(offset)
    }
    else => panic("unexpected {line}")
  }
}

// Sends a whole stream, as fast as the window allows, and waits for its END.
//
// A script can't enlarge a socket, so it sends only while any `watched` readers have nothing
// unread. They then keep up however slow the machine is, and can fall behind only inside the
// server.
fn publish(
  edit publisher: Connection,
  size: Int,
  send_size: Int = chunk_size,
  is_deposit: Bool = false,
  watched: [net.ConnId] = [],
) {
  var progress = Progress { is_deposit }
  for at in 0..size by send_size {
    while at + send_size > progress.played + window { progress.note(next_line(edit publisher)) }

    while watched.any(socket => Net.peek(socket) is :has_input) { _ = tasks.sleep(0s) }

    send_chunk(edit publisher, at, min(send_size, size - at))
  }

  send(edit publisher, "END\n")
  loop {
    line = next_line(edit publisher)
    if line == "END {size}" { break }
    progress.note(line)
  }

  check(not is_deposit or progress.safe == size, "a deposit's END only once all is safe")
}

// Reads a stream to its end, checks it, and returns how many bytes were skipped. `credit` is the
// most that the reader ever has out. After each DATA, it sends what `answer` makes of the offsets
// where that began and ended.
fn read_to_end(
  edit reader: Connection,
  size: Int,
  credit: Int,
  answer: fn(Int, Int) -> Text = grant_back,
) -> Int {
  var covered = 0, skipped = 0
  loop {
    line = next_line(edit reader)
    if line == "END {size}" and covered == size { return skipped }
    [kind, at, length_text] = line.words().list() else panic("unexpected {line}")
    length = number(length_text)
    check(number(at) == covered, "{line} to start at {covered}")
    if kind == "GAP" {
      skipped += length
    } else {
      check(length <= credit, "{line} to be within its credit")
      check(reader.read_exact(length) == content(covered, length), "the bytes of {line}")
      send(edit reader, answer(covered, covered + length))
    }

    covered += length
  }
}

fn grant_back(from: Int, to: Int) -> Text { "CREDIT {to - from}\n" }

fn no_answer(_from: Int, _to: Int) -> Text { "" }

fn keep_up(edit reader: Connection, size: Int, credit: Int) {
  send(edit reader, "CREDIT {credit}\n")
  check(read_to_end(edit reader, size, credit) == 0, "a needed reader to miss nothing")
}

// A publisher and the readers that run beside it. They're in one list because several tasks can
// change connections only if `tasks.each` lends them one each.
type Cast { clients: List<Connection> }

fn Cast.new(take publisher: Connection, take readers: List<Connection>) -> Cast {
  readers.insert(0, publisher)
  Cast { clients: readers }
}

// Runs them all at once. `read` is told its reader's position among the readers.
fn Cast.run<E: Copy>(
  edit self,
  play: concurrent fn(edit Connection) fails E,
  read: concurrent fn(Int, edit Connection) fails E,
) {
  tasks.each(edit @clients, (i, client) => {
    if i == 0 { play(edit client) } else { read(i - 1, edit client) }
  })
}

// Plays a whole stream to readers that keep up.
fn Cast.play(edit self, size: Int, credit: Int = window, send_size: Int = chunk_size) {
  @run(
    publisher => publish(edit publisher, size, send_size),
    (_, reader) => keep_up(edit reader, size, credit),
  )
}

// Opens a stream whose rule is one reader, and joins it as that reader.
fn open_pair(port: net.Port, stream: Str, name: Str) -> Cast {
  Cast(open(port, "PUBLISH {stream} {name}"), [open(port, "READ {stream} {name}")])
}

// ## Starting

// A scene can't set a variable to nothing.
fn refuse_bad_tokens(port: net.Port, tokens: Setting) {
  variable = exec.EnvVar { name: "TOKENS", value: tokens }
  expect_no_start(2, ["--listen", "127.0.0.1:{port}"], [variable])
}

fn refuse_bad_options(port: net.Port) {
  expect_no_start(2, [])
  expect_no_start(2, ["--listen", "127.0.0.1:{port}", "--buffer", "1073741825"])
}

fn refuse_a_port_in_use(port: net.Port) {
  expect_no_start(1, ["--listen", "127.0.0.1:{port}"])
  _ = open(port, "PUBLISH s east")
}

fn answer_with_room_for_no_stream(port: net.Port) {
  for (opening, reply) in [
    ("PUBLISH s east", "ERR full"),
    ("DEPOSIT s east", "ERR full"),
    ("LISTEN s", "ERR no-stream"),
  ] {
    var client = dial(port, opening)
    expect_messages(edit client, [reply])
  }
}

fn check_starting(port: net.Port) {
  refuse_bad_tokens(port, "")
  refuse_bad_tokens(port, "publisher:")
  refuse_bad_options(port)
  with_server(port, () => refuse_a_port_in_use(port))
  with_server(port, buffer: 16 * mib, memory: "64M", () => answer_with_room_for_no_stream(port))
}

// ## Pacing

// One transcriber and a hundred listeners are stuck until it's all over. Half of the listeners have
// given no credit, and the others have given plenty but don't read.
fn play_past_stuck_readers(port: net.Port) {
  source = open(port, "PUBLISH long all of (east, west, 2 of (ann, bob, cy))")
  names: List<Text> = ["east", "west", "ann", "bob"]
  var cast = Cast(source, names.map(name => open(port, "READ long {name}")))
  var stuck = List.filled_by(100, _ => open(port, "LISTEN long"))
  stuck.push(open(port, "READ long cy"))
  for i in 0..stuck.size by 2 { send(edit stuck[i], "CREDIT {interview_size}\n") }

  cast.run(
    publisher => publish(edit publisher, interview_size),
    (i, reader) => keep_up(edit reader, interview_size, credit: 50_000 * (i + 1)),
  )

  for edit reader in stuck {
    send(edit reader, "CREDIT {chunk_size}\n")
    check(read_to_end(edit reader, interview_size, chunk_size) > 0, "a stuck reader to skip")
  }
}

// The whole stream fits in the sockets' buffers, so the server is done long before the reader is.
fn grant_long_after_the_end(port: net.Port) {
  var publisher = open(port, "PUBLISH short archive"), archive = open(port, "READ short archive")
  send(edit archive, "CREDIT {window}\n")
  publish(edit publisher, chunk_size)
  _ = tasks.sleep(3s)
  send(edit archive, "CREDIT 1\n")
  _ = tasks.sleep(100ms)
  check(read_to_end(edit archive, chunk_size, window) == 0, "a slow archive to miss nothing")
}

// A scene can only close both directions of a connection.
fn leave_by_closing_one_direction(port: net.Port) {
  var publisher = open(port, "PUBLISH half archive"), archive = open(port, "READ half archive")
  var casual = open(port, "LISTEN half")
  Net.shutdown(archive.socket)
  _ = archive.read_line(100) catch :closed { [] }
  send(edit publisher, "WHO\n")
  check(next_line(edit publisher) == "HELD 1 archive", "the stream to be held")
  check(next_line(edit publisher) == "archive absent", "the archive to have left")

  Net.shutdown(publisher.socket)
  check(next_line(edit casual) == "CUT 0", "the stream to be cut")
}

fn ask_about_the_longest_rule(port: net.Port) {
  names = List.filled_by(1000, i => i.zero_pad(3))
  opening = "PUBLISH wide 999 of ({names.join(",")})".pad_end(4096)
  var publisher = open(port, opening)
  send(edit publisher, "SEND 1\nxWHO\n")
  check(next_line(edit publisher) == "HELD 1000 999 of ({names.join(", ")})", "the whole rule")
  for name in names {
    check(next_line(edit publisher) == "{name} absent", "{name} to be absent")
  }
}

fn check_pacing(port: net.Port) {
  with_server(port, () => {
    play_past_stuck_readers(port)
    grant_long_after_the_end(port)
    leave_by_closing_one_direction(port)
    ask_about_the_longest_rule(port)
  })
}

// ## Deposits

// An archive that gives a receipt for each 256 KiB, and one at END.
data Archive { name: Text, credit: Int, id: Text = "", stored: Int = 0 }

// The server may not have noticed yet that the last connection has ended.
fn Archive.join(edit self, port: net.Port) -> Connection {
  loop {
    var connection = dial(port, "READ vault {@name} {@stored} {@id}")
    reply = next_line(edit connection)
    if reply == "ERR name-taken" { continue }
    ["OK", id, "1048576"] = reply.words().list() else panic("unexpected {reply}")
    @id = id
    send(edit connection, "CREDIT {@credit}\n")
    return connection
  }
}

// Expects no gap. Returns whether it got to END before `stop`.
fn Archive.read_until(edit self, edit connection: Connection, size: Int, stop: Int) -> Bool {
  var received = @stored
  while received < stop {
    line = next_line(edit connection)
    if line == "END {size}" and received == size { return true }
    length = number(line.trim_prefix("DATA {received} "))
    check(connection.read_exact(length) == content(received, length), "the bytes of {line}")
    received += length
    send(edit connection, "CREDIT {length}\n")
    if received >= @stored + (256 << 10) and received < size {
      @stored += 256 << 10
      send(edit connection, "STORED {@stored}\n")
    }
  }

  false
}

// Returns when its copy was whole. If it `crashes`, it does so after each 30 MiB and at its first
// END, and loses all that's past its last receipt.
fn keep_a_copy(port: net.Port, name: Str, size: Int, credit: Int, crashes: Bool) -> MonotonicTime {
  var archive = Archive { name, credit }
  if crashes {
    for stop in 30 * mib..size + 30 * mib by 30 * mib {
      var doomed = archive.join(port)
      _ = archive.read_until(edit doomed, size, stop)
      Net.close(doomed.socket)
    }
  }

  var connection = archive.join(port)
  check(archive.read_until(edit connection, size, size + 1), "{name} to get its END")
  whole_at = Clock.monotonic()
  send(edit connection, "STORED {size}\n")
  Net.close(connection.socket)
  whole_at
}

fn deposit_past_crashes(port: net.Port) {
  size = 100 * mib
  var publisher = open(port, "DEPOSIT vault all of (east, west)")
  (ended_at, east_at, west_at) = tasks.all(
    () => {
      publish(edit publisher, size, is_deposit: true)
      Clock.monotonic()
    },
    () => keep_a_copy(port, "east", size, 8 * mib, crashes: true),
    () => keep_a_copy(port, "west", size, window, crashes: false),
  )
  check(ended_at >= east_at and ended_at >= west_at, "both copies to be whole by the END")
}

// The server has room for 22 streams.
fn deposit_past_readers_that_stay(port: net.Port) {
  var staying = List<Connection>()
  for _ in 0..50 {
    var publisher = open(port, "DEPOSIT tape east"), east = open(port, "READ tape east")
    send(edit east, "CREDIT 10\n")
    send_chunk(edit publisher, 0, 10)
    send(edit publisher, "END\n")
    expect_messages(edit east, ["DATA 0 10", "END 10"])
    send(edit east, "STORED 10\n")
    expect_messages(edit publisher, ["PLAYED 10", "SAFE 10", "END 10"])
    Net.shutdown(publisher.socket)
    expect_close(edit publisher)
    Net.close(publisher.socket)
    staying.push(east)
  }
}

// Closing with output unread resets the connection. The server finds that out as it waits to write.
// If an earlier line is too long, it hasn't read the receipt by then.
fn close_right_after_a_receipt(port: net.Port, earlier_lines: Str) {
  name = "hasty-{earlier_lines.size}"
  var publisher = open(port, "DEPOSIT {name} east"), east = open(port, "READ {name} east")
  send(edit east, "CREDIT {interview_size}\n")
  send_chunk(edit publisher, 0, 6)
  expect_messages(edit east, ["DATA 0 6"])
  var sent = 6
  while is_sent_more(edit publisher) {
    _ = next_line(edit publisher)
    send_chunk(edit publisher, sent)
    sent += chunk_size
  }

  send(edit east, "{earlier_lines}STORED 6\n")
  _ = tasks.sleep(100ms)
  Net.close(east.socket)
  while next_line(edit publisher) != "SAFE 6" {}
}

fn check_deposits(port: net.Port) {
  with_server(port, memory: small_memory, () => {
    deposit_past_crashes(port)
    deposit_past_readers_that_stay(port)
  })

  many_lines = "CREDIT 1\n".repeat(2000)
  overlong_line = "{"CREDIT 1".pad_end(20_000)}\n"
  with_server(port, buffer: 32 * mib, () => {
    for earlier_lines in ["", many_lines, overlong_line] {
      close_right_after_a_receipt(port, earlier_lines)
    }
  })
}

// ## Skipping to the live edge

// The whole stream is in each listener's buffer. One has no credit. The other has credit for all of
// it, so the server always has more to write to it, and has to read its SKIP even so.
fn skip_a_whole_buffer(port: net.Port) {
  var cast = open_pair(port, "long", "east")
  var paused = open(port, "LISTEN long"), behind = open(port, "LISTEN long")
  send(edit behind, "CREDIT {interview_size}\n")
  cast.play(interview_size)

  send(edit paused, "SKIP\n")
  expect_messages(edit paused, ["GAP 0 {interview_size}", "END {interview_size}"])

  send(edit behind, "SKIP\n")
  sent = interview_size - read_to_end(edit behind, interview_size, interview_size)
  check(sent < 64 * mib, "only what the sockets held to arrive, and not {sent} bytes")
}

// The player takes 4 KiB each millisecond and grants it back, and sends SKIP after 1 MiB.
fn skip_while_granting_back(port: net.Port) {
  size = 16 * mib
  var cast = open_pair(port, "long", "east")
  cast.play(size)

  var player = open_with_credit(port, "LISTEN long", size), covered = 0
  loop {
    line = next_line(edit player)
    if line == "GAP {covered} {size - covered}" { break }
    for _ in 0..number(line.trim_prefix("DATA {covered} ")) by 4096 {
      check(player.read_exact(4096) == content(covered, 4096), "the bytes of {line}")
      covered += 4096
      send(edit player, if covered == mib { "CREDIT 4096\nSKIP\n" } else { "CREDIT 4096\n" })
      _ = tasks.sleep(1ms)
    }

    check(covered <= 8 * mib, "a gap of at least 8 MiB")
  }
}

// The listener reads at once, so the server could always write it more of the old audio instead.
fn skip_after_a_million_lines(port: net.Port) {
  var cast = open_pair(port, "wordy", "east")
  var wordy = open(port, "LISTEN wordy")
  cast.play(interview_size)

  socket = wordy.socket
  lines = "CREDIT {interview_size}\n{"CREDIT 0\n".repeat(1_000_000)}SKIP\n"
  (skipped, _) = tasks.all(
    () => read_to_end(edit wordy, interview_size, interview_size, no_answer),
    () => Net.write(socket, lines),
  )
  check(skipped > interview_size / 2, "most of the stream to be skipped, and not {skipped} bytes")
}

fn check_skipping(port: net.Port) {
  with_server(port, buffer: interview_size, memory: "2G", () => skip_a_whole_buffer(port))
  with_server(port, buffer: 16 * mib, () => skip_while_granting_back(port))
  with_server(port, buffer: interview_size, memory: "2G", () => skip_after_a_million_lines(port))
}

// ## Keeping up

const busy_size = 64 * mib

fn grants(piece: Int, from: Int, to: Int) -> Text {
  "CREDIT {piece}\n".repeat(to / piece - from / piece)
}

fn receipts(piece: Int, from: Int, to: Int) -> Text {
  var lines = ""
  for count in from / piece..to / piece { lines.add("STORED {(count + 1) * piece}\n") }

  lines
}

// A crowd has to take less time to read than the server takes to write to it, or that isn't busy.
fn discard_to_end(reader: Connection) {
  var bytes = List<u8>()
  while Net.read(reader.socket, edit bytes, window) is :ok(_) { bytes.clear() }
}

fn play_to_crowd(
  edit publisher: Connection,
  is_deposit: Bool,
  crowd: [Connection],
  watched: [net.ConnId],
) {
  _ = tasks.all(
    () => publish(edit publisher, busy_size, is_deposit: is_deposit, watched: watched),
    () => tasks.each_index(crowd.size, i => discard_to_end(crowd[i])),
  )
}

fn grant_back_in_a_crowd(port: net.Port, others: Int, first_grant: Int, piece: Int) {
  source = open(port, "PUBLISH busy east")
  var crowd = List.filled_by(others, _ => open_with_credit(port, "LISTEN busy", ample))
  crowd.push(open_with_credit(port, "READ busy east", ample))
  granter = open_with_credit(port, "LISTEN busy", first_grant)
  watched = [granter.socket]
  var cast = Cast(source, [granter])
  cast.run(
    publisher => play_to_crowd(edit publisher, is_deposit: false, crowd, watched),
    (_, reader) => {
      skipped =
        read_to_end(edit reader, busy_size, first_grant, (from, to) => grants(piece, from, to))
      check(skipped == 0, "no gap with pieces of {piece}, and not {skipped} bytes")
    },
  )
}

// Both archives give receipts, and west also grants each DATA back. With a `piece`, west sends a
// grant and a receipt for each of those.
fn deposit_in_a_crowd(port: net.Port, piece: Int?) {
  source = open(port, "DEPOSIT busy any of (east, west)")
  names: List<Text> = ["east", "west"]
  archives = names.map(name => open_with_credit(port, "READ busy {name}", ample))
  crowd = List.filled_by(60, _ => open_with_credit(port, "LISTEN busy", ample))
  watched = archives.map(archive => archive.socket)
  var cast = Cast(source, archives)
  cast.run(
    publisher => play_to_crowd(edit publisher, is_deposit: true, crowd, watched),
    (i, archive) => {
      skipped = read_to_end(edit archive, busy_size, ample, (from, to) => {
        receipt = if to / window > from / window { "STORED {to}\n" } else { "" }
        if names[i] == "east" { return receipt }
        size = piece else return grant_back(from, to) + receipt
        grants(size, from, to) + receipts(size, from, to)
      })

      check(skipped == 0, "an archive to have no gap, and not {skipped} bytes")
      Net.close(archive.socket)
    },
  )
}

// East reads nothing while it writes, and may be slower than the server.
fn grant_back_in_small_pieces(port: net.Port, piece: Int, size: Int, delay: Duration) {
  var cast =
    Cast(open(port, "PUBLISH busy east"), [open_with_credit(port, "READ busy east", ample)])
  cast.run(
    publisher => publish(edit publisher, size),
    (_, east) => {
      skipped = read_to_end(edit east, size, ample, (from, to) => {
        _ = tasks.sleep(delay)
        grants(piece, from, to)
      })

      check(skipped == 0, "east to miss nothing")
    },
  )
}

// A whole window is released at once, and that's more than the listener's outbox and buffer hold.
fn keep_up_with_a_burst(port: net.Port) {
  var publisher = open(port, "PUBLISH burst archive"), casual = open(port, "LISTEN burst")
  send(edit casual, "CREDIT {window}\n")
  for at in 0..window by chunk_size { send_chunk(edit publisher, at) }

  send(edit publisher, "END\nWHO\n")
  check(next_line(edit publisher) == "HELD 1 archive", "the stream to be held")
  var archive = open_with_credit(port, "READ burst archive", window)
  var readers: List<Connection> = [archive, casual]
  tasks.each(edit readers, (_, reader) => {
    check(read_to_end(edit reader, window, window) == 0, "a reader with credit to miss nothing")
  })
}

// Several readers release a whole window at once.
fn keep_up_with_bursts(port: net.Port, names: [Text]) {
  for run in 0..40 {
    var publisher = open(port, "PUBLISH burst-{run} any of ({names.join(", ")})")
    var named = names.map(name => open(port, "READ burst-{run} {name}"))
    var casual = open_with_credit(port, "LISTEN burst-{run}", 1_000_000_000)
    for at in 0..window by chunk_size { send_chunk(edit publisher, at) }

    send(edit publisher, "END\n")
    _ = tasks.sleep(10ms)
    for edit reader in named { send(edit reader, "CREDIT 1000000\n") }

    check(read_to_end(edit casual, window, 1_000_000_000, no_answer) == 0, "no gap in burst {run}")
    for client in named { Net.close(client.socket) }

    for socket in [publisher.socket, casual.socket] { Net.close(socket) }
  }
}

fn check_keeping_up(port: net.Port) {
  for (first_grant, piece) in [(ample, 16_384), (mib, 16_384), (mib, 4096)] {
    with_server(port, () => grant_back_in_a_crowd(port, others: 30, first_grant, piece))
  }

  with_server(port, () => grant_back_in_a_crowd(port, others: 0, first_grant: ample, piece: 64))
  with_server(port, () => deposit_in_a_crowd(port, piece: none))
  with_server(port, () => deposit_in_a_crowd(port, piece: 64))
  with_server(port, () => grant_back_in_small_pieces(port, piece: 64, size: busy_size, delay: 1ms))
  with_server(port, () => grant_back_in_small_pieces(port, piece: 1, size: 8 * mib, delay: 1ms))
  with_server(port, () => grant_back_in_small_pieces(port, piece: 1, size: 4 * mib, delay: 0ms))

  with_server(port, buffer: 2 * chunk_size, () => keep_up_with_a_burst(port))
  for buffer in [chunk_size, 2 * chunk_size - 1] {
    with_server(port, buffer, () => {
      keep_up_with_bursts(port, ["a", "b"])
      keep_up_with_bursts(port, ["a", "b", "c", "d"])
    })
  }
}

// ## Floods of lines

data Crowd { listeners: Size, first_grant: Int, easts_credit: Int }

// How long east takes to get 16 MiB, beside listeners that grant back what they read in pieces.
fn time_past_granters(port: net.Port, crowd: Crowd, piece: Int) -> Duration {
  size = 16 * mib
  var cast = open_pair(port, "busy", "east")
  var granters =
    List.filled_by(crowd.listeners, _ => open_with_credit(port, "LISTEN busy", crowd.first_grant))
  started = Clock.monotonic()
  tasks.cancel_when_with(
    edit granters,
    () => cast.play(size, crowd.easts_credit),
    lent => {
      tasks.each(edit lent, (_, granter) => {
        _ = read_to_end(
          edit granter,
          size,
          crowd.first_grant,
          (from, to) => grants(piece, from, to),
        ) catch _ {
          check(tasks.is_canceled(), "a listener to stay connected")
        }
      })

      _ = tasks.sleep(forever)
    },
  )
  took = Clock.monotonic() - started
  for granter in granters { Net.close(granter.socket) }

  took
}

// The machine may be busy, so a time that's too long is tried again.
fn compare_pieces(port: net.Port, crowd: Crowd) {
  var usual = 0s
  with_server(port, () => { usual = time_past_granters(port, crowd, 64) })
  for piece in [8, 1] {
    var took = forever
    for _ in 0..3 {
      with_server(port, () => { took = time_past_granters(port, crowd, piece) })
      if took < usual * 4 { break }
    }

    check(took < usual * 4, "pieces of {piece} in {crowd} to take about {usual}, and not {took}")
  }
}

// One listener never reads, and another never stops sending. If that one `reads`, it has credit.
fn play_past_a_flood(port: net.Port, line: Str, reads: Bool) {
  var cast = open_pair(port, "busy", "east")
  stuck = open_with_credit(port, "LISTEN busy", ample)
  flooder = open_with_credit(port, "LISTEN busy", if reads { ample } else { 0 })
  flood = "{line}\n".repeat(5000)
  started = Clock.monotonic()
  tasks.cancel_when(
    () => cast.play(busy_size, credit: ample),
    () => {
      _ = tasks.all(
        () => discard_to_end(flooder),
        () => {
          while Net.write(flooder.socket, flood) is :sent {}
        },
      )
    },
  )
  check(Clock.monotonic() - started < 5s, "a flood of {line} not to hold east up")
  for socket in [stuck.socket, flooder.socket] { Net.close(socket) }
}

fn check_floods(port: net.Port) {
  with_server(port, () => {
    crowd = Crowd { listeners: 10, first_grant: ample, easts_credit: ample }
    took = time_past_granters(port, crowd, piece: 1)
    check(took < 5s, "listeners that grant by the byte not to hold east up for {took}")
  })

  for easts_credit in [ample, 4096] {
    for first_grant in [ample, chunk_size] {
      compare_pieces(port, Crowd { listeners: 2, first_grant, easts_credit })
    }
  }

  with_server(port, memory: small_memory, () => play_past_a_flood(port, "CREDIT 0", reads: false))
  with_server(port, memory: small_memory, () => play_past_a_flood(port, "CREDIT 1", reads: true))
}

// ## Signing in

const all_tokens: Setting =
  "publisher:publisher-0123456789ab,east:east-0123456789ab,west:west-0123456789ab"

fn sign_in(port: net.Port, name: Str, opening: Str) -> Connection {
  var connection = open(port, "AUTH {name}-0123456789ab")
  send(edit connection, "{opening}\n")
  check(next_line(edit connection).starts_with("OK "), "OK for {opening}")
  connection
}

// West reads nothing until it's all over, so its last grant comes in the middle of a DATA.
fn sign_in_and_join_at_once(port: net.Port, size: Int) {
  var publisher = sign_in(port, "publisher", "PUBLISH s any of (east, west)")
  var east = sign_in(port, "east", "READ s east")
  send(edit east, "CREDIT {size}\n")
  for at in 0..size by chunk_size {
    send_chunk(edit publisher, at)
    expect_messages(edit east, ["DATA {at} {chunk_size}"])
  }

  var west = dial(port, "AUTH west-0123456789ab\nREAD s west\nCREDIT {size}")
  _ = tasks.sleep(200ms)
  send(edit west, "CREDIT 1\n")
  _ = tasks.sleep(200ms)
  send(edit publisher, "END\n")

  expect_messages(edit west, ["OK"])
  check(next_line(edit west).starts_with("OK "), "the playing's id")
  check(read_to_end(edit west, size, size + 1, no_answer) == 0, "west to miss nothing")
  expect_close(edit west)
}

fn check_signing_in(port: net.Port) {
  for size in [mib, 32 * mib] {
    with_server(port, buffer: size, memory: none, tokens: all_tokens, () => {
      sign_in_and_join_at_once(port, size)
    })
  }
}

// ## Sharing connections and memory

// Each reserves over 2 MiB, so together they need several times the server's memory.
fn play_many_interviews(port: net.Port) {
  for number in 0..300 {
    var publisher = open(port, "PUBLISH {number} archive")
    var archive = open_with_credit(port, "READ {number} archive", window)
    publish(edit publisher, chunk_size)
    check(read_to_end(edit archive, chunk_size, window) == 0, "interview {number} to be whole")
    Net.close(publisher.socket)
    Net.close(archive.socket)
  }
}

// Connects one client after another, until the server says that it's full.
fn open_until_full(port: net.Port, welcome: Str, opening: fn(Int) -> Text) -> List<Connection> {
  var clients = List<Connection>()
  loop {
    var client = dial(port, opening(clients.size))
    reply = next_line(edit client)
    if reply == "ERR full" { return clients }
    check(reply.starts_with(welcome), "{welcome} or ERR full, and not {reply}")
    clients.push(client)
  }
}

fn run_out_of_room(port: net.Port) {
  publishers = open_until_full(port, "OK {window}", number => "PUBLISH crowd-{number} archive")
  check(20 <= publishers.size < 57, "room for tens of streams, and not {publishers.size}")

  // The streams that were let in can use all that they reserved.
  var casts = List<Cast>()
  for publisher in take publishers {
    casts.push(Cast(publisher, [open(port, "READ crowd-{casts.size} archive")]))
  }

  tasks.each(edit casts, (_, cast) => cast.play(3 * mib))
}

// The server has room for 128 connections.
fn get_past_a_crowd(port: net.Port) {
  var publisher = open(port, "PUBLISH first east"), crowd = List<Connection>()
  for number in 0..200 {
    var casual = dial(port, "LISTEN first")
    reply = next_line(edit casual)
    if number < 64 {
      check(reply.starts_with("OK "), "listener {number} to get in")
      send(edit casual, "CREDIT 10\n")
      crowd.push(casual)
    } else {
      check(reply == "ERR full", "listener {number} to be refused")
      expect_close(edit casual)
      Net.close(casual.socket)
    }
  }

  var east = open_with_credit(port, "READ first east", 10)
  publish(edit publisher, 10)
  check(read_to_end(edit east, 10, 10) == 0, "east to miss nothing")
  for edit casual in crowd { _ = read_to_end(edit casual, 10, 10) }

  var second = dial(port, "PUBLISH second east")
  check(next_line(edit second) == "OK {window}", "a second stream to open")
  var early = dial(port, "LISTEN second")
  check(next_line(edit early) == "ERR full", "listeners to count after their END")
  Net.close(crowd[0].socket)
  _ = tasks.sleep(1s)
  _ = open(port, "LISTEN second")
}

fn finish_after_pause(edit reader: Connection) {
  check(not is_sent_more(edit reader), "a paused reader to be left waiting")
  send(edit reader, "CREDIT 8\n")
  expect_messages(edit reader, ["DATA 2 8", "END 10"])
}

// Plays 10 bytes to east, which then leaves, as the publisher does. Returns a reader for each of
// `openings`, which has had the first two bytes.
fn play_past_paused(port: net.Port, openings: [Str], has_end: Bool = true) -> List<Connection> {
  var publisher = open(port, "PUBLISH tape any of (east, ann)"), east = open(port, "READ tape east")
  var paused = openings.map(opening => open_with_credit(port, opening, 2))
  send(edit east, "CREDIT 10\n")
  send_chunk(edit publisher, 0, 10)
  while next_line(edit publisher) != "PLAYED 10" {}

  if has_end {
    send(edit publisher, "END\n")
    expect_messages(edit publisher, ["END 10"])
  }

  Net.shutdown(publisher.socket)
  expect_close(edit publisher)
  for edit reader in paused { expect_messages(edit reader, ["DATA 0 2"]) }

  Net.close(publisher.socket)
  Net.close(east.socket)
  paused
}

// Returns a listener for each of the interviews.
fn play_past_paused_listeners(port: net.Port, count: Int) -> List<Connection> {
  var paused = List<Connection>()
  for _ in 0..count { paused.append(play_past_paused(port, ["LISTEN tape"])) }

  paused
}

// The server has room for 22 streams.
fn give_up_the_oldest(port: net.Port) {
  var paused = play_past_paused_listeners(port, 50)
  for edit casual in paused[..28] { expect_messages(edit casual, ["GAP 2 8", "END 10"]) }

  for edit casual in paused[28..] { finish_after_pause(edit casual) }
}

fn keep_a_named_readers_stream(port: net.Port) {
  var first = play_past_paused(port, ["LISTEN tape"], has_end: false)
  var second = play_past_paused(port, ["LISTEN tape", "READ tape ann"])
  _later = play_past_paused_listeners(port, 48)
  expect_messages(edit first[0], ["GAP 2 8", "CUT 10"])
  for edit reader in second { finish_after_pause(edit reader) }
}

fn give_up_nothing_for_a_taken_name(port: net.Port) {
  _live = open(port, "PUBLISH live east")
  var paused = play_past_paused_listeners(port, 50)
  for _ in 0..30 {
    var rival = dial(port, "PUBLISH live east")
    expect_messages(edit rival, ["ERR stream-taken"])
    Net.close(rival.socket)
  }

  for edit casual in paused[29..] { finish_after_pause(edit casual) }
}

// The ways in which a listener that doesn't read can make the server hold its output and its lines.
type Hoarding = one_grant | unfinished_line | many_grants

fn hoard(edit casual: Connection, way: Hoarding, size: Int) {
  send(edit casual, match way {
    :one_grant => "CREDIT {size}\n"
    :unfinished_line => "CREDIT {size}\nCREDIT 0"
    :many_grants => "CREDIT 65000\n".repeat(2000)
  })
}

// The server has room for 22 streams, whatever its listeners make it hold.
fn open_streams_beside_stuck_listeners(port: net.Port, way: Hoarding) {
  size = 16 * mib
  var cast = open_pair(port, "long", "archive")
  var stuck = List.filled_by(64, _ => open(port, "LISTEN long"))
  for edit casual in stuck { hoard(edit casual, way, size) }

  cast.play(size)

  others = open_until_full(port, "OK {window}", number => "PUBLISH other-{number} archive")
  check(others.size == 21, "room for 21 more streams, and not {others.size}")
}

// The server has all the streams and connections that it will take, and only one reader reads.
// Every client that was let in still gets to its end.
fn play_when_full(port: net.Port, way: Hoarding, send_size: Int) {
  size = 2 * mib
  spares = List.filled_by(64, number => "spare-{number}").join(", ")
  var cast = Cast(open(port, "PUBLISH long all of (archive, any of (archive, {spares}))"), [
    open(port, "READ long archive"),
  ])
  var others = open_until_full(port, "OK {window}", number => "PUBLISH other-{number} archive")
  var stuck = open_until_full(port, "OK ", _ => "LISTEN long")
  check(stuck.size == 64, "half of the connections for listeners, and not {stuck.size}")
  stuck.append(open_until_full(port, "OK ", number => "READ long spare-{number}"))
  for edit casual in stuck { hoard(edit casual, way, size) }

  cast.play(size, send_size: send_size)

  for edit publisher in others { publish(edit publisher, 0) }

  for edit casual in stuck {
    if way is :unfinished_line { send(edit casual, "\n") }
    _ = read_to_end(edit casual, size, size)
  }
}

fn check_sharing(port: net.Port) {
  with_server(port, memory: small_memory, () => {
    play_many_interviews(port)
    run_out_of_room(port)
  })

  with_server(port, memory: small_memory, () => get_past_a_crowd(port))
  with_server(port, memory: small_memory, () => give_up_the_oldest(port))
  with_server(port, memory: small_memory, () => keep_a_named_readers_stream(port))
  with_server(port, memory: small_memory, () => give_up_nothing_for_a_taken_name(port))
  for way in Hoarding.all {
    with_server(port, memory: small_memory, () => open_streams_beside_stuck_listeners(port, way))
  }

  // Sends that don't divide an outbox evenly make it grow in steps, and so take more room.
  for buffer in [mib, 4 * mib] {
    for send_size in [chunk_size, 63_000] {
      for way in Hoarding.all {
        with_server(port, buffer, small_memory, () => play_when_full(port, way, send_size))
      }
    }
  }
}

fn main() {
  port = settings.port("PORT") else panic("PORT isn't set")
  check_starting(port)
  check_pacing(port)
  check_deposits(port)
  check_skipping(port)
  check_keeping_up(port)
  check_floods(port)
  check_signing_in(port)
  check_sharing(port)
}
