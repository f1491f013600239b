// How scenes read DATA and GAP. Each has to be well formed, not empty, and start where the last one
// ended. A DATA also has to be within the reader's credit, and hold what the publisher sent.
import server/listener { Connection }
import server/scenarios { write_bytes }
import ./clients { interview }
import ./sockets { write_now }

// What one reader has granted and been sent.
pub data Tally {
  audio: Text,                  // all that the publisher sends
  credit: Int = 0,              // what the reader has granted and not yet been sent
  covered: Int = 0,             // where the last DATA or GAP ended
  gaps: List<(Int, Int)> = [],  // where each began and ended
}

pub type Message = bytes | gap | other(line: Text)

pub fn Tally.skipped(self) -> Int { @gaps.sum(((from, to)) => to - from) }

pub fn Tally.has_byte(self, offset: Int) -> Bool {
  offset < @covered and not @gaps.any(((from, to)) => from <= offset < to)
}

pub fn Tally.is_whole(self) -> Bool { @covered == @audio.size and @gaps.is_empty() }

// Counts the grants among lines that the reader sends.
pub fn Tally.note_grants(edit self, lines: Str) {
  for line in lines.split('\n') {
    if line.strip_prefix("CREDIT ") is some(bytes) {
      @credit += bytes.trim().to_int() else panic("a malformed grant: {line}")
    }
  }
}

fn Tally.take_message<E>(edit self, line: Str, read_bytes: fn(Size) -> Text fails E) -> Message {
  [kind, _, size_text] = line.words().list() else return :other(line)
  size = Size.of(size_text.to_int() else -1) else panic("unexpected: {line}")
  expect kind is "DATA" | "GAP" and size > 0 and line == "{kind} {@covered} {size}"
  from = @covered
  @covered += size
  expect @covered <= @audio.size
  if kind == "GAP" {
    @gaps.push((from, @covered))
    return :gap
  }

  expect size <= @credit
  @credit -= size
  expect read_bytes(size) == @audio[from..@covered]
  :bytes
}

// Takes the DATA and GAP at the start of what a named connection was sent, and returns the rest.
pub fn Tally.take_in(edit self, transcript: Str) -> Text {
  var rest = transcript
  loop {
    (line, after_line) = rest.cut('\n')
    after = after_line else return rest
    from = @covered
    match @take_message(line, size => after[..size]) {
      :bytes => rest = after[@covered - from..]
      :gap => rest = after
      :other(_) => return rest
    }
  }
}

// Reads one message from a socket.
pub fn Tally.hear_next(edit self, edit reader: Connection) -> Message {
  line = reader.read_line(100).utf8_lossy()
  @take_message(line, size => reader.read_exact(size).utf8_lossy())
}

// Reads as far as `end`. After each DATA, it writes what `answer` makes of the offsets where that
// began and ended, and reads nothing until that's done.
pub fn Tally.hear_up_to(
  edit self,
  edit reader: Connection,
  end: Int,
  answer: fn(Int, Int) -> Text = no_answer,
) {
  while @covered < end {
    from = @covered
    match @hear_next(edit reader) {
      :bytes => {
        lines = answer(from, @covered)
        @note_grants(lines)
        write_now(edit reader, lines)
      }
      :gap => {}
      :other(line) => panic("unexpected: {line}")
    }
  }
}

pub fn no_answer(_from: Int, _to: Int) -> Text { "" }

// Reads until a line is neither DATA nor GAP, and returns that line.
pub fn Tally.hear_all(edit self, edit reader: Connection) -> Text {
  loop {
    if @hear_next(edit reader) is :other(line) { return line }
  }
}

// Grants credit a little at a time until the interview ends, with the lines `then` after each
// grant.
pub fn read_to_end(name: Str, step: Int, then: Str = "") -> Tally {
  var tally = Tally { audio: interview }, transcript = ""
  while not transcript.contains("END") {
    transcript.add(write_bytes(name, "CREDIT {step}\n{then}", 100ms).bytes().utf8_lossy())
    tally.credit += step
  }

  expect tally.take_in(transcript) == "END {interview.size}\n" and tally.covered == interview.size
  tally
}
