// What goes over the wire. README.md describes it.
import ./name { is_name }
import ./reader { Delivery }
import ./refusal { Refusal }
import ./rule { Rule }
import ./rule_text
import ./stream { Ending, Holdup, Kind }
import ./transcript { data_is_heard, gap_is_heard, heard, missed, received }

pub const max_line_size = 4096
pub const max_send_size = 64 << 10

// The line that says what a connection is for.
pub type Opening =
  | publish(stream: Text, rule: Rule, kind: Kind)
  | read(stream: Text, name: Text?, from: Size, playing: Text?)

pub type SendSize = Int where 0 <= it <= max_send_size
pub type PublisherCommand = send(SendSize) | who | end
pub type ReaderCommand = credit(Size) | stored(Size) | skip

// Returns the token.
pub fn parse_auth(line: [u8]) -> Text? { try (try line.strip_prefix("AUTH ")).utf8() }

pub fn parse_opening(line: [u8]) -> Opening {
  // An id that's given is never dropped.
  claim if succeeds and result is :read(_, name, _, playing) {
    playing == line.utf8_lossy().word_list().get(if name is none { 3 } else { 4 })
  }

  text = line.utf8_lossy()
  words = text.words().list()
  match words {
    ["PUBLISH", stream, ..] if is_name(stream) => :publish(stream, parse_rule(words[2..]), :plain)
    ["DEPOSIT", stream, ..] if is_name(stream) => :publish(stream, parse_rule(words[2..]), :deposit)
    ["READ", stream, reader] => :read(stream, reader, 0, none)
    ["READ", stream, reader, from] if parse_size(from) == 0 => :read(stream, reader, 0, none)
    ["READ", stream, reader, from, playing] => :read(stream, reader, parse_size(from), playing)
    ["LISTEN", stream] => :read(stream, none, 0, none)
    ["LISTEN", stream, from] => :read(stream, none, parse_size(from), none)
    ["LISTEN", stream, from, playing] => :read(stream, none, parse_size(from), playing)
    else => fail Refusal.bad_command
  }
}

fn parse_rule(words: [Str]) -> Rule { rule_text.parse(words.join(" ")) else fail Refusal.bad_rule }

pub fn parse_publisher_command(line: [u8]) -> PublisherCommand {
  match line.utf8_lossy().words().list() {
    ["SEND", size] => :send(SendSize.of(parse_size(size)) else fail Refusal.bad_command)
    ["WHO"] => :who
    ["END"] => :end
    else => fail Refusal.bad_command
  }
}

pub fn parse_reader_command(line: [u8]) -> ReaderCommand {
  spec words = line.utf8_lossy().word_list()
  claim if succeeds {
    match result {
      :credit(bytes) => words is ["CREDIT", number] and bytes == value_of_digits(number, 10)
      :stored(offset) => words is ["STORED", number] and offset == value_of_digits(number, 10)
      :skip => words is ["SKIP"]
    }
  }

  match line.utf8_lossy().words().list() {
    ["CREDIT", bytes] => :credit(parse_size(bytes))
    ["STORED", offset] => :stored(parse_size(offset))
    ["SKIP"] => :skip
    else => fail Refusal.bad_command
  }
}

fn parse_size(word: Str) -> Size {
  Size.of(word.parse_digits(10) else fail Refusal.bad_command) else fail Refusal.bad_command
}

pub fn encode_delivery(delivery: Delivery) -> List<u8> {
  // **Coverage on the wire.** A reader that has got as far as `delivery.at` hears exactly these
  // bytes and this gap, whatever messages follow them.
  spec end = delivery.at + delivery.bytes.size + delivery.gap
  claim every rest: [u8] {
    if heard(rest, end) is some(later) {
      heard(result + rest, delivery.at)
        == some(received(delivery.bytes) + missed(delivery.gap) + later)
    }
  } by {
    spec gap_at = delivery.at + delivery.bytes.size
    spec gap_line = if delivery.gap > 0 { "GAP {gap_at} {delivery.gap}\n".bytes } else { [] }
    if delivery.gap > 0 { gap_is_heard(gap_at, delivery.gap, rest) }
    if delivery.bytes.size > 0 { data_is_heard(delivery.at, delivery.bytes, gap_line + rest) }
  }

  Delivery { at, bytes, gap } = delivery
  var wire = List<u8>()
  if not bytes.is_empty() { wire = concat(["DATA {at} {bytes.size}\n", bytes]) }
  if gap > 0 { wire.extend("GAP {at + bytes.size} {gap}\n") }
  wire
}

pub fn encode_ending(ending: Ending, size: Size) -> Text {
  claim result == if ending is :complete { "END {size}\n" } else { "CUT {size}\n" }

  match ending {
    :complete => "END {size}\n"
    :cut => "CUT {size}\n"
  }
}

pub fn encode_holdup(holdup: Holdup?) -> Text {
  Holdup { needed, causes } = holdup else return "FREE\n"
  lines = causes.map(((name, cause)) => "{name} {cause.word}\n")
  "HELD {lines.size} {rule_text.format(needed)}\n{lines.join("")}"
}
