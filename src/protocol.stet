// The lines that clients send.
import ./name { is_name }
import ./refusal { Refusal }
import ./rule { Rule }
import ./rule_text

pub const max_line_size = 4096

// A connection's first line, which says what it's for.
pub type Opening = publish(stream: Text, rule: Rule)

pub fn parse_opening(line: [u8]) -> Opening {
  text = line.utf8_lossy()
  words = text.words().list()
  match words {
    ["PUBLISH", stream, ..] if is_name(stream) =>
      :publish(stream, rule_text.parse(words[2..].join(" ")) else fail Refusal.bad_rule)
    else => fail Refusal.bad_command
  }
}
