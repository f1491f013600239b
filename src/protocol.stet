// The lines that clients send.
import ./name { is_name }
import ./refusal { Refusal }

pub const max_line_size = 4096

// A connection's first line, which says what it's for.
pub type Opening = publish(stream: Text)

pub fn parse_opening(line: [u8]) -> Opening {
  match line.utf8_lossy().words().list() {
    ["PUBLISH", stream] if is_name(stream) => :publish(stream)
    else => fail Refusal.bad_command
  }
}
