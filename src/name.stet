// The names of streams and of readers.

const max_size = 64

pub const characters = ascii_set_where(c => c.is_letter() or c.is_digit() or c is '-' | '_' | '.')

pub fn is_name(text: Str) -> Bool {
  1 <= text.size <= max_size and text.bytes.all(byte => characters.has(byte))
}

expect is_name("archive-1") and is_name("x".repeat(64))
expect not is_name(each("", "a b", "a,b", "é", "x".repeat(65)))
