// Why a client is turned away. It's sent `ERR` and the word, and then its connection is closed.
pub table Refusal | word: Str {
  bad_command     | "bad-command"  // it's malformed, too large, or not allowed at this point
  denied          | "denied"       // the token is missing or wrong, or doesn't allow this
  try_later       | "try-later"    // the address has sent too many wrong tokens
  bad_rule        | "bad-rule"
  no_buffer       | "no-buffer"  // a deposit could never be played with `--buffer 0`
  stream_taken    | "stream-taken"
  no_stream       | "no-stream"
  other_playing   | "other-playing"  // the id isn't that of the playing on air
  not_in_rule     | "not-in-rule"
  name_taken      | "name-taken"
  bad_offset      | "bad-offset"  // the stream hasn't been played, or sent to this reader, that far
  too_much_credit | "too-much-credit"
  overrun         | "overrun"  // the publisher sent past its window
  full            | "full"
  stopping        | "stopping"
}
