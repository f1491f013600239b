// Why a client is turned away. It's sent `ERR` and the word, and then its connection is closed.
pub table Refusal | word: Str {
  bad_command     | "bad-command"
  denied          | "denied"
  try_later       | "try-later"
  bad_rule        | "bad-rule"
  stream_taken    | "stream-taken"
  no_stream       | "no-stream"
  not_in_rule     | "not-in-rule"
  name_taken      | "name-taken"
  bad_offset      | "bad-offset"
  too_much_credit | "too-much-credit"
  overrun         | "overrun"
  full            | "full"
  stopping        | "stopping"
}
