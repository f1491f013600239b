// Why a client is turned away. It's sent `ERR` and the word, and then its connection is closed.
pub table Refusal | word: Str {
  bad_command     | "bad-command"
  bad_rule        | "bad-rule"
  stream_taken    | "stream-taken"
  full            | "full"
  stopping        | "stopping"
}
