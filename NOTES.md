# Notes

## Open questions
- **Does credit alone make a reader one that keeps up?** A reader could grant a gigabyte and then stop reading. The broker would have to store without limit, or drop bytes that it had counted as delivered. So credit counts only while the reader's connection is also taking what it's sent.
- **How far does a reader skip?** To the live edge, so that it gets a few long gaps and not many short ones.
- **What if a reader that the rule needs goes away?** The stream waits for it, with no time limit. The rule is never relaxed.

## What must always hold
1. The stream advances only as far as a group that satisfies the rule has granted credit.
2. Nobody else holds it up: once such a group can take more, the stream advances.
3. No reader is sent more bytes than it allowed.
4. Each reader's received ranges and reported gaps cover the stream exactly, with no overlap.
5. What a reader receives is what the publisher sent at that offset.
6. A reader that keeps up misses nothing. It skips only when its buffer overflows.
7. When the publisher asks who is holding things up, the answer is exactly what the stream is waiting for.
