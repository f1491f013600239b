# Notes

## Open questions
1. **Should a receipt of exactly 4,096 bytes and CR LF count once its connection has broken?** A line's CR doesn't count toward its 4,096 bytes, except in the receipts that the broker finds unread after a reset or a stall. So that one line is ignored there, though it counts anywhere else. It looks like a slip, but it's kept, since mending it would change an answer.

## What must always hold
1. The stream advances only as far as a group that satisfies the rule has granted credit. Once such a group can take more, it advances, unless it's a deposit that's a full buffer past its safe offset. It may wait for the broker to begin a write to another reader, but never for that reader.
2. No reader is sent more bytes than it allowed.
3. Each reader's received ranges and reported gaps cover the stream exactly, with no overlap, however often it skips, and even if its stream is given up. What it receives is what the publisher sent at that offset, with nothing added, and if it gave an id, only of that playing.
4. A reader skips only when its buffer overflows, when it sends `SKIP`, or when it's a listener whose stream is given up. With a `--buffer` of 64 KiB or more, one that keeps up misses nothing, however busy the broker is, so long as its grants and receipts each cover at least 64 bytes or a whole `DATA`.
5. `SKIP` grants no credit, and passes over nothing that hasn't been played.
6. When the publisher asks who is holding things up, the answer is exactly what the stream is waiting for. If a deposit is waiting for receipts, that's the receipts for its first byte that isn't safe.
7. While the publisher is connected, a reader that the rule can't do without resumes with no loss, if it never has more credit out than `--buffer`. Credit is out until the reader has safely stored the bytes that it was for. So are the bytes of a gap that it asked for, until it would resume from past them.
8. A byte of a deposit is called safe only when every reader of some satisfying group was sent it and has given a receipt for it. The publisher gets `END` only once every byte is safe.
9. While a deposit's publisher is connected, any named reader can still get every byte that isn't safe, however much credit was out, and even if it sends `SKIP`. Credit and receipts from one satisfying group are enough to finish the deposit, whatever the others did.
10. Only its own publisher's leaving cuts a stream. So the broker lets in no more clients than it has memory for, even if they all stop reading.
11. A stream is dropped once its publisher has left, and each of its readers has left or been sent its `END` or `CUT`. Before that, it's given up only for a new stream that opens and lacked room, and never while it's on air or a named reader is still on it.
12. Listeners that have joined never keep a publisher or a named reader from its half of the connections, or a new stream from memory. A client that isn't on a stream, and has been silent for 5 s, keeps nobody out, even if it has signed in. Nobody who has opened or joined one is dropped for a newcomer.
13. With `TOKENS`, only the publisher's token publishes or deposits, and no token reads under another's name, not even the publisher's.
14. Replies come in the order of the lines that they answer, whether or not the client waits for each. A reader's lines count once each and in order, however many it sends, and never freeze a stream that it's reading. Those that it sent earlier never make its `SKIP` useless, except that old audio waits only 1 s behind a flood.
15. Listeners can't slow a stream further by granting in ever smaller pieces. No reader costs the others much more than one that grants 64 bytes at a time, apart from the known limit in README.md.

## Other rules

### Credit and skipping
- Credit counts only while the reader's connection is also taking what it's sent, 64 KiB at a time.
- A `SKIP` takes effect when the broker reads it, which it does even while it waits to write. What's on its way then is what the broker has begun to write, and up to 64 KiB more that the reader had credit for.
- Once a deposit's publisher has left, a named reader's `SKIP` goes to the live edge.
- Lines that have arrived together are obeyed before the next `DATA`, so their grants may be answered by one. What earlier lines paid for, up to 64 KiB, is sent before a later one is refused.
- A reader may send 65,536 lines, and one more for each 64 bytes of a delivery or what's left of it, saving up at most 2^20. A deposit's named reader gets two for each. Past that it's flooding, and until none is waiting, each turn reads what it has earned, or 256 if that's more. A flood is read more slowly while others are moving its stream, though still at a few million lines a second on a broker with little else to do.

### Rules, `WHO` and receipts
- A group can't have the same part twice. If a name is repeated in other ways, `WHO` may list a reader that a simpler form of the rule would leave out, or answer `any of (ann, ann)`.
- Unless a deposit is waiting for receipts, `WHO` is about the next byte, even if that hasn't been sent, so it also shows who is missing before a stream starts.
- A byte counts as sent to a reader once the broker begins to write it. That's what limits a receipt or a resume, and what tells `no-receipt` from `backed-up`.
- A receipt that has reached the broker counts even if its connection is then reset or stalls, so long as the system keeps unread input, as Linux does.

### Leaving and ending
- A name has one connection at a time. A second is refused until the first ends, which takes a few minutes if its machine has vanished.
- Closing either direction of a connection is leaving. If the publisher leaves or is refused before the stream has been played to its end, the rest is dropped, and readers get `CUT`. A deposit that was all played ends with `END` for its readers, even if it never became safe.
- A stream's name is free once its publisher has left. Its readers can still finish, unless it's given up. A named reader is on it until its `END` or `CUT` is written, or it leaves.
- After a reader's `END` or `CUT`, the broker closes its own side, and waits for the reader to close. A deposit's named reader keeps its name and may give receipts until then. Any other line is ignored there, and so is a receipt past the end.
- Only a deposit's named reader has an overlong line ignored after its ending. From any other reader, such a line ends the connection, which may lose what it hasn't yet read.
- A client that has opened or joined a stream may be silent for any time between commands. One that stalls for 60 s before that, within a command, or with more output unread than its connection can hold is disconnected. TCP reports reading in steps of up to about 360 KB, so a very slow reader can look stalled.
- At a shutdown, clients get `ERR stopping`, or `CUT` if their publisher was disconnected first.

### Refusals and limits
- `ERR full` means that there are 1,000 publishers, or no room for another stream or connection. A stream reserves twice `--buffer` plus 256 KiB. Streams get about 45% of the memory limit (`STET_MEMORY`, or else the machine's), and there's room for one connection in each MiB of it. Both numbers are fixed at the start.
- For a publisher, `bad-rule` and `denied` come first, and then `no-buffer`, `stream-taken` and `full`, in that order.
- For a reader, `other-playing` comes after `denied` and `no-stream`, and ahead of `not-in-rule`, `name-taken` and `bad-offset`. Ids are compared exactly, so a malformed one gets it too. A `LISTEN` gets `full` only if it would otherwise get in.
- A listener that's refused after joining stops counting once its deliveries are written. Like any refused client, it then has up to 8 s to close.
- `ERR try-later` is for a public address that has sent many wrong tokens. Local and private addresses are never limited, and nor is a token of 16 bytes or more.
- A number in a command is at most 2^56, and a reader's grants add up to less than 2^63.
