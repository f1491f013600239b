# Reviews

## 2027-01-09, at a80fe08

### What I tried
All of it was against the built server, over loopback.

- About 2,900 random sessions against a separate model written from README.md and NOTES.md, with buffers of 0 to 20 bytes. They had nested rules, deposits, `SKIP`, `WHO`, resets and resumes. None differed.
- A deposit of 200 MiB to four archives that crash and skip at once. The needed one had every byte, and so did two of the other three.
- Odd lines and rules, commands inside a `SEND`, tokens with look-alike names, few files, little memory, a shutdown and a restart.
- Clients that flood `SKIP`, `WHO`, `STORED` or `SEND 0`, bursts at `--buffer 65536`, and deposits of 2 GiB at the largest buffer.
- In real time, pauses of 75 s, a `SEND` that takes 80 s, and readers that grant credit back in small pieces. The last found both bugs.

### Bugs

**1. A reader that grants credit back as it reads can send `SKIP`, and still get its whole buffer of old audio.**

- *Input:* With the default buffer, `PUBLISH s east`, east keeps up, and 1 MiB is played. A listener sends `LISTEN s` and `CREDIT 1048576`. It reads 4,096 bytes each millisecond, and sends `CREDIT 4096` after each piece. Once it has read 200,704 bytes, it sends `SKIP`, and carries on reading and granting.
- *Right answer:* What was on its way, and then a `GAP` up to 1048576. NOTES.md limits that to what the broker has begun to write and 64 KiB more, and excepts only a reader that has stopped reading. The ticket's purpose is that a reader needn't "first take up to a whole buffer of old audio". The same listener, if it doesn't grant back, gets 258,048 more bytes, which were on their way, and then `GAP 458752 589824`.
- *What it did:* It sent all of the other 847,872 bytes as `DATA`, and no `GAP`. With a buffer, a stream and a first grant of 16 MiB, and the `SKIP` at 1 MiB, it sent all of the other 15 MiB, and no `GAP`. A first grant of only 65,536 skips promptly.
- *In short:* On that 1 MiB stream, send `LISTEN s`, `CREDIT 1048576`, 16 lines of `CREDIT 0` and `SKIP` in one write. All 1,048,576 bytes arrive. Without the 16 lines, 131,072 do.

**2. A reader with a very large grant that also grants back in small pieces freezes the stream for 60 s, and is then dropped.** It's rarer, since it takes hundreds of MiB of credit.

- *Input:* With the default buffer, `PUBLISH s east`, and send 1 GiB as fast as the window allows. East sends `CREDIT 1099511627776`. It's a plain blocking client that sleeps 1 ms for each `DATA`, and sends `CREDIT 1024` after each 1,024 bytes that it reads.
- *Right answer:* The stream plays to its `END`. Every line is valid, and east reads tens of MB a second. README.md warns only of readers under about 6 KB a second.
- *What it did:* It stopped at 360 MB in one run, and 508 MB in another. About 4 MB of east's lines were unread, so east was waiting to write, and so was the broker. After 60 s the broker reset east as stalled. With pieces of 4,096 bytes, 4 GiB got through.

### For the owner to decide
README.md or NOTES.md names each of these. I saw each, and each could hurt a user. The buffer is 8 unless one is given.

1. **A paused listener may be dropped before it can `SKIP`.** With the default buffer, one that had granted 512 KiB and paused for 75 s was reset, with no `ERR`, `GAP` or `END`. One that had granted 256 KiB was fine. Pausing is the ticket's first use for `SKIP`.
2. **A deposit's named reader doesn't reach the live edge** (NOTES.md, question 1). With 8 bytes played and 2 safe, its `SKIP` gets `GAP 0 2`. If the rule needs it and it has given no receipt, `SKIP` does nothing.
3. **A needed reader that skips can lose bytes that it didn't skip** (question 2). After `GAP 0 6` and `DATA 6 8`, it crashed, joined again from 0, and got `GAP 0 14`.
4. **One machine can pass for two.** `DEPOSIT v 2 of (any of (a, b), any of (b, a))` got `SAFE` and `END` on a's receipt alone.
5. **A receipt can't be taken back.** With `all of (east, west)`, east stored 4 bytes, and then joined again from 0, as it would after losing its disk. West's receipt still brought `END 4`.
6. **"Any two of three" may leave nobody with a whole copy.** When the pairs took turns, all three had a gap, and the publisher got `END`.
7. **After a `PUBLISH`, a needed reader can miss the end for good.** The publisher got `END` and left before east had read anything. East crashed, and got `ERR no-stream`.
8. **Without `TOKENS`, a stranger can give an archive's receipts,** and so have the publisher told that an interview is stored.
9. **A small buffer skips a reader that keeps up.** A listener with ample credit missed half of a burst of 256 KiB.
10. **Only a deposit's named reader may send an overlong line after its `END`.** NOTES.md can be read as allowing it to any reader. With the default buffer, a plain stream's reader that sent 5,000 bytes in a line, and a `CREDIT` 4 s later, was reset with 84,464 bytes and its `END` unread.
