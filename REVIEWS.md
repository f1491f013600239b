# Reviews

## 2027-01-09, at a80fe08

### What I tried
All of it was against the built server, over loopback.

- About 2,900 random sessions against a separate model written from README.md and NOTES.md, with buffers of 0 to 20 bytes. They had nested rules, deposits, `SKIP`, `WHO`, resets and resumes. None differed.
- A deposit of 200 MiB to four archives that crash and skip at once. The needed one had every byte, and so did two of the other three.
- Odd lines and rules, commands inside a `SEND`, tokens with look-alike names, few files, little memory, a shutdown and a restart.
- Clients that flood `SKIP`, `WHO`, `STORED` or `SEND 0`, bursts at `--buffer 65536`, and deposits of 2 GiB at the largest buffer.
- In real time, pauses of 75 s, a `SEND` that takes 80 s, and readers that grant credit back in small pieces. The last found both bugs.

### Bugs

**1. A reader that grants credit back as it reads can send `SKIP`, and still get its whole buffer of old audio.**

- *Input:* With the default buffer, `PUBLISH s east`, east keeps up, and 1 MiB is played. A listener sends `LISTEN s` and `CREDIT 1048576`. It reads 4,096 bytes each millisecond, and sends `CREDIT 4096` after each piece. Once it has read 200,704 bytes, it sends `SKIP`, and carries on reading and granting.
- *Right answer:* What was on its way, and then a `GAP` up to 1048576. NOTES.md limits that to what the broker has begun to write and 64 KiB more, and excepts only a reader that has stopped reading. The ticket's purpose is that a reader needn't "first take up to a whole buffer of old audio". The same listener, if it doesn't grant back, gets 258,048 more bytes, which were on their way, and then `GAP 458752 589824`.
- *What it did:* It sent all of the other 847,872 bytes as `DATA`, and no `GAP`. With a buffer, a stream and a first grant of 16 MiB, and the `SKIP` at 1 MiB, it sent all of the other 15 MiB, and no `GAP`. A first grant of only 65,536 skips promptly.
- *In short:* On that 1 MiB stream, send `LISTEN s`, `CREDIT 1048576`, 16 lines of `CREDIT 0` and `SKIP` in one write. All 1,048,576 bytes arrive. Without the 16 lines, 131,072 do.

**2. A reader with a very large grant that also grants back in small pieces freezes the stream for 60 s, and is then dropped.** It's rarer, since it takes hundreds of MiB of credit.

- *Input:* With the default buffer, `PUBLISH s east`, and send 1 GiB as fast as the window allows. East sends `CREDIT 1099511627776`. It's a plain blocking client that sleeps 1 ms for each `DATA`, and sends `CREDIT 1024` after each 1,024 bytes that it reads.
- *Right answer:* The stream plays to its `END`. Every line is valid, and east reads tens of MB a second. README.md warns only of readers under about 6 KB a second.
- *What it did:* It stopped at 360 MB in one run, and 508 MB in another. About 4 MB of east's lines were unread, so east was waiting to write, and so was the broker. After 60 s the broker reset east as stalled. With pieces of 4,096 bytes, 4 GiB got through.

### For the owner to decide
README.md or NOTES.md names each of these. I saw each, and each could hurt a user. The buffer is 8 unless one is given.

1. **A paused listener may be dropped before it can `SKIP`.** With the default buffer, one that had granted 512 KiB and paused for 75 s was reset, with no `ERR`, `GAP` or `END`. One that had granted 256 KiB was fine. Pausing is the ticket's first use for `SKIP`.
2. **A deposit's named reader doesn't reach the live edge** (NOTES.md, question 1). With 8 bytes played and 2 safe, its `SKIP` gets `GAP 0 2`. If the rule needs it and it has given no receipt, `SKIP` does nothing.
3. **A needed reader that skips can lose bytes that it didn't skip** (question 2). After `GAP 0 6` and `DATA 6 8`, it crashed, joined again from 0, and got `GAP 0 14`.
4. **One machine can pass for two.** `DEPOSIT v 2 of (any of (a, b), any of (b, a))` got `SAFE` and `END` on a's receipt alone.
5. **A receipt can't be taken back.** With `all of (east, west)`, east stored 4 bytes, and then joined again from 0, as it would after losing its disk. West's receipt still brought `END 4`.
6. **"Any two of three" may leave nobody with a whole copy.** When the pairs took turns, all three had a gap, and the publisher got `END`.
7. **After a `PUBLISH`, a needed reader can miss the end for good.** The publisher got `END` and left before east had read anything. East crashed, and got `ERR no-stream`.
8. **Without `TOKENS`, a stranger can give an archive's receipts,** and so have the publisher told that an interview is stored.
9. **A small buffer skips a reader that keeps up.** A listener with ample credit missed half of a burst of 256 KiB.
10. **Only a deposit's named reader may send an overlong line after its `END`.** NOTES.md can be read as allowing it to any reader. With the default buffer, a plain stream's reader that sent 5,000 bytes in a line, and a `CREDIT` 4 s later, was reset with 84,464 bytes and its `END` unread.

## 2027-01-09, a second review, at d582cef

### What I tried
All of it was against the built server, over loopback. The code hasn't changed since the review above, so its two bugs are still open.

- A busy broker, with up to 1,000 listeners or 10 other streams, and readers that grant in pieces of many sizes. This found bug 3. A newcomer on another stream still got its first bytes within 0.1 s.
- Bursts with buffers of 64 to 192 KiB, released by several readers at once. This found bug 4.
- 150 shutdowns while clients were reading or paused. Some readers got no last line, or part of a `DATA`, but none got a wrong byte or a false `END`.
- In real time, lines split across writes and behind a backlog, a needed reader paused for 400 s, a receipt 100 s after `END`, and the server suspended for up to 70 s. All held, except that the first of 13 suspensions ended both connections with no `CUT`. I couldn't repeat that, and it may have been my harness.
- Tokens and content that resemble HTTP or TLS, readers named `of` or `all`, a second server on the same port, and 16,000 deposits whose clients reset in any order. Memory stayed level.

### Bugs
They're numbered on from the review above. Both break NOTES.md's rule 6: "A reader that keeps up misses nothing, unless `--buffer` is under 64 KiB."

**3. On a busy broker, a reader that keeps up loses half of the stream or more, if it sends more than one line for each `DATA`.** It happens with the default buffer, and to an archive that follows README.md.

- *Input:* `PUBLISH s east`. East and 30 listeners each send `CREDIT 1099511627776`, and read at once. One more listener does the same, and also sends `CREDIT 16384` after each 16,384 bytes that it reads. Send 64 MiB, in `SEND`s of 65,536, as fast as the window allows.
- *Right answer:* That listener gets every byte, as the other 30 do. It has credit for the whole stream before it starts. It was idle about 95% of the time, and never had 1 MB unread, with `SO_RCVBUF` at 4 MiB. If it sends no more lines after its first grant, it misses nothing.
- *What it did:* 32,309,248 of its 67,108,864 bytes were `GAP`s, in every run, with 30 other listeners or 100. In all of those runs, just one of the others got a gap, of 1 MB.
- *With an ordinary grant* of 1,048,576 at first, it lost 84% of the stream. With pieces of 4,096 bytes, it lost 95%. With pieces of 65,536, it lost nothing. With pieces of 16,384 and no other listener, it lost the same 84% while ten other streams played as fast as they'd go.
- *In a deposit:* `DEPOSIT s any of (east, west)`, with 60 listeners and the same 64 MiB. All grant 2^40, and both archives send `STORED` for each quarter of a buffer, as README.md advises. West also grants each `DATA` back in one line. West got 31,981,568 bytes as `GAP`s, in both runs, though it was idle 98% of the time. Without those grants, it got a whole copy.
- *Where it didn't happen:* With just east and that listener on the server, or with a publisher slow enough to leave the broker idle, such as 10 MB a second to 100 listeners, or 176 KB a second to 1,000.

**4. With a buffer of 64 KiB up to 128 KiB, one burst skips a listener that has ample credit and is reading.** README.md and NOTES.md warn of that only below 64 KiB.

- *Input:* With `--buffer 65536`, `PUBLISH s any of (a, b)`. Both join, and grant nothing yet. A listener sends `LISTEN s` and `CREDIT 1000000000`, and its socket can hold the whole stream. Send 262,144 bytes, in four `SEND`s, and `END`. After 10 ms, a and b each send `CREDIT 1000000`, one right after the other.
- *Right answer:* The listener gets all 262,144 bytes, as it does when the rule is a single reader.
- *What it did:* The listener got a `GAP` in 20 of 40 runs, and in 29 of 40 with `--buffer 131071`. With `any of (a, b, c, d)`, one run gave `DATA 0 65536`, `GAP 65536 131072` and `DATA 196608 65536`. It also happens under a single reader, if the listener sends a few `CREDIT` lines just then. I didn't see it with a buffer of 131,072 or 196,608.

### For the owner to decide
README.md or NOTES.md names or allows each of these. I saw each, and each could hurt a user.

11. **After a `PUBLISH`, a needed archive with a large grant loses bytes when its connection breaks** (rule 8). With the default buffer, east granted 100 GB, read 4 MiB, and was reset. It resumed from there, and got `GAP 4194304 2228224`. README.md's "as much credit as it likes" is only for deposits, and it gives the limit for other streams only under "What's proved".
12. **A transcriber that hangs can keep every new interview out** (rule 14). With `STET_MEMORY=64M`, cy joined each stream, granted nothing and stayed connected, though the rule didn't need it. After 11 finished interviews, `PUBLISH` got `ERR full`.
13. **A guest's token is enough to keep an archive out** (rule 13 covers only listeners that have joined). With `STET_MEMORY=64M`, 70 connections each sent `AUTH` and nothing more. East got `ERR full`, and again 8 s later. Strangers with no token didn't keep it out.
14. **A server with room for no stream starts with no warning.** With `STET_MEMORY=1G` and `--buffer 1073741824`, or 64M and 16777216, it says that it's listening, and its first `PUBLISH` gets `ERR full`.
15. **64 KiB of credit isn't always little enough for a paused reader,** though README.md advises it, since headers take room too. With `SEND`s of 1 or 2 bytes, a needed reader that had granted 65,536 and paused for 80 s was reset. With 4 bytes or more, it was fine.
