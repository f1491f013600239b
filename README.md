# Paced by Those Who Matter

This is a TCP broker that plays a stream once to many readers, at the pace of those who matter. An oral history project uses it to play each interview to its archives, its transcribers and any casual listeners.

The publisher gives a *rule* that says who must keep up, such as `all of (east, west, 2 of (ann, bob, cy))`. Each reader grants *credit* for the bytes that it can take, and the stream advances only as far as some group that satisfies the rule has allowed. Anyone else who falls too far behind skips ahead, and is told exactly what they missed. A stream can also be a [deposit](#deposits), whose readers give receipts, so that the publisher knows when it's stored.

## Running it

Build the server, and start it:

```bash
stet build
tmp/main --listen 127.0.0.1:7000 --buffer 8
```

`--buffer` is how many bytes a reader may lag before it skips. It's tiny here so that you can see a gap. For real use, leave it out to get 1 MiB, or give up to 1 GiB. Ctrl-C stops the server. It exits with 2 for a bad option, and with 1 if it can't listen.

In another terminal, run this in bash. It plays 19 bytes to the archive east, and to a listener that has room for only two.

```bash
exec 3<>/dev/tcp/127.0.0.1/7000 4<>/dev/tcp/127.0.0.1/7000 5<>/dev/tcp/127.0.0.1/7000
say() { printf "$2" >&$1; sleep 0.2; }

say 3 'PUBLISH interview any of (east, west)\n'
say 5 'LISTEN interview\nCREDIT 2\n'
say 4 'READ interview east\nCREDIT 6\n'
say 3 'SEND 19\nI\nwas\nborn in 1931\nEND\n'
say 3 'WHO\n'
say 4 'CREDIT 100\n'

paste <(timeout 1 cat <&3) <(cat <&4) <(cat <&5) | expand -t 30,72
exec 3>&- 4>&- 5>&-
```

It prints what the publisher, the archive and the listener were each sent, though the id will differ:

```
OK 262144                     OK f66b66e0-1f5e-455e-8659-ebfff4d5228b   OK f66b66e0-1f5e-455e-8659-ebfff4d5228b
PLAYED 6                      DATA 0 6                                  DATA 0 2
HELD 2 any of (east, west)    I                                         I
east no-credit                was                                       GAP 2 17
west absent                   DATA 6 13                                 END 19
PLAYED 19                     born in 1931
END 19                        END 19
```

The stream stopped where east's first grant ran out, and `WHO` told the publisher why. It never waited for the listener, which was told of the 17 bytes that it missed.

## What's proved, and what's only tested

Stet's compiler proves these promises for every rule and every order of events.

- **The stream waits for those who matter.** It advances only over bytes that every reader of some satisfying group has granted credit for.
- **It waits for nobody else.** While its publisher is connected, it advances whenever a satisfying group can take more, unless it's a deposit that's waiting for receipts. The broker may first have to begin a write to another reader, but it never waits for that reader. That it begins that write soon is only tested.
- **No reader is sent more bytes than it allowed.**
- **A reader knows exactly what it has.** Each range of bytes or gap starts where the last one ended, and the bytes are the ones that the publisher sent there. A reader is told that the stream is over only once they've covered all that was played.
- **The broker knows who is holding things up.** What it works out for `WHO` is exactly what's left of the rule to satisfy. The text of its answer, and that each cause matches what the reader has really done, are only tested.
- **A deposit's bytes are kept until they're safe.** A byte is safe only when the broker has begun to send it to every reader of some satisfying group, and each has given a receipt for it. A receipt is taken at its word. While the publisher is connected, the broker still has every byte that isn't. That the publisher's `SAFE` and `END` lines report this rightly is only tested.
- **With tokens, nobody can stand in for anyone else.** Only `publisher` publishes or deposits, and a reader joins only under its token's name. That setting `TOKENS` turns this on is only tested.

The proofs are in parts. Some are about the broker's record of a stream, and others about the code that serves a connection, and no single claim joins them. It's only tested that each valid command reaches that record, that no other code spends or grants a reader's credit, and that a connection isn't ended early. The proofs also take Stet's libraries on trust, for sending bytes, checking tokens and making ids. To see every claim, run `stet prove --list-claims`.

The tests use a simulated network, simple models, and the built server playing up to 256 MiB. These are the main things that are **only tested**:

- Rules and most commands are read rightly, refusals come in the right order, and the publisher is sent the right lines.
- A reader that keeps up misses nothing on a busy broker, and a flood of lines doesn't hold a stream up.
- One satisfying group can take a deposit all the way to its end, even if its readers crash and resume.
- A full server has the memory for everyone that it let in, and a silent client makes way for a newcomer.
- The timeouts, the limits on lines and numbers, and shutting down work as described.

Two things are checked as the server runs: a rule nests at most 32 deep, and a connection that finds its stream gone ends without harming the others.

`ERR try-later` is neither proved nor tested, since it needs a client with a public address. Two things were only measured by hand: that a full server has the memory for receipts under the longest rules, and that a reader that falls behind a stream at full speed gains on it again.

## How much credit to grant

A reader's credit is *out* from when it's granted until the reader has taken the bytes that it was for. Only the stream's bytes spend it, and it lapses when the connection ends. Most readers make one first grant, and then grant back what they take. How large the first should be depends on the reader.

| The reader | Credit to have out | Why |
|-|-|-|
| The rule needs it, after a `PUBLISH`. | At most `--buffer`, counting the bytes that it hasn't yet safely stored. | With more, it may get a gap when it resumes after a broken connection. |
| It's a deposit's named reader. | As much as it likes. | The broker keeps every byte that isn't safe, however much credit was out. |
| The rule can do without it, but it wants no gaps. | 1 MiB, if the stream is played as fast as it can go. | The stream doesn't wait for its grants while they're on their way. |
| It may pause, or takes under about 6 KB a second. | At most 64 KiB, even if another row allows more. | If it's sent more than its connection can hold, it may be disconnected as stalled. |

A reader *keeps up* if it has credit out and its connection takes what it's sent. It then misses nothing, so long as `--buffer` is at least 64 KiB, and its grants and receipts each cover at least 64 bytes or a whole `DATA`. Otherwise it may get gaps, unless the rule needs it.

## Known limits

- **After a `PUBLISH`, resuming can lose bytes.** A needed reader is sure to resume with no loss only if it has at most `--buffer` of credit out, and the publisher is still connected. If that isn't enough, use a deposit.
- **A reader that stops reading for 60 s may be disconnected.** That happened with 512 KiB of credit out, and with 64 KiB when the `SEND`s were of 1 or 2 bytes.
- **A receipt can't be taken back,** even by an archive that has lost its disk. Without `TOKENS`, anyone can give an archive's receipts.
- **A server whose memory holds no stream still starts,** and answers `ERR full` to every publisher. That happens with `STET_MEMORY=64M` and `--buffer 16777216`, for example.
- **Only a reader that the rule can't do without is sure of a whole copy.** The satisfying group may change from byte to byte, so with any two of three, all three may have gaps.
- **Nothing is saved,** so a restart ends every stream.
- **Listeners can slow every stream,** since the broker uses one core. Ten that granted back 64 bytes at a time cut a stream to about 60 MB a second.
- **Grants of single bytes sometimes cost more than that.** Beside an archive with 64 KiB or more of credit out, up to 30 listeners that granted by the byte cost it about what those that granted 64 bytes did. They cost two or three times as much when it had only 1 to 4 KiB out, up to five times when there were a hundred of them, and six times when it granted by the byte itself.

## The protocol

Messages are lines. A client's may have up to 4,096 bytes, and end in LF or CR LF. `SEND` and `DATA` are followed by exactly that many raw bytes. Offsets count bytes from the start of the stream. A name is 1 to 64 letters, digits, `-`, `_` or `.`.

A client needn't wait for a reply before it sends its next line, and replies come in the order of the lines that they answer. A refusal is `ERR word`, and closes the connection. The words are in src/refusal.stet.

A rule is a reader's name, or `all of (…)`, `any of (…)` or `N of (…)` around other rules, up to 32 deep. A name may be repeated, and one reader then fills every place where it's named. So ann alone satisfies `2 of (ann, any of (ann, bob))`. If a reader that the rule needs is missing, the stream waits for it with no time limit.

| A publisher sends | |
|-|-|
| `PUBLISH stream rule` | Opens the stream. The reply is `OK window`. |
| `DEPOSIT stream rule` | The same, with receipts. |
| `SEND size` | Adds up to 65,536 bytes. The total sent must stay within `window` bytes of the last `PLAYED`, which is how the publisher is slowed. |
| `WHO` | The reply is `FREE`, or `HELD count rule` with what's left of the rule to satisfy. `count` lines follow, each a name and `absent`, `no-credit` or `backed-up` (it isn't reading fast enough, so more credit wouldn't help). |
| `END` | There's no more to send. Stay connected until the broker says `END` too. |

The publisher is sent `PLAYED offset` as the stream advances, and `END size` once all of it has been played.

| A reader sends | |
|-|-|
| `READ stream name [offset [id]]` | Joins under a name from the rule, from the start or from `offset`. The reply is `OK id`. An offset above 0 needs the id. |
| `LISTEN stream [offset [id]]` | The same with no name, so it never affects the pace. The id is always optional. |
| `CREDIT bytes` | Allows that many more bytes of the stream. There's no reply. |
| `SKIP` | Goes to the *live edge*, which is as far as the stream has been played. There's no reply but the `GAP`, if there's anything to skip. |
| `STORED offset` | A receipt, which only a deposit's named readers give. There's no reply. |

| A reader is sent | |
|-|-|
| `DATA offset size` | These are the next bytes of the stream. |
| `GAP offset size` | The next bytes were skipped. |
| `END size` | That was the whole stream. |
| `CUT size` | That was all that was played, because the publisher left early. |

**Joining and resuming.** A reader can join only while the publisher is connected, and at an offset that has been played. Each accepted `PUBLISH` or `DEPOSIT` is a *playing*, with an id in the form of a name that no other has, even across a restart. To resume, a reader gives back the id from its `OK`. If the stream has been published again since, it gets `ERR other-playing`.

**Skipping.** A reader that's more than a buffer behind, even as it joins, skips to the live edge. Any reader may also send `SKIP`, even one that the rule needs. What was already on its way still arrives, the rest is a `GAP`, and unspent credit is kept. A reader can still join again from before the gap, but one that the rule needs should resume from past it, since the stream may by then be more than a buffer beyond its start.

**Room.** Listeners may hold at most half of the server's connections, rounded down, and past that a `LISTEN` gets `ERR full`. Each counts until its connection ends, even after `END` or `CUT`. On a full server, a newcomer can replace a client that has been silent for 5 s and isn't yet on a stream.

When a new stream lacks only memory, the broker gives up a stream whose publisher has left and that only listeners still hold, beginning with the one whose publisher left first. Each of its listeners gets what was already on its way, the rest as a gap, and then `END` or `CUT`.

## Deposits

After a `PUBLISH`, the publisher's `END` says only that the stream was played. After a `DEPOSIT`, it says that the stream is stored, and the source may be let go. Try this on the same server:

```bash
exec 3<>/dev/tcp/127.0.0.1/7000 4<>/dev/tcp/127.0.0.1/7000
say() { printf "$2" >&$1; sleep 0.2; }

say 3 'DEPOSIT keepsake any of (east, west)\n'
say 4 'READ keepsake east\nCREDIT 100\n'
say 3 'SEND 13\nI was a\nchildEND\n'
say 3 'WHO\n'
say 4 'STORED 8\n'
say 4 'STORED 13\n'

paste <(timeout 1 cat <&3) <(cat <&4) | expand -t 30
exec 3>&- 4>&-
```

```
OK 262144                     OK 5d0c1e9a-83b7-4f26-a1c4-7e52b9d03f68 8
PLAYED 8                      DATA 0 8
HELD 2 any of (east, west)    I was a
east no-receipt               DATA 8 5
west absent                   childEND 13
PLAYED 13
SAFE 8
SAFE 13
END 13
```

- `READ` is answered `OK id buffer`, with the `--buffer` size. With `--buffer 0`, a deposit gets `ERR no-buffer`.
- `STORED offset` says that the reader has safely stored all that it was sent before that offset. One that's past where this connection's `DATA` and `GAP` have reached gets `ERR bad-offset`. A name's receipt is its highest, and outlasts its connection.
- The *safe offset* is the highest that the receipts of some satisfying group have all reached. The publisher is sent `SAFE offset` as it grows, never past the last `PLAYED`, and `END size` only once all is played and safe.
- A deposit is never played more than a buffer past the safe offset, and waits there for receipts with no time limit.
- While the publisher is connected, a named reader skips no further than the safe offset, even if it sends `SKIP`. So its gaps are only over bytes that are already safe. It can't join from past both that offset and the furthest that its name was sent.
- While a deposit is a full buffer past the safe offset, or is all played but not all safe, `WHO` is about the first byte that isn't safe. It leaves out the names whose receipts cover that byte, and calls a connected reader that's past it `no-receipt`.

**An archive should:**

1. Keep the id from its `OK`, and [grant credit](#how-much-credit-to-grant).
2. Send `STORED` only for what would survive a crash, such as after an fsync. Do that at least once for each buffer of the stream, or the deposit waits. Every quarter of a buffer keeps it moving.
3. On `END`, store the rest, send `STORED size`, and then close. The broker has closed its own side by then, but still reads receipts, so don't let the end of input close the socket.
4. After a crash, throw away whatever wasn't safely stored, and send `READ stream name offset id` with the offset that it has stored up to. Try again on `ERR name-taken`, since the old connection may not have ended yet.
5. Follow that with `STORED offset` and new credit. Joining isn't a receipt, and the last one may have been lost.

## Signing in

By default, anyone who can connect may publish, listen, or take any name. To stop that, set `TOKENS=publisher:TOKEN,east:TOKEN,guest:TOKEN`, with a different random token of 16 bytes or more for each. A client then begins with `AUTH token`, and gets `OK`. Only `publisher` may publish or deposit, a reader may use only its token's name, and any token may listen. The connection isn't encrypted. If `TOKENS` is set but empty or malformed, the server doesn't start.

No token has a quota, so a hostile guest can still crowd a server. It can slow every stream, and hold every listener's place for as long as it likes. It can also keep archives and publishers from connecting, by signing in on new connections faster than the old ones fall silent for 5 s. So give guests' tokens only to people you trust, and to withdraw one, restart the server without it.

## For programmers

NOTES.md has the rules that must always hold, and the finer points of the protocol. `stet prove` checks the proofs, and `stet test --scripts` runs the tests. In src/:

- **stream.stet** paces one stream, with a deposit's methods in **stream_deposit.stet** and the answer to `WHO` in **stream_holdup.stet**. Its rule is in **rule.stet**, its bytes in **tape.stet**, each reader's account in **reader.stet**, and the safe offset in **receipts.stet**. None of these does any input or output.
- **broker.stet** holds the streams, and wakes their connections. **audience.stet** counts the listeners, and **memory.stet** works out how many streams fit.
- **talk.stet** begins and ends each connection, **access.stet** signs it in, and **publishing.stet** serves a publisher. **protocol.stet** and **rule_text.stet** read and write the messages.
- **reading.stet** seats a reader. **delivering.stet** sends it the stream through **writing.stet**, **obeying.stet** does what its lines say, and **turns.stet** decides how many are read at a time. **closing.stet** reads what comes after its ending.
- **transcript.stet** reads the wire as a client would. Only proofs use it.
- **scenes/** tests the whole server on a simulated network. Outside src/, **test/run.stet** checks the built server with real sockets and sizes.
