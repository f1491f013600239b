# Paced by Those Who Matter

A TCP broker that plays a stream once to many readers. The publisher says who must keep up, such as `all of (east, west, 2 of (ann, bob, cy))`. Readers grant credit for the bytes that they can take, and the stream advances as far as some group that satisfies the rule allows. Anyone else who falls too far behind skips ahead, and is told exactly what they missed. A stream can also be a *deposit*, whose readers give receipts, so that the publisher knows when it's stored.

## Running it

    stet build
    tmp/main --listen 127.0.0.1:7000

`--buffer BYTES` is how far a reader may lag before it skips, 1 MiB by default. Below 64 KiB, a burst can skip even a reader that's keeping up. Nothing is saved, so a restart ends every stream.

To try it, start it with `--buffer 8`, and run this in bash:

```bash
exec 3<>/dev/tcp/127.0.0.1/7000 4<>/dev/tcp/127.0.0.1/7000 5<>/dev/tcp/127.0.0.1/7000
say() { printf "$2" >&$1; sleep 0.2; }

say 3 'PUBLISH interview any of (east, west)\n'
say 5 'LISTEN interview\nCREDIT 2\n'
say 4 'READ interview east\nCREDIT 6\n'
say 3 'SEND 19\nI\nwas\nborn in 1931\nEND\n'
say 3 'WHO\n'
say 4 'CREDIT 100\n'

paste <(timeout 1 cat <&3) <(cat <&4) <(cat <&5) | expand -t 30,72
```

It prints what the publisher, the archive and the listener were each sent, though the id will differ:

```
OK 262144                     OK f66b66e0-1f5e-455e-8659-ebfff4d5228b   OK f66b66e0-1f5e-455e-8659-ebfff4d5228b
PLAYED 6                      DATA 0 6                                  DATA 0 2
HELD 2 any of (east, west)    I                                         I
east no-credit                was                                       GAP 2 17
west absent                   DATA 6 13                                 END 19
PLAYED 19                     born in 1931
END 19                        END 19
```

## The protocol

Messages are lines, of up to 4,096 bytes from a client. `SEND` and `DATA` are followed by exactly that many raw bytes. Offsets count bytes from the start of the stream. A name is 1 to 64 letters, digits, `-`, `_` or `.`.

A client needn't wait for `OK`, or any other reply, before it sends its next line. Replies come in the order of the lines that they answer.

A rule is a reader's name, or `all of (…)`, `any of (…)` or `N of (…)` around other rules, up to 32 deep. A name may be repeated, and one reader then fills every place where it's named. So ann alone satisfies `2 of (ann, any of (ann, bob))`.

| A publisher sends | |
|-|-|
| `PUBLISH stream rule` | Opens the stream. The reply is `OK window`. |
| `DEPOSIT stream rule` | The same, with receipts (see [Deposits](#deposits)). |
| `SEND size` | Adds up to 65,536 bytes. The total sent must stay within `window` bytes of the last `PLAYED`, which is how the publisher is slowed. |
| `WHO` | The reply is `FREE`, or `HELD count rule` with what's left of the rule to satisfy. `count` lines follow, each a name and `absent`, `no-credit` or `backed-up` (it isn't reading fast enough, so more credit wouldn't help). |
| `END` | There's no more to send. Stay connected until the broker says `END` too. |

The publisher is sent `PLAYED offset` as the stream advances, and `END size` once all of it has been played.

| A reader sends | |
|-|-|
| `READ stream name [offset [id]]` | Joins under a name from the rule, from the start or from `offset`. The reply is `OK id`. An offset above 0 needs the id. |
| `LISTEN stream [offset [id]]` | The same with no name, so it never affects the pace. The id is always optional. |
| `CREDIT bytes` | Allows that many more bytes of the stream. There's no reply. |
| `SKIP` | Goes to the live edge. There's no reply but the `GAP`, if there's anything to skip. |
| `STORED offset` | A receipt, which only a deposit's named readers give. There's no reply. |

| A reader is sent | |
|-|-|
| `DATA offset size` | The next bytes of the stream. |
| `GAP offset size` | The next bytes were skipped. |
| `END size` | That was the whole stream. |
| `CUT size` | That was all that was played, because the publisher left early. |

Each accepted `PUBLISH` or `DEPOSIT` is a *playing*, with an id in the form of a name that no other has, even across a restart. To resume, a reader gives back the id from its `OK`. If the stream has been published again since, it gets `ERR other-playing`.

A refusal is `ERR word`, and closes the connection. The words are in src/refusal.stet.

**Skipping.** Any reader may send `SKIP`, even one that the rule needs. The *live edge* is as far as the stream has been played when the broker reads that line. What was already on its way still arrives, and the rest is a `GAP`, which costs no credit. Unspent credit is kept for the bytes that follow. A reader can still join again from before the gap, but one that the rule needs should resume from past it, since the stream may by then be more than a buffer beyond its start. A deposit's named readers [skip less far](#deposits).

**Room.** Listeners may hold at most half of the server's connections, rounded down, and past that a `LISTEN` gets `ERR full`. Each counts until its connection ends, even after `END` or `CUT`. Publishers and named readers may use any free connection.

A client that hasn't yet opened or joined a stream may be silent for 60 s. But on a full server, a newcomer can take its place after 5 s, even if it has signed in. Nobody who has opened or joined a stream is dropped for a newcomer.

When a new stream lacks only memory, the broker gives up a stream whose publisher has left and that only listeners still hold, beginning with the one whose publisher left first. Each of its listeners gets what was already on its way, the rest as a gap, and then `END` or `CUT`.

**Keeping up.** A reader keeps up if it has credit out, and its connection takes what it's sent. It then misses nothing, so long as its grants and receipts each cover at least 64 bytes, or a whole `DATA`. One that sends more lines than that may get gaps, unless the rule needs it, though each of its lines still counts. The broker reads a reader's lines even while it's waiting to write. The stream doesn't wait for grants that are still on their way, so a reader that grants back as it reads should start with enough to cover that delay. For a stream that's played as fast as it can go, start with 1 MiB.

**Slow readers.** A reader that takes under about 6 KB a second may be disconnected as stalled, if it has granted more than its connection can hold. To stay clear of that, have at most 64 KiB of credit outstanding, and grant more as the bytes are read.

**Signing in.** By default, anyone who can connect may publish, listen, or take any name. To stop that, set `TOKENS=publisher:TOKEN,east:TOKEN,guest:TOKEN`, with a different random token of 16 bytes or more for each. A client then begins with `AUTH token`, and gets `OK`. Only `publisher` may publish or deposit, a reader may use only its token's name, and any token may listen. The connection isn't encrypted. If `TOKENS` is set but empty or malformed, the server doesn't start.

**A hostile guest** can't keep anyone out by signing in and saying nothing, but can still crowd a server:

- It can hold every listener's place for as long as it likes, which keeps other listeners out.
- It can fill the other connections too, by signing in on new ones faster than the old ones fall silent for 5 s. Archives and publishers that aren't yet connected then get `ERR full`.
- It can use up the broker's one core, which slows every stream. Ten listeners that granted back 64 bytes at a time cut a stream to about 60 MB a second. With smaller pieces they cost about the same, apart from the known limit below.

No token has a quota. So give guests' tokens only to people you trust, and to withdraw one, restart the server without it.

**A known limit.** Beside an archive with 64 KiB or more of credit out, up to 30 listeners that granted by the byte cost it about what those that granted 64 bytes did. They cost two or three times as much when it had only 1 to 4 KiB out, up to five times when there were a hundred of them, and six when it granted by the byte itself.

## Deposits

After a `PUBLISH`, `END` says only that the stream was played. After a `DEPOSIT`, it says that the stream is stored, and the source may be let go. On the same server, with `--buffer 8`:

```bash
exec 3<>/dev/tcp/127.0.0.1/7000 4<>/dev/tcp/127.0.0.1/7000
say() { printf "$2" >&$1; sleep 0.2; }

say 3 'DEPOSIT keepsake any of (east, west)\n'
say 4 'READ keepsake east\nCREDIT 100\n'
say 3 'SEND 13\nI was a\nchildEND\n'
say 3 'WHO\n'
say 4 'STORED 8\n'
say 4 'STORED 13\n'

paste <(timeout 1 cat <&3) <(cat <&4) | expand -t 30
```

```
OK 262144                     OK 5d0c1e9a-83b7-4f26-a1c4-7e52b9d03f68 8
PLAYED 8                      DATA 0 8
HELD 2 any of (east, west)    I was a
east no-receipt               DATA 8 5
west absent                   childEND 13
PLAYED 13
SAFE 8
SAFE 13
END 13
```

- `READ` is answered `OK id buffer`, with the `--buffer` size. With `--buffer 0`, a deposit gets `ERR no-buffer`.
- `STORED offset` says that the reader has safely stored all that it was sent before that offset. One that's past where this connection's `DATA` and `GAP` have reached gets `ERR bad-offset`. A name's receipt is its highest, and outlasts its connection.
- The *safe offset* is the highest that the receipts of some satisfying group have all reached. The publisher is sent `SAFE offset` as it grows, never past the last `PLAYED`, and `END size` only once all is played and safe.
- A deposit is never played more than a buffer past the safe offset. A named reader that's more than a buffer behind skips to that offset, so it can get every byte that isn't safe. It can't join from past both that offset and the furthest that its name was sent.
- For the same reason, a named reader's `SKIP` goes no further than the safe offset, until the publisher has left. A listener's goes to the live edge.
- While a deposit is a full buffer past the safe offset, or is all played but not all safe, `WHO` is about the first byte that isn't safe. It leaves out the names whose receipts cover that byte, and calls a connected reader that's past it `no-receipt`.

**An archive should:**

1. Keep the id from its `OK`, and grant as much credit as it likes.
2. Send `STORED` only for what would survive a crash, such as after an fsync. Do that at least once for each buffer of the stream, or the deposit waits. Every quarter of a buffer keeps it moving.
3. On `END`, store the rest, send `STORED size`, and then close. The broker has closed its own side by then, but still reads receipts, so don't let the end of input close the socket.
4. After a crash, throw away whatever wasn't safely stored, and send `READ stream name offset id` with the offset that it has stored up to. Try again on `ERR name-taken`, since the old connection may not have ended yet.
5. Follow that with `STORED offset` and new credit. Joining isn't a receipt, and the last one may have been lost.

An archive that the rule can do without may get a `GAP`, but while the publisher is connected, only over bytes that are already safe. So with `any of (east, west)`, each byte is in one of the two, and neither need have them all.

## How it's built

- **rule.stet** evaluates a rule, and **rule_text.stet** reads and writes one.
- **stream.stet** paces one stream. Its bytes are in **tape.stet**, each reader's account is in **reader.stet**, and a deposit's safe offset is in **receipts.stet**. None of these does any input or output.
- **broker.stet** holds the streams, and wakes their connections. **audience.stet** counts the listeners, and **memory.stet** works out how many streams fit.
- **talk.stet**, **access.stet**, **publishing.stet** and **reading.stet** handle connections, in the words of **protocol.stet**. **turns.stet** shares the broker's time among readers' lines.
- **transcript.stet** reads the wire as a client would. Only proofs use it.

## What's proved

The first two lists are about the broker's record of one stream. That a client's join, `SKIP`, `WHO` or `END` always reaches that record, and that the record has the `--buffer` that was given, is only tested. Bytes are *queued* for a reader once its credit has paid for them, and *handed over* when its connection takes them to write, which may be well before they arrive.

**Of a stream,** for every rule and every order of events:

- It advances only over bytes that every reader of some satisfying group has granted credit for. Those bytes are queued for them, and stay queued until they're handed over or the reader leaves.
- It advances whenever a satisfying group can take more, unless it's cut, is a deposit that's a full buffer past its safe offset, or has first to hand a delivery to a reader that has a gap or is close to skipping. It never waits for a reader that's being written to. A reader with credit can always take more once all that was queued for it has been handed over.
- It's cut only by its publisher's leaving, and is complete only when the publisher has said `END` and everything has been played.
- A reader is seated under the name that it gave, and a listener under none. Joining is refused only for a name that's taken or isn't in the rule, an offset that's too far on, or a stream that has been given up.
- A reader skips only when it lags by more than its buffer, it sends `SKIP`, or its stream is given up. That's proved except at the moment when its own bytes are handed over, where it's only tested.
- With a buffer of 64 KiB or more, a reader that has credit left, of what the broker has read from it, is skipped only while it's being written to, or if it sends `SKIP` or its stream is given up.
- A stream is given up only when it's over and has no named reader, and each listener keeps what was queued for it.
- `SKIP` takes its reader to the live edge, unless it's a deposit's named reader and the publisher hasn't left. It keeps what was queued for that reader, grants and spends no credit, plays nothing, and changes no other reader's account.
- A reader that the rule can't do without is never skipped unless it asks, so long as its credit never reaches more than a buffer past the offset that it would resume from. It then gets no gap if it joins again from there, which it can do only while the publisher is connected. A gap that it asked for past that offset counts toward the buffer too.
- Unless a deposit is waiting for receipts, `WHO`'s rule names nobody who is ready, and the groups that satisfy it are exactly those that could get the stream moving. A reader is then `no-credit` just when the credit that the broker has read from it is spent, and nothing is being written to it.
- It never holds more of the publisher's bytes than it reserved room for, apart from its readers' queues.

**Of a deposit,** until its publisher leaves, and taking each receipt at its word:

- The safe offset is the highest that some satisfying group's receipts have reached. It never falls, and grows only over bytes that each reader of such a group was handed as data and has given a receipt for.
- A receipt is accepted just when its reader's connection has got that far. It counts only for that name, and is never forgotten.
- The broker still has every byte that isn't safe. A named reader whose name is free can always join at the safe offset, and none of its gaps has a byte that isn't safe. Its `SKIP` takes it to the safe offset, if it was behind that.
- It's never played more than a buffer past the safe offset. Once a satisfying group's receipts have reached all that was played, it isn't waiting for receipts.
- While it's waiting for them, `WHO`'s rule is what's left without the names whose receipts cover the first byte that isn't safe. A reader is `no-receipt` just when it's connected and past that byte.
- The publisher is due its `END` only when all is played and safe. That it's never sent one sooner is only tested.

**Of what a reader is sent:**

- Its `DATA` adds up to no more than the numbers in its `CREDIT` lines.
- Each `DATA` or `GAP` starts where the last one ended, and the first at the offset that it joined from. It gets `END` or `CUT` only when they've covered all that was played.
- The bytes of a `DATA` are the ones that the publisher sent at that offset.
- From the first reply on, it's sent these in order, and nothing else: one `OK` if it signed in, `OK id`, each of its deliveries, and its `END` or `CUT`. An `ERR` may cut that short, but only between messages. If a write fails, nothing follows it.

These four are proved in parts, and no single claim joins them. The broker's account of each reader keeps to the first three. The code that serves a reader obeys each line that it takes once and in order, and writes all that it's handed once and in order. What it writes reads back as those same bytes and gaps. No other code writes to its connection but for the first `OK` and an `ERR`, and that `OK` is flushed before anything else is written to it.

Three parts of that are only tested:

- That no code outside that loop grants a reader's credit or takes its bytes.
- That Stet's listener does its share: it sends what it's given once and in order, holds nothing back after a flush, and adds nothing of its own. When it ends a connection, as at a shutdown, it asks for the `ERR` once, after any `OK` that it held, and reports a failed write as one.
- That a connection isn't ended early.

**Of the broker:**

- It keeps a stream for just as long as its publisher or one of its readers hasn't left. A deposit's named reader stops counting for this only once all of its bytes and gaps have been handed over.
- It opens a new one exactly when its name is free, there are fewer than 1,000 publishers, and publishers and named readers don't hold all the room for streams. Listeners make no difference. A deposit also needs a buffer.
- It holds the bytes of no more streams than there's room for. One is given up only for a new stream that opens and lacked room, and only if its publisher has left and no named reader is on it.
- A reader that gives an id is seated on that playing or not at all, and is told the id of the playing that it's on. Nobody joins under a name from an offset above 0 without an id.
- Every listener that gets in is counted, and nobody else is. The count is never over half of the connections, and a listener that fits is never refused by it. No listener stops counting while the broker is still writing to it.
- When a stream changes, each reader that gets news from someone else's action is woken, and none without news is.
- Before a client opens or joins a stream, its connection is marked as one that's never dropped for a newcomer.
- With tokens, only `publisher` publishes or deposits, a reader joins only under its token's name, and no stream is looked up for a client that hasn't signed in.
- No index or sum in its own code goes out of range, short of 2^63 readers joining one stream.

The proofs take Stet's libraries on trust, including that they check tokens rightly and never give two streams the same id.

**Checked at run time:** a rule nests at most 32 deep, and a connection that finds its stream or seat gone ends with a panic, which leaves the others running.

**Only tested:**

- Reading rules, and every command but `CREDIT`, `STORED` and `SKIP`. The order in which refusals come.
- That playings' ids differ. Each is a random UUID.
- That a listener counts after `END` or `CUT`, and stops counting when its connection ends.
- That the stream that's given up is the one whose publisher left first, and that its memory is really freed.
- What the publisher is sent, including `SAFE`, the text of `WHO`'s answer and the order of its replies, and waking the publisher.
- That one satisfying group can take a deposit all the way to its end. Only the steps above are proved.
- That a receipt counts after `END` or just before a close, and that a reader that stays after its `END` holds no memory.
- That a reader's lines are read in time: its grants on a busy broker, its `SKIP` behind up to a million others, and any of them while the broker is waiting to write.
- That a write lasts only while the reader's connection is full, that a reader that's owed a delivery is soon handed it, and that a flood of lines doesn't hold a stream up.
- That a reader that grants in tiny pieces has little more read than one that grants 64 bytes at a time, and costs the archive little more time.
- That a silent client that isn't on a stream makes way for a newcomer, and that one that's on a stream doesn't.
- That only a deposit's named readers are told the buffer's size.
- That `WHO`'s `no-credit` and `backed-up` match what the reader has really granted and read.
- That each valid `READ`, `LISTEN`, `SEND`, `END`, `CREDIT`, `STORED` and `SKIP` is accepted, and that a client leaves just when its connection ends.
- That waking one reader wakes no other, and that a woken connection goes on to send its news.
- That `TOKENS` turns signing in on, that a valid token gets in, and that no token is logged or sent back.
- The 60 s timeouts, the limits on lines and numbers, `ERR full` for want of connections, and shutting down.
- How many streams and connections there's room for, and that a full server has the memory for everyone that it let in.

The tests include a byte-by-byte model of a stream and a deposit, models of how connections and memory are shared, clients that race on a simulated network or split their lines into writes at random, an archive that crashes at random, and the built program playing 256 MiB past 101 stuck readers, 300 interviews in room for 22, 50 past listeners that pause, an interview on a full server whose listeners don't read, a deposit of 100 MiB to an archive that keeps crashing, listeners that skip a buffer of 256 MiB, readers that grant back in pieces among 30 or 60 others, and an archive beside listeners that grant by the byte.

**Neither proved nor tested:** `ERR try-later`, which needs a client with a public address. That a full server has the memory for receipts under the longest rules was only measured by hand. So was that a reader that falls behind a stream at full speed gains on it again.
