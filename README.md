# Paced by Those Who Matter

A TCP broker that plays a stream once to many readers. The publisher says who must keep up, such as `all of (east, west, 2 of (ann, bob, cy))`. Readers grant credit for the bytes that they can take, and the stream advances as far as some group that satisfies the rule allows. Anyone else who falls too far behind skips ahead, and is told exactly what they missed.

## Running it

    stet build
    tmp/main --listen 127.0.0.1:7000

`--buffer BYTES` is how far a reader may lag before it skips, 1 MiB by default. Below 64 KiB, a burst can skip even a reader that's keeping up. Nothing is saved, so a restart ends every stream.

To try it, start it with `--buffer 8`, and run this in bash:

```bash
exec 3<>/dev/tcp/127.0.0.1/7000 4<>/dev/tcp/127.0.0.1/7000 5<>/dev/tcp/127.0.0.1/7000
say() { printf "$2" >&$1; sleep 0.2; }

say 3 'PUBLISH interview any of (east, west)\n'
say 5 'LISTEN interview\nCREDIT 2\n'
say 4 'READ interview east\nCREDIT 6\n'
say 3 'SEND 19\nI\nwas\nborn in 1931\nEND\n'
say 3 'WHO\n'
say 4 'CREDIT 100\n'

paste <(timeout 1 cat <&3) <(cat <&4) <(cat <&5) | expand -t 30,72
```

It prints what the publisher, the archive and the listener were each sent, though the id will differ:

```
OK 262144                     OK f66b66e0-1f5e-455e-8659-ebfff4d5228b   OK f66b66e0-1f5e-455e-8659-ebfff4d5228b
PLAYED 6                      DATA 0 6                                  DATA 0 2
HELD 2 any of (east, west)    I                                         I
east no-credit                was                                       GAP 2 17
west absent                   DATA 6 13                                 END 19
PLAYED 19                     born in 1931
END 19                        END 19
```

## The protocol

Messages are lines, of up to 4,096 bytes from a client. `SEND` and `DATA` are followed by exactly that many raw bytes. Offsets count bytes from the start of the stream. A name is 1 to 64 letters, digits, `-`, `_` or `.`.

A rule is a reader's name, or `all of (…)`, `any of (…)` or `N of (…)` around other rules, up to 32 deep. A name may be repeated, and one reader then fills every place where it's named. So ann alone satisfies `2 of (ann, any of (ann, bob))`.

| A publisher sends | |
|-|-|
| `PUBLISH stream rule` | Opens the stream. The reply is `OK window`. |
| `SEND size` | Adds up to 65,536 bytes. The total sent must stay within `window` bytes of the last `PLAYED`, which is how the publisher is slowed. |
| `WHO` | The reply is `FREE`, or `HELD count rule` with what's left of the rule to satisfy. `count` lines follow, each a name and `absent`, `no-credit` or `backed-up` (it isn't reading fast enough, so more credit wouldn't help). |
| `END` | There's no more to send. Stay connected until the broker says `END` too. |

The publisher is sent `PLAYED offset` as the stream advances, and `END size` once all of it has been played.

| A reader sends | |
|-|-|
| `READ stream name [offset [id]]` | Joins under a name from the rule, from the start or from `offset`. The reply is `OK id`. An offset above 0 needs the id. |
| `LISTEN stream [offset [id]]` | The same with no name, so it never affects the pace. The id is always optional. |
| `CREDIT bytes` | Allows that many more bytes of the stream. There's no reply. |

| A reader is sent | |
|-|-|
| `DATA offset size` | The next bytes of the stream. |
| `GAP offset size` | The next bytes were skipped. |
| `END size` | That was the whole stream. |
| `CUT size` | That was all that was played, because the publisher left early. |

Each accepted `PUBLISH` is a *playing*, with an id in the form of a name that no other has, even across a restart. To resume, a reader gives back the id from its `OK`. If the stream has been published again since, it gets `ERR other-playing`.

A refusal is `ERR word`, and closes the connection. The words are in src/refusal.stet.

**Room.** Listeners may hold at most half of the server's connections, rounded down, and past that a `LISTEN` gets `ERR full`. Each counts until its connection ends, even after `END` or `CUT`. Publishers and named readers may use any free connection.

When a `PUBLISH` lacks only memory, the broker gives up a stream whose publisher has left and that only listeners still hold, beginning with the one whose publisher left first. Each of its listeners gets what was already on its way, the rest as a gap, and then `END` or `CUT`.

**Slow readers.** A reader that takes under about 6 KB a second may be disconnected as stalled, if it has granted more than its connection can hold. To stay clear of that, have at most 64 KiB of credit outstanding, and grant more as the bytes are read.

**Signing in.** By default, anyone who can connect may publish, listen, or take any name. To stop that, set `TOKENS=publisher:TOKEN,east:TOKEN,guest:TOKEN`, with a different random token of 16 bytes or more for each. A client then begins with `AUTH token`, and gets `OK`. Only `publisher` may publish, a reader may use only its token's name, and any token may listen. The connection isn't encrypted. If `TOKENS` is set but empty or malformed, the server doesn't start.

## How it's built

- **rule.stet** evaluates a rule, and **rule_text.stet** reads and writes one.
- **stream.stet** paces one stream. Its bytes are in **tape.stet**, and each reader's account is in **reader.stet**. None of these does any input or output.
- **broker.stet** holds the streams, and wakes their connections. **audience.stet** counts the listeners, and **memory.stet** works out how many streams fit.
- **talk.stet**, **access.stet**, **publishing.stet** and **reading.stet** handle connections, in the words of **protocol.stet**.
- **transcript.stet** reads the wire as a client would. Only proofs use it.

## What's proved

**Of a stream,** for every rule and every order of events:

- It advances only over bytes that every reader of some satisfying group has granted credit for. Those bytes are queued for them, and stay queued until they're handed over or the reader leaves.
- Until it's cut, nothing is left waiting that a satisfying group could take. A reader with credit can always take more once all that was queued for it has been handed over.
- It's cut only by its publisher's leaving, and is complete only when the publisher has said `END` and everything has been played.
- A reader is seated under the name that it gave, and a listener under none. Joining is refused only for a name that's taken or isn't in the rule, an offset that hasn't been reached, or a stream that has been given up.
- A reader skips only when it lags by more than its buffer, or its stream is given up. That's done only to a stream that's over and has no named reader, and each listener keeps what was queued for it.
- If the rule can't do without a reader, and that reader never has more than a buffer of credit outstanding, it's never skipped, and gets no gap when it joins again from what it has received.
- The rule that answers `WHO` names nobody who is ready, and is satisfied by exactly the groups whose being ready would let the stream advance. A reader is called `no-credit` just when the credit that was read from it is spent and nothing is being written to it.
- It never holds more of the publisher's bytes than it reserved room for, apart from its readers' queues.

**Of what a reader is sent:**

- Its `DATA` adds up to no more than the numbers in its `CREDIT` lines.
- Each `DATA` or `GAP` starts where the last one ended, and the first at the offset that it joined from. It gets `END` or `CUT` only when they've covered all that was played.
- The bytes of a `DATA` are the ones that the publisher sent at that offset.

These three are proved in links. The broker keeps each reader's account, which only that reader's calls change. Its connection sends each of its deliveries once and in order, and grants what each line says. And each delivery's messages read back as just that delivery. No single claim joins the links, and they stop at the calls that read from and write to a connection.

**Of the broker:**

- It keeps a stream for just as long as its publisher or one of its readers hasn't left.
- It opens a new one exactly when its name is free, there are fewer than 1,000 publishers, and publishers and named readers don't hold all the room for streams. Listeners make no difference.
- No more streams have a tape than there's room for. One is given up only for a new stream that opens and lacked room, and only if it's off air and no named reader is on it.
- A reader that gives an id is seated on that playing or not at all, and is told the id of the playing that it's on. Nobody joins under a name from an offset above 0 without an id.
- Every listener that gets in is counted, and nobody else is. The count is never over half of the connections, and a listener that fits is never refused by it. No listener stops counting while its deliveries are still being written.
- When a stream changes, each reader that gets news from someone else's action is woken, and none without news is.
- With tokens, only `publisher` publishes, a reader joins only under its token's name, and no stream is looked up for a client that hasn't signed in.
- No index or sum in its own code goes out of range, short of 2^63 readers joining one stream.

The proofs take Stet's libraries on trust, including that they check tokens rightly and never give two streams the same id.

**Checked at run time:** a rule nests at most 32 deep, and a connection that finds its stream or seat gone ends with a panic, which leaves the others running.

**Only tested:**

- Reading rules, and every command but `CREDIT`. The order in which refusals come.
- That playings' ids differ. Each is a random UUID.
- That a listener counts after `END` or `CUT`, and stops counting when its connection ends.
- That the stream that's given up is the one whose publisher left first, and that its memory is really freed.
- What the publisher is sent, including the text of `WHO`'s answer, and waking the publisher.
- That `WHO`'s `no-credit` and `backed-up` match what the reader has really granted and read.
- That each valid `SEND`, `END` and `CREDIT` is accepted, and that a client leaves just when its connection ends.
- That waking one reader wakes no other, and that a woken connection goes on to send its news.
- That `TOKENS` turns signing in on, that a valid token gets in, and that no token is logged or sent back.
- The 60 s timeouts, the limits on lines and numbers, `ERR full` for want of connections, and shutting down.
- How many streams and connections there's room for, and that a full server has the memory for everyone that it let in.

The tests include a byte-by-byte model of a stream, models of how connections and memory are shared, clients that race on a simulated network, an archive that crashes at random, and the built program playing 256 MiB past 101 stuck readers, 300 interviews in room for 22, 50 past listeners that pause, and an interview on a full server whose listeners don't read.

**Neither proved nor tested:** `ERR try-later`, which needs a client with a public address.
