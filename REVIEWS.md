# Reviews

## 2027-01-08, at c2d8c96

Three bugs, worst first. `Side` is `Session<Text, Text>`.

### 1. A lying peer can reach an object, or get a call, that was cancelled before it was sent
Ids are small and count up, so they're easy to guess.

```
var client = Side.new(1)
question = client.call(client.peer_root(), "secret", [client.host("x")])
client.receive(:call(QuestionId(1), :exported(ExportId(4)), "steal", []))
client.cancel(question)  // No message has been taken.
```
- **Right:** "x" is never invoked, and is released once the call is cancelled. No message ever gave
  it to the other side, and nothing that side sends may "reach an object that I didn't give it"
  (NOTES.md, rule 6).
- **Seen:** `receive` succeeds. The events are the invocation "steal" on "x", and the call's failure
  with `cancelled`. There's no `released("x")`, and `take_messages` returns nothing.

Now make the third line `client.receive(:failed(QuestionId(3), :cancelled))`.
- **Right:** the call is never sent. It was cancelled before its message was taken, so "you can be
  sure that the other side never gets it" (README.md, and rule 13).
- **Seen:** `receive` and `cancel` succeed, and the call fails with `cancelled`. Then
  `take_messages` returns `[{"call":[3,"root","secret",[{"object":4}]]},{"finish":3}]`, so the other
  side gets both the body and "x".

### 2. A peer that doesn't read can fill the memory while `usage()` stays flat
README.md says to leave messages in the session when the connection is backed up, and to guard
against an untrusted peer by limiting the size of its messages and watching `usage()`. Do both, on
`Side.new(2, "disk")`: take its events after each message, and take no messages.
- **Input:** `:flush(:root, Flush { embargo: EmbargoId(1), is_ours: true })`, ten million times. Or,
  100,000 times, a call to the root, which the host answers with 10,000 bytes, and then its `finish`.
- **Right:** a program that follows that advice sees the growth, and can close the session. `usage()`
  "counts what the session remembers", and nothing that the other side sends may crash the program
  (rule 6).
- **Seen:** the process grows from 13 MB to 764 MB with the flushes, and to 969 MB with the calls.
  The session is still open, and its usage is that of a new one: 1 reference, and 0 of all else.

### 3. Resolving each exported promise to the next takes quadratic time, messages and memory
Both sides are honest here. It's a server on which each save supersedes the one before.
- **Input:** n times, the client calls the root with "save", calls the promised result with "read",
  and releases that result. For each "save" the server makes a new promise, resolves the previous
  save's promise to it, and answers with it. After each, all messages are carried both ways, and the
  client releases the answer's reference. At the end the server resolves the last promise to an
  object, and answers the reads.
- **Right:** a cost in proportion to n. README.md has chains and queues of 100,000 calls taking under
  a second, and this isn't among its slow steps. If each promise is resolved to an object instead,
  n = 30,000 takes 270,000 messages, 45 ms and 13 MB.
- **Seen:** about n² messages. At n = 1,000 the client's usage reaches 501,501 references, though
  its only handle is for the root.

| n | Messages | Time | Memory |
|-|-|-|-|
| 1,000 | 1,008,000 | 0.5 s | 93 MB |
| 2,000 | 4,016,000 | 2.3 s | 360 MB |
| 4,000 | 16,032,000 | 11 s | 1.4 GB |
| 30,000 | | died unfinished | 23 GB, so don't repeat it |

### Known gaps, for the owner to decide
README.md or NOTES.md names each of these, and each does as they say. Each could hurt a user.
- Two sessions with the same id accept each other's handles. A call through one's handle for "x" was
  delivered to the other's "y", with no error.
- If a promised result was given to the other side, and the answer crosses the cancellation, that
  side keeps a working reference to the result of a call that failed with `cancelled`.
- Timeouts don't bound a client whose messages are taken but never answered. After 1,000 such calls
  were cancelled, it still held 1,000 calls and 1,000 exports, and none of their objects had been
  released.
- A call that's never sent still marks its promise. If that resolves to an object of the caller's,
  the next call waits for a flush, and fails on `close`. Without the cancelled call, it's delivered
  at once.

### Tried, with nothing wrong
- 3.9 million random runs against the project's model, widened to refuse and reject with `cancelled`
  and `cycle`, to back up both sides at once, to close while backed up and to release handles early.
- 217,000 runs of the project's lying peer, with events and messages left waiting for longer. There
  was no panic, second ending or leak.
- 100,000 promised results of one call, and one promise in 100,000 calls, answered or cancelled at
  several stages. Calling and cancelling after a burst of a million calls. 200,000 question ids that
  share their low 40 bits.
- The largest index and a reason that's cut inside an emoji, both through JSON, and a wait on a
  cancelled call by way of the other side's promise.

### What README.md calls proved
Three sentences said more than their claims, and are corrected there.
- Which events are skipped. The claims share `is_obsolete` with the code. In a copy where it skipped
  every `released`, every `cancelled` and each invocation with one reference, all 399 claims were
  still proved.
- That a message is refused "exactly when it breaks the protocol". The claim only compares it with
  the session's tables, which allows bug 1.
- That only a recall leaves a message out. Closing does too.

## 2027-01-08, at b5db145

Two more bugs, worst first. Both are about cost, and I saw no wrong answer. The code is the same as
in the review above, so its three bugs still stand.

### 1. A reference keeps memory for calls that have ended, and `usage()` doesn't show it
Unlike bug 2 above, every message and event is taken here.

**An honest client.** 1,000 times, it calls the root with "open", and makes 10,000 "read" calls on
the promised result. All are answered, and it releases the references in the answers. It keeps just
the promised result, as an open file.
- **Right:** memory in proportion to 1,000 files and one batch of reads, since `usage()` "counts
  what the session remembers". If it waits for each "open" and reads through the answer's reference,
  the same run takes 13 MB. So does releasing each file.
- **Seen:** 515 MB, and 1,017 MB for 2,000 files. After 1,000 files the client's usage is 2,001
  references, 1,000 imports and no calls.

**An untrusted peer.** The host of `Side.new(2, "disk")` leaves one call unanswered, as it would a
long poll. It takes its events and messages as they come.

```
server.receive(:call(QuestionId(0), :root, "wait", []))
for index in 0..4_000 {
  for id in 1..=5_000 {
    server.receive(:call(QuestionId(id), :result(QuestionId(0), index), "", []))
  }

  for id in 1..=5_000 {
    server.receive(:cancel(QuestionId(id)))
    server.receive(:finish(QuestionId(id)))
  }
}
```
- **Right:** a program that follows README.md, by limiting the size of messages and closing the
  session when `usage()` gets too high, has bounded its memory by about that limit (rule 6). With 0
  in place of `index`, the same messages take 13 MB.
- **Seen:** 317 MB, while the five counts never add up to more than 9,003. With 12,000 and 16,000 it
  was 1.9 GB, and they never passed 28,003. So a limit allows memory that grows as its square.

### 2. One call on a result that the sides hand back and forth takes n²/2 messages
Both sides are honest. Each delegates to the other, as in mutual recursion.
- **Input:** the client calls the root, and makes one call on the promised result. Whichever side is
  invoked on its root calls the other's root, and at once answers with that call's promised result.
  After n of those, the last host answers with an object. The sides take turns to send all of their
  messages.
- **Right:** a cost in proportion to n. Without the one call on the result, n = 30,000 takes 90,003
  messages and 61 ms. README.md's slow case is a chain in which each call "is forwarded once for
  every call ahead of it". That allows about n forwardings here, since only one call is pipelined.
- **Seen:** that call is forwarded n times and is delivered, but nearly all of the messages are
  flushes.

| n | Messages | Flushes | Time, with no transport |
|-|-|-|-|
| 1,000 | 508,507 | 501,500 | 0.1 s |
| 10,000 | 50,085,007 | 50,015,000 | 9 s |
| 30,000 | 450,255,007 | 450,045,000 | 89 s |

### Known gaps, for the owner to decide
README.md's Speed section names these four, and each is quadratic. Each could hurt a user.
- **`status`.** Asking about the first promise after each of 100,000 resolutions, each to a new
  promise, took 172 s. The one handle also keeps all 100,001 references.
- **The search for a cycle.** A lying peer with two chains of 50,000 calls kept a session busy for
  58 s. So a limit on `usage()` that admits README.md's 100,000 calls admits that too.
- **Lifting a hold onto an unresolved promise.** 20,000 calls through 20,000 such holds took 15 s.
- **Results that alternate between the sides.** A chain of 2,000 calls took 13 million messages and
  555 MB. One side's usage reached 668,334 calls, so a limit on it would cut off an honest peer.

### Tried, with nothing wrong
- 2.4 million random runs against the project's model, with checks that it lacks. Each object has to
  be released as soon as nothing needs it, and `status` has to be right in mid-run. In most, each
  message was taken at once and went through `Bytes`, so that no recall could stop a circling call.
  They included rings that are cancelled or closed, and three orders of delivery.
- 160,000 runs of a wider lying peer: hosted objects in calls and answers, an object that's only
  called locally, no root, several references in a call, huge indexes and more kinds of failure.
- The ticket's rule for programs that never cancel. 100,000 random programs gave the same events and
  messages as at 7840403, before the ticket.
- From another project, ten bodies through JSON, such as none, an empty record, infinity and 20 MB
  of bytes, with optional objects and the extreme session ids. `stet release` passed there for
  README.md's first example, and for `Session<Int?, F64>`.
- Chains of 400 promises on alternate sides, resolved from either end or shuffled, and calling and
  cancelling after a million calls were cancelled in the events, the outbox or a promise's queue.
