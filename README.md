# pipelining
Call the result of a remote call before it arrives. Opening a remote folder, opening a file in it
and reading that normally take three round trips. With this package they take one, because each call
is aimed at the *promised* result of the last.

A `Session` is one side of a connection, and either side can call the other. It does no input or
output. You carry its messages over any transport that keeps them whole and in order, and act on its
events.

Add it with `stet add DIR rpc/pipelining`, where DIR is this folder.

```stet
import rpc/pipelining { Session }

// The first type is how you name your own objects, and the second is what calls and answers say.
type Side = Session<Text, Text>

fn main() {
  var client = Side.new(), server = Side.new("disk")

  disk = client.peer_root()
  folder = client.promised(client.call(disk, "docs"))
  file = client.promised(client.call(folder, "notes.txt"))
  reading = client.call(file, "read")
  for ref in [disk, folder, file] { client.release(ref) }  // The calls carry on.

  for message in client.take_messages() { server.receive(message) }
  while server.next_event() is some(event) {
    :invoked(call) = event else continue
    if call.body == "read" {
      server.answer(call.reply, "the text of {call.object}")
    } else {
      server.answer(call.reply, "opened", [server.host("{call.object}/{call.body}")])
    }

    for ref in call.refs { server.release(ref) }
  }

  for message in server.take_messages() { client.receive(message) }
  while client.next_event() is some(event) {
    match event {
      :returned(question, answer) => {
        if question == reading { Console.print(answer.body) }  // the text of disk/docs/notes.txt
        for ref in answer.refs { client.release(ref) }
      }
      :failed(_, failure) => Console.print("failed: {failure}")
      :invoked(_) | :released(_) => {}
    }
  }
}
```

demo/main.stet does the same with types of its own, sends the messages as JSON, and shows a failure
spreading. Build it with `stet build demo/main.stet -o tmp/demo`, and run `tmp/demo`.

## The calls
| Call | What it does |
|-|-|
| `Session.new(root)` | Starts one side. The root, if you give one, is the object that the other side can always call. |
| `peer_root()`, `host(object)` | Return a `Ref` to the other side's root, or to an object of yours. |
| `call(target, body, refs)` | Makes a call, and returns its `Question`. |
| `promised(question, index)` | Returns the `Ref` that the answer will have at `index`, which is 0 by default. |
| `answer(reply, body, refs)`, `refuse(reply, failure)` | End an invocation, now or later. |
| `promise()`, then `resolve` or `reject` | Make a `Ref` whose target you name later. |
| `share(ref)`, `release(ref)` | Make a second handle for a reference, or give one up. |
| `status(ref)` | Says whether a reference is unresolved, local, remote or broken. |
| `take_messages()`, `receive(message)` | Connect the two sides. A `Message` is `Json` or `Bytes` if your body type is. |
| `next_event()` | Returns `invoked`, `returned`, `failed` or `released`, or none. |
| `close()` | Fails all that needs the other side. Call it when the connection is lost. |
| `usage()` | Counts what the session remembers. |

- After you use a session, take its events and then send its messages, even if you made no call.
- Every `Ref` that you get is yours to release, including those in events. Putting one in `refs`, or
  passing it to `resolve`, gives it away, so `share` it first if you still need it.
- A handle only works with the session that it came from. Nothing detects a mix-up.
- A session sets no limits or timeouts. If you don't trust the other side, limit the size of its
  messages, and close the session when `usage()` gets too high.

## What it guarantees
- **Order.** Calls through one reference reach their target in order, even when its route shortens.
  If you pass a reference on, the receiver's calls also come after those that you'd already made.
- **Failure.** Each call ends exactly once. A failed promise fails every call that waits on it.
- **No cycles.** A promise that would resolve to itself fails with `cycle`, even if the cycle crosses
  the connection, or goes through the result of a call that waits on the promise.

When a remote promise turns out to be something of yours, your earlier calls are still travelling to
the other side and back. So the session holds new calls, and sends a *flush* down the old route. When
that has come through, the held calls follow, and later ones are delivered directly.

## What's proved, and what's tested
Proved (the claims about a session are checked with Int as its object and body types):
- Within one session, the links from promises to what they wait on never form a loop, and a link is
  refused exactly when it would make one. Failing the promise then, and finding a cycle that crosses
  the connection, are only tested.
- A promise's queue is first in, first out, and joining two queues loses and reorders nothing.
- A method refuses a handle exactly when it's not in the session's tables, or is given away twice in
  one list, and then changes nothing. That the tables are kept right is only tested.
- A message that's refused closes the session, and a closed session ignores messages.

Checked at run time, by a panic that only a bug in the package could cause: a session doesn't
deliver or end the same call twice.

Only tested:
- The three guarantees from end to end, the single round trip, and that nothing leaks. Two sessions
  do random things with delayed messages and lost connections, and a model with no queues or routes
  judges each event (tests/simulation.tests). Some small races are tried under every order of their
  first eight deliveries.
- That a lying peer can't crash a session, or reach an object that it wasn't given.
- Size. Chains and queues of 100,000 calls take about a second or less (test/scale.stet). One step
  isn't constant time: resolving a promise walks the chain of unanswered calls that its target waits
  on. So does forwarding a call, in a session that has rejected a cycle.
