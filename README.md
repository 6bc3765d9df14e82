# pipelining
This package lets you call the result of a remote call before it arrives. Opening a remote folder,
opening a file in it and reading that file normally take three round trips. With this package they
take one, because each call is aimed at the *promised* result of the last.

A `Session` is one side of a connection, and either side can call the other's objects. A session
does no input or output. You carry its messages over any transport that keeps them whole and in
order, and you act on its events.

## Reading a file in one round trip
Add the package with `stet add DIR rpc/pipelining`, where DIR is this folder. This program has both
sides in one process, and prints `the text of disk/docs/notes.txt`.

```stet
import rpc/pipelining { Session }

// The first type is how you name your own objects, and the second is what calls and answers say.
type Side = Session<Text, Text>

fn main() {
  // Give each of your sessions its own id, so that it can refuse the others' handles.
  var client = Side.new(1), server = Side.new(2, "disk")

  disk = client.peer_root()
  folder = client.promised(client.call(disk, "docs"))
  file = client.promised(client.call(folder, "notes.txt"))
  reading = client.call(file, "read")
  for ref in [disk, folder, file] { client.release(ref) }  // The calls carry on.

  for message in client.take_messages() { server.receive(message) }
  while server.next_event() is some(event) {
    :invoked(call) = event else continue
    if call.body == "read" {
      server.answer(call.reply, "the text of {call.object}")
    } else {
      server.answer(call.reply, "opened", [server.host("{call.object}/{call.body}")])
    }

    for ref in call.refs { server.release(ref) }
  }

  for message in server.take_messages() { client.receive(message) }
  while client.next_event() is some(event) {
    match event {
      :returned(question, answer) => {
        if question == reading { Console.print(answer.body) }  // the text of disk/docs/notes.txt
        for ref in answer.refs { client.release(ref) }
      }
      :failed(_, failure) => Console.print("failed: {failure}")
      :invoked(_) | :released(_) | :cancelled(_) => {}
    }
  }
}
```

The client makes all three calls before it sends anything. The server is given them one at a time,
since each waits for the answer to the one before, and the three answers go back together.

demo/main.stet does the same with types of its own, sends the messages as JSON, and shows a failure
spreading and a chain of calls timing out. Build it with `stet build demo/main.stet -o tmp/demo`,
and run `tmp/demo`.

## What it guarantees
- **Order.** Calls through one reference reach their target in order, even when its route shortens.
  If you pass a reference on, the receiver's calls also come after those that you'd already made.
- **Failure.** Each call ends exactly once. A failed promise fails every call that waits on it.
- **No cycles.** A promise that would resolve to itself fails with `cycle`, even if the cycle
  crosses the connection, or goes through the result of a call that waits on the promise.
- **Cancelling.** Once a cancellation has reached a call, no host is given it, and a host that's
  still working on it is told once. The call, and each of yours that your session knows to wait on
  it, ends even if the other side never speaks again. No call that doesn't depend on it is lost or
  reordered. A call that's cancelled before its message is taken never reaches the other side.

Many of the steps that one session takes towards these are proved. That two sessions keep them from
end to end is only tested. [What's proved, and what's tested](#whats-proved-and-whats-tested) says
where each proof stops.

## Using a session
You call an object through a `Ref`, or reference. Each call gives you a `Question`, and ends in a
`returned` or a `failed` event. The side that has the object is its *host*, and gets an `invoked`
event with a `Reply` to answer. A *promise* is a reference whose target isn't known yet, and calls
to it wait until it is.

| Call | What it does |
|-|-|
| `Session.new(id, root)` | Starts one side. The id is any Int that you choose, such as the number of the connection. It's never sent, so the other side's may be the same. The root, if you give one, is the object that the other side can always call. |
| `peer_root()`, `host(object)` | Return a `Ref` to the other side's root, or to an object of yours. |
| `call(target, body, refs)` | Makes a call, and returns its `Question`. |
| `promised(question, index)` | Returns the `Ref` that the answer will have at `index`, which is 0 by default. |
| `cancel(question)` | Gives up on a call, and on all of yours that wait on it. |
| `answer(reply, body, refs)`, `refuse(reply, failure)` | End an invocation, now or later. |
| `promise()`, then `resolve` or `reject` | Make a `Ref` whose target you name later. |
| `share(ref)`, `release(ref)` | Make a second handle for a reference, or give one up. The calls that were made through it carry on. |
| `status(ref)` | Says whether a reference is unresolved, local, remote or broken. |
| `take_messages()`, `receive(message)` | Connect the two sides. A `Message` is `Json` or `Bytes` if your body type is. |
| `next_event()` | Returns `invoked`, `returned`, `failed`, `released` or `cancelled`, or none. |
| `close()` | Fails all that needs the other side. Call it when the connection is lost. |
| `usage()` | Counts what the session remembers, in constant time. |

- After you use a session, take its events and then send its messages, even if you made no call.
- Every `Ref` that you get is yours to release, including those in events. Putting one in `refs`, or
  passing it to `resolve`, gives it away, so `share` it first if you still need it.
- A session refuses a handle (a `Ref`, `Question`, `Reply` or `Resolver`) from a session with
  another id. That fails with `wrong_session`, even if another misuse applies or the session is
  closed. Such handles are never equal either, so one map can be keyed by the questions of all your
  connections.
- The text of a `refused` failure is cut to the whole characters (code points) that fit in 1,024
  bytes, whether it comes from `refuse`, `reject` or a message. Nothing marks the cut, and a long
  reason doesn't break the protocol. Bodies are never cut.

NOTES.md has the finer rules, such as what happens to each kind of call when a session is closed.

## Cancelling, and timeouts
A session has no clock. To give a call a time limit, cancel it when your own timer runs out. Give
each call in a chain a timer, since any of them may be the slow one.

```stet
import rpc/pipelining { Question, Session }
import tasks

fn main() {
  var client = Session<Text, Text>.new(1), deadlines = Map<Question, MonotonicTime>()
  disk = client.peer_root()
  deadlines[client.call(disk, "docs")] = Clock.monotonic() + 50ms
  client.release(disk)

  // A real program would carry messages as it waits. This one hears nothing.
  while not deadlines.is_empty() and tasks.sleep(10ms) is :woke {
    for question, deadline in deadlines {
      if Clock.monotonic() >= deadline { client.cancel(question) }
    }

    while client.next_event() is some(event) {
      // Stop a call's timer as you take its ending, since it can't be cancelled after that.
      if event is :returned(question, _) | :failed(question, _) { deadlines.swap_remove(question) }
      match event {
        :returned(_, answer) => for ref in answer.refs { client.release(ref) }
        :failed(_, failure) => Console.print("failed: {failure}")  // failed: the call was cancelled
        :invoked(_) | :released(_) | :cancelled(_) => {}
      }
    }
  }
}
```

**For the caller**
- The call fails at once with `cancelled`, even if it's local or the session is closed.
- **If it's cancelled before `take_messages` has returned its message, you can be sure that the
  other side never gets it.** That's so if you haven't taken any messages since you made the call.
  Nothing is sent for it, and the references that you gave it are released at once. Once you've
  taken its ending, `usage()` doesn't count it. The same goes for each call that's cancelled because
  it waits on another. So when your connection is backed up, leave the messages in the session.
- Once its message has been taken, it may have been delivered, or may yet be. The failure is the
  same either way. A reply that crosses the cancellation is dropped, and its references are released
  for you.
- Its promised results fail for good, as do your promises that lead to them and your calls that wait
  on those, even if they've been sent. Where the route goes through a promise of the other side's,
  that happens once your session hears where it leads.
- A call that only carries such a reference goes on, as do other calls to the same target.
- If the call has already ended, that ending stands. Once you've taken it, `cancel` fails with
  `question_is_over`.

**For the host**
- If you haven't taken the invocation when the cancellation arrives, you never see it.
- If you have, you get one `cancelled(reply)` event, unless you answer or refuse before taking it.
  You still have to answer or refuse, once, so it's safe to ignore the event. Your answer is dropped
  and its references are released. Until then the object isn't released, and `usage()` counts the
  call. The caller's side doesn't wait for that.

**Between the sides**
- If you'd passed a promised result to the other side, its copy fails with `cancelled`, as do the
  calls that wait on it. But that copy may go on working if the answer came first, as [Known
  gaps](#known-gaps) explains.
- If the other side cancels a call that your session was about to pass back to it, and you haven't
  taken that message, it isn't sent either. That side still gets the call's failure.
- Both sides need a version of this package that has `cancel`, since an older one can't read the
  messages that it causes.

## How it works
You only need these words to read `usage()`, a `ProtocolError` or the rest of this page.

- An *export* is an object or a promise that your side has sent to the other, under an id. The other
  side calls it an *import*, and keeps it until nothing there refers to it.
- An *embargo* keeps calls in order when a remote promise turns out to be something of yours. Your
  earlier calls are then still travelling to the other side and back, and a new one would overtake
  them. So the session holds new calls.
- A *flush* is a marker that the session then sends down the old route, behind the earlier calls.
  When it has come through, the embargo is lifted, the held calls follow, and later ones are
  delivered directly. If the new route leaves your side again, and no call has been held, the flush
  ends where it joins that route.

To work on the package, start with session.stet, which has a session's state and its claims.

## If you don't trust the other side
A message that breaks the protocol closes the session, and `receive` fails with a `ProtocolError`.
The other side isn't told, so end the connection.

The other side can't know what's in a message until `take_messages` has returned it. So it breaks
the protocol if it names an export, a question or an embargo of yours before you've taken a message
that names it, and the error is the one for an id that doesn't exist. If it finishes a question
before you've taken the answer or failure, the error is `finished_early`.

A session limits only the size of a reason, since each failed call and each broken reference that's
sent has its own copy of that. The other limits are yours to set:
- Take your events, and release the references in them. A reference counts once in `usage()` however
  many handles you keep for it.
- Limit the size of messages and bodies. **The counts leave out the size of bodies,** so limit those
  of your own answers too.
- Close the session when `usage()` gets too high. It counts references, calls, imports, exports, the
  flushes that wait behind embargoes, and the messages that `take_messages` would return now.

For messages of a given size, and if you take your events, a session's memory is in proportion to
the most that `usage()` has counted at one time.

## What's proved, and what's tested
The proofs are about one session, one step at a time, in any state that it can reach. They cover the
calls that don't panic, with Int or the demo's types for objects and bodies. The claims use the
definitions in terms/ and outbox.stet, except for a few in proved.stet that call the public methods.

One gap is shared by several rules below. Where a host is given a call, told of a cancellation or
told that its object is released, it's proved that the event is queued. That you then get it is only
tested. `next_event` should skip just an `invoked` for a call that was cancelled, or a `cancelled`
for one that you've answered or refused. It's proved never to skip a `returned` or a `failed`.

### Proved, and where each proof stops
- **Order.** A call that you make joins the line for where its reference leads, behind all that are
  already in it. That line is a promise's queue, an object's invocations or, while the session is
  open, the messages to an address. When a promise resolves, or an embargo is lifted, its calls join
  the next line in order. Events and messages come out in the order that they went in. No message is
  left out or changed, unless the session is closed or a call is cancelled before it's sent.
  - The other side's calls join their lines in the same way, with two exceptions. It's only tested
    for a call to something that the session has no reference for yet, such as the first call to a
    result. And a call that's bound to fail with `cycle` fails instead of going back to that side.
  - Calling a remote promise marks it. If a marked one turns out to lead back here, it holds new
    calls and sends a flush. A flush goes behind the calls that were already sent or held where it
    goes. One of yours may end at a remote reference instead of being sent to it, but only if its
    promise then leads straight there, and that reference is marked.
  - It's only tested that a reference keeps its route and its mark between those steps, that a
    session tells from the messages which promises lead back, that an embargo lasts until no earlier
    call can be overtaken, and that a reference keeps its order when it's passed on.
- **Failure.** Each call of yours is either still open or has exactly one ending in the events,
  until you take that ending. When you reject a promise, every call in its queue has failed for the
  same reason before the method returns, and so does each one that you make later. When a call
  fails, on either side, so do those that are queued on its results.
  - It's only tested that an open call isn't left waiting where nothing will reach it, and which
    calls `close` fails.
- **No cycles.** If you resolve a promise to a reference that leads back to it within the session,
  it fails with `cycle`, as do its calls. If the reference has already failed, they get that
  failure, and in any other case the calls are passed on. The links from promises and results to
  what they wait on never form a loop.
  - It's only tested that each link lasts as long as the wait does, which other references are bound
    to fail with a cycle, and that a cycle which crosses the connection is found.
- **Cancelling.** When you cancel an open call, or the other side cancels one of its own, the call,
  its promised results and the calls that are queued on them have failed with `cancelled` before the
  method returns. If the host had taken it, a `cancelled` event is queued. A session never gives its
  host a call that it has cancelled, and never tells it twice. Taking a call out of a queue leaves
  the rest in order.
  - If you'd taken the call's message, a cancellation is sent after it. If that message was still
    waiting, it's dropped, and `take_messages` never returns it. Short of closing, a call's message
    is never dropped unless the call has ended.
  - Only two other kinds of message can be dropped with it: flushes to its results, and promises'
    resolutions. The rest keep their order, and are unchanged except that references to its results
    may be broken.
  - It's only tested that the sent calls and embargoed promises that wait on a cancelled call are
    found, that nothing else is cancelled or reordered, that the host can still answer, and that
    references are released. It's also only tested that a session remembers which open calls it has
    made messages for, that no other message names a dropped call, and that the right resolutions
    are dropped.
- **Reasons.** No event, status or outgoing message has a reason of more than 1,024 bytes. The calls
  that you fail with `refuse` or `reject`, or that a `failed` message ends, get the reason unchanged
  if it fits, and otherwise as many whole characters as do.
  - It's only tested that a broken reference in a message, sent or received, keeps that same text.
- **Sessions.** Every handle that a session gives you has its id. A method fails with
  `wrong_session` exactly when one of its handles has another id, and then changes nothing.
  - It's only tested that the id has no effect on messages.
- **Handles.** A session refuses a handle of its own exactly when it's not in its tables, or is
  given away twice in one list, and then changes nothing. A `Ref` stays in them until you release it
  or give it away, unless it's in an invocation that's cancelled before you take it. `host` and
  `peer_root` return references to your object and to the other side's root. `release` tells an
  object's owner if the count of what refers to it falls to zero.
  - It's only tested that those counts are right, and that a cancellation ends just the handles in
    its own invocation.
- **Bodies and answers.** A call of yours that needn't wait is delivered or sent with your body.
  `answer` and `refuse` end the call, settle its promised results and, unless it was cancelled, give
  its caller your body or failure.
  - It's only tested that a call keeps its body if it waits or comes from the other side, and that
    the references in a call or an answer stand for what was given.
- **Messages.** An open session should refuse a message exactly when it breaks the protocol. It's
  proved to refuse exactly those that don't fit its tables, as by naming an export or a question
  that isn't there, or that they show to be still waiting to be taken. It then closes, and ignores
  the rest. An answer or a failure that it accepts ends the call, and a release removes the export.
  - The tables show each call, answer and failure that's waiting. No method but `take_messages` lets
    the other side name an export or an embargo that it couldn't name before.
  - It's only tested that the exports and embargoes which it then can name are those in the messages
    that you took, and that an answer or a failure stops counting as waiting once it's taken.
- **Usage.** Its count of messages is exactly how many `take_messages` would return.

### Checked at run time
The proofs above rely on a few checks, which panic if they fail. Only a bug in the package could
make one fail. They check that a call isn't delivered or ended twice, a promise that has resolved or
failed isn't settled again, a promise isn't forgotten while calls wait on it, a cancelled call
doesn't rejoin its queue, a call doesn't have two messages waiting, and no flush is waiting on a
call's result when that call is sent.

### Only tested
- From end to end, the four guarantees are only tested. So are the single round trip, that a session
  never sends what the other would refuse, and that nothing leaks. Two sessions do random things
  with delayed messages, cancellations, and connections that back up or are lost, and a model with
  no queues or routes judges each event (tests/simulation.tests and tests/random_chains.tests). Some
  small races are tried under every order of their first eight deliveries.
- A lying peer can't crash a session, or reach an object that you haven't sent it
  (tests/hostile.tests).
- A burst of messages costs time and memory in proportion to its size, whichever of several kinds of
  chain or queue the peer has piled up first (tests/floods.tests). The exceptions are the slow steps
  that are listed below.
- A long chain of promises and results takes a few messages a step, if it stays on one side or has
  only one call travelling along it (tests/random_chains.tests and tests/chains.tests).
- Memory stays in proportion to the highest usage, as several kinds of load are put on references
  and taken off again (tests/memory.tests and test/memory.stet).
- The other counts in `usage()` are right. Throughout the random runs, its calls, imports and
  exports have to equal a count that's kept from the messages and events (tests/ledger.tests). Its
  references and flushes are checked against bounds there, and exactly in a few examples.

## Known gaps
Each of these is how the package works today, and could hurt you.
- **Sessions with the same id accept each other's handles.** A handle from one may stand for
  something else in the other, so a call can reach the wrong object with no error. Don't reuse an id
  while you still have its handles.
- **Cancelling doesn't take back a reference that you've given away.** If you passed a promised
  result to the other side, and the answer was given before the cancellation got there, that side's
  copy may go on working. Each call through it then either reaches the right object or is cancelled.
- **Timeouts don't limit your memory if your messages are taken but never answered.** A cancelled
  call whose message had been taken counts once in `usage()`, and keeps its target, until the other
  side's session replies or yours is closed. The objects that you gave it aren't released in the
  meantime.
- **A call that's never sent still counts as a use of the promise that it was aimed at.** If that
  promise turns out to be something of yours, your next call waits for a flush, and fails if the
  session is closed first. Without the cancelled call, it would have been delivered at once.

## Speed, and the slow steps
Chains and queues of 100,000 calls take under a second, even if a new promise is resolved to each
call's result, or they're cancelled in any order (test/scale.stet). A promise that resolves to
another unsettled one on its own side costs no message. One call on a result that the sides hand
back and forth costs about five more messages for each step.

Cancelling takes time in proportion to the calls and promises that it ends, however many messages
are waiting. That's an average, since a queue is swept once half of it has been cancelled. If a call
is cancelled before its message is taken, its body is freed at once, and a client that goes on
calling and cancelling while it can't send doesn't grow.

These three steps take longer as a session remembers more, and so take quadratic time if they're
repeated. The limit that you set on `usage()` limits them too.
- Resolving a promise looks for a cycle. That costs about the smaller of the chain ahead of its
  target and the number of references that wait on the promise. After a long search or a cycle, a
  session keeps an index of those, and is about a third slower, until no reference leads to another.
  A lying peer can have that search repeated for each answer, which takes about 5 s in all with two
  chains of 20,000 calls, and a minute with two of 50,000.
- Lifting an embargo whose promise leads to an unresolved promise of yours moves the held calls one
  at a time. Taking 20,000 calls through 20,000 such embargoes takes about 15 s.
- `status` walks a chain of resolved promises, without shortening it. Asking after each of 20,000
  resolutions takes about 3 s in all, and after each of 100,000 about 3 minutes. The one handle also
  keeps every reference in that chain, unless calls through it shorten the chain.

A call follows its route one hop at a time, as does the flush of a reference that holds calls. So if
a chain's results alternate between the two sides, each call is forwarded once for every call ahead
of it, and n calls take about 3n² messages. With 2,000 calls, one side's `usage()` passes 600,000,
so a limit on it may cut off an honest peer. The messages grow in the same way if each of your
promises is resolved to the next by way of the other side, since the other side is then told again
about every export that leads there.
