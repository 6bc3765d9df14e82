# Notes

## Rules that always hold
1. The calls that I make through one reference reach their target in the order that I made them,
   even if the route gets shorter on the way.
2. A call reaches the object that its reference stands for, and no other, at most once.
3. Each call of mine ends exactly once, with its result or a failure. If a promise fails, so does
   every call that waits on it, and every call that waits on one of those.
4. A promise that would resolve to itself fails, even by way of other promises or the other side.
   No call hangs on it or circles forever.
5. A chain of calls, each aimed at the result of the last, takes one round trip, as long as the
   results are on the other side.
6. Nothing that the other side sends can crash my program, reach an object that I didn't give it,
   or make use of an id that I haven't yet sent it.
7. Between honest sides no message is refused, however long either leaves its messages waiting.
8. A handle from a session with another id is always refused, and the attempt changes nothing.
9. No event, status or outgoing message ever has a reason of more than 1,024 bytes, and a reason
   within that size arrives unchanged.
10. Once a cancellation has reached a call, no host is given that call, and a host that's still
    working on it is told exactly once. If the call's message hadn't been taken, it never reaches
    the other side, whatever that side sends.
11. Cancelling ends the call, and each call of mine that my session knows to wait on it, even if the
    other side never speaks again. It never loses or reorders a call that doesn't depend on it.
12. Once I've released my references and my calls have ended, neither side remembers them, except
    that a host's side remembers a cancelled invocation until the host answers or refuses it.
13. If I take my events, a session's memory is in proportion to the most that `usage()` has counted
    at one time, for messages and bodies of a given size. The handles that I keep are extra. So the
    other side can't make it outgrow the limits that I set on those.
14. A chain of promises on one side costs messages, time and memory in proportion to its steps and
    calls. So does one call on a result that the sides hand back and forth.

## Other rules
- A promise that would resolve to itself is "rejected" by failing with `cycle`. `resolve` itself
  doesn't fail, since a cycle that spans both sides is only found later.
- A session has two sides, so a reference can't be handed on to a third.
- There's no order between two references that arrived separately, even if they're for one object,
  and nothing says that they are. Answers and failures can also arrive in any order.
- `refuse` and `reject` accept `cancelled`. It spreads as a cancellation does, so the calls that
  wait on it end at once, even if they've been sent.
- A cancellation follows its call one hop at a time. So if my call comes back to an object of mine,
  I may take its invocation after cancelling it, and then get `cancelled(reply)`.
- A cancellation breaks the protocol only if its question was never asked, or has been finished.
- A question's results can be promised until `next_event` returns its ending. After that, use the
  references in the answer, which keep their order with the promised ones.
- A promised index that the answer doesn't have fails with `no_such_ref`, and a call to a side that
  has no root fails with `no_root`.
- Each `host`, and the root, gets one `released` event, once no reference to it and no unanswered
  call on it is left. The root's comes after `close`.
- If a promise that I've sent resolves to another that I have yet to settle, its export keeps that
  chain, which counts in my `usage()` until a call through it shortens it.
- A promise that's never settled keeps its calls waiting, even after `close`.
- A call that fails with `disconnected` may have been delivered, or may yet be.
- On `close`, calls that were held by an embargo fail even if their target is local, so that they
  don't skip calls that were lost. The other side's calls that had already arrived are still
  delivered, and their answers are dropped.
