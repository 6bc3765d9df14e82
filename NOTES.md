# Notes

## Open questions
- **What does "rejected" mean for a promise that would resolve to itself?** It's taken in the sense
  that promises give the word: the promise fails, with `cycle`, and so do the calls that wait on it.
  `resolve` itself doesn't fail, since a cycle that spans both sides is only found later.
- **Does a promise "resolve to itself" if it resolves to the result of a call that waits on it?**
  It's taken to, since that call could never be delivered.
- **Can there be more than two sides?** The spec speaks of two, so a session is one connection, and
  a reference can't be handed to another session.

## Rules that always hold
1. The calls that I make through one reference reach their target in the order that I made them,
   even if the route gets shorter on the way.
2. A call reaches the object that its reference stands for, and no other, at most once.
3. Each call of mine ends exactly once, with its result or a failure. If a promise fails, so does
   every call that waits on it, and every call that waits on one of those.
4. A promise that would resolve to itself fails, even by way of other promises or the other side.
   No call hangs on it or circles forever.
5. A chain of calls, each aimed at the result of the last, takes one round trip.
6. Nothing that the other side sends can crash my program or reach an object that I didn't give it.
7. Once I've released my references and my calls have ended, neither side remembers them.
