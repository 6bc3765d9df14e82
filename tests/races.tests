// Small worlds, in which every order of delivery is tried.
import pipelining { Failure, Misuse, Ref, Resolver }
import /test/traffic { carry }
import ./helpers { Side, events, exchange, hand_over, invoked, story }

// Promises that alternate between the sides. Each side has all of them.
data Promises { left: List<Ref> = [], right: List<Ref> = [], resolvers: List<Resolver> = [] }

fn alternating_promises(edit left: Side, edit right: Side, count: Int) -> Promises {
  var promises = Promises {}
  for at in 0..count {
    (promise, resolver) = if at % 2 == 0 { left.promise() } else { right.promise() }
    promises.left.push(
      if at % 2 == 0 { promise } else { hand_over(edit right, edit left, promise) }
    )
    promises.right.push(
      if at % 2 == 0 { hand_over(edit left, edit right, promise) } else { promise }
    )
    promises.resolvers.push(resolver)
  }

  promises
}

// Each bit of `schedule` says which side gets its next message. The rest are then delivered.
fn deliver(
  edit left: Side,
  edit right: Side,
  schedule: Int,
  between: fn(edit Side, edit Side) fails Misuse,
) {
  var to_right = Deque.of(left.take_messages()), to_left = Deque.of(right.take_messages())
  for step in 0..schedule_size {
    if (schedule >> step) & 1 == 0 {
      if to_right.pop_front() is some(message) { right.receive(message) }
    } else {
      if to_left.pop_front() is some(message) { left.receive(message) }
    }

    between(edit left, edit right)
    for message in left.take_messages() { to_right.push_back(message) }
    for message in right.take_messages() { to_left.push_back(message) }
  }

  for message in to_right { right.receive(message) }
  for message in to_left { left.receive(message) }
  exchange(edit left, edit right)
}

const schedule_size = 8

// Resolves each promise to the next, and the last, which is the right side's, to `end`.
fn chain(edit left: Side, edit right: Side, promises: Promises, end: Ref) {
  for at, resolver in promises.resolvers {
    if at % 2 == 0 {
      left.resolve(resolver, left.share(promises.left[at + 1]))
    } else {
      right.resolve(resolver, right.share(promises.right.get(at + 1) else end))
    }
  }
}

test "calls stay in order along a chain of promises that all resolve at once" {
  count = each(2, 4, 6)
  start = each(0..2)
  for schedule in 0..(1 << schedule_size) {
    var left = Side.new(1, "root"), right = Side.new(2, "root")
    promises = alternating_promises(edit left, edit right, count)
    var calls = 1
    _ = left.call(promises.left[start], "0")
    chain(edit left, edit right, promises, right.peer_root())
    deliver(edit left, edit right, schedule, (edit caller, edit _other) => {
      _ = caller.call(promises.left[start], "{calls}")
      calls += 1
    })

    expect story(edit left) == List.filled_by(calls, n => "root.{n}")
    expect left.status(promises.left[start]) == :local("root")
  }
}

test "a reference that's passed on during a long flush stays behind its earlier calls" {
  var left = Side.new(1, "root"), right = Side.new(2, "root")
  promises = alternating_promises(edit left, edit right, 4)
  _ = left.call(promises.left[1], "first")
  right.resolve(promises.resolvers[1], promises.right[2])
  left.resolve(promises.resolvers[2], promises.left[3])
  right.resolve(promises.resolvers[3], right.peer_root())
  carry(edit right, edit left)

  _ = left.call(promises.left[1], "second")
  _ = right.call(hand_over(edit left, edit right, promises.left[1]), "third")
  exchange(edit left, edit right)
  expect story(edit left) == ["root.first", "root.second", "root.third"]
}

test "an embargo that's lifted early doesn't send its calls through one whose flush is ahead" {
  var left = Side.new(1, "root"), right = Side.new(2, "root")
  promises = alternating_promises(edit left, edit right, 8)
  for at in [2, 4] {
    left.resolve(promises.resolvers[at], left.share(promises.left[at + 1]))
  }

  for at in [5, 3, 1] {
    _ = left.call(promises.left[at], "sent {at}")
    right.resolve(promises.resolvers[at], right.share(promises.right[at + 1]))
    carry(edit right, edit left)
    if at > 1 { _ = left.call(promises.left[at], "held {at}") }
  }

  // The three flushes come back. Two go on to the last promise, and the first promise's ends.
  left.resolve(promises.resolvers[6], promises.left[7])
  carry(edit left, edit right)
  right.resolve(promises.resolvers[7], right.peer_root())
  carry(edit right, edit left)

  // An embargoed promise skips a step each time that it's passed on, and so passes the last one.
  _ = left.call(promises.left[1], "later 1")
  for _ in 0..2 { _ = hand_over(edit left, edit right, promises.left[5]) }
  exchange(edit left, edit right)
  expect story(edit left).filter(call => call.ends_with("1")) == ["root.sent 1", "root.later 1"]
}

// The left's cancellation crosses the right's answer. So the end of the chain is broken at the
// left, where it cuts flushes short, but works at the right, where their embargoes are.
test "a flush that a cancellation cuts short doesn't let calls overtake" {
  var left = Side.new(1, "root"), right = Side.new(2, "root")
  promises = alternating_promises(edit left, edit right, 5)
  opening = left.call(left.peer_root(), "open")
  carry(edit left, edit right)
  reply = invoked(edit right, "root.open").reply

  // At the right, "first" waits behind an embargo on promise 2, whose flush has a long way to go.
  for at in [0, 2] { _ = right.call(promises.right[at], "sent") }
  left.resolve(promises.resolvers[2], promises.left[3])
  carry(edit left, edit right)
  first = right.call(promises.right[2], "first")
  for at in [3, 1] {
    right.resolve(promises.resolvers[at], promises.right[at + 1])
  }

  left.resolve(promises.resolvers[0], promises.left[1])
  carry(edit right, edit left)

  left.resolve(promises.resolvers[4], left.promised(opening))
  right.answer(reply, "opened", [right.host("file")])
  left.cancel(opening)
  carry(edit left, edit right)

  // "second" waits behind an embargo on promise 0, which skips past promise 2 as it's passed on.
  // Its flush should wait behind "first", but is cut short before it gets there. If that lifted the
  // embargo, "second" would reach the file ahead of "first".
  second = right.call(promises.right[0], "second")
  for _ in 0..2 {
    _ = right.call(right.peer_root(), "keep", [right.share(promises.right[0])])
  }

  exchange(edit left, edit right)
  seen = events(edit right)
  expect not seen.any(event => event is :invoked(_))
  for call in [first, second] { expect seen.has(:failed(call, :cancelled)) }
}

test "every call into a ring of promises fails" {
  count = each(2, 4, 6)
  for schedule in 0..(1 << schedule_size) {
    var left = Side.new(1, "root"), right = Side.new(2, "root")
    promises = alternating_promises(edit left, edit right, count)
    for ref in promises.left { _ = left.call(ref, "read") }
    for ref in promises.right { _ = right.call(ref, "read") }
    exchange(edit left, edit right)
    chain(edit left, edit right, promises, promises.right[0])
    deliver(edit left, edit right, schedule, (edit one, edit other) => {
      _ = one.call(promises.left[1], "read")
      _ = other.call(promises.right[0], "read")
    })

    failures = List.filled(count + schedule_size, "failed: {Failure.cycle}")
    expect story(edit left) == failures and story(edit right) == failures
  }
}

test "a ring is rejected even if two embargoes hold each other's flushes" {
  var left = Side.new(1, "root"), right = Side.new(2, "root")
  ring = alternating_promises(edit left, edit right, 4)
  _ = left.call(ring.left[1], "early")
  _ = right.call(ring.right[2], "early")
  exchange(edit left, edit right)

  // Each side embargoes one promise. The left's flush stops at the right's embargo.
  right.resolve(ring.resolvers[1], right.share(ring.right[2]))
  left.resolve(ring.resolvers[2], left.share(ring.left[3]))
  carry(edit right, edit left)
  carry(edit left, edit right)
  carry(edit right, edit left)

  // The right's flush gets round the ring just ahead of the news that it is one.
  right.resolve(ring.resolvers[3], right.share(ring.right[0]))
  carry(edit left, edit right)
  left.resolve(ring.resolvers[0], left.share(ring.left[1]))
  _ = left.call(ring.left[1], "held")
  exchange(edit left, edit right)
  expect story(edit left) == List.filled(2, "failed: {Failure.cycle}")
  expect story(edit right) == ["failed: {Failure.cycle}"]
}
