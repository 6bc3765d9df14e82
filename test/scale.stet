// Runs long chains and wide queues through the built package. Recursion would overflow the stack
// at this size, and a quadratic step would take minutes.
import pipelining { Descriptor, ExportId, QuestionId, Ref, Session }
import random
import ./traffic { carry, check, run_until_quiet }

const size = 100_000

// An object is a number, and so is a call's body, which counts up from 0.
type Side = Session<Int, Int>

data Tally { invoked: Int = 0, returned: Int = 0, failed: Int = 0 }

// Answers each call with the references that it was given, or else with a new object.
fn serve(edit side: Side, edit tally: Tally) {
  while side.next_event() is some(event) {
    match event {
      :invoked(invocation) => {
        check(invocation.body == tally.invoked, "the calls to arrive in order")
        tally.invoked += 1
        refs = if invocation.refs.is_empty() { [side.host(0)] } else { copy invocation.refs }
        side.answer(invocation.reply, 0, refs)
      }
      :returned(_, answer) => {
        tally.returned += 1
        for ref in answer.refs { side.release(ref) }
      }
      :failed(_, _) => tally.failed += 1
      :released(_) | :cancelled(_) => {}
    }
  }
}

fn run_out(edit client: Side, edit server: Side, take tally: Tally = Tally {}) -> Tally {
  run_until_quiet(edit client, edit server, (edit side) => serve(edit side, edit tally))
  for usage in [client.usage(), server.usage()] {
    check(usage.references <= 1 and usage.calls + usage.imports + usage.exports == 0, "no leak")
  }

  tally
}

// Aims each call at the result of the last, and releases `start`.
fn call_in_a_chain(edit client: Side, start: Ref, first_body: Int) {
  var target = start
  for body in first_body..size {
    question = client.call(target, body)
    client.release(replace(edit target, client.promised(question)))
  }

  client.release(target)
}

const all_returned = Tally { invoked: size, returned: size }

fn remote_chain() {
  var client = Side.new(1), server = Side.new(2, 0)
  call_in_a_chain(edit client, client.peer_root(), 0)
  check(run_out(edit client, edit server) == all_returned, "every call to return")
}

fn failing_chain() {
  var client = Side.new(1), server = Side.new(2, 0)
  (promise, resolver) = client.promise()
  call_in_a_chain(edit client, promise, 0)
  client.reject(resolver, :refused("no"))
  check(run_out(edit client, edit server) == Tally { failed: size }, "every call to fail")
}

fn chain_that_turns_back(take server: Side) {
  var client = Side.new(1)
  root = client.peer_root()
  echo = client.call(root, 0, [client.host(0)])
  client.release(root)
  call_in_a_chain(edit client, client.promised(echo), 1)
  check(run_out(edit client, edit server) == all_returned, "every call to return")
}

fn forwarding_after_a_cycle() {
  var server = Side.new(2, 0)
  (promise, resolver) = server.promise()
  server.resolve(resolver, promise)
  chain_that_turns_back(server)
}

// The peer leaves many promises embargoed, and then says that as many others were cycles.
fn cycles_among_embargoes() {
  var server = Side.new(2, 0)
  promises = List.filled_by(2 * size, at => Descriptor.promise(ExportId(1 + at)))
  server.receive(:call(QuestionId(0), :root, 0, promises))
  for id in 1..=size { server.receive(:resolve(ExportId(id), :yours(:root), true)) }
  for id in 1..=size {
    server.receive(:resolve(ExportId(size + id), :broken(:cycle), false))
  }
}

// Calls wait at the head of a chain of embargoes, which the peer lifts from that end.
fn lifting_a_chain_of_embargoes() {
  var server = Side.new(2, 0)
  server.receive(:call(QuestionId(0), :root, 0, [:promise(ExportId(1))]))
  some(:invoked(invocation)) = server.next_event() else panic("the call was to the root")
  for id in 1..=size {
    server.receive(:resolve(ExportId(id), :promise(ExportId(id + 1)), true))
  }

  for body in 0..size { _ = server.call(invocation.refs[0], body) }
  for message in server.take_messages() {
    if message is :flush(_, flush) { server.receive(:flushed(flush.embargo)) }
  }

  check(server.take_messages().size == size, "every call to be sent")
}

fn wide_embargo() {
  var client = Side.new(1), server = Side.new(2, 0), tally = Tally {}
  root = client.peer_root()
  own = client.promised(client.call(root, 0, [client.host(0)]))
  carry(edit client, edit server)
  serve(edit server, edit tally)
  for body in 1..size {
    if body == size / 2 { carry(edit server, edit client) }
    _ = client.call(own, body)
  }

  for ref in [root, own] { client.release(ref) }
  check(run_out(edit client, edit server, tally) == all_returned, "every call to return")
}

// Each promise has a call waiting, and resolves to the next. The backlog grows as it's handed on.
fn promise_chain(is_ring: Bool) {
  var client = Side.new(1), server = Side.new(2, 0)
  promises = List.filled_by(size, _ => client.promise())
  for at, (promise, _) in promises { _ = client.call(promise, size - 1 - at) }
  for at in 1..size { client.resolve(promises[at - 1].1, promises[at].0) }
  end = if is_ring { client.share(promises[0].0) } else { client.peer_root() }
  client.resolve(promises[size - 1].1, end)
  client.release(promises[0].0)
  expected = if is_ring { Tally { failed: size } } else { all_returned }
  check(run_out(edit client, edit server) == expected, "every call to end")
}

// Every call is made through the far end of a chain of promises that have already resolved.
fn calls_down_a_resolved_chain() {
  var client = Side.new(1), server = Side.new(2, 0)
  promises = List.filled_by(size, _ => client.promise())
  for at in 1..size { client.resolve(promises[at - 1].1, promises[at].0) }
  client.resolve(promises[size - 1].1, client.peer_root())
  for body in 0..size { _ = client.call(promises[0].0, body) }
  check(client.usage().references == 2, "the middle of the chain to be collected")
  client.release(promises[0].0)
  check(run_out(edit client, edit server) == all_returned, "every call to return")
}

// A new promise is resolved to each call's result, and the next call is aimed at that promise. So
// every resolution has the whole chain ahead of it. If `is_awaited`, it has a promise behind it
// too.
fn chain_through_promises(is_awaited: Bool) {
  var client = Side.new(1), server = Side.new(2, 0)
  var target = client.peer_root()
  for body in 0..size {
    question = client.call(target, body)
    (promise, resolver) = client.promise()
    client.release(replace(edit target, promise))
    if is_awaited {
      (outer, outer_resolver) = client.promise()
      client.resolve(outer_resolver, replace(edit target, outer))
    }

    client.resolve(resolver, client.promised(question))
  }

  client.release(target)
  check(run_out(edit client, edit server) == all_returned, "every call to return")
}

// The client calls each of the server's promises, which is then resolved to the next.
fn exported_promise_chain() {
  var client = Side.new(1), server = Side.new(2, 0)
  root = client.peer_root()
  var last = server.promise()
  for at in 0..size {
    file = client.promised(client.call(root, 0))
    _ = client.call(file, at)
    client.release(file)
    carry(edit client, edit server)
    some(:invoked(invocation)) = server.next_event() else panic("the call was to the root")
    (promise, resolver) = replace(edit last, server.promise())
    server.answer(invocation.reply, 0, [promise])
    server.resolve(resolver, server.share(last.0))
    carry(edit server, edit client)
  }

  client.release(root)
  server.release(last.0)
  server.resolve(last.1, server.host(0))
  expected = Tally { invoked: size, returned: 2 * size }
  check(run_out(edit client, edit server) == expected, "every call to return")
}

// Each side answers with the result of a call to the other, and one call follows the first result.
fn result_handed_back_and_forth() {
  var side = Side.new(1, 0), other = Side.new(2, 0), tally = Tally {}
  first = result_from_root(edit side)
  _ = side.call(first, 0)
  side.release(first)
  for at in 0..size {
    carry(edit side, edit other)
    swap(edit side, edit other)
    some(:invoked(invocation)) = side.next_event() else panic("the call was to the root")
    next = if at < size - 1 { result_from_root(edit side) } else { side.host(0) }
    side.answer(invocation.reply, 0, [next])
    serve(edit side, edit tally)
  }

  expected = Tally { invoked: 1, returned: size + 1 }
  check(run_out(edit side, edit other, tally) == expected, "every call to return")
}

fn result_from_root(edit side: Side) -> Ref {
  root = side.peer_root()
  question = side.call(root, 0)
  side.release(root)
  side.promised(question)
}

// Where calls are when they're cancelled, once their messages have been carried.
type Queue = promise | events | embargo

// All but the first and the last of a queue's calls are cancelled, in a shuffled order.
fn cancelling_in_a_queue(queue: Queue) {
  var client = Side.new(1), server = Side.new(2, 0), tally = Tally {}
  root = client.peer_root()
  target = client.promised(client.call(root, 0, [client.host(0)]))
  carry(edit client, edit server)
  _ = client.call(target, 0)

  some(:invoked(invocation)) = server.next_event() else panic("the call was to the root")
  (promise, resolver) = server.promise()
  (object, echoed) = (server.host(0), invocation.refs[0])
  answer = match queue {
    :promise => promise
    :events => object
    :embargo => echoed
  }

  server.answer(invocation.reply, 0, [server.share(answer)])
  carry(edit server, edit client)
  var unwanted = List.filled_by(size - 2, _ => client.call(target, -1)), rng = random.new(1)
  _ = client.call(target, 1)
  carry(edit client, edit server)
  rng.shuffle(edit unwanted)
  for question in unwanted { client.cancel(question) }
  while carry(edit client, edit server) > 0 or carry(edit server, edit client) > 0 {}
  if queue is :promise {
    serve(edit client, edit tally)
    check(client.usage().calls == 2 and server.usage().calls == 2, "two calls to be left")
  }

  server.resolve(resolver, object)
  for ref in [promise, echoed] { server.release(ref) }
  for ref in [root, target] { client.release(ref) }
  expected = Tally { invoked: 2, returned: 3, failed: size - 2 }
  check(run_out(edit client, edit server, tally) == expected, "just the two to be delivered")
}

fn cancelling_a_chain(is_sent: Bool) {
  var client = Side.new(1), server = Side.new(2, 0), tally = Tally {}
  root = client.peer_root()
  first = client.call(root, 0)
  client.release(root)
  call_in_a_chain(edit client, client.promised(first), 1)
  if is_sent { carry(edit client, edit server) }
  client.cancel(first)
  serve(edit client, edit tally)
  check(tally == Tally { failed: size }, "every call to fail at once")
  check(run_out(edit client, edit server) == Tally {}, "nothing else to happen")
}

fn cancelling_in_the_outbox() {
  var client = Side.new(1), tally = Tally {}
  root = client.peer_root()
  _ = client.call(root, 0)
  var unwanted = List.filled_by(size - 2, _ => client.call(root, -1)), rng = random.new(1)
  _ = client.call(root, 1)
  rng.shuffle(edit unwanted)
  for question in unwanted { client.cancel(question) }
  serve(edit client, edit tally)
  check(tally == Tally { failed: size - 2 } and client.usage().calls == 2, "two calls to be left")
  check(client.take_messages() is [:call(_, _, 0, _), :call(_, _, 1, _)], "just those to be sent")
}

fn timed<E>(name: Str, run: fn() fails E, limit: Duration = 30s) fails E {
  start = Clock.monotonic()
  run()
  elapsed = Clock.monotonic() - start
  Console.print("{name}: {elapsed.ms()} ms")
  check(elapsed < limit, "{name} to take less than {limit}")
}

fn main() {
  timed("a chain of remote calls", () => remote_chain())
  timed("a chain of calls that fails", () => failing_chain())
  timed("a wide embargo", () => wide_embargo())
  timed("a chain of promises", () => promise_chain(is_ring: false))
  timed("a ring of promises", () => promise_chain(is_ring: true))
  timed("calls down a resolved chain", () => calls_down_a_resolved_chain())
  timed("a chain of calls that turns back", () => chain_that_turns_back(Side.new(2, 0)))
  timed("a chain of calls and promises", () => chain_through_promises(is_awaited: false))
  timed("a chain of calls and awaited promises", () => chain_through_promises(is_awaited: true))
  timed("a chain of calls that turns back after a cycle", () => forwarding_after_a_cycle())
  timed("a chain of exported promises", () => exported_promise_chain())
  timed("a result that's handed back and forth", () => result_handed_back_and_forth())
  timed("lifting a chain of embargoes", () => lifting_a_chain_of_embargoes())
  timed("cycles among embargoes", () => cycles_among_embargoes())
  timed("cancelling a chain", () => cancelling_a_chain(is_sent: true))
  timed("cancelling a chain that isn't sent", () => cancelling_a_chain(is_sent: false))
  timed("cancelling in the outbox", () => cancelling_in_the_outbox(), limit: 2s)
  for queue in Queue.all {
    timed("cancelling in a queue ({queue.name})", () => cancelling_in_a_queue(queue))
  }
}
