// Cancelling a call, as its caller and its host see it.
import pipelining { Failure, Usage }
import /test/traffic { carry }
import ./helpers { Side, echo, events, exchange, invoked, nothing, returned, story }

expect "{Failure.cancelled}" == "the call was cancelled"

test "an ending that hasn't been taken stands, and one that has can't be cancelled" {
  var client = Side.new(1), server = Side.new(2, "disk")
  question = client.call(client.peer_root(), "open")
  carry(edit client, edit server)
  server.answer(invoked(edit server, "disk.open").reply, "opened", [server.host("docs")])
  exchange(edit client, edit server)

  client.cancel(question)
  expect client.take_messages().is_empty()
  folder = returned(edit client, question).refs[0]
  expect client.cancel(question) fails :question_is_over

  _ = client.call(folder, "list")
  carry(edit client, edit server)
  expect story(edit server) == ["docs.list"]
}

test "cancelling twice gives one ending, after which the question is over" {
  var client = Side.new(1)
  question = client.call(each(client.peer_root(), client.promise().0), "open")
  if each(false, true) { _ = client.take_messages() }
  for _ in 0..2 { client.cancel(question) }
  expect client.usage().calls == 1
  expect client.status(client.promised(question)) == :broken(:cancelled)
  expect events(edit client) == [:failed(question, :cancelled)]

  expect client.cancel(question) fails :question_is_over
  expect client.promised(question) fails :question_is_over
  client.close()
  expect story(edit client) == [] and client.usage().calls == 0
}

test "another session's question can't be cancelled" {
  var a = Side.new(1), b = Side.new(2)
  question = a.call(a.peer_root(), "open")
  _ = b.call(b.peer_root(), "open")
  usage = b.usage()
  expect b.cancel(question) fails :wrong_session
  expect b.usage() == usage and b.take_messages() == a.take_messages() and story(edit b) == []
}

test "a reply that crosses the cancellation makes no event, and its references are released" {
  var client = Side.new(1), server = Side.new(2, "disk")
  disk = client.peer_root()
  question = client.call(disk, "open")
  client.release(disk)
  carry(edit client, edit server)
  reply = invoked(edit server, "disk.open").reply
  is_answered = each(true, false)
  if is_answered {
    server.answer(reply, "opened", [server.host("docs")])
  } else {
    server.refuse(reply, :refused("locked"))
  }

  client.cancel(question)
  exchange(edit client, edit server)
  expect events(edit client) == [:failed(question, :cancelled)]
  expect story(edit server) == List.filled(if is_answered { 1 } else { 0 }, "released docs")
  expect client.usage() == nothing and server.usage() == Usage { ..nothing, references: 1 }
}

test "a cancelled call leaves its queue, and takes what waits on it" {
  var side = Side.new(1)
  (promise, resolver) = side.promise()
  _ = side.call(promise, "a")
  question = side.call(promise, "b", [side.host("x")])
  result = side.promised(question)
  waiter = side.call(result, "waits")
  _ = side.call(promise, "c", [result])

  side.cancel(question)
  expect events(edit side)
    == [:failed(question, :cancelled), :failed(waiter, :cancelled), :released("x")]

  side.resolve(resolver, side.host("log"))
  expect story(edit side) == ["log.a", "log.c"]
}

test "local calls can be cancelled on a closed session, before and after they're taken" {
  var side = Side.new(1)
  side.close()
  (promise, resolver) = side.promise()
  (a, b) = (side.call(promise, "a"), side.call(promise, "b"))
  side.release(promise)
  side.cancel(a)
  side.resolve(resolver, side.host("log"))
  expect side.next_event() == :failed(a, :cancelled)
  reply = invoked(edit side, "log.b").reply

  for _ in 0..2 { side.cancel(b) }
  is_answered_at_once = each(false, true)
  if is_answered_at_once {
    side.answer(reply, "late")
    expect side.next_event() == :failed(b, :cancelled)
  } else {
    expect events(edit side) == [:failed(b, :cancelled), :cancelled(reply)]
    expect side.usage().calls == 1
    side.answer(reply, "late")
  }

  expect story(edit side) == ["released log"] and side.usage() == nothing
  expect side.refuse(reply, :cancelled) fails :already_answered
}

test "a local invocation that hasn't been taken is never seen" {
  var side = Side.new(1)
  log = side.host("log")
  questions = ["a", "b", "c"].map(body => side.call(log, body, [side.host(body)]))
  side.cancel(questions[1])
  expect story(edit side) == ["log.a", "log.c", "failed: {Failure.cancelled}", "released b"]
}

test "a server never sees a call that was cancelled while it was busy" {
  var client = Side.new(1), server = Side.new(2, "disk")
  disk = client.peer_root()
  _ = client.call(disk, "a")
  b = client.call(disk, "b", [client.host("x")])
  _ = client.call(disk, "c")
  carry(edit client, edit server)

  client.cancel(b)
  exchange(edit client, edit server)
  expect events(edit client) == [:failed(b, :cancelled), :released("x")]
  expect story(edit server) == ["disk.a", "disk.c"]
}

test "a cancellation follows a call that's forwarded back, or held behind a flush" {
  var client = Side.new(1), server = Side.new(2, "disk")
  echoing = client.call(client.peer_root(), "echo", [client.host("log")])
  carry(edit client, edit server)
  log = client.promised(echoing)
  sent = ["1", "2"].map(body => client.call(log, body))
  echo(edit server)
  carry(edit server, edit client)
  held = ["3", "4", "5"].map(body => client.call(log, body))
  if each(false, true) { carry(edit client, edit server) }

  for question in [sent[0], held[1]] { client.cancel(question) }
  exchange(edit client, edit server)
  _ = returned(edit client, echoing)
  for question in [sent[0], held[1]] { expect client.next_event() == :failed(question, :cancelled) }
  expect story(edit client) == ["log.2", "log.3", "log.5"]
}

test "the other side's copy of a promised result fails, and a call that carried it goes on" {
  var client = Side.new(1), server = Side.new(2, "disk")
  disk = client.peer_root()
  opening = client.call(disk, "docs")
  _ = client.call(disk, "index", [client.promised(opening)])
  carry(edit client, edit server)
  (open, index) = (invoked(edit server, "disk.docs"), invoked(edit server, "disk.index"))
  listing = server.call(index.refs[0], "list")

  client.cancel(opening)
  exchange(edit client, edit server)
  expect events(edit server) == [:cancelled(open.reply), :failed(listing, :cancelled)]
  expect server.status(index.refs[0]) == :broken(:cancelled)

  server.answer(index.reply, "indexed")
  exchange(edit client, edit server)
  expect story(edit client) == ["failed: {Failure.cancelled}", "returned indexed"]
}

test "cancelling the first call of a chain ends all of it, even if the host never answers" {
  var client = Side.new(1), server = Side.new(2, "disk")
  disk = client.peer_root()
  first = client.call(disk, "docs")
  folder = client.promised(first)
  second = client.call(folder, "notes.txt")
  file = client.promised(second)
  third = client.call(file, "read")
  carry(edit client, edit server)
  reply = invoked(edit server, "disk.docs").reply

  client.cancel(first)
  expect events(edit client)
    == [:failed(first, :cancelled), :failed(second, :cancelled), :failed(third, :cancelled)]
  for ref in [folder, file] { expect client.status(ref) == :broken(:cancelled) }
  again = client.call(file, "read")
  expect events(edit client) == [:failed(again, :cancelled)]

  for ref in [disk, folder, file] { client.release(ref) }
  exchange(edit client, edit server)
  expect events(edit server) == [:cancelled(reply)]
  expect client.usage() == nothing and story(edit client) == []

  server.answer(reply, "opened", [server.host("docs")])
  expect story(edit server) == ["released docs"] and server.take_messages().is_empty()
  expect server.usage() == Usage { ..nothing, references: 1 }
  expect server.answer(reply, "opened") fails :already_answered
}

test "a chain is cancelled even if the server has got past its first call" {
  var client = Side.new(1), server = Side.new(2, "disk")
  first = client.call(client.peer_root(), "docs")
  folder = client.promised(first)
  second = client.call(folder, "notes.txt")
  carry(edit client, edit server)
  server.answer(invoked(edit server, "disk.docs").reply, "opened", [server.host("docs")])
  reply = invoked(edit server, "docs.notes.txt").reply

  client.cancel(first)
  exchange(edit client, edit server)
  expect not client.is_closed and not server.is_closed
  expect events(edit client) == [:failed(first, :cancelled), :failed(second, :cancelled)]
  expect client.status(folder) == :broken(:cancelled)
  expect events(edit server) == [:cancelled(reply)]

  server.refuse(reply, :refused("stopped"))
  expect story(edit server) == ["released docs"]
}

test "a call that was sent by way of my own promises is cancelled with what they lead to" {
  var client = Side.new(1)
  opening = client.call(client.peer_root(), "docs")
  promises = List.filled_by(4, _ => client.promise())
  _ = client.call(promises[0].0, "early")
  for at in 1..4 {
    client.resolve(promises[at - 1].1, client.share(promises[at].0))
  }

  client.resolve(promises[3].1, client.promised(opening))
  _ = client.call(promises[each(0..4)].0, "late")
  if each(false, true) { _ = client.take_messages() }

  client.cancel(opening)
  expect story(edit client) == List.filled(3, "failed: {Failure.cancelled}")
  for (promise, _) in promises { expect client.status(promise) == :broken(:cancelled) }
}

test "a promise that leads to a cancelled result doesn't wait for its flush" {
  var client = Side.new(1), server = Side.new(2, "root")
  opening = client.call(client.host("cache"), "open")
  _ = invoked(edit client, "cache.open")
  echoing = client.call(client.peer_root(), "echo", [client.promised(opening)])
  carry(edit client, edit server)
  echo(edit server, "root.echo")
  _ = client.call(client.promised(echoing), "sent")
  carry(edit server, edit client)
  echoed = returned(edit client, echoing).refs[0]
  _ = client.call(echoed, "held")
  if each(false, true) { carry(edit client, edit server) }

  client.cancel(opening)
  expect story(edit client)
    == ["failed: {Failure.cancelled}", "cancelled"] + List.filled(2, "failed: {Failure.cancelled}")
  expect client.status(echoed) == :broken(:cancelled)

  exchange(edit client, edit server)
  expect story(edit client) == [] and story(edit server) == []
}

test "a refusal with `cancelled` ends the sent calls that wait on it, and any other leaves them" {
  var client = Side.new(1), server = Side.new(2, "disk")
  opening = client.call(client.peer_root(), "open")
  [open] = client.take_messages() else panic("expected one message")
  :call(opened, ..) = open else panic("expected a call")
  server.receive(open)
  failure = each(Failure.cancelled, Failure.refused("locked"))
  server.refuse(invoked(edit server, "disk.open").reply, failure)
  reading = client.call(client.promised(opening), "read")
  [:call(undelivered, ..)] = client.take_messages() else panic("expected one call")

  carry(edit server, edit client)
  if failure is :cancelled {
    expect events(edit client) == [:failed(opening, failure), :failed(reading, failure)]
    expect client.take_messages() == [:finish(opened), :cancel(undelivered)]
  } else {
    expect events(edit client) == [:failed(opening, failure)]
    expect client.take_messages() == [:finish(opened)]
  }
}

test "a rejection with `cancelled` ends sent and held calls at once, and any other leaves them" {
  var client = Side.new(1), server = Side.new(2, "disk")
  (promise, resolver) = client.promise()
  echoing = client.call(client.peer_root(), "echo", [promise])
  carry(edit client, edit server)
  echoed = client.promised(echoing)
  a = client.call(echoed, "a")
  echo(edit server)
  carry(edit server, edit client)
  _ = returned(edit client, echoing)
  b = client.call(echoed, "b")
  carry(edit client, edit server)

  if each(true, false) {
    client.reject(resolver, :cancelled)
    expect events(edit client) == [:failed(a, :cancelled), :failed(b, :cancelled)]
  } else {
    client.reject(resolver, :refused("no"))
    expect story(edit client) == []
  }
}

test "once a chain's first answer is taken, the rest is cancelled by its first open call" {
  var client = Side.new(1), server = Side.new(2, "disk")
  first = client.call(client.peer_root(), "docs")
  second = client.call(client.promised(first), "notes.txt")
  third = client.call(client.promised(second), "read")
  carry(edit client, edit server)
  server.answer(invoked(edit server, "disk.docs").reply, "opened", [server.host("docs")])
  reply = invoked(edit server, "docs.notes.txt").reply
  exchange(edit client, edit server)
  _ = returned(edit client, first)

  expect client.cancel(first) fails :question_is_over
  expect story(edit client) == []
  client.cancel(second)
  expect events(edit client) == [:failed(second, :cancelled), :failed(third, :cancelled)]
  carry(edit client, edit server)
  expect events(edit server) == [:cancelled(reply)]
}

test "the other side's copy of a promised result goes on working if the answer came first" {
  var client = Side.new(1), server = Side.new(2, "disk")
  disk = client.peer_root()
  opening = client.call(disk, "open")
  opened = client.promised(opening)
  _ = client.call(disk, "index", [client.share(opened)])
  carry(edit client, edit server)
  (open, index) = (invoked(edit server, "disk.open"), invoked(edit server, "disk.index"))
  server.answer(open.reply, "opened", [server.host("y")])

  client.cancel(opening)
  exchange(edit client, edit server)
  expect events(edit client) == [:failed(opening, :cancelled)]
  expect client.status(opened) == :broken(:cancelled)
  expect story(edit server) == [] and server.status(index.refs[0]) == :local("y")
  _ = server.call(index.refs[0], "read")
  expect story(edit server) == ["y.read"]
}
