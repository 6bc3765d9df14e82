// Calls between two sessions.
import pipelining { ExportId, Failure, QuestionId }
import /test/traffic { carry }
import ./helpers { Side, echo, exchange, hand_over, invoked, returned, story }

test "opening a folder, opening a file and reading it take one round trip" {
  var client = Side.new(1), server = Side.new(2, "disk")
  folder = client.call(client.peer_root(), "folder")
  file = client.call(client.promised(folder), "file")
  _ = client.call(client.promised(file), "read")
  expect carry(edit client, edit server) == 3

  server.answer(invoked(edit server, "disk.folder").reply, "a folder", [server.host("docs")])
  server.answer(invoked(edit server, "docs.file").reply, "a file", [server.host("notes")])
  server.answer(invoked(edit server, "notes.read").reply, "hello")
  expect carry(edit server, edit client) == 3
  expect story(edit client) == ["returned a folder", "returned a file", "returned hello"]
}

test "a chain that waited on a promise is sent all at once" {
  var client = Side.new(1)
  (disk, resolver) = client.promise()
  var question = client.call(disk, "open")
  for _ in 0..2 { question = client.call(client.promised(question), "open") }
  expect client.take_messages().is_empty()

  client.resolve(resolver, client.peer_root())
  expect client.take_messages().count(message => message is :call(..)) == 3
}

test "a remote failure reaches each dependent call once" {
  var client = Side.new(1), server = Side.new(2, "disk")
  folder = client.promised(client.call(client.peer_root(), "folder"))
  file = client.promised(client.call(folder, "file"))
  _ = client.call(file, "read")
  carry(edit client, edit server)
  server.refuse(invoked(edit server, "disk.folder").reply, :refused("locked"))

  _ = client.call(file, "crosses the failure")
  exchange(edit client, edit server)
  _ = client.call(file, "comes after the failure")
  expect story(edit client) == List.filled(5, "failed: locked")
  expect story(edit server) == []
}

test "a side needn't have a root" {
  var client = Side.new(1), server = Side.new(2)
  _ = client.call(client.peer_root(), "open")
  exchange(edit client, edit server)
  expect story(edit client) == ["failed: {Failure.no_root}"]
}

test "an object that's sent can be called, comes home as itself, and is released" {
  var client = Side.new(1), server = Side.new(2, "disk")
  question = client.call(client.peer_root(), "watch", [client.host("watcher")])
  carry(edit client, edit server)
  watch = invoked(edit server, "disk.watch")
  expect server.status(watch.refs[0]) == :remote
  _ = server.call(watch.refs[0], "notify")
  server.answer(watch.reply, "watching", watch.refs)
  exchange(edit client, edit server)

  client.answer(invoked(edit client, "watcher.notify").reply, "noted")
  watcher = returned(edit client, question).refs[0]
  expect client.status(watcher) == :local("watcher")
  exchange(edit client, edit server)
  expect story(edit server) == ["returned noted"]
  exchange(edit client, edit server)
  client.release(watcher)
  expect story(edit client) == ["released watcher"]
}

test "a call is forwarded if its target turns out to be the caller's own" {
  var client = Side.new(1), server = Side.new(2, "disk")
  echoing = client.call(client.peer_root(), "echo", [client.host("cache")])
  get = client.call(client.promised(echoing), "get")
  carry(edit client, edit server)
  echo(edit server)
  exchange(edit client, edit server)

  client.answer(invoked(edit client, "cache.get").reply, "hit")
  _ = returned(edit client, echoing)
  exchange(edit client, edit server)
  expect returned(edit client, get).body == "hit"
  expect story(edit server) == []
}

test "the other side learns how a promise settled" {
  var client = Side.new(1), server = Side.new(2, "root")
  (promise, resolver) = client.promise()
  imported = hand_over(edit client, edit server, promise)
  _ = server.call(imported, "read")
  exchange(edit client, edit server)
  expect server.status(imported) == :unresolved

  if each(true, false) {
    client.resolve(resolver, client.host("file"))
    exchange(edit client, edit server)
    expect story(edit client) == ["file.read"] and server.status(imported) == :remote
  } else {
    client.reject(resolver, :refused("no"))
    exchange(edit client, edit server)
    expect story(edit server) == ["failed: no"]
    expect server.status(imported) == :broken(:refused("no"))
  }
}

test "a resolution that crosses with its release leaves nothing behind" {
  var client = Side.new(1), server = Side.new(2, "root")
  (promise, resolver) = client.promise()
  server.release(hand_over(edit client, edit server, promise))
  client.release(promise)
  client.resolve(resolver, client.host("file"))
  exchange(edit client, edit server)
  expect story(edit client) == ["released file"]
}

test "two sides that resolve their promises to each other's both find the cycle" {
  var left = Side.new(1, "root"), right = Side.new(2, "root")
  (left_promise, left_resolver) = left.promise()
  (right_promise, right_resolver) = right.promise()
  left_at_right = hand_over(edit left, edit right, left_promise)
  right_at_left = hand_over(edit right, edit left, right_promise)
  _ = left.call(left_promise, "read")
  _ = right.call(right_promise, "read")

  left.resolve(left_resolver, right_at_left)
  if each(true, false) { exchange(edit left, edit right) }
  right.resolve(right_resolver, left_at_right)
  exchange(edit left, edit right)
  expect story(edit left) == ["failed: {Failure.cycle}"]
  expect story(edit right) == ["failed: {Failure.cycle}"]
  expect left.status(left_promise) == :broken(:cycle)
  expect right.status(right_promise) == :broken(:cycle)
}

test "a call that's forwarded to its own result doesn't circle forever" {
  var left = Side.new(1, "root"), right = Side.new(2, "root")
  (promise, resolver) = right.promise()
  question = left.call(hand_over(edit right, edit left, promise), "open")
  right.resolve(resolver, hand_over(edit left, edit right, left.promised(question)))
  exchange(edit left, edit right)
  expect story(edit left) == ["failed: {Failure.cycle}"]
}

test "a call that's already circling when its cycle is found is stopped" {
  var left = Side.new(1, "root"), right = Side.new(2, "root")
  from_left = left.call(left.peer_root(), "ask")
  from_right = right.call(right.peer_root(), "ask")
  circling = left.call(left.promised(from_left), "open")
  carry(edit left, edit right)
  carry(edit right, edit left)

  left.answer(invoked(edit left, "root.ask").reply, "yours", [left.promised(circling)])
  right.answer(invoked(edit right, "root.ask").reply, "mine", [right.promised(from_right)])
  exchange(edit left, edit right)
  expect story(edit left) == ["returned mine", "failed: {Failure.cycle}"]
}

test "a chain that joins a cycle after it's found isn't forwarded either" {
  var side = Side.new(1, "root")
  (echoing, ring, late) = (QuestionId(1), ExportId(1), ExportId(2))
  side.receive(:call(echoing, :root, "echo", [:promise(ring), :promise(late)]))
  echo(edit side, "root.echo")
  side.receive(:call(QuestionId(2), :result(echoing, 0), "circles", []))
  side.receive(:call(QuestionId(3), :result(echoing, 1), "joins", []))
  for promise in [ring, late] {
    side.receive(:resolve(promise, :yours(:result(QuestionId(2), 0)), false))
  }

  _ = side.take_messages()
  side.receive(:call(QuestionId(4), :result(QuestionId(3), 0), "follows", []))
  expect side.take_messages() == [:failed(QuestionId(4), :cycle)]
}
