// Calls between two sessions.
import pipelining { Failure }
import ./helpers { Side, carry, exchange, invoked, returned, story }

test "opening a folder, opening a file and reading it take one round trip" {
  var client = Side.new(), server = Side.new("disk")
  folder = client.call(client.peer_root(), "folder")
  file = client.call(client.promised(folder), "file")
  _ = client.call(client.promised(file), "read")
  expect carry(edit client, edit server) == 3

  server.answer(invoked(edit server, "disk.folder").reply, "a folder", [server.host("docs")])
  server.answer(invoked(edit server, "docs.file").reply, "a file", [server.host("notes")])
  server.answer(invoked(edit server, "notes.read").reply, "hello")
  expect carry(edit server, edit client) == 3
  expect story(edit client) == ["returned a folder", "returned a file", "returned hello"]
}

test "a chain that waited on a promise is sent all at once" {
  var client = Side.new()
  (disk, resolver) = client.promise()
  var question = client.call(disk, "open")
  for _ in 0..2 { question = client.call(client.promised(question), "open") }
  expect client.take_messages().is_empty()

  client.resolve(resolver, client.peer_root())
  expect client.take_messages().count(message => message is :call(..)) == 3
}

test "a remote failure reaches each dependent call once" {
  var client = Side.new(), server = Side.new("disk")
  folder = client.promised(client.call(client.peer_root(), "folder"))
  file = client.promised(client.call(folder, "file"))
  _ = client.call(file, "read")
  carry(edit client, edit server)
  server.refuse(invoked(edit server, "disk.folder").reply, :refused("locked"))

  _ = client.call(file, "crosses the failure")
  exchange(edit client, edit server)
  _ = client.call(file, "comes after the failure")
  expect story(edit client) == List.filled(5, "failed: locked")
  expect story(edit server) == []
}

test "a side needn't have a root" {
  var client = Side.new(), server = Side.new()
  _ = client.call(client.peer_root(), "open")
  exchange(edit client, edit server)
  expect story(edit client) == ["failed: {Failure.no_root}"]
}

test "an object that's sent can be called, comes home as itself, and is released" {
  var client = Side.new(), server = Side.new("disk")
  question = client.call(client.peer_root(), "watch", [client.host("watcher")])
  carry(edit client, edit server)
  watch = invoked(edit server, "disk.watch")
  expect server.status(watch.refs[0]) == :remote
  _ = server.call(watch.refs[0], "notify")
  server.answer(watch.reply, "watching", watch.refs)
  exchange(edit client, edit server)

  client.answer(invoked(edit client, "watcher.notify").reply, "noted")
  watcher = returned(edit client, question).refs[0]
  expect client.status(watcher) == :local("watcher")
  exchange(edit client, edit server)
  expect story(edit server) == ["returned noted"]
  exchange(edit client, edit server)
  client.release(watcher)
  expect story(edit client) == ["released watcher"]
}

test "a call is forwarded if its target turns out to be the caller's own" {
  var client = Side.new(), server = Side.new("disk")
  echo = client.call(client.peer_root(), "echo", [client.host("cache")])
  get = client.call(client.promised(echo), "get")
  carry(edit client, edit server)
  invocation = invoked(edit server, "disk.echo")
  server.answer(invocation.reply, "echoed", invocation.refs)
  exchange(edit client, edit server)

  client.answer(invoked(edit client, "cache.get").reply, "hit")
  _ = returned(edit client, echo)
  exchange(edit client, edit server)
  expect returned(edit client, get).body == "hit"
  expect story(edit server) == []
}
