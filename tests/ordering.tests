// The order of calls while a route gets shorter.
import pipelining { ExportId, Flush, Message, Question, QuestionId }
import /test/traffic { carry }
import ./helpers { Side, echo, exchange, hand_over, invoked, returned, story }

fn ask_for_own_cache(edit client: Side) -> Question {
  client.call(client.peer_root(), "echo", [client.host("cache")])
}

test "when a promise turns out to be local, new calls wait for earlier ones" {
  var client = Side.new(1), server = Side.new(2, "disk")
  question = ask_for_own_cache(edit client)
  cache = client.promised(question)
  carry(edit client, edit server)
  echo(edit server)

  _ = client.call(cache, "first")
  carry(edit server, edit client)
  _ = client.call(cache, "second")
  _ = client.call(returned(edit client, question).refs[0], "third")
  expect story(edit client) == [] and client.status(cache) == :unresolved

  exchange(edit client, edit server)
  expect story(edit client) == ["cache.first", "cache.second", "cache.third"]

  _ = client.call(cache, "direct")
  expect story(edit client) == ["cache.direct"] and client.take_messages().is_empty()
  expect client.status(cache) == :local("cache")
}

test "a promise that was never called has nothing to wait for" {
  var client = Side.new(1), server = Side.new(2, "disk")
  cache = client.promised(ask_for_own_cache(edit client))
  carry(edit client, edit server)
  echo(edit server)
  carry(edit server, edit client)
  _ = client.call(cache, "get")
  expect story(edit client) == ["returned echoed", "cache.get"]
}

test "a promise that stays remote has nothing to wait for" {
  var client = Side.new(1), server = Side.new(2, "disk")
  file = client.promised(client.call(client.peer_root(), "open"))
  carry(edit client, edit server)
  server.answer(invoked(edit server, "disk.open").reply, "opened", [server.host("file")])
  _ = client.call(file, "first")
  carry(edit server, edit client)
  _ = client.call(file, "second")
  carry(edit client, edit server)
  expect story(edit server) == ["file.first", "file.second"]
}

test "an imported promise that was never called has nothing to wait for" {
  var client = Side.new(1), server = Side.new(2, "root")
  (promise, resolver) = client.promise()
  imported = hand_over(edit client, edit server, promise)
  client.resolve(resolver, client.peer_root())
  carry(edit client, edit server)
  _ = server.call(imported, "get")
  expect story(edit server) == ["root.get"]
}

test "a result that was promised before its call was sent, and never called, needn't wait" {
  var client = Side.new(1), server = Side.new(2, "disk")
  (disk, resolver) = client.promise()
  cache = client.promised(client.call(disk, "echo", [client.host("cache")]))
  client.resolve(resolver, client.peer_root())
  carry(edit client, edit server)
  echo(edit server)
  carry(edit server, edit client)
  expect client.status(cache) == :local("cache")
}

test "a promise that resolves to a second one, which turns back, keeps its order" {
  var client = Side.new(1), server = Side.new(2, "disk")
  cache = client.promised(ask_for_own_cache(edit client))
  carry(edit client, edit server)
  invocation = invoked(edit server, "disk.echo")
  (later, resolver) = server.promise()
  server.answer(invocation.reply, "soon", [later])
  server.resolve(resolver, invocation.refs[0])

  _ = client.call(cache, "first")
  carry(edit server, edit client)
  _ = client.call(cache, "second")
  exchange(edit client, edit server)
  expect story(edit client) == ["returned soon", "cache.first", "cache.second"]
}

test "calls through a reference that was passed on go behind those that were made before" {
  var client = Side.new(1), server = Side.new(2, "disk")
  cache = client.promised(ask_for_own_cache(edit client))
  carry(edit client, edit server)
  echo(edit server)
  _ = client.call(cache, "first")
  carry(edit server, edit client)
  _ = client.call(cache, "second")
  _ = client.call(client.peer_root(), "use", [cache])

  carry(edit client, edit server)
  _ = server.call(invoked(edit server, "disk.use").refs[0], "third")
  exchange(edit client, edit server)
  expect story(edit client) == ["returned echoed", "cache.first", "cache.second", "cache.third"]
}

test "calls that were sent along with the call they waited on aren't overtaken" {
  var client = Side.new(1), server = Side.new(2, "disk")
  (disk, resolver) = client.promise()
  cache = client.promised(client.call(disk, "echo", [client.host("cache")]))
  _ = client.call(cache, "first")
  client.resolve(resolver, client.peer_root())
  messages = client.take_messages()
  server.receive(messages[0])
  echo(edit server)
  carry(edit server, edit client)

  _ = client.call(cache, "second")
  for message in messages[1..] { server.receive(message) }
  exchange(edit client, edit server)
  expect story(edit client) == ["returned echoed", "cache.first", "cache.second"]
}

test "a reference that's passed in a waiting call doesn't get ahead of its own waiting calls" {
  var client = Side.new(1), server = Side.new(2, "disk")
  (promise, resolver) = client.promise()
  var queue = client.share(promise)
  is_embargoed = each(false, true)
  if is_embargoed {
    queue = client.promised(client.call(client.peer_root(), "echo", [queue]))
    _ = client.call(queue, "early")
    carry(edit client, edit server)
    echo(edit server)
    carry(edit server, edit client)
  }

  // This puts "first" behind the call that hands its reference over.
  (passed, passed_resolver) = client.promise()
  _ = client.call(passed, "first")
  _ = client.call(queue, "use", [passed])
  client.resolve(passed_resolver, queue)
  client.resolve(resolver, client.peer_root())

  var seen = List<Text>()
  for _ in 0..10 {
    for message in client.take_messages() {
      server.receive(message)
      while server.next_event() is some(:invoked(invocation)) {
        seen.push(invocation.body)
        for ref in invocation.refs { _ = server.call(ref, "second") }
      }
    }

    carry(edit server, edit client)
  }

  expect seen.filter(body => body != "early") == ["use", "first", "second"]
}

test "a flush ends where it joins its promise's new route, unless a call has been held" {
  var side = Side.new(1, "root")
  (asked, old_route, new_route) = (QuestionId(1), ExportId(1), ExportId(2))
  side.receive(:call(asked, :root, "echo", [:promise(old_route), :promise(new_route)]))
  invocation = invoked(edit side, "root.echo")
  promise = side.share(invocation.refs[0])
  side.answer(invocation.reply, "echoed", invocation.refs)
  side.receive(:resolve(old_route, :yours(:result(asked, 1)), true))
  [_, :flush(_, flush), _] = side.take_messages() else panic("expected a flush")

  // The call counts even if it's cancelled.
  calls = List.filled_by(each(0, 1), _ => side.call(promise, "held"))
  if each(false, true) {
    for call in calls { side.cancel(call) }
  }

  side.receive(:flush(:result(asked, 1), Flush { ..flush, is_ours: false }))
  expect side.take_messages() == calls.map(_ => Message<Text>.flush(:exported(new_route), flush))
}
