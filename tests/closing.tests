// Losing the connection.
import pipelining { EmbargoId, ExportId, Failure, Flush, QuestionId }
import /test/traffic { carry }
import ./helpers { Side, echo, hand_over, invoked, story }

const lost: Text = "failed: {Failure.disconnected}"

test "closing fails each call that needs the other side, once" {
  var client = Side.new(1)
  folder = client.promised(client.call(client.peer_root(), "open", [client.host("watcher")]))
  _ = client.call(folder, "list")
  client.close()
  client.close()
  expect story(edit client) == [lost, lost, "released watcher"]

  _ = client.call(folder, "list")
  _ = client.call(client.peer_root(), "open")
  expect story(edit client) == [lost, lost] and client.take_messages().is_empty()
}

test "an invocation can be answered after closing, and local calls still work" {
  var client = Side.new(1), server = Side.new(2, "disk")
  _ = client.call(client.peer_root(), "open")
  carry(edit client, edit server)
  reply = invoked(edit server, "disk.open").reply
  server.close()
  server.answer(reply, "opened", [server.host("file")])
  expect story(edit server).sorted() == ["released disk", "released file"]

  _ = server.call(server.host("log"), "write")
  expect story(edit server) == ["log.write"] and server.take_messages().is_empty()
}

test "a held call doesn't skip ahead of one that was lost" {
  var client = Side.new(1), server = Side.new(2, "disk")
  cache = client.promised(client.call(client.peer_root(), "echo", [client.host("cache")]))
  carry(edit client, edit server)
  echo(edit server)
  _ = client.call(cache, "first")
  carry(edit server, edit client)
  _ = client.call(cache, "second")
  client.close()
  expect story(edit client) == ["returned echoed", lost, lost, "released cache"]
}

test "a closed session sends nothing, even about a flush that it was holding" {
  var side = Side.new(1, "disk")
  (question, imported) = (QuestionId(1), ExportId(1))
  side.receive(:call(question, :root, "take", [:promise(imported)]))
  echo(edit side, "disk.take")
  side.receive(:resolve(imported, :yours(:root), true))
  side.receive(:flush(:result(question, 0), Flush { embargo: EmbargoId(1), is_ours: true }))
  side.close()
  expect side.take_messages().is_empty()
}

test "calls from both sides still wait on a promise after closing, and then arrive in order" {
  var client = Side.new(1), server = Side.new(2, "root")
  (promise, resolver) = client.promise()
  _ = server.call(hand_over(edit client, edit server, promise), "theirs")
  carry(edit server, edit client)
  _ = client.call(promise, "mine")
  client.close()
  expect story(edit client) == [lost]  // This is the call that handed the promise over.

  client.resolve(resolver, client.host("file"))
  expect story(edit client) == ["file.theirs", "file.mine"]
}
