// Losing the connection.
import pipelining { Failure }
import ./helpers { Side, carry, invoked, story }

const lost: Text = "failed: {Failure.disconnected}"

test "closing fails each call that needs the other side, once" {
  var client = Side.new()
  folder = client.promised(client.call(client.peer_root(), "open", [client.host("watcher")]))
  _ = client.call(folder, "list")
  client.close()
  client.close()
  expect story(edit client) == [lost, lost, "released watcher"]

  _ = client.call(folder, "list")
  _ = client.call(client.peer_root(), "open")
  expect story(edit client) == [lost, lost] and client.take_messages().is_empty()
}

test "an invocation can be answered after closing, and local calls still work" {
  var client = Side.new(), server = Side.new("disk")
  _ = client.call(client.peer_root(), "open")
  carry(edit client, edit server)
  reply = invoked(edit server, "disk.open").reply
  server.close()
  server.answer(reply, "opened", [server.host("file")])
  expect story(edit server).sorted() == ["released disk", "released file"]

  _ = server.call(server.host("log"), "write")
  expect story(edit server) == ["log.write"] and server.take_messages().is_empty()
}

test "a held call doesn't skip ahead of one that was lost" {
  var client = Side.new(), server = Side.new("disk")
  cache = client.promised(client.call(client.peer_root(), "echo", [client.host("cache")]))
  carry(edit client, edit server)
  invocation = invoked(edit server, "disk.echo")
  server.answer(invocation.reply, "echoed", invocation.refs)
  _ = client.call(cache, "first")
  carry(edit server, edit client)
  _ = client.call(cache, "second")
  client.close()
  expect story(edit client) == ["returned echoed", lost, lost, "released cache"]
}
