// Cancelling a call whose message hasn't been taken.
import pipelining { EmbargoId, Event, ExportId, Failure, Flush, Message, Question, QuestionId, Ref }
import pipelining { Usage }
import /test/traffic { carry }
import ./helpers { Side, echo, events, exchange, hand_over, invoked, nothing, returned, story }

const cancelled: Text = "failed: {Failure.cancelled}"

// Takes the messages, which all have to be calls, and returns their bodies.
fn take_calls(edit side: Side) -> List<Text> { side.take_messages().map(body_of) }

fn body_of(message: Message<Text>) -> Text {
  :call(_, _, body, _) = message else panic("expected a call")
  body
}

// The server takes its events after each message.
fn deliver(messages: [Message<Text>], edit server: Side) -> List<Event<Text, Text>> {
  messages.flat_map(message => {
    server.receive(message)
    events(edit server)
  })
}

test "the calls on either side of a cancelled one are sent, and it isn't" {
  var client = Side.new(1), server = Side.new(2, "disk")
  disk = client.peer_root()
  questions = ["a", "b", "c"].map(body => client.call(disk, body))
  client.cancel(questions[1])
  messages = client.take_messages()
  expect messages.map(body_of) == ["a", "c"]

  [:invoked(a), :invoked(c)] = deliver(messages, edit server) else panic("expected two calls")
  for call in [a, c] { server.answer(call.reply, call.body) }
  exchange(edit client, edit server)
  expect story(edit server) == []
  expect client.next_event() == :failed(questions[1], :cancelled)
  expect story(edit client) == ["returned a", "returned c"]
}

test "a chain that's cancelled before it's taken leaves nothing" {
  var client = Side.new(1)
  disk = client.peer_root()
  first = client.call(disk, "docs")
  folder = client.promised(first)
  second = client.call(folder, "notes.txt")
  file = client.promised(second)
  third = client.call(file, "read")

  client.cancel(first)
  expect events(edit client)
    == [:failed(first, :cancelled), :failed(second, :cancelled), :failed(third, :cancelled)]
  for ref in [folder, file] { expect client.status(ref) == :broken(:cancelled) }
  for ref in [disk, folder, file] { client.release(ref) }
  expect client.usage() == nothing and client.take_messages().is_empty()
}

test "what a call was given is released without a word from the other side" {
  var client = Side.new(1)
  question = client.call(client.peer_root(), "keep", [client.host("x")])
  client.cancel(question)
  expect events(edit client) == [:failed(question, :cancelled), :released("x")]
  expect client.usage() == Usage { ..nothing, references: 1 }
  expect client.take_messages().is_empty()
}

test "calls that wait on a cancelled one aren't sent, even if it was" {
  var client = Side.new(1), server = Side.new(2, "disk")
  first = client.call(client.peer_root(), "docs")
  carry(edit client, edit server)
  reply = invoked(edit server, "disk.docs").reply
  second = client.call(client.promised(first), "notes.txt")
  third = client.call(client.promised(second), "read")

  client.cancel(first)
  expect events(edit client)
    == [:failed(first, :cancelled), :failed(second, :cancelled), :failed(third, :cancelled)]
  messages = client.take_messages()
  expect messages is [:cancel(_)]
  expect deliver(messages, edit server) == [:cancelled(reply)]
}

test "a call whose message was taken is followed by its cancellation" {
  var client = Side.new(1), server = Side.new(2, "disk")
  question = client.call(client.peer_root(), "a")
  taken = client.take_messages()
  client.cancel(question)
  later = client.take_messages()
  expect later is [:cancel(_)]

  [:invoked(call), :cancelled(reply)] = deliver(taken + later, edit server) else {
    panic("expected a call and its cancellation")
  }

  expect call.body == "a" and call.reply == reply
}

test "a call that waited on my promise isn't sent" {
  var client = Side.new(1)
  (promise, resolver) = client.promise()
  questions = ["a", "b"].map(body => client.call(promise, body))
  client.resolve(resolver, client.peer_root())
  client.cancel(questions[0])
  expect take_calls(edit client) == ["b"]
}

test "a cancelled call of the other side's isn't passed back" {
  var client = Side.new(1), server = Side.new(2, "disk")
  log = client.promised(client.call(client.peer_root(), "echo", [client.host("log")]))
  carry(edit client, edit server)
  echo(edit server)
  first = client.call(log, "first", [client.host("x")])
  _ = client.call(client.promised(first), "waits")
  _ = client.call(log, "second")
  carry(edit client, edit server)

  client.cancel(first)
  carry(edit client, edit server)
  messages = server.take_messages()
  expect messages.filter(message => message is :call(..) | :cancel(_)).map(body_of) == ["second"]

  for message in messages { client.receive(message) }
  exchange(edit client, edit server)
  expect story(edit client) == [cancelled, cancelled, "returned echoed", "released x", "log.second"]
}

test "the other side gets a broken reference for the result of a call that it never gets" {
  var client = Side.new(1, "root"), server = Side.new(2, "root")
  (promise, resolver) = client.promise()
  resolved = hand_over(edit client, edit server, promise)
  asking = server.call(server.peer_root(), "ask")
  carry(edit server, edit client)

  opening = client.call(client.peer_root(), "docs")
  _ = client.call(client.peer_root(), "index", [client.promised(opening)])
  client.answer(invoked(edit client, "root.ask").reply, "here", [client.promised(opening)])
  client.resolve(resolver, client.promised(opening))
  client.cancel(opening)

  exchange(edit client, edit server)
  carried = invoked(edit server, "root.index").refs[0]
  answered = returned(edit server, asking).refs[0]
  for ref in [carried, answered, resolved] { expect server.status(ref) == :broken(:cancelled) }
  expect story(edit server) == [] and story(edit client) == [cancelled]
}

test "the other side hears nothing of a promise that only a cancelled call was given" {
  var client = Side.new(1)
  (outer, outer_resolver) = client.promise()
  (inner, inner_resolver) = client.promise()
  question = client.call(client.peer_root(), "keep", [outer])
  cancel_at = each(0..3)
  if cancel_at == 0 { client.cancel(question) }
  client.resolve(outer_resolver, inner)
  if cancel_at == 1 { client.cancel(question) }
  client.resolve(inner_resolver, client.host("x"))
  if cancel_at == 2 { client.cancel(question) }

  expect story(edit client) == [cancelled, "released x"] and client.take_messages().is_empty()
  expect client.usage() == Usage { ..nothing, references: 1 }
}

test "a flush isn't sent to the result of a call that isn't" {
  var client = Side.new(1, "root"), server = Side.new(2, "root")
  (promise, resolver) = client.promise()
  echoing = client.call(client.peer_root(), "echo", [promise])
  carry(edit client, edit server)
  echo(edit server, "root.echo")
  echoed = client.promised(echoing)
  _ = client.call(echoed, "early")
  carry(edit server, edit client)
  _ = client.call(echoed, "held")
  carry(edit client, edit server)

  // The call and the flush come back, and go on to the new result.
  opening = client.call(client.peer_root(), "docs")
  client.resolve(resolver, client.promised(opening))
  carry(edit server, edit client)
  client.cancel(opening)
  expect story(edit client) == ["returned echoed"] + List.filled(3, cancelled)
  messages = client.take_messages()
  expect not messages.any(message => message is :call(..) | :flush(..))

  expect deliver(messages, edit server) == []
  exchange(edit client, edit server)
  expect story(edit client) == [] and client.usage().calls == 0
}

test "a call that's never sent still has later calls wait for a flush" {
  var client = Side.new(1), server = Side.new(2, "disk")
  echoed = client.promised(client.call(client.peer_root(), "echo", [client.host("x")]))
  carry(edit client, edit server)
  client.cancel(client.call(echoed, "a"))
  echo(edit server)
  carry(edit server, edit client)
  _ = client.call(echoed, "b")
  expect client.status(echoed) == :unresolved
  expect story(edit client) == [cancelled, "returned echoed"]

  exchange(edit client, edit server)
  expect story(edit client) == ["x.b"]
}

const theirs = QuestionId(1)
const imported = ExportId(1)

// The other side gives this one a promise, and is answered with the result of a new call. Returns
// that promise and that call.
fn trade(edit side: Side, given: ExportId = imported) -> (Ref, Question) {
  side.receive(:call(theirs, :root, "trade", [:promise(given)]))
  invocation = invoked(edit side, "root.trade")
  opening = side.call(side.peer_root(), "docs")
  side.answer(invocation.reply, "traded", [side.promised(opening)])
  (invocation.refs[0], opening)
}

test "a flush of the other side's that isn't sent on is cancelled" {
  var side = Side.new(1, "root")
  (_, opening) = trade(edit side)
  embargo = EmbargoId(1)
  side.receive(:flush(:result(theirs, 0), Flush { embargo, is_ours: true }))
  side.cancel(opening)
  expect side.take_messages()
    == [:returned(theirs, "traded", [:broken(:cancelled)]), :flush_cancelled(embargo)]
}

test "calls don't go on waiting for a flush of mine that isn't sent on" {
  var side = Side.new(1, "root")
  side.receive(:call(QuestionId(0), :root, "take", [:promise(imported)]))
  promise = invoked(edit side, "root.take").refs[0]
  side.receive(:resolve(imported, :promise(ExportId(2)), true))
  _ = side.call(promise, "held")
  [:flush(_, flush), _] = side.take_messages() else panic("expected a flush")

  (_, opening) = trade(edit side, given: ExportId(3))
  side.receive(:flush(:result(theirs, 0), Flush { ..flush, is_ours: false }))
  side.cancel(opening)
  expect story(edit side) == [cancelled, cancelled] and side.status(promise) == :broken(:cancelled)
}

test "a promise isn't announced if it fails along with the call that carries it" {
  var side = Side.new(1, "root")
  (promise, opening) = trade(edit side)
  side.receive(:resolve(imported, :yours(:result(theirs, 0)), true))
  _ = side.take_messages()
  held = side.call(promise, "held")
  file = side.promised(side.call(side.promised(opening), "notes.txt"))
  _ = side.call(file, "write", [side.promised(held)])

  side.cancel(opening)
  expect story(edit side) == List.filled(4, cancelled)
  expect side.take_messages() is [:cancel(_)] and side.usage().exports == 0
}
