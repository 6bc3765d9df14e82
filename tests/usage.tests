// Each thing that a peer can pile up shows in `usage()`, and goes when the peer lets it go.
import pipelining { EmbargoId, ExportId, Flush, QuestionId, Usage }
import /test/traffic { carry }
import ./helpers { Side, events, exchange, invoked, nothing, returned, story }

const only_root = Usage { ..nothing, references: 1 }

test "a call counts on each side until its caller has heard" {
  var client = Side.new(1), server = Side.new(2, "disk")
  disk = client.peer_root()
  question = client.call(disk, "ping")
  client.release(disk)
  carry(edit client, edit server)
  expect client.usage() == Usage { ..nothing, references: 1, calls: 1 }
  expect server.usage() == Usage { ..only_root, calls: 1 }

  server.answer(invoked(edit server, "disk.ping").reply, "pong")
  carry(edit server, edit client)
  expect client.usage() == Usage { ..nothing, calls: 1, messages: 1 }
  expect server.usage() == Usage { ..only_root, calls: 1 }

  _ = returned(edit client, question)
  carry(edit client, edit server)
  expect client.usage() == nothing and server.usage() == only_root
}

test "answers that a peer never finishes, and objects that it never releases, are counted" {
  var side = Side.new(1, "disk"), files = List<ExportId>()
  for number in 1..=5 {
    side.receive(:call(QuestionId(number), :root, "open", []))
    side.answer(invoked(edit side, "disk.open").reply, "opened", [side.host("file")])
    [:returned(_, _, [:object(file)])] = side.take_messages() else panic("expected a file")
    files.push(file)
    expect side.usage()
      == Usage { ..nothing, references: 1 + number, calls: number, exports: number }
  }

  for number in 1..=5 { side.receive(:finish(QuestionId(number))) }
  expect side.usage() == Usage { ..nothing, references: 6, exports: 5 } and story(edit side) == []

  for file in files { side.receive(:release(file)) }
  expect side.usage() == only_root and story(edit side) == List.filled(5, "released file")
}

test "calls that wait on an unanswered one are counted, with their targets and arguments" {
  var side = Side.new(1, "disk")
  first = QuestionId(0)
  side.receive(:call(first, :root, "open", []))
  reply = invoked(edit side, "disk.open").reply
  for number in 1..=5 {
    side.receive(:call(QuestionId(number), :result(first, number), "", [:object(ExportId(number))]))
    expect side.usage()
      == Usage { ..nothing, references: 1 + 2 * number, calls: 1 + number, imports: number }
  }

  expect story(edit side) == []
  side.refuse(reply, :refused("locked"))
  expect side.usage() == Usage { ..nothing, references: 1 + 6, calls: 6, messages: 6 + 5 }

  side.close()
  expect side.usage() == nothing
}

test "the messages that a peer causes, and doesn't read, are counted" {
  var side = Side.new(1, "disk")
  for id in 1..=1_000 {
    side.receive(:flush(:root, Flush { embargo: EmbargoId(id), is_ours: true }))
  }

  expect side.usage() == Usage { ..only_root, messages: 1_000 }
  if each(false, true) {
    expect side.take_messages().size == 1_000 and side.usage() == only_root
  } else {
    side.close()
    expect side.usage() == nothing
  }
}

test "a call's message isn't counted once it's cancelled" {
  var client = Side.new(1)
  disk = client.peer_root()
  questions = ["a", "b", "c"].map(body => client.call(disk, body))
  expect client.usage().messages == 3
  client.cancel(questions[1])
  expect client.usage().messages == 2
}

test "a chain of promises counts at its own side until a call through it shortens it" {
  var client = Side.new(1), server = Side.new(2, "disk")
  opening = client.call(client.peer_root(), "open")
  carry(edit client, edit server)
  promises = List.filled_by(3, _ => server.promise())
  server.answer(invoked(edit server, "disk.open").reply, "opened", [promises[0].0])
  exchange(edit client, edit server)
  file = returned(edit client, opening).refs[0]
  for at in 1..3 { server.resolve(promises[at - 1].1, promises[at].0) }
  expect server.usage() == Usage { ..nothing, references: 4, exports: 1 }
  expect client.status(file) == :unresolved

  reading = client.call(file, "read")
  carry(edit client, edit server)
  expect server.usage() == Usage { ..nothing, references: 3, calls: 1, exports: 1 }

  server.reject(promises[2].1, :refused("gone"))
  messages = server.take_messages()
  expect messages is [:resolve(..), :failed(..)]
  for message in messages { client.receive(message) }
  expect events(edit client) == [:failed(reading, :refused("gone"))]
  expect client.status(file) == :broken(:refused("gone"))
}
