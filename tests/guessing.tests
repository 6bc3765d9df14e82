// A peer that guesses what's in a message that hasn't been taken.
import pipelining { EmbargoId, ExportId, Failure, Flush, Message, ProtocolError, QuestionId }
import /test/traffic { carry }
import ./helpers { Side, echo, events, invoked, returned, story }

const asked = QuestionId(3)
const given = ExportId(4)
const theirs = QuestionId(1)

const guesses: List<(Message<Text>, ProtocolError)> = [
  (:call(theirs, :exported(given), "steal", []), :unknown_export(given)),
  (:release(given), :unknown_export(given)),
  (
    :flush(:exported(given), Flush { embargo: EmbargoId(1), is_ours: true }),
    :unknown_export(given),
  ),
  (:call(theirs, :root, "steal", [:yours(:exported(given))]), :unknown_export(given)),
  (:returned(asked, "guess", []), :unknown_question(asked)),
  (:failed(asked, :cancelled), :unknown_question(asked)),
]

test "a call and what it carries can't be named until its message is taken" {
  (guess, error) = guesses[each(0..guesses.size)]
  var client = Side.new(1)
  question = client.call(client.peer_root(), "secret", [client.host("x")])
  if each(false, true) {
    expect client.take_messages() == [:call(asked, :root, "secret", [:object(given)])]
    expect client.receive(guess) succeeds
  } else {
    expect client.receive(guess) fails error
    expect events(edit client) == [:failed(question, :disconnected), :released("x")]
    expect client.is_closed and client.take_messages().is_empty()
  }
}

fn server_with_an_answer_waiting() -> Side {
  var server = Side.new(2, "disk")
  server.receive(:call(theirs, :root, "open", []))
  server.answer(invoked(edit server, "disk.open").reply, "opened", [server.host("y")])
  server
}

test "a question can't be finished until its answer is taken" {
  var server = server_with_an_answer_waiting()
  if each(false, true) {
    _ = server.take_messages()
    expect server.receive(:finish(theirs)) succeeds
  } else {
    expect server.receive(:finish(theirs)) fails :finished_early(theirs)
    expect server.is_closed
  }
}

test "a question can't be finished until its failure is taken" {
  var server = Side.new(2, "disk")
  server.receive(:call(theirs, :root, "open", []))
  server.refuse(invoked(edit server, "disk.open").reply, :refused("locked"))
  if each(false, true) {
    _ = server.take_messages()
    expect server.receive(:finish(theirs)) succeeds
  } else {
    expect server.receive(:finish(theirs)) fails :finished_early(theirs)
  }
}

test "a promise can be called while its resolution waits, but what that exports can't" {
  var client = Side.new(1)
  (promise, resolver) = client.promise()
  _ = client.call(client.peer_root(), "keep", [promise])
  [:call(_, _, _, [:promise(promised)])] = client.take_messages() else panic("expected a call")
  client.resolve(resolver, client.host("x"))
  var leaked = copy client
  [:resolve(_, :object(resolved), _)] = leaked.take_messages() else panic("expected a resolution")
  is_taken = each(false, true)
  if is_taken { _ = client.take_messages() }

  client.receive(:call(theirs, :exported(promised), "a", []))
  expect story(edit client) == ["x.a"]
  guess: Message<Text> = :call(QuestionId(2), :exported(resolved), "b", [])
  if is_taken {
    client.receive(guess)
    expect story(edit client) == ["x.b"]
  } else {
    expect client.receive(guess) fails :unknown_export(resolved)
    expect story(edit client) == ["failed: {Failure.disconnected}"]
  }
}

test "a question's result can be called, and it can be cancelled, while its answer waits" {
  var server = server_with_an_answer_waiting()
  server.receive(:call(QuestionId(2), :result(theirs, 0), "read", []))
  expect story(edit server) == ["y.read"]
  expect server.receive(:cancel(theirs)) succeeds
}

test "an embargo can't be lifted until its flush is taken" {
  var client = Side.new(1), server = Side.new(2, "disk")
  echoing = client.call(client.peer_root(), "echo", [client.host("x")])
  echoed = client.promised(echoing)
  a = client.call(echoed, "a")
  server.receive(client.take_messages()[0])
  echo(edit server)
  carry(edit server, edit client)
  _ = returned(edit client, echoing)
  b = client.call(echoed, "b")

  embargo = EmbargoId(7)
  var leaked = copy client
  expect leaked.take_messages()[0] is :flush(_, flush) and flush.embargo == embargo
  expect client.receive(:flushed(embargo)) fails :unknown_embargo(embargo)
  expect events(edit client)
    == [:failed(a, :disconnected), :failed(b, :disconnected), :released("x")]
}
