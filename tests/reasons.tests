// The limit on the size of a failure's reason.
import json
import pipelining { Descriptor, ExportId, Failure, QuestionId, Ref }
import sim
import /test/traffic { carry }
import ./helpers { Side, echo, invoked, returned, story }

const long = Failure.refused("x".repeat(50_000))
const cut = Failure.refused("x".repeat(1024))

test "a refusal is cut to 1,024 bytes, at a whole character" {
  (reason, expected) = each(
    ("x".repeat(1024), "x".repeat(1024)),
    ("x".repeat(1025), "x".repeat(1024)),
    ("x".repeat(1023) + "é", "x".repeat(1023)),
    ("€".repeat(342), "€".repeat(341)),
    ("", ""),
  )

  var client = Side.new(1), server = Side.new(2, "disk")
  _ = client.call(client.peer_root(), "open")
  carry(edit client, edit server)
  server.refuse(invoked(edit server, "disk.open").reply, :refused(reason))
  carry(edit server, edit client)
  expect story(edit client) == ["failed: {expected}"]
}

test "a rejection is cut for local calls and for status" {
  var side = Side.new(1)
  (promise, resolver) = side.promise()
  _ = side.call(promise, "early")
  side.reject(resolver, long)
  _ = side.call(promise, "late")
  expect story(edit side) == ["failed: {cut}", "failed: {cut}"]
  expect side.status(promise) == :broken(cut)
}

// Calls the peer's root, and returns the id that the peer would answer with.
fn ask(edit side: Side) -> QuestionId {
  _ = side.call(side.peer_root(), "ask")
  some(:call(id, ..)) = side.take_messages().last() else panic("the call was sent")
  id
}

test "a long reason anywhere in a message is accepted, and cut" {
  var side = Side.new(1, "root")
  side.receive(:failed(ask(edit side), long))
  expect story(edit side) == ["failed: {cut}"]

  side.receive(:call(QuestionId(1), :root, "take", [:promise(ExportId(1)), :broken(long)]))
  side.receive(:resolve(ExportId(1), :broken(long), false))
  side.receive(:returned(ask(edit side), "", [:broken(long)]))
  given = invoked(edit side, "root.take").refs
  some(:returned(_, answer)) = side.next_event() else panic("the call was answered")
  for ref in [given[0], given[1], answer.refs[0]] { expect side.status(ref) == :broken(cut) }
  expect not side.is_closed
}

test "a peer can't multiply a long reason by having its references echoed" {
  var server = Side.new(2, "root")
  promised = List.filled(2_000, Descriptor.yours(:result(QuestionId(1), 0)))
  server.receive(:call(QuestionId(1), :root, "echo", [:broken(long)]))
  server.receive(:call(QuestionId(2), :root, "echo", promised))
  for _ in 0..2 { echo(edit server, "root.echo") }

  answers = server.take_messages()
  expect answers.sum(answer => json.encode(answer).size) < 2_200_000
  expect answers == [
    :returned(QuestionId(1), "echoed", [:broken(cut)]),
    :returned(QuestionId(2), "echoed", List.filled(2_000, Descriptor.broken(cut))),
  ]
}

test "bodies are never cut" {
  var client = Side.new(1), server = Side.new(2, "root")
  body = "x".repeat(50_000)
  question = client.call(client.peer_root(), body)
  carry(edit client, edit server)
  server.answer(invoked(edit server, "root.{body}").reply, body)
  carry(edit server, edit client)
  expect returned(edit client, question).body == body
}

// A plain model of the cut, which goes a character at a time.
fn longest_beginning(reason: Str) -> Text {
  var kept = ""
  for char in reason.chars {
    if kept.size + char.utf8_size() > 1024 { break }
    kept.push_char(char)
  }

  kept
}

// Each way that a reason can come into a session. The last four are messages.
type Source = refuse | reject | failed | resolve | call | returned

fn broken_ref(edit side: Side, source: Source, failure: Failure) -> Ref {
  match source {
    :reject => {
      (promise, resolver) = side.promise()
      side.reject(resolver, failure)
      promise
    }
    :refuse => {
      question = side.call(side.host("own"), "ask")
      side.refuse(invoked(edit side, "own.ask").reply, failure)
      side.promised(question)
    }
    :failed | :returned => {
      promise = side.promised(side.call(side.peer_root(), "ask"))
      some(:call(id, ..)) = side.take_messages().last() else panic("the call was sent")
      side.receive(
        if source is :failed { :failed(id, failure) } else { :returned(id, "", [:broken(failure)]) }
      )
      promise
    }
    :resolve => {
      side.receive(:call(QuestionId(1), :root, "take", [:promise(ExportId(1))]))
      side.receive(:resolve(ExportId(1), :broken(failure), false))
      invoked(edit side, "root.take").refs[0]
    }
    :call => {
      side.receive(:call(QuestionId(1), :root, "take", [:broken(failure)]))
      invoked(edit side, "root.take").refs[0]
    }
  }
}

// The padding brings the drawn characters up to the limit.
test "any reason from any source keeps as many whole characters as fit" (end: List<Char>) {
  var reason = "x".repeat(1024 - Sim.below(12))
  for char in end { reason.push_char(char) }
  expected = Failure.refused(longest_beginning(reason))

  var side = Side.new(1, "root")
  ref = broken_ref(edit side, each(Source.all), :refused(reason))
  expect side.status(ref) == :broken(expected)
  _ = side.call(ref, "read")
  expect story(edit side).last() == "failed: {expected}"
  _ = side.call(side.peer_root(), "take", [ref])
  some(:call(_, _, _, sent)) = side.take_messages().last() else panic("the call was sent")
  expect sent == [:broken(expected)]
}
