// A program with two sessions, which gives one a handle from the other.
import pipelining { Misuse }
import ./helpers { Side, carry, exchange, invoked, story }

expect "{Misuse.wrong_session}" == "the handle belongs to another session"

test "one client's answer can't be sent to another" {
  var a = Side.new(1, "root"), b = Side.new(2, "root")
  var client_a = Side.new(1), client_b = Side.new(1)
  _ = client_a.call(client_a.peer_root(), "ask")
  _ = client_b.call(client_b.peer_root(), "ask")
  carry(edit client_a, edit a)
  carry(edit client_b, edit b)
  (reply_a, reply_b) = (invoked(edit a, "root.ask").reply, invoked(edit b, "root.ask").reply)

  expect b.answer(reply_a, "secret for A") fails :wrong_session
  expect b.refuse(reply_a, :refused("secret for A")) fails :wrong_session
  expect b.take_messages().is_empty()

  a.answer(reply_a, "secret for A")
  b.answer(reply_b, "secret for B")
  exchange(edit client_a, edit a)
  exchange(edit client_b, edit b)
  expect story(edit client_a) == ["returned secret for A"]
  expect story(edit client_b) == ["returned secret for B"]
}

test "one session's reference doesn't reach another's object" {
  (id_a, id_b) = each((1, 2), (0, -1), (Int.max_value(), Int.min_value()))
  var a = Side.new(id_a), b = Side.new(id_b)
  (public, private) = (a.host("public"), b.host("private"))

  expect b.call(public, "read") fails :wrong_session
  expect b.share(public) fails :wrong_session
  expect b.release(public) fails :wrong_session
  expect b.status(public) fails :wrong_session
  expect story(edit b) == [] and public != private
}

test "a call with another session's reference gives nothing away" {
  var a = Side.new(1), b = Side.new(2)
  (own, foreign, root) = (b.host("own"), a.host("foreign"), b.peer_root())
  usage = b.usage()
  expect b.call(root, "take", [own, foreign]) fails :wrong_session
  expect b.usage() == usage

  b.release(own)
  expect b.call(root, "take", [own, foreign]) fails :wrong_session
}

test "another session's handles don't settle a promise, whether or not the session is closed" {
  var a = Side.new(1), b = Side.new(2)
  (promise_a, resolver_a) = a.promise()
  (promise_b, resolver_b) = b.promise()
  question_a = a.call(promise_a, "read")
  _ = b.call(promise_b, "read")
  (file_a, file_b) = (a.host("a"), b.host("b"))

  for is_closed in [false, true] {
    if is_closed { b.close() }
    expect b.promised(question_a) fails :wrong_session
    expect b.reject(resolver_a, :refused("no")) fails :wrong_session
    expect b.resolve(resolver_a, file_b) fails :wrong_session
    expect b.resolve(resolver_b, file_a) fails :wrong_session
  }

  b.resolve(resolver_b, file_b)
  expect story(edit b) == ["b.read"]
}
