// Calls and promises within one session.
import pipelining { Failure }
import ./helpers { Side, invoked, returned, story }

test "a call reaches its object, and references go both ways" {
  var side = Side.new(1)
  folder = side.host("folder")
  question = side.call(folder, "open", [side.host("watcher")])
  open = invoked(edit side, "folder.open")
  _ = side.call(open.refs[0], "notify")
  _ = invoked(edit side, "watcher.notify")

  side.answer(open.reply, "opened", [side.host("file")])
  answer = returned(edit side, question)
  expect answer.body == "opened"
  _ = side.call(answer.refs[0], "read")
  expect story(edit side) == ["file.read"]
}

test "an invocation is answered once" {
  var side = Side.new(1)
  folder = side.host("folder")
  _ = side.call(folder, "open")
  reply = invoked(edit side, "folder.open").reply
  side.refuse(reply, :refused("locked"))
  expect side.answer(reply, "opened") fails :already_answered
  expect side.refuse(reply, :refused("again")) fails :already_answered
  expect story(edit side) == ["failed: locked"]
}

test "an object is released after its last reference and its last call" {
  var side = Side.new(1)
  file = side.host("file")
  second = side.share(file)
  _ = side.call(file, "read")
  side.release(file)
  side.release(second)
  reading = invoked(edit side, "file.read")
  expect story(edit side) == []
  side.answer(reading.reply, "text")
  expect story(edit side) == ["returned text", "released file"]
}

test "a call with a reference that's gone gives nothing away" {
  var side = Side.new(1)
  file = side.host("file")
  kept = side.host("kept")
  gone = side.share(kept)
  side.release(gone)
  expect side.release(gone) fails :ref_is_gone
  expect side.share(gone) fails :ref_is_gone
  expect side.call(gone, "read", [kept]) fails :ref_is_gone
  expect side.call(file, "copy", [kept, gone]) fails :ref_is_gone
  expect side.call(file, "copy", [kept, kept]) fails :ref_is_gone

  side.release(kept)
  expect story(edit side) == ["released kept"]
}

test "a handle that's given away is spent, and so is a resolver that's used" {
  var side = Side.new(1)
  (argument, result, target) = (side.host("argument"), side.host("result"), side.host("file"))
  (promise, resolver) = side.promise()
  _ = side.call(promise, "read", [argument])
  side.resolve(resolver, target)
  side.answer(invoked(edit side, "file.read").reply, "text", [result])

  for ref in [argument, result, target] { expect side.release(ref) fails :ref_is_gone }
  expect side.reject(resolver, :refused("late")) fails :already_settled
}

test "calls wait on a promise, and then arrive in order" {
  var side = Side.new(1)
  (promise, resolver) = side.promise()
  for body in ["one", "two"] { _ = side.call(promise, body) }
  expect story(edit side) == [] and side.status(promise) == :unresolved

  side.resolve(resolver, side.host("file"))
  _ = side.call(promise, "three")
  expect story(edit side) == ["file.one", "file.two", "file.three"]
  expect side.status(promise) == :local("file")
}

test "calls that move to another promise go behind those that wait there" {
  var side = Side.new(1)
  (outer, outer_resolver) = side.promise()
  (inner, inner_resolver) = side.promise()
  outer_calls = List.filled_by(each(0..4), n => "outer{n}")
  inner_calls = List.filled_by(each(0..4), n => "inner{n}")
  for body in outer_calls { _ = side.call(outer, body) }
  for body in inner_calls { _ = side.call(inner, body) }
  side.resolve(outer_resolver, inner)
  side.resolve(inner_resolver, side.host("file"))
  expect story(edit side) == (inner_calls + outer_calls).map(body => "file.{body}")
}

test "a rejected promise fails each call once, and lets go of its arguments" {
  var side = Side.new(1)
  (promise, resolver) = side.promise()
  _ = side.call(promise, "one", [side.host("watcher")])
  _ = side.call(promise, "two")
  side.reject(resolver, :refused("no"))
  expect story(edit side) == ["failed: no", "failed: no", "released watcher"]

  expect side.reject(resolver, :refused("again")) fails :already_settled
  expect side.resolve(resolver, promise) fails :already_settled
  _ = side.call(promise, "three")
  expect story(edit side) == ["failed: no"]
}

test "a ring of promises is rejected" {
  var side = Side.new(1)
  ring = List.filled_by(each(1..=4), _ => side.promise())
  for (promise, _) in ring { _ = side.call(promise, "read") }
  for at, (_, resolver) in ring {
    side.resolve(resolver, side.share(ring[(at + 1) % ring.size].0))
  }

  expect story(edit side) == ring.map(_ => "failed: {Failure.cycle}")
  for (promise, _) in ring { expect side.status(promise) == :broken(:cycle) }
}

test "each reference in a result can be called before it exists" {
  var side = Side.new(1)
  question = side.call(side.host("disk"), "pipe")
  for index in 0..3 { _ = side.call(side.promised(question, index), "close") }
  reply = invoked(edit side, "disk.pipe").reply
  expect story(edit side) == []

  side.answer(reply, "made", [side.host("reader"), side.host("writer")])
  expect story(edit side)
    == ["reader.close", "writer.close", "returned made", "failed: {Failure.no_such_ref(2)}"]
}

test "a result can be promised until its event is taken" {
  var side = Side.new(1)
  question = side.call(side.host("folder"), "open")
  side.answer(invoked(edit side, "folder.open").reply, "opened", [side.host("file")])
  expect side.status(side.promised(question)) == :local("file")
  expect side.status(side.promised(question, 1)) == :broken(:no_such_ref(1))

  _ = returned(edit side, question)
  expect side.promised(question) fails :question_is_over
}

test "a failure spreads down a chain of calls" {
  var side = Side.new(1)
  var question = side.call(side.host("folder"), "open")
  for _ in 0..3 { question = side.call(side.promised(question), "open") }
  side.refuse(invoked(edit side, "folder.open").reply, :refused("locked"))
  expect side.status(side.promised(question)) == :broken(:refused("locked"))
  expect story(edit side) == List.filled(4, "failed: locked")
}

test "an answer that is its own promise is rejected" {
  var side = Side.new(1)
  question = side.call(side.host("folder"), "open")
  file = side.promised(question)
  _ = side.call(file, "read")
  side.answer(invoked(edit side, "folder.open").reply, "opened", [file])
  expect side.status(returned(edit side, question).refs[0]) == :broken(:cycle)
  expect story(edit side) == ["failed: {Failure.cycle}"]
}

test "a promise can't resolve to the result of a call that waits on it" {
  var side = Side.new(1)
  (promise, resolver) = side.promise()
  side.resolve(resolver, side.promised(side.call(promise, "open")))
  expect story(edit side) == ["failed: {Failure.cycle}"]
}
