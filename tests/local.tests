// Calls and promises within one session.
import ./helpers { Side, invoked, returned, story }

test "a call reaches its object, and references go both ways" {
  var side = Side.new()
  folder = side.host("folder")
  question = side.call(folder, "open", [side.host("watcher")])
  open = invoked(edit side, "folder.open")
  _ = side.call(open.refs[0], "notify")
  _ = invoked(edit side, "watcher.notify")

  side.answer(open.reply, "opened", [side.host("file")])
  answer = returned(edit side, question)
  expect answer.body == "opened"
  _ = side.call(answer.refs[0], "read")
  expect story(edit side) == ["file.read"]
}

test "an invocation is answered once" {
  var side = Side.new()
  folder = side.host("folder")
  _ = side.call(folder, "open")
  reply = invoked(edit side, "folder.open").reply
  side.refuse(reply, :refused("locked"))
  expect side.answer(reply, "opened") fails :already_answered
  expect side.refuse(reply, :refused("again")) fails :already_answered
  expect story(edit side) == ["failed: locked"]
}

test "an object is released after its last reference and its last call" {
  var side = Side.new()
  file = side.host("file")
  second = side.share(file)
  _ = side.call(file, "read")
  side.release(file)
  side.release(second)
  reading = invoked(edit side, "file.read")
  expect story(edit side) == []
  side.answer(reading.reply, "text")
  expect story(edit side) == ["returned text", "released file"]
}

test "a call with a reference that's gone gives nothing away" {
  var side = Side.new()
  file = side.host("file")
  kept = side.host("kept")
  gone = side.share(kept)
  side.release(gone)
  expect side.release(gone) fails :ref_is_gone
  expect side.share(gone) fails :ref_is_gone
  expect side.call(gone, "read", [kept]) fails :ref_is_gone
  expect side.call(file, "copy", [kept, gone]) fails :ref_is_gone
  expect side.call(file, "copy", [kept, kept]) fails :ref_is_gone

  side.release(kept)
  expect story(edit side) == ["released kept"]
}
