// What the tests in tests/ can't see from outside the package.

test "a peer can't pile up cancelled invocations, which `usage` doesn't count, at a busy host" {
  var side = Session<Int, Int>.new(1, 0)
  side.receive(:call(QuestionId(0), :root, 0, []))
  for id in 1..100 {
    side.receive(:call(QuestionId(id), :root, id, []))
    side.receive(:cancel(QuestionId(id)))
    _ = side.take_messages()
    side.receive(:finish(QuestionId(id)))
    expect side.usage().calls == 1 and side.events.size <= 2
  }
}
