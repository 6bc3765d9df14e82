test "a link that would close a loop is refused" {
  var links = Links.new()
  a = links.add(none)
  b = links.add(a)
  c = links.add(b)
  expect not links.link(a, a) and not links.link(a, b) and not links.link(a, c)
  expect links.get(a) is none

  links.unlink(b)
  expect links.link(a, c) and links.get(a) == c
}

test "skipping shortens a chain, and stops at its end" {
  var links = Links.new()
  a = links.add(none)
  b = links.add(a)
  c = links.add(b)
  for _ in 0..2 {
    links.skip(c)
    expect links.get(c) == a and links.get(b) == a
  }
}

type Position = Int where 0 <= it < 40
type Change = link(Position, Position) | unlink(Position) | skip(Position)

test "the index holds the links and nothing else, and goes with them" (changes: List<Change>) {
  var links = Links.new(), ids = List<NodeId>()
  for _ in 0..39 { ids.push(links.add(ids.last())) }
  ids.push(links.add(none))
  expect links.waiters.is_empty()
  expect links.link(ids[39], ids[38]) and not links.waiters.is_empty()

  // No change touches this link, so the index lasts through all of them.
  ids.push(links.add(ids[0]))
  for change in changes {
    match change {
      :link(from, to) => _ = links.link(ids[from], ids[to])
      :unlink(from) => links.unlink(ids[from])
      :skip(from) => links.skip(ids[from])
    }

    for id in ids {
      waiters = Set.of(ids.filter(other => links.get(other) == id))
      indexed = links.waiters.get(id).map(found => Set.of(found.members()))
      expect indexed == if waiters.is_empty() { none } else { some(waiters) }
    }
  }

  for id in ids { links.unlink(id) }
  expect links.waiters.is_empty()
}
