test "a link that would close a loop is refused" {
  var links = Links.new()
  a = links.add(none)
  b = links.add(a)
  c = links.add(b)
  expect not links.link(a, a) and not links.link(a, b) and not links.link(a, c)
  expect links.get(a) is none

  links.unlink(b)
  expect links.link(a, c) and links.get(a) == c
}

test "skipping shortens a chain, and stops at its end" {
  var links = Links.new()
  a = links.add(none)
  b = links.add(a)
  c = links.add(b)
  for _ in 0..2 {
    links.skip(c)
    expect links.get(c) == a and links.get(b) == a
  }
}
