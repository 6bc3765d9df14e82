type Member = Int where 0 <= it < 5

test "a small set has the members that a Set would, in its order" (changes: List<(Bool, Member)>) {
  var small: SmallSet<Int> = :empty, plain = Set<Int>()
  for (is_added, member) in changes {
    if is_added {
      small.add(member)
      plain.add(member)
    } else {
      small.remove(member)
      plain.swap_remove(member)
    }

    expect small.members() == plain.keys() and small.count() == plain.size
    expect small.has(member) == is_added
  }
}

test "a small set keeps its members, in order, as it gives room back" {
  var small: SmallSet<Int> = :empty, plain = Set<Int>()
  for member in 0..100 {
    small.add(member)
    plain.add(member)
  }

  for member in 0..100 {
    small.remove(member)
    plain.swap_remove(member)
    expect small.members() == plain.keys() and plain.all(left => small.has(left))
  }
}
