// A set that takes little room, and allocates nothing, until it has a second member. Each reference
// has three of these, and few of them ever do.

pub type SmallSet<T: Key + Plain> = empty | one(T) | many(Box<Set<T>>)

pub fn SmallSet.has(self, member: T) -> Bool {
  match self {
    :empty => false
    :one(only) => only == member
    :many(all) => all.value.has(member)
  }
}

pub fn SmallSet.count(self) -> Size {
  match self {
    :empty => 0
    :one(_) => 1
    :many(all) => all.value.size
  }
}

pub fn SmallSet.members(self) -> List<T> {
  claim every member: T { result.has(member) == @has(member) }

  match self {
    :empty => []
    :one(only) => [only]
    :many(all) => all.value.keys()
  }
}

pub fn SmallSet.add(edit self, member: T) {
  claim every other: T { @has(other) == ((old self).has(other) or other == member) }

  match edit self {
    :empty => self = :one(member)
    :one(only) => self = :many(Box.of(Set.of([only, member])))
    :many(all) => all.value.add(member)
  }
}

pub fn SmallSet.remove(edit self, member: T) {
  claim every other: T { @has(other) == ((old self).has(other) and other != member) }

  match edit self {
    :empty => {}
    :one(only) => if only == member { self = :empty }
    :many(all) => all.value.swap_remove(member)
  }
}
