// A set that takes little room, and allocates nothing, until it has a second member. Each reference
// has three of these, and few of them ever do. It gives room back as members leave, since a
// session's `usage` only counts those that are left.

pub type SmallSet<T: Key + Plain> = empty | one(T) | many(Box<Many<T>>)

// `peak` is the most members that there have been since the set last gave room back.
type Many<T: Key + Plain> { members: Set<T>, peak: Size }

// Freeing room for so few would only mean allocating it again.
const spare_room = 8

pub fn SmallSet.has(self, member: T) -> Bool {
  match self {
    :empty => false
    :one(only) => only == member
    :many(all) => all.value.members.has(member)
  }
}

pub fn SmallSet.count(self) -> Size {
  match self {
    :empty => 0
    :one(_) => 1
    :many(all) => all.value.members.size
  }
}

pub fn SmallSet.members(self) -> List<T> {
  claim every member: T { result.has(member) == @has(member) }

  match self {
    :empty => []
    :one(only) => [only]
    :many(all) => all.value.members.keys()
  }
}

pub fn SmallSet.add(edit self, member: T) {
  claim every other: T { @has(other) == ((old self).has(other) or other == member) }

  match edit self {
    :empty => self = :one(member)
    :one(only) => self = :many(Box.of(Many { members: Set.of([only, member]), peak: 2 }))
    :many(all) => all.value.add(member)
  }
}

// Only the smaller of the two is moved, or a set that's handed down a long chain would take
// quadratic time.
pub fn SmallSet.add_all(edit self, take other: SmallSet<T>) {
  if other.count() > @count() { swap(edit self, edit other) }
  for member in other.members() { @add(member) }
}

pub fn SmallSet.remove(edit self, member: T) {
  claim every other: T { @has(other) == ((old self).has(other) and other != member) }

  match edit self {
    :empty => {}
    :one(only) => if only == member { self = :empty }
    :many(all) => all.value.remove(member)
  }
}

fn Many.add(edit self, member: T) {
  @members.add(member)
  @peak = max(@peak, @members.size)
}

// Shrinking only once three quarters have left keeps the average cost constant.
fn Many.remove(edit self, member: T) {
  @members.swap_remove(member)
  if @peak > 4 * @members.size + spare_room {
    @members.shrink_to_fit()
    @peak = @members.size
  }
}
