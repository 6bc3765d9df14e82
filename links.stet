// Which reference waits on which. Each has at most one link, and no chain of links is ever a loop,
// which is what keeps a promise from resolving to itself.

// Names a reference within one session.
pub type NodeId = distinct Int

spec data Bound { steps: Int }

pub type Links {
  next: Map<NodeId, NodeId> = Map(),
  last_id: Int = 0,
  // No chain is longer than this.
  longest: ProofOnly<Bound> = proof_only(Bound { steps: 0 }),
}
  // Every chain comes to an end.
  claim @longest.steps >= 0 and every id: NodeId { ends_within(@next, id, @longest.steps) }
  claim every id: NodeId {
    if @next.get(id) is some(to) { Int(to) <= @last_id }
  }

pub fn Links.new() -> Links { Links {} }

pub fn Links.get(self, from: NodeId) -> NodeId? { @next.get(from) }

// Returns a new id, linked to `to` if that's given. Nothing leads to a new id, so unlike `link`
// this has no chain to search.
pub fn Links.add(edit self, to: NodeId?) -> NodeId {
  require if to is some(target) { Int(target) <= @last_id }
  claim if to is not none { @get(result) == to }
  claim every id: NodeId { id == result or @get(id) == (old self).get(id) }

  spec before = @next
  spec steps = @longest.steps
  @last_id += 1
  id = NodeId(@last_id)
  if to is some(target) {
    proof never_leads_to(before, target, id, steps)
    @next[id] = target
    proof all_end_after_linking(before, @next, id, target, steps)
    @longest = proof_only(Bound { steps: 2 * steps + 1 })
  }

  id
}

// Replaces the link of `from`. If that would make a loop, it changes nothing and returns false.
pub fn Links.link(edit self, from: NodeId, to: NodeId) -> Bool {
  require Int(to) <= @last_id
  claim terminates
  claim result == not leads_to(old @next, to, from, old @longest.steps)
  claim if from == to { not result }
  claim if result { @get(from) == to } else { identical(self, old self) }
  claim every id: NodeId { id == from or @get(id) == (old self).get(id) }

  spec before = @next
  spec steps = @longest.steps
  spec var left = steps
  var at = to
  while at != from {
    invariant left >= 0 and ends_within(before, at, left)
    invariant leads_to(before, to, from, steps) == leads_to(before, at, from, left)
    decreases left

    at = @get(at) else {
      @next[from] = to
      proof all_end_after_linking(before, @next, from, to, steps)
      @longest = proof_only(Bound { steps: 2 * steps + 1 })
      return true
    }

    spec left -= 1
  }

  false
}

pub fn Links.unlink(edit self, from: NodeId) {
  claim every id: NodeId {
    @get(id) == if id == from { none } else { (old self).get(id) }
  }

  spec before = @next
  _ = @next.swap_remove(from)
  prove every id: NodeId { ends_within(@next, id, @longest.steps) } by {
    ends_after_shortening(before, @next, id, @longest.steps)
  }
}

// Makes `from` skip one step of its chain, if there's another after it.
pub fn Links.skip(edit self, from: NodeId) {
  claim @get(from) == (second_step(old @next, from) else (old self).get(from))
  claim every id: NodeId { id == from or @get(id) == (old self).get(id) }

  spec before = @next
  middle = @get(from) else return
  @next[from] = @get(middle) else return
  prove every id: NodeId { ends_within(@next, id, @longest.steps) } by {
    ends_after_shortening(before, @next, id, @longest.steps)
  }
}

// The claims above are written in terms of these definitions, which are never compiled.

type Next = Map<NodeId, NodeId>

spec fn ends_within(next: Next, start: NodeId, steps: Int) -> Bool {
  decreases max(steps, 0)

  after = next.get(start) else return steps >= 0
  steps > 0 and ends_within(next, after, steps - 1)
}

spec fn leads_to(next: Next, start: NodeId, goal: NodeId, steps: Int) -> Bool {
  decreases max(steps, 0)

  if start == goal { return true }
  after = next.get(start) else return false
  steps > 0 and leads_to(next, after, goal, steps - 1)
}

spec fn second_step(next: Next, start: NodeId) -> NodeId? { next.get(try next.get(start)) }

spec fn only_linked(before: Next, after: Next, from: NodeId, to: NodeId) -> Bool {
  every id: NodeId {
    after.get(id) == if id == from { some(to) } else { before.get(id) }
  }
}

proof fn ends_within_more(next: Next, start: NodeId, steps: Int, more: Int) {
  require ends_within(next, start, steps) and steps <= more
  claim ends_within(next, start, more)
  decreases max(steps, 0)

  if next.get(start) is some(after) { ends_within_more(next, after, steps - 1, more - 1) }
}

proof fn never_leads_to(next: Next, start: NodeId, goal: NodeId, steps: Int) {
  require start != goal and every id: NodeId { next.get(id) != some(goal) }
  claim not leads_to(next, start, goal, steps)
  decreases max(steps, 0)

  if steps > 0 and next.get(start) is some(after) { never_leads_to(next, after, goal, steps - 1) }
}

// A chain that doesn't pass through the new link is as it was.
proof fn ends_as_before(
  before: Next,
  after: Next,
  from: NodeId,
  to: NodeId,
  start: NodeId,
  steps: Int,
) {
  require only_linked(before, after, from, to)
  require ends_within(before, start, steps) and not leads_to(before, start, from, steps)
  claim ends_within(after, start, steps)
  decreases max(steps, 0)

  if before.get(start) is some(second) {
    ends_as_before(before, after, from, to, second, steps - 1)
  }
}

// Any other chain goes as far as the new link, and then follows a chain that ends.
proof fn ends_after_linking(
  before: Next,
  after: Next,
  from: NodeId,
  to: NodeId,
  start: NodeId,
  steps: Int,
  rest: Int,
) {
  require only_linked(before, after, from, to)
  require ends_within(before, start, steps) and ends_within(after, to, rest)
  claim ends_within(after, start, steps + rest + 1)
  decreases max(steps, 0)

  if start == from {
    ends_within_more(after, to, rest, steps + rest)
  } else if before.get(start) is some(second) {
    ends_after_linking(before, after, from, to, second, steps - 1, rest)
  }
}

proof fn all_end_after_linking(before: Next, after: Next, from: NodeId, to: NodeId, steps: Int) {
  require only_linked(before, after, from, to) and not leads_to(before, to, from, steps)
  require every id: NodeId { ends_within(before, id, steps) }
  claim every id: NodeId { ends_within(after, id, 2 * steps + 1) } by {
    ends_as_before(before, after, from, to, to, steps)
    ends_after_linking(before, after, from, to, id, steps, steps)
  }
}

// Dropping links, or skipping steps, makes no chain longer.
proof fn ends_after_shortening(before: Next, after: Next, start: NodeId, steps: Int) {
  require every id: NodeId {
    after.get(id) is none
      or after.get(id) == before.get(id)
      or after.get(id) == second_step(before, id)
  }

  require ends_within(before, start, steps)
  claim ends_within(after, start, steps)
  decreases max(steps, 0)

  if after.get(start) is some(next) {
    if before.get(start) != some(next) { ends_within_more(before, next, steps - 2, steps - 1) }
    ends_after_shortening(before, after, next, steps - 1)
  }
}
