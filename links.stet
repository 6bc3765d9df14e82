// Which reference waits on which. Each has at most one link, and no chain of links is ever a loop,
// which is what keeps a promise from resolving to itself.
import ./small_set { SmallSet }

// Names a reference within one session.
pub type NodeId = distinct Int

type Next = Map<NodeId, NodeId>
type Waiters = Map<NodeId, SmallSet<NodeId>>

// A search of more steps than this makes the index of waiters worth its cost.
const long_search = 16

spec data Bound { steps: Int }

pub type Links {
  next: Next = Map(),
  // The same links, by where they lead. Keeping this index slows every call by a third or more, so
  // it's left empty until it's asked for or a search has been long, and is then kept until the last
  // link goes.
  waiters: Waiters = Map(),
  last_id: Int = 0,
  // No chain is longer than this.
  longest: ProofOnly<Bound> = proof_only(Bound { steps: 0 }),
}
  // Every chain comes to an end.
  claim @longest.steps >= 0 and every id: NodeId { ends_within(@next, id, @longest.steps) }
  claim every id: NodeId {
    if @next.get(id) is some(to) { Int(to) <= @last_id }
  }
  claim @waiters.is_empty() or is_index_of(@waiters, @next)
  claim every method { @last_id >= old @last_id }

pub fn Links.new() -> Links { Links {} }

pub fn Links.get(self, from: NodeId) -> NodeId? { @next.get(from) }

// Returns the ids that link to `to`.
pub fn Links.waiters_of(edit self, to: NodeId) -> List<NodeId> {
  claim every from: NodeId {
    if @get(from) == to { result.has(from) }
  }

  claim identical(self, Links { ..old self, waiters: @waiters })

  if @waiters.is_empty() { @waiters = index_of(@next) }
  if @waiters.get(to) is some(ids) { ids.members() } else { [] }
}

// Returns a new id, linked to `to` if that's given. Nothing leads to a new id, so unlike `link`
// this has no chain to search.
pub fn Links.add(edit self, to: NodeId?) -> NodeId {
  require if to is some(target) { Int(target) <= @last_id }
  claim if to is not none { @get(result) == to }
  claim not (old self).has_issued(result) and @has_issued(result)
  claim every id: NodeId { id == result or @get(id) == (old self).get(id) }

  spec before = @next
  spec steps = @longest.steps
  @last_id += 1
  id = NodeId(@last_id)
  if to is some(target) {
    proof never_leads_to(before, target, id, steps)
    set_link(edit @next, edit @waiters, id, target)
    proof all_end_after_linking(before, @next, id, target, steps)
    @longest = proof_only(Bound { steps: 2 * steps + 1 })
  }

  id
}

// Replaces the link of `from`. If that would make a loop, it changes nothing and returns false.
pub fn Links.link(edit self, from: NodeId, to: NodeId) -> Bool {
  require Int(to) <= @last_id
  claim terminates
  claim result == not leads_to(old @next, to, from, old @longest.steps)
  claim if from == to { not result }
  claim if result { @get(from) == to } else { identical(self, old self) }
  claim every id: NodeId { id == from or @get(id) == (old self).get(id) }

  spec before = @next
  spec steps = @longest.steps
  :ruled_out(effort) = @search(to, from) else return false
  if effort > long_search and @waiters.is_empty() { @waiters = index_of(@next) }
  set_link(edit @next, edit @waiters, from, to)
  proof all_end_after_linking(before, @next, from, to, steps)
  @longest = proof_only(Bound { steps: 2 * steps + 1 })
  true
}

type Search = found | ruled_out(steps: Int)

// Says whether `start` leads to `goal`. It walks ahead from `start` and, if there's an index, back
// from `goal` at the same pace, so it's over as soon as either side runs out.
fn Links.search(self, start: NodeId, goal: NodeId) -> Search {
  spec most = @longest.steps

  claim terminates
  claim (result is :found) == leads_to(@next, start, goal, most)

  var ahead = start, steps = 0
  var behind = goal, unvisited = List<NodeId>(), listed = 0
  while ahead != goal {
    invariant steps <= most and ends_within(@next, ahead, most - steps)

    // If the goal is on the chain at all, it is still ahead.
    invariant leads_to(@next, start, goal, most) == leads_to(@next, ahead, goal, most - steps)
    invariant if leads_to(@next, start, goal, most) {
      leads_to(@next, start, behind, most)
        or any id in unvisited { leads_to(@next, start, id, most) }
    }

    decreases most - steps

    ahead = @get(ahead) else return :ruled_out(steps)
    steps += 1
    if @waiters.is_empty() or behind == start { continue }
    proof arrives_by_a_link(@next, start, behind, most)
    if @waiters.get(behind) is some(ids) {
      if listed + ids.count() > steps { continue }
      listed += ids.count()
      unvisited.append(ids.members())
    }

    behind = unvisited.pop() else return :ruled_out(steps)
  }

  :found
}

pub fn Links.unlink(edit self, from: NodeId) {
  claim every id: NodeId {
    @get(id) == if id == from { none } else { (old self).get(id) }
  }

  spec before = @next
  set_link(edit @next, edit @waiters, from, none)
  prove every id: NodeId { ends_within(@next, id, @longest.steps) } by {
    ends_after_shortening(before, @next, id, @longest.steps)
  }
}

// Makes `from` skip one step of its chain, if there's another after it.
pub fn Links.skip(edit self, from: NodeId) {
  claim @get(from) == (second_step(old @next, from) else (old self).get(from))
  claim every id: NodeId { id == from or @get(id) == (old self).get(id) }

  // Only the step that's skipped drops out of any chain.
  claim every start: NodeId {
    every goal: NodeId {
      (old self).get(from) == goal or @reaches(start, goal) == (old self).reaches(start, goal)
    }
  }

  spec before = @next
  middle = @get(from) else return
  after = @get(middle) else return
  set_link(edit @next, edit @waiters, from, after)
  prove every start: NodeId {
    every goal: NodeId {
      if goal != middle {
        @reaches(start, goal) == leads_to(before, start, goal, @longest.steps)
      }
    }
  } by {
    leads_after_skipping(before, @next, from, start, goal, @longest.steps)
  }

  prove every id: NodeId { ends_within(@next, id, @longest.steps) } by {
    ends_after_shortening(before, @next, id, @longest.steps)
  }
}

// Every change to a link is made here, which keeps the index, if there is one, up to date.
fn set_link(edit next: Next, edit waiters: Waiters, from: NodeId, to: NodeId?) {
  proved require waiters.is_empty() or is_index_of(waiters, next)
  claim waiters.is_empty() or is_index_of(waiters, next)
  claim every id: NodeId {
    next.get(id) == if id == from { to } else { (old next).get(id) }
  }

  previous = if to is some(target) { next.put(from, target) } else { next.swap_remove(from) }
  if waiters.is_empty() { return }
  if previous is some(target) and edit waiters.get(target) is some(ids) {
    ids.remove(from)
    if ids.count() == 0 { waiters.swap_remove(target) }
  }

  if to is some(target) { waiters.get_or_insert(target, :empty).add(from) }
}

fn index_of(next: Next) -> Waiters {
  claim is_index_of(result, next)

  var waiters: Waiters = Map()
  for from, to in next {
    invariant every done: NodeId {
      if next.get(done) is some(target) and not _rest.has(done) {
        waiters.get(target) is some(ids) and ids.has(done)
      }
    }

    waiters.get_or_insert(to, :empty).add(from)
  }

  waiters
}

// The claims above are written in terms of these definitions, which are never compiled.

// Whether `add` has returned an id.
pub spec fn Links.has_issued(self, id: NodeId) -> Bool { Int(id) <= @last_id }

// Whether `goal` is on the chain that begins with `start`.
pub spec fn Links.reaches(self, start: NodeId, goal: NodeId) -> Bool {
  leads_to(@next, start, goal, @longest.steps)
}

// How many links there are from `start` to the end of its chain.
pub spec fn Links.depth(self, start: NodeId) -> Int {
  opaque

  claim result >= 0

  steps_to_end(@next, start, @longest.steps)
}

spec fn steps_to_end(next: Next, start: NodeId, steps: Int) -> Int {
  claim result >= 0
  decreases max(steps, 0)

  after = next.get(start) else return 0
  if steps > 0 { 1 + steps_to_end(next, after, steps - 1) } else { 0 }
}

spec fn is_index_of(waiters: Waiters, next: Next) -> Bool {
  every from: NodeId {
    if next.get(from) is some(to) { waiters.get(to) is some(ids) and ids.has(from) }
  }
}

spec fn ends_within(next: Next, start: NodeId, steps: Int) -> Bool {
  decreases max(steps, 0)

  after = next.get(start) else return steps >= 0
  steps > 0 and ends_within(next, after, steps - 1)
}

spec fn leads_to(next: Next, start: NodeId, goal: NodeId, steps: Int) -> Bool {
  decreases max(steps, 0)

  if start == goal { return true }
  after = next.get(start) else return false
  steps > 0 and leads_to(next, after, goal, steps - 1)
}

spec fn second_step(next: Next, start: NodeId) -> NodeId? { next.get(try next.get(start)) }

spec fn only_linked(before: Next, after: Next, from: NodeId, to: NodeId) -> Bool {
  every id: NodeId {
    after.get(id) == if id == from { some(to) } else { before.get(id) }
  }
}

proof fn ends_within_more(next: Next, start: NodeId, steps: Int, more: Int) {
  require ends_within(next, start, steps) and steps <= more
  claim ends_within(next, start, more)
  decreases max(steps, 0)

  if next.get(start) is some(after) { ends_within_more(next, after, steps - 1, more - 1) }
}

proof fn spare_steps_are_unused(next: Next, start: NodeId, steps: Int) {
  require ends_within(next, start, steps)
  claim steps_to_end(next, start, steps + 1) == steps_to_end(next, start, steps)
  decreases max(steps, 0)

  if next.get(start) is some(after) { spare_steps_are_unused(next, after, steps - 1) }
}

pub proof fn depth_falls(links: Links, start: NodeId) {
  claim if links.get(start) is some(after) { links.depth(after) < links.depth(start) }

  if links.get(start) is some(after) {
    spare_steps_are_unused(links.next, after, links.longest.steps - 1)
  }
}

proof fn spare_steps_reach_nothing(next: Next, start: NodeId, goal: NodeId, steps: Int) {
  require ends_within(next, start, steps)
  claim leads_to(next, start, goal, steps + 1) == leads_to(next, start, goal, steps)
  decreases max(steps, 0)

  if next.get(start) is some(after) { spare_steps_reach_nothing(next, after, goal, steps - 1) }
}

// `reaches` follows a chain to its end, however long that is.
pub proof fn reaches_by_steps(links: Links, start: NodeId) {
  claim every goal: NodeId {
    links.reaches(start, goal)
      == (start == goal or (links.get(start) is some(after) and links.reaches(after, goal)))
  } by {
    if links.get(start) is some(after) {
      spare_steps_reach_nothing(links.next, after, goal, links.longest.steps - 1)
    }
  }
}

proof fn leads_after_skipping(
  before: Next,
  after: Next,
  from: NodeId,
  start: NodeId,
  goal: NodeId,
  steps: Int,
) {
  require second_step(before, from) is some(to) and only_linked(before, after, from, to)
  require ends_within(before, start, steps) and before.get(from) != some(goal)
  claim leads_to(after, start, goal, steps) == leads_to(before, start, goal, steps)
  decreases max(steps, 0)

  if after.get(start) is some(next) {
    if start == from {
      ends_within_more(before, next, steps - 2, steps - 1)
      spare_steps_reach_nothing(before, next, goal, steps - 2)
    }

    leads_after_skipping(before, after, from, next, goal, steps - 1)
  }
}

proof fn never_leads_to(next: Next, start: NodeId, goal: NodeId, steps: Int) {
  require start != goal and every id: NodeId { next.get(id) != some(goal) }
  claim not leads_to(next, start, goal, steps)
  decreases max(steps, 0)

  if steps > 0 and next.get(start) is some(after) { never_leads_to(next, after, goal, steps - 1) }
}

proof fn arrives_by_a_link(next: Next, start: NodeId, goal: NodeId, steps: Int) {
  claim if start != goal and leads_to(next, start, goal, steps) {
    any last: NodeId {
      next.get(last) == some(goal) and leads_to(next, start, last, steps)
    }
  }

  decreases max(steps, 0)

  if steps > 0 and next.get(start) is some(after) {
    arrives_by_a_link(next, after, goal, steps - 1)
  }
}

// A chain that doesn't pass through the new link is as it was.
proof fn ends_as_before(
  before: Next,
  after: Next,
  from: NodeId,
  to: NodeId,
  start: NodeId,
  steps: Int,
) {
  require only_linked(before, after, from, to)
  require ends_within(before, start, steps) and not leads_to(before, start, from, steps)
  claim ends_within(after, start, steps)
  decreases max(steps, 0)

  if before.get(start) is some(second) {
    ends_as_before(before, after, from, to, second, steps - 1)
  }
}

// Any other chain goes as far as the new link, and then follows a chain that ends.
proof fn ends_after_linking(
  before: Next,
  after: Next,
  from: NodeId,
  to: NodeId,
  start: NodeId,
  steps: Int,
  rest: Int,
) {
  require only_linked(before, after, from, to)
  require ends_within(before, start, steps) and ends_within(after, to, rest)
  claim ends_within(after, start, steps + rest + 1)
  decreases max(steps, 0)

  if start == from {
    ends_within_more(after, to, rest, steps + rest)
  } else if before.get(start) is some(second) {
    ends_after_linking(before, after, from, to, second, steps - 1, rest)
  }
}

proof fn all_end_after_linking(before: Next, after: Next, from: NodeId, to: NodeId, steps: Int) {
  require only_linked(before, after, from, to) and not leads_to(before, to, from, steps)
  require every id: NodeId { ends_within(before, id, steps) }
  claim every id: NodeId { ends_within(after, id, 2 * steps + 1) } by {
    ends_as_before(before, after, from, to, to, steps)
    ends_after_linking(before, after, from, to, id, steps, steps)
  }
}

// Dropping links, or skipping steps, makes no chain longer.
proof fn ends_after_shortening(before: Next, after: Next, start: NodeId, steps: Int) {
  require every id: NodeId {
    after.get(id) is none
      or after.get(id) == before.get(id)
      or after.get(id) == second_step(before, id)
  }

  require ends_within(before, start, steps)
  claim ends_within(after, start, steps)
  decreases max(steps, 0)

  if after.get(start) is some(next) {
    if before.get(start) != some(next) { ends_within_more(before, next, steps - 2, steps - 1) }
    ends_after_shortening(before, after, next, steps - 1)
  }
}
