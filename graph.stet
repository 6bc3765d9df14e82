// A session's references, where each one leads, and how many things pin it.
import ./backlog { Backlog, CallId, Item }
import ./links { Links, NodeId, depth_falls, reaches_by_steps }
import ./reasons { ShortFailure }
import ./small_set { SmallSet }
import ./wire { Address, ExportId, Failure }

pub type State<Object: Owned> =
  | object(Object)
  | broken(ShortFailure)
  | pending  // A promise that this side will resolve. Calls wait in its backlog.
  | alias  // A resolved promise. Calls follow its link.
  | remote(Remote)  // Calls are sent to the peer.
  | embargoed  // A resolved promise whose calls wait in its backlog until its old route is flushed.

pub data Remote {
  address: Address,
  is_promise: Bool,
  // Whether anything was sent this way, which a shorter route could overtake.
  is_used: Bool = false,
}

// A call that was aimed at a node and then sent, or a promise that has resolved to it.
pub type Dependent = call(CallId) | promise(NodeId)

pub type Node<Object: Owned> {
  pub state: State<Object>,
  pub readonly pins: Int = 1,  // How many handles, calls, exports, links and so on refer to it.
  pub readonly backlog: Backlog = Backlog.new(),
  // The exports that lead to a pending promise, each of which is announced when it settles.
  pub watchers: SmallSet<ExportId> = :empty,
  // What a cancellation has to find, besides the backlog.
  dependents: SmallSet<Dependent> = :empty,
}

pub type Graph<Object: Owned> {
  pub readonly nodes: Map<NodeId, Node<Object>>,
  // A resolved promise links to what it resolved to, and a call's promised result links to the
  // call's target. A link pins the node that it leads to.
  links: Links,
  // Nodes that nothing pins. They're removed later, so that unpinning one never recurses.
  garbage: List<NodeId>,
  // Nodes that have failed with `cycle`, or are bound to because they lead to one that has.
  pub readonly doomed: Set<NodeId> = Set(),
  pub readonly held_flushes: Size = 0,  // How many flushes all of the backlogs have.
}
  claim every id: NodeId {
    if @nodes.has(id) { @links.has_issued(id) }
  }
  claim every method except [node] { @keeps_ids(old self) }
  claim every method except [node] { @keeps_failures(old self) }
  // Only the graph's user changes a node's state, or has it move calls.
  claim every method except [node, enqueue, remove_call, remove_backlog, join_backlog] {
    @has_same_backlogs(old self)
  }
  claim every method except [node, add, collect] {
    every id: NodeId { identical(@state_of(id), (old self).state_of(id)) }
  }

pub fn Graph.new() -> Graph<Object> { Graph { nodes: Map(), links: Links.new(), garbage: [] } }

pub fn Graph.node(self, id: NodeId) -> edit Node<Object> {
  @nodes.get(id) else panic("a node stays in the graph while anything pins it")
}

// Adds a node, with one pin, which is the caller's. `after` is a node that has to resolve before
// this one can.
pub fn Graph.add(edit self, take state: State<Object>, after: NodeId? = none) -> NodeId {
  claim (old self).state_of(result) is none and identical(@state_of(result), some(state))
  claim if state is not :alias { @only_adds_to(old self) }
  claim if after is not none { @link_of(result) == after }
  claim if after is some(earlier) and (old @doomed).has(earlier) { @doomed.has(result) }
  claim every id: NodeId {
    id == result or identical(@state_of(id), (old self).state_of(id))
  }

  id = @links.add(after)
  if after is some(earlier) {
    @pin(earlier)
    if @doomed.has(earlier) { @doomed.add(id) }
  }

  @nodes[id] = Node { state }
  prove if @state_of(id) is not some(:alias) {
    every start: NodeId { @stop(start) == (old self).stop(start) }
  } by {
    prove every start: NodeId { @stop(start) == (old self).stop(start) } by {
      same_stop(old self, self, start)
    }
  }

  id
}

pub fn Graph.pin(edit self, id: NodeId) -> ignorable NodeId {
  claim every start: NodeId { @stop(start) == (old self).stop(start) } by {
    same_stop(old self, self, start)
  }

  @node(id).pins += 1
  id
}

pub fn Graph.pin_all(edit self, ids: [NodeId]) {
  for id in ids { @pin(id) }
}

pub fn Graph.unpin(edit self, id: NodeId) {
  edit node = @node(id)
  node.pins -= 1
  if node.pins == 0 { @garbage.push(id) }
}

pub fn Graph.unpin_all(edit self, ids: [NodeId]) {
  for id in ids { @unpin(id) }
}

// Removes one node that nothing pins, if there is one, and returns its state.
pub fn Graph.collect(edit self) -> State<Object>? {
  claim every id: NodeId {
    @state_of(id) is none or identical(@state_of(id), (old self).state_of(id))
  }

  claim every id: NodeId {
    if (old self).is_garbage(id) and (old self).state_of(id) is some(state) {
      identical(result, some(state))
        or (result is not none and @is_garbage(id) and identical(@state_of(id), some(state)))
    }
  }

  claim every id: NodeId {
    if (old @nodes).has(id) and not @nodes.has(id) { not @doomed.has(id) and @link_of(id) is none }
  }

  id = try @garbage.pop()
  node = @nodes.swap_remove(id) else panic("a node becomes garbage once")
  if not node.backlog.is_empty() { panic("a node is pinned while anything waits at it") }
  @unlink(id)
  @doomed.swap_remove(id)
  node.state
}

// Has a call or a flush wait at a node, behind all that's there.
pub fn Graph.enqueue(edit self, id: NodeId, item: Item) {
  claim @waiting_at(id) == (old self).waiting_at(id) + [item]
  claim every other: NodeId {
    other == id or @waiting_at(other) == (old self).waiting_at(other)
  }

  @node(id).backlog.push(item)
  if item is :flush(_) { @held_flushes += 1 }
}

// Takes one call out of a node's backlog, and leaves the rest in order.
pub fn Graph.remove_call(edit self, id: NodeId, call: CallId) {
  claim @waiting_at(id) == (old self).waiting_at(id).filter(item => item != :call(call))
  claim every other: NodeId {
    other == id or @waiting_at(other) == (old self).waiting_at(other)
  }

  @node(id).backlog.remove(call)
}

// Returns all that waited at a node, for the caller to pass on.
pub fn Graph.remove_backlog(edit self, id: NodeId) -> Backlog {
  claim result.in_order() == (old self).waiting_at(id) and @waiting_at(id).is_empty()
  claim every other: NodeId {
    other == id or @waiting_at(other) == (old self).waiting_at(other)
  }

  backlog = replace(edit @node(id).backlog, Backlog.new())
  @held_flushes -= backlog.count_flushes()
  backlog
}

// Moves all that waits at one node behind what waits at another.
pub fn Graph.join_backlog(edit self, from: NodeId, to: NodeId) {
  claim from == to or @waiting_at(to) == (old self).waiting_at(to) + (old self).waiting_at(from)
  claim every other: NodeId {
    other == to
      or @waiting_at(other) == if other == from { [] } else { (old self).waiting_at(other) }
  }

  backlog = replace(edit @node(from).backlog, Backlog.new())
  @node(to).backlog.append(backlog)
}

// Links a promise to what it resolves to, or returns false if that leads back to the promise.
pub fn Graph.link(edit self, from: NodeId, to: NodeId) -> Bool {
  claim result == not (old self).leads_to(to, from)
  claim if result { from != to and @link_of(from) == to }

  previous = @links.get(from)
  if not @links.link(from, to) { return false }
  @attach(from, to)
  if previous is some(id) { @detach(from, id) }
  true
}

pub fn Graph.unlink(edit self, from: NodeId) {
  if @links.get(from) is some(id) { @detach(from, id) }
  @links.unlink(from)
}

fn Graph.attach(edit self, promise: NodeId, to: NodeId) {
  @add_dependent(@pin(to), :promise(promise))
}

fn Graph.detach(edit self, promise: NodeId, from: NodeId) {
  @remove_dependent(from, :promise(promise))
  @unpin(from)
}

pub fn Graph.add_dependent(edit self, id: NodeId, dependent: Dependent) {
  edit node = @node(id)

  // An object, on either side, is never cancelled.
  if node.state is :object(_) | :remote(Remote { is_promise: false, .. }) { return }
  node.dependents.add(dependent)
}

pub fn Graph.remove_dependent(edit self, id: NodeId, dependent: Dependent) {
  @node(id).dependents.remove(dependent)
}

// Returns the sent calls and embargoed promises that lead to a node, directly or through aliases.
pub fn Graph.dependents_of(self, start: NodeId) -> List<Dependent> {
  var found = List<Dependent>(), unvisited: List<NodeId> = [start]
  while unvisited.pop() is some(id) {
    for dependent in @node(id).dependents.members() {
      if dependent is :promise(promise) and @node(promise).state is :alias {
        unvisited.push(promise)
      } else {
        found.push(dependent)
      }
    }
  }

  found
}

// Returns what a resolved promise was resolved to.
pub fn Graph.next(self, id: NodeId) -> NodeId {
  claim @link_of(id) == result
  claim @stop(result) != id by { depth_falls(@links, id) }

  @links.get(id) else panic("a resolved promise has a link")
}

// Returns the first node from `start` on that isn't an alias. It halves the path as it goes, so a
// long chain of promises is only slow once, and its middle can be collected.
pub fn Graph.follow(edit self, start: NodeId) -> NodeId {
  claim result == (old self).stop(start) and @state_of(result) is not none | some(:alias)
  claim every id: NodeId { @stop(id) == (old self).stop(id) }
  claim every goal: NodeId {
    @state_of(goal) is some(:alias) or @leads_to(result, goal) == (old self).leads_to(start, goal)
  }

  var at = start
  while @node(at).state is :alias {
    invariant every goal: NodeId {
      @state_of(goal) is some(:alias) or @leads_to(at, goal) == (old self).leads_to(start, goal)
    }

    invariant every id: NodeId { @stop(id) == (old self).stop(id) }
    invariant @stop(at) == (old self).stop(start)

    spec before = self
    if @node(@next(at)).state is :alias {
      @skip(at)
      prove every id: NodeId { @stop(id) == before.stop(id) } by { same_stop(before, self, id) }
    }

    proof reaches_by_steps(@links, at)
    at = @next(at)
  }

  at
}

// Returns where an embargoed promise leads, once it and any embargoes ahead of it are lifted. Like
// `follow`, it shortens the path, but only an embargoed promise may skip an embargo. Its flush
// waits at each one on its old route, so by the time that its own calls go on, there are none to
// overtake.
pub fn Graph.follow_past_embargoes(edit self, promise: NodeId) -> NodeId {
  require @nodes.get(promise)?.state is some(:embargoed)
  claim @state_of(result) is not none | some(:alias | :embargoed)
  claim every id: NodeId { @stop(id) == (old self).stop(id) }

  var at = promise
  loop {
    invariant @state_of(at) is some(:embargoed)

    next = @follow(@next(at))
    if @node(next).state is not :embargoed { return next }
    spec before = self
    @skip(at)
    prove every id: NodeId { @stop(id) == before.stop(id) } by { same_stop(before, self, id) }
    at = next
  }
}

// If an embargoed promise leads to `goal` past any embargoes, links it straight there and returns
// true. Its calls mustn't join one of those, which might later skip the embargo of `goal` itself.
pub fn Graph.skip_to(edit self, promise: NodeId, goal: NodeId) -> Bool {
  claim if result { @link_of(promise) == goal }

  if @follow_past_embargoes(promise) != goal { return false }
  while @next(promise) != goal { @skip(promise) }
  true
}

// Makes a node's link skip one step of its chain.
fn Graph.skip(edit self, from: NodeId) {
  middle = @next(from)
  @links.skip(from)
  @attach(from, @next(from))
  @detach(from, middle)
}

// Dooms a node and those that lead to it, and returns them. It doesn't go behind one that's already
// doomed, so each is only searched for once.
pub fn Graph.doom(edit self, start: NodeId) -> List<NodeId> {
  var found = List<NodeId>(), unvisited: List<NodeId> = [start]
  @doomed.add(start)
  while unvisited.pop() is some(id) {
    found.push(id)
    for waiter in @links.waiters_of(id) {
      if @doomed.add(waiter) { unvisited.push(waiter) }
    }
  }

  found
}

// The claims above are written in terms of these definitions, which are never compiled.

// A node's state, or none if it has been collected.
pub spec fn Graph.state_of(self, id: NodeId) -> State<Object>? { @nodes.get(id)?.state }

// Whether `add` has returned an id.
pub spec fn Graph.has_issued(self, id: NodeId) -> Bool { @links.has_issued(id) }

pub spec fn Graph.keeps_ids(self, before: Graph<Object>) -> Bool {
  every id: NodeId { @has_issued(id) or not before.has_issued(id) }
}

pub spec fn Graph.is_broken_or_gone(self, id: NodeId, failure: Failure) -> Bool {
  state = @state_of(id) else return @links.has_issued(id)
  state is :broken(reason) and reason == failure
}

// What had failed in `before` hasn't become anything else.
pub spec fn Graph.keeps_failures(self, before: Graph<Object>) -> Bool {
  every id: NodeId {
    every failure: Failure {
      if before.is_broken_or_gone(id, failure) { @is_broken_or_gone(id, failure) }
    }
  }
}

// Nothing pins a node, and it has yet to be collected.
pub spec fn Graph.is_garbage(self, id: NodeId) -> Bool { @garbage.has(id) }

// What waits at a node, oldest first.
pub spec fn Graph.waiting_at(self, id: NodeId) -> [Item] {
  if @nodes.get(id) is some(node) { node.backlog.in_order() } else { [] }
}

pub spec fn Graph.has_same_backlogs(self, other: Graph<Object>) -> Bool {
  every id: NodeId { @waiting_at(id) == other.waiting_at(id) }
}

// Each node has the same state in both graphs, and the same things wait at it.
pub spec fn Graph.is_like(self, other: Graph<Object>) -> Bool {
  every id: NodeId {
    identical(@state_of(id), other.state_of(id)) and @waiting_at(id) == other.waiting_at(id)
  }
}

// The nodes of `before` are as they were, and calls to them go where they did.
pub spec fn Graph.only_adds_to(self, before: Graph<Object>) -> Bool {
  every id: NodeId {
    @stop(id) == before.stop(id)
      and @waiting_at(id) == before.waiting_at(id)
      and (before.state_of(id) is none or identical(@state_of(id), before.state_of(id)))
      and if before.has_issued(id) { @has_issued(id) and @doomed.has(id) == before.doomed.has(id) }
  }
}

// Where a call to a node goes: to the first node from there on that isn't a resolved promise.
pub spec fn Graph.stop(self, start: NodeId) -> NodeId {
  claim @links.depth(result) <= @links.depth(start)
  decreases @links.depth(start)

  proof depth_falls(@links, start)

  if @alias_for(start) is some(next) { @stop(next) } else { start }
}

// Whether `start` is `promise`, has resolved to it, or is the result of a call that was aimed at
// it, by any number of such steps.
pub spec fn Graph.leads_to(self, start: NodeId, promise: NodeId) -> Bool {
  @links.reaches(start, promise)
}

pub spec fn Graph.link_of(self, id: NodeId) -> NodeId? { @links.get(id) }

// What a resolved promise sends its calls on to.
pub spec fn Graph.alias_for(self, id: NodeId) -> NodeId? {
  if @state_of(id) is some(:alias) { @links.get(id) } else { none }
}

// Skipping an alias doesn't change where any call goes.
proof fn same_stop<Object: Owned>(before: Graph<Object>, after: Graph<Object>, start: NodeId) {
  require every id: NodeId {
    after.alias_for(id) == before.alias_for(id)
      or (before.alias_for(id) is some(middle)
        and before.alias_for(middle) is some(next)
        and after.alias_for(id) == next)
  }

  claim after.stop(start) == before.stop(start)
  decreases before.links.depth(start)

  depth_falls(before.links, start)
  if after.alias_for(start) is some(next) { same_stop(before, after, next) }
}
