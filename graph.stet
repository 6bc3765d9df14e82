// A session's references, where each one leads, and how many things hold it.
import ./backlog { Backlog }
import ./links { Links, NodeId }
import ./wire { Address, ExportId, Failure }

pub type State<Object: Owned> =
  | object(Object)
  | broken(Failure)
  | pending  // A promise that this side will resolve. Calls wait in its backlog.
  | alias  // A resolved promise. Calls follow its link.
  | remote(Remote)  // Calls are sent to the peer.
  | embargoed  // A resolved promise whose calls wait in its backlog until its old route is flushed.

pub data Remote {
  address: Address,
  is_promise: Bool,
  // Whether anything was sent this way, which a shorter route could overtake.
  is_used: Bool = false,
}

pub data Node<Object: Owned> {
  state: State<Object>,
  holders: Int = 1,
  backlog: Backlog = Backlog.new(),
  // The exports of a pending promise, each of which is announced when it settles.
  watchers: Set<ExportId> = Set(),
}

pub type Graph<Object: Owned> {
  pub readonly nodes: Map<NodeId, Node<Object>>,
  // A resolved promise links to what it resolved to, and a call's promised result links to the
  // call's target. A link holds the node that it leads to.
  links: Links,
  // Nodes that nothing holds. They're removed later, so that dropping one never recurses.
  garbage: List<NodeId>,
  pub readonly has_refused_cycle: Bool = false,
}

pub fn Graph.new() -> Graph<Object> { Graph { nodes: Map(), links: Links.new(), garbage: [] } }

pub fn Graph.node(self, id: NodeId) -> edit Node<Object> {
  @nodes.get(id) else panic("a node stays in the graph while anything holds it")
}

// Adds a node, which the caller holds. `after` is a node that has to resolve before this one can.
pub fn Graph.add(edit self, take state: State<Object>, after: NodeId? = none) -> NodeId {
  id = @links.add(after)
  if after is some(earlier) { @hold(earlier) }
  @nodes[id] = Node { state }
  id
}

pub fn Graph.hold(edit self, id: NodeId) -> ignorable NodeId {
  @node(id).holders += 1
  id
}

pub fn Graph.drop(edit self, id: NodeId) {
  edit node = @node(id)
  node.holders -= 1
  if node.holders == 0 { @garbage.push(id) }
}

pub fn Graph.drop_all(edit self, ids: [NodeId]) {
  for id in ids { @drop(id) }
}

// Removes one node that nothing holds, if there is one, and returns its state.
pub fn Graph.collect(edit self) -> State<Object>? {
  id = try @garbage.pop()
  node = @nodes.swap_remove(id) else panic("a node becomes garbage once")
  @unlink(id)
  node.state
}

// Links a promise to what it resolves to, or returns false if that leads back to the promise.
pub fn Graph.link(edit self, from: NodeId, to: NodeId) -> Bool {
  previous = @links.get(from)
  if not @links.link(from, to) {
    @has_refused_cycle = true
    return false
  }

  @hold(to)
  if previous is some(id) { @drop(id) }
  true
}

pub fn Graph.unlink(edit self, from: NodeId) {
  if @links.get(from) is some(id) { @drop(id) }
  @links.unlink(from)
}

// Returns what a resolved promise was resolved to.
pub fn Graph.next(self, id: NodeId) -> NodeId {
  @links.get(id) else panic("a resolved promise has a link")
}

// Returns the first node from `start` on that isn't an alias. It halves the path as it goes, so a
// long chain of promises is only slow once, and its middle can be collected.
pub fn Graph.follow(edit self, start: NodeId) -> NodeId {
  var at = start
  while @node(at).state is :alias {
    middle = @next(at)
    if @node(middle).state is :alias {
      @links.skip(at)
      @hold(@next(at))
      @drop(middle)
    }

    at = @next(at)
  }

  at
}

// Returns the failure that a node is bound to end in, if its chain already leads to one.
pub fn Graph.failure_ahead(self, start: NodeId) -> Failure? {
  var at = start
  while @links.get(at) is some(next) { at = next }
  if @node(at).state is :broken(failure) { failure } else { none }
}
