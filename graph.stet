// A session's references, and how many things hold each one.
import ./links { Links, NodeId }

pub type State<Object: Owned> = object(Object)

pub data Node<Object: Owned> { state: State<Object>, holders: Int = 1 }

pub type Graph<Object: Owned> {
  pub readonly nodes: Map<NodeId, Node<Object>>,
  links: Links,
  // Nodes that nothing holds. They're removed later, so that dropping one never recurses.
  garbage: List<NodeId>,
}

pub fn Graph.new() -> Graph<Object> { Graph { nodes: Map(), links: Links.new(), garbage: [] } }

pub fn Graph.node(self, id: NodeId) -> edit Node<Object> {
  @nodes.get(id) else panic("a node stays in the graph while anything holds it")
}

// Adds a node, which the caller holds.
pub fn Graph.add(edit self, take state: State<Object>) -> NodeId {
  id = @links.add(none)
  @nodes[id] = Node { state }
  id
}

pub fn Graph.hold(edit self, id: NodeId) -> ignorable NodeId {
  @node(id).holders += 1
  id
}

pub fn Graph.drop(edit self, id: NodeId) {
  edit node = @node(id)
  node.holders -= 1
  if node.holders == 0 { @garbage.push(id) }
}

pub fn Graph.drop_all(edit self, ids: [NodeId]) {
  for id in ids { @drop(id) }
}

// Removes one node that nothing holds, if there is one, and returns its state.
pub fn Graph.collect(edit self) -> State<Object>? {
  id = try @garbage.pop()
  node = @nodes.swap_remove(id) else panic("a node becomes garbage once")
  node.state
}
