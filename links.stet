// Which reference waits on which. Each has at most one link, and no chain of links is ever a loop,
// which is what keeps a promise from resolving to itself.

// Names a reference within one session.
pub type NodeId = distinct Int

pub type Links { next: Map<NodeId, NodeId> = Map(), last_id: Int = 0 }

pub fn Links.new() -> Links { Links {} }

pub fn Links.get(self, from: NodeId) -> NodeId? { @next.get(from) }

// Returns a new id, linked to `to` if that's given. Nothing leads to a new id, so unlike `link`
// this has no chain to search.
pub fn Links.add(edit self, to: NodeId?) -> NodeId {
  @last_id += 1
  id = NodeId(@last_id)
  if to is some(target) { @next[id] = target }
  id
}

// Replaces the link of `from`. If that would make a loop, it changes nothing and returns false.
pub fn Links.link(edit self, from: NodeId, to: NodeId) -> Bool {
  var at = to
  while at != from {
    at = @get(at) else {
      @next[from] = to
      return true
    }
  }

  false
}

pub fn Links.unlink(edit self, from: NodeId) { _ = @next.swap_remove(from) }

// Makes `from` skip one step of its chain, if there's another after it.
pub fn Links.skip(edit self, from: NodeId) {
  middle = @get(from) else return
  @next[from] = @get(middle) else return
}
