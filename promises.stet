// What happens when a promise settles.

part of pipelining

// Resolves a promise of this side's, and passes on what waited for it.
fn Session.resolve_node(edit self, promise: NodeId, target: NodeId) {
  stop = @graph.follow(target)
  if not @graph.link(promise, stop) {
    @break_node(promise, :cycle)
    return
  }

  if @graph.node(stop).state is :pending {
    backlog = @take_backlog(promise)
    @graph.node(stop).backlog.append(backlog)
  } else {
    @drain(promise, stop)
  }

  @graph.node(promise).state = :alias
}

// Fails a promise, and what waited for it.
fn Session.break_node(edit self, promise: NodeId, failure: Failure) {
  @graph.unlink(promise)
  @graph.node(promise).state = :broken(failure)
  @drain(promise, promise)
}

fn Session.take_backlog(edit self, node: NodeId) -> Backlog {
  replace(edit @graph.node(node).backlog, Backlog.new())
}

fn Session.drain(edit self, from: NodeId, to: NodeId) {
  var backlog = @take_backlog(from)
  while backlog.pop() is some(item) { @route(item, to) }
}

// Moves a remote promise on to what the peer says that it resolved to.
fn Session.shorten(edit self, promise: NodeId, target: NodeId) {
  if @graph.link(promise, @graph.follow(target)) {
    @graph.node(promise).state = :alias
  } else {
    @break_node(promise, :cycle)
  }
}
