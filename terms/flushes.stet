// The terms for claims about embargoes and their flushes.

part of pipelining

// A node is the peer's, and a shorter route could overtake something that was sent to it.
spec fn Session.has_used(self, node: NodeId) -> Bool {
  @graph.state_of(node) is some(:remote(remote)) and remote.is_used
}

// New calls wait at the promise, and the flush that will end that is the newest message.
spec fn Session.has_embargoed(self, promise: NodeId, old_route: Address) -> Bool {
  is_flushing = @outbox.history.last() is some(:flush(address, flush))
    and address == old_route
    and flush.is_ours
    and @embargoes.get(flush.embargo) == promise

  @graph.state_of(promise) is some(:embargoed) and (is_flushing or @is_closed)
}

// A flush has been sent to a remote node. Or it's this side's, and is ending because its promise
// now links straight to that node.
spec fn Session.has_passed_flush_on(
  self,
  before: Session<Object, Body>,
  flush: Flush,
  remote: NodeId,
) -> Bool {
  is_sent = place_of(before.graph, remote) is some(:peer(address))
    and identical(@outbox.history, before.outbox.history + [:flush(address, flush)])
  is_ending = flush.is_ours
    and @embargoes.get(flush.embargo) is some(promise)
    and @graph.link_of(promise) == remote
    and @work.items().has(:end_embargo(flush.embargo, :through))
    and identical(@outbox.history, before.outbox.history)

  is_sent or is_ending
}

// The promise that an embargo is on, unless the embargo has ended or the promise has failed.
spec fn Session.embargoed_by(self, embargo: EmbargoId) -> NodeId? {
  promise = try @embargoes.get(embargo)
  if @graph.state_of(promise) is some(:embargoed) { promise } else { none }
}

// The calls that an embargoed promise held have gone on by the new route, in order.
spec fn Session.has_lifted(self, before: Session<Object, Body>, promise: NodeId) -> Bool {
  before.graph.link_of(promise) is some(next)
    and @has_passed_on(before, before.graph.waiting_at(promise), before.destination(next))
}
