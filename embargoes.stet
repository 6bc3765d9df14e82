// The life of an embargo, and of its flush.
//
// When a remote promise turns out to lead back to this side, earlier calls may still be on their
// way round, and a new call would overtake them. So:
// 1. `place_embargo` has the promise hold new calls, and sends a flush down the old route.
// 2. `route_flush` takes the flush one hop further, on whichever side it is, behind those calls.
// 3. `end_flush` tells the side with the embargo that the flush has gone as far as it will.
// 4. `end_embargo` lets the held calls go on, or fails them if a cancellation cut the flush short.
//
// The promise can also fail first, as when the session is closed. Its flush then changes nothing.

part of pipelining

type FlushEnd =
  | through  // No call that it was behind can be overtaken now.
  // It met a cancelled reference, and so may not have waited for all of the calls that it had to.
  | cut_short

// The promise already links to its new route.
fn Session.place_embargo(edit self, promise: NodeId, old_route: Address) {
  proved require @graph.state_of(promise) is some(:remote(_))
  claim @has_embargoed(promise, old_route)
  claim @graph.link_of(promise) == (old @graph).link_of(promise)

  embargo = EmbargoId(@new_id())
  @embargoes[embargo] = @graph.pin(promise)
  @graph.node(promise).state = :embargoed
  @send(:flush(old_route, Flush { embargo, is_ours: true }))
}

// What `route` does with a flush, of either side's, at the node where a call would stop.
fn Session.route_flush(edit self, flush: Flush, stop: NodeId) {
  spec state = (old @graph).state_of(stop)

  claim @has_just_passed_on(old self, [:flush(flush)], place_of(old @graph, stop))
  claim if state is some(:remote(_)) {
    @has_used(stop) and (@is_closed or @has_passed_flush_on(old self, flush, stop))
  }

  claim if state is some(:embargoed) {
    @graph.waiting_at(stop) == (old @graph).waiting_at(stop) + [:flush(flush)]
  }

  claim if state is some(:broken(_)) { @graph.is_like(old @graph) }
  claim has_same_places(@graph, old @graph) and @has_same_callers(old self)

  match @graph.node(stop).state {
    :alias => panic("follow doesn't stop at an alias")
    :remote(_) => @pass_flush_on(flush, stop)
    :embargoed => @graph.enqueue(stop, :flush(flush))
    :broken(:cancelled) => @end_flush(flush, :cut_short)

    // No route goes past a pending promise, so the calls that wait there can't be overtaken.
    :object(_) | :broken(_) | :pending => @end_flush(flush, :through)
  }
}

// Sends a flush on to a remote node, unless that node can take over from it. Being marked as used,
// the node keeps later calls behind all that the flush was behind. Otherwise a route that turns
// back n times would have n flushes following a call to its end.
fn Session.pass_flush_on(edit self, flush: Flush, remote: NodeId) {
  claim @is_closed or @has_passed_flush_on(old self, flush, remote)
  claim @has_used(remote) and has_same_places(@graph, old @graph)

  can_end = flush.is_ours and @shorten_embargo(flush.embargo, remote)
  address = @use_remote(remote)
  if can_end { @end_flush(flush, :through) } else { @send(:flush(address, flush)) }
}

// Links an embargoed promise straight to `remote`, if that's where it leads, and returns whether it
// did. One that may hold calls is left alone, since its flush is cheaper to forward than they are.
fn Session.shorten_embargo(edit self, embargo: EmbargoId, remote: NodeId) -> Bool {
  claim if result {
    @embargoes.get(embargo) is some(waiter) and @graph.link_of(waiter) == remote
  }

  claim @graph.is_like(old @graph)

  promise = @embargoes.get(embargo) else return false
  node = @graph.node(promise)
  node.state is :embargoed and not node.backlog.has_had_calls and @graph.skip_to(promise, remote)
}

fn Session.end_flush(edit self, flush: Flush, end: FlushEnd) {
  if flush.is_ours {
    @work.push_back(:end_embargo(flush.embargo, end))
  } else {
    @send(if end is :through { :flushed(flush.embargo) } else { :flush_cancelled(flush.embargo) })
  }
}

fn Session.end_embargo(edit self, embargo: EmbargoId, end: FlushEnd) {
  claim if (old self).embargoed_by(embargo) is some(promise) {
    match end {
      :through => @has_lifted(old self, promise)
      :cut_short => @has_broken(old self, promise, :cancelled)
    }
  }

  // It's gone if the session was closed while the flush waited here, or the peer sent it twice.
  promise = @embargoes.swap_remove(embargo) else return
  if @graph.node(promise).state is :embargoed {
    match end {
      :through => @lift(promise)

      // If the cancelled call was answered first, the new route still works, and would overtake the
      // calls that the flush didn't wait for. So the promise is cancelled too.
      :cut_short => @break_node(promise, :cancelled)
    }
  }

  @graph.unpin(promise)
}

// Lets the calls that an embargoed promise held go on by the new route.
fn Session.lift(edit self, promise: NodeId) {
  proved require @graph.state_of(promise) is some(:embargoed)
  claim @has_lifted(old self, promise)

  stop = @graph.follow(@graph.next(promise))
  prove has_same_places(@graph, old @graph)

  // Flushes wait at the next embargo too, but anywhere else each has to be routed.
  if @graph.node(stop).state is :embargoed {
    @join_backlog(promise, stop)
  } else {
    @drain(promise, stop)
  }

  prove @has_passed_on(old self, (old @graph).waiting_at(promise), place_of(old @graph, stop))
  @graph.node(promise).state = :alias
}

// Embargoes in a cycle can hold each other's flushes, and would never be lifted. Their calls are
// bound to fail, so there's no order to keep.
fn Session.break_doomed_embargo(edit self, promise: NodeId) {
  if @graph.node(promise).state is :embargoed { @break_node(promise, :cycle) }
}
