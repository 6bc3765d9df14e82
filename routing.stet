// How a call gets to its target, and how it ends.

part of pipelining

// What one change leaves to be done after it. Putting it off keeps each change whole, and lets a
// failure spread along a chain of any length without recursion.
type Work =
  | fail_call(CallId, ShortFailure)
  | forward_slots(CallId)
  | announce(ExportId)
  | end_embargo(EmbargoId, FlushEnd)
  | break_doomed_embargo(NodeId)
  | cancel_dependents(NodeId)

fn Session.start_call(
  edit self,
  caller: Caller,
  target: NodeId,
  take payload: Payload<Body>,
) -> CallId {
  spec place = (old self).destination(target)

  claim @caller_of(result) == caller
  claim if caller is :user or not (old self).stops_peer_at(target) {
    @has_just_passed_on(old self, [:call(result)], place)
  }

  claim if caller is :user { @has_carried(old self, (old payload).body, place) }
  claim if place is some(:failure(failure)) { @is_failing(result, caller, failure) }
  claim if place is some(:queue(_)) { identical(@work, old @work) }
  claim every other: CallId {
    added = if other == result and caller is :user { 1 } else { 0 }
    @endings_due(other) == (old self).endings_due(other) + added
  }

  id = CallId(@new_id())
  @calls.start(id, Call { caller, target: @graph.pin(target), stage: :waiting(payload) })
  @route(:call(id), target)
  id
}

// Takes a call or a flush as far towards its target as it can go now.
fn Session.route(edit self, item: Item, target: NodeId) {
  spec place = (old self).destination(target)

  claim @has_just_passed_on(old self, [item], place)
  claim if place is some(:peer(_)) { @has_used((old @graph).stop(target)) }
  claim if item is :call(id)
      and not (old self).is_doomed_call(id)
      and (old self).body_of(id) is some(body) {
    @has_carried(old self, body, place)
  }

  // A flush stays behind the calls that were sent or held ahead of it.
  claim if item is :flush(flush) and place is some(:peer(_)) and not @is_closed {
    @has_passed_flush_on(old self, flush, (old @graph).stop(target))
  }

  claim if place is some(:queue(node)) and (old @graph).state_of(node) is some(:embargoed) {
    @graph.waiting_at(node) == (old @graph).waiting_at(node) + [item]
  }

  claim has_same_places(@graph, old @graph) and @has_same_callers(old self)
  claim if place is some(:queue(_)) and item is :call(_) { identical(@work, old @work) }
  claim if (old @graph).state_of((old @graph).stop(target)) is some(:broken(failure)) {
    @fails_each(old self, [item], failure)
      and identical(@calls, old @calls)
      and @graph.is_like(old @graph)
  }

  stop = @graph.follow(target)
  prove has_same_places(@graph, old @graph)
  prove place == place_of(@graph, stop)
  match (@graph.node(stop).state, item) {
    (_, :flush(flush)) => @route_flush(flush, stop)
    (:alias, :call(_)) => panic("follow doesn't stop at an alias")
    (:remote(_), :call(id)) => @send_call(id, @use_remote(stop))
    (:embargoed | :pending, :call(_)) => @graph.enqueue(stop, item)
    (:object(object), :call(id)) => @invoke(id, object)
    (:broken(failure), :call(id)) => @work.push_back(:fail_call(id, failure))
  }
}

// Moves a waiting call on to its next stage, and returns its arguments.
fn Session.advance(edit self, id: CallId, take stage: Stage<Body>) -> Payload<Body> {
  proved require if stage is :offered(refs) { refs.is_empty() }

  :waiting(payload) = replace(edit @calls.unfinished(id).stage, stage) else {
    panic("a call is delivered once")
  }

  payload
}

fn Session.invoke(edit self, id: CallId, take object: Object) {
  claim @has_just_passed_on(old self, [:call(id)], :object(object)) and @has_same_callers(old self)
  claim (old self).body_of(id) is some(said) and @has_carried(old self, said, :object(object))

  Payload { body, nodes } = @advance(id, :offered([]))
  refs = @new_refs(nodes)
  @calls.unfinished(id).stage = :offered(refs)
  reply = Reply { session: @id, call: id }
  @events.push_back(:invoked(Invocation { reply, object, body, refs }))
}

// Returns a new pin on the reference at `index` in a call's result, whether or not it has one yet.
fn Session.result_node(edit self, id: CallId, index: Size) -> NodeId {
  claim @graph.only_adds_to(old @graph)
  claim if (old self).node_in_result(id, index) is some(node) { result == node }
  claim if not @calls.outcomes.has(id) { @node_in_result(id, index) == result }

  match @calls.outcomes.get(id) {
    none => @graph.pin(@slot(id, index))
    some(:returned(nodes)) if index < nodes.size => @graph.pin(nodes[index])
    some(:returned(_)) => @graph.add(:broken(:no_such_ref(index)))
    some(:failed(node)) => @graph.pin(node)
  }
}

fn Session.slot(edit self, id: CallId, index: Size) -> NodeId {
  // A new result leads to its call's target, so the target can't be resolved to it.
  claim (old @calls.open).get(id) is some(call)
    and (call.slots.get(index) == result or @graph.link_of(result) == call.target)

  call = @calls.unfinished(id)
  if call.slots.get(index) is some(slot) { return slot }
  state: State<Object> = if call.stage is :sent {
    :remote(remote_result(id, index))
  } else {
    :pending
  }

  slot = @graph.add(state, after: call.target)
  @calls.unfinished(id).slots[index] = slot
  slot
}

// Every call ends here, and can only do so once. The caller takes over the pins on its slots.
fn Session.end_call(edit self, id: CallId) -> Call<Body> {
  claim identical((old @calls.open).get(id), some(result)) and not @calls.open.has(id)
  claim every other: CallId {
    removed = if other == id and result.caller is :user { 1 } else { 0 }
    @endings_due(other) == (old self).endings_due(other) - removed
  }

  call = @calls.end(id)
  if call.stage is :sent { @graph.remove_dependent(call.target, :call(id)) }
  @graph.unpin(call.target)
  if call.stage is :waiting(payload) { @graph.unpin_all(payload.nodes) }
  call
}

fn Session.complete(edit self, id: CallId, take payload: Payload<Body>) {
  claim @has_returned(id, (old self).caller_of(id), (old payload).body, (old payload).nodes.size)

  // Each promised result is resolved to the reference at its index, or fails if there's none.
  claim (old @calls.open).get(id) is some(answered) and every index, slot in answered.slots {
    if (old payload).nodes.get(index) is some(node) {
      answered.stage is not :invoked or Session.resolve_node(promise: slot, target: node) called
    } else {
      Session.break_node(promise: slot, failure: :no_such_ref(index)) called
    }
  }

  call = @end_call(id)
  spec ended = self
  var nodes = take payload.nodes
  for index, slot in call.slots {
    invariant @last_id >= ended.last_id and not @calls.open.has(id) and @has_spent(old self, [])
    invariant @keeps_failures(old self) and @graph.keeps_failures(old @graph)
    invariant every other: CallId { @endings_due(other) == ended.endings_due(other) }
    invariant every other: CallId { @notices(other) <= ended.notices(other) }
    invariant @offers_no_old_refs(old self) and @graph.keeps_ids(old @graph)
    invariant every at, done in call.slots {
      if _rest.has(at) {
        nodes.get(at) == (old payload).nodes.get(at)
      } else if (old payload).nodes.get(at) is some(node) {
        call.stage is not :invoked or Session.resolve_node(promise: done, target: node) called
      } else {
        Session.break_node(promise: done, failure: :no_such_ref(at)) called
      }
    }

    if index < nodes.size {
      // If the peer answered, its message has resolved the slot already.
      if call.stage is :invoked { @resolve_node(slot, nodes[index]) }

      // The slot takes the place of what it resolved to, so that calls through the answer go behind
      // those that went through the promise.
      @graph.unpin(replace(edit nodes[index], slot))
    } else {
      @break_node(slot, :no_such_ref(index))
      @graph.unpin(slot)
    }
  }

  body = take payload.body
  match call.caller {
    :user => {
      @graph.pin_all(nodes)
      refs = @new_refs(nodes)
      @events.push_back(:returned(Question { session: @id, call: id }, Answer { body, refs }))
    }
    :peer(question) if not @is_closed => @send(:returned(question, body, @describe_all(nodes)))
    :peer(_) | :nobody => {
      @graph.unpin_all(nodes)
      return
    }
  }

  @calls.keep_outcome(id, :returned(nodes))
}

fn Session.fail_call(edit self, id: CallId, failure: ShortFailure) {
  claim @has_spread(old self, id, failure) and @has_broken_results(old self, id, failure)
  claim (old self).caller_of(id) is some(caller) and @has_failed(id, caller, failure)
  claim not @calls.open.has(id)

  call = @end_call(id)
  @break_slots(call.slots, failure)
  match call.caller {
    :user => @events.push_back(:failed(Question { session: @id, call: id }, failure))
    :peer(question) if not @is_closed => @send(:failed(question, failure))
    :peer(_) | :nobody => return
  }

  @calls.keep_outcome(id, :failed(@graph.add(:broken(failure))))
}

fn Session.break_slots(edit self, slots: Map<Size, NodeId>, failure: ShortFailure) {
  claim identical(@calls, old @calls)
  claim every _, slot in slots { @has_broken(old self, slot, failure) }

  for _, slot in slots {
    invariant identical(@calls, old @calls)
    invariant every node: NodeId {
      waited = (old @graph).waiting_at(node)
      @graph.waiting_at(node) == waited or @fails_each(old self, waited, failure)
    }

    invariant every index, done in slots {
      _rest.has(index) or @has_broken(old self, done, failure)
    }

    @break_node(slot, failure)
    @graph.unpin(slot)
  }
}

fn Session.forget_outcome(edit self, id: CallId) {
  match @calls.remove_outcome(id) {
    :returned(nodes) => @graph.unpin_all(nodes)
    :failed(node) => @graph.unpin(node)
  }
}

// Does all that has been put off, and collects the nodes that have lost their last pin. A public
// method ends with this if it may leave either, so one that only makes a handle doesn't.
fn Session.finish_work(edit self) {
  claim @is_idle()
  claim if (old self).is_idle() { identical(@exports, old @exports) }
  claim every id: NodeId {
    if (old self).is_idle() and (old @graph).is_garbage(id) {
      @has_let_go((old @graph).state_of(id))
    }
  }

  claim if (old self).only_announces() { @graph.has_same_backlogs(old @graph) }

  while @work.pop_front() is some(work) {
    invariant @keeps_failures(old self)
    invariant if (old self).is_idle() {
      @is_idle() and identical(@graph, old @graph) and identical(@exports, old @exports)
    }

    invariant if (old self).only_announces() { @only_announces() and @graph.is_like(old @graph) }

    @do_work(work)
  }

  // This comes last, since an import mustn't be released before a message that names it is sent.
  @collect_garbage()
}

fn Session.do_work(edit self, work: Work) {
  claim if work is :fail_call(id, failure) { @has_spread(old self, id, failure) }
  claim if work is :announce(_) and (old self).only_announces() {
    @only_announces() and @graph.is_like(old @graph)
  }

  match work {
    :fail_call(id, failure) => {
      if not @calls.is_awaited(id) { panic("a call ends once") }
      @fail_call(id, failure)
    }
    :forward_slots(id) => @forward_slots(id)
    :announce(id) => @announce(id)
    :end_embargo(embargo, end) => @end_embargo(embargo, end)
    :break_doomed_embargo(promise) => @break_doomed_embargo(promise)
    :cancel_dependents(promise) => @cancel_dependents(promise)
  }
}

fn Session.collect_garbage(edit self) {
  claim @graph.has_same_backlogs(old @graph)
  claim every id: NodeId {
    if (old @graph).is_garbage(id) { @has_let_go((old @graph).state_of(id)) }
  }

  while @graph.collect() is some(state) {
    invariant every id: NodeId {
      if (old @graph).is_garbage(id) and not @has_let_go((old @graph).state_of(id)) {
        @graph.is_garbage(id) and identical(@graph.state_of(id), (old @graph).state_of(id))
      }
    }

    match take state {
      :object(object) => @events.push_back(:released(object))
      :remote(remote) => @release_address(remote.address)
      :broken(_) | :pending | :alias | :embargoed => {}
    }
  }
}
