// How calls and references are put into messages.

part of pipelining

fn Session.send(edit self, take message: Message<Body>) {
  proved require has_short_reasons(message)
  proved require if message is :call(question, ..) { @has_asked(question) }
  claim identical(
    @outbox.history,
    if @is_closed { old @outbox.history } else { old @outbox.history + [message] },
  )

  if not @is_closed { @outbox.push(message) }
}

// A call is sent at most once, so its id serves as its question's.
fn question_of(call: CallId) -> QuestionId { QuestionId(Int(call)) }

fn call_of(question: QuestionId) -> CallId { CallId(Int(question)) }

fn remote_result(call: CallId, index: Size) -> Remote {
  Remote { address: :result(question_of(call), index), is_promise: true }
}

// Returns a remote node's address, for something that's about to be sent there.
fn Session.use_remote(edit self, node: NodeId) -> Address {
  claim place_of(old @graph, node) is some(:peer(address)) and address == result
  claim @has_used(node) and has_same_places(@graph, old @graph)

  :remote(remote) = edit @graph.node(node).state else panic("the node is remote")
  remote.is_used = true
  remote.address
}

// A call that waits on its own result is forwarded back and forth, each copy aimed at the result of
// the one before. By the time that the cycle is broken it's past the break, so it has to be
// stopped.
fn Session.may_be_circling(self, id: CallId) -> Bool {
  call = @calls.unfinished(id)
  call.caller is :peer(_) and @graph.doomed.has(call.target)
}

fn Session.send_call(edit self, id: CallId, target: Address) {
  claim @has_just_passed_on(old self, [:call(id)], :peer(target))
  claim @graph.is_like(old @graph) and @has_same_callers(old self)
  claim if not (old self).is_doomed_call(id) and (old self).body_of(id) is some(said) {
    @has_carried(old self, said, :peer(target))
  }

  if @may_be_circling(id) {
    @work.push_back(:fail_call(id, :cycle))
    return
  }

  Payload { body, nodes } = @advance(id, :sent)
  @send(:call(question_of(id), target, body, @describe_all(nodes)))
  @graph.unpin_all(nodes)
  @graph.add_dependent(@calls.unfinished(id).target, :call(id))
  if not @calls.unfinished(id).slots.is_empty() { @work.push_back(:forward_slots(id)) }
}

// Once a call is sent, those that wait on its result go after it. Leaving them here until it
// returned would cost a round trip for each.
fn Session.forward_slots(edit self, id: CallId) {
  for index, slot in copy @calls.unfinished(id).slots {
    @forward_slot(slot, remote_result(id, index))
  }
}

fn Session.forward_slot(edit self, slot: NodeId, take remote: Remote) {
  spec waited = (old @graph).waiting_at(slot)

  claim @has_passed_on(old self, waited, :peer(remote.address))
  claim waited.is_empty() or @has_used(slot)

  var backlog = @graph.remove_backlog(slot)
  remote.is_used = not backlog.is_empty()
  spec var done: [Item] = []
  while backlog.pop() is some(item) {
    invariant done + backlog.in_order() == waited
    invariant @has_just_passed_on(old self, done, :peer(remote.address))
      and @has_same_callers(old self)

    spec done = done + [item]
    :call(id) = item else panic("a flush only waits at an embargo")
    @send_call(id, remote.address)
  }

  @settle(slot, :remote(remote))
}

fn Session.describe_all(edit self, nodes: [NodeId]) -> List<Descriptor> {
  claim result.size == nodes.size and @graph.is_like(old @graph)
  claim every descriptor in result { has_short_reason(descriptor) }
  claim if (old self).only_announces() { @only_announces() }

  nodes.map(node => @describe(node))
}

// Describes a reference for the peer, and exports it if the peer will call it by way of this side.
fn Session.describe(edit self, node: NodeId) -> Descriptor {
  claim has_short_reason(result) and @graph.is_like(old @graph)
  claim if (old self).only_announces() { @only_announces() }

  stop = @graph.follow(node)
  match @graph.node(stop).state {
    :object(_) => :object(@add_export(stop))
    :broken(failure) => :broken(failure)
    :remote(remote) => :yours(remote.address)
    :pending => {
      id = @add_export(stop)
      @graph.node(stop).watchers.add(id)
      :promise(id)
    }
    // The peer's calls have to go behind those that are held here, so it's given a promise. But it
    // hears at once where that leads, or two embargoes in one cycle would hide it from both sides.
    :embargoed => {
      id = @add_export(stop)
      @work.push_back(:announce(id))
      :promise(id)
    }
    :alias => panic("follow doesn't stop at an alias")
  }
}

fn Session.add_export(edit self, node: NodeId) -> ExportId {
  id = ExportId(@new_id())
  @exports[id] = @graph.pin(node)
  id
}

// Tells the peer where an exported promise leads now.
fn Session.announce(edit self, id: ExportId) {
  claim @graph.is_like(old @graph)
  claim if (old self).only_announces() { @only_announces() }

  promise = @exports.get(id) else return  // It has been recalled since.
  is_held = @graph.node(promise).state is :embargoed
  to = @describe(if is_held { @graph.follow_past_embargoes(promise) } else { promise })
  @send(:resolve(id, to, is_held))
}

// Tells the peer that nothing more will be sent to an address. The root is never released, and a
// call's results are released together, by `finish`.
fn Session.release_address(edit self, address: Address) {
  claim if address is :exported(id) { @is_closed or @outbox.history.has(:release(id)) }

  if address is :exported(id) {
    @imports.swap_remove(id)
    @send(:release(id))
  }
}
