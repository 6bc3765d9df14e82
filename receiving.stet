// What each message from the peer does, once it has passed `check`.

part of pipelining

fn Session.apply(edit self, take message: Message<Body>) {
  claim @is_closed or @has_acted_on(old self, message)
  claim if message is :flushed(embargo) {
    Session.end_embargo(embargo: embargo, end: :through) called
  }

  claim if message is :flush_cancelled(embargo) {
    Session.end_embargo(embargo: embargo, end: :cut_short) called
  }

  claim if message is :flush(_, flush) {
    Session.route(item: :flush(Flush { ..flush, is_ours: not flush.is_ours })) called
  }

  claim @has_kept_handles_and_events(old self, message) and @adds_no_notices(old self)
  claim if message is :release(_) { identical(@work, old @work) }
  claim if message is :call(_, target, ..)
      and (old self).destination_of(target) is some(:queue(_)) {
    identical(@work, old @work)
  }

  match take message {
    :call(question, target, body, refs) => @receive_call(question, target, body, refs)
    :returned(question, body, refs) => @receive_answer(question, body, refs)
    :failed(question, failure) => {
      @fail_call(call_of(question), cut_reason(failure))
      @send(:finish(question))
    }
    :finish(question) => @forget_outcome(@answers.swap_remove(question) else unchecked())
    :resolve(id, to, is_held) => @receive_resolution(id, to, is_held)
    :release(id) => @remove_export(id)
    :flush(target, flush) => {
      node = @node_at(target)
      @route(:flush(Flush { ..flush, is_ours: not flush.is_ours }), node)
      @graph.unpin(node)
    }
    :flushed(embargo) => @end_embargo(embargo, :through)
    :cancel(question) => @cancel_call(@answers.get(question) else unchecked())
    :flush_cancelled(embargo) => @end_embargo(embargo, :cut_short)
  }
}

fn Session.receive_call(
  edit self,
  question: QuestionId,
  target: Address,
  take body: Body,
  refs: [Descriptor],
) {
  claim @has_received_call(old self, question, target)
  claim if (old self).destination_of(target) is some(:queue(_)) { identical(@work, old @work) }

  node = @node_at(target)
  payload = Payload { body, nodes: @import_all(refs) }
  prove if (old self).destination_of(target) is some(place) { @destination(node) == place }
  call = @start_call(:peer(question), node, payload)
  @answers[question] = call
  @graph.unpin(node)
}

fn Session.receive_answer(edit self, question: QuestionId, take body: Body, refs: [Descriptor]) {
  claim @has_returned(call_of(question), (old self).caller_of(call_of(question)), body, refs.size)
  claim @is_closed or @outbox.history.has(:finish(question))

  call = call_of(question)
  nodes = @import_all(refs)
  for index, slot in copy @calls.unfinished(call).slots {
    if index < nodes.size { @shorten(slot, nodes[index], turn_to(refs[index])) }
  }

  @complete(call, Payload { body, nodes })
  @send(:finish(question))
}

fn Session.receive_resolution(edit self, id: ExportId, to: Descriptor, is_held: Bool) {
  claim if (old @imports).has(id) { @is_closed or @outbox.history.has(:release(id)) }

  // No new call takes the short route while earlier ones may be on the long one.
  claim if (old @imports).get(id) is some(promise)
      and (old self).has_used(promise)
      and to is :yours(_) {
    @graph.state_of(promise) is not some(:alias)
  }

  node = @import_one(to)

  // There's no import if this crossed with its release.
  if @imports.get(id) is some(promise) {
    @shorten(promise, node, if is_held { :held } else { turn_to(to) })
    @release_address(:exported(id))
  }

  @graph.unpin(node)
}

fn Session.remove_export(edit self, id: ExportId) {
  node = @exports.swap_remove(id) else unchecked()
  stop = @graph.follow(node)
  @graph.node(stop).watchers.remove(id)
  @graph.unpin(node)
}

fn unchecked() -> never {
  panic("a message that was checked names only what this side has")
}

// Returns a new pin on what the peer addressed.
fn Session.node_at(edit self, address: Address) -> NodeId {
  claim @graph.only_adds_to(old @graph) and @has_same_callers(old self)
  claim if (old self).node_for(address) is some(node) { result == node }

  match address {
    :root => if @root is some(root) { @graph.pin(root) } else { @graph.add(:broken(:no_root)) }
    :exported(id) => @graph.pin(@exports.get(id) else unchecked())
    :result(question, index) => @result_node(@answers.get(question) else unchecked(), index)
  }
}

fn Session.import_all(edit self, descriptors: [Descriptor]) -> List<NodeId> {
  claim @graph.only_adds_to(old @graph) and @has_same_callers(old self)
  claim result.size == descriptors.size

  descriptors.map(descriptor => @import_one(descriptor))
}

// Returns a new pin on what the peer described.
fn Session.import_one(edit self, descriptor: Descriptor) -> NodeId {
  claim @graph.only_adds_to(old @graph) and @has_same_callers(old self)
  claim if descriptor is :yours(_) { identical(@imports, old @imports) }
  claim if descriptor is :broken(failure) {
    @graph.state_of(result) is some(:broken(kept)) and kept == cut_reason(failure)
  }

  match descriptor {
    :object(id) => @add_import(id, is_promise: false)
    :promise(id) => @add_import(id, is_promise: true)
    :yours(address) => @node_at(address)
    :broken(failure) => @graph.add(:broken(cut_reason(failure)))
  }
}

fn Session.add_import(edit self, id: ExportId, is_promise: Bool) -> NodeId {
  node = @graph.add(:remote(Remote { address: :exported(id), is_promise }))
  @imports[id] = node
  @last_import = id
  node
}
