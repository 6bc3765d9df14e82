// The terms for claims about which messages a session accepts, and what it does about them.

part of pipelining

// The rules of the protocol, for the next message that a session gets.
spec fn Session.allows(self, message: Message<Body>) -> Bool {
  match message {
    :call(question, target, _, refs) =>
      not @answers.has(question) and @has_disclosed_address(target) and @can_import(refs)
    :returned(question, _, refs) => @has_disclosed_question(question) and @can_import(refs)
    :failed(question, _) => @has_disclosed_question(question)
    :finish(question) => @answers.get(question) is some(call)
      and @calls.outcomes.has(call)
      and not @outbox.has_reply(question)
    :resolve(id, to, _) => @may_be_promise(id) and @can_import([to])
    :release(id) => @has_disclosed_address(:exported(id))
    :flush(target, flush) =>
      @has_disclosed_address(target) and (flush.is_ours or @has_disclosed_embargo(flush.embargo))
    :flushed(embargo) | :flush_cancelled(embargo) => @has_disclosed_embargo(embargo)
    :cancel(question) => @answers.has(question)
  }
}

spec fn Session.has_disclosed_address(self, address: Address) -> Bool {
  match address {
    :root => true
    :exported(id) => @exports.has(id) and Int(id) <= @last_disclosed_id
    :result(question, _) => @answers.has(question)
  }
}

spec fn Session.has_asked(self, question: QuestionId) -> Bool {
  @calls.open.get(CallId(Int(question))) is some(call) and call.stage is :sent
}

spec fn Session.has_disclosed_question(self, question: QuestionId) -> Bool {
  @has_asked(question) and not @outbox.has_call(question)
}

spec fn Session.has_disclosed_embargo(self, embargo: EmbargoId) -> Bool {
  @embargoes.has(embargo) and Int(embargo) <= @last_disclosed_id
}

spec fn Session.has_disclosed_no_more(self, before: Session<Object, Body>) -> Bool {
  (every id: ExportId {
    before.has_disclosed_address(:exported(id)) or not @has_disclosed_address(:exported(id))
  })
    and every id: EmbargoId {
      before.has_disclosed_embargo(id) or not @has_disclosed_embargo(id)
    }
}

// An import is a promise, or has been released.
spec fn Session.may_be_promise(self, id: ExportId) -> Bool {
  node = @imports.get(id) else return id <= @last_import
  @graph.state_of(node) is some(:remote(remote)) and remote.is_promise
}

// Each address has been disclosed, and each export is newer than all before it.
spec fn Session.can_import(self, descriptors: [Descriptor]) -> Bool {
  every at, descriptor in descriptors {
    match descriptor {
      :object(id) | :promise(id) => @last_import < id and is_newest(id, descriptors[..at])
      :yours(address) => @has_disclosed_address(address)
      :broken(_) => true
    }
  }
}

spec fn is_newest(id: ExportId, earlier: [Descriptor]) -> Bool {
  every descriptor in earlier {
    if descriptor is :object(other) | :promise(other) { other < id }
  }
}

// What an open session has done about a message that it accepted.
spec fn Session.has_acted_on(self, before: Session<Object, Body>, message: Message<Body>) -> Bool {
  match message {
    :call(question, target, ..) => @has_received_call(before, question, target)
    :returned(question, body, refs) => {
      id = CallId(Int(question))
      @has_returned(id, before.caller_of(id), body, refs.size)
        and @outbox.history.has(:finish(question))
    }
    :failed(question, failure) => @has_spread(before, CallId(Int(question)), cut_reason(failure))
      and not @calls.open.has(CallId(Int(question)))
      and @outbox.history.has(:finish(question))
    :finish(question) => not @answers.has(question)
    :resolve(id, ..) => not before.imports.has(id) or @outbox.history.has(:release(id))
    :release(id) => not @exports.has(id)
    :cancel(question) => before.answers.get(question) is some(id) and @has_cancelled(before, id)
    :flush(..) | :flushed(_) | :flush_cancelled(_) => true  // `receive` claims where these go.
  }
}

spec fn Session.has_received_call(
  self,
  before: Session<Object, Body>,
  question: QuestionId,
  target: Address,
) -> Bool {
  id = @answers.get(question) else return false
  place = before.destination_of(target) else return true
  if place is :failure(failure) { return @is_failing(id, :peer(question), failure) }
  if before.node_for(target) is some(node) and before.stops_peer_at(node) { return true }
  @has_passed_on(before, [:call(id)], place)
}

// Where a call to an address would end up now, or none if the address has no node yet.
spec fn Session.destination_of(self, address: Address) -> Place<Object>? {
  @destination(try @node_for(address))
}

spec fn Session.node_for(self, address: Address) -> NodeId? {
  match address {
    :root => @root
    :exported(id) => @exports.get(id)
    :result(question, index) => @node_in_result(try @answers.get(question), index)
  }
}

spec fn Session.node_in_result(self, id: CallId, index: Size) -> NodeId? {
  match @calls.outcomes.get(id) {
    none => (try @calls.open.get(id)).slots.get(index)
    some(:returned(nodes)) => nodes.get(index)
    some(:failed(node)) => node
  }
}
