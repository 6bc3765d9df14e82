// The terms that a session's claims are written in. None of this is compiled.

part of pipelining

spec fn Session.can_give(self, refs: [Ref]) -> Bool {
  every at in 0..refs.size {
    @refs.has(refs[at]) and every earlier in 0..at { refs[earlier] != refs[at] }
  }
}

spec fn Session.is_unanswered(self, reply: Reply) -> Bool {
  @calls.get(reply.call) is some(call) and call.stage is :invoked
}

// Who made a call, or none if it has ended.
spec fn Session.caller_of(self, id: CallId) -> Caller? { @calls.get(id)?.caller }

spec fn is_ending<Object, Body>(event: Event<Object, Body>, id: CallId) -> Bool {
  event is :returned(question, _) | :failed(question, _) and question.call == id
}

// How many endings the user has yet to see for a call: one if it's still open, and one for each
// event that ends it.
spec fn Session.endings_due(self, id: CallId) -> Int {
  open = if @caller_of(id) is some(:user) { 1 } else { 0 }
  open + @events.items().count(event => is_ending(event, id))
}

// No work is put off. That's so whenever the user has the session.
spec fn Session.is_idle(self) -> Bool { @work.is_empty() }

// The call is over, and its failure is on its way to its caller.
spec fn Session.has_failed(self, id: CallId, caller: Caller, failure: Failure) -> Bool {
  not @calls.has(id) and match caller {
    :user => @events.items().has(:failed(Question { call: id }, failure))
    :peer(question) => @is_closed or @outbox.has(:failed(question, failure))
  }
}

// The call has failed, or will have by the time that the session is idle.
spec fn Session.is_failing(self, id: CallId, caller: Caller, failure: Failure) -> Bool {
  is_put_off = @work.items().has(:fail_call(id, failure)) and (@caller_of(id) else caller) == caller
  Int(id) <= @last_id and (is_put_off or @has_failed(id, caller, failure))
}

spec fn Session.keeps_failures(self, before: Session<Object, Body>) -> Bool {
  every id: CallId {
    every caller: Caller {
      every failure: Failure {
        if before.is_failing(id, caller, failure) { @is_failing(id, caller, failure) }
      }
    }
  }
}

// Each of these calls that was open in `before` is failing.
spec fn Session.fails_each(
  self,
  before: Session<Object, Body>,
  items: [Item],
  failure: Failure,
) -> Bool {
  every item in items {
    if item is :call(id) and before.caller_of(id) is some(caller) {
      @is_failing(id, caller, failure)
    }
  }
}

// The promise is broken, unless nothing refers to it, and each call that waited on it is failing.
spec fn Session.has_broken(
  self,
  before: Session<Object, Body>,
  promise: NodeId,
  failure: Failure,
) -> Bool {
  @graph.is_broken_or_gone(promise, failure)
    and @fails_each(before, before.graph.waiting_at(promise), failure)
}

// The call has failed, and each call that waited on one of its results is failing.
spec fn Session.has_spread(
  self,
  before: Session<Object, Body>,
  id: CallId,
  failure: Failure,
) -> Bool {
  before.calls.get(id) is some(call)
    and @is_failing(id, call.caller, failure)
    and every _, slot in call.slots { @fails_each(before, before.graph.waiting_at(slot), failure) }
}
