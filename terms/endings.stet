// The terms for claims about how calls end, and how a failure spreads.

part of pipelining

// Who made a call, or none if it has ended.
spec fn Session.caller_of(self, id: CallId) -> Caller? { @calls.open.get(id)?.caller }

// A call has ended, or all that's left of it is to drop its reply.
spec fn Session.is_over(self, id: CallId) -> Bool { @caller_of(id) is none | some(:nobody) }

spec fn is_ending<Object, Body>(event: Event<Object, Body>, id: CallId) -> Bool {
  event is :returned(question, _) | :failed(question, _) and question.call == id
}

// How many endings the user has yet to see for a call: one if it's still open, and one for each
// event that ends it.
spec fn Session.endings_due(self, id: CallId) -> Int {
  open = if @caller_of(id) is some(:user) { 1 } else { 0 }
  open + @events.items().count(event => is_ending(event, id))
}

// No work is put off. That's so whenever the user has the session.
spec fn Session.is_idle(self) -> Bool { @work.is_empty() }

// The call is over, and its failure is on its way to its caller.
spec fn Session.has_failed(self, id: CallId, caller: Caller, failure: Failure) -> Bool {
  @is_over(id) and match caller {
    :user => @events.items().has(:failed(Question { session: @id, call: id }, failure))
    :peer(question) => @is_closed or @outbox.history.has(:failed(question, failure))
    :nobody => true
  }
}

// The call is over, and its answer, with `count` references, is on its way to its caller.
spec fn Session.has_returned(self, id: CallId, caller: Caller?, body: Body, count: Int) -> Bool {
  not @calls.open.has(id) and match caller {
    none => false
    some(:nobody) => true
    some(:user) => any event in @events.items() {
      event is :returned(question, answer)
        and question.call == id
        and identical(answer.body, body)
        and answer.refs.size == count
    }
    some(:peer(asked)) => @is_closed or any message in @outbox.history {
      message is :returned(question, said, refs)
        and question == asked
        and identical(said, body)
        and refs.size == count
    }
  }
}

// The call has failed, or will have by the time that the session is idle.
spec fn Session.is_failing(self, id: CallId, caller: Caller, failure: Failure) -> Bool {
  is_put_off = is_short(failure)
    and @work.items().has(:fail_call(id, failure))
    and (@is_over(id) or @caller_of(id) == caller)
  Int(id) <= @last_id and (is_put_off or @has_failed(id, caller, failure))
}

spec fn Session.keeps_failures(self, before: Session<Object, Body>) -> Bool {
  every id: CallId {
    every caller: Caller {
      every failure: Failure {
        if before.is_failing(id, caller, failure) { @is_failing(id, caller, failure) }
      }
    }
  }
}

// Each of these calls that was open in `before` is failing.
spec fn Session.fails_each(
  self,
  before: Session<Object, Body>,
  items: [Item],
  failure: Failure,
) -> Bool {
  every item in items {
    if item is :call(id) and before.caller_of(id) is some(caller) {
      @is_failing(id, caller, failure)
    }
  }
}

// The promise is broken, unless nothing refers to it, and each call that waited on it is failing.
spec fn Session.has_broken(
  self,
  before: Session<Object, Body>,
  promise: NodeId,
  failure: Failure,
) -> Bool {
  @graph.is_broken_or_gone(promise, failure)
    and @fails_each(before, before.graph.waiting_at(promise), failure)
}

// The call has failed, and each call that waited on one of its results is failing.
spec fn Session.has_spread(
  self,
  before: Session<Object, Body>,
  id: CallId,
  failure: Failure,
) -> Bool {
  before.calls.open.get(id) is some(call)
    and @is_failing(id, call.caller, failure)
    and every _, slot in call.slots { @fails_each(before, before.graph.waiting_at(slot), failure) }
}

spec fn Session.has_broken_results(
  self,
  before: Session<Object, Body>,
  id: CallId,
  failure: Failure,
) -> Bool {
  before.calls.open.get(id) is some(call)
    and every _, slot in call.slots { @graph.is_broken_or_gone(slot, failure) }
}

spec fn is_short(failure: Failure) -> Bool {
  if failure is :refused(reason) { reason.size <= 1024 } else { true }
}

spec fn has_short_reasons<Body>(message: Message<Body>) -> Bool {
  match message {
    :call(_, _, _, refs) | :returned(_, _, refs) => every ref in refs { has_short_reason(ref) }
    :failed(_, failure) => is_short(failure)
    :resolve(_, to, _) => has_short_reason(to)
    :finish(_) | :release(_) | :flush(..) | :flushed(_) | :cancel(_) | :flush_cancelled(_) => true
  }
}

spec fn has_short_reason(descriptor: Descriptor) -> Bool {
  if descriptor is :broken(failure) { is_short(failure) } else { true }
}
