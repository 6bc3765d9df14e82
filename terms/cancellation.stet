// The terms for claims about cancelling.

part of pipelining

spec data Count { value: Int }

spec fn Session.did_cancel(self, before: Session<Object, Body>) -> Bool {
  @cancellations.value != before.cancellations.value
}

// The call has failed with `cancelled`, as have its results and the calls that were queued on them.
spec fn Session.has_given_up(self, before: Session<Object, Body>, id: CallId) -> Bool {
  before.caller_of(id) is some(caller)
    and @has_failed(id, caller, :cancelled)
    and @has_spread(before, id, :cancelled)
    and @has_broken_results(before, id, :cancelled)
}

// If the call was open, it has been given up, and the host or the peer that had it is being told.
spec fn Session.has_cancelled(self, before: Session<Object, Body>, id: CallId) -> Bool {
  call = before.calls.open.get(id) else return true
  call.caller is :nobody
    or (@has_given_up(before, id) and match call.stage {
      :invoked => @events.items().has(:cancelled(Reply { session: @id, call: id }))
      :sent => @has_stopped_sent_call(before, id)
      :waiting(_) | :offered(_) => not @calls.open.has(id)
    })
}

// A call's message has been recalled or, if it had been taken, a cancellation follows it.
spec fn Session.has_stopped_sent_call(self, before: Session<Object, Body>, id: CallId) -> Bool {
  question = QuestionId(Int(id))
  @is_closed
    or if before.outbox.has_call(question) {
      @outbox.recalled.has(question)
    } else {
      @outbox.history.has(:cancel(question))
    }
}

spec fn is_notice<Object, Body>(event: Event<Object, Body>, id: CallId) -> Bool {
  event is :cancelled(reply) and reply.call == id
}

spec fn Session.notices(self, id: CallId) -> Int {
  @events.items().count(event => is_notice(event, id))
}

// How many more times a host could hear that a call was cancelled: once if that can still happen,
// and once for each event that says so.
spec fn Session.notices_left(self, id: CallId) -> Int {
  possible = if Int(id) > @last_id or not @is_over(id) { 1 } else { 0 }
  possible + @notices(id)
}

spec fn Session.adds_no_notices(self, before: Session<Object, Body>) -> Bool {
  every id: CallId { @notices_left(id) <= before.notices_left(id) }
}

// A handle is for an argument of a call whose invocation the host hasn't taken.
spec fn Session.offers(self, id: CallId, ref: Ref) -> Bool {
  @calls.open.get(id) is some(call) and call.stage is :offered(refs) and refs.has(ref)
}

spec fn Session.offers_no_old_refs(self, before: Session<Object, Body>) -> Bool {
  every id: CallId {
    every ref: Ref {
      if ref.id <= before.last_id and @offers(id, ref) { before.offers(id, ref) }
    }
  }
}

// The events of `before` are still in order, and its handles are as they were. Only obsolete events
// may be gone, and the handles that this call had on offer.
spec fn Session.has_only_withdrawn(self, before: Session<Object, Body>, id: CallId) -> Bool {
  events = before.events.items()
  (events.is_prefix_of(@events.items())
      or without_obsolete(events, before.calls).is_prefix_of(@events.items()))
    and every ref: Ref {
      if ref.id <= before.last_id {
        @refs.get(ref) == before.refs.get(ref) or (before.offers(id, ref) and not @refs.has(ref))
      }
    }
}

spec fn Session.has_kept_handles_and_events(
  self,
  before: Session<Object, Body>,
  message: Message<Body>,
) -> Bool {
  if message is :cancel(question) and before.answers.get(question) is some(id) {
    @has_only_withdrawn(before, id)
  } else {
    @has_spent(before, []) and before.events.items().is_prefix_of(@events.items())
  }
}

spec fn without_obsolete<Object, Body: Owned>(
  events: [Event<Object, Body>],
  calls: Calls<Body>,
) -> [Event<Object, Body>] {
  events.filter(event => not is_obsolete(event, calls))
}

// The events from the first one that isn't obsolete.
spec fn after_obsolete<Object, Body: Owned>(
  events: [Event<Object, Body>],
  calls: Calls<Body>,
) -> [Event<Object, Body>] {
  decreases events.size

  if events.first() is some(event) and is_obsolete(event, calls) {
    after_obsolete(events[1..], calls)
  } else {
    events
  }
}
