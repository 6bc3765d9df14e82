// The terms that a session's claims are written in. None of this is compiled.

part of pipelining

spec fn Session.can_give(self, refs: [Ref]) -> Bool {
  every at in 0..refs.size {
    @refs.has(refs[at]) and every earlier in 0..at { refs[earlier] != refs[at] }
  }
}

spec fn Session.is_unanswered(self, reply: Reply) -> Bool {
  @calls.get(reply.call) is some(call) and call.stage is :invoked
}

// Who made a call, or none if it has ended.
spec fn Session.caller_of(self, id: CallId) -> Caller? { @calls.get(id)?.caller }

spec fn is_ending<Object, Body>(event: Event<Object, Body>, id: CallId) -> Bool {
  event is :returned(question, _) | :failed(question, _) and question.call == id
}

// How many endings the user has yet to see for a call: one if it's still open, and one for each
// event that ends it.
spec fn Session.endings_due(self, id: CallId) -> Int {
  open = if @caller_of(id) is some(:user) { 1 } else { 0 }
  open + @events.items().count(event => is_ending(event, id))
}
