// The terms for claims about handles, and releasing what they stand for.

part of pipelining

spec fn are_from(session: Int, refs: [Ref]) -> Bool {
  every ref in refs { ref.session == session }
}

spec fn has_handles_of<Object, Body>(session: Int, event: Event<Object, Body>) -> Bool {
  match event {
    :invoked(call) => call.reply.session == session and are_from(session, call.refs)
    :returned(question, answer) => question.session == session and are_from(session, answer.refs)
    :failed(question, _) => question.session == session
    :released(_) => true
    :cancelled(reply) => reply.session == session
  }
}

spec fn Session.can_give(self, refs: [Ref]) -> Bool {
  every at in 0..refs.size {
    @refs.has(refs[at]) and every earlier in 0..at { refs[earlier] != refs[at] }
  }
}

spec fn Session.has_question(self, question: Question) -> Bool {
  question.session == @id and (not @is_over(question.call) or @calls.outcomes.has(question.call))
}

spec fn Session.is_unanswered(self, reply: Reply) -> Bool {
  reply.session == @id and @calls.open.get(reply.call) is some(call) and call.stage is :invoked
}

// The handles in `spent` have ended, and all others from `before` are as they were.
spec fn Session.has_spent(self, before: Session<Object, Body>, spent: [Ref]) -> Bool {
  every ref: Ref {
    if ref.id <= before.last_id {
      @refs.get(ref) == if spent.has(ref) { none } else { before.refs.get(ref) }
    }
  }
}

// The owner of what a node stood for is being told that nothing here refers to it.
spec fn Session.has_let_go(self, state: State<Object>?) -> Bool {
  match state {
    some(:object(object)) => any event in @events.items() {
      event is :released(gone) and identical(gone, object)
    }
    some(:remote(remote)) if remote.address is :exported(id) =>
      @is_closed or @outbox.history.has(:release(id))
    else => true
  }
}
