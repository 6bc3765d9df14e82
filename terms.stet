// The terms that a session's claims are written in. None of this is compiled.

part of pipelining

spec fn are_from(session: Int, refs: [Ref]) -> Bool {
  every ref in refs { ref.session == session }
}

spec fn has_handles_of<Object, Body>(session: Int, event: Event<Object, Body>) -> Bool {
  match event {
    :invoked(call) => call.reply.session == session and are_from(session, call.refs)
    :returned(question, answer) => question.session == session and are_from(session, answer.refs)
    :failed(question, _) => question.session == session
    :released(_) => true
    :cancelled(reply) => reply.session == session
  }
}

spec fn Session.can_give(self, refs: [Ref]) -> Bool {
  every at in 0..refs.size {
    @refs.has(refs[at]) and every earlier in 0..at { refs[earlier] != refs[at] }
  }
}

spec fn Session.has_question(self, question: Question) -> Bool {
  question.session == @id and (not @is_over(question.call) or @calls.outcomes.has(question.call))
}

spec fn Session.is_unanswered(self, reply: Reply) -> Bool {
  reply.session == @id and @calls.open.get(reply.call) is some(call) and call.stage is :invoked
}

// The handles in `spent` have ended, and all others from `before` are as they were.
spec fn Session.has_spent(self, before: Session<Object, Body>, spent: [Ref]) -> Bool {
  every ref: Ref {
    if ref.id <= before.last_id {
      @refs.get(ref) == if spent.has(ref) { none } else { before.refs.get(ref) }
    }
  }
}

// The owner of what a node stood for is being told that nothing here refers to it.
spec fn Session.has_let_go(self, state: State<Object>?) -> Bool {
  match state {
    some(:object(object)) => any event in @events.items() {
      event is :released(gone) and identical(gone, object)
    }
    some(:remote(remote)) if remote.address is :exported(id) =>
      @is_closed or @outbox.history.has(:release(id))
    else => true
  }
}

// Who made a call, or none if it has ended.
spec fn Session.caller_of(self, id: CallId) -> Caller? { @calls.open.get(id)?.caller }

// A call has ended, or all that's left of it is to drop its reply.
spec fn Session.is_over(self, id: CallId) -> Bool { @caller_of(id) is none | some(:nobody) }

spec fn is_ending<Object, Body>(event: Event<Object, Body>, id: CallId) -> Bool {
  event is :returned(question, _) | :failed(question, _) and question.call == id
}

// How many endings the user has yet to see for a call: one if it's still open, and one for each
// event that ends it.
spec fn Session.endings_due(self, id: CallId) -> Int {
  open = if @caller_of(id) is some(:user) { 1 } else { 0 }
  open + @events.items().count(event => is_ending(event, id))
}

// No work is put off. That's so whenever the user has the session.
spec fn Session.is_idle(self) -> Bool { @work.is_empty() }

spec fn is_short(failure: Failure) -> Bool {
  if failure is :refused(reason) { reason.size <= 1024 } else { true }
}

spec fn has_short_reasons<Body>(message: Message<Body>) -> Bool {
  match message {
    :call(_, _, _, refs) | :returned(_, _, refs) => every ref in refs { has_short_reason(ref) }
    :failed(_, failure) => is_short(failure)
    :resolve(_, to, _) => has_short_reason(to)
    :finish(_) | :release(_) | :flush(..) | :flushed(_) | :cancel(_) | :flush_cancelled(_) => true
  }
}

spec fn has_short_reason(descriptor: Descriptor) -> Bool {
  if descriptor is :broken(failure) { is_short(failure) } else { true }
}

// The call is over, and its failure is on its way to its caller.
spec fn Session.has_failed(self, id: CallId, caller: Caller, failure: Failure) -> Bool {
  @is_over(id) and match caller {
    :user => @events.items().has(:failed(Question { session: @id, call: id }, failure))
    :peer(question) => @is_closed or @outbox.history.has(:failed(question, failure))
    :nobody => true
  }
}

// The call is over, and its answer, with `count` references, is on its way to its caller.
spec fn Session.has_returned(self, id: CallId, caller: Caller?, body: Body, count: Int) -> Bool {
  not @calls.open.has(id) and match caller {
    none => false
    some(:nobody) => true
    some(:user) => any event in @events.items() {
      event is :returned(question, answer)
        and question.call == id
        and identical(answer.body, body)
        and answer.refs.size == count
    }
    some(:peer(asked)) => @is_closed or any message in @outbox.history {
      message is :returned(question, said, refs)
        and question == asked
        and identical(said, body)
        and refs.size == count
    }
  }
}

// The call has failed, or will have by the time that the session is idle.
spec fn Session.is_failing(self, id: CallId, caller: Caller, failure: Failure) -> Bool {
  is_put_off = is_short(failure)
    and @work.items().has(:fail_call(id, failure))
    and (@is_over(id) or @caller_of(id) == caller)
  Int(id) <= @last_id and (is_put_off or @has_failed(id, caller, failure))
}

spec fn Session.keeps_failures(self, before: Session<Object, Body>) -> Bool {
  every id: CallId {
    every caller: Caller {
      every failure: Failure {
        if before.is_failing(id, caller, failure) { @is_failing(id, caller, failure) }
      }
    }
  }
}

// Each of these calls that was open in `before` is failing.
spec fn Session.fails_each(
  self,
  before: Session<Object, Body>,
  items: [Item],
  failure: Failure,
) -> Bool {
  every item in items {
    if item is :call(id) and before.caller_of(id) is some(caller) {
      @is_failing(id, caller, failure)
    }
  }
}

// The promise is broken, unless nothing refers to it, and each call that waited on it is failing.
spec fn Session.has_broken(
  self,
  before: Session<Object, Body>,
  promise: NodeId,
  failure: Failure,
) -> Bool {
  @graph.is_broken_or_gone(promise, failure)
    and @fails_each(before, before.graph.waiting_at(promise), failure)
}

// The call has failed, and each call that waited on one of its results is failing.
spec fn Session.has_spread(
  self,
  before: Session<Object, Body>,
  id: CallId,
  failure: Failure,
) -> Bool {
  before.calls.open.get(id) is some(call)
    and @is_failing(id, call.caller, failure)
    and every _, slot in call.slots { @fails_each(before, before.graph.waiting_at(slot), failure) }
}

spec fn Session.has_broken_results(
  self,
  before: Session<Object, Body>,
  id: CallId,
  failure: Failure,
) -> Bool {
  before.calls.open.get(id) is some(call)
    and every _, slot in call.slots { @graph.is_broken_or_gone(slot, failure) }
}

// The call has failed with `cancelled`, as have its results and the calls that were queued on them.
spec fn Session.has_given_up(self, before: Session<Object, Body>, id: CallId) -> Bool {
  before.caller_of(id) is some(caller)
    and @has_failed(id, caller, :cancelled)
    and @has_spread(before, id, :cancelled)
    and @has_broken_results(before, id, :cancelled)
}

// If the call was open, it has been given up, and the host or the peer that had it is being told.
spec fn Session.has_cancelled(self, before: Session<Object, Body>, id: CallId) -> Bool {
  call = before.calls.open.get(id) else return true
  call.caller is :nobody
    or (@has_given_up(before, id) and match call.stage {
      :invoked => @events.items().has(:cancelled(Reply { session: @id, call: id }))
      :sent => @has_stopped_sent_call(before, id)
      :waiting(_) | :offered(_) => not @calls.open.has(id)
    })
}

// A call's message has been recalled or, if it had been taken, a cancellation follows it.
spec fn Session.has_stopped_sent_call(self, before: Session<Object, Body>, id: CallId) -> Bool {
  question = QuestionId(Int(id))
  @is_closed
    or if before.outbox.has_call(question) {
      @outbox.recalled.has(question)
    } else {
      @outbox.history.has(:cancel(question))
    }
}

spec data Count { value: Int }

spec fn Session.did_cancel(self, before: Session<Object, Body>) -> Bool {
  @cancellations.value != before.cancellations.value
}

spec fn is_notice<Object, Body>(event: Event<Object, Body>, id: CallId) -> Bool {
  event is :cancelled(reply) and reply.call == id
}

spec fn Session.notices(self, id: CallId) -> Int {
  @events.items().count(event => is_notice(event, id))
}

// How many more times a host could hear that a call was cancelled: once if that can still happen,
// and once for each event that says so.
spec fn Session.notices_left(self, id: CallId) -> Int {
  possible = if Int(id) > @last_id or not @is_over(id) { 1 } else { 0 }
  possible + @notices(id)
}

spec fn Session.adds_no_notices(self, before: Session<Object, Body>) -> Bool {
  every id: CallId { @notices_left(id) <= before.notices_left(id) }
}

// A handle is for an argument of a call whose invocation the host hasn't taken.
spec fn Session.offers(self, id: CallId, ref: Ref) -> Bool {
  @calls.open.get(id) is some(call) and call.stage is :offered(refs) and refs.has(ref)
}

spec fn Session.offers_no_old_refs(self, before: Session<Object, Body>) -> Bool {
  every id: CallId {
    every ref: Ref {
      if ref.id <= before.last_id and @offers(id, ref) { before.offers(id, ref) }
    }
  }
}

// The events of `before` are still in order, and its handles are as they were. Only obsolete events
// may be gone, and the handles that this call had on offer.
spec fn Session.has_only_withdrawn(self, before: Session<Object, Body>, id: CallId) -> Bool {
  events = before.events.items()
  (events.is_prefix_of(@events.items())
      or without_obsolete(events, before.calls).is_prefix_of(@events.items()))
    and every ref: Ref {
      if ref.id <= before.last_id {
        @refs.get(ref) == before.refs.get(ref) or (before.offers(id, ref) and not @refs.has(ref))
      }
    }
}

spec fn Session.has_kept_handles_and_events(
  self,
  before: Session<Object, Body>,
  message: Message<Body>,
) -> Bool {
  if message is :cancel(question) and before.answers.get(question) is some(id) {
    @has_only_withdrawn(before, id)
  } else {
    @has_spent(before, []) and before.events.items().is_prefix_of(@events.items())
  }
}

spec fn without_obsolete<Object, Body: Owned>(
  events: [Event<Object, Body>],
  calls: Calls<Body>,
) -> [Event<Object, Body>] {
  events.filter(event => not is_obsolete(event, calls))
}

// The events from the first one that isn't obsolete.
spec fn after_obsolete<Object, Body: Owned>(
  events: [Event<Object, Body>],
  calls: Calls<Body>,
) -> [Event<Object, Body>] {
  decreases events.size

  if events.first() is some(event) and is_obsolete(event, calls) {
    after_obsolete(events[1..], calls)
  } else {
    events
  }
}

// Where a call that has followed its route ends up.
spec type Place<Object> = queue(NodeId) | object(Object) | peer(Address) | failure(Failure)

spec fn place_of<Object: Owned + Copy>(graph: Graph<Object>, stop: NodeId) -> Place<Object>? {
  match try graph.state_of(stop) {
    :pending | :embargoed => :queue(stop)
    :object(object) => :object(object)
    :remote(remote) => :peer(remote.address)
    :broken(failure) => :failure(failure)
    :alias => none
  }
}

spec fn has_same_places<Object: Owned + Copy>(graph: Graph<Object>, before: Graph<Object>) -> Bool {
  every id: NodeId { place_of(graph, id) == place_of(before, id) }
}

// The calls that are lined up for a place, in the order that it will get them.
spec fn Session.line_for(self, place: Place<Object>) -> [CallId] {
  match place {
    :queue(node) => calls_in(@graph.waiting_at(node))
    :object(object) => invoked_on(object, @events.items())
    :peer(address) => sent_to(address, @outbox.history)
    :failure(_) => []
  }
}

spec fn calls_in(items: [Item]) -> [CallId] {
  items.flat_map(item => if item is :call(id) { [id] } else { [] })
}

spec fn invoked_on<Object, Body>(object: Object, events: [Event<Object, Body>]) -> [CallId] {
  events.flat_map(event => if event is :invoked(call) and identical(call.object, object) {
    [call.reply.call]
  } else {
    []
  })
}

spec fn sent_to<Body>(address: Address, messages: [Message<Body>]) -> [CallId] {
  messages.flat_map(message => if message is :call(question, to, ..) and to == address {
    [CallId(Int(question))]
  } else {
    []
  })
}

// A call is the peer's, and is aimed at something that's bound to fail with `cycle`.
spec fn Session.is_doomed_call(self, id: CallId) -> Bool {
  @calls.open.get(id) is some(call) and call.caller is not :user and @graph.doomed.has(call.target)
}

// A new call of the peer's to this node would be doomed, and so wouldn't be sent back to it.
spec fn Session.stops_peer_at(self, node: NodeId) -> Bool {
  @graph.doomed.has(node) and @destination(node) is some(:peer(_))
}

// Nothing is sent once the session is closed, and the peer's doomed calls are stopped.
spec fn Session.is_sure_to_send(self, items: [Item]) -> Bool {
  not @is_closed and every item in items {
    if item is :call(id) { not @is_doomed_call(id) }
  }
}

// The calls in `items` have joined the line for a place, in order, directly behind those that were
// in it `before`. If the place is a failure, they fail instead.
spec fn Session.has_passed_on(
  self,
  before: Session<Object, Body>,
  items: [Item],
  to: Place<Object>?,
) -> Bool {
  match to {
    none => false
    some(:failure(failure)) => @fails_each(before, items, failure)
    some(:peer(_)) if not before.is_sure_to_send(items) => true
    some(place) => (before.line_for(place) + calls_in(items)).is_prefix_of(@line_for(place))
  }
}

// The same, and nothing has joined the line behind them yet.
spec fn Session.has_just_passed_on(
  self,
  before: Session<Object, Body>,
  items: [Item],
  to: Place<Object>?,
) -> Bool {
  match to {
    none => false
    some(:failure(failure)) => @fails_each(before, items, failure)
    some(:peer(_)) if not before.is_sure_to_send(items) => true
    some(place) => @line_for(place) == before.line_for(place) + calls_in(items)
  }
}

// If a call can leave for a place at once, the first new event or message has its body.
spec fn Session.has_carried(
  self,
  before: Session<Object, Body>,
  body: Body,
  to: Place<Object>?,
) -> Bool {
  match to {
    some(:object(_)) =>
      @events.items().get(before.events.size) is some(:invoked(call)) and identical(call.body, body)
    some(:peer(_)) if not before.is_closed => @outbox.history.get(before.outbox.history.size)
        is some(:call(_, _, said, _))
      and identical(said, body)
    else => true
  }
}

// What a call says, or none if it has been delivered or sent.
spec fn Session.body_of(self, id: CallId) -> Body? {
  if (try @calls.open.get(id)).stage is :waiting(payload) { payload.body } else { none }
}

// Where a call to a node would end up now.
spec fn Session.destination(self, node: NodeId) -> Place<Object>? {
  place_of(@graph, @graph.stop(node))
}

// Why a promise can't stand for `target`, if it can't.
spec fn Session.obstacle(self, promise: NodeId, target: NodeId) -> Failure? {
  if @destination(target) is some(:failure(failure)) { return failure }
  if @graph.leads_to(target, promise) { :cycle } else { none }
}

// The promise has failed if there was an obstacle, and otherwise its calls have gone on in order.
spec fn Session.has_resolved(
  self,
  before: Session<Object, Body>,
  promise: NodeId,
  target: NodeId,
) -> Bool {
  if before.obstacle(promise, target) is some(failure) {
    @has_broken(before, promise, failure)
  } else {
    @has_passed_on(before, before.graph.waiting_at(promise), before.destination(target))
  }
}

// A node is the peer's, and a shorter route could overtake something that was sent to it.
spec fn Session.has_used(self, node: NodeId) -> Bool {
  @graph.state_of(node) is some(:remote(remote)) and remote.is_used
}

// New calls wait at the promise, and the flush that will end that is the newest message.
spec fn Session.has_embargoed(self, promise: NodeId, old_route: Address) -> Bool {
  is_flushing = @outbox.history.last() is some(:flush(address, flush))
    and address == old_route
    and flush.is_ours
    and @embargoes.get(flush.embargo) == promise

  @graph.state_of(promise) is some(:embargoed) and (is_flushing or @is_closed)
}

// A flush has been sent to a remote node. Or it's this side's, and is ending because its promise
// now links straight to that node.
spec fn Session.has_passed_flush_on(
  self,
  before: Session<Object, Body>,
  flush: Flush,
  remote: NodeId,
) -> Bool {
  is_sent = place_of(before.graph, remote) is some(:peer(address))
    and identical(@outbox.history, before.outbox.history + [:flush(address, flush)])
  is_ending = flush.is_ours
    and @embargoes.get(flush.embargo) is some(promise)
    and @graph.link_of(promise) == remote
    and @work.items().has(:end_embargo(flush.embargo, :through))
    and identical(@outbox.history, before.outbox.history)

  is_sent or is_ending
}

// The promise that an embargo is on, unless the embargo has ended or the promise has failed.
spec fn Session.embargoed_by(self, embargo: EmbargoId) -> NodeId? {
  promise = try @embargoes.get(embargo)
  if @graph.state_of(promise) is some(:embargoed) { promise } else { none }
}

// The calls that an embargoed promise held have gone on by the new route, in order.
spec fn Session.has_lifted(self, before: Session<Object, Body>, promise: NodeId) -> Bool {
  before.graph.link_of(promise) is some(next)
    and @has_passed_on(before, before.graph.waiting_at(promise), before.destination(next))
}

// The rules of the protocol, for the next message that a session gets.
spec fn Session.allows(self, message: Message<Body>) -> Bool {
  match message {
    :call(question, target, _, refs) =>
      not @answers.has(question) and @has_disclosed_address(target) and @can_import(refs)
    :returned(question, _, refs) => @has_disclosed_question(question) and @can_import(refs)
    :failed(question, _) => @has_disclosed_question(question)
    :finish(question) => @answers.get(question) is some(call)
      and @calls.outcomes.has(call)
      and not @outbox.has_reply(question)
    :resolve(id, to, _) => @may_be_promise(id) and @can_import([to])
    :release(id) => @has_disclosed_address(:exported(id))
    :flush(target, flush) =>
      @has_disclosed_address(target) and (flush.is_ours or @has_disclosed_embargo(flush.embargo))
    :flushed(embargo) | :flush_cancelled(embargo) => @has_disclosed_embargo(embargo)
    :cancel(question) => @answers.has(question)
  }
}

spec fn Session.has_disclosed_address(self, address: Address) -> Bool {
  match address {
    :root => true
    :exported(id) => @exports.has(id) and Int(id) <= @last_disclosed_id
    :result(question, _) => @answers.has(question)
  }
}

spec fn Session.has_asked(self, question: QuestionId) -> Bool {
  @calls.open.get(CallId(Int(question))) is some(call) and call.stage is :sent
}

spec fn Session.has_disclosed_question(self, question: QuestionId) -> Bool {
  @has_asked(question) and not @outbox.has_call(question)
}

spec fn Session.has_disclosed_embargo(self, embargo: EmbargoId) -> Bool {
  @embargoes.has(embargo) and Int(embargo) <= @last_disclosed_id
}

spec fn Session.has_disclosed_no_more(self, before: Session<Object, Body>) -> Bool {
  (every id: ExportId {
    before.has_disclosed_address(:exported(id)) or not @has_disclosed_address(:exported(id))
  })
    and every id: EmbargoId {
      before.has_disclosed_embargo(id) or not @has_disclosed_embargo(id)
    }
}

// An import is a promise, or has been released.
spec fn Session.may_be_promise(self, id: ExportId) -> Bool {
  node = @imports.get(id) else return id <= @last_import
  @graph.state_of(node) is some(:remote(remote)) and remote.is_promise
}

// Each address has been disclosed, and each export is newer than all before it.
spec fn Session.can_import(self, descriptors: [Descriptor]) -> Bool {
  every at, descriptor in descriptors {
    match descriptor {
      :object(id) | :promise(id) => @last_import < id and is_newest(id, descriptors[..at])
      :yours(address) => @has_disclosed_address(address)
      :broken(_) => true
    }
  }
}

spec fn is_newest(id: ExportId, earlier: [Descriptor]) -> Bool {
  every descriptor in earlier {
    if descriptor is :object(other) | :promise(other) { other < id }
  }
}

// What an open session has done about a message that it accepted.
spec fn Session.has_acted_on(self, before: Session<Object, Body>, message: Message<Body>) -> Bool {
  match message {
    :call(question, target, ..) => @has_received_call(before, question, target)
    :returned(question, body, refs) => {
      id = CallId(Int(question))
      @has_returned(id, before.caller_of(id), body, refs.size)
        and @outbox.history.has(:finish(question))
    }
    :failed(question, failure) => @has_spread(before, CallId(Int(question)), cut_reason(failure))
      and not @calls.open.has(CallId(Int(question)))
      and @outbox.history.has(:finish(question))
    :finish(question) => not @answers.has(question)
    :resolve(id, ..) => not before.imports.has(id) or @outbox.history.has(:release(id))
    :release(id) => not @exports.has(id)
    :cancel(question) => before.answers.get(question) is some(id) and @has_cancelled(before, id)
    :flush(..) | :flushed(_) | :flush_cancelled(_) => true  // `receive` claims where these go.
  }
}

spec fn Session.has_received_call(
  self,
  before: Session<Object, Body>,
  question: QuestionId,
  target: Address,
) -> Bool {
  id = @answers.get(question) else return false
  place = before.destination_of(target) else return true
  if place is :failure(failure) { return @is_failing(id, :peer(question), failure) }
  if before.node_for(target) is some(node) and before.stops_peer_at(node) { return true }
  @has_passed_on(before, [:call(id)], place)
}

// Where a call to an address would end up now, or none if the address has no node yet.
spec fn Session.destination_of(self, address: Address) -> Place<Object>? {
  @destination(try @node_for(address))
}

spec fn Session.node_for(self, address: Address) -> NodeId? {
  match address {
    :root => @root
    :exported(id) => @exports.get(id)
    :result(question, index) => @node_in_result(try @answers.get(question), index)
  }
}

spec fn Session.node_in_result(self, id: CallId, index: Size) -> NodeId? {
  match @calls.outcomes.get(id) {
    none => (try @calls.open.get(id)).slots.get(index)
    some(:returned(nodes)) => nodes.get(index)
    some(:failed(node)) => node
  }
}

// None of the work that's put off would move a call.
spec fn Session.only_announces(self) -> Bool {
  every work in @work.items() { work is :announce(_) }
}

// The same calls are open, for the same callers, and the same ones are doomed.
spec fn Session.has_same_callers(self, before: Session<Object, Body>) -> Bool {
  every id: CallId {
    @caller_of(id) == before.caller_of(id) and @is_doomed_call(id) == before.is_doomed_call(id)
  }
}

// Calls keep their places in a line while more join it.
proof fn stays_passed_on<Object: Owned + Copy, Body: Owned + Copy>(
  before: Session<Object, Body>,
  middle: Session<Object, Body>,
  after: Session<Object, Body>,
  items: [Item],
  to: Place<Object>?,
) {
  require middle.events.items().is_prefix_of(after.events.items()) and after.keeps_failures(middle)
  require before.is_closed or middle.outbox.history.is_prefix_of(after.outbox.history)
  claim if middle.has_passed_on(before, items, to)
      and (to is not some(:queue(_)) or after.graph.has_same_backlogs(middle.graph)) {
    after.has_passed_on(before, items, to)
  }

  if to is some(:object(object)) {
    prove after.events.items() == middle.events.items() + after.events.items()[middle.events.size..]
  }

  if to is some(:peer(address)) and not before.is_closed {
    prove after.outbox.history
      == middle.outbox.history + after.outbox.history[middle.outbox.history.size..]
  }
}
