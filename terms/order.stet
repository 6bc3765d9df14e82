// The terms for claims about where calls go, and in what order.

part of pipelining

// Where a call that has followed its route ends up.
spec type Place<Object> = queue(NodeId) | object(Object) | peer(Address) | failure(Failure)

spec fn place_of<Object: Owned + Copy>(graph: Graph<Object>, stop: NodeId) -> Place<Object>? {
  match try graph.state_of(stop) {
    :pending | :embargoed => :queue(stop)
    :object(object) => :object(object)
    :remote(remote) => :peer(remote.address)
    :broken(failure) => :failure(failure)
    :alias => none
  }
}

spec fn has_same_places<Object: Owned + Copy>(graph: Graph<Object>, before: Graph<Object>) -> Bool {
  every id: NodeId { place_of(graph, id) == place_of(before, id) }
}

// Where a call to a node would end up now.
spec fn Session.destination(self, node: NodeId) -> Place<Object>? {
  place_of(@graph, @graph.stop(node))
}

// The calls that are lined up for a place, in the order that it will get them.
spec fn Session.line_for(self, place: Place<Object>) -> [CallId] {
  match place {
    :queue(node) => calls_in(@graph.waiting_at(node))
    :object(object) => invoked_on(object, @events.items())
    :peer(address) => sent_to(address, @outbox.history)
    :failure(_) => []
  }
}

spec fn calls_in(items: [Item]) -> [CallId] {
  items.flat_map(item => if item is :call(id) { [id] } else { [] })
}

spec fn invoked_on<Object, Body>(object: Object, events: [Event<Object, Body>]) -> [CallId] {
  events.flat_map(event => if event is :invoked(call) and identical(call.object, object) {
    [call.reply.call]
  } else {
    []
  })
}

spec fn sent_to<Body>(address: Address, messages: [Message<Body>]) -> [CallId] {
  messages.flat_map(message => if message is :call(question, to, ..) and to == address {
    [CallId(Int(question))]
  } else {
    []
  })
}

// A call is the peer's, and is aimed at something that's bound to fail with `cycle`.
spec fn Session.is_doomed_call(self, id: CallId) -> Bool {
  @calls.open.get(id) is some(call) and call.caller is not :user and @graph.doomed.has(call.target)
}

// A new call of the peer's to this node would be doomed, and so wouldn't be sent back to it.
spec fn Session.stops_peer_at(self, node: NodeId) -> Bool {
  @graph.doomed.has(node) and @destination(node) is some(:peer(_))
}

// Nothing is sent once the session is closed, and the peer's doomed calls are stopped.
spec fn Session.is_sure_to_send(self, items: [Item]) -> Bool {
  not @is_closed and every item in items {
    if item is :call(id) { not @is_doomed_call(id) }
  }
}

// The same calls are open, for the same callers, and the same ones are doomed.
spec fn Session.has_same_callers(self, before: Session<Object, Body>) -> Bool {
  every id: CallId {
    @caller_of(id) == before.caller_of(id) and @is_doomed_call(id) == before.is_doomed_call(id)
  }
}

// The calls in `items` have joined the line for a place, in order, directly behind those that were
// in it `before`. If the place is a failure, they fail instead.
spec fn Session.has_passed_on(
  self,
  before: Session<Object, Body>,
  items: [Item],
  to: Place<Object>?,
) -> Bool {
  match to {
    none => false
    some(:failure(failure)) => @fails_each(before, items, failure)
    some(:peer(_)) if not before.is_sure_to_send(items) => true
    some(place) => (before.line_for(place) + calls_in(items)).is_prefix_of(@line_for(place))
  }
}

// The same, and nothing has joined the line behind them yet.
spec fn Session.has_just_passed_on(
  self,
  before: Session<Object, Body>,
  items: [Item],
  to: Place<Object>?,
) -> Bool {
  match to {
    none => false
    some(:failure(failure)) => @fails_each(before, items, failure)
    some(:peer(_)) if not before.is_sure_to_send(items) => true
    some(place) => @line_for(place) == before.line_for(place) + calls_in(items)
  }
}

// If a call can leave for a place at once, the first new event or message has its body.
spec fn Session.has_carried(
  self,
  before: Session<Object, Body>,
  body: Body,
  to: Place<Object>?,
) -> Bool {
  match to {
    some(:object(_)) =>
      @events.items().get(before.events.size) is some(:invoked(call)) and identical(call.body, body)
    some(:peer(_)) if not before.is_closed => @outbox.history.get(before.outbox.history.size)
        is some(:call(_, _, said, _))
      and identical(said, body)
    else => true
  }
}

// What a call says, or none if it has been delivered or sent.
spec fn Session.body_of(self, id: CallId) -> Body? {
  if (try @calls.open.get(id)).stage is :waiting(payload) { payload.body } else { none }
}

// Why a promise can't stand for `target`, if it can't.
spec fn Session.obstacle(self, promise: NodeId, target: NodeId) -> Failure? {
  if @destination(target) is some(:failure(failure)) { return failure }
  if @graph.leads_to(target, promise) { :cycle } else { none }
}

// The promise has failed if there was an obstacle, and otherwise its calls have gone on in order.
spec fn Session.has_resolved(
  self,
  before: Session<Object, Body>,
  promise: NodeId,
  target: NodeId,
) -> Bool {
  if before.obstacle(promise, target) is some(failure) {
    @has_broken(before, promise, failure)
  } else {
    @has_passed_on(before, before.graph.waiting_at(promise), before.destination(target))
  }
}

// None of the work that's put off would move a call.
spec fn Session.only_announces(self) -> Bool {
  every work in @work.items() { work is :announce(_) }
}

// Calls keep their places in a line while more join it.
proof fn stays_passed_on<Object: Owned + Copy, Body: Owned + Copy>(
  before: Session<Object, Body>,
  middle: Session<Object, Body>,
  after: Session<Object, Body>,
  items: [Item],
  to: Place<Object>?,
) {
  require middle.events.items().is_prefix_of(after.events.items()) and after.keeps_failures(middle)
  require before.is_closed or middle.outbox.history.is_prefix_of(after.outbox.history)
  claim if middle.has_passed_on(before, items, to)
      and (to is not some(:queue(_)) or after.graph.has_same_backlogs(middle.graph)) {
    after.has_passed_on(before, items, to)
  }

  if to is some(:object(object)) {
    prove after.events.items() == middle.events.items() + after.events.items()[middle.events.size..]
  }

  if to is some(:peer(address)) and not before.is_closed {
    prove after.outbox.history
      == middle.outbox.history + after.outbox.history[middle.outbox.history.size..]
  }
}
