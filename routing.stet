// How a call gets to its target, and how it ends.

part of pipelining

type CallId = distinct Int

// A call's arguments or its result. It holds its nodes.
type Payload<Body: Owned> { body: Body, nodes: List<NodeId> }

type Stage<Body: Owned> = waiting(Payload<Body>) | invoked

// A call that hasn't ended. It holds its target.
type Call<Body: Owned> { target: NodeId, stage: Stage<Body> }

fn Session.unfinished(self, id: CallId) -> edit Call<Body> {
  @calls.get(id) else panic("a call is in one place until it ends")
}

fn Session.start_call(edit self, target: NodeId, take payload: Payload<Body>) -> CallId {
  id = CallId(@new_id())
  @calls[id] = Call { target: @graph.hold(target), stage: :waiting(payload) }
  @route(id, target)
  id
}

// Takes a call as far towards its target as it can go now.
fn Session.route(edit self, id: CallId, target: NodeId) {
  match @graph.node(target).state {
    :object(object) => @invoke(id, object)
  }
}

// Moves a waiting call on to its next stage, and returns its arguments.
fn Session.advance(edit self, id: CallId, take stage: Stage<Body>) -> Payload<Body> {
  :waiting(payload) = replace(edit @unfinished(id).stage, stage) else {
    panic("a call is delivered once")
  }

  payload
}

fn Session.invoke(edit self, id: CallId, take object: Object) {
  Payload { body, nodes } = @advance(id, :invoked)
  refs = nodes.map(node => @new_ref(node))
  @events.push_back(:invoked(Invocation { reply: Reply { call: id }, object, body, refs }))
}

// Every call ends here, and can only do so once.
fn Session.end_call(edit self, id: CallId) -> Call<Body> {
  call = @calls.swap_remove(id) else panic("a call ends once")
  @graph.drop(call.target)
  call
}

fn Session.complete(edit self, id: CallId, take payload: Payload<Body>) {
  _ = @end_call(id)
  Payload { body, nodes } = take payload
  refs = nodes.map(node => @new_ref(node))
  @events.push_back(:returned(Question { call: id }, Answer { body, refs }))
}

fn Session.fail_call(edit self, id: CallId, failure: Failure) {
  _ = @end_call(id)
  @events.push_back(:failed(Question { call: id }, failure))
}

// Each public method that changes anything ends with this.
fn Session.finish_work(edit self) {
  while @graph.collect() is some(state) {
    if state is :object(object) { @events.push_back(:released(object)) }
  }
}
