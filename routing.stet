// How a call gets to its target, and how it ends.

part of pipelining

// A call's arguments or its result. It holds its nodes.
type Payload<Body: Owned> { body: Body, nodes: List<NodeId> }

type Stage<Body: Owned> = waiting(Payload<Body>) | invoked

// A call that hasn't ended. It holds its target.
type Call<Body: Owned> { target: NodeId, stage: Stage<Body> }

// What one change leaves to be done after it. Putting it off keeps each change whole, and lets a
// failure spread along a chain of any length without recursion.
type Work = fail_call(CallId, Failure)

fn Session.unfinished(self, id: CallId) -> edit Call<Body> {
  @calls.get(id) else panic("a call is in one place until it ends")
}

fn Session.start_call(edit self, target: NodeId, take payload: Payload<Body>) -> CallId {
  id = CallId(@new_id())
  @calls[id] = Call { target: @graph.hold(target), stage: :waiting(payload) }
  @route(:call(id), target)
  id
}

// Takes a call as far towards its target as it can go now.
fn Session.route(edit self, item: Item, target: NodeId) {
  stop = @graph.follow(target)
  :call(id) = item
  match @graph.node(stop).state {
    :object(object) => @invoke(id, object)
    :broken(failure) => @work.push_back(:fail_call(id, failure))
    :pending => @graph.node(stop).backlog.push(item)
    :alias => panic("follow doesn't stop at an alias")
  }
}

// Moves a waiting call on to its next stage, and returns its arguments.
fn Session.advance(edit self, id: CallId, take stage: Stage<Body>) -> Payload<Body> {
  :waiting(payload) = replace(edit @unfinished(id).stage, stage) else {
    panic("a call is delivered once")
  }

  payload
}

fn Session.invoke(edit self, id: CallId, take object: Object) {
  Payload { body, nodes } = @advance(id, :invoked)
  refs = nodes.map(node => @new_ref(node))
  @events.push_back(:invoked(Invocation { reply: Reply { call: id }, object, body, refs }))
}

// Every call ends here, and can only do so once.
fn Session.end_call(edit self, id: CallId) {
  call = @calls.swap_remove(id) else panic("a call ends once")
  @graph.drop(call.target)
  if call.stage is :waiting(payload) { @graph.drop_all(payload.nodes) }
}

fn Session.complete(edit self, id: CallId, take payload: Payload<Body>) {
  @end_call(id)
  Payload { body, nodes } = take payload
  refs = nodes.map(node => @new_ref(node))
  @events.push_back(:returned(Question { call: id }, Answer { body, refs }))
}

fn Session.fail_call(edit self, id: CallId, failure: Failure) {
  @end_call(id)
  @events.push_back(:failed(Question { call: id }, failure))
}

// Each public method that changes anything ends with this.
fn Session.finish_work(edit self) {
  while @work.pop_front() is some(work) {
    match work {
      :fail_call(id, failure) => @fail_call(id, failure)
    }
  }

  while @graph.collect() is some(state) {
    if state is :object(object) { @events.push_back(:released(object)) }
  }
}
