// How a call is ended early, wherever it has got to.

part of pipelining

fn Session.is_awaited(self, id: CallId) -> Bool { @calls.get(id)?.caller is some(:user | :peer(_)) }

// Fails a call with `cancelled`, unless it has already ended.
fn Session.cancel_call(edit self, id: CallId) {
  if not @is_awaited(id) { return }
  match @unfinished(id).stage {
    :waiting(_) => {
      stop = @graph.follow(@unfinished(id).target)
      @graph.node(stop).backlog.remove(id)
      @fail_call(id, :cancelled)
    }
    :invoked => @abandon(id, :invoked)
    :sent => @abandon(id, :sent)
  }
}

// Fails a call that the host or the peer has yet to reply to, and leaves a call of nobody's in its
// place to take that reply.
fn Session.abandon(edit self, id: CallId, take stage: Stage<Body>) {
  target = @graph.hold(@unfinished(id).target)
  @fail_call(id, :cancelled)
  @calls[id] = Call { caller: :nobody, target, stage }
  if @outcomes.has(id) { @counted_twice.add(id) }
}
