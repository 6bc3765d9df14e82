// How a call is ended early, wherever it has got to.

part of pipelining

// Fails a call with `cancelled`, unless it has already ended.
fn Session.cancel_call(edit self, id: CallId) {
  claim @has_cancelled(old self, id) and @has_only_withdrawn(old self, id)
  claim @adds_no_notices(old self)
  claim if (old self).is_over(id) { identical(self, old self) }

  if not @calls.is_awaited(id) { return }
  @cancellations = proof_only(Count { value: @cancellations.value + 1 })
  match @calls.unfinished(id).stage {
    :waiting(_) => {
      stop = @graph.follow(@calls.unfinished(id).target)
      @graph.remove_call(stop, id)
      @fail_call(id, :cancelled)
      prove @has_cancelled(old self, id)
    }
    :offered(_) => @withdraw(id)
    :invoked => {
      @abandon(id, :invoked)
      @events.push_back(:cancelled(Reply { session: @id, call: id }))
      prove @has_cancelled(old self, id)
    }
    :sent => @cancel_sent_call(id)
  }
}

fn Session.cancel_sent_call(edit self, id: CallId) {
  claim @has_stopped_sent_call(old self, id) and @has_given_up(old self, id)

  if @outbox.has_call(question_of(id)) {
    @fail_call(id, :cancelled)
    @end_unsent(@outbox.recall(question_of(id)))
  } else {
    @send(:cancel(question_of(id)))
    @abandon(id, :sent)
  }
}

// Does what the peer would have, if it had been sent a call and then its cancellation.
fn Session.end_unsent(edit self, unsent: Unsent) {
  for id in unsent.exports { @remove_export(id) }
  for flush in unsent.flushes { @end_flush(flush, :cut_short) }
}

// After any other failure, what has gone to the peer is left for the peer to fail. A cancellation
// can't wait for that.
fn Session.cancel_dependents(edit self, cancelled: NodeId) {
  for dependent in @graph.dependents_of(cancelled) {
    match dependent {
      :call(id) => @cancel_sent_call(id)
      :promise(promise) => @break_node(promise, :cancelled)
    }
  }
}

// Fails a call that the host or the peer has yet to reply to, and leaves a call of nobody's in its
// place to take that reply.
fn Session.abandon(edit self, id: CallId, take stage: Stage<Body>) {
  proved require stage is :invoked | :sent
  claim @has_given_up(old self, id)

  target = @graph.pin(@calls.unfinished(id).target)
  @fail_call(id, :cancelled)
  @calls.reopen(id, target, stage)
}

// Fails a call whose invocation the host hasn't taken, which makes that event obsolete.
fn Session.withdraw(edit self, id: CallId) {
  claim @has_cancelled(old self, id) and @has_only_withdrawn(old self, id)

  // `usage` doesn't count obsolete events, so a peer mustn't be able to pile them up.
  if 2 * (@withdrawn_since_sweep + 1) > @events.size { @sweep_events() }
  @withdrawn_since_sweep += 1

  :offered(refs) = copy @calls.unfinished(id).stage else panic("the call is on offer")
  for ref in refs {
    @graph.unpin(@refs.swap_remove(ref) else panic("the host hasn't been given this handle"))
  }

  @fail_call(id, :cancelled)
}

fn Session.sweep_events(edit self) {
  claim identical(@events.items(), without_obsolete((old @events).items(), @calls))

  @events.retain(event => not is_obsolete(event, @calls))
  @withdrawn_since_sweep = 0
}

fn Session.skip_obsolete_events(edit self) {
  claim identical(@events.items(), after_obsolete((old @events).items(), @calls))
  claim if @events.first() is some(event) { not is_obsolete(event, @calls) }

  while @events.first() is some(oldest) and is_obsolete(oldest, @calls) {
    invariant identical(
      after_obsolete(@events.items(), @calls),
      after_obsolete((old @events).items(), @calls),
    )
    invariant every id: CallId { @endings_due(id) == (old self).endings_due(id) }
    invariant every id: CallId { @notices(id) <= (old self).notices(id) }

    @events.pop_front()
  }
}

// A host isn't told of a call that has ended.
fn is_obsolete<Object, Body: Owned>(event: Event<Object, Body>, calls: Calls<Body>) -> Bool {
  match event {
    :invoked(invocation) => not calls.is_awaited(invocation.reply.call)
    :cancelled(reply) => not calls.open.has(reply.call)
    :returned(..) | :failed(..) | :released(_) => false
  }
}
