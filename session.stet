// What a session remembers, and the claims that its methods have to keep true.
//
// These words each have one meaning in the package:
// - A *node* is a reference, and a *handle* is what the user has for a node, a call or a promise.
// - Whatever refers to a node *pins* it. A node without pins is collected.
// - The user *takes* messages and events from a session, and the session *receives* the peer's.
// - An id is *disclosed* once the user has taken a message that names it.
// - A call is *offered* while its invocation is among the events, and hasn't been taken.
// - A call is *recalled* if it's cancelled while its message is still in the outbox.
// - An *embargo* keeps calls from overtaking earlier ones. What waits behind it is *held*.

part of pipelining

pub type Session<Object: Owned + Copy, Body: Owned + Copy> {
  internal readonly id: Int,
  pub readonly is_closed: Bool = false,
  last_id: Int = 0,  // Handles, calls, exports and embargoes all get their ids from this.

  // References and calls.
  graph: Graph<Object> = Graph.new(),
  calls: Calls<Body> = Calls.new(),
  embargoes: Map<EmbargoId, NodeId> = Map(),  // Each pins its node.
  work: Deque<Work> = Deque(),

  // What the user has, or has yet to take.
  refs: Map<Ref, NodeId> = Map(),
  resolvers: Set<Resolver> = Set(),              // Each pins its promise.
  events: Deque<Event<Object, Body>> = Deque(),  // Some may be obsolete, and are skipped.
  withdrawn_since_sweep: Size = 0,
  outbox: Outbox<Body> = Outbox.new(),

  // What the peer can name. An export pins its node until the peer releases it.
  root: NodeId? = none,
  exports: Map<ExportId, NodeId> = Map(),
  answers: Map<QuestionId, CallId> = Map(),  // The peer's calls, until it finishes them.
  last_disclosed_id: Int = 0,  // What `last_id` was when the user last took the messages.

  // What the peer has sent this side. An entry goes when its node resolves or is collected.
  imports: Map<ExportId, NodeId> = Map(),
  last_import: ExportId = ExportId(0),

  // How many times `cancel_call` has acted. It's only for the claims, and isn't compiled.
  cancellations: ProofOnly<Count> = proof_only(Count { value: 0 }),
}
  // Ids. A session's own never changes, and no other is used twice.
  claim every method { @id == old @id }
  claim every method { @last_id >= old @last_id }
  claim every method { @graph.keeps_ids(old @graph) }
  claim every id: CallId {
    if Int(id) > @last_id { not @calls.open.has(id) and @endings_due(id) == 0 }
  }
  claim every ref: Ref {
    if @refs.has(ref) { ref.id <= @last_id }
  }
  claim every id: CallId {
    if @calls.open.get(id) is some(call) { @graph.has_issued(call.target) }
  }

  // Endings. Each of the user's calls ends once. `call` makes one ending due, only `next_event`
  // takes it away, by returning it, and nothing else adds or loses one. `start_call` and `end_call`
  // are parts of such a change, and have their own claims.
  claim every method except [call, start_call, end_call, next_event] {
    every id: CallId { @endings_due(id) == (old self).endings_due(id) }
  }
  claim every id: CallId { @endings_due(id) <= 1 }
  // A call that has ended stays ended.
  claim every method {
    every id: CallId {
      if Int(id) <= old @last_id and @calls.open.has(id) {
        (old @calls.open).has(id) and (@is_over(id) or not (old self).is_over(id))
      }
    }
  }

  // Failures. One that's due is never lost or changed, and is out by the end of the public method.
  claim every method except [next_event, take_messages] { @keeps_failures(old self) }
  claim every pub method {
    if (old self).is_idle() { @is_idle() }
  }
  // A promise that has failed stays failed.
  claim every method { @graph.keeps_failures(old @graph) }
  // No long reason gets out, wherever it came from.
  claim every event in @events.items() {
    if event is :failed(_, failure) { is_short(failure) }
  }
  claim every message in @outbox.history { has_short_reasons(message) }

  // Cancelling. Only these methods lead to `cancel_call`. Some claims below let it off, and so each
  // of these has its own claims on what a cancellation may do.
  claim every method except [cancel, receive, apply, cancel_call] { not @did_cancel(old self) }
  // A host hears of a call's cancellation at most once.
  claim every id: CallId { @notices_left(id) <= 1 }
  claim every method {
    @did_cancel(old self) or every id: CallId { @notices(id) <= (old self).notices(id) }
  }
  claim every pub method { @adds_no_notices(old self) }

  // Handles. Those in a session's tables and its events have its id.
  claim every ref: Ref {
    if @refs.has(ref) { ref.session == @id }
  }
  claim every resolver: Resolver {
    if @resolvers.has(resolver) { resolver.session == @id }
  }
  claim every event in @events.items() { has_handles_of(@id, event) }
  // A handle lasts until the user releases it or gives it away, and never comes back.
  claim every method except [release, call, answer, resolve, spend_ref, spend_refs, withdraw] {
    @did_cancel(old self) or @has_spent(old self, [])
  }
  // A cancellation only ends those that are on offer, which are new when they're offered.
  claim every id: CallId {
    every ref: Ref {
      if @offers(id, ref) { ref.id <= @last_id }
    }
  }
  claim every method { @offers_no_old_refs(old self) }

  // Order. Events keep theirs until the user takes them, though obsolete ones may be swept out.
  claim every method except [next_event, skip_obsolete_events, sweep_events, withdraw] {
    @did_cancel(old self) or (old @events).items().is_prefix_of(@events.items())
  }
  // So do messages, unless closing drops them.
  claim every method except [take_messages] {
    @is_closed or (old @outbox.history).is_prefix_of(@outbox.history)
  }
  // A recall lasts until then too, and is only for a call that has been forgotten.
  claim every method except [take_messages] {
    @is_closed or (old @outbox.recalled).is_prefix_of(@outbox.recalled)
  }
  claim every question in @outbox.recalled {
    Int(question) <= @last_id and not @calls.open.has(call_of(question))
  }

  // The protocol. Only taking the messages discloses an export or an embargo.
  claim @last_disclosed_id <= @last_id
  claim every method except [take_messages] { @has_disclosed_no_more(old self) }

fn Session.new_id(edit self) -> Int {
  @last_id += 1
  @last_id
}
