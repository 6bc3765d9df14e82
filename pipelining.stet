// Calls the result of a remote call before it arrives.
//
// A Session is one side of a connection. It does no input or output: you carry its messages to
// the other side, and act on what `next_event` returns. `Object` is how you name your own objects,
// and `Body` is what a call or a result says.
//
// This file has all that a user calls. To work on the package itself, start with session.stet.

pub module

part session
part handles
part routing
part promises
part embargoes
part sending
part checking
part receiving
part cancelling
part closing

// What the claims are written in. None of this is compiled.
part terms/handles, terms/endings, terms/cancellation, terms/order, terms/flushes, terms/protocol

import ./backlog { Backlog, CallId, Item }
import ./calls { Call, Caller, Calls, Payload, Stage }
import ./graph { Graph, Remote, State }
import ./links { NodeId }
import ./outbox { Outbox, Unsent, entries_of, is_left_of, stands_for }
import ./reasons { ShortFailure, cut_reason }
import ./wire

pub type Failure = wire.Failure
pub type ProtocolError = wire.ProtocolError

// Carry these from one side's `take_messages` to the other's `receive`, all of them and in order.
// A Message is Json if its Body is, and Bytes if its Body is.
pub type Message<Body> = wire.Message<Body>

// The parts of a message, which only matter if you encode messages by hand.
pub type Address = wire.Address
pub type Descriptor = wire.Descriptor
pub type EmbargoId = wire.EmbargoId
pub type ExportId = wire.ExportId
pub type Flush = wire.Flush
pub type QuestionId = wire.QuestionId

// Something that can be called. It lasts until you release it or give it away, which you do by
// putting it in a call or an answer. Like the other handles, it has the id of the session that it
// came from, and a session with another id refuses it.
pub type Ref { session: Int, id: Int }

// A call that you made. It lasts until `next_event` returns how the call ended.
pub type Question { session: Int, call: CallId }

// The duty to answer one invocation, with `answer` or `refuse`.
pub type Reply { session: Int, call: CallId }

// The duty to settle one promise, with `resolve` or `reject`.
pub type Resolver { session: Int, promise: NodeId }

// Handles can be compared and used as keys. Two Refs are equal only if they're the same handle.
pub Ref is Equal
pub Question is Equal
pub Reply is Equal
pub Resolver is Equal

// A call that has reached one of your objects. Its refs are yours to release.
pub data Invocation<Object, Body> { reply: Reply, object: Object, body: Body, refs: List<Ref> }

// What a call returned. Its refs are yours to release.
pub data Answer<Body> { body: Body, refs: List<Ref> }

pub type Event<Object, Body> =
  | invoked(Invocation<Object, Body>)
  | returned(Question, Answer<Body>)
  | failed(Question, Failure)
  | released(Object)  // Nothing refers to this object of yours any more.
  | cancelled(Reply)  // Nobody wants this answer now. You still have to answer or refuse.

// What a reference is known to stand for.
pub type Status<Object> = unresolved | local(Object) | remote | broken(Failure)

// How much a session remembers. The counts leave out the size of bodies.
pub data Usage {
  references: Size,  // Objects and promises, on either side, including your root.
  calls: Size,       // Calls of either side's that haven't ended, or whose caller hasn't heard.
  imports: Size,
  exports: Size,
  flushes: Size,   // Flushes that wait here, behind calls that are held back.
  messages: Size,  // How many `take_messages` would return now.
}

// A handle was used after its end, or with another session. The session is left as it was.
pub type Misuse =
  | ref_is_gone
  | question_is_over
  | already_answered
  | already_settled
  | wrong_session  // If another applies too, this is the one that's reported.

Misuse is Shown {
  fn text(self) -> Text {
    match self {
      :ref_is_gone => "the reference was already released or given away"
      :question_is_over => "the question has ended, so use the references in its answer"
      :already_answered => "the invocation was already answered"
      :already_settled => "the promise was already resolved or rejected"
      :wrong_session => "the handle belongs to another session"
    }
  }
}

// Starts one side of a connection. `id` is any number that your other sessions don't have, and is
// never sent. `root` is the object that the other side can call without having been given it.
pub fn Session.new(id: Int, take root: Object? = none) -> Session<Object, Body> {
  claim result.id == id and result.is_idle()

  var session = Session<Object, Body> { id }
  if take root is some(object) { session.root = session.graph.add(:object(object)) }
  session
}

// Returns a reference to the other side's root object.
pub fn Session.peer_root(edit self) -> Ref {
  claim @refs.get(result) is some(node)
    and @destination(node)
      == if @is_closed { some(:failure(:disconnected)) } else { some(:peer(:root)) }

  root = Remote { address: :root, is_promise: false }
  @new_ref(@graph.add(if @is_closed { :broken(:disconnected) } else { :remote(root) }))
}

// Returns a reference to an object of yours. Each `host` is matched by one `released` event, once
// nothing refers to the object.
pub fn Session.host(edit self, take object: Object) -> Ref {
  claim @refs.get(result) is some(node) and identical(@destination(node), some(:object(object)))

  @new_ref(@graph.add(:object(object)))
}

// Returns a second handle for the same reference, to release or give away separately.
pub fn Session.share(edit self, ref: Ref) -> Ref fails Misuse {
  claim fails == not (old @refs).has(ref)
  claim (fails :wrong_session) == (ref.session != @id)
  claim if fails { identical(self, old self) }
  claim if succeeds {
    not (old @refs).has(result) and @refs.get(result) == @refs.get(ref)
  }

  @check_own(ref.session)
  @new_ref(@graph.pin(@node_of(ref)))
}

// Gives up a reference. The calls that were made through it carry on.
pub fn Session.release(edit self, ref: Ref) fails Misuse {
  claim fails == not (old @refs).has(ref)
  claim (fails :wrong_session) == (ref.session != @id)
  claim if fails { identical(self, old self) }
  claim if succeeds { @has_spent(old self, [ref]) }

  // If this was the last pin on an object, its owner is told.
  claim if (old self).is_idle()
      and (old @refs).get(ref) is some(id)
      and (old @graph).nodes.get(id) is some(node) {
    if node.pins == 1 { @has_let_go(node.state) }
  }

  @check_own(ref.session)
  @graph.unpin(@spend_ref(ref))
  @finish_work()
}

// Calls `target`, and gives it `refs`. The call ends in one `returned` or `failed` event.
pub fn Session.call(edit self, target: Ref, take body: Body, refs: [Ref] = []) -> Question
    fails Misuse {
  claim fails == not ((old @refs).has(target) and (old self).can_give(refs))
  claim (fails :wrong_session) == (target.session != @id or not are_from(@id, refs))
  claim if fails { identical(self, old self) }
  claim if succeeds {
    every id: CallId {
      @endings_due(id) == (old self).endings_due(id) + if id == result.call { 1 } else { 0 }
    }
  }

  claim if succeeds {
    result.session == @id and Int(result.call) > old @last_id and @has_spent(old self, refs)
  }

  // The call goes behind all that are already lined up for where its reference leads.
  claim if succeeds and (old self).is_idle() {
    @has_passed_on(old self, [:call(result.call)], (old self).destination((old @refs)[target]))
  }

  claim if succeeds and (old self).destination((old @refs)[target]) is some(:failure(failure)) {
    @is_failing(result.call, :user, failure)
  }

  claim if succeeds {
    @has_carried(old self, body, (old self).destination((old @refs)[target]))
  }

  @check_own(target.session)
  for ref in refs { @check_own(ref.session) }
  node = @node_of(target)
  payload = Payload { body, nodes: @spend_refs(refs) }
  call = @start_call(:user, node, payload)
  @finish_work()
  Question { session: @id, call }
}

// Returns the reference that a question's answer will have at `index`, which you can call or give
// away at once. It fails if the question does, or if the answer has no such reference.
pub fn Session.promised(edit self, question: Question, index: Size = 0) -> Ref fails Misuse {
  claim fails == not (old self).has_question(question)
  claim (fails :wrong_session) == (question.session != @id)
  claim if fails { identical(self, old self) }
  claim if succeeds { result.session == @id }

  // Asking twice gives one reference, so the calls through both share one order.
  claim if succeeds and (old self).node_in_result(question.call, index) is some(node) {
    @refs.get(result) == node
  }

  claim if succeeds and not @calls.outcomes.has(question.call) {
    @refs.has(result) and @refs.get(result) == @node_in_result(question.call, index)
  }

  @check_own(question.session)
  @check_not_over(question)
  @new_ref(@result_node(question.call, index))
}

// Gives up on a call. It fails at once with `cancelled`, as do its promised results and whatever of
// yours waits on them. If you haven't taken its message, it's never sent. Otherwise it may have
// been delivered, or may yet be. If the call has already ended, that ending stands.
pub fn Session.cancel(edit self, question: Question) fails Misuse {
  claim fails == not (old self).has_question(question)
  claim (fails :wrong_session) == (question.session != @id)
  claim if fails { identical(self, old self) }
  claim if succeeds { @has_cancelled(old self, question.call) }
  claim @has_only_withdrawn(old self, question.call)

  @check_own(question.session)
  @check_not_over(question)
  @cancel_call(question.call)
  @finish_work()
}

// Answers an invocation, and gives `refs` to its caller, or releases them if it was cancelled.
pub fn Session.answer(edit self, reply: Reply, take body: Body, refs: [Ref] = []) fails Misuse {
  claim fails == not ((old self).is_unanswered(reply) and (old self).can_give(refs))
  claim (fails :wrong_session) == (reply.session != @id or not are_from(@id, refs))
  claim if fails { identical(self, old self) }
  claim if succeeds {
    @has_returned(reply.call, (old self).caller_of(reply.call), body, refs.size)
  }

  claim if succeeds { @has_spent(old self, refs) }

  @check_own(reply.session)
  for ref in refs { @check_own(ref.session) }
  @check_unanswered(reply)
  payload = Payload { body, nodes: @spend_refs(refs) }
  @complete(reply.call, payload)
  @finish_work()
}

// Fails an invocation, and every call that waits on its result. A reason is cut to 1,024 bytes.
pub fn Session.refuse(edit self, reply: Reply, failure: Failure) fails Misuse {
  claim fails == not (old self).is_unanswered(reply)
  claim (fails :wrong_session) == (reply.session != @id)
  claim if fails { identical(self, old self) }
  claim if succeeds { @has_spread(old self, reply.call, cut_reason(failure)) }
  claim if succeeds { not @calls.open.has(reply.call) }

  @check_own(reply.session)
  @check_unanswered(reply)
  @fail_call(reply.call, cut_reason(failure))
  @finish_work()
}

// Returns a reference whose target you'll name later. Calls to it wait until you do.
pub fn Session.promise(edit self) -> (Ref, Resolver) {
  claim @resolvers.has(result.1) and @refs.get(result.0) == result.1.promise
  claim @graph.state_of(result.1.promise) is some(:pending)
  claim identical(@calls, old @calls)
  claim result.0.id <= @last_id and every id: CallId { not @offers(id, result.0) }

  promise = @graph.add(:pending)
  resolver = Resolver { session: @id, promise }
  @resolvers.add(resolver)
  (@new_ref(@graph.pin(promise)), resolver)
}

// Makes a promise stand for `ref`, which you give away. If `ref` leads back to the promise, the
// promise fails with `cycle` instead.
pub fn Session.resolve(edit self, resolver: Resolver, ref: Ref) fails Misuse {
  claim fails == not ((old @resolvers).has(resolver) and (old @refs).has(ref))
  claim (fails :wrong_session) == (resolver.session != @id or ref.session != @id)
  claim if fails { identical(self, old self) }
  claim if succeeds and (old self).is_idle() {
    @has_resolved(old self, resolver.promise, (old @refs)[ref])
  }

  claim if succeeds and (old @refs)[ref] == resolver.promise {
    @has_broken(old self, resolver.promise, :cycle)
  }

  claim if succeeds { not @resolvers.has(resolver) and @has_spent(old self, [ref]) }

  @check_own(resolver.session)
  @check_own(ref.session)
  if not @resolvers.has(resolver) { fail :already_settled }
  target = @spend_ref(ref)
  @resolvers.swap_remove(resolver)
  @resolve_node(resolver.promise, target)
  @graph.unpin_all([resolver.promise, target])
  spec resolved = self
  prove @has_resolved(old self, resolver.promise, target)
  @finish_work()
  proof stays_passed_on(
    old self,
    resolved,
    self,
    (old @graph).waiting_at(resolver.promise),
    (old self).destination(target),
  )
}

// Fails a promise, the calls that wait on it, and any that are made later. A reason is cut to
// 1,024 bytes.
pub fn Session.reject(edit self, resolver: Resolver, failure: Failure) fails Misuse {
  claim fails == not (old @resolvers).has(resolver)
  claim (fails :wrong_session) == (resolver.session != @id)
  claim if fails { identical(self, old self) }
  claim if succeeds {
    @has_broken(old self, resolver.promise, cut_reason(failure)) and not @resolvers.has(resolver)
  }

  @check_own(resolver.session)
  if not @resolvers.swap_remove(resolver) { fail :already_settled }
  @break_node(resolver.promise, cut_reason(failure))
  @graph.unpin(resolver.promise)
  @finish_work()
}

// Says what a reference is known to stand for so far.
pub fn Session.status(self, ref: Ref) -> Status<Object> fails Misuse {
  claim fails == not @refs.has(ref)
  claim (fails :wrong_session) == (ref.session != @id)
  claim if succeeds {
    match @destination(@refs[ref]) {
      none => false
      some(:queue(_)) => result is :unresolved
      some(:object(object)) => identical(result, :local(object))
      some(:peer(_)) => result is :unresolved | :remote
      some(:failure(failure)) => identical(result, :broken(failure))
    }
  }

  claim if succeeds and result is :broken(failure) { is_short(failure) }

  @check_own(ref.session)
  var at = @node_of(ref)
  loop {
    invariant @graph.stop(at) == @graph.stop(@refs[ref])

    match @graph.node(at).state {
      :alias => at = @graph.next(at)
      :object(object) => return :local(object)
      :broken(failure) => return :broken(failure)
      :pending | :embargoed => return :unresolved
      :remote(remote) => return if remote.is_promise { :unresolved } else { :remote }
    }
  }
}

// Returns the messages for the other side that you haven't taken yet, oldest first. There are none
// for a call that was cancelled while its message waited.
pub fn Session.take_messages(edit self) -> List<Message<Body>> {
  spec history = (old @outbox).history
  spec recalled = (old @outbox).recalled

  claim is_left_of(entries_of(result), history, recalled) and @outbox.history.is_empty()
  claim result.size == old @outbox.size
  claim if recalled.is_empty() { identical(result, history) }
  claim every message in result { has_short_reasons(message) }
  claim every message in result {
    if message is :call(question, ..) {
      (old @outbox).has_call(question) and not recalled.has(question)
    }
  }

  @last_disclosed_id = @last_id
  @outbox.take_all()
}

// Acts on a message from the other side. If the message breaks the protocol, the two sides no
// longer agree on their tables, so this closes the session and fails. A closed session ignores it.
// Each reason in the message is cut to 1,024 bytes.
pub fn Session.receive(edit self, take message: Message<Body>) fails ProtocolError {
  claim fails == (not old @is_closed and not (old self).allows(message))
  claim @is_closed == (fails or old @is_closed)
  claim if old @is_closed { succeeds and identical(self, old self) }
  claim if not @is_closed and (old self).is_idle() { @has_acted_on(old self, message) }
  claim if not @is_closed and message is :flushed(embargo) {
    Session.end_embargo(embargo: embargo, end: :through) called
  }

  claim if not @is_closed and message is :flush_cancelled(embargo) {
    Session.end_embargo(embargo: embargo, end: :cut_short) called
  }

  claim if not @is_closed and message is :flush(_, flush) {
    Session.route(item: :flush(Flush { ..flush, is_ours: not flush.is_ours })) called
  }

  claim @has_kept_handles_and_events(old self, message)

  if @is_closed { return }
  @check(message) catch e {
    @close()
    fail e
  }

  @apply(message)
  @finish_work()
}

// Returns the oldest event that you haven't seen. Act on invocations in the order that they come.
pub fn Session.next_event(edit self) -> Event<Object, Body>? {
  spec due = after_obsolete((old @events).items(), old @calls)

  claim identical(result, due.first())
  claim if result is not none { due[1..].is_prefix_of(@events.items()) }

  claim if result is some(event) { has_handles_of(@id, event) }
  claim if result is some(:returned(question, _) | :failed(question, _)) {
    (old self).endings_due(question.call) == 1 and @endings_due(question.call) == 0
  }

  // A host is never given a call that has been cancelled, or told of one that it has answered.
  claim if result is some(:invoked(call)) { not (old self).is_over(call.reply.call) }
  claim if result is some(:cancelled(reply)) {
    (old self).caller_of(reply.call) is some(:nobody)
      and (old self).notices_left(reply.call) == 1
      and @notices_left(reply.call) == 0
  }

  claim if result is some(:invoked(call)) { @is_unanswered(call.reply) }

  claim every id: CallId {
    seen = if result is some(event) and is_ending(event, id) { 1 } else { 0 }
    @endings_due(id) == (old self).endings_due(id) - seen
  }

  @skip_obsolete_events()
  event = try @events.pop_front()
  if event is :invoked(invocation) { @calls.unfinished(invocation.reply.call).stage = :invoked }
  if event is :returned(question, _) | :failed(question, _) {
    @forget_outcome(question.call)
    @finish_work()
  }

  event
}

// Call this when the connection is lost, or to end it. Messages that you haven't taken are dropped,
// and whatever depends on the other side fails with `disconnected`. Your own objects and promises
// go on working, and you can still answer the invocations that you have.
pub fn Session.close(edit self) {
  claim @is_closed

  @is_closed = true
  @outbox = Outbox.new()
  @forget_what_peer_was_given()
  @fail_what_needs_peer()
  @finish_work()
}

// A session doesn't limit these numbers, so if you don't trust the other side, watch them.
pub fn Session.usage(self) -> Usage {
  Usage {
    references: @graph.nodes.size,
    calls: @calls.count(),
    imports: @imports.size,
    exports: @exports.size,
    flushes: @graph.held_flushes,
    messages: @outbox.size,
  }
}
