// The calls that a session remembers, whichever side made them.
import ./backlog { CallId }
import ./links { NodeId }
import ./pipelining { Ref }
import ./wire { QuestionId }

// A call's arguments or its result. It pins its nodes.
pub data Payload<Body: Owned> { body: Body, nodes: List<NodeId> }

pub type Stage<Body: Owned> =
  | waiting(Payload<Body>)
  | offered(List<Ref>)  // Its invocation, which has these handles, is among the events.
  | invoked             // The host has taken that event.
  | sent                // Its message is in the outbox, or has been taken from there.

// A cancelled call is nobody's, and only remains until the host or the peer that has it replies.
pub type Caller = user | peer(QuestionId) | nobody

// A call that hasn't ended. It pins its target and its slots.
pub data Call<Body: Owned> {
  caller: Caller,
  target: NodeId,
  stage: Stage<Body>,
  // The promises for those references in the result that someone has asked for, by index.
  slots: Map<Size, NodeId> = Map(),
}

// How a call ended. It pins its nodes. One broken node stands for every result of a failed call.
pub type Outcome = returned(List<NodeId>) | failed(NodeId)

pub type Calls<Body: Owned> {
  pub readonly open: Map<CallId, Call<Body>> = Map(),
  // Calls that have ended, whose results can still be addressed since the caller hasn't heard.
  pub readonly outcomes: Map<CallId, Outcome> = Map(),
  // A call that's cancelled after the host or the peer has it fails at once, and so has an outcome
  // until its caller has heard. But it also stays open, as nobody's, until their reply comes.
  // Either can happen first, and until then it's in both tables.
  in_both: Set<CallId> = Set(),
}

pub fn Calls.new() -> Calls<Body> { Calls {} }

pub fn Calls.count(self) -> Size { @open.size + @outcomes.size - @in_both.size }

pub fn Calls.unfinished(self, id: CallId) -> edit Call<Body> {
  @open.get(id) else panic("a call is in one place until it ends")
}

// Whether a call is open, and its caller still wants the answer.
pub fn Calls.is_awaited(self, id: CallId) -> Bool {
  @open.get(id)?.caller is some(:user | :peer(_))
}

// The id has to be new.
pub fn Calls.start(edit self, id: CallId, take call: Call<Body>) { @open[id] = call }

// Opens a call that has just been cancelled, as nobody's, to take the reply that's still to come.
pub fn Calls.reopen(edit self, id: CallId, target: NodeId, take stage: Stage<Body>) {
  @open[id] = Call { caller: :nobody, target, stage }
  if @outcomes.has(id) { @in_both.add(id) }
}

pub fn Calls.end(edit self, id: CallId) -> Call<Body> {
  @in_both.swap_remove(id)
  @open.swap_remove(id) else panic("a call ends once")
}

// The call has to have just ended.
pub fn Calls.keep_outcome(edit self, id: CallId, take outcome: Outcome) { @outcomes[id] = outcome }

pub fn Calls.remove_outcome(edit self, id: CallId) -> Outcome {
  @in_both.swap_remove(id)
  @outcomes.swap_remove(id) else panic("an outcome is kept until its caller has heard")
}
