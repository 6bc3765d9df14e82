// A scripted peer, which writes its messages by hand and sends them to one session.
import pipelining { Address, Descriptor, ExportId, Failure, Message, QuestionId, Usage }
import ./helpers { Side }

pub const long_reason = Failure.refused("x".repeat(50_000))

pub data Peer {
  side: Side = Side.new(1, "root"),
  last_id: Int = 0,
  questions: Set<QuestionId> = Set(),  // Oldest first, until a test takes any out.
  highest_usage: Int = 0,              // The most that the session's counts have added up to.
}

pub fn Peer.new_id(edit self) -> Int {
  @last_id += 1
  @last_id
}

// The session's user answers "echo" with its own references, refuses "refuse" at length, and leaves
// other calls unanswered.
pub fn Peer.send(edit self, take message: Message<Text>) {
  @side.receive(message)
  while @side.next_event() is some(event) {
    :invoked(call) = event else continue
    if call.body == "echo" { @side.answer(call.reply, "", call.refs) }
    if call.body == "refuse" { @side.refuse(call.reply, long_reason) }
  }

  Usage { references, calls, imports, exports, flushes, messages } = @side.usage()
  @highest_usage = max(@highest_usage, references + calls + imports + exports + flushes + messages)
}

// Makes a call, and returns the address of its result.
pub fn Peer.call(
  edit self,
  target: Address,
  body: Str,
  refs: [Descriptor] = [],
) -> ignorable Address {
  question = QuestionId(@new_id())
  @questions.add(question)
  @send(:call(question, target, body, refs))
  :result(question, 0)
}

// Gives the session a promise, and returns it along with an address that leads to it.
pub fn Peer.promise(edit self) -> (ExportId, Address) {
  id = ExportId(@new_id())
  (id, @call(:root, "echo", [:promise(id)]))
}

// Gives the session a promise, resolves it to `target`, and returns an address that leads to it.
pub fn Peer.promise_for(edit self, target: Address, is_held: Bool = false) -> ignorable Address {
  (id, address) = @promise()
  @send(:resolve(id, :yours(target), is_held))
  address
}

// The same, but the session has to put an embargo on the promise.
pub fn Peer.embargo(edit self, target: Address) -> ignorable Address {
  @promise_for(target, is_held: true)
}

// Gives the session a promise, and resolves it to itself.
pub fn Peer.cycle(edit self) {
  (id, address) = @promise()
  @send(:resolve(id, :yours(address), false))
}
