// Again and again, a peer loads a new reference with things that wait on it, and then lets go of
// all but the reference. Whatever the two are, the session's memory has to stay in proportion to
// the most that `usage()` counts.
import pipelining { Address, Descriptor, ExportId, Message, QuestionId, Usage }
import tasks
import ./helpers { Side }
import ./ledger { exports_in }

const rounds = 200
const load_size = 500

type Peer { side: Side, last_id: Int = 0, highest_usage: Int = 0, open: Set<QuestionId> = Set() }

fn Peer.new_id(edit self) -> Int {
  @last_id += 1
  @last_id
}

// The session's user answers "echo" with its own references, and leaves other calls unanswered.
fn Peer.send(edit self, take message: Message<Text>) {
  @side.receive(message)
  while @side.next_event() is some(event) {
    if event is :invoked(call) and call.body == "echo" { @side.answer(call.reply, "", call.refs) }
  }

  Usage { references, calls, imports, exports, flushes, messages } = @side.usage()
  @highest_usage = max(@highest_usage, references + calls + imports + exports + flushes + messages)
}

// Makes a call, and returns the address of its result.
fn Peer.call(edit self, target: Address, body: Str, refs: [Descriptor] = []) -> ignorable Address {
  question = QuestionId(@new_id())
  @open.add(question)
  @send(:call(question, target, body, refs))
  :result(question, 0)
}

// Gives the session a promise, and returns an address that leads to it.
fn Peer.promise(edit self, target: Address? = none, is_held: Bool = false) -> ignorable Address {
  id = ExportId(@new_id())
  address = @call(:root, "echo", [:promise(id)])
  if target is some(to) { @send(:resolve(id, :yours(to), is_held)) }
  address
}

// Leaves all that has happened so far as it is, for good.
fn Peer.keep(edit self) {
  _ = @side.take_messages()
  @open.clear()
}

// Ends all that has happened since then.
fn Peer.let_go(edit self) {
  @reply_to_all()
  for question in @open.keys() { @send(:cancel(question)) }
  @reply_to_all()
}

fn Peer.reply_to_all(edit self) {
  for message in @side.take_messages() {
    for id in exports_in(message) { @send(:release(id)) }
    match message {
      :returned(question, ..) | :failed(question, _) => {
        @open.swap_remove(question)
        @send(:finish(question))
      }
      :cancel(question) => @send(:failed(question, :cancelled))
      :flush(_, flush) => @send(:flushed(flush.embargo))
      else => {}
    }
  }
}

type Kept = unanswered_result | imported_promise | forwarded_result | held_promise

fn Peer.make(edit self, kept: Kept) -> Address {
  match kept {
    :unanswered_result => @call(:root, "wait")
    :imported_promise => @promise()
    :forwarded_result => @call(@promise(), "wait")
    :held_promise => @promise(:root, is_held: true)
  }
}

type Load = calls | chained_calls | echoes | resolved_promises | held_promises

fn Peer.add_to(edit self, target: Address, load: Load) {
  match load {
    :calls => @call(target, "wait")
    :chained_calls => @call(@call(target, "wait"), "wait")
    :echoes => @call(:root, "echo", [:yours(target)])
    :resolved_promises => @promise(target)
    :held_promises => @promise(target, is_held: true)
  }
}

// Returns the most that `usage()` counted. A little of each load stays, so that no queue or set is
// freed just by being empty, and the cycle at the start has the session keep its index of links.
fn run(kept: Kept, load: Load) -> Int {
  var peer = Peer { side: Side.new(1, "root") }
  peer.add_to(peer.make(kept), :chained_calls)
  id = ExportId(peer.new_id())
  peer.send(:resolve(id, :yours(peer.call(:root, "echo", [:promise(id)])), false))
  for _ in 0..rounds {
    target = peer.make(kept)
    peer.add_to(target, load)
    peer.keep()
    for _ in 0..load_size { peer.add_to(target, load) }
    peer.let_go()
  }

  peer.highest_usage
}

test "a session's memory is in proportion to the most that its usage has counted" {
  set_time_limit(120s)
  (kept, load) = (each(Kept.all), each(Load.all))
  highest_usage = run(kept, load)
  limits = tasks.Limits { memory: 500 * highest_usage }
  expect tasks.isolated(limits: limits, () => run(kept, load)) == highest_usage
}
