// Again and again, a peer loads a new reference with things that wait on it, and then lets go of
// all but the reference. Whatever the two are, the session's memory has to stay in proportion to
// the most that `usage()` counts.
import pipelining { Address }
import tasks
import ./ledger { exports_in }
import ./peer { Peer }

const rounds = 200
const load_size = 500

// Leaves all that has happened so far as it is, for good.
fn Peer.keep(edit self) {
  _ = @side.take_messages()
  @questions.clear()
}

// Ends all that has happened since then.
fn Peer.let_go(edit self) {
  @reply_to_all()
  for question in @questions.keys() { @send(:cancel(question)) }
  @reply_to_all()
}

fn Peer.reply_to_all(edit self) {
  for message in @side.take_messages() {
    for id in exports_in(message) { @send(:release(id)) }
    match message {
      :returned(question, ..) | :failed(question, _) => {
        @questions.swap_remove(question)
        @send(:finish(question))
      }
      :cancel(question) => @send(:failed(question, :cancelled))
      :flush(_, flush) => @send(:flushed(flush.embargo))
      else => {}
    }
  }
}

type Kept = unanswered_result | imported_promise | forwarded_result | embargoed_promise

fn Peer.make(edit self, kept: Kept) -> Address {
  match kept {
    :unanswered_result => @call(:root, "wait")
    :imported_promise => @promise().1
    :forwarded_result => @call(@promise().1, "wait")
    :embargoed_promise => @embargo(:root)
  }
}

type Load = calls | chained_calls | echoes | resolved_promises | embargoed_promises

fn Peer.add_to(edit self, target: Address, load: Load) {
  match load {
    :calls => @call(target, "wait")
    :chained_calls => @call(@call(target, "wait"), "wait")
    :echoes => @call(:root, "echo", [:yours(target)])
    :resolved_promises => @promise_for(target)
    :embargoed_promises => @embargo(target)
  }
}

// Returns the most that `usage()` counted. A little of each load stays, so that no queue or set is
// freed just by being empty, and the cycle at the start has the session keep its index of links.
fn run(kept: Kept, load: Load) -> Int {
  var peer = Peer {}
  peer.add_to(peer.make(kept), :chained_calls)
  peer.cycle()
  for _ in 0..rounds {
    target = peer.make(kept)
    peer.add_to(target, load)
    peer.keep()
    for _ in 0..load_size { peer.add_to(target, load) }
    peer.let_go()
  }

  peer.highest_usage
}

test "a session's memory is in proportion to the most that its usage has counted" {
  set_time_limit(120s)
  (kept, load) = (each(Kept.all), each(Load.all))
  highest_usage = run(kept, load)
  limits = tasks.Limits { memory: 500 * highest_usage }
  expect tasks.isolated(limits: limits, () => run(kept, load)) == highest_usage
}
