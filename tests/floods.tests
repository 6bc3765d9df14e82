// A peer piles something up, and then sends a burst of messages at the far end of the pile.
// Whatever the two are, the session's work and memory have to grow with their sum, and not their
// product.
import pipelining { Address, Descriptor, EmbargoId, ExportId, Flush }
import sim
import tasks
import ./helpers { Side }
import ./peer { Peer, long_reason }

const size = 2_000

fn Peer.chain_of_calls(edit self, start: Address) -> Address {
  var end = start
  for _ in 0..size { end = @call(end, "wait") }
  end
}

fn Peer.chain_of_promises(edit self, is_held: fn(Int) -> Bool) -> Address {
  (first, address) = @promise()
  var last = first
  for at in 0..size {
    next = ExportId(@new_id())
    @send(:resolve(replace(edit last, next), :promise(next), is_held(at)))
  }

  address
}

type Pile =
  | waiting_calls
  | forwarded_calls
  | circling_calls
  | resolved_promises
  | embargoed_promises
  | partly_embargoed_promises
  | embargoes
  | refused_call
  | call_refused_by_peer
  | cancelled_calls
  | recalled_calls

// Returns the far end of the pile.
fn Peer.pile_up(edit self, pile: Pile) -> Address {
  match pile {
    :waiting_calls => @chain_of_calls(:root)
    :forwarded_calls => @chain_of_calls(@promise().1)
    :circling_calls => {
      (id, start) = @promise()
      end = @chain_of_calls(start)
      @send(:resolve(id, :yours(end), false))
      end
    }
    :resolved_promises => @chain_of_promises(_ => false)
    :embargoed_promises => @chain_of_promises(_ => true)
    :partly_embargoed_promises => @chain_of_promises(at => at % 3 == 0)
    :embargoes => {
      for _ in 1..size { @embargo(:root) }
      @embargo(:root)
    }
    :refused_call => @call(:root, "refuse")
    :call_refused_by_peer => {
      end = @call(@promise().1, "wait")
      some(:call(question, ..)) = @side.take_messages().last() else panic("it was forwarded")
      @send(:failed(question, long_reason))
      end
    }
    :cancelled_calls | :recalled_calls => {
      end = @chain_of_calls(@promise().1)
      if pile is :cancelled_calls { _ = @side.take_messages() }
      @send(:cancel(@questions.keys()[1]))
      end
    }
  }
}

type Burst =
  | calls
  | arguments
  | echoes
  | flushes
  | embargoes
  | lifts
  | cycles
  | reported_cycles
  | cancels
  | cancels_newest_first
  | recalls
  | recalls_newest_first
  | cancelled_flushes
  | returned_flushes

fn Peer.send_burst(edit self, burst: Burst, end: Address) {
  refs = List.filled(size, Descriptor.yours(end))
  match burst {
    :calls => for _ in 0..size { @call(end, "wait") }
    :arguments => @call(:root, "wait", refs)
    :echoes => @call(:root, "echo", refs)
    :flushes => for _ in 0..size {
      @send(:flush(end, Flush { embargo: EmbargoId(@new_id()), is_ours: true }))
    }
    :embargoes => for _ in 0..size { @embargo(end) }
    :lifts | :cancelled_flushes => {
      for waiting in [Burst.calls, :flushes] { @send_burst(waiting, end) }
      for message in @side.take_messages() {
        if message is :flush(_, flush) and flush.is_ours {
          @send(
            if burst is :lifts { :flushed(flush.embargo) } else { :flush_cancelled(flush.embargo) }
          )
        }
      }
    }
    :returned_flushes => {
      elsewhere = @promise().1
      for message in @side.take_messages() {
        :flush(_, flush) = message else continue
        @send(:flush(elsewhere, Flush { ..flush, is_ours: false }))
      }
    }
    :cycles => for _ in 0..size { @cycle() }
    :reported_cycles => for _ in 0..size { @send(:resolve(@promise().0, :broken(:cycle), false)) }
    :cancels | :cancels_newest_first | :recalls | :recalls_newest_first => {
      @send_burst(:calls, end)
      if burst is :cancels | :cancels_newest_first { _ = @side.take_messages() }
      var questions = @questions.keys()
      if burst is :cancels_newest_first | :recalls_newest_first { questions.reverse() }
      for question in questions { @send(:cancel(question)) }
    }
  }
}

fn run(pile: Pile, burst: Burst, is_after_a_cycle: Bool) {
  var peer = Peer {}
  if is_after_a_cycle { peer.cycle() }
  peer.send_burst(burst, peer.pile_up(pile))
  peer.side.close()
}

test "a flood of messages costs no more than its size" {
  (pile, burst, is_after_a_cycle) = (each(Pile.all), each(Burst.all), each(false, true))

  // In a test, CPU time is a count of steps, so this doesn't depend on the machine.
  bytes = tasks.isolated(
    limits: tasks.Limits { cpu: :total(20ms) },
    () => sim.bytes_allocated(() => run(pile, burst, is_after_a_cycle)),
  )

  expect bytes < 20_000 * size
}

fn call_and_cancel_behind(messages: Int, refs_in_each: Int) {
  var side = Side.new(1)
  root = side.peer_root()
  for _ in 0..messages {
    _ = side.call(root, "stays", List.filled_by(refs_in_each, _ => side.share(root)))
  }

  usage = side.usage()
  for _ in 0..(2 * size) {
    side.cancel(side.call(root, "goes", [side.host("x")]))
    while side.next_event() is not none {}
  }

  expect side.usage() == usage and side.take_messages().size == messages
}

test "calling and cancelling costs no more for what's waiting to be sent" {
  (messages, refs_in_each) = each((size, 0), (1, size))
  limits = tasks.Limits { cpu: :total(20ms) }
  tasks.isolated(limits: limits, () => call_and_cancel_behind(messages, refs_in_each))
}
