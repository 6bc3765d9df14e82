// A world in which two sessions do random things, with their messages delayed at random, and the
// model judges every event. An object is its number, and a call's body and its answer's are the
// call's number. The tests that use it are in simulation.tests and random_chains.tests.
import pipelining { Failure, Message, Question, Ref, Reply, Resolver, Session, Status, Usage }
import random
import ./helpers { nothing }
import ./ledger { Ledger }
import ./model { Model, slots_per_call }

pub data Handle { ref: Ref, reference: Int }

pub data Player {
  session: Session<Int, Int>,
  inbox: Deque<Message<Int>> = Deque(),
  ledger: Ledger<Int> = Ledger {},
  handles: List<Handle> = [],
  resolvers: List<(Resolver, Int)> = [],
  replies: List<(Reply, Int)> = [],
  cancelled_replies: Set<Reply> = Set(),
  questions: Map<Question, Int> = Map(),
  is_backed_up: Bool = false,  // Its messages are left in its session.
}

pub type Action =
  | host
  | root
  | promise
  | call
  | promised
  | answer
  | refuse
  | resolve
  | reject
  | release
  | cancel
  | receive
  | next_event

pub data World {
  rng: random.Rng,
  model: Model = Model.new(),
  players: List<Player>,
  // The side that hosts each object. The first two are the roots.
  hosts: List<Int> = [0, 1],
  released: Set<Int> = Set(),
  // How many of the newest handles are favored.
  focus: Int = 3,
  // How many more times a call may be cancelled. With few, most references are still held to the
  // model's exact answer.
  cancels_left: Int = 0,
  messages: Int = 0,  // How many have been received.
}

pub fn World.new(seed: u64, ids: [Int; 2] = [1, 2]) -> World {
  players = List.filled_by(2, side => Player { session: Session<Int, Int>.new(ids[side], side) })
  World { rng: random.new(seed), players }
}

pub fn World.allow_cancelling(edit self) { @cancels_left = 1 << @rng.below(6) }

// Recent handles are favored, so that calls, promises and races pile up on the same references.
fn World.pick(edit self, side: Int) -> Handle {
  handles = @players[side].handles
  among = if @rng.below(3) == 0 { handles.size } else { min(handles.size, @focus) }
  handles[handles.size - 1 - @rng.below(among)]
}

fn World.pick_to_give(edit self, side: Int, count: Int) -> (List<Ref>, List<Int>) {
  picked = List.filled_by(count, _ => @pick(side))
  refs = picked.map(handle => @players[side].session.share(handle.ref))
  (refs, picked.map(handle => handle.reference))
}

fn take_any<T: Owned>(edit rng: random.Rng, edit items: List<T>) -> T? {
  if items.is_empty() { none } else { items.remove(rng.below(items.size)) }
}

pub fn World.keep(edit self, side: Int, ref: Ref, reference: Int) {
  @players[side].handles.push(Handle { ref, reference })
}

pub fn World.call(
  edit self,
  side: Int,
  target: Handle,
  refs: [Ref],
  given: [Int],
) -> ignorable Question {
  call = @model.call(target.reference, given)
  question = @players[side].session.call(target.ref, call, refs)
  @players[side].ledger.note_call(question, call)
  @players[side].questions[question] = call
  question
}

pub fn World.answer(edit self, side: Int, reply: Reply, call: Int, given: [Handle]) {
  @model.answer(call, given.map(handle => handle.reference))
  edit player = @players[side]
  player.ledger.note_reply(reply)
  player.session.answer(reply, call, given.map(handle => player.session.share(handle.ref)))
}

pub fn World.act(edit self, side: Int, action: Action) {
  if @players[side].handles.is_empty() or action == :root {
    @keep(side, @players[side].session.peer_root(), @model.add(:object(1 - side)))
  }

  match action {
    :root => {}
    :host => {
      @keep(side, @players[side].session.host(@hosts.size), @model.add(:object(@hosts.size)))
      @hosts.push(side)
    }
    :promise => {
      (ref, resolver) = @players[side].session.promise()
      reference = @model.add(:open)
      @keep(side, ref, reference)
      @players[side].resolvers.push((resolver, reference))
    }
    :call => {
      target = @pick(side)
      (refs, given) = @pick_to_give(side, @rng.below(3))
      @call(side, target, refs, given)
    }
    :promised => {
      (question, call) = @rng.choice(copy @players[side].questions.into_list()) else return
      index = @rng.below(2) * @rng.below(slots_per_call)
      ref = @players[side].session.promised(question, index)
      @keep(side, ref, @model.calls[call].results[index])
    }
    :answer => {
      (reply, call) = take_any(edit @rng, edit @players[side].replies) else return
      count = if @rng.below(8) == 0 { @rng.below(slots_per_call) } else { slots_per_call }
      @answer(side, reply, call, List.filled_by(count, _ => @pick(side)))
    }
    :refuse => {
      (reply, call) = take_any(edit @rng, edit @players[side].replies) else return
      @model.refuse(call, :refused("call {call}"))
      @players[side].ledger.note_reply(reply)
      @players[side].session.refuse(reply, :refused("call {call}"))
    }
    :resolve => {
      (resolver, promise) = take_any(edit @rng, edit @players[side].resolvers) else return
      (refs, given) = @pick_to_give(side, 1)
      @model.set(promise, @model.given(given[0]))
      @players[side].session.resolve(resolver, refs[0])
    }
    :reject => {
      (resolver, promise) = take_any(edit @rng, edit @players[side].resolvers) else return
      @model.set(promise, :broken(:refused("promise {promise}")))
      @players[side].session.reject(resolver, :refused("promise {promise}"))
    }
    :release => {
      handle = take_any(edit @rng, edit @players[side].handles) else return
      @players[side].session.release(handle.ref)
    }
    :cancel => if @cancels_left > 0 { @cancel_any(side) }
    :receive => _ = @receive(side)
    :next_event => _ = @next_event(side)
  }
}

// Each time, either side takes any action in `mix`.
pub fn World.act_at_random(edit self, times: Int, mix: [Action]) {
  for _ in 0..times { @act(@rng.below(2), mix[@rng.below(mix.size)]) }
}

// The questions that have ended, though their endings haven't been taken.
fn Player.ended_questions(self) -> Set<Question> {
  var session = copy @session, ended = Set<Question>()
  while session.next_event() is some(event) {
    if event is :returned(question, _) | :failed(question, _) { ended.add(question) }
  }

  ended
}

// Calls whose results are in use are favored.
pub fn World.cancel_any(edit self, side: Int) {
  player = @players[side]
  references = Set.of(player.handles.map(handle => handle.reference))
  promised = player.questions.filter((_, call) => references.has(@model.calls[call].results[0]))
  among = if promised.is_empty() or @rng.below(3) == 0 { copy player.questions } else { promised }
  question = @rng.choice(among.keys()) else return
  @cancel(side, question)
  @cancels_left -= 1
}

pub fn World.cancel(edit self, side: Int, question: Question) {
  edit player = @players[side]
  if not player.ended_questions().has(question) { @model.cancel(player.questions[question]) }
  player.ledger.note_cancel(question)
  player.session.cancel(question)

  // The call has ended without a word from the other side, as has each that waited on it.
  ended = player.ended_questions()
  broken = player.handles.filter(handle => player.session.status(handle.ref) == :broken(:cancelled))
  for other, call in player.questions {
    is_waiter = broken.any(handle => handle.reference == @model.calls[call].through)
    if other == question or is_waiter { expect ended.has(other) }
  }
}

fn Player.take_messages(edit self) -> List<Message<Int>> {
  if @is_backed_up { return [] }
  counted = @session.usage().messages
  messages = @session.take_messages()
  expect messages.size == counted
  @ledger.note_all_sent(messages)
  if not @session.is_closed { @ledger.expect_usage(@session.usage()) }
  messages
}

pub fn World.receive(edit self, side: Int) -> Bool {
  for message in @players[1 - side].take_messages() { @players[side].inbox.push_back(message) }
  message = @players[side].inbox.pop_front() else return false
  if not @players[side].session.is_closed { @players[side].ledger.note_received(message) }
  @players[side].session.receive(message)
  @messages += 1
  true
}

fn World.next_event(edit self, side: Int) -> Bool {
  event = @players[side].session.next_event() else {
    @players[side].ledger.expect_host_was_told()
    return false
  }

  @players[side].ledger.note_event(event)
  match event {
    :invoked(invocation) => {
      call = invocation.body
      expect @hosts[invocation.object] == side and not @released.has(invocation.object)
      @model.expect_delivery(call, invocation.object)
      @players[side].replies.push((invocation.reply, call))
      expect invocation.refs.size == @model.calls[call].arguments.size
      for at, ref in invocation.refs { @keep(side, ref, @model.calls[call].arguments[at]) }
    }
    :returned(question, answer) => {
      call = @end(side, question, none)
      expect answer.body == call and @model.calls[call].is_answered
      for at, ref in answer.refs { @keep(side, ref, @model.calls[call].results[at]) }
    }
    :failed(question, failure) => {
      call = @end(side, question, failure)
      if failure is :disconnected {
        expect @players.any(player => player.session.is_closed)
      } else if failure is not :cancelled {
        expect @model.failure(call) == failure
      }
    }
    :cancelled(reply) => @players[side].cancelled_replies.add(reply)
    :released(object) => {
      is_first_release = @released.add(object)
      expect is_first_release and @hosts[object] == side
      for (_, call) in @players[side].replies {
        expect @model.fate(@model.calls[call].through) != :object(object)
      }
    }
  }

  true
}

fn World.end(edit self, side: Int, question: Question, failure: Failure?) -> Int {
  call = @players[side].questions.swap_remove(question) else panic("a question ended twice")
  @model.expect_first_ending(call, failure)
  call
}

// Delivers all that's in flight. Then every route has to be as short as it can be.
pub fn World.quiesce(edit self) {
  for edit player in @players { player.is_backed_up = false }
  var steps = 0
  while @receive(0) or @receive(1) or @next_event(0) or @next_event(1) {
    steps += 1
    expect steps < 100_000
  }

  // The model doesn't know which routes a lost connection cuts.
  if @players.any(player => player.session.is_closed) { return }
  @model.drop_cancelled_calls()
  @model.expect_nothing_stuck()
  for side, player in @players {
    for (reply, call) in player.replies {
      expect player.cancelled_replies.has(reply) == @model.calls[call].is_dropped
    }

    for handle in player.handles {
      expected: Status<Int> = match @model.fate(handle.reference) {
        :unknown => :unresolved
        :object(object) => if @hosts[object] == side { :local(object) } else { :remote }
        :broken(failure) => :broken(failure)
      }

      // The result of a call whose answer crossed its cancellation may or may not work.
      status = player.session.status(handle.ref)
      expect status == expected
        or (status == :broken(:cancelled) and @model.may_be_cancelled(handle.reference))
    }
  }
}

// Settles and releases everything, after which the sessions have to remember only their roots,
// or nothing if they're closed.
pub fn World.wind_down(edit self) {
  loop {
    @quiesce()
    if @players.all(player => player.replies.is_empty() and player.resolvers.is_empty()) { break }
    @act_at_random(20, [:answer, :resolve, :receive])
  }

  for edit player in @players {
    while player.handles.pop() is some(handle) { player.session.release(handle.ref) }
  }

  @quiesce()
  roots = if @players[0].session.is_closed { 0 } else { 1 }
  expect @model.calls.all(call => call.has_ended) and @released.size == @hosts.size - 2 * roots
  for player in @players {
    expect player.session.usage() == Usage { ..nothing, references: roots }
  }
}

// Each run has its own mix of actions for each side, so some have slow links, some have many
// promises, and so on.
pub fn World.play(edit self, steps: Int) {
  var mix = List<(Int, Action)>()
  for side in 0..2 {
    for action in Action.all {
      weight = match action {
        :refuse | :reject => @rng.below(4) / 3
        :host | :root | :release => @rng.below(3)
        :cancel => min(@cancels_left, 1)
        :promise | :promised | :answer | :resolve => 1 + @rng.below(5)
        :call => 2 + @rng.below(8)
        :receive | :next_event => 2 + @rng.below(20)
      }

      mix.grow_by(weight, (side, action))
    }
  }

  for _ in 0..steps {
    (side, action) = mix[@rng.below(mix.size)]
    @act(side, action)
    if @rng.below(300) == 0 { @quiesce() }
  }
}

// Plays a scenario in each of `count` new worlds, and winds each down.
pub fn in_worlds<E>(seed: u64, count: Int, is_cancelling: Bool, scenario: fn(edit World) fails E) {
  var seeds = random.new(seed)
  for _ in 0..count {
    var world = World.new(u64(seeds.below(1 << 62)))
    if is_cancelling { world.allow_cancelling() }
    scenario(edit world)
    world.wind_down()
  }
}
