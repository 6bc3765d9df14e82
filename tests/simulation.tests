// Two sessions do random things, with their messages delayed at random, and the model judges every
// event. An object is its number, and a call's body and its answer's are the call's number.
import pipelining { Event, Failure, Message, Question, Ref, Reply, Resolver, Session, Status }
import pipelining { Usage }
import random
import ./helpers { nothing }
import ./ledger { Ledger }
import ./model { Model, slots_per_call }

data Handle { ref: Ref, reference: Int }

type Player {
  session: Session<Int, Int>,
  inbox: Deque<Message<Int>> = Deque(),
  ledger: Ledger<Int> = Ledger {},
  handles: List<Handle> = [],
  resolvers: List<(Resolver, Int)> = [],
  replies: List<(Reply, Int)> = [],
  cancelled_replies: Set<Reply> = Set(),
  questions: Map<Question, Int> = Map(),
  is_backed_up: Bool = false,  // Its messages are left in its session.
}

type Action =
  | host
  | root
  | promise
  | call
  | promised
  | answer
  | refuse
  | resolve
  | reject
  | release
  | cancel
  | receive
  | next_event

type World {
  rng: random.Rng,
  model: Model = Model.new(),
  players: List<Player>,
  // The side that hosts each object. The first two are the roots.
  hosts: List<Int> = [0, 1],
  released: Set<Int> = Set(),
  // How many of the newest handles are favored.
  focus: Int = 3,
  // How many more times a call may be cancelled. With few, most references are still held to the
  // model's exact answer.
  cancels_left: Int = 0,
  messages: Int = 0,  // How many have been received.
}

fn World.new(seed: u64, ids: [Int; 2] = [1, 2]) -> World {
  players = List.filled_by(2, side => Player { session: Session<Int, Int>.new(ids[side], side) })
  World { rng: random.new(seed), players }
}

fn World.allow_cancelling(edit self) { @cancels_left = 1 << @rng.below(6) }

// Recent handles are favored, so that calls, promises and races pile up on the same references.
fn World.pick(edit self, side: Int) -> Handle {
  handles = @players[side].handles
  among = if @rng.below(3) == 0 { handles.size } else { min(handles.size, @focus) }
  handles[handles.size - 1 - @rng.below(among)]
}

fn World.pick_to_give(edit self, side: Int, count: Int) -> (List<Ref>, List<Int>) {
  picked = List.filled_by(count, _ => @pick(side))
  refs = picked.map(handle => @players[side].session.share(handle.ref))
  (refs, picked.map(handle => handle.reference))
}

fn take_any<T: Owned>(edit rng: random.Rng, edit items: List<T>) -> T? {
  if items.is_empty() { none } else { items.remove(rng.below(items.size)) }
}

fn World.keep(edit self, side: Int, ref: Ref, reference: Int) {
  @players[side].handles.push(Handle { ref, reference })
}

fn World.call(
  edit self,
  side: Int,
  target: Handle,
  refs: [Ref],
  given: [Int],
) -> ignorable Question {
  call = @model.call(target.reference, given)
  question = @players[side].session.call(target.ref, call, refs)
  @players[side].ledger.note_call(question, call)
  @players[side].questions[question] = call
  question
}

fn World.answer(edit self, side: Int, reply: Reply, call: Int, given: [Handle]) {
  @model.answer(call, given.map(handle => handle.reference))
  edit player = @players[side]
  player.ledger.note_reply(reply)
  player.session.answer(reply, call, given.map(handle => player.session.share(handle.ref)))
}

fn World.act(edit self, side: Int, action: Action) {
  if @players[side].handles.is_empty() or action == :root {
    @keep(side, @players[side].session.peer_root(), @model.add(:object(1 - side)))
  }

  match action {
    :root => {}
    :host => {
      @keep(side, @players[side].session.host(@hosts.size), @model.add(:object(@hosts.size)))
      @hosts.push(side)
    }
    :promise => {
      (ref, resolver) = @players[side].session.promise()
      reference = @model.add(:open)
      @keep(side, ref, reference)
      @players[side].resolvers.push((resolver, reference))
    }
    :call => {
      target = @pick(side)
      (refs, given) = @pick_to_give(side, @rng.below(3))
      @call(side, target, refs, given)
    }
    :promised => {
      (question, call) = @rng.choice(copy @players[side].questions.into_list()) else return
      index = @rng.below(2) * @rng.below(slots_per_call)
      ref = @players[side].session.promised(question, index)
      @keep(side, ref, @model.calls[call].results[index])
    }
    :answer => {
      (reply, call) = take_any(edit @rng, edit @players[side].replies) else return
      count = if @rng.below(8) == 0 { @rng.below(slots_per_call) } else { slots_per_call }
      @answer(side, reply, call, List.filled_by(count, _ => @pick(side)))
    }
    :refuse => {
      (reply, call) = take_any(edit @rng, edit @players[side].replies) else return
      @model.refuse(call, :refused("call {call}"))
      @players[side].ledger.note_reply(reply)
      @players[side].session.refuse(reply, :refused("call {call}"))
    }
    :resolve => {
      (resolver, promise) = take_any(edit @rng, edit @players[side].resolvers) else return
      (refs, given) = @pick_to_give(side, 1)
      @model.set(promise, @model.given(given[0]))
      @players[side].session.resolve(resolver, refs[0])
    }
    :reject => {
      (resolver, promise) = take_any(edit @rng, edit @players[side].resolvers) else return
      @model.set(promise, :broken(:refused("promise {promise}")))
      @players[side].session.reject(resolver, :refused("promise {promise}"))
    }
    :release => {
      handle = take_any(edit @rng, edit @players[side].handles) else return
      @players[side].session.release(handle.ref)
    }
    :cancel => if @cancels_left > 0 { @cancel_any(side) }
    :receive => _ = @receive(side)
    :next_event => _ = @next_event(side)
  }
}

// Each time, either side takes any action in `mix`.
fn World.act_at_random(edit self, times: Int, mix: [Action]) {
  for _ in 0..times { @act(@rng.below(2), mix[@rng.below(mix.size)]) }
}

// The questions that have ended, though their endings haven't been taken.
fn Player.ended_questions(self) -> Set<Question> {
  var session = copy @session, ended = Set<Question>()
  while session.next_event() is some(event) {
    if event is :returned(question, _) | :failed(question, _) { ended.add(question) }
  }

  ended
}

// Calls whose results are in use are favored.
fn World.cancel_any(edit self, side: Int) {
  player = @players[side]
  references = Set.of(player.handles.map(handle => handle.reference))
  promised = player.questions.filter((_, call) => references.has(@model.calls[call].results[0]))
  among = if promised.is_empty() or @rng.below(3) == 0 { copy player.questions } else { promised }
  question = @rng.choice(among.keys()) else return
  @cancel(side, question)
  @cancels_left -= 1
}

fn World.cancel(edit self, side: Int, question: Question) {
  edit player = @players[side]
  if not player.ended_questions().has(question) { @model.cancel(player.questions[question]) }
  player.ledger.note_cancel(question)
  player.session.cancel(question)

  // The call has ended without a word from the other side, as has each that waited on it.
  ended = player.ended_questions()
  broken = player.handles.filter(handle => player.session.status(handle.ref) == :broken(:cancelled))
  for other, call in player.questions {
    is_waiter = broken.any(handle => handle.reference == @model.calls[call].through)
    if other == question or is_waiter { expect ended.has(other) }
  }
}

fn Player.take_messages(edit self) -> List<Message<Int>> {
  if @is_backed_up { return [] }
  counted = @session.usage().messages
  messages = @session.take_messages()
  expect messages.size == counted
  @ledger.note_all_sent(messages)
  if not @session.is_closed { @ledger.expect_usage(@session.usage()) }
  messages
}

fn World.receive(edit self, side: Int) -> Bool {
  for message in @players[1 - side].take_messages() { @players[side].inbox.push_back(message) }
  message = @players[side].inbox.pop_front() else return false
  if not @players[side].session.is_closed { @players[side].ledger.note_received(message) }
  @players[side].session.receive(message)
  @messages += 1
  true
}

fn World.next_event(edit self, side: Int) -> Bool {
  event = @players[side].session.next_event() else {
    @players[side].ledger.expect_host_was_told()
    return false
  }

  @players[side].ledger.note_event(event)
  match event {
    :invoked(invocation) => {
      call = invocation.body
      expect @hosts[invocation.object] == side and not @released.has(invocation.object)
      @model.expect_delivery(call, invocation.object)
      @players[side].replies.push((invocation.reply, call))
      expect invocation.refs.size == @model.calls[call].arguments.size
      for at, ref in invocation.refs { @keep(side, ref, @model.calls[call].arguments[at]) }
    }
    :returned(question, answer) => {
      call = @end(side, question, none)
      expect answer.body == call and @model.calls[call].is_answered
      for at, ref in answer.refs { @keep(side, ref, @model.calls[call].results[at]) }
    }
    :failed(question, failure) => {
      call = @end(side, question, failure)
      if failure is :disconnected {
        expect @players.any(player => player.session.is_closed)
      } else if failure is not :cancelled {
        expect @model.failure(call) == failure
      }
    }
    :cancelled(reply) => @players[side].cancelled_replies.add(reply)
    :released(object) => {
      is_first_release = @released.add(object)
      expect is_first_release and @hosts[object] == side
      for (_, call) in @players[side].replies {
        expect @model.fate(@model.calls[call].through) != :object(object)
      }
    }
  }

  true
}

fn World.end(edit self, side: Int, question: Question, failure: Failure?) -> Int {
  call = @players[side].questions.swap_remove(question) else panic("a question ended twice")
  @model.expect_first_ending(call, failure)
  call
}

// Delivers all that's in flight. Then every route has to be as short as it can be.
fn World.quiesce(edit self) {
  for edit player in @players { player.is_backed_up = false }
  var steps = 0
  while @receive(0) or @receive(1) or @next_event(0) or @next_event(1) {
    steps += 1
    expect steps < 100_000
  }

  // The model doesn't know which routes a lost connection cuts.
  if @players.any(player => player.session.is_closed) { return }
  @model.drop_cancelled_calls()
  @model.expect_nothing_stuck()
  for side, player in @players {
    for (reply, call) in player.replies {
      expect player.cancelled_replies.has(reply) == @model.calls[call].is_dropped
    }

    for handle in player.handles {
      expected: Status<Int> = match @model.fate(handle.reference) {
        :unknown => :unresolved
        :object(object) => if @hosts[object] == side { :local(object) } else { :remote }
        :broken(failure) => :broken(failure)
      }

      // The result of a call whose answer crossed its cancellation may or may not work.
      status = player.session.status(handle.ref)
      expect status == expected
        or (status == :broken(:cancelled) and @model.may_be_cancelled(handle.reference))
    }
  }
}

// Settles and releases everything, after which the sessions have to hold only their roots,
// or nothing if they're closed.
fn World.wind_down(edit self) {
  loop {
    @quiesce()
    if @players.all(player => player.replies.is_empty() and player.resolvers.is_empty()) { break }
    @act_at_random(20, [:answer, :resolve, :receive])
  }

  for edit player in @players {
    while player.handles.pop() is some(handle) { player.session.release(handle.ref) }
  }

  @quiesce()
  roots = if @players[0].session.is_closed { 0 } else { 1 }
  expect @model.calls.all(call => call.has_ended) and @released.size == @hosts.size - 2 * roots
  for player in @players {
    expect player.session.usage() == Usage { ..nothing, references: roots }
  }
}

// Each run has its own mix of actions for each side, so some have slow links, some have many
// promises, and so on.
fn World.play(edit self, steps: Int) {
  var mix = List<(Int, Action)>()
  for side in 0..2 {
    for action in Action.all {
      weight = match action {
        :refuse | :reject => @rng.below(4) / 3
        :host | :root | :release => @rng.below(3)
        :cancel => min(@cancels_left, 1)
        :promise | :promised | :answer | :resolve => 1 + @rng.below(5)
        :call => 2 + @rng.below(8)
        :receive | :next_event => 2 + @rng.below(20)
      }

      mix.grow_by(weight, (side, action))
    }
  }

  for _ in 0..steps {
    (side, action) = mix[@rng.below(mix.size)]
    @act(side, action)
    if @rng.below(300) == 0 { @quiesce() }
  }
}

// Plays a scenario in each of `count` new worlds, and winds each down.
fn in_worlds<E>(seed: u64, count: Int, is_cancelling: Bool, scenario: fn(edit World) fails E) {
  var seeds = random.new(seed)
  for _ in 0..count {
    var world = World.new(u64(seeds.below(1 << 62)))
    if is_cancelling { world.allow_cancelling() }
    scenario(edit world)
    world.wind_down()
  }
}

test "two sessions do what the model says, however their messages are delayed" (seed: u64) {
  set_time_limit(120s)
  in_worlds(
    seed,
    20,
    is_cancelling: each(false, true),
    (edit world) => world.play(world.rng.below(600)),
  )
}

test "messages are the same whatever the sessions' ids are" (seed: u64, id: Int, other_id: Int) {
  var worlds = [World.new(seed), World.new(seed, [id, each(id, other_id)])]
  var rng = random.new(seed)
  for edit world in worlds { world.allow_cancelling() }
  for _ in 0..300 {
    (side, action) = (rng.below(2), Action.all[rng.below(Action.all.size)])
    for edit world in worlds { world.act(side, action) }
    var sessions = worlds.map(world => world.players[side].session)
    expect sessions[0].take_messages() == sessions[1].take_messages()
  }

  for edit world in worlds { world.wind_down() }
}

// Starts with a few promises that both sides have, and little else to pick, so that most runs make
// chains and rings that cross the connection several times.
fn World.tangle(edit self) {
  @focus = 100
  for side in 0..2 {
    @act(side, :root)
    root = copy @players[side].handles[0]
    for _ in 0..=@rng.below(4) {
      @act(side, :promise)
      promise = @players[side].handles.last() else panic("it was just made")
      @call(side, root, [@players[side].session.share(promise.ref)], [promise.reference])
    }
  }

  @quiesce()
  var mix: List<Action> = [:resolve]
  mix.grow_by(1 + @rng.below(3), :call)
  mix.grow_by(2 + @rng.below(10), :receive)
  for action in [Action.promised, :answer, :next_event] { mix.grow_by(@rng.below(2), action) }
  if @cancels_left > 0 { mix.extend([:cancel, :promised, :answer, :next_event]) }
  @act_at_random(150, mix)
}

test "tangles of promises do what the model says" (seed: u64) {
  set_time_limit(120s)
  in_worlds(seed, 50, is_cancelling: each(false, true), (edit world) => world.tangle())
}

// One step of a chain. At some point in a run, `side` makes it lead to `target`, and until then no
// random action settles it.
data Step { side: Int, duty: Duty, target: Handle }

type Duty = resolve(Resolver, promise: Int) | answer(Reply, call: Int)

fn World.newest(self, side: Int) -> Handle {
  @players[side].handles.last() else panic("it was just made")
}

// Plans a promise that leads to a side's newest handle, and makes it the newest.
fn World.plan_promise(edit self, side: Int) -> Step {
  target = @newest(side)
  @act(side, :promise)
  (resolver, promise) = @players[side].resolvers.pop() else panic("it was just made")
  Step { side, duty: :resolve(resolver, promise), target }
}

// Plans a call that a side answers with its newest handle, and makes the promised result the
// caller's newest.
fn World.plan_call(edit self, side: Int, caller: Int) -> Step {
  target = @newest(side)
  @act(caller, if caller == side { :host } else { :root })
  @call_newest(caller)
  @quiesce()
  (reply, call) = @players[side].replies.pop() else panic("it was just delivered")
  Step { side, duty: :answer(reply, call), target }
}

fn World.carry_out(edit self, step: Step) {
  match step.duty {
    :resolve(resolver, promise) => {
      @model.set(promise, @model.given(step.target.reference))
      edit session = @players[step.side].session
      session.resolve(resolver, session.share(step.target.ref))
    }
    :answer(reply, call) => @answer(step.side, reply, call, [step.target])
  }
}

// Carries out the steps in order, with a pause after each for some of the actions in `mix`.
fn World.play_steps(edit self, steps: [Step], mix: [Action]) {
  pause = 1 + @rng.below(30)
  for step in steps {
    @carry_out(step)
    @act_at_random(@rng.below(pause), mix)
  }
}

// Gives a side's newest handle to the other side, and returns that side.
fn World.pass_newest(edit self, side: Int) -> Int {
  given = @newest(side)
  @act(side, :root)
  @call(side, @newest(side), [@players[side].session.share(given.ref)], [given.reference])
  @quiesce()
  1 - side
}

// Calls a side's newest handle, and makes the promised result its newest.
fn World.call_newest(edit self, side: Int) {
  question = @call(side, @newest(side), [], [])
  call = @players[side].questions[question]
  @keep(side, @players[side].session.promised(question), @model.calls[call].results[0])
}

// Plans one long chain of promises and results, which crosses the connection again and again. It
// ends at the first side's newest handle or, if it's a ring, at its own start.
fn World.plan_chain(edit self, is_ring: Bool) -> List<Step> {
  var side = 0, steps: List<Step> = [@plan_promise(0)]
  results = @rng.below(3)
  for _ in 0..@rng.below(10) {
    if @rng.below(5) > 0 { side = @pass_newest(side) }
    if @rng.below(5) < results { @call_newest(side) } else { steps.push(@plan_promise(side)) }
  }

  if is_ring {
    if side == 1 { _ = @pass_newest(side) }
    steps[0].target = @newest(0)
  }

  steps
}

// Resolves the promises in any order, while both sides call them and pass them around.
fn World.play_chain(edit self, take steps: List<Step>, actions_after: Int) {
  @focus = 100
  var mix = List.filled(2 + @rng.below(12), Action.receive)
  mix.grow_by(1 + @rng.below(3), :call)
  for action in [Action.promised, :next_event] { mix.grow_by(@rng.below(2), action) }
  if @cancels_left > 0 { mix.extend([:cancel, :answer, :next_event]) }
  @act_at_random(@rng.below(20), [:call])
  @rng.shuffle(edit steps)
  @play_steps(steps, mix)
  @act_at_random(actions_after, mix)
}

test "long chains and rings of promises and results do what the model says" (seed: u64) {
  set_time_limit(120s)
  in_worlds(seed, 50, is_cancelling: each(false, true), (edit world) => {
    world.act(0, :root)
    world.play_chain(world.plan_chain(is_ring: world.rng.below(2) == 0), actions_after: 60)
  })
}

test "calls keep their order along a chain whose end is answered as it's cancelled" (seed: u64) {
  set_time_limit(120s)
  in_worlds(seed, 50, is_cancelling: false, (edit world) => {
    world.act(0, :root)
    world.call_newest(0)
    world.quiesce()
    question = copy world.players[0].questions.key_at(0)
    (reply, call) = world.players[1].replies.pop() else panic("it was just delivered")
    world.play_chain(world.plan_chain(is_ring: false), actions_after: world.rng.below(60))

    world.act(1, :host)
    world.answer(1, reply, call, [world.newest(1)])
    world.cancel(0, question)
    world.act_at_random(100, [:receive, :receive, :next_event, :call])
  })
}

// One side can't send for a while, as both go on. It ends the wait by cancelling a few calls.
fn World.back_up(edit self, side: Int) {
  @players[side].is_backed_up = true
  @play(@rng.below(60))
  for _ in 0..@rng.below(4) { @cancel_any(side) }
  @players[side].is_backed_up = false
}

test "sessions do what the model says as their connection backs up and clears" (seed: u64) {
  set_time_limit(120s)
  in_worlds(seed, 20, is_cancelling: false, (edit world) => {
    world.act(0, :root)
    if world.rng.below(2) == 0 {
      world.play_chain(world.plan_chain(is_ring: false), actions_after: 0)
    }

    world.focus = 3
    for _ in 0..world.rng.below(10) {
      world.cancels_left = world.rng.below(3)
      world.back_up(world.rng.below(2))
      world.act_at_random(world.rng.below(20), [:receive])
    }
  })
}

test "when the connection is lost, calls keep their order and each still ends once" (seed: u64) {
  set_time_limit(120s)
  in_worlds(seed, 10, is_cancelling: each(false, true), (edit world) => {
    for side in 0..2 {
      world.play(world.rng.below(300))
      world.players[side].session.close()
    }

    world.play(world.rng.below(50))
  })
}

// Plans a step that leads to a side's newest handle. Returns the side whose newest is now that
// step.
fn World.plan_step(edit self, side: Int, is_a_call: Bool, edit steps: List<Step>) -> Int {
  owner = if is_a_call { @rng.below(2) } else { side }
  steps.push(if is_a_call { @plan_call(side, caller: owner) } else { @plan_promise(side) })
  owner
}

type Direction = from_the_start | from_the_end | shuffled

// Takes the steps while messages are delivered at a pace of the run's own. Returns how many it took
// for everything to arrive.
fn World.messages_for(edit self, take steps: List<Step>, direction: Direction) -> Int {
  @quiesce()
  before = @messages
  if direction is :from_the_start { steps.reverse() }
  if direction is :shuffled { @rng.shuffle(edit steps) }
  turns = 1 + @rng.below(3)
  is_steady = @rng.below(2) == 0
  var side = @rng.below(2)
  for step in steps {
    @carry_out(step)
    for _ in 0..turns {
      side = 1 - side
      while (is_steady or @rng.below(8) > 0) and @receive(side) {}
    }
  }

  @quiesce()
  @messages - before
}

const long_chain = 60

test "a chain on one side takes a few messages for each step that the other has called" (
  seed: u64,
) {
  set_time_limit(120s)
  var world = World.new(seed), steps = List<Step>()
  world.act(0, :host)
  calls_in_two = world.rng.below(3)
  for _ in 0..long_chain {
    owner = world.plan_step(0, is_a_call: world.rng.below(2) < calls_in_two, edit steps)
    handle = world.newest(owner)
    _ = world.pass_newest(owner)
    world.keep(owner, world.players[owner].session.share(handle.ref), handle.reference)
    world.call(1, world.newest(1), [], [])
  }

  expect world.messages_for(steps, each(Direction.all)) <= 6 * long_chain
  world.wind_down()
}

// Plans a chain whose steps are mostly on alternate sides, and makes one call to its start.
fn World.plan_crossings(edit self, length: Int) -> List<Step> {
  var steps = List<Step>(), side = 0
  @act(0, :host)
  (calls_in_two, stays_in_four) = (@rng.below(3), @rng.below(2))
  for _ in 0..length {
    owner = @plan_step(side, is_a_call: @rng.below(2) < calls_in_two, edit steps)
    if @rng.below(4) >= stays_in_four { side = 1 - side }
    if owner != side { _ = @pass_newest(owner) }
  }

  @call(side, @newest(side), [], [])
  steps
}

test "a chain that crosses the connection takes a few messages a step for one call" (seed: u64) {
  set_time_limit(120s)
  var world = World.new(seed)
  steps = world.plan_crossings(long_chain)
  expect world.messages_for(steps, each(Direction.all)) <= 12 * long_chain
  world.wind_down()
}

// Calls are rare here, so that most embargoes hold none, and are lifted while one is still ahead.
test "calls keep their order when flushes end before the calls ahead of them do" (seed: u64) {
  set_time_limit(120s)
  in_worlds(seed, 50, is_cancelling: false, (edit world) => {
    steps = world.plan_crossings(2 + world.rng.below(10))
    world.focus = 100
    if world.rng.below(4) == 0 { world.allow_cancelling() }
    var mix = List.filled(4 + world.rng.below(20), Action.receive)
    mix.extend([:call, :next_event, :cancel])
    world.play_steps(steps.reversed(), mix)
    world.act_at_random(60, mix)
  })
}
