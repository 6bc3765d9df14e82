// Lays out long chains of promises and results in a random world, which chance would rarely make.
// A chain is planned from its end, and each step leads to the handle that was newest before it.
import pipelining { Reply, Resolver }
import ./world { Action, Handle, World }

// One step of a chain. At some point in a run, `side` makes it lead to `target`, and until then no
// random action settles it.
pub data Step { side: Int, duty: Duty, target: Handle }

pub type Duty = resolve(Resolver, promise: Int) | answer(Reply, call: Int)

pub fn newest(world: World, side: Int) -> Handle {
  world.players[side].handles.last() else panic("it was just made")
}

// Plans a promise that leads to a side's newest handle, and makes it the newest.
fn plan_promise(edit world: World, side: Int) -> Step {
  target = newest(world, side)
  world.act(side, :promise)
  (resolver, promise) = world.players[side].resolvers.pop() else panic("it was just made")
  Step { side, duty: :resolve(resolver, promise), target }
}

// Plans a call that a side answers with its newest handle, and makes the promised result the
// caller's newest.
fn plan_call(edit world: World, side: Int, caller: Int) -> Step {
  target = newest(world, side)
  world.act(caller, if caller == side { :host } else { :root })
  call_newest(edit world, caller)
  world.quiesce()
  (reply, call) = world.players[side].replies.pop() else panic("it was just delivered")
  Step { side, duty: :answer(reply, call), target }
}

pub fn carry_out(edit world: World, step: Step) {
  match step.duty {
    :resolve(resolver, promise) => {
      world.model.set(promise, world.model.given(step.target.reference))
      edit session = world.players[step.side].session
      session.resolve(resolver, session.share(step.target.ref))
    }
    :answer(reply, call) => world.answer(step.side, reply, call, [step.target])
  }
}

// Carries out the steps in order, with a pause after each for some of the actions in `mix`.
pub fn play_steps(edit world: World, steps: [Step], mix: [Action]) {
  pause = 1 + world.rng.below(30)
  for step in steps {
    carry_out(edit world, step)
    world.act_at_random(world.rng.below(pause), mix)
  }
}

// Gives a side's newest handle to the other side, and returns that side.
pub fn pass_newest(edit world: World, side: Int) -> Int {
  given = newest(world, side)
  world.act(side, :root)
  world.call(
    side,
    newest(world, side),
    [world.players[side].session.share(given.ref)],
    [given.reference],
  )
  world.quiesce()
  1 - side
}

// Calls a side's newest handle, and makes the promised result its newest.
pub fn call_newest(edit world: World, side: Int) {
  question = world.call(side, newest(world, side), [], [])
  call = world.players[side].questions[question]
  world.keep(
    side,
    world.players[side].session.promised(question),
    world.model.calls[call].results[0],
  )
}

// Plans one long chain of promises and results, which crosses the connection again and again. It
// ends at the first side's newest handle or, if it's a ring, at its own start.
pub fn plan_chain(edit world: World, is_ring: Bool) -> List<Step> {
  var side = 0, steps: List<Step> = [plan_promise(edit world, 0)]
  results = world.rng.below(3)
  for _ in 0..world.rng.below(10) {
    if world.rng.below(5) > 0 { side = pass_newest(edit world, side) }
    if world.rng.below(5) < results {
      call_newest(edit world, side)
    } else {
      steps.push(plan_promise(edit world, side))
    }
  }

  if is_ring {
    if side == 1 { _ = pass_newest(edit world, side) }
    steps[0].target = newest(world, 0)
  }

  steps
}

// Resolves the promises in any order, while both sides call them and pass them around.
pub fn play_chain(edit world: World, take steps: List<Step>, actions_after: Int) {
  world.focus = 100
  var mix = List.filled(2 + world.rng.below(12), Action.receive)
  mix.grow_by(1 + world.rng.below(3), :call)
  for action in [Action.promised, :next_event] { mix.grow_by(world.rng.below(2), action) }
  if world.cancels_left > 0 { mix.extend([:cancel, :answer, :next_event]) }
  world.act_at_random(world.rng.below(20), [:call])
  world.rng.shuffle(edit steps)
  play_steps(edit world, steps, mix)
  world.act_at_random(actions_after, mix)
}

// Plans a step that leads to a side's newest handle. Returns the side whose newest is now that
// step.
pub fn plan_step(edit world: World, side: Int, is_a_call: Bool, edit steps: List<Step>) -> Int {
  owner = if is_a_call { world.rng.below(2) } else { side }
  steps.push(
    if is_a_call {
      plan_call(edit world, side, caller: owner)
    } else {
      plan_promise(edit world, side)
    }
  )
  owner
}

// Plans a chain whose steps are mostly on alternate sides, and makes one call to its start.
pub fn plan_crossings(edit world: World, length: Int) -> List<Step> {
  var steps = List<Step>(), side = 0
  world.act(0, :host)
  (calls_in_two, stays_in_four) = (world.rng.below(3), world.rng.below(2))
  for _ in 0..length {
    owner = plan_step(edit world, side, is_a_call: world.rng.below(2) < calls_in_two, edit steps)
    if world.rng.below(4) >= stays_in_four { side = 1 - side }
    if owner != side { _ = pass_newest(edit world, owner) }
  }

  world.call(side, newest(world, side), [], [])
  steps
}
