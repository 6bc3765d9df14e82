// Long chains in a random world: that calls along them keep their order, and what they cost.
import ./plans { Step, call_newest, carry_out, newest, pass_newest, plan_chain, plan_crossings }
import ./plans { plan_step, play_chain, play_steps }
import ./world { Action, World, in_worlds }

test "long chains and rings of promises and results do what the model says" (seed: u64) {
  set_time_limit(120s)
  in_worlds(seed, 50, is_cancelling: each(false, true), (edit world) => {
    world.act(0, :root)
    steps = plan_chain(edit world, is_ring: world.rng.below(2) == 0)
    play_chain(edit world, steps, actions_after: 60)
  })
}

test "calls keep their order along a chain whose end is answered as it's cancelled" (seed: u64) {
  set_time_limit(120s)
  in_worlds(seed, 50, is_cancelling: false, (edit world) => {
    world.act(0, :root)
    call_newest(edit world, 0)
    world.quiesce()
    question = copy world.players[0].questions.key_at(0)
    (reply, call) = world.players[1].replies.pop() else panic("it was just delivered")
    steps = plan_chain(edit world, is_ring: false)
    play_chain(edit world, steps, actions_after: world.rng.below(60))

    world.act(1, :host)
    world.answer(1, reply, call, [newest(world, 1)])
    world.cancel(0, question)
    world.act_at_random(100, [:receive, :receive, :next_event, :call])
  })
}

// Calls are rare here, so that most embargoes hold none, and are lifted while one is still ahead.
test "calls keep their order when flushes end before the calls ahead of them do" (seed: u64) {
  set_time_limit(120s)
  in_worlds(seed, 50, is_cancelling: false, (edit world) => {
    steps = plan_crossings(edit world, 2 + world.rng.below(10))
    world.focus = 100
    if world.rng.below(4) == 0 { world.allow_cancelling() }
    var mix = List.filled(4 + world.rng.below(20), Action.receive)
    mix.extend([:call, :next_event, :cancel])
    play_steps(edit world, steps.reversed(), mix)
    world.act_at_random(60, mix)
  })
}

type Direction = from_the_start | from_the_end | shuffled

// Takes the steps while messages are delivered at a pace of the run's own. Returns how many it took
// for everything to arrive.
fn World.messages_for(edit self, take steps: List<Step>, direction: Direction) -> Int {
  @quiesce()
  before = @messages
  if direction is :from_the_start { steps.reverse() }
  if direction is :shuffled { @rng.shuffle(edit steps) }
  turns = 1 + @rng.below(3)
  is_steady = @rng.below(2) == 0
  var side = @rng.below(2)
  for step in steps {
    carry_out(edit self, step)
    for _ in 0..turns {
      side = 1 - side
      while (is_steady or @rng.below(8) > 0) and @receive(side) {}
    }
  }

  @quiesce()
  @messages - before
}

const long_chain = 60

test "a chain on one side takes a few messages for each step that the other has called" (
  seed: u64,
) {
  set_time_limit(120s)
  var world = World.new(seed), steps = List<Step>()
  world.act(0, :host)
  calls_in_two = world.rng.below(3)
  for _ in 0..long_chain {
    owner = plan_step(edit world, 0, is_a_call: world.rng.below(2) < calls_in_two, edit steps)
    handle = newest(world, owner)
    _ = pass_newest(edit world, owner)
    world.keep(owner, world.players[owner].session.share(handle.ref), handle.reference)
    world.call(1, newest(world, 1), [], [])
  }

  expect world.messages_for(steps, each(Direction.all)) <= 6 * long_chain
  world.wind_down()
}

test "a chain that crosses the connection takes a few messages a step for one call" (seed: u64) {
  set_time_limit(120s)
  var world = World.new(seed)
  steps = plan_crossings(edit world, long_chain)
  expect world.messages_for(steps, each(Direction.all)) <= 12 * long_chain
  world.wind_down()
}
