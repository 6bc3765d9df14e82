// Two sessions do random things, on a connection that's slow, backs up or is lost.
import random
import ./plans { plan_chain, play_chain }
import ./world { Action, World, in_worlds }

test "two sessions do what the model says, however their messages are delayed" (seed: u64) {
  set_time_limit(120s)
  is_cancelling = each(false, true)
  in_worlds(seed, 20, is_cancelling, (edit world) => world.play(world.rng.below(600)))
}

test "messages are the same whatever the sessions' ids are" (seed: u64, id: Int, other_id: Int) {
  var worlds = [World.new(seed), World.new(seed, [id, each(id, other_id)])]
  var rng = random.new(seed)
  for edit world in worlds { world.allow_cancelling() }
  for _ in 0..300 {
    (side, action) = (rng.below(2), Action.all[rng.below(Action.all.size)])
    for edit world in worlds { world.act(side, action) }
    var sessions = worlds.map(world => world.players[side].session)
    expect sessions[0].take_messages() == sessions[1].take_messages()
  }

  for edit world in worlds { world.wind_down() }
}

// Starts with a few promises that both sides have, and little else to pick, so that most runs make
// chains and rings that cross the connection several times.
fn World.tangle(edit self) {
  @focus = 100
  for side in 0..2 {
    @act(side, :root)
    root = copy @players[side].handles[0]
    for _ in 0..=@rng.below(4) {
      @act(side, :promise)
      promise = @players[side].handles.last() else panic("it was just made")
      @call(side, root, [@players[side].session.share(promise.ref)], [promise.reference])
    }
  }

  @quiesce()
  var mix: List<Action> = [:resolve]
  mix.grow_by(1 + @rng.below(3), :call)
  mix.grow_by(2 + @rng.below(10), :receive)
  for action in [Action.promised, :answer, :next_event] { mix.grow_by(@rng.below(2), action) }
  if @cancels_left > 0 { mix.extend([:cancel, :promised, :answer, :next_event]) }
  @act_at_random(150, mix)
}

test "tangles of promises do what the model says" (seed: u64) {
  set_time_limit(120s)
  in_worlds(seed, 50, is_cancelling: each(false, true), (edit world) => world.tangle())
}

// One side can't send for a while, as both go on. It ends the wait by cancelling a few calls.
fn World.back_up(edit self, side: Int) {
  @players[side].is_backed_up = true
  @play(@rng.below(60))
  for _ in 0..@rng.below(4) { @cancel_any(side) }
  @players[side].is_backed_up = false
}

test "sessions do what the model says as their connection backs up and clears" (seed: u64) {
  set_time_limit(120s)
  in_worlds(seed, 20, is_cancelling: false, (edit world) => {
    world.act(0, :root)
    if world.rng.below(2) == 0 {
      steps = plan_chain(edit world, is_ring: false)
      play_chain(edit world, steps, actions_after: 0)
    }

    world.focus = 3
    for _ in 0..world.rng.below(10) {
      world.cancels_left = world.rng.below(3)
      world.back_up(world.rng.below(2))
      world.act_at_random(world.rng.below(20), [:receive])
    }
  })
}

test "when the connection is lost, calls keep their order and each still ends once" (seed: u64) {
  set_time_limit(120s)
  in_worlds(seed, 10, is_cancelling: each(false, true), (edit world) => {
    for side in 0..2 {
      world.play(world.rng.below(300))
      world.players[side].session.close()
    }

    world.play(world.rng.below(50))
  })
}
