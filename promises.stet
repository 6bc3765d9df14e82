// What happens when a promise settles.

part of pipelining

// Links a promise to what it resolves to, and returns the first stop on its new route. If that has
// failed, or leads back to the promise, it fails the promise and returns none.
fn Session.link_or_break(edit self, promise: NodeId, target: NodeId) -> NodeId? {
  claim if (old @graph).state_of(promise) is not some(:alias) {
    if (old self).obstacle(promise, target) is some(failure) {
      result is none and @has_broken(old self, promise, failure)
    } else {
      result is not none
    }
  }

  claim if result is some(stop) {
    stop == (old @graph).stop(target)
      and stop != promise
      and @graph.link_of(promise) == stop
      and place_of(@graph, stop) is not none | some(:failure(_))
      and @graph.is_like(old @graph)
      and identical(@graph.doomed, (old @graph).doomed)
      and identical(self, Session { ..old self, graph: @graph })
  } else {
    (old @graph).state_of(promise) is not some(:broken(_) | :alias)
  }

  stop = @graph.follow(target)
  failure = match @graph.node(stop).state {
    :broken(earlier) => copy earlier
    else => if @graph.link(promise, stop) { return stop } else { Failure.cycle }
  }

  @break_node(promise, failure)
  none
}

// Resolves a promise of this side's, and passes on what waited for it.
fn Session.resolve_node(edit self, promise: NodeId, target: NodeId) {
  claim (old @graph).state_of(promise) is not some(:broken(_) | :alias)
  claim @has_resolved(old self, promise, target)
  claim if (old self).obstacle(promise, target) is none { @graph.state_of(promise) is some(:alias) }
  claim if (old self).obstacle(promise, target) is none
      and (old self).destination(target) is some(:queue(_))
      and (old self).only_announces() {
    @only_announces()
  }

  stop = @link_or_break(promise, target) else return
  if @graph.node(stop).state is :pending | :embargoed {
    @join_backlog(promise, stop)
  } else {
    @drain(promise, stop)
  }

  if @graph.node(stop).state is :pending { @join_watchers(promise, stop) }
  prove place_of(@graph, promise) == place_of(old @graph, promise)
  @settle(promise, :alias)
}

// Fails a promise, and what waited for it.
fn Session.break_node(edit self, promise: NodeId, failure: ShortFailure) {
  claim @has_broken(old self, promise, failure) and identical(@calls, old @calls)
  claim every id: NodeId {
    id == promise or @graph.waiting_at(id) == (old @graph).waiting_at(id)
  }

  @graph.unlink(promise)
  if failure is :cycle { @doom(promise) }
  if failure is :cancelled { @work.push_back(:cancel_dependents(promise)) }
  @settle(promise, :broken(failure))
  @drain(promise, promise)
}

// Gives a promise its next state, which the peer is told of if it was sent the promise.
fn Session.settle(edit self, promise: NodeId, take state: State<Object>) {
  claim (old @graph).state_of(promise) is not some(:broken(_) | :alias)
  claim identical(@graph.state_of(promise), some(state)) and identical(@calls, old @calls)
  claim @graph.has_same_backlogs(old @graph)
  claim if (old self).only_announces() { @only_announces() }

  edit node = @graph.node(promise)
  if node.state is :broken(_) | :alias { panic("a promise settles once") }
  node.state = state
  for id in replace(edit node.watchers, :empty).members() { @work.push_back(:announce(id)) }
}

fn Session.join_backlog(edit self, from: NodeId, to: NodeId) {
  claim from == to or @has_just_passed_on(old self, (old @graph).waiting_at(from), :queue(to))
  claim has_same_places(@graph, old @graph)

  @graph.join_backlog(from, to)
}

// The peer isn't told that a promise now waits on another of this side's, since its calls would
// come here either way. Along a chain, telling it would take a message for each export at every
// step.
fn Session.join_watchers(edit self, from: NodeId, to: NodeId) {
  claim @graph.is_like(old @graph)

  watchers = replace(edit @graph.node(from).watchers, :empty)
  @graph.node(to).watchers.add_all(watchers)
}

// If `from` has a new route, change its state after this, and not before. One of these calls may
// have `from` as an argument, and the peer mustn't learn that route ahead of the rest of them.
fn Session.drain(edit self, from: NodeId, to: NodeId) {
  spec place = place_of(old @graph, to)

  claim if from != to and place is not none {
    @has_just_passed_on(old self, (old @graph).waiting_at(from), place)
  }

  claim has_same_places(@graph, old @graph)

  claim if (old @graph).state_of(to) is some(:broken(failure)) {
    @fails_each(old self, (old @graph).waiting_at(from), failure)
      and identical(@calls, old @calls)
      and every id: NodeId {
        identical(@graph.state_of(id), (old @graph).state_of(id))
          and (id == from or @graph.waiting_at(id) == (old @graph).waiting_at(id))
      }
  }

  var backlog = @graph.remove_backlog(from)
  spec emptied = @graph
  spec var done: [Item] = []
  while backlog.pop() is some(item) {
    invariant done + backlog.in_order() == (old @graph).waiting_at(from)
    invariant has_same_places(@graph, old @graph) and @has_same_callers(old self)
    invariant if from != to and place is not none { @has_just_passed_on(old self, done, place) }
    invariant if emptied.state_of(to) is some(:broken(failure)) {
      @fails_each(old self, done, failure)
        and identical(@calls, old @calls)
        and @graph.is_like(emptied)
    }

    spec done = done + [item]
    @route(item, to)
  }
}

// Which way calls go on from the peer's end of a promise that has resolved.
type Turn =
  | onward  // To a new import. Old and new calls share one connection, which keeps them in order.
  | back    // To this side. Old calls are still on their way round.
  // Nowhere yet. They wait behind an embargo of the peer's, even those from before the import.
  | held

fn turn_to(descriptor: Descriptor) -> Turn {
  if descriptor is :yours(_) { :back } else { :onward }
}

// Moves a remote promise on to what the peer says that it resolved to.
fn Session.shorten(edit self, promise: NodeId, target: NodeId, turn: Turn) {
  spec obstacle = (old self).obstacle(promise, target)
  spec could_overtake = turn is :held or (turn is :back and (old self).has_used(promise))

  claim identical(@calls, old @calls)
  claim if obstacle is some(failure) { @has_broken(old self, promise, failure) }
  claim if obstacle is none { @graph.link_of(promise) == (old @graph).stop(target) }
  claim if obstacle is none and could_overtake {
    place_of(old @graph, promise) is some(:peer(address)) and @has_embargoed(promise, address)
  }

  claim if obstacle is none and not could_overtake { @graph.state_of(promise) is some(:alias) }

  // Whatever the turn, calls that may still be in flight are never forgotten.
  claim if (old self).has_used(promise) and @graph.alias_for(promise) is some(next) {
    @has_used(next)
  }

  :remote(old_route) = copy @graph.node(promise).state else panic("a promise is shortened once")
  stop = @link_or_break(promise, target) else return
  needs_flush = match turn {
    :onward => false
    :back => old_route.is_used
    :held => true
  }

  if needs_flush {
    @place_embargo(promise, old_route.address)
  } else {
    // The new import takes on the old one's calls, in case it turns back later.
    if old_route.is_used { _ = @use_remote(stop) }
    @graph.node(promise).state = :alias
  }

  // This may be a part of a cycle that was found without it.
  if @graph.doomed.has(stop) { @doom(promise) }
}

// Marks what's bound to fail with `cycle` because it leads to `promise`.
fn Session.doom(edit self, promise: NodeId) {
  for id in @graph.doom(promise) {
    if @graph.node(id).state is :embargoed { @work.push_back(:break_doomed_embargo(id)) }
  }
}
