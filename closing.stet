// What's undone when the connection ends.

part of pipelining

fn Session.forget_what_peer_was_given(edit self) {
  for id in @exports.keys() { @remove_export(id) }
  if @root.take() is some(root) { @graph.unpin(root) }

  // The peer's unfinished calls run on. Some are this side's own, forwarded back, and dropping
  // those would let later calls skip them.
  for _, call in replace(edit @answers, Map()) {
    if @calls.outcomes.has(call) { @forget_outcome(call) }
  }
}

fn Session.fail_what_needs_peer(edit self) {
  @fail_sent_calls()
  @break_remote_nodes()
  @imports.clear()
  for _, promise in replace(edit @embargoes, Map()) { @graph.unpin(promise) }
}

fn Session.fail_sent_calls(edit self) {
  for id in @calls.open.keys().sorted() {
    if @calls.unfinished(id).stage is :sent { @fail_call(id, :disconnected) }
  }
}

// An embargoed promise fails even if its target is local, since the calls ahead of it are lost.
fn Session.break_remote_nodes(edit self) {
  for id in @graph.nodes.keys() {
    if @graph.node(id).state is :remote(_) | :embargoed { @break_node(id, :disconnected) }
  }
}
