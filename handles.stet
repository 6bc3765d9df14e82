// How the user's handles are made, checked and spent.

part of pipelining

// The handle takes over the caller's pin on the node.
fn Session.new_ref(edit self, node: NodeId) -> Ref {
  ref = Ref { session: @id, id: @new_id() }
  @refs[ref] = node
  ref
}

fn Session.new_refs(edit self, nodes: [NodeId]) -> List<Ref> {
  claim result.size == nodes.size and are_from(@id, result)
  claim every ref in result { old @last_id < ref.id <= @last_id }

  nodes.map(node => @new_ref(node))
}

// A method checks all of its handles with this before it looks any of them up.
fn Session.check_own(self, session: Int) fails Misuse {
  if session != @id { fail :wrong_session }
}

fn Session.node_of(self, ref: Ref) -> NodeId fails Misuse { @refs.get(ref) else fail :ref_is_gone }

// Ends a handle. The caller takes over its pin on the node.
fn Session.spend_ref(edit self, ref: Ref) -> NodeId fails Misuse {
  @refs.swap_remove(ref) else fail :ref_is_gone
}

// Ends all of the handles or none of them.
fn Session.spend_refs(edit self, refs: [Ref]) -> List<NodeId> fails Misuse {
  claim fails == not (old self).can_give(refs)
  claim if fails { (fails :ref_is_gone) and identical(self, old self) }
  claim if succeeds { @has_spent(old self, refs) and result.size == refs.size }

  nodes = refs.map(ref => @node_of(ref))
  if refs.size > 1 and Set.of(refs).size < refs.size { fail :ref_is_gone }
  for ref in refs { _ = @refs.swap_remove(ref) }
  nodes
}

fn Session.check_not_over(self, question: Question) fails Misuse {
  if not @calls.is_awaited(question.call) and not @calls.outcomes.has(question.call) {
    fail :question_is_over
  }
}

fn Session.check_unanswered(self, reply: Reply) fails Misuse {
  if @calls.open.get(reply.call)?.stage is not some(:invoked) { fail :already_answered }
}
