// What each message from the peer does, once it has passed `check`.

part of pipelining

fn Session.apply(edit self, take message: Message<Body>) {
  match take message {
    :call(question, target, body, refs) => {
      node = @node_at(target)
      payload = Payload { body, nodes: @import_all(refs) }
      call = @start_call(:peer(question), node, payload)
      @answers[question] = call
      @graph.drop(node)
    }
    :returned(question, body, refs) => {
      call = call_of(question)
      nodes = @import_all(refs)
      for index, slot in copy @unfinished(call).slots {
        if index < nodes.size { @shorten(slot, nodes[index], turn_to(refs[index])) }
      }

      @complete(call, Payload { body, nodes })
      @send(:finish(question))
    }
    :failed(question, failure) => {
      @fail_call(call_of(question), failure)
      @send(:finish(question))
    }
    :finish(question) => @forget_outcome(@answers.swap_remove(question) else unchecked())
    :resolve(id, to, is_held) => {
      node = @import_one(to)

      // There's no import if this crossed with its release.
      if @imports.get(id) is some(promise) {
        @shorten(promise, node, if is_held { :held } else { turn_to(to) })
        @release_address(:exported(id))
      }

      @graph.drop(node)
    }
    :release(id) => @remove_export(id)
    :flush(target, flush) => {
      node = @node_at(target)
      @route(:flush(Flush { ..flush, is_ours: not flush.is_ours }), node)
      @graph.drop(node)
    }
    :flushed(embargo) => @lift(embargo)
  }
}

fn Session.remove_export(edit self, id: ExportId) {
  node = @exports.swap_remove(id) else unchecked()
  @graph.node(node).watchers.swap_remove(id)
  @graph.drop(node)
}

fn unchecked() -> never {
  panic("a message that was checked names only what this side has")
}

// Returns a new hold on what the peer addressed.
fn Session.node_at(edit self, address: Address) -> NodeId {
  match address {
    :root => if @root is some(root) { @graph.hold(root) } else { @graph.add(:broken(:no_root)) }
    :exported(id) => @graph.hold(@exports.get(id) else unchecked())
    :result(question, index) => @result_node(@answers.get(question) else unchecked(), index)
  }
}

fn Session.import_all(edit self, descriptors: [Descriptor]) -> List<NodeId> {
  descriptors.map(descriptor => @import_one(descriptor))
}

// Returns a new hold on what the peer described.
fn Session.import_one(edit self, descriptor: Descriptor) -> NodeId {
  match descriptor {
    :object(id) => @add_import(id, is_promise: false)
    :promise(id) => @add_import(id, is_promise: true)
    :yours(address) => @node_at(address)
    :broken(failure) => @graph.add(:broken(failure))
  }
}

fn Session.add_import(edit self, id: ExportId, is_promise: Bool) -> NodeId {
  node = @graph.add(:remote(Remote { address: :exported(id), is_promise }))
  @imports[id] = node
  @last_import = id
  node
}
