// Checks a message from the peer before it changes anything. An id of this side's is
// disclosed once the user has taken a message that names it. The peer can't know it before then, so
// one that's only in the outbox counts as unknown.

part of pipelining

fn Session.check(self, message: Message<Body>) fails ProtocolError {
  claim succeeds == @allows(message)

  match message {
    :call(question, target, _, refs) => {
      if @answers.has(question) { fail :question_in_use(question) }
      @check_address(target)
      @check_descriptors(refs)
    }
    :returned(question, _, refs) => {
      @check_question(question)
      @check_descriptors(refs)
    }
    :failed(question, _) => @check_question(question)
    :finish(question) => {
      call = @answers.get(question) else fail :unknown_question(question)
      if not @calls.outcomes.has(call) or @outbox.has_reply(question) {
        fail :finished_early(question)
      }
    }
    :resolve(id, to, _) => {
      if not @may_resolve(id) { fail :not_a_promise(id) }
      @check_descriptors([to])
    }
    :release(id) => @check_address(:exported(id))
    :flush(target, flush) => {
      @check_address(target)
      if not flush.is_ours { @check_embargo(flush.embargo) }
    }
    :flushed(embargo) | :flush_cancelled(embargo) => @check_embargo(embargo)
    :cancel(question) => if not @answers.has(question) { fail :unknown_question(question) }
  }
}

fn Session.check_question(self, question: QuestionId) fails ProtocolError {
  is_sent = @calls.open.get(call_of(question))?.stage is some(:sent)
  is_disclosed = is_sent and not @outbox.has_call(question)
  if not is_disclosed { fail :unknown_question(question) }
}

// An export or an embargo is put in a message as soon as it's given its id. That isn't so of a
// call, which may wait on a promise first.
fn Session.is_disclosed(self, id: Int) -> Bool { id <= @last_disclosed_id }

fn Session.check_address(self, address: Address) fails ProtocolError {
  match address {
    :root => {}
    :exported(id) => if not @exports.has(id) or not @is_disclosed(Int(id)) {
      fail :unknown_export(id)
    }
    :result(question, _) => if not @answers.has(question) { fail :unknown_question(question) }
  }
}

fn Session.check_descriptors(self, descriptors: [Descriptor]) fails ProtocolError {
  claim succeeds == @can_import(descriptors)

  var last = @last_import
  for at, descriptor in descriptors {
    invariant every id: ExportId {
      (last < id) == (@last_import < id and is_newest(id, descriptors[..at]))
    }

    match descriptor {
      :object(id) | :promise(id) => {
        if id <= last { fail :export_reused(id) }
        last = id
      }
      :yours(address) => @check_address(address)
      :broken(_) => {}
    }
  }
}

fn Session.check_embargo(self, embargo: EmbargoId) fails ProtocolError {
  if not @embargoes.has(embargo) or not @is_disclosed(Int(embargo)) {
    fail :unknown_embargo(embargo)
  }
}

// A resolution can cross with a release, so one for an import that's gone is no mistake.
fn Session.may_resolve(self, id: ExportId) -> Bool {
  node = @imports.get(id) else return id <= @last_import
  @graph.node(node).state is :remote(remote) and remote.is_promise
}
