// What mustn't happen to a user, whatever their session has been through. These call the public
// methods and use nothing from terms/, so a mistake there can't make them true.
import ./pipelining { Failure, Message, Misuse, Question, Ref, Reply, Resolver, Session }
import ./reasons { cut_reason }

type Side = Session<Int, Int>

pub fn a_promise_is_never_left_resolved_to_itself(take side: Side) -> Bool fails Misuse {
  claim succeeds and result

  (promise, resolver) = side.promise()
  side.resolve(resolver, side.share(promise))
  side.status(promise) == :broken(:cycle)
}

pub fn a_rejected_promise_never_recovers(
  take side: Side,
  failure: Failure,
  later: Message<Int>,
) -> Bool fails Misuse {
  claim succeeds and result

  (promise, resolver) = side.promise()
  side.reject(resolver, failure)
  side.receive(later) catch _ {}
  side.status(promise) == :broken(cut_reason(failure))
}

pub fn a_released_handle_never_works_again(take side: Side, ref: Ref, later: Message<Int>) -> Bool {
  claim result

  side.release(ref) catch _ { return true }
  side.receive(later) catch _ {}
  _ = side.host(0)
  _ = side.call(ref, 0) catch _ { return true }
  false
}

pub fn a_call_never_ends_twice(take side: Side, later: Message<Int>) -> Bool {
  claim result

  some(:returned(ended, _) | :failed(ended, _)) = side.next_event() else return true
  side.receive(later) catch _ {}
  side.close()
  some(:returned(next, _) | :failed(next, _)) = side.next_event() else return true
  next != ended
}

pub fn a_host_is_never_told_twice(take side: Side, later: Message<Int>) -> Bool {
  claim result

  some(:cancelled(told)) = side.next_event() else return true
  side.receive(later) catch _ {}
  some(:cancelled(next)) = side.next_event() else return true
  next != told
}

pub fn no_waiting_message_is_left_out_of_the_usage(take side: Side) -> Bool {
  claim result

  counted = side.usage().messages
  side.take_messages().size == counted
}

pub type Handle = ref(Ref) | question(Question) | reply(Reply) | resolver(Resolver)

fn use_handle(edit side: Side, handle: Handle) fails Misuse {
  match handle {
    :ref(ref) => _ = side.call(ref, 0)
    :question(question) => _ = side.promised(question)
    :reply(reply) => side.answer(reply, 0)
    :resolver(resolver) => side.reject(resolver, :cycle)
  }
}

pub fn a_handle_never_works_in_two_sessions(
  take one: Side,
  take other: Side,
  handle: Handle,
) -> Bool {
  claim result

  if one.id == other.id { return true }
  use_handle(edit one, handle) catch _ { return true }
  use_handle(edit other, handle) catch e { return e == :wrong_session }
  false
}
