// What the two sides say to each other.
import bytes { Bytes }
import json { Json }

// Names a call. The side that makes the call chooses it.
pub type QuestionId = distinct Int

// Names a reference that one side has sent to the other. The sender uses a new, higher one each
// time, even for the same object, so a release can never cross with a second sending.
pub type ExportId = distinct Int

// Something that the receiver of a message hosts.
pub type Address = root | exported(ExportId) | result(question: QuestionId, index: Size)

// A reference, as its sender describes it.
pub type Descriptor = object(ExportId) | promise(ExportId) | yours(Address) | broken(Failure)

// Names a reference that holds its new calls back until its earlier ones are out of the way. The
// side that holds them chooses it.
pub type EmbargoId = distinct Int

// A marker that's sent down a reference's old route, behind its calls. It waits wherever they
// would, and ends where they end, which lifts its embargo. It may end sooner, once it has come back
// and joined the new route. `is_ours` is from the point of view of the side that has it, or that
// sends it.
pub data Flush { embargo: EmbargoId, is_ours: Bool }

pub type Message<Body> =
  | call(question: QuestionId, target: Address, body: Body, refs: List<Descriptor>)
  | returned(question: QuestionId, body: Body, refs: List<Descriptor>)
  | failed(question: QuestionId, failure: Failure)
  | finish(QuestionId)  // The caller won't address this call's result again.
  // An exported promise has resolved. `is_held` says that calls to it still wait at the sender.
  | resolve(promise: ExportId, to: Descriptor, is_held: Bool)
  | release(ExportId)  // The importer won't address this export again.
  | flush(target: Address, flush: Flush)
  | flushed(EmbargoId)  // A flush of the receiver's ended at the sender.
  // The caller has given up. The question still gets one answer or failure, and is then finished.
  | cancel(QuestionId)
  | flush_cancelled(EmbargoId)  // A flush of the receiver's ended at a cancelled reference.

pub Message<Body: Json> is Json
pub Message<Body: Bytes<For>> is Bytes

// Why a call or a promise failed.
pub type Failure =
  | refused(Text)      // The program that owed the answer gave this reason.
  | cycle              // A promise would have resolved to itself.
  | no_such_ref(Size)  // An answer had no reference at the index that was promised.
  | no_root            // The other side has no root object.
  | disconnected       // The session was closed. The call may or may not have been delivered.
  | cancelled          // Its caller gave up on it, or on a call that it waited on.

pub Failure is Json, Bytes

Failure is Shown {
  fn text(self) -> Text {
    match self {
      :refused(reason) => reason
      :cycle => "a promise would resolve to itself"
      :no_such_ref(index) => "the answer has no reference at index {index}"
      :no_root => "the other side has no root object"
      :disconnected => "the connection was closed"
      :cancelled => "the call was cancelled"
    }
  }
}

// A message that no session would have sent, had it been given every message once and in order.
pub type ProtocolError =
  | unknown_question(QuestionId)
  | question_in_use(QuestionId)
  | finished_early(QuestionId)
  | unknown_export(ExportId)
  | export_reused(ExportId)
  | not_a_promise(ExportId)
  | unknown_embargo(EmbargoId)

ProtocolError is Shown {
  fn text(self) -> Text {
    match self {
      :unknown_question(id) => "the other side named question {id}, which isn't open"
      :question_in_use(id) => "the other side asked question {id} twice"
      :finished_early(id) => "the other side finished question {id} before it was answered"
      :unknown_export(id) => "the other side named export {id}, which it doesn't hold"
      :export_reused(id) => "the other side sent export {id} twice, or out of order"
      :not_a_promise(id) => "the other side resolved export {id}, which isn't a promise"
      :unknown_embargo(id) => "the other side named embargo {id}, which isn't in place"
    }
  }
}
