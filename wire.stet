// What the two sides say to each other.

// Names a call. The side that makes the call chooses it.
pub type QuestionId = distinct Int

// Names a reference that one side has sent to the other. The sender uses a new, higher one each
// time, even for the same object, so a release can never cross with a second sending.
pub type ExportId = distinct Int

// Something that the receiver of a message hosts.
pub type Address = root | exported(ExportId) | result(question: QuestionId, index: Size)

// A reference, as its sender describes it.
pub type Descriptor = object(ExportId) | promise(ExportId) | yours(Address) | broken(Failure)

pub type Message<Body> =
  | call(question: QuestionId, target: Address, body: Body, refs: List<Descriptor>)
  | returned(question: QuestionId, body: Body, refs: List<Descriptor>)
  | failed(question: QuestionId, failure: Failure)
  | finish(QuestionId)  // The caller won't address this call's result again.
  | release(ExportId)   // The importer won't address this export again.

// Why a call or a promise failed.
pub type Failure =
  | refused(Text)      // The program that owed the answer gave this reason.
  | cycle              // A promise would have resolved to itself.
  | no_such_ref(Size)  // An answer had no reference at the index that was promised.
  | no_root            // The other side offers no root object.

Failure is Shown {
  fn text(self) -> Text {
    match self {
      :refused(reason) => reason
      :cycle => "a promise would resolve to itself"
      :no_such_ref(index) => "the answer has no reference at index {index}"
      :no_root => "the other side has no root object"
    }
  }
}
