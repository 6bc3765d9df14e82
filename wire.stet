// What the two sides say to each other.

// Why a call or a promise failed.
pub type Failure =
  | refused(Text)      // The program that owed the answer gave this reason.
  | cycle              // A promise would have resolved to itself.
  | no_such_ref(Size)  // An answer had no reference at the index that was promised.

Failure is Shown {
  fn text(self) -> Text {
    match self {
      :refused(reason) => reason
      :cycle => "a promise would resolve to itself"
      :no_such_ref(index) => "the answer has no reference at index {index}"
    }
  }
}
