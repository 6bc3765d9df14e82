// What the two sides say to each other.

// Why a call or a promise failed.
pub type Failure = refused(Text)

Failure is Shown {
  fn text(self) -> Text {
    match self {
      :refused(reason) => reason
    }
  }
}
