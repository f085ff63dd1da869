// Why a word, a phrase or a message was refused.

pub type Error = unknown_mutation(Text)

Error is Shown {
  fn text(self) -> Text {
    match self {
      :unknown_mutation(name) => "the grammar has no mutation named \"{name}\""
    }
  }
}
