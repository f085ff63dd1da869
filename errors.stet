// Why a word, a phrase or a message was refused.

pub type Error =
  | unknown_mutation(Text)
  | unknown_gender(Text)
  | unclear_name(Text)
  | other_article(Text)
  | needs_sense(Text)
  | unknown_sense(Text)
  | bad_template(Size)  // The byte offset of the bracket.
  | missing_value(Text)
  | repeated_value(Text)

Error is Shown {
  fn text(self) -> Text {
    match self {
      :unknown_mutation(name) => "the grammar has no mutation named \"{name}\""
      :unknown_gender(word) => "the spelling depends on the gender of \"{word}\", which isn't known"
      :unclear_name(name) => "the spelling depends on the word after the article in \"{name}\", so list its dictionary form and gender"
      :other_article(word) => "\"{word}\" has a different article from the name after it"
      :needs_sense(word) => "\"{word}\" has several senses, so name one, as in \"{word}:SENSE\""
      :unknown_sense(tagged) => "the grammar has no trigger \"{tagged}\""
      :bad_template(at) => "the bracket at byte {at} doesn't start a valid slot or [word]; double it to keep it as text"
      :missing_value(name) => "there's no value for the slot \"{name}\""
      :repeated_value(name) => "there are two values for the slot \"{name}\""
    }
  }
}
