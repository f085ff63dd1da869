import mutations { Entry, Grammar, Language }
import ../samples

pub fn welsh() -> Language { Language(samples.welsh()) }
pub fn irish() -> Language { Language(samples.irish()) }

pub fn welsh_with(entries: [Entry]) -> Language {
  var grammar = samples.welsh()
  grammar.vocabulary.extend(entries)
  Language(grammar)
}

// Mutates each word of a list that's separated by spaces.
pub fn mutate_each(language: Language, words: Str, mutation: Str) -> Text {
  words.words().map(word => language.mutate(word, mutation)).join(" ")
}

// Returns none if the phrase is refused.
pub fn spelled(language: Language, text: Str) -> Text? {
  language.phrase(text) catch _ { none }
}

// Returns the grammar's triggers, as a phrase would name them.
pub fn typed_triggers(grammar: Grammar) -> List<Text> {
  grammar.triggers.map(each => each.word + (each.sense.map(name => ":{name}") else ""))
}

// Returns the reason in place of the text if the message is refused.
pub fn filled(language: Language, message: Str, values: [(Str, Str)]) -> Text {
  language.fill(message, values) catch error { "refused: {error}" }
}
