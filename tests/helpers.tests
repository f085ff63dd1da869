import mutations { Contraction, Entry, Grammar, Language, Trigger }
import random { Rng }
import ../samples

// Lets a test run on either sample, by `each(Sample.all)` or as a drawn parameter.
pub type Sample = welsh | irish

pub fn Sample.grammar(self) -> Grammar {
  match self {
    :welsh => samples.welsh()
    :irish => samples.irish()
  }
}

pub fn welsh() -> Language { Language(samples.welsh()) }

pub fn irish() -> Language { Language(samples.irish()) }

pub fn welsh_with(
  entries: [Entry] = [],
  triggers: [Trigger] = [],
  contractions: [Contraction] = [],
) -> Language {
  extended(samples.welsh(), entries, triggers, contractions)
}

pub fn irish_with(
  entries: [Entry] = [],
  triggers: [Trigger] = [],
  contractions: [Contraction] = [],
) -> Language {
  extended(samples.irish(), entries, triggers, contractions)
}

fn extended(
  take grammar: Grammar,
  entries: [Entry],
  triggers: [Trigger],
  contractions: [Contraction],
) -> Language {
  grammar.vocabulary.extend(entries)
  grammar.triggers.extend(triggers)
  grammar.contractions.extend(contractions)
  Language(grammar)
}

// Fills a message whose only slot is named x.
pub fn fill_x(language: Language, message: Str, value: Str) -> Text {
  language.fill(message, [("x", value)])
}

// Mutates each word of a list that's separated by spaces.
pub fn mutate_each(language: Language, words: Str, mutation: Str) -> Text {
  words.words().map(word => language.mutate(word, mutation)).join(" ")
}

// Returns none if the phrase is refused.
pub fn spelled(language: Language, text: Str) -> Text? {
  language.phrase(text) catch _ { none }
}

// Returns the grammar's triggers, as a phrase would name them.
pub fn typed_triggers(grammar: Grammar) -> List<Text> {
  grammar.triggers.map(each => each.word + (each.sense.map(name => ":{name}") else ""))
}

// Returns the reason in place of the text if the message is refused.
pub fn filled(language: Language, message: Str, values: [(Str, Str)]) -> Text {
  language.fill(message, values) catch error { "refused: {error}" }
}

pub fn draw<T: Copy>(edit rng: Rng, choices: [T]) -> T { choices[rng.below(choices.size)] }

// Draws a Welsh value. It may be a trigger, or the end of a divided name, and may end in anything
// or be empty.
pub fn draw_value(edit rng: Rng) -> Text {
  ends = ["", "", " ", "!", ")", ".", " 🌸", "'", "’", "-", "\n", "\n\n", "@", ":"]
  draw(edit rng, ["", "", "Mari", "Sant", "i", "ac", "yr", "cath", "3", "Y Bala", "a@b.c"])
    + draw(edit rng, ends)
    + draw(edit rng, ends)
}
