// Builds messages for the models of Welsh and Irish.

import mutations { Language }
import random { Rng }

// The ways in which a word can get into a message.
pub type Placing = written | bracketed | value | unchanging_value

pub fn Placing.may_mutate(self) -> Bool { self is :bracketed | :value }

// A value can't name a sense, and one that's marked unchanging is never a trigger. So the models
// put such a trigger in the message itself.
pub fn Placing.for_trigger(self, typed: Str) -> Placing {
  match self {
    :written | :unchanging_value => :written
    :bracketed => :bracketed
    :value => if typed.has(':') { :bracketed } else { :value }
  }
}

// How a message writes the text, if any slot that it needs has this name.
pub fn Placing.markup(self, text: Str, name: Str) -> Text {
  match self {
    :written => text
    :bracketed => "[{text}]"
    :value => "\{{name}}"
    :unchanging_value => "\{{name}:unchanging}"
  }
}

// The text before each of a message's words, if there's one space between each two.
pub fn spaces(count: Size) -> List<Text> {
  List.filled_by(count, at => if at == 0 { "" } else { " " })
}

// The same, with inline tags around most of the spaces.
pub fn draw_gaps(edit rng: Rng, count: Size) -> List<Text> {
  tags = ["", "<b>", "</I>", "<a\thref='i'>", "</em><u>"]
  spaces(count).map(space => tags[rng.below(tags.size)] + space + tags[rng.below(tags.size)])
}

// What follows two words that have merged, given what was between them and what was after them.
pub fn merged_gap(between: Str, after: Str) -> Text {
  if between.has('<') { between + after.replace(" ", "") } else { after }
}

// Fills a message of these words. Returns none if it's refused for want of a gender.
pub fn fill_words(language: Language, words: [Str], placings: [Placing], gaps: [Text]) -> Text? {
  names = List.filled_by(words.size, at => "v{at}")
  parts = List.filled_by(words.size, at => gaps[at] + placings[at].markup(words[at], names[at]))
  var values = List<(Str, Str)>()
  for at, word in words { values.push((names[at], word)) }
  language.fill(parts.join(""), values) catch :unknown_gender(_) { none }
}
