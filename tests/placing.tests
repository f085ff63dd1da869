// Builds a message from words that are placed in it in different ways.

import mutations { Language }
import random { Rng }
import ./helpers { draw, filled }

// The ways in which a word can get into a message.
pub type Placing = written | bracketed | value | unchanging_value

pub fn Placing.may_mutate(self) -> Bool { self is :bracketed | :value }

// A value can't name a sense, and one that's marked unchanging is never a trigger. So the models
// put such a trigger in the message itself.
pub fn Placing.for_trigger(self, typed: Str) -> Placing {
  match self {
    :written | :unchanging_value => :written
    :bracketed => :bracketed
    :value => if typed.has(':') { :bracketed } else { :value }
  }
}

// A message that's being built, and the values of its slots.
pub type Message { markup: Text = "", values: List<(Text, Text)> = [] }

pub fn Message.new() -> Message { Message {} }

// Text that's written may hold any markup.
pub fn Message.add(edit self, text: Str, placing: Placing = :written) {
  name = "v{@values.size}"
  if placing is :value | :unchanging_value { @values.push((name, text)) }
  @markup.add(match placing {
    :written => "{text}"
    :bracketed => "[{text}]"
    :value => "\{{name}}"
    :unchanging_value => "\{{name}:unchanging}"
  })
}

pub fn Message.fill(self, language: Language) -> Text { language.fill(@markup, @slots()) }

// Returns the reason in place of the text if the message is refused.
pub fn Message.filled(self, language: Language) -> Text { filled(language, @markup, @slots()) }

fn Message.slots(self) -> List<(Str, Str)> {
  from self

  List.filled_by(@values.size, at => (@values[at].0[..], @values[at].1[..]))
}

// Makes a message of these words, each after its gap.
pub fn place_words(words: [Str], placings: [Placing], gaps: [Text]) -> Message {
  var message = Message()
  for at, word in words {
    message.add(gaps[at])
    message.add(word, placings[at])
  }

  message
}

// The text before each of a message's words, if there's one space between each two.
pub fn spaces(count: Size) -> List<Text> {
  List.filled_by(count, at => if at == 0 { "" } else { " " })
}

// The same, with inline tags around most of the spaces.
pub fn draw_gaps(edit rng: Rng, count: Size) -> List<Text> {
  tags = ["", "<b>", "</I>", "<a\thref='i'>", "</em><u>"]
  spaces(count).map(space => draw(edit rng, tags) + space + draw(edit rng, tags))
}

// What follows two words that have merged, given what was between them and what was after them.
pub fn merged_gap(between: Str, after: Str) -> Text {
  if between.has('<') { between + after.replace(" ", "") } else { after }
}

// Fills a message of these words. Returns none if it's refused for want of a gender.
pub fn fill_words(language: Language, words: [Str], placings: [Placing], gaps: [Text]) -> Text? {
  place_words(words, placings, gaps).fill(language) catch :unknown_gender(_) { none }
}
