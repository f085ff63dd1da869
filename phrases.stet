// Decides each word's mutation along a phrase, and spells the result.

import ./errors { Error }
import ./grammar { Gender, Grammar }
import ./reading { Word }
import ./rules { Traits }
import ./tables { Tables }
import ./triggers { Sense, Triggers }
import ./vocabulary

// What became of one word. `mutation` is none unless a mutation changed its spelling.
pub data Decision { gap: Text, word: Text, spelling: Text, mutation: Text? }

pub type Syntax { pub readonly triggers: Triggers, default_gender: Gender? }

pub fn Syntax.new(tables: Tables, grammar: Grammar) -> Syntax {
  Syntax { triggers: Triggers(tables, grammar.triggers), default_gender: grammar.default_gender }
}

pub fn Syntax.decide(self, tables: Tables, words: [Word]) -> List<Decision> {
  var decisions = List<Decision>()
  for at in 0..words.size { decisions.push(@decide_word(tables, words, at)) }
  decisions
}

// A gender that isn't known is only refused if the spelling depends on it.
fn Syntax.decide_word(self, tables: Tables, words: [Word], at: Size) -> Decision {
  word = words[at]
  gender = word.entry?.gender else @default_gender
  first = spell(tables, word, @choose(tables, words, at, gender else :masculine))
  if gender is none
      and spell(tables, word, @choose(tables, words, at, :feminine)).spelling != first.spelling {
    fail Error.unknown_gender(word.text)
  }

  first
}

fn Syntax.choose(self, tables: Tables, words: [Word], at: Size, gender: Gender) -> Text? {
  word = words[at]
  if word.is_particle or at == 0 or not word.is_linked() { return none }
  traits = Traits {
    kind: word.entry?.kind else :noun,
    gender,
    number: word.entry?.number else :singular,
  }

  sense = try @sense_of(words[at - 1])
  (try sense.rules.verdict(tables.alphabet, word.text, traits)).mutation
}

fn Syntax.sense_of(self, word: Word) -> read Sense? {
  from self

  if word.senses.size > 1 { fail Error.needs_sense(word.text) }
  @triggers.sense(try word.senses.first())
}

fn spell(tables: Tables, word: Word, choice: Text?) -> Decision {
  unmutated = Decision { gap: word.gap, word: word.text, spelling: word.text, mutation: none }
  mutation = choice else return unmutated
  spelling = vocabulary.mutate(tables, word.text, word.entry, mutation)
  if spelling == word.text { unmutated } else { Decision { ..unmutated, spelling, mutation } }
}
