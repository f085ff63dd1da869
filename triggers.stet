// The words that mutate the word after them.

import ./errors { Error }
import ./grammar { GrammarError, Rule, Trigger }
import ./letters
import ./lexicon { Lexicon }
import ./rules { Rules }
import ./tables { Tables }

// One meaning of a trigger word, such as "his" for Welsh ei.
pub type Sense { name: Text?, pub readonly rules: Rules }

pub type Triggers { senses: List<Sense>, by_spelling: Lexicon<Size> }

pub fn Triggers.new(tables: Tables, supplied: [Trigger]) -> Triggers {
  var triggers = Triggers { senses: [], by_spelling: Lexicon.new() }
  for trigger in supplied {
    if triggers.find(trigger.word)
        .any(id => triggers.sense(id).name == trigger.sense.map(letters.key)) {
      fail GrammarError.repeated(trigger.word)
    }

    triggers.by_spelling.add(trigger.word, triggers.senses.size)
    triggers.senses.push(Sense(tables, trigger))
  }

  triggers
}

fn Sense.new(tables: Tables, trigger: Trigger) -> Sense {
  if trigger.sense is some(name) and not letters.is_one_word(name) {
    fail GrammarError.not_one_word(name)
  }

  var rules = copy trigger.rules
  if trigger.mutation is some(mutation) { rules.push(Rule { mutation }) }
  Sense { name: trigger.sense.map(letters.key), rules: Rules(tables, rules) }
}

pub fn Triggers.sense(self, id: Size) -> read Sense { @senses[id] }

pub fn Triggers.longest_match(self, text: Str) -> Size { @by_spelling.longest_match(text) }

// Returns the id of each sense that this spelling has.
pub fn Triggers.find(self, spelling: Str) -> List<Size> { @by_spelling.get(spelling) }

pub fn Triggers.has_named_sense(self, ids: [Size]) -> Bool {
  ids.any(id => @sense(id).name is not none)
}

// Narrows a word's senses to the one that's named. With no name that's the unnamed one, and if it
// has none they all remain.
pub fn Triggers.narrow(self, word: Str, ids: [Size], name: Str?) -> List<Size> {
  key = name.map(letters.key)
  matching = ids.filter(id => @sense(id).name == key)
  if not matching.is_empty() { return matching }
  if name is some(unknown) { fail Error.unknown_sense("{word}:{unknown}") }
  ids
}
