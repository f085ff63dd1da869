// Chooses a mutation for a word, by the first rule that fits it.

import ./alphabet { Alphabet, Sound }
import ./grammar { Gender, GrammarError, Kind, Number, Rule }
import ./letters
import ./tables { Tables }

// Picks out words by their first sounds or by name. With neither, it accepts every word.
pub type Filter { starts: List<List<Sound>>, words: Set<Text> }

pub fn Filter.new(alphabet: Alphabet, starts: [Text], words: [Text]) -> Filter {
  for start in starts {
    if not letters.starts_with(start, letters.is_word_char) { fail GrammarError.not_letters(start) }
  }

  for word in words {
    if not letters.is_one_word(word) { fail GrammarError.not_one_word(word) }
  }

  Filter {
    starts: starts.map(start => alphabet.sounds(start)),
    words: Set.of(words.map(word => letters.key(word))),
  }
}

pub fn Filter.accepts(self, alphabet: Alphabet, text: Str) -> Bool {
  (@starts.is_empty() and @words.is_empty())
    or @starts.any(start => alphabet.starts_with(text, start))
    or @words.has(letters.key(letters.first_word(text)))
}

pub data Traits { kind: Kind, gender: Gender, number: Number }

type Checked { rule: Rule, filter: Filter }
pub type Rules { in_order: List<Checked> }

// Whether there's a table for each mutation that the rules name.
pub spec fn Rules.suits(self, tables: Tables) -> Bool {
  every each in @in_order {
    if each.rule.mutation is some(name) { tables.has(name) }
  }
}

pub fn Rules.new(tables: Tables, rules: [Rule]) -> Rules {
  claim if succeeds { result.suits(tables) }

  var in_order = List<Checked>()
  for rule in rules {
    if rule.mutation is some(name) { tables.check_name(name) }
    in_order.push(Checked { rule, filter: Filter(tables.alphabet, rule.starts, rule.words) })
  }

  Rules { in_order }
}

// A rule that names no mutation makes an exception, which isn't the same as no rule fitting.
pub data Verdict { mutation: Text? }

pub fn Rules.verdict(self, alphabet: Alphabet, text: Str, traits: Traits) -> Verdict? {
  first = try @in_order.first_where(each => {
    fits(each.rule, traits) and each.filter.accepts(alphabet, text)
  })

  Verdict { mutation: first.rule.mutation }
}

fn fits(rule: Rule, traits: Traits) -> Bool {
  (rule.kind is none or rule.kind == traits.kind)
    and (rule.gender is none or rule.gender == traits.gender)
    and (rule.number is none or rule.number == traits.number)
}
