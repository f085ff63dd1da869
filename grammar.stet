// Everything that a user supplies about a language, as Stet values or as JSON.

import json { Json }

pub data Grammar is Json {
  vowels: Text,
  // Groups of letters that count as one, such as "ll". A group that a table doesn't list never
  // changes, which is how Irish "sc" escapes the change to "s".
  units: List<Text> = [],
  capitals: Capitals = Capitals {},
  mutations: List<Mutation>,
  vocabulary: List<Entry> = [],
}

// By default a word's capital moves to its new first letter, as in Nghaerdydd and Hynys.
pub data Capitals is Json {
  prefixes_stay_lowercase: Bool = false,  // As in gCorcaigh and gCORCAIGH.
  prefixes_drop_hyphen: Bool = false,     // Before a capital, as in n-athair but nAthair.
}

// Each key is a letter or a unit. In `prefixes`, "V" is any vowel that has no entry of its own.
pub data Mutation is Json {
  name: Text,
  changes: Map<Text, Text> = Map(),   // What replaces the initial, which may be nothing.
  prefixes: Map<Text, Text> = Map(),  // What goes in front of it.
}

pub type Kind = noun | adjective | other
pub type Gender = masculine | feminine
pub type Number = singular | plural

// A word in its dictionary form, or a name, which may be several words.
pub data Entry {
  word: Text,
  kind: Kind = :noun,
  gender: Gender? = none,
  number: Number = :singular,
  is_unchanging: Bool = false,
  resists: List<Text> = [],  // The mutations that this word doesn't take.
}

pub Entry is Json { is_unchanging as "unchanging" }

// Why a grammar was refused. Most of these would otherwise leave a part of it silently unused.
pub type GrammarError =
  | repeated(Text)
  | not_one_unit(Text)
  | not_letters(Text)
  | not_words(Text)
  | replaces_any_vowel  // This would lose the vowel's accent, so it couldn't be undone.
  | unknown_mutation(Text)

GrammarError is Shown {
  fn text(self) -> Text {
    match self {
      :repeated(name) => "\"{name}\" is listed twice"
      :not_one_unit(initial) => "\"{initial}\" is neither one letter nor one of the units"
      :not_letters(text) => "\"{text}\" has to start with a letter"
      :not_words(text) => "\"{text}\" has to start and end with a letter or a digit"
      :replaces_any_vowel => "\"V\" can take a prefix, but can't be replaced"
      :unknown_mutation(name) => "there's no mutation named \"{name}\""
    }
  }
}
