// Everything that a user supplies about a language, as Stet values or as JSON.

import json { Json }

pub data Grammar is Json {
  vowels: Text,
  // Groups of letters that count as one, such as "ll". A group that a table doesn't list never
  // changes, which is how Irish "sc" escapes the change to "s".
  units: List<Text> = [],
  capitals: Capitals = Capitals {},
  mutations: List<Mutation>,
  vocabulary: List<Entry> = [],
  triggers: List<Trigger> = [],
  contractions: List<Contraction> = [],
  // For each adjective that follows a noun. A rule's gender and number are the noun's.
  adjectives: List<Rule> = [],
  // Stands in for a gender that the vocabulary doesn't give. Without it, such a word is refused
  // wherever its gender matters.
  default_gender: Gender? = none,
}

// By default a word's capital moves to its new first letter, as in Nghaerdydd and Hynys.
pub data Capitals is Json {
  prefixes_stay_lowercase: Bool = false,  // As in gCorcaigh and gCORCAIGH.
  prefixes_drop_hyphen: Bool = false,     // Before a capital, as in n-athair but nAthair.
}

// Each key is a letter or a unit. In `prefixes`, "V" is any vowel that has no entry of its own.
pub data Mutation is Json {
  name: Text,
  changes: Map<Text, Text> = Map(),   // What replaces the initial, which may be nothing.
  prefixes: Map<Text, Text> = Map(),  // What goes in front of it.
}

pub type Kind = noun | adjective | other
pub type Gender = masculine | feminine
pub type Number = singular | plural

// A word in its dictionary form, or a name, which may be several words.
pub data Entry {
  word: Text,
  kind: Kind = :noun,
  gender: Gender? = none,
  number: Number = :singular,
  is_unchanging: Bool = false,
  resists: List<Text> = [],  // The mutations that this word doesn't take.
}

pub Entry is Json { is_unchanging as "unchanging" }

// A word, or a run of words, that affects the next one.
pub data Trigger {
  word: Text,
  sense: Text? = none,  // Tells apart triggers that are spelled alike. A phrase says "ei:her".
  rules: List<Rule> = [],  // The first that fits the next word decides.
  mutation: Text? = none,  // For a word that fits none of the rules.
  variants: List<Variant> = [],  // The first that fits replaces the trigger's own spelling.
  is_article: Bool = false,  // A name may start with it, as Y Bala does.
}

pub Trigger is Json { is_article as "article" }

// Another spelling of a trigger. Its starts and words are matched as a rule's are, but against the
// next word after that has been mutated. An apostrophe joins it to the word on that side.
pub data Variant is Json {
  spelling: Text,
  starts: List<Text> = [],
  words: List<Text> = [],
  only_after_vowel: Bool = false,  // The word before has to end in one, on the same line.
  // Triggers that it can't follow on a line, named as in a contraction.
  not_after: List<Text> = [],
}

// Two triggers that merge into a third, as i and an do into sa. Each is named by its own spelling,
// with a sense if it needs one, as in "ei:his".
pub data Contraction is Json { first: Text, second: Text, gives: Text }

// A rule fits a word that has the kind, gender and number that it gives. If it lists starts or
// words, the word also has to match one of those.
pub data Rule is Json {
  kind: Kind? = none,
  gender: Gender? = none,
  number: Number? = none,
  starts: List<Text> = [],  // Each is one or more units, with "V" for any vowel, as in "fhV".
  words: List<Text> = [],
  mutation: Text? = none,  // None makes the word an exception to the rules that follow.
}

// Why a grammar was refused. Most of these would otherwise leave a part of it silently unused.
pub type GrammarError =
  | repeated(Text)
  | not_one_unit(Text)
  | not_letters(Text)
  | not_one_word(Text)
  | not_words(Text)
  | replaces_any_vowel  // This would lose the vowel's accent, so it couldn't be undone.
  | unknown_mutation(Text)
  | unknown_trigger(Text)

GrammarError is Shown {
  fn text(self) -> Text {
    match self {
      :repeated(name) => "\"{name}\" is listed twice"
      :not_one_unit(initial) => "\"{initial}\" is neither one letter nor one of the units"
      :not_letters(text) => "\"{text}\" has to start with a letter"
      :not_one_word(text) => "\"{text}\" has to be a single word"
      :not_words(text) => "\"{text}\" has to start and end with a letter or a digit"
      :replaces_any_vowel => "\"V\" can take a prefix, but can't be replaced"
      :unknown_mutation(name) => "there's no mutation named \"{name}\""
      :unknown_trigger(name) => "\"{name}\" has to be a trigger, with its sense if it has several"
    }
  }
}
