// Fits words to their neighbors before their mutations are chosen: a name is divided after its
// article, listed pairs of triggers contract, and then a doubled article is dropped.

import ./contractions
import ./lookups { Lookups }
import ./names
import ./words { Word, has_senses_of, keeps_words }

// Whether the fitted words come from the given ones by those steps, and nothing is lost.
pub spec fn is_fitting_of(lookups: Lookups, fitted: [Word], words: [Word], ending: Str) -> Bool {
  opaque

  keeps_words(fitted, words) and any steps: Steps { steps.lead(lookups, words, fitted, ending) }
}

data Steps { divided: List<Word>, contracted: List<Word> }

spec fn Steps.lead(self, lookups: Lookups, words: [Word], fitted: [Word], ending: Str) -> Bool {
  opaque

  names.is_dividing_of(lookups, @divided, words, ending)
    and contractions.is_contracting_of(lookups, @contracted, @divided, ending)
    and names.is_dropping_of(lookups.triggers, fitted, @contracted)
}

// Most texts have nothing to fit, and aren't copied. `ending` is the text after the last word.
pub fn fit(lookups: Lookups, take words: List<Word>, ending: Str) -> List<Word> {
  proved require lookups.triggers.suits(lookups.tables) and has_senses_of(lookups.triggers, words)

  claim if succeeds {
    has_senses_of(lookups.triggers, result) and keeps_words(result, old words)
  }

  claim if succeeds { is_fitting_of(lookups, result, old words, ending) }

  // A message's own words are left as they are.
  claim if succeeds and every word in old words { word.origin is not :dictionary_form } {
    result == old words
  }

  has_name = words.any(word => names.is_name(lookups, word))
  if has_name { words = names.divide(lookups, words, ending) }
  spec divided = words
  if contractions.has_pair(lookups.triggers, words) {
    words = contractions.contract(lookups, words, ending)
  }

  spec contracted = words
  if has_name { words = names.drop_doubled_articles(lookups.triggers, words) }
  prove Steps { divided, contracted }.lead(lookups, old words, words, ending)
  words
}
