// Fits words to their neighbors before their mutations are chosen: a name is divided after its
// article, listed pairs of triggers contract, and then a doubled article is dropped.

import ./contractions
import ./names { Names }
import ./words { Word, has_senses_of, keeps_words }

// Whether the fitted words come from the given ones by those steps, and nothing is lost.
pub spec fn is_fitting_of(finder: Names, fitted: [Word], words: [Word], ending: Str) -> Bool {
  opaque

  keeps_words(fitted, words) and any steps: Steps { steps.lead(finder, words, fitted, ending) }
}

data Steps { divided: List<Word>, contracted: List<Word> }

spec fn Steps.lead(self, finder: Names, words: [Word], fitted: [Word], ending: Str) -> Bool {
  opaque

  finder.is_dividing_of(@divided, words, ending)
    and contractions.is_contracting_of(
      finder.tables.alphabet, finder.triggers, @contracted, @divided, ending,
    )
    and names.is_dropping_of(finder.triggers, fitted, @contracted)
}

// Most texts have nothing to fit, and aren't copied. `ending` is the text after the last word.
pub fn fit(finder: Names, take words: List<Word>, ending: Str) -> List<Word> {
  proved require finder.triggers.suits(finder.tables) and has_senses_of(finder.triggers, words)

  claim if succeeds {
    has_senses_of(finder.triggers, result) and keeps_words(result, old words)
  }

  claim if succeeds { is_fitting_of(finder, result, old words, ending) }

  // A message's own words are left as they are.
  claim if succeeds and every word in old words { word.origin is not :dictionary_form } {
    result == old words
  }

  has_name = words.any(word => finder.is_name(word))
  if has_name { words = finder.divide(words, ending) }
  spec divided = words
  if contractions.has_pair(finder.triggers, words) {
    words = contractions.contract(
      finder.tables.alphabet, finder.vocabulary, finder.triggers, words, ending,
    )
  }

  spec contracted = words
  if has_name { words = names.drop_doubled_articles(finder.triggers, words) }
  prove Steps { divided, contracted }.lead(finder, old words, words, ending)
  words
}
