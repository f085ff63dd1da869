// Follows a value that's marked unchanging from its slot to the result, with inline tags or
// without.
//
// 1. Reading puts the value into one piece of a word's `Kept`. That's `holds_marked_values`.
// 2. Fitting hands each `Kept` on to a fitted word. That's `words.keeps_words`.
// 3. No decision alters a word's kept end, and no cut divides a piece. That's `has_kept_pieces`.
//
// `marked_values_are_kept` puts the three together, and gives the promise, `has_marked_values`.

import ./joining { is_joining_of }
import ./letters
import ./lookups { Lookups }
import ./parts { Part }
import ./passages { Passage }
import ./words { Word, is_in_one, keeps_words }

// Whether each value that's marked unchanging is in one of the texts, as it was given.
pub spec fn has_marked_values(texts: [Text], parts: [Part]) -> Bool {
  every part in parts {
    if part is :value(value, true) { is_in_one(texts, letters.trim_to_words(value)) }
  }
}

// Whether each such value that has any words lies in one piece of a word's kept end.
pub spec fn holds_marked_values(words: [Word], parts: [Part]) -> Bool {
  every part in parts {
    if part is :value(value, true) and part.is_value_of_words() {
      any word in words { holds(word, letters.trim_to_words(value)) }
    }
  }
}

spec fn holds(word: Word, value: [u8]) -> Bool {
  word.role is not :article and has_kept_end(word) and is_in_one(word.kept.pieces, value)
}

spec fn has_kept_end(word: Word) -> Bool {
  not word.kept.text.is_empty() and word.text.ends_with(word.kept.text)
}

// Whether each piece of each word's kept end is whole in one of the texts.
pub spec fn has_kept_pieces(texts: [Text], words: [Word]) -> Bool {
  every word in words {
    if has_kept_end(word) {
      every piece in word.kept.pieces { is_in_one(texts, piece) }
    }
  }
}

// The first step, whether a value is read alone or joined into a divided entry.
pub proof fn reading_holds_marked_values(
  lookups: Lookups,
  given: [Part],
  joined: [Part],
  passage: Passage,
) {
  require is_joining_of(joined, given), passage.is_reading_of(lookups, joined)

  claim holds_marked_values(passage.words, given)
}

pub proof fn marked_values_are_kept(parts: [Part], words: [Word], fitted: [Word], texts: [Text]) {
  require holds_marked_values(words, parts)
  require keeps_words(fitted, words)
  require has_kept_pieces(texts, fitted), texts.size > 0

  claim has_marked_values(texts, parts)

  // Each value is still in a word once they are fitted, and so is whole in a text.
  prove holds_marked_values(fitted, parts)

  // A value with no words is in any text.
  prove texts[0].bytes.contains([])
}
