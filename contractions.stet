// Merges each pair of triggers that the grammar lists into the trigger that it gives.

import ./errors { Error }
import ./letters
import ./lookups { Lookups }
import ./triggers { Triggers }
import ./verbatim
import ./words { Word, given_text, has_senses_of, is_beside, is_linked, keeps_words }

// Whether each word is one of the given ones, or is the contraction that's listed for two of them.
pub spec fn is_contracting_of(
  lookups: Lookups,
  contracted: [Word],
  words: [Word],
  ending: Str,
) -> Bool {
  every word in contracted {
    words.has(word) or any at in 0..words.size - 1 {
      is_contraction(lookups.triggers, word, words, at)
        and not verbatim.is_found(lookups.tables.alphabet, words, ending, at)
        and not verbatim.is_found(lookups.tables.alphabet, words, ending, at + 1)
    }
  }
}

spec fn is_contraction(triggers: Triggers, word: Word, words: [Word], at: Int) -> Bool {
  if not 0 <= at < words.size - 1 { return false }
  (first, second) = (words[at], words[at + 1])
  first.senses is [one]
    and second.senses is [other]
    and word.senses is [id]
    and triggers.contraction(one, other) == id
    and triggers.can_spell(id, word.text)
    and word.as_given().bytes == first.as_given().bytes + second.gap.bytes + second.as_given().bytes
    and word.origin == first.origin
    and word.role is :contraction
    and (first.origin is :dictionary_form or second.origin is :dictionary_form)
    and not first.has_unchanging_text()
    and not second.has_unchanging_text()
    and is_beside(words, at + 1)
    and is_linked(words, at + 2)
}

// Where pairs overlap the earlier wins. `ending` is the text after the last word.
pub fn contract(lookups: Lookups, words: [Word], ending: Str) -> List<Word> {
  proved require has_senses_of(lookups.triggers, words)

  claim if succeeds {
    has_senses_of(lookups.triggers, result) and keeps_words(result, words)
  }

  claim if succeeds { is_contracting_of(lookups, result, words, ending) }

  is_verbatim = verbatim.find(lookups.tables.alphabet, words, ending)
  var contracted = List<Word>(), at = 0
  while at < words.size {
    decreases words.size - at
    invariant 0 <= at <= words.size and has_senses_of(lookups.triggers, contracted)
    invariant keeps_words(contracted, words[..at])
    invariant is_contracting_of(lookups, contracted, words, ending)

    if may_contract(lookups.triggers, words, at)
        and not is_verbatim[at]
        and not is_verbatim[at + 1]
        and merge(lookups, words[at], words[at + 1]) is some(merged) {
      contracted.push(merged)
      at += 2
    } else {
      contracted.push(words[at])
      at += 1
    }
  }

  contracted
}

pub fn has_pair(triggers: Triggers, words: [Word]) -> Bool {
  claim if result {
    any word in words { word.origin is :dictionary_form }
  }

  for at in 0..words.size {
    if may_contract(triggers, words, at) { return true }
  }

  false
}

// Whether this word and the next are a listed pair, in any of their senses, and are placed so that
// they contract.
fn may_contract(triggers: Triggers, words: [Word], at: Size) -> Bool {
  if at + 2 >= words.size { return false }
  (first, second) = (words[at], words[at + 1])
  first.senses.any(one => second.senses.any(other => triggers.contraction(one, other) is not none))
    and is_beside(words, at + 1)
    and is_linked(words, at + 2)
    and (first.origin is :dictionary_form or second.origin is :dictionary_form)
    and can_be_replaced(first)
    and can_be_replaced(second)
}

// A word that starts with an apostrophe is already joined to the one before, as 'r is.
fn can_be_replaced(word: Word) -> Bool {
  not word.has_unchanging_text()
    and word.origin is not :written_mutated
    and not letters.starts_with_apostrophe(word.text)
}

fn merge(lookups: Lookups, first: Word, second: Word) -> Word? {
  [one] = first.senses else fail Error.needs_sense(first.text)
  [other] = second.senses else fail Error.needs_sense(second.text)
  id = try lookups.triggers.contraction(one, other)
  text = first.lettering.contraction_casing(first.text).apply(lookups.triggers.sense(id).word)
  given = first.as_given() + second.gap + second.as_given()
  lookups.make_trigger(first, text, given, senses: [id], role: :contraction)
}
