// Finds the noun whose gender and number each word has.

import ./words { Word, is_linked }

// Returns a position for each word. An adjective belongs to the noun before it, through any other
// adjectives, or else to the noun after it. Any other word stands for itself, and so does a value
// that may hold its own noun, unless it follows one.
pub fn heads(words: [Word]) -> List<Size> {
  claim result.size == words.size and every head in result { head < words.size }

  var found = List<Size>()
  for at, word in words {
    follows =
      word.kind() is :adjective and is_linked(words, at) and words[found[at - 1]].may_hold_noun()
    found.push(if follows { found[at - 1] } else { at })
  }

  for at in reverse 0..words.size {
    is_alone = words[at].kind() is :adjective and found[at] == at and not words[at].may_hold_noun()
    if is_alone and is_linked(words, at + 1) and words[found[at + 1]].may_hold_noun() {
      found[at] = found[at + 1]
    }
  }

  found
}
