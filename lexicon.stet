// Finds the longest listed spelling, of one word or several, that a text starts with.

import ./grammar { GrammarError }
import ./letters

// The first words of a longer spelling are keys too, perhaps with no items, so that a search can
// stop at the first word that leads nowhere.
pub type Lexicon<Item: Owned> { by_key: Map<Text, List<Item>> }

pub fn Lexicon.new() -> Lexicon<Item> { Lexicon { by_key: Map() } }

// The items that are listed under a key, in the order that they were added.
pub spec fn Lexicon.under(self, key: Str) -> [Item] {
  items = @by_key.get(key) else return []
  items
}

pub spec fn Lexicon.all(self, is_wanted: fn(Item) -> Bool) -> Bool {
  every key: Text {
    every item in @under(key) { is_wanted(item) }
  }
}

// Where each of the text's words ends, from an offset on.
spec fn word_ends(text: Str, offset: Int) -> List<Int> {
  decreases text.size - offset

  claim every end in result { offset < end and text.is_boundary(end) }

  if not text.is_boundary(offset) { return [] }
  word = letters.next_word(text, offset) else return []
  [word.end] + word_ends(text, word.end)
}

// Whether a search through this spelling gets to its end, with a key for each word on the way.
pub spec fn Lexicon.reaches(self, spelling: Str) -> Bool {
  ends = word_ends(spelling, 0)
  ends.has(spelling.size) and every end in ends { @by_key.has(letters.key(spelling[..end])) }
}

pub fn Lexicon.add(edit self, spelling: Str, take item: Item) {
  spec own = letters.key(spelling)

  claim if succeeds { identical(@under(own), (old self).under(own) + [item]) }
  claim every key: Text { key == own or identical(@under(key), (old self).under(key)) }
  claim if succeeds { @reaches(spelling) }
  claim every other: Text {
    if (old self).reaches(other) { @reaches(other) }
  }

  if letters.first_word(spelling).is_empty() { fail GrammarError.not_words(spelling) }
  var end = 0
  while end < spelling.size {
    decreases spelling.size - end
    invariant every key: Text { identical(@under(key), (old self).under(key)) }
    invariant every key, _ in old @by_key { @by_key.has(key) }
    invariant spelling.is_boundary(end) and (end == 0 or word_ends(spelling, 0).has(end))
    invariant every each in word_ends(spelling, end) { word_ends(spelling, 0).has(each) }
    invariant every each in word_ends(spelling, 0) {
      word_ends(spelling, end).has(each) or @by_key.has(letters.key(spelling[..each]))
    }

    word = letters.next_word(spelling, end) else fail GrammarError.not_words(spelling)
    end = word.end
    _ = @by_key.get_or_insert(letters.key(spelling[..end]), [])
  }

  @by_key.get_or_insert(letters.key(spelling), []).push(item)
}

pub fn Lexicon.get(self, spelling: Str) -> [Item] {
  from self

  claim identical(result, @under(letters.key(spelling)))

  items = @by_key.get(letters.key(spelling)) else return []
  items
}

// Returns the size of the longest spelling, which is 0 if there's none.
pub fn Lexicon.longest_match(self, text: Str) -> Size {
  claim text.is_boundary(result)
  claim if @reaches(text) and @under(letters.key(text)).size > 0 { result == text.size }

  var end = 0, longest = 0
  while letters.next_word(text, end) is some(word) {
    decreases text.size - end
    invariant every each in word_ends(text, end) { word_ends(text, 0).has(each) }
    invariant if @reaches(text) and @under(letters.key(text)).size > 0 {
      longest == text.size == end or word_ends(text, end).has(text.size)
    }

    end = word.end
    items = @by_key.get(letters.key(text[..end])) else break
    if not items.is_empty() { longest = end }
  }

  longest
}
