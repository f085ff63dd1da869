// The words that a language knows, with their genders and exceptions.

import unicode
import ./grammar { Entry, GrammarError }
import ./letters
import ./lexicon { Lexicon }
import ./signs { Lettering }
import ./tables { Tables }

pub type Vocabulary {
  entries: Lexicon<Entry>,
  most_chars: Size,  // In any one entry, however its accents are encoded.
}

// An entry, and the size of its spelling in the text where it was found.
pub data Match {
  entry: Entry,
  size: Size,
  lacks_capitals: Bool = false,  // The entry has a capital, and that spelling has none.
}

pub fn Vocabulary.new(tables: Tables, words: [Entry]) -> Vocabulary {
  // Each entry is found by its own spelling, and nothing else is ever found.
  claim if succeeds {
    every entry in words {
      if result.get(entry.word) returns found { found == entry }
    }
  }

  claim if succeeds {
    every entry in words {
      if result.find(entry.word) returns found { found?.entry == entry }
    }
  }

  claim if succeeds {
    every text: Text {
      if result.get(text) is some(entry) {
        words.has(entry) and letters.key(entry.word) == letters.key(text)
      }
    }
  }

  var entries = Lexicon<Entry>.new()
  for at, entry in words {
    invariant every done in words[..at] {
      entries.reaches(done.word) and entries.under(letters.key(done.word)).has(done)
    }

    invariant every key: Text {
      every a in entries.under(key) {
        every b in entries.under(key) { a == b or not has_same_case(a.word, b.word) }
      }
    }

    if entries.get(entry.word).any(other => has_same_case(other.word, entry.word)) {
      fail GrammarError.repeated(entry.word)
    }

    for mutation in entry.resists { tables.check_name(mutation) }
    entries.add(entry.word, entry)
  }

  Vocabulary {
    entries,
    most_chars: words.map(entry => unicode.nfd(entry.word).char_count()).max() else 0,
  }
}

fn has_same_case(a: Str, b: Str) -> Bool { letters.is_capitalized(a) == letters.is_capitalized(b) }

// Finds the longest entry that the text starts with. A name that lacks its capitals gives way to a
// common word, so tŷ mawr is a big house even if Tŷ Mawr is listed.
pub fn Vocabulary.find(self, text: Str) -> Match? {
  // Whatever spelling `get` takes for an entry finds it, such as DEWI SANT, unless it gives way.
  claim if @entries.reaches(text) and @get(text) is some(entry) and not @gives_way(entry, text) {
    result?.entry == entry
  }

  size = @entries.longest_match(text)
  entry = try @get(text[..size])
  lacks_capitals = letters.has_capital(entry.word) and not letters.has_capital(text[..size])
  if lacks_capitals {
    first = letters.first_word(text)
    if @get(first) is some(common) and not letters.has_capital(common.word) {
      return Match { entry: common, size: first.size }
    }
  }

  Match { entry, size, lacks_capitals }
}

// Returns enough of the text's start to hold any entry. Spaces don't count, since a lookup ignores
// how many there are.
pub fn Vocabulary.within_reach(self, text: Str) -> Str {
  from text

  var rest = text
  for _ in 0..@most_chars {
    rest = unicode.split_prefix_where(rest, c => c.is_space()).1
    if rest.next_char() is none { break }
  }

  text.first_bytes(text.size - rest.size)
}

// Whether the text is a name that's written with no capitals, and starts with a common word.
spec fn Vocabulary.gives_way(self, entry: Entry, text: Str) -> Bool {
  letters.has_capital(entry.word)
    and not letters.has_capital(text)
    and @get(letters.first_word(text)) is some(common)
    and not letters.has_capital(common.word)
}

// Whether all of the spelling stands for this word's entry.
pub fn Vocabulary.is_spelling_of(self, word: Str, spelling: Str) -> Bool {
  @get(spelling)?.word == word and @find(spelling)?.entry.word == word
}

// Case only matters where it tells two entries apart, as with the name Gwyn and the adjective gwyn.
pub fn Vocabulary.get(self, spelling: Str) -> Entry? {
  spec listed = @entries.under(letters.key(spelling))

  claim (result is none) == listed.is_empty()
  claim if result is some(entry) {
    listed.has(entry) and every other in listed {
      has_same_case(entry.word, spelling) or not has_same_case(other.word, spelling)
    }
  }

  found = @entries.get(spelling)
  found.first_where(each => has_same_case(each.word, spelling)) else found.first()
}

// Applies a mutation to whichever word the text starts with. A word by itself is in no sign.
pub fn Vocabulary.mutate(self, tables: Tables, text: Str, mutation: Str) -> Text {
  require tables.has(mutation)

  mutate(tables, text, @find(text)?.entry, mutation, :ordinary)
}

// Applies a mutation unless the word's entry makes it an exception.
pub fn mutate(
  tables: Tables,
  text: Str,
  entry: Entry?,
  mutation: Str,
  lettering: Lettering,
) -> Text {
  require tables.has(mutation)

  claim if is_exempt(entry, mutation) {
    result == text
  } else {
    result == tables.apply(text, mutation, lettering)
  }

  if entry is some(known) and (known.is_unchanging or known.resists.has(mutation)) { return text }
  tables.apply(text, mutation, lettering)
}

pub spec fn is_exempt(entry: Entry?, mutation: Str) -> Bool {
  entry is some(known) and (known.is_unchanging or known.resists.has(mutation))
}
