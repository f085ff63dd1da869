// What each of the reader's steps does, and how a value that's marked unchanging survives.

part of reading

spec fn Reader.passage(self) -> Passage { Passage { words: @words, ending: @gap } }

spec fn Reader.source(self) -> [u8] { source_of(@words) + @gap.bytes }

// Whether this reader is the earlier one, with just this part's text and words added.
spec fn Reader.continues(self, earlier: Reader, added: [u8], part: Part) -> Bool {
  identical(@lookups, earlier.lookups)
    and @source() == earlier.source() + added
    and earlier.words.is_prefix_of(@words)
    and every at in earlier.words.size..@words.size {
      lies_between(@words, at, earlier.source().size, @source().size)
        and is_read_as(@lookups, @words[at], part)
    }
}

// Whether this reader is the earlier one, with one word added that was read from this text.
spec fn Reader.has_added(self, earlier: Reader, text: [u8], origin: Origin) -> Bool {
  identical(@lookups, earlier.lookups)
    and @words.last() is some(word)
    and @words == earlier.words + [word]
    and @gap == ""
    and word.gap == earlier.gap
    and word.role is :as_read
    and word.given is none
    and word.source() == earlier.gap.bytes + text
    and (word.origin is :dictionary_form) == (origin is :dictionary_form)
    and is_looked_up(@lookups, word)
}

pub proof fn fixed_text_is_kept(fitted: [Word], words: [Word], text: Str) {
  require keeps_words(fitted, words), every word in words { word.role is :as_read }
  require has_fixed_texts(text, fitted)

  claim has_fixed_texts(text, words)
}

pub spec fn has_fixed_texts(text: Str, words: [Word]) -> Bool {
  every word in words {
    if word.is_unchanging() { text.contains(word.text) }
  }
    and every word in words {
      if word.text.ends_with(word.kept.text) { text.contains(word.kept.text) }
    }
}

pub proof fn marked_words_are_kept(lookups: Lookups, passage: Passage, parts: [Part], text: Str) {
  require passage.is_reading_of(lookups, parts), has_fixed_texts(text, passage.words)

  claim keeps_marked_values(text, parts)

  prove every part in parts {
    if part is :value(value, true) and not letters.trim_to_words(value).is_empty() {
      any word in passage.words {
        word.is_unchanging() and word.text == letters.trim_to_words(value)
      }
    }
  }

  prove every part in parts {
    if part is :joined(joined) and joined.has_value {
      any word in passage.words {
        word.kept == joined.kept and word.text.ends_with(word.kept.text)
      }
    }
  }
}

pub proof fn marked_values_are_kept(parts: [Part], given: [Part], text: Str) {
  require is_joining_of(parts, given), keeps_marked_values(text, parts)

  claim every each in given {
    if each is :value(value, true) { text.contains(letters.trim_to_words(value)) }
  }

  prove every part in parts {
    every each in given {
      if each is :value(value, true) and part.holds(each) {
        text.contains(letters.trim_to_words(value))
      }
    }
  }
}

pub proof fn signs_change_no_reading(
  lookups: Lookups,
  before: Passage,
  after: Passage,
  parts: [Part],
) {
  require before.is_reading_of(lookups, parts), after.is_marking_of(before)

  claim after.is_reading_of(lookups, parts)

  prove every at in 0..=before.words.size {
    source_of(after.words[..at]) == source_of(before.words[..at])
  }

  prove source_of(after.words) == source_of(before.words)
  prove every at, word in before.words {
    every part in parts {
      if is_read_as(lookups, word, part) { is_read_as(lookups, after.words[at], part) }
    }
  }
}

// Whether each value that's marked unchanging is in one of the texts, as it was given.
pub spec fn has_marked_values(texts: [Text], parts: [Part]) -> Bool {
  every part in parts {
    if part is :value(value, true) { is_in_one(texts, letters.trim_to_words(value)) }
  }
}

pub spec fn has_kept_pieces(texts: [Text], words: [Word]) -> Bool {
  every word in words {
    if word.text.ends_with(word.kept.text) and not word.kept.text.is_empty() {
      every piece in word.kept.pieces { is_in_one(texts, piece) }
    }
  }
}

pub proof fn kept_pieces_are_kept(fitted: [Word], words: [Word], texts: [Text]) {
  require keeps_words(fitted, words), every word in words { word.role is :as_read }
  require has_kept_pieces(texts, fitted)

  claim has_kept_pieces(texts, words)
}

pub proof fn marked_values_are_whole(
  lookups: Lookups,
  passage: Passage,
  parts: [Part],
  given: [Part],
  texts: [Text],
) {
  require passage.is_reading_of(lookups, parts), is_joining_of(parts, given)
  require has_kept_pieces(texts, passage.words), texts.size > 0

  claim has_marked_values(texts, given)

  prove every each in given {
    if each is :value(value, true) { is_in_one(texts, letters.trim_to_words(value)) }
  } by {
    if each is :value(value, true) {
      prove texts[0].bytes.contains([])
      prove if not letters.trim_to_words(value).is_empty() {
        any word in passage.words {
          word.text.ends_with(word.kept.text)
            and not word.kept.text.is_empty()
            and is_in_one(word.kept.pieces, letters.trim_to_words(value))
        }
      }
    }
  }
}
