// The words that have been read from a text, and what it means for them to have been read rightly.

import ./letters
import ./lookups { Lookups }
import ./parts { Joined, Part, offset_of }
import ./signs { Signs }
import ./words { Word, keeps_words, lay_out }

pub data Passage {
  words: List<Word>,
  ending: Text,  // The text after the last word.
}

// Whether the words and gaps make up the parts, with nothing lost, and each word is read as the
// part that it lies in calls for.
pub spec fn Passage.is_reading_of(self, lookups: Lookups, parts: [Part]) -> Bool {
  opaque

  source_of(@words) + @ending.bytes == parts.flat_map(part => part.source())
    and every at, word in @words {
      any place, part in parts {
        lies_between(@words, at, offset_of(parts, place), offset_of(parts, place + 1))
          and is_read_as(lookups, word, part)
      }
    }
    and every part in parts {
      if part.is_one_word() {
        any word in @words { is_read_as(lookups, word, part) }
      }
    }
}

pub spec fn source_of(words: [Word]) -> [u8] { words.flat_map(word => word.source()) }

// Whether the word, without its gap, comes from between these offsets in the source.
pub spec fn lies_between(words: [Word], at: Int, start: Int, end: Int) -> Bool {
  0 <= at < words.size
    and start <= source_of(words[..at]).size + words[at].gap.size
    and source_of(words[..at]).size + words[at].source().size <= end
}

pub spec fn is_read_as(lookups: Lookups, word: Word, part: Part) -> Bool {
  opaque

  (word.origin is :dictionary_form) == (part.origin() is :dictionary_form)
    and word.role is :as_read
    and word.given is none
    and match part {
      :value(value, is_unchanging) => is_value(lookups, word, value, is_unchanging)
      :joined(joined) if joined.has_value => is_joined(lookups, word, joined)
      else => is_looked_up(lookups, word)
    }
}

// A word has the entry and the senses that its spelling has, unless it's a mutated form. A sense
// that's named is the trigger's own, though as an ending that has no senses.
pub spec fn is_looked_up(lookups: Lookups, word: Word) -> Bool {
  opaque

  (word.sense_name is none
      or lookups.triggers.are_named(word.senses, word.sense_name)
      or (word.senses.is_empty()
        and word.sense_name is some(name)
        and lookups.triggers.has_sense(word.text, name)))
    and (word.origin is :written_mutated
      or lookups.identifies(word)
      or has_triggers_entry(lookups, word))
}

// A variant with no entry of its own may have its trigger's.
spec fn has_triggers_entry(lookups: Lookups, word: Word) -> Bool {
  word.senses is [id]
    and lookups.triggers.has([id])
    and word.entry == lookups.vocabulary.get(lookups.triggers.sense(id).word)
    and lookups.identifies(Word { ..word, entry: none })
}

spec fn is_value(lookups: Lookups, word: Word, value: Str, is_unchanging: Bool) -> Bool {
  word.text == letters.trim_to_words(value)
    and word.origin is :dictionary_form
    and word.senses.is_empty()
    and word.sense_name is none
    and if is_unchanging {
      word.is_unchanging() and word.kept.text == word.text and word.kept.pieces == [word.text]
    } else if lookups.gives_way_to_article(lookups.vocabulary.find(word.text), word.text) {
      word.entry is none
    } else {
      word.entry == lookups.vocabulary.find(word.text)?.entry
    }
}

spec fn is_joined(lookups: Lookups, word: Word, joined: Joined) -> Bool {
  word.text == joined.text
    and word.kept == joined.kept
    and word.sense_name is none
    and if joined.kept.text == joined.text {
      word.is_unchanging()
    } else {
      word.has_unread_words or is_looked_up(lookups, word)
    }
}

// Whether the passage is all a message's own words, and makes up just this text.
pub spec fn Passage.is_written_as(self, text: Str) -> Bool {
  every word in @words { word.is_written_as_read() }
    and @words.flat_map(word => word.with_gap()) + @ending.bytes == text
}

// Text with no colon names no sense, so its words and gaps are all that there is to it.
pub proof fn plain_text_is_kept(lookups: Lookups, passage: Passage, parts: [Part]) {
  require passage.is_reading_of(lookups, parts)

  claim if parts is [:written(text)] and not text.has(':') { passage.is_written_as(text) }

  [:written(text)] = parts else return
  if text.has(':') { return }
  prove every at, word in passage.words { word.sense_name is none } by {
    // A word that named a sense would have a colon after it in the text.
    prove if word.sense_name is not none {
      text[source_of(passage.words[..at]).size + word.gap.size + word.text.size] == ':'
    }
  }
}

// Whether this passage is the other one, apart from which of its words are in a sign.
pub spec fn Passage.has_words_of(self, other: Passage) -> Bool {
  @ending == other.ending and @words.size == other.words.size and every at, word in other.words {
    @words[at] == Word { ..word, lettering: @words[at].lettering }
  }
}

// Where a passage stands. One that's part of a longer text has that text's signs.
pub type Setting = alone | within(signs: read Signs, offset: Size)

// Gives each word the lettering of its paragraph.
pub fn Passage.with_signs(take self, setting: Setting) -> Passage {
  claim result.has_words_of(old self)

  (text, starts) = lay_out(@words, @ending)
  match setting {
    :alone => set_letterings(edit @words, starts, Signs(text), 0)
    :within(signs, offset) => set_letterings(edit @words, starts, signs, offset)
  }

  self
}

fn set_letterings(edit words: List<Word>, starts: [Size], signs: Signs, offset: Size) {
  proved require starts.size == words.size

  for at, edit word in words { word.lettering = signs.lettering_at(offset + starts[at]) }
}

pub proof fn lettering_keeps_words(passage: Passage, lettered: Passage, fitted: [Word]) {
  require lettered.has_words_of(passage), keeps_words(fitted, lettered.words)

  claim keeps_words(fitted, passage.words)

  flat_map_same(
    lettered.words,
    word => word.gap.bytes + word.as_given().bytes,
    passage.words,
    word => word.gap.bytes + word.as_given().bytes,
  )
}
