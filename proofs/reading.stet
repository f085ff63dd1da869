// What each of the reader's steps does.

part of reading

spec fn Reader.passage(self) -> Passage { Passage { words: @words, ending: @gap } }

spec fn Reader.source(self) -> [u8] { source_of(@words) + @gap.bytes }

// Whether this reader is the earlier one, with just this part's text and words added.
spec fn Reader.continues(self, earlier: Reader, added: [u8], part: Part) -> Bool {
  identical(@lookups, earlier.lookups)
    and @source() == earlier.source() + added
    and earlier.words.is_prefix_of(@words)
    and every at in earlier.words.size..@words.size {
      lies_between(@words, at, earlier.source().size, @source().size)
        and is_read_as(@lookups, @words[at], part)
    }
}

// Whether the word has been looked up. An ending isn't narrowed to its sense, so it can only have
// one that's known to be its own.
spec fn Reader.may_push(self, word: Word) -> Bool {
  word.role is :as_read
    and word.given is none
    and (word.origin is :written_mutated or @lookups.identifies(word))
    and if word.sense_name is some(name) and @is_at_ending(word.text) {
      @lookups.triggers.has_sense(word.text, name)
    }
}

// Whether this reader is the earlier one, with one word added that was read from this text.
spec fn Reader.has_added(self, earlier: Reader, text: [u8], origin: Origin) -> Bool {
  identical(@lookups, earlier.lookups)
    and @words.last() is some(word)
    and @words == earlier.words + [word]
    and @gap == ""
    and word.gap == earlier.gap
    and word.role is :as_read
    and word.given is none
    and word.source() == earlier.gap.bytes + text
    and (word.origin is :dictionary_form) == (origin is :dictionary_form)
    and is_looked_up(@lookups, word)
}

proof fn reading_continues(earlier: Reader, reader: Reader, parts: [Part], at: Size) {
  require at < parts.size
  require earlier.passage().is_reading_of(earlier.lookups, parts[..at])
  require reader.continues(earlier, parts[at].source(), parts[at])
  require not parts[at].is_one_word() or reader.words.size > earlier.words.size

  claim reader.passage().is_reading_of(earlier.lookups, parts[..at + 1])

  (done, next) = (parts[..at], parts[..at + 1])
  prove earlier.source() == done.flat_map(part => part.source())
  prove reader.source() == next.flat_map(part => part.source())
  prove every place in 0..=at { offset_of(next, place) == offset_of(done, place) }
  prove offset_of(next, at) == earlier.source().size
  prove offset_of(next, at + 1) == reader.source().size
  prove every each in 0..earlier.words.size {
    reader.words[..each] == earlier.words[..each] and reader.words[each] == earlier.words[each]
  }

  prove if parts[at].is_one_word() {
    is_read_as(earlier.lookups, reader.words[earlier.words.size], parts[at])
  }
}
