// What each of the reader's steps does.

part of reading

spec fn Reader.passage(self) -> Passage { Passage { words: @words, ending: @gap } }

spec fn Reader.source(self) -> [u8] { source_of(@words) + @gap.bytes }

// Whether this reader is the earlier one, with just this part's text and words added.
spec fn Reader.continues(self, earlier: Reader, added: [u8], part: Part) -> Bool {
  identical(@lookups, earlier.lookups)
    and @source() == earlier.source() + added
    and earlier.words.is_prefix_of(@words)
    and every at in earlier.words.size..@words.size {
      lies_between(@words, at, earlier.source().size, @source().size)
        and is_read_as(@lookups, @words[at], part)
    }
}

// Whether this reader is the earlier one, with one word added that was read from this text.
spec fn Reader.has_added(self, earlier: Reader, text: [u8], origin: Origin) -> Bool {
  identical(@lookups, earlier.lookups)
    and @words.last() is some(word)
    and @words == earlier.words + [word]
    and @gap == ""
    and word.gap == earlier.gap
    and word.role is :as_read
    and word.given is none
    and word.source() == earlier.gap.bytes + text
    and (word.origin is :dictionary_form) == (origin is :dictionary_form)
    and is_looked_up(@lookups, word)
}
