// Splits text into words, and finds each one in the vocabulary and among the triggers.

import unicode
import ./grammar { Entry, Kind }
import ./letters
import ./triggers { Triggers }
import ./vocabulary { Vocabulary }

// A word, or several that the grammar lists together, such as a name.
pub data Word {
  gap: Text,  // The spaces and punctuation before it.
  text: Text,
  entry: Entry?,
  senses: List<Size>,  // What it could mean as a trigger.
  is_particle: Bool,   // A trigger that isn't in the vocabulary, and so is never mutated.
}

pub fn Word.is_unchanging(self) -> Bool { @entry is some(entry) and entry.is_unchanging }

// A word that the grammar doesn't list is taken for a noun, as most names are.
pub fn Word.kind(self) -> Kind {
  @entry?.kind else if @is_particle { :other } else { :noun }
}

// Only space may come between a word and the one before it, for either to affect the other.
pub fn is_linked(words: [Word], at: Int) -> Bool {
  0 < at < words.size and not words[at].gap.is_empty() and unicode.trim(words[at].gap).is_empty()
}

pub type Reader {
  vocabulary: read Vocabulary,
  triggers: read Triggers,
  pub readonly words: List<Word> = [],
  pub readonly gap: Text = "",  // What has been read since the last word.
}

pub fn Reader.new(known: read Vocabulary, triggers: read Triggers) -> Reader {
  Reader { vocabulary: known, triggers }
}

pub fn Reader.add_text(edit self, text: Str) {
  var at = 0
  while letters.next_word(text, at) is some(next) {
    decreases text.size - at

    @gap.add(text[at..next.start])
    at = next.start + @add_word(text[next.start..])
  }

  @gap.add(text[at..])
}

// Adds the word that the text starts with, and returns how much of the text that used.
fn Reader.add_word(edit self, text: Str) -> Size {
  var word = @identify(text[..@word_size(text)])
  var used = word.text.size
  var sense: Str? = none
  if @triggers.has_named_sense(word.senses) and text[used..].strip_prefix(":") is some(rest) {
    name = letters.first_word(rest)
    if not name.is_empty() {
      sense = name
      used += 1 + name.size
    }
  }

  word.senses = @triggers.narrow(word.text, word.senses, sense)
  word.gap = replace(edit @gap, "")
  @words.push(word)
  used
}

// The longest listed spelling wins, unless it would take in just the start of an unchanging name,
// as the trigger "ar an" would in "ar An Post".
fn Reader.word_size(self, text: Str) -> Size {
  size = @longest_match(text)
  if @vocabulary.find(text) is some(found) and found.size == size and found.entry.is_unchanging {
    return size
  }

  var end = letters.first_word(text).size
  while end < size and letters.next_word(text, end) is some(inner) {
    decreases size - end

    if @vocabulary.find(text[inner.start..]) is some(name) and name.entry.is_unchanging {
      if inner.start + name.size > size { return @longest_match(text[..end]) }
    }

    end = inner.end
  }

  size
}

fn Reader.longest_match(self, text: Str) -> Size {
  listed = max(@vocabulary.find(text)?.size else 0, @triggers.longest_match(text))
  max(listed, letters.first_word(text).size)
}

// If a name is spelled like a trigger, as Dan is like dan, a capital says which it is.
fn Reader.identify(self, text: Str) -> Word {
  var entry = @vocabulary.get(text), senses = @triggers.find(text)
  if entry is some(name) and letters.is_capitalized(name.word) and not senses.is_empty() {
    if letters.is_capitalized(text) { senses = [] } else { entry = none }
  }

  Word { gap: "", text, is_particle: entry is none and not senses.is_empty(), entry, senses }
}
