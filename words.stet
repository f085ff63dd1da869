// The words that a text is read into, and how each stands to its neighbors.

import unicode
import ./grammar { Entry, Kind }
import ./letters
import ./signs { Lettering }
import ./triggers { BaseForm, Triggers }

// A word, or several that the grammar lists together, such as a name.
pub data Word {
  gap: Text,  // The spaces and punctuation before it.
  text: Text,
  origin: Origin,
  entry: Entry?,
  sense_name: Text? = none,  // As in ei:her. It's markup, so it's left out of the result.
  senses: List<Size>,        // What it could mean as a trigger.
  immunity: Immunity?,
  is_value: Bool = false,          // It's a value that isn't only a trigger, or it runs into one.
  has_unread_words: Bool = false,  // A value that goes on past its first entry or trigger.
  kept: Kept = Kept(),
  role: Role = :as_read,
  given: Text? = none,   // The word or words that it was made from, if they're spelled otherwise.
  lettering: Lettering,  // Every word is read as ordinary, until its passage's signs are found.
}

pub type Origin =
  | dictionary_form  // It takes whatever mutation its place calls for.
  | written  // A message's own word, which is never mutated, since it may have been already.
  | written_mutated  // The same, where it's a mutated form of its entry.

// What fitting a word to its neighbors has made of it.
pub type Role = as_read | contraction | article | past_article(Name)

// Why the words before this one don't mutate it, whatever the vocabulary says.
pub type Immunity =
  | unlisted_trigger  // It is, or starts with, a trigger that isn't in the vocabulary.
  | own_article       // It's a name, or the rest of one, whose article has made its mutation.

// A name that has been divided after its article.
pub data Name {
  text: Text,                  // All of it, for errors.
  article: List<Size>,         // Its article's senses.
  base_forms: List<BaseForm>,  // What the word after the article could be.
  is_listed: Bool,             // The vocabulary shows that word to be no acronym.
}

// The end of a word, from the first value in it that's marked unchanging. Each of its pieces came
// from one part of the message, so a tag can only stand between two of them.
pub type Kept { pub readonly text: Text = "", pub readonly pieces: List<Text> = [] }
  claim @text == @pieces.flat_map(piece => piece.bytes)
  claim every piece in @pieces { @text.contains(piece) }

pub fn Kept.new() -> Kept { Kept {} }

pub fn Kept.add(edit self, piece: Str) {
  claim @text == old @text + piece and @pieces == old @pieces + [piece]

  @text.add(piece)
  @pieces.push(piece)
}

// Whether one of the pieces has the whole text.
pub spec fn is_in_one(pieces: [Text], text: [u8]) -> Bool {
  any piece in pieces { piece.bytes.contains(text) }
}

pub fn Word.as_given(self) -> Str {
  from self

  @given else @text
}

// Whether the word is, or starts with, a value that's marked unchanging. The rest of a name doesn't
// count, since the word that it was cut from started with its article.
pub fn Word.is_marked(self) -> Bool { @kept.text == @text and @role is :as_read }

// Whether all of the word keeps its spelling, because the message or the vocabulary says so.
pub fn Word.is_unchanging(self) -> Bool {
  @is_marked() or (@entry is some(entry) and entry.is_unchanging)
}

// Whether any of it does. Such a word may be mutated, but is never replaced by another spelling.
pub fn Word.has_unchanging_text(self) -> Bool { @is_unchanging() or not @kept.text.is_empty() }

// A word that the vocabulary doesn't list is taken for a noun, as most names are. One that has an
// immunity isn't, unless it's marked as a name.
pub fn Word.kind(self) -> Kind {
  @entry?.kind else if @immunity is none or @is_marked() { :noun } else { :other }
}

// Whether adjectives could agree with this word, or with a noun that's inside it.
pub fn Word.may_hold_noun(self) -> Bool { @kind() is :noun or @has_unread_words }

// For a word and the one before it to affect each other, they have to be in one paragraph, with
// only space between them. One that starts with an apostrophe is already joined to something, even
// if a value has left only space before it.
pub fn is_linked(words: [Word], at: Int) -> Bool {
  if not 0 < at < words.size or letters.starts_with_apostrophe(words[at].as_given()) {
    return false
  }

  gap = words[at].gap
  not gap.is_empty() and unicode.trim(gap).is_empty() and letters.paragraph_size(gap) == gap.size
}

// Whether the word is linked to the one before it, and is on the same line.
pub fn is_beside(words: [Word], at: Int) -> Bool {
  is_linked(words, at) and not letters.has_line_break(words[at].gap)
}

// Whether the text carries on the word before it, as in `{hour}am`, and so can't be a trigger.
pub fn is_ending(gap: Str, text: Str) -> Bool {
  (gap == "-" or gap.is_empty()) and not letters.starts_with_apostrophe(text)
}

// Returns the text as it was given, with no slot names or senses, and where each word starts in it.
pub fn lay_out(words: [Word], ending: Str) -> (Text, List<Size>) {
  claim result.1.size == words.size and every start in result.1 { result.0.is_boundary(start) }

  var text = "", starts = List<Size>()
  for word in words {
    invariant every start in starts { text.is_boundary(start) }

    text.add(word.gap)
    starts.push(text.size)
    text.add(word.as_given())
  }

  text.add(ending)
  (text, starts)
}

pub spec fn has_senses_of(triggers: Triggers, words: [Word]) -> Bool {
  every word in words { triggers.has(word.senses) }
}

pub spec fn Word.is_written_as_read(self) -> Bool {
  @origin is not :dictionary_form and @role is :as_read and @given is none
}

pub spec fn Word.with_gap(self) -> [u8] { @gap.bytes + @text.bytes }

pub spec fn Word.with_sense(self) -> [u8] {
  @text.bytes + if @sense_name is some(name) { ":" + name.bytes } else { [] }
}

// All of the text that the word was read from.
pub spec fn Word.source(self) -> [u8] { @gap.bytes + @with_sense() }

pub spec fn given_text(words: [Word]) -> [u8] {
  words.flat_map(word => word.gap.bytes + word.as_given().bytes)
}

// Whether the fitted words stand for the same text as the others, and still have what's unchanging.
// A name's article may be dropped, whatever its own entry says.
pub spec fn keeps_words(fitted: [Word], words: [Word]) -> Bool {
  given_text(fitted) == given_text(words) and every word in words {
    if word.has_unchanging_text() and word.role is not :article {
      any each in fitted { each.keeps(word) }
    }
  }
}

pub spec fn Word.keeps(self, word: Word) -> Bool {
  @role is not :article
    and @kept == word.kept
    and (not word.text.ends_with(word.kept.text) or @text.ends_with(@kept.text))
    and (not word.is_unchanging() or (@is_unchanging() and @text == word.text))
}
