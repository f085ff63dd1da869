// Splits text into words, and finds each one in the vocabulary and among the triggers.

import unicode
import ./forms { Forms }
import ./grammar { Entry, Kind }
import ./letters
import ./tables { Tables }
import ./triggers { Triggers }
import ./vocabulary { Vocabulary }

// A stretch of a phrase, or of a message whose slots have been filled.
pub type Part = written(Str) | dictionary_forms(Str) | value(text: Str, is_unchanging: Bool)

pub type Origin =
  | dictionary_form  // It takes whatever mutation its place calls for.
  | written  // A message's own word, which is never mutated, since it may have been already.
  | written_mutated  // The same, where it's a mutated form of its entry.

// A word, or several that the grammar lists together, such as a name.
pub data Word {
  gap: Text,  // The spaces and punctuation before it.
  text: Text,
  origin: Origin,
  entry: Entry?,
  senses: List<Size>,  // What it could mean as a trigger.
  is_particle: Bool,   // A trigger that isn't in the vocabulary, and so is never mutated.
}

pub fn Word.is_unchanging(self) -> Bool { @entry is some(entry) and entry.is_unchanging }

// A word that the grammar doesn't list is taken for a noun, as most names are.
pub fn Word.kind(self) -> Kind {
  @entry?.kind else if @is_particle { :other } else { :noun }
}

// Only space may come between a word and the one before it, for either to affect the other.
pub fn is_linked(words: [Word], at: Int) -> Bool {
  0 < at < words.size and not words[at].gap.is_empty() and unicode.trim(words[at].gap).is_empty()
}

pub spec fn has_senses_of(triggers: Triggers, words: [Word]) -> Bool {
  every word in words { triggers.has(word.senses) }
}

pub type Reader {
  tables: read Tables,
  vocabulary: read Vocabulary,
  forms: read Forms,
  pub readonly triggers: read Triggers,
  pub readonly words: List<Word> = [],
  pub readonly gap: Text = "",  // What has been read since the last word.
}
  claim has_senses_of(@triggers, @words)

pub fn Reader.new(
  tables: read Tables,
  known: read Vocabulary,
  forms: read Forms,
  triggers: read Triggers,
) -> Reader {
  Reader { tables, vocabulary: known, forms, triggers }
}

pub fn Reader.add(edit self, part: Part) {
  match part {
    :written(text) => @add_text(text, :written)
    :dictionary_forms(text) => @add_text(text, :dictionary_form)
    :value(text, is_unchanging) => @add_value(text, is_unchanging)
  }
}

fn Reader.add_text(edit self, text: Str, origin: Origin) {
  // An apostrophe that doesn't follow a word is an opening quotation mark.
  follows_word = @gap.is_empty() and not @words.is_empty()
  (quotes, _) = unicode.split_prefix_where(text, c => letters.is_apostrophe(c) and not follows_word)
  @gap.add(quotes)
  var at = quotes.size
  while letters.next_word(text, at) is some(next) {
    decreases text.size - at

    @gap.add(text[at..next.start])
    at = next.start + @add_word(text[next.start..], next.end - next.start, origin)
  }

  @gap.add(text[at..])
}

// A value is one word, however many it holds, so nothing inside it is a trigger or is mutated.
fn Reader.add_value(edit self, value: Str, is_unchanging: Bool) {
  (before, rest) = unicode.split_prefix_where(value, c => not letters.is_word_char(c))
  (text, after) = unicode.split_suffix_where(rest, c => not letters.is_word_char(c))
  @gap.add(before)
  if text.is_empty() { return }
  var entry = @vocabulary.find(text)?.entry
  if is_unchanging {
    entry = Entry { ..(entry else Entry { word: text }), is_unchanging }
  }

  is_particle = entry is none and @triggers.longest_match(text) > 0
  gap = replace(edit @gap, after)
  @words.push(Word { gap, text, origin: :dictionary_form, entry, senses: [], is_particle })
}

// Adds the word that the text starts with, and returns how much of the text that used. That's at
// least `first_size`, the size of the text's first word, and more for a name or a sense.
fn Reader.add_word(edit self, text: Str, first_size: Size, origin: Origin) -> Size {
  require text.is_boundary(first_size)

  claim if succeeds { text.is_boundary(result) and result >= first_size }

  var word = @identify(text[..@word_size(text, first_size)], origin)
  if origin is :written and word.entry is none and not word.is_particle {
    if @only_dictionary_form(word.text) is some(form) {
      word = Word { ..@identify(form, :written_mutated), text: word.text }
    }
  }

  if @is_ending(text) { word = Word { ..word, senses: [], is_particle: false } }
  var used = word.text.size
  var sense: Str? = none
  if @triggers.has_named_sense(word.senses) and text[used..].strip_prefix(":") is some(rest) {
    name = letters.first_word(rest)
    if not name.is_empty() {
      sense = name
      used += 1 + name.size
    }
  }

  word.senses = @triggers.narrow(word.text, word.senses, sense)
  word.gap = replace(edit @gap, "")
  @words.push(word)
  used
}

// Whether the text carries on the word before it, as in `{hour}am`, and so can't be a trigger.
fn Reader.is_ending(self, text: Str) -> Bool {
  is_joined = @gap == "-" or (@gap.is_empty() and not letters.starts_with_apostrophe(text))
  is_joined and not @words.is_empty()
}

// The longest listed spelling wins, unless it would take in just the start of an unchanging name,
// as the trigger "ar an" would in "ar An Post".
fn Reader.word_size(self, text: Str, shortest: Size) -> Size {
  require text.is_boundary(shortest)

  claim text.is_boundary(result) and result >= shortest

  var size = max(shortest, @longest_match(text))
  while @end_before_split_name(text, shortest, size) is some(end) {
    decreases size

    size = max(shortest, @longest_match(text[..end]))
  }

  size
}

// If an unchanging name starts inside the text's first `size` bytes and runs past them, returns
// where the word before that name ends.
fn Reader.end_before_split_name(self, text: Str, first_end: Size, size: Size) -> Size? {
  require text.is_boundary(first_end), text.is_boundary(size)

  claim if result is some(end) { first_end <= end < size and text.is_boundary(end) }

  if size == first_end or @unchanging_size(text[..size]) == size { return none }
  var end = first_end
  while end < size and letters.next_word(text, end) is some(inner) {
    decreases size - end

    if @unchanging_size(text[inner.start..]) is some(name) and inner.start + name > size {
      return end
    }

    end = inner.end
  }

  none
}

// Returns the size of the unchanging name that the text starts with.
fn Reader.unchanging_size(self, text: Str) -> Size? {
  found = try @vocabulary.find(text)
  if found.entry.is_unchanging { found.size } else { none }
}

fn Reader.longest_match(self, text: Str) -> Size {
  claim text.is_boundary(result)

  max(@vocabulary.find(text)?.size else 0, @triggers.longest_match(text))
}

// If a name is spelled like a trigger, as Dan is like dan, a capital says which it is.
fn Reader.identify(self, text: Str, origin: Origin) -> Word {
  var entry = @vocabulary.get(text), senses = @triggers.find(text)
  if entry is some(name) and letters.is_capitalized(name.word) and not senses.is_empty() {
    if letters.is_capitalized(text) { senses = [] } else { entry = none }
  }

  Word {
    gap: "",
    text,
    origin,
    is_particle: entry is none and not senses.is_empty(),
    entry,
    senses,
  }
}

// Lets "y gath {colour}" find the gender of cath.
fn Reader.only_dictionary_form(self, form: Str) -> Text? {
  candidates = @forms.candidates(@tables.form_key(form))
  first = try candidates.first()
  if candidates.all(each => each.word == first.word) { first.word } else { none }
}
