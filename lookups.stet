// Finds a text's first word in the vocabulary and among the triggers.

import ./forms { Forms }
import ./grammar { Entry }
import ./letters
import ./tables { Tables }
import ./triggers { Triggers }
import ./vocabulary { Match, Vocabulary }
import ./words { Origin, Word }

// What a language says of its words.
pub data Lookups {
  tables: read Tables,
  vocabulary: read Vocabulary,
  forms: read Forms,
  triggers: read Triggers,
}

// Finds the word that the text starts with. A trigger has to fit in the first `room` bytes.
pub fn Lookups.read_word(self, text: Str, first_size: Size, room: Int, origin: Origin) -> Word {
  require text.is_boundary(first_size)

  claim text.is_boundary(result.text.size) and result.text == text[..result.text.size]
  claim result.text.size >= first_size
    and result.sense_name is none
    and result.role is :as_read
    and result.given is none
    and @triggers.has(result.senses)
  claim result.origin == origin or (origin is :written and result.origin is :written_mutated)

  var size = @word_size(text, first_size, room)
  if origin is :written and @forms.long_form_size(text) is some(long) { size = max(size, long) }
  word = @identify(text[..size], origin)
  if origin is :written and word.entry is none and not word.is_particle {
    if @only_dictionary_form(word.text) is some(form) {
      return Word { ..@identify(form, :written_mutated), text: word.text }
    }
  }

  word
}

// The longest listed spelling wins, unless it would take in just the start of an unchanging name,
// as the trigger "ar an" would in "ar An Post".
fn Lookups.word_size(self, text: Str, shortest: Size, room: Int) -> Size {
  require text.is_boundary(shortest)

  claim text.is_boundary(result) and result >= shortest

  var size = max(shortest, @longest_match(text, room))
  while @end_before_split_name(text, shortest, size) is some(end) {
    decreases size

    size = max(shortest, @longest_match(text[..end], room))
  }

  size
}

// If an unchanging name starts inside the text's first `size` bytes and runs past them, returns
// where the word before that name ends.
fn Lookups.end_before_split_name(self, text: Str, first_end: Size, size: Size) -> Size? {
  require text.is_boundary(first_end), text.is_boundary(size)

  claim if result is some(end) { first_end <= end < size and text.is_boundary(end) }

  if size == first_end or @unchanging_size(text[..size]) == size { return none }
  var end = first_end
  while end < size and letters.next_word(text, end) is some(inner) {
    decreases size - end

    if @unchanging_size(text[inner.start..]) is some(name) and inner.start + name > size {
      return end
    }

    end = inner.end
  }

  none
}

// Returns the size of the unchanging name that the text starts with.
fn Lookups.unchanging_size(self, text: Str) -> Size? {
  found = try @find_entry(text)
  if found.entry.is_unchanging { found.size } else { none }
}

pub fn Lookups.longest_match(self, text: Str, room: Int) -> Size {
  claim text.is_boundary(result)

  max(@find_entry(text)?.size else 0, @triggers.longest_match(text.first_bytes(room)))
}

// A name that lacks its capitals gives way to a trigger, so "an post" isn't An Post.
pub fn Lookups.find_entry(self, text: Str) -> Match? {
  claim if result is some(found) { text.is_boundary(found.size) }

  found = try @vocabulary.find(text)
  if found.lacks_capitals and @triggers.longest_match(text) > 0 { none } else { found }
}

// If a name is spelled like a trigger, as Dan is like dan, a capital says which it is, unless a
// sense does.
pub fn Lookups.identify(self, text: Str, origin: Origin, has_sense: Bool = false) -> Word {
  var entry = @vocabulary.get(text), senses = @triggers.find(text)
  if entry is some(name) and letters.is_capitalized(name.word) and not senses.is_empty() {
    if letters.is_capitalized(text) and not has_sense { senses = [] } else { entry = none }
  }

  Word {
    gap: "",
    text,
    origin,
    is_particle: entry is none and not senses.is_empty(),
    entry,
    senses,
  }
}

// Lets "y gath {colour}" find the gender of cath.
fn Lookups.only_dictionary_form(self, form: Str) -> Text? {
  candidates = @forms.candidates(@tables.form_key(form))
  first = try candidates.first()
  if candidates.all(each => each.word == first.word) { first.word } else { none }
}

// The text starts with the word. If that's a trigger that has taken a listed name's article, as
// "ar an" has in "ar An Ghearmáin", returns where the name starts.
pub fn Lookups.hidden_name_start(self, word: Word, text: Str, first_size: Size) -> Size? {
  require text.is_boundary(word.text.size), text.is_boundary(first_size)

  if word.senses.is_empty() { return none }
  var end = first_size
  while end < word.text.size and letters.next_word(text, end) is some(inner) {
    decreases word.text.size - end

    end = inner.end
    size = word.text.size - inner.start
    found = @find_entry(text[inner.start..]) else continue
    if found.size > size
        and @triggers.article_size(text[inner.start..]) == size
        and letters.starts_with_space(text[word.text.size..]) {
      return inner.start
    }
  }

  none
}

// Returns the name of the sense that the text after a trigger gives it, as in ei:her.
pub fn Lookups.sense_after(self, word: Word, after: Str) -> Str? {
  from after

  proved require @triggers.has(word.senses)

  if not @triggers.has_named_sense(word.senses) { return none }
  name = letters.first_word(try after.strip_prefix(":"))
  if name.is_empty() { none } else { name }
}

pub fn Lookups.starts_with_joined_trigger(self, text: Str) -> Bool {
  letters.starts_with_apostrophe(text) and @triggers.longest_match(text) > 0
}

// A variant, such as tuag, has the entry that its trigger has. That's never a name's.
pub fn entry_of_trigger(known: Vocabulary, triggers: Triggers, senses: [Size]) -> Entry? {
  proved require triggers.has(senses)

  [id] = senses else return none
  entry = try known.get(triggers.sense(id).word)
  if letters.is_capitalized(entry.word) { none } else { entry }
}
