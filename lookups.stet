// Finds a text's first word in the vocabulary and among the triggers.

import ./forms { Forms }
import ./grammar { Entry, Gender }
import ./letters
import ./tables { Tables }
import ./triggers { Triggers }
import ./vocabulary { Match, Vocabulary }
import ./words { Origin, Role, Word }

// What a language says of its words.
pub data Lookups {
  tables: read Tables,
  vocabulary: read Vocabulary,
  forms: read Forms,
  triggers: read Triggers,
  default_gender: Gender?,
}

// Whether the word has the entry and the senses that its spelling has. The one entry that's passed
// over is a name's, for a trigger that's spelled like it, and that's lowercase or has a sense.
pub spec fn Lookups.identifies(self, word: Word) -> Bool {
  listed = @triggers.find(word.text)
  is_like_name = listed.size > 0
    and (word.sense_name is not none or not letters.is_capitalized(word.text))
    and @vocabulary.get(word.text) is some(name)
    and letters.is_capitalized(name.word)
  every each in word.senses { listed.has(each) }
    and (word.entry == @vocabulary.get(word.text) or (is_like_name and word.entry is none))
}

// Whether the word is as it was looked up. A message's own word may be a mutated form.
pub spec fn Lookups.has_read(self, word: Word, origin: Origin) -> Bool {
  word.sense_name is none
    and word.role is :as_read
    and word.given is none
    and @triggers.has(word.senses)
    and (word.origin == origin or (origin is :written and word.origin is :written_mutated))
    and (word.origin is :written_mutated or @identifies(word))
}

// Finds the word that the text starts with. A trigger has to fit in the first `room` bytes.
pub fn Lookups.read_word(self, text: Str, first_size: Size, room: Int, origin: Origin) -> Word {
  require text.is_boundary(first_size)

  claim text.is_boundary(result.text.size) and result.text == text[..result.text.size]
  claim result.text.size >= first_size and @has_read(result, origin)

  var size = @word_size(text, first_size, room)
  if origin is :written and @forms.long_form_size(text) is some(long) { size = max(size, long) }
  word = @identify(text[..size], origin)
  if origin is :written and word.entry is none and word.senses.is_empty() {
    if @only_dictionary_form(word.text) is some(form) {
      return Word { ..@identify(form, :written_mutated), text: word.text }
    }
  }

  word
}

// The longest listed spelling wins, unless it would take in just the start of an unchanging name,
// as the trigger "ar an" would in "ar An Post".
fn Lookups.word_size(self, text: Str, shortest: Size, room: Int) -> Size {
  require text.is_boundary(shortest)

  claim text.is_boundary(result) and result >= shortest

  var size = max(shortest, @longest_match(text, room))
  while @end_before_split_name(text, shortest, size) is some(end) {
    decreases size

    size = max(shortest, @longest_match(text[..end], room))
  }

  size
}

// If an unchanging name starts inside the text's first `size` bytes and runs past them, returns
// where the word before that name ends.
fn Lookups.end_before_split_name(self, text: Str, first_end: Size, size: Size) -> Size? {
  require text.is_boundary(first_end), text.is_boundary(size)

  claim if result is some(end) { first_end <= end < size and text.is_boundary(end) }

  if size == first_end or @unchanging_size(text[..size]) == size { return none }
  var end = first_end
  while end < size and letters.next_word(text, end) is some(inner) {
    decreases size - end

    if @unchanging_size(text[inner.start..]) is some(name) and inner.start + name > size {
      return end
    }

    end = inner.end
  }

  none
}

// Returns the size of the unchanging name that the text starts with.
fn Lookups.unchanging_size(self, text: Str) -> Size? {
  found = try @find_entry(text)
  if found.entry.is_unchanging { found.size } else { none }
}

pub fn Lookups.longest_match(self, text: Str, room: Int) -> Size {
  claim text.is_boundary(result)

  max(@find_entry(text)?.size else 0, @triggers.longest_match(text.first_bytes(room)))
}

// A name that lacks its capitals gives way to a trigger, so "an post" isn't An Post.
pub fn Lookups.find_entry(self, text: Str) -> Match? {
  claim if result is some(found) { text.is_boundary(found.size) }

  found = try @vocabulary.find(text)
  if found.lacks_capitals and @triggers.longest_match(text) > 0 { none } else { found }
}

// If a name is spelled like a trigger, as Dan is like dan, a capital says which it is, unless a
// sense does.
pub fn Lookups.identify(self, text: Str, origin: Origin, has_sense: Bool = false) -> Word {
  var entry = @vocabulary.get(text), senses = @triggers.find(text)
  if entry is some(name) and letters.is_capitalized(name.word) and not senses.is_empty() {
    if letters.is_capitalized(text) and not has_sense { senses = [] } else { entry = none }
  }

  Word {
    gap: "",
    text,
    origin,
    immunity: if entry is none and not senses.is_empty() { :unlisted_trigger } else { none },
    entry,
    senses,
    lettering: :ordinary,
  }
}

// Lets "y gath {colour}" find the gender of cath.
fn Lookups.only_dictionary_form(self, form: Str) -> Text? {
  candidates = @forms.candidates(@tables.form_key(form))
  first = try candidates.first()
  if candidates.all(each => each.word == first.word) { first.word } else { none }
}

// A variant, such as tuag, has the entry that its trigger has. That's never a name's.
pub fn Lookups.entry_of_trigger(self, senses: [Size]) -> Entry? {
  proved require @triggers.has(senses)

  [id] = senses else return none
  entry = try @vocabulary.get(@triggers.sense(id).word)
  if letters.is_capitalized(entry.word) { none } else { entry }
}

// Makes the trigger that takes the place of some words, starting with `first`. `given` is their
// text.
pub fn Lookups.make_trigger(
  self,
  first: Word,
  take text: Text,
  take given: Text,
  take senses: List<Size>,
  take role: Role,
) -> Word {
  proved require @triggers.has(senses)

  entry = @entry_of_trigger(senses)
  Word {
    gap: first.gap,
    text,
    origin: if first.origin is :dictionary_form { :dictionary_form } else { :written },
    immunity: if entry is none { :unlisted_trigger } else { none },
    entry,
    senses,
    role,
    given,
    lettering: first.lettering,
  }
}

// Without its capitals, "an post" isn't An Post.
pub fn Lookups.gives_way_to_article(self, found: Match?, text: Str) -> Bool {
  found is some(name) and name.lacks_capitals and @triggers.article_size(text) > 0
}
