// Fits a value or an entry that starts with the article to the words around it.

import unicode
import ./forms
import ./grammar { Entry, Gender }
import ./letters
import ./reading { Word, has_senses_of }
import ./tables { Tables }
import ./triggers { Reading, Triggers }
import ./vocabulary { Vocabulary }

pub data Names { tables: read Tables, vocabulary: read Vocabulary, triggers: read Triggers }

// A name's text, divided after its article.
data Split { article: Str, space: Str, rest: Str, senses: List<Size> }

pub fn Names.is_name(self, word: Word) -> Bool { @split_name(word) is not none }

fn Names.split_name(self, word: Word) -> Split? {
  from word

  if word.origin is not :dictionary_form or not word.senses.is_empty() { return none }
  if word.is_unchanging() or letters.is_one_word(word.text) { return none }

  // With a capital, a listed name that's spelled like the article isn't one.
  if word.entry is some(entry)
      and letters.is_capitalized(entry.word)
      and @split(entry.word) is none {
    return none
  }

  @split(word.text)
}

fn Names.split(self, text: Str) -> Split? {
  from text

  size = @triggers.article_size(text)
  (space, rest) = unicode.split_prefix_where(text[size..], c => c.is_space())
  if size == 0 or space.is_empty() or letters.paragraph_size(space) < space.size { return none }
  senses = @triggers.find_article(text[..size])
  if senses.is_empty() or not letters.starts_with_word_char(rest) { return none }
  Split { article: text[..size], space, rest, senses }
}

pub fn Names.fit(self, words: [Word]) -> List<Word> {
  proved require @triggers.suits(@tables) and has_senses_of(@triggers, words)

  claim has_senses_of(@triggers, result)

  var fitted = List<Word>()
  for word in words {
    split = @split_name(word) else {
      fitted.push(word)
      continue
    }

    // The entry that a value starts with may be just the article's.
    own: Entry? = if @split(word.entry?.word else "") is none { none } else { word.entry }
    entry = agreeing_entry(word.text, own, @listed_readings(split))
    fitted.push(Word { ..word, entry, is_particle: true })
  }

  fitted
}

// Returns each of the vocabulary's words that the article would spell as the name does.
fn Names.listed_readings(self, split: Split) -> List<Reading> {
  proved require @triggers.suits(@tables) and @triggers.has(split.senses)

  var readings = List<Reading>()
  for candidate in forms.undo_by_tables(@tables, @vocabulary, split.rest) {
    entry = @vocabulary.find(candidate.word)?.entry else continue
    for gender in Gender.all {
      reading = Reading { form: candidate.word, entry, gender }
      if (entry.gender else gender) == gender and @gives(reading, split) { readings.push(reading) }
    }
  }

  readings
}

fn Names.gives(self, reading: Reading, split: Split) -> Bool {
  proved require @triggers.suits(@tables) and @triggers.has(split.senses)

  key = @tables.form_key(split.rest)
  split.senses.any(id => @tables.form_key(@triggers.sense(id).mutate(@tables, reading).0) == key)
}

// Returns what adjectives agree with: the name's own entry, or else the word after its article.
fn agreeing_entry(name: Str, own: Entry?, listed: [Reading]) -> Entry? {
  if own?.gender is not none { return own }
  first = listed.first()?.entry else return own
  is_clear =
    listed.all(each => each.entry.gender == first.gender and each.entry.number == first.number)
  if not is_clear or first.gender is none { return own }
  Entry { ..(own else Entry { word: name }), gender: first.gender, number: first.number }
}
