// Fits a value or an entry that starts with the article to the words around it.

import unicode
import ./errors { Error }
import ./forms
import ./grammar { Entry, Gender }
import ./letters
import ./lookups { Lookups }
import ./signs { Lettering }
import ./triggers { BaseForm, Triggers }
import ./verbatim
import ./words { Name, Word, given_text, has_senses_of, is_beside, is_ending, keeps_words }

// A name's text, divided after its article.
data Split { article: Str, space: Str, rest: Str, senses: List<Size> }

pub fn is_name(lookups: Lookups, word: Word) -> Bool { split_name(lookups, word) is not none }

fn split_name(lookups: Lookups, word: Word) -> Split? {
  from word

  claim if result is some(split) {
    split.article.bytes + split.space.bytes + split.rest.bytes == word.text
      and lookups.triggers.has(split.senses)
  }

  if word.origin is not :dictionary_form or not word.senses.is_empty() { return none }
  if word.role is not :as_read or word.given is not none { return none }
  if word.is_unchanging() or not may_have_space(word.text) { return none }
  split = try split_text(lookups, word.text)

  // With a capital, a listed name that's spelled like the article isn't one.
  if word.entry is some(entry)
      and letters.is_capitalized(entry.word)
      and split_text(lookups, entry.word) is none {
    return none
  }

  split
}

// This spares most words a search among the articles.
fn may_have_space(text: Str) -> Bool { text.bytes.any(byte => byte <= ' ' or byte >= 0x80) }

fn split_text(lookups: Lookups, text: Str) -> Split? {
  from text

  size = lookups.triggers.article_size(text)
  (space, rest) = unicode.split_prefix_where(text[size..], c => c.is_space())
  if size == 0 or space.is_empty() or letters.paragraph_size(space) < space.size { return none }
  senses = lookups.triggers.find_article(text[..size])
  if senses.is_empty() or not letters.starts_with_word_char(rest) { return none }
  Split { article: text[..size], space, rest, senses }
}

// Whether each word is one of the given ones, or is made from a name among them.
pub spec fn is_dividing_of(lookups: Lookups, divided: [Word], words: [Word], ending: Str) -> Bool {
  every word in divided {
    words.has(word) or any at in 0..words.size { is_made_from(lookups, word, words, ending, at) }
  }
}

spec fn is_made_from(lookups: Lookups, word: Word, words: [Word], ending: Str, at: Int) -> Bool {
  opaque

  name = words.get(at) else return false
  split = split_name(lookups, name) else return false
  is_as_given(word, name)
    or (is_beside(words, at)
      and not verbatim.is_found(lookups.tables.alphabet, words, ending, at)
      and (is_article_of(lookups, word, split) or is_rest_of(lookups, word, split)))
}

// The name keeps its text, and takes no mutation.
spec fn is_as_given(word: Word, name: Word) -> Bool {
  word.text == name.text
    and word.immunity is some(:own_article)
    and word.senses.is_empty()
    and word.role is :as_read
    and word.given == name.given
}

// The word is the article, perhaps at the end of a longer trigger, and only that has lost capitals.
spec fn is_article_of(lookups: Lookups, word: Word, split: Split) -> Bool {
  lower = unicode.lower_simple(split.article)
  if word.role is :article {
    return word.given == split.article
      and word.senses == split.senses
      and (word.text == split.article or word.text == lower)
  }

  ends_longer_trigger(lookups, word, split.article, split.article)
    or ends_longer_trigger(lookups, word, split.article, lower)
}

spec fn ends_longer_trigger(lookups: Lookups, word: Word, given: Str, article: Str) -> Bool {
  word.role is :as_read
    and (every id in word.senses { lookups.triggers.find(word.text).has(id) })
    and word.as_given().ends_with(given)
    and word.text.bytes
      == word.as_given().bytes[..word.as_given().size - given.size] + article.bytes
}

// Each base form of the rest is either its own spelling, or one that the article would give that.
spec fn is_rest_of(lookups: Lookups, word: Word, split: Split) -> Bool {
  word.text == split.rest
    and word.given is none
    and word.immunity is some(:own_article)
    and word.senses.is_empty()
    and word.role is :past_article(name)
    and name.article == split.senses
    and every each in name.base_forms { is_base_form(lookups, each, split) }
}

spec fn is_base_form(lookups: Lookups, each: BaseForm, split: Split) -> Bool {
  each.form == split.rest
    or (lookups.triggers.suits(lookups.tables)
      and lookups.triggers.has(split.senses)
      and gives(lookups, each, split))
}

// Divides each name that follows a word into its article and the rest, so that the article acts as
// a trigger. `ending` is the text after the last word.
pub fn divide(lookups: Lookups, words: [Word], ending: Str) -> List<Word> {
  proved require lookups.triggers.suits(lookups.tables) and has_senses_of(lookups.triggers, words)

  claim has_senses_of(lookups.triggers, result) and keeps_words(result, words)
  claim is_dividing_of(lookups, result, words, ending)

  is_verbatim = verbatim.find(lookups.tables.alphabet, words, ending)
  var fitted = List<Word>()
  for at, word in words {
    invariant has_senses_of(lookups.triggers, fitted) and keeps_words(fitted, words[..at])
    invariant is_dividing_of(lookups, fitted, words, ending)

    prove given_text(words[..at + 1])
      == given_text(words[..at]) + word.gap.bytes + word.as_given().bytes
    split = split_name(lookups, word) else {
      fitted.push(word)
      continue
    }

    spec earlier = fitted
    rest = past_article(lookups, word, split)
    if is_beside(words, at) and not is_verbatim[at] and split.rest.ends_with(word.kept.text) {
      add_article(lookups, edit fitted, article_of(lookups, word, split))
      prove every each in fitted { earlier.has(each) or is_article_of(lookups, each, split) }
      prove every each in fitted {
        earlier.has(each) or is_made_from(lookups, each, words, ending, at)
      }

      prove is_made_from(lookups, rest, words, ending, at)
      prove rest.keeps(word)
      fitted.push(rest)
      prove given_text(fitted) == given_text(words[..at + 1])
    } else {
      as_given = Word { ..word, entry: rest.entry, immunity: :own_article }
      prove is_made_from(lookups, as_given, words, ending, at)
      prove as_given.keeps(word)
      fitted.push(as_given)
    }
  }

  fitted
}

fn article_of(lookups: Lookups, name: Word, split: Split) -> Word {
  proved require lookups.triggers.has(split.senses)

  text = name.lettering.inner_article(split.article)
  lookups.make_trigger(name, text, given: split.article, senses: split.senses, role: :article)
}

// The article may end a longer trigger, as in "ar an", which then replaces the words that it
// covers.
fn add_article(lookups: Lookups, edit fitted: List<Word>, take article: Word) {
  proved require has_senses_of(lookups.triggers, fitted) and lookups.triggers.has(article.senses)

  claim has_senses_of(lookups.triggers, fitted)
  claim given_text(fitted)
    == given_text(old fitted) + (old article).gap.bytes + (old article).as_given().bytes
  claim every word in old fitted { may_join_trigger(word) or fitted.has(word) }
  claim every word in fitted {
    (old fitted).has(word)
      or word == old article
      or ends_longer_trigger(lookups, word, (old article).as_given(), (old article).text)
  }

  start = longer_trigger_start(lookups, fitted, article) else {
    fitted.push(article)
    return
  }

  longer = longer_trigger(lookups, fitted[start..], article)
  fitted.truncate(start)
  fitted.push(longer)
}

fn longer_trigger(lookups: Lookups, words: [Word], article: Word) -> Word {
  require words.size > 0

  claim lookups.triggers.has(result.senses)
    and ends_longer_trigger(lookups, result, article.as_given(), article.text)
  claim result.gap.bytes + result.as_given().bytes
    == given_text(words) + article.gap.bytes + article.as_given().bytes

  first = words[0]
  var before: Text = first.as_given()
  for at in 1..words.size {
    invariant first.gap.bytes + before.bytes == given_text(words[..at])

    before.add(words[at].gap)
    before.add(words[at].as_given())
  }

  before.add(article.gap)
  text = before + article.text
  senses = lookups.triggers.without_sense(lookups.triggers.find(text))
  lookups.make_trigger(
    first,
    text,
    given: before + article.as_given(),
    senses: senses,
    role: :as_read,
  )
}

// Returns the earliest of the words from which they spell a trigger, once the article is added.
fn longer_trigger_start(lookups: Lookups, words: [Word], article: Word) -> Size? {
  claim if result is some(start) { start < words.size and words[start..].all(may_join_trigger) }

  var found: Size? = none, text = article.gap + article.text
  for at in reverse max(0, words.size + 1 - lookups.triggers.most_words)..words.size {
    word = words[at]
    if not may_join_trigger(word) { break }
    may_start = at == 0 or not is_ending(word.gap, word.text)
    if may_start and not lookups.triggers.find(word.text + text).is_empty() { found = at }
    if letters.paragraph_size(word.gap) < word.gap.size { break }
    text = word.gap + word.text + text
  }

  found
}

fn may_join_trigger(word: Word) -> Bool {
  word.role is :as_read
    and word.given is none
    and word.sense_name is none
    and not word.is_value
    and not word.has_unchanging_text()
}

fn past_article(lookups: Lookups, name: Word, split: Split) -> Word {
  proved require lookups.triggers.suits(lookups.tables) and lookups.triggers.has(split.senses)

  claim is_rest_of(lookups, result, split)
    and result.gap == split.space
    and result.kept == name.kept

  // The entry that a value starts with may be just the article's.
  listed_as = split_text(lookups, name.entry?.word else "")
  own: Entry? = if listed_as is none { none } else { name.entry }
  (base_forms, is_listed) = find_base_forms(lookups, split, own, name.lettering)
  is_word = listed_as is some(spelled)
    and not verbatim.starts_with_two_capitals(lookups.tables.alphabet, spelled.rest)
  Word {
    gap: split.space,
    text: split.rest,
    origin: :dictionary_form,
    entry: if is_listed { agreeing_entry(name.text, own, base_forms) } else { own },
    senses: [],
    immunity: :own_article,
    has_unread_words: true,
    kept: name.kept,
    lettering: name.lettering,
    role: :past_article(Name {
      text: name.text,
      article: split.senses,
      base_forms: narrow_genders(base_forms, own?.gender else lookups.default_gender),
      is_listed: is_listed or is_word,
    }),
  }
}

// Returns the likeliest base forms that the article would spell as the name does, and whether
// they're listed words. Those come first, then any that it would mutate, and then the rest as it's
// spelled.
fn find_base_forms(
  lookups: Lookups,
  split: Split,
  own: Entry?,
  lettering: Lettering,
) -> (List<BaseForm>, Bool) {
  proved require lookups.triggers.suits(lookups.tables) and lookups.triggers.has(split.senses)

  claim every each in result.0 { is_base_form(lookups, each, split) }

  own_resists = own?.resists else []
  var listed = List<BaseForm>(), unlisted = List<BaseForm>()
  for candidate in forms.undo_by_tables(lookups.tables, lookups.vocabulary, split.rest) {
    form = lettering.undone_form(candidate.word)
    found = lookups.vocabulary.find(form)?.entry
    resists = (found?.resists else []) + own_resists
    for gender in Gender.all {
      unlisted.push(BaseForm {
        form,
        entry: Entry { word: form, number: own?.number else :singular, resists },
        gender,
      })

      if found is some(entry) and (entry.gender else gender) == gender {
        listed.push(BaseForm { form, entry: Entry { ..entry, resists }, gender })
      }
    }
  }

  listed.retain(each => gives(lookups, each, split))
  if not listed.is_empty() { return (listed, true) }
  mutated = unlisted.filter(each => each.form != split.rest and gives(lookups, each, split))
  if not mutated.is_empty() { return (mutated, false) }
  unlisted.retain(each => each.form == split.rest)
  unmutated = unlisted.filter(each => gives(lookups, each, split))
  (if unmutated.is_empty() { unlisted } else { unmutated }, false)
}

// Where a form could have either gender, keeps only the one that's expected.
fn narrow_genders(base_forms: [BaseForm], expected: Gender?) -> List<BaseForm> {
  base_forms.filter(each => {
    each.gender == expected
      or not base_forms.any(other => other.form == each.form and other.gender == expected)
  })
}

fn gives(lookups: Lookups, base_form: BaseForm, split: Split) -> Bool {
  proved require lookups.triggers.suits(lookups.tables) and lookups.triggers.has(split.senses)

  key = lookups.tables.form_key(split.rest)
  split.senses.any(id => {
    lookups.tables.form_key(
      lookups.triggers.sense(id).mutate(lookups.tables, base_form, :ordinary).0
    ) == key
  })
}

// Returns what adjectives agree with: the name's own entry, or else the word after its article.
fn agreeing_entry(name: Str, own: Entry?, listed: [BaseForm]) -> Entry? {
  if own?.gender is not none { return own }
  first = listed.first()?.entry else return own
  is_clear =
    listed.all(each => each.entry.gender == first.gender and each.entry.number == first.number)
  if not is_clear or first.gender is none { return own }
  Entry { ..(own else Entry { word: name }), gender: first.gender, number: first.number }
}

// Whether each word is one of the given ones, perhaps with a name's article that it already holds.
pub spec fn is_dropping_of(triggers: Triggers, kept: [Word], words: [Word]) -> Bool {
  every word in kept {
    words.has(word) or any before in words {
      word == Word { ..before, given: word.given } and any article in words {
        article.role is :article
          and word.as_given().ends_with(article.as_given())
          and triggers.has(before.senses)
          and is_doubled(triggers, before, article) returns true
      }
    }
  }
}

// Drops a name's article after a trigger that already has it. This comes after contracting, which
// can make such a trigger.
pub fn drop_doubled_articles(triggers: Triggers, take words: List<Word>) -> List<Word> {
  proved require has_senses_of(triggers, words)

  claim if succeeds {
    has_senses_of(triggers, result) and keeps_words(result, old words)
  }

  claim if succeeds { is_dropping_of(triggers, result, old words) }

  var kept = List<Word>()
  for at, word in take words {
    invariant has_senses_of(triggers, kept) and keeps_words(kept, (old words)[..at])
    invariant is_dropping_of(triggers, kept, old words)

    prove given_text((old words)[..at + 1])
      == given_text((old words)[..at]) + word.gap.bytes + word.as_given().bytes
    spec earlier = kept
    if word.role is :article
        and edit kept.last() is some(before)
        and is_doubled(triggers, before, word) {
      before.given = before.as_given() + word.gap + word.as_given()
      prove kept[..kept.size - 1] == earlier[..kept.size - 1]
      prove given_text(kept)
        == given_text(kept[..kept.size - 1]) + given_text(kept[kept.size - 1..])
      prove given_text(earlier)
        == given_text(earlier[..kept.size - 1]) + given_text(earlier[kept.size - 1..])
      prove every place, each in earlier {
        kept[place] == Word { ..each, given: kept[place].given }
      }
    } else {
      kept.push(word)
    }
  }

  kept
}

// Fails if the word before has some other article.
fn is_doubled(triggers: Triggers, before: Word, article: Word) -> Bool {
  proved require triggers.has(before.senses)

  held = before.senses.flat_map(id => triggers.articles_in(id))
  if held.is_empty() { return false }
  if before.senses.size > 1 { fail Error.needs_sense(before.text) }
  if not article.senses.any(id => held.has(id)) { fail Error.other_article(before.text) }
  true
}
