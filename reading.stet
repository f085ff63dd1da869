// Splits text into words, and finds each one in the vocabulary and among the triggers.

part joining, proofs/reading

import unicode
import ./forms { Forms }
import ./grammar { Entry, Kind }
import ./letters { Span }
import ./senses
import ./tables { Tables }
import ./triggers { Reading, Triggers }
import ./verbatim
import ./vocabulary { Match, Vocabulary }

// A stretch of a phrase, or of a message whose slots have been filled.
pub type Part =
  | written(Str)
  | dictionary_forms(Str)
  | value(text: Str, is_unchanging: Bool)
  | joined(Joined)
  | slot_end  // Follows each value, even one that's then bracketed or joined. It has no text.

pub fn Part.text(self) -> Str {
  from self

  match self {
    :written(text) | :dictionary_forms(text) | :value(text, _) => text
    :joined(joined) => joined.text
    :slot_end => ""
  }
}

pub spec fn Part.source(self) -> [u8] { @text().bytes }

fn Part.origin(self) -> Origin {
  match self {
    :written(_) | :slot_end => :written
    :dictionary_forms(_) | :value(_, _) => :dictionary_form
    :joined(joined) => if joined.is_written { :written } else { :dictionary_form }
  }
}

fn Part.is_value_of_words(self) -> Bool {
  self is :value(value, _) and not letters.split_around_words(value).1.is_empty()
}

pub type Origin =
  | dictionary_form  // It takes whatever mutation its place calls for.
  | written  // A message's own word, which is never mutated, since it may have been already.
  | written_mutated  // The same, where it's a mutated form of its entry.

// What fitting a word to its neighbors has made of it.
pub type Role = as_read | contraction | article | past_article(Name)

// A name that has been divided after its article.
pub data Name {
  text: Text,               // All of it, for errors.
  article: List<Size>,      // Its article's senses.
  readings: List<Reading>,  // What the word after the article could be.
  is_listed: Bool,          // The vocabulary shows that word to be no acronym.
}

// The end of a word, from the first value in it that's marked unchanging. Each of its pieces came
// from one part of the message, so a tag can only stand between two of them.
pub type Kept { pub readonly text: Text = "", pub readonly pieces: List<Text> = [] }
  claim @text == @pieces.flat_map(piece => piece.bytes)

fn Kept.add(edit self, piece: Str) {
  claim @text == old @text + piece and @pieces == old @pieces + [piece]

  @text.add(piece)
  @pieces.push(piece)
}

// Whether one of the pieces has the whole text.
pub spec fn is_in_one(pieces: [Text], text: [u8]) -> Bool {
  any piece in pieces { piece.bytes.contains(text) }
}

// A word, or several that the grammar lists together, such as a name.
pub data Word {
  gap: Text,  // The spaces and punctuation before it.
  text: Text,
  origin: Origin,
  entry: Entry?,
  sense_name: Text? = none,  // As in ei:her. It's markup, so it's left out of the result.
  senses: List<Size>,  // What it could mean as a trigger.
  is_particle: Bool,  // A trigger that isn't in the vocabulary, and so is never mutated.
  is_value: Bool = false,  // It's a value that isn't only a trigger, or it runs into one.
  has_unread_words: Bool = false,  // A value that goes on past its first entry or trigger.
  kept: Kept = Kept {},
  role: Role = :as_read,
  given: Text? = none,  // The word or words that it was made from, if they're spelled otherwise.
  is_in_sign: Bool = false,  // Its paragraph has no small letters, and mustn't gain any.
}

pub fn Word.as_given(self) -> Str {
  from self

  @given else @text
}

pub fn Word.is_unchanging(self) -> Bool { @entry is some(entry) and entry.is_unchanging }

pub spec fn Word.is_written_as_read(self) -> Bool {
  @origin is not :dictionary_form and @role is :as_read and @given is none
}

pub spec fn Word.with_gap(self) -> [u8] { @gap.bytes + @text.bytes }

// All of the text that the word was read from.
spec fn Word.source(self) -> [u8] {
  @with_gap() + if @sense_name is some(name) { ":" + name.bytes } else { [] }
}

spec fn source_of(words: [Word]) -> [u8] { words.flat_map(word => word.source()) }

pub spec fn given_text(words: [Word]) -> [u8] {
  words.flat_map(word => word.gap.bytes + word.as_given().bytes)
}

// Whether the fitted words stand for the same text as the others, and still have what's unchanging.
pub spec fn keeps_words(fitted: [Word], words: [Word]) -> Bool {
  given_text(fitted) == given_text(words) and every word in words {
    if word.has_fixed_text() {
      any each in fitted { each.keeps(word) }
    }
  }
}

// A name's article may be dropped, whatever its own entry says.
pub spec fn Word.has_fixed_text(self) -> Bool {
  @role is not :article and (@is_unchanging() or not @kept.text.is_empty())
}

pub spec fn Word.keeps(self, word: Word) -> Bool {
  @role is not :article
    and @kept == word.kept
    and (not word.text.ends_with(word.kept.text) or @text.ends_with(@kept.text))
    and (not word.is_unchanging() or (@is_unchanging() and @text == word.text))
}

// Whether the word, without its gap, comes from between these offsets in the source.
spec fn lies_between(words: [Word], at: Int, start: Int, end: Int) -> Bool {
  0 <= at < words.size
    and start <= source_of(words[..at]).size + words[at].gap.size
    and source_of(words[..at]).size + words[at].source().size <= end
}

spec fn offset_of(parts: [Part], at: Int) -> Int {
  parts.first_items(at).flat_map(part => part.source()).size
}

// A word that the grammar doesn't list is taken for a noun, as most names are.
pub fn Word.kind(self) -> Kind {
  @entry?.kind else if @is_particle { :other } else { :noun }
}

// Whether adjectives could agree with this word, or with a noun that's inside it.
pub fn Word.may_hold_noun(self) -> Bool { @kind() is :noun or @has_unread_words }

// For a word and the one before it to affect each other, they have to be in one paragraph, with
// only space between them. One that starts with an apostrophe is already joined to something, even
// if a value has left only space before it.
pub fn is_linked(words: [Word], at: Int) -> Bool {
  if not 0 < at < words.size or letters.starts_with_apostrophe(words[at].as_given()) {
    return false
  }

  gap = words[at].gap
  not gap.is_empty() and unicode.trim(gap).is_empty() and letters.paragraph_size(gap) == gap.size
}

// Whether the word is linked to the one before it, and is on the same line.
pub fn is_beside(words: [Word], at: Int) -> Bool {
  is_linked(words, at) and not letters.has_line_break(words[at].gap)
}

pub spec fn has_senses_of(triggers: Triggers, words: [Word]) -> Bool {
  every word in words { triggers.has(word.senses) }
}

pub type Reader {
  tables: read Tables,
  pub readonly vocabulary: read Vocabulary,
  forms: read Forms,
  pub readonly triggers: read Triggers,
  pub readonly words: List<Word> = [],
  pub readonly gap: Text = "",   // What has been read since the last word.
  is_at_slot_end: Bool = false,  // No text has been read since a slot ended.
}
  claim has_senses_of(@triggers, @words)

spec fn Reader.source(self) -> [u8] { source_of(@words) + @gap.bytes }

// Whether the words and gaps make up the parts, with nothing lost, and each word is read as the
// part that it lies in calls for.
pub spec fn Reader.has_read(self, parts: [Part]) -> Bool {
  opaque

  @source() == parts.flat_map(part => part.source())
    and every at, word in @words {
      any place, part in parts {
        lies_between(@words, at, offset_of(parts, place), offset_of(parts, place + 1))
          and is_read_as(@vocabulary, @triggers, word, part)
      }
    }
    and every part in parts {
      if part.is_one_word() {
        any word in @words { is_read_as(@vocabulary, @triggers, word, part) }
      }
    }
}

spec fn Part.is_one_word(self) -> Bool {
  @is_value_of_words() or (self is :joined(joined) and joined.has_value)
}

pub proof fn words_are_as_read(reader: Reader, parts: [Part]) {
  require reader.has_read(parts)

  claim every word in reader.words { word.role is :as_read }
}

// Text with no colon names no sense, so its words and gaps are all that there is to it.
pub proof fn plain_text_is_kept(reader: Reader, parts: [Part]) {
  require reader.has_read(parts)

  claim if parts is [:written(text)] and not text.has(':') {
    every word in reader.words { word.is_written_as_read() }
      and reader.words.flat_map(word => word.with_gap()) + reader.gap.bytes == text
  }

  [:written(text)] = parts else return
  if text.has(':') { return }
  prove every at, word in reader.words { word.sense_name is none } by {
    // A word that named a sense would have a colon after it in the text.
    prove if word.sense_name is not none {
      text[source_of(reader.words[..at]).size + word.gap.size + word.text.size] == ':'
    }
  }
}

spec fn is_read_as(known: Vocabulary, triggers: Triggers, word: Word, part: Part) -> Bool {
  opaque

  (word.origin is :dictionary_form) == (part.origin() is :dictionary_form)
    and word.role is :as_read
    and word.given is none
    and match part {
      :value(value, is_unchanging) => is_value(known, triggers, word, value, is_unchanging)
      :joined(joined) if joined.has_value => is_joined(known, triggers, word, joined)
      else => is_looked_up(known, triggers, word)
    }
}

// A word has the entry and the senses that its spelling has, unless it's a mutated form. The one
// entry that's passed over is a name's, for a trigger that's spelled like it, and that's lowercase
// or has a sense. A variant with no entry of its own may have its trigger's. A sense that's named
// is the trigger's own, though as an ending that has no senses.
spec fn is_looked_up(known: Vocabulary, triggers: Triggers, word: Word) -> Bool {
  opaque

  (word.sense_name is none
      or triggers.are_named(word.senses, word.sense_name)
      or (word.senses.is_empty()
        and word.sense_name is some(name)
        and triggers.has_sense(word.text, name)))
    and (word.origin is :written_mutated or is_identified(known, triggers, word))
}

spec fn is_identified(known: Vocabulary, triggers: Triggers, word: Word) -> Bool {
  listed = triggers.find(word.text)
  is_like_name = listed.size > 0
    and (word.sense_name is not none or not letters.is_capitalized(word.text))
    and known.get(word.text) is some(name)
    and letters.is_capitalized(name.word)
  is_unlisted = known.get(word.text) is none or is_like_name
  has_triggers_entry =
    word.senses is [id] and triggers.has([id]) and word.entry == known.get(triggers.sense(id).word)
  every each in word.senses { listed.has(each) }
    and (word.entry == known.get(word.text)
      or (is_unlisted and (word.entry is none or has_triggers_entry)))
}

spec fn is_value(
  known: Vocabulary,
  triggers: Triggers,
  word: Word,
  value: Str,
  is_unchanging: Bool,
) -> Bool {
  word.text == letters.trim_to_words(value)
    and word.origin is :dictionary_form
    and word.senses.is_empty()
    and word.sense_name is none
    and if is_unchanging {
      word.is_unchanging() and word.kept.text == word.text and word.kept.pieces == [word.text]
    } else if gives_way_to_article(triggers, known.find(word.text), word.text) {
      word.entry is none
    } else {
      word.entry == known.find(word.text)?.entry
    }
}

spec fn is_joined(known: Vocabulary, triggers: Triggers, word: Word, joined: Joined) -> Bool {
  word.text == joined.text
    and word.kept == joined.kept
    and word.sense_name is none
    and if joined.kept.text == joined.text {
      word.is_unchanging()
    } else {
      word.has_unread_words or is_looked_up(known, triggers, word)
    }
}

// Whether this reader is the earlier one, with just this part's text and words added.
spec fn Reader.continues(self, earlier: Reader, added: [u8], part: Part) -> Bool {
  identical(@vocabulary, earlier.vocabulary)
    and identical(@triggers, earlier.triggers)
    and @source() == earlier.source() + added
    and earlier.words.is_prefix_of(@words)
    and every at in earlier.words.size..@words.size {
      lies_between(@words, at, earlier.source().size, @source().size)
        and is_read_as(@vocabulary, @triggers, @words[at], part)
    }
}

// Whether this reader is the earlier one, with one word added that was read from this text.
spec fn Reader.has_added(self, earlier: Reader, text: [u8], origin: Origin) -> Bool {
  identical(@vocabulary, earlier.vocabulary)
    and identical(@triggers, earlier.triggers)
    and @words.last() is some(word)
    and @words == earlier.words + [word]
    and @gap == ""
    and word.gap == earlier.gap
    and word.role is :as_read
    and word.given is none
    and word.source() == earlier.gap.bytes + text
    and (word.origin is :dictionary_form) == (origin is :dictionary_form)
    and is_looked_up(@vocabulary, @triggers, word)
}

pub fn Reader.new(
  tables: read Tables,
  known: read Vocabulary,
  forms: read Forms,
  triggers: read Triggers,
  parts: [Part],
) -> Reader {
  from tables, known, forms, triggers

  claim if succeeds {
    identical(result.vocabulary, known) and identical(result.triggers, triggers)
  }

  claim if succeeds { result.has_read(parts) }

  var reader = Reader { tables, vocabulary: known, forms, triggers }
  for at, part in parts {
    invariant reader.has_read(parts[..at])

    spec earlier = reader
    reader.add(part)
    prove if part.is_one_word() {
      is_read_as(known, triggers, reader.words[earlier.words.size], part)
    }
  }

  spec unmarked = reader
  reader.mark_signs(verbatim.find_signs(reader.words, reader.gap))
  proof signs_change_no_reading(unmarked, reader, parts)
  reader
}

// Whether this reader is the other one, apart from which of its words are in a sign.
pub spec fn Reader.is_marking_of(self, other: Reader) -> Bool {
  identical(@vocabulary, other.vocabulary)
    and identical(@triggers, other.triggers)
    and @gap == other.gap
    and @words.size == other.words.size
    and every at, word in other.words {
      @words[at] == Word { ..word, is_in_sign: @words[at].is_in_sign }
    }
}

pub fn Reader.mark_signs(edit self, is_in_sign: [Bool]) {
  proved require is_in_sign.size == @words.size

  claim @is_marking_of(old self)

  for at, edit word in @words { word.is_in_sign = is_in_sign[at] }
}

fn Reader.add(edit self, part: Part) {
  claim if succeeds { @continues(old self, part.source(), part) }
  claim if succeeds and part.is_one_word() { @words.size > old @words.size }

  match part {
    :value(text, is_unchanging) => @add_value(text, is_unchanging)
    :joined(joined) if joined.has_value => @add_joined(joined)
    :slot_end => @is_at_slot_end = true
    else => @add_text(part.text(), part.origin())
  }

  if not part.text().is_empty() { @is_at_slot_end = false }
}

fn Reader.add_text(edit self, text: Str, origin: Origin) {
  proved require origin is not :written_mutated

  spec part = if origin is :written { Part.written(text) } else { Part.dictionary_forms(text) }

  claim if succeeds { @continues(old self, text, part) }

  if text.is_empty() { return }
  var at = 0
  named = senses.find(@triggers, text)
  for done, each in named {
    invariant at == if done == 0 { 0 } else { named[done - 1].end }
    invariant text.is_boundary(at) and @continues(old self, text[..at], part)

    @add_words(text[at..each.start], origin)
    @add_named(text[each.start..each.colon], text[each.colon + 1..each.end], origin)
    at = each.end
  }

  @add_words(text[at..], origin)
}

fn Reader.add_named(edit self, trigger: Str, name: Str, origin: Origin) {
  proved require origin is not :written_mutated and @triggers.has_sense(trigger, name)

  claim if succeeds {
    @has_added(old self, trigger.bytes + ":" + name.bytes, origin)
  }

  @push(Word { ..@identify(trigger, origin, has_sense: true), sense_name: name })
}

fn Reader.add_words(edit self, text: Str, origin: Origin) {
  proved require origin is not :written_mutated

  spec part = if origin is :written { Part.written(text) } else { Part.dictionary_forms(text) }

  claim if succeeds { @continues(old self, text, part) }

  // An apostrophe that doesn't follow a word is an opening quotation mark. Before a trigger, any
  // slot counts as a word.
  follows_word = (@gap.is_empty() and not @words.is_empty())
    or (@is_at_slot_end and @starts_with_joined_trigger(text))
  quotes = if follows_word { "" } else { letters.opening_quotes(text) }
  @gap.add(quotes)
  mailboxes = verbatim.find_mailboxes(text, 0)
  var at = quotes.size, paragraph_end = 0
  while letters.next_word(text, at) is some(next) {
    decreases text.size - at
    invariant text.is_boundary(at) and @continues(old self, text[..at], part)

    if paragraph_end < next.end {
      paragraph_end = next.end + letters.paragraph_size(text[next.end..])
    }

    @gap.add(text[at..next.start])
    rest = text[next.start..paragraph_end]
    used = @add_word(rest, next.end - next.start, origin, offset => {
      letters.covers(mailboxes, next.start + offset)
    })

    at = next.start + used
  }

  @gap.add(text[at..])
}

fn Reader.starts_with_joined_trigger(self, text: Str) -> Bool {
  letters.starts_with_apostrophe(text) and @triggers.longest_match(text) > 0
}

// A value is one word, however many it holds, so nothing inside it is a trigger or is mutated.
fn Reader.add_value(edit self, value: Str, is_unchanging: Bool) {
  claim @continues(old self, value, :value(value, is_unchanging))
  claim letters.trim_to_words(value).is_empty() or @words.size > old @words.size

  (before, text, after) = letters.split_around_words(value)
  @gap.add(before)
  if text.is_empty() {
    @gap.add(after)
    return
  }

  var found = @vocabulary.find(text)
  if not is_unchanging and gives_way_to_article(@triggers, found, text) { found = none }
  entry: Entry? = if is_unchanging { unchanging(found?.entry, text) } else { found?.entry }
  trigger_size = @triggers.longest_match(text)
  is_particle = entry is none and trigger_size > 0
  has_unread_words = max(found?.size else 0, trigger_size) < text.size
  var kept = Kept {}
  if is_unchanging { kept.add(text) }
  gap = replace(edit @gap, after)
  @words.push(Word {
    gap,
    text,
    origin: :dictionary_form,
    entry,
    senses: [],
    is_particle,
    is_value: true,
    has_unread_words,
    kept,
  })
}

// Without its capitals, "an post" isn't An Post.
fn gives_way_to_article(triggers: Triggers, found: Match?, text: Str) -> Bool {
  found is some(name) and name.lacks_capitals and triggers.article_size(text) > 0
}

fn unchanging(take entry: Entry?, text: Str) -> Entry {
  Entry { ..(entry else Entry { word: text }), is_unchanging: true }
}

// Adds the word that the text starts with, and returns how much of the text that used. That's at
// least `first_size`, the size of the text's first word, and more for a name or a sense. A colon in
// an e-mail address names no sense.
fn Reader.add_word(
  edit self,
  text: Str,
  first_size: Size,
  origin: Origin,
  is_in_mailbox: fn(Size) -> Bool,
) -> Size {
  require text.is_boundary(first_size)

  claim if succeeds { text.is_boundary(result) and result >= first_size }
  claim identical(@vocabulary, old @vocabulary) and identical(@triggers, old @triggers)
  claim if succeeds { @has_added(old self, text.bytes[..result], origin) }

  var word = @read_word(text, first_size, text.size, origin)
  if origin is :dictionary_form and @hidden_name_start(word, text, first_size) is some(start) {
    word = @read_word(text, first_size, start, origin)
  }

  // Here a sense can only be on a mutated form of its trigger, or be one that's refused.
  var used = word.text.size
  if @sense_after(word, text[used..]) is some(name)
      and not @is_at_ending(word.text)
      and not is_in_mailbox(used) {
    word.sense_name = name
    used += 1 + name.size
  }

  // These steps keep the claim on the new word quick to prove.
  prove word.origin is :written_mutated or is_identified(@vocabulary, @triggers, word)
  prove word.source() == word.gap.bytes + text.bytes[..used]
  @push(word)
  prove @words.last() is some(added) and is_looked_up(@vocabulary, @triggers, added)
  used
}

fn Reader.is_at_ending(self, text: Str) -> Bool { not @words.is_empty() and is_ending(@gap, text) }

// Adds the word after the gap that has been read, with the senses that it can have there.
fn Reader.push(edit self, take word: Word) {
  proved require @triggers.has(word.senses)

  if @is_at_ending(word.text) {
    word = Word { ..word, senses: [], is_particle: false }
  } else {
    word.senses = @triggers.narrow(word.text, word.senses, word.sense_name)
  }

  if word.is_particle and entry_of_trigger(@vocabulary, @triggers, word.senses) is some(entry) {
    word = Word { ..word, entry, is_particle: false }
  }

  word.gap = replace(edit @gap, "")
  @words.push(word)
}

// Finds the word that the text starts with. A trigger has to fit in the first `room` bytes.
fn Reader.read_word(self, text: Str, first_size: Size, room: Int, origin: Origin) -> Word {
  require text.is_boundary(first_size)

  claim text.is_boundary(result.text.size) and result.text == text[..result.text.size]
  claim result.text.size >= first_size
    and result.sense_name is none
    and result.role is :as_read
    and result.given is none
    and @triggers.has(result.senses)
  claim result.origin == origin or (origin is :written and result.origin is :written_mutated)

  var size = @word_size(text, first_size, room)
  if origin is :written and @forms.long_form_size(text) is some(long) { size = max(size, long) }
  word = @identify(text[..size], origin)
  if origin is :written and word.entry is none and not word.is_particle {
    if @only_dictionary_form(word.text) is some(form) {
      return Word { ..@identify(form, :written_mutated), text: word.text }
    }
  }

  word
}

// The text starts with the word. If that's a trigger that has taken a listed name's article, as
// "ar an" has in "ar An Ghearmáin", returns where the name starts.
fn Reader.hidden_name_start(self, word: Word, text: Str, first_size: Size) -> Size? {
  require text.is_boundary(word.text.size), text.is_boundary(first_size)

  if word.senses.is_empty() { return none }
  var end = first_size
  while end < word.text.size and letters.next_word(text, end) is some(inner) {
    decreases word.text.size - end

    end = inner.end
    size = word.text.size - inner.start
    found = @find_entry(text[inner.start..]) else continue
    if found.size > size
        and @triggers.article_size(text[inner.start..]) == size
        and letters.starts_with_space(text[word.text.size..]) {
      return inner.start
    }
  }

  none
}

// Returns the name of the sense that the text after a trigger gives it, as in ei:her.
fn Reader.sense_after(self, word: Word, after: Str) -> Str? {
  from after

  proved require @triggers.has(word.senses)

  if not @triggers.has_named_sense(word.senses) { return none }
  name = letters.first_word(try after.strip_prefix(":"))
  if name.is_empty() { none } else { name }
}

// A variant, such as tuag, has the entry that its trigger has. That's never a name's.
pub fn entry_of_trigger(known: Vocabulary, triggers: Triggers, senses: [Size]) -> Entry? {
  proved require triggers.has(senses)

  [id] = senses else return none
  entry = try known.get(triggers.sense(id).word)
  if letters.is_capitalized(entry.word) { none } else { entry }
}

// Whether the text carries on the word before it, as in `{hour}am`, and so can't be a trigger.
pub fn is_ending(gap: Str, text: Str) -> Bool {
  (gap == "-" or gap.is_empty()) and not letters.starts_with_apostrophe(text)
}

// The longest listed spelling wins, unless it would take in just the start of an unchanging name,
// as the trigger "ar an" would in "ar An Post".
fn Reader.word_size(self, text: Str, shortest: Size, room: Int) -> Size {
  require text.is_boundary(shortest)

  claim text.is_boundary(result) and result >= shortest

  var size = max(shortest, @longest_match(text, room))
  while @end_before_split_name(text, shortest, size) is some(end) {
    decreases size

    size = max(shortest, @longest_match(text[..end], room))
  }

  size
}

// If an unchanging name starts inside the text's first `size` bytes and runs past them, returns
// where the word before that name ends.
fn Reader.end_before_split_name(self, text: Str, first_end: Size, size: Size) -> Size? {
  require text.is_boundary(first_end), text.is_boundary(size)

  claim if result is some(end) { first_end <= end < size and text.is_boundary(end) }

  if size == first_end or @unchanging_size(text[..size]) == size { return none }
  var end = first_end
  while end < size and letters.next_word(text, end) is some(inner) {
    decreases size - end

    if @unchanging_size(text[inner.start..]) is some(name) and inner.start + name > size {
      return end
    }

    end = inner.end
  }

  none
}

// Returns the size of the unchanging name that the text starts with.
fn Reader.unchanging_size(self, text: Str) -> Size? {
  found = try @find_entry(text)
  if found.entry.is_unchanging { found.size } else { none }
}

fn Reader.longest_match(self, text: Str, room: Int) -> Size {
  claim text.is_boundary(result)

  max(@find_entry(text)?.size else 0, @triggers.longest_match(text.first_bytes(room)))
}

// A name that lacks its capitals gives way to a trigger, so "an post" isn't An Post.
fn Reader.find_entry(self, text: Str) -> Match? {
  claim if result is some(found) { text.is_boundary(found.size) }

  found = try @vocabulary.find(text)
  if found.lacks_capitals and @triggers.longest_match(text) > 0 { none } else { found }
}

// If a name is spelled like a trigger, as Dan is like dan, a capital says which it is, unless a
// sense does.
fn Reader.identify(self, text: Str, origin: Origin, has_sense: Bool = false) -> Word {
  var entry = @vocabulary.get(text), senses = @triggers.find(text)
  if entry is some(name) and letters.is_capitalized(name.word) and not senses.is_empty() {
    if letters.is_capitalized(text) and not has_sense { senses = [] } else { entry = none }
  }

  Word {
    gap: "",
    text,
    origin,
    is_particle: entry is none and not senses.is_empty(),
    entry,
    senses,
  }
}

// Lets "y gath {colour}" find the gender of cath.
fn Reader.only_dictionary_form(self, form: Str) -> Text? {
  candidates = @forms.candidates(@tables.form_key(form))
  first = try candidates.first()
  if candidates.all(each => each.word == first.word) { first.word } else { none }
}
