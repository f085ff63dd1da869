// Reads the parts of a phrase or a message into words.

part proofs/reading

import ./grammar { Entry }
import ./joining { is_joining_of, keeps_marked_values }
import ./layout { Layout }
import ./letters
import ./lookups { Lookups, entry_of_trigger }
import ./parts { Joined, Part, offset_of }
import ./senses
import ./triggers { Triggers }
import ./unchanging { Kept, is_in_one }
import ./verbatim
import ./vocabulary { Match }
import ./walking { Walk }
import ./words { Origin, Word, has_senses_of, is_ending, keeps_words }

spec fn source_of(words: [Word]) -> [u8] { words.flat_map(word => word.source()) }

// Whether the word, without its gap, comes from between these offsets in the source.
spec fn lies_between(words: [Word], at: Int, start: Int, end: Int) -> Bool {
  0 <= at < words.size
    and start <= source_of(words[..at]).size + words[at].gap.size
    and source_of(words[..at]).size + words[at].source().size <= end
}

pub type Reader {
  pub readonly lookups: Lookups,
  pub readonly words: List<Word> = [],
  pub readonly gap: Text = "",  // What has been read since the last word.
}
  claim has_senses_of(@lookups.triggers, @words)

spec fn Reader.source(self) -> [u8] { source_of(@words) + @gap.bytes }

// Whether the words and gaps make up the parts, with nothing lost, and each word is read as the
// part that it lies in calls for.
pub spec fn Reader.has_read(self, parts: [Part]) -> Bool {
  opaque

  @source() == parts.flat_map(part => part.source())
    and every at, word in @words {
      any place, part in parts {
        lies_between(@words, at, offset_of(parts, place), offset_of(parts, place + 1))
          and is_read_as(@lookups, word, part)
      }
    }
    and every part in parts {
      if part.is_one_word() {
        any word in @words { is_read_as(@lookups, word, part) }
      }
    }
}

pub proof fn words_are_as_read(reader: Reader, parts: [Part]) {
  require reader.has_read(parts)

  claim every word in reader.words { word.role is :as_read }
}

// Text with no colon names no sense, so its words and gaps are all that there is to it.
pub proof fn plain_text_is_kept(reader: Reader, parts: [Part]) {
  require reader.has_read(parts)

  claim if parts is [:written(text)] and not text.has(':') {
    every word in reader.words { word.is_written_as_read() }
      and reader.words.flat_map(word => word.with_gap()) + reader.gap.bytes == text
  }

  [:written(text)] = parts else return
  if text.has(':') { return }
  prove every at, word in reader.words { word.sense_name is none } by {
    // A word that named a sense would have a colon after it in the text.
    prove if word.sense_name is not none {
      text[source_of(reader.words[..at]).size + word.gap.size + word.text.size] == ':'
    }
  }
}

spec fn is_read_as(lookups: Lookups, word: Word, part: Part) -> Bool {
  opaque

  (word.origin is :dictionary_form) == (part.origin() is :dictionary_form)
    and word.role is :as_read
    and word.given is none
    and match part {
      :value(value, is_unchanging) => is_value(lookups, word, value, is_unchanging)
      :joined(joined) if joined.has_value => is_joined(lookups, word, joined)
      else => is_looked_up(lookups, word)
    }
}

// A word has the entry and the senses that its spelling has, unless it's a mutated form. A sense
// that's named is the trigger's own, though as an ending that has no senses.
spec fn is_looked_up(lookups: Lookups, word: Word) -> Bool {
  opaque

  (word.sense_name is none
      or lookups.triggers.are_named(word.senses, word.sense_name)
      or (word.senses.is_empty()
        and word.sense_name is some(name)
        and lookups.triggers.has_sense(word.text, name)))
    and (word.origin is :written_mutated or lookups.identifies(word))
}

spec fn is_value(lookups: Lookups, word: Word, value: Str, is_unchanging: Bool) -> Bool {
  word.text == letters.trim_to_words(value)
    and word.origin is :dictionary_form
    and word.senses.is_empty()
    and word.sense_name is none
    and if is_unchanging {
      word.is_unchanging() and word.kept.text == word.text and word.kept.pieces == [word.text]
    } else if gives_way_to_article(
      lookups.triggers,
      lookups.vocabulary.find(word.text),
      word.text,
    ) {
      word.entry is none
    } else {
      word.entry == lookups.vocabulary.find(word.text)?.entry
    }
}

spec fn is_joined(lookups: Lookups, word: Word, joined: Joined) -> Bool {
  word.text == joined.text
    and word.kept == joined.kept
    and word.sense_name is none
    and if joined.kept.text == joined.text {
      word.is_unchanging()
    } else {
      word.has_unread_words or is_looked_up(lookups, word)
    }
}

// Whether this reader is the earlier one, with just this part's text and words added.
spec fn Reader.continues(self, earlier: Reader, added: [u8], part: Part) -> Bool {
  identical(@lookups, earlier.lookups)
    and @source() == earlier.source() + added
    and earlier.words.is_prefix_of(@words)
    and every at in earlier.words.size..@words.size {
      lies_between(@words, at, earlier.source().size, @source().size)
        and is_read_as(@lookups, @words[at], part)
    }
}

// Whether this reader is the earlier one, with one word added that was read from this text.
spec fn Reader.has_added(self, earlier: Reader, text: [u8], origin: Origin) -> Bool {
  identical(@lookups, earlier.lookups)
    and @words.last() is some(word)
    and @words == earlier.words + [word]
    and @gap == ""
    and word.gap == earlier.gap
    and word.role is :as_read
    and word.given is none
    and word.source() == earlier.gap.bytes + text
    and (word.origin is :dictionary_form) == (origin is :dictionary_form)
    and is_looked_up(@lookups, word)
}

pub fn Reader.new(lookups: Lookups, parts: [Part]) -> Reader {
  from lookups

  claim if succeeds { identical(result.lookups, lookups) }
  claim if succeeds { result.has_read(parts) }

  var reader = Reader { lookups }, follows_slot = false
  for at, part in parts {
    invariant reader.has_read(parts[..at])

    spec earlier = reader
    reader.add(part, follows_slot)
    follows_slot = part is :slot_end or (follows_slot and part.text().is_empty())
    prove if part.is_one_word() { is_read_as(lookups, reader.words[earlier.words.size], part) }
  }

  spec unmarked = reader
  reader.mark_signs(verbatim.find_signs(reader.words, reader.gap))
  proof signs_change_no_reading(unmarked, reader, parts)
  reader
}

// Whether this reader is the other one, apart from which of its words are in a sign.
pub spec fn Reader.is_marking_of(self, other: Reader) -> Bool {
  identical(@lookups, other.lookups)
    and @gap == other.gap
    and @words.size == other.words.size
    and every at, word in other.words {
      @words[at] == Word { ..word, is_in_sign: @words[at].is_in_sign }
    }
}

pub fn Reader.mark_signs(edit self, is_in_sign: [Bool]) {
  proved require is_in_sign.size == @words.size

  claim @is_marking_of(old self)

  for at, edit word in @words { word.is_in_sign = is_in_sign[at] }
}

fn Reader.add(edit self, part: Part, follows_slot: Bool) {
  claim if succeeds { @continues(old self, part.source(), part) }
  claim if succeeds and part.is_one_word() { @words.size > old @words.size }

  match part {
    :value(text, is_unchanging) => @add_value(text, is_unchanging)
    :joined(joined) if joined.has_value => @add_joined(joined)
    else => @add_text(part.text(), part.origin(), follows_slot)
  }
}

fn Reader.add_text(edit self, text: Str, origin: Origin, follows_slot: Bool) {
  proved require origin is not :written_mutated

  spec part = if origin is :written { Part.written(text) } else { Part.dictionary_forms(text) }

  claim if succeeds { @continues(old self, text, part) }

  if text.is_empty() { return }
  var at = 0
  named = senses.find_named(@lookups.triggers, text, senses.find_marks(text))
  for done, each in named {
    invariant at == if done == 0 { 0 } else { named[done - 1].mark.end }
    invariant text.is_boundary(at) and @continues(old self, text[..at], part)

    @add_words(text[at..each.start], origin, follows_slot and at == 0)
    @add_named(text[each.start..each.mark.start], text[each.mark.start + 1..each.mark.end], origin)
    at = each.mark.end
  }

  @add_words(text[at..], origin, follows_slot and at == 0)
}

fn Reader.add_named(edit self, trigger: Str, name: Str, origin: Origin) {
  proved require origin is not :written_mutated and @lookups.triggers.has_sense(trigger, name)

  claim if succeeds {
    @has_added(old self, trigger.bytes + ":" + name.bytes, origin)
  }

  @push(Word { ..@lookups.identify(trigger, origin, has_sense: true), sense_name: name })
}

fn Reader.add_words(edit self, text: Str, origin: Origin, follows_slot: Bool) {
  proved require origin is not :written_mutated

  spec part = if origin is :written { Part.written(text) } else { Part.dictionary_forms(text) }

  claim if succeeds { @continues(old self, text, part) }

  if text.is_empty() { return }
  layout = Layout.of_text(text, origin, follows_slot)
  var walk = Walk(@lookups, layout, follows_word: @gap.is_empty() and not @words.is_empty())
  while walk.next_word() is some(first) {
    decreases text.size - walk.at
    invariant identical(walk.lookups, @lookups) and identical(walk.layout, layout)
    invariant @continues(old self, text[..walk.at], part)

    @gap.add(text[walk.at..first.start])
    var word = walk.read_word(first, stop: text.size)
    if not @is_at_ending(word.text) { word.sense_name = walk.read_sense(word) }
    @push(word)
  }

  @gap.add(text[walk.at..])
}

// A value is one word, however many it holds, so nothing inside it is a trigger or is mutated.
fn Reader.add_value(edit self, value: Str, is_unchanging: Bool) {
  claim @continues(old self, value, :value(value, is_unchanging))
  claim letters.trim_to_words(value).is_empty() or @words.size > old @words.size

  (before, text, after) = letters.split_around_words(value)
  @gap.add(before)
  if text.is_empty() {
    @gap.add(after)
    return
  }

  var found = @lookups.vocabulary.find(text)
  if not is_unchanging and gives_way_to_article(@lookups.triggers, found, text) { found = none }
  entry: Entry? = if is_unchanging { unchanging(found?.entry, text) } else { found?.entry }
  trigger_size = @lookups.triggers.longest_match(text)
  is_particle = entry is none and trigger_size > 0
  has_unread_words = max(found?.size else 0, trigger_size) < text.size
  var kept = Kept()
  if is_unchanging { kept.add(text) }
  gap = replace(edit @gap, after)
  @words.push(Word {
    gap,
    text,
    origin: :dictionary_form,
    entry,
    senses: [],
    is_particle,
    is_value: true,
    has_unread_words,
    kept,
  })
}

// Like a value, this is one word however many it holds, and has the entry that it starts with.
fn Reader.add_joined(edit self, joined: Joined) {
  proved require joined.has_value

  claim if succeeds { @continues(old self, joined.text, :joined(joined)) }
  claim if succeeds { @words.size > old @words.size }

  text = joined.text
  size = max(letters.first_word(text).size, @lookups.longest_match(text, text.size))
  var word = @lookups.read_word(
    text,
    size,
    text.size,
    if joined.is_written { :written } else { :dictionary_form },
  )
  word.senses = @lookups.triggers.narrow(word.text, word.senses, none)
  if word.text != text {
    word = Word { ..word, text, senses: [], has_unread_words: true }
  }

  if joined.kept.text == text {
    word.entry = unchanging(word.entry, text)
    word.senses = []
  }

  word.is_value = true
  word.kept = joined.kept
  word.gap = replace(edit @gap, "")
  @words.push(word)
}

// Without its capitals, "an post" isn't An Post.
fn gives_way_to_article(triggers: Triggers, found: Match?, text: Str) -> Bool {
  found is some(name) and name.lacks_capitals and triggers.article_size(text) > 0
}

fn unchanging(take entry: Entry?, text: Str) -> Entry {
  Entry { ..(entry else Entry { word: text }), is_unchanging: true }
}

fn Reader.is_at_ending(self, text: Str) -> Bool { not @words.is_empty() and is_ending(@gap, text) }

// Adds the word after the gap that has been read, with the senses that it can have there.
fn Reader.push(edit self, take word: Word) {
  proved require @lookups.triggers.has(word.senses)

  if @is_at_ending(word.text) {
    word = Word { ..word, senses: [], is_particle: false }
  } else {
    word.senses = @lookups.triggers.narrow(word.text, word.senses, word.sense_name)
  }

  if word.is_particle
      and entry_of_trigger(@lookups.vocabulary, @lookups.triggers, word.senses) is some(entry) {
    word = Word { ..word, entry, is_particle: false }
  }

  word.gap = replace(edit @gap, "")
  @words.push(word)
}
