// Reads the parts of a phrase or a message into words.

part proofs/reading

import ./layout { Layout }
import ./letters { Span }
import ./lookups { Lookups }
import ./parts { Joined, Part, offset_of }
import ./passages { Passage, is_looked_up, is_read_as, lies_between, source_of }
import ./senses
import ./walking { Walk }
import ./words { Kept, Origin, Word, has_senses_of, is_ending }

pub fn read_parts(lookups: Lookups, parts: [Part]) -> Passage {
  claim if succeeds {
    result.is_reading_of(lookups, parts) and has_senses_of(lookups.triggers, result.words)
  }

  var reader = Reader { lookups }, follows_slot = false
  for at, part in parts {
    invariant reader.passage().is_reading_of(lookups, parts[..at])

    spec earlier = reader
    reader.add(part, follows_slot)
    proof reading_continues(earlier, reader, parts, at)
    follows_slot = part is :slot_end or (follows_slot and part.text().is_empty())
  }

  Passage { words: take reader.words, ending: take reader.gap }
}

type Reader {
  lookups: Lookups,
  words: List<Word> = [],
  gap: Text = "",  // What has been read since the last word.
}
  claim has_senses_of(@lookups.triggers, @words)

fn Reader.add(edit self, part: Part, follows_slot: Bool) {
  claim if succeeds { @continues(old self, part.source(), part) }
  claim if succeeds and part.is_one_word() { @words.size > old @words.size }

  match part {
    :value(text, is_unchanging) => @add_value(text, is_unchanging)
    :joined(joined) if joined.has_value => @add_joined(joined)
    else => @add_text(part.text(), part.origin(), follows_slot)
  }
}

fn Reader.add_text(edit self, text: Str, origin: Origin, follows_slot: Bool) {
  proved require origin is not :written_mutated

  spec part = if origin is :written { Part.written(text) } else { Part.dictionary_forms(text) }

  claim if succeeds { @continues(old self, text, part) }

  if text.is_empty() { return }
  var at = 0
  named = senses.find_named(@lookups.triggers, text, senses.find_marks(text))
  for done, each in named {
    invariant at == if done == 0 { 0 } else { named[done - 1].mark.end }
    invariant text.is_boundary(at) and @continues(old self, text[..at], part)

    @add_words(text[at..each.start], origin, follows_slot and at == 0)
    @add_named(text[each.start..each.mark.start], text[each.mark.start + 1..each.mark.end], origin)
    at = each.mark.end
  }

  @add_words(text[at..], origin, follows_slot and at == 0)
}

fn Reader.add_named(edit self, trigger: Str, name: Str, origin: Origin) {
  proved require origin is not :written_mutated and @lookups.triggers.has_sense(trigger, name)

  claim if succeeds {
    @has_added(old self, trigger.bytes + ":" + name.bytes, origin)
  }

  @push(Word { ..@lookups.identify(trigger, origin, has_sense: true), sense_name: name })
}

fn Reader.add_words(edit self, text: Str, origin: Origin, follows_slot: Bool) {
  proved require origin is not :written_mutated

  spec part = if origin is :written { Part.written(text) } else { Part.dictionary_forms(text) }

  claim if succeeds { @continues(old self, text, part) }

  if text.is_empty() { return }
  layout = Layout.of_text(text, origin, follows_slot)
  var walk = Walk(@lookups, layout, follows_word: @gap.is_empty() and not @words.is_empty())
  while walk.next_word() is some(first) {
    decreases text.size - walk.at
    invariant @continues(old self, text[..walk.at], part)

    @gap.add(text[walk.at..first.start])
    @add_word(edit walk, first)
  }

  @gap.add(text[walk.at..])
}

fn Reader.add_word(edit self, edit walk: Walk, first: Span) {
  from constants

  proved require walk.is_ahead(first) and identical(walk.lookups, @lookups)

  claim identical(walk.lookups, old walk.lookups) and identical(walk.layout, old walk.layout)
  claim first.end <= walk.at
  claim if succeeds {
    @has_added(old self, walk.layout.text[first.start..walk.at], walk.layout.origin_at(first.start))
  }

  var word = walk.read_word(first, stop: walk.layout.text.size)
  if not @is_at_ending(word.text) { word.sense_name = walk.read_sense(word) }
  prove @may_push(word)
  prove word.with_sense() == walk.layout.text.bytes[first.start..walk.at]
  @push(word)
}

// A value is one word, however many it holds, so nothing inside it is a trigger or is mutated.
fn Reader.add_value(edit self, value: Str, is_unchanging: Bool) {
  claim @continues(old self, value, :value(value, is_unchanging))
  claim letters.trim_to_words(value).is_empty() or @words.size > old @words.size

  (before, text, after) = letters.split_around_words(value)
  @gap.add(before)
  if text.is_empty() {
    @gap.add(after)
    return
  }

  var found = @lookups.vocabulary.find(text), kept = Kept()
  if is_unchanging {
    kept.add(text)
  } else if @lookups.gives_way_to_article(found, text) {
    found = none
  }

  trigger_size = @lookups.triggers.longest_match(text)
  is_immune = found is none and trigger_size > 0 and not is_unchanging
  has_unread_words = max(found?.size else 0, trigger_size) < text.size
  gap = replace(edit @gap, after)
  @words.push(Word {
    gap,
    text,
    origin: :dictionary_form,
    entry: found?.entry,
    senses: [],
    immunity: if is_immune { :unlisted_trigger } else { none },
    is_value: true,
    has_unread_words,
    kept,
    lettering: :ordinary,
  })
}

// Like a value, this is one word however many it holds, and has the entry that it starts with.
fn Reader.add_joined(edit self, joined: Joined) {
  proved require joined.has_value

  claim if succeeds { @continues(old self, joined.text, :joined(joined)) }
  claim if succeeds { @words.size > old @words.size }

  text = joined.text
  size = max(letters.first_word(text).size, @lookups.longest_match(text, text.size))
  var word = @lookups.read_word(
    text,
    size,
    text.size,
    if joined.is_written { :written } else { :dictionary_form },
  )
  word.senses = @lookups.triggers.narrow(word.text, word.senses, none)
  if word.text != text {
    word = Word { ..word, text, senses: [], has_unread_words: true }
  }

  word.is_value = true
  word.kept = joined.kept
  if word.is_marked() { word.senses = [] }
  word.gap = replace(edit @gap, "")
  @words.push(word)
}

fn Reader.is_at_ending(self, text: Str) -> Bool { not @words.is_empty() and is_ending(@gap, text) }

// Adds the word after the gap that has been read, with the senses that it can have there.
fn Reader.push(edit self, take word: Word) {
  proved require @lookups.triggers.has(word.senses)

  claim if succeeds and (old self).may_push(old word) {
    @has_added(old self, (old word).with_sense(), old word.origin)
  }

  if @is_at_ending(word.text) {
    word = Word { ..word, senses: [], immunity: none }
  } else {
    word.senses = @lookups.triggers.narrow(word.text, word.senses, word.sense_name)
  }

  if word.entry is none and @lookups.entry_of_trigger(word.senses) is some(entry) {
    word = Word { ..word, entry, immunity: none }
  }

  word.gap = replace(edit @gap, "")
  @words.push(word)
}
