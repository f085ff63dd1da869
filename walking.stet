// Walks through a text's words. Joining walks a whole message, to see what its parts divide, and
// the reader then walks each part. They have to find the same words, so they share these rules.

import ./layout { Layout }
import ./letters { Span }
import ./lookups { Lookups }
import ./words { Word }

pub type Walk {
  pub readonly lookups: Lookups,
  pub readonly layout: read Layout,
  follows_word: Bool,  // The text starts straight after one.
  pub readonly at: Size = 0,
  paragraph_end: Size = 0,
}
  claim @layout.text.is_boundary(@at) and @layout.text.is_boundary(@paragraph_end)

pub fn Walk.new(lookups: Lookups, layout: read Layout, follows_word: Bool) -> Walk {
  from lookups, layout

  Walk { lookups, layout, follows_word }
}

// Finds the next word, without looking it up. An apostrophe that doesn't follow a word is an
// opening quotation mark, unless it starts a trigger that's joined to a slot.
pub fn Walk.next_word(self) -> Span? {
  claim if result is some(word) { @is_ahead(word) }

  text = @layout.text
  offset = if @at == 0 and not @follows_word { letters.opening_quotes(text).size } else { @at }
  word = try letters.next_word(text, offset)
  Span { start: @joined_trigger_start(word.start) else word.start, end: word.end }
}

pub spec fn Walk.is_ahead(self, word: Span) -> Bool {
  @at <= word.start and @layout.text.is_boundary(word.start) and @layout.text.is_boundary(word.end)
}

// If the apostrophe before this word starts a trigger that's joined to a slot, returns where it is.
fn Walk.joined_trigger_start(self, word_start: Size) -> Size? {
  claim if result is some(start) {
    @at <= start < word_start and @layout.text.is_boundary(start)
  }

  start = try @layout.slot_end_before(word_start)
  if start < @at or @layout.text.slice(start, word_start) is not some("'" | "’") { return none }
  text = @layout.text[start..].first_bytes(@layout.room_at(start))
  if @lookups.triggers.longest_match(text) > 0 { start } else { none }
}

// Moves past the longest entry or trigger that starts with this word, or else past the word. It
// ends within its paragraph and by `stop`. A trigger also has to end before the next value.
pub fn Walk.read_word(edit self, first: Span, stop: Size) -> Word {
  proved require @is_ahead(first)

  claim identical(@lookups, old @lookups) and identical(@layout, old @layout)
  claim first.start <= @at and result.text == @layout.text[first.start..@at]
  claim stop < @layout.text.size or first.end <= @at
  claim @lookups.has_read(result, @layout.origin_at(first.start))

  if @paragraph_end < first.end {
    @paragraph_end = first.end + letters.paragraph_size(@layout.text[first.end..])
  }

  paragraph = @layout.text[first.start..@paragraph_end]
  text = paragraph.slice(0, stop - first.start) else paragraph
  first_size = min(first.end - first.start, text.size)
  (origin, room) = (@layout.origin_at(first.start), @layout.room_at(first.start))
  var word = @lookups.read_word(text, first_size, room, origin)

  // A name in a message's own text stays as written, so a trigger may take its article.
  if not @layout.is_all_written()
      and @hidden_name_start(word, text, first_size) is some(start)
      and @layout.origin_at(first.start + start) is :dictionary_form {
    word = @lookups.read_word(text, first_size, start, origin)
  }

  if word.text.size > room { word.senses = [] }
  @at = first.start + word.text.size
  word
}

// The text starts with the word. If that's a trigger that has taken a listed name's article, as
// "ar an" has in "ar An Ghearmáin", returns where the name starts.
fn Walk.hidden_name_start(self, word: Word, text: Str, first_size: Size) -> Size? {
  require text.is_boundary(word.text.size), text.is_boundary(first_size)

  if word.senses.is_empty() { return none }
  var end = first_size
  while end < word.text.size and letters.next_word(text, end) is some(inner) {
    decreases word.text.size - end

    end = inner.end
    size = word.text.size - inner.start
    found = @lookups.find_entry(text[inner.start..]) else continue
    if found.size > size
        and @lookups.triggers.article_size(text[inner.start..]) == size
        and letters.starts_with_space(text[word.text.size..]) {
      return inner.start
    }
  }

  none
}

// Moves past a mark on the word that was just read, if that has named senses, and returns its name.
// A trigger with its own sense is never read as a word, since `senses.find_named` has set it apart.
// So this sense is on a mutated form of its trigger, or is one that will be refused.
pub fn Walk.read_sense(edit self, word: Word) -> Text? {
  proved require @lookups.triggers.has(word.senses)

  claim identical(@lookups, old @lookups) and identical(@layout, old @layout)
  claim old @at <= @at
    and @layout.text.bytes[old @at..@at] == if result is some(name) { ":" + name.bytes } else { [] }

  if not @lookups.triggers.has_named_sense(word.senses) { return none }
  mark = try letters.first_ending_after(@layout.marks, @at)
  if mark.start != @at { return none }
  @at = mark.end
  @layout.text[mark.start + 1..mark.end]
}

pub fn Walk.skip_to(edit self, offset: Size) {
  require @layout.text.is_boundary(offset)

  @at = max(@at, offset)
}
