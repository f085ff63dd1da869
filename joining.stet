// Brings together each name or trigger that a message divides among its slots and brackets.

part of reading

// A listed spelling that was divided, with all the words of any value that it runs into.
pub data Joined {
  text: Text = "",
  origin: Origin,  // That of the part where it starts.
  has_value: Bool = false,
  kept: Text = "",  // The end of the text, from the first value that's marked unchanging.
}

// Returns the same text, with each divided spelling moved into a part of its own.
pub fn join(
  tables: read Tables,
  known: read Vocabulary,
  forms: read Forms,
  triggers: read Triggers,
  parts: [Part],
) -> List<Part> {
  from parts

  reader = Reader { tables, vocabulary: known, forms, triggers }
  listed = reader.find_listed(parts)
  var joined_parts = List<Part>(), open: Joined? = none, end = 0
  for part in parts {
    start = end
    end += part.text().size
    (before, after) = (span_across(listed, start), span_across(listed, end))
    if open is none and after is none {
      joined_parts.push(part)
      continue
    }

    // The head ends a spelling that's open, and the tail starts one. A value is never divided.
    is_whole = reader.is_whole(part)
    var rest = part.text()
    if edit open is some(joined) {
      goes_on = after is not none and (is_whole or after == before)
      head = if goes_on {
        rest
      } else if is_whole {
        rest[..rest.size - letters.split_around_words(rest).2.size]
      } else {
        rest.first_bytes((before?.end else start) - start)
      }

      joined.add(head, part, is_whole)
      if goes_on { continue }
      rest = rest[head.size..]
      joined_parts.push(:joined(joined))
      open = none
    }

    if after is some(span) {
      tail = if is_whole {
        rest[letters.split_around_words(rest).0.size..]
      } else {
        rest.last_bytes(end - span.start)
      }

      var joined = Joined { origin: part.origin() }
      joined.add(tail, part, is_whole)
      open = joined
      rest = rest[..rest.size - tail.size]
    }

    joined_parts.push(if part is :written(_) { :written(rest) } else { :dictionary_forms(rest) })
  }

  if open is some(joined) { joined_parts.push(:joined(joined)) }
  joined_parts
}

fn Joined.add(edit self, text: Str, part: Part, is_whole: Bool) {
  @text.add(text)
  if is_whole { @has_value = true }
  if not @kept.is_empty() or (is_whole and part is :value(_, true)) { @kept.add(text) }
}

// Whether the part is a value whose words count as one. No trigger is found in it, or across it.
fn Reader.is_whole(self, part: Part) -> Bool {
  not is_like_text(@vocabulary, @triggers, part)
    and not letters.split_around_words(part.text()).1.is_empty()
}

// Returns the span that has text on both sides of the offset.
fn span_across(spans: [Span], offset: Int) -> Span? {
  span = try letters.first_ending_after(spans, offset)
  if span.start < offset { span } else { none }
}

// Reads the parts as if they were written together, and returns where each entry or trigger lies.
fn Reader.find_listed(self, parts: [Part]) -> List<Span> {
  var text = "", ends = List<Size>(), values = List<Span>()
  for part in parts {
    start = text.size
    text.add(part.text())
    ends.push(text.size)
    if @is_whole(part) { values.push(Span { start, end: text.size }) }
  }

  (quotes, _) = unicode.split_prefix_where(text, letters.is_apostrophe)
  var spans = List<Span>(), at = quotes.size, paragraph_end = 0
  while letters.next_word(text, at) is some(next) {
    decreases text.size - at

    // Nothing that starts in the last part is divided.
    place = ends.partition_point(end => end <= next.start)
    if place >= parts.size - 1 { break }
    if paragraph_end < next.end {
      paragraph_end = next.end + letters.paragraph_size(text[next.end..])
    }

    room = (letters.first_ending_after(values, next.start)?.start else text.size) - next.start
    rest = text[next.start..paragraph_end]
    word = @read_word(rest, next.end - next.start, room, parts[place].origin())
    at = next.start + word.text.size
    is_trigger = not word.senses.is_empty() and word.text.size <= room
    if is_trigger {
      part_end = ends[ends.partition_point(end => end < at)]
      if @sense_after(word, text[at..part_end]) is some(name) { at += 1 + name.size }
    }

    if is_trigger or word.entry is not none { spans.push(Span { start: next.start, end: at }) }
  }

  spans
}

// Like a value, this is one word however many it holds, and has the entry that it starts with.
fn Reader.add_joined(edit self, joined: Joined) {
  text = joined.text
  size = max(letters.first_word(text).size, @longest_match(text, text.size))
  var word = @read_word(text, size, text.size, joined.origin)
  word.senses = @triggers.narrow(word.text, word.senses, none)
  if word.text != text {
    word = Word { ..word, text, senses: [], has_unread_words: true }
  }

  if joined.kept == text {
    word = Word { ..word, entry: unchanging(word.entry, text), senses: [] }
  }

  @words.push(Word { ..word, gap: replace(edit @gap, ""), kept: joined.kept })
}
