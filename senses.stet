// Finds the senses that a text names, as in ei:her.

import unicode
import ./letters { Span }
import ./triggers { Triggers }
import ./verbatim

// Returns each mark that's past `offset`, in order. A mark is a colon and the word after it, such
// as ":her", and only a mark can name a sense. A colon in an e-mail address doesn't start one.
pub fn find_marks(text: Str, offset: Size = 0) -> List<Span> {
  require text.is_boundary(offset)

  claim every mark in result { is_mark(text, mark) and offset < mark.start }
  claim every at in 1..result.size { result[at - 1].end <= result[at].start }

  if not text[offset..].has(':') { return [] }
  mailboxes = verbatim.find_mailboxes(text, offset)
  var marks = List<Span>(), at = offset
  while text[at..].find(':') is some(distance) {
    decreases text.size - at
    invariant text.is_boundary(at) and offset <= at
    invariant every mark in marks {
      is_mark(text, mark) and offset < mark.start and mark.end <= at
    }

    colon = at + distance
    name = letters.first_word(text[colon + 1..])
    at = colon + 1 + name.size
    if colon == offset or name.is_empty() or letters.covers(mailboxes, colon) { continue }
    marks.push(Span { start: colon, end: at })
  }

  marks
}

pub spec fn is_mark(text: Str, mark: Span) -> Bool {
  text.is_boundary(mark.start)
    and text.is_boundary(mark.start + 1)
    and text.is_boundary(mark.end)
    and text[mark.start] == ':'
}

// A trigger that has one of its own senses marked on it.
pub data Named { start: Size, mark: Span } where start <= mark.start

pub spec fn Named.is_in(self, triggers: Triggers, text: Str) -> Bool {
  text.is_boundary(@start)
    and is_mark(text, @mark)
    and triggers.has_sense(text[@start..@mark.start], text[@mark.start + 1..@mark.end])
}

// Where a trigger may start, if the text with its mark follows other text.
pub data Bounds {
  earliest: Size = 0,   // It starts no sooner. From here on it may start at any word.
  value_end: Size = 0,  // As an ending, it may also start here or at `offset`.
  offset: Size = 0,     // Its last letter is past this, like its mark.
}

// Returns each trigger that has one of the marks for its own sense, in order. The vocabulary has no
// say in this, so no name can hide one.
pub fn find_named(
  triggers: Triggers,
  text: Str,
  marks: [Span],
  bounds: Bounds = Bounds {},
) -> List<Named> {
  require text.is_boundary(bounds.offset), text.is_boundary(bounds.value_end)
  require text.is_boundary(bounds.earliest), max(bounds.earliest, bounds.value_end) <= bounds.offset
  proved require every mark in marks { is_mark(text, mark) and bounds.offset < mark.start }
  proved require every at in 1..marks.size { marks[at - 1].end <= marks[at].start }

  claim every named in result { named.is_in(triggers, text) }
  claim every at in 1..result.size { result[at - 1].mark.end <= result[at].start }

  var found = List<Named>(), free = bounds.earliest
  for mark in marks {
    invariant every each in found { each.is_in(triggers, text) and each.mark.end <= free }

    (colon, name) = (mark.start, text[mark.start + 1..mark.end])
    if not letters.starts_with_word_char(letters.last_letter(text[bounds.offset..colon])) {
      continue
    }

    size = trigger_size(triggers, text[free..colon], name)
      else trigger_size(triggers, text[max(free, bounds.value_end)..colon], name)
      else trigger_size(triggers, text[max(free, bounds.offset)..colon], name)
      else continue
    found.push(Named { start: colon - size, mark })
    free = mark.end
  }

  found
}

// Returns the size of the longest trigger that the text ends with, and that has this sense.
fn trigger_size(triggers: Triggers, text: Str, name: Str) -> Size? {
  claim if result is some(size) {
    text.is_boundary(text.size - size) and triggers.has_sense(text[text.size - size..], name)
  }

  var at = without_last_words(text, triggers.most_words).size
  while letters.next_word(text, at) is some(word) {
    decreases text.size - at

    at = word.end
    bare = word.start + letters.opening_quotes(text[word.start..]).size
    for start in [letters.without_apostrophe(text[..bare]).size, bare] {
      spelling = text[start..]
      if triggers.has_sense(spelling, name) and letters.paragraph_size(spelling) == spelling.size {
        return spelling.size
      }
    }
  }

  none
}

// The gap before each word goes with it.
fn without_last_words(text: Str, count: Size) -> Str {
  claim text.is_boundary(result.size)

  var rest = text
  for _ in 0..count {
    invariant text.starts_with(rest) and text.is_boundary(rest.size)

    rest = unicode.split_suffix_where(rest, c => letters.is_word_char(c) or c == '-').0
    rest = unicode.split_suffix_where(rest, c => not letters.is_word_char(c)).0
  }

  rest
}
