// Finds each trigger that has one of its senses written on it, as ei:her has. The vocabulary has no
// say in this, so no name can hide one.

import unicode
import ./letters
import ./triggers { Triggers }
import ./verbatim

// Where the trigger starts, where its colon is, and where its sense ends.
pub data Named { start: Size, colon: Size, end: Size } where start <= colon < end

pub spec fn Named.is_in(self, triggers: Triggers, text: Str) -> Bool {
  text.is_boundary(@start)
    and text.is_boundary(@colon)
    and text.is_boundary(@colon + 1)
    and text.is_boundary(@end)
    and text[@colon] == ':'
    and triggers.has_sense(text[@start..@colon], text[@colon + 1..@end])
}

// Returns each one in order. The sense and the trigger's last letter are past `offset`, though the
// trigger may start before it. It starts a word, or else is an ending that starts at `value_end` or
// at `offset`.
pub fn find(triggers: Triggers, text: Str, offset: Size = 0, value_end: Size = 0) -> List<Named> {
  require text.is_boundary(offset), text.is_boundary(value_end), value_end <= offset

  claim every named in result { named.is_in(triggers, text) }
  claim every at in 1..result.size { result[at - 1].end <= result[at].start }

  if not text[offset..].has(':') { return [] }
  mailboxes = verbatim.find_mailboxes(text, offset)
  var found = List<Named>(), at = offset, free = 0
  while text[at..].find(':') is some(distance) {
    decreases text.size - at
    invariant text.is_boundary(at) and text.is_boundary(free) and free <= at and offset <= at
    invariant every each in found { each.is_in(triggers, text) and each.end <= free }

    colon = at + distance
    at = colon + 1
    name = letters.first_word(text[at..])
    follows_word = letters.starts_with_word_char(letters.last_letter(text[offset..colon]))
    if name.is_empty() or not follows_word or letters.covers(mailboxes, colon) { continue }
    size = trigger_size(triggers, text[free..colon], name)
      else trigger_size(triggers, text[max(free, value_end)..colon], name)
      else trigger_size(triggers, text[max(free, offset)..colon], name)
      else continue
    at += name.size
    found.push(Named { start: colon - size, colon, end: at })
    free = at
  }

  found
}

// Returns the size of the longest trigger that the text ends with, and that has this sense.
fn trigger_size(triggers: Triggers, text: Str, name: Str) -> Size? {
  claim if result is some(size) {
    text.is_boundary(text.size - size) and triggers.has_sense(text[text.size - size..], name)
  }

  var at = without_last_words(text, triggers.most_words).size
  while letters.next_word(text, at) is some(word) {
    decreases text.size - at

    at = word.end
    bare = word.start + letters.opening_quotes(text[word.start..]).size
    for start in [letters.without_apostrophe(text[..bare]).size, bare] {
      spelling = text[start..]
      if triggers.has_sense(spelling, name) and letters.paragraph_size(spelling) == spelling.size {
        return spelling.size
      }
    }
  }

  none
}

// The gap before each word goes with it.
fn without_last_words(text: Str, count: Size) -> Str {
  claim text.is_boundary(result.size)

  var rest = text
  for _ in 0..count {
    invariant text.starts_with(rest) and text.is_boundary(rest.size)

    rest = unicode.split_suffix_where(rest, c => letters.is_word_char(c) or c == '-').0
    rest = unicode.split_suffix_where(rest, c => not letters.is_word_char(c)).0
  }

  rest
}
