// The parts that a phrase or a filled message is made of.

import ./letters
import ./words { Kept, Origin, is_in_one }

// A stretch of a phrase, or of a message whose slots have been filled.
pub type Part =
  | written(Str)
  | dictionary_forms(Str)
  | value(text: Str, is_unchanging: Bool)
  | joined(Joined)
  | slot_end  // Follows each value, even one that's then bracketed or joined. It has no text.

pub fn Part.text(self) -> Str {
  from self

  match self {
    :written(text) | :dictionary_forms(text) | :value(text, _) => text
    :joined(joined) => joined.text
    :slot_end => ""
  }
}

pub spec fn Part.source(self) -> [u8] { @text().bytes }

pub fn Part.origin(self) -> Origin {
  match self {
    :written(_) | :slot_end => :written
    :dictionary_forms(_) | :value(_, _) => :dictionary_form
    :joined(joined) => if joined.is_written { :written } else { :dictionary_form }
  }
}

pub fn Part.is_value_of_words(self) -> Bool {
  self is :value(value, _) and not letters.split_around_words(value).1.is_empty()
}

pub spec fn Part.is_one_word(self) -> Bool {
  @is_value_of_words() or (self is :joined(joined) and joined.has_value)
}

pub spec fn text_of(parts: [Part]) -> [u8] { parts.flat_map(part => part.source()) }

pub fn concatenate_parts(parts: [Part]) -> Text {
  claim result == text_of(parts)
  claim every part in parts { result.contains(part.text()) }

  var text = ""
  for at, part in parts {
    invariant text == text_of(parts[..at])
    invariant every done in parts[..at] { text.contains(done.text()) }

    text.add(part.text())
  }

  text
}

pub spec fn offset_of(parts: [Part], at: Int) -> Int {
  parts.first_items(at).flat_map(part => part.source()).size
}

pub spec fn Part.holds(self, value: Part) -> Bool {
  self == value or (self is :joined(joined) and joined.holds(value))
}

// A listed spelling that was divided, with all the words of any value that it runs into.
pub type Joined {
  pub readonly text: Text = "",
  pub readonly is_written: Bool,  // It starts in the message's own text.
  pub readonly has_value: Bool = false,
  pub readonly kept: Kept = Kept(),
}
  claim @text.ends_with(@kept.text)

pub fn Joined.new(is_written: Bool) -> Joined { Joined { is_written } }

// Whether this has all of the value's words, and keeps them if they're marked unchanging.
pub spec fn Joined.holds(self, value: Part) -> Bool {
  opaque

  words = letters.trim_to_words(value.text())
  @has_value
    and @text.bytes.contains(words)
    and (value is not :value(_, true)
      or (@kept.text.bytes.contains(words) and is_in_one(@kept.pieces, words)))
}

pub fn Joined.add(edit self, text: Str, part: Part) {
  claim @text == old @text + text and @is_written == old @is_written
  claim every value: Part {
    if (old self).holds(value) { @holds(value) }
  }

  claim if part.is_value_of_words() and text.contains(letters.trim_to_words(part.text())) {
    @holds(part)
  }

  is_value = part.is_value_of_words()
  if is_value { @has_value = true }
  if not @kept.text.is_empty() or (is_value and part is :value(_, true)) { @kept.add(text) }
  @text.add(text)
}
