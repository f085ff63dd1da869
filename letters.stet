// Letters, words and capitals, in any language.

import unicode

// How a word is capitalized: caerdydd, Caerdydd or CAERDYDD.
pub type Casing = lower | title | upper

// Returns the text by which spellings are compared. It ignores case, how an accent is encoded, the
// shape of an apostrophe and the amount of space between words.
pub fn key(text: Str) -> Text {
  // Most keys are of one plain word, and a message needs several for each of its words.
  if text.bytes.all(byte => ' ' < byte < 0x80) { return text.lower_ascii() }

  var folded = ""
  for word in unicode.words(text) {
    if not folded.is_empty() { folded.push(' ') }
    for c in word.chars {
      folded.push_char(if is_apostrophe(c) { '\'' } else { unicode.fold_char(c) })
    }
  }

  if folded.bytes.is_ascii() { folded } else { unicode.nfc(folded) }
}

pub fn is_apostrophe(c: Char) -> Bool { c is '\'' | '’' }

fn is_accent(c: Char) -> Bool { unicode.category(c) is :nonspacing_mark }

fn is_line_break(c: Char) -> Bool { c is '\n'..='\r' | '\u{85}' | '\u{2028}' | '\u{2029}' }

pub fn has_line_break(text: Str) -> Bool { text.char_list().any(is_line_break) }

// Returns where the text's first paragraph ends, which is at a blank line or the end of the text.
pub fn paragraph_size(text: Str) -> Size {
  claim text.is_boundary(result)

  // Most texts are one plain line, such as the space between two words.
  if text.bytes.all(byte => ' ' <= byte < 0x80) { return text.size }

  var at = 0, is_line_blank = false
  while at < text.size {
    decreases text.size - at

    char = first_char(text[at..])
    is_break = starts_with(char, is_line_break) and not text[at..].starts_with("\r\n")
    if char == "\u{2029}" or (is_break and is_line_blank) { return at }
    is_line_blank = is_break or (is_line_blank and starts_with_space(char))
    at += char.size
  }

  at
}

pub fn is_word_char(c: Char) -> Bool { unicode.is_letter(c) or unicode.is_digit(c) or is_accent(c) }

pub fn starts_with(text: Str, is_wanted: fn(Char) -> Bool) -> Bool {
  for c in text.chars { return is_wanted(c) }
  false
}

pub fn starts_with_letter(text: Str) -> Bool { starts_with(text, unicode.is_letter) }

pub fn starts_with_word_char(text: Str) -> Bool { starts_with(text, is_word_char) }

pub fn starts_with_space(text: Str) -> Bool { starts_with(text, c => c.is_space()) }

pub fn starts_with_apostrophe(text: Str) -> Bool { starts_with(text, is_apostrophe) }

pub fn opening_quotes(text: Str) -> Str {
  claim text.starts_with(result) and text.is_boundary(result.size)

  unicode.split_prefix_where(text, is_apostrophe).0
}

pub fn ends_with_apostrophe(text: Str) -> Bool { text.ends_with("'") or text.ends_with("’") }

pub fn without_apostrophe(text: Str) -> Str {
  claim text.is_boundary(result.size)

  text.strip_suffix("'") else text.trim_suffix("’")
}

// Returns the last character together with any accents that are encoded after it.
pub fn last_letter(text: Str) -> Str {
  (before, _) = unicode.split_suffix_where(text, is_accent)
  var rest = before
  _ = rest.next_back()
  text[rest.size..]
}

fn first_char(text: Str) -> Str {
  claim text.starts_with(result) and text.is_boundary(result.size)
  claim if text.size > 0 { result.size > 0 }
  claim utf8_chars(result).size == min(1, text.size)

  var rest = text
  _ = rest.next_char()
  text[..text.size - rest.size]
}

// Returns the first character together with any accents that are encoded after it.
pub fn first_letter(text: Str) -> Str {
  claim text.starts_with(result) and text.is_boundary(result.size)
  claim if text.size > 0 { result.size > 0 }
  claim result.size >= first_char(text).size

  base = first_char(text)
  (accents, _) = unicode.split_prefix_where(text[base.size..], is_accent)
  text[..base.size + accents.size]
}

// The size of the text's first `count` letters, or none if there's a space among them.
pub spec fn run_size(text: Str, count: Int) -> Int? {
  decreases count

  claim if result is some(size) { text.is_boundary(size) }

  if count <= 0 { return 0 }
  before = try run_size(text, count - 1)
  if starts_with_space(text[before..]) { none } else { before + first_letter(text[before..]).size }
}

// Returns what follows the given start, which is a key, if the text has it in any case.
pub fn strip(text: Str, start: Str) -> Str? {
  from text

  var end = 0
  for _ in 0..start.char_list().count(c => not is_accent(c)) {
    end += first_letter(text[end..]).size
  }

  if key(text[..end]) == start { text[end..] } else { none }
}

// Returns the word that the text starts with, which is empty if there's none. A hyphen joins the
// parts of a word, as in Pen-y-bont, and an apostrophe starts a new one, as in i'r.
pub fn first_word(text: Str) -> Str {
  var end = if starts_with_apostrophe(text) { text.first_chars(1).size } else { 0 }
  if not starts_with(text[end..], is_word_char) { return "" }
  loop {
    decreases text.size - end

    (part, rest) = unicode.split_prefix_where(text[end..], is_word_char)
    end += part.size
    continues = rest.strip_prefix("-") is some(next) and starts_with(next, is_word_char)
    if not continues { return text[..end] }
    end += 1
  }
}

pub fn is_one_word(text: Str) -> Bool { not text.is_empty() and first_word(text) == text }

// Splits off the spaces and punctuation at each end of the text.
pub fn split_around_words(text: Str) -> (Str, Str, Str) {
  claim result.0.bytes + result.1.bytes + result.2.bytes == text

  (before, rest) = unicode.split_prefix_where(text, c => not is_word_char(c))
  (words, after) = unicode.split_suffix_where(rest, c => not is_word_char(c))
  (before, words, after)
}

pub spec fn trim_to_words(text: Str) -> Str { split_around_words(text).1 }

pub proof fn contains_inner(text: [u8], middle: [u8], inner: [u8]) {
  claim if text.contains(middle) and middle.contains(inner) { text.contains(inner) }
  claim if text.contains(middle) and middle.ends_with(inner) { text.contains(inner) }
}

pub data Span { start: Size, end: Size } where start < end

// The spans have to be in order.
pub fn first_ending_after(spans: [Span], offset: Int) -> Span? {
  spans.get(spans.partition_point(span => span.end <= offset))
}

pub fn covers(spans: [Span], offset: Int) -> Bool {
  first_ending_after(spans, offset) is some(span) and span.start <= offset
}

// Finds the first word at or after an offset. An apostrophe only belongs to a word if it's right at
// that offset, which is where the word before ended. Anywhere else it's a quotation mark.
pub fn next_word(text: Str, offset: Size) -> Span? {
  require offset <= text.size, text.is_boundary(offset)

  claim if result is some(word) { offset <= word.start and word.end <= text.size }
  claim if result is some(word) { text.is_boundary(word.start) and text.is_boundary(word.end) }

  var start = offset, word = first_word(text[offset..])
  if word.is_empty() {
    (gap, _) = unicode.split_prefix_where(text[start..], c => not is_word_char(c))
    start += gap.size
    word = first_word(text[start..])
  }

  if word.is_empty() { none } else { Span { start, end: start + word.size } }
}

// Returns where each of the text's words starts.
pub fn word_starts(text: Str) -> List<Size> {
  claim every start in result { text.is_boundary(start) }

  var starts = List<Size>(), end = 0
  while next_word(text, end) is some(word) {
    decreases text.size - end

    starts.push(word.start)
    end = word.end
  }

  starts
}

pub fn is_capitalized(text: Str) -> Bool { starts_with(text, unicode.is_upper) }

pub fn has_capital(text: Str) -> Bool { text.char_list().any(unicode.is_upper) }

pub fn has_small_letter(text: Str) -> Bool { text.chars.any(unicode.is_lower) }

// Whether the word is one capital with a full stop after it, as in "E. M. Forster".
pub fn is_abbreviated(word: Str, after: Str) -> Bool {
  after.starts_with(".") and is_capitalized(word) and first_letter(word) == word
}

// Only the first word counts, and a lone capital is taken to be a title.
pub fn casing_of(text: Str) -> Casing {
  spec word = first_word(text).char_list()

  claim (result is :lower) == not is_capitalized(text)
  claim if result is :upper {
    word.count(unicode.is_upper) >= 2 and not word.any(unicode.is_lower)
  }

  claim if result is :title {
    word.count(unicode.is_upper) < 2 or word.any(unicode.is_lower)
  }

  if not is_capitalized(text) { return :lower }
  chars = first_word(text).char_list()
  if chars.count(unicode.is_upper) >= 2 and not chars.any(unicode.is_lower) {
    :upper
  } else {
    :title
  }
}

// Gives lowercase text this casing.
pub fn Casing.apply(self, text: Str) -> Text {
  spec chars = text.char_list()

  // A title has a capital in its first place, and the rest as it was.
  claim match self {
    :lower => result == text
    :title => utf8_chars(result)
      == chars.first_items(1).map(c => Int(unicode.upper_char(c)))
        + utf8_chars(text)[min(1, chars.size)..]
    :upper => utf8_chars(result) == chars.map(c => Int(unicode.upper_char(c)))
  }

  claim result.is_empty() == text.is_empty()

  match self {
    :lower => text
    :title => {
      first = first_char(text)
      proof utf8_chars_cut(text, first.size)
      capitals(first) + text[first.size..]
    }
    :upper => capitals(text)
  }
}

pub fn uncapitalized(text: Str) -> Text {
  claim result.ends_with(text[first_letter(text).size..])

  first = first_char(text)
  unicode.lower_simple(first) + text[first.size..]
}

fn capitals(text: Str) -> Text {
  claim utf8_chars(result) == text.char_list().map(c => Int(unicode.upper_char(c)))
  claim if text.size > 0 { result.size > 0 }

  Text.from_chars(text.char_list().map(unicode.upper_char))
}
