// Finds the acronyms and addresses, which come out letter for letter as they went in.

import unicode
import ./alphabet { Alphabet }
import ./letters { Span, covers }
import ./words { Word, lay_out }

// Says of each word whether it's one of those. `ending` is the text after the last word.
pub fn find(alphabet: Alphabet, words: [Word], ending: Str) -> List<Bool> {
  claim result.size == words.size

  (text, starts) = lay_out(words, ending)
  in_addresses = addresses(text)
  var found = List<Bool>()
  for at, word in words {
    start = starts[at]
    is_acronym = word.lettering is :ordinary and looks_like_acronym(alphabet, word, text[start..])
    found.push(is_acronym or covers(in_addresses, start))
  }

  found
}

pub spec fn is_found(alphabet: Alphabet, words: [Word], ending: Str, at: Int) -> Bool {
  find(alphabet, words, ending) returns _ and find(alphabet, words, ending).get(at) == true
}

// `text` starts with the word. A named sense, as in YN:in, shows that it's meant as a trigger.
fn looks_like_acronym(alphabet: Alphabet, word: Word, text: Str) -> Bool {
  is_known = match word.role {
    :as_read => word.entry is not none or word.sense_name is not none or word.is_marked()
    :contraction | :article => true
    :past_article(name) => name.is_listed
  }

  not is_known and starts_with_two_capitals(alphabet, text)
}

pub fn starts_with_two_capitals(alphabet: Alphabet, text: Str) -> Bool {
  letters.is_capitalized(text) and letters.is_capitalized(text[alphabet.initial(text).size..])
}

// Each span goes on to the address's end, since its last word may be spelled like a trigger.
fn addresses(text: Str) -> List<Span> {
  if not text.has('@') and not text.has('.') { return [] }
  mailboxes = find_mailboxes(text, 0)
  var spans = List<Span>(), end = 0
  while letters.next_word(text, end) is some(first) {
    decreases text.size - end
    invariant text.is_boundary(end)

    end = first.end
    if letters.first_ending_after(mailboxes, end) is some(mailbox) and mailbox.start < end {
      end = max(end, mailbox.end)
    }

    (run, rest) = unicode.split_prefix_where(text[end..], is_name_char)
    end += run.size
    has_dot = rest.strip_prefix(".") is some(next) and letters.starts_with_letter(next)
    if has_dot or rest.starts_with("@") {
      (remainder, _) = unicode.split_prefix_where(rest, is_address_char)
      end += remainder.size
      spans.push(Span { start: first.start, end })
    }
  }

  spans
}

// Returns the part of each e-mail address that's before its @, from an offset on.
pub fn find_mailboxes(text: Str, offset: Size) -> List<Span> {
  require text.is_boundary(offset)

  claim every span in result { text.is_boundary(span.end) }

  if not text[offset..].has('@') { return [] }
  var spans = List<Span>(), end = offset
  while letters.next_word(text, end) is some(first) {
    decreases text.size - end

    (run, _) = unicode.split_prefix_where(text[first.end..], c => {
      is_address_char(c) or letters.is_apostrophe(c)
    })

    end = first.end + run.size
    if run.find_last('@') is some(at) {
      spans.push(Span { start: first.start, end: first.end + at })
    }
  }

  spans
}

fn is_name_char(c: Char) -> Bool { letters.is_word_char(c) or c is '-' | '_' }

fn is_address_char(c: Char) -> Bool {
  is_name_char(c) or c is '@' | '.' | '/' | ':' | '?' | '=' | '&' | '#' | '%' | '+' | '~'
}
