// A sign is a paragraph with no small letters, and it mustn't gain any. This finds the signs, and
// decides the capitals of whatever changes, in a sign or outside one.

import unicode
import ./grammar { Capitals }
import ./letters { Casing, Span }

// What kind of paragraph a word stands in.
pub type Lettering = ordinary | sign

// Where the signs lie in a text.
pub type Signs { paragraphs: List<Span> }

pub fn Signs.new(text: Str) -> Signs {
  var paragraphs = List<Span>(), end = 0
  while letters.next_word(text, end) is some(first) {
    decreases text.size - end

    end = first.end + letters.paragraph_size(text[first.end..])
    if not letters.has_small_letter(text[first.start..end]) {
      paragraphs.push(Span { start: first.start, end })
    }
  }

  Signs { paragraphs }
}

pub fn Signs.lettering_at(self, offset: Int) -> Lettering {
  if letters.covers(@paragraphs, offset) { :sign } else { :ordinary }
}

// The case of a mutated word's new start. In a sign even a lone capital is all capitals, and so is
// a digit, unless its prefix stays lowercase.
pub fn Lettering.mutation_casing(self, word: Str, capitals: Capitals) -> Casing {
  casing = letters.casing_of(word)
  if self is :ordinary or (casing is :lower and capitals.prefixes_stay_lowercase) {
    casing
  } else {
    :upper
  }
}

// The case of a trigger that's respelled. A lone capital could be a title or all capitals, so
// outside a sign the next word settles it.
pub fn Lettering.variant_casing(self, trigger: Str, next: Str) -> Casing {
  is_lone_capital = letters.is_capitalized(trigger) and letters.first_letter(trigger) == trigger
  if self is :sign or (is_lone_capital and letters.casing_of(next) is :upper) {
    :upper
  } else {
    letters.casing_of(trigger)
  }
}

// The case of a contraction, which takes its first word's capital.
pub fn Lettering.contraction_casing(self, first: Str) -> Casing {
  if self is :sign { :upper } else if letters.is_capitalized(first) { :title } else { :lower }
}

// How a name's article is written after another word.
pub fn Lettering.inner_article(self, article: Str) -> Text {
  if self is :sign { article } else { unicode.lower_simple(article) }
}

// How a form is written once its mutation has been undone. Undoing takes a lone capital for a
// title, and so gives Ga for A, which a sign needs as GA.
pub fn Lettering.undone_form(self, form: Str) -> Text {
  if self is :ordinary { return form }
  word = letters.first_word(form)
  if letters.has_small_letter(word) { Casing.upper.apply(word) + form[word.size..] } else { form }
}
