// Applies and undoes the changes that Welsh and Irish make to a word's first letters.

pub module

part spelling, spelling_tagged

must only panic explicitly
must terminate

import json
import ./cutting { Offset }
import ./errors
import ./fitting
import ./forms { Forms }
import ./grammar
import ./joining
import ./letters
import ./lookups { Lookups }
import ./parts { Part }
import ./passages { Passage, Setting }
import ./phrases { Syntax }
import ./reading
import ./signs { Signs }
import ./tables { Tables }
import ./tags { Stretch }
import ./template
import ./unchanging { has_kept_pieces, has_marked_values, holds_marked_values }
import ./vocabulary { Vocabulary }
import ./words { Word, has_senses_of, keeps_words, lay_out }

pub type Grammar = grammar.Grammar
pub type Capitals = grammar.Capitals
pub type Mutation = grammar.Mutation
pub type Entry = grammar.Entry
pub type Kind = grammar.Kind
pub type Gender = grammar.Gender
pub type Number = grammar.Number
pub type Trigger = grammar.Trigger
pub type Variant = grammar.Variant
pub type Contraction = grammar.Contraction
pub type Rule = grammar.Rule
pub type GrammarError = grammar.GrammarError
pub type Candidate = forms.Candidate
pub type Decision = phrases.Decision
pub type Error = errors.Error

// A grammar that has been checked and indexed. Make one, and use it for every message.
pub type Language { tables: Tables, vocabulary: Vocabulary, forms: Forms, syntax: Syntax }
  claim @syntax.suits(@tables)

pub fn Language.new(supplied: Grammar) -> Language fails GrammarError {
  claim if succeeds {
    result.tables.follows(supplied) and result.syntax.triggers.follows(supplied)
  }

  // Each of the vocabulary's words is found, and one that's marked unchanging is never mutated.
  claim if succeeds {
    every entry in supplied.vocabulary {
      if result.look_up(entry.word) returns found { found == entry }
    }
  }

  claim if succeeds {
    every entry in supplied.vocabulary {
      if result.vocabulary.get(entry.word) returns found { found == entry }
    }
  }

  claim if succeeds {
    every entry in supplied.vocabulary {
      every mutation: Text {
        if entry.is_unchanging and result.mutate(entry.word, mutation) returns form {
          form == entry.word
        }
      }
    }
  }

  // Undoing any mutation of a word in the vocabulary lists that word.
  claim if succeeds {
    every entry in supplied.vocabulary {
      every mutation: Text {
        if result.mutate(entry.word, mutation) returns form {
          any candidate in result.undo(form) { candidate.word == entry.word }
        }
      }
    }
  }

  // Undoing lists only the vocabulary's words, and only those that give the form.
  claim if succeeds {
    every form: Text {
      if result.undo(form) returns candidates {
        every candidate in candidates {
          forms.gives(result.tables, result.vocabulary, candidate, result.tables.form_key(form))
            and any entry in supplied.vocabulary { entry.word == candidate.word }
        }
      }
    }
  }

  tables = Tables(supplied)
  known = Vocabulary(tables, supplied.vocabulary)
  index = Forms(tables, known, supplied.vocabulary)

  // This step keeps the claim on undoing quick to prove.
  prove every entry in supplied.vocabulary {
    every mutation: Text {
      if tables.has(mutation) and known.mutate(tables, entry.word, mutation) returns form {
        index.lists(tables.form_key(form), entry.word)
      }
    }
  }

  Language { forms: index, syntax: Syntax(tables, supplied), vocabulary: known, tables }
}

// A misspelled field is refused, since its rule would otherwise be silently lost.
pub fn Language.from_json(source: [u8]) -> Language fails json.Error | GrammarError {
  Language(json.decode_strict<Grammar>(source))
}

// Applies the named mutation to a word's dictionary form, or to the first word of a name.
pub fn Language.mutate(self, word: Str, mutation: Str) -> Text fails Error {
  claim fails == not @tables.has(mutation)
  claim if succeeds and @look_up(word) is some(entry) and entry.is_unchanging { result == word }
  claim if succeeds and @look_up(word) is some(entry) and entry.resists.has(mutation) {
    result == word
  }

  claim if succeeds and not vocabulary.is_exempt(@look_up(word), mutation) {
    result == @tables.apply(word, mutation, :ordinary)
  }

  if not @tables.has(mutation) { fail Error.unknown_mutation(mutation) }
  @vocabulary.mutate(@tables, word, mutation)
}

// Returns the longest entry of the vocabulary that the text starts with.
pub fn Language.look_up(self, text: Str) -> Entry? { @vocabulary.find(text)?.entry }

// Lists the vocabulary's words that a form could stand for, as the vocabulary spells them. A word
// that needs no mutation comes first, and the others follow in the vocabulary's order.
pub fn Language.undo(self, form: Str) -> List<Candidate> {
  @forms.candidates(@tables.form_key(form))
}

// Lists the form itself and every spelling that mutates to it, whether or not that's a real word.
// Use it to search a dictionary that's larger than the vocabulary.
pub fn Language.undo_by_tables(self, form: Str) -> List<Candidate> {
  claim every candidate in result { forms.mutates_to(@tables, @vocabulary, candidate, form) }

  // The original word is listed, letter for letter, if the form shows how it was capitalized.
  claim every word: Text, mutation: Text {
    if @mutate(word, mutation) returns mutated
        and mutated == form
        and @tables.shows_capitals(word, mutation, form) {
      any candidate in result { candidate.word == word }
    }
  }

  forms.undo_by_tables(@tables, @vocabulary, form)
}

// Spells a phrase whose words are all in their dictionary forms, such as "i Caerdydd".
pub fn Language.phrase(self, text: Str) -> Text fails Error {
  claim if succeeds {
    passage = @read_phrase(text)
    passage.is_reading_of(@lookups(), [:dictionary_forms(text)])
      and @spells(passage, :alone, result)
  }

  claim if succeeds and @explain(text) returns decisions {
    result == phrases.spelled_text(decisions) + @read_phrase(text).ending
  }

  @decide(@read_phrase(text), :alone).text()
}

// Says what `phrase` does to each word.
pub fn Language.explain(self, text: Str) -> List<Decision> fails Error {
  claim if succeeds {
    passage = @read_phrase(text)
    spelling = @decide(passage, :alone)
    @allows(passage, :alone, spelling) and result == spelling.decisions
  }

  // A name that the vocabulary marks unchanging keeps its spelling. A word with a sense isn't one.
  claim if succeeds {
    passage = @read_phrase(text)
    every word in passage.words {
      if letters.is_capitalized(word.text)
          and word.sense_name is none
          and @vocabulary.get(word.text) returns some(entry)
          and entry.is_unchanging {
        word.is_unchanging()
      }
    }
      and every at, word in @decide(passage, :alone).words {
        if word.is_unchanging() { result[at].spelling == word.text }
      }
  }

  @decide(@read_phrase(text), :alone).decisions
}

// Puts values into a message, such as `Croeso i {place}!`, and mutates them to fit.
//
// The message's own text stays as it's written, apart from a trigger that has to suit a value.
// `{name:unchanging}` keeps a value's spelling, and `[words]` are dictionary forms that are mutated
// as in a phrase. A doubled bracket stands for itself. A value that's only a trigger acts as it
// would in brackets, and a name that's divided among slots is read as if it stood in the first. A
// name that starts with the article is given as it stands alone, as An Fhrainc is. A word reaches
// the next one across inline tags, such as <b> and <a href="{url}">.
pub fn Language.fill(self, message: Str, values: [(Str, Str)]) -> Text fails Error {
  claim if succeeds and tags.divide(template.fill_slots(message, values)) is none {
    filled = template.fill_slots(message, values)
    passage = @read_message(filled)
    @reads(filled, passage) and @spells(passage, :alone, result)
  }

  claim if succeeds and tags.divide(template.fill_slots(message, values)) is some(stretches) {
    if is_plain(message) {
      result == message
    } else {
      texts = @spell_tagged(stretches)
      result == cutting.whole(texts) and tags.keeps_markup(stretches, texts)
    }
  }

  // A value that's marked unchanging is in the result, spelled as it was given.
  claim if succeeds {
    every piece in template.parse(message) {
      every pair in values {
        if piece == :slot(pair.0, is_unchanging: true) {
          result.contains(letters.trim_to_words(pair.1))
        }
      }
    }
  }

  // A message with no markup is never changed.
  claim if succeeds and message.find_in(template.brackets) is none and not message.has(':') {
    result == message
  }

  filled = template.fill_slots(message, values)
  stretches = tags.divide(filled) else return @spell_untagged(filled)
  if is_plain(message) { return message }
  texts = @spell_tagged(stretches)
  text = cutting.concatenate(texts)
  proof tags.stretches_hold_every_value(filled, stretches, texts, text)
  text
}

// Whether the message has no slot, bracket or sense, and so nothing to spell.
fn is_plain(message: Str) -> Bool {
  message.find_in(template.brackets) is none and not message.has(':')
}
