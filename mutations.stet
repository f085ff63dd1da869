// Applies and undoes the changes that Welsh and Irish make to a word's first letters.

pub module

must only panic explicitly
must terminate

import json
import ./cutting
import ./errors
import ./fitting
import ./forms { Forms }
import ./grammar
import ./joining
import ./letters
import ./lookups { Lookups }
import ./parts { Part }
import ./passages { Passage }
import ./phrases { Syntax }
import ./reading { has_marked_values }
import ./signs { Signs }
import ./tables { Tables }
import ./tags { Stretch }
import ./template
import ./vocabulary { Vocabulary }
import ./words { Word, has_senses_of, lay_out }

pub type Grammar = grammar.Grammar
pub type Capitals = grammar.Capitals
pub type Mutation = grammar.Mutation
pub type Entry = grammar.Entry
pub type Kind = grammar.Kind
pub type Gender = grammar.Gender
pub type Number = grammar.Number
pub type Trigger = grammar.Trigger
pub type Variant = grammar.Variant
pub type Contraction = grammar.Contraction
pub type Rule = grammar.Rule
pub type GrammarError = grammar.GrammarError
pub type Candidate = forms.Candidate
pub type Decision = phrases.Decision
pub type Error = errors.Error

// A grammar that has been checked and indexed. Make one, and use it for every message.
pub type Language { tables: Tables, vocabulary: Vocabulary, forms: Forms, syntax: Syntax }
  claim @syntax.suits(@tables)

pub fn Language.new(supplied: Grammar) -> Language fails GrammarError {
  claim if succeeds {
    result.tables.follows(supplied) and result.syntax.triggers.follows(supplied)
  }

  // Each of the vocabulary's words is found, and one that's marked unchanging is never mutated.
  claim if succeeds {
    every entry in supplied.vocabulary {
      if result.look_up(entry.word) returns found { found == entry }
    }
  }

  claim if succeeds {
    every entry in supplied.vocabulary {
      if result.vocabulary.get(entry.word) returns found { found == entry }
    }
  }

  claim if succeeds {
    every entry in supplied.vocabulary {
      every mutation: Text {
        if entry.is_unchanging and result.mutate(entry.word, mutation) returns form {
          form == entry.word
        }
      }
    }
  }

  // Undoing any mutation of a word in the vocabulary lists that word.
  claim if succeeds {
    every entry in supplied.vocabulary {
      every mutation: Text {
        if result.mutate(entry.word, mutation) returns form {
          any candidate in result.undo(form) { candidate.word == entry.word }
        }
      }
    }
  }

  // Undoing lists only the vocabulary's words, and only those that give the form.
  claim if succeeds {
    every form: Text {
      if result.undo(form) returns candidates {
        every candidate in candidates {
          forms.gives(result.tables, result.vocabulary, candidate, result.tables.form_key(form))
            and any entry in supplied.vocabulary { entry.word == candidate.word }
        }
      }
    }
  }

  tables = Tables(supplied)
  known = Vocabulary(tables, supplied.vocabulary)
  index = Forms(tables, known, supplied.vocabulary)

  // This step keeps the claim on undoing quick to prove.
  prove every entry in supplied.vocabulary {
    every mutation: Text {
      if tables.has(mutation) and known.mutate(tables, entry.word, mutation) returns form {
        index.lists(tables.form_key(form), entry.word)
      }
    }
  }

  Language { forms: index, syntax: Syntax(tables, supplied), vocabulary: known, tables }
}

// A misspelled field is refused, since its rule would otherwise be silently lost.
pub fn Language.from_json(source: [u8]) -> Language fails json.Error | GrammarError {
  Language(json.decode_strict<Grammar>(source))
}

// Applies the named mutation to a word's dictionary form, or to the first word of a name.
pub fn Language.mutate(self, word: Str, mutation: Str) -> Text fails Error {
  claim fails == not @tables.has(mutation)
  claim if succeeds and @look_up(word) is some(entry) and entry.is_unchanging { result == word }
  claim if succeeds and @look_up(word) is some(entry) and entry.resists.has(mutation) {
    result == word
  }

  claim if succeeds and not vocabulary.is_exempt(@look_up(word), mutation) {
    result == @tables.apply(word, mutation, :ordinary)
  }

  if not @tables.has(mutation) { fail Error.unknown_mutation(mutation) }
  @vocabulary.mutate(@tables, word, mutation)
}

// Returns the longest entry of the vocabulary that the text starts with.
pub fn Language.look_up(self, text: Str) -> Entry? { @vocabulary.find(text)?.entry }

// Lists the vocabulary's words that a form could stand for, as the vocabulary spells them. A word
// that needs no mutation comes first, and the others follow in the vocabulary's order.
pub fn Language.undo(self, form: Str) -> List<Candidate> {
  @forms.candidates(@tables.form_key(form))
}

// Lists the form itself and every spelling that mutates to it, whether or not that's a real word.
// Use it to search a dictionary that's larger than the vocabulary.
pub fn Language.undo_by_tables(self, form: Str) -> List<Candidate> {
  claim every candidate in result { forms.mutates_to(@tables, @vocabulary, candidate, form) }

  // The original word is listed, letter for letter, if the form shows how it was capitalized.
  claim every word: Text, mutation: Text {
    if @mutate(word, mutation) returns mutated
        and mutated == form
        and @tables.shows_capitals(word, mutation, form) {
      any candidate in result { candidate.word == word }
    }
  }

  forms.undo_by_tables(@tables, @vocabulary, form)
}

// Spells a phrase whose words are all in their dictionary forms, such as "i Caerdydd".
pub fn Language.phrase(self, text: Str) -> Text fails Error {
  claim if succeeds { @is_spelling_of([:dictionary_forms(text)], result) }
  claim if succeeds and @explain(text) returns decisions {
    result == phrases.spelled_text(decisions) + @read_words([:dictionary_forms(text)]).ending
  }

  @spell([:dictionary_forms(text)])
}

// Says what `phrase` does to each word.
pub fn Language.explain(self, text: Str) -> List<Decision> fails Error {
  claim if succeeds {
    passage = @read_words([:dictionary_forms(text)])
    words = @fit(passage.words, passage.ending)
    fitting.is_fitting_of(@lookups(), words, passage.words, passage.ending)
      and @syntax.allows(@tables, words, result)
  }

  // A name that the vocabulary marks unchanging keeps its spelling. A word with a sense isn't one.
  claim if succeeds {
    passage = @read_words([:dictionary_forms(text)])
    words = @fit(passage.words, passage.ending)
    every word in passage.words {
      if letters.is_capitalized(word.text)
          and word.sense_name is none
          and @vocabulary.get(word.text) returns some(entry)
          and entry.is_unchanging {
        word.is_unchanging()
      }
    }
      and every at, word in words {
        if word.is_unchanging() { result[at].spelling == word.text }
      }
  }

  passage = @read_words([:dictionary_forms(text)])
  @syntax.decide(@tables, @fit(passage.words, passage.ending), passage.ending)
}

// Puts values into a message, such as `Croeso i {place}!`, and mutates them to fit.
//
// The message's own text stays as it's written, apart from a trigger that has to suit a value.
// `{name:unchanging}` keeps a value's spelling, and `[words]` are dictionary forms that are mutated
// as in a phrase. A doubled bracket stands for itself. A value that's only a trigger acts as it
// would in brackets, and a name that's divided among slots is read as if it stood in the first. A
// name that starts with the article is given as it stands alone, as An Fhrainc is. A word reaches
// the next one across inline tags, such as <b> and <a href="{url}">.
pub fn Language.fill(self, message: Str, values: [(Str, Str)]) -> Text fails Error {
  claim if succeeds and tags.divide(template.fill_slots(message, values)) is none {
    given = @bracket_triggers(template.fill_slots(message, values))
    joining.is_joining_of(@join_divided(given), given)
      and @is_spelling_of(@join_divided(given), result)
  }

  claim if succeeds and tags.divide(template.fill_slots(message, values)) is some(stretches) {
    if is_plain(message) {
      result == message
    } else {
      texts = @spell_tagged(stretches)
      result == cutting.whole(texts) and tags.keeps_markup(stretches, texts)
    }
  }

  // A value that's marked unchanging is in the result, spelled as it was given.
  claim if succeeds {
    every piece in template.parse(message) {
      every pair in values {
        if piece == :slot(pair.0, is_unchanging: true) {
          result.contains(letters.trim_to_words(pair.1))
        }
      }
    }
  }

  // A message with no markup is never changed.
  claim if succeeds and message.find_in(template.brackets) is none and not message.has(':') {
    result == message
  }

  filled = template.fill_slots(message, values)
  if tags.divide(filled) is some(stretches) {
    if is_plain(message) { return message }
    texts = @spell_tagged(stretches)
    tagged = cutting.concatenate(texts)
    proof tags.marked_values_are_kept(filled, stretches, texts, tagged)
    return tagged
  }

  text = @spell_message(filled)
  prove @is_spelling_of(@join_divided(@bracket_triggers(filled)), text)
  prove @is_spelling_of(
    @join_divided(@bracket_triggers(template.fill_slots(message, values))),
    text,
  )
  text
}

// Whether the message has no slot, bracket or sense, and so nothing to spell.
fn is_plain(message: Str) -> Bool {
  message.find_in(template.brackets) is none and not message.has(':')
}

// Whether the text is the parts' words and gaps, in order, each changed only as the syntax allows.
spec fn Language.is_spelling_of(self, parts: [Part], text: Str) -> Bool {
  opaque

  @read_words(parts) returns passage
    and passage.is_reading_of(@lookups(), parts)
    and @spells(passage.words, passage.ending, text)
}

spec fn Language.spells(self, words: [Word], ending: Str, text: Str) -> Bool {
  opaque

  any fitted: List<Word> {
    any decisions: List<Decision> { @spells_by(words, ending, fitted, decisions, text) }
  }
}

spec fn Language.spells_by(
  self,
  words: [Word],
  ending: Str,
  fitted: [Word],
  decisions: [Decision],
  text: Str,
) -> Bool {
  opaque

  fitting.is_fitting_of(@lookups(), fitted, words, ending)
    and @syntax.allows(@tables, fitted, decisions)
    and text == phrases.spelled_text(decisions) + ending
}

fn Language.spell_message(self, filled: [Part]) -> Text {
  claim if succeeds {
    given = @bracket_triggers(filled)
    joining.is_joining_of(@join_divided(given), given)
      and @is_spelling_of(@join_divided(given), result)
  }

  claim if succeeds {
    every part in filled {
      if part is :value(value, true) { result.contains(letters.trim_to_words(value)) }
    }
  }

  claim if succeeds and filled is [:written(text)] and not text.has(':') { result == text }

  given = @bracket_triggers(filled)
  parts = @join_divided(given)
  text = @spell(parts)

  prove @is_spelling_of(parts, text)
  proof reading.marked_values_are_kept(parts, given, text)
  text
}

// Returns the text of each stretch. What a reader sees is spelled as one message with no tags, and
// what's in each pair of their quotes as another.
fn Language.spell_tagged(self, stretches: [Stretch]) -> List<Text> {
  proved require tags.count_shown(stretches) > 0

  claim if succeeds { tags.keeps_markup(stretches, result) }
  claim if succeeds {
    tags.has_shown(stretches, result, @spell_stretches(tags.shown_parts(stretches)))
  }

  claim if succeeds {
    every at, stretch in stretches {
      if stretch.place is :quoted { result[at] == @spell_quotes(stretches)[at] }
    }
  }

  claim if succeeds {
    every stretch in stretches { has_marked_values(result, stretch.parts) }
  }

  var texts = tags.replace_shown(stretches, @spell_stretches(tags.shown_parts(stretches)))
  if not stretches.any(stretch => stretch.place is :quoted) { return texts }
  quoted = @spell_quotes(stretches)
  for at, stretch in stretches {
    if stretch.place is :quoted { texts[at] = quoted[at] }
  }

  texts
}

// Returns a text for each stretch, which is empty unless that's in quotes.
fn Language.spell_quotes(self, stretches: [Stretch]) -> List<Text> {
  proved require tags.count_shown(stretches) > 0

  claim if succeeds { result.size == stretches.size }
  claim if succeeds {
    every at, stretch in stretches {
      if stretch.place is :quoted { has_marked_values([result[at]], stretch.parts) }
    }
  }

  (text, starts) = @without_senses(stretches)
  signs = Signs(text)
  var texts = List<Text>()
  for at, stretch in stretches {
    texts.push(
      if stretch.place is :quoted { @spell_quoted(stretch.parts, starts[at], signs) } else { "" }
    )
  }

  texts
}

// Returns the whole message, and where each stretch starts in it. The senses are left out, since
// their small letters don't stop a sign.
fn Language.without_senses(self, stretches: [Stretch]) -> (Text, List<Size>) {
  proved require tags.count_shown(stretches) > 0

  claim if succeeds { result.1.size == stretches.size }

  shown = tags.shown_parts(stretches)
  filled = unite(shown)
  given = @bracket_triggers(filled)
  passage = @read_words(@join_divided(given))
  texts =
    cutting.cut_as_given(passage.words, passage.ending, cutting.find_cuts(shown, passage.words))
  around = tags.replace_shown(stretches, texts)
  var text = "", starts = List<Size>()
  for at, stretch in stretches {
    starts.push(text.size)
    if stretch.place is :quoted {
      quoted = @read_words(@join_divided(@bracket_triggers(stretch.parts)))
      text.add(lay_out(quoted.words, quoted.ending).0)
    } else {
      text.add(around[at])
    }
  }

  (text, starts)
}

// Spells what's in one pair of quotes, at this offset in a message that has these signs.
fn Language.spell_quoted(self, filled: [Part], offset: Size, signs: Signs) -> Text {
  claim if succeeds { has_marked_values([result], filled) }

  given = @bracket_triggers(filled)
  parts = @join_divided(given)
  var passage = @read_words(parts)
  spec unmarked = passage
  passage.mark_signs(:within(signs, offset))
  spec marked = passage
  proof reading.signs_change_no_reading(@lookups(), unmarked, marked, parts)
  proof passages.words_are_as_read(@lookups(), marked, parts)
  text = @spell_words(passage.words, passage.ending)
  proof reading.marked_words_are_kept(@lookups(), marked, parts, text)
  proof reading.marked_values_are_kept(parts, given, text)
  text
}

// Spells the stretches as one message, and returns the text of each.
fn Language.spell_stretches(self, stretches: [List<Part>]) -> List<Text> {
  proved require stretches.size > 0

  claim if succeeds { result.size == stretches.size }
  claim if succeeds {
    given = @bracket_triggers(unite(stretches))
    passage = @read_words(@join_divided(given))
    fitted = @fit(passage.words, passage.ending)
    decisions = @syntax.decide(@tables, fitted, passage.ending)
    joining.is_joining_of(@join_divided(given), given)
      and passage.is_reading_of(@lookups(), @join_divided(given))
      and fitting.is_fitting_of(@lookups(), fitted, passage.words, passage.ending)
      and @syntax.allows(@tables, fitted, decisions)
      and cutting.is_respacing_of(
        cutting.whole(result),
        phrases.spelled_text(decisions) + passage.ending.bytes,
      )
  }

  claim if succeeds {
    every parts in stretches { has_marked_values(result, parts) }
  }

  filled = unite(stretches)
  given = @bracket_triggers(filled)
  parts = @join_divided(given)
  passage = @read_words(parts)
  spec before = passage
  cuts = cutting.find_cuts(stretches, passage.words)
  fitted = @fit(passage.words, passage.ending)
  texts = cutting.cut(fitted, @syntax.decide(@tables, fitted, passage.ending), passage.ending, cuts)
  proof passages.words_are_as_read(@lookups(), before, parts)
  proof reading.kept_pieces_are_kept(fitted, before.words, texts)
  proof reading.marked_values_are_whole(@lookups(), before, parts, given, texts)
  texts
}

fn unite(stretches: [List<Part>]) -> List<Part> {
  from stretches

  claim every parts in stretches {
    every part in parts { result.has(part) }
  }

  stretches.flat_map(parts => parts)
}

fn Language.bracket_triggers(self, parts: [Part]) -> List<Part> {
  from parts

  joining.bracket_triggers(@lookups(), parts)
}

fn Language.join_divided(self, parts: [Part]) -> List<Part> {
  from parts

  joining.join_divided(@lookups(), parts)
}

fn Language.read_words(self, parts: [Part]) -> Passage { reading.read_parts(@lookups(), parts) }

fn Language.lookups(self) -> Lookups {
  from self

  Lookups {
    tables: @tables,
    vocabulary: @vocabulary,
    forms: @forms,
    triggers: @syntax.triggers,
    default_gender: @syntax.default_gender,
  }
}

fn Language.fit(self, take words: List<Word>, ending: Str) -> List<Word> {
  proved require has_senses_of(@syntax.triggers, words)

  fitting.fit(@lookups(), words, ending)
}

fn Language.spell(self, parts: [Part]) -> Text {
  claim if succeeds { @is_spelling_of(parts, result) }
  claim if succeeds {
    passage = @read_words(parts)
    result
      == phrases.spelled_text(
        @syntax.decide(@tables, @fit(passage.words, passage.ending), passage.ending)
      ) + passage.ending
  }

  claim if succeeds { joining.keeps_marked_values(result, parts) }
  claim if succeeds and parts is [:written(text)] and not text.has(':') { result == text }

  passage = @read_words(parts)
  spec before = passage
  proof passages.plain_text_is_kept(@lookups(), before, parts)
  text = @spell_words(passage.words, passage.ending)
  prove @spells(before.words, before.ending, text)
  prove @read_words(parts) returns again
    and again.words == before.words
    and again.ending == before.ending
  prove @read_words(parts) returns again and again.is_reading_of(@lookups(), parts)
  proof reading.marked_words_are_kept(@lookups(), before, parts, text)
  text
}

fn Language.spell_words(self, take words: List<Word>, ending: Str) -> Text {
  proved require has_senses_of(@syntax.triggers, words)
    and every word in words { word.role is :as_read }

  claim if succeeds {
    @spells(old words, ending, result) and reading.has_fixed_texts(result, old words)
  }

  claim if succeeds {
    result
      == phrases.spelled_text(@syntax.decide(@tables, @fit(old words, ending), ending)) + ending
  }

  claim if succeeds and every word in old words { word.is_written_as_read() } {
    result == (old words).flat_map(word => word.with_gap()) + ending.bytes
  }

  fitted = @fit(words, ending)
  decisions = @syntax.decide(@tables, fitted, ending)
  proof phrases.written_words_are_kept(@syntax, @tables, fitted, decisions)
  text = phrases.write_out(decisions) + ending
  prove @spells_by(old words, ending, fitted, decisions, text)
  prove every at, _ in fitted { text.contains(decisions[at].spelling) }
  prove every at, word in fitted {
    if word.text.ends_with(word.kept.text) { text.contains(word.kept.text) }
  } by {
    letters.contains_inner(text, decisions[at].spelling, word.kept.text)
  }

  prove every word in fitted {
    if word.is_unchanging() { text.contains(word.text) }
  }

  proof reading.fixed_text_is_kept(fitted, old words, text)
  text
}
