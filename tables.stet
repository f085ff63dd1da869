// Applies one mutation table to the start of a word.

part proofs/tables

import unicode
import ./alphabet { Alphabet, Sound }
import ./grammar { Capitals, Grammar, GrammarError, Mutation }
import ./letters { Casing }
import ./signs { Lettering }

type Change = replace(Text) | prefix(Text)

type Table { changes: Map<Sound, Change> }
  claim @changes.get(Sound.vowel) is not some(:replace(_))

pub type Tables { pub readonly alphabet: Alphabet, capitals: Capitals, by_name: Map<Text, Table> }

// Whether these are the grammar's own units, capitals and tables.
pub spec fn Tables.follows(self, grammar: Grammar) -> Bool {
  @capitals == grammar.capitals
    and every key: Text {
      @alphabet.has_unit(key) == grammar.units.any(unit => letters.key(unit) == key)
    }
    and every mutation in grammar.mutations {
      @by_name.get(mutation.name) is some(table) and table.follows(mutation)
    }
    and every name, _ in @by_name { grammar.mutations.any(mutation => mutation.name == name) }
}

// Whether the table has each of the mutation's rows, and no others.
spec fn Table.follows(self, mutation: Mutation) -> Bool {
  every initial, start in mutation.changes { @has_row(initial, :replace(letters.key(start))) }
    and every initial, start in mutation.prefixes { @has_row(initial, :prefix(letters.key(start))) }
    and @changes.size == mutation.changes.size + mutation.prefixes.size
}

spec fn Table.has_row(self, initial: Str, change: Change) -> Bool {
  @changes.get(Sound.of(initial)) == change
}

pub fn Tables.new(grammar: Grammar) -> Tables {
  claim if succeeds { result.follows(grammar) }

  alphabet = Alphabet(grammar.vowels, grammar.units)
  var by_name = Map<Text, Table>()
  for at, mutation in grammar.mutations {
    invariant every done in grammar.mutations[..at] {
      by_name.get(done.name) is some(table) and table.follows(done)
    }

    invariant every name, _ in by_name { grammar.mutations.any(each => each.name == name) }

    if by_name.has(mutation.name) { fail GrammarError.repeated(mutation.name) }
    by_name[mutation.name] = Table(alphabet, mutation)
  }

  Tables { alphabet, capitals: grammar.capitals, by_name }
}

fn Table.new(alphabet: Alphabet, mutation: Mutation) -> Table {
  claim if succeeds { result.follows(mutation) }

  var table = Table { changes: Map() }
  for initial, start in mutation.changes {
    invariant table.changes.size + _rest.size() == mutation.changes.size
    invariant every done, its_start in mutation.changes {
      _rest.has(done) or table.has_row(done, :replace(letters.key(its_start)))
    }

    if not start.is_empty() { check_start(start) }
    table.add(alphabet, initial, :replace(letters.key(start)))
  }

  for initial, start in mutation.prefixes {
    invariant table.changes.size + _rest.size() == mutation.changes.size + mutation.prefixes.size

    check_start(start)
    table.add(alphabet, initial, :prefix(letters.key(start)))
  }

  table
}

fn check_start(text: Str) {
  if not letters.starts_with_letter(text) { fail GrammarError.not_letters(text) }
}

fn Table.add(edit self, alphabet: Alphabet, initial: Str, take change: Change) {
  claim if succeeds {
    @has_row(initial, change) and @changes.size == old @changes.size + 1
  }

  claim every sound, earlier in old @changes { @changes.get(sound) == earlier }

  if initial.is_empty() or alphabet.initial(initial) != initial {
    fail GrammarError.not_one_unit(initial)
  }

  if not letters.starts_with_word_char(initial) { fail GrammarError.not_letters(initial) }
  sound = Sound.of(initial)
  if sound is :vowel and change is :replace(_) { fail GrammarError.replaces_any_vowel }
  if @changes.has(sound) { fail GrammarError.repeated(initial) }
  @changes[sound] = change
}

fn Table.change_for(self, alphabet: Alphabet, initial: Str) -> Change? {
  @changes.get(Sound.unit(letters.key(initial))) else {
    if alphabet.is_vowel(initial) { @changes.get(Sound.vowel) } else { none }
  }
}

pub fn Tables.has(self, mutation: Str) -> Bool { @by_name.has(mutation) }

pub fn Tables.names(self) -> List<Text> { @by_name.keys() }

pub fn Tables.check_name(self, mutation: Str) {
  if not @has(mutation) { fail GrammarError.unknown_mutation(mutation) }
}

// The change that the mutation makes to this text, if it makes one.
spec fn Tables.change(self, text: Str, mutation: Str) -> Change? {
  initial = @alphabet.initial(text)
  if not @can_change(text, initial, text[initial.size..]) or @has_lowercase_prefix(text) {
    return none
  }

  rows = (try @by_name.get(mutation)).changes
  if rows.get(Sound.unit(letters.key(initial))) is some(own) { return own }
  if @alphabet.is_vowel(initial) { rows.get(Sound.vowel) } else { none }
}

// Changes the text's first unit as the table says, whatever the word is.
pub fn Tables.apply(self, text: Str, mutation: Str, lettering: Lettering) -> Text {
  require @has(mutation)

  spec after = text[@alphabet.initial(text).size..]
  spec casing = lettering.mutation_casing(text, @capitals)
  spec row = @change(text, mutation)

  // The whole unit is replaced or given a prefix, and the new start is in the word's case.
  claim if row is none { result == text }
  claim if row is some(:replace(start)) and not start.is_empty() {
    result == casing.apply(start) + after
  }

  claim if row is some(:prefix(start)) and casing is :lower { result == start + text }

  // A dropped unit hands its capital on, and is kept if it's the whole word.
  claim if row is some(:replace(start)) and start.is_empty() {
    result
      == if not letters.starts_with_letter(after) {
        text
      } else if casing is :title {
        casing.apply(after)
      } else {
        after
      }
  }

  // Before a capital, a prefix stays lowercase or takes the capital, as the grammar declares.
  claim if row is some(:prefix(prefix)) and casing is not :lower {
    start = @before_capital(prefix)
    result
      == if @capitals.prefixes_stay_lowercase {
        start + text
      } else if casing is :title {
        casing.apply(start) + letters.uncapitalized(text)
      } else {
        casing.apply(start) + text
      }
  }

  // Whatever the tables say, the rest of the text survives, and only a word changes.
  claim result.ends_with(after) or result == Casing.title.apply(after)
  claim text.is_empty() or not result.is_empty()
  claim letters.starts_with_word_char(text) or result == text

  initial = @alphabet.initial(text)
  rest = text[initial.size..]
  if not @can_change(text, initial, rest) or @has_lowercase_prefix(text) { return text }
  change = @by_name[mutation].change_for(@alphabet, initial) else return text
  match change {
    :replace(start) => replaced(text, start, rest, lettering.mutation_casing(text, @capitals))
    :prefix(start) => @prefixed(start, text, lettering.mutation_casing(text, @capitals))
  }
}

// A consonant by itself is an initial or a label, as in "T. H. Parry" and "M4". A vowel can be a
// word, as in "Ó Briain", but not in "A470" or "E. M. Forster".
fn Tables.can_change(self, text: Str, initial: Str, rest: Str) -> Bool {
  if not letters.starts_with_word_char(text) or letters.is_abbreviated(initial, rest) {
    return false
  }

  letters.starts_with_letter(rest)
    or (@alphabet.is_vowel(initial) and not letters.starts_with(rest, unicode.is_digit))
}

fn replaced(text: Str, start: Str, rest: Str, casing: Casing) -> Text {
  if not start.is_empty() { return casing.apply(start) + rest }

  // No word vanishes.
  if not letters.starts_with_letter(rest) { return text }
  if casing is :title { casing.apply(rest) } else { rest }
}

fn Tables.prefixed(self, prefix: Str, word: Str, casing: Casing) -> Text {
  claim result.ends_with(word[letters.first_letter(word).size..])
  claim word.is_empty() or not result.is_empty()

  if casing is :lower { return prefix + word }
  start = @before_capital(prefix)
  if @capitals.prefixes_stay_lowercase { return start + word }
  casing.apply(start) + if casing is :title { letters.uncapitalized(word) } else { word }
}

// Whether the text is a lowercase prefix and then a capital, as nAthair is.
fn Tables.has_lowercase_prefix(self, text: Str) -> Bool {
  if not @capitals.prefixes_stay_lowercase { return false }
  (start, word) = unicode.split_prefix_where(text, c => unicode.is_lower(c) or c == '-')
  if start.is_empty() or not letters.is_capitalized(word) { return false }
  @by_name.any((_, table) => {
    :prefix(prefix) = table.change_for(@alphabet, @alphabet.initial(word)) else return false
    letters.key(start) == @before_capital(prefix)
  })
}

fn Tables.before_capital(self, prefix: Str) -> Text {
  if @capitals.prefixes_drop_hyphen { prefix.trim_suffix("-") } else { prefix }
}

// Compares forms without regard to case, except that nAthair ("father") isn't nathair ("snake").
pub data FormKey { spelling: Text, has_lowercase_prefix: Bool }

pub fn Tables.form_key(self, form: Str) -> FormKey {
  FormKey { spelling: letters.key(form), has_lowercase_prefix: @has_lowercase_prefix(form) }
}

// Whether the form still shows how the word was capitalized. It doesn't for LLanelli, which gives
// the same Lanelli as Llanelli does, or for GA, whose lone A looks like a title.
pub spec fn Tables.shows_capitals(self, word: Str, mutation: Str, form: Str) -> Bool {
  initial = @alphabet.initial(word)
  after = word[initial.size..]
  casing = letters.casing_of(word)
  match @change(word, mutation) {
    none => true
    some(:replace(start)) => letters.casing_of(form) == casing
      and initial == casing.apply(letters.key(initial))
      and (casing is not :title
        or not start.is_empty()
        or letters.uncapitalized(casing.apply(after)) == after)
    some(:prefix(_)) => if @capitals.prefixes_stay_lowercase {
      letters.casing_of(form) is :lower
    } else {
      letters.casing_of(form) == casing
        and (casing is not :title or casing.apply(letters.uncapitalized(word)) == word)
    }
  }
}

// Whether the table changes the word into a form that shows its capitals.
pub spec fn Tables.is_source(self, word: Str, mutation: Str, form: Str) -> Bool {
  @has(mutation)
    and word != form
    and @apply(word, mutation, :ordinary) returns _
    and @apply(word, mutation, :ordinary) == form
    and @shows_capitals(word, mutation, form)
}

// Returns every word that the mutation might have turned into this form, and some that it didn't.
pub fn Tables.proposals(self, form: Str, mutation: Str) -> List<Text> {
  require @has(mutation)

  claim every word: Text {
    if @is_source(word, mutation, form) { result.has(word) }
  }

  casing = letters.casing_of(form)
  var words = List<Text>()
  rows = @by_name[mutation].changes
  for sound, change in rows {
    invariant every done, its_change in rows {
      _rest.has(done) or @has_undone(words, form, done, its_change)
    }

    match change {
      :replace(start) => if sound is :unit(initial)
          and unreplaced(form, casing, initial, start) is some(word) {
        words.push(word)
      }
      :prefix(prefix) => {
        if unprefixed(form, casing, prefix) is some(word) { words.push_unique(word) }
        if unprefixed(form, casing, @before_capital(prefix)) is some(word) {
          words.push_unique(word)
        }
      }
    }
  }

  prove every word: Text {
    if @is_source(word, mutation, form) { words.has(word) }
  } by {
    source_is_proposed(self, word, mutation, form, words)
  }

  words
}

fn unreplaced(form: Str, casing: Casing, initial: Str, start: Str) -> Text? {
  rest = try without_start(form, casing, start)
  held_capital = start.is_empty() and casing is :title
  casing.apply(initial) + if held_capital { letters.uncapitalized(rest) } else { rest }
}

fn unprefixed(form: Str, casing: Casing, prefix: Str) -> Text? {
  rest = try without_start(form, casing, prefix)
  if casing is :title { casing.apply(rest) } else { rest }
}

// A mutation writes its start in the word's case, but a form may come in any, as NGhaerdydd does.
fn without_start(form: Str, casing: Casing, start: Str) -> Str? {
  from form

  claim every rest: Text {
    if form == casing.apply(start) + rest { result == rest }
  }

  form.strip_prefix(casing.apply(start)) else letters.strip(form, start)
}
