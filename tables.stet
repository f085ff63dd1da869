// Applies one mutation table to the start of a word.

import unicode
import ./alphabet { Alphabet, Sound }
import ./grammar { Capitals, Grammar, GrammarError, Mutation }
import ./letters { Casing }

type Change = replace(Text) | prefix(Text)
type Table { changes: Map<Sound, Change> }

pub type Tables { pub readonly alphabet: Alphabet, capitals: Capitals, by_name: Map<Text, Table> }

pub fn Tables.new(grammar: Grammar) -> Tables {
  alphabet = Alphabet(grammar.vowels, grammar.units)
  var by_name = Map<Text, Table>()
  for mutation in grammar.mutations {
    if by_name.has(mutation.name) { fail GrammarError.repeated(mutation.name) }
    by_name[mutation.name] = Table(alphabet, mutation)
  }

  Tables { alphabet, capitals: grammar.capitals, by_name }
}

fn Table.new(alphabet: Alphabet, mutation: Mutation) -> Table {
  var table = Table { changes: Map() }
  for initial, replacement in mutation.changes {
    table.add(
      alphabet,
      initial,
      :replace(if replacement.is_empty() { "" } else { new_start(replacement) }),
    )
  }

  for initial, prefix in mutation.prefixes {
    table.add(alphabet, initial, :prefix(new_start(prefix)))
  }

  table
}

fn new_start(text: Str) -> Text {
  if not letters.starts_with(text, unicode.is_letter) { fail GrammarError.not_letters(text) }
  letters.key(text)
}

fn Table.add(edit self, alphabet: Alphabet, initial: Str, take change: Change) {
  [sound] = alphabet.sounds(initial) else fail GrammarError.not_one_unit(initial)
  if not letters.starts_with(initial, letters.is_word_char) {
    fail GrammarError.not_letters(initial)
  }

  if sound is :vowel and change is :replace(_) { fail GrammarError.replaces_any_vowel }
  if @changes.has(sound) { fail GrammarError.repeated(initial) }
  @changes[sound] = change
}

fn Table.change_for(self, alphabet: Alphabet, initial: Str) -> Change? {
  @changes.get(Sound.unit(letters.key(initial))) else {
    if alphabet.is_vowel(initial) { @changes.get(Sound.vowel) } else { none }
  }
}

pub fn Tables.has(self, mutation: Str) -> Bool { @by_name.has(mutation) }

pub fn Tables.names(self) -> List<Text> { @by_name.keys() }

pub fn Tables.check_name(self, mutation: Str) {
  if not @has(mutation) { fail GrammarError.unknown_mutation(mutation) }
}

// Changes the text's first unit as the table says, whatever the word is.
pub fn Tables.apply(self, text: Str, mutation: Str) -> Text {
  require @has(mutation)

  initial = @alphabet.initial(text)
  rest = text[initial.size..]
  if not @can_change(initial, rest) or @has_lowercase_prefix(text) { return text }
  change = @by_name[mutation].change_for(@alphabet, initial) else return text
  match change {
    :replace(start) => replaced(initial, start, rest)
    :prefix(start) => @prefixed(start, text)
  }
}

// A consonant by itself is an initial or a label, as in "T. H. Parry" and "M4". A vowel can be a
// word, as in "Ó Briain", but not in "A470".
fn Tables.can_change(self, initial: Str, rest: Str) -> Bool {
  if not letters.starts_with(initial, letters.is_word_char) { return false }
  letters.starts_with(rest, unicode.is_letter)
    or (@alphabet.is_vowel(initial) and not letters.starts_with(rest, unicode.is_digit))
}

fn replaced(initial: Str, start: Str, rest: Str) -> Text {
  casing = letters.casing_of(initial + rest)
  if not start.is_empty() { return casing.apply(start) + rest }

  // No word vanishes.
  if not letters.starts_with(rest, unicode.is_letter) { return initial + rest }
  if casing is :title { casing.apply(rest) } else { rest }
}

fn Tables.prefixed(self, prefix: Str, word: Str) -> Text {
  casing = letters.casing_of(word)
  if casing is :lower { return prefix + word }
  start = @before_capital(prefix)
  if @capitals.prefixes_stay_lowercase { return start + word }
  casing.apply(start) + if casing is :title { letters.uncapitalized(word) } else { word }
}

// Whether the text is a lowercase prefix and then a capital, as nAthair is.
fn Tables.has_lowercase_prefix(self, text: Str) -> Bool {
  if not @capitals.prefixes_stay_lowercase { return false }
  (start, word) = unicode.split_prefix_where(text, c => unicode.is_lower(c) or c == '-')
  if start.is_empty() or not letters.is_capitalized(word) { return false }
  @by_name.any((_, table) => {
    :prefix(prefix) = table.change_for(@alphabet, @alphabet.initial(word)) else return false
    letters.key(start) == @before_capital(prefix)
  })
}

fn Tables.before_capital(self, prefix: Str) -> Text {
  if @capitals.prefixes_drop_hyphen { prefix.trim_suffix("-") } else { prefix }
}

// Compares forms without regard to case, except that nAthair ("father") isn't nathair ("snake").
pub data FormKey { spelling: Text, has_lowercase_prefix: Bool }

pub fn Tables.form_key(self, form: Str) -> FormKey {
  FormKey { spelling: letters.key(form), has_lowercase_prefix: @has_lowercase_prefix(form) }
}

// Returns every word that the mutation might have turned into this form, and some that it didn't.
pub fn Tables.proposals(self, form: Str, mutation: Str) -> List<Text> {
  require @has(mutation)

  casing = letters.casing_of(form)
  var words = List<Text>()
  for sound, change in @by_name[mutation].changes {
    match change {
      :replace(start) => if sound is :unit(initial) and letters.strip(form, start) is some(rest) {
        held_capital = start.is_empty() and casing is :title
        words.push(
          casing.apply(initial) + if held_capital { letters.uncapitalized(rest) } else { rest }
        )
      }
      :prefix(prefix) => for start in [prefix, @before_capital(prefix)] {
        if letters.strip(form, start) is some(rest) {
          words.push_unique(if casing is :title { casing.apply(rest) } else { rest })
        }
      }
    }
  }

  words
}
