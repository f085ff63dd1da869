// Applies one mutation table to the start of a word.

import unicode
import ./alphabet { Alphabet, Sound }
import ./grammar { Capitals, Grammar, GrammarError, Mutation }
import ./letters { Casing }

type Change = replace(Text) | prefix(Text)
type Table { changes: Map<Sound, Change> }

pub type Tables { pub readonly alphabet: Alphabet, capitals: Capitals, by_name: Map<Text, Table> }

pub fn Tables.new(grammar: Grammar) -> Tables {
  alphabet = Alphabet(grammar.vowels, grammar.units)
  var by_name = Map<Text, Table>()
  for mutation in grammar.mutations {
    if by_name.has(mutation.name) { fail GrammarError.repeated(mutation.name) }
    by_name[mutation.name] = Table(alphabet, mutation)
  }

  Tables { alphabet, capitals: grammar.capitals, by_name }
}

fn Table.new(alphabet: Alphabet, mutation: Mutation) -> Table {
  var table = Table { changes: Map() }
  for initial, replacement in mutation.changes {
    table.add(
      alphabet,
      initial,
      :replace(if replacement.is_empty() { "" } else { new_start(replacement) }),
    )
  }

  for initial, prefix in mutation.prefixes {
    table.add(alphabet, initial, :prefix(new_start(prefix)))
  }

  table
}

fn new_start(text: Str) -> Text {
  if not letters.starts_with(text, unicode.is_letter) { fail GrammarError.not_letters(text) }
  letters.key(text)
}

fn Table.add(edit self, alphabet: Alphabet, initial: Str, take change: Change) {
  [sound] = alphabet.sounds(initial) else fail GrammarError.not_one_unit(initial)
  if @changes.has(sound) { fail GrammarError.repeated(initial) }
  @changes[sound] = change
}

fn Table.change_for(self, alphabet: Alphabet, initial: Str) -> Change? {
  @changes.get(Sound.unit(letters.key(initial))) else {
    if alphabet.is_vowel(initial) { @changes.get(Sound.vowel) } else { none }
  }
}

pub fn Tables.has(self, mutation: Str) -> Bool { @by_name.has(mutation) }

pub fn Tables.check_name(self, mutation: Str) {
  if not @has(mutation) { fail GrammarError.unknown_mutation(mutation) }
}

// Changes the text's first unit as the table says, whatever the word is.
pub fn Tables.apply(self, text: Str, mutation: Str) -> Text {
  require @has(mutation)

  initial = @alphabet.initial(text)
  rest = text[initial.size..]
  if not @can_change(initial, rest) or @split_prefix(text) is not none { return text }
  change = @by_name[mutation].change_for(@alphabet, initial) else return text
  match change {
    :replace(start) => replaced(initial, start, rest)
    :prefix(start) => @prefixed(start, initial, rest)
  }
}

// A consonant by itself is an initial or a label, as in "T. H. Parry" and "M4". A vowel can be a
// word, as in "Ó Briain", but not in "A470".
fn Tables.can_change(self, initial: Str, rest: Str) -> Bool {
  letters.starts_with(rest, unicode.is_letter)
    or (@alphabet.is_vowel(initial) and not letters.starts_with(rest, unicode.is_digit))
}

fn replaced(initial: Str, start: Str, rest: Str) -> Text {
  casing = letters.casing_of(initial + rest)
  if not start.is_empty() { return casing.apply(start) + rest }

  // No word vanishes.
  if not letters.starts_with(rest, unicode.is_letter) { return initial + rest }
  if casing is :title { casing.apply(rest) } else { rest }
}

fn Tables.prefixed(self, prefix: Str, initial: Str, rest: Str) -> Text {
  word = initial + rest
  casing = letters.casing_of(word)
  if casing is :lower { return prefix + word }
  start = if @capitals.prefixes_drop_hyphen { prefix.trim_suffix("-") } else { prefix }
  if @capitals.prefixes_stay_lowercase { return start + word }
  casing.apply(start) + if casing is :title { unicode.lower_simple(initial) + rest } else { word }
}

// If the text is a lowercase prefix and then a capital, as nAthair is, returns the prefix as its
// table has it ("n-") and the word.
fn Tables.split_prefix(self, text: Str) -> (Text, Text)? {
  if not @capitals.prefixes_stay_lowercase { return none }
  (start, word) = unicode.split_prefix_where(text, c => unicode.is_lower(c) or c == '-')
  if start.is_empty() or not letters.is_capitalized(word) { return none }
  for _, table in @by_name {
    :prefix(prefix) = table.change_for(@alphabet, @alphabet.initial(word)) else continue
    if prefix.trim_suffix("-") == start.trim_suffix("-") { return (prefix, word) }
  }

  none
}
