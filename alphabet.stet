// A language's vowels, and the groups of letters that it treats as one.

import unicode
import ./grammar { GrammarError }
import ./letters

pub type Alphabet { vowels: Set<Char>, units: Set<Text>, longest_unit: Int }

// A grammar names a unit by its letters, and any vowel by a capital V.
pub type Sound = vowel | unit(Text)

pub fn Alphabet.new(vowels: Str, units: [Text]) -> Alphabet {
  keys = units.map(unit => letters.key(unit))
  if keys.first_where(unit => unit.has(' ')) is some(unit) { fail GrammarError.not_one_word(unit) }
  Alphabet {
    vowels: Set.of(letters.key(vowels).char_list()),
    units: Set.of(keys),
    longest_unit: keys.map(unit => unit.char_count()).max() else 0,
  }
}

// Returns the longest unit that the text starts with, or else its first letter.
pub fn Alphabet.initial(self, text: Str) -> Str {
  from text

  claim text.is_boundary(result.size)
  claim if text.size > 0 { result.size > 0 }

  var end = letters.first_letter(text).size
  var longest = end
  for _ in 1..@longest_unit {
    // A key ignores the spaces around it, so "ll " would pass for the unit ll.
    if letters.starts_with(text, c => c.is_space()) { break }
    if letters.starts_with(text[end..], c => c.is_space()) { break }
    end += letters.first_letter(text[end..]).size
    if @units.has(letters.key(text[..end])) { longest = end }
  }

  text[..longest]
}

// A vowel with an accent is still a vowel, so a grammar needn't list those.
pub fn Alphabet.is_vowel(self, unit: Str) -> Bool {
  key = letters.key(unit)
  letters.starts_with(key, c => @vowels.has(c))
    or letters.starts_with(unicode.nfd(key), c => @vowels.has(c))
}

// Splits a grammar's pattern, such as "fhV", into its sounds.
pub fn Alphabet.sounds(self, pattern: Str) -> List<Sound> {
  var sounds = List<Sound>(), rest = pattern
  while not rest.is_empty() {
    decreases rest.size

    unit = @initial(rest)
    sounds.push(if unit == "V" { :vowel } else { :unit(letters.key(unit)) })
    rest = rest[unit.size..]
  }

  sounds
}

// Compares unit by unit, so that "ffordd" doesn't start with the sound f.
pub fn Alphabet.starts_with(self, text: Str, sounds: [Sound]) -> Bool {
  var rest = text
  for sound in sounds {
    unit = @initial(rest)
    matches = match sound {
      :vowel => @is_vowel(unit)
      :unit(key) => letters.key(unit) == key
    }

    if not matches { return false }
    rest = rest[unit.size..]
  }

  true
}
