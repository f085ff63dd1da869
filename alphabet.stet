// A language's vowels, and the groups of letters that it treats as one.

import unicode
import ./grammar { GrammarError }
import ./letters

pub type Alphabet { vowels: Set<Char>, units: Set<Text>, longest_unit: Int }
  claim every unit in @units { unit.char_count() <= @longest_unit }

pub spec fn Alphabet.has_unit(self, key: Str) -> Bool { @units.has(key) }

// Whether `size` bytes of the text take in all of each unit that it starts with, in any case.
pub spec fn Alphabet.splits_no_unit(self, text: Str, size: Int) -> Bool {
  every unit in @units {
    every count in 1..=unit.char_count() {
      if letters.run_size(text, count) is some(end) and letters.key(text[..end]) == unit {
        end <= size
      }
    }
  }
}

// A grammar names a unit by its letters, and any vowel by a capital V.
pub type Sound = vowel | unit(Text)

pub fn Sound.of(unit: Str) -> Sound {
  if unit == "V" { :vowel } else { :unit(letters.key(unit)) }
}

pub fn Alphabet.new(vowels: Str, units: [Text]) -> Alphabet {
  claim if succeeds {
    every key: Text {
      result.has_unit(key) == units.any(unit => letters.key(unit) == key)
    }
  }

  keys = units.map(unit => letters.key(unit))
  if keys.first_where(unit => unit.has(' ')) is some(unit) { fail GrammarError.not_one_word(unit) }
  Alphabet {
    vowels: Set.of(letters.key(vowels).char_list()),
    units: Set.of(keys),
    longest_unit: keys.map(unit => unit.char_count()).max() else 0,
  }
}

// Returns the longest unit that the text starts with, or else its first letter.
pub fn Alphabet.initial(self, text: Str) -> Str {
  from text

  claim text.starts_with(result) and text.is_boundary(result.size)
  claim if text.size > 0 { result.size > 0 }
  claim result == letters.first_letter(text) or @has_unit(letters.key(result))
  claim result.size >= letters.first_letter(text).size
  claim @splits_no_unit(text, result.size)

  var end = letters.first_letter(text).size
  var longest = end

  prove if letters.starts_with_space(text) {
    every count in 1..=@longest_unit { letters.run_size(text, count) is none }
  }

  // A key ignores the spaces around it, so "ll " would pass for the unit ll.
  if letters.starts_with_space(text) { return text[..end] }
  for done in 1..@longest_unit {
    invariant letters.run_size(text, done) == end
      and letters.first_letter(text).size <= longest <= end
    invariant text[..longest] == letters.first_letter(text)
      or @has_unit(letters.key(text[..longest]))
    invariant every count in 1..=done {
      if letters.run_size(text, count) is some(size) and @has_unit(letters.key(text[..size])) {
        size <= longest
      }
    }

    if letters.starts_with_space(text[end..]) {
      prove every count in done + 1..=@longest_unit { letters.run_size(text, count) is none }
      break
    }

    end += letters.first_letter(text[end..]).size
    if @units.has(letters.key(text[..end])) { longest = end }
  }

  text[..longest]
}

// A vowel with an accent is still a vowel, so a grammar needn't list those.
pub fn Alphabet.is_vowel(self, unit: Str) -> Bool {
  key = letters.key(unit)
  letters.starts_with(key, c => @vowels.has(c))
    or letters.starts_with(unicode.nfd(key), c => @vowels.has(c))
}

// Splits a grammar's pattern, such as "fhV", into its sounds.
pub fn Alphabet.sounds(self, pattern: Str) -> List<Sound> {
  var sounds = List<Sound>(), rest = pattern
  while not rest.is_empty() {
    decreases rest.size

    unit = @initial(rest)
    sounds.push(Sound.of(unit))
    rest = rest[unit.size..]
  }

  sounds
}

// Compares unit by unit, so that "ffordd" doesn't start with the sound f.
pub fn Alphabet.starts_with(self, text: Str, sounds: [Sound]) -> Bool {
  var rest = text
  for sound in sounds {
    unit = @initial(rest)
    matches = match sound {
      :vowel => @is_vowel(unit)
      :unit(key) => letters.key(unit) == key
    }

    if not matches { return false }
    rest = rest[unit.size..]
  }

  true
}
