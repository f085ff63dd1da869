fn welsh() -> Alphabet { Alphabet("aeiouwy", ["ch", "ll", "ng", "ngh"]) }

test "the initial is the longest unit, in any case" {
  expect welsh().initial("cath") == "c"
  expect welsh().initial("chwaer") == "ch"
  expect welsh().initial("LLanelli") == "LL"
  expect welsh().initial("Nghaerdydd") == "Ngh"
  expect welsh().initial("ng") == "ng"
  expect welsh().initial("") == ""
}

test "a unit takes in no space, on either side" {
  expect welsh().initial("Ll Jones") == "Ll"
  expect welsh().initial("ng\u{a0}a") == "ng"
  expect welsh().initial(" llaw") == " "
}

test "a unit can hold an apostrophe, as Breton c'h does, but not a space" {
  expect Alphabet("a", ["ch", "c'h"]).initial("C’hoar") == "C’h"
  expect Alphabet("a", ["c h"]) fails GrammarError.not_one_word("c h")
}

test "an accented letter is not part of a unit" { expect welsh().initial("ch\u{302}a") == "c" }

test "accents don't stop a vowel from being one" {
  expect welsh().is_vowel(each("a", "Ŵ", "w\u{302}", "É"))
  expect not welsh().is_vowel(each("ll", "ĉ", "", "8"))
}

test "a letter can be a vowel only with its accent" {
  expect Alphabet("ŵ", []).is_vowel("ŵ") and not Alphabet("ŵ", []).is_vowel("w")
}

test "a pattern is split into units and vowels" {
  expect welsh().sounds("ChVl") == [Sound.unit("ch"), Sound.vowel, Sound.unit("l")]
}
