fn welsh() -> Alphabet { Alphabet("aeiouwy", ["ch", "ll", "ng", "ngh"]) }

test "the initial is the longest unit, in any case" {
  expect welsh().initial("cath") == "c"
  expect welsh().initial("chwaer") == "ch"
  expect welsh().initial("LLanelli") == "LL"
  expect welsh().initial("Nghaerdydd") == "Ngh"
  expect welsh().initial("ng") == "ng"
  expect welsh().initial("") == ""
}

test "an accented letter is not part of a unit" { expect welsh().initial("ch\u{302}a") == "c" }

test "accents don't stop a vowel from being one" {
  expect welsh().is_vowel(each("a", "Ŵ", "w\u{302}", "É"))
  expect not welsh().is_vowel(each("ll", "ĉ", "", "8"))
}

test "a pattern is split into units and vowels" {
  expect welsh().sounds("ChVl") == [Sound.unit("ch"), Sound.vowel, Sound.unit("l")]
}
