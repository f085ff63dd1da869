import mutations { Entry, GrammarError }
import ./helpers { irish, mutate_each, welsh, welsh_with }

test "an unchanging name keeps its spelling, however it's written" {
  name =
    each("Dafydd", "DAFYDD", "dafydd", "Dafydd Jones", "Catrin'n", "Dewi Sant", "Dewi\u{a0} Sant")
  expect welsh().mutate(name, each("soft", "nasal", "aspirate")) == name
  expect irish().mutate("An Post", "eclipsis") == "An Post"
}

test "a name isn't found in a part of another word" {
  expect mutate_each(welsh(), "Mairwen Dewi", "soft") == "Fairwen Ddewi"
  expect welsh().look_up("Dewi Santes") is none
}

test "a capital tells a name from a common word" {
  expect mutate_each(welsh(), "Gwyn GWYN gwyn", "soft") == "Gwyn GWYN wyn"
}

test "ordinary words aren't taken for a name of several words" {
  expect irish().phrase("ar an post, ar An Post") == "ar an bpost, ar An Post"
  language = welsh_with([Entry { word: "Tŷ Mawr", is_unchanging: true }])
  expect language.phrase("i tŷ mawr, i Tŷ Mawr") == "i dŷ mawr, i Tŷ Mawr"
}

test "the longest entry decides" {
  language = welsh_with([Entry { word: "Cath O'Brien", is_unchanging: true }])
  expect language.mutate("Cath O’Brien", "soft") == "Cath O’Brien"
  expect language.mutate("Cath Owen", "soft") == "Gath Owen"
}

test "a word can resist one mutation and take another" {
  word = each("gêm", "ge\u{302}m")
  expect welsh().mutate(word, "soft") == word
  expect welsh().mutate("gêm", "nasal") == "ngêm"
}

test "an entry that couldn't work is refused" {
  expect welsh_with([Entry { word: "cath" }]) fails GrammarError.repeated("cath")
  expect welsh_with([Entry { word: "x", resists: ["sfot"] }]) fails GrammarError.unknown_mutation(
    "sfot"
  )
  word = each("", " Pedr", "Pedr ", "Tesco Ltd.", "!")
  expect welsh_with([Entry { word }]) fails GrammarError.not_words(word)
}
