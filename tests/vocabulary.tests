import mutations { Entry, GrammarError, Language }
import random
import unicode
import ./helpers { Sample, draw, irish, mutate_each, spelled, welsh, welsh_with }

test "an unchanging name keeps its spelling, however it's written" {
  name =
    each("Dafydd", "DAFYDD", "dafydd", "Dafydd Jones", "Catrin'n", "Dewi Sant", "Dewi\u{a0} Sant")
  expect welsh().mutate(name, each("soft", "nasal", "aspirate")) == name
  expect irish().mutate("An Post", "eclipsis") == "An Post"
}

test "a name of several words is found in any case" {
  expect welsh().look_up(each("DEWI SANT", "dewi SANT", "dewi sant"))?.word == "Dewi Sant"
}

test "a name isn't found in a part of another word" {
  expect mutate_each(welsh(), "Mairwen Dewi", "soft") == "Fairwen Ddewi"
  expect welsh().look_up("Dewi Santes") is none
}

test "a capital tells a name from a common word" {
  expect mutate_each(welsh(), "Gwyn GWYN gwyn", "soft") == "Gwyn GWYN wyn"
}

test "ordinary words aren't taken for a name of several words" {
  expect irish().phrase("ar an post, ar An Post") == "ar an bpost, ar An Post"
  language = welsh_with([Entry { word: "Tŷ Mawr", is_unchanging: true }])
  expect language.phrase("i tŷ mawr, i Tŷ Mawr") == "i dŷ mawr, i Tŷ Mawr"
}

fn capitalized(word: Str) -> Text {
  first = word.first_chars(1)
  unicode.upper(first) + word[first.size..]
}

test "listing a name changes nothing for the lowercase words that it's made of" (
  seed: u64,
  sample: Sample,
  is_unchanging: Bool,
) {
  var rng = random.new(seed)
  var grammar = sample.grammar()
  without = Language(grammar)
  triggers = grammar.triggers.filter(each => each.sense is none).map(each => each.word)
  common = grammar.vocabulary.map(each => each.word).filter(word => word == unicode.lower(word))
  starts = triggers + common
  words = draw(edit rng, starts) + " " + draw(edit rng, common)
  name = words.words().map(capitalized).join(" ")
  grammar.vocabulary.push(Entry { word: name, gender: :feminine, is_unchanging })
  language = Language(grammar)
  for trigger in triggers {
    text = "{trigger} {words}"
    expect spelled(language, text) == spelled(without, text)
  }

  // One word is mutated by the vocabulary alone, without the triggers.
  if not common.has(words.cut(' ').0) { return }
  for mutation in grammar.mutations {
    form = without.mutate(words, mutation.name)
    expect language.mutate(words, mutation.name) == form
    expect not is_unchanging or form == words or language.undo(form).is_empty()
  }
}

test "one capital is enough to show a name, and none is needed if it can't be anything else" {
  language = welsh_with([Entry { word: "Y Bala", is_unchanging: true }])
  expect language.phrase("yn:in y Bala, i dewi sant") == "yn y Bala, i dewi sant"
}

test "the longest entry decides" {
  language = welsh_with([Entry { word: "Cath O'Brien", is_unchanging: true }])
  expect language.mutate("Cath O’Brien", "soft") == "Cath O’Brien"
  expect language.mutate("Cath Owen", "soft") == "Gath Owen"
}

test "a word can resist one mutation and take another" {
  word = each("gêm", "ge\u{302}m")
  expect welsh().mutate(word, "soft") == word
  expect welsh().mutate("gêm", "nasal") == "ngêm"
}

test "an entry that couldn't work is refused" {
  expect welsh_with([Entry { word: "cath" }]) fails GrammarError.repeated("cath")
  expect welsh_with([Entry { word: "x", resists: ["sfot"] }]) fails GrammarError.unknown_mutation(
    "sfot"
  )
  word = each("", " Pedr", "Pedr ", "Tesco Ltd.", "!")
  expect welsh_with([Entry { word }]) fails GrammarError.not_words(word)
}
