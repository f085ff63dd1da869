import mutations { Entry, Error, Gender, GrammarError, Language, Rule, Trigger }
import ../samples
import ./helpers { irish, welsh, welsh_with }

test "a trigger mutates the next word and no other" {
  expect welsh().phrase("o Bangor i Caerdydd") == "o Fangor i Gaerdydd"
  expect welsh().phrase("Fy tad a mam, ci a cath.") == "Fy nhad a mam, ci a chath."
  expect irish().phrase("ó Corcaigh go Éirinn") == "ó Chorcaigh go hÉirinn"
}

test "spaces of any kind are kept, and punctuation stops a trigger" {
  expect welsh().phrase(" i\u{a0}Bangor\n") == " i\u{a0}Fangor\n"
  expect welsh().phrase("'i Bangor'") == "'i Fangor'"
  text = each("i, Bangor", "i 'Bangor'", "i (Bangor)", "Pen-y-pont", "", "...")
  expect welsh().phrase(text) == text
}

test "rules look at gender, number, first sounds and the word itself" {
  expect welsh().phrase("y cath, y ci, y cathod, y llaw") == "y gath, y ci, y cathod, y llaw"
  expect welsh().phrase("pum blynedd, pum brawd") == "pum mlynedd, pum brawd"
  expect irish().phrase("an bean, an fear, an deoch") == "an bhean, an fear, an deoch"
  expect irish().phrase("an sráid, an sagart, an scoil") == "an tsráid, an sagart, an scoil"
  expect irish().phrase("an Uisce, an oíche") == "an tUisce, an oíche"
}

test "a trigger is itself mutated only if it's in the vocabulary" {
  expect welsh().phrase("i dy tad") == "i dy dad"
  expect welsh().phrase("neu gan tad") == "neu gan dad"
  expect welsh().phrase("y dwy merch a tri ci") == "y ddwy ferch a thri chi"
}

test "the longest trigger wins" {
  expect irish().phrase("ar bord, ar an bord") == "ar bhord, ar an mbord"
  expect welsh().phrase("ar ôl cinio") == "ar ôl cinio"
}

test "a name is one word, and an unchanging one keeps its spelling" {
  expect welsh().phrase("gan Dewi Sant i Mair") == "gan Dewi Sant i Mair"
  expect irish().phrase("ar An Post") == "ar An Post"
  language =
    welsh_with([Entry { word: "Dan", is_unchanging: true }, Entry { word: "Pont ar Tywi" }])
  expect language.phrase("i Dan Powell, dan pont") == "i Dan Powell, dan bont"
  expect language.phrase("i Pont ar Tywi") == "i Bont ar Tywi"
}

test "a trigger that gives way to one unchanging name doesn't take the start of another" {
  names = ["Pen Coch", "Tad Du"].map(word => Entry { word, is_unchanging: true })
  triggers = ["i pen", "i pen coch tad"].map(word => Trigger { word, mutation: "soft" })
  expect welsh_with(names, triggers).phrase("i Pen Coch Tad Du") == "i Pen Coch Tad Du"
}

test "an entry may end with an unchanging name, and two such names may overlap" {
  language = welsh_with([
    Entry { word: "Capel Mair", gender: :masculine },
    Entry { word: "Tad Bach", is_unchanging: true },
    Entry { word: "Bach Ifan", is_unchanging: true },
  ])
  expect language.phrase("i Capel Mair bach") == "i Gapel Mair bach"
  expect language.phrase("i Tad Bach Ifan") == "i Tad Bach Ifan"
}

test "a sense picks one of the triggers that are spelled alike" {
  expect welsh().phrase("ei:his cath, ei:her cath, Ei:her afal") == "ei gath, ei chath, Ei hafal"
  expect welsh().phrase("ni:not cafodd, ni:not gwelodd, ni cafodd")
    == "ni chafodd, ni welodd, ni cafodd"
  expect irish().phrase("a:their cat") == "a gcat"
  expect welsh().phrase("ei cath") fails Error.needs_sense("ei")
  expect welsh().phrase("ei:their cath") fails Error.unknown_sense("ei:their")
  expect welsh().phrase("ei: cath i:Bangor") == "ei: cath i:Bangor"
}

test "an unknown gender is refused only where it matters" {
  expect welsh().phrase("y pont") fails Error.unknown_gender("pont")
  expect welsh().phrase("y ffordd i pont") == "y ffordd i bont"
  var grammar = samples.welsh()
  grammar.default_gender = Gender.feminine
  expect Language(grammar).phrase("y pont, y ci") == "y bont, y ci"
}

test "a phrase can be explained word by word" {
  decisions = welsh().explain("i Mair a cath")
  expect decisions.map(each => each.word) == ["i", "Mair", "a", "cath"]
  expect decisions.map(each => each.spelling) == ["i", "Mair", "a", "chath"]
  expect decisions.map(each => each.mutation else "-") == ["-", "-", "-", "aspirate"]
}

test "a sense is named in any case" {
  language = welsh_with(triggers: [Trigger { word: "x", sense: "Hers", mutation: "soft" }])
  expect language.phrase("x:hers cath, x:HERS cath") == "x gath, x gath"
}

test "a trigger that couldn't work is refused" {
  (trigger, reason) = each(
    (Trigger { word: "I" }, GrammarError.repeated("I")),
    (Trigger { word: "ei", sense: "her" }, GrammarError.repeated("ei")),
    (Trigger { word: "x", sense: "a b" }, GrammarError.not_one_word("a b")),
    (Trigger { word: "x", mutation: "sfot" }, GrammarError.unknown_mutation("sfot")),
    (Trigger { word: "x", rules: [Rule { starts: [""] }] }, GrammarError.not_letters("")),
    (Trigger { word: "x", rules: [Rule { words: ["a b"] }] }, GrammarError.not_one_word("a b")),
  )
  expect welsh_with(triggers: [trigger]) fails reason
}
