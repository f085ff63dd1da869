import mutations { Error, Rule, Trigger }
import ./helpers { irish, welsh, welsh_with }

test "every adjective after a feminine singular noun is mutated" {
  expect welsh().phrase("y cath bach du") == "y gath fach ddu"
  expect welsh().phrase("y ci bach du, y cathod bach") == "y ci bach du, y cathod bach"
  expect irish().phrase("an bean beag deas, an fear mór") == "an bhean bheag dheas, an fear mór"
}

test "agreement passes through words that keep their spelling" {
  expect welsh().phrase("Mair bach") == "Mair fach"
  expect welsh().phrase("wythnos braf da") == "wythnos braf dda"
}

test "agreement stops at punctuation, a trigger or another noun" {
  expect welsh().phrase("cath, du") == "cath, du"
  expect welsh().phrase("cath, coch du") == "cath, coch du"
  expect welsh().phrase("y coch, cath") fails Error.unknown_gender("coch")
  expect welsh().phrase("cath du a gwyn") == "cath ddu a gwyn"
  expect welsh().phrase("mam ci bach") == "mam ci bach"
  expect welsh().phrase("cath Gwyn") == "cath Gwyn"
}

test "an adjective before a noun has that noun's gender" {
  expect welsh().phrase("y prif dinas, y prif drws") == "y brif ddinas, y prif ddrws"
  expect welsh().phrase("y hen cath du") == "yr hen gath ddu"
}

test "a noun can make an exception of an adjective" {
  expect welsh().phrase("nos da, nos du") == "nos da, nos ddu"
}

test "a word with two reasons to mutate takes only its trigger's mutation" {
  // Twice would give "och": coch, goch, och.
  expect welsh().phrase("cath hen coch") == "cath hen goch"
  language = welsh_with(triggers: [Trigger { word: "cath", rules: [Rule { mutation: "nasal" }] }])
  expect language.phrase("cath coch du") == "cath nghoch ddu"
}

test "the noun is named if an adjective needs its gender" {
  expect welsh().phrase("pont mawr") fails Error.unknown_gender("pont")
  expect welsh().phrase("pont braf") == "pont braf"
}
