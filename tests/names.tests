import mutations { Entry, Error, Language }
import ../samples
import ./helpers { irish, welsh, welsh_with }

fn irish_with(entries: [Entry]) -> Language {
  var grammar = samples.irish()
  grammar.vocabulary.extend(entries)
  Language(grammar)
}

test "an adjective agrees with the listed word after a name's article" {
  expect welsh().fill(`gan {x} [du]`, [("x", "y gath")]) == "gan y gath ddu"
  expect welsh().fill(`{x} [du]`, [("x", "Yr Ardd Fawr")]) == "Yr Ardd Fawr ddu"
  expect welsh().fill(`{x} [du]`, [("x", "y cathod")]) == "y cathod du"
  expect irish().fill(`{x} [mór]`, [("x", "An tUisce")]) == "An tUisce mór"
}

test "a name's own entry comes first, if it has a gender" {
  language = welsh_with([Entry { word: "Y Gath", gender: :masculine }, Entry { word: "Y Dref" }])
  expect language.phrase("Y Gath du, Y Dref du") == "Y Gath du, Y Dref ddu"
}

test "a name's gender isn't guessed from its spelling" {
  expect welsh().fill(`i {x} [bach]`, [("x", "Y Bala")]) fails Error.unknown_gender("Y Bala")
  name = each("Y Fenni", "y cath", "yr hen gath", "y law")
  expect welsh().fill(`{x} [du]`, [("x", name)]) fails Error.unknown_gender(name)
  language = welsh_with([Entry { word: "gath", gender: :masculine }])
  expect language.fill(`{x} [du]`, [("x", "y gath")]) fails Error.unknown_gender("y gath")
}

test "a name stays as given unless only space separates it from an earlier word on its line" {
  expect welsh().fill(`Lle: {x}`, [("x", "Y Bala")]) == "Lle: Y Bala"
  language = irish_with([Entry { word: "An Daingean" }])
  before = each("", "go\n", "go\n\n", "go (", "go, ", "an\n")
  name = each("An Daingean", "An Fhrainc")
  expect language.fill(before + `{x}`, [("x", name)]) == before + name
}
