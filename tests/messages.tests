import mutations { Entry, Error, Language }
import ./helpers { Sample, fill_x, irish, welsh, welsh_with }

// Fills the slot {x} with each value, and joins the results.
fn fill_each(language: Language, message: Str, values: [Str]) -> Text {
  values.map(value => fill_x(language, message, value)).join(" / ")
}

test "a value is mutated, and its trigger is adjusted" {
  expect fill_each(welsh(), `Croeso i {x}!`, ["Caerdydd", "Llanelli", "Mair"])
    == "Croeso i Gaerdydd! / Croeso i Lanelli! / Croeso i Mair!"
  expect fill_each(welsh(), `Byw yn:in {x}`, ["Bangor", "Gwynedd", "Aberystwyth"])
    == "Byw ym Mangor / Byw yng Ngwynedd / Byw yn Aberystwyth"
  expect fill_each(irish(), `Tá mé i {x}.`, ["Baile Átha Cliath", "Éirinn"])
    == "Tá mé i mBaile Átha Cliath. / Tá mé in Éirinn."
  expect fill_each(irish(), `mo {x}`, ["athair", "máthair"]) == "m'athair / mo mháthair"
}

test "the message's own words take no second mutation" {
  expect welsh().fill(`O Gaerdydd i {x}, yn y dref a afal`, [("x", "Bangor")])
    == "O Gaerdydd i Fangor, yn y dref a afal"
}

test "nothing inside a value is a trigger or markup" {
  expect fill_each(welsh(), `i {x}`, ["Pen y Bont ar Ogwr", `Tŷ {x} [ei:her cath] ei`])
    == `i Ben y Bont ar Ogwr / i Dŷ {x} [ei:her cath] ei`
  expect welsh().fill(`{x} [cath]`, [("x", "mynd i")]) == "mynd i cath"
}

test "a value that starts with an article isn't mutated" {
  expect irish().fill(`go {x}`, [("x", "An Daingean")]) == "go dtí an Daingean"
}

test "a value that's a trigger is mutated if it's in the vocabulary" {
  expect welsh().fill(`i {x}`, [("x", "dau gi")]) == "i ddau gi"
}

test "a rule's words are matched against a value's first word" {
  expect welsh().fill(`pum {x}`, [("x", "blynedd arall")]) == "pum mlynedd arall"
}

test "a slot can mark its value as unchanging" {
  expect fill_each(welsh(), `gan {x:unchanging}`, ["Pedr", "Bangor"]) == "gan Pedr / gan Bangor"
  expect welsh().fill(`Ann a {x:unchanging}`, [("x", "Owen")]) == "Ann ac Owen"
  expect welsh().fill(`{x:unchanging} [bach]`, [("x", "Cymru")]) == "Cymru fach"
}

test "bracketed words agree with a value" {
  expect fill_each(welsh(), `Mae'r {x} [bach du] yma`, ["cath", "ci"])
    == "Mae'r gath fach ddu yma / Mae'r ci bach du yma"
  expect welsh().fill(`{x} [bach]`, [("x", "pont")]) fails Error.unknown_gender("pont")
}

test "a value's gender isn't guessed because it starts with an article or an adjective" {
  expect irish().fill(`{x} [mór]`, [("x", "An Fhrainc")]) fails Error.unknown_gender("An Fhrainc")
  expect welsh().fill(`{x} [du]`, [("x", "hen gath")]) fails Error.unknown_gender("hen gath")
  expect welsh().fill(`{x} [du]`, [("x", "dwy gath")]) == "dwy gath ddu"
}

test "an adjective agrees with the noun inside a value, or the call is refused" {
  (sample, adjective, if_feminine) =
    each((Sample.welsh, "du", "ddu"), (Sample.irish, "mór", "mhór"))
  grammar = sample.grammar()
  language = Language(grammar)
  for first in grammar.triggers.map(each => each.word) + grammar.vocabulary.map(each => each.word) {
    entry = language.look_up(first)
    if entry?.kind is some(:noun) { continue }
    for noun in grammar.vocabulary.filter(each => each.kind is :noun and each.number is :singular) {
      // A number such as dwy only goes with its own gender.
      if entry?.gender is some(gender) and gender != noun.gender { continue }
      value = "{first} {noun.word}"
      filled = language.fill(`{x} [` + adjective + "]", [("x", value)]) catch :unknown_gender(_) {
        continue
      }

      expect filled == value + " " + if noun.gender == :feminine { if_feminine } else { adjective }
    }
  }
}

test "a value that's only a trigger has no gender to ask for" {
  expect irish().fill(`{x} [maith]`, [("x", "go")]) == "go maith"
}

test "a value that is an adjective still agrees with the noun beside it" {
  expect fill_each(welsh(), `cath {x} [du]`, ["coch", "coch iawn"])
    == "cath goch ddu / cath goch iawn ddu"
  expect welsh().fill(`y {x} [neges]`, [("x", "prif")]) == "y brif neges"
}

test "a written word that's already mutated still affects a value" {
  expect welsh().fill(`y gath fach {x}`, [("x", "du")]) == "y gath fach ddu"
  expect welsh().fill(`y ddwy {x}`, [("x", "merch")]) == "y ddwy ferch"
  expect welsh().fill(`dy law {x}`, [("x", "du")]) fails Error.unknown_gender("law")
}

test "a written name of several words keeps its gender when it's mutated" {
  language = welsh_with([Entry { word: "Capel Mair", gender: :masculine }])
  expect language.fill(`i Gapel Mair {x}`, [("x", "bach")]) == "i Gapel Mair bach"
  expect irish().fill(`i mBaile Átha Cliath [mór]`, []) == "i mBaile Átha Cliath mór"
}

// Returns what an adjective becomes after a message's own text, or none if it's refused.
fn adjective_after(language: Language, text: Str, adjective: Str) -> Text? {
  filled = language.fill(text + ` {x}`, [("x", adjective)]) catch :unknown_gender(_) { return none }
  filled.trim_prefix(text)
}

test "a written entry affects a value in the same way under each of its mutations" {
  (sample, adjective) = each((Sample.welsh, "du"), (Sample.irish, "mór"))
  var grammar = sample.grammar()
  for word in [
    "Capel Mair", "Pont ar Tywi", "Baile an Athair", "Úll Bean Mór", "bord oíche", "Cath O'Brien",
  ] {
    grammar.vocabulary.push(Entry {
      word,
      gender: if word.size % 2 == 0 { :masculine } else { :feminine },
    })
  }

  language = Language(grammar)
  for entry in grammar.vocabulary {
    for mutation in grammar.mutations {
      form = language.mutate(entry.word, mutation.name)
      if language.undo(form).any(each => each.word != entry.word) { continue }
      expect adjective_after(language, form, adjective)
        == adjective_after(language, entry.word, adjective)
    }
  }
}

test "a message's ordinary words aren't taken for a mutated name" {
  language = welsh_with([Entry { word: "Tŷ Mawr", gender: :feminine }])
  expect language.fill(`i dŷ mawr {x}, i Dŷ Mawr {x}`, [("x", "du")])
    == "i dŷ mawr du, i Dŷ Mawr ddu"
}

test "a written trigger isn't taken for another word's mutated form" {
  expect welsh_with([Entry { word: "can" }]).fill(`gan {x}`, [("x", "tad")]) == "gan dad"
}

test "a value's punctuation stops agreement, and a quotation mark isn't part of a trigger" {
  expect fill_each(welsh(), `{x} [bach]`, ["cath!", "cath "]) == "cath! bach / cath  fach"
  expect welsh().fill(`Gweler [['i {x}']]`, [("x", "cath")]) == "Gweler ['i gath']"
}

test "a value's spaces and punctuation are kept" {
  expect fill_each(welsh(), `i {x}.`, [" Bangor ", "'Bangor'", "", "?", "3"])
    == "i  Fangor . / i 'Bangor'. / i . / i ?. / i 3."
  expect welsh().fill(`i {title} {x}`, [("title", ""), ("x", "Bangor")]) == "i  Fangor"
  expect welsh().fill(`Mae {name}'r {x}`, [("name", "Mair"), ("x", "merch")]) == "Mae Mair'r ferch"
}

test "an ending that's joined to a value isn't a trigger" {
  values = [("x", "Ann"), ("hour", "3"), ("nothing", ""), ("y", "afal"), ("z", "cath")]
  expect welsh().fill(`{x}a {y}, {x}-a {y}`, values) == "Anna afal, Ann-a afal"
  expect welsh().fill(`{hour}am {z}`, values) == "3am cath"
  expect welsh().fill(`{nothing}a {y}, {x} {nothing}a {y}`, values) == "ac afal, Ann ac afal"
}

test "a doubled bracket stands for itself" {
  expect welsh().fill(`{{{x}}} [[i {x}]]`, [("x", "ci")]) == `{ci} [i gi]`
}

test "a bad message or set of values is refused" {
  message = each(`i {x`, `i }`, `i ]`, `i {}`, `i {x:fixed}`, `i [a {x}]`, `i {x]`, `i [`)
  expect welsh().fill(message, [("x", "ci")]) fails Error.bad_template(2)
  expect welsh().fill(`i {y}`, [("x", "ci")]) fails Error.missing_value("y")
  expect welsh().fill(`i {x}`, [("x", "a"), ("x", "b")]) fails Error.repeated_value("x")
}
