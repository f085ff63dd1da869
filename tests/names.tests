import mutations { Contraction, Entry, Error, Gender, Language, Rule, Trigger }
import random
import unicode
import ../samples
import ./helpers { Sample, draw, fill_x, irish, irish_with, typed_triggers, welsh, welsh_with }

test "an adjective agrees with the listed word after a name's article" {
  expect welsh().fill(`gan {x} [du]`, [("x", "y gath")]) == "gan y gath ddu"
  expect welsh().fill(`{x} [du]`, [("x", "Yr Ardd Fawr")]) == "Yr Ardd Fawr ddu"
  expect welsh().fill(`{x} [du]`, [("x", "y cathod")]) == "y cathod du"
  expect irish().fill(`{x} [mór]`, [("x", "An tUisce")]) == "An tUisce mór"
}

test "a name's own entry comes first, if it has a gender" {
  language = welsh_with([Entry { word: "Y Gath", gender: :masculine }, Entry { word: "Y Dref" }])
  expect language.phrase("Y Gath du, Y Dref du") == "Y Gath du, Y Dref ddu"
}

test "a name's gender isn't guessed from its spelling" {
  expect welsh().fill(`i {x} [bach]`, [("x", "Y Bala")]) fails Error.unknown_gender("Y Bala")
  name = each("Y Fenni", "y cath", "yr hen gath", "y law")
  expect welsh().fill(`{x} [du]`, [("x", name)]) fails Error.unknown_gender(name)
  language = welsh_with([Entry { word: "gath", gender: :masculine }])
  expect language.fill(`{x} [du]`, [("x", "y gath")]) fails Error.unknown_gender("y gath")
}

test "a name stays as given unless only space separates it from an earlier word on its line" {
  expect welsh().fill(`Lle: {x}`, [("x", "Y Bala")]) == "Lle: Y Bala"
  language = irish_with([Entry { word: "An Daingean" }])
  before = each("", "go\n", "go\n\n", "go (", "go, ", "an\n")
  name = each("An Daingean", "An Fhrainc")
  expect language.fill(before + `{x}`, [("x", name)]) == before + name
}

test "a name's article loses its capital after a word, and is respelled" {
  expect fill_x(welsh(), `Croeso i {x}!`, "Y Bala") == "Croeso i'r Bala!"
  expect fill_x(welsh(), `Croeso i {x}!`, "Yr Wyddgrug") == "Croeso i'r Wyddgrug!"
  expect fill_x(welsh(), `Byw yn:in {x}`, "Y Fenni") == "Byw yn y Fenni"
  expect fill_x(welsh(), `Bangor ac {x}`, "Y Barri") == "Bangor a'r Barri"
  expect fill_x(welsh(), `Gweler {x}`, "Yr Wyddgrug") == "Gweler yr Wyddgrug"
}

test "a name's article contracts" {
  expect fill_x(irish(), `i {x}`, "An Fhrainc") == "sa Fhrainc"
  expect fill_x(irish(), `i {x}`, "An Cabhán") == "sa Chabhán"
  expect fill_x(irish(), `i {x}`, "An tAonach") == "san Aonach"
  expect fill_x(irish(), `i {x}`, "An tSeapáin") == "sa tSeapáin"
  expect fill_x(irish(), `i {x}`, "An Sruthán") == "sa Sruthán"
  expect fill_x(irish(), `i {x}`, "Na Forbacha") == "sna Forbacha"
  expect fill_x(irish(), `I {x}`, "An Daingean") == "Sa Daingean"
}

test "the article's mutation is replaced by that of the trigger that takes its place" {
  expect fill_x(irish(), `ó {x}`, "An Bhreatain Bheag") == "ón mBreatain Bheag"
  expect fill_x(irish(), `ó {x}`, "An Spidéal") == "ón Spidéal"
  expect fill_x(irish(), `ó {x}`, "An BBC") == "ón BBC"
  expect fill_x(irish(), `ó {x}`, "Na Forbacha") == "ó na Forbacha"
  expect fill_x(irish(), `do {x}`, "An Iodáil") == "don Iodáil"
  expect fill_x(irish(), `go {x}`, "An Fhrainc") == "go dtí an Fhrainc"
  expect fill_x(irish(), `ó {x} [beag]`, "an fhuinneog") == "ón bhfuinneog bheag"
  expect fill_x(irish(), `Ó {x}, DO [CAT]`, "AN FHRAINC") == "ÓN bhFRAINC, DO CHAT"
}

test "a name that's marked unchanging keeps its article" {
  expect fill_x(irish(), `i {x}`, "An Post") == "in An Post"
  expect fill_x(irish(), `i {x}`, "an post") == "sa phost"
  expect fill_x(irish(), `ó {x}`, "An Nguyen") == "ón Nguyen"
  expect fill_x(irish(), `ó {x:unchanging}`, "An Nguyen") == "ó An Nguyen"
  expect fill_x(welsh(), `i {x:unchanging}`, "Y Bala") == "i Y Bala"
}

test "a name needs an article, space and another word" {
  value = each("Y", "Y-Bala", "Y 'Bala", "Y\n\nBala", "Y. Bala", "Ynys Môn")
  expect fill_x(welsh(), `i {x}`, value) == "i {value}"
  expect fill_x(irish_with([Entry { word: "An" }]), `ó {x}`, "An Nguyen") == "ó An Nguyen"
}

test "an article is found even where a longer trigger starts with it" {
  language = welsh_with(triggers: [Trigger { word: "y holl", mutation: "soft" }])
  expect fill_x(language, `i {x}`, "y holl bobl") == "i'r holl bobl"
}

test "an entry is a name in a phrase, in brackets or in pieces, but not in a message's own text" {
  language = irish_with([Entry { word: "An Fhrainc", gender: :feminine }])
  values = [("a", "An"), ("b", "Fhrainc")]
  message = each(`ó [An Fhrainc]`, `ó {a} {b}`, `ó [An] {b}`, `ó {a} Fhrainc`)
  expect language.fill(message + ` [mór]`, values) == "ón bhFrainc mhór"
  expect language.fill(`[ó] An Fhrainc [mór]`, values) == "ó An Fhrainc mhór"
  expect language.fill(`ó {a} {b:unchanging}`, values) == "ón Fhrainc"
  expect language.fill(`ó {a:unchanging} {b}`, values) == "ó An Fhrainc"

  decisions = language.explain("ó An Fhrainc")
  expect decisions.map(each => each.word) == ["ó An", "Fhrainc"]
  expect decisions.map(each => each.spelling) == ["ón", "bhFrainc"]
  expect decisions.map(each => each.mutation else "-") == ["-", "eclipsis"]
}

test "an acronym or an address in a name is kept, even one that's spelled like the article" {
  expect fill_x(welsh(), `Croeso i {x}`, "YR WYDDGRUG") == "Croeso i YR WYDDGRUG"
  expect fill_x(irish(), `ó {x}`, "an chat@example.org") == "ón chat@example.org"
  expect fill_x(irish(), `ó {x}.ie`, "an bord") == "ón bord.ie"
  expect fill_x(irish(), `Féach: DE {x}`, "An Fhrainc") == "Féach: DE an Fhrainc"
  language = irish_with([Entry { word: "An BBC" }, Entry { word: "An Fhrainc" }])
  expect language.phrase("ó An BBC, ó AN FHRAINC") == "ón BBC, ón bhFRAINC"
  expect fill_x(language, `ó {x}`, "an BHEAN") == "ón mBEAN"
}

test "the word after the article keeps its exceptions, and the name's" {
  expect fill_x(irish(), `ó {x}`, "An Google") == "ón Google"
  language = irish_with([Entry { word: each("Cabhán", "An Cabhán"), resists: ["eclipsis"] }])
  expect fill_x(language, `ó {x}`, "An Cabhán") == "ón Cabhán"
}

// In this Welsh, "at y" contracts to a trigger that has these rules.
fn welsh_contracting(rules: [Rule], entries: [Entry], default_gender: Gender? = none) -> Language {
  var grammar = samples.welsh()
  grammar.triggers.push(Trigger { word: "aty", rules })
  grammar.contractions.push(Contraction { first: "at", second: "y", gives: "aty" })
  grammar.vocabulary.extend(entries)
  grammar.default_gender = default_gender
  Language(grammar)
}

test "a listed word comes first, then a mutated reading, and then an unmutated one" {
  rules = [Rule { mutation: "aspirate" }]
  expect fill_x(welsh_contracting(rules, []), `at {x}`, "y gath") == "aty chath"
  expect fill_x(
    welsh_contracting(rules, [Entry { word: "gof", gender: :masculine }]),
    `at {x}`,
    "y gof",
  ) == "aty gof"
  expect fill_x(irish(), `ó {x}`, "an chat") == "ón gcat"
  expect fill_x(irish(), `i {x}`, "Na Oileáin") == "sna hOileáin"
}

test "several readings are refused only if they give different results" {
  expect fill_x(welsh_contracting([Rule { mutation: "soft" }], []), `at {x}`, "Y Fenni")
    == "aty Fenni"
  expect fill_x(welsh_contracting([], []), `at {x}`, "Y Fenni") fails Error.unclear_name("Y Fenni")
  expect fill_x(welsh_contracting([], [Entry { word: "Benni" }]), `at {x}`, "Y Fenni")
    == "aty Benni"
}

test "a gender that the spelling leaves open is the name's, or else the default" {
  var grammar = samples.irish()
  for edit trigger in grammar.triggers {
    if trigger.word == "ón" { trigger.rules = [Rule { gender: :masculine }] }
  }

  expect fill_x(Language(grammar), `ó {x}`, "An Daingean") fails Error.unclear_name("An Daingean")
  grammar.default_gender = Gender.feminine
  expect fill_x(Language(grammar), `ó {x}`, "An Daingean") == "ón nDaingean"
  expect fill_x(Language(grammar), `ó {x}`, "An Cabhán") == "ón Cabhán"
  grammar.vocabulary.push(Entry { word: "An Daingean", gender: :masculine })
  expect fill_x(Language(grammar), `ó {x}`, "An Daingean") == "ón Daingean"
}

test "a name's article ends a longer trigger" {
  values = [("x", "An Ghearmáin"), ("ar", "ar")]
  message = each(`ar {x}`, `[ar] {x}`, `{ar} {x}`)
  expect irish().fill(message, values) == "ar an nGearmáin"
  expect irish().fill(`leis {x}, AR {x}`, values) == "leis an nGearmáin, AR an nGearmáin"
  expect fill_x(irish(), `ar {x}`, "Na Forbacha") == "ar na Forbacha"
}

test "the longest such trigger wins, if its words would be read together" {
  language = irish_with(triggers: [Trigger { word: "thall ar an" }])
  expect fill_x(language, "thall\n[ar] \{x}", "An Ghearmáin") == "thall\nar an Gearmáin"
  before = each("thall\n\n", "thall, ")
  expect fill_x(language, before + `ar {x}`, "An Ghearmáin") == before + "ar an nGearmáin"
}

test "a longer trigger doesn't start in a value or an ending" {
  values = [("x", "An Ghearmáin"), ("ar", "ar"), ("Ar", "Ar"), ("leis", "leis"), ("n", "3")]
  expect irish().fill(`{ar:unchanging} {x}, {Ar} {x}, {leis} {x}, {n}ar {x}`, values)
    == "ar an Ghearmáin, Ar an Ghearmáin, leis an Ghearmáin, 3ar an Ghearmáin"
}

test "the article isn't doubled" {
  expect fill_x(welsh(), `Mynd i'r {x}`, "Y Bala") == "Mynd i'r Bala"
  expect fill_x(welsh(), `y {x}`, "Yr Wyddgrug") == "yr Wyddgrug"
  expect fill_x(welsh(), `i [y] {x}`, "Y Fenni") == "i'r Fenni"
  expect fill_x(irish(), `An {x}`, "An tSeapáin") == "An tSeapáin"
  expect fill_x(irish(), each(`ón {x}`, `ó [an] {x}`), "An Fhrainc") == "ón bhFrainc"
  expect fill_x(irish(), `ar an {x}`, "An Fhrainc") == "ar an bhFrainc"
  expect fill_x(irish(), `sa {x}`, "An tAonach") == "san Aonach"
  expect fill_x(irish(), `leis na {x}`, "Na hOileáin") == "leis na hOileáin"
}

test "a name is refused after a different article" {
  expect fill_x(irish(), `sa {x}`, "Na Forbacha") fails Error.other_article("sa")
  expect fill_x(
    irish(),
    each(`an {x}`, `ar an {x}`, `ó [an] {x}`),
    "Na Forbacha",
  ) fails Error.other_article(_)
  expect fill_x(
    irish(),
    each(`na {x}`, `sna {x}`, `go dtí na {x}`),
    "An Fhrainc",
  ) fails Error.other_article(_)
}

test "the article isn't doubled after a contraction that brings its own" {
  language =
    irish_with(contractions: [Contraction { first: "ar", second: "go", gives: "go dtí an" }])
  expect fill_x(language, `ar [go] {x}`, "An Fhrainc") == "go dtí an Fhrainc"
}

test "a dropped article is explained with the word before it" {
  decisions = welsh_with([Entry { word: "Yr Wyddgrug" }]).explain("y Yr Wyddgrug")
  expect decisions.map(each => each.word) == ["y Yr", "Wyddgrug"]
  expect decisions.map(each => each.spelling) == ["yr", "Wyddgrug"]
}

test "only the sense that's an article counts as one" {
  language = welsh_with(triggers: [Trigger { word: "y", sense: "that" }])
  expect fill_x(language, `y:that {x}, y {x}`, "Y Bala") == "y'r Bala, y Bala"
}

test "a longer trigger doesn't hide a listed name by taking its article" {
  language =
    irish_with([Entry { word: "An Ghearmáin", gender: :feminine }, Entry { word: "An Cabhán" }])
  expect language.phrase("ar An Ghearmáin mór, leis An Ghearmáin")
    == "ar an nGearmáin mhór, leis an nGearmáin"
  message = each(`ar [An Ghearmáin]`, `[ar An] {x}`, `ar [An] {x}`, `[ar] [An] Ghearmáin`)
  expect fill_x(language, message, "Ghearmáin") == "ar an nGearmáin"

  // A message's own article is no part of the value after it.
  expect fill_x(language, `ar an {x}`, "Cabhán") == "ar an gCabhán"
  expect fill_x(language, `[ar] an {x}`, "Cabhán") == "ar an gCabhán"
}

test "any unlisted name comes out as its article and dictionary form would if they were listed" {
  gender = each(Gender.all)
  article = each("an", "na")
  starts = "A B C D É F Fl G I L M N Ó P R S Sr Sp T Ú b f o s".words()
  nouns = starts.map(start => Entry { word: start + "anna Mór", gender })
  knows = irish_with(nouns)
  language = irish()
  for noun in nouns {
    name = knows.phrase("{article} {noun.word}")
    for trigger in ["i", "de", "do", "ó", "faoi", "le", "go", "ar", "leis", "mo", "cat"] {
      expect fill_x(language, trigger + ` {x}`, name)
        == knows.phrase("{trigger} {article} {noun.word}")
    }
  }
}

test "past its article and the start of the next word, any name comes out letter for letter" (
  seed: u64,
  sample: Sample,
  rest: Text,
) {
  grammar = sample.grammar()
  language = Language(grammar)
  var rng = random.new(seed)
  articles = if sample is :welsh { ["Y ", "Yr  ", "y\n"] } else { ["An ", "Na  ", "an\n"] }
  starts = ["Fhr", "tS", "Ca", "hO", "tA", "Ar", "Gw", "BB", "Lla", "Bhr", "E\u{301}"]
  for trigger in typed_triggers(grammar) {
    ending = "ín ar an Bord" + rest
    name = draw(edit rng, articles) + draw(edit rng, starts) + ending
    text = language.fill(trigger + ` {x}`, [("x", name)]) catch :other_article(_) { continue }
    expect text.ends_with(ending)
    expect text.char_list().count(unicode.is_upper) >= name[1..].char_list().count(unicode.is_upper)
  }
}

test "an explanation accounts for each word of any phrase" (seed: u64, sample: Sample) {
  var grammar = sample.grammar()
  names: List<Text> = ["Y Fenni", "Yr Wyddgrug", "An Fhrainc", "An tAonach", "Na Forbacha"]
  grammar.vocabulary.extend(names.map(word => Entry { word, gender: :feminine }))
  language = Language(grammar)
  var rng = random.new(seed)
  words = grammar.contractions.flat_map(each => [each.first, each.second, each.gives])
    + names
    + names
    + ["ar", "y"]
  for _ in 0..20 {
    typed = List.filled_by(5, _ => draw(edit rng, words))
    decisions = language.explain(typed.join(" ")) catch :other_article(_) { continue }
    expect decisions.map(each => each.word).join(" ")
      == typed.map(each => each.cut(':').0).join(" ")
    expect decisions.all(each => not each.spelling.is_empty())
  }
}
