import mutations { Contraction, Entry, Error, Grammar, GrammarError, Language }
import ../samples
import ./helpers { filled, irish, irish_with, welsh, welsh_with }

test "a contraction that's already written is a trigger, with senses of its own" {
  expect welsh().fill(`i'w:her {x}`, [("x", "tad")]) == "i'w thad"
  expect welsh().fill(`i'w {x}`, [("x", "tad")]) fails Error.needs_sense("i'w")
}

// Whether the two triggers do the same to each of the grammar's words.
fn mutate_alike(grammar: Grammar, trigger: Str, other: Str) -> Bool {
  language = Language(grammar)
  grammar.vocabulary.all(entry => {
    values = [("x", entry.word[..])]
    filled(language, trigger + ` {x}`, values).cut_last(' ').1
      == filled(language, other + ` {x}`, values).cut_last(' ').1
  })
}

test "each of the samples' contractions mutates as the trigger that it's modeled on" {
  expect mutate_alike(samples.irish(), each("den", "don"), "sa")
  for trigger in ["ón", "faoin", "leis an"] {
    expect mutate_alike(samples.irish(), trigger, "ar an")
  }

  for trigger in ["sna", "leis na", "go dtí na"] {
    expect mutate_alike(samples.irish(), trigger, "na")
  }

  expect mutate_alike(samples.irish(), "go dtí an", "an")
  for trigger in ["a'i", "o'i", "i'w"] {
    expect mutate_alike(samples.welsh(), "{trigger}:his", "ei:his")
    expect mutate_alike(samples.welsh(), "{trigger}:her", "ei:her")
  }

  expect mutate_alike(samples.welsh(), "i'w:their", "eu")
}

fn pair(first: Str, second: Str, gives: Str) -> Contraction { Contraction { first, second, gives } }

test "a contraction is refused unless it names three triggers" {
  var grammar = samples.irish()
  grammar.triggers.retain(each => each.word != "sa")
  expect Language(grammar) fails GrammarError.unknown_trigger("sa")

  name = each("cath", "", "ei", "ei:their", "i:to", "i:", "yr")
  expect welsh_with(contractions: [pair(name, "eu", "am")]) fails GrammarError.unknown_trigger(name)
  expect welsh_with(contractions: [pair("at", name, "am")]) fails GrammarError.unknown_trigger(name)
  expect welsh_with(contractions: [pair("at", "eu", name)]) fails GrammarError.unknown_trigger(name)
}

test "a pair can't be listed twice, however it's written" {
  expect irish_with(contractions: [pair("i", "an", "sa")]) fails GrammarError.repeated("i an")
  expect welsh_with(contractions: [pair("A", "Ei:HIS", "am")]) fails GrammarError.repeated(_)
}

test "a listed pair is replaced by a third trigger, whose own rules and variants apply" {
  expect irish().phrase("i an bord, i an fuinneog") == "sa bhord, san fhuinneog"
  expect irish().phrase("le an bean mór") == "leis an mbean mhór"
  expect irish().phrase("i na éin") == "sna héin"
  expect welsh().phrase("ei:her afal a ei:his cath") == "ei hafal a'i gath"
  expect welsh().phrase("a i eu ysgol") == "ac i'w hysgol"
  expect welsh().phrase("ac ei:her cath") == "a'i chath"
}

test "a contraction is explained as one word" {
  decisions = irish().explain("i an bord")
  expect decisions.map(each => each.word) == ["i an", "bord"]
  expect decisions.map(each => each.spelling) == ["sa", "bhord"]
  expect decisions.map(each => each.mutation else "-") == ["-", "lenition"]
}

test "two words of a message's own text don't contract" {
  values = [("x", "bord"), ("i", "i"), ("an", "an")]
  message = each(`i [an] {x}`, `[i] an {x}`, `{i} {an} {x}`)
  expect irish().fill(message, values) == "sa bhord"
  expect irish().fill(`i an {x}`, values) == "i an bord"
}

test "a contraction suits the message's own next word, and leaves the one before it alone" {
  expect irish().fill(`i [an] fhuinneog`, []) == "san fhuinneog"
  expect welsh().fill(`Grŵp A i [eu] {x}`, [("x", "ysgol")]) == "Grŵp A i'w hysgol"
}

test "a pair contracts only on one line, and before a word that it could affect" {
  expect irish().phrase("i \tan\nbord") == "sa\nbhord"
  expect irish().phrase("i\nan bord") == "in\nan bord"
  expect irish().phrase("i, an bord") == "i, an bord"
  after = each("", ".", ", bord", "\n\nbord")
  expect irish().phrase("ó an" + after) == "ó an" + after
}

test "a contraction takes the first word's capital" {
  expect irish().phrase("I an fuinneog, i An bord, Le an BORD")
    == "San fhuinneog, sa bhord, Leis an mBORD"
  expect welsh().phrase("A EI:his cath") == "A'i gath"
}

test "of two pairs that overlap the earlier wins, and a contraction doesn't contract again" {
  language = irish_with(contractions: [pair("an", "mo", "ár")])
  expect language.phrase("i an mo cat, an mo cat") == "sa mo chat, ár gcat"
  expect irish_with(contractions: [pair("sa", "mo", "ár")]).phrase("i an mo cat, sa mo cat")
    == "sa mo chat, ár gcat"
  expect irish_with(contractions: [pair("ó", "sa", "ár")]).phrase("ó i an cat") == "ó sa chat"
}

test "a pair needs its senses named" {
  expect welsh().phrase("a ei cath") fails Error.needs_sense("ei")
  expect welsh().fill(`[a] ei gath`, []) fails Error.needs_sense("ei")
}

test "an acronym, an address or an unchanging word doesn't contract" {
  expect welsh().phrase("i EU ysgol") == "i EU hysgol"
  expect irish().phrase("DE an bord, gov.do an bord") == "DE an bord, gov.do an bord"
  expect irish().fill(`ó {an:unchanging} {x}`, [("an", "an"), ("x", "bord")]) == "ó an bord"
  language = welsh_with([Entry { word: each("i", "eu"), kind: :other, is_unchanging: true }])
  expect language.phrase("i eu ysgol") == "i eu hysgol"
}

test "a trigger that's mutated or joined in the text doesn't contract" {
  expect welsh_with(contractions: [pair("y", "eu", "am")]).phrase("i'r eu ysgol") == "i'r eu hysgol"
  expect welsh_with(contractions: [pair("dau", "eu", "am")]).fill(`ddau [eu] {x}`, [("x", "ysgol")])
    == "ddau eu hysgol"
}

test "a contraction that's in the vocabulary is mutated" {
  expect welsh_with(contractions: [pair("at", "eu", "dau")]).phrase("i at eu ci") == "i ddau gi"
}
